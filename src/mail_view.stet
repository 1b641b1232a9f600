// The screen of mail times, which has a line for each route that a letter took.
import extra/term_ui as ui
import ./dialogs
import ./evidence
import ./outline { Outline, Route, route_key }

pub type Table { routes: Frozen<List<Route>>, selected: Size = 0 }

pub fn Table.new(outline: Outline) -> Table { Table { routes: Frozen.of(routes_taken(outline)) } }

pub fn Table.refresh(edit self, outline: Outline) { @routes = Frozen.of(routes_taken(outline)) }

fn routes_taken(outline: Outline) -> List<Route> {
  var taken = Map<(Text, Text), Route>()
  for row in outline.rows {
    :letter(letter) = row.item else continue
    route = Route { from: letter.sent_from, to: letter.sent_to, days: 0 }
    _ = taken.get_or_insert(route_key(route.from, route.to), route)
  }

  for route in outline.routes {
    if edit taken.get(route_key(route.from, route.to)) is some(used) { used.days = route.days }
  }

  taken.values().sorted_by(route => route_key(route.from, route.to))
}

// Returns the route that she asks to change.
pub fn Table.show(edit self) -> Route? {
  routes = @routes
  ui.panel("Least time in the mail", height: :fill, () => {
    ui.text(
      "A reply is dated at least this long after the letter it answers. Each direction has its own time. The routes come from the letters' Sent from and Sent to."
    )
    ui.separator()
    @selected = ui.list("routes", routes.size, @selected, at => ui.row(gap: 2, () => {
      ui.label(routes[at].days.with_noun("day", "days"), align: :right, width: :fixed(12))
      ui.label(evidence.route_name(routes[at].from, routes[at].to), width: :fill)
    }))
  })

  dialogs.hint("↑↓ choose a route  Enter set its time  Esc back")
  if ui.is_pressed(:enter) { routes.get(@selected) } else { none }
}
