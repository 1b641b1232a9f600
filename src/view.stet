// The main screen, and what each key does there.
import extra/term_ui as ui
import extra/tui { Style }
import ./app { App }
import ./choices { Choice }
import ./collection { Collection }
import ./dialogs
import ./evidence
import ./form { Form }
import ./listing
import ./mail_view
import ./outline { Change, Place }
import ./outline_view
import ./pages
import ./placing { Nudge }
import ./referring
import ./refusals { Refusal }
import ./search

type Mode =
  | browsing
  | picking(Pick)
  | deleting
  | mail(mail_view.Table)
  | listing(order: Frozen<List<Size>>, start: Size?)
  | help

// Why she has picked a row.
type Purpose = move | refer

// A row that she has picked, and what she could do with it at `target`.
data Pick { purpose: Purpose, row: Size, target: Size, offered: List<Choice> = [] }

// A form, a refusal or a query is drawn over the rest, and takes every key.
pub type Screen {
  app: App,
  mode: Mode = :browsing,
  form: Form? = none,
  refusal: Frozen<Refusal>? = none,
  query: Text? = none,
  last_query: Text = "",
}

const welcome = """
  There are no letters yet.

  Press a to add a letter, or b to start a bundle. Enter each date just as the letter gives it, even if that's only Tuesday or March. Then nest replies under the letters they answer, and mark the bundles whose order you're sure of.
  """

pub fn Screen.new(take app: App) -> Screen { Screen { app } }

// This runs several times for each key, so the state changes only inside a key's handler.
pub fn Screen.show(edit self) {
  title = @app.collection.outline.title
  ui.label(if title.is_blank() { "Undated Letter Sequencer" } else { title }, style: Style {
    bold: true,
  })

  match @mode {
    :browsing | :deleting => @browse()
    :picking(pick) => @show_pick(pick)
    :mail(_) => @show_mail()
    :listing(order, start) => {
      pages.show_listing(@app.collection.value, @app.covers.value, order.value, start)

      // It only goes there as it opens, so that she can scroll away.
      @mode = :listing(order, none)
      @close_keys()
    }
    :help => {
      pages.show_help()
      @close_keys()
    }
  }

  if @refusal is some(refusal) {
    if dialogs.explain(refusal.value) { @refusal = none }
  } else if @mode is :deleting {
    @confirm_deletion()
  } else {
    @show_form()
    @show_query()
  }
}

fn is_typed(key: Char) -> Bool { ui.is_pressed(:char(key)) }

fn Screen.show_notice(self) {
  for line in @app.notice.split('\n') { ui.label(line) }
}

fn Screen.browse(edit self) {
  if @app.row_count() == 0 {
    ui.panel("Outline", height: :fill, padding: (1, 1), () => ui.text(welcome))
  } else {
    outline_view.rows(edit @app, picked: none)
    outline_view.evidence_panel(@app)
    @row_keys()
  }

  @show_notice()
  dialogs.hint(
    "a add  r reply  b bundle  e edit  m move  o order  d delete  u undo\nx cross-refer  t mail times  c collection  l listing  / find  ? all keys  q quit"
  )
  if is_typed('a') {
    @form = form.new_letter(@app.collection.outline, @place_to_add())
  }

  if is_typed('n') { @form = form.new_letter(@app.collection.outline, :at_end) }
  if is_typed('b') { @form = form.new_bundle(:at_end) }
  if is_typed('c') { @form = form.for_collection(@app.collection.outline) }
  if is_typed('t') { @mode = :mail(mail_view.Table.new(@app.collection.outline)) }
  if is_typed('l') {
    order = listing.order(@app.collection.value)
    @mode = :listing(Frozen.of(order), order.find(@app.selected))
  }

  if is_typed('?') { @mode = :help }
  if is_typed('u') {
    @app.undo() catch refusal { @refuse(refusal) }
  }

  if is_typed('U') {
    @app.redo() catch refusal { @refuse(refusal) }
  }

  if is_typed('q') { ui.quit() }
}

fn Screen.place_to_add(self) -> Place {
  if @app.row_count() == 0 { return :at_end }
  if @app.collection.subject(@app.selected) is none {
    :inside(@app.selected)
  } else {
    :after(@app.selected)
  }
}

// The keys that act on the selected row.
fn Screen.row_keys(edit self) {
  row = @app.selected
  if is_typed('/') { @query = "" }
  if is_typed('r') {
    @form = form.new_letter(@app.collection.outline, :inside(row))
  }

  if is_typed('e') or ui.is_pressed(:enter) { @form = form.for_row(@app.collection.outline, row) }
  if is_typed('o') { _ = @attempt(:toggle_order(row)) }
  if is_typed('m') { @start_pick(:move) }
  if is_typed('x') {
    if @app.collection.subject(row) is none {
      @app.notice = "Only letters have cross-references."
    } else {
      @start_pick(:refer)
    }
  }

  if is_typed('d') or ui.is_pressed(:delete) { @mode = :deleting }
  for nudge in Nudge.all {
    if is_typed(nudge.key) {
      match nudge.place(@app.collection.outline, row) {
        some(place) => _ = @attempt(:move(row, place))
        none => @app.notice = nudge.obstacle
      }
    }
  }
}

fn Screen.start_pick(edit self, purpose: Purpose) {
  (@mode, @app.notice) = (:picking(Pick { purpose, row: @app.selected, target: @app.selected }), "")
}

// She selects a second row, and sees what each choice would do there. Nothing changes until she
// makes one, so she can pass rows where it would be refused.
fn Screen.show_pick(edit self, take pick: Pick) {
  outline_view.rows(edit @app, picked: pick.row)
  if pick.target != @app.selected {
    pick.aim_at(@app.collection.value, @app.selected)
    @mode = :picking(pick)
  }

  pick.show_panel(@app.collection.value)
  @show_notice()
  dialogs.hint(hint_for(pick.purpose))
  if is_typed('/') { @query = "" }
  if pick.purpose is :refer and is_typed('n') {
    @app.select(
      referring.next_target(@app.collection.value, pick.row, pick.target) else pick.target
    )
  }

  for choice in pick.offered {
    if is_typed(choice.key) { @choose(pick, choice) }
  }

  if ui.is_pressed(:escape) { @return_to(pick.row) }
}

fn Pick.aim_at(edit self, collection: Collection, target: Size) {
  @target = target
  @offered = match @purpose {
    :move => placing.offered(collection, @row, target)
    :refer => referring.offered(collection, @row, target)
  }
}

fn Pick.show_panel(self, collection: Collection) {
  match @purpose {
    :move => outline_view.places_panel(collection, @row, @offered)
    :refer => outline_view.references_panel(collection, @row, @target, @offered)
  }
}

table hint_for(purpose: Purpose) -> Str {
  :move  => "↑↓ choose a row  b before it  a after it  r as its reply, or inside it\n/ find  Esc leave it where it was"
  :refer => "↑↓ choose a letter  a it answers that  m it mentions that  d remove\nn next one that it's cross-referenced with  / find  Esc back"
}

fn Screen.choose(edit self, pick: Pick, choice: Choice) {
  // She's asked for a cross-reference's note first, unless it would be refused.
  if choice.change is :set_reference(reference) and not choice.is_refused {
    @form = form.for_reference(reference)
  } else if @attempt(choice.change) {
    match pick.purpose {
      :move => @mode = :browsing  // The row is selected already, in its new place.
      :refer => @return_to(pick.row)
    }
  }
}

fn Screen.return_to(edit self, row: Size) {
  @app.select(row)
  @mode = :browsing
}

fn Screen.show_mail(edit self) {
  :mail(routes) = edit @mode else return
  if routes.show() is some(route) { @form = form.for_route(route) }
  @show_notice()
  @close_keys()
}

fn Screen.close_keys(edit self) {
  if ui.is_pressed(:escape) or is_typed('q') { @mode = :browsing }
}

fn Screen.confirm_deletion(edit self) {
  match dialogs.confirm_deletion(
    evidence.item_name(@app.collection.outline.rows[@app.selected].item)
  ) {
    :waiting => return
    :canceled => {}
    :accepted => _ = @attempt(:remove(@app.selected))
  }

  @mode = :browsing
}

// Returns false if the change was refused.
fn Screen.attempt(edit self, change: Change) -> Bool {
  @app.change(change) catch refusal {
    @refuse(refusal)
    return false
  }

  true
}

fn Screen.refuse(edit self, take refusal: Refusal) {
  @app.notice = "Refused. {refusal.summary}"
  @refusal = Frozen.of(refusal)
}

// A form that's turned down stays open, so nothing has to be typed again.
fn Screen.show_form(edit self) {
  edit open = @form else return
  match dialogs.fill_in(edit open) {
    :waiting => return
    :canceled => {}
    :accepted => @app.change(open.change()) catch refusal {
      open.problem = refusal.summary
      if refusal.field is some(field) { ui.focus(field.title) }
      if not refusal.details.is_empty() { @refuse(refusal) }
      return
    }
  }

  @form = none
  if edit @mode is :mail(routes) { routes.refresh(@app.collection.outline) }
  if @mode is :picking(pick) { @return_to(pick.row) }
}

// An empty query repeats the last one.
fn Screen.show_query(edit self) {
  edit query = @query else return
  match dialogs.ask_query(edit query, @last_query) {
    :waiting => return
    :canceled => {}
    :accepted => {
      if not query.is_blank() { @last_query = query }
      found = search.next(@app.collection.outline, @app.selected, @last_query)
      @app.select(found else @app.selected)
      @app.notice = if found is none { "Nothing matches \"{@last_query}\"." } else { "" }
    }
  }

  @query = none
}
