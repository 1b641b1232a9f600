// What the mail times say. These terms are only for claims.
import unicode
import /src/outline { Route }

// A route is for one direction, and capitals don't matter.
pub spec fn is_route(route: Route, from: Str, to: Str) -> Bool {
  unicode.name_key(route.from) == unicode.name_key(from)
    and unicode.name_key(route.to) == unicode.name_key(to)
}

// The least time in the mail. A route with no time counts as 0 days.
pub spec fn least_days(routes: [Route], from: Str, to: Str) -> Int {
  claim result >= 0

  routes.last_where(route => is_route(route, from, to))?.days else 0
}
