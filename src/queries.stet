// The library ignores a query parameter that a route doesn't read, so a request could quietly do
// something other than what was asked. These checks refuse it instead.
import error
import url
import server/http { Request, Response }

pub fn check_has_only(request: Request, known: [Str]) {
  (_, rest) = request.target().cut('?')
  query = rest else return
  error.check(
    url.parse_query(query).all(param => known.has(param.name)),
    "the query has a parameter that this route doesn't take",
  )
}

// The usual order of refusals, with one more for every write to a production, whose inputs are all
// in its path and its body.
pub data NoneInWrites {}

pub NoneInWrites is http.Order<Text> {
  fn answer(self, edit arrived: http.Arrived<Text>, steps: http.OrderSteps<Text>) -> Response {
    arrived.require_path()
    route = arrived.require_route()
    if route.writes and arrived.pattern(route).starts_with("/productions/") {
      arrived.require_caller()
      check_has_only(arrived.request(), [])
    }

    arrived.run(steps, route)
  }
}
