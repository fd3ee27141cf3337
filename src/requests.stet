// Every request goes through here before its route. A write that has a query is refused, and any
// other waits for its office's turn.
import error
import server/http
import ./access { Bearer }
import ./turns { in_turn }

// A new proposal may be this large. Other routes set a lower limit.
pub const largest_body = 10 << 20

pub data Order {}

pub Order is http.Order<Bearer> {
  fn answer(
    self,
    edit arrived: http.Arrived<Bearer>,
    steps: http.OrderSteps<Bearer>,
  ) -> http.Response {
    arrived.require_path()
    if is_write_with_query(arrived.request()) {
      if arrived.caller() is none { arrived.require_caller() }
      fail error.bad_request("A POST, PUT, PATCH or DELETE can't have a query.")
    }

    route = arrived.require_route()
    if not route.writes { return arrived.run(steps, route) }
    bearer = arrived.caller() else return arrived.run(steps, route)

    // A slow upload mustn't hold a turn.
    arrived.read_body(steps, largest_body)

    in_turn("{bearer.office_id}", () => arrived.run(steps, route))
  }
}

// A handler would ignore the query, even one such as ?preview=true. This goes by the method, so
// that a preview is refused whenever its change would be.
fn is_write_with_query(request: http.Request) -> Bool {
  ["POST", "PUT", "PATCH", "DELETE"].has(request.method)
    and request.target().cut('?').1 is some(query)
    and not query.is_empty()
}
