// Keeps one office from using up what all of them share. Every request goes through here.
import error
import server/http
import server/slots
import ./access { Bearer }

// A new proposal may be this large. Other routes set a lower limit.
pub const largest_body = 10 << 20

// An office's writes take turns in the database, where each would hold a connection as it waited.
// So only a few go there at once, and the rest wait here.
const writes_at_once = 2
const longest_wait = 20s

pub data FairShares {}

pub FairShares is http.Order<Bearer> {
  fn answer(
    self,
    edit arrived: http.Arrived<Bearer>,
    steps: http.OrderSteps<Bearer>,
  ) -> http.Response {
    arrived.require_path()
    route = arrived.require_route()
    if not route.writes { return arrived.run(steps, route) }
    bearer = arrived.caller() else return arrived.run(steps, route)

    // A slow upload mustn't hold a turn.
    arrived.read_body(steps, largest_body)

    office = "{bearer.office_id}"
    slots.run_when_free(office, () => writes_at_once, longest_wait, () => arrived.run(steps, route))
      else fail error.with_retry_after(
        error.new(429, "Too many of the office's changes are waiting.", code: "busy"),
        1s,
      )
  }
}
