// An office's writes take turns in the database, where each would hold a connection as it waited.
// So only a few go there at once, and the rest wait here, where they hold up no other office.
import error
import server/http
import server/slots

pub const writes_at_once = 2
const longest_wait = 20s

pub fn in_turn(office: Str, write: fn() -> http.Response fails error.Error) -> http.Response {
  slots.run_when_free(office, () => writes_at_once, longest_wait, write)
    else fail error.with_retry_after(
      error.new(429, "Too many of the office's changes are waiting.", code: "busy"),
      1s,
    )
}
