// Every request goes through here. It refuses a write that has a query, and keeps one office from
// using up what all of them share.
import error
import settings
import server/http
import server/rate { Rate }
import server/slots
import ./access { Bearer }

// A new proposal may be this large. Other routes set a lower limit.
pub const largest_body = 10 << 20

// A write with an idempotency key has its reply kept for a day, unless it's larger than this.
pub const largest_kept_reply = 1 << 20

// An office's writes take turns in the database, where each would hold a connection as it waited.
// So only a few go there at once, and the rest wait here.
const writes_at_once = 2
const longest_wait = 20s

pub type FairShares { kept_kib: Rate }

pub fn FairShares.from_settings() -> FairShares {
  mib = settings.int("KEPT_REPLIES_MIB", min: 3, max: 1 << 20) else 2048
  FairShares { kept_kib: Rate { name: "kept replies", n: mib * 1024, per: 24h } }
}

pub FairShares is http.Order<Bearer> {
  fn answer(
    self,
    edit arrived: http.Arrived<Bearer>,
    steps: http.OrderSteps<Bearer>,
  ) -> http.Response {
    arrived.require_path()
    if is_write_with_query(arrived.request()) {
      if arrived.caller() is none { arrived.require_caller() }
      fail error.bad_request("A POST, PUT, PATCH or DELETE can't have a query.")
    }

    route = arrived.require_route()
    if not route.writes { return arrived.run(steps, route) }
    bearer = arrived.caller() else return arrived.run(steps, route)

    // A slow upload mustn't hold a turn.
    arrived.read_body(steps, largest_body)

    office = "{bearer.office_id}"
    has_key = arrived.request().header("idempotency-key") is not none
    in_turn(office, () => {
      if not has_key { return arrived.run(steps, route) }
      @within_allowance(office, () => arrived.run(steps, route))
    })
  }
}

// A handler would ignore the query, even one such as ?preview=true. This goes by the method, so
// that a preview is refused whenever its change would be.
fn is_write_with_query(request: http.Request) -> Bool {
  ["POST", "PUT", "PATCH", "DELETE"].has(request.method)
    and request.target().cut('?').1 is some(query)
    and not query.is_empty()
}

fn in_turn(office: Str, write: fn() -> http.Response fails error.Error) -> http.Response {
  slots.run_when_free(office, () => writes_at_once, longest_wait, write)
    else fail error.with_retry_after(
      error.new(429, "Too many of the office's changes are waiting.", code: "busy"),
      1s,
    )
}

// A tiny request can have a large reply, so an office is charged for each one that's kept.
fn FairShares.within_allowance(
  self,
  office: Str,
  write: fn() -> http.Response fails error.Error,
) -> http.Response {
  // A reply's size isn't known until it's saved, so there has to be room for all that are under
  // way.
  room = writes_at_once * kib_to_keep(largest_kept_reply)
  if rate.remaining(@kept_kib, office).n < room {
    fail rate.over_limit_error(@kept_kib, office, room)
  }

  // A refusal or a repeat keeps nothing new. For any other, the room was checked above.
  reply = write()
  if reply.status < 300 and not reply.is_repeat {
    _ = rate.spend(@kept_kib, office, kib_to_keep(reply.bytes()?.size else 0))
  }

  reply
}

// The key's own row counts as one.
fn kib_to_keep(reply_size: Size) -> Int {
  if reply_size > largest_kept_reply { 1 } else { 1 + reply_size.ceil_div(1024) }
}
