// Every request goes through here. It refuses a write that has a query, and keeps one office from
// using up what all of them share.
import error
import json
import settings
import type_parts
import server/db { Tx }
import server/http { Input }
import server/marks
import server/rate { Rate }
import server/repeats
import server/row_ids
import server/slots
import server/verbs
import ./access { Bearer, SignsIn }

// A new proposal may be this large. Other routes set a lower limit.
pub const largest_body = 10 << 20

// A write with an idempotency key has its reply kept for a day, unless it's larger than this.
pub const largest_kept_reply = 1 << 20

// An office's writes take turns in the database, where each would hold a connection as it waited.
// So only a few go there at once, and the rest wait here.
const writes_at_once = 2
const longest_wait = 20s

pub type FairShares { kept_kib: Rate }

pub fn FairShares.from_settings() -> FairShares {
  mib = settings.int("KEPT_REPLIES_MIB", min: 3, max: 1 << 20) else 2048
  FairShares { kept_kib: Rate { name: "kept replies", n: mib * 1024, per: 24h } }
}

pub FairShares is http.Order<Bearer> {
  fn answer(
    self,
    edit arrived: http.Arrived<Bearer>,
    steps: http.OrderSteps<Bearer>,
  ) -> http.Response {
    arrived.require_path()
    if is_write_with_query(arrived.request()) {
      if arrived.caller() is none { arrived.require_caller() }
      fail error.bad_request("A POST, PUT, PATCH or DELETE can't have a query.")
    }

    route = arrived.require_route()
    if not route.writes { return arrived.run(steps, route) }
    bearer = arrived.caller() else return arrived.run(steps, route)

    // A slow upload mustn't hold a turn.
    arrived.read_body(steps, largest_body)

    in_turn("{bearer.office_id}", () => arrived.run(steps, route))
  }
}

// A handler would ignore the query, even one such as ?preview=true. This goes by the method, so
// that a preview is refused whenever its change would be.
fn is_write_with_query(request: http.Request) -> Bool {
  ["POST", "PUT", "PATCH", "DELETE"].has(request.method)
    and request.target().cut('?').1 is some(query)
    and not query.is_empty()
}

fn in_turn(office: Str, write: fn() -> http.Response fails error.Error) -> http.Response {
  slots.run_when_free(office, () => writes_at_once, longest_wait, write)
    else fail error.with_retry_after(
      error.new(429, "Too many of the office's changes are waiting.", code: "busy"),
      1s,
    )
}

// ## The allowance of kept replies

// Adds a route as `router.change` would, but within the office's allowance. A tiny request can have
// a large reply, so an office is charged for each one that's kept.
pub fn add_change<W: SignsIn<Bearer>, A: record of Input, O: row_ids.Searchable + verbs.Outcome of db.Recorded>(
  edit router: http.Router<Bearer>,
  route: Route<W, A>,
  handler: pure fn(W, edit Tx, ..A) -> O fails error.Error | json.Error allowing marks.InTx,
  key: repeats.Use = :optional,
) {
  from handler

  router.writes(route.planned, call => {
    office = "{W.bearer_of(call.by).office_id}"
    kept_kib = settings.Given<FairShares>.get().kept_kib
    has_key = call.request.header("idempotency-key") is not none
    refusal = if has_key { lack_of_room(kept_kib, office) } else { none }

    // The library answers a repeat without calling this function, so only a new write is refused.
    reply = verbs.change_once<http.Router<Bearer>, W, A, O>(
      call,
      repeats.key_sent(call, key),
      key,
      (caller, tx) => {
        if refusal is some(e) { fail e }
        handler(caller, edit tx, ..call.inputs<A>())
      },
    )

    // A refusal or a repeat keeps nothing new. For any other, the room was checked above.
    if has_key and reply.status < 300 and not reply.is_repeat {
      _ = rate.spend(kept_kib, office, kib_to_keep(reply.bytes()?.size else 0))
    }

    reply
  })
}

// A reply's size isn't known until it's saved, so there has to be room for all that are under way.
fn lack_of_room(kept_kib: Rate, office: Str) -> error.Error? {
  room = writes_at_once * kib_to_keep(largest_kept_reply)
  if rate.remaining(kept_kib, office).n >= room { return none }
  rate.over_limit_error(kept_kib, office, room)
}

// The key's own row counts as one.
fn kib_to_keep(reply_size: Size) -> Int {
  if reply_size > largest_kept_reply { 1 } else { 1 + reply_size.ceil_div(1024) }
}

// A method and a path, which are checked against the handler. The library's own keeps its plan
// private.
pub type Route<W: verbs.Caller<Bearer>, A> { planned: read http.Planned<http.Writes, W.By> }

pub Route<W: verbs.Caller<Bearer>, A: record of Input> is FromLiteral<()> {
  fn plan(pieces: [Str], _known: [type_parts.Nothing?]) -> http.Planned<http.Writes, W.By>
      fails type_parts.Refused {
    http.plan<http.Writes, Bearer, W.By>(pieces[0], W.checks, http.taken_by<A>, role: W.role)
  }

  fn fill(plan: http.Planned<http.Writes, W.By>, .._holes: ()) -> Route<W, A> {
    Route { planned: plan }
  }
}
