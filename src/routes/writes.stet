// The only way to add a route that writes.
import error
import json
import settings
import type_parts
import server/db { Tx }
import server/http { Input }
import server/marks
import server/repeats
import server/row_ids
import server/verbs
import ../access { Bearer, SignsIn }
import ../allowance { Allowance }

// Adds a route as `router.change` would, but within the office's allowance of kept replies.
pub fn add_change<W: SignsIn<Bearer>, A: record of Input, O: row_ids.Searchable + verbs.Outcome of db.Recorded>(
  edit router: http.Router<Bearer>,
  route: Route<W, A>,
  handler: pure fn(W, edit Tx, ..A) -> O fails error.Error | json.Error allowing marks.InTx,
  key: repeats.Use = :optional,
) {
  from handler

  router.writes(route.planned, call => {
    office = "{W.bearer_of(call.by).office_id}"
    allowance = settings.Given<Allowance>.get()
    has_key = call.request.header("idempotency-key") is not none
    refusal = if has_key { allowance.lack_of_room(office) } else { none }

    // The library answers a repeat without calling this function, so only a new write is refused.
    reply = verbs.change_once<http.Router<Bearer>, W, A, O>(
      call,
      repeats.key_sent(call, key),
      key,
      (caller, tx) => {
        if refusal is some(e) { fail e }
        handler(caller, edit tx, ..call.inputs<A>())
      },
    )

    // A refusal or a repeat keeps nothing new.
    if has_key and reply.status < 300 and not reply.is_repeat {
      allowance.charge(office, reply.bytes()?.size else 0)
    }

    reply
  })
}

// A method and a path, which are checked against the handler. The library's own keeps its plan
// private.
pub type Route<W: verbs.Caller<Bearer>, A> { planned: read http.Planned<http.Writes, W.By> }

pub Route<W: verbs.Caller<Bearer>, A: record of Input> is FromLiteral<()> {
  fn plan(pieces: [Str], _known: [type_parts.Nothing?]) -> http.Planned<http.Writes, W.By>
      fails type_parts.Refused {
    http.plan<http.Writes, Bearer, W.By>(pieces[0], W.checks, http.taken_by<A>, role: W.role)
  }

  fn fill(plan: http.Planned<http.Writes, W.By>, .._holes: ()) -> Route<W, A> {
    Route { planned: plan }
  }
}
