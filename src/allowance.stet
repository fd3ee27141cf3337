// Each office's allowance of the replies that are kept for repeats. A tiny request can have a large
// reply, so an office is charged for each one, or it could fill the database that all of them
// share.
import error
import settings
import server/rate { Rate }
import ./turns { writes_at_once }

// A write with an idempotency key has its reply kept for a day, unless it's larger than this.
pub const largest_kept_reply = 1 << 20

pub type Allowance { kept_kib: Rate }

pub fn Allowance.from_settings() -> Allowance {
  mib = settings.int("KEPT_REPLIES_MIB", min: 3, max: 1 << 20) else 2048
  Allowance { kept_kib: Rate { name: "kept replies", n: mib * 1024, per: 24h } }
}

// A reply's size isn't known until it's saved, so there has to be room for all that are under way.
pub fn Allowance.lack_of_room(self, office: Str) -> error.Error? {
  room = writes_at_once * kib_to_keep(largest_kept_reply)
  if rate.remaining(@kept_kib, office).n >= room { return none }
  rate.over_limit_error(@kept_kib, office, room)
}

// `lack_of_room` has already found room for this reply.
pub fn Allowance.charge(self, office: Str, reply_size: Size) {
  _ = rate.spend(@kept_kib, office, kib_to_keep(reply_size))
}

// The key's own row counts as one.
fn kib_to_keep(reply_size: Size) -> Int {
  if reply_size > largest_kept_reply { 1 } else { 1 + reply_size.ceil_div(1024) }
}
