// Cuts budget lines, in the office's order, until the total is within the sponsor's ceiling.
import json { Json }
import ./budget { Budget, cuts_never_raise_the_total, is_cut_from, total_of }
import ./proposal { Proposal }
import ./values { Cents, Code }

pub data Fit is Json { ceiling_cents: Ceiling, trim: Trims = [] }
pub data Trim is Json { line: Code, floor_cents: Cents = 0 }

// A total can be far more than `Cents` allows a line.
pub type Ceiling = Int where it >= 0
pub type Trims = List<Trim> where names_each_once(it), "can't name a line twice"

pub type Misfit = unknown_line | over_ceiling(lowest_total_cents: Int)

fn names_each_once(trims: [Trim]) -> Bool {
  claim result == trims.all_distinct(trim => trim.line)

  var seen = Set<Code>()
  for at, trim in trims {
    invariant every id: Code { seen.has(id) == names(trims[..at], id) }
    invariant trims[..at].all_distinct(each => each.line)

    if seen.has(trim.line) { return false }
    seen.add(trim.line)
  }

  true
}

// Each cent that's cut lowers the total, so this bisects for the fewest that are enough.
pub fn Fit.applied_to(self, take proposal: Proposal) -> Proposal {
  claim if succeeds { @is_met_by(result, proposal) }
  claim (fails Misfit.unknown_line) == not has_each_line(proposal, @trim)

  // A ceiling is refused only if no cuts that the office allows would reach it.
  claim if fails Misfit.over_ceiling(lowest) {
    lowest > @ceiling_cents and is_lowest_total(lowest, proposal, @trim)
  }

  if @trim.any(trim => not proposal.lines.has(trim.line)) { fail Misfit.unknown_line }
  if Budget.of(proposal).total_cents <= @ceiling_cents { return proposal }

  var too_few = 0, enough = @trim.sum(trim => trim.spare_cents(proposal))
  prove enough == spare_in(proposal, @trim)
  var fitted = trimmed(proposal, @trim, enough)
  lowest_total_cents = Budget.of(fitted).total_cents
  proof nothing_is_lower(fitted, proposal, @trim)
  if lowest_total_cents > @ceiling_cents { fail Misfit.over_ceiling(lowest_total_cents) }

  spec var over = proposal
  proof nothing_is_taken(proposal, @trim)
  while enough - too_few > 1 {
    invariant 0 <= too_few <= enough
    invariant is_trimmed(over, proposal, @trim, too_few) and total_of(over) > @ceiling_cents
    invariant is_trimmed(fitted, proposal, @trim, enough) and total_of(fitted) <= @ceiling_cents

    middle = too_few + (enough - too_few) / 2
    draft = trimmed(proposal, @trim, middle)
    if Budget.of(draft).total_cents <= @ceiling_cents {
      enough = middle
      fitted = draft
    } else {
      too_few = middle
      spec over = draft
    }
  }

  proof is_trimmed_in_order(fitted, proposal, @trim, enough)
  prove every at in 0..@trim.size {
    every more: Proposal {
      if is_last_cut(fitted, proposal, @trim, at) and has_more_on(@trim[at].line, more, fitted) {
        total_of(more) > @ceiling_cents
      }
    }
  } by {
    a_cent_more_is_over(over, fitted, more, proposal, @trim, too_few, enough, at)
  }

  fitted
}

// Takes `cents` off the direct costs. Each line gives all that it can spare before the next does.
fn trimmed(proposal: Proposal, trims: Trims, cents: Int) -> Proposal {
  proved require has_each_line(proposal, trims) and cents >= 0
  claim is_trimmed(result, proposal, trims, cents)

  var draft = copy proposal, left = cents
  for at, trim in trims {
    invariant left == max(cents - spare_in(proposal, trims[..at]), 0)
    invariant is_trimmed(draft, proposal, trims[..at], cents)

    cut = min(left, trim.spare_cents(proposal))
    draft.set_amount(trim.line, proposal.lines[trim.line].amount_cents - cut)
    left -= cut
  }

  draft
}

fn Trim.spare_cents(self, proposal: Proposal) -> Int {
  claim result == spare(proposal, self)

  max(proposal.lines[@line].amount_cents - @floor_cents, 0)
}

// ## What the claims mean

// This is the rule for a fit in README.md.
pub spec fn Fit.is_met_by(self, after: Proposal, before: Proposal) -> Bool {
  total_of(after) <= @ceiling_cents
    and (if total_of(before) <= @ceiling_cents { identical(after, before) })
    and is_allowed(after, before, @trim)
    and is_in_order(after, before, @trim)
    and every at in 0..@trim.size {
      if is_last_cut(after, before, @trim, at) {
        every more: Proposal {
          if has_more_on(@trim[at].line, more, after) { total_of(more) > @ceiling_cents }
        }
      }
    }
}

// Nothing differs but the amounts of the lines named. None is raised, or cut below its floor.
spec fn is_allowed(after: Proposal, before: Proposal, trims: [Trim]) -> Bool {
  is_cut_from(after, before)
    and (every id: Code { names(trims, id) or amount(after, id) == amount(before, id) })
    and every trim in trims {
      amount(after, trim.line) >= min(trim.floor_cents, amount(before, trim.line))
    }
}

// A line is cut only once those before it are down to their floors.
spec fn is_in_order(after: Proposal, before: Proposal, trims: [Trim]) -> Bool {
  every at in 0..trims.size {
    if is_cut(after, before, trims[at]) {
      every earlier in 0..at {
        amount(after, trims[earlier].line) <= trims[earlier].floor_cents
      }
    }
  }
}

spec fn is_last_cut(after: Proposal, before: Proposal, trims: [Trim], at: Int) -> Bool {
  0 <= at < trims.size
    and is_cut(after, before, trims[at])
    and every later in at + 1..trims.size { not is_cut(after, before, trims[later]) }
}

spec fn is_cut(after: Proposal, before: Proposal, trim: Trim) -> Bool {
  amount(after, trim.line) < amount(before, trim.line)
}

spec fn has_more_on(id: Code, more: Proposal, less: Proposal) -> Bool {
  is_cut_from(less, more) and amount(more, id) > amount(less, id)
}

spec fn is_lowest_total(cents: Int, before: Proposal, trims: [Trim]) -> Bool {
  (any after: Proposal {
    is_allowed(after, before, trims) and total_of(after) == cents
  })
    and every after: Proposal {
      if is_allowed(after, before, trims) { total_of(after) >= cents }
    }
}

spec fn has_each_line(proposal: Proposal, trims: [Trim]) -> Bool {
  every trim in trims { proposal.lines.has(trim.line) }
}

pub spec fn names(trims: [Trim], id: Code) -> Bool {
  any trim in trims { trim.line == id }
}

spec fn amount(proposal: Proposal, id: Code) -> Int {
  line = proposal.lines.get(id) else return 0
  line.amount_cents
}

// ## Why bisecting meets that rule

spec fn spare(proposal: Proposal, trim: Trim) -> Int {
  max(amount(proposal, trim.line) - trim.floor_cents, 0)
}

spec fn spare_in(proposal: Proposal, trims: [Trim]) -> Int {
  claim result >= 0

  trims.sum(trim => spare(proposal, trim))
}

spec fn is_trimmed(after: Proposal, before: Proposal, trims: [Trim], cents: Int) -> Bool {
  is_cut_from(after, before)
    and (every id: Code { names(trims, id) or amount(after, id) == amount(before, id) })
    and every at, trim in trims {
      left = max(cents - spare_in(before, trims[..at]), 0)
      amount(after, trim.line) == amount(before, trim.line) - min(left, spare(before, trim))
    }
}

proof fn spares_add_up(proposal: Proposal, trims: [Trim], at: Int, end: Int) {
  require 0 <= at < end <= trims.size
  claim spare_in(proposal, trims[..at]) + spare(proposal, trims[at])
    <= spare_in(proposal, trims[..end])
}

proof fn nothing_is_taken(proposal: Proposal, trims: [Trim]) {
  claim is_trimmed(proposal, proposal, trims, 0)
}

proof fn is_trimmed_in_order(after: Proposal, before: Proposal, trims: [Trim], cents: Int) {
  require is_trimmed(after, before, trims, cents)
  claim is_allowed(after, before, trims) and is_in_order(after, before, trims)
}

proof fn nothing_is_lower(lowest: Proposal, before: Proposal, trims: [Trim]) {
  require is_trimmed(lowest, before, trims, spare_in(before, trims))
  claim is_lowest_total(total_of(lowest), before, trims)

  is_trimmed_in_order(lowest, before, trims, spare_in(before, trims))

  prove every after: Proposal {
    if is_allowed(after, before, trims) { total_of(after) >= total_of(lowest) }
  } by {
    is_cut_further(lowest, after, before)
    cuts_never_raise_the_total(lowest, after)
  }
}

proof fn is_cut_further(less: Proposal, more: Proposal, before: Proposal) {
  require is_cut_from(less, before), is_cut_from(more, before)
  require every id: Code { amount(less, id) <= amount(more, id) }
  claim is_cut_from(less, more)
}

// Taking one cent fewer differs only on the last line that's cut.
proof fn a_cent_more_is_over(
  over: Proposal,
  fitted: Proposal,
  more: Proposal,
  before: Proposal,
  trims: [Trim],
  too_few: Int,
  enough: Int,
  last: Int,
) {
  require is_trimmed(over, before, trims, too_few), is_trimmed(fitted, before, trims, enough)
  require enough <= too_few + 1
  require is_last_cut(fitted, before, trims, last), has_more_on(trims[last].line, more, fitted)
  claim total_of(over) <= total_of(more)

  prove every at in 0..last {
    amount(over, trims[at].line) <= amount(fitted, trims[at].line)
  } by {
    spares_add_up(before, trims, at, last)
  }

  prove every trim in trims { amount(over, trim.line) <= amount(more, trim.line) }
  prove every id: Code { amount(over, id) <= amount(more, id) }
  prove is_cut_from(over, more)

  cuts_never_raise_the_total(over, more)
}
