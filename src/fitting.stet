// Cuts budget lines, in the office's order, until the total is within the sponsor's ceiling.
import json { Json }
import ./budget { Budget }
import ./proposal { Proposal }
import ./values { Cents, Code }

pub data Fit is Json { ceiling_cents: Ceiling, trim: Trims = [] }
pub data Trim is Json { line: Code, floor_cents: Cents = 0 }

// A total can be far more than `Cents` allows a line.
pub type Ceiling = Int where it >= 0
pub type Trims = List<Trim> where names_each_once(it), "can't name a line twice"

pub type Misfit = unknown_line | over_ceiling(lowest_total_cents: Int)

fn names_each_once(trims: [Trim]) -> Bool {
  var seen = Set<Code>()
  for trim in trims {
    if seen.has(trim.line) { return false }
    seen.add(trim.line)
  }

  true
}

// Each cent that's cut lowers the total, so this bisects for the fewest that are enough.
pub fn Fit.applied_to(self, take proposal: Proposal) -> Proposal {
  if @trim.any(trim => not proposal.lines.has(trim.line)) { fail Misfit.unknown_line }
  if Budget.of(proposal).total_cents <= @ceiling_cents { return proposal }

  var too_few = 0, enough = @trim.sum(trim => trim.spare_cents(proposal))
  lowest_total_cents = Budget.of(trimmed(proposal, @trim, enough)).total_cents
  if lowest_total_cents > @ceiling_cents { fail Misfit.over_ceiling(lowest_total_cents) }

  while enough - too_few > 1 {
    middle = too_few + (enough - too_few) / 2
    if Budget.of(trimmed(proposal, @trim, middle)).total_cents <= @ceiling_cents {
      enough = middle
    } else {
      too_few = middle
    }
  }

  trimmed(proposal, @trim, enough)
}

// Takes `cents` off the direct costs. Each line gives all that it can spare before the next does.
fn trimmed(proposal: Proposal, trims: [Trim], cents: Int) -> Proposal {
  var draft = copy proposal, left = cents
  for trim in trims {
    cut = min(left, trim.spare_cents(proposal))
    draft.set_amount(trim.line, proposal.lines[trim.line].amount_cents - cut)
    left -= cut
  }

  draft
}

fn Trim.spare_cents(self, proposal: Proposal) -> Int {
  max(proposal.lines[@line].amount_cents - @floor_cents, 0)
}
