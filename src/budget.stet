// A proposal's subcontracts, overhead and total. They're never stored, so they can't be stale.
import json { Json }
import ./overhead { Category, Rules }
import ./proposal { Line, Proposal }
import ./values { Cents, Code }

// What one institution keeps for itself.
pub data Share is Json {
  institution: Code,
  direct_cents: Int,
  overhead_base_cents: Int,
  overhead_cents: Int,
}

pub data Subcontract is Json { payer: Code, partner: Share, amount_cents: Int }

pub data Budget is Json {
  total_cents: Int,
  direct_cents: Int,
  overhead_cents: Int,
  lead: Share,
  subcontracts: List<Subcontract>,
}

pub fn Budget.of(proposal: Proposal) -> Budget {
  // Each partner has one subcontract, from the lead, and no institution has one with itself.
  claim result.lead.institution == proposal.lead
  claim result.subcontracts.map(each => each.partner.institution)
    == proposal.institutions.keys().filter(id => id != proposal.lead)
  claim every each in result.subcontracts {
    each.payer == proposal.lead and each.payer != each.partner.institution
  }

  // Each institution charges under its own rules, and a partner is paid all that it charges.
  claim is_by_the_rules(
    proposal,
    result.lead,
    result.subcontracts.sum(each => capped(proposal, each)),
  )
  claim every each in result.subcontracts {
    is_by_the_rules(proposal, each.partner, 0)
      and each.amount_cents == each.partner.direct_cents + each.partner.overhead_cents
  }

  // No direct cost is left out or counted twice, and the total pays everyone exactly.
  claim result.direct_cents == proposal.lines.values().sum(line => line.amount_cents)
  claim result.total_cents == result.direct_cents + result.overhead_cents
  claim result.total_cents
    == result.lead.direct_cents
      + result.lead.overhead_cents
      + result.subcontracts.sum(each => each.amount_cents)

  claim result.total_cents == total_of(proposal)

  groups = costs_by_spender(proposal)
  lead_rules = proposal.institutions[proposal.lead].overhead
  subcontracts = proposal.partners().map(partner => subcontract(proposal, groups, partner))
  covered = subcontracts.sum(each => lead_rules.covered_part(each.amount_cents))
  lead = share(proposal, groups, proposal.lead, covered)

  proof shares_add_up(proposal, proposal.lines.values())
  prove subcontracts.map(each => each.partner.direct_cents)
    == proposal.partners().map(id => direct_at(proposal, proposal.lines.values(), id))

  prove every each in subcontracts {
    each.amount_cents == asked_by(proposal, each.partner.institution, 0)
  } by {
    asks_by_the_rules(proposal, each.partner, 0)
  }

  proof asks_by_the_rules(proposal, lead, covered)
  prove subcontracts.map(each => each.amount_cents)
    == proposal.partners().map(id => asked_by(proposal, id, 0))
  prove subcontracts.map(each => capped(proposal, each))
    == proposal.partners().map(id => up_to_cap(proposal, asked_by(proposal, id, 0)))

  direct_cents = lead.direct_cents + subcontracts.sum(each => each.partner.direct_cents)
  overhead_cents = lead.overhead_cents + subcontracts.sum(each => each.partner.overhead_cents)
  Budget {
    total_cents: direct_cents + overhead_cents,
    direct_cents,
    overhead_cents,
    lead,
    subcontracts,
  }
}

// All that a budget needs of a line. A fit works out many budgets, so none copies a line's text.
data Cost { category: Category, amount_cents: Cents }

fn Cost.of(line: Line) -> Cost {
  Cost { category: line.category, amount_cents: line.amount_cents }
}

// Each institution's costs. One that has none is left out.
type Groups = Map<Code, List<Cost>>

fn costs_by_spender(proposal: Proposal) -> Groups {
  claim every id: Code { is_group_of(proposal, result, id) }

  var groups = Map<Code, List<Cost>>()
  for at in 0..proposal.lines.size {
    invariant every id: Code {
      (groups.get(id) else []) == costs_at(proposal, proposal.lines.values()[..at], id)
    }

    line = proposal.lines.value_at(at)
    groups.get_or_insert(proposal.spender(line), []).push(Cost.of(line))
  }

  groups
}

fn subcontract(proposal: Proposal, groups: Groups, institution: Code) -> Subcontract {
  proved require is_group_of(proposal, groups, institution)
  claim result.payer == proposal.lead and result.partner.institution == institution
  claim is_by_the_rules(proposal, result.partner, 0)
  claim result.amount_cents == result.partner.direct_cents + result.partner.overhead_cents

  partner = share(proposal, groups, institution, 0)
  amount_cents = partner.direct_cents + partner.overhead_cents
  Subcontract { payer: proposal.lead, partner, amount_cents }
}

fn share(
  proposal: Proposal,
  groups: Groups,
  institution: Code,
  covered_subcontract_cents: Int,
) -> Share {
  proved require is_group_of(proposal, groups, institution)
  claim result.institution == institution
  claim is_by_the_rules(proposal, result, covered_subcontract_cents)

  rules = proposal.institutions[institution].overhead
  costs = groups.get(institution) else []
  direct_cents = costs.sum(cost => Int(cost.amount_cents))
  covered_cents =
    costs.sum(cost => if rules.covers(cost.category) { Int(cost.amount_cents) } else { 0 })
  overhead_base_cents = covered_cents + covered_subcontract_cents
  overhead_cents = rules.charge(overhead_base_cents)
  Share { institution, direct_cents, overhead_base_cents, overhead_cents }
}

// ## What the claims mean

// The total, with no limit on its arithmetic, for claims about budgets that are never worked out.
pub spec fn total_of(proposal: Proposal) -> Int {
  partners = proposal.institutions.keys().filter(id => id != proposal.lead)
  covered = partners.sum(id => up_to_cap(proposal, asked_by(proposal, id, 0)))
  asked_by(proposal, proposal.lead, covered) + partners.sum(id => asked_by(proposal, id, 0))
}

// An institution's direct costs and its overhead.
spec fn asked_by(proposal: Proposal, id: Code, covered_subcontract_cents: Int) -> Int {
  institution = proposal.institutions.get(id) else return 0
  lines = proposal.lines.values()
  base = covered_at(proposal, lines, id, institution.overhead) + covered_subcontract_cents
  direct_at(proposal, lines, id)
    + (base * institution.overhead.rate_percent.units + 5_000).floor_div(10_000)
}

// One proposal is the other, with the same or a lower amount on each line.
pub spec fn is_cut_from(less: Proposal, more: Proposal) -> Bool {
  (less.details, less.lead, less.lead_investigator)
      == (more.details, more.lead, more.lead_investigator)
    and identical(less.institutions, more.institutions)
    and identical(less.staff, more.staff)
    and less.lines.keys() == more.lines.keys()
    and every id, line in less.lines {
      more.lines.get(id) is some(was)
        and line == Line { ..was, amount_cents: line.amount_cents }
        and line.amount_cents <= was.amount_cents
    }
}

spec fn is_by_the_rules(proposal: Proposal, part: Share, covered_subcontract_cents: Int) -> Bool {
  institution = proposal.institutions.get(part.institution) else return false
  rules = institution.overhead
  lines = proposal.lines.values()
  covered_cents = covered_at(proposal, lines, part.institution, rules)
  rounding = part.overhead_cents * 10_000 - part.overhead_base_cents * rules.rate_percent.units

  part.direct_cents == direct_at(proposal, lines, part.institution)
    and part.overhead_base_cents == covered_cents + covered_subcontract_cents
    and -5_000 < rounding <= 5_000
}

spec fn capped(proposal: Proposal, paid: Subcontract) -> Int {
  up_to_cap(proposal, paid.amount_cents)
}

spec fn up_to_cap(proposal: Proposal, cents: Int) -> Int {
  cap = proposal.institutions[proposal.lead].overhead.subcontract_cap_cents else return cents
  min(cents, cap)
}

spec fn direct_at(proposal: Proposal, lines: [Line], institution: Code) -> Int {
  lines.sum(line => spent_at(proposal, line, institution))
}

spec fn covered_at(proposal: Proposal, lines: [Line], institution: Code, rules: Rules) -> Int {
  lines.sum(line => {
    if rules.excluded_categories.has(line.category) {
      0
    } else {
      spent_at(proposal, line, institution)
    }
  })
}

spec fn spent_at(proposal: Proposal, line: Line, institution: Code) -> Int {
  if is_spent_at(proposal, line, institution) { line.amount_cents } else { 0 }
}

pub spec fn is_spent_at(proposal: Proposal, line: Line, institution: Code) -> Bool {
  match line.holder {
    :institution(id) => id == institution
    :person(id) => proposal.staff.get(id) is some(person) and person.institution == institution
  }
}

spec fn is_group_of(proposal: Proposal, groups: Groups, institution: Code) -> Bool {
  (groups.get(institution) else []) == costs_at(proposal, proposal.lines.values(), institution)
}

spec fn costs_at(proposal: Proposal, lines: [Line], institution: Code) -> [Cost] {
  lines.filter(line => is_spent_at(proposal, line, institution)).map(line => Cost.of(line))
}

// ## Why the shares add up

proof fn shares_add_up(proposal: Proposal, lines: [Line]) {
  require every line in lines { proposal.lines.values().has(line) }
  claim lines.sum(line => line.amount_cents)
    == direct_at(proposal, lines, proposal.lead)
      + proposal.partners().sum(id => direct_at(proposal, lines, id))

  ids = proposal.institutions.keys()
  prove every line in lines {
    ids.sum(id => spent_at(proposal, line, id)) == line.amount_cents
  } by {
    is_spent_once(proposal, line)
  }

  sum_by_rows_or_columns(
    lines,
    ids,
    (line, id) => spent_at(proposal, line, id),
    line => line.amount_cents,
    id => direct_at(proposal, lines, id),
  )
  one_and_the_rest(proposal, proposal.lead, id => direct_at(proposal, lines, id))
}

proof fn is_spent_once(proposal: Proposal, line: Line) {
  require proposal.lines.values().has(line)
  claim proposal.institutions.keys().sum(id => spent_at(proposal, line, id)) == line.amount_cents

  one_and_the_rest(proposal, proposal.spender(line), id => spent_at(proposal, line, id))
}

proof fn one_and_the_rest(proposal: Proposal, one: Code, cents: fn(Code) -> Int) {
  require proposal.institutions.has(one)
  claim proposal.institutions.keys().sum(cents)
    == cents(one) + proposal.institutions.keys().filter(id => id != one).sum(cents)

  ids = proposal.institutions.keys()
  if ids.find(one) is some(at) {
    sum_differs_at(ids, at, cents, id => if id != one { cents(id) } else { 0 })
  }
}

proof fn asks_by_the_rules(proposal: Proposal, part: Share, covered_subcontract_cents: Int) {
  require is_by_the_rules(proposal, part, covered_subcontract_cents)
  claim part.direct_cents + part.overhead_cents
    == asked_by(proposal, part.institution, covered_subcontract_cents)
}

// ## What must never happen

// No rate, cap or rounding makes a proposal cost more when its lines are cut.
pub proof fn cuts_never_raise_the_total(less: Proposal, more: Proposal) {
  require is_cut_from(less, more)
  claim total_of(less) <= total_of(more)

  partners = more.institutions.keys().filter(id => id != more.lead)
  prove every id in partners { asked_by(less, id, 0) <= asked_by(more, id, 0) } by {
    asks_no_more(less, more, id, 0, 0)
  }

  sum_le(partners, id => asked_by(less, id, 0), id => asked_by(more, id, 0))
  asks_no_more(
    less,
    more,
    more.lead,
    partners.sum(id => up_to_cap(less, asked_by(less, id, 0))),
    partners.sum(id => up_to_cap(more, asked_by(more, id, 0))),
  )
}

proof fn asks_no_more(
  less: Proposal,
  more: Proposal,
  id: Code,
  less_covered: Int,
  more_covered: Int,
) {
  require is_cut_from(less, more), less_covered <= more_covered, more.institutions.has(id)
  claim asked_by(less, id, less_covered) <= asked_by(more, id, more_covered)

  (low, high, rules) = (less.lines.values(), more.lines.values(), more.institutions[id].overhead)
  prove every at in 0..low.size {
    low[at].category == high[at].category
      and spent_at(less, low[at], id) <= spent_at(more, high[at], id)
  }

  prove direct_at(less, low, id) <= direct_at(more, high, id)
  prove covered_at(less, low, id, rules) <= covered_at(more, high, id, rules)
}

// Whatever rules are entered, the total covers every direct cost and each partner's subcontract.
pub proof fn nobody_is_out_of_pocket(proposal: Proposal) {
  claim if Budget.of(proposal) returns budget {
    budget.total_cents >= proposal.lines.values().sum(line => line.amount_cents)
      and every each in budget.subcontracts {
        0 <= each.partner.direct_cents <= each.amount_cents <= budget.total_cents
      }
  }

  if Budget.of(proposal) returns budget {
    prove every each in budget.subcontracts {
      0 <= each.partner.direct_cents <= each.amount_cents
    } by {
      is_not_negative(proposal, each.partner, 0)
    }

    is_not_negative(proposal, budget.lead, budget.subcontracts.sum(each => capped(proposal, each)))
    prove budget.subcontracts.sum(each => each.amount_cents)
      >= budget.subcontracts.sum(each => each.partner.direct_cents)
    prove budget.subcontracts.map(each => each.partner.direct_cents)
      == proposal.partners().map(id => direct_at(proposal, proposal.lines.values(), id))
    shares_add_up(proposal, proposal.lines.values())
    prove budget.total_cents >= proposal.lines.values().sum(line => line.amount_cents)
    prove every each in budget.subcontracts {
      each.amount_cents <= budget.subcontracts.sum(other => other.amount_cents)
    }
  }
}

proof fn is_not_negative(proposal: Proposal, part: Share, covered_subcontract_cents: Int) {
  require covered_subcontract_cents >= 0, is_by_the_rules(proposal, part, covered_subcontract_cents)
  claim part.direct_cents >= 0 and part.overhead_cents >= 0
}
