// A proposal's institutions, staff and budget lines, and the ways that they can change.
part rearranging

import json { Json }
import sql { Row }
import ./overhead { Category }
import ./values { Cents, Code, Name }

// Each change loads the whole proposal. These also keep every total under 2^53 cents, so that any
// JSON reader gets it exactly.
pub const max_institutions = 100
pub const max_staff = 500
pub const max_lines = 5_000

pub data Details is Json, Row { title: Name, sponsor: Name, deadline: Moment }
pub data Institution is Json, Row { name: Name, overhead: overhead.Rules }
pub data Person is Json, Row { name: Name, institution: Code }

// A person's line is spent wherever they work, so it follows them when they move.
pub type Holder = institution(Code) | person(Code)
pub Holder is Json

// One direct cost.
pub data Line is Json { description: Name, category: Category, amount_cents: Cents, holder: Holder }

pub data Appointment is Json { person: Code }

pub type Refusal =
  | unknown_institution
  | unknown_person
  | unknown_line
  | investigator_not_at_lead
  | person_has_lines
  | not_a_partner
  | own_successor
  | line_follows_person
  | too_many_institutions
  | too_many_staff
  | too_many_lines
  | unknown_leaver
  | moving_and_leaving
  | investigator_leaving
  | leaver_has_lines

// Whether nothing would have refused the change, but for its `leaving_staff`.
pub fn Refusal.is_for_leavers(self) -> Bool {
  self is :unknown_leaver | :moving_and_leaving | :investigator_leaving | :leaver_has_lines
}

// Every institution but the lead is a partner.
pub type Proposal {
  pub details: Details,
  pub readonly lead: Code,
  pub readonly lead_investigator: Code,
  pub readonly institutions: Map<Code, Institution>,
  pub readonly staff: Map<Code, Person>,
  pub readonly lines: Map<Code, Line>,
}
  claim @institutions.has(@lead)
  claim @staff.get(@lead_investigator) is some(investigator) and investigator.institution == @lead
  claim every _, person in @staff { @institutions.has(person.institution) }
  claim every _, line in @lines { line.holder.is_among(@institutions, @staff) }

  // A proposal that's too large could be saved, and never loaded again.
  claim @institutions.size <= max_institutions
  claim @staff.size <= max_staff
  claim @lines.size <= max_lines

fn Holder.is_among(self, institutions: Map<Code, Institution>, staff: Map<Code, Person>) -> Bool {
  claim result
    == ((self is :institution(id) and institutions.has(id))
      or (self is :person(id) and staff.has(id)))

  match self {
    :institution(id) => institutions.has(id)
    :person(id) => staff.has(id)
  }
}

pub fn Proposal.new(
  take details: Details,
  take lead: Code,
  take lead_investigator: Code,
  take institutions: Map<Code, Institution>,
  take staff: Map<Code, Person>,
  take lines: Map<Code, Line>,
) -> Proposal {
  claim succeeds
    == (institutions.size <= max_institutions
      and staff.size <= max_staff
      and lines.size <= max_lines
      and (staff.get(lead_investigator) is some(investigator) and investigator.institution == lead)
      and (every _, person in staff { institutions.has(person.institution) })
      and (every _, line in lines { line.holder.is_among(institutions, staff) }))
  claim if succeeds {
    result.details == details
      and result.lead == lead
      and result.lead_investigator == lead_investigator
      and identical(result.institutions, institutions)
      and identical(result.staff, staff)
      and identical(result.lines, lines)
  }

  if institutions.size > max_institutions { fail Refusal.too_many_institutions }
  if staff.size > max_staff { fail Refusal.too_many_staff }
  if lines.size > max_lines { fail Refusal.too_many_lines }

  if not institutions.has(lead)
      or staff.any((_, person) => not institutions.has(person.institution)) {
    fail Refusal.unknown_institution
  }

  investigator = staff.get(lead_investigator) else fail Refusal.unknown_person
  if investigator.institution != lead { fail Refusal.investigator_not_at_lead }
  for _, line in lines {
    if not line.holder.is_among(institutions, staff) { fail unknown(line.holder) }
  }

  Proposal { details, lead, lead_investigator, institutions, staff, lines }
}

table unknown(holder: Holder) -> Refusal {
  :institution(_) => :unknown_institution
  :person(_)      => :unknown_person
}

// Returns a copy with the change made to it.
pub fn Proposal.edited<E>(self, change: fn(edit Proposal) fails E) -> Proposal {
  var draft = copy self
  change(edit draft)
  draft
}

pub fn Proposal.partners(self) -> List<Code> { @institutions.keys().filter(id => id != @lead) }

// Returns the institution in whose budget a line of this proposal is.
pub fn Proposal.spender(self, line: Line) -> read Code {
  require line.holder.is_among(@institutions, @staff)

  match line.holder {
    :institution(id) => id
    :person(id) => @staff[id].institution
  }
}

// Adds a partner, or replaces an institution's name and rules.
pub fn Proposal.put_institution(edit self, id: Code, take institution: Institution) {
  claim succeeds == ((old @institutions).has(id) or (old @institutions).size < max_institutions)
  claim if fails { identical(self, old self) }
  claim if succeeds { @institutions.get(id) == institution }
  claim differs_only_at(id, old @institutions, @institutions)
  claim identical(self, Proposal { ..old self, institutions: @institutions })

  if not @institutions.has(id) and @institutions.size >= max_institutions {
    fail Refusal.too_many_institutions
  }

  @institutions[id] = institution
}

pub fn Proposal.put_person(edit self, id: Code, take person: Person) {
  claim succeeds
    == (((old @staff).has(id) or (old @staff).size < max_staff)
      and @institutions.has(person.institution)
      and (id != @lead_investigator or person.institution == @lead))
  claim if fails { identical(self, old self) }
  claim if succeeds { @staff.get(id) == person }
  claim differs_only_at(id, old @staff, @staff)
  claim identical(self, Proposal { ..old self, staff: @staff })

  if not @staff.has(id) and @staff.size >= max_staff { fail Refusal.too_many_staff }
  if not @institutions.has(person.institution) { fail Refusal.unknown_institution }
  if id == @lead_investigator and person.institution != @lead {
    fail Refusal.investigator_not_at_lead
  }

  @staff[id] = person
}

pub fn Proposal.remove_person(edit self, id: Code) {
  claim succeeds
    == ((old @staff).has(id)
      and id != @lead_investigator
      and every _, line in @lines { line.holder != :person(id) })
  claim if fails { identical(self, old self) }
  claim if succeeds { not @staff.has(id) }
  claim differs_only_at(id, old @staff, @staff)
  claim identical(self, Proposal { ..old self, staff: @staff })

  if not @staff.has(id) { fail Refusal.unknown_person }
  if id == @lead_investigator { fail Refusal.investigator_not_at_lead }
  if @lines.any((_, line) => line.holder == :person(id)) { fail Refusal.person_has_lines }
  @staff.swap_remove(id)
}

pub fn Proposal.appoint_investigator(edit self, id: Code) {
  claim succeeds == (@staff.get(id) is some(person) and person.institution == @lead)
  claim @lead_investigator == if succeeds { id } else { old @lead_investigator }
  claim identical(self, Proposal { ..old self, lead_investigator: @lead_investigator })

  person = @staff.get(id) else fail Refusal.unknown_person
  if person.institution != @lead { fail Refusal.investigator_not_at_lead }
  @lead_investigator = id
}

pub fn Proposal.put_line(edit self, id: Code, take line: Line) {
  claim succeeds
    == (((old @lines).has(id) or (old @lines).size < max_lines)
      and line.holder.is_among(@institutions, @staff))
  claim if fails { identical(self, old self) }
  claim if succeeds { @lines.get(id) == line }
  claim differs_only_at(id, old @lines, @lines)
  claim identical(self, Proposal { ..old self, lines: @lines })

  if not @lines.has(id) and @lines.size >= max_lines { fail Refusal.too_many_lines }
  if not line.holder.is_among(@institutions, @staff) { fail unknown(line.holder) }
  @lines[id] = line
}

pub fn Proposal.set_amount(edit self, id: Code, cents: Cents) {
  require @lines.has(id)
  claim @lines.keys() == (old @lines).keys()
  claim @lines.get(id) == Line { ..(old @lines)[id], amount_cents: cents }
  claim differs_only_at(id, old @lines, @lines)
  claim identical(self, Proposal { ..old self, lines: @lines })

  @lines[id].amount_cents = cents
}

pub fn Proposal.remove_line(edit self, id: Code) {
  claim succeeds == (old @lines).has(id)
  claim if fails { identical(self, old self) }
  claim if succeeds { not @lines.has(id) }
  claim differs_only_at(id, old @lines, @lines)
  claim identical(self, Proposal { ..old self, lines: @lines })

  if not @lines.has(id) { fail Refusal.unknown_line }
  @lines.swap_remove(id)
}

spec fn differs_only_at<V>(id: Code, before: Map<Code, V>, after: Map<Code, V>) -> Bool {
  every other: Code {
    other == id or identical(after.get(other), before.get(other))
  }
}
