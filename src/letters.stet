// The commitment letters that a proposal needs: one from each institution and each person.
import json { Json }
import sql { Row }
import ./budget { Budget, Subcontract }
import ./proposal { Holder, Line, Person, Proposal }
import ./values { Code, Name }

pub table Role      | is_person: Bool {
  lead              | false
  partner           | false
  lead_investigator | true
  staff             | true
}

pub Role is Json
pub Role is Row

// All that a letter says. The names are part of it, so that a signature doesn't pass to someone
// else who is given the same id.
pub data Terms {
  signer: Code,
  signer_name: Name,
  role: Role,
  recipient: Code?,  // An institution, or none for the sponsor.
  recipient_name: Name,
  amount_cents: Int,
}

pub Terms is Json { writes_null = true }
pub Terms is Row

// A person may have the same id as an institution.
pub fn Terms.has_same_signer(self, other: Terms) -> Bool {
  claim result == (signer_of(self) == signer_of(other))

  @signer == other.signer and @role.is_person == other.role.is_person
}

pub fn Terms.has_signer_in(self, proposal: Proposal) -> Bool {
  claim result == takes_part(proposal, signer_of(self))

  if @role.is_person { proposal.staff.has(@signer) } else { proposal.institutions.has(@signer) }
}

pub type Difference = signer_name | role | recipient | amount
pub Difference is Json

// Says how two letters from one signer differ.
pub fn Terms.differences(self, other: Terms) -> List<Difference> {
  claim if @signer == other.signer { result.is_empty() == (self == other) }
  claim result.has(:signer_name) == (@signer_name != other.signer_name)
  claim result.has(:role) == (@role != other.role)
  claim result.has(:recipient)
    == (@recipient != other.recipient or @recipient_name != other.recipient_name)
  claim result.has(:amount) == (@amount_cents != other.amount_cents)

  var found = List<Difference>()
  if @signer_name != other.signer_name { found.push(:signer_name) }
  if @role != other.role { found.push(:role) }
  if @recipient != other.recipient or @recipient_name != other.recipient_name {
    found.push(:recipient)
  }

  if @amount_cents != other.amount_cents { found.push(:amount) }
  found
}

pub fn required(proposal: Proposal, budget: Budget) -> List<Terms> {
  proved require pays_each_partner(proposal, budget)
  claim is_full_set(proposal, budget, result)

  held_cents = cents_by_person(proposal)
  partners = budget.subcontracts.map(subcontract => from_partner(proposal, subcontract))
  people = proposal.staff.map((id, person) => from_person(proposal, id, person, held_cents[id]))

  // The signers differ because they're the keys of two maps, in order.
  prove proposal.partners().all_distinct(id => id)
  prove every at in 0..partners.size { partners[at].signer == proposal.partners()[at] }
  prove every at in 0..people.size { people[at].signer == proposal.staff.keys()[at] }
  prove partners.all_distinct(terms => signer_of(terms))
  prove every id in proposal.partners() {
    any terms in partners { signer_of(terms) == :institution(id) }
  }

  prove every terms in people {
    signer_of(terms) is :person(_) and is_right(proposal, budget, terms)
  }

  var all: List<Terms> = [from_lead(proposal, budget)]
  all.append(partners)
  all.append(people)
  all
}

fn cents_by_person(proposal: Proposal) -> Map<Code, Int> {
  claim every id, _ in proposal.staff {
    result.get(id) is some(cents) and cents == held_by(proposal.lines.values(), id)
  }

  var held_cents = Map<Code, Int>()
  for id, _ in proposal.staff { held_cents[id] = 0 }
  lines = proposal.lines.values()
  for at, line in lines {
    // The prover finds this by itself, but only after a long search.
    invariant every id, _ in proposal.staff {
      held_cents.get(id) is some(cents) and cents == held_by(lines[..at], id)
    }

    if line.holder is :person(id) { held_cents[id] += line.amount_cents }
  }

  held_cents
}

fn from_lead(proposal: Proposal, budget: Budget) -> Terms {
  Terms {
    signer: proposal.lead,
    signer_name: proposal.institutions[proposal.lead].name,
    role: :lead,
    recipient: none,
    recipient_name: proposal.details.sponsor,
    amount_cents: budget.total_cents,
  }
}

fn from_partner(proposal: Proposal, subcontract: Subcontract) -> Terms {
  Terms {
    signer: subcontract.partner.institution,
    signer_name: proposal.institutions[subcontract.partner.institution].name,
    role: :partner,
    recipient: subcontract.payer,
    recipient_name: proposal.institutions[subcontract.payer].name,
    amount_cents: subcontract.amount_cents,
  }
}

fn from_person(proposal: Proposal, id: Code, person: Person, amount_cents: Int) -> Terms {
  Terms {
    signer: id,
    signer_name: person.name,
    role: if id == proposal.lead_investigator { :lead_investigator } else { :staff },
    recipient: person.institution,
    recipient_name: proposal.institutions[person.institution].name,
    amount_cents,
  }
}

// ## What the claims mean

pub spec fn signer_of(terms: Terms) -> Holder {
  match terms.role {
    :lead | :partner => :institution(terms.signer)
    :lead_investigator | :staff => :person(terms.signer)
  }
}

pub spec fn pays_each_partner(proposal: Proposal, budget: Budget) -> Bool {
  budget.subcontracts.map(each => each.partner.institution)
      == proposal.institutions.keys().filter(id => id != proposal.lead)
    and every each in budget.subcontracts { each.payer == proposal.lead }
}

// Each institution and each person has exactly one letter, and it says what it should.
pub spec fn is_full_set(proposal: Proposal, budget: Budget, all: [Terms]) -> Bool {
  (every id, _ in proposal.institutions { has_letter(all, :institution(id)) })
    and (every id, _ in proposal.staff { has_letter(all, :person(id)) })
    and all.all_distinct(terms => signer_of(terms))
    and every terms in all { is_right(proposal, budget, terms) }
}

pub spec fn has_letter(all: [Terms], signer: Holder) -> Bool {
  any terms in all { signer_of(terms) == signer }
}

pub spec fn takes_part(proposal: Proposal, signer: Holder) -> Bool {
  match signer {
    :institution(id) => proposal.institutions.has(id)
    :person(id) => proposal.staff.has(id)
  }
}

// This is the table of letters in README.md.
spec fn is_right(proposal: Proposal, budget: Budget, terms: Terms) -> Bool {
  match terms.role {
    :lead => terms.signer == proposal.lead
      and is_named(proposal, terms.signer, terms.signer_name)
      and terms.recipient is none
      and terms.recipient_name == proposal.details.sponsor
      and terms.amount_cents == budget.total_cents
    :partner => terms.signer != proposal.lead
      and is_named(proposal, terms.signer, terms.signer_name)
      and terms.recipient == proposal.lead
      and is_named(proposal, proposal.lead, terms.recipient_name)
      and any each in budget.subcontracts {
        each.partner.institution == terms.signer and each.amount_cents == terms.amount_cents
      }
    :lead_investigator | :staff => proposal.staff.get(terms.signer) is some(person)
      and (terms.role == :lead_investigator) == (terms.signer == proposal.lead_investigator)
      and terms.signer_name == person.name
      and terms.recipient == person.institution
      and is_named(proposal, person.institution, terms.recipient_name)
      and terms.amount_cents == held_by(proposal.lines.values(), terms.signer)
  }
}

spec fn is_named(proposal: Proposal, id: Code, name: Name) -> Bool {
  proposal.institutions.get(id) is some(institution) and institution.name == name
}

spec fn held_by(lines: [Line], person: Code) -> Int {
  lines.sum(line => if line.holder == :person(person) { line.amount_cents } else { 0 })
}
