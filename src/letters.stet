// The commitment letters that a proposal needs: one from each institution and each person.
import json { Json }
import sql { Row }
import ./budget { Budget, Subcontract }
import ./proposal { Person, Proposal }
import ./values { Code, Name }

pub table Role      | is_person: Bool {
  lead              | false
  partner           | false
  lead_investigator | true
  staff             | true
}

pub Role is Json
pub Role is Row

// All that a letter says. The names are part of it, so that a signature doesn't pass to someone
// else who is given the same id.
pub data Terms {
  signer: Code,
  signer_name: Name,
  role: Role,
  recipient: Code?,  // An institution, or none for the sponsor.
  recipient_name: Name,
  amount_cents: Int,
}

pub Terms is Json { writes_null = true }
pub Terms is Row

// A person may have the same id as an institution.
pub fn Terms.has_same_signer(self, other: Terms) -> Bool {
  @signer == other.signer and @role.is_person == other.role.is_person
}

pub fn Terms.has_signer_among(self, others: [Terms]) -> Bool {
  others.any(other => @has_same_signer(other))
}

pub type Difference = signer_name | role | recipient | amount
pub Difference is Json

// Says how two letters from one signer differ.
pub fn Terms.differences(self, other: Terms) -> List<Difference> {
  claim if @signer == other.signer { result.is_empty() == (self == other) }

  var found = List<Difference>()
  if @signer_name != other.signer_name { found.push(:signer_name) }
  if @role != other.role { found.push(:role) }
  if @recipient != other.recipient or @recipient_name != other.recipient_name {
    found.push(:recipient)
  }

  if @amount_cents != other.amount_cents { found.push(:amount) }
  found
}

pub fn required(proposal: Proposal, budget: Budget) -> List<Terms> {
  var held_cents = Map<Code, Int>()
  for id, _ in proposal.staff { held_cents[id] = 0 }
  for _, line in proposal.lines {
    if line.holder is :person(id) { held_cents[id] += line.amount_cents }
  }

  var all: List<Terms> = [from_lead(proposal, budget)]
  all.append(budget.subcontracts.map(subcontract => from_partner(proposal, subcontract)))
  all.append(proposal.staff.map((id, person) => from_person(proposal, id, person, held_cents[id])))
  all
}

fn from_lead(proposal: Proposal, budget: Budget) -> Terms {
  Terms {
    signer: proposal.lead,
    signer_name: proposal.institutions[proposal.lead].name,
    role: :lead,
    recipient: none,
    recipient_name: proposal.details.sponsor,
    amount_cents: budget.total_cents,
  }
}

fn from_partner(proposal: Proposal, subcontract: Subcontract) -> Terms {
  Terms {
    signer: subcontract.partner.institution,
    signer_name: proposal.institutions[subcontract.partner.institution].name,
    role: :partner,
    recipient: subcontract.payer,
    recipient_name: proposal.institutions[subcontract.payer].name,
    amount_cents: subcontract.amount_cents,
  }
}

fn from_person(proposal: Proposal, id: Code, person: Person, amount_cents: Int) -> Terms {
  Terms {
    signer: id,
    signer_name: person.name,
    role: if id == proposal.lead_investigator { :lead_investigator } else { :staff },
    recipient: person.institution,
    recipient_name: proposal.institutions[person.institution].name,
    amount_cents,
  }
}
