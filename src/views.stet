// What the service replies with.
import json { Json }
import server/row_ids
import ./access { ProposalId }
import ./budget { Budget, is_spent_at }
import ./dossier { Dossier, Outcome, joining_keeps_signers_apart }
import ./letters { Difference, Terms, has_letter, signer_of, takes_part }
import ./proposal { Details, Institution, Line, Person, Proposal }
import ./values { Cents, Code, Name }

pub data ProposalView is Json {
  id: ProposalId,
  title: Name,
  sponsor: Name,
  deadline: Moment,
  lead: Code,
  lead_investigator: Code,
  institutions: Map<Code, Institution>,
  staff: Map<Code, Person>,
  lines: Map<Code, Line>,
  budget: Budget,
  letters: Checklist,
}

// These are parts of the proposal, so its id decides whether a retry may be shown them again.
pub ProposalView is row_ids.Searchable {
  skip institutions
  skip staff
  skip lines
  skip budget
  skip letters
}

pub fn ProposalView.of(id: ProposalId, dossier: Dossier) -> ProposalView {
  Proposal { details, lead, lead_investigator, institutions, staff, lines } = dossier.proposal
  Details { title, sponsor, deadline } = details
  ProposalView {
    id,
    title,
    sponsor,
    deadline,
    lead,
    lead_investigator,
    institutions,
    staff,
    lines,
    budget: dossier.budget,
    letters: Checklist.of(dossier),
  }
}

// Each letter that the proposal needs is in one of these lists.
pub data Checklist is Json {
  sign_again: List<Renewal> = [],
  unsigned: List<Terms> = [],
  valid: List<Terms> = [],
}

// `changed` is empty if the change that voided the earlier letter has since been undone.
pub data Renewal is Json { letter: Terms, replaces: Terms, changed: List<Difference> }

fn Checklist.of(dossier: Dossier) -> Checklist {
  claim every terms: Terms { result.valid.has(terms) == dossier.valid.has(terms) }

  // The office is told of every missing signature, and is never sent after one that it has.
  claim every terms: Terms {
    is_asked_for = result.unsigned.has(terms) or result.sign_again.any(each => each.letter == terms)
    is_asked_for == (dossier.required.has(terms) and not dossier.valid.has(terms))
  }

  // A signer is asked to sign again only in place of their own void letter, and is told why.
  claim every letter in result.unsigned { not has_letter(dossier.void, signer_of(letter)) }
  claim every each in result.sign_again {
    dossier.void.has(each.replaces)
      and signer_of(each.replaces) == signer_of(each.letter)
      and each.changed == each.letter.differences(each.replaces)
  }

  claim every terms in result.unsigned { dossier.required.has(terms) }
  claim every each in result.sign_again { dossier.required.has(each.letter) }
  claim result.valid.size + result.unsigned.size + result.sign_again.size == dossier.required.size

  var checklist = Checklist {}
  for letter in dossier.required {
    if dossier.valid.has(letter) {
      checklist.valid.push(letter)
    } else if dossier.void_letter_for(letter) is some(replaces) {
      checklist.sign_again.push(Renewal { letter, replaces, changed: letter.differences(replaces) })
    } else {
      checklist.unsigned.push(letter)
    }
  }

  checklist
}

// What a change did, or would do.
pub data Report is Json {
  id: ProposalId,
  previous_total_cents: Int,
  budget: Budget,
  moved_staff: List<Move>,
  moved_lines: List<Move>,
  changed_amounts: List<AmountChange>,
  letters: Checklist,
  // The latest letter, valid or void, of each signer who has left the proposal.
  released_letters: List<Terms>,
}

pub Report is row_ids.Searchable {
  skip budget
  skip moved_staff
  skip moved_lines
  skip changed_amounts
  skip letters
  skip released_letters
}

// A person or a line, and the institutions that it moved between.
pub data Move is Json { id: Code, from: Code, to: Code }

// An amount is none if the line wasn't there, or is gone.
pub data AmountChange { id: Code, from_cents: Cents?, to_cents: Cents? }
pub AmountChange is Json { writes_null = true }

pub fn Report.of(id: ProposalId, outcome: Outcome) -> Report {
  claim result.previous_total_cents == outcome.before.budget.total_cents
  claim result.budget == outcome.after.budget and result.letters == Checklist.of(outcome.after)
  claim every move: Move {
    result.moved_staff.has(move)
        == is_staff_move(outcome.before.proposal, outcome.after.proposal, move)
      and result.moved_lines.has(move)
        == is_line_move(outcome.before.proposal, outcome.after.proposal, move)
  }

  claim lists_amount_changes(
    outcome.before.proposal, outcome.after.proposal, result.changed_amounts,
  )

  // Whoever leaves is released once, from what they last signed, and nobody else is.
  claim every terms: Terms {
    result.released_letters.has(terms)
      == (outcome.before.keeps(terms) and not takes_part(outcome.after.proposal, signer_of(terms)))
  }

  claim result.released_letters.all_distinct(terms => signer_of(terms))

  // Nobody who is off the staff is listed as moved, or is asked to sign.
  claim every person: Code {
    outcome.after.proposal.staff.has(person) or result.leaves_out(person)
  }

  Outcome { before, after } = outcome
  proof joining_keeps_signers_apart(before.valid, before.void)
  prove every terms in after.required { takes_part(after.proposal, signer_of(terms)) }
  Report {
    id,
    previous_total_cents: before.budget.total_cents,
    budget: after.budget,
    moved_staff: staff_moves(before.proposal, after.proposal),
    moved_lines: line_moves(before.proposal, after.proposal),
    changed_amounts: amount_changes(before.proposal, after.proposal),
    letters: Checklist.of(after),
    released_letters: (before.valid + before.void).filter(
      terms => not terms.has_signer_in(after.proposal)
    ),
  }
}

fn staff_moves(before: Proposal, after: Proposal) -> List<Move> {
  claim every move: Move { result.has(move) == is_staff_move(before, after, move) }

  before.staff.filter_map((id, was) => {
    person = try after.staff.get(id)
    Move.between(id, was.institution, person.institution)
  })
}

fn line_moves(before: Proposal, after: Proposal) -> List<Move> {
  claim every move: Move { result.has(move) == is_line_move(before, after, move) }

  before.lines.filter_map((id, was) => {
    line = try after.lines.get(id)
    Move.between(id, before.spender(was), after.spender(line))
  })
}

fn Move.between(id: Code, from: Code, to: Code) -> Move? {
  if from == to { none } else { Move { id, from, to } }
}

fn amount_changes(before: Proposal, after: Proposal) -> List<AmountChange> {
  claim lists_amount_changes(before, after, result)

  all = before.lines.keys() + after.lines.keys().filter(id => not before.lines.has(id))
  prove all.all_distinct(id => id)
  differing =
    all.filter(id => before.lines.get(id)?.amount_cents != after.lines.get(id)?.amount_cents)
  prove differing.all_distinct(id => id)
  ids = differing.sorted()
  prove ids.all_distinct(id => id)
  prove every at in 1..ids.size { ids[at - 1] < ids[at] }
  prove every id: Code {
    ids.has(id) == (before.lines.get(id)?.amount_cents != after.lines.get(id)?.amount_cents)
  }

  ids.map(id => AmountChange {
    id,
    from_cents: before.lines.get(id)?.amount_cents,
    to_cents: after.lines.get(id)?.amount_cents,
  })
}

// ## What the claims mean

// The person isn't listed as moved, and no letter is asked of them or counted on.
spec fn Report.leaves_out(self, person: Code) -> Bool {
  (every move in @moved_staff { move.id != person })
    and (every each in @letters.sign_again { signer_of(each.letter) != :person(person) })
    and not has_letter(@letters.unsigned, :person(person))
    and not has_letter(@letters.valid, :person(person))
}

spec fn lists_amount_changes(before: Proposal, after: Proposal, changes: [AmountChange]) -> Bool {
  (every change: AmountChange {
    changes.has(change)
      == (change.from_cents != change.to_cents
        and change.from_cents == before.lines.get(change.id)?.amount_cents
        and change.to_cents == after.lines.get(change.id)?.amount_cents)
  }) and every at in 1..changes.size { changes[at - 1].id < changes[at].id }
}

spec fn is_staff_move(before: Proposal, after: Proposal, move: Move) -> Bool {
  move.from != move.to
    and (before.staff.get(move.id) is some(was) and was.institution == move.from)
    and (after.staff.get(move.id) is some(person) and person.institution == move.to)
}

spec fn is_line_move(before: Proposal, after: Proposal, move: Move) -> Bool {
  move.from != move.to
    and (before.lines.get(move.id) is some(was) and is_spent_at(before, was, move.from))
    and (after.lines.get(move.id) is some(line) and is_spent_at(after, line, move.to))
}
