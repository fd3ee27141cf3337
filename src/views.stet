// What the service replies with.
import json { Json }
import server/row_ids
import ./access { ProposalId }
import ./budget { Budget }
import ./dossier { Dossier }
import ./letters { Difference, Terms }
import ./proposal { Details, Institution, Line, Person, Proposal }
import ./values { Code, Name }

pub data ProposalView is Json {
  id: ProposalId,
  title: Name,
  sponsor: Name,
  deadline: Moment,
  lead: Code,
  lead_investigator: Code,
  institutions: Map<Code, Institution>,
  staff: Map<Code, Person>,
  lines: Map<Code, Line>,
  budget: Budget,
  letters: Checklist,
}

// These are parts of the proposal, so its id decides whether a retry may be shown them again.
pub ProposalView is row_ids.Searchable {
  skip institutions
  skip staff
  skip lines
  skip budget
  skip letters
}

pub fn ProposalView.of(id: ProposalId, dossier: Dossier) -> ProposalView {
  Proposal { details, lead, lead_investigator, institutions, staff, lines } = dossier.proposal
  Details { title, sponsor, deadline } = details
  ProposalView {
    id,
    title,
    sponsor,
    deadline,
    lead,
    lead_investigator,
    institutions,
    staff,
    lines,
    budget: dossier.budget,
    letters: Checklist.of(dossier),
  }
}

// Each letter that the proposal needs is in one of these lists.
pub data Checklist is Json {
  sign_again: List<Renewal> = [],
  unsigned: List<Terms> = [],
  valid: List<Terms> = [],
}

// `changed` is empty if the change that voided the earlier letter has since been undone.
pub data Renewal is Json { letter: Terms, replaces: Terms, changed: List<Difference> }

fn Checklist.of(dossier: Dossier) -> Checklist {
  var checklist = Checklist {}
  for letter in dossier.required {
    if dossier.valid.has(letter) {
      checklist.valid.push(letter)
    } else if dossier.replaced_by(letter) is some(replaces) {
      checklist.sign_again.push(Renewal { letter, replaces, changed: letter.differences(replaces) })
    } else {
      checklist.unsigned.push(letter)
    }
  }

  checklist
}
