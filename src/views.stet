// What the service replies with.
import json { Json }
import server/row_ids
import ./access { ProposalId }
import ./budget { Budget }
import ./dossier { Dossier }
import ./proposal { Details, Institution, Line, Person, Proposal }
import ./values { Code, Name }

pub data ProposalView is Json {
  id: ProposalId,
  title: Name,
  sponsor: Name,
  deadline: Moment,
  lead: Code,
  lead_investigator: Code,
  institutions: Map<Code, Institution>,
  staff: Map<Code, Person>,
  lines: Map<Code, Line>,
  budget: Budget,
}

// These are parts of the proposal, so its id decides whether a retry may be shown them again.
pub ProposalView is row_ids.Searchable {
  skip institutions
  skip staff
  skip lines
  skip budget
}

pub fn ProposalView.of(id: ProposalId, dossier: Dossier) -> ProposalView {
  Proposal { details, lead, lead_investigator, institutions, staff, lines } = dossier.proposal
  Details { title, sponsor, deadline } = details
  ProposalView {
    id,
    title,
    sponsor,
    deadline,
    lead,
    lead_investigator,
    institutions,
    staff,
    lines,
    budget: dossier.budget,
  }
}
