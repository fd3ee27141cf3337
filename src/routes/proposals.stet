// The routes that enter, show and delete an office's proposals, and record their letters. Another
// office's proposal gets 404, as if it didn't exist.
import error
import json { Json }
import server/db { Page, Tx }
import server/http { Created }
import server/owned
import server/verbs { Verbs }
import ../access { Bearer, Office, ProposalId }
import ../dossier { Dossier }
import ../letters { Terms }
import ../proposal { Details, Institution, Line, Person, Proposal }
import ../refusals { explained }
import ../requests
import ../row_mapping { Summary }
import ../storage
import ../values { Code, Name }
import ../views { ProposalView }
import ./writes { add_change }

pub fn add_routes(edit router: http.Router<Bearer>) {
  router.with(
    http.Options { max_body: requests.largest_body },
    group => add_change(edit group, "POST /proposals", create),
  )
  router.query("GET /proposals", list)
  router.query("GET /proposals/:id", show)
  add_change(edit router, "DELETE /proposals/:id", remove)
  add_change(edit router, "POST /proposals/:id/letters", record_letter)
}

data NewProposal is Json {
  title: Name,
  sponsor: Name,
  deadline: Moment,
  lead: Code,
  lead_investigator: Code,
  institutions: Map<Code, Institution>,
  staff: Map<Code, Person>,
  lines: Map<Code, Line> = Map(),
}

fn create(office: Office, edit tx: Tx, new: NewProposal) -> Created<ProposalView> {
  details = Details { title: new.title, sponsor: new.sponsor, deadline: new.deadline }
  proposal = Proposal(
    details, new.lead, new.lead_investigator, new.institutions, new.staff, new.lines,
  ) catch refusal {
    fail explained(refusal)
  }

  dossier = Dossier(proposal)
  Created(ProposalView.of(storage.add(edit tx, office, dossier), dossier))
}

fn list(office: Office, edit tx: Tx, paging: owned.Wanted<100>) -> Page<Summary> {
  storage.page(edit tx, office, paging.page())
}

fn show(office: Office, edit tx: Tx, id: ProposalId) -> ProposalView {
  ProposalView.of(id, storage.find(edit tx, office, id))
}

fn remove(office: Office, edit tx: Tx, id: ProposalId) { storage.remove(edit tx, office, id) }

fn record_letter(office: Office, edit tx: Tx, id: ProposalId, terms: Terms) {
  _ = storage.update(edit tx, office, id, dossier => {
    var signed = copy dossier
    signed.sign(terms) catch _ {
      fail error.conflict("The proposal needs no letter with those terms.", code: "outdated_letter")
    }

    signed
  })
}
