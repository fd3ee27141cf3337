// The routes that change a proposal. Each replies with the new total and the letters to sign.
import error
import server/db { Tx }
import server/http
import server/verbs { Verbs }
import ../access { Bearer, Office, ProposalId }
import ../dossier { Dossier }
import ../fitting { Misfit }
import ../letters { Terms }
import ../proposal {
  Appointment, Details, Institution, LeadChange, Line, Person, Proposal, Refusal, Withdrawal,
}
import ../refusals { explained_misfit, explained_step }
import ../revision { RefusedStep, Revision }
import ../storage
import ../values { Code }
import ../views { Report }
import ./writes { add_change }

pub fn add_routes(edit router: http.Router<Bearer>) {
  add_change(edit router, "POST /proposals/:id/lead-change", change_lead)
  router.query("POST /proposals/:id/lead-change/preview", preview_lead_change)
  add_change(edit router, "POST /proposals/:id/withdrawal", withdraw)
  router.query("POST /proposals/:id/withdrawal/preview", preview_withdrawal)

  // The largest revision takes about 0.1 s, which is too near the usual limit on a slow machine.
  router.with(http.Options { cpu: 5s }, group => {
    add_change(edit group, "POST /proposals/:id/revision", revise)
    group.query("POST /proposals/:id/revision/preview", preview_revision)
  })

  add_change(edit router, "PATCH /proposals/:id", edit_details)
  add_change(edit router, "PUT /proposals/:id/lead-investigator", appoint_investigator)
  add_change(edit router, "PUT /proposals/:id/institutions/:code", put_institution)
  add_change(edit router, "PUT /proposals/:id/staff/:code", put_person)
  add_change(edit router, "DELETE /proposals/:id/staff/:code", remove_person)
  add_change(edit router, "PUT /proposals/:id/lines/:code", put_line)
  add_change(edit router, "DELETE /proposals/:id/lines/:code", remove_line)
}

// Every route here goes through `apply`, or through `preview` if it saves nothing.
fn apply(
  edit tx: Tx,
  office: Office,
  id: ProposalId,
  change: fn(Proposal) -> Proposal fails Refusal | error.Error,
) -> Report {
  Report.of(id, storage.update(edit tx, office, id, dossier => after_change(dossier, change)))
}

fn preview(
  edit tx: Tx,
  office: Office,
  id: ProposalId,
  change: fn(Proposal) -> Proposal fails Refusal | error.Error,
) -> Report {
  Report.of(id, storage.preview(edit tx, office, id, dossier => after_change(dossier, change)))
}

// The letters are judged just once, so none is lost to a state that a change only passes through.
fn after_change(
  dossier: Dossier,
  change: fn(Proposal) -> Proposal fails Refusal | error.Error,
) -> Dossier {
  claim if succeeds { identical(result.proposal, change(dossier.proposal)) }
  claim if succeeds {
    every terms: Terms {
      result.valid.has(terms) == (dossier.valid.has(terms) and result.required.has(terms))
    }
  }

  dossier.with_proposal(change(dossier.proposal))
}

// ## Rearranging

fn change_lead(office: Office, edit tx: Tx, id: ProposalId, change: LeadChange) -> Report {
  apply(edit tx, office, id, was => was.edited(draft => draft.change_lead(change)))
}

fn preview_lead_change(office: Office, edit tx: Tx, id: ProposalId, change: LeadChange) -> Report {
  preview(edit tx, office, id, was => was.edited(draft => draft.change_lead(change)))
}

fn withdraw(office: Office, edit tx: Tx, id: ProposalId, withdrawal: Withdrawal) -> Report {
  apply(edit tx, office, id, was => was.edited(draft => draft.withdraw(withdrawal)))
}

fn preview_withdrawal(
  office: Office,
  edit tx: Tx,
  id: ProposalId,
  withdrawal: Withdrawal,
) -> Report {
  preview(edit tx, office, id, was => was.edited(draft => draft.withdraw(withdrawal)))
}

// ## Revising

fn revise(office: Office, edit tx: Tx, id: ProposalId, revision: Revision) -> Report {
  claim if succeeds and revision.fit is some(fit) { result.budget.total_cents <= fit.ceiling_cents }
  claim if succeeds {
    every change in result.changed_amounts { revision.mentions_line(change.id) }
  }

  apply(edit tx, office, id, was => after_revision(was, revision))
}

fn preview_revision(office: Office, edit tx: Tx, id: ProposalId, revision: Revision) -> Report {
  preview(edit tx, office, id, was => after_revision(was, revision))
}

fn after_revision(proposal: Proposal, revision: Revision) -> Proposal {
  claim if succeeds { identical(result, revision.applied_to(proposal)) }

  revision.applied_to(proposal) catch e {
    fail match e {
      RefusedStep(refused) => explained_step(refused)
      Misfit(misfit) => explained_misfit(misfit)
    }
  }
}

// ## Editing

fn edit_details(office: Office, edit tx: Tx, id: ProposalId, patch: http.Patch<Details>) -> Report {
  apply(edit tx, office, id, was => {
    details = patch.applied_to(was.details)
    was.edited(draft => draft.details = details)
  })
}

fn appoint_investigator(office: Office, edit tx: Tx, id: ProposalId, new: Appointment) -> Report {
  apply(edit tx, office, id, was => was.edited(draft => draft.appoint_investigator(new.person)))
}

fn put_institution(
  office: Office,
  edit tx: Tx,
  id: ProposalId,
  code: Code,
  new: Institution,
) -> Report {
  apply(edit tx, office, id, was => was.edited(draft => draft.put_institution(code, new)))
}

fn put_person(office: Office, edit tx: Tx, id: ProposalId, code: Code, new: Person) -> Report {
  apply(edit tx, office, id, was => was.edited(draft => draft.put_person(code, new)))
}

fn remove_person(office: Office, edit tx: Tx, id: ProposalId, code: Code) -> Report {
  apply(edit tx, office, id, was => was.edited(draft => draft.remove_person(code)))
}

fn put_line(office: Office, edit tx: Tx, id: ProposalId, code: Code, new: Line) -> Report {
  apply(edit tx, office, id, was => was.edited(draft => draft.put_line(code, new)))
}

fn remove_line(office: Office, edit tx: Tx, id: ProposalId, code: Code) -> Report {
  apply(edit tx, office, id, was => was.edited(draft => draft.remove_line(code)))
}
