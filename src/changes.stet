// The routes that change a proposal. Each replies with the new total and the letters to sign.
import server/db { Tx }
import server/http
import server/verbs { Verbs }
import ./access { Office, ProposalId }
import ./dossier { Dossier }
import ./proposal { LeadChange, Proposal, Refusal, Withdrawal }
import ./refusals { explained }
import ./storage
import ./views { Report }

pub fn add_routes(edit router: http.Router<Text>) {
  // A preview has a path of its own, since a misspelled flag in a query would be ignored, and the
  // change would then void letters for good.
  router.change("POST /proposals/:id/lead-change", change_lead)
  router.query("POST /proposals/:id/lead-change/preview", preview_lead_change)
  router.change("POST /proposals/:id/withdrawal", withdraw)
  router.query("POST /proposals/:id/withdrawal/preview", preview_withdrawal)
}

fn apply(
  edit tx: Tx,
  office: Office,
  id: ProposalId,
  change: fn(edit Proposal) fails Refusal,
) -> Report {
  Report.of(id, storage.update(edit tx, office, id, dossier => revised(dossier, change)))
}

fn preview(
  edit tx: Tx,
  office: Office,
  id: ProposalId,
  change: fn(edit Proposal) fails Refusal,
) -> Report {
  Report.of(id, storage.preview(edit tx, office, id, dossier => revised(dossier, change)))
}

fn revised(dossier: Dossier, change: fn(edit Proposal) fails Refusal) -> Dossier {
  var changed = copy dossier.proposal
  change(edit changed) catch refusal { fail explained(refusal) }
  dossier.revised(changed)
}

// ## Rearranging

fn change_lead(office: Office, edit tx: Tx, id: ProposalId, change: LeadChange) -> Report {
  apply(edit tx, office, id, draft => draft.change_lead(change))
}

fn preview_lead_change(office: Office, edit tx: Tx, id: ProposalId, change: LeadChange) -> Report {
  preview(edit tx, office, id, draft => draft.change_lead(change))
}

fn withdraw(office: Office, edit tx: Tx, id: ProposalId, withdrawal: Withdrawal) -> Report {
  apply(edit tx, office, id, draft => draft.withdraw(withdrawal))
}

fn preview_withdrawal(
  office: Office,
  edit tx: Tx,
  id: ProposalId,
  withdrawal: Withdrawal,
) -> Report {
  preview(edit tx, office, id, draft => draft.withdraw(withdrawal))
}
