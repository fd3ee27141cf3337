// From its deadline on, a proposal takes no change.
import error
import server/db { Tx }
import ./dossier { Dossier }

// This is given the dossier as it would be saved, so that a late proposal can get an extension.
pub fn check(dossier: Dossier) {
  claim last Clock.now returned now and succeeds == (now < dossier.proposal.details.deadline)

  if Clock.now() >= dossier.proposal.details.deadline {
    fail error.conflict("The proposal's deadline has passed.", code: "past_deadline")
  }
}

// Queued statements and deferred foreign keys would otherwise be left to the commit, where they can
// wait for a lock. So this runs them all, and then checks the deadline again.
pub fn finish_in_time(edit tx: Tx, dossier: Dossier) {
  claim before check(_) { Tx.execute_and_count returned _ }
  claim if succeeds { check(dossier) returned _ }

  _ = tx.execute_and_count("set constraints all immediate")
  check(dossier)
}
