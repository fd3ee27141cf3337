// Which of a change's refusals comes first, and what the client is told.
import error
import ./deadline
import ./dossier { Dossier }
import ./fitting { Misfit }
import ./proposal { Refusal, max_institutions, max_lines, max_staff }
import ./revision { RefusedStep }

// Makes a change in memory, or fails with the first of these:
// 1. Any refusal that the change would get without its `leaving_staff`.
// 2. `past_deadline`.
// 3. A refusal for its `leaving_staff`.
//
// A revision's refusals all count as the first kind, even one for a step's leavers, since a later
// step might have extended the deadline. So a revision fails with them already explained.
pub fn judged(
  before: Dossier,
  change: fn(Dossier) -> Dossier fails Refusal | error.Error,
) -> Dossier {
  after = change(before) catch Refusal(refusal) {
    if refusal.is_for_leavers() { deadline.check(before) }
    fail explained(refusal)
  }

  deadline.check(after)
  after
}

pub fn explained(refusal: Refusal) -> error.Error {
  error.conflict(sentence(refusal), code: code(refusal))
}

pub fn explained_step(refused: RefusedStep) -> error.Error {
  error.with_field(explained(refused.refusal), "steps[{refused.at}]")
}

pub fn explained_misfit(misfit: Misfit) -> error.Error {
  refused = match misfit {
    :unknown_line => explained(:unknown_line)
    :over_ceiling(cents) => error.conflict(
      "The lowest total that can be reached is {cents} cents, which is above the ceiling.",
      code: "over_ceiling",
    )
  }

  error.with_field(refused, "fit")
}

// A leaver is refused in the same words as anyone else who can't be removed.
table code(refusal: Refusal) -> error.Sentence {
  :unknown_leaver       => "unknown_person"
  :investigator_leaving => "investigator_not_at_lead"
  :leaver_has_lines     => "person_has_lines"
  else                  => "{refusal}"
}

fn sentence(refusal: Refusal) -> error.Sentence {
  match refusal {
    :unknown_institution => "An institution that's named isn't in the proposal."
    :unknown_person | :unknown_leaver => "A person who's named isn't on the proposal's staff."
    :unknown_line => "A budget line that's named isn't in the proposal."
    :investigator_not_at_lead | :investigator_leaving =>
      "The lead investigator has to be on the lead institution's staff."
    :person_has_lines | :leaver_has_lines => "Reassign or remove that person's budget lines first."
    :not_a_partner => "That institution is the lead, or isn't in the proposal."
    :own_successor => "A partner's work has to pass to another institution."
    :line_follows_person => "A person's budget line only moves with that person."
    :moving_and_leaving => "A person can't both move to the new lead and leave the proposal."
    :too_many_institutions => "A proposal can have {max_institutions} institutions at most."
    :too_many_staff => "A proposal can have {max_staff} staff at most."
    :too_many_lines => "A proposal can have {max_lines} budget lines at most."
  }
}
