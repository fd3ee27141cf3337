// Several changes to a proposal that are made as one.
import format { Flat }
import json { Json }
import ./fitting { Fit, names }
import ./proposal {
  Appointment, Details, Institution, LeadChange, Line, Person, Proposal, Refusal, Withdrawal,
}
import ./values { Code, Name }

pub data Revision is Json { steps: Steps, fit: Fit? = none }

pub type Steps = List<StorableStep> where it.size <= 1_000

// Postgres refuses a NUL only as it's saved, which a preview would never find out.
pub type StorableStep = Step where not json.has_nul(json.encode(it)), "can't have a NUL in a text"

// Each holds the body of the route that makes that change alone.
pub type Step =
  | lead_change(LeadChange)
  | withdrawal(Withdrawal)
  | lead_investigator(Appointment)
  | details(NewDetails)
  | put_institution(Put<Institution>)
  | put_person(Put<Person>)
  | put_line(Put<Line>)
  | remove_person(Removal)
  | remove_line(Removal)

pub Step is Json

// This isn't an `http.Patch`, which is only checked as it's applied, since a malformed step has to
// get 400 even if an earlier one is refused.
pub data NewDetails { title: Name? = none, sponsor: Name? = none, deadline: Moment? = none }
pub NewDetails is Json { null_is_none = false }

pub data Put<T> { id: Code, body: Flat<T> }
pub data Removal { id: Code }

pub data RefusedStep { at: Int, refusal: Refusal }

pub fn Revision.applied_to(self, proposal: Proposal) -> Proposal {
  claim if succeeds {
    after_steps(proposal, @steps) returns draft and match @fit {
      some(fit) => fit.is_met_by(result, draft)
      none => identical(result, draft)
    }
  }

  claim if succeeds {
    every id: Code { @mentions_line(id) or has_same_cost(proposal, result, id) }
  }

  draft = after_steps(proposal, @steps)
  fit = @fit else return draft
  fit.applied_to(draft)
}

fn after_steps(proposal: Proposal, steps: Steps) -> Proposal {
  claim if succeeds {
    every id: Code { sets_line(steps, id) or has_same_cost(proposal, result, id) }
  }

  var draft = copy proposal
  for at, step in steps {
    step.make(edit draft) catch refusal { fail RefusedStep { at, refusal } }
  }

  draft
}

fn Step.make(self, edit draft: Proposal) {
  claim every id: Code { @sets_line(id) or has_same_cost(old draft, draft, id) }

  match self {
    :lead_change(change) => draft.change_lead(change)
    :withdrawal(withdrawal) => draft.withdraw(withdrawal)
    :lead_investigator(new) => draft.appoint_investigator(new.person)
    :details(new) => draft.details = new.applied_to(draft.details)
    :put_institution(put) => draft.put_institution(put.id, put.body.value)
    :put_person(put) => draft.put_person(put.id, put.body.value)
    :put_line(put) => draft.put_line(put.id, put.body.value)
    :remove_person(removal) => draft.remove_person(removal.id)
    :remove_line(removal) => draft.remove_line(removal.id)
  }
}

fn NewDetails.applied_to(self, details: Details) -> Details {
  Details {
    title: @title else details.title,
    sponsor: @sponsor else details.sponsor,
    deadline: @deadline else details.deadline,
  }
}

// ## What the claims mean

pub spec fn Revision.mentions_line(self, id: Code) -> Bool {
  sets_line(@steps, id) or (@fit is some(fit) and names(fit.trim, id))
}

spec fn sets_line(steps: [StorableStep], id: Code) -> Bool {
  any step in steps { step.sets_line(id) }
}

spec fn Step.sets_line(self, id: Code) -> Bool {
  (self is :put_line(put) and put.id == id) or (self is :remove_line(removal) and removal.id == id)
}

// The line is in neither proposal, or differs only in its holder.
spec fn has_same_cost(before: Proposal, after: Proposal, id: Code) -> Bool {
  was = before.lines.get(id) else return not after.lines.has(id)
  after.lines.get(id) is some(line) and line == Line { ..was, holder: line.holder }
}
