// Loads and saves a whole dossier, under the right locks. Every write to a proposal goes through
// here.
import error
import sql { Row }
import server/db { Page, Tx }
import server/row
import ./access { Office, ProposalId }
import ./deadline { finish_in_time }
import ./dossier { Dossier, Outcome }
import ./proposal { Details, Institution, Person, Proposal, Refusal }
import ./refusals
import ./row_mapping { Children, Keyed, LetterRow, LineRow, Summary, restored }
import ./values { Code }

pub fn page(edit tx: Tx, office: Office, wanted: db.PageRequest) -> Page<Summary> {
  tx.page<Summary>(access.proposals(office), "id", wanted)
}

pub fn find(edit tx: Tx, office: Office, id: ProposalId) -> Dossier {
  summary = error.found(tx.find<Summary>(access.proposals(office), id))
  load(edit tx, office, summary)
}

pub fn add(edit tx: Tx, office: Office, dossier: Dossier) -> ProposalId {
  claim if succeeds { deadline.check(dossier) returned _ }
  claim if succeeds {
    after save_children(_, _, _, _, _) returned _ { finish_in_time(_, dossier) returned _ }
  }

  claim if succeeds {
    any save_children(_, _, id, was, rows) returned _ {
      id == result and was.is_empty() and rows.records(dossier)
    }
  }

  claim before access.proposals(_) { access.lock_office(_, office) returned _ }

  access.lock_office(edit tx, office)
  deadline.check(dossier)
  Proposal { details, lead, lead_investigator, .. } = dossier.proposal
  id = row.required(tx.execute_one<ProposalId>("""
    insert into {access.proposals(office)} (title, sponsor, deadline, lead, lead_investigator)
    values ({details.title}, {details.sponsor}, {details.deadline}, {lead}, {lead_investigator})
    returning id
    """))

  save_children(edit tx, office, id, Children.empty(), Children.of(dossier))
  finish_in_time(edit tx, dossier)
  id
}

// Changes to one proposal take turns, because its row is locked before the others are read.
pub fn update(
  edit tx: Tx,
  office: Office,
  id: ProposalId,
  change: fn(Dossier) -> Dossier fails Refusal | error.Error,
) -> Outcome {
  claim before load(_, _, _) {
    access.lock_office(_, office) returned _ and lock_proposal(_, _, id) returned _
  }

  claim if succeeds { identical(result.after, change(result.before)) }

  // The change that's reported is the one that's sent to the database, and it wasn't late.
  claim if succeeds {
    deadline.check(result.after) returned _
      and any save_children(_, _, under, was, rows) returned _ {
        under == id and was.records(result.before) and rows.records(result.after)
      }
  }

  claim if succeeds {
    any save_summary(_, _, _, saved) returned _ { saved.describes(result.after.proposal) }
  }

  // Saving may wait for a lock, so the deadline has to be checked afterward.
  claim if succeeds {
    (after save_summary(_, _, _, _) returned _ { finish_in_time(_, result.after) returned _ })
      and after save_children(_, _, _, _, _) returned _ {
        finish_in_time(_, result.after) returned _
      }
  }

  access.lock_office(edit tx, office)
  summary = lock_proposal(edit tx, office, id)
  before = load(edit tx, office, summary)
  after = refusals.judged(before, change)

  save_summary(edit tx, office, summary, Summary.of(id, after.proposal))
  save_children(edit tx, office, id, Children.of(before), Children.of(after))
  finish_in_time(edit tx, after)
  Outcome { before, after }
}

fn lock_proposal(edit tx: Tx, office: Office, id: ProposalId) -> Summary {
  claim if succeeds { Tx.find_for_update returned _ }

  error.found(tx.find_for_update<Summary>(access.proposals(office), id))
}

// Like `update`, but saves nothing.
pub fn preview(
  edit tx: Tx,
  office: Office,
  id: ProposalId,
  change: fn(Dossier) -> Dossier fails Refusal | error.Error,
) -> Outcome {
  before = find(edit tx, office, id)
  after = refusals.judged(before, change)
  Outcome { before, after }
}

pub fn remove(edit tx: Tx, office: Office, id: ProposalId) {
  claim before access.proposals(_) { access.lock_office(_, office) returned _ }

  access.lock_office(edit tx, office)
  tx.must_change("delete from {access.proposals(office)} where id = {id}")
}

// ## Loading and saving the rows

fn load(edit tx: Tx, office: Office, summary: Summary) -> Dossier {
  id = summary.id
  institutions =
    tx.all<Keyed<Code, Institution>>("select * from {access.institutions(office, id)} order by id")
  people = tx.all<Keyed<Code, Person>>("select * from {access.people(office, id)} order by id")
  lines = tx.all<Keyed<Code, LineRow>>("select * from {access.lines(office, id)} order by id")
  letters = tx.all<LetterRow>("select * from {access.letters(office, id)} order by id")

  children = Children.from_rows(institutions, people, lines, letters)
  restored(summary, children) catch refusal {
    fail error.new(500, "a stored proposal breaks a rule: {refusal}")
  }
}

// This gives `update`'s claim a call to name, since `Tx.save` is generic.
fn save_summary(edit tx: Tx, office: Office, before: Summary, after: Summary) {
  tx.save(access.proposals(office), before, after)
}

fn save_children(edit tx: Tx, office: Office, id: ProposalId, before: Children, after: Children) {
  save_rows(edit tx, access.institutions(office, id), before.institutions, after.institutions)
  save_rows(edit tx, access.people(office, id), before.people, after.people)
  save_rows(edit tx, access.lines(office, id), before.lines, after.lines)
  save_rows(edit tx, access.letters(office, id), before.letters, after.letters)
}

// Replaces just the rows that differ, in two statements at most.
fn save_rows<T: sql.Named, K: Row + Key + Copy + Owned + sql.Param, R: Row + Equal + Copy + Owned>(
  edit tx: Tx,
  rows: sql.Writable<T>,
  before: Map<K, R>,
  after: Map<K, R>,
) {
  stale = before.filter((id, value) => after.get(id) != value).keys()
  if not stale.is_empty() { tx.execute("delete from {rows} where id = any({stale})") }

  fresh =
    after.filter((id, value) => before.get(id) != value).map((id, value) => Keyed { id, value })
  if not fresh.is_empty() { _ = tx.insert_all(rows, fresh) }
}
