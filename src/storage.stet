// Loads and saves a whole dossier. Every write to a proposal goes through here.
import error
import json { Json }
import sql { Row }
import server/db { Page, Tx }
import server/row
import ./access { Office, ProposalId }
import ./dossier { Dossier }
import ./overhead { Category }
import ./proposal { Details, Holder, Institution, Line, Person, Proposal }
import ./values { Cents, Code, Name }

// A proposal's own row.
pub data Summary is Json, Row {
  id: ProposalId,
  title: Name,
  sponsor: Name,
  deadline: Moment,
  lead: Code,
  lead_investigator: Code,
}

pub fn page(edit tx: Tx, office: Office, wanted: db.PageRequest) -> Page<Summary> {
  tx.page<Summary>(access.proposals(office), "id", wanted)
}

pub fn find(edit tx: Tx, office: Office, id: ProposalId) -> Dossier {
  summary = error.found(tx.find<Summary>(access.proposals(office), id))
  load(edit tx, office, summary)
}

pub fn add(edit tx: Tx, office: Office, dossier: Dossier) -> ProposalId {
  check_deadline(dossier)
  Proposal { details, lead, lead_investigator, .. } = dossier.proposal
  id = row.required(tx.execute_one<ProposalId>("""
    insert into {access.proposals(office)} (title, sponsor, deadline, lead, lead_investigator)
    values ({details.title}, {details.sponsor}, {details.deadline}, {lead}, {lead_investigator})
    returning id
    """))

  save_children(edit tx, office, id, Children {}, Children.of(dossier))
  id
}

pub fn remove(edit tx: Tx, office: Office, id: ProposalId) {
  tx.must_change("delete from {access.proposals(office)} where id = {id}")
}

fn check_deadline(dossier: Dossier) {
  if Clock.now() >= dossier.proposal.details.deadline {
    fail error.conflict("The proposal's deadline has passed.", code: "past_deadline")
  }
}

fn load(edit tx: Tx, office: Office, summary: Summary) -> Dossier {
  Summary { id, title, sponsor, deadline, lead, lead_investigator } = summary
  institutions =
    tx.all<Keyed<Institution>>("select * from {access.institutions(office, id)} order by id")
  people = tx.all<Keyed<Person>>("select * from {access.people(office, id)} order by id")
  lines = tx.all<Keyed<LineRow>>("select * from {access.lines(office, id)} order by id")

  proposal = Proposal(
    Details { title, sponsor, deadline },
    lead,
    lead_investigator,
    Map.of(institutions, each => (each.id, each.value)),
    Map.of(people, each => (each.id, each.value)),
    Map.of(lines, each => (each.id, each.value.line())),
  ) catch refusal {
    fail error.new(500, "a stored proposal breaks a rule: {refusal}")
  }

  Dossier(proposal)
}

// ## The rows under a proposal

data Keyed<T> { id: Code, value: T }
Keyed<T: Row> is Row

data LineRow is Row {
  description: Name,
  category: Category,
  amount_cents: Cents,
  institution: Code? = none,
  person: Code? = none,
}

fn LineRow.of(line: Line) -> LineRow {
  Line { description, category, amount_cents, holder } = line
  match holder {
    :institution(institution) => LineRow { description, category, amount_cents, institution }
    :person(person) => LineRow { description, category, amount_cents, person }
  }
}

fn LineRow.line(self) -> Line {
  holder: Holder = match (@institution, @person) {
    (some(id), none) => :institution(id)
    (none, some(id)) => :person(id)
    else => panic("a constraint gives each line one holder")
  }

  Line { description: @description, category: @category, amount_cents: @amount_cents, holder }
}

data Children {
  institutions: Map<Code, Institution> = Map(),
  people: Map<Code, Person> = Map(),
  lines: Map<Code, LineRow> = Map(),
}

fn Children.of(dossier: Dossier) -> Children {
  Children {
    institutions: dossier.proposal.institutions,
    people: dossier.proposal.staff,
    lines: Map.of_pairs(dossier.proposal.lines.map((id, line) => (id, LineRow.of(line)))),
  }
}

fn save_children(edit tx: Tx, office: Office, id: ProposalId, before: Children, after: Children) {
  save_rows(edit tx, access.institutions(office, id), before.institutions, after.institutions)
  save_rows(edit tx, access.people(office, id), before.people, after.people)
  save_rows(edit tx, access.lines(office, id), before.lines, after.lines)
}

// Replaces just the rows that differ, in two statements at most.
fn save_rows<T: sql.Named, R: Row + Equal + Copy + Owned>(
  edit tx: Tx,
  rows: sql.Writable<T>,
  before: Map<Code, R>,
  after: Map<Code, R>,
) {
  stale = before.filter((id, value) => after.get(id) != value).keys()
  if not stale.is_empty() { tx.execute("delete from {rows} where id = any({stale})") }

  fresh =
    after.filter((id, value) => before.get(id) != value).map((id, value) => Keyed { id, value })
  if not fresh.is_empty() { _ = tx.insert_all(rows, fresh) }
}
