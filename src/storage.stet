// Loads and saves a whole dossier. Every write to a proposal goes through here.
import error
import json { Json }
import sql { Row }
import server/db { Page, Tx }
import server/row
import ./access { Office, ProposalId }
import ./deadline { finish_in_time }
import ./dossier { Dossier, Outcome, has_one_from_each }
import ./letters { Terms, signer_of, takes_part }
import ./overhead { Category }
import ./proposal { Details, Holder, Institution, Line, Person, Proposal, Refusal }
import ./refusals
import ./values { Cents, Code, Name }

// A proposal's own row.
pub data Summary is Json, Row {
  id: ProposalId,
  title: Name,
  sponsor: Name,
  deadline: Moment,
  lead: Code,
  lead_investigator: Code,
}

fn Summary.of(id: ProposalId, proposal: Proposal) -> Summary {
  claim result.id == id and result.describes(proposal)

  Proposal { details, lead, lead_investigator, .. } = proposal
  Details { title, sponsor, deadline } = details
  Summary { id, title, sponsor, deadline, lead, lead_investigator }
}

pub fn page(edit tx: Tx, office: Office, wanted: db.PageRequest) -> Page<Summary> {
  tx.page<Summary>(access.proposals(office), "id", wanted)
}

pub fn find(edit tx: Tx, office: Office, id: ProposalId) -> Dossier {
  summary = error.found(tx.find<Summary>(access.proposals(office), id))
  load(edit tx, office, summary)
}

pub fn add(edit tx: Tx, office: Office, dossier: Dossier) -> ProposalId {
  claim if succeeds { deadline.check(dossier) returned _ }
  claim if succeeds {
    after save_children(_, _, _, _, _) returned _ { finish_in_time(_, dossier) returned _ }
  }

  claim if succeeds {
    any save_children(_, _, id, was, rows) returned _ {
      id == result and was == Children {} and rows.records(dossier)
    }
  }

  claim before access.proposals(_) { access.lock_office(_, office) returned _ }

  access.lock_office(edit tx, office)
  deadline.check(dossier)
  Proposal { details, lead, lead_investigator, .. } = dossier.proposal
  id = row.required(tx.execute_one<ProposalId>("""
    insert into {access.proposals(office)} (title, sponsor, deadline, lead, lead_investigator)
    values ({details.title}, {details.sponsor}, {details.deadline}, {lead}, {lead_investigator})
    returning id
    """))

  save_children(edit tx, office, id, Children {}, Children.of(dossier))
  finish_in_time(edit tx, dossier)
  id
}

// Changes to one proposal take turns, because its row is locked before the others are read.
pub fn update(
  edit tx: Tx,
  office: Office,
  id: ProposalId,
  change: fn(Dossier) -> Dossier fails Refusal | error.Error,
) -> Outcome {
  claim before load(_, _, _) {
    access.lock_office(_, office) returned _ and lock_proposal(_, _, id) returned _
  }

  claim if succeeds { identical(result.after, change(result.before)) }

  // The change that's reported is the one that's sent to the database, and it wasn't late.
  claim if succeeds {
    deadline.check(result.after) returned _
      and any save_children(_, _, under, was, rows) returned _ {
        under == id and was.records(result.before) and rows.records(result.after)
      }
  }

  claim if succeeds {
    any save_summary(_, _, _, saved) returned _ { saved.describes(result.after.proposal) }
  }

  // Saving may wait for a lock, so the deadline has to be checked afterward.
  claim if succeeds {
    (after save_summary(_, _, _, _) returned _ { finish_in_time(_, result.after) returned _ })
      and after save_children(_, _, _, _, _) returned _ {
        finish_in_time(_, result.after) returned _
      }
  }

  access.lock_office(edit tx, office)
  summary = lock_proposal(edit tx, office, id)
  before = load(edit tx, office, summary)
  after = refusals.judged(before, change)

  save_summary(edit tx, office, summary, Summary.of(id, after.proposal))
  save_children(edit tx, office, id, Children.of(before), Children.of(after))
  finish_in_time(edit tx, after)
  Outcome { before, after }
}

fn lock_proposal(edit tx: Tx, office: Office, id: ProposalId) -> Summary {
  claim if succeeds { Tx.find_for_update returned _ }

  error.found(tx.find_for_update<Summary>(access.proposals(office), id))
}

// This gives `update`'s claim a call to name, since `Tx.save` is generic.
fn save_summary(edit tx: Tx, office: Office, before: Summary, after: Summary) {
  tx.save(access.proposals(office), before, after)
}

// Like `update`, but saves nothing.
pub fn preview(
  edit tx: Tx,
  office: Office,
  id: ProposalId,
  change: fn(Dossier) -> Dossier fails Refusal | error.Error,
) -> Outcome {
  before = find(edit tx, office, id)
  after = refusals.judged(before, change)
  Outcome { before, after }
}

pub fn remove(edit tx: Tx, office: Office, id: ProposalId) {
  claim before access.proposals(_) { access.lock_office(_, office) returned _ }

  access.lock_office(edit tx, office)
  tx.must_change("delete from {access.proposals(office)} where id = {id}")
}

fn load(edit tx: Tx, office: Office, summary: Summary) -> Dossier {
  id = summary.id
  institutions =
    tx.all<Keyed<Code, Institution>>("select * from {access.institutions(office, id)} order by id")
  people = tx.all<Keyed<Code, Person>>("select * from {access.people(office, id)} order by id")
  lines = tx.all<Keyed<Code, LineRow>>("select * from {access.lines(office, id)} order by id")
  letters = tx.all<LetterRow>("select * from {access.letters(office, id)} order by id")

  children = Children {
    institutions: Map.of(institutions, each => (each.id, each.value)),
    people: Map.of(people, each => (each.id, each.value)),
    lines: Map.of(lines, each => (each.id, each.value)),
    letters: Map.of(letters, letter => (letter.id(), letter)),
  }

  restored(summary, children) catch refusal {
    fail error.new(500, "a stored proposal breaks a rule: {refusal}")
  }
}

fn restored(summary: Summary, children: Children) -> Dossier {
  // A saved proposal can be loaded, and is the same, in whatever order its rows come.
  claim every saved: Proposal {
    if summary.describes(saved) and children.holds(saved) { succeeds and result.proposal == saved }
  }

  claim if succeeds {
    every terms: Terms {
      is_signed = children.has_letter(terms, is_void: false)
      is_void =
        children.has_letter(terms, is_void: true) or (is_signed and not result.valid.has(terms))
      result.valid.has(terms) == (is_signed and result.required.has(terms))
        and result.void.has(terms) == (is_void and takes_part(result.proposal, signer_of(terms)))
    }
  }

  Summary { title, sponsor, deadline, lead, lead_investigator, .. } = summary
  lines = lines_of(children.lines)
  prove every saved: Proposal {
    if summary.describes(saved) and children.holds(saved) { lines == saved.lines }
  }

  proposal = Proposal(
    Details { title, sponsor, deadline },
    lead,
    lead_investigator,
    children.institutions,
    children.people,
    lines,
  )

  (signed, voided) = (children.terms(is_void: false), children.terms(is_void: true))
  proof keys_keep_signers_apart(children, signed, voided)
  Dossier(proposal, signed, voided)
}

// ## The rows under a proposal

data Keyed<K, V> { id: K, value: V }
Keyed<K: Row, V: Row> is Row

data LineRow is Row {
  description: Name,
  category: Category,
  amount_cents: Cents,
  institution: Code? = none,
  person: Code? = none,
}

fn LineRow.of(line: Line) -> LineRow {
  claim result.says(line)

  Line { description, category, amount_cents, holder } = line
  match holder {
    :institution(institution) => LineRow { description, category, amount_cents, institution }
    :person(person) => LineRow { description, category, amount_cents, person }
  }
}

fn LineRow.line(self) -> Line {
  claim @says(result)

  holder: Holder = match (@institution, @person) {
    (some(id), none) => :institution(id)
    (none, some(id)) => :person(id)
    else => panic("a constraint gives each line one holder")
  }

  Line { description: @description, category: @category, amount_cents: @amount_cents, holder }
}

fn lines_of(rows: Map<Code, LineRow>) -> Map<Code, Line> {
  claim result.size == rows.size
  claim every id: Code { result.has(id) == rows.has(id) }
  claim every id, row in rows { result.get(id) is some(line) and row.says(line) }

  Map.of_pairs(rows.map((id, row) => (id, row.line())))
}

data LetterRow is Row { terms: Terms, is_void: Bool }

// Each signer has one row at most.
fn LetterRow.id(self) -> Text {
  kind = if @terms.role.is_person { "person" } else { "institution" }
  "{kind}/{@terms.signer}"
}

type Children {
  institutions: Map<Code, Institution> = Map(),
  people: Map<Code, Person> = Map(),
  lines: Map<Code, LineRow> = Map(),
  letters: Map<Text, LetterRow> = Map(),
}
  claim every id, letter in @letters { id == letter.id() }

fn Children.of(dossier: Dossier) -> Children {
  claim result.records(dossier)

  letters = dossier.valid.map(terms => LetterRow { terms, is_void: false })
    + dossier.void.map(terms => LetterRow { terms, is_void: true })

  prove every a in letters {
    every b in letters { a.id() != b.id() or a == b }
  } by {
    ids_tell_signers_apart(a, b)
  }

  Children {
    institutions: dossier.proposal.institutions,
    people: dossier.proposal.staff,
    lines: Map.of_pairs(dossier.proposal.lines.map((id, line) => (id, LineRow.of(line)))),
    letters: Map.of(letters, letter => (letter.id(), letter)),
  }
}

fn Children.terms(self, is_void: Bool) -> List<Terms> {
  claim every terms: Terms { result.has(terms) == @has_letter(terms, is_void) }
  claim result.all_distinct(terms => terms)

  @letters.values().filter(letter => letter.is_void == is_void).map(letter => letter.terms)
}

fn save_children(edit tx: Tx, office: Office, id: ProposalId, before: Children, after: Children) {
  save_rows(edit tx, access.institutions(office, id), before.institutions, after.institutions)
  save_rows(edit tx, access.people(office, id), before.people, after.people)
  save_rows(edit tx, access.lines(office, id), before.lines, after.lines)
  save_rows(edit tx, access.letters(office, id), before.letters, after.letters)
}

// Replaces just the rows that differ, in two statements at most.
fn save_rows<T: sql.Named, K: Row + Key + Copy + Owned + sql.Param, R: Row + Equal + Copy + Owned>(
  edit tx: Tx,
  rows: sql.Writable<T>,
  before: Map<K, R>,
  after: Map<K, R>,
) {
  stale = before.filter((id, value) => after.get(id) != value).keys()
  if not stale.is_empty() { tx.execute("delete from {rows} where id = any({stale})") }

  fresh =
    after.filter((id, value) => before.get(id) != value).map((id, value) => Keyed { id, value })
  if not fresh.is_empty() { _ = tx.insert_all(rows, fresh) }
}

// ## What the claims mean

spec fn Summary.describes(self, proposal: Proposal) -> Bool {
  proposal.details == Details { title: @title, sponsor: @sponsor, deadline: @deadline }
    and proposal.lead == @lead
    and proposal.lead_investigator == @lead_investigator
}

spec fn Children.holds(self, proposal: Proposal) -> Bool {
  @institutions == proposal.institutions
    and @people == proposal.staff
    and @lines.size == proposal.lines.size
    and (every id: Code { @lines.has(id) == proposal.lines.has(id) })
    and (every id, line in proposal.lines { @lines.get(id) is some(row) and row.says(line) })
}

// It has the whole proposal, and no letter is left out, made up, or written over by another's.
spec fn Children.records(self, dossier: Dossier) -> Bool {
  @holds(dossier.proposal)
    and (every terms: Terms {
      @has_letter(terms, is_void: false) == dossier.valid.has(terms)
    })
    and (every terms: Terms { @has_letter(terms, is_void: true) == dossier.void.has(terms) })
}

spec fn LineRow.says(self, line: Line) -> Bool {
  (@description, @category, @amount_cents) == (line.description, line.category, line.amount_cents)
    and match line.holder {
      :institution(id) => @institution == id and @person is none
      :person(id) => @person == id and @institution is none
    }
}

spec fn Children.has_letter(self, terms: Terms, is_void: Bool) -> Bool {
  @letters.values().has(LetterRow { terms, is_void })
}

proof fn ids_tell_signers_apart(a: LetterRow, b: LetterRow) {
  claim (a.id() == b.id()) == (signer_of(a.terms) == signer_of(b.terms))
}

proof fn keys_keep_signers_apart(children: Children, signed: [Terms], voided: [Terms]) {
  require every terms in signed { children.has_letter(terms, is_void: false) }
  require every terms in voided { children.has_letter(terms, is_void: true) }
  require signed.all_distinct(terms => terms) and voided.all_distinct(terms => terms)
  claim has_one_from_each(signed, voided)
}
