// Turns a dossier into rows, and rows back into a dossier. storage.stet has the SQL for them.
import json { Json }
import sql { Row }
import ./access { ProposalId }
import ./dossier { Dossier, has_one_from_each }
import ./letters { Terms, signer_of, takes_part }
import ./overhead { Category }
import ./proposal { Details, Holder, Institution, Line, Person, Proposal }
import ./values { Cents, Code, Name }

// A proposal's own row.
pub data Summary is Json, Row {
  id: ProposalId,
  title: Name,
  sponsor: Name,
  deadline: Moment,
  lead: Code,
  lead_investigator: Code,
}

pub fn Summary.of(id: ProposalId, proposal: Proposal) -> Summary {
  claim result.id == id and result.describes(proposal)

  Proposal { details, lead, lead_investigator, .. } = proposal
  Details { title, sponsor, deadline } = details
  Summary { id, title, sponsor, deadline, lead, lead_investigator }
}

pub fn restored(summary: Summary, children: Children) -> Dossier {
  // A saved proposal can be loaded, and is the same, in whatever order its rows come.
  claim every saved: Proposal {
    if summary.describes(saved) and children.holds(saved) { succeeds and result.proposal == saved }
  }

  claim if succeeds {
    every terms: Terms {
      is_signed = children.has_letter(terms, is_void: false)
      is_void =
        children.has_letter(terms, is_void: true) or (is_signed and not result.valid.has(terms))
      result.valid.has(terms) == (is_signed and result.required.has(terms))
        and result.void.has(terms) == (is_void and takes_part(result.proposal, signer_of(terms)))
    }
  }

  Summary { title, sponsor, deadline, lead, lead_investigator, .. } = summary
  lines = lines_of(children.lines)
  prove every saved: Proposal {
    if summary.describes(saved) and children.holds(saved) { lines == saved.lines }
  }

  proposal = Proposal(
    Details { title, sponsor, deadline },
    lead,
    lead_investigator,
    children.institutions,
    children.people,
    lines,
  )

  (signed, voided) = (children.terms(is_void: false), children.terms(is_void: true))
  proof keys_keep_signers_apart(children, signed, voided)
  Dossier(proposal, signed, voided)
}

// ## The rows under a proposal

pub data Keyed<K, V> { id: K, value: V }
pub Keyed<K: Row, V: Row> is Row

pub data LineRow is Row {
  description: Name,
  category: Category,
  amount_cents: Cents,
  institution: Code? = none,
  person: Code? = none,
}

fn LineRow.of(line: Line) -> LineRow {
  claim result.says(line)

  Line { description, category, amount_cents, holder } = line
  match holder {
    :institution(institution) => LineRow { description, category, amount_cents, institution }
    :person(person) => LineRow { description, category, amount_cents, person }
  }
}

fn LineRow.line(self) -> Line {
  claim @says(result)

  holder: Holder = match (@institution, @person) {
    (some(id), none) => :institution(id)
    (none, some(id)) => :person(id)
    else => panic("a constraint gives each line one holder")
  }

  Line { description: @description, category: @category, amount_cents: @amount_cents, holder }
}

fn lines_of(rows: Map<Code, LineRow>) -> Map<Code, Line> {
  claim result.size == rows.size
  claim every id: Code { result.has(id) == rows.has(id) }
  claim every id, row in rows { result.get(id) is some(line) and row.says(line) }

  Map.of_pairs(rows.map((id, row) => (id, row.line())))
}

pub data LetterRow is Row { terms: Terms, is_void: Bool }

// Each signer has one row at most.
fn LetterRow.id(self) -> Text {
  kind = if @terms.role.is_person { "person" } else { "institution" }
  "{kind}/{@terms.signer}"
}

pub type Children {
  pub readonly institutions: Map<Code, Institution> = Map(),
  pub readonly people: Map<Code, Person> = Map(),
  pub readonly lines: Map<Code, LineRow> = Map(),
  pub readonly letters: Map<Text, LetterRow> = Map(),
}
  claim every id, letter in @letters { id == letter.id() }

pub fn Children.empty() -> Children { Children {} }

pub fn Children.from_rows(
  institutions: [Keyed<Code, Institution>],
  people: [Keyed<Code, Person>],
  lines: [Keyed<Code, LineRow>],
  letters: [LetterRow],
) -> Children {
  Children {
    institutions: Map.of(institutions, each => (each.id, each.value)),
    people: Map.of(people, each => (each.id, each.value)),
    lines: Map.of(lines, each => (each.id, each.value)),
    letters: Map.of(letters, letter => (letter.id(), letter)),
  }
}

pub fn Children.of(dossier: Dossier) -> Children {
  claim result.records(dossier)

  letters = dossier.valid.map(terms => LetterRow { terms, is_void: false })
    + dossier.void.map(terms => LetterRow { terms, is_void: true })

  prove every a in letters {
    every b in letters { a.id() != b.id() or a == b }
  } by {
    ids_tell_signers_apart(a, b)
  }

  Children {
    institutions: dossier.proposal.institutions,
    people: dossier.proposal.staff,
    lines: Map.of_pairs(dossier.proposal.lines.map((id, line) => (id, LineRow.of(line)))),
    letters: Map.of(letters, letter => (letter.id(), letter)),
  }
}

fn Children.terms(self, is_void: Bool) -> List<Terms> {
  claim every terms: Terms { result.has(terms) == @has_letter(terms, is_void) }
  claim result.all_distinct(terms => terms)

  @letters.values().filter(letter => letter.is_void == is_void).map(letter => letter.terms)
}

// ## What the claims mean

pub spec fn Summary.describes(self, proposal: Proposal) -> Bool {
  proposal.details == Details { title: @title, sponsor: @sponsor, deadline: @deadline }
    and proposal.lead == @lead
    and proposal.lead_investigator == @lead_investigator
}

pub spec fn Children.is_empty(self) -> Bool { self == Children {} }

spec fn Children.holds(self, proposal: Proposal) -> Bool {
  @institutions == proposal.institutions
    and @people == proposal.staff
    and @lines.size == proposal.lines.size
    and (every id: Code { @lines.has(id) == proposal.lines.has(id) })
    and (every id, line in proposal.lines { @lines.get(id) is some(row) and row.says(line) })
}

// It has the whole proposal, and no letter is left out, made up, or written over by another's.
pub spec fn Children.records(self, dossier: Dossier) -> Bool {
  @holds(dossier.proposal)
    and (every terms: Terms {
      @has_letter(terms, is_void: false) == dossier.valid.has(terms)
    })
    and (every terms: Terms { @has_letter(terms, is_void: true) == dossier.void.has(terms) })
}

spec fn LineRow.says(self, line: Line) -> Bool {
  (@description, @category, @amount_cents) == (line.description, line.category, line.amount_cents)
    and match line.holder {
      :institution(id) => @institution == id and @person is none
      :person(id) => @person == id and @institution is none
    }
}

spec fn Children.has_letter(self, terms: Terms, is_void: Bool) -> Bool {
  @letters.values().has(LetterRow { terms, is_void })
}

proof fn ids_tell_signers_apart(a: LetterRow, b: LetterRow) {
  claim (a.id() == b.id()) == (signer_of(a.terms) == signer_of(b.terms))
}

proof fn keys_keep_signers_apart(children: Children, signed: [Terms], voided: [Terms]) {
  require every terms in signed { children.has_letter(terms, is_void: false) }
  require every terms in voided { children.has_letter(terms, is_void: true) }
  require signed.all_distinct(terms => terms) and voided.all_distinct(terms => terms)
  claim has_one_from_each(signed, voided)
}
