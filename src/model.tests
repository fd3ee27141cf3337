// Runs generated histories against a plain model that's written from the rules in README.md. The
// model shares no arithmetic with the program, and has to stay that way.
import ./dossier { Dossier }
import ./letters { Terms }
import ./overhead { Category, Rules }
import ./proposal { Holder, Institution, LeadChange, Proposal, Withdrawal }
import ./samples { line, reef_study }
import ./values { Cents, Code }

// There are few of each, so that steps often name the same one.
type Campus = north | south | west | east
type Researcher = ada | ben | cy | di
type Item = boat | sonar | nets

type Step =
  | change_lead(Campus, Researcher, List<Researcher>, Item?, Bool)
  | withdraw(Campus, Campus)
  | enter_rules(Campus, Rules)
  | buy(Item, Category, Cents, Campus)
  | pay(Item, Category, Cents, Researcher)
  | sign_all

fn code(name: Str) -> Code { Code.of(name) else panic("each case's name is a code") }

fn take_step(edit study: Proposal, step: Step) {
  match step {
    :change_lead(campus, investigator, movers, item, former_lead_leaves) => study.change_lead(
      LeadChange {
        new_lead: code(campus.name),
        lead_investigator: code(investigator.name),
        moving_staff: movers.map(mover => code(mover.name)),
        moving_lines: if item is some(moving) { [code(moving.name)] } else { [] },
        former_lead_leaves,
      }
    )
    :withdraw(from, to) =>
      study.withdraw(Withdrawal { partner: code(from.name), successor: code(to.name) })
    :enter_rules(campus, overhead) =>
      study.put_institution(code(campus.name), Institution { name: name_of(campus), overhead })
    :buy(item, category, cents, campus) =>
      study.put_line(code(item.name), line(category, cents, :institution(code(campus.name))))
    :pay(item, category, cents, person) =>
      study.put_line(code(item.name), line(category, cents, :person(code(person.name))))
    :sign_all => {}
  }
}

table name_of(campus: Campus) -> Str {
  :north => "North University"
  :south => "South College"
  :west  => "West Institute"
  :east  => "East Academy"
}

// Returns what an institution asks for: its costs, the subcontracts that it pays, and its overhead.
fn bill(study: Proposal, institution: Code, subcontracts: [Int]) -> Int {
  rules = study.institutions[institution].overhead
  own = study.lines.values().filter(cost => match cost.holder {
    :institution(id) => id == institution
    :person(id) => study.staff[id].institution == institution
  })

  costs = own.sum(cost => Int(cost.amount_cents)) + subcontracts.sum()
  var exempt = own
    .filter(cost => rules.excluded_categories.has(cost.category))
    .sum(cost => Int(cost.amount_cents))
  if rules.subcontract_cap_cents is some(cap) {
    exempt += subcontracts.sum(cents => max(cents - cap, 0))
  }

  costs + ((costs - exempt) * rules.rate_percent.units + 5_000) / 10_000
}

fn expected_letters(study: Proposal) -> Set<Text> {
  var expected = Set<Text>(), subcontracts = List<Int>()
  for id, _ in study.institutions {
    if id == study.lead { continue }
    subcontracts.push(bill(study, id, []))
    expected.add("{id} partner {study.lead} {bill(study, id, [])}")
  }

  expected.add("{study.lead} lead sponsor {bill(study, study.lead, subcontracts)}")
  for id, person in study.staff {
    role = if id == study.lead_investigator { "lead_investigator" } else { "staff" }
    own = study.lines.values().filter(cost => cost.holder == Holder.person(id))
    expected.add("{id} {role} {person.institution} {own.sum(cost => Int(cost.amount_cents))}")
  }

  expected
}

fn described(all: [Terms]) -> Set<Text> {
  Set.of(
    all.map(each => "{each.signer} {each.role} {each.recipient else "sponsor"} {each.amount_cents}")
  )
}

test "through any history, the budget and the letters match the model" (steps: List<Step>) {
  var current = Dossier(reef_study()), still_valid = Set<Text>()
  for step in [Step.sign_all] + steps {
    var study = copy current.proposal
    take_step(edit study, step) catch _ { expect study == current.proposal }

    direct_cents = current.budget.direct_cents
    current = current.revised(study)
    if step is :change_lead(..) | :withdraw(..) {
      expect current.budget.direct_cents == direct_cents
    }

    expected = expected_letters(study)
    still_valid = still_valid.intersection(expected)
    if step is :sign_all {
      for terms in copy current.required { current.sign(terms) }
      still_valid = expected
    }

    expect described(current.required) == expected
    expect described(current.valid) == still_valid

    // The database has room for one letter from each signer.
    kept = current.valid + current.void
    expect kept.all(terms => kept.count(other => other.has_same_signer(terms)) == 1)
  }
}
