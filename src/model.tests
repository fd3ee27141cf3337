// A plain model that's written from the rules in README.md, and the histories that are tried on it.
// It shares the program's records, but none of its edits or arithmetic, and has to stay that way.
import format { Flat }
import json { Json }
import ./dossier { Dossier }
import ./fitting { Fit, Trim }
import ./letters { Difference, Role, Terms }
import ./overhead { Category, Rules }
import ./proposal {
  Appointment, Details, Holder, Institution, LeadChange, Line, Person, Proposal, Withdrawal,
}
import ./revision { NewDetails, Put, Removal, Revision }
import ./samples { line, reef_study }
import ./values { Cents, Code, Name }
import ./views { AmountChange, Move, Renewal }

// ## Histories

// There are few of each, so that actions often name the same one. One person has a campus's id.
pub type Campus = north | south | west | east
pub type Researcher = ada | ben | cy | di | south

table Item | id: Code {
  boat     | "boat"
  sonar    | "sonar"
  nets     | "nets"
  di_pay   | "di-pay"
}

// What an office does next. These are generated, so they name things without knowing the proposal.
pub type Action =
  | change_lead(Campus, Researcher, List<Researcher>, Item?, Bool, Leavers)
  | withdraw(Campus, Campus, Leavers)
  | enter_rules(Campus, Rules, Bool)
  | hire(Researcher, Campus)
  | dismiss(Researcher)
  | appoint(Researcher)
  | buy(Item, Category, Cents, Campus)
  | pay(Item, Category, Cents, Researcher)
  | cut(Item)
  | change_sponsor(Bool)
  | revise(Draft)
  | sign_some(u16)  // It has a bit for each letter that's needed.
  | sign_all

// Most people hold a line and can't leave, so those who'd be refused are usually left out.
pub type Leavers = nobody | those_free(List<Researcher>) | all_free | just(List<Researcher>)

// Most long revisions would be refused, so the actions that would be are usually left out.
pub data Draft { actions: List<Action>, keeps_refused: Bool, squeeze: Squeeze? }

// A fit, in proportion to the proposal. Each floor is some tenths of its line, and the ceiling is
// within a cent of some tenths of the way from the lowest total that they allow to the highest.
data Squeeze { floors: List<(Item, Tenths)>, ceiling: Tenths, off_by: Nudge }
type Tenths = Int where 0 <= it <= 11
type Nudge = Int where -1 <= it <= 1

// What an action asks of the proposal. It's the counterpart of `revision.Step`, with a case for a
// whole revision too.
pub type Step =
  | change_lead(LeadChange)
  | withdraw(Withdrawal)
  | put_institution(Code, Institution)
  | put_person(Code, Person)
  | remove_person(Code)
  | appoint_investigator(Code)
  | put_line(Code, Line)
  | remove_line(Code)
  | set_sponsor(Name)
  | revise(List<Step>, Fit?)

pub fn Action.asked(self, current: Model) -> Step? {
  match self {
    :change_lead(campus, investigator, movers, item, former_lead_leaves, leavers) => :change_lead(
      LeadChange {
        new_lead: code(campus.name),
        lead_investigator: code(investigator.name),
        moving_staff: movers.map(mover => code(mover.name)),
        moving_lines: if item is some(moving) { [moving.id] } else { [] },
        former_lead_leaves,
        leaving_staff: leavers.asked(current),
      }
    )
    :withdraw(from, to, leavers) => :withdraw(Withdrawal {
      partner: code(from.name),
      successor: code(to.name),
      leaving_staff: leavers.asked(current),
    })
    :enter_rules(campus, overhead, is_renamed) => :put_institution(code(campus.name), Institution {
      name: if is_renamed { "Bay College" } else { name_of(campus) },
      overhead,
    })
    :hire(person, campus) =>
      :put_person(code(person.name), Person { name: "Di", institution: code(campus.name) })
    :dismiss(person) => :remove_person(code(person.name))
    :appoint(person) => :appoint_investigator(code(person.name))
    :buy(item, category, cents, campus) =>
      :put_line(item.id, line(category, cents, :institution(code(campus.name))))
    :pay(item, category, cents, person) =>
      :put_line(item.id, line(category, cents, :person(code(person.name))))
    :cut(item) => :remove_line(item.id)
    :change_sponsor(is_new) => :set_sponsor(if is_new { "Coast Fund" } else { "Ocean Fund" })
    :revise(draft) => draft.asked(current)
    :sign_some(_) | :sign_all => none
  }
}

fn Leavers.asked(self, current: Model) -> List<Code> {
  free = current.staff.keys().filter(id => current.after(:remove_person(id)) is not none)
  match self {
    :nobody => []
    :those_free(people) => people.map(person => code(person.name)).filter(id => free.has(id))
    :all_free => free
    :just(people) => people.map(person => code(person.name))
  }
}

fn Draft.asked(self, current: Model) -> Step {
  var steps = List<Step>(), so_far = copy current
  for action in @actions.filter(action => action is not :revise(_)) {
    asked = action.asked(so_far) else continue
    next = so_far.after(asked)
    if next is not none or @keeps_refused { steps.push(asked) }
    so_far = next else so_far
  }

  :revise(steps, @squeeze.map(squeeze => squeeze.asked(so_far, @keeps_refused)))
}

fn Squeeze.asked(self, current: Model, keeps_refused: Bool) -> Fit {
  var trim = List<Trim>(), lowest = copy current
  for (item, tenths) in @floors {
    if trim.any(earlier => earlier.line == item.id) { continue }
    if edit lowest.lines.get(item.id) is some(cost) {
      floor_cents = Cents.of(cost.amount_cents * tenths / 10) else cost.amount_cents
      trim.push(Trim { line: item.id, floor_cents })
      cost.amount_cents = min(cost.amount_cents, floor_cents)
    } else if keeps_refused {
      trim.push(Trim { line: item.id })
    }
  }

  (low, high) = (lowest.total_cents(), current.total_cents())
  Fit { ceiling_cents: max(low + (high - low) * @ceiling / 10 + @off_by, 0), trim }
}

pub fn as_revision(steps: [Step], fit: Fit?) -> Revision {
  Revision {
    steps: steps.map(asked => match asked {
      :change_lead(change) => revision.Step.lead_change(change)
      :withdraw(withdrawal) => :withdrawal(withdrawal)
      :put_institution(id, new) => :put_institution(Put { id, body: Flat(new) })
      :put_person(id, new) => :put_person(Put { id, body: Flat(new) })
      :remove_person(id) => :remove_person(Removal { id })
      :appoint_investigator(person) => :lead_investigator(Appointment { person })
      :put_line(id, new) => :put_line(Put { id, body: Flat(new) })
      :remove_line(id) => :remove_line(Removal { id })
      :set_sponsor(sponsor) => :details(NewDetails { sponsor })
      :revise(..) => panic("a draft leaves out a revision within it")
    }),
    fit,
  }
}

fn code(name: Str) -> Code { Code.of(name) else panic("each case's name is a code") }

table name_of(campus: Campus) -> Name {
  :north => "North University"
  :south => "South College"
  :west  => "West Institute"
  :east  => "East Academy"
}

// ## The model

pub data Model {
  details: Details,
  lead: Code,
  lead_investigator: Code,
  institutions: Map<Code, Institution>,
  staff: Map<Code, Person>,
  lines: Map<Code, Line>,
  valid: Map<Holder, Terms> = Map(),
  void: Map<Holder, Terms> = Map(),
}

pub fn Model.of(study: Proposal) -> Model {
  Proposal { details, lead, lead_investigator, institutions, staff, lines } = study
  Model { details, lead, lead_investigator, institutions, staff, lines }
}

// Returns none if the step should be refused.
pub fn Model.after(self, asked: Step) -> Model? {
  var next = copy self
  if not next.apply(asked) or not next.fits_together() { return none }

  needed = next.needed()
  for signer, terms in @valid {
    if needed.get(signer) == terms { continue }
    next.valid.swap_remove(signer)
    next.void[signer] = terms
  }

  next.void.retain((signer, _) => needed.has(signer))
  next
}

fn Model.apply(edit self, asked: Step) -> Bool {
  match asked {
    :change_lead(change) => {
      if change.new_lead == @lead or not @institutions.has(change.new_lead) { return false }
      for id in change.moving_staff + [change.lead_investigator] {
        edit person = @staff.get(id) else return false
        person.institution = change.new_lead
      }

      for id in change.moving_lines {
        edit cost = @lines.get(id) else return false
        if cost.holder is :person(_) { return false }
        cost.holder = :institution(change.new_lead)
      }

      if change.former_lead_leaves { @hand_over(@lead, change.new_lead) }
      @lead = change.new_lead
      @lead_investigator = change.lead_investigator
      if change.leaving_staff.any(id => change.moving_staff.has(id)) { return false }
      return @let_go(change.leaving_staff)
    }
    :withdraw(Withdrawal { partner, successor, leaving_staff }) => {
      if not @institutions.has(partner) { return false }
      @hand_over(partner, successor)
      return @institutions.has(successor) and @let_go(leaving_staff)
    }
    :put_institution(id, institution) => @institutions[id] = institution
    :put_person(id, person) => @staff[id] = person
    :remove_person(id) => return @staff.swap_remove(id) is not none
    :appoint_investigator(id) => @lead_investigator = id
    :put_line(id, cost) => @lines[id] = cost
    :remove_line(id) => return @lines.swap_remove(id) is not none
    :set_sponsor(name) => @details.sponsor = name
    :revise(steps, fit) => {
      for each in steps {
        if not @apply(each) or not @fits_together() { return false }
      }

      if fit is some(wanted) { return @fit_to(wanted) }
    }
  }

  true
}

fn Model.fit_to(edit self, fit: Fit) -> Bool {
  if fit.trim.any(trim => not @lines.has(trim.line)) { return false }
  for Trim { line: id, floor_cents } in fit.trim {
    was = @lines[id].amount_cents
    if @total_cents() <= fit.ceiling_cents or was <= floor_cents { continue }

    // It's cut to its floor, and then given back all that fits, a digit at a time.
    @lines[id].amount_cents = floor_cents
    for digit in reverse 0..12 {
      while @lines[id].amount_cents + 10.pow(digit) <= was {
        var more = copy self
        more.lines[id].amount_cents += 10.pow(digit)
        if more.total_cents() > fit.ceiling_cents { break }
        self = more
      }
    }
  }

  @total_cents() <= fit.ceiling_cents
}

fn Model.hand_over(edit self, from: Code, to: Code) {
  @institutions.swap_remove(from)
  for _, edit person in @staff {
    if person.institution == from { person.institution = to }
  }

  for _, edit cost in @lines {
    if cost.holder == :institution(from) { cost.holder = :institution(to) }
  }
}

fn Model.let_go(edit self, ids: [Code]) -> Bool {
  Set.of(ids).keys().all(id => @staff.swap_remove(id) is not none)
}

fn Model.fits_together(self) -> Bool {
  @staff.get(@lead_investigator)?.institution == @lead
    and @staff.all((_, person) => @institutions.has(person.institution))
    and @lines.all((_, cost) => @spent_at(cost) is some(id) and @institutions.has(id))
}

fn Model.spent_at(self, cost: Line) -> Code? {
  match cost.holder {
    :institution(id) => id
    :person(id) => @staff.get(id)?.institution
  }
}

// Returns what an institution asks for: its costs, the subcontracts that it pays, and its overhead.
fn Model.bill(self, institution: Code, subcontracts: [Int]) -> Int {
  rules = @institutions[institution].overhead
  own = @lines.values().filter(cost => @spent_at(cost) == institution)

  costs = own.sum(cost => Int(cost.amount_cents)) + subcontracts.sum()
  var exempt = own
    .filter(cost => rules.excluded_categories.has(cost.category))
    .sum(cost => Int(cost.amount_cents))
  if rules.subcontract_cap_cents is some(cap) {
    exempt += subcontracts.sum(cents => max(cents - cap, 0))
  }

  costs + ((costs - exempt) * rules.rate_percent.units + 5_000) / 10_000
}

pub fn Model.total_cents(self) -> Int {
  @bill(@lead, @institutions.keys().filter(id => id != @lead).map(id => @bill(id, [])))
}

// Returns the letter that's needed from each signer.
pub fn Model.needed(self) -> Map<Holder, Terms> {
  var needed = Map<Holder, Terms>()
  for id, institution in @institutions {
    needed[:institution(id)] = if id == @lead {
      @letter(id, institution.name, :lead, none, @total_cents())
    } else {
      @letter(id, institution.name, :partner, @lead, @bill(id, []))
    }
  }

  for id, person in @staff {
    role: Role = if id == @lead_investigator { :lead_investigator } else { :staff }
    own = @lines.values().filter(cost => cost.holder == :person(id))
    needed[:person(id)] =
      @letter(id, person.name, role, person.institution, own.sum(cost => Int(cost.amount_cents)))
  }

  needed
}

fn Model.letter(
  self,
  signer: Code,
  signer_name: Name,
  role: Role,
  recipient: Code?,
  amount_cents: Int,
) -> Terms {
  recipient_name = if recipient is some(id) { @institutions[id].name } else { @details.sponsor }
  Terms { signer, signer_name, role, recipient, recipient_name, amount_cents }
}

// Signs the letters that an action calls for, if any, and returns them.
pub fn Model.sign(edit self, action: Action) -> List<Terms> {
  var signed = List<Terms>()
  for at, entry in @needed().entry_list() {
    if action is :sign_all or (action is :sign_some(bits) and (bits >> at) % 2 == 1) {
      @void.swap_remove(entry.key)
      @valid[entry.key] = entry.value
      signed.push(entry.value)
    }
  }

  signed
}

// ## What the office should be told

pub fn Model.unsigned(self) -> List<Terms> {
  @needed().filter((signer, _) => not @valid.has(signer) and not @void.has(signer)).values()
}

pub fn Model.to_sign_again(self) -> List<Renewal> {
  @void.map((signer, replaces) => {
    letter = @needed()[signer]
    changed = Difference.all.filter(part => match part {
      :signer_name => letter.signer_name != replaces.signer_name
      :role => letter.role != replaces.role
      :recipient =>
        (letter.recipient, letter.recipient_name) != (replaces.recipient, replaces.recipient_name)
      :amount => letter.amount_cents != replaces.amount_cents
    })

    Renewal { letter, replaces, changed }
  })
}

pub fn Model.released_since(self, before: Model) -> List<Terms> {
  leavers = before.needed().keys().filter(signer => not @needed().has(signer))
  leavers.filter_map(signer => before.valid.get(signer) else before.void.get(signer))
}

pub fn Model.staff_moved_since(self, before: Model) -> List<Move> {
  before.staff
    .filter_map((id, was) => Move {
      id,
      from: was.institution,
      to: try @staff.get(id)?.institution,
    })
    .filter(move => move.from != move.to)
}

pub fn Model.lines_moved_since(self, before: Model) -> List<Move> {
  before.lines
    .filter_map((id, was) => Move {
      id,
      from: try before.spent_at(was),
      to: try @spent_at(try @lines.get(id)),
    })
    .filter(move => move.from != move.to)
}

pub fn Model.amounts_changed_since(self, before: Model) -> List<AmountChange> {
  var changes = Map<Code, AmountChange>()
  for id, was in before.lines {
    changes[id] = AmountChange { id, from_cents: was.amount_cents, to_cents: none }
  }

  for id, cost in @lines {
    edit change = changes.get_or_insert(id, AmountChange { id, from_cents: none, to_cents: none })
    change.to_cents = cost.amount_cents
  }

  changes.keys().sorted().map(id => changes[id]).filter(each => each.from_cents != each.to_cents)
}

// ## The program, in memory

fn make_step(edit study: Proposal, asked: Step) {
  match asked {
    :change_lead(change) => study.change_lead(change)
    :withdraw(withdrawal) => study.withdraw(withdrawal)
    :put_institution(id, institution) => study.put_institution(id, institution)
    :put_person(id, person) => study.put_person(id, person)
    :remove_person(id) => study.remove_person(id)
    :appoint_investigator(id) => study.appoint_investigator(id)
    :put_line(id, cost) => study.put_line(id, cost)
    :remove_line(id) => study.remove_line(id)
    :set_sponsor(name) => study.details.sponsor = name
    :revise(steps, fit) => study = as_revision(steps, fit).applied_to(study)
  }
}

// The README promises no order.
pub fn in_any_order<T: Json>(items: [T]) -> List<Text> {
  items.map(item => json.encode(item)).sorted()
}

test "through any history, the budget and the letters match the model" (
  actions: List<Action>,
  last: Draft,
) {
  var current = Dossier(reef_study()), model = Model.of(reef_study())
  for action in [Action.hire(:south, :south), :sign_all] + actions + [Action.revise(last)] {
    if action.asked(model) is some(asked) {
      var study = copy current.proposal, was_refused = false
      make_step(edit study, asked) catch _ { was_refused = true }
      expect was_refused == (model.after(asked) is none)
      model = model.after(asked) else model

      direct_cents = current.budget.direct_cents
      current = current.with_proposal(study)
      if action is :change_lead(..) | :withdraw(..) {
        expect current.budget.direct_cents == direct_cents
      }
    }

    for terms in model.sign(action) { current.sign(terms) }

    expect Model.of(current.proposal) == Model { ..model, valid: Map(), void: Map() }
    expect in_any_order(current.required) == in_any_order(model.needed().values())
    expect in_any_order(current.valid) == in_any_order(model.valid.values())
    expect in_any_order(current.void) == in_any_order(model.void.values())

    // The database has room for one letter from each signer.
    kept = current.valid + current.void
    expect kept.all(terms => kept.count(other => other.has_same_signer(terms)) == 1)
  }
}
