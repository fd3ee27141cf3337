// Changing the lead, and losing a partner. Both move staff and budget lines, and change no cost.
part of proposal

pub data LeadChange is Json {
  new_lead: Code,
  // Who leads the research afterward. They move to the new lead, unless they already work there.
  lead_investigator: Code,
  moving_staff: List<Code> = [],
  // Institutions' own lines that pass to the new lead, such as equipment.
  moving_lines: List<Code> = [],
  // If it leaves, the new lead takes over its lines and remaining staff. Otherwise it's a partner.
  former_lead_leaves: Bool = false,
  // People who leave the proposal, wherever they work.
  leaving_staff: List<Code> = [],
}

// The successor takes over the partner's lines, and those of its staff who don't leave.
pub data Withdrawal is Json { partner: Code, successor: Code, leaving_staff: List<Code> = [] }

pub fn Proposal.change_lead(edit self, change: LeadChange) {
  claim has_same_costs(old self, self)
  claim @details == old @details
  claim if succeeds { @staff.keys() == remaining(old @staff, change.leaving_staff) }
  claim if fails { identical(self, old self) }
  claim succeeds
    == ((old self).has_partner(change.new_lead)
      and (old @staff).has(change.lead_investigator)
      and change.moving_staff.all(id => (old @staff).has(id))
      and change.moving_lines.all(id => (old @lines).get(id)?.holder is some(:institution(_)))
      and may_leave(old self, change.leaving_staff, change.moving_staff, change.lead_investigator))
  claim if succeeds {
    @lead == change.new_lead and @lead_investigator == change.lead_investigator
  }

  // Every institution stays, under the same rules, unless it was asked to leave.
  claim if succeeds {
    every id: Code {
      if leaves(old self, change, id) {
        not @institutions.has(id)
      } else {
        @institutions.get(id) == (old @institutions).get(id)
      }
    }
  }

  // Just those people and lines move that were asked to, or whose institution leaves.
  claim if succeeds {
    every id, person in old @staff {
      moves = id == change.lead_investigator
        or change.moving_staff.has(id)
        or leaves(old self, change, person.institution)
      change.leaving_staff.has(id)
        or @staff.get(id) == if moves { Person { ..person, institution: @lead } } else { person }
    }
  }

  claim if succeeds {
    every id, line in old @lines {
      moves = change.moving_lines.has(id)
        or (line.holder is :institution(holder) and leaves(old self, change, holder))
      @lines.get(id) == if moves { Line { ..line, holder: :institution(@lead) } } else { line }
    }
  }

  if not @has_partner(change.new_lead) { fail Refusal.not_a_partner }
  if not @staff.has(change.lead_investigator) or change.moving_staff.any(id => not @staff.has(id)) {
    fail Refusal.unknown_person
  }

  for id in change.moving_lines {
    line = @lines.get(id) else fail Refusal.unknown_line
    if line.holder is :person(_) { fail Refusal.line_follows_person }
  }

  @check_leavers(change.leaving_staff, change.moving_staff, change.lead_investigator)
  remove_staff(edit @staff, change.leaving_staff)
  prove every _, person in @staff { @institutions.has(person.institution) }
  prove every _, line in @lines { line.holder.is_among(@institutions, @staff) }

  (moving_staff, moving_lines) = (Set.of(change.moving_staff), Set.of(change.moving_lines))
  former_lead = replace(edit @lead, change.new_lead)
  @lead_investigator = change.lead_investigator

  move_staff(edit @staff, change.new_lead, (id, person) => {
    id == change.lead_investigator
      or moving_staff.has(id)
      or (change.former_lead_leaves and person.institution == former_lead)
  })

  move_lines(edit @lines, change.new_lead, (id, line) => {
    moving_lines.has(id) or (change.former_lead_leaves and line.holder == :institution(former_lead))
  })

  prove every _, person in @staff {
    @institutions.has(person.institution)
      and not (change.former_lead_leaves and person.institution == former_lead)
  }

  prove every _, line in @lines { line.holder.is_among(@institutions, @staff) }

  if change.former_lead_leaves { @institutions.retain((id, _) => id != former_lead) }
}

pub fn Proposal.withdraw(edit self, withdrawal: Withdrawal) {
  claim has_same_costs(old self, self)
  claim @details == old @details
  claim if succeeds {
    @staff.keys() == remaining(old @staff, withdrawal.leaving_staff)
  }

  claim if fails { identical(self, old self) }
  claim succeeds
    == ((old self).has_partner(withdrawal.partner)
      and (old @institutions).has(withdrawal.successor)
      and withdrawal.successor != withdrawal.partner
      and may_leave(old self, withdrawal.leaving_staff, [], old @lead_investigator))
  claim @lead == old @lead and @lead_investigator == old @lead_investigator
  claim if succeeds {
    every id: Code {
      if id == withdrawal.partner {
        not @institutions.has(id)
      } else {
        @institutions.get(id) == (old @institutions).get(id)
      }
    }
  }

  // The partner's people and lines go to its successor, and no others move.
  claim if succeeds {
    every id, person in old @staff {
      moves = person.institution == withdrawal.partner
      withdrawal.leaving_staff.has(id)
        or @staff.get(id)
          == if moves { Person { ..person, institution: withdrawal.successor } } else { person }
    }
  }

  claim if succeeds {
    every id, line in old @lines {
      moves = line.holder == :institution(withdrawal.partner)
      @lines.get(id)
        == if moves { Line { ..line, holder: :institution(withdrawal.successor) } } else { line }
    }
  }

  Withdrawal { partner, successor, leaving_staff } = withdrawal
  if not @has_partner(partner) { fail Refusal.not_a_partner }
  if not @institutions.has(successor) { fail Refusal.unknown_institution }
  if successor == partner { fail Refusal.own_successor }

  @check_leavers(leaving_staff, [], @lead_investigator)
  remove_staff(edit @staff, leaving_staff)
  prove every _, person in @staff { @institutions.has(person.institution) }
  prove every _, line in @lines { line.holder.is_among(@institutions, @staff) }

  move_staff(edit @staff, successor, (_, person) => person.institution == partner)
  move_lines(edit @lines, successor, (_, line) => line.holder == :institution(partner))
  @institutions.retain((id, _) => id != partner)
}

// This is a change's last check. `investigator` is whoever leads the research after the change.
fn Proposal.check_leavers(self, leaving: [Code], moving: [Code], investigator: Code) {
  claim succeeds == may_leave(self, leaving, moving, investigator)

  if leaving.is_empty() { return }  // This saves a search of every line.
  if leaving.any(id => not @staff.has(id)) { fail Refusal.unknown_leaver }

  leavers = Set.of(leaving)
  if moving.any(id => leavers.has(id)) { fail Refusal.moving_and_leaving }
  if leavers.has(investigator) { fail Refusal.investigator_leaving }
  if @lines.any((_, line) => line.holder is :person(id) and leavers.has(id)) {
    fail Refusal.leaver_has_lines
  }
}

fn Proposal.has_partner(self, id: Code) -> Bool {
  claim result == @partners().has(id)

  @institutions.has(id) and id != @lead
}

fn remove_staff(edit staff: Map<Code, Person>, leaving: [Code]) {
  claim staff.keys() == remaining(old staff, leaving)
  claim every id, person in staff { (old staff).get(id) == person }
  claim staff.size <= (old staff).size
  claim every id: Code {
    staff.get(id) == if leaving.has(id) { none } else { (old staff).get(id) }
  }

  leavers = Set.of(leaving)
  staff.retain((id, _) => not leavers.has(id))
  prove staff.keys() == (old staff).keys().filter(id => not leavers.has(id))
  prove every id in (old staff).keys() { leavers.has(id) == leaving.has(id) }
}

fn move_staff(edit staff: Map<Code, Person>, to: Code, moves: fn(Code, Person) -> Bool) {
  claim staff.keys() == (old staff).keys()
  claim every id: Code { staff.has(id) == (old staff).has(id) }
  claim every id, person in old staff {
    staff.get(id) == if moves(id, person) { Person { ..person, institution: to } } else { person }
  }

  for id, edit person in staff {
    if moves(id, person) { person.institution = to }
  }
}

fn move_lines(edit lines: Map<Code, Line>, to: Code, moves: fn(Code, Line) -> Bool) {
  claim every id, line in old lines {
    lines.get(id) == if moves(id, line) { Line { ..line, holder: :institution(to) } } else { line }
  }

  claim every id, line in lines {
    line.holder == :institution(to) or ((old lines).get(id) == line and not moves(id, line))
  }

  claim lines.keys() == (old lines).keys()
  claim lines.values().sum(line => line.amount_cents)
    == (old lines).values().sum(line => line.amount_cents)

  for id, edit line in lines {
    if moves(id, line) { line.holder = :institution(to) }
  }
}

// No line is added or lost, nothing about one differs but its holder, and the sum is the same.
pub spec fn has_same_costs(before: Proposal, after: Proposal) -> Bool {
  after.lines.keys() == before.lines.keys()
    and every id, line in after.lines {
      before.lines.get(id) is some(was) and line == Line { ..was, holder: line.holder }
    }
    and after.lines.values().sum(line => line.amount_cents)
      == before.lines.values().sum(line => line.amount_cents)
}

spec fn leaves(before: Proposal, change: LeadChange, institution: Code) -> Bool {
  change.former_lead_leaves and institution == before.lead
}

spec fn may_leave(before: Proposal, leaving: [Code], moving: [Code], investigator: Code) -> Bool {
  every id in leaving {
    before.staff.has(id)
      and not moving.has(id)
      and id != investigator
      and every _, line in before.lines { line.holder != :person(id) }
  }
}

spec fn remaining(staff: Map<Code, Person>, leaving: [Code]) -> List<Code> {
  staff.keys().filter(id => not leaving.has(id))
}
