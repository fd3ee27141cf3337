import ./samples { line, reef_study }

test "a proposal can't be made from parts that don't fit together" {
  Proposal { details, institutions, staff, lines, .. } = reef_study()
  expect Proposal(details, "east", "ada", institutions, staff, lines) fails :unknown_institution
  expect Proposal(details, "north", "zed", institutions, staff, lines) fails :unknown_person
  expect Proposal(
    details,
    "north",
    "cy",
    institutions,
    staff,
    lines,
  ) fails :investigator_not_at_lead

  no_west = institutions.filter((id, _) => id != "west")
  expect Proposal(details, "north", "ada", no_west, staff, lines) fails :unknown_institution
  no_ben = staff.filter((id, _) => id != "ben")
  expect Proposal(details, "north", "ada", institutions, no_ben, lines) fails :unknown_person
}

test "the lead investigator stays at the lead" {
  var study = reef_study()
  at_west = Person { name: "Ada", institution: "west" }
  expect study.put_person("ada", at_west) fails :investigator_not_at_lead
  expect study.remove_person("ada") fails :investigator_not_at_lead
  expect study.appoint_investigator("cy") fails :investigator_not_at_lead
  expect study.appoint_investigator("zed") fails :unknown_person
  expect study == reef_study()

  study.appoint_investigator("ben")
  study.put_person("ada", at_west)
  expect study.spender(study.lines["ada-pay"]) == "west"
}

test "no person or line is left without a home" {
  var study = reef_study()
  expect study.put_person("zed", Person {
    name: "Zed",
    institution: "east",
  }) fails :unknown_institution

  expect study.put_line("new", line(:other, 1, :person("zed"))) fails :unknown_person
  expect study.put_line("new", line(:other, 1, :institution("ada"))) fails :unknown_institution
  expect study.remove_person("ben") fails :person_has_lines

  study.remove_line("ben-pay")
  study.remove_person("ben")
  expect not study.staff.has("ben")
}

test "a full proposal takes nothing new, but what it has can be replaced" {
  var study = reef_study()
  (institution, person) = (study.institutions["west"], study.staff["cy"])
  cost = study.lines["boat"]
  for n in study.institutions.size..100 { study.put_institution("i{n}", institution) }
  for n in study.staff.size..500 { study.put_person("p{n}", person) }
  for n in study.lines.size..5_000 { study.put_line("l{n}", cost) }

  expect study.put_institution("new", institution) fails :too_many_institutions
  expect study.put_person("new", person) fails :too_many_staff
  expect study.put_line("new", cost) fails :too_many_lines
  study.put_institution("south", institution)
  study.put_person("di", person)
  study.put_line("sonar", cost)
}

// ## Rearranging

fn Proposal.staff_at(self, institution: Str) -> Text {
  @staff.filter((_, person) => person.institution == institution).keys().join(" ")
}

fn Proposal.lines_at(self, institution: Str) -> Text {
  @lines.filter((_, line) => @spender(line) == institution).keys().join(" ")
}

test "a lead investigator who moves takes their own lines, and the old lead becomes a partner" {
  var study = reef_study()
  study.change_lead(LeadChange { new_lead: "west", lead_investigator: "ada" })
  expect study.lead == "west" and study.partners() == ["north", "south"]
  expect study.staff_at("west") == "ada cy" and study.lines_at("west") == "ada-pay cy-pay"
  expect study.staff_at("north") == "ben" and study.lines_at("north") == "ben-pay sonar"
}

test "other staff and equipment can move too" {
  var study = reef_study()
  study.change_lead(LeadChange {
    new_lead: "west",
    lead_investigator: "ada",
    moving_staff: ["di", "di"],
    moving_lines: ["sonar"],
  })

  expect study.staff_at("west") == "ada cy di"
  expect study.lines_at("west") == "ada-pay cy-pay di-pay sonar"
}

test "when the partner's own investigator takes over, nothing moves" {
  var study = reef_study()
  study.change_lead(LeadChange { new_lead: "west", lead_investigator: "cy" })
  expect study.staff == reef_study().staff and study.lines == reef_study().lines
}

test "a lead that leaves hands everything to the new one" {
  var study = reef_study()
  study.change_lead(LeadChange {
    new_lead: "west",
    lead_investigator: "cy",
    former_lead_leaves: true,
  })

  expect study.partners() == ["south"] and study.staff_at("west") == "ada ben cy"
  expect study.lines_at("west") == "ada-pay ben-pay cy-pay sonar"
}

test "a partner that drops out hands everything to its successor" {
  var study = reef_study()
  study.withdraw(Withdrawal { partner: "south", successor: "west" })
  expect study.partners() == ["west"] and study.staff_at("west") == "cy di"
  expect study.lines_at("west") == "boat cy-pay di-pay"
}

test "a rearrangement that's refused says why" {
  var study = reef_study()
  fair = LeadChange { new_lead: "west", lead_investigator: "ada" }
  expect study.change_lead(LeadChange { ..fair, new_lead: "north" }) fails :not_a_partner
  expect study.change_lead(LeadChange { ..fair, new_lead: "east" }) fails :not_a_partner
  expect study.change_lead(LeadChange { ..fair, lead_investigator: "zed" }) fails :unknown_person
  expect study.change_lead(LeadChange { ..fair, moving_staff: ["zed"] }) fails :unknown_person
  expect study.change_lead(LeadChange { ..fair, moving_lines: ["yacht"] }) fails :unknown_line
  expect study.change_lead(LeadChange {
    ..fair,
    moving_lines: ["ben-pay"],
  }) fails :line_follows_person

  expect study.withdraw(Withdrawal { partner: "north", successor: "west" }) fails :not_a_partner
  expect study.withdraw(Withdrawal { partner: "west", successor: "west" }) fails :own_successor
  expect study.withdraw(Withdrawal {
    partner: "west",
    successor: "east",
  }) fails :unknown_institution
}
