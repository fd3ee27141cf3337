import ./samples { line, reef_study }

test "a proposal can't be made from parts that don't fit together" {
  Proposal { details, institutions, staff, lines, .. } = reef_study()
  expect Proposal(details, "east", "ada", institutions, staff, lines) fails :unknown_institution
  expect Proposal(details, "north", "zed", institutions, staff, lines) fails :unknown_person
  expect Proposal(
    details,
    "north",
    "cy",
    institutions,
    staff,
    lines,
  ) fails :investigator_not_at_lead

  no_west = institutions.filter((id, _) => id != "west")
  expect Proposal(details, "north", "ada", no_west, staff, lines) fails :unknown_institution
  no_ben = staff.filter((id, _) => id != "ben")
  expect Proposal(details, "north", "ada", institutions, no_ben, lines) fails :unknown_person
}

test "the lead investigator stays at the lead" {
  var study = reef_study()
  at_west = Person { name: "Ada", institution: "west" }
  expect study.put_person("ada", at_west) fails :investigator_not_at_lead
  expect study.remove_person("ada") fails :investigator_not_at_lead
  expect study.appoint_investigator("cy") fails :investigator_not_at_lead
  expect study.appoint_investigator("zed") fails :unknown_person
  expect study == reef_study()

  study.appoint_investigator("ben")
  study.put_person("ada", at_west)
  expect study.spender(study.lines["ada-pay"]) == "west"
}

test "no person or line is left without a home" {
  var study = reef_study()
  expect study.put_person("zed", Person {
    name: "Zed",
    institution: "east",
  }) fails :unknown_institution

  expect study.put_line("new", line(:other, 1, :person("zed"))) fails :unknown_person
  expect study.put_line("new", line(:other, 1, :institution("ada"))) fails :unknown_institution
  expect study.remove_person("ben") fails :person_has_lines

  study.remove_line("ben-pay")
  study.remove_person("ben")
  expect not study.staff.has("ben")
}

test "a full proposal takes nothing new, but what it has can be replaced" {
  var study = reef_study()
  (institution, person) = (study.institutions["west"], study.staff["cy"])
  cost = study.lines["boat"]
  for n in study.institutions.size..100 { study.put_institution("i{n}", institution) }
  for n in study.staff.size..500 { study.put_person("p{n}", person) }
  for n in study.lines.size..5_000 { study.put_line("l{n}", cost) }

  expect study.put_institution("new", institution) fails :too_many_institutions
  expect study.put_person("new", person) fails :too_many_staff
  expect study.put_line("new", cost) fails :too_many_lines
  study.put_institution("south", institution)
  study.put_person("di", person)
  study.put_line("sonar", cost)
}
