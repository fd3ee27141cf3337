import ./overhead { Rules }
import ./proposal { Institution }
import ./samples { line, reef_study }

test "the sample's budget is as worked out by hand" {
  budget = Budget.of(reef_study())

  // South adds 20% to 15,000, and West adds 60% to 50,000.
  expect budget.subcontracts.map(
    each => "{each.payer} {each.partner.institution} {each.amount_cents}"
  ) == ["north south 1800000", "north west 8000000"]

  // North adds 50% to its salaries, all of South's subcontract and 25,000 of West's.
  expect budget.lead == Share {
    institution: "north",
    direct_cents: 170_000_00,
    overhead_base_cents: 183_000_00,
    overhead_cents: 91_500_00,
  }

  expect (budget.direct_cents, budget.overhead_cents) == (235_000_00, 124_500_00)
  expect budget.total_cents == 359_500_00
}

test "overhead is rounded once for an institution, and not for each line" {
  var study = reef_study()
  for n in 0..4 {
    study.put_line("pin-{n}", line(:supplies, 1, :institution("north")))
  }

  expect Budget.of(study).lead.overhead_cents == 91_500_02
}

test "a partner with no costs has an empty subcontract" {
  var study = reef_study()
  study.put_institution("east", Institution { name: "East", overhead: Rules { rate_percent: 70 } })
  budget = Budget.of(study)
  expect budget.subcontracts.any(
    each => each.partner.institution == "east" and each.amount_cents == 0
  )
  expect budget.total_cents == 359_500_00
}
