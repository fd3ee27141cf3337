// Fitting a revision to a ceiling.
import server/scenarios
import ./helpers {
  fitted, listed, previewed, refusal_and_field, refused_revision, step_for, supplies, to_north,
  to_west, with_signed_study,
}

with scenarios

const just_boat: Str = `[{"line":"boat"}]`

test "a fit cuts each line to its floor in turn, and the last by no more than it has to" {
  with_signed_study((office, path) => {
    trim = `[{"line":"boat","floor_cents":200000},{"line":"sonar"},{"line":"ben-pay"}]`
    report = previewed(office, "{path}/revision", fitted([to_west], 359_500_00, trim))
    expect report.json_at("changed_amounts")
      == `[{"id":"boat","from_cents":500000,"to_cents":200000},`
        + `{"id":"sonar","from_cents":3000000,"to_cents":646000}]`
    expect report.int_at("budget.total_cents") == 359_500_00
    expect listed(report, "budget.subcontracts", "partner.institution") == "north south"
    expect listed(report, "budget.subcontracts", "amount_cents") == "6646000 1440000"
    expect report.text_at("letters.sign_again.2.letter.signer") == "south"
    expect report.json_at("letters.sign_again.2.changed") == `["recipient","amount"]`
    expect listed(report, "letters.valid", "signer") == "ben cy di"
    expect office.get(path).json_at("budget") == report.json_at("budget")
  })
}

test "a ceiling that can't be reached refuses the revision, and gives the lowest total" {
  with_signed_study((office, path) => {
    for (trim, lowest) in [(just_boat, "37920000"), ("[]", "38880000")] {
      reply = refused_revision(office, path, fitted([to_west], 359_500_00, trim))
      expect refusal_and_field(reply) == "409 over_ceiling fit"
      expect reply.text_at("error").contains(" {lowest} ")
    }
  })
}

test "a total that's at the ceiling is left alone, and one that's a cent over loses a cent" {
  with_signed_study((office, path) => {
    before = office.get(path).body
    for ceiling in [359_500_00, Int.max_value()] {
      expect previewed(office, "{path}/revision", fitted([], ceiling, just_boat)).status() == 200
      expect office.get(path).body == before
    }

    report = previewed(office, "{path}/revision", fitted([], 359_499_99, just_boat))
    expect report.json_at("changed_amounts")
      == `[{"id":"boat","from_cents":500000,"to_cents":499999}]`
    expect report.int_at("budget.total_cents") == 359_499_99
    expect listed(report, "letters.sign_again", "letter.signer") == "north south"
  })
}

test "a line that's below its floor isn't raised, and one that's cut to 0 stays" {
  with_signed_study((office, path) => {
    trim = `[{"line":"boat","floor_cents":500001},{"line":"sonar"},{"line":"ben-pay"}]`
    report = previewed(office, "{path}/revision", fitted([], 329_500_00, trim))
    expect report.json_at("changed_amounts") == `[{"id":"sonar","from_cents":3000000,"to_cents":0}]`
    expect office.get(path).int_at("lines.sonar.amount_cents") == 0
  })
}

test "a fit can trim a line that a step adds, but not one that a step removes" {
  with_signed_study((office, path) => {
    no_boat = fitted([step_for("remove_line", "boat")], Int.max_value(), just_boat)
    expect refusal_and_field(refused_revision(office, path, no_boat)) == "409 unknown_line fit"

    // North adds 50%, so 100 cents is the most that 151 will pay for.
    nets = fitted([step_for("put_line", "nets", supplies(999))], 359_501_51, `[{"line":"nets"}]`)
    expect previewed(office, "{path}/revision", nets).json_at("changed_amounts")
      == `[{"id":"nets","from_cents":null,"to_cents":100}]`
  })
}

test "a malformed fit gets 400, even after a step that would be refused" {
  with_signed_study((office, path) => {
    for body in [
      fitted([to_north], -1, "[]"),
      fitted([to_north], 0, `[{"line":"boat"},{"line":"sonar"},{"line":"boat","floor_cents":1}]`),
      fitted([to_north], 0, `[{"line":"boat","floor_cents":-1}]`),
      fitted([to_north], 0, `[{"line":"boat","floor_cents":100000000001}]`),
      fitted([to_north], 0, `[{"line":"boat","floor":1}]`),
      fitted([to_north], 0, `["boat"]`),
      `{"steps":[],"fit":{"ceiling_cents":0.5}}`,
      `{"steps":[],"fit":{"trim":[]}}`,
      `{"fit":{"ceiling_cents":35950000}}`,
    ] {
      expect refused_revision(office, path, body).status() == 400
    }

    for body in [`{"steps":[],"fit":{"ceiling_cents":35950000}}`, `{"steps":[],"fit":null}`] {
      expect previewed(office, "{path}/revision", body).status() == 200
    }
  })
}
