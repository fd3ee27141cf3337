// These tests run the real server beside an empty database, on a simulated network and clock.
import error
import server/db
import server/scenarios { kill, start }
import server/test_db
import ./scenes/helpers {
  ada_moves_west, add_office, add_study, fitted, listed, previewed, reef_study, refusal,
  refusal_and_field, refused_revision, revision, sign_all, south_drops_out, step, step_for,
  supplies, to_north, to_west, with_server, with_signed_study, with_study,
}

with scenarios

// ## Proposals

test "a proposal outlasts a restart just as it was entered, until it's deleted" {
  with_server(() => {
    office = add_office("north")
    created = office.post("/proposals", reef_study)
    expect created.status() == 201 and created.int_at("budget.total_cents") == 359_500_00
    path = "/proposals/{created.int_at("id")}"

    kill()
    start([])
    expect office.get(path).body == created.body
    expect office.get("/proposals").text_at("items.0.title") == "Reef study"

    expect office.delete(path).status() == 204
    expect office.get(path).status() == 404 and office.delete(path).status() == 404
    expect test_db.rows("select id from person").is_empty()
  })
}

test "a proposal that breaks a rule isn't saved" {
  with_server(() => {
    office = add_office("north")
    for (right, wrong, code) in [
      (`"lead": "north"`, `"lead": "east"`, "unknown_institution"),
      (`"lead": "north"`, `"lead": "west"`, "investigator_not_at_lead"),
      (`"person": "di"`, `"person": "zed"`, "unknown_person"),
      ("2099-", "2026-", "past_deadline"),
    ] {
      expect refusal(office.post("/proposals", reef_study.replace(right, wrong))) == "409 {code}"
    }

    for (right, wrong) in [
      (`"lead": "north"`, `"lead": "north", "lead": "west"`),
      (`"boat":`, `"sonar":`),  // Keeping either line of the two would lose a cost.
      (`"boat":`, `"Boat":`),
      ("3000000", "-1"),
      ("3000000", "0.5"),
      ("3000000", "100000000001"),
      (`"rate_percent": 20`, `"rate_percent": -1`),
      (`"rate_percent": 20`, `"rate_percent": 20.001`),
      (`"rate_percent": 20`, `"rate_percent": 300.01`),
      ("Sonar", `So\u0000nar`),
    ] {
      expect office.post("/proposals", reef_study.replace(right, wrong)).status() == 400
    }

    expect office.get("/proposals").int_at("items.size") == 0
  })
}

// ## Letters

test "a letter is recorded only with the terms that the proposal needs" {
  with_server(() => {
    office = add_office("north")
    (path, other_path) = (add_study(office), add_study(office))
    letter = office.get(path).json_at("letters.unsigned.1")
    for (right, wrong) in [("1800000", "1800001"), ("partner", "lead"), (`"north"`, `"west"`)] {
      expect refusal(office.post("{path}/letters", letter.replace(right, wrong)))
        == "409 outdated_letter"
    }

    for _ in 0..2 { expect office.post("{path}/letters", letter).status() == 204 }
    expect listed(office.get(path), "letters.valid", "signer") == "south"

    sign_all(office, path)
    expect listed(office.get(path), "letters.valid", "signer") == "north south west ada ben cy di"
    expect office.get(path).int_at("letters.unsigned.size") == 0
    expect office.get(other_path).int_at("letters.valid.size") == 0
  })
}

test "a person and an institution with one id each keep their own letter, valid or void" {
  with_server(() => {
    office = add_office("north")
    path = add_study(office, reef_study.replace(`"di"`, `"south"`))
    sign_all(office, path)
    expect listed(office.get(path), "letters.valid", "signer")
      == "north south west ada ben cy south"

    _ = office.delete("{path}/lines/boat")
    shown = office.get(path)
    expect listed(shown, "letters.sign_again", "replaces.signer_name")
      == "North University South College"
    expect listed(shown, "letters.valid", "signer_name") == "West Institute Ada Ben Cy Di"

    _ = office.delete("{path}/lines/di-pay")
    expect listed(office.get(path), "letters.sign_again", "replaces.signer_name")
      == "North University South College Di"
  })
}

// ## Rearranging

test "when the lead investigator moves, the office learns the new total and who signs again" {
  with_signed_study((office, path) => {
    before = office.get(path)

    // North adds 50% to Ben's 40,000, and South still adds 3,000. West adds 60% to its 150,000,
    // 50,000 of North's subcontract and all 18,000 of South's.
    report = office.post("{path}/lead-change", ada_moves_west)
    expect report.int_at("previous_total_cents") == 359_500_00
    expect report.int_at("budget.total_cents") == 235_000_00 + 20_000_00 + 3_000_00 + 130_800_00
    expect listed(report, "budget.subcontracts", "payer") == "west west"
    expect listed(report, "budget.subcontracts", "partner.institution") == "north south"
    expect listed(report, "budget.subcontracts", "amount_cents") == "9000000 1800000"
    expect report.json_at("moved_staff") == `[{"id":"ada","from":"north","to":"west"}]`
    expect report.json_at("moved_lines") == `[{"id":"ada-pay","from":"north","to":"west"}]`
    expect listed(report, "letters.valid", "signer") == "ben cy di"
    expect listed(report, "letters.sign_again", "letter.signer") == "west north south ada"
    expect report.json_at("letters.sign_again.2.changed") == `["recipient"]`

    after = office.get(path)
    expect after.text_at("lead") == "west" and after.json_at("lines") == before.json_at("lines")
    for field in ["budget", "letters"] { expect after.json_at(field) == report.json_at(field) }

    for at in 0..4 {
      renewal = "letters.sign_again.{at}"
      expect office.post("{path}/letters", report.json_at("{renewal}.replaces")).status() == 409
      expect office.post("{path}/letters", report.json_at("{renewal}.letter")).status() == 204
    }

    expect office.get(path).int_at("letters.valid.size") == 7
  })
}

test "changing the lead back restores the total, but not the letters" {
  with_signed_study((office, path) => {
    _ = office.post("{path}/lead-change", ada_moves_west)
    report = office.post("{path}/lead-change", ada_moves_west.replace("west", "north"))
    expect report.int_at("budget.total_cents") == 359_500_00
    expect listed(report, "letters.sign_again", "letter.signer") == "north south west ada"
  })
}

test "institutions that leave are released from their letters, and their costs stay" {
  with_signed_study((office, path) => {
    // South's 15,000 now bears West's 60% in place of 20%, and none of North's 50%.
    report = office.post("{path}/withdrawal", south_drops_out)
    expect report.int_at("budget.total_cents") == 359_500_00 + 6_000_00 - 9_000_00
    expect listed(report, "moved_lines", "id") == "boat di-pay"
    expect listed(report, "released_letters", "signer") == "south"
    expect listed(report, "letters.sign_again", "letter.signer") == "north west di"

    north_leaves = `{"new_lead":"west","lead_investigator":"cy","former_lead_leaves":true}`
    expect listed(office.post("{path}/lead-change", north_leaves), "moved_staff", "id") == "ada ben"
    alone = office.get(path)
    expect alone.int_at("budget.subcontracts.size") == 0
    expect alone.int_at("budget.total_cents") == 235_000_00 + 141_000_00
    expect test_db.rows("select id from letter where signer in ('north', 'south')").is_empty()
  })
}

test "a signer who leaves isn't released from a letter that they never signed" {
  with_study((office, path) => {
    expect office.post("{path}/withdrawal", south_drops_out).json_at("released_letters") == "[]"
  })
}

test "someone whose letter is void is released from what they signed when they leave, and only then" {
  with_signed_study((office, path) => {
    unpaid = office.delete("{path}/lines/di-pay")
    expect unpaid.int_at("budget.total_cents") == 341_500_00
    expect unpaid.json_at("released_letters") == "[]"

    expect office.delete("{path}/staff/di").json_at("released_letters")
      == `[{"signer":"di","signer_name":"Di","role":"staff","recipient":"south",`
        + `"recipient_name":"South College","amount_cents":1000000}]`
    expect office.delete("{path}/lines/boat").json_at("released_letters") == "[]"
  })
}

test "a partner that withdraws after a lead change is released from its latest letter" {
  with_signed_study((office, path) => {
    (signs_again, recipient) = each((false, "north"), (true, "west"))
    moved = office.post("{path}/lead-change", ada_moves_west)
    if signs_again {
      _ = office.post("{path}/letters", moved.json_at("letters.sign_again.2.letter"))
    }

    report = previewed(office, "{path}/withdrawal", south_drops_out)
    expect report.int_at("budget.total_cents") == 384_000_00
    expect listed(report, "released_letters", "signer") == "south"
    expect listed(report, "released_letters", "recipient") == recipient
    expect listed(report, "released_letters", "amount_cents") == "1800000"
  })
}

test "nobody is released who's put back within a revision, or who joined and signed nothing" {
  with_signed_study((office, path) => {
    _ = office.delete("{path}/lines/di-pay")
    report = previewed(office, "{path}/revision", revision([
      step_for("remove_person", "di"),
      step_for("put_person", "di", `{"name":"Di","institution":"south"}`),
    ]))

    expect report.json_at("released_letters") == "[]"
    expect listed(report, "letters.sign_again", "letter.signer") == "north south di"

    _ = office.put("{path}/staff/eve", `{"name":"Eve","institution":"south"}`)
    expect office.delete("{path}/staff/eve").json_at("released_letters") == "[]"
  })
}

test "a preview reports just what the change would, and saves nothing" {
  with_signed_study((office, path) => {
    for (route, body) in [("lead-change", ada_moves_west), ("withdrawal", south_drops_out)] {
      before = office.get(path).body
      preview = office.post("{path}/{route}/preview", body)
      expect preview.status() == 200 and office.get(path).body == before
      expect office.post("{path}/{route}", body).body == preview.body

      expect refusal(office.post("{path}/{route}/preview", body)) == "409 not_a_partner"
      expect refusal(office.post("{path}/{route}", body)) == "409 not_a_partner"
    }
  })
}

// ## Editing

test "a lead investigator can move to an institution that's new to the proposal" {
  with_study((office, path) => {
    east = `{"name":"East","overhead":{"rate_percent":10.25,"subcontract_cap_cents":0}}`
    expect office.put("{path}/institutions/east", east).status() == 200

    report = office.post("{path}/lead-change", ada_moves_west.replace("west", "east"))
    expect report.int_at("budget.lead.overhead_cents") == 10_250_00
    expect listed(report, "budget.subcontracts", "partner.institution") == "north south west"
  })
}

test "every kind of edit voids just the letters whose terms it changes" {
  with_server(() => {
    office = add_office("north")
    for (method, route, body, signers) in [
      ("PATCH", "", `{"title":"Lagoon study"}`, ""),
      ("PATCH", "", `{"sponsor":"Coast Fund"}`, "north"),
      ("PUT", "/lead-investigator", `{"person":"ben"}`, "ada ben"),
      (
        "PUT",
        "/institutions/south",
        `{"name":"South College","overhead":{"rate_percent":21}}`,
        "north south",
      ),
      ("PUT", "/staff/di", `{"name":"Di","institution":"west"}`, "north south west di"),
      ("PUT", "/lines/nets", supplies(1, `{"person":"cy"}`), "north west cy"),
      ("DELETE", "/lines/sonar", "", "north"),
    ] {
      path = add_study(office)
      sign_all(office, path)
      report = office.call(method, "{path}{route}", body)
      expect listed(report, "letters.sign_again", "letter.signer") == signers
      expect office.get(path).json_at("letters") == report.json_at("letters")
    }
  })
}

test "a report lists a line whose amount changed, with null if it's new or gone" {
  with_study((office, path) => {
    for (method, route, body, changes) in [
      ("PUT", "/lines/nets", supplies(0), `[{"id":"nets","from_cents":null,"to_cents":0}]`),
      ("PUT", "/lines/nets", supplies(7), `[{"id":"nets","from_cents":0,"to_cents":7}]`),
      ("PUT", "/lines/nets", supplies(7, `{"person":"cy"}`), "[]"),
      ("DELETE", "/lines/nets", "", `[{"id":"nets","from_cents":7,"to_cents":null}]`),
      ("POST", "/lead-change", ada_moves_west, "[]"),
    ] {
      expect office.call(method, "{path}{route}", body).json_at("changed_amounts") == changes
    }
  })
}

test "a person is removed only once their lines are, and a misspelled id is refused" {
  with_study((office, path) => {
    expect refusal(office.delete("{path}/staff/ben")) == "409 person_has_lines"
    expect refusal(office.delete("{path}/lines/ben-pya")) == "409 unknown_line"
    expect office.delete("{path}/lines/ben-pay").int_at("budget.direct_cents") == 195_000_00
    expect office.delete("{path}/staff/ben").status() == 200
    expect refusal(office.delete("{path}/staff/ben")) == "409 unknown_person"
  })
}

// ## Revisions

test "moving money between two of a partner's lines in one revision costs no letter" {
  with_signed_study((office, path) => {
    at_south = `{"institution":"south"}`
    report = previewed(office, "{path}/revision", revision([
      step_for("put_line", "boat", supplies(4_000_00, at_south).replace("supplies", "travel")),
      step_for("put_line", "fuel", supplies(1_000_00, at_south)),
    ]))

    expect report.int_at("budget.total_cents") == 359_500_00
    expect report.int_at("letters.valid.size") == 7
    expect report.json_at("changed_amounts")
      == `[{"id":"boat","from_cents":500000,"to_cents":400000},`
        + `{"id":"fuel","from_cents":null,"to_cents":100000}]`
    expect office.get(path).int_at("letters.valid.size") == 7
  })
}

test "a revision can be previewed that adds an institution and promotes it" {
  with_signed_study((office, path) => {
    east = `{"name":"East University","overhead":{"rate_percent":55,`
      + `"excluded_categories":["equipment"],"subcontract_cap_cents":2500000}}`
    body = revision([step_for("put_institution", "east", east), to_west.replace("west", "east")])
    before = office.get(path)

    preview = office.post("{path}/revision/preview", body)
    expect preview.int_at("budget.total_cents") == 380_400_00
    expect preview.json_at("changed_amounts") == "[]"
    expect listed(preview, "letters.unsigned", "signer") == "east"
    expect listed(preview, "letters.sign_again", "letter.signer") == "north south west ada"
    expect listed(preview, "letters.valid", "signer") == "ben cy di"
    expect office.get(path).body == before.body

    expect office.post("{path}/revision", body).body == preview.body
    expect office.get(path).text_at("lead") == "east"
    expect office.get(path).json_at("letters") == preview.json_at("letters")
  })
}

test "a lead change that's undone within a revision costs no letter, and restores none" {
  with_signed_study((office, path) => {
    there_and_back = revision([to_west, to_north])
    report = previewed(office, "{path}/revision", there_and_back)
    expect report.json_at("moved_staff") == "[]" and report.json_at("moved_lines") == "[]"
    expect report.int_at("letters.valid.size") == 7

    _ = office.post("{path}/lead-change", ada_moves_west)
    _ = office.post("{path}/lead-change", ada_moves_west.replace("west", "north"))
    again = previewed(office, "{path}/revision", there_and_back)
    expect listed(again, "letters.sign_again", "letter.signer") == "north south west ada"
  })
}

test "a signer who is removed and put back within a revision keeps their letter, valid or void" {
  with_signed_study((office, path) => {
    shown = office.get(path)
    out_and_in = revision([
      step_for("remove_line", "di-pay"),
      step_for("remove_person", "di"),
      step("withdrawal", south_drops_out),
      step_for("put_institution", "south", shown.json_at("institutions.south")),
      step_for("put_person", "di", shown.json_at("staff.di")),
      step_for("put_line", "di-pay", shown.json_at("lines.di-pay")),
      step_for("put_line", "boat", shown.json_at("lines.boat")),
    ])

    report = previewed(office, "{path}/revision", out_and_in)
    for list in ["moved_staff", "moved_lines", "changed_amounts", "released_letters"] {
      expect report.json_at(list) == "[]"
    }

    expect office.get(path).body == shown.body

    _ = office.put("{path}/lines/di-pay", supplies(1, `{"person":"di"}`))
    _ = office.post("{path}/revision", out_and_in)
    expect listed(office.get(path), "letters.sign_again", "letter.signer") == "north south di"
  })
}

test "a revision can cut a partner's work before it withdraws" {
  with_signed_study((office, path) => {
    report = previewed(office, "{path}/revision", revision([
      step_for("remove_line", "di-pay"),
      step_for("remove_person", "di"),
      step("withdrawal", south_drops_out),
    ]))

    expect report.int_at("budget.total_cents") == 340_500_00
    expect report.json_at("moved_lines") == `[{"id":"boat","from":"south","to":"west"}]`
    expect report.json_at("changed_amounts")
      == `[{"id":"di-pay","from_cents":1000000,"to_cents":null}]`
    expect listed(report, "released_letters", "signer") == "south di"
    expect listed(report, "letters.sign_again", "letter.signer") == "north west"
  })
}

test "a removal doesn't shuffle a revision's moves" {
  with_signed_study((office, path) => {
    north_leaves = to_west.replace("}}", `,"moving_staff":["di"],"former_lead_leaves":true}}`)
    report = previewed(office, "{path}/revision", revision([
      step_for("remove_line", "ada-pay"),
      step("lead_investigator", `{"person":"ben"}`),
      step_for("remove_person", "ada"),
      north_leaves.replace(`"ada"`, `"cy"`),
    ]))

    expect listed(report, "moved_staff", "id") == "ben di"
    expect listed(report, "moved_lines", "id") == "ben-pay di-pay sonar"
  })
}

test "the first step that's refused is named, and nothing of its revision is saved" {
  with_signed_study((office, path) => {
    body = revision([step_for("remove_line", "boat"), step_for("remove_person", "di"), to_north])
    expect refusal_and_field(refused_revision(office, path, body))
      == "409 person_has_lines steps[1]"
  })
}

test "a revision with a malformed step gets 400, even after a step that would be refused" {
  with_signed_study((office, path) => {
    for wrong in [
      "\{}",
      `{"remove_line":{"id":"boat"},"remove_person":{"id":"di"}}`,
      `{"remove_line":{"id":"boat"},"remove_line":{"id":"sonar"}}`,
      `{"remove_line":{"id":"boat"},"details":null}`,
      `"details"`,
      "null",
      step("sign", "\{}"),
      step("details", "null"),
      step("details", "[]"),
      step("remove_line", `[{"id":"boat"}]`),
      step("remove_line", "\{}"),
      step_for("remove_line", "Boat"),
      step_for("remove_line", "boat", supplies(1)),
      step("put_line", supplies(1)),
      step_for("put_line", "nets", supplies(-1)),
      step_for("put_line", "nets", supplies(1).replace("Nets", `Ne\u0000ts`)),
      step_for("put_line", "nets", supplies(1).replace(`"holder"`, `"id":"boat","holder"`)),
      step_for("put_line", "nets", supplies(1).replace(`"holder"`, `"note":"","holder"`)),
      step_for("put_person", "ed", `{"body":{"name":"Ed","institution":"north"}}`),
      step_for("put_institution", "east", `{"name":"East","overhead":{"rate_percent":1,"a":1}}`),
      step_for("lead_change", "west", ada_moves_west),
    ] {
      expect refused_revision(office, path, revision([to_north, wrong])).status() == 400
    }

    for body in ["\{}", `{"steps":null}`, `{"steps":[],"step":[]}`] {
      expect refused_revision(office, path, body).status() == 400
    }
  })
}

test "a revision has 0 to 1,000 steps" {
  with_signed_study((office, path) => {
    for (count, status) in [(0, 200), (1_000, 200), (1_001, 400)] {
      body = revision(List.filled_by(count, _ => step("details", "\{}")))
      expect previewed(office, "{path}/revision", body).status() == status
    }
  })
}

test "a details step takes and refuses just what a PATCH does" {
  with_server(() => {
    office = add_office("north")
    for (body, status) in [
      ("\{}", 200),
      (`{"title":"Lagoon study"}`, 200),
      (`{"sponsor":"Coast Fund","deadline":"2030-01-01T00:00:00.1234567+02:00"}`, 200),
      (`{"deadline":"9999-12-31T23:59:59-12:00"}`, 200),
      (`{"title":"Not a NUL: \\u0000"}`, 200),
      (`{"title":"A NUL: \u0000"}`, 400),
      (`{"deadline":"2020-01-01T00:00:00Z"}`, 409),
      (`{"deadline":"soon"}`, 400),
      (`{"title":null}`, 400),
      (`{"title":" "}`, 400),
      (`{"lead":"west"}`, 400),
    ] {
      (patched, revised) = (add_study(office), add_study(office))
      expect office.patch(patched, body).status() == status
      expect previewed(office, "{revised}/revision", revision([step("details", body)])).status()
        == status

      // All but the id, which comes first.
      expect office.get(revised).body.cut(',').1 == office.get(patched).body.cut(',').1
    }
  })
}

// ## Fitting to a ceiling

const just_boat: Str = `[{"line":"boat"}]`

test "a fit cuts each line to its floor in turn, and the last by no more than it has to" {
  with_signed_study((office, path) => {
    trim = `[{"line":"boat","floor_cents":200000},{"line":"sonar"},{"line":"ben-pay"}]`
    report = previewed(office, "{path}/revision", fitted([to_west], 359_500_00, trim))
    expect report.json_at("changed_amounts")
      == `[{"id":"boat","from_cents":500000,"to_cents":200000},`
        + `{"id":"sonar","from_cents":3000000,"to_cents":646000}]`
    expect report.int_at("budget.total_cents") == 359_500_00
    expect listed(report, "budget.subcontracts", "partner.institution") == "north south"
    expect listed(report, "budget.subcontracts", "amount_cents") == "6646000 1440000"
    expect report.text_at("letters.sign_again.2.letter.signer") == "south"
    expect report.json_at("letters.sign_again.2.changed") == `["recipient","amount"]`
    expect listed(report, "letters.valid", "signer") == "ben cy di"
    expect office.get(path).json_at("budget") == report.json_at("budget")
  })
}

test "a ceiling that can't be reached refuses the revision, and gives the lowest total" {
  with_signed_study((office, path) => {
    for (trim, lowest) in [(just_boat, "37920000"), ("[]", "38880000")] {
      reply = refused_revision(office, path, fitted([to_west], 359_500_00, trim))
      expect refusal_and_field(reply) == "409 over_ceiling fit"
      expect reply.text_at("error").contains(" {lowest} ")
    }
  })
}

test "a total that's at the ceiling is left alone, and one that's a cent over loses a cent" {
  with_signed_study((office, path) => {
    before = office.get(path).body
    for ceiling in [359_500_00, Int.max_value()] {
      expect previewed(office, "{path}/revision", fitted([], ceiling, just_boat)).status() == 200
      expect office.get(path).body == before
    }

    report = previewed(office, "{path}/revision", fitted([], 359_499_99, just_boat))
    expect report.json_at("changed_amounts")
      == `[{"id":"boat","from_cents":500000,"to_cents":499999}]`
    expect report.int_at("budget.total_cents") == 359_499_99
    expect listed(report, "letters.sign_again", "letter.signer") == "north south"
  })
}

test "a line that's below its floor isn't raised, and one that's cut to 0 stays" {
  with_signed_study((office, path) => {
    trim = `[{"line":"boat","floor_cents":500001},{"line":"sonar"},{"line":"ben-pay"}]`
    report = previewed(office, "{path}/revision", fitted([], 329_500_00, trim))
    expect report.json_at("changed_amounts") == `[{"id":"sonar","from_cents":3000000,"to_cents":0}]`
    expect office.get(path).int_at("lines.sonar.amount_cents") == 0
  })
}

test "a fit can trim a line that a step adds, but not one that a step removes" {
  with_signed_study((office, path) => {
    no_boat = fitted([step_for("remove_line", "boat")], Int.max_value(), just_boat)
    expect refusal_and_field(refused_revision(office, path, no_boat)) == "409 unknown_line fit"

    // North adds 50%, so 100 cents is the most that 151 will pay for.
    nets = fitted([step_for("put_line", "nets", supplies(999))], 359_501_51, `[{"line":"nets"}]`)
    expect previewed(office, "{path}/revision", nets).json_at("changed_amounts")
      == `[{"id":"nets","from_cents":null,"to_cents":100}]`
  })
}

test "a malformed fit gets 400, even after a step that would be refused" {
  with_signed_study((office, path) => {
    for body in [
      fitted([to_north], -1, "[]"),
      fitted([to_north], 0, `[{"line":"boat"},{"line":"sonar"},{"line":"boat","floor_cents":1}]`),
      fitted([to_north], 0, `[{"line":"boat","floor_cents":-1}]`),
      fitted([to_north], 0, `[{"line":"boat","floor_cents":100000000001}]`),
      fitted([to_north], 0, `[{"line":"boat","floor":1}]`),
      fitted([to_north], 0, `["boat"]`),
      `{"steps":[],"fit":{"ceiling_cents":0.5}}`,
      `{"steps":[],"fit":{"trim":[]}}`,
      `{"fit":{"ceiling_cents":35950000}}`,
    ] {
      expect refused_revision(office, path, body).status() == 400
    }

    for body in [`{"steps":[],"fit":{"ceiling_cents":35950000}}`, `{"steps":[],"fit":null}`] {
      expect previewed(office, "{path}/revision", body).status() == 200
    }
  })
}

// ## Races, faults and other offices

test "the database itself refuses to lose the lead or strand a cost" {
  with_server(() => {
    _ = add_study(add_office("north"))
    with db.Pool = db.new_pool(), db.Db = test_db.of_scene() {
      expect db.transaction(
        tx => tx.execute("update proposal set lead = 'west'")
      ) fails error.Error { cause: :foreign_key(_), .. }
      expect db.transaction(
        tx => tx.execute("delete from institution where id = 'north'")
      ) fails error.Error { cause: :foreign_key(_), .. }
      expect db.transaction(
        tx => tx.execute("delete from person where id = 'di'")
      ) fails error.Error { cause: :foreign_key(_), .. }
    }
  })
}
