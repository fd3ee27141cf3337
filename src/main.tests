// These tests run the real server beside an empty database, on a simulated network and clock.
import error
import server/db
import server/scenarios { kill, start }
import server/test_db
import ./scenes/helpers {
  ada_moves_west, add_office, add_study, listed, previewed, reef_study, refusal, revision, sign_all,
  south_drops_out, step_for, supplies, with_server, with_signed_study, with_study,
}

with scenarios

// ## Proposals

test "a proposal outlasts a restart just as it was entered, until it's deleted" {
  with_server(() => {
    office = add_office("north")
    created = office.post("/proposals", reef_study)
    expect created.status() == 201 and created.int_at("budget.total_cents") == 359_500_00
    path = "/proposals/{created.int_at("id")}"

    kill()
    start([])
    expect office.get(path).body == created.body
    expect office.get("/proposals").text_at("items.0.title") == "Reef study"

    expect office.delete(path).status() == 204
    expect office.get(path).status() == 404 and office.delete(path).status() == 404
    expect test_db.rows("select id from person").is_empty()
  })
}

test "a proposal that breaks a rule isn't saved" {
  with_server(() => {
    office = add_office("north")
    for (right, wrong, code) in [
      (`"lead": "north"`, `"lead": "east"`, "unknown_institution"),
      (`"lead": "north"`, `"lead": "west"`, "investigator_not_at_lead"),
      (`"person": "di"`, `"person": "zed"`, "unknown_person"),
      ("2099-", "2026-", "past_deadline"),
    ] {
      expect refusal(office.post("/proposals", reef_study.replace(right, wrong))) == "409 {code}"
    }

    for (right, wrong) in [
      (`"lead": "north"`, `"lead": "north", "lead": "west"`),
      (`"boat":`, `"sonar":`),  // Keeping either line of the two would lose a cost.
      (`"boat":`, `"Boat":`),
      ("3000000", "-1"),
      ("3000000", "0.5"),
      ("3000000", "100000000001"),
      (`"rate_percent": 20`, `"rate_percent": -1`),
      (`"rate_percent": 20`, `"rate_percent": 20.001`),
      (`"rate_percent": 20`, `"rate_percent": 300.01`),
      ("Sonar", `So\u0000nar`),
    ] {
      expect office.post("/proposals", reef_study.replace(right, wrong)).status() == 400
    }

    expect office.get("/proposals").int_at("items.size") == 0
  })
}

// ## Letters

test "a letter is recorded only with the terms that the proposal needs" {
  with_server(() => {
    office = add_office("north")
    (path, other_path) = (add_study(office), add_study(office))
    letter = office.get(path).json_at("letters.unsigned.1")
    for (right, wrong) in [("1800000", "1800001"), ("partner", "lead"), (`"north"`, `"west"`)] {
      expect refusal(office.post("{path}/letters", letter.replace(right, wrong)))
        == "409 outdated_letter"
    }

    for _ in 0..2 { expect office.post("{path}/letters", letter).status() == 204 }
    expect listed(office.get(path), "letters.valid", "signer") == "south"

    sign_all(office, path)
    expect listed(office.get(path), "letters.valid", "signer") == "north south west ada ben cy di"
    expect office.get(path).int_at("letters.unsigned.size") == 0
    expect office.get(other_path).int_at("letters.valid.size") == 0
  })
}

test "a person and an institution with one id each keep their own letter, valid or void" {
  with_server(() => {
    office = add_office("north")
    path = add_study(office, reef_study.replace(`"di"`, `"south"`))
    sign_all(office, path)
    expect listed(office.get(path), "letters.valid", "signer")
      == "north south west ada ben cy south"

    _ = office.delete("{path}/lines/boat")
    shown = office.get(path)
    expect listed(shown, "letters.sign_again", "replaces.signer_name")
      == "North University South College"
    expect listed(shown, "letters.valid", "signer_name") == "West Institute Ada Ben Cy Di"

    _ = office.delete("{path}/lines/di-pay")
    expect listed(office.get(path), "letters.sign_again", "replaces.signer_name")
      == "North University South College Di"
  })
}

// ## Rearranging

test "when the lead investigator moves, the office learns the new total and who signs again" {
  with_signed_study((office, path) => {
    before = office.get(path)

    // North adds 50% to Ben's 40,000, and South still adds 3,000. West adds 60% to its 150,000,
    // 50,000 of North's subcontract and all 18,000 of South's.
    report = office.post("{path}/lead-change", ada_moves_west)
    expect report.int_at("previous_total_cents") == 359_500_00
    expect report.int_at("budget.total_cents") == 235_000_00 + 20_000_00 + 3_000_00 + 130_800_00
    expect listed(report, "budget.subcontracts", "payer") == "west west"
    expect listed(report, "budget.subcontracts", "partner.institution") == "north south"
    expect listed(report, "budget.subcontracts", "amount_cents") == "9000000 1800000"
    expect report.json_at("moved_staff") == `[{"id":"ada","from":"north","to":"west"}]`
    expect report.json_at("moved_lines") == `[{"id":"ada-pay","from":"north","to":"west"}]`
    expect listed(report, "letters.valid", "signer") == "ben cy di"
    expect listed(report, "letters.sign_again", "letter.signer") == "west north south ada"
    expect report.json_at("letters.sign_again.2.changed") == `["recipient"]`

    after = office.get(path)
    expect after.text_at("lead") == "west" and after.json_at("lines") == before.json_at("lines")
    for field in ["budget", "letters"] { expect after.json_at(field) == report.json_at(field) }

    for at in 0..4 {
      renewal = "letters.sign_again.{at}"
      expect office.post("{path}/letters", report.json_at("{renewal}.replaces")).status() == 409
      expect office.post("{path}/letters", report.json_at("{renewal}.letter")).status() == 204
    }

    expect office.get(path).int_at("letters.valid.size") == 7
  })
}

test "changing the lead back restores the total, but not the letters" {
  with_signed_study((office, path) => {
    _ = office.post("{path}/lead-change", ada_moves_west)
    report = office.post("{path}/lead-change", ada_moves_west.replace("west", "north"))
    expect report.int_at("budget.total_cents") == 359_500_00
    expect listed(report, "letters.sign_again", "letter.signer") == "north south west ada"
  })
}

test "institutions that leave are released from their letters, and their costs stay" {
  with_signed_study((office, path) => {
    // South's 15,000 now bears West's 60% in place of 20%, and none of North's 50%.
    report = office.post("{path}/withdrawal", south_drops_out)
    expect report.int_at("budget.total_cents") == 359_500_00 + 6_000_00 - 9_000_00
    expect listed(report, "moved_lines", "id") == "boat di-pay"
    expect listed(report, "released_letters", "signer") == "south"
    expect listed(report, "letters.sign_again", "letter.signer") == "north west di"

    north_leaves = `{"new_lead":"west","lead_investigator":"cy","former_lead_leaves":true}`
    expect listed(office.post("{path}/lead-change", north_leaves), "moved_staff", "id") == "ada ben"
    alone = office.get(path)
    expect alone.int_at("budget.subcontracts.size") == 0
    expect alone.int_at("budget.total_cents") == 235_000_00 + 141_000_00
    expect test_db.rows("select id from letter where signer in ('north', 'south')").is_empty()
  })
}

test "a signer who leaves isn't released from a letter that they never signed" {
  with_study((office, path) => {
    expect office.post("{path}/withdrawal", south_drops_out).json_at("released_letters") == "[]"
  })
}

test "someone whose letter is void is released from what they signed when they leave, and only then" {
  with_signed_study((office, path) => {
    unpaid = office.delete("{path}/lines/di-pay")
    expect unpaid.int_at("budget.total_cents") == 341_500_00
    expect unpaid.json_at("released_letters") == "[]"

    expect office.delete("{path}/staff/di").json_at("released_letters")
      == `[{"signer":"di","signer_name":"Di","role":"staff","recipient":"south",`
        + `"recipient_name":"South College","amount_cents":1000000}]`
    expect office.delete("{path}/lines/boat").json_at("released_letters") == "[]"
  })
}

test "a partner that withdraws after a lead change is released from its latest letter" {
  with_signed_study((office, path) => {
    (signs_again, recipient) = each((false, "north"), (true, "west"))
    moved = office.post("{path}/lead-change", ada_moves_west)
    if signs_again {
      _ = office.post("{path}/letters", moved.json_at("letters.sign_again.2.letter"))
    }

    report = previewed(office, "{path}/withdrawal", south_drops_out)
    expect report.int_at("budget.total_cents") == 384_000_00
    expect listed(report, "released_letters", "signer") == "south"
    expect listed(report, "released_letters", "recipient") == recipient
    expect listed(report, "released_letters", "amount_cents") == "1800000"
  })
}

test "nobody is released who's put back within a revision, or who joined and signed nothing" {
  with_signed_study((office, path) => {
    _ = office.delete("{path}/lines/di-pay")
    report = previewed(office, "{path}/revision", revision([
      step_for("remove_person", "di"),
      step_for("put_person", "di", `{"name":"Di","institution":"south"}`),
    ]))

    expect report.json_at("released_letters") == "[]"
    expect listed(report, "letters.sign_again", "letter.signer") == "north south di"

    _ = office.put("{path}/staff/eve", `{"name":"Eve","institution":"south"}`)
    expect office.delete("{path}/staff/eve").json_at("released_letters") == "[]"
  })
}

test "a preview reports just what the change would, and saves nothing" {
  with_signed_study((office, path) => {
    for (route, body) in [("lead-change", ada_moves_west), ("withdrawal", south_drops_out)] {
      before = office.get(path).body
      preview = office.post("{path}/{route}/preview", body)
      expect preview.status() == 200 and office.get(path).body == before
      expect office.post("{path}/{route}", body).body == preview.body

      expect refusal(office.post("{path}/{route}/preview", body)) == "409 not_a_partner"
      expect refusal(office.post("{path}/{route}", body)) == "409 not_a_partner"
    }
  })
}

// ## Editing

test "a lead investigator can move to an institution that's new to the proposal" {
  with_study((office, path) => {
    east = `{"name":"East","overhead":{"rate_percent":10.25,"subcontract_cap_cents":0}}`
    expect office.put("{path}/institutions/east", east).status() == 200

    report = office.post("{path}/lead-change", ada_moves_west.replace("west", "east"))
    expect report.int_at("budget.lead.overhead_cents") == 10_250_00
    expect listed(report, "budget.subcontracts", "partner.institution") == "north south west"
  })
}

test "every kind of edit voids just the letters whose terms it changes" {
  with_server(() => {
    office = add_office("north")
    for (method, route, body, signers) in [
      ("PATCH", "", `{"title":"Lagoon study"}`, ""),
      ("PATCH", "", `{"sponsor":"Coast Fund"}`, "north"),
      ("PUT", "/lead-investigator", `{"person":"ben"}`, "ada ben"),
      (
        "PUT",
        "/institutions/south",
        `{"name":"South College","overhead":{"rate_percent":21}}`,
        "north south",
      ),
      ("PUT", "/staff/di", `{"name":"Di","institution":"west"}`, "north south west di"),
      ("PUT", "/lines/nets", supplies(1, `{"person":"cy"}`), "north west cy"),
      ("DELETE", "/lines/sonar", "", "north"),
    ] {
      path = add_study(office)
      sign_all(office, path)
      report = office.call(method, "{path}{route}", body)
      expect listed(report, "letters.sign_again", "letter.signer") == signers
      expect office.get(path).json_at("letters") == report.json_at("letters")
    }
  })
}

test "a report lists a line whose amount changed, with null if it's new or gone" {
  with_study((office, path) => {
    for (method, route, body, changes) in [
      ("PUT", "/lines/nets", supplies(0), `[{"id":"nets","from_cents":null,"to_cents":0}]`),
      ("PUT", "/lines/nets", supplies(7), `[{"id":"nets","from_cents":0,"to_cents":7}]`),
      ("PUT", "/lines/nets", supplies(7, `{"person":"cy"}`), "[]"),
      ("DELETE", "/lines/nets", "", `[{"id":"nets","from_cents":7,"to_cents":null}]`),
      ("POST", "/lead-change", ada_moves_west, "[]"),
    ] {
      expect office.call(method, "{path}{route}", body).json_at("changed_amounts") == changes
    }
  })
}

test "a person is removed only once their lines are, and a misspelled id is refused" {
  with_study((office, path) => {
    expect refusal(office.delete("{path}/staff/ben")) == "409 person_has_lines"
    expect refusal(office.delete("{path}/lines/ben-pya")) == "409 unknown_line"
    expect office.delete("{path}/lines/ben-pay").int_at("budget.direct_cents") == 195_000_00
    expect office.delete("{path}/staff/ben").status() == 200
    expect refusal(office.delete("{path}/staff/ben")) == "409 unknown_person"
  })
}

// ## Races, faults and other offices

test "the database itself refuses to lose the lead or strand a cost" {
  with_server(() => {
    _ = add_study(add_office("north"))
    with db.Pool = db.new_pool(), db.Db = test_db.of_scene() {
      expect db.transaction(
        tx => tx.execute("update proposal set lead = 'west'")
      ) fails error.Error { cause: :foreign_key(_), .. }
      expect db.transaction(
        tx => tx.execute("delete from institution where id = 'north'")
      ) fails error.Error { cause: :foreign_key(_), .. }
      expect db.transaction(
        tx => tx.execute("delete from person where id = 'di'")
      ) fails error.Error { cause: :foreign_key(_), .. }
    }
  })
}
