// Changing the lead, and losing a partner.
import server/scenarios
import server/test_db
import ./helpers { ada_moves_west, listed, refusal, south_drops_out, with_signed_study, with_study }

with scenarios

test "when the lead investigator moves, the office learns the new total and who signs again" {
  with_signed_study((office, path) => {
    before = office.get(path)

    // North adds 50% to Ben's 40,000, and South still adds 3,000. West adds 60% to its 150,000,
    // 50,000 of North's subcontract and all 18,000 of South's.
    report = office.post("{path}/lead-change", ada_moves_west)
    expect report.int_at("previous_total_cents") == 359_500_00
    expect report.int_at("budget.total_cents") == 235_000_00 + 20_000_00 + 3_000_00 + 130_800_00
    expect listed(report, "budget.subcontracts", "payer") == "west west"
    expect listed(report, "budget.subcontracts", "partner.institution") == "north south"
    expect listed(report, "budget.subcontracts", "amount_cents") == "9000000 1800000"
    expect report.json_at("moved_staff") == `[{"id":"ada","from":"north","to":"west"}]`
    expect report.json_at("moved_lines") == `[{"id":"ada-pay","from":"north","to":"west"}]`
    expect listed(report, "letters.valid", "signer") == "ben cy di"
    expect listed(report, "letters.sign_again", "letter.signer") == "west north south ada"
    expect report.json_at("letters.sign_again.2.changed") == `["recipient"]`

    after = office.get(path)
    expect after.text_at("lead") == "west" and after.json_at("lines") == before.json_at("lines")
    for field in ["budget", "letters"] { expect after.json_at(field) == report.json_at(field) }

    for at in 0..4 {
      renewal = "letters.sign_again.{at}"
      expect office.post("{path}/letters", report.json_at("{renewal}.replaces")).status() == 409
      expect office.post("{path}/letters", report.json_at("{renewal}.letter")).status() == 204
    }

    expect office.get(path).int_at("letters.valid.size") == 7
  })
}

test "changing the lead back restores the total, but not the letters" {
  with_signed_study((office, path) => {
    _ = office.post("{path}/lead-change", ada_moves_west)
    report = office.post("{path}/lead-change", ada_moves_west.replace("west", "north"))
    expect report.int_at("budget.total_cents") == 359_500_00
    expect listed(report, "letters.sign_again", "letter.signer") == "north south west ada"
  })
}

test "a lead investigator can move to an institution that's new to the proposal" {
  with_study((office, path) => {
    east = `{"name":"East","overhead":{"rate_percent":10.25,"subcontract_cap_cents":0}}`
    expect office.put("{path}/institutions/east", east).status() == 200

    report = office.post("{path}/lead-change", ada_moves_west.replace("west", "east"))
    expect report.int_at("budget.lead.overhead_cents") == 10_250_00
    expect listed(report, "budget.subcontracts", "partner.institution") == "north south west"
  })
}

test "institutions that leave are released from their letters, and their costs stay" {
  with_signed_study((office, path) => {
    // South's 15,000 now bears West's 60% in place of 20%, and none of North's 50%.
    report = office.post("{path}/withdrawal", south_drops_out)
    expect report.int_at("budget.total_cents") == 359_500_00 + 6_000_00 - 9_000_00
    expect listed(report, "moved_lines", "id") == "boat di-pay"
    expect listed(report, "released_letters", "signer") == "south"
    expect listed(report, "letters.sign_again", "letter.signer") == "north west di"

    north_leaves = `{"new_lead":"west","lead_investigator":"cy","former_lead_leaves":true}`
    expect listed(office.post("{path}/lead-change", north_leaves), "moved_staff", "id") == "ada ben"
    alone = office.get(path)
    expect alone.int_at("budget.subcontracts.size") == 0
    expect alone.int_at("budget.total_cents") == 235_000_00 + 141_000_00
    expect test_db.rows("select id from letter where signer in ('north', 'south')").is_empty()
  })
}

test "a preview reports just what the change would, and saves nothing" {
  with_signed_study((office, path) => {
    for (route, body) in [("lead-change", ada_moves_west), ("withdrawal", south_drops_out)] {
      before = office.get(path).body
      preview = office.post("{path}/{route}/preview", body)
      expect preview.status() == 200 and office.get(path).body == before
      expect office.post("{path}/{route}", body).body == preview.body

      expect refusal(office.post("{path}/{route}/preview", body)) == "409 not_a_partner"
      expect refusal(office.post("{path}/{route}", body)) == "409 not_a_partner"
    }
  })
}

test "a change isn't tied to its preview" {
  with_signed_study((office, path) => {
    preview = office.post("{path}/lead-change/preview", ada_moves_west)
    expect preview.int_at("budget.total_cents") == 388_800_00

    raise = office.get(path).json_at("lines.cy-pay").replace("5000000", "9000000")
    expect office.put("{path}/lines/cy-pay", raise).status() == 200

    report = office.post("{path}/lead-change", ada_moves_west)
    expect report.status() == 200 and report.int_at("previous_total_cents") == 423_500_00
    expect report.int_at("budget.total_cents") == 452_800_00
  })
}
