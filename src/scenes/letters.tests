// Recording letters, and releasing the signers who leave.
import server/scenarios
import ./helpers {
  ada_moves_west, add_office, add_study, listed, previewed, reef_study, refusal, revision, sign_all,
  south_drops_out, step_for, with_server, with_signed_study, with_study,
}

with scenarios

test "a letter is recorded only with the terms that the proposal needs" {
  with_server(() => {
    office = add_office("north")
    (path, other_path) = (add_study(office), add_study(office))
    letter = office.get(path).json_at("letters.unsigned.1")
    for (right, wrong) in [("1800000", "1800001"), ("partner", "lead"), (`"north"`, `"west"`)] {
      expect refusal(office.post("{path}/letters", letter.replace(right, wrong)))
        == "409 outdated_letter"
    }

    for _ in 0..2 { expect office.post("{path}/letters", letter).status() == 204 }
    expect listed(office.get(path), "letters.valid", "signer") == "south"

    sign_all(office, path)
    expect listed(office.get(path), "letters.valid", "signer") == "north south west ada ben cy di"
    expect office.get(path).int_at("letters.unsigned.size") == 0
    expect office.get(other_path).int_at("letters.valid.size") == 0
  })
}

test "a person and an institution with one id each keep their own letter, valid or void" {
  with_server(() => {
    office = add_office("north")
    path = add_study(office, reef_study.replace(`"di"`, `"south"`))
    sign_all(office, path)
    expect listed(office.get(path), "letters.valid", "signer")
      == "north south west ada ben cy south"

    _ = office.delete("{path}/lines/boat")
    shown = office.get(path)
    expect listed(shown, "letters.sign_again", "replaces.signer_name")
      == "North University South College"
    expect listed(shown, "letters.valid", "signer_name") == "West Institute Ada Ben Cy Di"

    _ = office.delete("{path}/lines/di-pay")
    expect listed(office.get(path), "letters.sign_again", "replaces.signer_name")
      == "North University South College Di"
  })
}

// ## Releases

test "a signer who leaves isn't released from a letter that they never signed" {
  with_study((office, path) => {
    expect office.post("{path}/withdrawal", south_drops_out).json_at("released_letters") == "[]"
  })
}

test "someone whose letter is void is released from what they signed when they leave, and only then" {
  with_signed_study((office, path) => {
    unpaid = office.delete("{path}/lines/di-pay")
    expect unpaid.int_at("budget.total_cents") == 341_500_00
    expect unpaid.json_at("released_letters") == "[]"

    expect office.delete("{path}/staff/di").json_at("released_letters")
      == `[{"signer":"di","signer_name":"Di","role":"staff","recipient":"south",`
        + `"recipient_name":"South College","amount_cents":1000000}]`
    expect office.delete("{path}/lines/boat").json_at("released_letters") == "[]"
  })
}

test "a partner that withdraws after a lead change is released from its latest letter" {
  with_signed_study((office, path) => {
    (signs_again, recipient) = each((false, "north"), (true, "west"))
    moved = office.post("{path}/lead-change", ada_moves_west)
    if signs_again {
      _ = office.post("{path}/letters", moved.json_at("letters.sign_again.2.letter"))
    }

    report = previewed(office, "{path}/withdrawal", south_drops_out)
    expect report.int_at("budget.total_cents") == 384_000_00
    expect listed(report, "released_letters", "signer") == "south"
    expect listed(report, "released_letters", "recipient") == recipient
    expect listed(report, "released_letters", "amount_cents") == "1800000"
  })
}

test "nobody is released who's put back within a revision, or who joined and signed nothing" {
  with_signed_study((office, path) => {
    _ = office.delete("{path}/lines/di-pay")
    report = previewed(office, "{path}/revision", revision([
      step_for("remove_person", "di"),
      step_for("put_person", "di", `{"name":"Di","institution":"south"}`),
    ]))

    expect report.json_at("released_letters") == "[]"
    expect listed(report, "letters.sign_again", "letter.signer") == "north south di"

    _ = office.put("{path}/staff/eve", `{"name":"Eve","institution":"south"}`)
    expect office.delete("{path}/staff/eve").json_at("released_letters") == "[]"
  })
}
