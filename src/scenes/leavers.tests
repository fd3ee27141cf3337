// People who leave in a lead change or a withdrawal.
import server/scenarios
import server/test_db
import ./helpers {
  ada_moves_west, leaving, listed, previewed, refusal, refusal_and_field, refused_revision,
  revision, south_drops_out, step, step_for, stored_staff, supplies, to_north, with_eve_and_flo,
  with_field,
}

with scenarios

test "someone who leaves with their partner is released, and isn't moved or asked to sign" {
  with_eve_and_flo((office, path) => {
    report = previewed(office, "{path}/withdrawal", leaving(south_drops_out, `["eve"]`))
    expect report.int_at("previous_total_cents") == 359_500_00
    expect report.int_at("budget.total_cents") == 356_500_00
    expect listed(report, "moved_staff", "id") == "di"
    expect listed(report, "released_letters", "signer") == "south eve"
    expect listed(report, "letters.sign_again", "letter.signer") == "north west di"
    expect listed(report, "letters.valid", "signer") == "ada ben cy flo"
    expect report.json_at("letters.unsigned") == "[]"
    expect stored_staff(office, path) == "ada ben cy di flo"
    expect test_db.rows("select id from letter where signer = 'eve'").is_empty()
  })
}

test "an empty list of leavers is the same as none" {
  with_eve_and_flo((office, path) => {
    for (route, body) in [("lead-change", ada_moves_west), ("withdrawal", south_drops_out)] {
      expect office.post("{path}/{route}/preview", leaving(body, "[]")).body
        == office.post("{path}/{route}/preview", body).body
    }

    report = previewed(office, "{path}/withdrawal", leaving(south_drops_out, "[]"))
    expect listed(report, "moved_staff", "id") == "di eve"
    expect listed(report, "moved_staff", "to") == "west west"
    expect listed(report, "letters.sign_again", "letter.signer") == "north west di eve"
    expect listed(report, "released_letters", "signer") == "south"
  })
}

test "a preview releases each leaver once, wherever they work, and removes nobody" {
  with_eve_and_flo((office, path) => {
    before = office.get(path).body
    body = leaving(south_drops_out, `["eve","flo","eve"]`)
    preview = office.post("{path}/withdrawal/preview", body)
    expect listed(preview, "released_letters", "signer") == "south eve flo"
    expect office.get(path).body == before
  })
}

test "someone who leaves with the former lead doesn't pass to the new one" {
  with_eve_and_flo((office, path) => {
    north_leaves = with_field(ada_moves_west, "former_lead_leaves", "true")
    report = previewed(office, "{path}/lead-change", leaving(north_leaves, `["flo"]`))
    expect report.int_at("budget.total_cents") == 380_800_00
    expect listed(report, "moved_staff", "id") == "ada ben"
    expect listed(report, "released_letters", "signer") == "north flo"
    expect listed(report, "letters.sign_again", "letter.signer") == "west south ada ben"
    expect listed(report, "letters.valid", "signer") == "cy di eve"
    expect stored_staff(office, path) == "ada ben cy di eve"
  })
}

test "the former lead investigator can leave in a lead change, once they hold no line" {
  with_eve_and_flo((office, path) => {
    body = leaving(`{"new_lead":"west","lead_investigator":"cy"}`, `["ada"]`)
    expect refusal(previewed(office, "{path}/lead-change", body)) == "409 person_has_lines"

    _ = office.delete("{path}/lines/ada-pay")
    expect previewed(office, "{path}/lead-change", body).status() == 200
    expect stored_staff(office, path) == "ben cy di eve flo"
  })
}

test "a leaver who is put back within a revision has only moved" {
  with_eve_and_flo((office, path) => {
    report = previewed(office, "{path}/revision", revision([
      step("withdrawal", leaving(south_drops_out, `["eve"]`)),
      step_for("put_person", "eve", `{"name":"Eve","institution":"north"}`),
    ]))

    expect report.int_at("budget.total_cents") == 356_500_00
    expect report.json_at("moved_staff")
      == `[{"id":"di","from":"south","to":"west"},{"id":"eve","from":"south","to":"north"}]`
    expect listed(report, "letters.sign_again", "letter.signer") == "north west di eve"
    expect report.json_at("letters.sign_again.3.changed") == `["recipient"]`
    expect listed(report, "released_letters", "signer") == "south"
  })
}

test "a revision can reassign someone's lines, and then let them leave" {
  with_eve_and_flo((office, path) => {
    report = previewed(office, "{path}/revision", revision([
      step_for("put_line", "di-pay", supplies(10_000_00, `{"institution":"south"}`)),
      step("lead_change", leaving(ada_moves_west, `["di"]`)),
    ]))

    expect report.json_at("changed_amounts") == "[]"
    expect listed(report, "released_letters", "signer") == "di"
  })
}

test "a change that's refused for its leavers says why, alone or as a step, and saves nothing" {
  with_eve_and_flo((office, path) => {
    before = office.get(path).body
    movers = with_field(ada_moves_west, "moving_staff", `["flo","ben"]`)
    for (key, body, ids, code) in [
      ("lead_change", movers[..], `["flo"]`, "moving_and_leaving"),
      ("lead_change", ada_moves_west, `["flo","zed"]`, "unknown_person"),
      ("lead_change", ada_moves_west, `["ada"]`, "investigator_not_at_lead"),
      ("lead_change", ada_moves_west, `["flo","ben"]`, "person_has_lines"),
      ("withdrawal", south_drops_out, `["south"]`, "unknown_person"),
      ("withdrawal", south_drops_out, `["ada"]`, "investigator_not_at_lead"),
      ("withdrawal", south_drops_out, `["eve","di"]`, "person_has_lines"),

      // Each of these has several faults.
      ("lead_change", movers[..], `["di","ada","flo","zed"]`, "unknown_person"),
      ("lead_change", movers[..], `["di","ada","ben"]`, "moving_and_leaving"),
      ("withdrawal", south_drops_out, `["di","ada"]`, "investigator_not_at_lead"),
      ("withdrawal", `{"partner":"west","successor":"west"}`, `["zed"]`, "own_successor"),
      (
        "lead_change",
        `{"new_lead":"west","lead_investigator":"ada","moving_lines":["yacht"]}`,
        `["zed"]`,
        "unknown_line",
      ),
    ] {
      sent = leaving(body, ids)
      expect refusal(previewed(office, "{path}/{key.replace("_", "-")}", sent)) == "409 {code}"
      expect refusal_and_field(refused_revision(office, path, revision([step(key, sent)])))
        == "409 {code} steps[0]"
      expect office.get(path).body == before
    }
  })
}

test "leavers that aren't a list of ids get 400" {
  with_eve_and_flo((office, path) => {
    for (key, body) in [("lead_change", ada_moves_west), ("withdrawal", south_drops_out)] {
      for wrong in ["null", `"eve"`, `{"eve":true}`, "[1]", "[null]", `["Eve"]`, `[""]`] {
        sent = leaving(body, wrong)
        expect previewed(office, "{path}/{key.replace("_", "-")}", sent).status() == 400
        expect refused_revision(office, path, revision([to_north, step(key, sent)])).status() == 400
      }
    }
  })
}
