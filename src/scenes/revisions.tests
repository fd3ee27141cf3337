// Several steps that are made as one change.
import server/scenarios
import ./helpers {
  ada_moves_west, add_office, add_study, listed, previewed, refusal_and_field, refused_revision,
  revision, south_drops_out, step, step_for, supplies, to_north, to_west, with_server,
  with_signed_study,
}

with scenarios

test "moving money between two of a partner's lines in one revision costs no letter" {
  with_signed_study((office, path) => {
    at_south = `{"institution":"south"}`
    report = previewed(office, "{path}/revision", revision([
      step_for("put_line", "boat", supplies(4_000_00, at_south).replace("supplies", "travel")),
      step_for("put_line", "fuel", supplies(1_000_00, at_south)),
    ]))

    expect report.int_at("budget.total_cents") == 359_500_00
    expect report.int_at("letters.valid.size") == 7
    expect report.json_at("changed_amounts")
      == `[{"id":"boat","from_cents":500000,"to_cents":400000},`
        + `{"id":"fuel","from_cents":null,"to_cents":100000}]`
    expect office.get(path).int_at("letters.valid.size") == 7
  })
}

test "a revision can be previewed that adds an institution and promotes it" {
  with_signed_study((office, path) => {
    east = `{"name":"East University","overhead":{"rate_percent":55,`
      + `"excluded_categories":["equipment"],"subcontract_cap_cents":2500000}}`
    body = revision([step_for("put_institution", "east", east), to_west.replace("west", "east")])
    before = office.get(path)

    preview = office.post("{path}/revision/preview", body)
    expect preview.int_at("budget.total_cents") == 380_400_00
    expect preview.json_at("changed_amounts") == "[]"
    expect listed(preview, "letters.unsigned", "signer") == "east"
    expect listed(preview, "letters.sign_again", "letter.signer") == "north south west ada"
    expect listed(preview, "letters.valid", "signer") == "ben cy di"
    expect office.get(path).body == before.body

    expect office.post("{path}/revision", body).body == preview.body
    expect office.get(path).text_at("lead") == "east"
    expect office.get(path).json_at("letters") == preview.json_at("letters")
  })
}

test "a lead change that's undone within a revision costs no letter, and restores none" {
  with_signed_study((office, path) => {
    there_and_back = revision([to_west, to_north])
    report = previewed(office, "{path}/revision", there_and_back)
    expect report.json_at("moved_staff") == "[]" and report.json_at("moved_lines") == "[]"
    expect report.int_at("letters.valid.size") == 7

    _ = office.post("{path}/lead-change", ada_moves_west)
    _ = office.post("{path}/lead-change", ada_moves_west.replace("west", "north"))
    again = previewed(office, "{path}/revision", there_and_back)
    expect listed(again, "letters.sign_again", "letter.signer") == "north south west ada"
  })
}

test "a signer who is removed and put back within a revision keeps their letter, valid or void" {
  with_signed_study((office, path) => {
    shown = office.get(path)
    out_and_in = revision([
      step_for("remove_line", "di-pay"),
      step_for("remove_person", "di"),
      step("withdrawal", south_drops_out),
      step_for("put_institution", "south", shown.json_at("institutions.south")),
      step_for("put_person", "di", shown.json_at("staff.di")),
      step_for("put_line", "di-pay", shown.json_at("lines.di-pay")),
      step_for("put_line", "boat", shown.json_at("lines.boat")),
    ])

    report = previewed(office, "{path}/revision", out_and_in)
    for list in ["moved_staff", "moved_lines", "changed_amounts", "released_letters"] {
      expect report.json_at(list) == "[]"
    }

    expect office.get(path).body == shown.body

    _ = office.put("{path}/lines/di-pay", supplies(1, `{"person":"di"}`))
    _ = office.post("{path}/revision", out_and_in)
    expect listed(office.get(path), "letters.sign_again", "letter.signer") == "north south di"
  })
}

test "a revision can cut a partner's work before it withdraws" {
  with_signed_study((office, path) => {
    report = previewed(office, "{path}/revision", revision([
      step_for("remove_line", "di-pay"),
      step_for("remove_person", "di"),
      step("withdrawal", south_drops_out),
    ]))

    expect report.int_at("budget.total_cents") == 340_500_00
    expect report.json_at("moved_lines") == `[{"id":"boat","from":"south","to":"west"}]`
    expect report.json_at("changed_amounts")
      == `[{"id":"di-pay","from_cents":1000000,"to_cents":null}]`
    expect listed(report, "released_letters", "signer") == "south di"
    expect listed(report, "letters.sign_again", "letter.signer") == "north west"
  })
}

test "a removal doesn't shuffle a revision's moves" {
  with_signed_study((office, path) => {
    north_leaves = to_west.replace("}}", `,"moving_staff":["di"],"former_lead_leaves":true}}`)
    report = previewed(office, "{path}/revision", revision([
      step_for("remove_line", "ada-pay"),
      step("lead_investigator", `{"person":"ben"}`),
      step_for("remove_person", "ada"),
      north_leaves.replace(`"ada"`, `"cy"`),
    ]))

    expect listed(report, "moved_staff", "id") == "ben di"
    expect listed(report, "moved_lines", "id") == "ben-pay di-pay sonar"
  })
}

test "the first step that's refused is named, and nothing of its revision is saved" {
  with_signed_study((office, path) => {
    body = revision([step_for("remove_line", "boat"), step_for("remove_person", "di"), to_north])
    expect refusal_and_field(refused_revision(office, path, body))
      == "409 person_has_lines steps[1]"
  })
}

test "a revision with a malformed step gets 400, even after a step that would be refused" {
  with_signed_study((office, path) => {
    for wrong in [
      "\{}",
      `{"remove_line":{"id":"boat"},"remove_person":{"id":"di"}}`,
      `{"remove_line":{"id":"boat"},"remove_line":{"id":"sonar"}}`,
      `{"remove_line":{"id":"boat"},"details":null}`,
      `"details"`,
      "null",
      step("sign", "\{}"),
      step("details", "null"),
      step("details", "[]"),
      step("remove_line", `[{"id":"boat"}]`),
      step("remove_line", "\{}"),
      step_for("remove_line", "Boat"),
      step_for("remove_line", "boat", supplies(1)),
      step("put_line", supplies(1)),
      step_for("put_line", "nets", supplies(-1)),
      step_for("put_line", "nets", supplies(1).replace("Nets", `Ne\u0000ts`)),
      step_for("put_line", "nets", supplies(1).replace(`"holder"`, `"id":"boat","holder"`)),
      step_for("put_line", "nets", supplies(1).replace(`"holder"`, `"note":"","holder"`)),
      step_for("put_person", "ed", `{"body":{"name":"Ed","institution":"north"}}`),
      step_for("put_institution", "east", `{"name":"East","overhead":{"rate_percent":1,"a":1}}`),
      step_for("lead_change", "west", ada_moves_west),
    ] {
      expect refused_revision(office, path, revision([to_north, wrong])).status() == 400
    }

    for body in ["\{}", `{"steps":null}`, `{"steps":[],"step":[]}`] {
      expect refused_revision(office, path, body).status() == 400
    }
  })
}

test "a revision has 0 to 1,000 steps" {
  with_signed_study((office, path) => {
    for (count, status) in [(0, 200), (1_000, 200), (1_001, 400)] {
      body = revision(List.filled_by(count, _ => step("details", "\{}")))
      expect previewed(office, "{path}/revision", body).status() == status
    }
  })
}

test "a details step takes and refuses just what a PATCH does" {
  with_server(() => {
    office = add_office("north")
    for (body, status) in [
      ("\{}", 200),
      (`{"title":"Lagoon study"}`, 200),
      (`{"sponsor":"Coast Fund","deadline":"2030-01-01T00:00:00.1234567+02:00"}`, 200),
      (`{"deadline":"9999-12-31T23:59:59-12:00"}`, 200),
      (`{"title":"Not a NUL: \\u0000"}`, 200),
      (`{"title":"A NUL: \u0000"}`, 400),
      (`{"deadline":"2020-01-01T00:00:00Z"}`, 409),
      (`{"deadline":"soon"}`, 400),
      (`{"title":null}`, 400),
      (`{"title":" "}`, 400),
      (`{"lead":"west"}`, 400),
    ] {
      (patched, revised) = (add_study(office), add_study(office))
      expect office.patch(patched, body).status() == status
      expect previewed(office, "{revised}/revision", revision([step("details", body)])).status()
        == status

      // All but the id, which comes first.
      expect office.get(revised).body.cut(',').1 == office.get(patched).body.cut(',').1
    }
  })
}

test "a malformed PATCH is refused once its proposal is found, and a malformed step before that" {
  with_signed_study((office, path) => {
    blank = `{"title":" "}`
    as_step = revision([step("details", blank)])
    (patched, revised) = (office.patch(path, blank), refused_revision(office, path, as_step))
    expect patched.status() == 400 and patched.text_at("field") == "title"
    expect revised.status() == 400 and revised.text_at("field") == "steps[0].details.title"

    expect office.patch("/proposals/999", blank).status() == 404
    expect previewed(office, "/proposals/999/revision", as_step).status() == 400
  })
}
