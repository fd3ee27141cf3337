// Changing one part of a proposal.
import json
import server/scenarios
import ./helpers {
  ada_moves_west, add_office, add_study, listed, refusal, refused_revision, revision, sign_all,
  step_for, supplies, with_server, with_signed_study, with_study,
}

with scenarios

test "every kind of edit voids just the letters whose terms it changes" {
  with_server(() => {
    office = add_office("north")
    for (method, route, body, signers) in [
      ("PATCH", "", `{"title":"Lagoon study"}`, ""),
      ("PATCH", "", `{"sponsor":"Coast Fund"}`, "north"),
      ("PUT", "/lead-investigator", `{"person":"ben"}`, "ada ben"),
      (
        "PUT",
        "/institutions/south",
        `{"name":"South College","overhead":{"rate_percent":21}}`,
        "north south",
      ),
      ("PUT", "/staff/di", `{"name":"Di","institution":"west"}`, "north south west di"),
      ("PUT", "/lines/nets", supplies(1, `{"person":"cy"}`), "north west cy"),
      ("DELETE", "/lines/sonar", "", "north"),
    ] {
      path = add_study(office)
      sign_all(office, path)
      report = office.call(method, "{path}{route}", body)
      expect listed(report, "letters.sign_again", "letter.signer") == signers
      expect office.get(path).json_at("letters") == report.json_at("letters")
    }
  })
}

test "a report lists a line whose amount changed, with null if it's new or gone" {
  with_study((office, path) => {
    for (method, route, body, changes) in [
      ("PUT", "/lines/nets", supplies(0), `[{"id":"nets","from_cents":null,"to_cents":0}]`),
      ("PUT", "/lines/nets", supplies(7), `[{"id":"nets","from_cents":0,"to_cents":7}]`),
      ("PUT", "/lines/nets", supplies(7, `{"person":"cy"}`), "[]"),
      ("DELETE", "/lines/nets", "", `[{"id":"nets","from_cents":7,"to_cents":null}]`),
      ("POST", "/lead-change", ada_moves_west, "[]"),
    ] {
      expect office.call(method, "{path}{route}", body).json_at("changed_amounts") == changes
    }
  })
}

test "a person is removed only once their lines are, and a misspelled id is refused" {
  with_study((office, path) => {
    expect refusal(office.delete("{path}/staff/ben")) == "409 person_has_lines"
    expect refusal(office.delete("{path}/lines/ben-pya")) == "409 unknown_line"
    expect office.delete("{path}/lines/ben-pay").int_at("budget.direct_cents") == 195_000_00
    expect office.delete("{path}/staff/ben").status() == 200
    expect refusal(office.delete("{path}/staff/ben")) == "409 unknown_person"
  })
}

test "a PUT replaces the whole entry, so what it leaves out is dropped" {
  with_signed_study((office, path) => {
    north = `{"name":"North University","overhead":{"rate_percent":50}}`
    report = office.put("{path}/institutions/north", north)
    expect report.int_at("budget.total_cents") == 402_000_00
    expect listed(report, "letters.sign_again", "letter.signer") == "north"
    expect report.json_at("letters.sign_again.0.changed") == `["amount"]`
    expect report.int_at("letters.valid.size") == 6
  })
}

test "an id may have 40 characters, and a name 300" {
  with_signed_study((office, path) => {
    (id, longer_id) = ("a".repeat(40), "a".repeat(41))
    person = json.object().put("name", "é".repeat(300)).put("institution", "north").finish()
    expect office.put("{path}/staff/{id}", person).status() == 200
    expect office.put("{path}/staff/{id}", person.replace(`é"`, `éé"`)).status() == 400

    expect office.put("{path}/staff/{longer_id}", person).status() == 404
    as_step = revision([step_for("put_person", longer_id, person)])
    expect refused_revision(office, path, as_step).status() == 400
  })
}
