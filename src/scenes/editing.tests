// Changing one part of a proposal.
import server/scenarios
import ./helpers {
  ada_moves_west, add_office, add_study, listed, refusal, sign_all, supplies, with_server,
  with_study,
}

with scenarios

test "every kind of edit voids just the letters whose terms it changes" {
  with_server(() => {
    office = add_office("north")
    for (method, route, body, signers) in [
      ("PATCH", "", `{"title":"Lagoon study"}`, ""),
      ("PATCH", "", `{"sponsor":"Coast Fund"}`, "north"),
      ("PUT", "/lead-investigator", `{"person":"ben"}`, "ada ben"),
      (
        "PUT",
        "/institutions/south",
        `{"name":"South College","overhead":{"rate_percent":21}}`,
        "north south",
      ),
      ("PUT", "/staff/di", `{"name":"Di","institution":"west"}`, "north south west di"),
      ("PUT", "/lines/nets", supplies(1, `{"person":"cy"}`), "north west cy"),
      ("DELETE", "/lines/sonar", "", "north"),
    ] {
      path = add_study(office)
      sign_all(office, path)
      report = office.call(method, "{path}{route}", body)
      expect listed(report, "letters.sign_again", "letter.signer") == signers
      expect office.get(path).json_at("letters") == report.json_at("letters")
    }
  })
}

test "a report lists a line whose amount changed, with null if it's new or gone" {
  with_study((office, path) => {
    for (method, route, body, changes) in [
      ("PUT", "/lines/nets", supplies(0), `[{"id":"nets","from_cents":null,"to_cents":0}]`),
      ("PUT", "/lines/nets", supplies(7), `[{"id":"nets","from_cents":0,"to_cents":7}]`),
      ("PUT", "/lines/nets", supplies(7, `{"person":"cy"}`), "[]"),
      ("DELETE", "/lines/nets", "", `[{"id":"nets","from_cents":7,"to_cents":null}]`),
      ("POST", "/lead-change", ada_moves_west, "[]"),
    ] {
      expect office.call(method, "{path}{route}", body).json_at("changed_amounts") == changes
    }
  })
}

test "a person is removed only once their lines are, and a misspelled id is refused" {
  with_study((office, path) => {
    expect refusal(office.delete("{path}/staff/ben")) == "409 person_has_lines"
    expect refusal(office.delete("{path}/lines/ben-pya")) == "409 unknown_line"
    expect office.delete("{path}/lines/ben-pay").int_at("budget.direct_cents") == 195_000_00
    expect office.delete("{path}/staff/ben").status() == 200
    expect refusal(office.delete("{path}/staff/ben")) == "409 unknown_person"
  })
}
