// Entering a proposal, listing it, reading it back and deleting it.
import error
import server/db
import server/scenarios { kill, start }
import server/test_db
import ./helpers { add_office, add_study, listed, reef_study, refusal, with_server }

with scenarios

test "a proposal outlasts a restart just as it was entered, until it's deleted" {
  with_server(() => {
    office = add_office("north")
    created = office.post("/proposals", reef_study)
    expect created.status() == 201 and created.int_at("budget.total_cents") == 359_500_00
    path = "/proposals/{created.int_at("id")}"

    kill()
    start([])
    expect office.get(path).body == created.body
    expect office.get("/proposals").text_at("items.0.title") == "Reef study"

    expect office.delete(path).status() == 204
    expect office.get(path).status() == 404 and office.delete(path).status() == 404
    expect test_db.rows("select id from person").is_empty()
  })
}

test "a proposal that breaks a rule isn't saved" {
  with_server(() => {
    office = add_office("north")
    for (right, wrong, code) in [
      (`"lead": "north"`, `"lead": "east"`, "unknown_institution"),
      (`"lead": "north"`, `"lead": "west"`, "investigator_not_at_lead"),
      (`"person": "di"`, `"person": "zed"`, "unknown_person"),
      ("2099-", "2026-", "past_deadline"),
    ] {
      expect refusal(office.post("/proposals", reef_study.replace(right, wrong))) == "409 {code}"
    }

    for (right, wrong) in [
      (`"lead": "north"`, `"lead": "north", "lead": "west"`),
      (`"boat":`, `"sonar":`),  // Keeping either line of the two would lose a cost.
      (`"boat":`, `"Boat":`),
      ("3000000", "-1"),
      ("3000000", "0.5"),
      ("3000000", "100000000001"),
      (`"rate_percent": 20`, `"rate_percent": -1`),
      (`"rate_percent": 20`, `"rate_percent": 20.001`),
      (`"rate_percent": 20`, `"rate_percent": 300.01`),
      ("Sonar", `So\u0000nar`),
    ] {
      expect office.post("/proposals", reef_study.replace(right, wrong)).status() == 400
    }

    expect office.get("/proposals").int_at("items.size") == 0
  })
}

test "an office's proposals are listed in pages of 1 to 100" {
  with_server(() => {
    (office, other) = (add_office("north"), add_office("west"))
    for title in ["A", "B", "C"] {
      _ = add_study(office, reef_study.replace("Reef study", title))
      _ = add_study(other)
    }

    first = office.get("/proposals?limit=2")
    expect listed(first, "items", "title") == "A B"
    last = office.get("/proposals?limit=2&after={first.text_at("next")}")
    expect listed(last, "items", "title") == "C" and not last.body.contains(`"next"`)

    for (limit, status) in [(0, 400), (1, 200), (100, 200), (101, 400)] {
      expect office.get("/proposals?limit={limit}").status() == status
    }
  })
}

test "the database itself refuses to lose the lead or strand a cost" {
  with_server(() => {
    _ = add_study(add_office("north"))
    with db.Pool = db.new_pool(), db.Db = test_db.of_scene() {
      expect db.transaction(
        tx => tx.execute("update proposal set lead = 'west'")
      ) fails error.Error { cause: :foreign_key(_), .. }
      expect db.transaction(
        tx => tx.execute("delete from institution where id = 'north'")
      ) fails error.Error { cause: :foreign_key(_), .. }
      expect db.transaction(
        tx => tx.execute("delete from person where id = 'di'")
      ) fails error.Error { cause: :foreign_key(_), .. }
    }
  })
}
