// Changes that are late, or are held up until they are.
import json
import sql
import server/db
import server/scenarios { wait }
import server/test_db
import ./helpers {
  Call, ada_moves_west, every_call, fitted, is_success, keyed, leaving, previewed, refusal,
  refused_revision, revision, set_deadline, south_drops_out, step, supplies, to_west, while_locked,
  with_eve_and_flo, with_field, with_signed_study, with_study,
}

with scenarios

// The library keeps its replies in acted_once.
const written_tables: List<Literal> = [
  "office", "proposal", "institution", "person", "budget_line", "letter", "acted_once",
]

// A test that calls this runs with each kind of lock on each table.
fn any_lock() -> Sql {
  name = Sql.name(written_tables[each(0..written_tables.size)])
  match each(0..3) {
    0 => "lock table {name} in share mode"
    1 => "lock table {name} in exclusive mode"
    else => "select from {name} for update"
  }
}

test "nothing changes after the deadline, until it's extended" {
  with_study((office, path) => {
    deadline = Clock.now() + 1h
    set_deadline(office, path, deadline)

    wait(deadline - Clock.now() - 1s)
    expect office.put("{path}/lines/nets", supplies(1)).status() == 200

    wait(1s)
    before = office.get(path)
    for reply in [
      office.post("{path}/lead-change", ada_moves_west),
      office.post("{path}/lead-change/preview", ada_moves_west),
      office.post("{path}/letters", before.json_at("letters.unsigned.0")),
      office.delete("{path}/lines/nets"),
      office.patch(path, `{"title":"Late study"}`),
    ] {
      expect refusal(reply) == "409 past_deadline"
    }

    expect office.get(path).body == before.body
    expect office.patch(path, `{"deadline":"9999-12-31T23:59:59Z"}`).status() == 200
    expect office.post("{path}/lead-change", ada_moves_west).status() == 200
  })
}

test "a revision is judged only by the deadline that it would save" {
  with_signed_study((office, path) => {
    past = step("details", `{"deadline":"2020-01-01T00:00:00Z"}`)
    soon = step("details", json.object().put("deadline", "{Clock.now() + 1h}").finish())
    expect refusal(refused_revision(office, path, revision([soon, past]))) == "409 past_deadline"
    expect previewed(office, "{path}/revision", revision([past, soon])).status() == 200

    wait(1h)
    expect refusal(refused_revision(office, path, revision([]))) == "409 past_deadline"
    extension = step("details", `{"deadline":"2099-01-01T00:00:00Z"}`)
    expect previewed(office, "{path}/revision", revision([to_west, extension])).status() == 200
  })
}

test "a late change is refused for its deadline before its leavers, unless it's a step" {
  with_eve_and_flo((office, path) => {
    set_deadline(office, path, Clock.now() + 1h)
    wait(1h)
    movers = with_field(ada_moves_west, "moving_staff", `["flo"]`)
    for (key, body, ids, alone, as_step) in [
      ("withdrawal", south_drops_out, `["eve"]`, "past_deadline", "past_deadline"),
      ("withdrawal", south_drops_out, `["zed"]`, "past_deadline", "unknown_person"),
      ("withdrawal", south_drops_out, `["di"]`, "past_deadline", "person_has_lines"),
      ("lead_change", ada_moves_west, `["ada"]`, "past_deadline", "investigator_not_at_lead"),
      ("lead_change", movers[..], `["flo"]`, "past_deadline", "moving_and_leaving"),
      (
        "lead_change",
        movers.replace("flo", "zed")[..],
        `["zed"]`,
        "unknown_person",
        "unknown_person",
      ),
    ] {
      sent = leaving(body, ids)
      expect refusal(previewed(office, "{path}/{key.replace("_", "-")}", sent)) == "409 {alone}"
      expect refusal(refused_revision(office, path, revision([step(key, sent)]))) == "409 {as_step}"
    }
  })
}

test "a late change gets its own refusal first, and a late proposal can still be deleted" {
  with_signed_study((office, path) => {
    set_deadline(office, path, Clock.now() + 1s)
    wait(1s)
    expect refusal(office.delete("{path}/staff/di")) == "409 person_has_lines"
    expect refusal(previewed(office, "{path}/withdrawal", leaving(south_drops_out, `["di"]`)))
      == "409 past_deadline"
    expect refusal(refused_revision(office, path, fitted([], 0, "[]"))) == "409 over_ceiling"
    expect office.delete(path).status() == 204
  })
}

test "a deadline is shown in UTC, and changing it voids no letter" {
  with_signed_study((office, path) => {
    for (entered, shown) in [
      ("2090-01-01T00:00:00+02:00", "2089-12-31T22:00:00.000Z"),
      ("9999-12-31T23:59:59-12:00", "+010000-01-01T11:59:59.000Z"),
    ] {
      report = office.patch(path, json.object().put("deadline", entered).finish())
      expect report.int_at("letters.valid.size") == 7
      expect office.get(path).text_at("deadline") == shown
    }
  })
}

// ## Writes that are held up

test "a lead change that waits for the letters until its deadline isn't saved" {
  with_signed_study((office, path) => {
    set_deadline(office, path, Clock.now() + 2s)
    while_locked("lock table letter in exclusive mode", 4s, () => {
      reply = office.post("{path}/lead-change", ada_moves_west)
      expect refusal(reply) == "409 past_deadline"
    })

    shown = office.get(path)
    expect shown.text_at("lead") == "north" and shown.int_at("letters.valid.size") == 7
  })
}

test "whatever holds a write up, it's either answered before its deadline or saves nothing" {
  set_time_limit(10m)
  with_signed_study((office, path) => {
    lock = any_lock()
    for at, call in every_call(office, path).filter(call => call.purpose.has_deadline) {
      deadline = Clock.now() + 2s
      set_deadline(office, path, deadline)
      (retrying, before) = (keyed(office, "{at}"), test_db.read_rows())
      while_locked(db.unchecked(lock), 4s, () => {
        body = call.body.replace("2099-03-02T17:00:00Z", "{deadline}")
        reply = Call { ..call, body }.send(retrying)
        if Clock.now() < deadline {
          expect is_success(reply.status())
          return
        }

        expect refusal(reply) == "409 past_deadline"
        expect test_db.read_rows() == before
        set_deadline(office, path, Clock.now() + 1h)
        expect is_success(call.send(retrying).status())
      })
    }
  })
}

test "an extension is saved even if it's held up past the deadline that it replaces" {
  with_signed_study((office, path) => {
    set_deadline(office, path, Clock.now() + 2s)
    extension = step("details", `{"deadline":"2099-01-01T00:00:00Z"}`)
    while_locked("lock table letter in exclusive mode", 4s, () => {
      expect office.post("{path}/revision", revision([to_west, extension])).status() == 200
    })
  })
}
