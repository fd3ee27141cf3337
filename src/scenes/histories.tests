// Generated histories, which go through the routes and are compared with the model in model.tests.
import json { Json }
import server/scenarios { Reply, TestClient }
import ../model { Action, Draft, Model, Step, as_revision, in_any_order }
import ../proposal { Details }
import ../samples
import ./helpers { Entered, add_office, add_study, previewed, with_server }

with scenarios

fn send(office: TestClient, path: Str, asked: Step) -> Reply {
  match asked {
    :change_lead(change) => previewed(office, "{path}/lead-change", json.encode(change))
    :withdraw(withdrawal) => previewed(office, "{path}/withdrawal", json.encode(withdrawal))
    :put_institution(id, new) => office.put("{path}/institutions/{id}", json.encode(new))
    :put_person(id, new) => office.put("{path}/staff/{id}", json.encode(new))
    :remove_person(id) => office.delete("{path}/staff/{id}")
    :appoint_investigator(id) =>
      office.put("{path}/lead-investigator", json.object().put("person", id).finish())
    :put_line(id, new) => office.put("{path}/lines/{id}", json.encode(new))
    :remove_line(id) => office.delete("{path}/lines/{id}")
    :set_sponsor(name) => office.patch(path, json.object().put("sponsor", name).finish())
    :revise(steps, fit) =>
      previewed(office, "{path}/revision", json.encode(as_revision(steps, fit)))
  }
}

fn expect_items<T: Json + Owned>(reply: Reply, list: Str, expected: [T]) {
  expect in_any_order(json.decode<List<T>>(reply.json_at(list))) == in_any_order(expected)
}

fn expect_total_and_letters(reply: Reply, expected: Model) {
  expect reply.int_at("budget.total_cents") == expected.total_cents()
  expect_items(reply, "letters.valid", expected.valid.values())
  expect_items(reply, "letters.unsigned", expected.unsigned())
  expect_items(reply, "letters.sign_again", expected.to_sign_again())
}

fn expect_report(report: Reply, before: Model, after: Model) {
  expect report.int_at("previous_total_cents") == before.total_cents()
  expect_total_and_letters(report, after)
  expect_items(report, "moved_staff", after.staff_moved_since(before))
  expect_items(report, "moved_lines", after.lines_moved_since(before))
  expect_items(report, "released_letters", after.released_since(before))
  expect report.json_at("changed_amounts") == json.encode(after.amounts_changed_since(before))
}

fn Entered.of(expected: Model) -> Entered {
  Model { details, lead, lead_investigator, institutions, staff, lines, .. } = expected
  Details { title, sponsor, deadline } = details
  Entered { title, sponsor, deadline, lead, lead_investigator, institutions, staff, lines }
}

type History = List<Action> where it.size <= 24

test "through any history, what's reported and what's saved match the model" (
  signers: u16,
  history: History,
  last: Draft,
) {
  set_time_limit(10m)
  with_server(() => {
    office = add_office("north")
    var expected = Model.of(samples.reef_study())
    path = add_study(office, json.encode(Entered.of(expected)))

    // It has the same ids, so a statement that misses its proposal's id would change it.
    other_path = add_study(office)
    _ = office.post("{other_path}/letters", office.get(other_path).json_at("letters.unsigned.1"))
    other = office.get(other_path).body

    for action in [Action.hire(:south, :west), :sign_some(signers)]
        + history
        + [Action.revise(last)] {
      if action.asked(expected) is some(asked) {
        reply = send(office, path, asked)
        if expected.after(asked) is some(after) {
          expect_report(reply, expected, after)
          expected = after
        } else {
          expect reply.status() == 409
        }
      }

      for terms in expected.sign(action) {
        expect office.post("{path}/letters", json.encode(terms)).status() == 204
      }

      shown = office.get(path)
      expect json.decode<Entered>(shown.body) == Entered.of(expected)
      expect_total_and_letters(shown, expected)
    }

    expect office.get(other_path).body == other
  })
}
