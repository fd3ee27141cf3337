// Changes that are cut off by a crash or a lost reply.
import server/scenarios { Reply, TestClient }
import ./helpers {
  ada_moves_west, fitted, keyed, listed, south_drops_out, step, to_west, with_study,
}

with scenarios

// Sends a change while things fail, and then again under the same key. Returns the retry's report.
fn retried_after_faults(office: TestClient, path: Str, route: Str, body: Str) -> Reply {
  _ = office.post("{path}/letters", office.get(path).json_at("letters.unsigned.1"))
  before = office.get(path).body
  retrying = keyed(office, route)

  _ = simulate(() => retrying.post("{path}/{route}", body))
  interrupted = office.get(path).body

  report = retrying.post("{path}/{route}", body)
  expect report.int_at("previous_total_cents") == 359_500_00
  expect interrupted == before or interrupted == office.get(path).body
  report
}

test "whatever fails, a revision is saved whole or not at all, and a retry gets its report" {
  set_time_limit(10m)
  with_study((office, path) => {
    steps = [step("withdrawal", south_drops_out), to_west]
    body = fitted(steps, 359_500_00, `[{"line":"boat"},{"line":"sonar"}]`)
    report = retried_after_faults(office, path, "revision", body)
    expect listed(report, "changed_amounts", "id") == "boat sonar"
    expect listed(report, "released_letters", "signer") == "south"
  })
}

test "whatever fails, a lead change is saved whole or not at all, and a retry gets its report" {
  set_time_limit(10m)
  with_study((office, path) => {
    report = retried_after_faults(office, path, "lead-change", ada_moves_west)
    expect listed(report, "letters.sign_again", "letter.signer") == "south"
  })
}
