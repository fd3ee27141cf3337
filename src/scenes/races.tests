// Changes that are made at once.
import tasks
import server/scenarios
import server/test_db
import ./helpers {
  ada_moves_west, fitted, leaving, south_drops_out, step_for, stored_staff, supplies,
  with_eve_and_flo, with_signed_study, with_study,
}

with scenarios

test "of two identical lead changes at once, only one is made" {
  with_study((office, path) => {
    statuses = tasks.map_index(2, _ => office.post("{path}/lead-change", ada_moves_west).status())
    expect statuses.sorted() == [200, 409]
  })
}

test "a partner can't be promoted and withdrawn at once" {
  with_study((office, path) => {
    calls = [
      ("lead-change", ada_moves_west),
      ("withdrawal", `{"partner":"west","successor":"south"}`),
    ]
    statuses = tasks.map_index(2, at => office.post("{path}/{calls[at].0}", calls[at].1).status())
    expect statuses.sorted() == [200, 409]
    expect office.get(path).text_at("lead") == if statuses[0] == 200 { "west" } else { "north" }
  })
}

test "someone can't leave and be given a line at once" {
  with_eve_and_flo((office, path) => {
    replies = tasks.map_index(2, at => match at {
      0 => office.post("{path}/withdrawal", leaving(south_drops_out, `["eve"]`))
      else => office.put("{path}/lines/nets", supplies(1, `{"person":"eve"}`))
    })

    expect replies.map(reply => reply.status()).sorted() == [200, 409]
    has_left = replies[0].status() == 200
    expect stored_staff(office, path).contains("eve") == not has_left
    expect office.get(path).int_at("budget.direct_cents")
      == if has_left { 235_000_00 } else { 235_000_01 }
  })
}

test "edits and a letter that race a lead change take turns with it" {
  with_study((office, path) => {
    letter = office.get(path).json_at("letters.unsigned.1")
    replies = tasks.map_index(5, at => match at {
      0 => office.post("{path}/letters", letter)
      1 => office.post("{path}/lead-change", ada_moves_west)
      else => office.put("{path}/lines/nets-{at}", supplies(100))
    })

    // If each began where another ended, their steps add up to the whole difference.
    shown = office.get(path)
    steps = replies[1..].sum(
      each => each.int_at("budget.total_cents") - each.int_at("previous_total_cents")
    )
    expect shown.int_at("budget.total_cents") == 359_500_00 + steps
    expect shown.int_at("budget.direct_cents") == 235_003_00
    expect test_db.rows("select id from letter where not is_void").is_empty()
  })
}

test "revisions that race take turns, so that each is fitted to what the others saved" {
  with_signed_study((office, path) => {
    reports = tasks.map_index(4, at => {
      nets = step_for("put_line", "nets-{at}", supplies(1_000_00))
      office.post("{path}/revision", fitted([nets], 359_500_00, `[{"line":"sonar"}]`))
    })

    expect reports.all(report => report.int_at("budget.total_cents") == 359_500_00)
    shown = office.get(path)
    expect shown.int_at("lines.sonar.amount_cents") == 30_000_00 - 4 * 1_500_00
    expect shown.int_at("budget.total_cents") == 359_500_00
    expect shown.int_at("letters.valid.size") == 7
  })
}
