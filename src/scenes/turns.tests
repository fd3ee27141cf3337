// An office's writes take turns, and hold up no other office.
import tasks
import server/scenarios { TestClient }
import ./helpers {
  add_office, add_study, after, calls_on_proposal, is_success, reef_study, supplies, while_locked,
  with_server, with_study,
}

with scenarios

// The first office's writes are all held up while `crowd` runs.
fn expect_served_during(other: TestClient, path: Str, crowd: concurrent fn()) {
  while_locked("select id from office where id = 2 for update", () => {
    (_, served) = tasks.all(
      crowd,
      () => after(1s, () => other.with_timeout(1s).put("{path}/lines/nets", supplies(1)).end),
    )

    expect served is :status(200)
  })
}

test "edits that are waiting for one office's proposal don't hold up another office" {
  with_server(() => {
    (busy, other) = (add_office("north"), add_office("west"))
    (path, other_path) = (add_study(busy), add_study(other))
    while_locked("select id from proposal where office_id = 2 for update", () => {
      (statuses, other_status) = tasks.all(
        () => tasks.map_index(30, at => busy.put("{path}/lines/nets-{at}", supplies(1)).status()),
        () => after(1s, () => other.with_timeout(1s).get(other_path).end),
      )

      expect other_status is :status(200)
      expect statuses.all(status => status == 200)
    })
  })
}

test "whichever writes an office has waiting, others are served, and its own are made in the end" {
  set_time_limit(10m)
  with_server(() => {
    (busy, other) = (add_office("north"), add_office("west"))
    paths = List.filled_by(20, _ => add_study(busy))
    calls = paths.map(path => calls_on_proposal(busy, path))
    other_path = add_study(other)

    expect_served_during(other, other_path, () => {
      expect tasks.map(paths, _ => busy.post("/proposals", reef_study).status()).all(is_success)
    })

    for step in 0..calls[0].size {
      expect_served_during(other, other_path, () => {
        statuses = tasks.map_index(paths.size, at => calls[at][step].send(busy).status())
        expect statuses.all(is_success)
      })
    }
  })
}

test "slow uploads don't hold up their office's other writes" {
  with_study((office, path) => {
    slow = office.with_slow_body(50s)
    (statuses, served) = tasks.all(
      () => tasks.map_index(8, at => {
        if at < 4 {
          return slow.post("/proposals", reef_study.pad_end(600_000)).status()
        }

        slow.put("{path}/lines/nets", supplies(1)).status()
      }),
      () => after(1s, () => office.with_timeout(1s).delete("{path}/lines/boat").end),
    )

    expect served is :status(200) and statuses.all(is_success)
  })
}

test "a write that waits too long for its turn is refused, and isn't made" {
  with_study((office, path) => {
    while_locked("select id from office where id = 2 for update", 25s, () => {
      statuses =
        tasks.map_index(3, at => office.put("{path}/lines/nets-{at}", supplies(1)).status())
      expect statuses.sorted() == [200, 200, 429]
    })

    expect office.get(path).int_at("budget.direct_cents") == 235_000_02
  })
}
