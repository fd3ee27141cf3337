// Replies that are kept for repeats, and each office's allowance of them.
import json
import tasks
import server/scenarios { TestClient, wait }
import server/test_db
import ./helpers {
  Call, add_office, add_study, admin, calls_on_proposal, every_call, is_success, keyed, reef_study,
  refusal, sign_all, supplies, with_prepared_server,
}

with scenarios

// Each office is allowed 3 MiB of them.
fn with_small_allowance(scene: fn()) {
  with_prepared_server(settings: ["KEPT_REPLIES_MIB=3"], scene)
}

// Each report on this proposal is about 250 KB, with the usual number of people.
fn wordy_study(people: Size = 200) -> Text {
  person = json.object().put("name", "𝄞".repeat(300)).put("institution", "north").finish()
  staff = List.filled_by(people, at => "\"p{at}\": {person},").join("")
  reef_study.replace(`"staff": {`, `"staff": {` + staff)
}

fn kept_bytes() -> Int {
  test_db.rows("select coalesce(sum(length(response)), 0) from acted_once")[0][0]?.to_int()
    else panic("a sum is a number")
}

fn spend_allowance(office: TestClient) {
  statuses =
    List.filled_by(4, at => keyed(office, "spend-{at}").post("/proposals", wordy_study()).status())
  expect statuses.last() == 429
}

// Sends each call under a key of its own, and returns each reply's status and body.
fn send_keyed(office: TestClient, calls: [Call], prefix: Str) -> List<(Int, Text)> {
  List.filled_by(calls.size, at => {
    reply = calls[at].send(keyed(calls[at].caller(office), "{prefix}-{at}"))
    (reply.status(), reply.body)
  })
}

test "empty edits under new idempotency keys can't fill the database" {
  with_small_allowance(() => {
    office = add_office("north")
    path = add_study(office, wordy_study())
    for at in 0..20 { _ = keyed(office, "{at}").patch(path, "\{}") }

    expect 0 < kept_bytes() <= 3 << 20
  })
}

test "an office's kept replies stay within its allowance, and past it only keys are refused" {
  with_small_allowance(() => {
    (office, other) = (add_office("north"), add_office("west"))
    body = wordy_study()
    (wordy, path) = (add_study(office, body), add_study(office))
    calls = calls_on_proposal(office, path)

    (method, route, sent) =
      each([("POST", "/proposals", body[..]), ("PUT", "{wordy}/lines/nets"[..], supplies(1)[..])])
    statuses = tasks.map_index(20, at => keyed(office, "{at}").call(method, route, sent).status())
    expect is_success(statuses.sorted()[0]) and 0 < kept_bytes() <= 3 << 20

    for call in calls {
      expect call.send(keyed(office, "new")).status() == if call.purpose.saves { 429 } else { 200 }
      expect is_success(call.send(office).status())
    }

    expect keyed(other, "new").post("/proposals", reef_study).status() == 201
    wait(24h, jumps: 2)
    expect keyed(office, "new").post("/proposals", reef_study).status() == 201
  })
}

test "a repeat gets its first reply once the allowance is spent, and a new key is still refused" {
  with_small_allowance(() => {
    office = add_office("north")
    first = keyed(office, "first").post("/proposals", reef_study)
    path = "/proposals/{first.int_at("id")}"
    var edits = 0
    while keyed(office, "{edits}").patch(path, "\{\"title\":\"{edits}\"}").status() == 200 {
      edits += 1
    }

    repeat = keyed(office, "first").post("/proposals", reef_study)
    expect repeat.status() == 201 and repeat.body == first.body
    expect office.get("/proposals").int_at("items.size") == 1

    expect keyed(office, "new").patch(path, `{"title":"Lagoon study"}`).status() == 429
    expect office.get(path).text_at("title") == "{edits - 1}"

    // As README.md says, the last 2,050 KiB aren't used, and each of these replies counts as 3.
    expect edits + 1 == (3 * 1024 - 2050) / 3 + 1
  })
}

test "spending the allowance changes no repeat's reply, on any route, and lets no new key through" {
  with_small_allowance(() => {
    office = add_office("north")
    path = add_study(office)

    // Deleting the proposal withholds the replies that show it.
    is_deleted = each(false, true)
    var calls = every_call(office, path).filter(call => {
      call.purpose.keeps_reply and (is_deleted or call.purpose != :delete)
    })

    // This one's reply is too large to keep.
    calls.push(Call(:create, "POST", "/proposals", wordy_study(490)))

    expect send_keyed(office, calls, "first").all(((status, _)) => is_success(status))
    repeated = send_keyed(office, calls, "first")
    expect repeated.last()?.1.contains("already_done") == true

    for client in [office, admin()] { spend_allowance(client) }
    before = (test_db.read_rows(), kept_bytes())
    expect send_keyed(office, calls, "first") == repeated
    expect send_keyed(office, calls, "new").all(((status, _)) => status == 429)
    expect (test_db.read_rows(), kept_bytes()) == before
  })
}

test "writes that are sent twice at once, as the allowance runs out, are each told if they were saved" {
  with_small_allowance(() => {
    office = add_office("north")
    body = wordy_study()
    statuses =
      tasks.map_index(12, at => keyed(office, "{at % 6}").post("/proposals", body).status())
    expect statuses[..6] == statuses[6..] and statuses.has(429)
    expect statuses[..6].count(status => status == 201)
      == office.get("/proposals").int_at("items.size")
    expect 0 < kept_bytes() <= 3 << 20
  })
}

test "a new key gets 429 for a spent allowance before its write is refused for anything in it" {
  with_small_allowance(() => {
    office = add_office("north")
    path = add_study(office)
    for client in [office, admin()] { spend_allowance(client) }
    for reply in [
      keyed(office, "new").patch(path, `{"title":null}`),
      keyed(office, "new").delete("/proposals/999"),
      keyed(office, "new")
        .post("/proposals", reef_study.replace(`"lead": "north"`, `"lead": "east"`)),
      keyed(admin(), "new").post("/offices/2/token", ""),
    ] {
      expect reply.status() == 429 and reply.header("retry-after").to_int() is not none
    }
  })
}

test "a spent allowance doesn't hide a reused key, a 403 or a 413" {
  with_small_allowance(() => {
    office = add_office("north")
    path = add_study(office)
    sign_all(office, path)
    expect keyed(office, "k").patch(path, `{"title":"A"}`).status() == 200
    expect refusal(keyed(office, "k").patch(path, `{"title":"B"}`)) == "409 key_reused"

    spend_allowance(office)
    expect refusal(keyed(office, "k").patch(path, `{"title":"B"}`)) == "409 key_reused"
    expect keyed(office, "new").post("/offices", `{"name":"west"}`).status() == 403
    too_large = `{"title":"B"}`.pad_end((512 << 10) + 1)
    expect keyed(office, "new").patch(path, too_large).status() == 413
    expect office.get(path).text_at("title") == "A"
  })
}
