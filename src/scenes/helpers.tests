// The tests in this folder run the real server beside an empty database, on a simulated network and
// clock. A helper that more than one file needs is here, and any other is at the top of its file.
import json { Json }
import sql
import tasks
import server/db { Schema }
import server/scenarios { Reply, TestClient, as_user, wait }
import server/test_db
import ../database
import ../main
import ../proposal { Institution, Line, Person }
import ../values { Code, Name }

// ## Starting the server

const admin_token: Str = "the admin's token for tests"

pub fn with_server(scene: fn()) { with_prepared_server(scene) }

// `settings` are like "NAME=value", and `inserts` add the rows that the database starts with.
pub fn with_prepared_server(settings: [Str] = [], inserts: [Sql] = [], scene: fn()) {
  token_setting = "ADMIN_TOKEN={admin_token}"
  var all: List<Str> = [token_setting]
  all.extend(settings)
  test_db.run(main.main, database.Migrations.steps, settings: all, inserts: inserts, scene)
}

// The scene is given an office, and the path of its reef study. No letter is signed.
pub fn with_study(scene: fn(TestClient, Str)) {
  with_server(() => {
    office = add_office("north")
    scene(office, add_study(office))
  })
}

pub fn with_signed_study(scene: fn(TestClient, Str)) {
  with_study((office, path) => {
    sign_all(office, path)
    scene(office, path)
  })
}

// Eve at South and Flo at North hold no lines. All nine letters are signed.
pub fn with_eve_and_flo(scene: fn(TestClient, Str)) {
  with_study((office, path) => {
    _ = office.put("{path}/staff/eve", `{"name":"Eve","institution":"south"}`)
    _ = office.put("{path}/staff/flo", `{"name":"Flo","institution":"north"}`)
    sign_all(office, path)
    expect office.get(path).int_at("letters.valid.size") == 9
    scene(office, path)
  })
}

// ## Callers

pub fn with_token(name: Str, token: Str) -> TestClient {
  as_user(name).with_header("authorization", "Bearer {token}")
}

pub fn admin() -> TestClient { with_token("admin", admin_token) }

pub fn add_office(name: Str) -> TestClient {
  id = admin().post("/offices", json.object().put("name", name).finish()).int_at("id")
  with_token(name, admin().post("/offices/{id}/token", "").text_at("token"))
}

pub fn replace_token() -> TestClient {
  with_token("renewed", admin().post("/offices/2/token", "").text_at("token"))
}

pub fn keyed(office: TestClient, key: Str) -> TestClient {
  office.with_header("idempotency-key", key)
}

// ## Request bodies

// It has the same people and costs as the proposal in samples.tests.
pub const reef_study: Str = embed "../../examples/reef-study.json"
pub const ada_moves_west: Str = `{"new_lead":"west","lead_investigator":"ada"}`
pub const south_drops_out: Str = `{"partner":"south","successor":"west"}`
pub const to_west: Str = `{"lead_change":{"new_lead":"west","lead_investigator":"ada"}}`
pub const to_north: Str = `{"lead_change":{"new_lead":"north","lead_investigator":"ada"}}`

pub fn supplies(cents: Int, holder: Str = `{"institution":"north"}`) -> Text {
  `{"description":"Nets","category":"supplies","amount_cents":CENTS,"holder":HOLDER}`
    .replace("CENTS", "{cents}")
    .replace("HOLDER", holder)
}

pub fn with_field(body: Str, name: Str, value: Str) -> Text {
  "{body.trim_suffix("}")},\"{name}\":{value}}"
}

pub fn leaving(body: Str, ids: Str) -> Text { with_field(body, "leaving_staff", ids) }

pub fn step(key: Str, body: Str) -> Text { json.object().raw(key, body).finish() }

// A step that holds a route's body, plus the id from its path.
pub fn step_for(key: Str, id: Str, body: Str = "\{}") -> Text {
  comma = if body == "\{}" { "" } else { "," }
  step(key, "\{\"id\":\"{id}\"{comma}{body[1..]}")
}

pub fn revision(steps: [Text]) -> Text { json.object().raw_list("steps", steps).finish() }

pub fn fitted(steps: [Text], ceiling_cents: Int, trim: Str) -> Text {
  fit = json.object().put("ceiling_cents", ceiling_cents).raw("trim", trim)
  json.object().raw_list("steps", steps).object("fit", fit).finish()
}

// ## Sending requests

// Returns the new proposal's path.
pub fn add_study(office: TestClient, body: Str = reef_study) -> Text {
  "/proposals/{office.post("/proposals", body).int_at("id")}"
}

// Records each letter that has never been signed.
pub fn sign_all(office: TestClient, path: Str) {
  shown = office.get(path)
  for at in 0..shown.int_at("letters.unsigned.size") {
    expect office.post("{path}/letters", shown.json_at("letters.unsigned.{at}")).status() == 204
  }
}

pub fn set_deadline(office: TestClient, path: Str, deadline: Moment) {
  expect office.patch(path, json.object().put("deadline", "{deadline}").finish()).status() == 200
}

// Sends a change to its preview and then to its route, and expects the same reply from both.
pub fn previewed(office: TestClient, route: Str, body: Str) -> Reply {
  preview = office.post("{route}/preview", body)
  reply = office.post(route, body)
  expect (preview.status(), preview.body) == (reply.status(), reply.body)
  reply
}

// Expects the same refusal from the route and its preview, and that nothing is saved.
pub fn refused_revision(office: TestClient, path: Str, body: Str) -> Reply {
  before = office.get(path).body
  reply = previewed(office, "{path}/revision", body)
  expect not is_success(reply.status()) and office.get(path).body == before
  reply
}

// ## Reading replies

pub fn is_success(status: Int) -> Bool { 200 <= status < 300 }

pub fn refusal(reply: Reply) -> Text { "{reply.status()} {reply.text_at("code")}" }

pub fn refusal_and_field(reply: Reply) -> Text { "{refusal(reply)} {reply.text_at("field")}" }

// Returns one field of each item in a reply's list.
pub fn listed(reply: Reply, list: Str, field: Str) -> Text {
  List.filled_by(reply.int_at("{list}.size"), at => reply.text_at("{list}.{at}.{field}")).join(" ")
}

// A proposal as it's sent to the server, and shown by it.
pub data Entered is Json {
  title: Name,
  sponsor: Name,
  deadline: Moment,
  lead: Code,
  lead_investigator: Code,
  institutions: Map<Code, Institution>,
  staff: Map<Code, Person>,
  lines: Map<Code, Line>,
}

pub fn stored_staff(office: TestClient, path: Str) -> Text {
  json.decode<Entered>(office.get(path).body).staff.keys().join(" ")
}

// ## Every route

// A route that's on a proposal has its id in the path. A new token ignores any idempotency key.
pub table Purpose | is_on_proposal: Bool | saves: Bool | has_deadline: Bool | keeps_reply: Bool {
  create          | false                | true        | true               | true
  list            | false                | false       | false              | false
  show            | true                 | false       | false              | false
  preview         | true                 | false       | true               | false
  change          | true                 | true        | true               | true
  delete          | true                 | true        | false              | true
  new_office      | false                | true        | false              | true
  new_token       | false                | true        | false              | false
}

pub data Call { purpose: Purpose, method: Text, path: Text, body: Text }

pub fn Call.new(purpose: Purpose, method: Str, path: Str, body: Str = "") -> Call {
  Call { purpose, method, path, body }
}

// Returns a client who may make this call.
pub fn Call.caller(self, office: TestClient) -> TestClient {
  if @purpose is :new_office | :new_token { admin() } else { office }
}

pub fn Call.send(self, client: TestClient) -> Reply { client.call(@method, @path, @body) }

// Returns a call to each route that needs a token, given the first office and a new reef study's
// path. They all work, in this order.
pub fn every_call(office: TestClient, path: Str) -> List<Call> {
  _ = office.put("{path}/staff/ed", `{"name":"Ed","institution":"north"}`)
  east = `{"name":"East","overhead":{"rate_percent":10}}`
  [
    Call(:create, "POST", "/proposals", reef_study),
    Call(:list, "GET", "/proposals"),
    Call(:show, "GET", path),
    Call(:change, "POST", "{path}/letters", office.get(path).json_at("letters.unsigned.0")),
    Call(:change, "PATCH", path, `{"title":"Lagoon study"}`),
    Call(:change, "PUT", "{path}/lead-investigator", `{"person":"ben"}`),
    Call(:change, "PUT", "{path}/institutions/east", east),
    Call(:change, "PUT", "{path}/staff/flo", `{"name":"Flo","institution":"north"}`),
    Call(:change, "DELETE", "{path}/staff/ed"),
    Call(:change, "PUT", "{path}/lines/nets", supplies(1)),
    Call(:change, "DELETE", "{path}/lines/boat"),
    Call(:preview, "POST", "{path}/withdrawal/preview", south_drops_out),
    Call(:change, "POST", "{path}/withdrawal", south_drops_out),
    Call(:preview, "POST", "{path}/lead-change/preview", ada_moves_west),
    Call(:change, "POST", "{path}/lead-change", ada_moves_west),
    Call(:preview, "POST", "{path}/revision/preview", revision([to_north])),
    Call(:change, "POST", "{path}/revision", revision([to_north])),
    Call(:delete, "DELETE", path),
    Call(:new_office, "POST", "/offices", `{"name":"west"}`),
    Call(:new_token, "POST", "/offices/2/token"),
  ]
}

pub fn calls_on_proposal(office: TestClient, path: Str) -> List<Call> {
  every_call(office, path).filter(call => call.purpose.is_on_proposal)
}

// ## Waiting

pub fn after<R>(delay: Duration, step: fn() -> R) -> R {
  wait(delay)
  step()
}

// Runs `scene` while another session holds a lock, which it lets go after `span`.
pub fn while_locked(lock: sql.Statement, span: Duration = 5s, scene: concurrent fn()) {
  var session = test_db.of_scene()
  session.idle_transaction_timeout = none
  with db.Pool = db.new_pool(), db.Db = session {
    _ = tasks.all(
      () => db.transaction_no_retry(tx => {
        _ = tx.execute_and_count(lock)
        wait(span)
      }),
      () => after(100ms, scene),
    )
  }
}
