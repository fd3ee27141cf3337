// Requests that are refused before their route runs, for a query or for the size of their body.
import server/scenarios { anonymous }
import server/test_db
import ./helpers {
  Call, ada_moves_west, add_office, every_call, is_success, reef_study, revision, south_drops_out,
  to_west, with_server, with_signed_study, with_study,
}

with scenarios

table QueryPart | text: Str {
  name          | "preview"
  value         | "true"
  equals        | "="
  ampersand     | "&"
  semicolon     | ";"
  question_mark | "?"
  plus          | "+"
  escape        | "%20"
  bad_escape    | "%"
}

type QueryParts = List<QueryPart> where 1 <= it.size <= 4

test "a write that asks for a preview in its query is refused, and a bare ? is no query" {
  with_signed_study((office, path) => {
    for (method, route, body) in [
      ("POST", "/lead-change?preview=true", ada_moves_west),
      ("POST", "/lead-change/preview?x=1", ada_moves_west),
      ("POST", "/revision?dry_run=1", revision([to_west])[..]),
      ("DELETE", "/lines/boat?preview", ""),
      ("DELETE", "?preview=true", ""),
    ] {
      expect office.call(method, "{path}{route}", body).status() == 400
    }

    shown = office.get("{path}?x=1")
    expect shown.text_at("lead") == "north" and shown.int_at("budget.total_cents") == 359_500_00
    expect shown.int_at("letters.valid.size") == 7
    expect office.post("{path}/lead-change?", ada_moves_west).int_at("budget.total_cents")
      == 388_800_00
  })
}

test "a write's query is refused before its path or its caller's role, but a GET's isn't" {
  with_server(() => {
    office = add_office("north")
    expect office.post("/nowhere?x=1", "").status() == 400
    expect office.post("/offices?x=1", `{"name":"west"}`).status() == 400
    expect office.get("/nowhere?x=1").status() == 404
  })
}

test "whatever its route and its query, a write that has one saves nothing" (parts: QueryParts) {
  set_time_limit(10m)
  query = parts.map(part => part.text).join("")
  with_study((office, path) => {
    for call in every_call(office, path).filter(call => call.method != "GET") {
      (client, before) = (call.caller(office), test_db.read_rows())
      with_query = Call { ..call, path: "{call.path}?{query}" }
      expect with_query.send(client).status() == 400
      expect with_query.send(anonymous()).status() == 401
      expect test_db.read_rows() == before

      // So it was only the query that was refused.
      expect is_success(Call { ..call, path: "{call.path}?" }.send(client).status())
    }
  })
}

test "a body is refused only past its route's limit" {
  with_study((office, path) => {
    for (route, body, most) in [
      ("/proposals", reef_study, 10 << 20),
      ("{path}/withdrawal"[..], south_drops_out, 512 << 10),
      ("{path}/revision/preview"[..], `{"steps":[]}`, 512 << 10),
      ("{path}/revision"[..], `{"steps":[]}`, 512 << 10),
    ] {
      expect office.post(route, body.pad_end(most + 1)).status() == 413
      expect is_success(office.post(route, body.pad_end(most)).status())
    }
  })
}
