// Offices and their tokens. searches.tests also tries each route as another office.
import sql
import tasks
import server/scenarios { anonymous }
import ./helpers {
  Call, ada_moves_west, add_office, add_study, admin, after, calls_on_proposal, every_call,
  reef_study, replace_token, while_locked, with_prepared_server, with_server, with_study,
  with_token,
}

with scenarios

test "only the admin adds offices and hands out tokens, and a new token ends the last one" {
  with_server(() => {
    office = add_office("north")
    expect anonymous().post("/offices", `{"name":"west"}`).status() == 401
    expect office.post("/offices", `{"name":"west"}`).status() == 403
    expect admin().post("/offices", `{"name":" "}`).status() == 400
    expect office.post("/offices/2/token", "").status() == 403
    expect admin().post("/offices/2/token", "").status() == 201
    expect office.post("/offices/2/token", "").status() == 401
  })
}

test "the admin's own office can't be given a token, and keeps its proposals" {
  with_server(() => {
    path = add_study(admin())
    refused = admin().post("/offices/1/token", "")
    expect refused.status() == 404 and refused.body == admin().post("/offices/9/token", "").body
    expect admin().get(path).status() == 200
  })
}

test "a token that an earlier build handed out for the admin's office opens nothing" {
  inserts: [Sql] = [
    "update office set token_hash = sha256('the token that office 1 was given') where id = 1",
    "insert into office (name, token_hash) values ('north', sha256('the token that office 2 was given'))",
  ]

  with_prepared_server(inserts: inserts, () => {
    path = add_study(admin())
    expect with_token("north", "the token that office 2 was given").get("/proposals").status()
      == 200

    stray = with_token("stray", "the token that office 1 was given")
    for call in every_call(admin(), path) { expect call.send(stray).status() == 401 }
    expect admin().get(path).status() == 200
  })
}

test "the admin's token doesn't open an office's proposal, but a token that it hands out does" {
  with_study((office, path) => {
    calls = calls_on_proposal(office, path)
    before = office.get(path)
    expect admin().get("/proposals").int_at("items.size") == 0
    for call in calls { expect call.send(admin()).status() == 404 }
    expect office.get(path).body == before.body

    // The same calls work with the office's new token, so it was only the caller that was refused.
    renewed = replace_token()
    for call in calls {
      expect call.send(office).status() == 401
      expect call.send(renewed).status() is 200 | 204
    }
  })
}

// ## Replacing a token

test "a lead change whose body is still arriving when its token is replaced isn't made" {
  with_study((office, path) => {
    (late, renewed) = tasks.all(
      () => office.with_slow_body(1s).post("{path}/lead-change", ada_moves_west),
      () => after(200ms, replace_token),
    )

    expect late.status() == 401 and renewed.get(path).text_at("lead") == "north"
  })
}

test "a token's new writes can't hold off its replacement" {
  with_server(() => {
    office = add_office("north")
    while_locked("lock table budget_line", () => {
      (first, _, second) = tasks.all(
        () => office.post("/proposals", reef_study),
        () => after(1s, replace_token),
        () => after(2s, () => office.post("/proposals", reef_study)),
      )

      expect (first.status(), second.status()) == (201, 401)
    })
  })
}

test "no route answers a request whose token was replaced while it was arriving" {
  with_server(() => {
    var office = add_office("north")
    path = add_study(office)
    for call in calls_on_proposal(office, path) {
      (late, renewed) = tasks.all(
        () => Call { ..call, body: call.body.pad_end(10) }.send(office.with_slow_body(1s)),
        () => after(200ms, replace_token),
      )

      office = renewed
      expect late.status() == 401
      expect call.send(office).status() is 200 | 204
    }
  })
}

test "once a token has been replaced, no write of its that was held up is saved" {
  with_server(() => {
    var office = add_office("north")
    path = add_study(office)
    for call in calls_on_proposal(office, path) {
      while_locked("lock table proposal in exclusive mode", () => {
        (reply, (renewed, shown)) = tasks.all(
          () => call.send(office),
          () => after(1s, () => {
            renewed = replace_token()
            (renewed, renewed.get(path).body)
          }),
        )

        expect reply.status() is 200 | 204
        expect renewed.get(path).body == shown
      })

      office = replace_token()
    }
  })
}
