// The library's searches of every route, for a leak between offices or a 500.
import server/access_test { Customer }
import server/request_search
import server/scenarios
import server/two_worlds
import ../overhead { Category }
import ./helpers {
  ada_moves_west, add_office, add_study, admin, fitted, reef_study, sign_all, south_drops_out, step,
  step_for, supplies, to_north, with_server,
}

with scenarios

// `two_worlds` tries this proposal's words in each input of each route, so it has very few.
const small_study: Str = """
  \{"title":"a","sponsor":"a","deadline":"2099-01-01T00:00:00Z","lead":"a","lead_investigator":"a",
  "institutions":\{"a":\{"name":"a","overhead":\{"rate_percent":0}},
  "b":\{"name":"b","overhead":\{"rate_percent":0}}},"staff":\{"a":\{"name":"a","institution":"a"}}}
  """

// Sends each route a request that works, for the searches to copy.
fn set_up_office(name: Str) -> Customer {
  office = add_office(name)
  body = reef_study.replace("Reef", name).replace("Ocean", name)
  for category in Category.all {
    _ = add_study(office, body.replace(`"salary",`, "\"{category.name}\","))
  }

  path = add_study(office, body)
  _ = office.get("/proposals?after={office.get("/proposals?limit=1").text_at("next")}")
  east = `{"name":"East","overhead":{"rate_percent":10,"excluded_categories":["travel","other"]}}`
  _ = office.put("{path}/institutions/east", east)
  _ = office.put("{path}/staff/ed", `{"name":"Ed","institution":"north"}`)
  _ = office.put("{path}/lines/nets", supplies(1))
  _ = office.delete("{path}/staff/ed")
  _ = office.delete("{path}/lines/nets")

  lead_change = ada_moves_west.replace(
    "}",
    `,"moving_staff":["di"],"moving_lines":["boat"],"former_lead_leaves":true}`,
  )
  every_step: List<Text> = [
    step_for("put_institution", "bay", east),
    step_for("put_person", "ed", `{"name":"Ed","institution":"bay"}`),
    step_for("put_line", "nets", supplies(1)),
    step("lead_change", `{"new_lead":"bay","lead_investigator":"ed"}`),
    to_north,
    step("withdrawal", `{"partner":"bay","successor":"north"}`),
    step("lead_investigator", `{"person":"ben"}`),
    step("details", `{"title":"Lagoon study"}`.replace("Lagoon", name)),
    step_for("remove_person", "ed"),
    step_for("remove_line", "nets"),
  ]

  for (route, sent) in [
    ("revision", fitted(every_step, 359_000_00, `[{"line":"boat","floor_cents":1}]`)),
    ("lead-change", lead_change),
    ("withdrawal", south_drops_out),
  ] {
    _ = office.post("{path}/{route}/preview", sent)
    _ = office.post("{path}/{route}", sent)
  }

  _ = office.put("{path}/lead-investigator", `{"person":"cy"}`)
  sign_all(office, path)
  Customer { people: [office] }
}

test "no reply or refusal tells another office, or the admin, whether a proposal is there" {
  set_time_limit(10m)
  two_worlds.run(with_server, worlds => {
    (owner, other) = (add_office("north"), add_office("west"))

    // It's added in both worlds, since an id does tell how many have been added (NOTES.md).
    path = add_study(owner, small_study)
    _ = worlds.secretly(owner, outsiders: [other, admin()], () => owner.delete(path))
    for outsider in [other, admin()] { _ = outsider.delete("{path}/staff/a") }
  })
}

test "each route keeps offices apart" {
  set_time_limit(10m)

  // Only the admin may call these, which offices.tests checks.
  access_test.run(with_server, set_up_office, [:untested("/offices/*")])
}

test "no sequence of requests gets a 500" (seed: request_search.Seed) {
  set_time_limit(10m)
  request_search.run(
    with_server,
    seed,
    set_up_office,
    except: ["POST /offices", "POST /offices/:id/token"],
    requests: 100,
  )
}
