import server/access_test { Customer }
import server/request_search
import server/scenarios { TestClient, anonymous }
import server/test_db
import ./scene { add_account, admin, river_rows, with_server }

with scenarios
with Keys, KeyChecks = scene.test_keys()

test "only an admin hands out tokens, and a token ends when it's replaced or revoked" {
  with_server(() => {
    (ana, bia) = (add_account("ana", "hydrologist"), add_account("bia", "reader"))
    expect ana.get("/posts").status() == 200 and anonymous().get("/posts").status() == 401
    expect ana.post("/accounts/2/token", "").status() == 403
    expect admin().post("/accounts/2/token", "").status() == 201
    expect ana.get("/posts").status() == 401

    expect bia.get("/posts").status() == 200
    expect admin().delete("/accounts/3/token").status() == 204
    expect bia.get("/posts").status() == 401
  })
}

test "only a hydrologist adds a post, and its name is its own" {
  with_server(() => {
    (ana, manaus) =
      (add_account("ana", "hydrologist"), `{"name":"Manaus","utc_offset_minutes":-240}`)
    for other in [admin(), add_account("otto", "observer"), add_account("rui", "reader")] {
      expect other.post("/posts", manaus).status() == 403
    }

    expect ana.post("/posts", manaus).status() == 201
    expect ana.post("/posts", manaus).text_at("code") == "name_taken"
    expect ana.post("/posts", `{"name":"Tefé","utc_offset_minutes":-721}`).status() == 400
    expect ana.get("/posts").json_at("items")
      == `[{"id":1,"name":"Manaus","utc_offset_minutes":-240}]`
  })
}

// Gives each route something to work on.
fn use_every_route(name: Str) -> Customer {
  (ana, otto) = (add_account("{name}-ana", "hydrologist"), add_account("{name}-otto", "observer"))
  rui = add_account("{name}-rui", "reader")
  team = scene.Team { ana, otto }.add_post(name, -240)
  post = team.post
  _ = team.add_post("{name} upstream", -240)
  _ = team.calibrate(scene.zero("01T00", "10"))
  _ = team.calibrate(scene.flood_level("01T00", "11"))
  _ = team.propose(scene.straight_table("01T00", 1000))
  _ = team.propose(scene.correction("01T00", "10T00", "-0.1"))
  _ = team.propose(scene.interpolation("01T00", "48"))
  _ = scene.report_move(otto, "20T00", post)
  _ = ana.post("/moves/{scene.report_move(otto, "21T00", post).int_at("id")}/withdraw", "")
  _ = scene.send_readings(otto, [("01T07", "5"), ("02T07", "6")], post)
  listed = otto.get("/posts/{post}/readings?from=2020-05-01&to=2020-05-03")
  _ = otto.post("/readings/{listed.int_at("items.1.id")}/withdraw", "")

  // The reading changes a published day, so the first revision's request can be tried again.
  _ = scene.publish_days(ana, 1, 1, post)
  review = ana.get("/posts/{post}/comparison?from=2020-05-01&to=2020-05-02")
  _ = scene.publish_reviewed(ana, "2020-05-02", review, post)
  _ = scene.publish_days(ana, 3, 3, post, allow_step: true)
  unwilling = `{"from":"2020-05-04","to":"2020-05-04","reason":"routine","allow_step":false}`
  _ = ana.post("/posts/{post}/revisions", unwilling)
  _ = scene.send_readings(ana, [("01T17", "7")], post)

  dates = "from=2020-05-01&to=2020-05-03"
  for route in ["daily", "floods", "published", "published/floods", "comparison"] {
    _ = ana.get("/posts/{post}/{route}?{dates}")
  }

  turn_page(admin(), "/accounts?limit=1")
  turn_page(ana, "/posts?limit=1")
  for route in ["calibrations", "moves", "revisions"] {
    turn_page(ana, "/posts/{post}/{route}?limit=1")
  }

  for route in ["readings", "conversions"] {
    turn_page(ana, "/posts/{post}/{route}?limit=1&{dates}")
  }

  Customer {
    people: [ana, otto, rui],
    staff: [admin()],
    staff_only: ["/accounts/*"],
    refused: [
      (rui, "POST PUT PATCH DELETE /*"),
      (admin(), "POST PUT PATCH DELETE /* except /accounts/*"),
    ],
    never_changes: [
      ([otto, rui], "select * from calibration where status <> 'proposed'"),
      ([otto, rui], "select * from gauge_move where withdrawn_at is not null"),
      ([otto, rui], "select * from revision"),
      ([otto, rui], "select * from published_day"),
      ([otto, rui], "select * from post"),
      (
        [otto, rui],
        "select * from reading where submitted_by in (select id from account where role = 'hydrologist')",
      ),
    ],
  }
}

fn turn_page(client: TestClient, list: Str) {
  first = client.get(list)
  second = client.get("{list}&after={first.text_at("next")}")
  expect second.json_at("items.0") != first.json_at("items.0")
}

// This finds each route by itself, including any that are added later. It makes up each kind of
// calibration too, but can't make up a table's rising points, and says so. The next test has one.
test "a reader writes nothing, and an observer decides nothing" {
  set_time_limit(5m)
  access_test.run(with_server, use_every_route, [:shared("/*")], read_rows: test_db.rows)
}

test "no request breaks a rule, panics or gets a 500" (seed: request_search.Seed) {
  set_time_limit(5m)
  request_search.run(with_server, seed, use_every_route, requests: 150)
}

// The request is a good one, since it works for `allowed` after the others have been refused.
fn expect_only(allowed: TestClient, refused: [TestClient], path: Str, body: Str = "") {
  before = river_rows()
  expect anonymous().post(path, body).status() == 401
  for client in refused { expect client.post(path, body).status() == 403 }
  expect river_rows() == before
  expect 200 <= allowed.post(path, body).status() <= 204 and river_rows() != before
}

test "each write of river data works for its role, and saves nothing for any other" {
  with_server(() => {
    scene.Team { ana, otto, .. } = scene.set_up()
    outsiders: List<TestClient> = [add_account("rui", "reader"), admin()]
    all_but_ana = outsiders + [otto]
    expect_only(ana, all_but_ana, "/posts", `{"name":"Tefé","utc_offset_minutes":-240}`)
    expect_only(otto, outsiders, "/posts/1/moves", `{"at":"2020-05-20T00:00:00Z"}`)
    expect_only(ana, all_but_ana, "/moves/1/withdraw")

    readings = `{"readings":[{"at":"2020-05-01T12:00:00Z","height_m":5}]}`
    expect_only(otto, outsiders, "/posts/1/readings", readings)
    expect_only(otto, outsiders + [add_account("olga", "observer")], "/readings/1/withdraw")
    expect_only(ana, all_but_ana, "/readings/1/restore")
    expect_only(ana, all_but_ana, "/readings/2/withdraw")

    for i, terms in [
      scene.zero("01T00", "10"),
      scene.straight_table("01T00", 1000),
      scene.correction("01T00", "10T00", "-0.1"),
      scene.flood_level("01T00", "11"),
      scene.interpolation("01T00", "48"),
    ] {
      expect_only(otto, outsiders, "/posts/1/calibrations", terms)
      expect_only(ana, all_but_ana, "/calibrations/{i + 1}/approve")
      expect_only(ana, all_but_ana, "/calibrations/{i + 1}/withdraw")
    }

    revision = `{"from":"2020-05-01","to":"2020-05-02","reason":"routine"}`
    expect_only(ana, all_but_ana, "/posts/1/revisions", revision)
  })
}

test "a write to a row that isn't there gets 404, but only from a caller who may make it" {
  with_server(() => {
    (ana, rui) = (scene.with_readings([("01T12", "2")]).ana, add_account("rui", "reader"))
    for path in [
      "/readings/9999/withdraw",
      "/readings/9999/restore",
      "/moves/9999/withdraw",
      "/calibrations/9999/approve",
      "/calibrations/9999/withdraw",
    ] {
      expect [ana, rui, anonymous()].map(client => client.post(path, "").status())
        == [404, 403, 401]
    }
  })
}

test "any account reads a post's data, and nobody else does" {
  with_server(() => {
    team = scene.set_up()
    _ = scene.publish_days(team.ana, 1, 2)
    clients = [team.ana, team.otto, add_account("rui", "reader"), admin()]
    for route in scene.read_routes + ["revisions/1"] {
      path = "/posts/1/{route}?from=2020-05-01&to=2020-05-02"
      for client in clients { expect client.get(path).status() == 200 }
      expect anonymous().get(path).status() == 401
    }
  })
}
