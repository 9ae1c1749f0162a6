import json
import server/access_test { Customer }
import server/scenarios { anonymous }
import server/test_db
import ./scene { add_account, admin, with_server }

with scenarios
with Keys, KeyChecks = scene.test_keys()

test "only an admin hands out tokens, and a token ends when it's replaced or revoked" {
  with_server(() => {
    (ana, bia) = (add_account("ana", "hydrologist"), add_account("bia", "reader"))
    expect ana.get("/posts").status() == 200 and anonymous().get("/posts").status() == 401
    expect ana.post("/accounts/2/token", "").status() == 403
    expect admin().post("/accounts/2/token", "").status() == 201
    expect ana.get("/posts").status() == 401

    expect bia.get("/posts").status() == 200
    expect admin().delete("/accounts/3/token").status() == 204
    expect bia.get("/posts").status() == 401
  })
}

test "only a hydrologist adds a post, and its name is its own" {
  with_server(() => {
    (ana, manaus) =
      (add_account("ana", "hydrologist"), `{"name":"Manaus","utc_offset_minutes":-240}`)
    for other in [admin(), add_account("otto", "observer"), add_account("rui", "reader")] {
      expect other.post("/posts", manaus).status() == 403
    }

    expect ana.post("/posts", manaus).status() == 201
    expect ana.post("/posts", manaus).text_at("code") == "name_taken"
    expect ana.post("/posts", `{"name":"Tefé","utc_offset_minutes":-721}`).status() == 400
    expect ana.get("/posts").json_at("items")
      == `[{"id":1,"name":"Manaus","utc_offset_minutes":-240}]`
  })
}

// Gives each route something to work on.
fn use_every_route(name: Str) -> Customer {
  (ana, otto) = (add_account("{name}-ana", "hydrologist"), add_account("{name}-otto", "observer"))
  rui = add_account("{name}-rui", "reader")
  body = json.object().put("name", name).put("utc_offset_minutes", -240).finish()
  post = ana.post("/posts", body).int_at("id")
  team = scene.Team { ana, otto, post }
  _ = team.calibrate(scene.zero("01T00", "10"))
  _ = team.calibrate(scene.flood_level("01T00", "11"))
  _ = team.propose(scene.straight_table("01T00", 1000))
  _ = team.propose(scene.correction("01T00", "10T00", "-0.1"))
  _ = scene.report_move(otto, "20T00", post)
  _ = ana.post("/moves/{scene.report_move(otto, "21T00", post).int_at("id")}/withdraw", "")
  _ = scene.send_readings(otto, [("01T07", "5"), ("02T07", "6")], post)
  listed = otto.get("/posts/{post}/readings?from=2020-05-01&to=2020-05-03")
  _ = otto.post("/readings/{listed.int_at("items.1.id")}/withdraw", "")
  review = ana.get("/posts/{post}/comparison?from=2020-05-01&to=2020-05-02")
  _ = scene.publish_reviewed(ana, "2020-05-02", review, post)
  for route in [
    "readings", "conversions", "daily", "floods", "published", "published/floods", "comparison",
  ] {
    _ = ana.get("/posts/{post}/{route}?from=2020-05-01&to=2020-05-03")
  }

  Customer {
    people: [ana, otto, rui],
    refused: [(rui, "POST PUT PATCH DELETE /*")],
    never_changes: [
      ([otto, rui], "select * from calibration where status <> 'proposed'"),
      ([otto, rui], "select * from gauge_move where withdrawn_at is not null"),
      ([otto, rui], "select * from revision"),
      ([otto, rui], "select * from post"),
    ],
  }
}

// This finds each route by itself, including any that are added later.
test "a reader writes nothing, and an observer decides nothing" {
  set_time_limit(5m)
  access_test.run(
    with_server,
    use_every_route,
    [:shared("/*"), :untested("/accounts/*")],
    read_rows: test_db.rows,
  )
}
