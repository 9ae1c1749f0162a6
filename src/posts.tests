import keys { KeyChecks }
import server/scenarios
import ./scene { Team, column, publish_days, send_readings, set_up, with_server }

with scenarios
with Keys, KeyChecks = scene.test_keys()

const dates: Str = "from=2020-05-01&to=2020-05-03"

// The replies of every route that reads one post.
fn everything(team: Team) -> List<Text> {
  routes = scene.read_routes + ["revisions/1", "revisions/2"]
  routes.map(route => team.otto.get("/posts/{team.post}/{route}?{dates}").body)
}

// Gives a post one of everything, at the same times whatever the post, and publishes it twice.
fn fill(team: Team, zero: Str, height: Str) {
  for body in [
    scene.zero("01T00", zero),
    scene.straight_table("01T00", 1000),
    scene.correction("02T07", "03T07", "-0.1"),
    scene.flood_level("01T00", "12"),
  ] {
    _ = team.calibrate(body)
  }

  expect send_readings(team.otto, [("01T07", height), ("02T07", "3")], team.post).int_at("added")
    == 2
  expect publish_days(team.ana, 1, 3, team.post).body
    == `{"number":1,"changed_days":3,"step_allowed":false}`
  expect send_readings(team.otto, [("03T07", "4")], team.post).int_at("added") == 1
  expect publish_days(team.ana, 1, 3, team.post).body
    == `{"number":2,"changed_days":1,"step_allowed":false}`
}

fn flows(team: Team, route: Str) -> List<Text> {
  column(team.otto.get("/posts/{team.post}/{route}?{dates}"), "days", "flow_m3s")
}

test "what's done at one post never shows at another" {
  with_server(() => {
    manaus = set_up()
    tefe = manaus.add_post("Tefé", -240)
    empty = everything(tefe)
    fill(manaus, "10", "1")
    expect everything(tefe) == empty

    filled = everything(manaus)
    fill(tefe, "11", "5")
    for route in ["daily", "published"] {
      expect flows(manaus, route) == ["100.000", "300.000", "390.000"]
      expect flows(tefe, route) == ["600.000", "400.000", "490.000"]
    }

    expect scene.report_move(tefe.otto, "02T00", tefe.post).status() == 200
    expect publish_days(tefe.ana, 1, 3, tefe.post).body
      == `{"number":3,"changed_days":2,"step_allowed":false}`
    expect everything(manaus) == filled
  })
}

test "a zero stands on its own post's move" {
  with_server(() => {
    manaus = set_up()
    tefe = manaus.add_post("Tefé", -240)
    move = scene.report_move(manaus.otto, "01T00").int_at("id")
    _ = tefe.calibrate(scene.zero("01T00", "10"))
    own = tefe.otto.get("/posts/{tefe.post}/moves").int_at("items.0.id")
    expect tefe.ana.post("/moves/{own}/withdraw", "").status() == 409
    expect manaus.ana.post("/moves/{move}/withdraw", "").status() == 204
  })
}
