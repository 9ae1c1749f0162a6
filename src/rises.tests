// How far the river rose or fell since the day before.
import keys { KeyChecks }
import server/scenarios { Reply }
import ./scene { Team, column, publish_days, send_readings, straight_table, with_server, zero }

with scenarios
with Keys, KeyChecks = scene.test_keys()

fn with_readings(readings: [(Str, Str)]) -> Team {
  team = scene.set_up()
  for body in [
    zero("01T00", "10"),
    scene.flood_level("01T00", "15"),
    straight_table("01T00", 10_000),
  ] {
    _ = team.calibrate(body)
  }

  expect send_readings(team.otto, readings).int_at("added") == readings.size
  team
}

fn with_four_days() -> Team {
  with_readings([("01T12", "2"), ("02T12", "2.35"), ("03T12", "2.35"), ("04T12", "2.1")])
}

const four_rises: Str = "null 0.350 0.000 -0.250"

fn ask(team: Team, route: Str, first: Int, last: Int, more: Str = "") -> Reply {
  team.otto.get("/posts/1/{route}?from=2020-05-0{first}&to=2020-05-0{last}{more}")
}

fn rises(series: Reply) -> Text { column(series, "days", "rise_m").join(" ") }

// `side` is "before" or "after".
fn changed_rises(reply: Reply, side: Str) -> Text {
  column(reply, "changes", "{side}.rise_m").join(" ")
}

// From the 1st. Each is the same when its day is asked for alone.
fn daily_rises(team: Team, last: Int) -> Text {
  together = rises(ask(team, "daily", 1, last))
  expect List.filled_by(last, i => rises(ask(team, "daily", i + 1, i + 1))).join(" ") == together
  together
}

test "a rise goes by the real level, so a correction doesn't affect it" {
  with_server(() => {
    team = with_four_days()
    expect daily_rises(team, 4) == four_rises
    _ = team.calibrate(scene.correction("01T00", "05T00", "-0.4"))
    expect daily_rises(team, 4) == four_rises
  })
}

test "a rise never reaches back over a missing day, but a filled one counts" {
  with_server(() => {
    team = with_readings([("01T12", "2"), ("02T12", "2.48"), ("04T12", "3.44"), ("05T12", "3.92")])
    expect daily_rises(team, 5) == "null 0.480 null null 0.480"

    _ = team.calibrate(scene.interpolation("01T00", "48"))
    third = ask(team, "daily", 3, 3)
    expect third.text_at("days.0.method") == "filled"
    expect third.json_at("days.0.level_m") == "12.960"
    expect daily_rises(team, 5) == "null 0.480 0.480 0.480 0.480"
  })
}

test "a rise goes by the levels as they're shown" {
  with_server(() => {
    team = with_readings([
      ("01T07", "2"),
      ("01T17", "2.001"),
      ("02T07", "2.001"),
      ("02T12", "2.001"),
      ("02T17", "2.002"),
    ])
    expect column(ask(team, "daily", 1, 2), "days", "level_m") == ["12.001", "12.001"]
    expect daily_rises(team, 2) == "null 0.000"
  })
}

test "a rise needs no flow" {
  with_server(() => {
    team = with_readings([("01T12", "9.5"), ("02T12", "10.5"), ("03T12", "9.75")])
    series = ask(team, "daily", 1, 3)
    expect series.text_at("days.1.no_flow") == "above_table"
    expect series.json_at("days.1.flow_m3s") == "null"
    expect daily_rises(team, 3) == "null 1.000 -0.750"
  })
}

test "rises are shown in the published series, in a revision and in a comparison" {
  with_server(() => {
    team = with_four_days()
    _ = publish_days(team.ana, 1, 4)
    expect rises(ask(team, "published", 1, 4)) == four_rises
    expect changed_rises(team.otto.get("/posts/1/revisions/1"), "after") == four_rises

    _ = team.calibrate(straight_table("03T00", 20_000))
    comparison = ask(team, "comparison", 1, 4)
    expect column(comparison, "changes", "date") == [`"2020-05-03"`, `"2020-05-04"`]
    for side in ["before", "after"] { expect changed_rises(comparison, side) == "0.000 -0.250" }
  })
}

test "the first day's rise goes by all the readings that stand on the day before, and no others" {
  with_server(() => {
    team = with_readings([
      ("01T23:59:59", "9"),
      ("02T00", "1"),
      ("02T12", "8"),
      ("02T23:59:59", "3"),
      ("03T00", "5"),
    ])
    _ = team.otto.post("/readings/3/withdraw", "")
    _ = send_readings(team.otto, [("02T07", "7")], team.add_post("Tefé", -240).post)
    expect daily_rises(team, 3) == "null -7.000 3.000"
  })
}

test "a moved gauge shows no rise, and none is known until its zero is approved" {
  with_server(() => {
    team = with_readings([("01T12", "5"), ("02T12", "5"), ("03T12", "7"), ("04T12", "7")])
    _ = scene.report_move(team.otto, "03T00")
    expect daily_rises(team, 4) == "null 0.000 null null"
    _ = team.calibrate(zero("03T00", "8"))
    expect daily_rises(team, 4) == "null 0.000 0.000 0.000"
  })
}
