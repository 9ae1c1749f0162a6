// How far the river rose or fell since the day before.
import keys { KeyChecks }
import sql
import server/scenarios { Reply }
import ./scene {
  Team, column, expect_issued, expect_step, publish_days, send_readings, straight_table,
  with_readings, with_server, zero,
}

with scenarios
with Keys, KeyChecks = scene.test_keys()

fn with_four_days() -> Team {
  with_readings([("01T12", "2"), ("02T12", "2.35"), ("03T12", "2.35"), ("04T12", "2.1")])
}

const four_rises: Str = "null 0.350 0.000 -0.250"

fn rises(series: Reply) -> Text { column(series, "days", "rise_m").join(" ") }

// `side` is "before" or "after".
fn changed_rises(reply: Reply, side: Str) -> Text {
  column(reply, "changes", "{side}.rise_m").join(" ")
}

// From the 1st. Each is the same when its day is asked for alone.
fn daily_rises(team: Team, last: Int) -> Text {
  together = rises(team.ask("daily", 1, last))
  expect List.filled_by(last, i => rises(team.ask("daily", i + 1, i + 1))).join(" ") == together
  together
}

test "a rise goes by the real level, so a correction doesn't affect it" {
  with_server(() => {
    team = with_four_days()
    expect daily_rises(team, 4) == four_rises
    _ = team.calibrate(scene.correction("01T00", "05T00", "-0.4"))
    expect daily_rises(team, 4) == four_rises
  })
}

test "a rise never reaches back over a missing day, but a filled one counts" {
  with_server(() => {
    team = with_readings([("01T12", "2"), ("02T12", "2.48"), ("04T12", "3.44"), ("05T12", "3.92")])
    expect daily_rises(team, 5) == "null 0.480 null null 0.480"

    _ = team.calibrate(scene.interpolation("01T00", "48"))
    third = team.ask("daily", 3, 3)
    expect third.text_at("days.0.method") == "filled"
    expect third.json_at("days.0.level_m") == "12.960"
    expect daily_rises(team, 5) == "null 0.480 0.480 0.480 0.480"
  })
}

test "a rise goes by the levels as they're shown" {
  with_server(() => {
    team = with_readings([
      ("01T07", "2"),
      ("01T17", "2.001"),
      ("02T07", "2.001"),
      ("02T12", "2.001"),
      ("02T17", "2.002"),
    ])
    expect column(team.ask("daily", 1, 2), "days", "level_m") == ["12.001", "12.001"]
    expect daily_rises(team, 2) == "null 0.000"
  })
}

test "a rise needs no flow" {
  with_server(() => {
    team = with_readings([("01T12", "9.5"), ("02T12", "10.5"), ("03T12", "9.75")])
    series = team.ask("daily", 1, 3)
    expect series.text_at("days.1.no_flow") == "above_table"
    expect series.json_at("days.1.flow_m3s") == "null"
    expect daily_rises(team, 3) == "null 1.000 -0.750"
  })
}

test "rises are shown in the published series, in a revision and in a comparison" {
  with_server(() => {
    team = with_four_days()
    _ = publish_days(team.ana, 1, 4)
    expect rises(team.ask("published", 1, 4)) == four_rises
    expect changed_rises(team.otto.get("/posts/1/revisions/1"), "after") == four_rises

    _ = team.calibrate(straight_table("03T00", 20_000))
    comparison = team.ask("comparison", 1, 4)
    expect column(comparison, "changes", "date") == [`"2020-05-03"`, `"2020-05-04"`]
    for side in ["before", "after"] { expect changed_rises(comparison, side) == "0.000 -0.250" }
  })
}

test "the first day's rise goes by all the readings that stand on the day before, and no others" {
  with_server(() => {
    team = with_readings([
      ("01T23:59:59", "9"),
      ("02T00", "1"),
      ("02T12", "8"),
      ("02T23:59:59", "3"),
      ("03T00", "5"),
    ])
    _ = team.otto.post("/readings/3/withdraw", "")
    _ = send_readings(team.otto, [("02T07", "7")], team.add_post("Tefé", -240).post)
    expect daily_rises(team, 3) == "null -7.000 3.000"
  })
}

test "a moved gauge shows no rise, and none is known until its zero is approved" {
  with_server(() => {
    team = with_readings([("01T12", "5"), ("02T12", "5"), ("03T12", "7"), ("04T12", "7")])
    _ = scene.report_move(team.otto, "03T00")
    expect daily_rises(team, 4) == "null 0.000 null null"
    _ = team.calibrate(zero("03T00", "8"))
    expect daily_rises(team, 4) == "null 0.000 0.000 0.000"
  })
}

test "a rise can span all the levels that can be read" {
  with_server(() => {
    team = with_readings([("01T12", "-10000"), ("02T12", "10000"), ("03T12", "-9999.999")])
    for body in [zero("01T00", "-10000"), zero("02T00", "10000"), zero("03T00", "-10000")] {
      _ = team.calibrate(body)
    }

    _ = publish_days(team.ana, 1, 3)
    expect rises(team.ask("published", 1, 3)) == "null 40000.000 -39999.999"
  })
}

test "allowing a step leaves the next day's rise as issued, until a revision lists that too" {
  with_server(() => {
    team = with_four_days()
    _ = publish_days(team.ana, 1, 4)
    third = team.ask("published", 3, 3).json_at("days")
    _ = team.otto.post("/readings/2/withdraw", "")
    _ = send_readings(team.otto, [("02T12", "2.2")])
    expect changed_rises(team.ask("comparison", 1, 4), "after") == "0.200 0.150"

    expect publish_days(team.ana, 2, 2, allow_step: true).int_at("changed_days") == 1
    expect team.ask("published", 3, 3).json_at("days") == third
    left = team.ask("comparison", 1, 4)
    expect column(left, "changes", "date") == [`"2020-05-03"`]
    expect changed_rises(left, "before") == "0.000" and changed_rises(left, "after") == "0.150"

    expect publish_days(team.ana, 1, 4).int_at("changed_days") == 1
    expect team.otto.get("/posts/1/revisions/3").json_at("changes") == left.json_at("changes")
    expect rises(team.ask("published", 1, 4)) == "null 0.200 0.150 -0.250"
    expect rises(team.ask("published", 1, 4, "&revision=1")) == four_rises
  })
}

// From the 1st, at noon. A day whose height is "" has no reading.
fn with_heights(heights: [Str]) -> Team {
  noons = List.filled_by(heights.size, i => "0{i + 1}T12")
  var readings = List<(Str, Str)>()
  for i, height in heights {
    if height != "" { readings.push((noons[i], height)) }
  }

  with_readings(readings)
}

test "mending a height takes in the next day, whose fall would be false" {
  allow_step = each(false, true)
  with_server(() => {
    team = with_heights(["2", "2.1", "7.2", "2.3", "2.4"])
    _ = publish_days(team.ana, 1, 5)
    _ = team.otto.post("/readings/3/withdraw", "")
    expect_step(team, 3, 3, named: [4])
    _ = send_readings(team.otto, [("03T12", "2.2")])
    expect_step(team, 3, 3, named: [4])

    if allow_step {
      expect_issued(publish_days(team.ana, 3, 3, allow_step: true), 2, 1, step_allowed: true)
      expect rises(team.ask("published", 1, 5)) == "null 0.100 0.100 -4.900 0.100"
    } else {
      expect_issued(publish_days(team.ana, 3, 4), number: 2, changed_days: 2)
      expect rises(team.ask("published", 1, 5)) == "null 0.100 0.100 0.100 0.100"
    }
  })
}

test "mending an old gauge's zero takes in the first day of the next gauge" {
  with_server(() => {
    team = with_heights(["5", "5", "7", "7", "7"])
    for body in [zero("01T00", "9"), zero("03T00", "8")] { _ = team.calibrate(body) }
    _ = publish_days(team.ana, 1, 5)
    _ = team.calibrate(zero("01T00", "10"))
    expect_step(team, 1, 2, named: [3])
    expect_issued(publish_days(team.ana, 1, 3), number: 2, changed_days: 3)
    series = team.ask("published", 1, 5)
    expect column(series, "days", "level_m") == List.filled(5, Text("15.000"))
    expect rises(series) == "null 0.000 0.000 0.000 0.000"
  })
}

test "a rise that was published as null never stops a revision" {
  with_server(() => {
    team = with_heights(["2", "2.1", "", "2.3", "2.4"])
    _ = publish_days(team.ana, 1, 5)
    _ = send_readings(team.otto, [("03T12", "2.2")])
    expect_issued(publish_days(team.ana, 3, 3), number: 2, changed_days: 1)
    expect rises(team.ask("published", 1, 5)) == "null 0.100 0.100 null 0.100"
  })
}

test "only the rise of the date right after a revision can stop it" {
  with_server(() => {
    team = with_heights(["2", "7.1", "2.2", "2.3", "2.4"])
    _ = publish_days(team.ana, 3, 5)
    _ = team.otto.post("/readings/2/withdraw", "")
    _ = send_readings(team.otto, [("02T12", "2.1")])
    expect_step(team, 1, 2, named: [3])
    expect_issued(publish_days(team.ana, 1, 1), number: 2, changed_days: 1)

    _ = send_readings(team.otto, [("04T17", "2.3")])
    expect_issued(publish_days(team.ana, 4, 4), number: 3, changed_days: 1)
  })
}

test "a day is issued with its rise, even if the day before isn't published" {
  with_server(() => {
    team = with_four_days()
    _ = publish_days(team.ana, 2, 4)
    issued = team.ask("published", 2, 4)
    expect rises(issued) == "0.350 0.000 -0.250"
    expect publish_days(team.ana, 1, 4).int_at("changed_days") == 1
    expect team.ask("published", 2, 4).json_at("days") == issued.json_at("days")
  })
}

test "a step that was allowed isn't issued as a rise" {
  with_server(() => {
    team = with_readings([("01T12", "5"), ("02T12", "7"), ("03T12", "7"), ("04T12", "7")])
    _ = publish_days(team.ana, 1, 2)
    _ = team.calibrate(zero("02T00", "8"))
    _ = publish_days(team.ana, 3, 4, allow_step: true)
    series = team.ask("published", 2, 4)
    expect column(series, "days", "level_m") == ["17.000", "15.000", "15.000"]
    expect rises(series) == "2.000 0.000 0.000"
  })
}

test "after an upgrade, old days have no rise until a revision issues one" {
  stored: Sql = """
    insert into post (name, utc_offset_minutes) values ('Manaus', -240);
    with issued as (
      insert into revision (post_id, number, first_date, last_date, reason, changed_days, published_by)
      values (1, 1, '2020-05-01', '2020-05-02', 'routine', 2, 1))
    insert into published_day
      (post_id, revision, date, readings, level_m, corrected_level_m, peak_level_m, no_flow)
    values (1, 1, '2020-05-01', 1, 12, 12, 12, 'no_table'), (1, 1, '2020-05-02', 1, 13, 13, 13, 'no_table')
    """

  scene.after_upgrade("add column rise_m", stored, () => {
    team = Team {
      ana: scene.add_account("ana", "hydrologist"),
      otto: scene.add_account("otto", "observer"),
    }

    _ = team.calibrate(zero("01T00", "10"))
    _ = send_readings(team.otto, [("01T12", "2"), ("02T12", "3")])
    expect rises(team.ask("published", 1, 2)) == "null null"
    expect publish_days(team.ana, 1, 2).int_at("changed_days") == 1
    expect rises(team.ask("published", 1, 2)) == "null 1.000"
    expect rises(team.ask("published", 1, 2, "&revision=1")) == "null null"
  })
}

test "the database itself refuses a rise with no level" {
  with_server(() => {
    _ = publish_days(with_four_days().ana, 1, 4)
    scene.expect_refused(
      """
        insert into published_day (post_id, revision, date, readings, rise_m, no_flow)
        values (1, 1, '2020-05-05', 1, 0, 'no_zero')
        """,
      "rise_needs_a_level",
    )
  })
}
