// Days that are weighted by time, and gaps that are bridged.
import keys { KeyChecks }
import server/scenarios { Reply }
import ./scene {
  ExpectedFlood, Team, column, expect_one_flood, interpolation, send_readings, straight_table,
  with_48_hours, with_readings, with_server, zero,
}

with scenarios
with Keys, KeyChecks = scene.test_keys()

// A day's method, readings, level, corrected level, peak, flow, reason for none, and flood.
fn outline(series: Reply, at: Int = 0) -> Text {
  [
    "method", "readings", "level_m", "corrected_level_m", "peak_level_m", "flow_m3s", "no_flow",
    "is_flooded",
  ]
    .map(field => series.json_at("days.{at}.{field}").replace(`"`, "").replace(".000", ""))
    .join(" ")
}

// It's the same whether it's asked for alone or with others.
fn day(team: Team, number: Int) -> Text {
  alone = outline(team.ask("daily", number, number))
  expect outline(team.ask("daily", 1, 9), number - 1) == alone
  alone
}

const empty_day: Str = "plain 0 null null null null no_readings null"

test "a rise that was read often is weighted by time, while an approved interpolation is on" {
  with_server(() => {
    team = with_readings([
      ("02T00", "2"),
      ("02T18", "2"),
      ("02T20", "3"),
      ("02T22", "4"),
      ("03T00", "5"),
    ])
    id = team.propose(interpolation("01T00", "48"))
    plain = "plain 4 12.750 12.750 14 2750 null false"
    expect day(team, 2) == plain

    _ = team.ana.post("/calibrations/{id}/approve", "")
    expect day(team, 2) == "weighted 4 12.375 12.375 14.750 2375 null false"
    expect day(team, 3) == "plain 1 15 15 15 5000 null true"
    for list in ["readings", "conversions"] {
      expect team.ask(list, 2, 2).int_at("items.size") == 4
    }

    _ = team.calibrate(interpolation("02T12", "0"))
    expect day(team, 2) == plain
  })
}

test "a day with no readings is filled across a gap that was approved" {
  with_server(() => {
    team = with_48_hours([("01T12", "2"), ("03T12", "6.8")])
    expect day(team, 1) == "plain 1 12 12 12 2000 null false"
    expect day(team, 2) == "filled 0 14.400 14.400 15.550 4400 null true"
    expect day(team, 3) == "plain 1 16.800 16.800 16.800 6800 null true"
  })
}

test "a gap that's one second too long isn't bridged" {
  with_server(() => {
    expect day(with_48_hours([("01T12", "2"), ("03T12:00:01", "6.8")]), 2) == empty_day
  })
}

test "a gap with a move in it is filled once the zero is approved, and shows no rise" {
  with_server(() => {
    team = with_48_hours([("01T12", "5"), ("03T12", "7")])
    _ = scene.report_move(team.otto, "02T09")
    expect day(team, 2) == empty_day
    _ = team.calibrate(zero("02T09", "8"))
    expect day(team, 2) == "filled 0 15 15 15 5000 null true"
  })
}

test "each sample is converted by the table of its own time" {
  with_server(() => {
    team = with_48_hours([("01T12", "2"), ("03T12", "6.8")])
    _ = team.calibrate(straight_table("02T12", 20_000))
    expect day(team, 2) == "filled 0 14.400 14.400 15.550 6900 null true"
    _ = team.calibrate(straight_table("02T12", 10_000).replace(`"level_m":20`, `"level_m":15`))
    expect day(team, 2) == "filled 0 14.400 14.400 15.550 null above_table true"
  })
}

test "each sample has the correction of its own time" {
  with_server(() => {
    team = with_48_hours([("01T12", "2"), ("03T12", "6.8")])
    _ = team.calibrate(scene.correction("02T00", "03T00", "-0.48"))
    expect day(team, 2) == "filled 0 14.400 14.160 15.550 4160 null true"
  })
}

test "a crest between two samples is still the peak, and leaves its day with no flow" {
  with_server(() => {
    team = with_48_hours([
      ("02T00", "4"),
      ("02T10:40", "4"),
      ("02T10:50", "11"),
      ("02T11", "4"),
      ("03T00", "4"),
    ])
    expect day(team, 2) == "weighted 4 14 14 21 null above_table true"
  })
}

test "a covered day has the reason of its earliest reading or sample with no flow" {
  (table_ends, reason) = each(("02T10", "no_table"), ("02T11", "above_table"))
  with_server(() => {
    team = with_48_hours([
      ("02T00", "4"),
      ("02T10:40", "4"),
      ("02T10:50", "11"),
      ("02T11", "4"),
      ("03T00", "4"),
    ])
    _ = team.calibrate(straight_table("01T00", 10_000, table_ends))
    expect day(team, 2) == "weighted 4 14 14 21 null {reason} true"
  })
}

test "a reading with no level leaves its day plain, even if every sample has one" {
  with_server(() => {
    team = with_48_hours([
      ("02T00", "4"),
      ("02T10:40", "4"),
      ("02T10:50", "6"),
      ("02T11", "4"),
      ("03T00", "4"),
    ])
    _ = scene.report_move(team.otto, "02T10:45")
    _ = team.calibrate(zero("02T10:55", "10"))
    expect day(team, 2) == "plain 4 null null 14 null no_zero null"
  })
}

test "a gap is only bridged from the post's own readings that stand" {
  with_server(() => {
    team = with_48_hours([("01T12", "2"), ("01T23", "9"), ("03T00", "9"), ("03T12", "6.8")])
    _ = send_readings(team.otto, [("01T22", "9"), ("03T01", "9")], team.add_post("Tefé", -240).post)
    for id in [2, 3] { _ = team.otto.post("/readings/{id}/withdraw", "") }
    expect day(team, 2) == "filled 0 14.400 14.400 15.550 4400 null true"
  })
}

test "the calendar's first and last days have samples too, at either end of the world" {
  (date, offset) = each(("1000-01-01", 840), ("2999-12-31", -720))
  with_server(() => {
    team = scene.set_up().add_post("Far", offset)
    _ = team.calibrate(
      `{"kind":"interpolation","starts_at":"1000-01-01T00:00:00Z","max_gap_hours":720}`
    )
    expect outline(team.otto.get("/posts/2/daily?from={date}&to={date}")) == empty_day
  })
}

test "a plain day isn't called dry while the approved line is in flood" {
  with_server(() => {
    team = with_48_hours([("01T07", "2"), ("02T07", "4"), ("03T07", "6"), ("04T07", "4.9")])
    expect day(team, 1) == "plain 1 12 12 12 2000 null false"
    expect day(team, 4) == "plain 1 14.900 14.900 14.900 4900 null null"
    open_ended = ExpectedFlood {
      from: 2,
      to: 3,
      days: 2,
      peak_date: 3,
      peak_level_m: 16,
      may_end_later: true,
      peak_may_be_higher: true,
    }

    expect_one_flood(team.ask("floods", 1, 4), open_ended)

    _ = scene.publish_days(team.ana, 1, 4)
    _ = send_readings(team.otto, [("05T07", "4")])
    expect day(team, 5) == "plain 1 14 14 14 4000 null false"
    expect_one_flood(team.ask("floods", 1, 5), ExpectedFlood {
      ..open_ended,
      to: 4,
      days: 3,
      may_end_later: false,
      peak_may_be_higher: false,
    })

    expect_one_flood(team.ask("published/floods", 1, 5), open_ended)
  })
}

test "a plain day's samples go by the flood level of their own time, and only if they reach it" {
  // The line starts at 14 m at 20:00, and is at 14.7 m for the day's last sample.
  (from, level, flooded) = each(
    ("01T23:30", "14.7", "null"),
    ("01T23:30", "14.701", "false"),
    ("01T23:31", "14.7", "false"),
  )
  with_server(() => {
    team = with_48_hours([("01T20", "4"), ("02T06", "6")])
    _ = team.calibrate(scene.flood_level(from, level))
    expect day(team, 1) == "plain 1 14 14 14 4000 null {flooded}"
  })
}

test "a sample above the table leaves a plain day its flow, but stops it from being called dry" {
  with_server(() => {
    team = with_48_hours([("01T20", "4"), ("02T06", "24")])
    expect day(team, 1) == "plain 1 14 14 14 4000 null null"
    expect day(team, 2) == "plain 1 34 34 34 null above_table true"
    expect team.value_on(2, "rise_m") == "20.000"
  })
}

test "a peak is certain across an approved gap that holds no whole date" {
  with_server(() => {
    team = with_48_hours([
      ("01T00", "2"),
      ("01T23", "2"),
      ("02T00:05", "7"),
      ("03T23:55", "6.9"),
      ("04T00:10", "2"),
      ("05T12", "2"),
    ])
    expect_one_flood(team.ask("floods", 1, 5), ExpectedFlood {
      from: 2,
      to: 3,
      days: 2,
      peak_date: 2,
      peak_level_m: 17,
    })
  })
}

// A flood from the 3rd to the 7th, which nobody read on the 4th.
fn with_a_missed_day() -> Team {
  with_readings([
    ("01T12", "3"),
    ("02T12", "4"),
    ("03T12", "6"),
    ("05T12", "6.5"),
    ("06T12", "7"),
    ("07T12", "6"),
    ("08T12", "4"),
    ("09T12", "3"),
  ])
}

const bridged_flood = ExpectedFlood {
  from: 3,
  to: 7,
  days: 5,
  filled_days: 1,
  peak_date: 6,
  peak_level_m: 17,
}

test "a missed day doesn't split a flood, but one beside the peak puts that in doubt" {
  with_server(() => {
    team = with_a_missed_day()
    split = team.ask("floods", 1, 9)
    expect column(split, "floods", "from") == [`"2020-05-03"`, `"2020-05-05"`]
    expect column(split, "floods", "to") == [`"2020-05-03"`, `"2020-05-07"`]
    expect column(split, "floods", "filled_days") == ["0", "0"]

    _ = team.calibrate(interpolation("01T00", "48"))
    expect_one_flood(team.ask("floods", 1, 9), bridged_flood)

    _ = team.otto.post("/readings/6/withdraw", "")
    expect_one_flood(team.ask("floods", 1, 9), ExpectedFlood {
      ..bridged_flood,
      filled_days: 2,
      peak_may_be_higher: true,
    })
  })
}

test "a missed day beside the second of two highest days puts the peak in doubt" {
  with_server(() => {
    team = with_48_hours([
      ("01T12", "3"),
      ("02T12", "3"),
      ("03T12", "4"),
      ("04T12", "6"),
      ("05T12", "7"),
      ("06T12", "7"),
      ("08T12", "6"),
      ("09T12", "4"),
      ("10T12", "3"),
      ("11T12", "3"),
    ])
    in_doubt = ExpectedFlood {
      from: 4,
      to: 8,
      days: 5,
      filled_days: 1,
      peak_date: 5,
      peak_level_m: 17,
      peak_may_be_higher: true,
    }

    expect_one_flood(team.ask("floods", 1, 11), in_doubt)

    _ = scene.publish_days(team.ana, 1, 11)
    _ = send_readings(team.otto, [("07T12", "6.5")])
    expect_one_flood(team.ask("floods", 1, 11), ExpectedFlood {
      ..in_doubt,
      filled_days: 0,
      peak_may_be_higher: false,
    })

    expect_one_flood(team.ask("published/floods", 1, 11), in_doubt)
  })
}

test "an interpolation changes what was published only by a revision, which then stays as issued" {
  with_server(() => {
    team = with_a_missed_day()
    _ = scene.publish_days(team.ana, 1, 9)
    id = team.calibrate(interpolation("01T00", "48"))
    expect column(team.ask("published", 1, 9), "days", "method") == List.filled(9, Text(`"plain"`))
    comparison = team.ask("comparison", 1, 9)
    expect column(comparison, "changes", "date") == List.filled_by(8, i => "\"2020-05-0{i + 2}\"")

    // The 9th is still plain, but the level that it fell from has changed.
    expect comparison.json_at("changes.7.after")
      == comparison.json_at("changes.7.before").replace(`"rise_m":-1.000`, `"rise_m":-1.125`)

    refusal = scene.publish_days(team.ana, 4, 4)
    expect refusal.text_at("code") == "leaves_step"
    expect refusal.contains("for 2020-05-03 and 2020-05-05 is")
    scene.expect_step(team, 2, 8, named: [9])
    expect scene.publish_days(team.ana, 2, 9).body
      == `{"number":2,"changed_days":8,"step_allowed":false}`

    _ = team.ana.post("/calibrations/{id}/withdraw", "")
    expect day(team, 4) == empty_day
    expect outline(team.ask("published", 4, 4)) == "filled 0 16.250 16.250 16.370 6250 null true"
    expect outline(team.ask("published", 4, 4, "&revision=1")) == empty_day
    expect_one_flood(team.ask("published/floods", 1, 9), bridged_flood)
  })
}

test "a day has changed if only its method has, as when the next reading comes" {
  with_server(() => {
    team = with_48_hours([("01T12", "4"), ("02T12", "4")])
    _ = scene.publish_days(team.ana, 2, 2)
    _ = send_readings(team.otto, [("03T12", "4")])
    expect scene.publish_days(team.ana, 2, 2).int_at("changed_days") == 1
    change = team.otto.get("/posts/1/revisions/2")
    expect change.json_at("changes.0.after")
      == change.json_at("changes.0.before").replace(`"method":"plain"`, `"method":"weighted"`)
  })
}
