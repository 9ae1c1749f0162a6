import keys { KeyChecks }
import time
import server/scenarios
import server/test_db
import ./scene {
  ExpectedFlood, column, correction, expect_one_flood, report_move, send_readings, set_up,
  straight_table, with_server, zero,
}

with scenarios
with Keys, KeyChecks = scene.test_keys()

test "a moved gauge has no level until its zero is approved, and never the old one's" {
  with_server(() => {
    team = set_up()
    _ = team.calibrate(zero("01T00", "10"))
    _ = report_move(team.otto, "02T12")
    _ = send_readings(team.otto, [("01T07", "5"), ("02T07", "5"), ("02T17", "7"), ("03T07", "7")])
    expect team.daily_values("corrected_level_m", 1, 3) == ["15.000", "null", "null"]

    id = team.propose(zero("02T12", "8"))
    expect team.daily_values("corrected_level_m", 1, 3) == ["15.000", "null", "null"]
    _ = team.ana.post("/calibrations/{id}/approve", "")
    expect team.daily_values("corrected_level_m", 1, 3) == ["15.000", "15.000", "15.000"]
    _ = team.ana.post("/calibrations/{id}/withdraw", "")
    expect team.daily_values("corrected_level_m", 1, 3) == ["15.000", "null", "null"]
  })
}

test "when a move is withdrawn, the zero from before applies again" {
  with_server(() => {
    team = set_up()
    _ = team.calibrate(zero("01T00", "10"))
    _ = send_readings(team.otto, [("01T07", "5"), ("02T07", "5"), ("03T07", "5")])
    id = team.calibrate(zero("02T00", "8"))
    expect team.daily_values("level_m", 1, 3) == ["15.000", "13.000", "13.000"]
    _ = team.ana.post("/calibrations/{id}/withdraw", "")
    expect team.daily_values("level_m", 1, 3) == ["15.000", "null", "null"]
    expect team.ana.post("/moves/2/withdraw", "").status() == 204
    expect team.daily_values("level_m", 1, 3) == ["15.000", "15.000", "15.000"]

    _ = report_move(team.otto, "02T00")
    expect team.daily_values("level_m", 1, 3) == ["15.000", "null", "null"]
  })
}

test "after a mistaken zero is rejected, the right one or the move's withdrawal gives the levels back" {
  was_moved = each(true, false)
  with_server(() => {
    team = set_up()
    _ = team.calibrate(zero("01T00", "10"))
    _ = send_readings(team.otto, [("01T07", "5"), ("02T07", "5"), ("03T07", "5")])
    _ = team.ana.post("/calibrations/{team.propose(zero("02T00", "80"))}/withdraw", "")
    expect team.daily_values("level_m", 1, 3) == ["15.000", "null", "null"]

    if was_moved {
      _ = team.calibrate(zero("02T00", "8"))
      expect team.daily_values("level_m", 1, 3) == ["15.000", "13.000", "13.000"]
    } else {
      move = team.ana.get("/posts/1/moves").int_at("items.1.id")
      expect team.ana.post("/moves/{move}/withdraw", "").status() == 204
      expect team.daily_values("level_m", 1, 3) == ["15.000", "15.000", "15.000"]
    }
  })
}

test "a correction that a table cut short is shortened to make room, and its days stay the same" {
  with_server(() => {
    team = set_up()
    _ = team.calibrate(zero("01T00", "10"))
    _ = send_readings(team.otto, [("01T12", "5"), ("02T12", "5"), ("03T12", "5")])
    _ = team.calibrate(correction("01T00", "05T00", "-0.4"))
    _ = team.calibrate(straight_table("03T00", 1000))
    cut_short = team.daily_values("corrected_level_m", 1, 3)
    expect cut_short == ["14.950", "14.850", "15.000"]

    approve_next = "/calibrations/{team.propose(correction("03T00", "04T00", "-0.02"))}/approve"
    expect team.ana.post(approve_next, "").text_at("code") == "overlap"
    _ = team.calibrate(correction("01T00", "03T00", "-0.2"))
    expect team.daily_values("corrected_level_m", 1, 3) == cut_short
    expect team.ana.post(approve_next, "").status() == 200
    expect team.daily_values("corrected_level_m", 1, 3) == ["14.950", "14.850", "14.990"]
  })
}

test "a day with no flow gives its earliest reason, in whatever order the readings came" {
  with_server(() => {
    team = set_up()
    _ = team.calibrate(zero("01T00", "10"))
    _ = team.calibrate(straight_table("01T00", 1000))
    _ = report_move(team.otto, "03T12")
    for reading in [
      ("01T17", "11"),
      ("01T12", "-1"),
      ("01T07", "5"),
      ("02T07", "11"),
      ("02T17", "-1"),
      ("03T17", "5"),
      ("03T07", "-1"),
    ] {
      _ = send_readings(team.otto, [reading])
    }

    expect team.daily_values("no_flow", 1, 3) == [`"below_table"`, `"above_table"`, `"below_table"`]
  })
}

test "flows follow the approved tables and corrections, and the readings that stand" {
  with_server(() => {
    team = set_up()
    _ = team.calibrate(zero("01T00", "10"))
    _ = send_readings(team.otto, [("01T00", "5"), ("02T00", "5"), ("03T00", "5"), ("03T23", "50")])
    _ = team.propose(straight_table("01T00", 9000))
    expect team.daily_values("no_flow", 1, 3) == List.filled(3, Text(`"no_table"`))

    _ = team.calibrate(straight_table("01T00", 1000))
    _ = team.calibrate(correction("01T00", "03T00", "-0.2"))
    expect team.daily_values("flow_m3s", 1, 3) == ["500.000", "490.000", "null"]
    steps = team.ask("conversions", 3, 3)
    expect column(steps, "items", "level_m") == ["15.000", "60.000"]
    expect column(steps, "items", "corrected_level_m") == ["14.800", "59.800"]
    expect column(steps, "items", "flow_m3s") == ["480.000", "null"]
    expect column(steps, "items", "no_flow") == ["null", `"above_table"`]

    _ = team.otto.post("/readings/4/withdraw", "")
    expect team.daily_values("flow_m3s", 1, 3) == ["500.000", "490.000", "480.000"]
  })
}

test "a flood is found with no table, and across a move of the gauge" {
  with_server(() => {
    team = set_up()
    for body in [zero("01T00", "10"), zero("03T00", "18"), scene.flood_level("01T00", "19")] {
      _ = team.calibrate(body)
    }

    _ = send_readings(team.otto, [
      ("01T07", "8.9"),
      ("02T07", "8.9"),
      ("02T17", "9"),
      ("03T07", "1.5"),
    ])
    expect_one_flood(team.ask("floods", 1, 31), ExpectedFlood {
      from: 2,
      to: 3,
      days: 2,
      peak_date: 3,
      peak_level_m: 19.5,
      may_end_later: true,
      peak_may_be_higher: true,
    })
  })
}

test "no flood is listed until there's a flood level, or as published until its days are" {
  with_server(() => {
    team = set_up()
    for body in [zero("01T00", "10"), straight_table("01T00", 10_000)] { _ = team.calibrate(body) }
    _ = send_readings(team.otto, [("01T12", "2"), ("02T12", "9"), ("03T12", "2")])
    expect team.daily_values("is_flooded", 1, 3) == ["null", "null", "null"]
    expect team.ask("floods", 1, 3).json_at("floods") == "[]"

    _ = team.calibrate(scene.flood_level("01T00", "15"))
    expect_one_flood(team.ask("floods", 1, 3), ExpectedFlood {
      from: 2,
      to: 2,
      days: 1,
      peak_date: 2,
      peak_level_m: 19,
    })

    expect team.ask("published/floods", 1, 3).body == `{"revision":0,"floods":[]}`
  })
}

test "too many readings are refused, and not cut short" {
  with_server(() => {
    // The readings on the days beside it don't count.
    _ = send_readings(set_up().otto, ["01T23", "02T00", "02T17", "03T00"].map(at => (at, "5")))
    second = time.Date.of(2020, 5, 2) else panic("that's a date")
    with db.Pool = db.new_pool(), db.Db = test_db.of_scene() {
      db.snapshot(tx => {
        (post, range) = (posts.find(edit tx, 1), calendar.range(second, second))
        known = calibrations.evidence_of(edit tx, 1)
        expect days_given(edit tx, known, post, range, most: 2)[0].readings == 2
        expect days_given(edit tx, known, post, range, most: 1) fails error.Error {
          status: 422,
          ..,
        }
      })
    }
  })
}
