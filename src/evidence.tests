import ./rating { Point }

fn day(n: Int) -> Instant { Moment.from_seconds(n * 86_400) }

// From 10 m to 20 m, with no flow at the bottom.
fn table_from(first_day: Int, top_flow: Flow, ends_at: Instant? = none) -> Table {
  points = [Point { level_m: 10, flow_m3s: 0 }, Point { level_m: 20, flow_m3s: top_flow }]
  Table { starts_at: day(first_day), ends_at, points: copy points }
}

// The gauge is lowered by 2 m on day 50, and moved again on day 60 without a survey.
fn sample() -> Evidence {
  Evidence {
    gauges: Timeline {
      entries: [
        Gauge { starts_at: day(1), zero_m: 10 },
        Gauge { starts_at: day(50), zero_m: 8 },
        Gauge { starts_at: day(60), zero_m: none },
        Gauge { starts_at: day(70), zero_m: 10 },
      ],
    },
    tables: Timeline { entries: [table_from(10, 1000), table_from(100, 2000, day(200))] },
  }
}

fn water(evidence: Evidence, at: Instant, height_m: Measured) -> Water {
  evidence.convert(Reading { at, height_m }) else panic("that gauge has a zero")
}

test "the same water reads the same on both sides of a move" {
  expect water(sample(), day(50) - 1s, 5) == water(sample(), day(50), 7)
  expect water(sample(), day(50), 7).corrected_level_m == 15
}

test "a gauge with no approved zero gives no level" {
  expect sample().convert(Reading { at: each(day(1) - 1s, day(60), day(70) - 1s), height_m: 5 })
    is none
}

test "the same height means different flows in different years" {
  expect water(sample(), day(10) - 1s, 5).estimate == :no_flow(:no_table)
  expect water(sample(), day(10), 5).estimate == :flow(500)
  expect water(sample(), day(100) - 1s, 5).estimate == :flow(500)
  expect water(sample(), day(100), 5).estimate == :flow(1000)
  expect water(sample(), day(200), 5).estimate == :no_flow(:no_table)
}

test "a height outside the table says which side it's on" {
  expect water(sample(), day(20), -0.001).estimate == :no_flow(:below_table)
  expect water(sample(), day(20), 10.001).estimate == :no_flow(:above_table)
}

fn silted() -> Evidence {
  correction = Correction { starts_at: day(40), start_m: 0, ends_at: day(80), end_m: -0.4 }
  Evidence { ..sample(), corrections: Timeline { entries: [correction] } }
}

test "a correction carries on across a move, and ends with its table" {
  expect water(silted(), day(39), 5).corrected_level_m == 15
  expect water(silted(), day(50) - 1s, 5).corrected_level_m == 14.9
  expect water(silted(), day(50), 7).corrected_level_m == 14.9
  expect water(silted(), day(99), 5).estimate == :flow(460)
  expect water(silted(), day(100), 5).corrected_level_m == 15
}

test "it's the corrected level that has to be inside the table" {
  expect water(silted(), day(90), 0.399).estimate == :no_flow(:below_table)
  expect water(silted(), day(90), 10.4).estimate == :flow(1000)
}

test "a flood goes by the real level, even above the table" {
  flood_level = DatedLevel { starts_at: day(85), level_m: 18 }
  evidence = Evidence { ..silted(), flood_levels: Timeline { entries: [flood_level] } }
  expect water(evidence, day(84), 9).is_flooded is none
  expect water(evidence, day(90), 7.999).is_flooded == false
  expect water(evidence, day(90), 8).is_flooded == true
  expect water(evidence, day(90), 30).is_flooded == true
}
