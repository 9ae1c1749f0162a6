import ./evidence { DatedLevel, Gauge }
import ./rating { Point, Table }
import ./timeline { Timeline }
import ./units { Measured }

const manaus: UtcOffset = -240

fn local(at: Str) -> Instant {
  time.parse("2020-05-{at}:00-04:00") else panic("that's a time")
}

fn may(day: Int) -> Date { Date.of(2020, 5, day) else panic("that's a date") }

// The gauge is lowered by 2 m at noon on the 10th, and moved with no survey at noon on the 20th.
fn sample() -> Evidence {
  points = [
    Point { level_m: 10, flow_m3s: 0 },
    Point { level_m: 15, flow_m3s: 500 },
    Point { level_m: 20, flow_m3s: 2000 },
  ]

  Evidence {
    gauges: Timeline {
      entries: [
        Gauge { starts_at: local("01T00:00"), zero_m: 10 },
        Gauge { starts_at: local("10T12:00"), zero_m: 8 },
        Gauge { starts_at: local("20T12:00"), zero_m: none },
      ],
    },
    tables: Timeline { entries: [Table { starts_at: local("01T00:00"), points: copy points }] },
    flood_levels: Timeline { entries: [DatedLevel { starts_at: local("01T00:00"), level_m: 19 }] },
  }
}

fn day_with(day: Int, morning: Measured, evening: Measured) -> Day {
  readings = [
    Reading { at: local("{day.zero_pad(2)}T07:00"), height_m: morning },
    Reading { at: local("{day.zero_pad(2)}T17:00"), height_m: evening },
  ]

  series(sample(), readings, DateRange { from: may(day), to: may(day) }, manaus)[0]
}

test "a day's flow is the mean of its flows, and not the flow of its mean" {
  expect day_with(2, 4, 6) == Day {
    date: may(2),
    readings: 2,
    method: :plain,
    level_m: 15,
    rise_m: none,
    corrected_level_m: 15,
    peak_level_m: 16,
    flow_m3s: 600,
    no_flow: none,
    is_flooded: false,
  }
}

test "a move in the middle of a day leaves still water still" {
  expect day_with(10, 5, 7) == Day { ..day_with(9, 5, 5), date: may(10) }
  expect day_with(11, 7, 7) == Day { ..day_with(9, 5, 5), date: may(11) }
}

test "one reading above the table leaves its day with a level and a flood, but no flow" {
  day = day_with(2, 8, 10.002)
  expect day.flow_m3s is none and day.no_flow == :above_table
  expect day.level_m == 19.001 and day.is_flooded == true
}

test "one reading with no zero leaves its day with no mean, and not known to be dry" {
  day = day_with(20, 7, 7)
  expect day.level_m is none and day.corrected_level_m is none and day.peak_level_m == 15
  expect day.no_flow == :no_zero and day.is_flooded is none
  expect day_with(20, 11, 7).is_flooded == true
}

test "a day ends at the post's midnight, and an empty one is still listed" {
  readings = [local("02T00:00"), local("03T00:00") - 1s, local("03T00:00")].map(at => Reading {
    at,
    height_m: 5,
  })

  range = DateRange { from: may(1), to: may(4) }
  days = series(sample(), readings, range, manaus)
  expect days.map(day => day.readings) == [0, 2, 1, 0]
  expect days[0].no_flow == :no_readings and days[0].is_flooded is none
  expect range.start(manaus) == local("01T00:00") and range.end(manaus) == local("05T00:00")
}

test "a day begins at midnight in the earliest year too, at either end of the world" {
  (first, offset) = (time.date(units.earliest + 24h), each(-720, 840))
  start = DateRange { from: first, to: first }.start(offset)
  expect calendar.date_at(start, offset) == first and calendar.date_at(start - 1s, offset) < first
}

test "a mean rounds a half up, on both sides of the datum" {
  expect mean([1, 2]) == 2 and mean([-1, -2]) == -1 and mean([-1, -2, -2]) == -2
}
