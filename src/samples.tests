import ./evidence { Gauge, Interpolation }
import ./timeline { Timeline }
import ./units { Level, Measured }

fn may(day_and_time: Str) -> Instant {
  time.parse("2020-05-{day_and_time}:00Z") else panic("that's a time")
}

// Gaps of 48 hours are bridged from the 2nd, of 2 hours from the 6th, and none from the 8th. The
// gauge is lowered by 2 m on the 4th, moved with no survey on the 5th, and put back at noon that
// day.
fn known() -> Evidence {
  Evidence {
    gauges: Timeline {
      entries: [
        Gauge { starts_at: may("01T00:00"), zero_m: 10 },
        Gauge { starts_at: may("04T00:00"), zero_m: 8 },
        Gauge { starts_at: may("05T00:00"), zero_m: none },
        Gauge { starts_at: may("05T12:00"), zero_m: 8 },
      ],
    },
    interpolations: Timeline {
      entries: [
        Interpolation { starts_at: may("02T00:00"), max_gap_hours: 48 },
        Interpolation { starts_at: may("06T00:00"), max_gap_hours: 2 },
        Interpolation { starts_at: may("08T00:00"), max_gap_hours: 0 },
      ],
    },
  }
}

fn level(when: Str, heights: [(Str, Measured)]) -> Level? {
  readings = heights.map(((read_at, height_m)) => Reading { at: may(read_at), height_m })
  at(known(), readings, may(when))?.level_m
}

test "a sample is on the line between the nearest readings, and a half goes up" {
  expect level("02T03:00", [("02T00:00", 9), ("02T02:00", 1), ("02T06:00", 3), ("02T07:00", 9)])
    == 11.5
  expect level("02T01:00", [("02T00:00", 1.001), ("02T02:00", 1)]) == 11.001
  expect level("02T01:00", [("02T00:00", -11), ("02T02:00", -11.001)]) == -1
}

test "a sample needs a reading on each side, unless one is at its own time" {
  expect level("02T01:00", []) is none
  expect level("02T01:00", [(each("02T00:59", "02T01:01"), 5)]) is none
  expect level("02T01:00", [("02T01:00", 5)]) == 15
  expect level("06T12:00", [("05T06:00", 1), ("06T12:00", 5), ("09T00:00", 1)]) == 13
}

test "a gap is held to the interpolation of the sample's own time" {
  expect level("01T23:59", [("01T12:00", 5), ("03T12:00", 5)]) is none
  expect level("02T00:00", [("01T12:00", 5), ("03T12:00", 5)]) == 15
  expect level("02T00:00", [("01T12:00", 5), ("03T12:01", 5)]) is none
  expect level("05T23:59", [("05T22:00", 5), ("06T01:00", 5)]) == 13
  expect level("06T00:00", [("05T22:00", 5), ("06T01:00", 5)]) is none
  expect level("08T00:00", [("08T00:00", 5)]) is none
}

test "still water stays still across a move, and a reading with no level isn't skipped" {
  expect level("04T00:00", [("03T12:00", 5), ("04T12:00", 7)]) == 15
  expect level("05T06:00", [("04T12:00", 7), ("05T18:00", 7)]) == 15
  expect level(each("04T18:00", "05T15:00"), [("04T12:00", 7), ("05T06:00", 7), ("05T18:00", 7)])
    is none
}
