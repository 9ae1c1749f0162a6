import json

fn decoded(points: Str) -> Table? {
  json.try_decode<Table>(`{"starts_at":"2020-01-01T00:00:00Z","points":` + points + "}")
}

fn sample() -> Table {
  Table {
    starts_at: Moment.epoch(),
    points: [
      Point { level_m: 10, flow_m3s: 1000 },
      Point { level_m: 13, flow_m3s: 2000 },
      Point { level_m: 14, flow_m3s: 2000 },
      Point { level_m: 20, flow_m3s: 8000 },
    ],
  }
}

test "a table gives its own points exactly, and a straight line between them" {
  for point in sample().points { expect sample().flow_at(point.level_m) == point.flow_m3s }
  expect sample().flow_at(11) == 1333.333
  expect sample().flow_at(12) == 1666.667
  expect sample().flow_at(13.5) == 2000
  expect sample().flow_at(17) == 5000
}

test "a millimetre outside the table has no flow" {
  expect sample().flow_at(9.999) is none
  expect sample().flow_at(20.001) is none
}

test "the widest table doesn't overflow" {
  points = [
    Point { level_m: -10_000, flow_m3s: 0 },
    Point { level_m: 10_000, flow_m3s: 10_000_000 },
  ]
  expect Table { ..sample(), points: copy points }.flow_at(9999.999) == 9_999_999.5
}

test "higher water never has less flow" (a: u16, b: u16) {
  low = sample().flow_at(units.Metres.units(10_000 + min(a % 10_001, b % 10_001)))
    else panic("inside")
  high =
    sample().flow_at(units.Metres.units(10_000 + max(a % 10_001, b % 10_001))) else panic("inside")
  expect low <= high
}

test "a table needs two points, in order" {
  expect decoded(`[{"level_m":1,"flow_m3s":5},{"level_m":2,"flow_m3s":5}]`) is not none
  expect decoded(
    each(
      `[]`,
      `[{"level_m":1,"flow_m3s":5}]`,
      `[{"level_m":1,"flow_m3s":5},{"level_m":1,"flow_m3s":6}]`,
      `[{"level_m":2,"flow_m3s":5},{"level_m":1,"flow_m3s":6}]`,
      `[{"level_m":1,"flow_m3s":5},{"level_m":2,"flow_m3s":4}]`,
      `[{"level_m":1,"flow_m3s":-1},{"level_m":2,"flow_m3s":4}]`,
    )
  ) is none
}

test "a table may have 1,000 points, and no more" {
  points = List.filled_by(1001, i => `{"flow_m3s":5,"level_m":` + "{i}}")
  expect decoded("[{points[..1000].join(",")}]") is not none
  expect decoded("[{points.join(",")}]") is none
}
