fn day(n: Int) -> Instant { Moment.from_seconds(n * 86_400) }

fn between(first_day: Int, last_day: Int) -> Correction {
  Correction { starts_at: day(first_day), start_m: 0, ends_at: day(last_day), end_m: -0.3 }
}

test "a correction grows between its visits, and then stays" {
  correction = between(10, 40)
  expect correction.at(day(10)) == 0
  expect correction.at(day(11)) == -0.01
  expect correction.at(day(25) + 12h) == -0.155
  expect correction.at(day(40)) == -0.3
  expect correction.at(day(4000)) == -0.3
}

test "the longest and largest correction doesn't overflow" {
  correction = Correction {
    starts_at: units.earliest,
    start_m: -10_000,
    ends_at: units.latest,
    end_m: 10_000,
  }

  expect correction.at(units.latest - 1s) == 10_000
}

test "corrections that only share a visit don't overlap" {
  expect not between(10, 40).overlaps(between(40, 50))
  expect not between(40, 50).overlaps(between(10, 40))
  expect between(10, 40).overlaps(between(39, 50))
  expect between(10, 40).overlaps(between(20, 30)) and between(20, 30).overlaps(between(10, 40))
}
