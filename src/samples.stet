// The water between readings. The line is drawn between their levels and not their heights, so the
// gauge may be moved in between.
import ./evidence { Evidence, Reading, Water }
import ./units { Instant, Metres, RealLevel }

// Returns none if the sample has no level.
pub fn at(known: Evidence, readings: [Reading], time: Instant) -> Water? {
  proved require is_in_order(readings)

  max_gap_hours = (try known.interpolations.at(time)).max_gap_hours
  if max_gap_hours == 0 { return none }

  next = readings.partition_point(reading => reading.at < time)
  after = try readings.get(next)
  before = if after.at == time { after } else { try readings.get(next - 1) }
  if after.at - before.at > 1h * max_gap_hours { return none }
  known.water_at(try level_between(known, before, after, time), time)
}

fn level_between(known: Evidence, before: Reading, after: Reading, time: Instant) -> RealLevel? {
  require before.at <= time <= after.at

  (first, last) = (try known.level_of(before), try known.level_of(after))
  if time == before.at { return first }
  start = before.at.seconds()
  Metres.units(
    units.interpolate(first.units, last.units, time.seconds() - start, after.at.seconds() - start)
  )
}

pub fn is_in_order(readings: [Reading]) -> Bool {
  every i in 1..readings.size { readings[i - 1].at < readings[i].at }
}
