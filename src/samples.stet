// The water between readings. The line is drawn between their levels and not their heights, so the
// gauge may be moved in between.
import time { Date }
import ./calendar { UtcOffset }
import ./evidence { Evidence, Reading, TimedWater, Water }
import ./units { Instant, Metres, RealLevel }

// A day has a sample in the middle of each of its hours.
pub fn on(date: Date, known: Evidence, readings: [Reading], offset: UtcOffset) -> List<TimedWater> {
  proved require is_in_order(readings)

  midnight = calendar.midnight(date, offset)
  List.filled_by(24, hour => {
    moment = midnight + 1h * hour + 30m
    TimedWater { at: moment, water: at(known, readings, moment) }
  })
}

// Returns none if the sample has no level.
fn at(known: Evidence, readings: [Reading], moment: Moment) -> Water? {
  proved require is_in_order(readings)

  // A post's first or last day can reach outside the years that a reading can have.
  time = try Instant.of(moment)
  max_gap_hours = (try known.interpolations.at(time)).max_gap_hours
  if max_gap_hours == 0 { return none }

  next = readings.partition_point(reading => reading.at < time)
  after = try readings.get(next)
  before = if after.at == time { after } else { try readings.get(next - 1) }
  if after.at - before.at > 1h * max_gap_hours { return none }
  known.water_at(try level_between(known, before, after, time), time)
}

fn level_between(known: Evidence, before: Reading, after: Reading, time: Instant) -> RealLevel? {
  require before.at <= time <= after.at

  (first, last) = (try known.level_of(before), try known.level_of(after))
  if time == before.at { return first }
  start = before.at.seconds()
  Metres.units(
    units.interpolate(first.units, last.units, time.seconds() - start, after.at.seconds() - start)
  )
}

pub fn is_in_order(readings: [Reading]) -> Bool {
  every i in 1..readings.size { readings[i - 1].at < readings[i].at }
}
