// The water between readings. The line is drawn between their levels and not their heights, so the
// gauge may be moved in between.
import time { Date }
import ./calendar { UtcOffset }
import ./evidence { Evidence, Gauge, Reading, TimedWater, Water }
import ./timeline { Timeline }
import ./units { Instant, Level, Metres, RealLevel }

// A day has a sample in the middle of each of its hours.
pub fn on(date: Date, known: Evidence, readings: [Reading], offset: UtcOffset) -> List<TimedWater> {
  proved require is_in_order(readings)

  // They're at 00:30, 01:30 and so on, by the post's clock.
  claim result.size == 24
  claim every hour, sample in result {
    sample.at.micros() + offset * 60_000_000
      == ((date.day_number() * 24 + hour) * 60 + 30) * 60_000_000
  }

  claim every sample in result { sample.water == at(known, readings, sample.at) }

  midnight = calendar.midnight(date, offset)
  List.filled_by(24, hour => {
    moment = midnight + 1h * hour + 30m
    TimedWater { at: moment, water: at(known, readings, moment) }
  })
}

// Returns none if the sample has no level.
pub fn at(known: Evidence, readings: [Reading], moment: Moment) -> Water? {
  proved require is_in_order(readings)

  // It goes by the nearest reading on each side, and has no level without both.
  claim if result is not none {
    any i in 0..readings.size {
      any j in 0..readings.size { are_around(readings, i, j, moment) }
    }
  }

  claim every i, before in readings {
    every j, after in readings {
      if are_around(readings, i, j, moment) { is_sample(result, known, before, after, moment) }
    }
  }

  claim if result is some(water) {
    Instant.of(moment) is some(time) and known.is_converted(water, time)
  }

  // A post's first or last day can reach outside the years that a reading can have.
  time = try Instant.of(moment)
  max_gap_hours = (try known.interpolations.at(time)).max_gap_hours
  if max_gap_hours == 0 { return none }

  next = readings.partition_point(reading => reading.at < time)
  proof times_rise(readings)
  after = try readings.get(next)
  before = if after.at == time { after } else { try readings.get(next - 1) }
  if after.at - before.at > 1h * max_gap_hours { return none }
  known.water_at(try level_between(known, before, after, time), time)
}

fn level_between(known: Evidence, before: Reading, after: Reading, time: Instant) -> RealLevel? {
  require before.at <= time <= after.at

  claim if known.level_of(before) is some(first) and known.level_of(after) is some(last) {
    result is some(level)
      and min(first, last) <= level <= max(first, last)
      and is_on_line(level, time, (first, before.at), (last, after.at))
  } else {
    result is none
  }

  (first, last) = (try known.level_of(before), try known.level_of(after))
  if time == before.at { return first }
  start = before.at.seconds()
  Metres.units(
    units.interpolate(first.units, last.units, time.seconds() - start, after.at.seconds() - start)
  )
}

pub fn is_in_order(readings: [Reading]) -> Bool {
  every i in 1..readings.size { readings[i - 1].at < readings[i].at }
}

// ## What a sample has to be

// Whether those two are the last reading at or before that moment, and the first at or after it.
pub spec fn are_around(readings: [Reading], before: Int, after: Int, moment: Moment) -> Bool {
  0 <= before <= after < readings.size
    and if before == after {
      readings[before].at == moment
    } else {
      after == before + 1 and readings[before].at < moment < readings[after].at
    }
}

pub spec fn is_sample(
  sample: Water?,
  known: Evidence,
  before: Reading,
  after: Reading,
  moment: Moment,
) -> Bool {
  if Instant.of(moment) is some(time)
      and before.at <= time <= after.at
      and known.interpolations.at(time) is some(approved)
      and approved.max_gap_hours > 0
      and after.at.micros() - before.at.micros() <= approved.max_gap_hours * 3_600_000_000
      and level_between(known, before, after, time) is some(level) {
    sample == known.water_at(level, time)
  } else {
    sample is none
  }
}

// Whether the level has made the same share of the rise as the time has of the wait, to the nearest
// millimetre. A half goes up.
spec fn is_on_line(
  level: RealLevel,
  time: Instant,
  from: (RealLevel, Instant),
  to: (RealLevel, Instant),
) -> Bool {
  wait = to.1.seconds() - from.1.seconds()
  waited = time.seconds() - from.1.seconds()
  error = (level.units - from.0.units) * wait - (to.0.units - from.0.units) * waited
  if wait == 0 { level == from.0 } else { -wait < 2 * error <= wait }
}

pub proof fn times_rise(readings: [Reading]) {
  require is_in_order(readings)
  claim every j in 0..readings.size {
    every i in 0..j { readings[i].at < readings[j].at }
  }
}

// The same water gives the same samples, wherever the gauge stands.
pub proof fn moving_a_gauge_changes_none(
  date: Date,
  known: Evidence,
  readings: [Reading],
  moved: Timeline<Gauge>,
  others: [Reading],
  offset: UtcOffset,
) {
  spec other = Evidence { ..known, gauges: moved }

  require is_in_order(readings), is_in_order(others), others.size == readings.size
  require every i, reading in readings {
    others[i].at == reading.at and other.level_of(others[i]) == known.level_of(reading)
  }

  claim on(date, other, others, offset) == on(date, known, readings, offset)

  prove every moment: Moment { at(other, others, moment) == at(known, readings, moment) } by {
    prove every i in 0..readings.size {
      every j in 0..readings.size {
        are_around(others, i, j, moment) == are_around(readings, i, j, moment)
      }
    }

    prove every i in 0..readings.size {
      every j in 0..readings.size {
        if are_around(readings, i, j, moment) {
          at(other, others, moment) == at(known, readings, moment)
        }
      }
    } by {
      prove is_sample(at(known, readings, moment), known, readings[i], readings[j], moment)
      prove is_sample(at(other, others, moment), other, others[i], others[j], moment)
    }
  }
}

pub proof fn stays_within_readings(
  known: Evidence,
  readings: [Reading],
  moment: Moment,
  low: Level,
  high: Level,
) {
  require is_in_order(readings)
  require every reading in readings {
    if known.level_of(reading) is some(level) { low <= level <= high }
  }

  claim if at(known, readings, moment) is some(water) { low <= water.level_m <= high }
}

// Readings that are further off than one on each side make no difference.
pub proof fn needs_only_the_nearest(
  known: Evidence,
  record: [Reading],
  first: Size,
  end: Size,
  moment: Moment,
) {
  require is_in_order(record), first <= end <= record.size
  require first == 0 or (first < end and record[first].at < moment)
  require end == record.size or (first < end and record[end - 1].at > moment)
  claim at(known, record[first..end], moment) == at(known, record, moment)

  times_rise(record)
  spec loaded = record[first..end]

  prove every i in 0..loaded.size {
    every j in 0..loaded.size {
      if are_around(loaded, i, j, moment) { at(known, loaded, moment) == at(known, record, moment) }
    }
  }
}
