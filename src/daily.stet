// Daily values. Each reading or sample is converted first, and the results are then averaged, so a
// gauge or a table can change in the middle of a day.
part promises

import json { Json }
import sql { Row }
import time { Date }
import ./calendar { DateRange, UtcOffset }
import ./evidence { Evidence, NoFlow, Gauge, Reading, TimedWater, Water }
import ./floods
import ./samples { is_in_order }
import ./timeline { Timeline }
import ./units { CubicMetresPerSecond, Flow, Instant, Level, Metres, Rise }

// How a day was worked out. One that's `weighted` or `filled` has the means of its samples, and a
// `filled` one has no readings of its own.
pub type Method = plain | weighted | filled
pub Method is Json
pub Method is Row

// A day has either a flow, or in `no_flow` the reason for its earliest reading or sample that had
// none. Its rise is one of its values like any other, so it's issued with it, and stays as issued.
pub data Day {
  date: Date,
  readings: Int,
  method: Method,
  level_m: Level?,
  rise_m: Rise?,
  corrected_level_m: Level?,
  peak_level_m: Level?,
  flow_m3s: Flow?,
  no_flow: NoFlow?,
  is_flooded: Bool?,
}

pub Day is Json { writes_null = true }
pub Day is Row

// Returns every day of the range, in order, including those with no readings. `readings` has to
// include those of the day before the range, for its first rise, and the nearest one on each side
// of all those days, since their first and last samples may need them.
pub fn series(
  known: Evidence,
  readings: [Reading],
  range: DateRange,
  offset: UtcOffset,
) -> List<Day> {
  // A sample finds the readings around it by a binary search.
  require is_in_order(readings)

  claim result.size == time.days_between(range.from, range.to) + 1
  claim every i, day in result { day.date.day_number() == range.from.day_number() + i }
  claim every day in result {
    is_day_of(
      day,
      read_on(day.date, known, readings, offset),
      samples.on(day.date, known, readings, offset),
    )
  }

  // Nothing else goes into a day but the level of the date before, so two series with the same
  // waters are equal.
  claim every day in result {
    Day { ..day, rise_m: none } == day_by_itself(day.date, known, readings, offset)
  }

  claim every day in result {
    has_rise_from(day, day_by_itself(calendar.day_before(day.date), known, readings, offset))
  }

  days = work_out_dates(calendar.day_before(range.from), range.to, known, readings, offset)
  List.filled_by(days.size - 1, i => {
    day = with_rise(days[i + 1], days[i])
    proof whatever_the_rise(
      days[i + 1],
      day,
      read_on(day.date, known, readings, offset),
      samples.on(day.date, known, readings, offset),
    )

    day
  })
}

// The days have no rises yet. This takes two dates, since with the day before it a range may be
// longer than a DateRange.
fn work_out_dates(
  first: Date,
  last: Date,
  known: Evidence,
  readings: [Reading],
  offset: UtcOffset,
) -> List<Day> {
  proved require is_in_order(readings) and first <= last

  claim result.size == time.days_between(first, last) + 1
  claim every i, day in result { day.date.day_number() == first.day_number() + i }
  claim every day in result {
    day == day_by_itself(day.date, known, readings, offset) and day.rise_m is none
  }

  claim every day in result {
    is_day_of(
      day,
      read_on(day.date, known, readings, offset),
      samples.on(day.date, known, readings, offset),
    )
  }

  var by_date = Map<Date, List<Reading>>()
  for at, reading in readings {
    invariant every date: Date {
      (by_date.get(date) else []) == readings[..at].filter(each => is_on(date, each, offset))
    }

    by_date.get_or_insert(calendar.date_at(reading.at, offset), []).push(reading)
  }

  first.through(last).map(date => {
    own = (by_date.get(date) else []).map(reading => TimedWater {
      at: reading.at,
      water: known.convert(reading),
    })

    // The prover takes far longer to find this by itself.
    prove own == read_on(date, known, readings, offset)
    work_out(date, own, samples.on(date, known, readings, offset))
  })
}

fn with_rise(day: Day, before: Day) -> Day {
  claim has_rise_from(result, before) and result == Day { ..day, rise_m: result.rise_m }

  Day { ..day, rise_m: rise(before, day) }
}

fn rise(before: Day, day: Day) -> Rise? { (try day.level_m) - (try before.level_m) }

// The rise is left to `with_rise`, since it needs the day before.
fn work_out(date: Date, own: [TimedWater], sampled: [TimedWater]) -> Day {
  require sampled.size > 0
  claim result.date == date and is_day_of(result, own, sampled)
  claim result.rise_m is none
  claim (result.flow_m3s is none) == (result.no_flow is not none)

  // A covered day has the means of its samples. Its own readings still count for the rest, since
  // one may have caught a crest between two samples.
  method = method_of(own, sampled)
  averaged = waters_of(if method == :plain { own } else { sampled })
  counted: [TimedWater] = if method == :plain { own } else { own + sampled }

  no_flow = earliest_reason(counted)
  (level_m, corrected_level_m) = mean_levels(averaged)
  Day {
    date,
    readings: own.size,
    method,
    level_m,
    rise_m: none,
    corrected_level_m,
    peak_level_m: counted.filter_map(each => each.water?.level_m).max(),
    flow_m3s: if no_flow is none { mean_flow(averaged) } else { none },
    no_flow,
    is_flooded: is_flooded(counted, sampled),
  }
}

fn method_of(own: [TimedWater], sampled: [TimedWater]) -> Method {
  if sampled.any(each => each.water is none) or own.any(each => each.water is none) {
    return :plain
  }

  if own.is_empty() { :filled } else { :weighted }
}

fn waters_of(timed: [TimedWater]) -> List<Water?> { timed.map(each => each.water) }

// Returns none if they all have a flow.
fn earliest_reason(counted: [TimedWater]) -> NoFlow? {
  claim is_earliest_reason(result, counted)
  claim (result is none) == all_have_flow(counted.map(each => each.water))

  if counted.is_empty() { return :no_readings }
  without_flow = counted.filter(each => evidence.why_no_flow(each.water) is not none)
  evidence.why_no_flow((try without_flow.min_by(each => each.at)).water)
}

// A plain day's samples don't count, so they can't make it a flooded day. But one that was in flood
// does show that the day wasn't dry.
fn is_flooded(counted: [TimedWater], sampled: [TimedWater]) -> Bool? {
  if counted.any(each => each.water?.is_flooded == true) { return true }
  is_dry = counted.size > 0
    and counted.all(each => each.water?.is_flooded == false)
    and not sampled.any(each => each.water?.is_flooded == true)
  if is_dry { false } else { none }
}

// The mean level and the mean corrected level. There are none unless every water is known.
fn mean_levels(waters: [Water?]) -> (Level?, Level?) {
  claim are_mean_levels(result.0, result.1, waters)

  known = waters.filter_map(water => water)
  proof sums_of_known(waters)
  if waters.is_empty() or known.size < waters.size { return (none, none) }
  (
    mean_level(known.map(water => water.level_m)),
    mean_level(known.map(water => water.corrected_level_m)),
  )
}

fn mean_level(levels: [Level]) -> Level {
  claim is_mean(result.units, levels.sum(level => level.units), levels.size)

  Metres.units(mean(levels.map(level => level.units)))
}

fn mean_flow(waters: [Water?]) -> Flow {
  proved require all_have_flow(waters)
  claim is_mean(result.units, waters.sum(water => litres(water)), waters.size)

  flows = waters.filter_map(water => water?.flow())
  proof sums_of_known(waters)
  CubicMetresPerSecond.units(mean(flows.map(flow => flow.units)))
}

// To the nearest whole number. A half goes up.
fn mean(values: [Int]) -> Int {
  require values.size > 0
  claim -values.size < 2 * (result * values.size - values.sum()) <= values.size

  (2 * values.sum() + values.size).floor_div(2 * values.size)
}

// ## What a day's values have to be

// What the evidence makes of the readings that were taken on that date at the post.
spec fn read_on(
  date: Date,
  known: Evidence,
  readings: [Reading],
  offset: UtcOffset,
) -> List<TimedWater> {
  readings
    .filter(reading => is_on(date, reading, offset))
    .map(reading => TimedWater { at: reading.at, water: known.convert(reading) })
}

// All of that date's day but its rise.
spec fn day_by_itself(date: Date, known: Evidence, readings: [Reading], offset: UtcOffset) -> Day {
  require is_in_order(readings)

  work_out(date, read_on(date, known, readings, offset), samples.on(date, known, readings, offset))
}

// There's a rise just if both days have a level, and it's their difference in whole millimetres.
spec fn has_rise_from(day: Day, before: Day) -> Bool {
  if day.level_m is some(level) and before.level_m is some(earlier) {
    day.rise_m is some(gained) and earlier.units + gained.units == level.units
  } else {
    day.rise_m is none
  }
}

spec fn is_on(date: Date, reading: Reading, offset: UtcOffset) -> Bool {
  calendar.day_number_at(reading.at, offset) == date.day_number()
}

spec fn is_day_of(day: Day, own: [TimedWater], sampled: [TimedWater]) -> Bool {
  if (every each in own { each.water is not none })
      and every each in sampled { each.water is not none } {
    day.readings == own.size
      and day.method == (if own.size == 0 { Method.filled } else { Method.weighted })
      and is_weighted(day, own + sampled, sampled)
  } else {
    day.method == :plain and is_plain(day, own, sampled)
  }
}

// The means are of the samples alone, and all the rest goes by readings and samples together.
spec fn is_weighted(day: Day, together: [TimedWater], sampled: [TimedWater]) -> Bool {
  has_levels_of(day, sampled.map(each => each.water))
    and has_peak_of(day, together.map(each => each.water))
    and has_flood_of(day, together.map(each => each.water))
    and is_earliest_reason(day.no_flow, together)
    and if day.no_flow is none {
      day.flow_m3s is not none and has_flow_of(day, sampled.map(each => each.water))
    } else {
      day.flow_m3s is none
    }
}

// There's a reason just if there are none or one of them has no flow, and it's then that of the
// earliest.
spec fn is_earliest_reason(no_flow: NoFlow?, timed: [TimedWater]) -> Bool {
  if timed.size == 0 { return no_flow == :no_readings }
  match no_flow {
    some(reason) => any first in timed {
      is_reason_of(reason, first.water) and every each in timed {
        if each.at < first.at { each.water?.estimate is some(:flow(_)) }
      }
    }
    none => every each in timed { each.water?.estimate is some(:flow(_)) }
  }
}

spec fn is_reason_of(reason: NoFlow, water: Water?) -> Bool {
  if water is some(known) { known.estimate == :no_flow(reason) } else { reason == :no_zero }
}

// All that the samples can do is stop the day from being called dry.
spec fn is_plain(day: Day, own: [TimedWater], sampled: [TimedWater]) -> Bool {
  waters = own.map(each => each.water)
  day.readings == waters.size
    and has_levels_of(day, waters)
    and has_peak_of(day, waters)
    and has_flow_of(day, waters)
    and is_earliest_reason(day.no_flow, own)
    and if any each in sampled { each.water?.is_flooded == true } {
      day.is_flooded != false
        and (day.is_flooded == true) == any water in waters { water?.is_flooded == true }
    } else {
      has_flood_of(day, waters)
    }
}

spec fn has_levels_of(day: Day, waters: [Water?]) -> Bool {
  are_mean_levels(day.level_m, day.corrected_level_m, waters)
}

// Both levels are the means of all the readings', and are missing if any reading has no level.
spec fn are_mean_levels(level_m: Level?, corrected_level_m: Level?, waters: [Water?]) -> Bool {
  if waters.size > 0 and every water in waters { water is not none } {
    level_m is some(level)
      and is_mean(level.units, waters.sum(water => water?.level_m.units else 0), waters.size)
      and corrected_level_m is some(corrected)
      and is_mean(
        corrected.units,
        waters.sum(water => water?.corrected_level_m.units else 0),
        waters.size,
      )
  } else {
    level_m is none and corrected_level_m is none
  }
}

// The peak is the highest level that's known.
spec fn has_peak_of(day: Day, waters: [Water?]) -> Bool {
  match day.peak_level_m {
    some(peak) => (any water in waters { water?.level_m == peak }) and every water in waters {
      if water is some(known) { known.level_m <= peak }
    }
    none => every water in waters { water is none }
  }
}

// A day has a flow only if it has readings, and every one of them has a flow. It's then their mean.
spec fn has_flow_of(day: Day, waters: [Water?]) -> Bool {
  if all_have_flow(waters) {
    day.flow_m3s is some(flow)
      and is_mean(flow.units, waters.sum(water => litres(water)), waters.size)
  } else {
    day.flow_m3s is none
  }
}

spec fn all_have_flow(waters: [Water?]) -> Bool {
  waters.size > 0 and every water in waters { water is some(known) and known.estimate is :flow(_) }
}

spec fn litres(water: Water?) -> Int {
  if water?.estimate is some(:flow(flow)) { flow.units } else { 0 }
}

// One reading at the flood level is enough, but it takes all of them to say that a day was dry.
spec fn has_flood_of(day: Day, waters: [Water?]) -> Bool {
  (day.is_flooded == true) == (any water in waters { water?.is_flooded == true })
    and (day.is_flooded == false)
      == (waters.size > 0 and every water in waters { water?.is_flooded == false })
}

spec fn is_mean(value: Int, total: Int, count: Int) -> Bool {
  -count < 2 * (value * count - total) <= count
}

// A reading with no level or flow adds nothing to a sum, so leaving it out doesn't change one.
proof fn sums_of_known(waters: [Water?]) {
  spec known = waters.filter_map(water => water)
  claim known.map(water => water.level_m).sum(level => level.units)
    == waters.sum(water => water?.level_m.units else 0)
  claim known.map(water => water.corrected_level_m).sum(level => level.units)
    == waters.sum(water => water?.corrected_level_m.units else 0)
  claim waters.filter_map(water => water?.flow()).sum(flow => flow.units)
    == waters.sum(water => litres(water))
  claim if all_have_flow(waters) {
    waters.filter_map(water => water?.flow()).size == waters.size
  }

  if waters.size > 0 { sums_of_known(waters[..waters.size - 1]) }
}

proof fn whatever_the_rise(day: Day, other: Day, own: [TimedWater], sampled: [TimedWater]) {
  require is_day_of(day, own, sampled), other == Day { ..day, rise_m: other.rise_m }
  claim is_day_of(other, own, sampled)
}
