// Daily values. Each reading is converted first, and the results are then averaged, so a gauge or
// a table can change in the middle of a day.
import json { Json }
import sql { Row }
import time { Date }
import ./calendar { DateRange, UtcOffset }
import ./evidence { Evidence, Gap, Reading, Water }
import ./units { CubicMetresPerSecond, Flow, Level, Metres }

// A day has either a flow, or in `no_flow` the reason for its first reading that had none.
pub data Day {
  date: Date,
  readings: Int,
  level_m: Level?,
  corrected_level_m: Level?,
  peak_level_m: Level?,
  flow_m3s: Flow?,
  no_flow: Gap?,
  is_flooded: Bool?,
}

pub Day is Json { writes_null = true }
pub Day is Row

// Returns every day of the range, in order, including those with no readings.
pub fn series(
  known: Evidence,
  readings: [Reading],
  range: DateRange,
  offset: UtcOffset,
) -> List<Day> {
  var by_date = Map<Date, List<Water?>>()
  for reading in readings {
    by_date.get_or_insert(calendar.date_at(reading.at, offset), []).push(known.convert(reading))
  }

  range.from.through(range.to).map(date => summarize(date, by_date.get(date) else []))
}

// `waters` has an item for each of the day's readings, which is none if its gauge has no zero.
fn summarize(date: Date, waters: [Water?]) -> Day {
  // A day has a flow only if it has readings, and every one of them has a flow.
  claim (result.flow_m3s is not none) == all_have_flow(waters)
  claim (result.flow_m3s is none) == (result.no_flow is not none)

  // One reading at the flood level is enough, but it takes all of them to say that a day was dry.
  claim (result.is_flooded == true) == any water in waters { water?.is_flooded == true }
  claim (result.is_flooded == false)
    == (waters.size > 0 and every water in waters { water?.is_flooded == false })

  known = waters.filter_map(water => water)
  has_level = waters.size > 0 and known.size == waters.size
  no_flow = first_gap(waters)
  Day {
    date,
    readings: waters.size,
    level_m: if has_level { mean_level(known.map(water => water.level_m)) } else { none },
    corrected_level_m: if has_level {
      mean_level(known.map(water => water.corrected_level_m))
    } else {
      none
    },
    peak_level_m: known.map(water => water.level_m).max(),
    flow_m3s: if no_flow is none { mean_flow(known.filter_map(Water.flow)) } else { none },
    no_flow,
    is_flooded: is_flooded(waters),
  }
}

spec fn all_have_flow(waters: [Water?]) -> Bool {
  waters.size > 0 and every water in waters { water is some(known) and known.estimate is :flow(_) }
}

fn first_gap(waters: [Water?]) -> Gap? {
  claim (result is none) == all_have_flow(waters)

  if waters.is_empty() { return :no_readings }
  for water in waters {
    if evidence.gap_of(water) is some(gap) { return gap }
  }

  none
}

fn is_flooded(waters: [Water?]) -> Bool? {
  if waters.any(water => water?.is_flooded == true) { return true }
  if waters.size > 0 and waters.all(water => water?.is_flooded == false) { false } else { none }
}

fn mean_level(levels: [Level]) -> Level { Metres.units(mean(levels.map(level => level.units))) }

fn mean_flow(flows: [Flow]) -> Flow {
  CubicMetresPerSecond.units(mean(flows.map(flow => flow.units)))
}

// To the nearest whole number. A half goes up.
fn mean(values: [Int]) -> Int {
  require values.size > 0
  claim -values.size < 2 * (result * values.size - values.sum()) <= values.size

  (2 * values.sum() + values.size).floor_div(2 * values.size)
}
