// What's known about one post, and what that makes of a single reading.
import json { Json }
import sql { Row }
import ./rating { Table }
import ./silting { Correction }
import ./timeline { Dated, Timeline }
import ./units { Flow, Instant, Level, Measured, RealLevel }

// Each move starts a new Gauge, whose zero is none until a hydrologist approves one. So a reading
// can't be given the zero of a gauge that's no longer there.
pub data Gauge { starts_at: Instant, zero_m: Measured? }

pub Gauge is Dated {
  fn start(self) -> Instant { @starts_at }
}

// A level above the post's datum, from a date on.
pub data DatedLevel is Json { starts_at: Instant, level_m: Measured }

pub DatedLevel is Dated {
  fn start(self) -> Instant { @starts_at }
}

pub type GapHours = Int where 0 <= it <= 720

// How far apart two readings may be for a line to be drawn between them. With 0, none is.
pub data Interpolation is Json { starts_at: Instant, max_gap_hours: GapHours }

pub Interpolation is Dated {
  fn start(self) -> Instant { @starts_at }
}

pub data Evidence {
  gauges: Timeline<Gauge> = Timeline {},
  tables: Timeline<Table> = Timeline {},
  corrections: Timeline<Correction> = Timeline {},
  flood_levels: Timeline<DatedLevel> = Timeline {},
  interpolations: Timeline<Interpolation> = Timeline {},
}

pub data Reading is Json, Row { at: Instant, height_m: Measured }

// Why there's no flow.
pub type NoFlow = no_readings | no_zero | no_table | below_table | above_table
pub NoFlow is Json
pub NoFlow is Row

pub type Estimate = flow(Flow) | no_flow(NoFlow)

// Both levels are above the post's datum. `level_m` is where the water really stood, and
// `corrected_level_m` adds the silting correction, so it's the one to look up in a table.
// `is_flooded` is none if there's no flood level.
pub data Water { level_m: Level, corrected_level_m: Level, estimate: Estimate, is_flooded: Bool? }

// A reading or a sample, whose water is none if it has no level.
pub data TimedWater { at: Moment, water: Water? }

pub fn Water.flow(self) -> Flow? {
  if @estimate is :flow(flow) { flow } else { none }
}

// Says why what `convert` returned has no flow, if it hasn't.
pub fn why_no_flow(converted: Water?) -> NoFlow? {
  water = converted else return :no_zero
  if water.estimate is :no_flow(reason) { reason } else { none }
}

// Returns none if the gauge that was read has no approved zero.
pub fn Evidence.convert(self, reading: Reading) -> Water? {
  // The level is from the zero of the gauge that stood there at the time, or else there's none.
  claim match @gauges.at(reading.at)?.zero_m {
    some(zero) => result is some(water) and water.level_m == zero + reading.height_m
    none => result is none
  }

  claim if result is some(water) { @is_converted(water, reading.at) }

  @water_at(try @level_of(reading), reading.at)
}

// Returns none if the gauge that was read has no approved zero.
pub fn Evidence.level_of(self, reading: Reading) -> RealLevel? {
  claim match @gauges.at(reading.at)?.zero_m {
    some(zero) => result is some(level) and level == zero + reading.height_m
    none => result is none
  }

  gauge = try @gauges.at(reading.at)
  (try gauge.zero_m) + reading.height_m
}

// What the calibrations of that time make of a level, whether it was read or interpolated.
pub fn Evidence.water_at(self, level_m: RealLevel, time: Instant) -> Water {
  claim result.level_m == level_m and @is_converted(result, time)

  corrected_level_m = level_m + @correction_at(time)
  Water {
    level_m,
    corrected_level_m,
    estimate: @estimate(corrected_level_m, time),
    is_flooded: @flood_levels.at(time).map(flood => level_m >= flood.level_m),
  }
}

// Whether the rest follows from the level by the correction, table and flood level of that time.
pub spec fn Evidence.is_converted(self, water: Water, time: Instant) -> Bool {
  water.corrected_level_m == water.level_m + @correction_at(time)
    and water.estimate == @estimate(water.corrected_level_m, time)
    and water.is_flooded == @flood_levels.at(time).map(flood => water.level_m >= flood.level_m)
}

// The same water gives the same levels and flow, wherever the gauge stands and however often it
// has been moved.
pub proof fn moving_a_gauge_changes_nothing(
  evidence: Evidence,
  moved: Timeline<Gauge>,
  reading: Reading,
  on_moved_gauge: Reading,
) {
  require on_moved_gauge.at == reading.at
  require evidence.gauges.at(reading.at)?.zero_m is some(zero)
    and moved.at(reading.at)?.zero_m is some(moved_zero)
    and zero + reading.height_m == moved_zero + on_moved_gauge.height_m
  claim Evidence { ..evidence, gauges: moved }.convert(on_moved_gauge) == evidence.convert(reading)
}

// A table that's newer than the correction was drawn for the silted bed, so it ends the correction.
fn Evidence.correction_at(self, time: Instant) -> Measured {
  claim match @corrections.at(time) {
    some(correction) => if @tables.entries.any(
      table => correction.starts_at < table.starts_at <= time
    ) {
      result == 0
    } else {
      result == correction.at(time)
    }
    none => result == 0
  }

  correction = @corrections.at(time) else return 0
  if @tables.at(time) is some(table) and table.starts_at > correction.starts_at { return 0 }
  correction.at(time)
}

// When a table has ended there's none. The one before it doesn't come back.
fn Evidence.estimate(self, level: Level, time: Instant) -> Estimate {
  claim (result is :flow(_))
    == (@tables.at(time) is some(table)
      and (if table.ends_at is some(end) { time < end } else { true })
      and table.points[0].level_m <= level <= table.points[table.points.size - 1].level_m)
  claim if result is :flow(flow) {
    @tables.at(time) is some(table) and table.flow_at(level) == flow
  }

  // The reason for no flow is the true one.
  claim if result is :no_flow(reason) {
    if @tables.at(time) is some(table)
        and (if table.ends_at is some(end) { time < end } else { true }) {
      (reason == :below_table and level < table.points[0].level_m)
        or (reason == :above_table and level > table.points[table.points.size - 1].level_m)
    } else {
      reason == :no_table
    }
  }

  table = @tables.at(time) else return :no_flow(:no_table)
  if table.ends_at is some(end) and end <= time { return :no_flow(:no_table) }
  if table.flow_at(level) is some(flow) { return :flow(flow) }
  :no_flow(if level < table.lowest().level_m { :below_table } else { :above_table })
}
