// A table that converts a corrected level to a flow, which hydrologists call a rating.
import json { Json }
import ./timeline { Dated }
import ./units { CubicMetresPerSecond, Flow, Instant, Level, Measured }

// The level is above the post's datum, and not the gauge's zero, so a table outlasts a move.
pub data Point is Json { level_m: Measured, flow_m3s: Flow }

pub type Points = List<Point>
  where 2 <= it.size <= 1000 and is_rising(it),
    "must be 2 to 1000 points, with levels that rise and flows that never fall"

fn is_rising(points: [Point]) -> Bool {
  every i in 1..points.size {
    points[i - 1].level_m < points[i].level_m and points[i - 1].flow_m3s <= points[i].flow_m3s
  }
}

// A table applies until the next one starts, or until `ends_at` if that's sooner.
pub data Table is Json { starts_at: Instant, ends_at: Instant? = none, points: Points }
  where (if ends_at is some(end) { starts_at < end } else { true }), "must end after it starts"

pub Table is Dated {
  fn start(self) -> Instant { @starts_at }
}

pub fn Table.lowest(self) -> Point { @points[0] }
pub fn Table.highest(self) -> Point { @points[@points.size - 1] }

// The flow is on the straight line between the two nearest points. It's never extrapolated.
pub fn Table.flow_at(self, level: Level) -> Flow? {
  claim (result is none)
    == (level < @points[0].level_m or level > @points[@points.size - 1].level_m)
  claim if result is some(flow) {
    any i in 1..@points.size { is_on_line(@points[i - 1], @points[i], level, flow) }
  }

  if level < @lowest().level_m or level > @highest().level_m { return none }

  // The lowest point itself is on the first line.
  above = max(1, @points.partition_point(point => point.level_m < level))
  (low, high) = (@points[above - 1], @points[above])
  CubicMetresPerSecond.units(
    units.interpolate(
      low.flow_m3s.units,
      high.flow_m3s.units,
      level.units - low.level_m.units,
      high.level_m.units - low.level_m.units,
    )
  )
}

// Whether a level and a flow lie between two points, and on their line to the nearest litre.
spec fn is_on_line(low: Point, high: Point, level: Level, flow: Flow) -> Bool {
  run = high.level_m.units - low.level_m.units
  rise = high.flow_m3s.units - low.flow_m3s.units
  error = (flow.units - low.flow_m3s.units) * run - (level.units - low.level_m.units) * rise
  low.level_m <= level <= high.level_m
    and low.flow_m3s <= flow <= high.flow_m3s
    and -run <= 2 * error <= run
}
