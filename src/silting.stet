// A correction for a riverbed that has silted up or been scoured since its table was drawn.
import json { Json }
import ./timeline { Dated }
import ./units { Instant, Measured, Metres }

// What two visits found has to be added to the level for the table to give the right flow. Silt
// lifts the water without adding to the flow, so its correction is negative.
pub data Correction is Json {
  starts_at: Instant,
  start_m: Measured,
  ends_at: Instant,
  end_m: Measured,
} where starts_at < ends_at, "must end after it starts"

pub Correction is Dated {
  fn start(self) -> Instant { @starts_at }
}

// The correction grows evenly between the visits. After the second it stays as that one found it.
pub fn Correction.at(self, time: Instant) -> Measured {
  require @starts_at <= time
  claim min(@start_m, @end_m) <= result <= max(@start_m, @end_m)
  claim if time == @starts_at { result == @start_m }
  claim if time >= @ends_at { result == @end_m }
  claim if time <= @ends_at { @has_grown_evenly(time, result) }

  if time >= @ends_at { return @end_m }
  start = @starts_at.seconds()
  Metres.units(
    units.interpolate(
      @start_m.units,
      @end_m.units,
      time.seconds() - start,
      @ends_at.seconds() - start,
    )
  )
}

// Whether `value` has the same share of the growth as `time` has of the wait between the visits, to
// the nearest millimetre.
spec fn Correction.has_grown_evenly(self, time: Instant, value: Measured) -> Bool {
  wait = @ends_at.seconds() - @starts_at.seconds()
  waited = time.seconds() - @starts_at.seconds()
  error = (value.units - @start_m.units) * wait - (@end_m.units - @start_m.units) * waited
  -wait <= 2 * error <= wait
}

// One correction may start at the visit where another ends.
pub fn Correction.overlaps(self, other: Correction) -> Bool {
  @starts_at < other.ends_at and other.starts_at < @ends_at
}
