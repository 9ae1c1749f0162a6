// The quantities that the service works with. All are exact decimals, so the same evidence always
// gives the same digits, and a comparison with a published value shows only real changes.

pub type Metres = Decimal(3)
pub type CubicMetresPerSecond = Decimal(3)

// A length that someone measured: a height on a gauge, a level above a post's datum, or a
// correction.
pub type Measured = Metres where -10_000 <= it <= 10_000

// Where the water really stood above a post's datum, which is a zero and a height together.
pub type RealLevel = Metres where -20_000 <= it <= 20_000

// A level above a post's datum that was worked out from a zero, a height and perhaps a correction.
pub type Level = Metres where -30_000 <= it <= 30_000

// One level less another, so a fall is negative.
pub type Rise = Metres where -60_000 <= it <= 60_000

// The Amazon's greatest floods carry about 350,000.
pub type Flow = CubicMetresPerSecond where 0 <= it <= 10_000_000

// Far enough from the calendar's ends that a post's offset can't take a date past them.
pub const earliest: Moment = Moment.from_seconds(-30_610_224_000)  // The year 1000 begins.
pub const latest: Moment = Moment.from_seconds(32_503_679_999)     // The year 2999 ends.

pub type Instant = Moment
  where earliest <= it <= latest and it.micros() % 1_000_000 == 0,
    "must be a whole second in the years 1000 to 2999"

pub type Amount = Int where -10_000_000_000 <= it <= 10_000_000_000
pub type Span = Int where 0 <= it <= 100_000_000_000

// Returns the whole number nearest to the point that's `part` of `whole` along the straight line
// from `first` to `last`. A half goes up.
pub fn interpolate(first: Amount, last: Amount, part: Span, whole: Span) -> Amount {
  require part <= whole, whole > 0
  claim min(first, last) <= result <= max(first, last)
  claim -whole < 2 * (result * whole - (first * (whole - part) + last * part)) <= whole

  exact_twice = 2 * (i128(first) * (whole - part) + i128(last) * part)
  Int((exact_twice + whole).floor_div(2 * whole))
}
