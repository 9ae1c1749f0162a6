// A post's days, which run from midnight to midnight at its offset from UTC.
import time { Date }

pub type UtcOffset = Int where -720 <= it <= 840

// The record at Manaus began in 1902, and this is over 136 years.
pub const max_days = 50_000

// Both ends are included.
pub data DateRange { from: Date, to: Date }
  where 1000 <= from.year and to.year <= 2999 and 0 <= time.days_between(from, to) < max_days

pub fn date_at(moment: Moment, offset: UtcOffset) -> Date { time.date(moment + 1m * offset) }

pub fn DateRange.start(self, offset: UtcOffset) -> Moment { @from.start_of_day() - 1m * offset }

// The first moment that's after the range.
pub fn DateRange.end(self, offset: UtcOffset) -> Moment { @to.start_of_day() + 24h - 1m * offset }
