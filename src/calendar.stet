// A post's days, which run from midnight to midnight at its offset from UTC.
import error
import time { Date }
import server/http
import ./units { Instant }

pub type UtcOffset = Int where -720 <= it <= 840

// The record at Manaus began in 1902, and this is over 136 years.
pub const max_days = 50_000

// Both ends are included.
pub data DateRange { from: Date, to: Date }
  where 1000 <= from.year and to.year <= 2999 and 0 <= time.days_between(from, to) < max_days

// Fails with 400 if a client's dates aren't a range.
pub fn range(from: Date, to: Date) -> DateRange {
  if from.year < 1000 or to.year > 2999 {
    fail error.bad_request("dates must be in the years 1000 to 2999")
  }

  if to < from { fail error.bad_request("`to` must not be before `from`") }
  if time.days_between(from, to) >= max_days {
    fail error.bad_request("a range may have at most {max_days} days")
  }

  DateRange { from, to }
}

pub data DatesQuery is http.Query { from: Date, to: Date }

pub fn DatesQuery.range(self) -> DateRange { range(@from, @to) }

// A date as in 2021-06-05, for an error's message, which can have numbers in it but not a Date.
pub fn in_sentence(date: Date) -> error.Sentence {
  "{date.year}-{date.month / 10}{date.month % 10}-{date.day / 10}{date.day % 10}"
}

// How many days after 1970-01-01 it is on the post's clock, which is `offset` minutes ahead of UTC.
pub spec fn day_number_at(moment: Moment, offset: UtcOffset) -> Int {
  (moment.micros() + offset * 60_000_000).floor_div(86_400_000_000)
}

pub fn date_at(moment: Instant, offset: UtcOffset) -> Date {
  claim result.day_number() == day_number_at(moment, offset)

  time.date(moment + 1m * offset)
}

pub fn day_before(date: Date) -> Date {
  claim result.day_number() == date.day_number() - 1

  Date.from_day_number(date.day_number() - 1)
}

// When that date begins at the post.
pub fn midnight(date: Date, offset: UtcOffset) -> Moment { date.start_of_day() - 1m * offset }

pub fn DateRange.start(self, offset: UtcOffset) -> Moment { midnight(@from, offset) }

// The first moment that's after the range.
pub fn DateRange.end(self, offset: UtcOffset) -> Moment { @to.start_of_day() + 24h - 1m * offset }

// The times that are loaded for a range are just those that fall on its days.
pub proof fn a_range_spans_its_days(range: DateRange, offset: UtcOffset, moment: Instant) {
  claim (range.start(offset) <= moment < range.end(offset))
    == (range.from <= date_at(moment, offset) <= range.to)
}
