// Flood periods, found in a series of days that's in order but may have days missing.
import json { Json }
import time { Date }
import ./daily { Day }
import ./units { Level }

// A flood is known to have started or ended only where the day beside it is known to be dry. Its
// peak is certain only if both ends are, every one of its readings has a level, and no day at or
// beside any of its highest days is filled, since the crest may have passed while nobody was
// reading the gauge.
pub data Flood is Json {
  from: Date,
  to: Date,
  days: Int,
  filled_days: Int,
  peak_date: Date,
  peak_level_m: Level,
  may_start_earlier: Bool,
  may_end_later: Bool,
  peak_may_be_higher: Bool,
}

pub fn periods(days: [Day]) -> List<Flood> {
  require is_in_order(days)

  // Every flooded day is in a period, and no other date is, even one that the series lacks.
  claim every day in days {
    if day.is_flooded == true {
      any flood in result { flood.covers(day.date) }
    }
  }

  claim every flood in result { has_only_flooded_days(flood, days) }

  // They're in order, and one flood is never split in two or listed twice.
  claim every i in 1..result.size {
    result[i - 1].to.day_number() + 1 < result[i].from.day_number()
  }

  claim every flood in result { has_its_peak(flood, days) }
  claim every flood in result { has_its_ends(flood, days) }
  claim every flood in result { has_its_doubt(flood, days) }
  claim every flood in result { has_its_filled_days(flood, days) }

  proof dates_rise(days)
  runs(days).map(run => describe(days, run))
}

fn is_in_order(days: [Day]) -> Bool {
  every i in 1..days.size { days[i - 1].date.day_number() < days[i].date.day_number() }
}

spec fn Flood.covers(self, date: Date) -> Bool {
  @from.day_number() <= date.day_number() <= @to.day_number()
}

spec fn has_only_flooded_days(flood: Flood, days: [Day]) -> Bool {
  flood.days == flood.to.day_number() - flood.from.day_number() + 1 and every date: Date {
    if flood.covers(date) {
      any day in days { day.date == date and day.is_flooded == true }
    }
  }
}

// The peak is the first of the flood's highest days.
spec fn has_its_peak(flood: Flood, days: [Day]) -> Bool {
  flood.covers(flood.peak_date)
    and (any day in days {
      day.date == flood.peak_date and day.peak_level_m == flood.peak_level_m
    })
    and every day in days {
      if flood.covers(day.date) and day.peak_level_m is some(level) {
        if day.date.day_number() < flood.peak_date.day_number() {
          level < flood.peak_level_m
        } else {
          level <= flood.peak_level_m
        }
      }
    }
}

spec fn has_its_ends(flood: Flood, days: [Day]) -> Bool {
  flood.may_start_earlier == not is_known_dry(days, flood.from.day_number() - 1)
    and flood.may_end_later == not is_known_dry(days, flood.to.day_number() + 1)
}

spec fn has_its_doubt(flood: Flood, days: [Day]) -> Bool {
  flood.peak_may_be_higher
    == (flood.may_start_earlier
      or flood.may_end_later
      or (any day in days { flood.covers(day.date) and day.level_m is none })
      or any day in days {
        flood.covers(day.date)
          and day.peak_level_m == flood.peak_level_m
          and has_filled_within_a_day(days, day.date)
      })
}

spec fn has_filled_within_a_day(days: [Day], date: Date) -> Bool {
  any day in days {
    day.method == :filled and -1 <= day.date.day_number() - date.day_number() <= 1
  }
}

spec fn has_its_filled_days(flood: Flood, days: [Day]) -> Bool {
  flood.filled_days
    == days.count(day => is_filled_between(day, flood.from.day_number(), flood.to.day_number()))
}

spec fn is_filled_between(day: Day, from: Int, to: Int) -> Bool {
  day.method == :filled and from <= day.date.day_number() <= to
}

spec fn is_known_dry(days: [Day], day_number: Int) -> Bool {
  any day in days {
    day.date.day_number() == day_number and day.is_flooded == false
  }
}

// Positions in a series. Both ends are included.
data Run { first: Size, last: Size }

fn runs(days: [Day]) -> List<Run> {
  // Every flooded day is in a run.
  claim every at, day in days {
    if day.is_flooded == true {
      any run in result { run.first <= at <= run.last }
    }
  }

  claim every run in result { is_whole_flood(days, run) }
  claim every i in 1..result.size { result[i - 1].last < result[i].first }

  var found = List<Run>(), next = 0
  while next < days.size {
    if days[next].is_flooded == true {
      run = Run { first: next, last: last_of_run(days, next) }
      found.push(run)
      next = run.last
    }

    next += 1
  }

  found
}

fn last_of_run(days: [Day], first: Size) -> Size {
  var last = first
  while last + 1 < days.size and days[last + 1].is_flooded == true and follows(days, last + 1) {
    last += 1
  }

  last
}

// Whether the run's days are all flooded, with none missing, and it can't be made any longer.
spec fn is_whole_flood(days: [Day], run: Run) -> Bool {
  run.first <= run.last < days.size
    and (every at in run.first..=run.last { days[at].is_flooded == true })
    and (every at in run.first + 1..=run.last { carries_on(days, at) })
    and not carries_on(days, run.first)
    and not carries_on(days, run.last + 1)
}

// Whether the day at `at` and the calendar's day before it are both there, and both flooded.
spec fn carries_on(days: [Day], at: Int) -> Bool {
  0 < at < days.size
    and days[at - 1].is_flooded == true
    and days[at].is_flooded == true
    and days[at].date.day_number() == days[at - 1].date.day_number() + 1
}

// Whether the series has a day at `at`, and has the calendar's day before it too.
fn follows(days: [Day], at: Int) -> Bool {
  0 < at < days.size and days[at].date.day_number() == days[at - 1].date.day_number() + 1
}

fn describe(days: [Day], run: Run) -> Flood {
  proved require is_in_order(days) and is_whole_flood(days, run)
  claim result.from == days[run.first].date and result.to == days[run.last].date
  claim has_only_flooded_days(result, days)
  claim has_its_peak(result, days)
  claim has_its_ends(result, days)
  claim has_its_doubt(result, days)
  claim has_its_filled_days(result, days)

  proof dates_rise(days)
  spec start = days[run.first].date.day_number()
  prove every at in run.first..=run.last { days[at].date.day_number() == start + at - run.first }
  prove every date: Date {
    if start <= date.day_number() <= days[run.last].date.day_number() {
      days[run.first + date.day_number() - start].date == date
    }
  }

  flooded = days[run.first..=run.last]
  proof count_in_run(days, run)
  peak_at = run.first + (flooded.find_max_by(peak_of) else panic("a run has a day"))
  peak = days[peak_at]
  may_start_earlier = not (follows(days, run.first) and days[run.first - 1].is_flooded == false)
  may_end_later = not (follows(days, run.last + 1) and days[run.last + 1].is_flooded == false)

  // A flooded day lacks a mean level just when one of its readings has no level.
  has_unknown_reading = flooded.any(day => day.level_m is none)
  may_miss_crest = any at in run.first..=run.last {
    days[at].peak_level_m == peak.peak_level_m and is_at_or_beside_filled(days, at)
  }

  Flood {
    from: days[run.first].date,
    to: days[run.last].date,
    days: run.last - run.first + 1,
    filled_days: flooded.count(day => day.method == :filled),
    peak_date: peak.date,
    peak_level_m: peak_of(peak),
    may_start_earlier,
    may_end_later,
    peak_may_be_higher: has_unknown_reading or may_miss_crest or may_start_earlier or may_end_later,
  }
}

fn is_at_or_beside_filled(days: [Day], at: Size) -> Bool {
  days[at].method == :filled
    or (follows(days, at) and days[at - 1].method == :filled)
    or (follows(days, at + 1) and days[at + 1].method == :filled)
}

fn peak_of(flooded: Day) -> Level { flooded.peak_level_m else panic("a flooded day has a level") }

proof fn dates_rise(days: [Day]) {
  require is_in_order(days)
  claim every j in 0..days.size {
    every i in 0..j {
      days[i].date.day_number() + j - i <= days[j].date.day_number()
    }
  }
}

// A run's days are just those between its first date and its last.
proof fn count_in_run(days: [Day], run: Run) {
  require is_in_order(days), run.first <= run.last < days.size

  spec from = days[run.first].date.day_number()
  spec to = days[run.last].date.day_number()
  claim days[run.first..=run.last].count(day => day.method == :filled)
    == days.count(day => is_filled_between(day, from, to))

  dates_rise(days)
  spec before = days[..run.first]
  spec during = days[run.first..=run.last]
  spec after = days[run.last + 1..]
  prove days == before + during + after
  count_range(before, day => is_filled_between(day, from, to))
  count_range(after, day => is_filled_between(day, from, to))
}
