// The rule about steps. A revision's neighbours are the published days that it meets on each side.
// If one is out of date, the series would show a rise, a fall or a flood there that never happened.
import error
import sql { Row }
import time { Date }
import server/db { Tx }
import ./access { PublishedDays }
import ./calendar { DateRange }
import ./daily { Day }
import ./evidence { Evidence }
import ./flows
import ./posts { Post }

// Returns their dates, in order. Each neighbour is worked out by itself, so however far away it is,
// it doesn't count towards the revision's limits on days and readings.
pub fn out_of_date_neighbours(
  edit tx: Tx,
  known: Evidence,
  post: Post,
  range: DateRange,
) -> List<Date> {
  // A neighbour is only let through if its own date was worked out again, and all that it says of
  // the water where it meets the revision is still true.
  claim if succeeds {
    any neighbours(_, post_id, around) returned found {
      post_id == post.id.value
        and around == range
        and every day in found { result.has(day.date) or still_holds(day, known, post, range) }
    }
  }

  var out_of_date = List<Date>()
  found = neighbours(edit tx, post.id.value, range)
  for at, day in found {
    invariant every done in found[..at] {
      out_of_date.has(done.date) or still_holds(done, known, post, range)
    }

    current = flows.days_given(edit tx, known, post, DateRange { from: day.date, to: day.date })
    if is_out_of_date(day, current[0], range) { out_of_date.push(day.date) }
  }

  out_of_date
}

// On each side of the range, the nearest day that has a level in the latest series, and the nearest
// that has a peak. They're the same day unless that one has no level.
fn neighbours(edit tx: Tx, post_id: Int, range: DateRange) -> List<Day> {
  rows = access.published_days().where("post_id = {post_id}")
  before = Side { dates: "date < {range.from}", nearest_first: "date desc" }
  after = Side { dates: "date > {range.to}", nearest_first: "date" }
  tx.all<Day>("""
    select distinct on (date) * from {rows} where date in (
      (select date from {nearest(rows, before, "level_m")}),
      (select date from {nearest(rows, before, "peak_level_m")}),
      (select date from {nearest(rows, after, "peak_level_m")}),
      (select date from {nearest(rows, after, "level_m")}))
    order by date, revision desc
    """)
}

// `stet test` tries a statement with every fragment of a type, so each place in it has its own.
type Condition {}
type Order {}
type Column {}

data Side { dates: sql.Fragment<Condition>, nearest_first: sql.Fragment<Order> }
data Nearest is Row { date: Date }

// It's a day's latest row that has to have the value, since a revision may have taken it away.
// Grouping lets Postgres stop at the first such day, where `distinct on` would sort all the rest.
fn nearest(
  rows: sql.Rows<PublishedDays>,
  side: Side,
  value: sql.Fragment<Column>,
) -> sql.Rows<Nearest> {
  """
    select date from {rows} where {side.dates} group by date
    having max(revision) = max(revision) filter (where {value} is not null)
    order by {side.nearest_first} limit 1
    """
}

// A level or a rise that was published as null says nothing, so it can't be false.
fn is_out_of_date(neighbour: Day, current: Day, revised: DateRange) -> Bool {
  is_right_after = calendar.day_before(neighbour.date) == revised.to
  current.peak_level_m != neighbour.peak_level_m
    or (neighbour.level_m is not none and current.level_m != neighbour.level_m)
    or (is_right_after and neighbour.rise_m is not none and current.rise_m != neighbour.rise_m)
}

pub fn refusal(out_of_date: [Date]) -> error.Error {
  var dates = calendar.in_sentence(out_of_date[0])
  for i in 1..out_of_date.size {
    next = calendar.in_sentence(out_of_date[i])
    dates = if i == out_of_date.size - 1 { "{dates} and {next}" } else { "{dates}, {next}" }
  }

  error.conflict(
    "that would leave a step, since what was published for {dates} is out of date",
    code: "leaves_step",
  )
}

// A rise is where two dates meet, so the one that meets a revision is that of the date after it.
spec fn still_holds(day: Day, known: Evidence, post: Post, revised: DateRange) -> Bool {
  any flows.days_given(_, evidence, at_post, range, _) returned current {
    evidence == known
      and at_post == post
      and range.from == day.date
      and current.size > 0
      and current[0].peak_level_m == day.peak_level_m
      and (if day.level_m is some(level) { current[0].level_m == level })
      and if day.rise_m is some(rise) and day.date.day_number() == revised.to.day_number() + 1 {
        current[0].rise_m == rise
      }
  }
}
