// What the current evidence gives. It's worked out for each request and never stored, so it can't
// be stale.
import error
import json { Json }
import sql { Row }
import server/db { Page, Tx }
import server/http { SignedIn }
import server/verbs { Verbs }
import ./access { Account }
import ./calendar { DateRange, DatesQuery }
import ./calibrations
import ./daily { Day }
import ./evidence { Evidence, NoFlow, Reading }
import ./floods { Flood }
import ./posts { Paging, Post }
import ./readings
import ./units { Flow, Instant, Level, Measured }

pub fn add_routes(edit router: http.Router<Account>) {
  router.query("GET /posts/:post_id/conversions", list_conversions)
  router.query("GET /posts/:post_id/daily", show_days)
  router.query("GET /posts/:post_id/floods", show_floods)
}

// This bounds a request's memory. It's 14 years of a logger that reads every quarter of an hour,
// and more than one day can have.
const max_readings = 500_000

pub fn current_days(edit tx: Tx, post: Post, range: DateRange) -> List<Day> {
  days_given(edit tx, calibrations.evidence_of(edit tx, post.id.value), post, range)
}

// `known` is the post's evidence. That can be slow to load, so several ranges may share it.
pub fn days_given(
  edit tx: Tx,
  known: Evidence,
  post: Post,
  range: DateRange,
  most: Size = max_readings,
) -> List<Day> {
  found = tx.all<Reading>("""
    select at, height_m from {readings.standing(post, range)} order by at limit {most + 1}
    """)

  if found.size > most {
    fail error.new(
      422,
      "those days have over {most} readings, so ask for fewer",
      "too_many_readings",
    )
  }

  (before, after) = readings.around(edit tx, post, range)
  daily.series(known, before + found + after, range, post.utc_offset_minutes)
}

data Series is Json { days: List<Day> }

fn show_days(_: SignedIn<Account>, edit tx: Tx, post_id: Int, dates: DatesQuery) -> Series {
  post = posts.find(edit tx, post_id)
  Series { days: current_days(edit tx, post, dates.range()) }
}

data Floods is Json { floods: List<Flood> }

fn show_floods(_: SignedIn<Account>, edit tx: Tx, post_id: Int, dates: DatesQuery) -> Floods {
  post = posts.find(edit tx, post_id)
  Floods { floods: floods.periods(current_days(edit tx, post, dates.range())) }
}

data Numbered is Row { id: Int, reading: Reading }

// Each step from one reading's height to its flow.
data Conversion {
  reading_id: Int,
  at: Instant,
  height_m: Measured,
  level_m: Level?,
  corrected_level_m: Level?,
  flow_m3s: Flow?,
  no_flow: NoFlow?,
}

Conversion is Json { writes_null = true }

fn conversion(known: Evidence, row: Numbered) -> Conversion {
  water = known.convert(row.reading)
  Conversion {
    reading_id: row.id,
    at: row.reading.at,
    height_m: row.reading.height_m,
    level_m: water?.level_m,
    corrected_level_m: water?.corrected_level_m,
    flow_m3s: water?.flow(),
    no_flow: evidence.why_no_flow(water),
  }
}

fn list_conversions(
  _: SignedIn<Account>,
  edit tx: Tx,
  post_id: Int,
  dates: DatesQuery,
  paging: Paging,
) -> Page<Conversion> {
  rows = readings.standing(posts.find(edit tx, post_id), dates.range())
  page = tx.page<Numbered>(rows, "at, id", paging.page())
  known = calibrations.evidence_of(edit tx, post_id)
  Page { items: page.items.map(row => conversion(known, row)), next: page.next }
}
