// A post's published series. Only the days that a revision changed are stored under it, so its list
// of changes and the series that it gives can't disagree.
import error
import json { Json }
import sql { Row }
import time { Date }
import server/db { Tx }
import ./access { Hydrologist }
import ./calendar { DateRange }
import ./changes { Change }
import ./daily { Day }
import ./locks { Turn }

// A post's revisions are numbered from 1. `step_allowed` says that a hydrologist had one issued
// beside a day that was out of date.
pub data Revision is Json {
  number: Int,
  from: Date,
  to: Date,
  reason: Text,
  changed_days: Int,
  published_by: Int,
  published_at: Moment,
  step_allowed: Bool,
}

pub Revision is Row {
  from as "first_date"
  to as "last_date"
}

// Returns 0 if nothing has been published.
pub fn latest_number(edit tx: Tx, post_id: Int) -> Int {
  tx.one<Int>("""
    select number from {access.revisions()} where post_id = {post_id} order by number desc limit 1
    """)
    else 0
}

// Fails with 404 if there's no such revision.
pub fn find(edit tx: Tx, post_id: Int, number: Int) -> Revision {
  error.found(
    tx.one<Revision>(
      "select * from {access.revisions()} where post_id = {post_id} and number = {number}"
    )
  )
}

// The days of the range that had been published by that revision, in order, as they then stood.
pub fn days(edit tx: Tx, post_id: Int, number: Int, range: DateRange) -> List<Day> {
  tx.all<Day>("""
    select distinct on (date) * from {access.published_days()}
    where post_id = {post_id} and revision <= {number} and date between {range.from} and {range.to}
    order by date, revision desc
    """)
}

// How `newer`, whose days are in the range, differs from the series at that revision.
pub fn compare(
  edit tx: Tx,
  post_id: Int,
  number: Int,
  range: DateRange,
  newer: [Day],
) -> List<Change> {
  changes.between(Map.of(days(edit tx, post_id, number, range), day => (day.date, day)), newer)
}

pub fn changes_in(edit tx: Tx, post_id: Int, revision: Revision) -> List<Change> {
  issued = tx.all<Day>("""
    select * from {access.published_days()}
    where post_id = {post_id} and revision = {revision.number} order by date
    """)

  range = DateRange { from: revision.from, to: revision.to }
  compare(edit tx, post_id, revision.number - 1, range, issued)
}

pub data Draft {
  post_id: Int,
  number: Int,
  range: DateRange,
  reason: Text,
  changes: List<Change>,
  step_allowed: Bool,
}

data DayRow is Row { post_id: Int, revision: Int, day: Day }

pub fn issue(hydrologist: Hydrologist, edit tx: Tx, turn: Turn, draft: Draft) {
  tx.execute("""
    insert into {access.revisions_to_issue(hydrologist, turn)}
      (post_id, number, first_date, last_date, reason, changed_days, published_by, step_allowed)
    values ({draft.post_id}, {draft.number}, {draft.range.from}, {draft.range.to}, {draft.reason},
      {draft.changes.size}, {hydrologist.id}, {draft.step_allowed})
    """)

  rows = draft.changes.map(change => DayRow {
    post_id: draft.post_id,
    revision: draft.number,
    day: change.after,
  })

  _ = tx.insert_all(access.days_to_issue(hydrologist, turn), rows)
}
