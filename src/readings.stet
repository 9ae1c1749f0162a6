// Observers submit heights. A wrong one is withdrawn, and never edited or deleted, so the record
// still shows what an earlier revision was based on.
import error
import json { Json }
import sql { Row }
import server/db { Page, Tx }
import server/http { SignedIn }
import server/verbs { Verbs }
import ./access { Account, FieldWorker, Hydrologist }
import ./calendar { DateRange, DatesQuery }
import ./evidence { Reading }
import ./locks
import ./posts { Paging, Post }
import ./units { Instant, Measured }

pub fn add_routes(edit router: http.Router<Account>) {
  router.with(http.Options { max_body: 2_000_000 }, group => {
    group.change("POST /posts/:post_id/readings", submit)
  })

  router.query("GET /posts/:post_id/readings", list)
  router.change("POST /readings/:id/withdraw", withdraw)
  router.change("POST /readings/:id/restore", restore)
}

// How far ahead of the server's clock an observer's may be.
const clock_allowance = 5m

type Batch = List<Reading> where 1 <= it.size <= 10_000, "must have 1 to 10,000 readings"
data Submission is Json { readings: Batch }
data Receipt is Json { added: Int, repeated: Int }

data Stored is Row { reading: Reading, is_withdrawn: Bool }
data NewRow is Row { post_id: Int, reading: Reading, submitted_by: Int }

// A batch is saved whole or not at all. Sending it again adds nothing, and doesn't bring back a
// reading that has since been withdrawn.
fn submit(worker: FieldWorker, edit tx: Tx, post_id: Int, sent: Submission) -> Receipt {
  turn = locks.take_turn(edit tx, post_id)
  now = Clock.now()
  if sent.readings.first_where(reading => reading.at > now + clock_allowance) is some(early) {
    fail error.bad_request("the reading at {early.at} is in the future")
  }

  stored = tx.all<Stored>("""
    select at, height_m, withdrawn_at is not null as is_withdrawn from {access.readings()}
    where post_id = {post_id} and at = any({sent.readings.map(reading => reading.at)})
    """)

  rows = new_readings(stored, sent.readings)
    .map(reading => NewRow { post_id, reading, submitted_by: worker.id })
  added = tx.insert_all(access.readings_to_add(worker, turn), rows)
  Receipt { added, repeated: sent.readings.size - added }
}

// Leaves out the repeats, and fails with 409 if two heights would stand for one time.
fn new_readings(stored: [Stored], sent: [Reading]) -> List<Reading> {
  var seen = Set.of(stored.map(row => row.reading))
  var taken = Set.of(stored.filter(row => not row.is_withdrawn).map(row => row.reading.at))
  var new = List<Reading>()
  for reading in sent {
    if seen.has(reading) { continue }
    if taken.has(reading.at) {
      fail error.conflict("there's another height for {reading.at}", code: "conflicting_reading")
    }

    seen.add(reading)
    taken.add(reading.at)
    new.push(reading)
  }

  new
}

data Listed is Json, Row {
  id: Int,
  post_id: Int,
  at: Instant,
  height_m: Measured,
  submitted_by: Int,
  submitted_at: Moment,
  withdrawn_by: Int?,
  withdrawn_at: Moment?,
}

fn list(
  _: SignedIn<Account>,
  edit tx: Tx,
  post_id: Int,
  dates: DatesQuery,
  paging: Paging,
) -> Page<Listed> {
  tx.page<Listed>(within(posts.find(edit tx, post_id), dates.range()), "at, id", paging.page())
}

fn within(post: Post, range: DateRange) -> sql.Rows<access.Readings> {
  (start, end) = (range.start(post.utc_offset_minutes), range.end(post.utc_offset_minutes))
  access.readings().where("post_id = {post.id} and at >= {start} and at < {end}")
}

// The readings of those days that haven't been withdrawn.
pub fn standing(post: Post, range: DateRange) -> sql.Rows<access.Readings> {
  within(post, range).where("withdrawn_at is null")
}

// The readings that those days need from outside them, in order. Before them, that's all that stand
// on the day before, and the nearest before that. After them, it's the nearest.
pub fn around(edit tx: Tx, post: Post, range: DateRange) -> (List<Reading>, List<Reading>) {
  (start, end) = (range.start(post.utc_offset_minutes), range.end(post.utc_offset_minutes))
  eve = start - 24h
  rows = access.readings().where("post_id = {post.id} and withdrawn_at is null")
  (
    tx.all<Reading>("""
      (select at, height_m from {rows} where at < {eve} order by at desc limit 1)
      union all (select at, height_m from {rows} where at >= {eve} and at < {start})
      order by at
      """),
    tx.all<Reading>("select at, height_m from {rows} where at >= {end} order by at limit 1"),
  )
}

fn withdraw(worker: FieldWorker, edit tx: Tx, id: Int) {
  turn = locks.take_turn_for(edit tx, access.readings(), id)
  reading = error.found(tx.find<Listed>(access.readings(), id))
  if reading.withdrawn_at is not none { fail error.conflict("it has already been withdrawn") }
  changed = tx.execute_and_count("""
    update {access.readings_to_withdraw(worker, turn)}
    set withdrawn_by = {worker.id}, withdrawn_at = now() where id = {id}
    """)

  if changed == 0 {
    fail error.forbidden("an observer may only withdraw their own readings")
  }
}

data Restored is Json, Row { id: Int }

// This adds a copy in the hydrologist's name, so that the withdrawal stays on record.
fn restore(hydrologist: Hydrologist, edit tx: Tx, id: Int) -> http.Created<Restored> {
  turn = locks.take_turn_for(edit tx, access.readings(), id)
  row = error.found(tx.find<Listed>(access.readings(), id))
  http.Created(
    tx.execute_one<Restored>("""
      insert into {access.readings_to_restore(hydrologist, turn)}
        (post_id, at, height_m, submitted_by)
      values ({row.post_id}, {row.at}, {row.height_m}, {hydrologist.id})
      on conflict (post_id, at) where withdrawn_at is null do nothing returning id
      """)
      else fail error.conflict("there's a height for that time", code: "conflicting_reading")
  )
}
