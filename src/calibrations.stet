// A calibration is a dated zero, table, correction, flood level or interpolation. Anyone who works
// at the posts may propose one, and it counts only while a hydrologist's approval stands. Its terms
// never change.
import error
import json { AsText, Json }
import sql { Row }
import server/db { Page, Tx }
import server/http { Created, SignedIn }
import server/owned
import server/row
import server/verbs { Verbs }
import ./access { Account, FieldWorker, Hydrologist }
import ./evidence { DatedLevel, Evidence, Gauge, Interpolation }
import ./locks
import ./moves
import ./posts
import ./rating { Table }
import ./silting { Correction }
import ./timeline { Timeline }
import ./units { Instant, Measured }

pub fn add_routes(edit router: http.Router<Account>) {
  router.change("POST /posts/:post_id/calibrations", propose)
  router.query("GET /posts/:post_id/calibrations", list)
  router.change("POST /calibrations/:id/approve", approve)
  router.change("POST /calibrations/:id/withdraw", withdraw)
}

type Terms =
  | zero(DatedLevel)
  | table(Table)
  | correction(Correction)
  | flood_level(DatedLevel)
  | interpolation(Interpolation)

Terms is Json {
  tag = :member("kind")
  is_saved = true
}

fn Terms.starts_at(self) -> Instant {
  match self {
    :zero(level) | :flood_level(level) => level.starts_at
    :table(table) => table.starts_at
    :correction(correction) => correction.starts_at
    :interpolation(interpolation) => interpolation.starts_at
  }
}

type Status = proposed | approved | replaced | withdrawn
Status is Json
Status is Row

// One is retired when it's replaced or withdrawn.
data Calibration is Json, Row {
  id: Int,
  post_id: Int,
  status: Status,
  terms: AsText<Terms>,
  proposed_by: Int,
  proposed_at: Moment,
  approved_by: Int?,
  approved_at: Moment?,
  retired_by: Int?,
  retired_at: Moment?,
}

fn propose(worker: FieldWorker, edit tx: Tx, post_id: Int, terms: Terms) -> Created<Calibration> {
  turn = locks.take_turn(edit tx, post_id)

  // A zero from a new date means that the gauge was moved then, whether or not it's ever approved.
  if terms is :zero(zero) { _ = moves.record(worker, edit tx, turn, zero.starts_at) }

  Created(row.required(tx.execute_one<Calibration>("""
    insert into {access.calibrations_to_propose(worker, turn)}
      (post_id, starts_at, terms, proposed_by)
    values ({post_id}, {terms.starts_at()}, {AsText(terms)}, {worker.id}) returning *
    """)))
}

data Filter is http.Query { status: Status? = none }

fn list(
  _: SignedIn<Account>,
  edit tx: Tx,
  post_id: Int,
  filter: Filter,
  paging: owned.Wanted<100>,
) -> Page<Calibration> {
  _ = posts.find(edit tx, post_id)
  var rows = access.calibrations().where("post_id = {post_id}")
  if filter.status is some(status) { rows = rows.where("status = {status}") }
  tx.page<Calibration>(rows, "id", paging.page())
}

// This replaces an approved one of the same kind and date, so a mistake is mended in one step.
fn approve(hydrologist: Hydrologist, edit tx: Tx, id: Int) -> Calibration {
  turn = locks.take_turn_for(edit tx, access.calibrations(), id)
  proposal = error.found(tx.find<Calibration>(access.calibrations(), id))
  if proposal.status != :proposed { fail error.conflict("it's already {proposal.status}") }

  rows = access.calibrations_to_decide(hydrologist, turn)
  tx.execute("""
    update {rows}
    set status = 'replaced', replaced_by = {id}, retired_by = {hydrologist.id}, retired_at = now()
    where status = 'approved' and (post_id, kind, starts_at) = (
      select proposal.post_id, proposal.kind, proposal.starts_at
      from {access.calibrations()} proposal where proposal.id = {id})
    """)

  refuse_overlap(edit tx, proposal)
  row.required(tx.execute_one<Calibration>("""
    update {rows} set status = 'approved', approved_by = {hydrologist.id}, approved_at = now()
    where id = {id} returning *
    """))
}

// Call this before `next` is put to use. The later of two corrections that overlapped would
// silently discard what the other's second visit found.
fn refuse_overlap(edit tx: Tx, next: Calibration) {
  :correction(correction) = next.terms.value else return
  approved = tx.all<Calibration>("""
    select * from {access.calibrations()}
    where post_id = {next.post_id} and kind = 'correction' and status = 'approved'
    """)

  for each in approved {
    if each.terms.value is :correction(other) and other.overlaps(correction) {
      fail error.conflict(
        "correction {next.id} would overlap correction {each.id}",
        code: "overlap",
      )
    }
  }
}

// This rejects a proposal, or takes back an approval. What that had replaced is approved again, in
// the name of whoever first approved it.
fn withdraw(hydrologist: Hydrologist, edit tx: Tx, id: Int) -> Calibration {
  turn = locks.take_turn_for(edit tx, access.calibrations(), id)
  found = error.found(tx.find<Calibration>(access.calibrations(), id))
  if found.status is :replaced | :withdrawn { fail error.conflict("it's already {found.status}") }

  rows = access.calibrations_to_decide(hydrologist, turn)
  withdrawn = row.required(tx.execute_one<Calibration>("""
    update {rows} set status = 'withdrawn', retired_by = {hydrologist.id}, retired_at = now()
    where id = {id} returning *
    """))

  if tx.one<Calibration>("select * from {rows} where replaced_by = {id}") is some(replaced) {
    refuse_overlap(edit tx, replaced)
    tx.execute("""
      update {rows} set status = 'approved', replaced_by = null, retired_by = null, retired_at = null
      where id = {replaced.id}
      """)
  }

  withdrawn
}

// Returns the post's approved calibrations, with a gauge for each move.
pub fn evidence_of(edit tx: Tx, post_id: Int) -> Evidence {
  approved = tx.all<AsText<Terms>>("""
    select terms from {access.calibrations()}
    where post_id = {post_id} and status = 'approved' order by starts_at
    """)

  arrange(approved.map(terms => terms.value), moves.times(edit tx, post_id))
}

// Both lists are in order of time.
fn arrange(approved: [Terms], moved_at: [Instant]) -> Evidence {
  // Nothing is used unless it was approved, as that kind, and nothing that was is left out.
  claim every table: Table {
    result.tables.entries.has(table) == approved.has(:table(table))
  }

  claim every correction: Correction {
    result.corrections.entries.has(correction) == approved.has(:correction(correction))
  }

  claim every level: DatedLevel {
    result.flood_levels.entries.has(level) == approved.has(:flood_level(level))
  }

  claim every interpolation: Interpolation {
    result.interpolations.entries.has(interpolation) == approved.has(:interpolation(interpolation))
  }

  // Each move has a gauge, whose zero is one that was approved for exactly that move, if any was.
  claim result.gauges.entries.map(gauge => gauge.starts_at) == moved_at
  claim every gauge in result.gauges.entries {
    match gauge.zero_m {
      some(level_m) => approved.has(:zero(DatedLevel { starts_at: gauge.starts_at, level_m }))
      none => not any terms in approved {
        terms is :zero(zero) and zero.starts_at == gauge.starts_at
      }
    }
  }

  var zeros = Map<Instant, Measured>(), interpolations = List<Interpolation>()
  var tables = List<Table>(), corrections = List<Correction>(), flood_levels = List<DatedLevel>()
  for terms in approved {
    match terms {
      :zero(zero) => zeros[zero.starts_at] = zero.level_m
      :table(table) => tables.push(table)
      :correction(correction) => corrections.push(correction)
      :flood_level(level) => flood_levels.push(level)
      :interpolation(interpolation) => interpolations.push(interpolation)
    }
  }

  // No zero is left out, since the database refuses one that has no move.
  gauges = moved_at.map(at => Gauge { starts_at: at, zero_m: zeros.get(at) })
  Evidence {
    gauges: Timeline { entries: gauges },
    tables: Timeline { entries: tables },
    corrections: Timeline { entries: corrections },
    flood_levels: Timeline { entries: flood_levels },
    interpolations: Timeline { entries: interpolations },
  }
}
