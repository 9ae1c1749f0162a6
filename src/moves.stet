// When each post's gauge was set up or moved. A report needs no approval, since all that it does is
// stop the last gauge's zero from being used for the readings after it.
import error
import json { Json }
import sql { Row }
import server/db { Page, Tx }
import server/http { SignedIn }
import server/row
import server/verbs { Verbs }
import ./access { Account, FieldWorker, Hydrologist }
import ./locks { Turn }
import ./posts { Paging }
import ./units { Instant }

pub fn add_routes(edit router: http.Router<Account>) {
  router.change("POST /posts/:post_id/moves", report)
  router.query("GET /posts/:post_id/moves", list)
  router.change("POST /moves/:id/withdraw", withdraw)
}

pub data Move is Json, Row {
  id: Int,
  at: Instant,
  reported_by: Int,
  reported_at: Moment,
  withdrawn_by: Int?,
  withdrawn_at: Moment?,
}

data Report is Json { at: Instant }

fn report(worker: FieldWorker, edit tx: Tx, post_id: Int, sent: Report) -> Move {
  turn = locks.take_turn(edit tx, post_id)
  record(worker, edit tx, turn, sent.at)
}

// Returns the move at that time, after adding it if nobody has reported it yet.
pub fn record(worker: FieldWorker, edit tx: Tx, turn: Turn, at: Instant) -> Move {
  tx.one<Move>("""
    select * from {access.moves()}
    where post_id = {turn.post_id} and at = {at} and withdrawn_at is null
    """)
    else row.required(tx.execute_one<Move>("""
      insert into {access.moves_to_report(worker, turn)} (post_id, at, reported_by)
      values ({turn.post_id}, {at}, {worker.id}) returning *
      """))
}

fn list(_: SignedIn<Account>, edit tx: Tx, post_id: Int, paging: Paging) -> Page<Move> {
  _ = posts.find(edit tx, post_id)
  tx.page<Move>(access.moves().where("post_id = {post_id}"), "at, id", paging.page())
}

// This says that the gauge wasn't moved after all, so the zero from before applies again.
fn withdraw(hydrologist: Hydrologist, edit tx: Tx, id: Int) {
  turn = locks.take_turn_for(edit tx, access.moves(), id)
  move = error.found(tx.find<Move>(access.moves(), id))
  if move.withdrawn_at is not none { fail error.conflict("it has already been withdrawn") }
  tx.must_change("""
    update {access.moves_to_withdraw(hydrologist, turn)}
    set withdrawn_by = {hydrologist.id}, withdrawn_at = now() where id = {id}
    """)
}

// The moves that stand, earliest first.
pub fn times(edit tx: Tx, post_id: Int) -> List<Instant> {
  tx.all<Instant>("""
    select at from {access.moves()} where post_id = {post_id} and withdrawn_at is null order by at
    """)
}
