// The two locks that keep what a write has checked true until it commits, across all copies of the
// server. Each lasts until then, and they're taken in this order:
//
// 1. The caller's token, which is shared. A caller's `admit` takes it, before the handler runs.
// 2. At most one more, which is a post's turn, or the token that an admin is ending.
//
// So a write that has a turn waits for no other lock here, and can't deadlock on them. Admins who
// are each ending a token that the other is using can. Postgres then stops one, and it's run again.
import error
import sql
import server/db { Tx }
import ./access

// ## Tokens

// Keeps the account's token from ending. Its other writes can go on.
pub fn share_token(edit tx: Tx, account_id: Int) {
  // A lock is read with `one`, since `execute` would only queue it. Its function returns `void`, so
  // the cast gives `one` an ordinary column to read, which is always empty.
  _ = tx.one<Text>("select pg_advisory_xact_lock_shared(hashtext({token_lock(account_id)}))::text")
}

// Waits for the writes that are using the account's token, and keeps its next ones waiting.
pub fn hold_token_alone(edit tx: Tx, account_id: Int) {
  _ = tx.one<Text>("select pg_advisory_xact_lock(hashtext({token_lock(account_id)}))::text")
}

// This isn't a lock on the account's row, since writes that overlapped could share that for ever,
// and so keep a stolen token alive. Here, later ones wait behind an admin who wants to end it.
fn token_lock(account_id: Int) -> Text { "the token of account {account_id}" }

// ## Turns

// The writes at one post take turns, so whatever is read of the post after taking one is still true
// at the commit. A turn doesn't lock any other post. But a write there may still have to wait for a
// connection, or behind the end of its token, as README.md's limits say.
pub check Turn { pub post_id: Int }

// Waits for the post's turn. It fails with 404 if there's no such post.
pub fn take_turn(edit tx: Tx, post_id: Int) -> Turn {
  // This is the weakest lock on a row that two writes can't share. `for update` would also hold up
  // the check of any foreign key that refers to the post.
  _ = error.found(
    tx.one<Int>("select id from {access.posts_to_lock()} where id = {post_id} for no key update")
  )
  Turn { post_id }
}

// Waits for the turn of the post that a reading, a move or a calibration belongs to. That never
// changes, so it can be read first. It fails with 404 if there's no such row.
pub fn take_turn_for<T: sql.Named>(edit tx: Tx, rows: sql.Rows<T>, id: Int) -> Turn {
  take_turn(edit tx, error.found(tx.one<Int>("select post_id from {rows} where id = {id}")))
}
