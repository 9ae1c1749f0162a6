// Who is calling, and which rows they may reach. Everyone with an account may read all of the river
// data. A statement takes each table from one of these functions. Those that allow a write ask for
// a caller in the right role, and at a post for its `locks.Turn` too, so a handler can't forget
// either.

import error
import json { Json }
import keys
import sql { Row }
import server/auth
import server/db { Tx }
import server/http { SignedIn, Staff }
import server/row_ids { Id }
import server/tables
import server/verbs
import ./locks { Turn }

// ## Callers

// The library knows a role by its number, and takes the last to be staff.
pub type Role = reader | observer | hydrologist | admin
pub Role is Json
pub Role is Row

// A caller, and the stored token that they signed in with. The first admin has none.
pub type Account { id: Int, token_hash: List<u8>? }

// The first migration adds this account.
const first_admin_id = 1

data TokenOwner is Row { id: Int, role: Role }

// The first admin's token is a setting. Every other is stored, as its hash.
pub fn sign_in(request: http.SignInRequest, admin_token: keys.Key) -> auth.SignIn<Account> {
  proof = auth.verify_key("ADMIN_TOKEN", request.bearer(), admin_token) catch e {
    return auth.key_unavailable(e)
  }

  if proof is not none {
    return auth.by_proof_lookup_with_id(
      proof,
      _ => :found(Account { id: first_admin_id, token_hash: none }, Int(Role.admin)),
      account => "{account.id}",
    )
  }

  auth.by_hash_with_id(
    request.bearer(),
    hash => {
      owner = Accounts.whole().find_by_token<TokenOwner>("token_hash", hash) else return :unknown
      :found(Account { id: owner.id, token_hash: copy hash[..] }, Int(owner.role))
    },
    account => "{account.id}",
  )
}

// Sign-in comes before a request's body, and its token may end in between. So each write looks
// again in its own transaction, and keeps the token from ending until it commits.
fn check_token(edit tx: Tx, by: SignedIn<Account>) {
  hash = by.id.token_hash else return
  locks.share_token(edit tx, by.id.id)
  found = tx.one<Int>("select id from {Accounts.readable(by.owner())} where token_hash = {hash}")
  if found is none {
    fail error.new(401, "that token has been revoked or replaced")
  }
}

pub check Admin { staff: Staff<Account> }

pub Admin is verbs.Caller<Account> {
  checks = ["not reader", "not observer", "not hydrologist"]

  fn admit(take by: Staff<Account>, _given: (), edit tx: Tx) -> Admin {
    check_token(edit tx, http.caller_of_staff(by))
    Admin { staff: by }
  }
}

// An admin isn't one, though their role's number is higher.
pub check Hydrologist { pub id: Int }

pub Hydrologist is verbs.Caller<Account> {
  checks = ["not reader", "not observer", "not admin"]

  fn admit(take by: SignedIn<Account>, _given: (), edit tx: Tx) -> Hydrologist {
    if by.role != Int(Role.hydrologist) { fail error.forbidden("only a hydrologist may do that") }
    check_token(edit tx, by)
    Hydrologist { id: by.id.id }
  }
}

// Someone who works at the posts: an observer or a hydrologist.
pub check FieldWorker { pub id: Int, is_hydrologist: Bool }

pub FieldWorker is verbs.Caller<Account> {
  checks = ["not reader", "not admin"]

  fn admit(take by: SignedIn<Account>, _given: (), edit tx: Tx) -> FieldWorker {
    is_hydrologist = by.role == Int(Role.hydrologist)
    if not is_hydrologist and by.role != Int(Role.observer) {
      fail error.forbidden("only an observer or a hydrologist may do that")
    }

    check_token(edit tx, by)
    FieldWorker { id: by.id.id, is_hydrologist }
  }
}

// ## Tables

// A turn only allows writes at its own post.
fn at_post_of<T: sql.Named>(
  turn: Turn,
  take rows: sql.Writable<T, sql.Everyone>,
) -> sql.Writable<T, sql.Everyone> {
  rows.restrict_to("post_id = {turn.post_id}")
}

pub type Accounts {}

Accounts is tables.OfMember {
  name = "account"
  member_column = "id"
}

pub fn accounts_to_manage(admin: Admin) -> sql.Writable<Accounts, sql.Everyone> {
  Accounts.whole().for_staff(admin.staff)
}

// Ends the account's token, once the writes that are using it have been saved. It fails with 404 if
// there's no such account.
pub fn set_token(admin: Admin, edit tx: Tx, id: Int, hash: List<u8>?) {
  locks.hold_token_alone(edit tx, id)
  tx.must_change("update {accounts_to_manage(admin)} set token_hash = {hash} where id = {id}")
}

pub data ListedAccount is Json, Row { id: Int, name: Text, role: Role, has_token: Bool }

// These rows have no hash in them, so neither a list nor its cursor can show one.
pub fn accounts_to_list(admin: Admin) -> sql.Rows<ListedAccount> {
  """
    select id, name, role, id = {first_admin_id} or token_hash is not null as has_token
    from {accounts_to_manage(admin)}
    """
}

pub type Posts {}

Posts is tables.Shared {
  name = "post"
  fixed = ["utc_offset_minutes"]
}

// This allows an `Id<Posts>`, which a change needs in order to reply with a post's name.
pub Posts is row_ids.Table {
  Key = Int
  fn column() -> row_ids.Column { Posts.whole().ids_in("id") }
}

pub fn posts() -> sql.Rows<Posts> { Posts.rows().read_only() }
pub fn posts_to_add(_: Hydrologist) -> sql.Writable<Posts, sql.Everyone> { Posts.rows() }

// Rows that are read-only can't be locked. package.stet keeps these to the module that takes turns.
pub fn posts_to_lock() -> sql.Writable<Posts, sql.Everyone> { Posts.rows() }

pub type Readings {}

Readings is tables.Shared {
  name = "reading"
  fixed = ["post_id", "at", "height_m"]
}

pub fn readings() -> sql.Rows<Readings> { Readings.rows().read_only() }

pub fn readings_to_add(_: FieldWorker, turn: Turn) -> sql.Writable<Readings, sql.Everyone> {
  at_post_of(turn, Readings.rows())
}

// An observer may only withdraw their own.
pub fn readings_to_withdraw(
  worker: FieldWorker,
  turn: Turn,
) -> sql.Writable<Readings, sql.Everyone> {
  at_post_of(turn, Readings.rows()).where("({worker.is_hydrologist} or submitted_by = {worker.id})")
}

pub fn readings_to_restore(_: Hydrologist, turn: Turn) -> sql.Writable<Readings, sql.Everyone> {
  at_post_of(turn, Readings.rows())
}

pub type Moves {}

Moves is tables.Shared {
  name = "gauge_move"
  fixed = ["post_id", "at"]
}

pub fn moves() -> sql.Rows<Moves> { Moves.rows().read_only() }

pub fn moves_to_report(_: FieldWorker, turn: Turn) -> sql.Writable<Moves, sql.Everyone> {
  at_post_of(turn, Moves.rows())
}

pub fn moves_to_withdraw(_: Hydrologist, turn: Turn) -> sql.Writable<Moves, sql.Everyone> {
  at_post_of(turn, Moves.rows())
}

pub type Calibrations {}

Calibrations is tables.Shared {
  name = "calibration"
  fixed = ["post_id", "starts_at", "terms"]
}

pub fn calibrations() -> sql.Rows<Calibrations> { Calibrations.rows().read_only() }

pub fn calibrations_to_propose(
  _: FieldWorker,
  turn: Turn,
) -> sql.Writable<Calibrations, sql.Everyone> {
  at_post_of(turn, Calibrations.rows()).restrict_to("status = 'proposed'")
}

pub fn calibrations_to_decide(
  _: Hydrologist,
  turn: Turn,
) -> sql.Writable<Calibrations, sql.Everyone> {
  at_post_of(turn, Calibrations.rows())
}

pub type Revisions {}
Revisions is tables.Shared { name = "revision" }

pub fn revisions() -> sql.Rows<Revisions> { Revisions.rows().read_only() }

pub fn revisions_to_issue(_: Hydrologist, turn: Turn) -> sql.Writable<Revisions, sql.Everyone> {
  at_post_of(turn, Revisions.rows())
}

pub type PublishedDays {}
PublishedDays is tables.Shared { name = "published_day" }

pub fn published_days() -> sql.Rows<PublishedDays> { PublishedDays.rows().read_only() }

pub fn days_to_issue(_: Hydrologist, turn: Turn) -> sql.Writable<PublishedDays, sql.Everyone> {
  at_post_of(turn, PublishedDays.rows())
}
