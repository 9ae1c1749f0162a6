// Anyone with an account reads what has been published, and compares it with the current evidence.
import json { Json }
import server/db { Page, Tx }
import server/http { SignedIn }
import server/verbs { Verbs }
import ./access { Account }
import ./calendar { DatesQuery }
import ./changes { Change }
import ./daily { Day }
import ./floods { Flood }
import ./flows
import ./posts { Paging }
import ./published { Revision }

pub fn add_routes(edit router: http.Router<Account>) {
  router.query("GET /posts/:post_id/revisions", list)
  router.query("GET /posts/:post_id/revisions/:number", show)
  router.query("GET /posts/:post_id/published", show_days)
  router.query("GET /posts/:post_id/published/floods", show_floods)
  router.query("GET /posts/:post_id/comparison", compare)
}

fn list(_: SignedIn<Account>, edit tx: Tx, post_id: Int, paging: Paging) -> Page<Revision> {
  _ = posts.find(edit tx, post_id)
  tx.page<Revision>(access.revisions().where("post_id = {post_id}"), "number", paging.page())
}

data InFull is Json { revision: Revision, changes: List<Change> }

fn show(_: SignedIn<Account>, edit tx: Tx, post_id: Int, number: Int) -> InFull {
  revision = published.find(edit tx, post_id, number)
  InFull { changes: published.changes_in(edit tx, post_id, revision), revision }
}

data AsOf is http.Query { revision: Int? = none }

// The revision that was asked for, or else the latest, which is 0 if there's none.
fn AsOf.number(self, edit tx: Tx, post_id: Int) -> Int {
  _ = posts.find(edit tx, post_id)
  number = @revision else return published.latest_number(edit tx, post_id)
  published.find(edit tx, post_id, number).number
}

data Series is Json { revision: Int, days: List<Day> }

fn show_days(
  _: SignedIn<Account>,
  edit tx: Tx,
  post_id: Int,
  dates: DatesQuery,
  as_of: AsOf,
) -> Series {
  revision = as_of.number(edit tx, post_id)
  Series { revision, days: published.days(edit tx, post_id, revision, dates.range()) }
}

data Floods is Json { revision: Int, floods: List<Flood> }

fn show_floods(
  _: SignedIn<Account>,
  edit tx: Tx,
  post_id: Int,
  dates: DatesQuery,
  as_of: AsOf,
) -> Floods {
  revision = as_of.number(edit tx, post_id)
  Floods {
    revision,
    floods: floods.periods(published.days(edit tx, post_id, revision, dates.range())),
  }
}

data Comparison is Json { revision: Int, fingerprint: Text, changes: List<Change> }

// Against the latest revision, these are the changes that publishing the same days would make.
fn compare(
  _: SignedIn<Account>,
  edit tx: Tx,
  post_id: Int,
  dates: DatesQuery,
  as_of: AsOf,
) -> Comparison {
  (post, range) = (posts.find(edit tx, post_id), dates.range())
  revision = as_of.number(edit tx, post_id)
  current = flows.current_days(edit tx, post, range)
  changed = published.compare(edit tx, post_id, revision, range, current)
  Comparison { revision, fingerprint: changes.fingerprint(changed), changes: changed }
}
