// The measuring posts. Each has its own readings, calibrations and published series.
import error
import json { Json }
import sql { Row }
import server/db { Page, Tx }
import server/http { Created, SignedIn }
import server/owned
import server/row_ids { Id }
import server/verbs { Verbs }
import ./access { Account, Hydrologist, Posts }
import ./calendar { UtcOffset }

pub fn add_routes(edit router: http.Router<Account>) {
  router.change("POST /posts", add_post)
  router.read("GET /posts", list_posts)
}

// Reads a list's `after` and `limit` from the query string.
pub type Paging = owned.Wanted<1000>

type Name = Text where 1 <= it.char_count() <= 200

// The offset says where the post's days begin. It never changes, so nor does what a date means.
pub data Post is Json, Row { id: Id<Posts>, name: Text, utc_offset_minutes: UtcOffset }

data NewPost is Json { name: Name, utc_offset_minutes: UtcOffset }

fn add_post(hydrologist: Hydrologist, edit tx: Tx, new: NewPost) -> Created<Post> {
  Created(
    tx.execute_one<Post>("""
      insert into {access.posts_to_add(hydrologist)} (name, utc_offset_minutes)
      values ({new.name}, {new.utc_offset_minutes})
      on conflict (name) do nothing returning *
      """)
      else fail error.conflict("another post has that name", code: "name_taken")
  )
}

fn list_posts(_: SignedIn<Account>, paging: Paging) -> Page<Post> {
  db.page<Post>(access.posts(), "id", paging.page())
}

// Fails with 404 if there's no such post.
pub fn find(edit tx: Tx, id: Int) -> Post { error.found(tx.find<Post>(access.posts(), id)) }
