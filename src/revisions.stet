// Hydrologists publish daily values in revisions. The routes that read them back are in archive.
import error
import json { Json }
import time { Date }
import server/db { Tx }
import server/http { Created }
import server/verbs { Verbs }
import ./access { Account, Hydrologist }
import ./calendar
import ./calibrations
import ./changes
import ./evidence { Evidence }
import ./flows
import ./locks
import ./posts { Post }
import ./published { Draft }
import ./steps

pub fn add_routes(edit router: http.Router<Account>) {
  router.change("POST /posts/:post_id/revisions", publish)
}

type Reason = Text where 1 <= it.char_count() <= 2000

// With a comparison's fingerprint, only the changes that it showed can be published. `allow_step`
// is for a record that's too long to revise in one request.
data NewRevision is Json {
  from: Date,
  to: Date,
  reason: Reason,
  fingerprint: Text? = none,
  allow_step: Bool = false,
}

data Issued is Json { number: Int, changed_days: Int, step_allowed: Bool }

// Days outside the range stay as they were last published.
fn publish(
  hydrologist: Hydrologist,
  edit tx: Tx,
  post_id: Int,
  new: NewRevision,
) -> Created<Issued> {
  // What's saved is the next revision, with all that the current evidence changes in the latest.
  claim before published.issue(_, _, _, draft) {
    draft.post_id == post_id and is_the_next_revision(draft)
  }

  claim if succeeds { published.issue.calls.size == 1 }

  // It's only issued beside a day that's out of date if that was asked for, and it then says so.
  claim before published.issue(_, _, _, draft) {
    reports_whether_it_leaves_a_step(draft) and if draft.step_allowed { new.allow_step }
  }

  // The evidence and the latest revision can't change under it, since it has the post's turn first.
  claim before calibrations.evidence_of(_, _) { locks.take_turn(post_id: post_id) returned _ }
  claim before published.latest_number(_, _) { locks.take_turn(post_id: post_id) returned _ }

  turn = locks.take_turn(edit tx, post_id)
  post = posts.find(edit tx, post_id)
  range = calendar.range(new.from, new.to)
  if range.end(post.utc_offset_minutes) > Clock.now() {
    fail error.bad_request("a day can't be published until it has ended at the post")
  }

  last = published.latest_number(edit tx, post_id)
  known = calibrations.evidence_of(edit tx, post_id)
  current = flows.days_given(edit tx, known, post, range)
  changed = published.compare(edit tx, post_id, last, range, current)
  if changed.is_empty() {
    fail error.conflict("those days are already published as they stand", code: "nothing_changed")
  }

  if new.fingerprint is some(reviewed) and reviewed != changes.fingerprint(changed) {
    fail error.conflict("the changes aren't those that were reviewed", code: "stale_comparison")
  }

  out_of_date = steps.out_of_date_neighbours(edit tx, known, post, range)
  if not out_of_date.is_empty() and not new.allow_step { fail steps.refusal(out_of_date) }

  issued = Issued {
    number: last + 1,
    changed_days: changed.size,
    step_allowed: not out_of_date.is_empty(),
  }

  draft = Draft {
    post_id,
    number: issued.number,
    range,
    reason: new.reason,
    changes: changed,
    step_allowed: issued.step_allowed,
  }

  published.issue(hydrologist, edit tx, turn, draft)
  Created(issued)
}

// The draft has `step_allowed` just if one of its neighbours was found to be out of date.
spec fn reports_whether_it_leaves_a_step(draft: Draft) -> Bool {
  any steps.out_of_date_neighbours(_, known, post, range) returned out_of_date {
    range == draft.range
      and is_of_post(known, post, draft.post_id)
      and draft.step_allowed == not out_of_date.is_empty()
  }
}

spec fn is_of_post(known: Evidence, post: Post, id: Int) -> Bool {
  (any posts.find(_, post_id) returned found { post_id == id and found == post })
    and any calibrations.evidence_of(_, post_id) returned loaded {
      post_id == id and loaded == known
    }
}

// The draft has the next number, and the changes from the latest revision to the current days.
spec fn is_the_next_revision(draft: Draft) -> Bool {
  (any published.latest_number(_, post_id) returned latest {
    post_id == draft.post_id and draft.number == latest + 1
  })
    and any flows.days_given(_, known, post, range, _) returned current {
      range == draft.range
        and is_of_post(known, post, draft.post_id)
        and any published.compare(_, post_id, number, compared, newer) returned changed {
          post_id == draft.post_id
            and number == draft.number - 1
            and compared == range
            and newer == current
            and changed == draft.changes
        }
    }
}
