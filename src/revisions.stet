// Hydrologists publish daily values in revisions. The routes that read them back are in archive.
import error
import json { Json }
import time { Date }
import server/db { Tx }
import server/http { Created }
import server/verbs { Verbs }
import ./access { Account, Hydrologist }
import ./calendar { DateRange }
import ./calibrations
import ./changes
import ./daily { Day }
import ./evidence { Evidence }
import ./flows
import ./posts { Post }
import ./published { Draft }

pub fn add_routes(edit router: http.Router<Account>) {
  router.change("POST /posts/:post_id/revisions", publish)
}

type Reason = Text where 1 <= it.char_count() <= 2000

// With a comparison's fingerprint, only the changes that it showed can be published. `allow_step`
// is for a record that's too long to revise in one request.
data NewRevision is Json {
  from: Date,
  to: Date,
  reason: Reason,
  fingerprint: Text? = none,
  allow_step: Bool = false,
}

data Issued is Json { number: Int, changed_days: Int, step_allowed: Bool }

// Days outside the range stay as they were last published.
fn publish(
  hydrologist: Hydrologist,
  edit tx: Tx,
  post_id: Int,
  new: NewRevision,
) -> Created<Issued> {
  // What's saved is the next revision, with all that the current evidence changes in the latest.
  claim before published.issue(_, _, _, draft) { draft.post_id == post_id and is_up_to_date(draft) }
  claim if succeeds { published.issue.calls.size == 1 }

  // It's only issued beside a day that's out of date if that was asked for, and it then says so.
  claim before published.issue(_, _, _, draft) {
    admits_any_step(draft) and if draft.step_allowed { new.allow_step }
  }

  // The evidence and the latest revision can't change under it, since it has the post's turn first.
  claim before calibrations.evidence_of(_, _) { access.take_turn(post_id: post_id) returned _ }
  claim before published.latest_number(_, _) { access.take_turn(post_id: post_id) returned _ }

  turn = access.take_turn(edit tx, post_id)
  post = posts.find(edit tx, post_id)
  range = calendar.range(new.from, new.to)
  if range.end(post.utc_offset_minutes) > Clock.now() {
    fail error.bad_request("a day can't be published until it has ended at the post")
  }

  last = published.latest_number(edit tx, post_id)
  known = calibrations.evidence_of(edit tx, post_id)
  current = flows.days_given(edit tx, known, post, range)
  changed = published.compare(edit tx, post_id, last, range, current)
  if changed.is_empty() {
    fail error.conflict("those days are already published as they stand", code: "nothing_changed")
  }

  if new.fingerprint is some(reviewed) and reviewed != changes.fingerprint(changed) {
    fail error.conflict("the changes aren't those that were reviewed", code: "stale_comparison")
  }

  stale = out_of_date_neighbours(edit tx, known, post, range)
  if not stale.is_empty() and not new.allow_step { fail leaves_step(stale) }

  issued = Issued {
    number: last + 1,
    changed_days: changed.size,
    step_allowed: not stale.is_empty(),
  }

  draft = Draft {
    post_id,
    number: issued.number,
    range,
    reason: new.reason,
    changes: changed,
    step_allowed: issued.step_allowed,
  }

  published.issue(hydrologist, edit tx, turn, draft)
  Created(issued)
}

// Each is worked out by itself, so however far away it is, it doesn't count towards the revision's
// limits on days and readings.
fn out_of_date_neighbours(
  edit tx: Tx,
  known: Evidence,
  post: Post,
  range: DateRange,
) -> List<Date> {
  // A neighbour is only let through if its own date was worked out again, and all that it says of
  // the water where it meets the revision is still true.
  claim if succeeds {
    any published.neighbours(_, post_id, around) returned neighbours {
      post_id == post.id.value
        and around == range
        and every day in neighbours { result.has(day.date) or still_holds(day, known, post, range) }
    }
  }

  var stale = List<Date>()
  neighbours = published.neighbours(edit tx, post.id.value, range)
  for at, day in neighbours {
    invariant every done in neighbours[..at] {
      stale.has(done.date) or still_holds(done, known, post, range)
    }

    current = flows.days_given(edit tx, known, post, DateRange { from: day.date, to: day.date })
    if is_out_of_date(day, current[0], range) { stale.push(day.date) }
  }

  stale
}

// A level or a rise that was published as null says nothing, so it can't be false.
fn is_out_of_date(neighbour: Day, current: Day, revised: DateRange) -> Bool {
  is_right_after = calendar.day_before(neighbour.date) == revised.to
  current.peak_level_m != neighbour.peak_level_m
    or (neighbour.level_m is not none and current.level_m != neighbour.level_m)
    or (is_right_after and neighbour.rise_m is not none and current.rise_m != neighbour.rise_m)
}

fn leaves_step(stale: [Date]) -> error.Error {
  var dates = calendar.in_sentence(stale[0])
  for i in 1..stale.size {
    next = calendar.in_sentence(stale[i])
    dates = if i == stale.size - 1 { "{dates} and {next}" } else { "{dates}, {next}" }
  }

  error.conflict(
    "that would leave a step, since what was published for {dates} is out of date",
    code: "leaves_step",
  )
}

// A rise is where two dates meet, so the one that meets a revision is that of the date after it.
spec fn still_holds(day: Day, known: Evidence, post: Post, revised: DateRange) -> Bool {
  any flows.days_given(_, evidence, at_post, range, _) returned current {
    evidence == known
      and at_post == post
      and range.from == day.date
      and current.size > 0
      and current[0].peak_level_m == day.peak_level_m
      and (if day.level_m is some(level) { current[0].level_m == level })
      and if day.rise_m is some(rise) and day.date.day_number() == revised.to.day_number() + 1 {
        current[0].rise_m == rise
      }
  }
}

spec fn admits_any_step(draft: Draft) -> Bool {
  any out_of_date_neighbours(_, known, post, range) returned stale {
    range == draft.range
      and is_of_post(known, post, draft.post_id)
      and draft.step_allowed == not stale.is_empty()
  }
}

spec fn is_of_post(known: Evidence, post: Post, id: Int) -> Bool {
  (any posts.find(_, post_id) returned found { post_id == id and found == post })
    and any calibrations.evidence_of(_, post_id) returned loaded {
      post_id == id and loaded == known
    }
}

spec fn is_up_to_date(draft: Draft) -> Bool {
  (any published.latest_number(_, post_id) returned latest {
    post_id == draft.post_id and draft.number == latest + 1
  })
    and any flows.days_given(_, known, post, range, _) returned current {
      range == draft.range
        and is_of_post(known, post, draft.post_id)
        and any published.compare(_, post_id, number, compared, newer) returned changed {
          post_id == draft.post_id
            and number == draft.number - 1
            and compared == range
            and newer == current
            and changed == draft.changes
        }
    }
}
