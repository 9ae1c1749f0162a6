# River Heights Into Flow

This is an HTTP service for people who monitor rivers. Observers send it the heights that they read on
a gauge, and it works out each day's water level and flow, and the periods of flood. Gauges get moved
and riverbeds shift, so the same height can mean different things in different years. Hydrologists
record those changes, see which published days they affect, and publish a numbered revision. What was
published before stays exactly as it was issued.

## How a height becomes a flow
A **post** is a place where the river is measured, and its **gauge** is the scale that stands in the
water there. A **reading** is a height on that gauge at some time. Each post has a **datum**, which is
a fixed elevation that never moves. Levels are in metres above the datum, and flows are in m³/s.

A **calibration** is a dated fact about a post that says how to understand its readings. An observer
or a hydrologist proposes it, and it only counts once a hydrologist has approved it. There are five
kinds:

| Kind | What it says |
|-|-|
| `zero` | The level of the gauge's 0 m mark. When the gauge is moved, its readings have no level until its new zero is approved. |
| `table` | The flow at each level. A level outside the table gets no flow. If yours was drawn up in gauge heights, add that gauge's zero to each. |
| `correction` | How much to add to the level because the riverbed has silted up. It grows evenly between two visits. |
| `flood_level` | The level at which a flood begins. |
| `interpolation` | How long a gap between two readings may be bridged by a straight line. |

Each reading is converted by the calibrations of its own time:

    level           = the gauge's zero + the height that was read
    corrected level = level + the silting correction
    flow            = the table's value at the corrected level

A post's readings, moves and approved calibrations are its **evidence**. NOTES.md has the finer rules.

## Trying it
You need Stet, Postgres 14 or later, and curl 7.82 or later. This builds the server, and starts it on
a development database:

    ADMIN_TOKEN=a-token-just-for-trying-it stet run

Once it's listening, run the rest in another terminal. The ids below are those of a new database.
First add a hydrologist, and have her set up a post and send two readings:

```sh
api() { curl -s "127.0.0.1:8080$1" -H "Authorization: Bearer $TOKEN" ${2:+--json} ${2:+"$2"}; echo; }
TOKEN=a-token-just-for-trying-it
api /accounts '{"name": "Ana", "role": "hydrologist"}'
TOKEN=$(api /accounts/2/token '{}' | cut -d '"' -f 4)

api /posts '{"name": "Manaus", "utc_offset_minutes": -240}'
api /posts/1/calibrations '{"kind": "zero", "starts_at": "2021-01-01T00:00:00-04:00", "level_m": 10}'
api /posts/1/calibrations '{"kind": "table", "starts_at": "2021-01-01T00:00:00-04:00", "points":
  [{"level_m": 15, "flow_m3s": 10000}, {"level_m": 30, "flow_m3s": 70000}]}'
api /posts/1/calibrations '{"kind": "flood_level", "starts_at": "2021-01-01T00:00:00-04:00", "level_m": 29}'
for id in 1 2 3; do api /calibrations/$id/approve '{}'; done
api /posts/1/readings '{"readings": [{"at": "2021-06-15T07:00:00-04:00", "height_m": 19.5},
  {"at": "2021-06-16T07:00:00-04:00", "height_m": 20.02}]}'

api '/posts/1/daily?from=2021-06-15&to=2021-06-16'
```

The last request gets this reply, without the spacing:

```json
{"days": [
  {"date": "2021-06-15", "readings": 1, "method": "plain", "level_m": 29.500, "rise_m": null,
   "corrected_level_m": 29.500, "peak_level_m": 29.500, "flow_m3s": 68000.000, "no_flow": null,
   "is_flooded": true},
  {"date": "2021-06-16", "readings": 1, "method": "plain", "level_m": 30.020, "rise_m": 0.520,
   "corrected_level_m": 30.020, "peak_level_m": 30.020, "flow_m3s": null, "no_flow": "above_table",
   "is_flooded": true}]}
```

The 16th is above the table, so it has no flow, and `no_flow` says why. The other reasons are
`no_readings`, `no_zero`, `no_table` and `below_table`. A day's `rise_m` is its `level_m` less that of
the date before, so a fall is negative, and it's null if either day has no level. `is_flooded` is null
if it isn't known.

Now list the flood, and publish both days. A later visit then finds silt, so compare what was published
with the current evidence, and issue a second revision. The first can still be read as it was.

```sh
api '/posts/1/floods?from=2021-06-15&to=2021-06-16'
api /posts/1/revisions '{"from": "2021-06-15", "to": "2021-06-16", "reason": "First issue"}'

api /posts/1/calibrations '{"kind": "correction", "starts_at": "2021-06-01T07:00:00-04:00",
  "start_m": 0, "ends_at": "2021-07-01T07:00:00-04:00", "end_m": -0.3}'
api /calibrations/4/approve '{}'
api '/posts/1/comparison?from=2021-06-15&to=2021-06-16'
api /posts/1/revisions '{"from": "2021-06-15", "to": "2021-06-16", "reason": "Silting"}'
api /posts/1/revisions/2
api '/posts/1/published?from=2021-06-15&to=2021-06-16&revision=1'
```

The comparison and revision 2 both show that the 15th's flow is now 67,440 m³/s, and that the 16th has
come inside the table.

## Weighting by time, and bridging gaps
A day's values are the plain means of its readings, until a hydrologist approves an `interpolation`.
A line is then drawn between readings that are at most `max_gap_hours` apart, and sampled at 00:30,
01:30 and so on. A day is covered if all of its 24 samples and its readings have a level.

| `method` | The day | Its levels and flow |
|-|-|-|
| `weighted` | Is covered, and has readings | The means of its samples |
| `filled` | Is covered, and has no readings | The same |
| `plain` | Isn't covered | The means of its readings, if it has any |

If a plain day's readings are under the flood level but one of its samples reached it, the day isn't
called dry. Its `is_flooded` is null, so a flood beside it has an end that isn't certain.

To go on with the example, nobody read the gauge on the 17th:

```sh
api /posts/1/readings '{"readings": [{"at": "2021-06-18T07:00:00-04:00", "height_m": 19.54}]}'
api /posts/1/calibrations '{"kind": "interpolation", "starts_at": "2021-01-01T00:00:00-04:00",
  "max_gap_hours": 48}'
api /calibrations/5/approve '{}'
api '/posts/1/daily?from=2021-06-15&to=2021-06-18'
api '/posts/1/floods?from=2021-06-15&to=2021-06-18'
```

The 16th is now weighted, and the 17th is filled at 29.73 m. No reading is before the 15th's or after
the 18th's, so those days are plain. All four are one flood, with `filled_days` 1.

**A day is only covered once the next reading has come, so it's best published after that.** If it's
published sooner it's issued as `plain`. The next reading will usually change its level, and a revision
of the days after it is then refused with `leaves_step` until it takes that day in too.

## Routes
A request sends its account's token as a bearer token. An account is a `reader`, an `observer`, a
`hydrologist` or an `admin`. Any of them may read all of the river data, and a hydrologist may do all
that an observer may. A write of river data can be retried safely under an `Idempotency-Key` header.
An error is `{"error": …}`, and may have a `code` or a `field`.

| Write | Who | Body, or what it does |
|-|-|-|
| `POST /accounts` | admin | `name`, `role` |
| `POST`, `DELETE /accounts/:id/token` | admin | Replaces or revokes the account's token. Account 1's is `ADMIN_TOKEN`, so change that and restart instead |
| `POST /posts` | hydrologist | `name`, `utc_offset_minutes` |
| `POST /posts/:id/readings` | observer | `readings`, each with `at` and `height_m` |
| `POST /readings/:id/withdraw` | observer | An observer may only withdraw their own |
| `POST /readings/:id/restore` | hydrologist | Adds a withdrawn reading again |
| `POST /posts/:id/moves` | observer | `at`, which is when the gauge was moved |
| `POST /moves/:id/withdraw` | hydrologist | Says that it wasn't moved after all |
| `POST /posts/:id/calibrations` | observer | Proposes a `zero`, `table`, `correction`, `flood_level` or `interpolation`, as above. A table may have an `ends_at`. `max_gap_hours` is a whole number from 0 to 720, and 0 turns interpolation off |
| `POST /calibrations/:id/approve` | hydrologist | Replaces any of the same kind and `starts_at` |
| `POST /calibrations/:id/withdraw` | hydrologist | Rejects a proposal, or takes back an approval. The one that it replaced is then approved again |
| `POST /posts/:id/revisions` | hydrologist | `from`, `to`, `reason`. It publishes just those days. With a comparison's `fingerprint`, it's refused unless the changes are still those. It's refused if it would leave a step (see below), unless `allow_step` is true |

| Read, under `/posts/:id` | Query | What it shows |
|-|-|-|
| `/readings` | `from`, `to` | The readings, including withdrawn ones |
| `/moves` | | The gauge's moves |
| `/calibrations` | `status`? | The calibrations, and who proposed and approved each |
| `/conversions` | `from`, `to` | Each reading's levels and flow |
| `/daily`, `/floods` | `from`, `to` | What the current evidence gives |
| `/published`, `/published/floods` | `from`, `to`, `revision`? | What was issued, as of that revision or the latest |
| `/comparison` | `from`, `to`, `revision`? | Each day on which the two differ, `before` and `after` |
| `/revisions`, `/revisions/:number` | | The revisions, each with `step_allowed`, and every day that one changed |

`GET /posts` lists the posts, and `GET /healthz` needs no token. `GET /accounts` is for admins. It
lists each account's `id`, `name` and `role`, and in `has_token` whether a token works for it now.

`from` and `to` are the post's own dates, and both are included. A reply with `items` is a page: pass
its `next` as `after` for more.

A flood with `peak_may_be_higher` has a reading with no level, an end that isn't certain, or a filled
day at or beside any of its highest days, so don't quote its peak as a record.

## Putting things right
**A revision gets `leaves_step`.** A step is a rise, a fall or a flood that never happened, where a
revision meets the published days around it. The nearest published level or peak before or after the
revision is out of date, or the rise of the date right after it is. When you mend a day's level, take
the next day into the same revision. `/comparison` shows how far the changes go, so widen the revision
to take them all in. If that's too much for one request, revise it in parts with `"allow_step": true`.
Each part that left a step then has `step_allowed`.

**A published rise doesn't match the published levels.** A published day keeps the rise that it was
issued with, and a revision that changed the level of the date before was allowed to stop there.
`/comparison` lists the day, so revise it too. A rise that's null, as on days from before there were
rises, also stays so until its day is revised.

**A zero was a mistake, and the later days have no level.** Proposing it also reported a move, which
stays when the zero is rejected or withdrawn.
- If the gauge did move then, propose the right zero with the same `starts_at`, and approve it.
- If it didn't, withdraw the zero with `POST /calibrations/:id/withdraw`, and likewise any that comes
  back for that time. Then find the move in `GET /posts/:id/moves`, and withdraw it with
  `POST /moves/:id/withdraw`. The zero from before applies again. If only the date was wrong, now
  propose and approve the zero with the right one.

**A table cut a correction short, and the next one gets `overlap`.** The old correction still counts
up to its own `ends_at`. Withdrawing it would also take it off the days before the table, so shorten
it instead:
1. Propose it again with the same `starts_at` and `start_m`. Make `ends_at` the table's `starts_at`,
   and `end_m` the value that it had reached by then. One from 0 to −0.4 m that was cut halfway ends
   at −0.2 m.
2. Approve that, which replaces the old one. If you had to round `end_m`, some corrected levels may
   move by a millimetre.
3. Approve the new correction. It has to start with the table or after it, or the table ends it too.

**Withdrawing a correction gets `overlap`.** The longer one that it replaced would come back, over
another that has been approved since. Withdraw that other one first. If you only want other values,
approve a new replacement instead.

None of that changes what was published, so check `/comparison` afterwards, and revise those days.

## Limits
### What a reply can't tell you
- The service can't know of a move that nobody reports.
- An empty list of floods doesn't show that the river stayed low. It's also empty if there's no flood
  level, if the days have no level, or, in `/published/floods`, if they were never published.
- A peak can be shown as certain across an approved gap that holds no whole date. Readings at 00:05 on
  the 2nd and 23:55 on the 3rd leave nearly two days unread, but no day is `filled`.
- An unknown name in a query is ignored, and so is an empty `revision`. Both `revison=1` and
  `revision=` give the latest series, so check the reply's `revision`.

### Sizes
One request may cover 50,000 days and 500,000 readings. The days and readings that it needs from
outside its dates don't count. A batch may have 10,000 readings, and a table 1,000 points. Lengths go
up to 10,000 m either way, and flows to 10,000,000 m³/s.

### Waits
Only one write at a time works on a post, and it's said to have that post's **turn**. Writes at
different posts run side by side, and reads don't wait for a turn. Revising a record of 123 years takes
a second or two, and these limits remain:
- Other writes at that post wait until it's done. So does revoking or replacing its author's token,
  and that account's next writes wait behind that.
- A copy of the server has 16 connections to the database, unless you set `SQL_POOL`, and 14 are for
  transactions. A write keeps one while it runs or waits for its turn. If they're all in use, requests
  for any post wait.
- A request has 30 seconds, including its waits. A write also gets a 503 if the server is too busy to
  go on with it for 3 seconds. Send it again under the same `Idempotency-Key`. On four cores, 24 such
  revisions at once were all issued within 12 seconds, so that takes a long queue or a slow machine.
- The first large import into a nearly empty database can be slow, with some batches taking several
  seconds. A batch that gets a 503 can safely be sent again, since no reading is added twice.

## Running it in production
Build it with `stet release`, and set `ADMIN_TOKEN`, `DATABASE_URL`, `HOST`, `PORT` and `HOSTS` (the
names that it answers to). The token has to be a secret of at least 16 bytes, such as the output of
`openssl rand -hex 16`. The server creates its own tables, and any number of copies can share them.

When you upgrade from a build whose writes didn't take turns by post, stop its copies first. They don't
wait for the new ones' writes, or record what an approval replaced. An upgrade doesn't rewrite the past.
Days from before there were methods are `plain`, revisions from before there was `leaves_step` don't
have `step_allowed`, and a withdrawal that brought nothing back at the time stays that way.

## What's proved, and what's only tested
The calculations are proved, which means that the compiler has checked them for every input. That each
route gives them the right data, and passes their answers on unchanged, is only tested. The proofs are
about calls that return, so they don't rule out a 500. To run all of the checks:

    stet prove --thorough
    stet test --thorough --scripts

What's proved of days and floods is about one series, worked out from the evidence at one time, as in
`/daily` and `/floods`. A published series can mix days from several revisions, and lack some dates.
So a published rise may not match the published level before it, and a reading that came later may be
above a published peak that's shown as certain. `/comparison` lists the days that are out of date.

### Proved of the evidence and each reading
- The tables, corrections, flood levels and interpolations in use are just those that were loaded as
  approved. Each move has the zero that was approved for exactly that time, or none.
- A reading gets the zero of the gauge that stood at its time, and no level if that gauge has none.
  The same water gives the same level, corrected level and flow, wherever the gauge stands.
- A reading has a flow exactly when a table applies at its time, and its corrected level is inside
  that table. The flow is then on the line between the two points around it, to the nearest litre a
  second. Otherwise its reason for having none is the true one.
- A correction grows evenly between its visits to the nearest millimetre, never goes past what they
  found, and then keeps its last value. A newer correction or table ends it, and a table does so even
  between the visits.

### Proved of the samples
- A day has 24, at half past each hour at the post. One has a level exactly when interpolation is on
  at its time, and the nearest reading on each side has a level, and those are close enough together.
  The level is on the line between theirs, to the nearest millimetre.
- It's corrected, converted and held against the flood level as a reading at its time would be.

### Proved of the daily values
- Moving a gauge changes no day, as long as each reading's zero and height add up to the same level.
- A day's corrected level is between the lowest and highest corrected levels of its readings, and of
  its samples if it's covered. Its level and peak are between the lowest and highest levels that were
  really read, on that date or any other.
- A series has every date that was asked for, once and in order. Apart from its rise, each day is made
  of just the readings and samples of that date at the post. It's `plain` exactly when it isn't covered.
- A day has a rise exactly when it and the date before both have a level. The rise is the difference of
  those two levels as they're shown, to the millimetre.
- A day never uses a sample from a gap that's longer than was approved for the sample's time. A day
  with no readings has no values unless it's `filled`, and no other day is `filled`.
- A day is the same whichever dates are asked for, as long as the readings of the day before them were
  loaded too, with the nearest on each side of all those days. Loading them is only tested.
- A plain day's levels and flow are its readings' means, and a covered day's are its samples', rounded
  to the nearest.
- The rest goes by a day's readings, and by its samples too if it's covered. A day with neither has no
  peak or flow, and is neither flooded nor dry. For any other day:
  - Its peak is their highest known level.
  - It has a flow exactly when all of them have one, so never if one is outside its table. Otherwise
    it has the reason of the earliest that has none.
  - It's flooded exactly when one is known to have reached an approved flood level, and dry exactly
    when all are known to be under one and none of its samples reached one, even if it's `plain`.
    Otherwise it's unknown.

### Proved of floods and revisions
- Every flooded day is in one flood period, and no other date is. Flooded days in a row are in the
  same period. An unknown day is in none, so it splits a flood in two.
- A flood's peak is the first of its highest days, and an end is certain exactly when the day beside it
  is known to be dry. `filled_days` is the number of its days that are `filled`.
- A flood's peak is certain exactly when both ends are, each of its days has a `level_m`, and no day
  at or beside any of its highest days is `filled`. Every reading on the flood's days then has a level,
  and none is above the peak. The river may still have been higher between two readings.
- A comparison of two series lists every day of the newer that differs, once, and no other, with its
  true values before and after.
- A revision has the next number, and just the changes that were found by comparing the post's current
  days with its latest revision. Only one route can issue it, and that takes the post's turn before
  it loads the calibrations or the latest revision's number.
- A revision only has `step_allowed` if the request had `allow_step`. Without `step_allowed`, the current
  evidence still gives each of its neighbours the peak that was published, and the `level_m` if it had
  one. A neighbour on the date right after it still has the `rise_m` that was published, if it had one.
  Neighbours are the nearest published days on each side with a level or a peak, and finding them is
  only tested. Their corrected levels and flows aren't checked, so those can still show a step.

### Checked as it runs
The database checks these on every write:
- No published day or revision is updated or deleted, and no day is added to an old revision.
- A published day with no readings has no values, unless it's `filled`.
- A published day has no rise unless it has a level.
- A calibration starts as a proposal, and can only be approved in a hydrologist's name.
- A proposed or approved zero has its move. A post has at most one standing reading and move for
  each time, and one approved calibration of each kind for each `starts_at`.

Someone who can drop the database's triggers can get around those. The database doesn't stop someone
with SQL access from editing a reading or a calibration's terms, though no route can.

Every call checks that the readings, moves and calibrations that make a day, and the days that make a
flood, are in order of time. If they aren't, the request fails rather than give a wrong answer.

### Only tested
These jobs have tests, but no proof:
- Loading the right rows: just that post's, just the approved calibrations, and just the readings and
  moves that stand, with those that are needed from outside the dates. Likewise saving a revision, and
  reading a series back as of one.
- Using the post's own offset from UTC, and comparing with the right revision's days.
- That a turn keeps the post's other writes waiting and no other post's, and that the other routes take
  it before they read. The compiler does check that none writes a post's rows without a turn.
- Finding a revision's neighbours, and that it's only refused or marked for one that's out of date.
- The replies' JSON, repeated and conflicting readings, overlapping corrections, what a withdrawal
  brings back, fingerprints, the limits, who may do what, the list of accounts, and that a token stops
  working once it's revoked or replaced.

The tests run generated histories of two posts on the server and on a plain model, and compare their
days, conversions, floods, comparisons and revisions. They also try every write as every role, search
for requests that get a 500, race writes, inject a sample of the possible faults into a publication,
and run the largest requests through the built program, and long revisions beside other posts' work.
Some replace each calibration and take that back. Others move a gauge about in still water, with and
without interpolation, and look for a false level, peak or rise wherever a revision meets the days
around it.

### What checks each rule
The numbers are those of NOTES.md. A name with no module is a proof in src/promises.stet, and the others
are functions with claims. The database's rules are in src/database.stet, and `.tests` files are in src/.

| Rule | Proved by | Kept by the database | Tested in |
|-|-|-|-|
| 1. A move makes no false rise or fall | `moving_a_gauge_changes_no_day`, `a_day_stays_within_its_readings` | | flows.tests, daily.tests |
| 2. No flow comes from outside a table | `no_day_has_a_flow_from_outside_a_table`, `no_day_has_a_flow_from_a_sample_outside_a_table` | | flows.tests, interpolation.tests |
| 3. Only approved calibrations of the time are used | `evidence.Evidence.convert`, `samples.at`, `calibrations.arrange`, but not loading them | `calibration_starts_as_proposal`, `approved_by_a_hydrologist` | flows.tests, calibrations.tests, model.tests |
| 4. A correction grows evenly | `silting.Correction.at` | | silting.tests |
| 5. Published days stay as issued | | `published_day_is_final`, `published_day_is_kept`, `revision_has_its_days` | revisions.tests, model.tests |
| 6. A revision lists just what it changed | `changes.between`, `revisions.publish`, but not saving it or races | `revision_has_its_days` | revisions.tests, model.tests |
| 7. No flood is missed or made up | `a_day_is_flooded_if_the_water_reached_the_flood_level`, `no_day_is_dry_while_the_water_is_in_flood`, `floods.periods` | | floods.tests, interpolation.tests |
| 8. Posts don't affect each other | | | posts.tests, test/busy_posts.py, test/long_records.py |
| 9. An ended token writes nothing | | | accounts.tests, test/token_race.py |
| 10. No step is left unless it's allowed | `revisions.publish`, `steps.out_of_date_neighbours`, but not finding the neighbours | | steps.tests, rises.tests |
| 11. A reading with no level puts a peak in doubt | `no_reading_is_above_a_certain_peak`, `floods.periods` | | floods.tests, revisions.tests |
| 12. Only an admin lists the accounts | | | accounts.tests |
| 13. No longer gap is bridged | `nothing_is_estimated_across_a_longer_gap` | | samples.tests, interpolation.tests |
| 14. An unread day is empty or `filled` | `a_day_without_readings_is_empty_or_marked` | `day_without_readings_is_marked` | interpolation.tests, revisions.tests |
| 15. A day doesn't depend on the dates asked for | `no_day_depends_on_the_dates_asked_for`, but not loading the readings | | interpolation.tests, rises.tests |
| 16. A rise needs a level, and is exact | `no_day_has_a_rise_without_a_level`, `a_rise_is_the_difference_of_the_levels_shown` | `rise_needs_a_level` | rises.tests |
| 17. A replacement can be taken back | | | calibrations.tests, model.tests |
