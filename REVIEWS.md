# Reviews

## 2027-01-07, at 63ee537
**No bug found.** The gaps below are all as NOTES.md describes them, and are for the owner to decide.

### What was tried
All of it was on the built program, with Postgres.
- 300 random histories against a separate model, written for this review, with about 5,800 attempts to
  publish. Days, rises, floods, comparisons, refusals and old revisions all agreed. They had offsets
  from −12:00 to +14:00, dates from the year 1000 on, ties, and readings at and just before midnight.
- Odd names, numbers, times, cursors and revision numbers, and the extreme levels and dates. None got
  a 500.
- Strangers, wrong roles, a revoked token, and an `Idempotency-Key` that was reused by another caller
  and for another post.
- Up to 40 callers at once, submitting, approving and publishing, at one post and at many. Of 50
  batches of 10,000 sent eight at a time, one got a 503, saved nothing, and went through when sent again.
- Killing the server at four points in a revision of 50,000 days, and retrying on two copies at once.
  Each was issued once and whole, and revision 1 stayed the same.
- Editing, deleting, truncating and adding to published rows by SQL. The database refused each.
- Opening a database from before there were rises.
- Size. A revision of 50,000 days and 500,000 readings took about 3 s, beside other writers. With
  1,500 tables of 1,000 points, a request for days took 1 to 1.4 s. Nor were 2,000 corrections, 1,000
  moves or 4,000 revisions at one post slow.

### Gaps for the owner to decide, worst first
Each has a post at UTC−4, with dates in June 2021 and readings at 12:00. Unless it says otherwise,
a zero of 10 m, a flood level of 15 m and a table from 0 m³/s at 10 m to 10,000 at 20 m start on the 1st.

1. **A revision can leave a false fall in `rise_m`, and isn't marked.** This is the first open question
   in NOTES.md. The river stands at 12 m. The first zero is approved as 11 m by mistake, and the gauge
   is moved to a zero of 10.5 m on the 3rd. The heights are 2, 2, 1.5 and 1.5 m. Publish 1 to 4, mend
   the first zero to 10 m, and revise 1 to 2. That's issued with `step_allowed` false. The published
   levels are now all 12 m, but the 3rd reads "12 m, down 1 m". Only `/comparison` shows that it's out
   of date. Rule 10 forbids this if it covers `rise_m` as well as levels. Should such a revision get
   `leaves_step`?
2. **An empty list of floods can mean "not known".** With heights of 2, 9 and 2 m, the 2nd is a flood
   at 19 m. `/floods` gives `{"floods": []}`, just as for a dry river, if no flood level was approved,
   or if an observer proposed a zero from the 2nd, even one that was then rejected. `/published/floods`
   gives an empty list for days that were never published. A reader has to look at the days to tell.
   Should the reply say how many days are unknown?
3. **Revising only some of the days that a correction changed leaves a false step in the flow.** With
   a height of 2 m each day, publish 1 to 4. Approve a constant correction of −0.4 m from the 1st, and
   revise 1 to 2. The published corrected levels are 11.6, 11.6, 12 and 12 m, and the flows 1,600,
   1,600, 2,000 and 2,000, with `step_allowed` false. An earlier ticket asked that this not be refused.
   Should the revision at least say so?
4. **A peak can be shown as certain across nearly two unread days.** Approve an interpolation of 48
   hours. The heights are 2 m at 00:00 and 23:00 on the 1st, 7 m at 00:05 on the 2nd, 6.9 m at 23:55 on
   the 3rd, and 2 m at 00:10 on the 4th and at 12:00 on the 5th. The peak is 17 m with
   `peak_may_be_higher` false, since no day is `filled`. A shorter gap that held a whole date would
   make it true. Should the doubt go by the gap's length?
5. **Days from before there were rises look like days after a gap.** This is the second open question
   in NOTES.md. Publish 1 to 3 on the older build, upgrade, and publish the 4th. The rises are null,
   null, null and −0.25 m, though every day has a level. Revising the old days gives them theirs.

The owner has already settled these two, and both behave as agreed. A withdrawn height that's sent
again gets a 200 with `repeated`, and stays withdrawn. A new table ends a correction between its visits.
