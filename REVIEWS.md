# Reviews

## 2027-01-07, at 63ee537
**No bug found.** The gaps below are all as NOTES.md describes them, and are for the owner to decide.

### What was tried
All of it was on the built program, with Postgres.
- 300 random histories against a separate model, written for this review, with about 5,800 attempts to
  publish. Days, rises, floods, comparisons, refusals and old revisions all agreed. They had offsets
  from −12:00 to +14:00, dates from the year 1000 on, ties, and readings at and just before midnight.
- Odd names, numbers, times, cursors and revision numbers, and the extreme levels and dates. None got
  a 500.
- Strangers, wrong roles, a revoked token, and an `Idempotency-Key` that was reused by another caller
  and for another post.
- Up to 40 callers at once, submitting, approving and publishing, at one post and at many. Of 50
  batches of 10,000 sent eight at a time, one got a 503, saved nothing, and went through when sent again.
- Killing the server at four points in a revision of 50,000 days, and retrying on two copies at once.
  Each was issued once and whole, and revision 1 stayed the same.
- Editing, deleting, truncating and adding to published rows by SQL. The database refused each.
- Opening a database from before there were rises.
- Size. A revision of 50,000 days and 500,000 readings took about 3 s, beside other writers. With
  1,500 tables of 1,000 points, a request for days took 1 to 1.4 s. Nor were 2,000 corrections, 1,000
  moves or 4,000 revisions at one post slow.

### Gaps for the owner to decide, worst first
Each has a post at UTC−4, with dates in June 2021 and readings at 12:00. Unless it says otherwise,
a zero of 10 m, a flood level of 15 m and a table from 0 m³/s at 10 m to 10,000 at 20 m start on the 1st.

1. **A revision can leave a false fall in `rise_m`, and isn't marked.** This is the first open question
   in NOTES.md. The river stands at 12 m. The first zero is approved as 11 m by mistake, and the gauge
   is moved to a zero of 10.5 m on the 3rd. The heights are 2, 2, 1.5 and 1.5 m. Publish 1 to 4, mend
   the first zero to 10 m, and revise 1 to 2. That's issued with `step_allowed` false. The published
   levels are now all 12 m, but the 3rd reads "12 m, down 1 m". Only `/comparison` shows that it's out
   of date. Rule 10 forbids this if it covers `rise_m` as well as levels. Should such a revision get
   `leaves_step`?
2. **An empty list of floods can mean "not known".** With heights of 2, 9 and 2 m, the 2nd is a flood
   at 19 m. `/floods` gives `{"floods": []}`, just as for a dry river, if no flood level was approved,
   or if an observer proposed a zero from the 2nd, even one that was then rejected. `/published/floods`
   gives an empty list for days that were never published. A reader has to look at the days to tell.
   Should the reply say how many days are unknown?
3. **Revising only some of the days that a correction changed leaves a false step in the flow.** With
   a height of 2 m each day, publish 1 to 4. Approve a constant correction of −0.4 m from the 1st, and
   revise 1 to 2. The published corrected levels are 11.6, 11.6, 12 and 12 m, and the flows 1,600,
   1,600, 2,000 and 2,000, with `step_allowed` false. An earlier ticket asked that this not be refused.
   Should the revision at least say so?
4. **A peak can be shown as certain across nearly two unread days.** Approve an interpolation of 48
   hours. The heights are 2 m at 00:00 and 23:00 on the 1st, 7 m at 00:05 on the 2nd, 6.9 m at 23:55 on
   the 3rd, and 2 m at 00:10 on the 4th and at 12:00 on the 5th. The peak is 17 m with
   `peak_may_be_higher` false, since no day is `filled`. A shorter gap that held a whole date would
   make it true. Should the doubt go by the gap's length?
5. **Days from before there were rises look like days after a gap.** This is the second open question
   in NOTES.md. Publish 1 to 3 on the older build, upgrade, and publish the 4th. The rises are null,
   null, null and −0.25 m, though every day has a level. Revising the old days gives them theirs.

The owner has already settled these two, and both behave as agreed. A withdrawn height that's sent
again gets a 200 with `repeated`, and stays withdrawn. A new table ends a correction between its visits.

## 2027-01-07, second review, at 4615b1c
**No bug found.** This looked where the review above didn't. Its gaps still stand, since no code has changed.

### What was tried
All of it was on the built program, with Postgres.
- Cutting the link to the database 2,335 times at random, during 600 writes that were retried under an
  `Idempotency-Key`. Each was saved once, including the 35 tries that got "it may have been done".
- About 4,000 reads of a series and its comparison while it was revised 299 times. None mixed two states.
- Races between different routes, 100 each: withdrawing a move against proposing its zero, restoring a
  reading against sending another height, and approving two corrections that overlap. No rule broke.
- Dumping and restoring the database. The answers were the same, and published days still couldn't be
  deleted. No token was in the dump or the log.
- Misspelt, repeated and misplaced fields in a body, which all got a 400, and other ways to write a time.
- Paging six lists two items at a time, one of them through seven readings for the same time.
- README.md's examples, run as they're written.
- 200 posts reporting and publishing at once, 36 comparisons of 123 years at once, and whole records
  imported and revised in databases of several ages. Gaps 9 and 10 came from that.

### More gaps for the owner to decide, worst first
The post is set up as in the review above. In gaps 6 to 8 the program does what NOTES.md says.

6. **A moved gauge can leave a false flood beside a revision that isn't marked.** Approve an interpolation
   of 48 hours. The river stands at 14 m, and a logger reads every 15 minutes from 00:00 on the 1st to
   00:00 on the 5th. The gauge is lowered by 2 m at 23:40 on the 2nd, so the heights go from 4 to 6 m.
   Publish 1 to 4, approve a zero of 8 m from that time, and revise 3 to 4. That's issued with
   `step_allowed` false. The published peaks are 14, 16, 14 and 14 m, and `/published/floods` has a flood
   on the 2nd with a certain peak and ends. `/floods` has none. The 2nd doesn't count as out of date, since
   the reading at 23:45 changes its peak but not its `level_m`. `/comparison` does list it. Rule 10 forbids
   this if it covers peaks. Should a neighbour that has a level be out of date when its peak differs?
7. **Withdrawing a table's replacement brings back an older table, with no warning.** The height is 2 m
   on the 3rd. Approve a table from the 3rd, from 0 at 10 m to 20,000 at 20 m, and the flow is 4,000.
   Approve a replacement that goes to 21,000, and it's 4,200. Withdraw that, and it's 2,000, by the table
   of the 1st. The same happens if a hydrologist means to reject the proposal just after another has
   approved it, since rejecting and taking back are one route. Should a rejection be refused once the
   proposal is approved, or should the one that it replaced come back?
8. **A day can be known to be dry though its approved line is above the flood level nearly all day.**
   Approve an interpolation of 48 hours. The heights are 2 m at 00:00 and 23:00 on the 1st, 9 m at 23:00
   on the 2nd, 4.9 m at 23:00 on the 3rd, and 2 m on the 7th. The line stays above 15 m until after 22:00
   on the 3rd. But that day's last sample has no level, so it's `plain` and dry, and the flood ends on the
   2nd with `may_end_later` false. Should such a day be flooded, or unknown?
9. **A revision of a whole record can get a 503 because of work at other posts.** It saves nothing. These
   were of 1902 to 2024, with an interpolation and 90,000 or 490,000 readings, and took about 2 s alone.
   - Revising twelve posts four at a time, while readings came in, two got a 503 after 20 s. Two at a
     time, all went through, but took 46 s in all, against 22 s one at a time.
   - In a new database, while 20 other posts took turns to send a reading and publish a day every second
     or two, eight tries in a row got a 503, each after 12 to 18 s. In one other run 5 of 14 did, and in
     two more none did. None did once the database had 2,000 revisions.

   Is it enough for README.md to say that long revisions are best made one at a time, when it's quiet?
10. **The first large import into a nearly empty database can stall.** Send 15 single readings to each of
    16 posts, with the table analyzed after the first two rounds, as Postgres may do by itself. Then send
    50 batches of 10,000 to one post, and send them again eight at a time. In each of three runs, three or
    four batches took 1 to 7 s, against 0.4 s. In one run, two of the repeats got a 503 after 30 s. No
    reading was lost. This may be the 503 in the review above.
11. **A misspelt `revision` in a query gives the latest series.** Publish a day at 12 m, and revise it to
    13 m. `/published` with `revison=1`, or with an empty `revision=`, gives 13 m and a 200. The reply does
    say `"revision": 2`. Should an unknown name in a query get a 400, as one in a body does?
