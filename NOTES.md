# Notes

## Rules that must always hold
README.md ends with a table of what checks each.

1. Moving a gauge never creates a false rise or fall in the corrected level.
2. A height outside the applicable table gets no flow estimate, and nor does its day. The same goes
   for a covered day's samples.
3. A reading is converted by the zero, table and correction of its own date, a sample by the table
   and correction of its own time, and only by those that a hydrologist has approved.
4. A silting correction grows evenly between its two visits, and never goes past what they measured.
5. Published daily values stay exactly as issued, even when requests race.
6. Each revision lists every day that it changed, and no other, even when requests race.
7. Every day on which the water reached the flood level is in a flood period, and no other day is.
   That goes by the day's readings, and by its samples too if it's covered. No day is called dry if any
   of its samples reached the flood level.
8. One post's readings, moves, calibrations and revisions never affect another's. Nor does a
   write have to start again because of work at another post.
9. Once a token has been revoked or replaced, no new write is made with it, even by a request that
   was already on its way.
10. Moving a gauge never leaves a false level, peak or rise where a revision meets the days around it,
    unless a hydrologist allowed that and the revision says so.
11. A flood's peak is never shown as certain when one of its readings has no level.
12. Only an admin lists the accounts, and the list never shows a token or a token's hash.
13. Nothing is estimated across a gap longer than a hydrologist approved.
14. A day with no readings never has values without being marked `filled`.
15. A day's values never depend on which dates were asked for.
16. A day never has a rise unless it has a level, and a rise is exact to the millimetre, with no
    rounding of its own.
17. Approving a replacement and then withdrawing it leaves every current value as it was.

## Other rules that a user would notice
These are the ones that neither SPEC.md nor README.md gives.

### Numbers, times and accounts
- Lengths are exact to the millimetre and flows to the litre a second. Input with more places is
  refused. When a result is rounded, a half goes up.
- Times are whole seconds in the years 1000 to 2999. A post's offset from UTC is fixed, with no summer
  time.
- A reading more than five minutes in the future is refused. A move or a calibration may be dated ahead.
- A hydrologist may approve their own proposal. An admin's own token only manages accounts and reads,
  but an admin is trusted with everyone's tokens, and so could act in a hydrologist's name.

### Readings and calibrations
- A batch is refused whole if it would give a post two standing heights for one time. A reading that's
  sent again is counted as `repeated`, whoever sends it. If it was withdrawn, it stays so until a
  hydrologist restores it. That adds a new one in their name, so an observer can't withdraw it.
- The table, correction, flood level or interpolation that applies is the latest approved one that has
  started, even at exactly that time. From a table's `ends_at` on, there's no table until the next.
- Approved corrections may share a visit, but not overlap. The corrected level steps where a new table
  ends a correction, or where one starts at another value than the last had. `level_m` doesn't.
- A calibration that a withdrawal brings back has its first `approved_by` and `approved_at`, and is no
  longer retired. Nothing comes back if the withdrawn one replaced none, or was only proposed. If a
  correction that would come back overlaps another, the withdrawal gets a 409 and changes nothing.

### Days and floods
- A sample lies between the last standing reading at or before it and the first at or after it, on any
  date, whatever the gauge did in between. It's never counted or listed as a reading.
- A day has no mean levels if any of its readings has no zero.
- A flood goes by the real level, without the silting correction, and needs no table. It also stops at
  the end of the dates asked for. An end that isn't certain has `may_start_earlier` or `may_end_later`.
  A published flood goes by its days as they were issued.

### Revisions
- A day can be published once it has ended at the post. A day with no flow is published too, with its
  reason.
- A day has changed if any of its values has, including its `method`, its `rise_m` and its count of
  readings, or if it had never been published. A revision that would change nothing is refused.
- A day is issued with the rise that the current evidence gives, even if the date before isn't
  published, or was published with no level.
- A revision's neighbours are, on each side and however far away, the nearest day that has a `level_m`
  in the latest published series, and the nearest that has a `peak_level_m`. One is out of date if the
  current evidence no longer gives its peak, its level or, on the date right after `to`, its rise. A
  level or a rise that was published as null doesn't count. An interpolation can put a neighbour out
  of date, but a table, correction or flood level never does.
- Unless it's refused for another reason, a revision with a neighbour that's out of date gets a 409
  `leaves_step` that names each such date once, in order. `step_allowed`, which the reply to a new
  revision has too, is true just if `allow_step` let it past that refusal.
