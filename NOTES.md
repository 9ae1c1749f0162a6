# Notes

## Open questions about the spec
None.

## Rules that must always hold
1. Moving a gauge never creates a false rise or fall in the corrected level.
2. A height outside the applicable table gets no flow estimate, and nor does its day. The same goes
   for a covered day's samples.
3. A reading is converted by the zero, table and correction of its own date, a sample by the table
   and correction of its own time, and only by those that a hydrologist has approved.
4. A silting correction grows evenly between its two visits, and never goes past what they measured.
5. Published daily values stay exactly as issued, even when requests race.
6. Each revision lists every day that it changed, and no other, even when requests race.
7. Every day on which the water reached the flood level is in a flood period, and no other day is.
   That goes by the day's readings, and by its samples too if it's covered. No day is called dry if any
   of its samples reached the flood level.
8. One post's readings, moves, calibrations and revisions never affect another's. Nor does a
   write have to start again because of work at another post.
9. Once a token has been revoked or replaced, no new write is made with it, even by a request that
   was already on its way.
10. Moving a gauge never leaves a false level, peak or rise where a revision meets the days around it,
    unless a hydrologist allowed that and the revision says so.
11. A flood's peak is never shown as certain when one of its readings has no level.
12. Only an admin lists the accounts, and the list never shows a token or a token's hash.
13. Nothing is estimated across a gap longer than a hydrologist approved.
14. A day with no readings never has values without being marked `filled`.
15. A day's values never depend on which dates were asked for.
16. A day never has a rise unless it has a level.
17. A rise is exact to the millimetre, with no rounding of its own.
18. Approving a replacement and then withdrawing it leaves every current value as it was.

## Other rules that a user would notice
- Lengths are exact to the millimetre and flows to the litre a second. Input with more places is
  refused. A result is rounded to the nearest, and a half goes up.
- Times are whole seconds in the years 1000 to 2999. Something that starts at a time applies to a
  reading at exactly that time, and a table no longer applies at its `ends_at`.
- A table's heights are above the post's fixed datum, and not the gauge's zero, so it stays right
  when the gauge is moved. For one that was drawn up in gauge heights, add that gauge's zero to each.
- A post's offset from UTC is fixed, with no summer time.
- A reading more than five minutes in the future is refused. A move or a calibration may be dated ahead.
- A post has one standing reading for each time. A batch with a different height for that time is
  refused whole. A reading that's sent again is counted as `repeated`, whoever sends it. If it was
  withdrawn, it stays so until a hydrologist restores it.
- A restored reading is a new one in the hydrologist's name, so an observer can't withdraw it.
- After a move, readings have no level and no flow until its zero is approved. The service can't know
  of a move that nobody reports.
- Proposing a zero also reports a move at its `starts_at`, and a zero belongs only to the move at
  exactly that time. Rejecting or withdrawing the zero leaves the move, and so leaves its readings
  with no level, unless another zero stands or comes back for it.
- Withdrawing an approved calibration of any kind makes the one that it replaced `approved` again, with
  its first `approved_by` and `approved_at`, and no longer retired. If it replaced none, or was only
  proposed, nothing comes back. Nor does one whose replacement was withdrawn before there was this rule.
- If a correction that would come back overlaps another approved one, the withdrawal gets a 409
  `overlap`, and changes nothing.
- When a table, correction, flood level or interpolation is withdrawn and nothing comes back, the
  approved one with the date before it applies again. After a table's `ends_at` there's no table.
- After its second visit a correction keeps its last value, until the next correction or table
  starts. A new table describes the silted bed already, so it ends one even between the two visits.
- Approved corrections may share a visit, but not overlap. One that a table has cut short still
  counts up to its own `ends_at`.
- The corrected level steps where a new table ends a correction, or where a correction starts at
  another value than the last one had. `level_m` doesn't.
- Anyone with an account may read published values, and nobody without one.
- A hydrologist may approve their own proposal. An admin's own token only manages accounts and reads,
  but an admin is trusted with everyone's tokens, and so could act in a hydrologist's name.
- An interpolation's `max_gap_hours` is a whole number from 0 to 720. The latest approved one that has
  started applies, and 0 turns interpolation off.
- A day has 24 samples, at 00:30 to 23:30 at the post. Each lies between the last standing reading at
  or before it and the first at or after it, on any date. It has a level only if interpolation is on
  at its own time, both readings have a level, and they're at most that `max_gap_hours` apart. The
  level is on the straight line in time between theirs, whatever the gauge did in between.
- A day is covered if all of its samples and readings have a level. Its `method` is then `weighted`,
  or `filled` if it has no readings. Any other day is `plain`, as is any that was published before
  there were methods.
- A plain day's levels and flow are the means of its readings', so without any it has no values. A
  covered day's are the means of its samples'.
- A day's peak, flood and `no_flow` go by its readings, and a covered day's by its samples too. If any
  of those has no flow, the day has none, and `no_flow` is the reason of the earliest.
- `readings` counts only real readings, and no list of readings or conversions shows a sample.
- A day has no mean levels if any of its readings has no zero. Its peak is the highest that's known.
- A day's `rise_m` is its `level_m` less that of the date before, both as rounded, whatever their
  methods. It's null if either has none. The date before needn't be among those asked for.
- A day is issued with the rise that the current evidence gives, even if the date before isn't
  published, or was published with no level. The rise then stays until that day itself is revised.
  A day that was published before there were rises keeps null until then.
- A flood is a run of days on which the water reached an approved flood level. It goes by the real
  level, without the silting correction, and needs no table.
- A day is known to be dry only if all of its readings, and a covered day's samples, are known to be
  under the flood level. So a `filled` day can be. A `plain` day that would be dry is unknown instead if
  any of its samples has a level that reached the flood level of the sample's time.
- A flood period stops at an unknown day or at the end of the dates asked for, and then has
  `may_start_earlier` or `may_end_later`. Its highest days are those whose `peak_level_m` equals its
  own, and `peak_date` is the first of them. `filled_days` counts its days that are `filled`.
- A flood has `peak_may_be_higher` just when one of its days has a reading with no level, it has
  `may_start_earlier` or `may_end_later`, or any of its highest days or a date beside one is `filled`,
  even a dry one. A published flood goes by its days as they were issued.
- A day can be published once it has ended at the post. A day with no flow is published too, with its
  reason. Days outside a revision's dates stay as they were.
- A day has changed if any of its values has, including its `method`, its `rise_m` and its count of
  readings, or if it had never been published. So a new level usually changes the next day too. A
  revision that would change nothing is refused.
- A revision's neighbours are the last day before it, and the first day after it, that have a
  `level_m` in the latest published series, however far away. One is out of date if the current
  evidence gives it another `level_m` or `peak_level_m`, or none. An interpolation can do that, but a
  table, correction or flood level never does.
- The date right after a revision's `to` is also out of date if it's published with a `rise_m`, and the
  current evidence gives it another, or none. A published rise that's null never stops a revision.
- On each side, the nearest published day that has a `peak_level_m` is a further neighbour if it has no
  `level_m`. It's out of date if the current evidence gives it another peak, or none.
- A revision with a neighbour that's out of date gets a 409 `leaves_step` that names each such date
  once, in order, unless it's refused for another reason.
- With `allow_step`, such a revision is issued all the same. Its `step_allowed` is true just if it
  would have been refused without that, and is false for any from before there was such a refusal.
  The reply to a new revision has it too.
- One request may cover 50,000 days and 500,000 readings. A batch may have 10,000 readings, and a
  table 1,000 points. Lengths go up to 10,000 m either way, and flows to 10,000,000 m³/s.
  Neighbours, and readings outside the dates asked for, don't count towards a request's limits.
