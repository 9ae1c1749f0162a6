# Notes

## Open questions about the spec
SPEC.md is a brief. These are the places where it could mean something else, and what was chosen.

- **What is a table's height measured from?** From the post's fixed datum, and not from the gauge's
  zero. So a table stays right when the gauge is moved. To enter a table that was drawn up in gauge
  heights, add that gauge's zero to each height.
- **What about a gauge that has been moved, but not yet surveyed?** Its readings get no level and no
  flow until its zero is approved. The last gauge's zero would give a false rise or fall. The
  service can't know of a move that nobody reports.
- **What happens to a silting correction after its second visit?** It keeps its last value, since the
  silt is still there, until the next correction or the next table starts. A new table describes the
  silted bed already, so it ends the correction, even between the two visits.
- **What is a day's flow?** The plain mean of its readings' flows. If any of them has no flow, the
  day has none, since a mean of the rest would understate a flood that went over the table.
- **What is a flood?** A run of days on which the water reached a flood level that a hydrologist has
  approved. It goes by the water's real level, without the silting correction, and needs no table.
- **Who may read published values?** Anyone with an account, and nobody without one.
- **Should a zero that's rejected take its move with it?** It doesn't. So one mistaken proposal by an
  observer leaves every later day with no level, flow or flood, until the move is withdrawn too.
- **Should readings be weighted by the time between them?** They aren't, so a burst of extra readings
  at a crest raises that day's level and flow.
- **Is a withdrawn height new if another observer sends it?** No. It's counted as `repeated`, and
  stays withdrawn until a hydrologist restores it.
- **May an admin act as a hydrologist?** Not with their own token, but they can issue a token for any
  hydrologist's account, and then approve and publish in that name.

## Rules that must always hold
1. Moving a gauge never creates a false rise or fall in the corrected level.
2. A height outside the applicable table gets no flow estimate, and nor does its day.
3. A reading is converted by the zero, table and correction of its own date, and only by those that
   a hydrologist has approved.
4. A silting correction grows evenly between its two visits, and never goes past what they measured.
5. Published daily values stay exactly as issued.
6. Each revision lists every day that it changed, and no other.
7. Every day on which the water reached the flood level is in a flood period, and no other day is.
8. One post's readings, moves, calibrations and revisions never affect another's.
9. Once a token has been revoked or replaced, no new write is made with it, even by a request that
   was already on its way.
10. Moving a gauge never creates a false rise or fall where a revision meets the days around it,
    unless a hydrologist allowed that and the revision says so.
11. A flood's peak is never shown as certain when one of its readings has no level.
12. Only an admin lists the accounts, and the list never shows a token or a token's hash.

## Other rules that a user would notice
- Lengths are exact to the millimetre and flows to the litre a second. Input with more places is
  refused. A result is rounded to the nearest, and a half goes up.
- Times are whole seconds in the years 1000 to 2999. Something that starts at a time applies to a
  reading at exactly that time, and a table no longer applies at its `ends_at`.
- A post's offset from UTC is fixed, with no summer time.
- A reading more than five minutes in the future is refused. A move or a calibration may be dated ahead.
- A post has one standing reading for each time. A batch with a different height for that time is
  refused whole. A reading that's sent again is counted as `repeated`, and stays withdrawn if it was.
- A restored reading is a new one in the hydrologist's name, so an observer can't withdraw it.
- Proposing a zero also reports a move at its `starts_at`, and a zero belongs only to the move at
  exactly that time. Withdrawing the zero leaves the move, and so leaves its readings with no level.
  If the date was wrong, withdraw the zero and then the move.
- When a table, correction or flood level is withdrawn, the approved one with the date before it
  applies again. One that it replaced doesn't come back. After a table's `ends_at` there's no table.
- Approved corrections may share a visit, but not overlap.
- The corrected level steps where a new table ends a correction, or where a correction starts at
  another value than the last one had. `level_m` doesn't.
- A hydrologist may approve their own proposal. An admin only manages accounts and reads.
- Nothing is filled in between readings, so a day without any has no values.
- A day's `no_flow` is the reason of its earliest reading that has no flow.
- A day has no mean levels if any of its readings has no zero. Its peak is the highest that's known.
- A day is known to be dry only if all of its readings are known to be under the flood level. A flood
  period stops at an unknown day or at the end of the dates asked for, and then has
  `may_start_earlier` or `may_end_later`. Its peak is the first of its highest days.
- A flood has `peak_may_be_higher` just when one of its days has a reading with no level, or it has
  `may_start_earlier` or `may_end_later`. A published flood goes by its days as they were issued.
- A day can be published once it has ended at the post. A day with no flow is published too, with its
  reason. Days outside a revision's dates stay as they were.
- A day has changed if any of its values has, including its count of readings, or if it had never been
  published. A revision that would change nothing is refused.
- A revision's neighbours are the last day before it, and the first day after it, that have a
  `level_m` in the latest published series, however far away. One is out of date if the current
  evidence gives it another `level_m`, or none, which a table, correction or flood level never does.
  The revision then gets a 409 `leaves_step` that names each such date, unless it's refused for
  another reason. Neighbours don't count towards a request's limits.
- With `allow_step`, such a revision is issued all the same. Its `step_allowed` is true just if it
  would have been refused without that, and is false for any from before there was such a refusal.
  The reply to a new revision has it too.
- One request may cover 50,000 days and 500,000 readings. A batch may have 10,000 readings, and a
  table 1,000 points. Lengths go up to 10,000 m either way, and flows to 10,000,000 m³/s.
