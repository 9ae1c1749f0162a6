# Notes

## Open questions about the spec
SPEC.md is a brief. These are the places where it could mean something else, and what was chosen.

- **What is a table's height measured from?** From the post's fixed datum, and not from the gauge's
  zero. So a table stays right when the gauge is moved. To enter a table that was drawn up in gauge
  heights, add that gauge's zero to each height.
- **What about a gauge that has been moved, but not yet surveyed?** Its readings get no level and no
  flow until its zero is approved. The last gauge's zero would give a false rise or fall. The
  service can't know of a move that nobody reports.
- **What happens to a silting correction after its second visit?** It keeps its last value, since the
  silt is still there, until the next correction or the next table starts. A new table describes the
  silted bed already, so it ends the correction, even between the two visits.
- **What is a day's flow?** The plain mean of its readings' flows. If any of them has no flow, the
  day has none, since a mean of the rest would understate a flood that went over the table.
- **What is a flood?** A run of days on which the water reached a flood level that a hydrologist has
  approved. It goes by the water's real level, without the silting correction, and needs no table.
- **Who may read published values?** Anyone with an account, and nobody without one.

## Rules that must always hold
1. Moving a gauge never creates a false rise or fall in the corrected level.
2. A height outside the applicable table gets no flow estimate, and nor does its day.
3. A reading is converted by the zero, table and correction of its own date, and only by those that
   a hydrologist has approved.
4. A silting correction grows evenly between its two visits, and never goes past what they measured.
5. Published daily values stay exactly as issued.
6. Each revision lists every day that it changed, and no other.
7. Every day on which the water reached the flood level is in a flood period, and no other day is.
