# Notes

## Open questions
- **Must a cursor outlast heavy writes?** It doesn't: the store drops a snapshot within a minute of
  merging its files, and the cursor then ends. To keep it, every write would have to save what it
  replaces, or OPEN would have to work out and keep all of its rows.
- **Should one request's time be limited?** It isn't. Clearing years of a point a second holds up other
  writers for half a minute. An OPEN with thousands of label tests, over 100,000 series of 100
  labels, runs for two minutes, though others are still served. A limit would refuse such requests.
- **Who may connect?** SPEC.md names no users, so there's no sign-in and no TLS. Whoever can reach
  the port can read and replace all history.
- **Are whole seconds fine enough?** SPEC.md gives no unit of time. A series holds at most one point
  a second.
- **What does a counter's drop mean?** Any drop is taken as a restart from zero, and never as a
  wraparound. A restart that climbs past the old reading between two points can't be seen.
- **Where does a counter's increase across a gap belong?** All of it goes to the bucket of the first
  point after the gap, however long the gap was. Nothing is spread or extrapolated.
- **Should a backfill fail if its stretch was written to meanwhile?** It doesn't: the later commit
  wins.

## Rules that must always hold
1. My chart shows the same counts, sums and extremes whether they came from summaries or from the
   raw points, even after a correction.
2. A counter that restarts never shows a negative increase.
3. A bucket with no points is shown as empty unless I asked for filling, and a filled value is never
   passed off as a measured one.
4. Every point in my range is counted in exactly one bucket, and no point outside it is.
5. What my cursor returns doesn't change, whatever is written while I read it.
6. A backfill happens whole or not at all, and leaves everything outside its stretches alone.
7. A write that was confirmed is never lost.

## Other rules
- A series' first point adds no increase, and nor does a drop to a value below zero.
- `FILL previous` repeats the group's latest measured bucket in the range. Buckets before the first
  one stay empty.
- A bucket is measured if any series of its group has a point in it.
- A series that lacks a label fails a test with `=`, passes one with `!=`, and is grouped under a name
  without that label.
- A query that matches no series gives empty buckets, or no rows if it has `BY`.
- A series exists for as long as it has a point at any time. Nothing expires by age.
- A backfill's stretches are applied in the order that they were sent, so the later wins an overlap.
- A WRITE may name a series more than once, and the later value at a time wins.
- An hour counts once toward a write's limits, with the most points that any stretch leaves in it. Its
  summary is rebuilt if any stretch changes it, even if a later one changes it back.
- The limit on series applies to what a commit leaves, so one can be renamed at the limit.
- A replaced point stays in the data folder's files until the store merges them, with no deadline.
- If a data file is damaged, a FETCH that needs it gets `ERR down`. A write that needs it saves nothing,
  and its connection is dropped.
- During a backfill, queries see only committed data, and WRITE is rejected.
- Every commit gets a new version, even if it changes no point.
- Preparing a name again replaces the query, but not in the cursors that are open.
- A FETCH that's rejected doesn't move its cursor.
