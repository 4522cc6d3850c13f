# Notes

## Rules that must always hold
1. My chart shows the same counts, sums and extremes whether they came from summaries or from the
   raw points, even after a correction.
2. A counter that restarts never shows a negative increase.
3. A bucket with no points is shown as empty unless I asked for filling or holding. A filled or held value is
   never passed off as a measured one, and a held one is never older than I allowed.
4. Every point in my range is counted in exactly one bucket, and no point outside it is.
5. What my cursor returns, held values included, doesn't change, whatever is written while I read it. Within the
   bounds that README.md gives, nobody's writes can end it.
6. A backfill happens whole or not at all. It leaves the same points as its stretches would, applied one by one,
   and leaves everything outside them alone. Overlaps don't make it much slower.
7. A write that was confirmed is never lost, and only a write or a backfill changes stored points.
8. An ACROSS row without held series is exactly what I'd get by charting each of its series alone,
   unfilled, and combining the printed values.
9. BRIDGE never holds a series before its first point, after its last, or in a gap longer than I allowed. With it,
   a whole bucket gives the same row wherever my range starts and ends, and whatever the size of my pages.
10. A shortage of memory passes without a restart: within seconds of the cursors and requests that caused it
    ending, I can chart and write again.
11. A WRITE or a COMMIT within the limits is never left without a reply for want of memory, and the reply is true.
    The one exception is that my connection can be dropped if it holds megabytes of its own when others fill memory.

## Other rules
- One request's time isn't limited.
- A series' first point adds no increase, and nor does a drop to a value below zero.
- `FILL previous` repeats the group's latest measured bucket in the range. Buckets before the first
  one stay empty.
- With HOLD, a held point's age is counted to the row's start as it's printed, so in a first bucket that's cut off,
  to the start of the range. A point in the part that's cut off can be held.
- With BRIDGE, a point in the part of a bucket that's cut off can be either end of a gap.
- `HOLD 0s` and `BRIDGE 0s` are refused wherever longer ones are, though they hold nothing.
- A PREPARE with both a bad duration and options that don't go together gets `ERR duration`. With BRIDGE,
  that includes an option that's given twice. Without it, a repeat gets `ERR syntax` unless the bad
  duration comes first.
- BRIDGE finds each series' first point from the end of the range on at OPEN, so writes there never count
  toward the cursor's bound. That OPEN gets `ERR down` if it needs a damaged file, and `ERR full` if a
  write ends the open cursors meanwhile.
- `summaries=` and `points=` leave out what's only read to find a point before a page or after it.
- A series that lacks a label fails a test with `=`, passes one with `!=`, and is grouped under a name
  without that label.
- A query that matches no series gives empty buckets, or no rows if it has `BY`.
- A WRITE may name a series more than once, and the later value at a time wins.
- An hour counts once toward a write's limits, with the most points that any stretch leaves in it. Its
  summary is rebuilt if any stretch changes it, even if a later one changes it back.
- The limit on series applies to what a commit leaves, so one can be renamed at the limit.
- A replaced point stays in the data folder's files until the store merges them, with no deadline.
- If a data file is damaged, a FETCH that needs it gets `ERR down`. A write that needs it saves nothing,
  and its connection is dropped.
- During a backfill, queries see only committed data, and WRITE is rejected.
- Every commit gets a new version, even if it changes no point.
- Preparing a name again replaces the query, but not in the cursors that are open.
- A point counts toward a cursor's bound once for each commit that adds, changes or removes it. Leaving it
  with the value that it already had doesn't count.
- What's kept for cursors is freed within seconds once none could need it. The bound is checked as often,
  so a cursor that's over it may give a few more right rows first.
- When memory is nearly full, a write comes before the open cursors. It's saved, and they all end,
  whichever series they read. A write that's refused even so has only ended them if what was kept for them took
  a thirty-second of memory or more.
- A write that frees what was kept for cursors waits for that, which can take several seconds.
- A line that there's no memory to read or parse gets `ERR full`, whatever it says, and its connection stays open.
- A FETCH gets `ERR full` if there's no memory to read a series, and can be tried again.
- Series that are over their share of memory, as an older folder's may be, can be written, charted and removed.
  Only a commit that makes them take more is refused.
