# Time Series Range Reader

A TCP server that stores labeled integer measurements, and answers queries for them in time buckets.
It keeps a summary of each hour and each day of a series, and reads raw points only where a bucket's
edge runs through an hour. A cursor reads from a fixed snapshot, and a backfill replaces stretches of
history in one transaction.

    stet build
    tmp/main --listen 127.0.0.1:7070 --data data

There's no sign-in or TLS, so listen only where every caller may read and replace all history.

An older build's data folder opens as it is, but that build can't open it again afterward.

## An example
Connect with any line-based client, such as `nc 127.0.0.1 7070`, and send the lines marked `>`.
Host a's counter restarts at second 70, and nothing was recorded in the third minute.

    > WRITE hits,dc=east,host=a 0:100 30:130 70:4 200:10 hits,dc=east,host=b 0:7 80:9
    OK version=1 hours=2 days=2
    > PREPARE traffic increase,max hits STEP 1m BY dc
    OK
    > OPEN traffic 0 240
    OK cursor=1 version=1 groups=1 buckets=4
    > BEGIN
    OK
    > REPLACE hits,dc=east,host=a 60 180
    OK
    > POINTS 70:150 130:170
    OK
    > COMMIT
    OK version=2 hours=1 days=1
    > FETCH 1 100
    OK rows=4 done summaries=0 points=6
    hits,dc=east 0 60 measured 30 130
    hits,dc=east 60 120 measured 6 9
    hits,dc=east 120 180 empty
    hits,dc=east 180 240 measured 6 10

The cursor was opened before the backfill, so it still shows the gap.

For a gauge, such as memory in use, chart each host alone and add them up. Host a is sampled more often
than host b, which misses the second minute. Its last value is held there, and the row says so.

    > WRITE mem,host=a 0:100 20:100 40:104 60:110 mem,host=b 10:200
    OK version=3 hours=2 days=2
    > PREPARE used avg,last mem STEP 1m ACROSS sum HOLD 50s
    OK
    > OPEN used 0 180
    OK cursor=2 version=3 groups=1 buckets=3
    > FETCH 2 100
    OK rows=3 done summaries=1 points=4
    mem 0 60 measured 301.333 304 series=2 held=0
    mem 60 120 filled 310.000 310 series=1 held=1
    mem 120 180 empty

HOLD can't tell a missed sample from a host that has gone, so it counts both a host and its replacement
for a while. BRIDGE holds a series only between two of its points. Here host a comes back, and host b
doesn't.

    > WRITE mem,host=a 200:120
    OK version=4 hours=1 days=1
    > PREPARE used last mem STEP 1m ACROSS sum BRIDGE 5m
    OK
    > OPEN used 0 180
    OK cursor=3 version=4 groups=1 buckets=3
    > FETCH 3 100
    OK rows=3 done summaries=1 points=5
    mem 0 60 measured 304 series=2 held=0
    mem 60 120 measured 110 series=1 held=0
    mem 120 180 filled 110 series=0 held=1

**Use BRIDGE for history, and wherever hosts come and go. Use HOLD for the live end of a chart,** where a
late host's next point hasn't arrived, and BRIDGE would leave it out until that does.

## The protocol
A request is one line of words. Its reply is `OK …` or `ERR reason explanation`, and requests may be
sent without waiting for replies. A line that isn't a command, isn't UTF-8 or is too long closes the
connection.

- A **time** is whole seconds since 1970, in UTC. A range includes its start but not its end.
- A **point** is `TIME:VALUE`, with a 64-bit integer value. Sums and increases are exact beyond that.
- A **series** is a metric and any labels, in any order, as in `cpu,dc=east,host=a`. A metric, a key
  or a query's name is a letter, and then letters, digits, `_` and `.`. A label's value is any
  printable text without spaces, `,`, `=` or `|`.
- A **duration** is a whole number of `s`, `m`, `h` or `d`, as in `15m`.

### Writing
| Request | What it does |
|-|-|
| `WRITE series point… [series point…]…` | Saves the points, which ascend in each series. One at an existing time corrects it. |
| `BEGIN` | Begins a backfill. |
| `REPLACE series start end` | Stages the removal of the series' points in that stretch. |
| `POINTS point…` | Stages ascending points in the latest stretch. It can be repeated. |
| `COMMIT`, `ABORT` | Saves or discards the backfill. Disconnecting discards it too. |

WRITE and COMMIT reply once the data is on disk, with the new version and how many hourly and daily
summaries were rebuilt. **If any request is rejected during a backfill, its COMMIT is too.** A rejected
write saves nothing, except that after `ERR unsure`, or no reply, it may have been saved whole.

### Reading
| Request | What it does |
|-|-|
| `PREPARE name aggregates selector STEP duration [options]` | Names a query, for this connection. |
| `OPEN name start end` | Opens a cursor on the data as it is now. |
| `FETCH cursor rows` | Returns up to that many rows. The cursor ends when the reply says `done` in place of `more`. |
| `CLOSE cursor` | Ends a cursor early. |

The aggregates are any of `count,sum,min,max,increase,avg,last`. Without ACROSS, they cover all of a
group's points in a bucket. `avg` is the sum divided by the count. Every average is rounded to the
nearest thousandth, with halves away from zero, and printed with three decimals. `last` is the latest
point's value, or the greatest of those that tie for latest.

`increase` treats each series as a counter. Each point adds its rise from the point before it, even if
that's outside the bucket or the range, and a drop is a restart from zero.

A selector is a metric and any tests of labels, as in `cpu,dc=east|west,host!=a`. The options are:
- `BY key,key` makes a group for each combination of those labels. Without it there's one group.
- `OFFSET duration` moves the buckets' edges, which are otherwise multiples of the step since 1970.
  The first and last buckets are cut off at the ends of the range.
- `FILL zero` or `FILL previous` fills empty buckets.
- `ACROSS sum`, `avg`, `min` or `max` works out each aggregate for each series that has a point in the
  bucket, as if it were charted alone, and then combines those values in that way. With `ACROSS avg`,
  every value has three decimals.
- `HOLD duration` covers missed samples. A series with no point in a bucket is held there if its
  latest earlier point, even one before the range, is at most that long before the row's start. That
  point's value stands for it, and the row is marked `filled`. FILL applies only where no series is
  measured or held. HOLD needs ACROSS, and is refused with `count`, `sum`, `increase` or `FILL previous`.
- `BRIDGE duration` is used in place of HOLD. A series with no point in a bucket is held there if its latest
  point before the row's start and its earliest at or after the row's end are at most that far apart. Both
  have to exist, and either may be outside the range. A longer gap isn't bridged in any part. The earlier
  point's value is held, and the rest is as for HOLD. Its OPEN looks up one point of each series.

Rows come group by group in order of name, and then in order of time. Each is `group start end`, and
then `measured values…`, `filled values…` or `empty`. With ACROSS, the values are followed by
`series=M held=H`, where M series had a point in the bucket and H were held. A FETCH also says how many
stored summaries it used and how many raw points it read.

**A cursor outlasts other clients' writes.** It lasts until it's done or closed, its connection ends or
its 30 minutes are up, and gives just the rows that it would have given at once. For that, the server
keeps in memory the points that writes have replaced. An hour that has changed since OPEN is read from
its raw points, which shows in `points=`. A cursor may end early for two reasons alone, with
BRIDGE too:
- More than 200,000 points of the series that it selected, at times before the end of its range, have
  been written or removed since OPEN.
- A write came while about three quarters of the server's memory was in use, counting what that write
  itself needed.

Its FETCH then gets `ERR cursor`, and never a row from newer data.

### Limits
| What | At most |
|-|-|
| A line | 1 MiB |
| Series | 100,000, with names of 512 bytes, in two fifths of memory |
| A query | A selector of 16 KiB, and 64 keys to group by |
| A FETCH | 10,000 rows |
| A backfill | 10,000 stretches and 1,000,000 points |
| A WRITE or a COMMIT | 50,000 hours of its series, left with 4,000,000 points. 1,000 hours always fit, given the memory below |
| A connection | 100 queries, 16 cursors, 5 minutes of silence, and 512 MiB, past which it's dropped |
| A cursor | 30 minutes, and 200,000 changes to its own points |

### Memory
The server's limit is `STET_MEMORY`, as in `STET_MEMORY=1G`, or else the machine's memory. This much is
enough for one request at a time, whatever the values are:

| For | `STET_MEMORY` |
|-|-|
| 100,000 series with the longest names | 256M |
| A WRITE to any 1,000 hours | 384M, or 256M if their points are evenly spaced |
| Removing a year of a point a second | 512M |
| Any WRITE or COMMIT whose hours held no more than 4,000,000 points before it | 1G |
| The largest removal, of 50,000 full hours | 4G |
| Replacing those hours with other points | 6G |

Until a removal is saved, it holds up to 12 bytes for each point, and next to nothing if they're evenly
spaced and their values are steady. A series counts as its name and 100 bytes.

A WRITE or a COMMIT that's short of memory first has what's kept for cursors freed, even if that ends them.
If there's still no room, it gets `ERR full` and saves nothing, or `ERR unsure` if memory ran out as it
was being saved, and its connection carries on. REPLACE, POINTS, PREPARE and OPEN get `ERR full` too. A
shortage passes within seconds of the cursors and requests that caused it, with no restart.

A connection can still be dropped if it holds megabytes of its own, in a staged backfill, in cursors or in a
page of rows, at a moment when others have filled three quarters of memory.

## What's proved
Each rule is proved as far as "Where the proofs stop" says, below.

- **A commit does just what it was given.** The last write or stretch that covers a time in a series
  says what's there, and every other point of every series is kept. That holds however the stretches
  overlap, and an hour's points unpack to just those that were packed.
- **Only a write or a backfill changes stored points.** The one other change that the server makes,
  which frees what was kept for cursors, keeps every point of every series.
- **The summaries match the raw points after every commit,** whatever code makes it. Each stored hour
  is in order of time, each hour and day with points has their exact summary, and no other has one.
- **A chart from summaries equals one from raw points.** Without ACROSS, each measured row has the
  count, sum, extremes, rounded average and last value of just its group's points in its bucket, in the
  order that the query lists them. Its increase is how much more those counters had counted by the
  bucket's end than by its start, and is never negative.
- **An ACROSS row combines what each series gives alone.** Each series with a point in the bucket counts
  once, with the value that its own chart has there, rounding included. Each held series counts once,
  with its held value. No other takes part, and `series=` and `held=` count just those.
- **A held value is never too old.** With HOLD, a series is held exactly when it has no point in the bucket,
  and its latest earlier point is within HOLD of the row's start. The value is that point's.
- **BRIDGE holds a series only in a gap that has both ends and is short enough.** It's held exactly when it
  has no point in the bucket, and has one on each side that are at most the duration apart, in the range or
  out of it. The value is the latest earlier point's.
- **With BRIDGE, a bucket's row doesn't depend on the range or the size of the pages.** Two cursors on the
  same data, with the same query and series, give the same row for a bucket with the same start and end.
- **A cursor gives each bucket of each group once, in order of time,** whatever the size of its pages. The
  buckets are aligned, and every time in the range is in exactly one. A cursor doesn't move if a FETCH fails.
- **A row is marked as measured exactly when its bucket has points and no series is held.** One with a
  held series is marked as filled. Any other is empty, unless filling was asked for, and any value
  that's filled in is marked. `FILL zero` fills every empty bucket with zeros.
- **No commit changes a cursor's rows.** They're those of the data at OPEN, held values included. A cursor
  gives no rows if it has been ended by the time that a FETCH has read them.
- **Any rejected request spoils an open backfill, for good, and a spoiled one is never saved.** One
  that isn't spoiled holds every stretch and point that was accepted for it, and its COMMIT saves
  just those, in one change. No other points are saved from that connection while it's open. A
  staged point always lies in its stretch.
- **A write is confirmed only after its commit has run, and the store has reported it saved.**

### Where the proofs stop
- They start from a parsed request and a list of each group's series, and end at the rows, before those
  are printed. So it's only tested that the right series are written, selected and grouped, that groups come
  in order of name, and that `done` comes with the last row.
- Of the parser, two things are proved: the points that it accepts ascend, and of those that it has gathered
  for a series, the last at each time is kept.
- Every rule about a row's values and marks supposes that the server still has the replaced points that its
  cursor needs. The plan for freeing them is proved to spare the series and times that it's told to. It's
  only tested that it's told the right ones for every cursor that hasn't been ended, including one that's
  still opening with BRIDGE, and that nothing but what was planned is freed.
- They take the store's word for its tables, its snapshots and its saving. A write that was stopped for
  memory is only tried again if the runtime says that it saved nothing, and they take its word too.
- They suppose that the data folder began empty and only this server has written it. Nothing compares
  the summaries with the raw points as the server runs.
- They say what a request does if it succeeds. They don't say that a valid one succeeds, or rule out a
  panic, which drops its connection.

## What's only tested
- That parsing, naming, selecting and grouping series, and printing are right. That includes which
  options HOLD and BRIDGE are refused with, and which values get decimals. Also that `FILL previous` fills
  the right buckets with the right values, and that OPEN and FETCH use the right query, snapshot and cursor.
  Rows are compared with a slow model's for random selectors, groupings and aggregates, after random writes
  and backfills. That's also done through the whole server, with cursors held open across commits, and after
  a power loss.
- That valid requests are accepted, that the limits are kept, and that a connection which ends
  discards its backfill.
- That a cursor lasts through writes and the store's merges, that it ends early only for the two reasons
  above, and that what was kept for it is freed. test/size_cursor_bound.py tries the bound at its real size.
  slow/heavy_writes.py, which is run by hand, waits for real merges.
- That a shortage of memory passes, that a write which doesn't fit gets a true reply, and the figures
  under Memory. test/memory_*.py and size_write_limits.py do that on the built server, and
  slow/full_size.py, which is run by hand, has the largest cases.
- That overlaps don't make a backfill much slower, which test/speed_of_overlaps.py times, and that `hours=` and
  `days=` count what its stretches would rebuild one by one.
- That a commit is whole, a confirmed one is kept and a doubtful one gets `ERR unsure`, through
  simulated crashes, power losses, disk faults and concurrent clients.
- That only the summaries whose points changed are rebuilt, and raw points are only read at the edges
  and in hours that have changed since OPEN, however long a HOLD or a BRIDGE is.
- That a chart isn't slowed by what's kept for older cursors, which test/speed_of_charts.py times.
- Size. test/size_months_and_series.py runs the built server on four months of 20 series at a point a minute, and on the
  largest writes and the most series. Charting those months by day takes a few milliseconds, and the
  largest writes take a few seconds, during which other writers wait. Removing points has no limit but
  those on hours and memory, and clearing 50,000 full hours takes about 10 seconds.
  test/speed_of_holds.py holds 100,000 series through 10,000 rows, which takes about a second. With
  BRIDGE, long or short, it takes up to two, of which OPEN takes half a second.
