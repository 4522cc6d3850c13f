# Time Series Range Reader

This is a server for drawing charts from months of measurements, such as requests served or memory in
use. Collectors send it labeled integers over TCP. A client then asks for totals, extremes, averages or
counter increases in time buckets, and reads the rows a page at a time.

Long charts are quick, because the server keeps a summary of each hour and each day, and reads raw points
only where a bucket's edge runs through an hour. A chart doesn't change while it's being read, and bad
history can be replaced in one transaction, which is called a backfill.

## Running it
Build the server and start it. It creates the data folder if there's none, and an older build's folder
opens as it is, though that build can't open it again afterward.

    stet build
    tmp/main --listen 127.0.0.1:7070 --data data

There's no sign-in or TLS, so listen only where every caller may read and replace all history.

## An example
With an empty data folder, connect from another terminal with any line-based client, such as
`nc 127.0.0.1 7070`. Send the lines marked `>`, without the mark. The other lines are the replies.

This records a counter on two hosts as `TIME:VALUE` points, and charts it by the minute. Host a's counter
restarts at second 70, and nothing was recorded in the third minute. OPEN starts a cursor, and FETCH reads
its rows. In between, a backfill corrects host a.

    > WRITE hits,dc=east,host=a 0:100 30:130 70:4 200:10 hits,dc=east,host=b 0:7 80:9
    OK version=1 hours=2 days=2
    > PREPARE traffic increase,max hits STEP 1m BY dc
    OK
    > OPEN traffic 0 240
    OK cursor=1 version=1 groups=1 buckets=4
    > BEGIN
    OK
    > REPLACE hits,dc=east,host=a 60 180
    OK
    > POINTS 70:150 130:170
    OK
    > COMMIT
    OK version=2 hours=1 days=1
    > FETCH 1 100
    OK rows=4 done summaries=0 points=6
    hits,dc=east 0 60 measured 30 130
    hits,dc=east 60 120 measured 6 9
    hits,dc=east 120 180 empty
    hits,dc=east 180 240 measured 6 10

The cursor was opened before the backfill, so it still shows the gap.

For a gauge, such as memory in use, chart each host alone and add them up. Host a is sampled more often
than host b, which misses the second minute. Its last value is held there, and the row says so.

    > WRITE mem,host=a 0:100 20:100 40:104 60:110 mem,host=b 10:200
    OK version=3 hours=2 days=2
    > PREPARE used avg,last mem STEP 1m ACROSS sum HOLD 50s
    OK
    > OPEN used 0 180
    OK cursor=2 version=3 groups=1 buckets=3
    > FETCH 2 100
    OK rows=3 done summaries=1 points=4
    mem 0 60 measured 301.333 304 series=2 held=0
    mem 60 120 filled 310.000 310 series=1 held=1
    mem 120 180 empty

HOLD can't tell a missed sample from a host that has gone, so it counts both a host and its replacement
for a while. BRIDGE holds a series only between two of its points. Here host a comes back, and host b
doesn't.

    > WRITE mem,host=a 200:120
    OK version=4 hours=1 days=1
    > PREPARE used last mem STEP 1m ACROSS sum BRIDGE 5m
    OK
    > OPEN used 0 180
    OK cursor=3 version=4 groups=1 buckets=3
    > FETCH 3 100
    OK rows=3 done summaries=1 points=5
    mem 0 60 measured 304 series=2 held=0
    mem 60 120 measured 110 series=1 held=0
    mem 120 180 filled 110 series=0 held=1

**Use BRIDGE for history, and wherever hosts come and go. Use HOLD for the live end of a chart,** where a
late host's next point hasn't arrived, and BRIDGE would leave it out until that does.

## What to watch for
- **A counter that dips, even by one, is taken to have restarted.** If it goes from 1000010 to 1000009, that
  bucket's increase is 1000009, and it's marked `measured`. Correcting one point too far up has that effect
  on the next.
- **A backfill replaces whatever was written to its stretches while it was open.** Another client's WRITE
  there is confirmed, and is then erased by the COMMIT. Neither client is told, so don't backfill times that
  a collector is still writing.
- **A large collector has to split its WRITE late in the hour.** The limit of 4,000,000 points counts those
  that are already in the hours it touches. With 20,000 series sampled every 15 seconds, one WRITE for all
  of them gets `ERR large` from minute 50 on. Two WRITEs of 10,000 series each are saved.
- **Retired hosts count toward the limit on series until their points are removed.** Nothing expires. At the
  limit, a WRITE that names a new series gets `ERR full`, and its other points aren't saved either. To remove
  a series, send `BEGIN`, `REPLACE series 0 253402300800` and `COMMIT`.

## The protocol
A request is one line of words. Its reply is `OK …` or `ERR reason explanation`, and requests may be
sent without waiting for replies. A line that isn't a command, isn't UTF-8 or is too long closes the
connection.

- A **time** is whole seconds since 1970, in UTC. A range includes its start but not its end.
- A **point** is `TIME:VALUE`, with a 64-bit integer value. Sums and increases are exact beyond that.
- A **series** is a metric and any labels, in any order, as in `cpu,dc=east,host=a`. A metric, a key
  or a query's name is a letter, and then letters, digits, `_` and `.`. A label's value is any
  printable text without spaces, `,`, `=` or `|`.
- A **duration** is a whole number of `s`, `m`, `h` or `d`, as in `15m`.

### Writing
| Request | What it does |
|-|-|
| `WRITE series point… [series point…]…` | Saves the points, which ascend in each series. One at an existing time corrects it. |
| `BEGIN` | Begins a backfill. |
| `REPLACE series start end` | Stages the removal of the series' points in that stretch. |
| `POINTS point…` | Stages ascending points in the latest stretch. It can be repeated. |
| `COMMIT`, `ABORT` | Saves or discards the backfill. Disconnecting discards it too. |

WRITE and COMMIT reply once the data is on disk, with the new version and how many hourly and daily
summaries were rebuilt. **If any request is rejected during a backfill, its COMMIT is too.** A rejected
write saves nothing, except that after `ERR unsure`, or no reply, it may have been saved whole.

### Reading
| Request | What it does |
|-|-|
| `PREPARE name aggregates selector STEP duration [options]` | Names a query, for this connection. |
| `OPEN name start end` | Opens a cursor on the data as it is now. |
| `FETCH cursor rows` | Returns up to that many rows. The cursor ends when the reply says `done` in place of `more`. |
| `CLOSE cursor` | Ends a cursor early. |

The aggregates are any of `count,sum,min,max,increase,avg,last`. Without ACROSS, they cover all of a
group's points in a bucket. `avg` is the sum divided by the count. Every average is rounded to the
nearest thousandth, with halves away from zero, and printed with three decimals. `last` is the latest
point's value, or the greatest of those that tie for latest.

`increase` treats each series as a counter. Each point adds its rise from the point before it, even if
that's outside the bucket or the range, and a drop is a restart from zero.

A selector is a metric and any tests of labels, as in `cpu,dc=east|west,host!=a`. The options are:
- `BY key,key` makes a group for each combination of those labels. Without it there's one group.
- `OFFSET duration` moves the buckets' edges, which are otherwise multiples of the step since 1970.
  The first and last buckets are cut off at the ends of the range.
- `FILL zero` or `FILL previous` fills empty buckets.
- `ACROSS sum`, `avg`, `min` or `max` works out each aggregate for each series that has a point in the
  bucket, as if it were charted alone, and then combines those values in that way. With `ACROSS avg`,
  every value has three decimals.
- `HOLD duration` covers missed samples. A series with no point in a bucket is held there if its
  latest earlier point, even one before the range, is at most that long before the row's start. That
  point's value stands for it, and the row is marked `filled`. FILL applies only where no series is
  measured or held. HOLD needs ACROSS, and is refused with `count`, `sum`, `increase` or `FILL previous`.
- `BRIDGE duration` is used in place of HOLD. A series with no point in a bucket is held there if its latest
  point before the row's start and its earliest at or after the row's end are at most that far apart. Both
  have to exist, and either may be outside the range. A longer gap isn't bridged in any part. The earlier
  point's value is held, and the rest is as for HOLD. Its OPEN looks up one point of each series.

Rows come group by group in order of name, and then in order of time. Each is `group start end`, and
then `measured values…`, `filled values…` or `empty`. With ACROSS, the values are followed by
`series=M held=H`, where M series had a point in the bucket and H were held. A FETCH also says how many
stored summaries it used and how many raw points it read. One that's rejected doesn't move its cursor.

**A cursor outlasts other clients' writes.** It lasts until it's done or closed, its connection ends or
its 30 minutes are up, and gives just the rows that it would have given at once. For that, the server
keeps in memory the points that writes have replaced. An hour that has changed since OPEN is read from
its raw points, which shows in `points=`. A cursor may end early for only two reasons:
- More than 200,000 points of the series that it selected, at times before the end of its range, have
  been written or removed since OPEN.
- A write came while about three quarters of the server's memory was in use, counting what that write
  itself needed. A step of a backfill counts as a write here, and so does any line of over 128 bytes that
  there's no room to read or parse.

Its FETCH then gets `ERR cursor`, and never a row from newer data.

### Limits
| What | At most |
|-|-|
| A line | 1 MiB |
| Series | 100,000, with names of 512 bytes, in two fifths of memory |
| A query | A selector of 16 KiB, and 64 keys to group by |
| A FETCH | 10,000 rows |
| A backfill | 10,000 stretches and 1,000,000 points |
| A WRITE or a COMMIT | 50,000 hours of its series, left with 4,000,000 points. 1,000 hours always fit, given the memory below |
| A connection | 100 queries, 16 cursors, 5 minutes of silence, and 512 MiB, past which it's dropped |
| A cursor | 30 minutes, and 200,000 changes to its own points |

Charting four months of 20 series by day takes a few milliseconds. The largest writes take a few seconds, and
removing 50,000 full hours takes about ten, during which other writers wait.

### Memory
The server's limit is `STET_MEMORY`, as in `STET_MEMORY=1G`, or else the machine's memory. This much is
enough for one request at a time, whatever the values are:

| For | `STET_MEMORY` |
|-|-|
| 100,000 series with the longest names | 256M |
| A WRITE to any 1,000 hours | 384M, or 256M if their points are evenly spaced |
| Removing a year of a point a second | 512M |
| Any WRITE or COMMIT whose hours held no more than 4,000,000 points before it | 1G |
| The largest removal, of 50,000 full hours | 4G |
| Replacing those hours with other points | 6G |

Until a removal is saved, it holds up to 12 bytes for each point, and next to nothing if they're evenly
spaced and their values are steady. A series counts as its name and 100 bytes.

A WRITE or a COMMIT that's short of memory first has what's kept for cursors freed, even if that ends them.
If there's still no room, it gets `ERR full` and saves nothing, or `ERR unsure` if memory ran out as it
was being saved, and its connection carries on. REPLACE, POINTS, PREPARE and OPEN get `ERR full` too. A
shortage passes within seconds of the cursors and requests that caused it, with no restart.

A connection can still be dropped if it holds megabytes of its own, in a staged backfill, in cursors or in a
page of rows, at a moment when others have filled three quarters of memory.

## What's proved
The compiler proves these for every input, within the bounds that follow the list.

- **A commit does just what it was given.** The last write or stretch that covers a time says what's there,
  and every other point is kept. Nothing else changes stored points, and a write is confirmed only after the
  store has reported it saved.
- **A backfill saves just what was accepted for it,** in one change. If any request was rejected while it was
  open, it's never saved.
- **A chart from summaries equals one from raw points.** The summaries are exact after every commit, each
  measured value is what the raw points give, and an increase is never negative.
- **A cursor gives each bucket of each group once, in order of time,** whatever the size of its pages. Every
  time in its range is in exactly one bucket, and the rows are those of the data at OPEN.
- **A row is marked `measured` exactly when its bucket has points and no series is held.** Any other row with
  values is marked `filled`, and a bucket is only filled if the query asked for that.
- **ACROSS combines what each series gives alone,** and HOLD and BRIDGE hold a series exactly where the
  protocol above says. With BRIDGE, a bucket's row doesn't depend on the range or the pages.

The proofs start from a parsed request and a list of each group's series, and end at the rows before they're
printed. They trust the store and the runtime, and suppose that only this server has written the data folder.
Those about rows also suppose that the server still has the replaced points that a cursor needs. They say what
a request does if it succeeds, and not that it succeeds or never panics.

## What's only tested
- **A request is parsed, matched to its series and printed correctly.** That includes grouping, `FILL previous`,
  and OPEN and FETCH using the right query, snapshot and cursor. The tests compare the rows with a slow model's,
  after random writes and backfills.
- **A cursor lasts as long as it should.** The replaced points that it needs are kept, and are freed afterward.
- **A commit is whole, and a confirmed one is kept,** through simulated crashes, power losses, disk faults and
  concurrent clients.
- **Valid requests are accepted, the limits are kept, and the memory given above is enough.** A shortage of memory
  passes, and a write that doesn't fit gets a true reply.
- **No needless work is done.** Only the summaries whose points changed are rebuilt, and raw points are only read
  at the edges and in hours that have changed since OPEN. Overlapping stretches, a long HOLD or BRIDGE and other
  clients' cursors don't make a request much slower.

To run the proofs and the tests, use `stet prove --thorough` and `stet test --thorough --scripts`. The largest
cases are in slow/, and are run by hand. AGENTS.md says where each kind of test is.
