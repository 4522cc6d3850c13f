# Reviews

## 2027-01-07, at 32e0cbf
I found no wrong row and no lost write. I found two bugs, both in writes that are large but within the limits.

### What I tried, on the built server
- About 32,000 cursors and a million rows against a model of my own, with every option, 64-bit extremes, odd
  labels and times at both ends of the range. Writes and backfills ran between pages, with restarts between rounds.
- Malformed and unusual text, lines at the limit, and a request that's cut off.
- Twelve stops and kills under four writers. Each data file cut short, damaged and removed. A second server on
  the folder, a folder behind a link, and one swapped while in use. Each gave right answers or refused.
- 100,000 series, 4,800 open cursors, the longest selectors, and a year of a point a second, read through
  8,760 corrected hours during heavy writes.

### Bugs, worst first
**1. A large removal runs out of memory, and its COMMIT gets no reply.**
- Input: start with `STET_MEMORY=512M`. Load `y` with the value 1 at every second from 0 up to 31536000, in
  backfills of five days. Then send `BEGIN`, `REPLACE y 0 31536000` and `COMMIT`.
- Right answer: `OK … hours=8760 days=365`. README.md allows 50,000 hours, and says that "removing points has no
  limit but that on hours". If it can't fit, the client should at least get an `ERR` that tells it so.
- What it did: it reset the connection, logged `task stopped: Memory`, and removed nothing. A retry does the same,
  and with no reply the client can't tell whether it was saved. The same removal works 1,000 hours at a time.
- It hurts others too. On a like year of data, two other clients that were charting got `ERR full` from PREPARE
  meanwhile. With `STET_MEMORY=768M` it was saved, but ended a cursor on another metric, on a server that had
  started with 5 MB in use. With 1G it was saved and the cursor lasted.

**2. A WRITE that's within both limits can get `ERR large`.** It's minor, since it needs extreme values.
- Input: give `n,h=0` to `n,h=9999` points in the first 79 seconds of each of the five days from 1799971200. Their
  values alternate between 9000000000000000000 and its negative. Then send one WRITE, of 738,895 bytes, that adds
  the value 1 at second 79 of each of those days in each series.
- Right answer: `OK … hours=50000 days=50000`. README.md allows 50,000 hours that are left with 4,000,000 points,
  and names no limit that depends on the values.
- What it did: `ERR large`, and nothing was saved. Random 64-bit values do the same. With one value throughout, or
  random ones that aren't negative, the same WRITE is saved.

### For the owner to decide
These follow README.md or NOTES.md, but could hurt a user.
- **Retired hosts use up the 100,000 series, and then good points are refused too.** Nothing expires. At the limit,
  `WRITE m,h=1 60:2 m,h=new 60:2` gets `ERR full`, and the known host's point isn't saved. A collector that sends
  its fleet in one WRITE records nothing once one new host appears.
- **A backfill erases a write that was confirmed while it was open, and tells neither client.** One client sends
  `BEGIN`, `REPLACE r 0 100` and `POINTS 10:1`. Another's `WRITE r 50:5` gets OK. After COMMIT, that point is gone.
- **A counter that dips by one shows a huge increase.** After `WRITE c 0:1000000 60:1000010 120:1000009`, the third
  minute's increase is 1000009, marked `measured`. Correcting one point too far up would do that.
- **A backfill can't repair a damaged stretch.** With eight bytes of a table file overwritten, the COMMIT that
  replaces the day which gets `ERR down` has its connection reset. A daily chart still answers from summaries, so
  the damage can go unnoticed.
- **A request has no time limit.** On 100,000 series of 30 labels, a chart whose selector had 1,500 tests like
  `pod!=p1` took 18 s. Written as `pod!=p0|p1|…`, it took 1.5 s. Other clients were still answered.
- **There's no sign-in.** Anyone who can reach the port can erase a series with three lines.

## 2027-01-07, a second review, at 3482b04
I found no wrong row and no lost write. I found three more bugs, and the first takes the server out until it's
restarted. The code is the same as in the review above, so its two bugs are still open.

### What I tried, on the built server
- Memory filled by cursors, by series and by ordinary writes, with limits from 64M to 1G, and what happens afterward.
- Failed syncs, a full disk and a limit on file size, with a cursor open, and then recovery and a restart. The
  replies were truthful, and the cursor kept its rows.
- Data folders from the builds at 6cd23f3 and 687d5db. They give the same rows, at about the same speed.
- A cursor's 30 minutes and a connection's 5, in real time. Half-closed and pipelining clients, and 1,500 at once.
- Backfills of 10,000 stretches, apart and overlapping. Collectors late in the hour, when its points are many.
- Up to 100 slow charts at once, and cursors read through 49,000 corrected hours of a point a second.

### Bugs, worst first
**1. Once open cursors have filled memory, the server stays full until it's restarted.**
- Input: start with `STET_MEMORY=512M`. Give each of 20 metrics 1,000 hosts, `m0,h=0` to `m19,h=999`, with a point
  at 1799971200. On 20 connections, prepare `sum mN STEP 1m` and open it from 1799971200 to 1800057600. Then, for
  each later minute in turn, send one WRITE for each metric, with a point for each of its hosts. Don't pause.
  After about 105 rounds, in 95 s, a WRITE's connection is reset. Disconnect all the readers.
- Right answer: NOTES.md says that when memory is nearly full the write is saved and the cursors end, and that
  what's kept for cursors "is freed within seconds once none could need it". So the server should carry on. Each
  cursor had seen about 105,000 changes, of the 200,000 allowed.
- What it did: the cursors ended, but the memory wasn't freed. Five minutes later, with no cursor open, PREPARE
  still got `ERR full`, and a WRITE of one point had its connection reset. So nothing could be charted or recorded.
  The log repeated `can't free what cursors no longer need`. After a restart it used 13 MB, and had every
  confirmed point.
- It also happens with 256M and 10 metrics, and with 1G and 40. There some writes got through, but no PREPARE did.
  With 96M it needs no cursor: write series with names of 494 bytes, 1,000 at a time, until `ERR full`. REPLACE
  then gets `ERR full` too, so nothing can be removed to make room.

**2. A backfill with overlapping stretches runs for minutes, holds up every writer, and then gets `ERR down`.**
- Input: load `y` with 1000 × (t − 1799971200) at every second t from 1799971200 up to 1831507200, which is 365
  days. Send `BEGIN`. For each day in turn, send `REPLACE y DAY 1831507200`, where DAY is its start, and `POINTS`
  with the value 1 at each of its minutes. Send `COMMIT`. A client that replaces "from here on" would do this.
- Right answer: `OK … hours=8760 days=365`, in seconds. It's 365 stretches and 525,600 points, well within the
  limits. NOTES.md allows overlaps, and says that an hour counts once and that a request's time isn't limited.
  With each stretch ending at its own day's end, which leaves the same points, the COMMIT takes 4 s.
- What it did: after 217 s, and 267 s in another run, it said `ERR down the storage failed or is stopping`, on a
  sound disk. Nothing was saved, and the log said `it took too long`. Another client's WRITE of one point waited 119 s.
- On a year of a point every 15 s, with a stretch for each hour, it's saved, but takes 35 s in place of 0.2 s.

**3. With 256M, a small WRITE to 1,000 hours gets no reply, though "1,000 hours always fit".** It's like the
first bug in the review above, but an ordinary collector meets it late in every hour.
- Input: start with `STET_MEMORY=256M`. Give `m,h=0` to `m,h=999` the value 1 at each of the 3,590 seconds from
  1799971200, in backfills of 50 series. Restart. Send one WRITE, of 21 KB, with `1799974790:1` for each series.
- Right answer: `OK … hours=1000 days=1000`, as README.md promises with no word on memory, or at least an `ERR`.
- What it did: it reset the connection, logged `task stopped: Memory` and saved nothing, at every try. A collector
  lost all of 104 such writes from minute 55 on. The same WRITE works in the next hour, while that's still empty.
  With random 63-bit values it fails with 384M too. With 512M it's saved.

### For the owner to decide
- **A large collector's WRITE works early in each hour, and is refused late in it.** The limit of 4,000,000 points
  counts those already in the hour. With 20,000 series sampled every 15 s, one WRITE of a point each is over it
  from minute 50. At minute 55, all 20 that I sent got `ERR large`. That follows README.md, but a trial of less
  than an hour may not show it.
- **A slow FETCH may start over, or get `ERR down` on a sound disk.** During heavy backfills, 50 charts of that
  year, each through 8,760 corrected hours, took up to 7 minutes, and logged 117 failed reads that were tried
  again. Their rows were right. In a like run, one FETCH got `ERR down` after 157 s, which I couldn't repeat.
