# Reviews

## 2027-01-07, at 32e0cbf
I found no wrong row and no lost write. I found two bugs, both in writes that are large but within the limits.

### What I tried, on the built server
- About 32,000 cursors and a million rows against a model of my own, with every option, 64-bit extremes, odd
  labels and times at both ends of the range. Writes and backfills ran between pages, with restarts between rounds.
- Malformed and unusual text, lines at the limit, and a request that's cut off.
- Twelve stops and kills under four writers. Each data file cut short, damaged and removed. A second server on
  the folder, a folder behind a link, and one swapped while in use. Each gave right answers or refused.
- 100,000 series, 4,800 open cursors, the longest selectors, and a year of a point a second, read through
  8,760 corrected hours during heavy writes.

### Bugs, worst first
**1. A large removal runs out of memory, and its COMMIT gets no reply.**
- Input: start with `STET_MEMORY=512M`. Load `y` with the value 1 at every second from 0 up to 31536000, in
  backfills of five days. Then send `BEGIN`, `REPLACE y 0 31536000` and `COMMIT`.
- Right answer: `OK … hours=8760 days=365`. README.md allows 50,000 hours, and says that "removing points has no
  limit but that on hours". If it can't fit, the client should at least get an `ERR` that tells it so.
- What it did: it reset the connection, logged `task stopped: Memory`, and removed nothing. A retry does the same,
  and with no reply the client can't tell whether it was saved. The same removal works 1,000 hours at a time.
- It hurts others too. On a like year of data, two other clients that were charting got `ERR full` from PREPARE
  meanwhile. With `STET_MEMORY=768M` it was saved, but ended a cursor on another metric, on a server that had
  started with 5 MB in use. With 1G it was saved and the cursor lasted.

**2. A WRITE that's within both limits can get `ERR large`.** It's minor, since it needs extreme values.
- Input: give `n,h=0` to `n,h=9999` points in the first 79 seconds of each of the five days from 1799971200. Their
  values alternate between 9000000000000000000 and its negative. Then send one WRITE, of 738,895 bytes, that adds
  the value 1 at second 79 of each of those days in each series.
- Right answer: `OK … hours=50000 days=50000`. README.md allows 50,000 hours that are left with 4,000,000 points,
  and names no limit that depends on the values.
- What it did: `ERR large`, and nothing was saved. Random 64-bit values do the same. With one value throughout, or
  random ones that aren't negative, the same WRITE is saved.

### For the owner to decide
These follow README.md or NOTES.md, but could hurt a user.
- **Retired hosts use up the 100,000 series, and then good points are refused too.** Nothing expires. At the limit,
  `WRITE m,h=1 60:2 m,h=new 60:2` gets `ERR full`, and the known host's point isn't saved. A collector that sends
  its fleet in one WRITE records nothing once one new host appears.
- **A backfill erases a write that was confirmed while it was open, and tells neither client.** One client sends
  `BEGIN`, `REPLACE r 0 100` and `POINTS 10:1`. Another's `WRITE r 50:5` gets OK. After COMMIT, that point is gone.
- **A counter that dips by one shows a huge increase.** After `WRITE c 0:1000000 60:1000010 120:1000009`, the third
  minute's increase is 1000009, marked `measured`. Correcting one point too far up would do that.
- **A backfill can't repair a damaged stretch.** With eight bytes of a table file overwritten, the COMMIT that
  replaces the day which gets `ERR down` has its connection reset. A daily chart still answers from summaries, so
  the damage can go unnoticed.
- **A request has no time limit.** On 100,000 series of 30 labels, a chart whose selector had 1,500 tests like
  `pod!=p1` took 18 s. Written as `pod!=p0|p1|…`, it took 1.5 s. Other clients were still answered.
- **There's no sign-in.** Anyone who can reach the port can erase a series with three lines.
