# Reviews

## 2027-01-07, at dc3b8d9
Two bugs. I found no wrong depth, no hidden shoal or unknown cell, and no panic.

### Bugs
**1. Fetches whose clients have gone can lock everyone out of the server.**

Start with `STET_MEMORY=64M`, which lets in 32 clients. Commit a survey that covers
`-1000 -1000 1000 1000`, with a 30 m sounding in each cell, and disconnect. Then do this 32 times,
with no token, closing or resetting the connection straight after the `FETCH`:

    ROUTE 900 0 0 1 1 0 0 1 1 … NEEDS 5      (`0 0 1 1` 8,180 times)
    FETCH 1

- *Right:* a new client's `CELL 5 5` is answered, since no other client is connected. Rule 11 in
  NOTES.md says that a long stretch of deep water doesn't hold up other clients, and the ticket asks
  for that too. NOTES.md lets such a fetch run on, but says that others are served meanwhile.
- *Seen:* every new connection got `ERR busy`, even one that sent a good `AUTH`. That was still so
  after nine minutes, when I stopped the server. At README.md's speed those fetches have nearly four
  hours of work. With `STET_MEMORY=512M`, 255 of them did the same. All came from the loopback
  address, as clients behind a tunnel do. It takes a hostile client, or one that keeps retrying.

**2. The distance along a route with many waypoints is too short.** This one is small.

On an empty database, fetch all of these two routes, which are the same straight line:

    ROUTE 0 5 5 6005 6005
    ROUTE 0 5 5 7 7 9 9 … 6005 6005          (3,001 waypoints, 29 KB)

- *Right:* both end with `UNKNOWN 8485 6000 6000`. That cell's center is the last waypoint, 8,485.28 m
  from the start, and README.md says that *along* is whole meters along the route.
- *Seen:* the second ends with `UNKNOWN 8460 6000 6000`, which is two and a half cells short. A track
  like a ship's, with 2,500 uneven legs of about 3 m, was over 10 m short after 8 km. The cells and depths
  are right. src/corridor.tests allows an error for each leg, but README.md and NOTES.md didn't.

### For the owner to decide
I tried each of these, and don't count them as bugs.

- **A review doesn't show unknown water becoming known.** An A1 spot sounding of 30 m gave `UNKNOWN`
  under `NEEDS 10`. A D survey from 1850 that covers the cell was reviewed as `deeper=0`, and once it
  was committed the row was gone. Any survey, however old or poor, can clear water for a pilot
  unnoticed. The other way round, `REVIEW WITHOUT` says `deeper=0 lost=0`, and the cell is unknown
  again.
- **One sounding can remove a rock 11 m away, with no review.** A later A1 survey with just 20 m at
  `30009 9` superseded an A1 rock of 2 m at `30001 1`. `COMMIT` took the revision from `SUBMIT`.
- **Closely spaced waypoints inflate `LEAST`,** since a cell counts once for each leg. With a half
  width of 100, bug 2's line has `unknown=18957` in one leg and `unknown=1087200` in 3,000, and a
  shoal at its end comes 130 m early. With 500, its 93,861 cells are refused as `too_large`.
- **A long history slows the cells near it, and not just its own** as README.md's Sizes say. With
  3,650 daily surveys of only the cell `0 0`, a `LEAST 100` of 100 legs from `160 160` to `160 460`
  took 16 s in place of 0.02 s. It doesn't touch that cell. The same route at `-160` took 0.03 s.
- **A data file that's cut short after a crash opens with confirmed commits missing.** After
  `kill -9`, I cut the log in half. The server started at revision 2 in place of 6, and only logged
  that it had removed an incomplete line. After a clean stop it refuses such a file. That's the
  store's way, but README.md says nothing of backups, or of how to copy the data.

### What I tried
- 56,000 random steps against a separate model with exact geometry: loads, commits, replacements,
  withdrawals, stale revisions, reviews, `CELL`, `LEAST`, `ROUTE` and `NEEDS`, with ties, cell edges,
  far and negative coordinates, and kills. Every row agreed, with distances to about a meter.
- Odd numbers, dates and spaces, the longest line, a `DISCARD` cut off mid-line, and no token.
- A million widely scattered cells, committed, replaced, withdrawn and reopened. 60 surveys of the
  same water, running out of memory, and a `FETCH` of 16 minutes with a request waiting behind it.
- Six writers at once through 15 kills and stops, which lost nothing confirmed. A pilot's queries
  beside large summaries, reviews and up to 200 fetches.
- Data that was cut short, altered, removed, replaced while in use, reached by a link, or opened twice.

## 2027-01-07, at 56d6541
A second review of the same code, which looked where the first didn't. That one's bugs are still open.
I found two more. Both are small, and show only when memory is tight. I found no wrong depth, no lost
commit and no panic.

Below, a *square of N* covers N by N cells, and has a sounding of 10 m in each, a meter from its
west and south edges. Each is `2020-01-01 A1 0`.

### Bugs
**1. A survey that's reviewed and then discarded keeps its memory, so the next load can be lost.**

Start with `STET_MEMORY=512M`. On one connection, load a square of 1,000 as `a`, and then:

    SUBMIT
    REVIEW a          (OK revision=1 deeper=0, so there's nothing to fetch)
    DISCARD a

Load the same square again, and `SUBMIT` it.

- *Right:* `OK revision=3 …`. The database is empty again, and README.md says that open cursors don't
  keep discarded surveys in memory. Without the `REVIEW`, three such rounds all succeed.
- *Seen:* the connection was reset, and the load was lost. That server has less memory than README.md
  advises for the largest survey, but small ones add up too. I repeated test/discarded.py's rounds with
  `REVIEW draft` in place of `ROUTE`, each from a signed-in client. The 13th `SUBMIT` was reset, as were
  three retries, while `SURVEYS` listed nothing. It worked once the reviewers had each sent a `FETCH`.

**2. `SURVEYS` can be reset for lack of memory, though it only lists six surveys.**

Start with `STET_MEMORY=64M`. Commit two squares of 300 and then four of 150, as `s0` to `s5`, with
southwest corners at `0 0`, `10000 0`, `20000 0` and so on. All are confirmed. Then send `SURVEYS`.

- *Right:* six `COMMITTED` rows and `OK revision=12`. README.md lets a *write* be reset when memory runs
  out, and gives `SURVEYS` as the way to learn what became of that write.
- *Seen:* the connection was reset with no rows, and so was a second. The third was answered. That
  happened again after each clean restart, with under 40 MB in use and `CELL` working. A `WITHDRAW`,
  which "writes only a few bytes", was reset twice in the same way. I also saw it with 256M and 512M,
  when the server held a survey that was large for its memory, but not with 1G or more.

### For the owner to decide
I tried each of these, and don't count them as bugs.

- **A new shoal can be superseded as it arrives, and nothing says so.** An A1 survey with a 3 m wreck
  was dated `0226-12-01`, a slip for 2026, over an A1 survey of 15 m from 2010. `SUBMIT` said
  `surveyed=1`, `REVIEW` said `deeper=0`, and after `COMMIT`, `NEEDS 10` gave no row. Only `CELL` shows
  it. A year that's too late is refused, but any earlier one is taken, back to 0000.
- **A repeated `DISCARD` can erase someone else's survey.** One client discards `bar`, another submits
  a corrected `bar`, and the first sends its `DISCARD` again, as after a lost reply. The corrected
  survey is gone. Unlike `COMMIT` and `WITHDRAW`, it takes no revision.
- **A `DEPTH` row can make a cell look better surveyed than it is.** A cell that only a D survey of 1850
  covers, with one shallower A1 spot sounding, gets a `DEPTH` row that ends `2026-12-01 A1`.
  `ROUTE` and `LEAST` never give the date or quality of the coverage.
- **A pause of one minute in the middle of a line ends a load,** with no `ERR` and nothing in the log.
  NOTES.md gives only the ten silent minutes. A slow program that's piped into `nc` could do this, since
  its output comes in blocks, and not in lines.

### What I tried
- Filling servers of 64M to 2G until they refused, with dense and scattered surveys, and then killing
  and reopening them with the same memory. All opened. Eight of the largest loads at once beside a
  pilot, whose fetches were all answered, and 120 strangers' widest cursors beside a load.
- Fifty of the largest surveys, all submitted before any was committed. The last commits took about
  2 s, and the first 0.7 s. 58,000 small ones, where loading and committing each grew to 10 ms.
- The largest survey with the longest name and the longest negative numbers, dense and scattered.
- `SIGTERM` at ten moments around the largest `SUBMIT` and `COMMIT`. The reply, the log and the data
  agreed. Writes that fail at a file size limit, and then work again once it's lifted.
- Sending ahead and then closing the sending side: a million `SOUND` lines, 1,500 of the largest
  `COVER`s, and 4,000 commits, all of which were logged. Nobody else waited over a quarter of a second.
- A small `LEAST` or `REVIEW` behind twelve of the largest summaries, from the same address and another.
- 60 corridors of up to 140 km, many at the grid's edges. Each had the same cells when reversed or
  turned by a right angle, and as many as `LEAST` counted. A route of four million rows.
- README.md's example, numbers of 60,000 digits, odd tokens and malformed `TOKENS`.
