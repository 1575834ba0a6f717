# Reviews

## 2027-01-07, at dc3b8d9
Two bugs. I found no wrong depth, no hidden shoal or unknown cell, and no panic.

### Bugs
**1. Fetches whose clients have gone can lock everyone out of the server.**

Start with `STET_MEMORY=64M`, which lets in 32 clients. Commit a survey that covers
`-1000 -1000 1000 1000`, with a 30 m sounding in each cell, and disconnect. Then do this 32 times,
with no token, closing or resetting the connection straight after the `FETCH`:

    ROUTE 900 0 0 1 1 0 0 1 1 … NEEDS 5      (`0 0 1 1` 8,180 times)
    FETCH 1

- *Right:* a new client's `CELL 5 5` is answered, since no other client is connected. Rule 11 in
  NOTES.md says that a long stretch of deep water doesn't hold up other clients, and the ticket asks
  for that too. NOTES.md lets such a fetch run on, but says that others are served meanwhile.
- *Seen:* every new connection got `ERR busy`, even one that sent a good `AUTH`. That was still so
  after nine minutes, when I stopped the server. At README.md's speed those fetches have nearly four
  hours of work. With `STET_MEMORY=512M`, 255 of them did the same. All came from the loopback
  address, as clients behind a tunnel do. It takes a hostile client, or one that keeps retrying.

**2. The distance along a route with many waypoints is too short.** This one is small.

On an empty database, fetch all of these two routes, which are the same straight line:

    ROUTE 0 5 5 6005 6005
    ROUTE 0 5 5 7 7 9 9 … 6005 6005          (3,001 waypoints, 29 KB)

- *Right:* both end with `UNKNOWN 8485 6000 6000`. That cell's center is the last waypoint, 8,485.28 m
  from the start, and README.md says that *along* is whole meters along the route.
- *Seen:* the second ends with `UNKNOWN 8460 6000 6000`, which is two and a half cells short. A track
  like a ship's, with 2,500 uneven legs of about 3 m, was over 10 m short after 8 km. The cells and depths
  are right. src/corridor.tests allows an error for each leg, but README.md and NOTES.md didn't.

### For the owner to decide
I tried each of these, and don't count them as bugs.

- **A review doesn't show unknown water becoming known.** An A1 spot sounding of 30 m gave `UNKNOWN`
  under `NEEDS 10`. A D survey from 1850 that covers the cell was reviewed as `deeper=0`, and once it
  was committed the row was gone. Any survey, however old or poor, can clear water for a pilot
  unnoticed. The other way round, `REVIEW WITHOUT` says `deeper=0 lost=0`, and the cell is unknown
  again.
- **One sounding can remove a rock 11 m away, with no review.** A later A1 survey with just 20 m at
  `30009 9` superseded an A1 rock of 2 m at `30001 1`. `COMMIT` took the revision from `SUBMIT`.
- **Closely spaced waypoints inflate `LEAST`,** since a cell counts once for each leg. With a half
  width of 100, bug 2's line has `unknown=18957` in one leg and `unknown=1087200` in 3,000, and a
  shoal at its end comes 130 m early. With 500, its 93,861 cells are refused as `too_large`.
- **A long history slows the cells near it, and not just its own** as README.md's Sizes say. With
  3,650 daily surveys of only the cell `0 0`, a `LEAST 100` of 100 legs from `160 160` to `160 460`
  took 16 s in place of 0.02 s. It doesn't touch that cell. The same route at `-160` took 0.03 s.
- **A data file that's cut short after a crash opens with confirmed commits missing.** After
  `kill -9`, I cut the log in half. The server started at revision 2 in place of 6, and only logged
  that it had removed an incomplete line. After a clean stop it refuses such a file. That's the
  store's way, but README.md says nothing of backups, or of how to copy the data.

### What I tried
- 56,000 random steps against a separate model with exact geometry: loads, commits, replacements,
  withdrawals, stale revisions, reviews, `CELL`, `LEAST`, `ROUTE` and `NEEDS`, with ties, cell edges,
  far and negative coordinates, and kills. Every row agreed, with distances to about a meter.
- Odd numbers, dates and spaces, the longest line, a `DISCARD` cut off mid-line, and no token.
- A million widely scattered cells, committed, replaced, withdrawn and reopened. 60 surveys of the
  same water, running out of memory, and a `FETCH` of 16 minutes with a request waiting behind it.
- Six writers at once through 15 kills and stops, which lost nothing confirmed. A pilot's queries
  beside large summaries, reviews and up to 200 fetches.
- Data that was cut short, altered, removed, replaced while in use, reached by a link, or opened twice.
