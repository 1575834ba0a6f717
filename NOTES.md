# Notes

## Open questions
None.

## Rules that must always hold
1. Thinning never loses the shallowest sounding that still counts in a cell.
2. A poorer survey never removes a shallow point that a better one found, and can't replace it.
3. Water that nobody has surveyed is always reported as unknown, whatever depth a route needs.
4. Depths convert exactly, in whole centimeters. Nothing is rounded.
5. A corridor's answer has every cell that the corridor touches. `NEEDS` leaves out only those that
   are surveyed and deep enough, and changes no other row. However a route's fetches are cut up, they
   give the same rows in the same order, and `OK end` comes only after the last.
6. An accepted commit or withdrawal deepens, or leaves with no sounding, exactly the cells that its
   review listed, whatever was saved in between. The review also counts every cell where the survey's
   own sounding is shallower than the depth that pilots would be given.
7. Every change, including a withdrawal or a replacement, happens whole or not at all, and is never
   lost once it's confirmed. A committed survey may become withdrawn, but is never altered or erased.
8. Every depth and every gap is just what it would be if the withdrawn surveys had never been
   committed.
9. A long stretch of deep water doesn't hold up other clients.

## Other rules
### Cells and corridors
- A point on a cell's west or south edge belongs to that cell.
- A corridor has round ends, so a single waypoint gives a circle. It includes a cell if it touches
  even its edge, so a reported sounding may lie up to one cell's diagonal outside it.
- A cell that two legs of a route touch is listed, and counted, once for each leg.
- Of equally shallow soundings, a survey keeps the first that was sent, a cell gives the survey whose
  name sorts first, as does a review of it, and `LEAST` gives the first along the route.
- Of the surveys that supersede a sounding, `CELL` names the one whose name sorts first, even if that
  has been superseded too.
- A `FETCH` stops at its count, or at its millionth left-out cell, without looking ahead. So
  `OK more` may be followed by just `OK end`. Those million cells needn't be in one stretch.

### Reviews and changes
- A review lists a cell only if it had a sounding, and gets deeper or is left with none. So one that
  becomes unknown but keeps as shallow a spot sounding isn't listed, though queries then say `UNKNOWN`.
- `hidden` is only a warning. Its cells get no rows of their own, and it doesn't stop a commit.
- Anyone with a token may review, commit or discard any pending survey, and withdraw or replace any
  committed one, with no review and no second person. So they may withdraw a better survey and then
  commit a poorer one, though that would be refused as a replacement.
- Several replacements of one survey may be pending, and only one can be committed. A replacement can
  be submitted though its survey was withdrawn during the load, and can then only be discarded.
- The log says who changed what. A replacement's commit is logged as a commit and a withdrawal, under
  one revision. A change that ends in `ERR unsure` may be missing from the log.

### A request with several faults
- A `BEGIN` gets the first of `exists`, `not_committed`, `poorer`, `loading` and `future`.
- A `ROUTE` with a misplaced or second `NEEDS` gets `ERR arguments`, whatever else is wrong with it.
  A fault in the corridor comes before `bad_depth`.

### Sharing the server
- Queries have no quota. Different addresses take turns at the processor, but clients behind one
  tunnel share an address, and wait behind each other. Nobody waits for a `FETCH` to end, though:
  those that run at once share the processor, and each is slower for it.
- A `LEAST`, or a `FETCH` that's passing deep water, runs to its answer even if its client closes
  the connection, since one that has only finished sending, as `nc -N` has, still wants it.
- If memory is so short that `SURVEYS` can't wait for earlier writes in ten tries, its connection is
  reset, since its list might not be final.
