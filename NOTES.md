# Notes

## Open questions
None.

## Rules that must always hold
1. Thinning never loses the shallowest sounding that still counts in a cell.
2. A poorer survey never removes a shallow point that a better one found, and can't replace it.
3. Water that nobody has surveyed is always reported as unknown, whatever depth a route needs.
4. Depths convert exactly, in whole centimeters. Nothing is rounded.
5. A corridor's answer has every cell that the corridor touches. `NEEDS` leaves out only those that
   are surveyed and deep enough, and changes no other row. However a route's fetches are cut up, they
   give the same rows in the same order, and `OK end` comes only after the last.
6. An accepted commit or withdrawal deepens, or leaves with no sounding, exactly the cells that its
   review listed, whatever was saved in between. The review also counts every cell where the survey's
   own sounding is shallower than the depth that pilots would be given.
7. Every change, including a withdrawal or a replacement, happens whole or not at all, and is never
   lost once it's confirmed. A committed survey may become withdrawn, but is never altered or erased.
8. Every depth and every gap is just what it would be if the withdrawn surveys had never been
   committed.
9. A long stretch of deep water doesn't hold up other clients.

## Other rules
- A sounding is superseded cell by cell, when a survey of a later date and of the same or better
  quality covers that cell and has a sounding in it. Age alone never removes one, and two surveys of
  the same day both count.
- Coverage without a sounding supersedes nothing, and doesn't make a cell surveyed. A sparse survey
  therefore leaves unknown cells between its soundings.
- A sounding outside its survey's coverage counts as a known point. But it supersedes nothing, and
  doesn't make its cell surveyed.
- The server knows no map projections, so all surveys and routes have to use the same one.
- Neither a review nor a second person is compulsory.
- Queries need no token and have no quota. Different addresses take turns at the processor, but
  clients behind one tunnel share an address, and wait behind each other. Nobody waits for a `FETCH`
  to end, though: those that run at once share the processor, and each is slower for it.
- A `LEAST`, or a `FETCH` that's passing deep water, runs to its answer even if its client closes
  the connection, since one that has only finished sending, as `nc -N` has, still wants it.
- A `FETCH` stops at its count, or at its millionth left-out cell, without looking ahead. So
  `OK more` may be followed by just `OK end`. Those million cells needn't be in one stretch.
- A `ROUTE` with a misplaced or second `NEEDS` gets `ERR arguments`, whatever else is wrong with it.
  A fault in the corridor comes before `bad_depth`.
- A client may send only a few hundred thousand lines before it reads any reply, so a large load
  that's sent that way needs many soundings on each.
- A cell that two legs of a route touch is listed, and counted, once for each leg.
- A corridor has round ends, so a single waypoint gives a circle. It includes a cell if it touches
  even its edge, so a reported sounding may lie up to one cell's diagonal outside it.
- A point on a cell's west or south edge belongs to that cell.
- A cell that had no sounding isn't listed as deeper. One that gets shallower isn't listed either.
- `hidden` is only a warning. Its cells get no rows of their own, and it doesn't stop a commit.
- `LOST` is for a cell that's left with no sounding at all. One that becomes unknown but keeps a spot
  sounding is listed only if it gets deeper, though queries then say `UNKNOWN`.
- `ERR poorer` only refuses a replacement. Anyone with a token may still withdraw the better survey,
  and then commit the poorer one.
- A survey can't be dated after the latest date that it is anywhere on Earth, and needs a sounding.
- A fraction of a centimeter is refused. Coordinates go up to 10,000 km either way, depths and
  offsets up to 12,000 m, and a half width up to 10 km. A line may have 64 KiB.
- Of equally shallow soundings, a survey keeps the first that was sent, a cell gives the survey whose
  name sorts first, as does a review of it, and `LEAST` gives the first along the route.
- Of the surveys that supersede a sounding, `CELL` names the one whose name sorts first, even if that
  has been superseded too.
- A connection has one cursor, which `ROUTE` or `REVIEW` replaces.
- If memory is so short that `SURVEYS` can't wait for earlier writes in ten tries, its connection is
  reset, since its list might not be final.
- `SUBMIT` ends the load even if it's refused. A load that isn't submitted ends with its connection.
- An unknown command, a blank line, a wrong token or ten silent minutes closes the connection.
- Anyone with a token may review, commit or discard any pending survey, and withdraw or replace any
  committed one. The log says who changed what. A replacement's commit is logged as a commit and a
  withdrawal, under one revision. A change that ends in `ERR unsure` may be missing from the log.
- A `BEGIN` with several faults gets the first of `exists`, `not_committed`, `poorer`, `loading` and
  `future`.
- Several replacements of one survey may be pending, and only one can be committed. A replacement can
  be submitted though its survey was withdrawn during the load, and can then only be discarded.
