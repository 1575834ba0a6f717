# Notes

## Open questions
SPEC.md leaves these to us. Each has the answer that the program gives today.

- **When is a sounding superseded?** Cell by cell, when a survey of a later date and of the same or
  better quality covers that cell and has a sounding in it. Age alone never removes one, and two
  surveys of the same day both count.
- **Does coverage without a sounding count?** No. It gives no depth, so it supersedes nothing, and
  doesn't make a cell surveyed. A sparse survey therefore leaves unknown cells between its soundings.
- **Does a sounding outside its survey's coverage count?** Yes, as a known point. But it supersedes
  nothing, and doesn't make its cell surveyed.
- **What are the cells?** Squares of 10 m on one flat grid. The server knows no map projections, so
  all surveys and routes have to use the same one.
- **Can a committed survey be withdrawn?** No, since that could deepen the water with no review. But
  it means that a survey with a wrong offset stays until a later one supersedes it.
- **Is a review compulsory, or a second person?** No. SPEC.md says that a reviewer *can* list what
  gets deeper.
- **Should queries need a token, or have a quota?** They don't. So anyone who can reach the server can
  take all of its connections, or keep it busy with large `LEAST`s. Different addresses take turns at
  the processor, but clients behind one tunnel share an address, and wait behind each other.
- **Should a `LEAST` stop when its client closes the connection?** It runs to its end. The server
  can't tell that from a client that has only finished sending, as `nc -N` has, and still wants its
  answer.
- **May a client send a whole load before it reads any reply?** Only up to a few hundred thousand
  lines, so a large one needs many soundings on each. Otherwise the server would have to hold any
  amount of input, or `COVER` and `SOUND` would have to go unanswered.

## Rules that must always hold
1. Thinning never loses the shallowest sounding that still counts in a cell.
2. A poorer survey never removes a shallow point that a better one found.
3. Water that nobody has surveyed is always reported as unknown.
4. Depths convert exactly, in whole centimeters. Nothing is rounded.
5. A corridor's answer leaves out no cell that the corridor touches.
6. A review lists everywhere that the survey makes the water deeper, and a commit never deepens
   water that its review wouldn't have listed.
7. A survey counts whole or not at all, and a confirmed one is never lost.

## Other rules
- A cell that two legs of a route touch is listed, and counted, once for each leg.
- A corridor has round ends, so a single waypoint gives a circle. It includes a cell if it touches
  even its edge, so a reported sounding may lie up to one cell's diagonal outside it.
- A point on a cell's west or south edge belongs to that cell.
- A cell that had no sounding isn't listed as deeper. One that gets shallower isn't listed either.
- A survey can't be dated after the latest date that it is anywhere on Earth, and needs a sounding.
- A fraction of a centimeter is refused. Coordinates go up to 10,000 km either way, depths and
  offsets up to 12,000 m, and a half width up to 10 km. A line may have 64 KiB.
- Of equally shallow soundings, a survey keeps the first that was sent, a cell gives the survey whose
  name sorts first, as does a review of it, and `LEAST` gives the first along the route.
- Of the surveys that supersede a sounding, `CELL` names the one whose name sorts first, even if that
  has been superseded too.
- A connection has one cursor, which `ROUTE` or `REVIEW` replaces.
- `SUBMIT` ends the load even if it's refused. A load that isn't submitted ends with its connection.
- An unknown command, a blank line, a wrong token or ten silent minutes closes the connection.
- Anyone with a token may review, commit or discard any pending survey, and the log says who changed
  what.
