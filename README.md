# Least Depth Along Passage
This is a sounding database server, which tells a pilot how shallow the water along a route may be.
Hydrographers load depth surveys, review where each would make the water deeper, and commit it. One
that turns out wrong can be withdrawn or replaced. The server decides which of the overlapping
surveys still count. Anyone can then ask for the shallowest known point in a corridor, for every
least depth and unsurveyed gap along it, or for just the places that may be too shallow for a ship.

## An example
Build the server, and start it on a new data folder. This token is only for trying it out.

    stet build
    TOKENS=ann:0123456789abcdef0123456789abcdef tmp/main --listen 127.0.0.1:7400 --data tmp/example

In another terminal, connect with any TCP client, such as `nc 127.0.0.1 7400`. Type what follows each
`>`, and send no blank lines. A multibeam survey made on 1.2 m of tide supersedes part of a lead-line
survey, and a pilot then asks about the water within 4 m of a route from (5, 5) to (35, 5).

    > AUTH 0123456789abcdef0123456789abcdef
    OK
    > BEGIN lead-line 1931-06-02 C 0
    OK
    > COVER 0 0 30 10
    OK
    > SOUND 5 5 8.2  15 5 3.1  25 5 7.4
    OK
    > SUBMIT
    OK revision=1 covered=3 sounded=3 surveyed=3
    > COMMIT lead-line 1
    OK revision=2

    > BEGIN multibeam 2026-09-14 A1 -1.2
    OK
    > COVER 0 0 20 10
    OK
    > SOUND 4 4 9.1  12 6 9.05  17 3 8.85
    OK
    > SUBMIT
    OK revision=3 covered=2 sounded=2 surveyed=2
    > REVIEW multibeam
    OK revision=3 deeper=1
    > FETCH 100
    DEEPER 10 0 3.10 15.00 5.00 lead-line 1931-06-02 C 7.65 17.00 3.00 multibeam 2026-09-14 A1
    OK end
    > COMMIT multibeam 3
    OK revision=4

    > LEAST 4 5 5 35 5
    SHALLOWEST 20 20 0 7.40 25.00 5.00 lead-line 1931-06-02 C
    OK revision=4 surveyed=3 unknown=1
    > ROUTE 4 5 5 35 5
    OK revision=4
    > FETCH 100
    DEPTH 0 0 0 7.90 4.00 4.00 multibeam 2026-09-14 A1
    DEPTH 10 10 0 7.65 17.00 3.00 multibeam 2026-09-14 A1
    DEPTH 20 20 0 7.40 25.00 5.00 lead-line 1931-06-02 C
    UNKNOWN 30 30 0
    OK end
    > ROUTE 4 5 5 35 5 NEEDS 7.65
    OK revision=4
    > FETCH 100
    DEPTH 20 20 0 7.40 25.00 5.00 lead-line 1931-06-02 C
    UNKNOWN 30 30 0
    OK end

The shallowest known point is 7.40 m deep and 20 m along the route, and nobody has surveyed the last
cell. The lead line's 3.10 m no longer counts, as the review warned.

## Running it
`TOKENS` lists who may load, review and withdraw, as `NAME:TOKEN,…`. This prints a new token:

    od -An -N16 -tx1 /dev/urandom | tr -d ' '

There's no TLS, so use a tunnel beyond a network that you trust.

The surveys are kept in the folder that `--data` names, which is `data` by default. Data that's cut
short after a crash can open with commits missing. To copy the data safely, stop the server with
`SIGTERM`, wait for it to exit with 0, and then copy the whole folder. If that copy is cut short, the
server refuses to open it.

## What counts
The sea is divided into 10 m cells, on one flat grid such as a UTM zone. The server knows no map
projections, so all surveys and routes have to use the same one.

A survey *surveys* a cell if it both covers it and has a sounding in it. It then supersedes that
cell's soundings from surveys of an earlier date and of the same or poorer quality. Nothing else
supersedes a sounding, so two surveys of the same day both count. A cell's least depth is the
shallowest sounding that's left, even if that's a *spot* sounding, outside its survey's coverage.

A cell that nothing surveys is unknown, even if it's covered or has a sounding. So a sparse survey
leaves unknown cells between its soundings.

A withdrawn survey is kept for the record, and its name stays taken, but every depth and gap is as if
it had never been committed.

## The protocol
A request is one line of words. Its reply is any number of rows, and then one line that begins with
`OK` or `ERR`. All lengths are in meters, with up to two decimals. The database's *revision* goes up
by one with each change.

In a row, *along* is whole meters along the route, *cell* is its southwest corner, and *sounding* is
`depth east north survey date quality`. A row's date and quality are its sounding's, and `CELL` shows
what covers the cell.

A client may send ahead of its replies, but has to read them as it goes. Once a megabyte or so is
unread the server stops reading, and a minute later it closes the connection. That's a few hundred
thousand `OK`s, so a large load that's sent all at once needs many soundings on each line. Ten silent
minutes, or a minute's pause in the middle of a line, also close the connection, with no `ERR`.

### Asking about depths
Anyone may send these.

| Request | What it does |
|-|-|
| `LEAST half-width east north …` | Gives the shallowest known point in a corridor. |
| `ROUTE half-width east north …` | Opens a cursor of all the cells in a corridor. |
| `ROUTE … NEEDS depth` | Opens a cursor of those that may be too shallow. |
| `FETCH count` | Gives the cursor's next rows, up to 10,000. |
| `CELL east north` | Explains one cell's depth. |

`LEAST` gives `SHALLOWEST along cell sounding`, if there's any sounding, and counts the surveyed and
the unknown cells. **Unless `unknown=0`, the corridor may be shallower.**

`ROUTE` has a row for each cell that the corridor touches, in order along the route. That's
`DEPTH along cell sounding` or `UNKNOWN along cell [sounding]`. With `NEEDS`, it leaves out the
`DEPTH` rows of that depth or more. **Every `UNKNOWN` row stays,** even if its sounding is deep. The
depth is below the common level, so work in your own tide and clearance. It may be zero or negative.

`FETCH` ends with `OK more` or `OK end`. **Only `OK end` means that the whole route has been
checked.** Once a fetch has left out a million cells under `NEEDS`, it answers `OK more` with the rows
that it has, even none, and the next goes on from there. A connection has one cursor, which a `ROUTE`
or a `REVIEW` replaces and any `ERR` closes. A cursor doesn't see later changes.

`CELL` gives the cell's `DEPTH` or `UNKNOWN`, and then each committed survey's sounding as `COUNTS` or
`SUPERSEDED`. Those end with `covered` or `spot`, and then `by=survey` if it's superseded. Each
withdrawn survey's sounding follows, as `WITHDRAWN`.

### Loading a survey
These, and all the requests that follow, need `AUTH token` first.

| Request | What it does |
|-|-|
| `BEGIN name date quality offset` | Opens a load. |
| `COVER west south east north` | Adds a rectangle of whole cells to the coverage. |
| `SOUND east north depth …` | Adds soundings, and keeps the shallowest in each cell. |
| `SUBMIT` | Ends the load, and saves the survey as pending. It doesn't count yet. |
| `ROLLBACK` | Ends the load, and saves nothing. |

The qualities, best first, are A1, A2, B, C and D. The offset is **added** to each depth, so it's
negative if the water stood above the common level. A negative depth dries.

After any `ERR` in a load, it can't be submitted. `SUBMIT` ends the load even if it's refused, and a
load that isn't submitted ends with its connection.

### Reviewing and committing
| Request | What it does |
|-|-|
| `REVIEW name` | Opens a cursor of the cells that a pending survey would make deeper. |
| `COMMIT name revision` | Makes a pending survey count. |
| `DISCARD name` | Removes a pending survey. |
| `SURVEYS` | Lists the `COMMITTED`, `PENDING` and `WITHDRAWN` surveys. |

A review needn't come from the connection that loaded the survey. It answers
`OK revision=R deeper=D`, and its rows are `DEEPER cell before after`, where those are soundings. They
go from west to east, and then from south to north.

That `OK` ends with `hidden=H` if there are H cells where the survey's own sounding is shallower than
the least depth that the cell would have. Those soundings would be superseded as they arrive, so
**check the survey's date.**

Give `COMMIT` the revision from `REVIEW` or `SUBMIT`. It's refused as `stale` if a survey with a
sounding in one of the same cells has been committed or withdrawn since.

`DISCARD` goes by name alone, so check `SURVEYS` before repeating one. Check it too if a write got no
reply, or `ERR unsure`. `SURVEYS` first waits for any write that the server has begun to save.

### Correcting a committed survey
| Request | What it does |
|-|-|
| `REVIEW WITHOUT name` | Opens a cursor of the cells that withdrawing a survey would deepen or empty. |
| `WITHDRAW name revision` | Makes a committed survey stop counting, **for good**. |
| `BEGIN … REPLACES old` | Opens a load that will take a committed survey's place. |

`REVIEW WITHOUT` answers `OK revision=R deeper=D lost=L`. Among its `DEEPER` rows, it has
`LOST cell sounding` for each cell that would be left with no sounding. Give its revision to
`WITHDRAW`, which is refused as `stale` just as a commit is, or if the revision is from before the
survey's commit.

A replacement's quality can't be poorer than the old survey's. The old survey counts until the
replacement's `COMMIT` withdraws it, under the same revision. If it has been withdrawn by then, the
replacement's `REVIEW` and `COMMIT` get `ERR not_committed`.

A replacement's `REVIEW` gives the net effect, with `lost` and `LOST` as above, and a change in the
cells of either survey makes it stale. Its row in `SURVEYS` ends with `replaces=old`. Withdrawing a
replacement doesn't bring the old survey back.

### Errors
`ERR` is followed by one of these reasons, and then an explanation for people to read. The first four
also close the connection.

| Reason | What it means |
|-|-|
| `busy` | The server has no room for another connection. |
| `too_long` | The line has more than 64 KiB. |
| `command` | The line is blank, or doesn't begin with a command. |
| `denied` | The token isn't accepted. |
| `sign_in` | The request needs `AUTH` first. |
| `arguments` | The command has the wrong number of arguments, or one is misplaced. |
| `bad_name` | A name has to be 1 to 64 lower-case letters, digits, dots, hyphens and underscores. |
| `bad_date` | A date has to be a real one, written YYYY-MM-DD. |
| `bad_quality` | A quality has to be A1, A2, B, C or D. |
| `bad_position` | A coordinate has to be whole centimeters, and within 10,000 km of 0. |
| `bad_depth` | A depth or an offset has to be whole centimeters, and within 12,000 m of 0. |
| `bad_width` | A half width has to be whole centimeters, from 0 to 10 km. |
| `bad_block` | Coverage has to be in multiples of 10 m, and can't be empty. |
| `bad_count` | A fetch has to be for 1 to 10,000 rows. |
| `bad_revision` | A revision has to be a whole number, with no sign. |
| `too_large` | The corridor may have over 20 million cells, so split it or use `ROUTE`. |
| `no_cursor` | No cursor is open. |
| `exists` | A pending, committed or withdrawn survey already has that name. |
| `future` | The survey's date hasn't come yet anywhere on Earth. |
| `poorer` | The replacement's quality is poorer than the old survey's. |
| `loading` | A load is already open, so send `SUBMIT` or `ROLLBACK` first. |
| `no_load` | No load is open, so send `BEGIN` first. |
| `spoiled` | A request was refused during this load, so it can't be submitted. |
| `too_many_cells` | The survey would cover over a million cells, or have soundings in that many. |
| `no_soundings` | The survey has no soundings. |
| `not_pending` | No survey of that name is waiting to be committed. |
| `not_committed` | No survey of that name is committed, or it has been withdrawn. |
| `stale` | The revision is out of date for this survey, or hasn't come yet, so review it again. |
| `not_saved` | The change couldn't be saved, and nothing was done. |
| `unsure` | The change may or may not have been saved, so check `SURVEYS`. |

## What's proved
These hold for every input to the functions that work out each answer. The code between those and
the client is only tested, as the next section says. Here a committed survey is one that hasn't been
withdrawn.

- **Thinning.** Adding a sounding to a load keeps the shallower one in its cell. A cell's least depth
  is a committed sounding that counts, and none that counts is shallower.
- **Poorer surveys.** A sounding counts unless a later survey that's at least as good surveys its
  cell. So it still counts after a poorer survey is committed, even as a replacement.
- **Unknown water.** `CELL` and `ROUTE` judge a cell on every committed survey that has a sounding in
  it, and on nothing else. It's unknown exactly when none of those covers it. `COVER` adds just the
  water between its corners.
- **Withdrawn surveys.** A cell has the same least depth, and is known or unknown, just as in a
  database to which they were never committed.
- **Exact depths.** A kept depth is the reading plus the offset from `BEGIN`, to the centimeter.
- **Corridors.** Without `NEEDS`, a route's cursor doesn't end until it has given every cell that's
  within the half width of any point of the route. `LEAST` gives a sounding that counts, none that
  counts in those cells is shallower, and it reports `unknown=0` only if they've all been surveyed.
- **The depth needed.** With `NEEDS`, the cursor doesn't end until it has given each of those cells
  that's unknown, or has a shallower sounding that counts. It gives no surveyed cell that's deep
  enough, and each row has its cell's true least depth.
- **Fetches.** One `FETCH` looks at no more than a million cells beyond its count. A cursor's copy of
  the database has all the commits and withdrawals, and no pending survey.
- **Reviews.** If a commit or a withdrawal is accepted with a review's revision, the cells that get
  deeper or are left with no sounding are exactly those that the review found, with the depths that it
  found. That holds whatever was saved in between. A cell isn't listed just for becoming known or
  unknown. The cursor doesn't end until it has given a row for each listed cell. It works each row out
  again, and checks as it runs that the cell still belongs on the list.
- **Hidden soundings.** If a commit is accepted with a review's revision, `hidden` was exactly the
  number of cells where the survey's sounding is then shallower than every sounding that counts. That
  too holds whatever was saved in between.
- **Changes.** A submit, a commit, a discard or a withdrawal acts on one whole survey under a new
  revision, and changes no other, except that a replacement's commit also withdraws its survey. Once
  committed, a survey is never altered or erased, and a withdrawal is never undone. Those two rules
  are also checked at each change, as it runs.
- **Refusals.** Committing a pending survey, or withdrawing a committed one, is turned down exactly
  when one of these is so:
  - The revision given hasn't come yet, or is from before the survey's submit (for a withdrawal, its
    commit).
  - Since that revision, a survey with a sounding in one of the same cells was committed or withdrawn.
  - It's the commit of a replacement that's poorer than the old survey, or the old survey couldn't be
    withdrawn with that revision.
- **Signing in.** No survey is saved, withdrawn or reviewed for a connection until the token check has
  accepted it.

The proofs take the store's word for what it holds, and don't rule out a panic or an endless loop.
Overflows and ranges are checked as the server runs, and a failed check ends that connection. The
proofs about reviews, withdrawn surveys and poorer commits suppose that each survey is saved under its
own name. That's proved of a new database and kept by every change, but isn't checked when older data
is opened.

## What's only tested
**The code between the proved functions and the client is only tested.** It reads a request and its
numbers, checks a token, calls the right function with the current state, takes a `FETCH`'s rows from
the cursor, and writes and sends the reply. The tests compare the whole server's rows with a plain
list of soundings, and whole routes with a second method of finding their cells. These are only
tested too:

- **Qualities.** The five are in the right order.
- **Corridors.** A corridor has no cells but those that it touches, and their order and exact counts
  are right. A distance along is within 10 cm before it's rounded down.
- **The depth needed.** The rows have the same order and distances as without `NEEDS`, and a cell
  still comes once for each leg.
- **Fetches.** A `FETCH` counts only the rows that it gives, and stops at exactly its millionth
  left-out cell. A route gives the same rows, and then `OK end`, however its fetches are cut up. A
  cursor outlasts later changes.
- **Reviews.** The rows have the right depths and order, and show the right sounding on a tie. The
  `deeper` and `lost` counts are right.
- **Refusals.** The right `ERR` is given, and `BEGIN` and `REVIEW` refuse when they should. A refused
  request spoils a load and closes a cursor.
- **Records.** `CELL` lists the right soundings as superseded or withdrawn, and names what superseded
  them. `SURVEYS` and the log say what happened.
- **Saving.** `SUBMIT`, `COMMIT`, `DISCARD` and `WITHDRAW` happen whole or not at all, and last once
  they're confirmed, through crashes, power failures, full disks and failed syncs. `SURVEYS` waits for
  them. Data from before surveys could be withdrawn still opens.
- **Many clients.** Clients can act at once, and a full server answers all those that it let in.
  Others are served while a few fetches pass deep water, and a fetch whose client has gone frees its
  place.
- **Size and memory.** The largest surveys and corridors work, as does a cell with a long history.
  `SURVEYS` is answered the first time when memory is tight. Open cursors don't keep discarded surveys
  in memory.

## Sizes
A survey may have a million cells (100 km²), which take about 130 MB of memory once saved, or twice
that if they're widely scattered. Allow 1 GB more for loading one that large. Saving it holds up other
clients for a second or two, as does the store's occasional rewrite of it. If memory runs out, a write
gets `ERR not_saved`, or its connection is reset and the log says why.

Committing a replacement takes about as long as any other commit, and a withdrawal writes only a few
bytes. A withdrawn survey keeps its memory, and still adds to the time of queries in its cells.
An open review takes about 50 bytes for each row, and keeps no more of a discarded survey.

`LEAST` takes corridors of up to 20 million cells, at about two million a second. Each further survey
of a cell adds about that time again, and `ROUTE` and `REVIEW` slow down in the same way. A cell
with a long history also slows queries of the cells near it.

With `NEEDS`, a `FETCH` passes deep water at about a million cells a second, so it answers
after about a second of work.

The server lets in one client for each 2 MB of its memory, which `STET_MEMORY` sets, and tells the
rest `ERR busy`.

## The code
The modules are in src/.
- **main** starts the server, **talk** handles a connection and **protocol** parses its requests.
  **rows** writes the rows and counts of a reply, and **rejection** has the reasons for refusing one.
- **load** is the transaction that builds a **survey** on the **grid**.
- **state** holds the saved surveys. Its parts in state/ index them, read them and change them.
- **supersession** decides what counts in a cell.
- **review** reports on a proposed change. The modules in review/ work out the change's effect on a
  cell, what gets deeper or lost, what's hidden, and the listing that a cursor keeps.
- **corridor** finds a route's cells, for a **cursor** or a **summary**.
- proofs/ has the longer proofs about the corridor, the state and reviews.

A module's own tests lie beside it. Those in src/scenes/ run the whole server on a simulated network
and disk, with a file for each topic, and office.tests there compares it with a plain model. The
scripts in test/ run the built server, for its memory, its load and the largest requests. To run all
the checks:

    stet prove --thorough
    stet test --thorough --scripts
