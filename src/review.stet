// Tells a reviewer what a commit or a withdrawal would do, before it's made.
part proofs/review

import ./grid { Cell }
import ./review/change { Change, Proposal, proposed_change }
import ./review/deepening { Deepening, count_lost, deepening_at }
import ./review/hidden { count_hidden, would_count, would_hide }
import ./review/listing { Listing }
import ./state { State, findings_tell_all }
import ./supersession { Finding, Verdict, judge }
import ./survey { Name, Sounding }

// `lost` is how many of the listed cells would be left with no sounding, and the rest would get
// deeper. It's none for a change that withdraws nothing.
pub data Report { listing: Listing, lost: Int?, hidden: Int }

pub fn Report.new(state: State, change: Change) -> Report {
  claim result.listing.is_of(change)
  claim every cell: Cell {
    result.listing.cells.has(cell) == (deepening_at(state, change, cell) is not none)
  }

  claim result.hidden == count_hidden(state, change)

  listing = Listing(state, change)
  lost = if change.removed is none { none } else { count_lost(state, change, listing.cells) }
  Report { listing, lost, hidden: count_hidden(state, change) }
}
