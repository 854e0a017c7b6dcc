// Remembers where each live loop stands in the motif. Since that travels with the loop, and isn't
// worked out from its position, the motif stays stacked on itself whatever happens beside it.

import ./motif { Column, Motif }
import ./pattern { Alignment }
import ./spacing { Counts, Site }
import ./stitch { Stitch }

// A live loop. One that shaping added has no column, and is worked plain.
pub data Slot { column: Column? }

pub fn cast_on(motif: Motif, count: Size, alignment: Alignment) -> List<Slot> {
  margin = match alignment {
    :start => 0
    :center => count % motif.width / 2
  }

  List.filled_by(count, at => Slot { column: (at - margin).floor_mod(motif.width) })
}

// Describes loops that lie side by side: which figures have all their loops there, and so can be
// worked in this row or will be in another.
pub fn sites_for(motif: Motif, row: Size, slots: [Slot]) -> List<Site> {
  var sites = List.filled_by(slots.size, at => Site { room: slots.size - at })
  var run = 0  // How many loops, from this one on, have columns that follow each other.
  for at, slot in reverse slots {
    column = slot.column else continue
    run = if at + 1 < slots.size and slots[at + 1].column == column + 1 { run + 1 } else { 1 }
    if motif.widest_figure(column, run) is some(width) { mark_needed(edit sites[at..at + width]) }
    block = motif.block_at(row, column) else continue
    if block.is_figure() and block.width <= run {
      mark_block(edit sites[at..], Counts { consumes: block.width, produces: block.width })
    }
  }

  sites
}

fn mark_needed(edit figure: [Site]) {
  for edit site in figure { site.is_needed = true }
  for edit site in figure[..figure.size - 1] { site.is_tied_to_next = true }
}

fn mark_block(edit sites: [Site], block: Counts) {
  sites[0].block = block
  for edit site in sites[..block.consumes] { site.is_in_block = true }
}

// Returns the slots for the loops that a shaping stitch makes from `slots`. A decrease gives up the
// columns that matter least, so one that merges a spare loop into a cable leaves the cable whole.
pub fn after_shaping(stitch: Stitch, slots: [Slot], sites: [Site]) -> List<Slot> {
  var kept = List.filled_by(slots.size, at => at)
  kept.sort_by(at => (not sites[at].is_needed, slots[at].column is none))
  kept.truncate(stitch.produces)
  var made = kept.sorted().map(at => slots[at])
  made.grow_to(stitch.produces, Slot { column: none })
  made
}
