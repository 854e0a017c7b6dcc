// Remembers where each live loop stands in the motif. Since that travels with the loop, and isn't
// worked out from its position, the motif stays stacked on itself whatever happens beside it.

import ./motif { Block, Column, Motif }
import ./pattern { Alignment }

// A live loop.
pub data Slot { column: Column }

pub fn cast_on(motif: Motif, count: Size, alignment: Alignment) -> List<Slot> {
  margin = match alignment {
    :start => 0
    :center => count % motif.width / 2
  }

  List.filled_by(count, at => Slot { column: (at - margin).floor_mod(motif.width) })
}

// Returns the block that starts at the first of these loops, if all of its loops are there.
pub fn whole_block(motif: Motif, row: Size, slots: [Slot]) -> read Block? {
  start = slots[0].column
  block = try motif.block_at(row, start)
  if block.width > slots.size { return none }
  for at in 1..block.width {
    if slots[at].column != start + at { return none }
  }

  block
}
