// Lists the places on the needle where a leaf could be begun.

import ./blocks { Block, Column, Kind, Strip }
import ./motif { Motif }
import ./needle { Slot, streaks_of }
import ./pairs { Pair }

// Where a leaf was begun. It's known by its first loop's origin, which stays the same however the
// rows below are worked, and a ladder by that of the loop beside it. Here and in a Slot, rows are
// the fabric's and are counted from 0.
pub data Opening { row: Size, origin: Size, column: Column, kind: Kind = :leaf }

pub spec fn Opening.pair(self, motif: Motif) -> Pair? {
  Pair { block: try motif.block(@row, @column, @kind), begun: @row }
}

pub fn Opening.block(self, motif: Motif) -> read Block {
  motif.block_at(@row, @column, @kind) else panic("a leaf is only begun where the motif has one")
}

// Returns the leaf's stitches for a row.
pub fn Opening.strip(self, motif: Motif, row: Size) -> read Strip { @block(motif).rows[row - @row] }

// Returns the slots for the loops that the leaf makes in a row.
pub fn Opening.slots_after(self, motif: Motif, row: Size) -> List<Slot> {
  claim if @strip(motif, row) returns strip { result.size == strip.produces }
  claim every slot in result { not slot.waits(row) }
  claim motif.block(@row, @column, @kind) is some(block) and every slot in result {
    if row + 1 == @row + block.rows.size { slot.inside is none } else { slot.inside == self }
  }

  block = @block(motif)
  if row + 1 == @row + block.rows.size {
    List.filled_by(block.width, at => Slot { column: @column + at, origin: @origin + at })
  } else {
    List.filled(@strip(motif, row).produces, Slot { column: none, inside: self })
  }
}

// Returns whether the leaf is a ladder that comes after the loop that it's made beside.
pub fn Opening.trails(self, motif: Motif) -> Bool { @column == motif.width }

// Returns the leaves of the band that begins in row `start`, and that have all of their columns
// among the slots that it begins with. They're in order of their rows, and then along the needle.
pub fn leaf_openings(motif: Motif, start: Size, slots: [Slot]) -> List<Opening> {
  var openings = List<Opening>()
  if not motif.begins_band(start) { return openings }
  streaks = streaks_of(slots, slot => slot.column)
  for row in start..start + motif.band_height(start) {
    for at, slot in slots {
      column = slot.column else continue
      if ladder_at(motif, row, at, column) is some(ladder) { openings.push(ladder) }
      if motif.block_at(row, column, :leaf) is some(leaf) and leaf.width <= streaks[at] {
        openings.push(Opening { row, origin: at, column })
      }

      if column + 1 == motif.width and ladder_at(motif, row, at, motif.width) is some(ladder) {
        openings.push(ladder)
      }
    }
  }

  openings
}

pub fn ladder_at(motif: Motif, row: Size, origin: Size, column: Column) -> Opening? {
  _ = try motif.block_at(row, column, :ladder)
  Opening { row, origin, column, kind: :ladder }
}
