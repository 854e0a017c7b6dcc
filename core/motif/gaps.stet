// Finds the stitches that some leaves don't take, row by row.

import ../blocks { Column }
import ./regions { Region, Totals }

// A row's stitches from `start` up to `end`, between two leaves or the ends of the row. It may be
// empty. Its column leaves out the extra loops of the leaves that are open before it.
pub data Gap { start: Size, end: Size, column: Column }

// A leaf's stitches in one row, from `start` up to `end`, and how many columns the leaf takes.
pub data OpenLeaf { start: Size, end: Size, width: Size }

pub OpenLeaf is Ordered

// Returns the leaves that are open in a row. A pair that's in just one row is lace, and is skipped.
pub fn open_in(pairs: [Region], row: Size) -> List<OpenLeaf> {
  pairs.filter_map(pair => {
    (start, end) = try pair.span(row)
    if pair.height() > 1 { OpenLeaf { start, end, width: pair.width } } else { none }
  })
}

// Returns the gaps that some leaves leave in a row of `region`, in order.
pub fn gaps_in(
  totals: [Totals],
  region: Region,
  row: Size,
  take open: List<OpenLeaf>,
) -> List<Gap> {
  open.sort()
  var gaps = List<Gap>(), start = region.near[row - region.row], column = 0
  for leaf in open {
    gaps.push(Gap { start, end: leaf.start, column })
    column += totals[row].width(start, leaf.start) + leaf.width
    start = leaf.end
  }

  gaps + [Gap { start, end: region.far[row - region.row], column }]
}

pub fn gaps_by_row(totals: [Totals], whole: Region, leaves: [Region]) -> List<List<Gap>> {
  List.filled_by(totals.size, row => gaps_in(totals, whole, row, open_in(leaves, row)))
}

// Returns the last gap that starts at or before a place between a row's stitches.
pub fn gap_at(gaps: [Gap], at: Size) -> Gap {
  gaps[gaps.partition_point(gap => gap.start <= at) - 1]
}
