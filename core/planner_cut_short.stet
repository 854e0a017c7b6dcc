// Works out whether a row was refused for want of leaves that are cut short.

part of planner

// The leaves that one pass over a band gave up because a row holds or finishes their loops or gives
// them to an edge, or the fabric ends in that row. It's counted from 1, as in a refusal.
data CutShort { row: Size, leaves: Set<Opening> }

// Takes the row that a pass refused, and what the passes before it cut short, in order. Returns the
// earliest row that cut short leaves with which the band would have got past that refusal.
fn Planner.row_to_blame(
  self,
  base: Base,
  refused: Size,
  take approach: Approach,
  cut_short: [CutShort],
) -> Size? {
  // The leaves are let back in, a pass at a time. Those barred for another reason stay out.
  var earliest: Size? = none
  for cut in reverse cut_short {
    approach.barred = approach.barred.difference(cut.leaves)
    if earliest is some(row) and row <= cut.row { continue }
    if @reaches_widths(base, refused, approach) { earliest = cut.row }
  }

  earliest
}

// Says whether a band's rows up to `last` could be worked if a leaf were allowed to be cut short.
fn Planner.reaches_widths(self, base: Base, last: Size, approach: Approach) -> Bool {
  var slots = needle.with_origins(@motif, base.start(), base.slots)
  for row in base.start()..=last {
    setup = @set_up_row(base, row, edit slots) catch _ { return false }
    planned = @plan_row(setup, slots, approach) catch _ { return false }
    slots = take planned.slots
  }

  true
}
