// Works out whether a row was refused for want of tall blocks that are cut short.

part of planner

// The blocks that one pass over a band gave up because a row holds or finishes their loops or
// gives them to an edge, or the fabric ends in that row. It's counted from 1, as in a refusal.
data CutShort { row: Size, blocks: Set<Opening> }

// Takes a band's rows from `start` to the one that was refused, and its passes' cuts in order.
// Returns the earliest row of a cut whose blocks would have let those rows reach their widths.
fn Planner.row_to_blame(
  self,
  pattern: Pattern,
  start: Size,
  refused: Size,
  slots: [Slot],
  approach: Approach,
  take barred: Set<Opening>,
  cuts: [CutShort],
) -> Size? {
  // The cuts are undone one by one. Blocks that were barred for another reason stay out.
  var earliest: Size? = none
  for cut in reverse cuts {
    barred = barred.difference(cut.blocks)
    if earliest is some(row) and row <= cut.row { continue }
    if @reaches_widths(pattern, start, refused, slots, approach, barred) { earliest = cut.row }
  }

  earliest
}

// Says whether some rows could be worked if a block were allowed to be cut short.
fn Planner.reaches_widths(
  self,
  pattern: Pattern,
  first: Size,
  last: Size,
  below: [Slot],
  approach: Approach,
  barred: Set<Opening>,
) -> Bool {
  var slots = needle.with_origins(@motif, first, below)
  for row in first..=last {
    plan = pattern.rows[row]
    if row > first { needle.extend_motif(@motif, edit slots) }
    fates = set_aside(row, plan, edit slots) catch _ { return false }
    edges = place_edges(pattern, row, fates) catch _ { return false }
    planned = @plan_row(row, plan.width, edges, fates, slots, approach, barred) catch _ {
      return false
    }

    slots = take planned.slots
  }

  true
}
