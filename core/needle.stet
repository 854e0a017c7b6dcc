// Remembers where each live loop stands in the motif. Since that travels with the loop, and isn't
// worked out from its position, the motif stays stacked on itself whatever happens beside it.

import ./blocks { Column, Kind }
import ./edges { Edge }
import ./motif { Motif }
import ./openings { Opening }
import ./pairs { Pair }
import ./pattern { Alignment }
import ./sites { Site }
import ./spacing/choices { Way, loses_needed }
import ./stitch { Stitch }

// A live loop. A spare one, which shaping added, has no column and is worked plain.
pub data Slot {
  column: Column?,
  // Set in place of the column while the loop is partway up a leaf.
  inside: Opening? = none,
  // Where its column was on the needle as the band began. No leaf starts at a loop that's newer
  // than that.
  origin: Size? = none,
  // The row in which the loop is next worked, or none if it's held to the end.
  resumes_at: Int? = 0,
} where column is none or inside is none

// Says whether the loop is still held in a row.
pub spec fn Slot.waits(self, row: Int) -> Bool {
  if @resumes_at is some(due) { row < due }
}

// Returns the leaf that the loop is partway up.
pub spec fn Slot.label(self, motif: Motif) -> Pair? { (try @inside).pair(motif) }

pub spec fn labels(motif: Motif, slots: [Slot]) -> [Pair?] { slots.map(slot => slot.label(motif)) }

// Returns the block that this loop is inside, or that would start at it in a row.
pub spec fn Slot.pair(self, motif: Motif, row: Size, kind: Kind) -> Pair? {
  if @inside is some(opening) {
    return if kind is :leaf { opening.pair(motif) } else { none }
  }

  Pair { block: try motif.block(row, try @column, kind), begun: row }
}

// Says whether each leaf that these loops are inside was begun before a row.
pub spec fn are_begun_before(slots: [Slot], row: Int) -> Bool {
  every slot in slots {
    if slot.inside is some(opening) { opening.row < row }
  }
}

// The motif is aligned without the `right` and `left` loops at the ends, and runs on under them.
pub fn cast_on(
  motif: Motif,
  count: Size,
  alignment: Alignment,
  right: Size,
  left: Size,
) -> List<Slot> {
  claim result.size == count
    and every slot in result { slot.resumes_at == 0 and slot.inside is none }

  margin = match alignment {
    :start => 0
    :center => (count - right - left) % motif.width / 2
  }

  var slots = List.filled(count, Slot { column: none })
  number_from(motif, edit slots, -(right + margin))
  slots
}

pub spec fn only_columns_differ(slots: [Slot], others: [Slot]) -> Bool {
  slots.size == others.size and every at, slot in slots {
    slot.inside == others[at].inside and slot.resumes_at == others[at].resumes_at
  }
}

// Returns a copy of the slots for a band to begin from. Partway up one, no loop has an origin.
pub fn with_origins(motif: Motif, row: Size, slots: [Slot]) -> List<Slot> {
  claim only_columns_differ(result, slots)

  var marked = copy slots
  if motif.begins_band(row) {
    for at, edit slot in marked { slot.origin = at }
  }

  marked
}

// Gives loops the columns that follow each other from `first`, which may be in any repeat.
fn number_from(motif: Motif, edit slots: [Slot], first: Int) {
  claim only_columns_differ(slots, old slots)

  for at, edit slot in slots { slot.column = (first + at).floor_mod(motif.width) }
}

// Takes spare loops into the motif wherever it can carry on unbroken, so that a fabric gains
// repeats as it widens. Loops that already have a column keep it.
pub fn extend_motif(motif: Motif, edit slots: [Slot]) {
  claim only_columns_differ(slots, old slots)

  var start = 0          // Where the run of spare loops that we're in began.
  var next: Int? = none  // The column that would follow the loops before that run.
  for at in 0..slots.size {
    (first, end) = slots[at].columns(motif) else continue
    if next is some(column) {
      if start < at { fill_gap(motif, edit slots[start..at], column, first) }
    } else {
      number_from(motif, edit slots[..at], first - at)
    }

    start = at + 1
    next = end
  }

  number_from(motif, edit slots[start..], next else 0)
}

// Returns the first of the columns that a loop stands for, and the one after the last. A loop
// that's partway up a leaf stands for all of that leaf's, and a spare one for none.
pub fn Slot.columns(self, motif: Motif) -> (Int, Int)? {
  if @column is some(column) { return (column, column + 1) }
  opening = try @inside
  (opening.column, opening.column + opening.block(motif).width)
}

// Fills a gap, if there's room for the columns from `first` up to `end`, and adds as many more
// repeats as fit. What's left over stays spare, in a place where it splits no figure.
fn fill_gap(motif: Motif, edit gap: [Slot], first: Int, end: Int) {
  claim only_columns_differ(gap, old gap)

  missing = (end - first).floor_mod(motif.width)
  if gap.size < missing { return }
  left_over = (gap.size - missing) % motif.width
  filled = gap.size - left_over
  var seam = 0
  while seam < filled and not motif.is_seam((first + seam) % motif.width) { seam += 1 }
  number_from(motif, edit gap[..seam], first)
  number_from(motif, edit gap[seam + left_over..], first + seam)
}

// Returns, for each loop, how many from it on have columns that follow each other in one repeat. A
// block that starts at a loop has all of its columns if it's no wider than that.
pub fn streaks_of<T>(loops: [T], column_of: pure fn(T) -> Column?) -> List<Size> {
  claim result.size == loops.size and every at, streak in result {
    at + streak <= loops.size
      and every next in at..at + streak { column_of(loops[next]) is not none }
  }

  var streaks = List<Size>.filled(loops.size, 0)
  for at in reverse 0..loops.size {
    column = column_of(loops[at]) else continue
    goes_on = at + 1 < loops.size and column_of(loops[at + 1]) == column + 1
    streaks[at] = if goes_on { streaks[at + 1] + 1 } else { 1 }
  }

  streaks
}

// Returns the slots for the loops that a shaping stitch makes from `slots`. A decrease gives up the
// columns that matter least, so one that merges a spare loop into a cable leaves the cable whole.
pub fn after_shaping(stitch: Stitch, way: Way, slots: [Slot], sites: [Site]) -> List<Slot> {
  claim result.size == stitch.produces
  claim every slot in result { slots.has(slot) or slot == Slot { column: none } }

  var kept = List.filled_by(slots.size, at => at)
  kept.retain(at => not loses_needed(stitch, way, sites, at))
  kept.sort_by(at => (not sites[at].is_needed, slots[at].column is none))
  kept.truncate(stitch.produces)
  made = kept.sorted().map(at => slots[at])
  spares = List.filled(stitch.produces - made.size, Slot { column: none })
  if way is :adds_before { spares + made } else { made + spares }
}

// Returns the slots for the loops that an edge makes, given all of those on the needle. From the
// edge's inner end, they take the places of the loops that it took, and the rest carry the motif
// on.
pub fn after_edge(motif: Motif, edge: Edge, slots: [Slot]) -> List<Slot> {
  claim result.size == edge.strip.produces
  claim every slot in result {
    slots[edge.start..edge.end()].has(slot) or (slot.inside is none and slot.resumes_at == 0)
  }

  taken = slots[edge.start..edge.end()]
  kept = min(taken.size, edge.strip.produces)
  var extra = List.filled(edge.strip.produces - kept, Slot { column: none })
  match edge.side {
    :right => {
      if first_column(motif, slots[edge.start..]) is some(column) {
        number_from(motif, edit extra, column - extra.size)
      }

      extra + taken.last_items(kept)
    }
    :left => {
      if column_after(motif, slots[..edge.end()]) is some(column) {
        number_from(motif, edit extra, column)
      }

      taken.first_items(kept) + extra
    }
  }
}

// Returns where the first of these loops stands, counting back from the first that isn't spare.
// That may be in an earlier repeat.
fn first_column(motif: Motif, slots: [Slot]) -> Int? {
  for at, slot in slots {
    if slot.columns(motif) is some((first, _)) { return first - at }
  }

  none
}

// Returns where a loop after these would stand, counting on from the last that isn't spare. That
// may be in a later repeat.
fn column_after(motif: Motif, slots: [Slot]) -> Int? {
  for at, slot in reverse slots {
    if slot.columns(motif) is some((_, end)) { return end + slots.size - 1 - at }
  }

  none
}
