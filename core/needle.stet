// Remembers where each live loop stands in the motif. Since that travels with the loop, and isn't
// worked out from its position, the motif stays stacked on itself whatever happens beside it.

import ./blocks { Block, Column, Counts, Kind, Strip }
import ./edges { Edge }
import ./figures { Figure }
import ./motif { Motif }
import ./network { Side }
import ./pairs { Pair }
import ./pattern { Alignment }
import ./set_aside { Fate }
import ./sites { Ladder, Site }
import ./spacing/choices { Way, loses_needed }
import ./stitch { Stitch }

// A live loop. A spare one, which shaping added, has no column and is worked plain.
pub data Slot {
  column: Column?,
  // Set in place of the column while the loop is partway up a leaf.
  inside: Opening? = none,
  // Where its column was on the needle as the band began. No leaf starts at a loop that's newer
  // than that.
  origin: Size? = none,
  // The row in which the loop is next worked, or none if it's held to the end.
  resumes_at: Int? = 0,
} where column is none or inside is none

// Says whether the loop is still held in a row.
pub spec fn Slot.waits(self, row: Int) -> Bool {
  if @resumes_at is some(due) { row < due }
}

// Where a leaf was begun. It's known by its first loop's origin, which stays the same however the
// rows below are worked, and a ladder by that of the loop beside it. Here and in a Slot, rows are
// the fabric's and are counted from 0.
pub data Opening { row: Size, origin: Size, column: Column, kind: Kind = :leaf }

// Returns the leaf that the loop is partway up.
pub spec fn Slot.label(self, motif: Motif) -> Pair? { (try @inside).pair(motif) }

pub spec fn labels(motif: Motif, slots: [Slot]) -> [Pair?] { slots.map(slot => slot.label(motif)) }

pub spec fn Opening.pair(self, motif: Motif) -> Pair? {
  Pair { block: try motif.block(@row, @column, @kind), begun: @row }
}

// Says whether each leaf that these loops are inside was begun before a row.
pub spec fn are_begun_before(slots: [Slot], row: Int) -> Bool {
  every slot in slots {
    if slot.inside is some(opening) { opening.row < row }
  }
}

pub fn Opening.block(self, motif: Motif) -> read Block {
  motif.block_at(@row, @column, @kind) else panic("a leaf is only begun where the motif has one")
}

// Returns the leaf's stitches for a row.
pub fn Opening.strip(self, motif: Motif, row: Size) -> read Strip { @block(motif).rows[row - @row] }

// Returns the slots for the loops that the leaf makes in a row.
pub fn Opening.slots_after(self, motif: Motif, row: Size) -> List<Slot> {
  claim if @strip(motif, row) returns strip { result.size == strip.produces }
  claim every slot in result { not slot.waits(row) }
  claim motif.block(@row, @column, @kind) is some(block) and every slot in result {
    if row + 1 == @row + block.rows.size { slot.inside is none } else { slot.inside == self }
  }

  block = @block(motif)
  if row + 1 == @row + block.rows.size {
    List.filled_by(block.width, at => Slot { column: @column + at, origin: @origin + at })
  } else {
    List.filled(@strip(motif, row).produces, Slot { column: none, inside: self })
  }
}

// The motif is aligned without the `right` and `left` loops at the ends, and runs on under them.
pub fn cast_on(
  motif: Motif,
  count: Size,
  alignment: Alignment,
  right: Size,
  left: Size,
) -> List<Slot> {
  claim result.size == count
    and every slot in result { slot.resumes_at == 0 and slot.inside is none }

  margin = match alignment {
    :start => 0
    :center => (count - right - left) % motif.width / 2
  }

  var slots = List.filled(count, Slot { column: none })
  number_from(motif, edit slots, -(right + margin))
  slots
}

pub spec fn only_columns_differ(slots: [Slot], others: [Slot]) -> Bool {
  slots.size == others.size and every at, slot in slots {
    slot.inside == others[at].inside and slot.resumes_at == others[at].resumes_at
  }
}

// Returns a copy of the slots for a band to begin from. Partway up one, no loop has an origin.
pub fn with_origins(motif: Motif, row: Size, slots: [Slot]) -> List<Slot> {
  claim only_columns_differ(result, slots)

  var marked = copy slots
  if motif.begins_band(row) {
    for at, edit slot in marked { slot.origin = at }
  }

  marked
}

// Gives loops the columns that follow each other from `first`, which may be in any repeat.
fn number_from(motif: Motif, edit slots: [Slot], first: Int) {
  claim only_columns_differ(slots, old slots)

  for at, edit slot in slots { slot.column = (first + at).floor_mod(motif.width) }
}

// Takes spare loops into the motif wherever it can carry on unbroken, so that a fabric gains
// repeats as it widens. Loops that already have a column keep it.
pub fn extend_motif(motif: Motif, edit slots: [Slot]) {
  claim only_columns_differ(slots, old slots)

  var start = 0          // Where the run of spare loops that we're in began.
  var next: Int? = none  // The column that would follow the loops before that run.
  for at in 0..slots.size {
    (first, end) = slots[at].columns(motif) else continue
    if next is some(column) {
      if start < at { fill_gap(motif, edit slots[start..at], column, first) }
    } else {
      number_from(motif, edit slots[..at], first - at)
    }

    start = at + 1
    next = end
  }

  number_from(motif, edit slots[start..], next else 0)
}

// Returns the first of the columns that a loop stands for, and the one after the last. A loop
// that's partway up a leaf stands for all of that leaf's, and a spare one for none.
fn Slot.columns(self, motif: Motif) -> (Int, Int)? {
  if @column is some(column) { return (column, column + 1) }
  opening = try @inside
  (opening.column, opening.column + opening.block(motif).width)
}

// Fills a gap, if there's room for the columns from `first` up to `end`, and adds as many more
// repeats as fit. What's left over stays spare, in a place where it splits no figure.
fn fill_gap(motif: Motif, edit gap: [Slot], first: Int, end: Int) {
  claim only_columns_differ(gap, old gap)

  missing = (end - first).floor_mod(motif.width)
  if gap.size < missing { return }
  left_over = (gap.size - missing) % motif.width
  filled = gap.size - left_over
  var seam = 0
  while seam < filled and not motif.is_seam((first + seam) % motif.width) { seam += 1 }
  number_from(motif, edit gap[..seam], first)
  number_from(motif, edit gap[seam + left_over..], first + seam)
}

// Returns the leaves that start in a row and have all of their columns among the slots that its
// band begins with, in order.
pub fn leaf_openings(motif: Motif, row: Size, slots: [Slot]) -> List<Opening> {
  var openings = List<Opening>()
  for at, slot in slots {
    column = slot.column else continue
    if ladder_at(motif, row, at, column) is some(ladder) { openings.push(ladder) }
    if motif.block_at(row, column, :leaf) is some(block) and has_columns(slots[at..], block.width) {
      openings.push(Opening { row, origin: at, column })
    }

    if column + 1 == motif.width and ladder_at(motif, row, at, motif.width) is some(ladder) {
      openings.push(ladder)
    }
  }

  openings
}

// Says whether the first `width` loops have columns that follow each other.
pub fn has_columns(slots: [Slot], width: Size) -> Bool {
  column = slots[0].column else return false
  for offset in 1..width {
    if slots.get(offset)?.column != column + offset { return false }
  }

  true
}

fn ladder_at(motif: Motif, row: Size, origin: Size, column: Column) -> Opening? {
  _ = try motif.block_at(row, column, :ladder)
  Opening { row, origin, column, kind: :ladder }
}

// Returns whether the leaf is a ladder that comes after the loop that it's made beside.
pub fn Opening.trails(self, motif: Motif) -> Bool { @column == motif.width }

// Returns the block that this loop is inside, or that would start at it in a row.
pub spec fn Slot.pair(self, motif: Motif, row: Size, kind: Kind) -> Pair? {
  if @inside is some(opening) {
    return if kind is :leaf { opening.pair(motif) } else { none }
  }

  Pair { block: try motif.block(row, try @column, kind), begun: row }
}

// Says whether a block with these counts can be worked on the first of the slots.
pub spec fn has_block(motif: Motif, row: Size, slots: [Slot], kind: Kind, counts: Counts) -> Bool {
  0 < counts.consumes <= slots.size
    and slots[0].pair(motif, row, kind) is some(pair)
    and pair.block.rows.get(row - pair.begun) is some(strip)
    and strip.consumes == counts.consumes
    and strip.produces == counts.produces
    and every slot in slots[..counts.consumes] { slot.inside == slots[0].inside }
}

// Says whether a site tells the search the truth about the blocks on the first of the slots.
pub spec fn has_blocks(motif: Motif, row: Size, slots: [Slot], site: Site) -> Bool {
  (if site.flat is some(counts) { has_block(motif, row, slots, :flat, counts) })
    and if site.leaf is some(counts) { has_block(motif, row, slots, :leaf, counts) }
}

pub spec fn is_ladder(motif: Motif, row: Size, ladder: Ladder) -> Bool {
  motif.block(row, ladder.column, :ladder) is some(block)
    and block.rows[0].produces == ladder.produces
}

pub spec fn have_true_ladders(sites: [Site], motif: Motif, row: Size) -> Bool {
  every site in sites {
    every side: Side {
      if site.ladder(side) is some(ladder) { is_ladder(motif, row, ladder) }
    }
  }
}

// Says whether the sites tell the search the truth about loops that lie side by side.
pub spec fn describe(sites: [Site], motif: Motif, row: Size, slots: [Slot]) -> Bool {
  sites.size == slots.size and every at, site in sites {
    site.room == slots.size - at and has_blocks(motif, row, slots[at..], site)
  }
}

// A loop may be needed by lace or a cable, in any row of the motif, which may also need the next
// loop to stay right beside it.
pub data Need { position: Size, is_needed: Bool = false, is_tied_to_next: Bool = false }

// The loops from `start` up to `end` will be worked again in this column, if there is one.
data Outlook { column: Column?, start: Size, end: Size }

// Returns the columns that the needle will have once its holds and leaves have ended.
fn outlooks_of(motif: Motif, slots: [Slot], fates: [Fate]) -> List<Outlook> {
  var outlooks = List<Outlook>(), start = 0
  for group in slots.chunks_by(slot => slot.inside) {
    end = start + group.size
    if group[0].inside is some(opening) {
      for at in 0..opening.block(motif).width {
        outlooks.push(Outlook { column: opening.column + at, start, end })
      }
    } else {
      for at in start..end {
        is_gone = fates[at] is :finish or slots[at].resumes_at is none
        column = if is_gone { none } else { slots[at].column }
        outlooks.push(Outlook { column, start: at, end: at + 1 })
      }
    }

    start = end
  }

  outlooks
}

// Returns the figures on the needle. One counts if it will have all of its loops, even though some
// are held just now, or are partway up a leaf.
pub fn figures_on(motif: Motif, slots: [Slot], fates: [Fate]) -> List<Figure> {
  outlooks = outlooks_of(motif, slots, fates)
  var figures = List<Figure>()
  var run = 0  // How many columns, from this one on, follow each other.
  for at, outlook in reverse outlooks {
    column = outlook.column else continue
    run = if at + 1 < outlooks.size and outlooks[at + 1].column == column + 1 { run + 1 } else { 1 }
    for width in motif.figures_from(column) {
      if width <= run {
        figures.push(Figure { start: outlook.start, end: outlooks[at + width - 1].end })
      }
    }
  }

  figures.reverse()

  // An open ladder has no columns, but its loops are needed just as a leaf's are.
  var start = 0
  for group in slots.chunks_by(slot => slot.inside) {
    if group[0].inside?.kind == :ladder { figures.push(Figure { start, end: start + group.size }) }
    start += group.size
  }

  figures.sort_by(figure => figure.start)
  figures
}

// Returns what some figures need of each of `count` loops.
pub fn needs_of(figures: [Figure], count: Size) -> List<Need> {
  var needs = List.filled_by(count, at => Need { position: at })
  for figure in figures {
    for edit need in needs[figure.start..figure.end] { need.is_needed = true }
    for edit need in needs[figure.start..figure.end - 1] { need.is_tied_to_next = true }
  }

  needs
}

// Describes loops that lie side by side: what's needed of them, and which figures have all their
// loops there, and so can be worked in this row unless they're barred.
pub fn sites_for(
  motif: Motif,
  row: Size,
  slots: [Slot],
  needs: [Need],
  barred: Set<Opening>,
) -> List<Site> {
  claim describe(result, motif, row, slots) and have_true_ladders(result, motif, row)

  var sites = List.filled_by(slots.size, at => Site {
    position: needs[at].position,
    room: slots.size - at,
    is_needed: needs[at].is_needed,
    is_tied_to_next: needs[at].is_tied_to_next,
  })

  var run = 0  // How many loops, from this one on, have columns that follow each other.
  for at, slot in reverse slots {
    invariant if at < slots.size and slots[at].column is not none {
      0 <= run <= slots.size - at and every next in at..at + run { slots[next].inside is none }
    }

    column = slot.column else continue
    run = if at + 1 < slots.size and slots[at + 1].column == column + 1 { run + 1 } else { 1 }
    if motif.block_at(row, column, :flat) is some(block)
        and block.is_figure()
        and block.width <= run {
      sites[at].flat = block.rows[0].counts()
      mark_in_block(edit sites[at..at + block.width])
    }

    if motif.block_at(row, column, :leaf) is some(block)
        and block.width <= run
        and slot.origin is some(origin)
        and not barred.has(Opening { row, origin, column }) {
      sites[at].leaf = block.rows[0].counts()
      mark_in_block(edit sites[at..at + block.width])
    }
  }

  var start = 0
  groups = slots.chunks_by(slot => slot.inside)
  for index, group in groups {
    invariant 0 <= start <= slots.size
      and groups[index..] == slots[start..].chunks_by(slot => slot.inside)

    prove start + group.size <= slots.size and group == slots[start..start + group.size]
    prove every slot in group { slot.inside == group[0].inside }

    // A leaf that's been cut short may have too few loops, or have missed its last row.
    if group[0].inside is some(opening)
        and opening.block(motif).rows.get(row - opening.row) is some(strip)
        and strip.consumes == group.size {
      sites[start].leaf = strip.counts()
      mark_in_block(edit sites[start..start + group.size])
      for edit site in sites[start..start + group.size] { site.is_in_open_leaf = true }
    }

    start += group.size
  }

  if motif.begins_a_ladder(row) { mark_ladders(motif, row, slots, barred, edit sites) }
  sites
}

// Notes the ladders that may begin beside each loop, or beside a leaf that's open there.
fn mark_ladders(motif: Motif, row: Size, slots: [Slot], barred: Set<Opening>, edit sites: [Site]) {
  proved require describe(sites, motif, row, slots) and have_true_ladders(sites, motif, row)
  claim describe(sites, motif, row, slots) and have_true_ladders(sites, motif, row)

  for at, slot in slots {
    origin = (slot.origin else slot.inside?.origin) else continue
    (first, end) = slot.columns(motif) else continue
    if first == end { continue }
    if slot.inside is none or slots.get(at - 1)?.inside != slot.inside {
      sites[at].ladders[Int(Side.right)] = free_ladder(motif, row, origin, first, barred)
    }

    if end == motif.width and (slot.inside is none or slots.get(at + 1)?.inside != slot.inside) {
      sites[at].ladders[Int(Side.left)] = free_ladder(motif, row, origin, end, barred)
    }
  }
}

fn free_ladder(
  motif: Motif,
  row: Size,
  origin: Size,
  column: Column,
  barred: Set<Opening>,
) -> Ladder? {
  claim if result is some(ladder) { is_ladder(motif, row, ladder) }

  opening = try ladder_at(motif, row, origin, column)
  if barred.has(opening) { return none }
  Ladder { origin, column, produces: opening.strip(motif, row).produces }
}

fn mark_in_block(edit sites: [Site]) {
  claim every at, site in sites { site == Site { ..(old sites)[at], is_in_block: true } }

  for edit site in sites { site.is_in_block = true }
}

// Returns the slots for the loops that a shaping stitch makes from `slots`. A decrease gives up the
// columns that matter least, so one that merges a spare loop into a cable leaves the cable whole.
pub fn after_shaping(stitch: Stitch, way: Way, slots: [Slot], sites: [Site]) -> List<Slot> {
  claim result.size == stitch.produces
  claim every slot in result { slots.has(slot) or slot == Slot { column: none } }

  var kept = List.filled_by(slots.size, at => at)
  kept.retain(at => not loses_needed(stitch, way, sites, at))
  kept.sort_by(at => (not sites[at].is_needed, slots[at].column is none))
  kept.truncate(stitch.produces)
  made = kept.sorted().map(at => slots[at])
  spares = List.filled(stitch.produces - made.size, Slot { column: none })
  if way is :adds_before { spares + made } else { made + spares }
}

// Returns the slots for the loops that an edge makes, given all of those on the needle. From the
// edge's inner end, they take the places of the loops that it took, and the rest carry the motif
// on.
pub fn after_edge(motif: Motif, edge: Edge, slots: [Slot]) -> List<Slot> {
  claim result.size == edge.strip.produces
  claim every slot in result {
    slots[edge.start..edge.end()].has(slot) or (slot.inside is none and slot.resumes_at == 0)
  }

  taken = slots[edge.start..edge.end()]
  kept = min(taken.size, edge.strip.produces)
  var extra = List.filled(edge.strip.produces - kept, Slot { column: none })
  match edge.side {
    :right => {
      if first_column(motif, slots[edge.start..]) is some(column) {
        number_from(motif, edit extra, column - extra.size)
      }

      extra + taken.last_items(kept)
    }
    :left => {
      if column_after(motif, slots[..edge.end()]) is some(column) {
        number_from(motif, edit extra, column)
      }

      taken.first_items(kept) + extra
    }
  }
}

// Returns where the first of these loops stands, counting back from the first that isn't spare.
// That may be in an earlier repeat.
fn first_column(motif: Motif, slots: [Slot]) -> Int? {
  for at, slot in slots {
    if slot.columns(motif) is some((first, _)) { return first - at }
  }

  none
}

// Returns where a loop after these would stand, counting on from the last that isn't spare. That
// may be in a later repeat.
fn column_after(motif: Motif, slots: [Slot]) -> Int? {
  for at, slot in reverse slots {
    if slot.columns(motif) is some((_, end)) { return end + slots.size - 1 - at }
  }

  none
}
