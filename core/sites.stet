// Describes the loops that a row works, for the search that shapes it.

import ./blocks { Column, Counts, Kind }
import ./figures { Need }
import ./motif { Motif }
import ./needle { Slot, streaks_of }
import ./network { Side }
import ./openings { Opening, ladder_at }

// What the search needs to know about one of the loops that the row works.
pub data Site {
  // Where the loop is on the needle, counted as the figures are.
  position: Size = 0,
  // The most loops that a stitch which starts here may consume.
  room: Size,
  // The lace or cable that starts here in this row, and the row of a leaf that does.
  flat: Counts? = none,
  leaf: Counts? = none,
  // The ladder that may begin on each side of this loop, in the order of `Side.all`.
  ladders: [Ladder?; 2] = [none, none],
  is_in_block: Bool = false,
  // Whether that block is a leaf which was begun in an earlier row.
  is_in_open_leaf: Bool = false,
  // Whether lace or a cable needs this loop, in this row or another.
  is_needed: Bool = false,
  // Whether it also needs the next loop to stay right beside this one.
  is_tied_to_next: Bool = false,
}

pub fn Site.ladder(self, side: Side) -> Ladder? { @ladders[Int(side)] }

// The first row of a dropped stitch, which consumes nothing.
pub data Ladder { origin: Size, column: Column, produces: Size }

// Describes loops that lie side by side: what's needed of them, and which figures have all their
// loops there, and so can be worked in this row unless they're barred.
pub fn sites_for(
  motif: Motif,
  row: Size,
  slots: [Slot],
  needs: [Need],
  barred: Set<Opening>,
) -> List<Site> {
  claim describe(result, motif, row, slots) and have_true_ladders(result, motif, row)

  var sites = List.filled_by(slots.size, at => Site {
    position: needs[at].position,
    room: slots.size - at,
    is_needed: needs[at].is_needed,
    is_tied_to_next: needs[at].is_tied_to_next,
  })

  streaks = streaks_of(slots, slot => slot.column)
  for at, slot in slots {
    column = slot.column else continue
    if motif.block_at(row, column, :flat) is some(block)
        and block.is_figure()
        and block.width <= streaks[at] {
      sites[at].flat = block.rows[0].counts()
      mark_in_block(edit sites[at..at + block.width])
    }

    if motif.block_at(row, column, :leaf) is some(block)
        and block.width <= streaks[at]
        and slot.origin is some(origin)
        and not barred.has(Opening { row, origin, column }) {
      sites[at].leaf = block.rows[0].counts()
      mark_in_block(edit sites[at..at + block.width])
    }
  }

  var start = 0
  groups = slots.chunks_by(slot => slot.inside)
  for index, group in groups {
    invariant 0 <= start <= slots.size
      and groups[index..] == slots[start..].chunks_by(slot => slot.inside)

    prove start + group.size <= slots.size and group == slots[start..start + group.size]
    prove every slot in group { slot.inside == group[0].inside }

    // A leaf that's been cut short may have too few loops, or have missed its last row.
    if group[0].inside is some(opening)
        and opening.block(motif).rows.get(row - opening.row) is some(strip)
        and strip.consumes == group.size {
      sites[start].leaf = strip.counts()
      mark_in_block(edit sites[start..start + group.size])
      for edit site in sites[start..start + group.size] { site.is_in_open_leaf = true }
    }

    start += group.size
  }

  if motif.begins_a_ladder(row) { mark_ladders(motif, row, slots, barred, edit sites) }
  sites
}

// Notes the ladders that may begin beside each loop, or beside a leaf that's open there.
fn mark_ladders(motif: Motif, row: Size, slots: [Slot], barred: Set<Opening>, edit sites: [Site]) {
  proved require describe(sites, motif, row, slots) and have_true_ladders(sites, motif, row)
  claim describe(sites, motif, row, slots) and have_true_ladders(sites, motif, row)

  for at, slot in slots {
    origin = (slot.origin else slot.inside?.origin) else continue
    (first, end) = slot.columns(motif) else continue
    if first == end { continue }
    if slot.inside is none or slots.get(at - 1)?.inside != slot.inside {
      sites[at].ladders[Int(Side.right)] = free_ladder(motif, row, origin, first, barred)
    }

    if end == motif.width and (slot.inside is none or slots.get(at + 1)?.inside != slot.inside) {
      sites[at].ladders[Int(Side.left)] = free_ladder(motif, row, origin, end, barred)
    }
  }
}

fn free_ladder(
  motif: Motif,
  row: Size,
  origin: Size,
  column: Column,
  barred: Set<Opening>,
) -> Ladder? {
  claim if result is some(ladder) { is_ladder(motif, row, ladder) }

  opening = try ladder_at(motif, row, origin, column)
  if barred.has(opening) { return none }
  Ladder { origin, column, produces: opening.strip(motif, row).produces }
}

fn mark_in_block(edit sites: [Site]) {
  claim every at, site in sites { site == Site { ..(old sites)[at], is_in_block: true } }

  for edit site in sites { site.is_in_block = true }
}

// Says whether a block with these counts can be worked on the first of the slots.
pub spec fn has_block(motif: Motif, row: Size, slots: [Slot], kind: Kind, counts: Counts) -> Bool {
  0 < counts.consumes <= slots.size
    and slots[0].pair(motif, row, kind) is some(pair)
    and pair.block.rows.get(row - pair.begun) is some(strip)
    and strip.consumes == counts.consumes
    and strip.produces == counts.produces
    and every slot in slots[..counts.consumes] { slot.inside == slots[0].inside }
}

// Says whether a site tells the search the truth about the blocks on the first of the slots.
pub spec fn has_blocks(motif: Motif, row: Size, slots: [Slot], site: Site) -> Bool {
  (if site.flat is some(counts) { has_block(motif, row, slots, :flat, counts) })
    and if site.leaf is some(counts) { has_block(motif, row, slots, :leaf, counts) }
}

pub spec fn is_ladder(motif: Motif, row: Size, ladder: Ladder) -> Bool {
  motif.block(row, ladder.column, :ladder) is some(block)
    and block.rows[0].produces == ladder.produces
}

pub spec fn have_true_ladders(sites: [Site], motif: Motif, row: Size) -> Bool {
  every site in sites {
    every side: Side {
      if site.ladder(side) is some(ladder) { is_ladder(motif, row, ladder) }
    }
  }
}

// Says whether the sites tell the search the truth about loops that lie side by side.
pub spec fn describe(sites: [Site], motif: Motif, row: Size, slots: [Slot]) -> Bool {
  sites.size == slots.size and every at, site in sites {
    site.room == slots.size - at and has_blocks(motif, row, slots[at..], site)
  }
}
