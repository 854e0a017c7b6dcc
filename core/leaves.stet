// Finds the leaves in a band of the motif, and tells them from the stitches around them.
//
// A piece that can't be cut from bottom to top may still have more in it than one leaf. A cable may
// cross where a leaf has closed, or tie two leaves together that never share a loop. So a leaf is
// the narrowest patch around an increase or a decrease that gives back as many loops as it takes.
// Leaves are added until the stitches between them keep their width in each row. Those are lace,
// cables and ribs.

import ./lace
import ./motif { Column, Strip }
import ./patches { Finder, Patch, Totals, Wall, patch_of }

// `runs` are the stitches between the leaves. Each is in one row, and keeps its width. `panels`
// have leaves in them, and can't be cut from bottom to top without cutting a stitch or some lace.
pub data Cuts { leaves: List<Patch>, runs: List<Patch>, panels: List<Patch> }

// Cuts up a band, given the walls that divide it into pieces, with one at each end.
pub fn cut(band: [Strip], walls: [Wall]) -> Cuts {
  totals = band.map(row => patches.totals_of(row))
  whole = patch_of(totals, 0, walls[0], walls[walls.size - 1])
  found = pieces_between(totals, walls).flat_map(piece => search(totals, piece))
  leaves = placed(totals, whole, lace.without_lace(totals, placed(totals, whole, found)))
  gaps = gaps_by_row(totals, whole, leaves)
  panels = pieces_between(totals, walls.filter(wall => is_clear(totals, gaps, wall)))
  var cuts = Cuts { leaves: [], runs: runs_in(totals, gaps), panels: [] }
  for at, inside in leaves_by_piece(panels, leaves) {
    if inside.is_empty() { continue }

    // A block is tracked by its loops. A stitch that's dropped and then made again has none in
    // between, so the whole panel carries it. Its runs are still there for wherever that's left
    // out.
    if inside.any(leaf => has_a_row_without_loops(totals, leaf)) {
      cuts.leaves.push(panels[at])
    } else {
      cuts.leaves.extend(inside)
    }

    cuts.panels.push(panels[at])
  }

  cuts
}

fn pieces_between(totals: [Totals], walls: [Wall]) -> List<Patch> {
  List.filled_by(walls.size - 1, at => Patch {
    ..patch_of(totals, 0, walls[at], walls[at + 1]),
    column: totals[0].width(0, walls[at][0]),
  })
}

// Says whether a wall runs through no leaf and no lace.
fn is_clear(totals: [Totals], gaps: [List<Gap>], wall: Wall) -> Bool {
  for row, at in wall {
    gap = gap_at(gaps[row], at)
    if at > gap.end or totals[row].change(gap.start, at) != 0 { return false }
  }

  true
}

fn leaves_by_piece(pieces: [Patch], leaves: [Patch]) -> List<List<Patch>> {
  var inside = List.filled(pieces.size, List<Patch>())
  for leaf in leaves {
    inside[pieces.partition_point(piece => piece.far[leaf.row] <= leaf.near[0])].push(leaf)
  }

  inside
}

fn has_a_row_without_loops(totals: [Totals], leaf: Patch) -> Bool {
  for at in 1..leaf.height() {
    if totals[leaf.row + at].width(leaf.near[at], leaf.far[at]) == 0 { return true }
  }

  false
}

// A row's stitches from `start` up to `end`, between two leaves or the ends of the row. It may be
// empty. Its column leaves out the extra loops of the leaves that are open before it.
data Gap { start: Size, end: Size, column: Column }

// Returns the gaps that some leaves leave in a row of `area`, in order.
fn gaps_in(totals: [Totals], area: Patch, row: Size, leaves: [Patch]) -> List<Gap> {
  var open = leaves.filter_map(leaf => {
    (start, end) = try leaf.span(row)
    if leaf.height() > 1 { (start, end, leaf.width) } else { none }
  })

  open.sort()
  var gaps = List<Gap>(), start = area.near[row - area.row], column = 0
  for (from, to, width) in open {
    gaps.push(Gap { start, end: from, column })
    column += totals[row].width(start, from) + width
    start = to
  }

  gaps + [Gap { start, end: area.far[row - area.row], column }]
}

fn gaps_by_row(totals: [Totals], whole: Patch, leaves: [Patch]) -> List<List<Gap>> {
  List.filled_by(totals.size, row => gaps_in(totals, whole, row, leaves))
}

// Returns the last gap that starts at or before a place between a row's stitches.
fn gap_at(gaps: [Gap], at: Size) -> Gap { gaps[gaps.partition_point(gap => gap.start <= at) - 1] }

fn runs_in(totals: [Totals], gaps: [List<Gap>]) -> List<Patch> {
  var runs = List<Patch>()
  for row, own in gaps {
    for gap in own.filter(gap => gap.start < gap.end) {
      runs.push(Patch { ..patch_of(totals, row, [gap.start], [gap.end]), column: gap.column })
    }
  }

  runs
}

// Gives leaves their columns, and puts them in order along the row. Dropped stitches that are open
// side by side become one, since nothing else would keep them in order.
fn placed(totals: [Totals], whole: Patch, take leaves: List<Patch>) -> List<Patch> {
  gaps = gaps_by_row(totals, whole, leaves)
  for edit leaf in leaves {
    gap = gap_at(gaps[leaf.row], leaf.near[0])
    leaf.column = gap.column + totals[leaf.row].width(gap.start, leaf.near[0])
  }

  leaves.sort_by(leaf => (leaf.column, leaf.width, leaf.row))
  var joined = List<Patch>()
  for leaf in take leaves {
    if edit joined.last() is some(last)
        and (last.column, last.width, leaf.width) == (leaf.column, 0, 0)
        and leaf.row < last.end() {
      take_in(edit last, leaf)
    } else {
      joined.push(leaf)
    }
  }

  joined
}

// Adds a patch that starts in one of a ladder's rows to it.
fn take_in(edit ladder: Patch, other: Patch) {
  for at in 0..other.height() {
    own = other.row + at - ladder.row
    if own == ladder.height() {
      ladder.near.push(other.near[at])
      ladder.far.push(other.far[at])
    } else {
      ladder.near[own] = min(ladder.near[own], other.near[at])
      ladder.far[own] = max(ladder.far[own], other.far[at])
    }
  }
}

// Adds leaves to a piece, from the bottom up, until each of its gaps keeps its width.
fn search(totals: [Totals], piece: Patch) -> List<Patch> {
  var finder = Finder(totals, piece), row = piece.row
  while row < piece.end() {
    gaps = gaps_in(totals, piece, row, finder.found)
    gap = gaps.first_where(gap => totals[row].change(gap.start, gap.end) != 0) else {
      row += 1
      continue
    }

    // A leaf should account for the difference. Each pair takes in a seed, so they run out.
    change = totals[row].change(gap.start, gap.end)
    seeds = finder.seeds(row, gap.start, gap.end)
    leaves = finder.leaves_from(seeds)
    best = leaves.min_by(leaf => ((change - leaf.changes(totals)[0]).abs(), leaf.width))
    pair = if best is some(leaf) { copy leaf } else { finder.pair_around(seeds[0]) }
    row = pair.row
    _ = finder.offer(pair)
  }

  finder.found.flat_map(pair => leaves_in(totals, pair))
}

// A pair that has taken in another may turn out to be back to its width partway up. Then the rows
// below that and above it are each searched by themselves.
fn leaves_in(totals: [Totals], pair: Patch) -> List<Patch> {
  var leaves = List<Patch>(), first = 0, extra = 0
  for at, change in pair.changes(totals) {
    extra += change
    if extra != 0 { continue }
    if first < at {
      if at + 1 - first == pair.height() { return [pair] }
      (near, far) = (copy pair.near[first..=at], copy pair.far[first..=at])
      part = patch_of(totals, pair.row + first, near, far)
      leaves.append(search(totals, part))  // allow(may-not-terminate): it has fewer rows.
    }

    first = at + 1
  }

  leaves
}
