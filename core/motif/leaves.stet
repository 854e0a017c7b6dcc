// Finds the leaves in a band of the motif, and tells them from the stitches around them.
//
// A piece that can't be cut from bottom to top may still have more in it than one leaf. A cable may
// cross where a leaf has closed, or tie two leaves together that never share a loop. So a leaf is
// the narrowest region around an increase or a decrease that gives back as many loops as it takes.
// Leaves are added until the stitches between them keep their width in each row. Those are lace,
// cables and ribs.

import ./gaps { Gap, gap_at, gaps_by_row, gaps_in, open_in }
import ./lace
import ./regions { Finder, Region, Totals, region_of }

// Each piece is searched by itself, and the rule for lace is put to all of their leaves. That
// misses lace that has a leaf in among it, so the pieces that still have leaves are searched again,
// together. The second answer is taken if it has fewer stitches in leaves.
pub fn find_leaves(totals: [Totals], whole: Region, pieces: [Region]) -> List<Region> {
  apart = real_leaves(totals, whole, pieces.flat_map(piece => search_alone(totals, piece)))
  if apart.all(leaf => increases_first(totals, leaf))
      or pieces.count(piece => not keeps_width(totals, piece)) < 2 {
    return apart
  }

  hosts = by_piece(pieces, apart).map(inside => not inside.is_empty())
  together = real_leaves(totals, whole, search(totals, whole, pieces, hosts))
  if stitches_in(together) < stitches_in(apart) { together } else { apart }
}

fn real_leaves(totals: [Totals], whole: Region, take found: List<Region>) -> List<Region> {
  all = placed(totals, whole, found)
  count = all.size
  real = lace.without_lace(totals, all)
  if real.size == count { real } else { placed(totals, whole, real) }
}

// Says whether a leaf's increases are all in rows below its decreases. If all leaves are like that,
// none has half of some lace in it, since one of the halves would have to decrease first.
fn increases_first(totals: [Totals], leaf: Region) -> Bool {
  var has_decreased = false
  for at, start in leaf.near {
    var has_increased = false
    for stitch in start..leaf.far[at] {
      change = totals[leaf.row + at].change(stitch, stitch + 1)
      if change < 0 { has_decreased = true }
      if change > 0 { has_increased = true }
    }

    if has_increased and has_decreased { return false }
  }

  true
}

fn keeps_width(totals: [Totals], piece: Region) -> Bool {
  piece.changes(totals).all(change => change == 0)
}

fn stitches_in(leaves: [Region]) -> Int { leaves.sum(leaf => leaf.far.sum() - leaf.near.sum()) }

// Returns the leaves that are in each piece.
pub fn by_piece(pieces: [Region], take leaves: List<Region>) -> List<List<Region>> {
  var inside = List.filled(pieces.size, List<Region>())
  for leaf in take leaves {
    inside[pieces.partition_point(piece => piece.far[leaf.row] <= leaf.near[0])].push(leaf)
  }

  inside
}

// Gives leaves their columns, and puts them in order along the row. Dropped stitches that are open
// side by side become one, since nothing else would keep them in order.
fn placed(totals: [Totals], whole: Region, take leaves: List<Region>) -> List<Region> {
  gaps = gaps_by_row(totals, whole, leaves)
  for edit leaf in leaves {
    gap = gap_at(gaps[leaf.row], leaf.near[0])
    leaf.column = gap.column + totals[leaf.row].width(gap.start, leaf.near[0])
  }

  leaves.sort_by(leaf => (leaf.column, leaf.width, leaf.row))
  var joined = List<Region>()
  for leaf in take leaves {
    if edit joined.last() is some(last)
        and (last.column, last.width, leaf.width) == (leaf.column, 0, 0)
        and leaf.row < last.end() {
      take_in(edit last, leaf)
    } else {
      joined.push(leaf)
    }
  }

  joined
}

// Adds a region that starts in one of a ladder's rows to it.
fn take_in(edit ladder: Region, other: Region) {
  for at in 0..other.height() {
    own = other.row + at - ladder.row
    if own == ladder.height() {
      ladder.near.push(other.near[at])
      ladder.far.push(other.far[at])
    } else {
      ladder.near[own] = min(ladder.near[own], other.near[at])
      ladder.far[own] = max(ladder.far[own], other.far[at])
    }
  }
}

// A search for the leaves in some pieces that lie side by side. Lace may run from one piece into
// the next, and a leaf may not.
type LeafSearch { totals: [Totals], region: read Region, finders: List<Finder>, hosts: [Bool] }

// A pair, and the piece that it's in.
data Pick { piece: Size, pair: Region }

fn search_alone(totals: [Totals], piece: Region) -> List<Region> {
  if keeps_width(totals, piece) { return [] }
  search(totals, piece, [piece], [true])
}

// Adds leaves to a region, from the bottom up, until each of its gaps keeps its width. They're put
// in the pieces that are `hosts`, if they can be.
fn search(totals: [Totals], region: Region, pieces: [Region], hosts: [Bool]) -> List<Region> {
  var state = LeafSearch {
    totals,
    region,
    finders: pieces.map(piece => Finder(totals, piece)),
    hosts,
  }

  var row = region.row
  while row < region.end() {
    // A pair changes the gaps from its first row up. Each takes in a seed, so they run out.
    var next = row + 1
    for pick in take state.picks_for(row) {
      foot = pick.pair.row
      if state.finders[pick.piece].offer(take pick.pair) { next = min(next, foot) }
    }

    row = next
  }

  state.finders.flat_map(finder => finder.found.flat_map(pair => leaves_in(totals, pair)))
}

fn LeafSearch.gaps(self, row: Size) -> List<Gap> {
  gaps_in(@totals, @region, row, @finders.flat_map(finder => open_in(finder.found, row)))
}

// Returns one or more pairs for each of a row's gaps that doesn't keep its width.
fn LeafSearch.picks_for(self, row: Size) -> List<Pick> {
  var picks = List<Pick>(), gaps: List<List<Gap>> = [@gaps(row)]
  for gap in gaps[0].filter(gap => @totals[row].change(gap.start, gap.end) != 0) {
    var leaves = List<Pick>()
    for piece in @pieces_in(row, gap) {
      if not @hosts[piece] { continue }
      finder = @finders[piece]
      for pair in take finder.leaves_from(finder.seeds(row, gap.start, gap.end)) {
        while gaps.size < pair.height() { gaps.push(@gaps(row + gaps.size)) }
        leaves.push(Pick { piece, pair })
      }
    }

    // Those that tie are all taken, so that it's the rule for lace which decides between them.
    ranks = leaves.map(leaf => rank(@totals, gaps, leaf.pair))
    best = ranks.min() else {
      picks.append(@pairs_for(row, gap))
      continue
    }

    for at, leaf in take leaves {
      if ranks[at] == best { picks.push(leaf) }
    }
  }

  picks
}

// Ranks a leaf by how much closer it brings the gaps to keeping their width, in its first row and
// then in the rest. Half of some lace does badly, since it leaves the other half unpaid for. `gaps`
// start with the leaf's first row, and the least rank is the best.
fn rank(totals: [Totals], gaps: [List<Gap>], leaf: Region) -> (Int, Int, Size) {
  harm = List.filled_by(leaf.height(), at => {
    (row, gap) = (totals[leaf.row + at], gap_at(gaps[at], leaf.near[at]))
    (before, after) = (row.change(gap.start, leaf.near[at]), row.change(leaf.far[at], gap.end))
    before.abs() + after.abs() - row.change(gap.start, gap.end).abs()
  })

  (harm[0], harm[1..].sum(), leaf.width)
}

// Returns pairs for a gap in which no leaf can begin. They may start lower down, in which case what
// was taken for lace there is a leaf after all.
fn LeafSearch.pairs_for(self, row: Size, gap: Gap) -> List<Pick> {
  var picks = List<Pick>()
  for piece in @pieces_in(row, gap).sorted_by(piece => not @hosts[piece]) {
    if not @hosts[piece] and not picks.is_empty() { break }
    seeds = @finders[piece].seeds(row, gap.start, gap.end)
    if seeds.sum(seed => seed.changes(@totals)[0]) != 0 {
      picks.push(Pick { piece, pair: @finders[piece].pair_around(seeds[0]) })
    }
  }

  picks
}

// Returns the indexes of the pieces that have stitches in a gap.
fn LeafSearch.pieces_in(self, row: Size, gap: Gap) -> List<Size> {
  at = row - @region.row
  first = @finders.partition_point(finder => finder.piece.far[at] <= gap.start)
  end = @finders.partition_point(finder => finder.piece.near[at] < gap.end)
  List.filled_by(end - first, offset => first + offset)
}

// A pair that has taken in another may turn out to be back to its width partway up. Then the rows
// below that and above it are each searched by themselves.
fn leaves_in(totals: [Totals], pair: Region) -> List<Region> {
  var leaves = List<Region>(), first = 0, extra = 0
  for at, change in pair.changes(totals) {
    extra += change
    if extra != 0 { continue }
    if first < at {
      if at + 1 - first == pair.height() { return [pair] }
      (near, far) = (copy pair.near[first..=at], copy pair.far[first..=at])
      part = region_of(totals, pair.row + first, near, far)
      leaves.append(search_alone(totals, part))  // allow(may-not-terminate): it has fewer rows.
    }

    first = at + 1
  }

  leaves
}
