// Cuts up a band that has several rows. motif.stet says where this comes among its steps.

import ../blocks { Strip, fit_together }
import ./gaps { Gap, gap_at, gaps_by_row }
import ./leaves { by_piece, find_leaves }
import ./regions { Region, Totals, region_of, totals_of }
import ./walls { Wall, walls_of }

// `runs` are the stitches between the leaves. Each is in one row, and keeps its width.
pub data Contents { leaves: List<Region>, runs: List<Region>, panels: List<Region> }

pub fn contents_of(band: [Strip]) -> Contents {
  proved require fit_together(band)

  totals = band.map(row => totals_of(row))
  walls = walls_of(band)
  whole = region_of(totals, 0, walls[0], walls[walls.size - 1])
  leaves = find_leaves(totals, whole, pieces_between(totals, walls))
  gaps = gaps_by_row(totals, whole, leaves)
  var contents = Contents { leaves: [], runs: runs_in(totals, gaps), panels: [] }

  panels = pieces_between(totals, walls.filter(wall => is_clear(totals, gaps, wall)))
  for at, inside in take by_piece(panels, leaves) {
    if inside.is_empty() { continue }

    // A block is tracked by its loops. A stitch that's dropped and then made again has none in
    // between, so the whole panel carries it. Its runs are still there for wherever that's left
    // out.
    if inside.any(leaf => has_a_row_without_loops(totals, leaf)) {
      contents.leaves.push(panels[at])
    } else {
      contents.leaves.append(inside)
    }

    contents.panels.push(panels[at])
  }

  contents
}

fn pieces_between(totals: [Totals], walls: [Wall]) -> List<Region> {
  List.filled_by(walls.size - 1, at => Region {
    ..region_of(totals, 0, walls[at], walls[at + 1]),
    column: totals[0].width(0, walls[at][0]),
  })
}

fn runs_in(totals: [Totals], gaps: [List<Gap>]) -> List<Region> {
  var runs = List<Region>()
  for row, own in gaps {
    for gap in own.filter(gap => gap.start < gap.end) {
      runs.push(Region { ..region_of(totals, row, [gap.start], [gap.end]), column: gap.column })
    }
  }

  runs
}

// Says whether a wall runs through no leaf and no lace.
fn is_clear(totals: [Totals], gaps: [List<Gap>], wall: Wall) -> Bool {
  for row, at in wall {
    gap = gap_at(gaps[row], at)
    if at > gap.end or totals[row].change(gap.start, at) != 0 { return false }
  }

  true
}

fn has_a_row_without_loops(totals: [Totals], leaf: Region) -> Bool {
  for at in 1..leaf.height() {
    if totals[leaf.row + at].width(leaf.near[at], leaf.far[at]) == 0 { return true }
  }

  false
}
