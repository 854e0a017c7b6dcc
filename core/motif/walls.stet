// Finds the walls that cut a band into pieces.

import ../blocks { Counts, Strip, are_balanced, fit_together, row_below }

// A line that runs up between the stitches of some rows, and that no loop crosses. For each row, it
// has how many stitches come before it.
pub type Wall = List<Size>

// Returns a wall at each end of a band, and in every place between that leaves both sides balanced.
pub fn walls_of(band: [Strip]) -> List<Wall> {
  proved require fit_together(band)
  claim every at in 1..result.size { is_piece(band, result[at - 1], result[at]) }

  var wall: Wall = List.filled(band.size, 0)
  var walls: List<Wall> = [wall]
  var counts = List.filled(band.size, Counts { consumes: 0, produces: 0 })
  var loops_left = band.map(row => Int(row.produces))
  loop {
    invariant walls.last() == wall
    invariant every at in 1..walls.size { is_piece(band, walls[at - 1], walls[at]) }
    invariant wall.size == band.size and every at, row in band { wall[at] <= row.stitches.size }
    invariant every at, row in band {
      loops_left[at] == row.stitches[wall[at]..].sum(stitch => stitch.produces)
    }

    invariant every at, row in band {
      loops_left[row_below(at, band.size)]
        == row.stitches[wall[at]..].sum(stitch => stitch.consumes)
    }

    spec near = wall
    spec before = loops_left
    counts.fill(Counts { consumes: 0, produces: 0 })
    while short_row(counts) is some(at) {
      invariant are_counts_between(counts, band, near, wall)

      stitch = band[at].stitches[wall[at]]
      counts[at].consumes += stitch.consumes
      counts[at].produces += stitch.produces
      wall[at] += 1
    }

    // A block is tracked by its loops, so what remains can't be a piece if it has a row without
    // any.
    for at, row in counts { loops_left[at] -= row.produces }
    if loops_left.has(0) {
      last: Wall = band.map(row => row.stitches.size)
      prove every at in 0..band.size { made_between(band, at, near, last) == before[at] }
      walls.push(last)
      return walls
    }

    walls.push(wall)
  }
}

// Returns a row that needs another stitch before rows with these counts are balanced.
fn short_row(rows: [Counts]) -> Size? {
  claim if rows.size > 0 { (result is none) == are_balanced(rows) }

  for at, row in rows {
    above = (at + 1) % rows.size
    if row.produces == 0 or row.produces < rows[above].consumes { return at }
    if row.produces > rows[above].consumes { return above }
  }

  none
}

// Between two walls, each row produces some loops, and the next consumes just those. The first
// follows the last.
pub spec fn is_piece(band: [Strip], near: Wall, far: Wall) -> Bool {
  near.size == band.size and far.size == band.size and every at, row in band {
    below = row_below(at, band.size)
    near[at] <= far[at] <= row.stitches.size
      and made_between(band, at, near, far) > 0
      and taken_between(band, at, near, far) == made_between(band, below, near, far)
  }
}

spec fn are_counts_between(counts: [Counts], band: [Strip], near: Wall, far: Wall) -> Bool {
  counts.size == band.size
    and near.size == band.size
    and far.size == band.size
    and every at, row in counts {
      near[at] <= far[at] <= band[at].stitches.size
        and row.consumes == taken_between(band, at, near, far)
        and row.produces == made_between(band, at, near, far)
    }
}

spec fn taken_between(band: [Strip], row: Int, near: Wall, far: Wall) -> Int {
  band[row].stitches[near[row]..far[row]].sum(stitch => stitch.consumes)
}

spec fn made_between(band: [Strip], row: Int, near: Wall, far: Wall) -> Int {
  band[row].stitches[near[row]..far[row]].sum(stitch => stitch.produces)
}
