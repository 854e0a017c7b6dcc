// Sews random motifs together from leaves, dropped stitches, cables, lace and ribs. So it's known
// which stitches are a leaf's own, without cutting the motif up as the package has to.

import fabric { Pattern, Stitch, expand }
import random { Rng }
import /core/samples { cdd, k, k2tog, m1, p, yo }
import ./helpers { consumed, names_of, pattern_of, produced, starting_with, written }

// Stitches that take `width` loops from `column` on in one row, and give them back in another.
pub data Block { row: Size, column: Size, width: Size, rows: List<List<Stitch>> }

pub fn Block.end(self) -> Size { @row + @rows.size }

pub fn Block.is_leaf(self) -> Bool { @rows.size > 1 }

// Two dropped stitches in the same place would be one wide one.
fn Block.meets(self, other: Block) -> Bool {
  @row < other.end()
    and other.row < @end()
    and ((@column < other.column + other.width and other.column < @column + @width)
      or (@column, @width) == (other.column, other.width))
}

pub data Patchwork { width: Size, height: Size, blocks: List<Block> = [] }

fn Patchwork.offer(edit self, take block: Block) {
  fits = block.column + block.width <= @width and block.end() <= @height
  if fits and not @blocks.any(other => other.meets(block)) { @blocks.push(block) }
}

// Returns the rows of a leaf that has these numbers of loops between them.
fn leaf_of(width: Size, inside: [Size]) -> List<List<Stitch>> {
  sizes = List.filled(1, width) + inside + [width]
  List.filled_by(sizes.size - 1, at => {
    if sizes[at] == sizes[at + 1] {
      List.filled(sizes[at], p)
    } else {
      [Stitch("leaf", '#', sizes[at], sizes[at + 1])]
    }
  })
}

// The leaves all widen, and lace is in just one row, so that there's only one way to find the
// pairs. With `has_gap`, the one leaf is a stitch that's dropped first, and made again later.
pub fn random_patchwork(edit rng: Rng, has_gap: Bool = false) -> Patchwork {
  var work = Patchwork { width: 2 + rng.below(7), height: 2 + rng.below(6) }
  for _ in 0..if has_gap { 1 } else { 1 + rng.below(6) } {
    (row, column) = (rng.below(work.height - 1), rng.below(work.width + 1))
    width = if has_gap { 1 } else { rng.below(3) }
    var inside = List<Size>()
    for _ in 0..=rng.below(work.height - 1 - row) {
      inside.push(if has_gap { 0 } else { width + 1 + rng.below(2) })
    }

    work.offer(Block { row, column, width, rows: leaf_of(width, inside) })
  }

  // A yarn over right beside a gap could as well be the one that closes it.
  laces: List<List<Stitch>> = if has_gap {
    [[k2tog, yo, yo, k2tog]]
  } else {
    [[yo, k2tog], [k2tog, yo], [yo, cdd, yo]]
  }

  lace_row = rng.below(work.height)
  for row in 0..work.height {
    for column in 0..work.width {
      size = 2 + rng.below(2)
      figure: List<Stitch> = if row == lace_row {
        laces[rng.below(laces.size)]
      } else {
        [Stitch("c{size}", 'X', size, size)]
      }

      if rng.below(2) == 0 {
        work.offer(Block { row, column, width: consumed(figure), rows: [figure] })
      }

      work.offer(Block { row, column, width: 1, rows: [[p]] })
    }
  }

  work.blocks.sort_by(block => (block.column, block.width))
  work
}

// Has lace in most rows, which may lean either way. Its leaves all widen, and by more than all of a
// row's lace could narrow, so that none of them can be mistaken for half of some lace.
pub fn lacy_patchwork(edit rng: Rng) -> Patchwork {
  var work = Patchwork { width: 3 + rng.below(10), height: 2 + rng.below(6) }
  for leaf in 0..=rng.below(4) {
    row = if leaf == 0 { 0 } else { rng.below(work.height - 1) }
    (column, width) = (rng.below(work.width + 1), rng.below(3))
    height = if leaf == 0 { work.height - 1 } else { 1 + rng.below(work.height - 1 - row) }
    inside = List<Size>.filled_by(height, _ => width + work.width + rng.below(2))
    work.offer(Block { row, column, width, rows: leaf_of(width, inside) })
  }

  for row in 0..work.height {
    for column in 0..work.width {
      knits = List.filled(rng.below(3), k)
      figures: List<List<Stitch>> = [
        List.filled(1, yo) + knits + [k2tog],
        List.filled(1, k2tog) + knits + [yo],
        [yo, cdd, yo],
        [cdd, yo, k, yo],
        [Stitch("c2", 'X', 2, 2)],
      ]

      if figures.get(rng.below(10)) is some(figure) {
        work.offer(Block { row, column, width: consumed(figure), rows: [figure] })
      }

      work.offer(Block { row, column, width: 1, rows: [[p]] })
    }
  }

  work.blocks.sort_by(block => (block.column, block.width))
  work
}

// Returns the first `loops` of a repeat, with plain stitches for the blocks that are cut off. A
// dropped stitch is cut off with the loop that it's made before.
fn Patchwork.cut_off(self, loops: Size) -> Patchwork {
  var part = Patchwork { width: loops, height: @height }
  for block in @blocks {
    if block.column + max(block.width, 1) <= loops {
      part.blocks.push(block)
    } else if block.column < loops {
      width = loops - block.column
      for row in block.row..block.end() {
        part.blocks.push(Block { row, column: block.column, width, rows: [List.filled(width, k)] })
      }
    }
  }

  part
}

// Returns one repeat of a row, with plain stitches for the blocks that aren't kept.
fn Patchwork.row(self, row: Size, is_kept: fn(Block) -> Bool) -> List<Stitch> {
  @blocks.filter(block => block.row <= row < block.end()).flat_map(block => {
    if is_kept(block) { block.rows[row - block.row] } else { List.filled(block.width, k) }
  })
}

pub fn Patchwork.motif(self) -> List<List<Stitch>> {
  List.filled_by(@height, row => @row(row, _ => true))
}

// Says whether the motif has its first width as a row begins.
fn Patchwork.is_between_leaves(self, row: Size) -> Bool {
  not @blocks.any(block => block.row < row < block.end())
}

// Knits some whole repeats and `spare` more loops, from a random row to a later one.
pub fn expect_only_cut_blocks_plain(edit rng: Rng, work: Patchwork, spare: Size = 0) {
  start = rng.below(work.height)
  end = start + 1 + rng.below(work.height - start)
  var from = start, to = end
  while not work.is_between_leaves(from) { from += 1 }
  while not work.is_between_leaves(to) { to -= 1 }

  repeats = List.filled(1 + rng.below(3), work) + [work.cut_off(spare)]
  wanted = List.filled_by(end - start, at => repeats.flat_map(repeat => {
    repeat.row(start + at, block => not block.is_leaf() or from <= block.row < to)
  }))

  widths: List<Size> = wanted.map(row => produced(row))
  cast_on = repeats.sum(repeat => repeat.width)
  pattern = starting_with(start + 1, pattern_of(work.motif(), cast_on, widths))
  expect written(expand(pattern)) == wanted.map(row => names_of(row).join(" "))
  expect written(expand(Pattern { ..pattern, shaping: [k2tog, m1] }))
    == wanted.map(row => names_of(row).join(" "))
}
