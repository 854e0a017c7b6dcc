// Sews random motifs together from leaves, dropped stitches, cables, lace and ribs. So it's known
// which stitches are a leaf's own, without cutting the motif up as the package has to.

import fabric { Pattern, RowPlan, Span, Stitch, chart, expand }
import random { Rng }
import /core/samples { cdd, k, k2tog, m1, p, yo }
import /tests/support/helpers { consumed, pattern_of, produced, starting_with, written }

// Stitches that take `width` loops from `column` on in one row, and give them back in another.
data Patch { row: Size, column: Size, width: Size, rows: List<List<Stitch>> }

fn Patch.end(self) -> Size { @row + @rows.size }

fn Patch.is_leaf(self) -> Bool { @rows.size > 1 }

// Two dropped stitches in the same place would be one wide one.
fn Patch.meets(self, other: Patch) -> Bool {
  @row < other.end()
    and other.row < @end()
    and ((@column < other.column + other.width and other.column < @column + @width)
      or (@column, @width) == (other.column, other.width))
}

data Patchwork { width: Size, height: Size, patches: List<Patch> = [] }

fn Patchwork.offer(edit self, take patch: Patch) {
  fits = patch.column + patch.width <= @width and patch.end() <= @height
  if fits and not @patches.any(other => other.meets(patch)) { @patches.push(patch) }
}

// Returns the rows of a leaf that has these numbers of loops between them.
fn leaf_of(width: Size, inside: [Size]) -> List<List<Stitch>> {
  sizes = List.filled(1, width) + inside + [width]
  List.filled_by(sizes.size - 1, at => {
    if sizes[at] == sizes[at + 1] {
      List.filled(sizes[at], p)
    } else {
      [Stitch("leaf", '#', sizes[at], sizes[at + 1])]
    }
  })
}

// The leaves all widen, and lace is in just one row, so that there's only one way to find the
// pairs. With `has_gap`, the one leaf is a stitch that's dropped first, and made again later.
fn random_patchwork(edit rng: Rng, has_gap: Bool = false) -> Patchwork {
  var work = Patchwork { width: 2 + rng.below(7), height: 2 + rng.below(6) }
  for _ in 0..if has_gap { 1 } else { 1 + rng.below(6) } {
    (row, column) = (rng.below(work.height - 1), rng.below(work.width + 1))
    width = if has_gap { 1 } else { rng.below(3) }
    var inside = List<Size>()
    for _ in 0..=rng.below(work.height - 1 - row) {
      inside.push(if has_gap { 0 } else { width + 1 + rng.below(2) })
    }

    work.offer(Patch { row, column, width, rows: leaf_of(width, inside) })
  }

  // A yarn over right beside a gap could as well be the one that closes it.
  laces: List<List<Stitch>> = if has_gap {
    [[k2tog, yo, yo, k2tog]]
  } else {
    [[yo, k2tog], [k2tog, yo], [yo, cdd, yo]]
  }

  lace_row = rng.below(work.height)
  for row in 0..work.height {
    for column in 0..work.width {
      size = 2 + rng.below(2)
      figure: List<Stitch> = if row == lace_row {
        laces[rng.below(laces.size)]
      } else {
        [Stitch("c{size}", 'X', size, size)]
      }

      if rng.below(2) == 0 {
        work.offer(Patch { row, column, width: consumed(figure), rows: [figure] })
      }

      work.offer(Patch { row, column, width: 1, rows: [[p]] })
    }
  }

  work.patches.sort_by(patch => (patch.column, patch.width))
  work
}

// Has lace in most rows, which may lean either way. Its leaves all widen, and by more than all of a
// row's lace could narrow, so that none of them can be mistaken for half of some lace.
fn lacy_patchwork(edit rng: Rng) -> Patchwork {
  var work = Patchwork { width: 3 + rng.below(10), height: 2 + rng.below(6) }
  for leaf in 0..=rng.below(4) {
    row = if leaf == 0 { 0 } else { rng.below(work.height - 1) }
    (column, width) = (rng.below(work.width + 1), rng.below(3))
    height = if leaf == 0 { work.height - 1 } else { 1 + rng.below(work.height - 1 - row) }
    inside = List<Size>.filled_by(height, _ => width + work.width + rng.below(2))
    work.offer(Patch { row, column, width, rows: leaf_of(width, inside) })
  }

  for row in 0..work.height {
    for column in 0..work.width {
      knits = List.filled(rng.below(3), k)
      figures: List<List<Stitch>> = [
        List.filled(1, yo) + knits + [k2tog],
        List.filled(1, k2tog) + knits + [yo],
        [yo, cdd, yo],
        [cdd, yo, k, yo],
        [Stitch("c2", 'X', 2, 2)],
      ]

      if figures.get(rng.below(10)) is some(figure) {
        work.offer(Patch { row, column, width: consumed(figure), rows: [figure] })
      }

      work.offer(Patch { row, column, width: 1, rows: [[p]] })
    }
  }

  work.patches.sort_by(patch => (patch.column, patch.width))
  work
}

// Returns the first `loops` of a repeat, with plain stitches for the patches that are cut off. A
// dropped stitch is cut off with the loop that it's made before.
fn Patchwork.cut_off(self, loops: Size) -> Patchwork {
  var part = Patchwork { width: loops, height: @height }
  for patch in @patches {
    if patch.column + max(patch.width, 1) <= loops {
      part.patches.push(patch)
    } else if patch.column < loops {
      width = loops - patch.column
      for row in patch.row..patch.end() {
        part.patches.push(Patch { row, column: patch.column, width, rows: [List.filled(width, k)] })
      }
    }
  }

  part
}

// Returns one repeat of a row, with plain stitches for the patches that aren't kept.
fn Patchwork.row(self, row: Size, is_kept: fn(Patch) -> Bool) -> List<Stitch> {
  @patches.filter(patch => patch.row <= row < patch.end()).flat_map(patch => {
    if is_kept(patch) { patch.rows[row - patch.row] } else { List.filled(patch.width, k) }
  })
}

fn Patchwork.motif(self) -> List<List<Stitch>> {
  List.filled_by(@height, row => @row(row, _ => true))
}

// Says whether the motif has its first width as a row begins.
fn Patchwork.is_between_leaves(self, row: Size) -> Bool {
  not @patches.any(patch => patch.row < row < patch.end())
}

fn names(row: [Stitch]) -> Text { row.map(stitch => stitch.name).join(" ") }

// Knits some whole repeats and `spare` more loops, from a random row to a later one.
fn expect_only_cut_patches_plain(edit rng: Rng, work: Patchwork, spare: Size = 0) {
  start = rng.below(work.height)
  end = start + 1 + rng.below(work.height - start)
  var from = start, to = end
  while not work.is_between_leaves(from) { from += 1 }
  while not work.is_between_leaves(to) { to -= 1 }

  repeats = List.filled(1 + rng.below(3), work) + [work.cut_off(spare)]
  wanted = List.filled_by(end - start, at => repeats.flat_map(repeat => {
    repeat.row(start + at, patch => not patch.is_leaf() or from <= patch.row < to)
  }))

  widths: List<Size> = wanted.map(row => produced(row))
  cast_on = repeats.sum(repeat => repeat.width)
  pattern = starting_with(start + 1, pattern_of(work.motif(), cast_on, widths))
  expect written(expand(pattern)) == wanted.map(row => names(row))
  expect written(expand(Pattern { ..pattern, shaping: [k2tog, m1] }))
    == wanted.map(row => names(row))
}

test "wherever a fabric starts and ends, only the leaves that it cuts through are plain" (
  seed: u64,
) {
  var rng = random.new(seed)
  for round in 0..10 {
    work = random_patchwork(edit rng, has_gap: round < 2)
    expect_only_cut_patches_plain(edit rng, work)
  }
}

test "lace in any rows is kept wherever it has its loops, and costs no leaves" (seed: u64) {
  var rng = random.new(seed)
  for _ in 0..10 {
    work = lacy_patchwork(edit rng)
    expect_only_cut_patches_plain(edit rng, work, spare: rng.below(work.width))
  }
}

test "binding off a loop that no leaf has turns only its own cable or lace plain" (seed: u64) {
  var rng = random.new(seed)
  for round in 0..20 {
    work = if round < 10 { random_patchwork(edit rng) } else { lacy_patchwork(edit rng) }
    (cut, column) = (rng.below(work.height), rng.below(work.width))
    lost = work.patches.filter(
      patch => patch.end() > cut and patch.column <= column < patch.column + patch.width
    )

    // A dropped stitch is made beside a loop, and can't be begun if that has been bound off.
    is_too_late = work.patches.any(
      patch => patch.width == 0 and patch.row >= cut and min(patch.column, work.width - 1) == column
    )
    if is_too_late or lost.any(patch => patch.is_leaf()) { continue }

    var wanted = List<Text>(), pattern = pattern_of(work.motif(), work.width, [])
    for row in 0..work.height {
      var before = List<Stitch>(), after = List<Stitch>()
      for patch in work.patches.filter(patch => patch.row <= row < patch.end()) {
        if lost.has(patch) {
          before.grow_by(column - patch.column, k)
          after.grow_by(patch.column + patch.width - column - 1, k)
        } else if patch.column <= column {
          before.extend(patch.rows[row - patch.row])
        } else {
          after.extend(patch.rows[row - patch.row])
        }
      }

      finish: List<Span> = if row == cut { [Span { from: consumed(before), count: 1 }] } else { [] }
      pattern.rows.push(RowPlan { width: produced(before + after), finish })
      wanted.push(names(before + after))
    }

    expect written(expand(pattern))
        .map(row => row.words().filter(name => name != "finish").join(" "))
      == wanted
  }
}

test "tiers of a patchwork are charted alike, and add no columns" (seed: u64) {
  var rng = random.new(seed)
  for round in 0..8 {
    work = if round < 5 { random_patchwork(edit rng) } else { lacy_patchwork(edit rng) }
    widths: List<Size> = work.motif().map(row => 2 * produced(row))
    tier = chart(expand(pattern_of(work.motif(), 2 * work.width, widths))).rows
    expect chart(expand(pattern_of(work.motif(), 2 * work.width, widths.repeat(3)))).rows
      == tier.repeat(3)
  }
}
