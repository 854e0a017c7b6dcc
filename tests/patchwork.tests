// Sews random motifs together from leaves, dropped stitches, cables, lace and ribs. So it's known
// which stitches are a leaf's own, without cutting the motif up as the package has to.

import fabric { RowPlan, Span, Stitch, chart, expand }
import random
import /core/samples { k }
import /tests/support/helpers { consumed, names_of, pattern_of, produced, written }
import /tests/support/patchwork { expect_only_cut_blocks_plain, lacy_patchwork, random_patchwork }

test "wherever a fabric starts and ends, only the leaves that it cuts through are plain" (
  seed: u64,
) {
  var rng = random.new(seed)
  for round in 0..10 {
    work = random_patchwork(edit rng, has_gap: round < 2)
    expect_only_cut_blocks_plain(edit rng, work)
  }
}

test "lace in any rows is kept wherever it has its loops, and costs no leaves" (seed: u64) {
  var rng = random.new(seed)
  for _ in 0..10 {
    work = lacy_patchwork(edit rng)
    expect_only_cut_blocks_plain(edit rng, work, spare: rng.below(work.width))
  }
}

test "binding off a loop that no leaf has turns only its own cable or lace plain" (seed: u64) {
  var rng = random.new(seed)
  for round in 0..20 {
    work = if round < 10 { random_patchwork(edit rng) } else { lacy_patchwork(edit rng) }
    (cut, column) = (rng.below(work.height), rng.below(work.width))
    lost = work.blocks.filter(
      block => block.end() > cut and block.column <= column < block.column + block.width
    )

    // A dropped stitch is made beside a loop, and can't be begun if that has been bound off.
    is_too_late = work.blocks.any(
      block => block.width == 0 and block.row >= cut and min(block.column, work.width - 1) == column
    )
    if is_too_late or lost.any(block => block.is_leaf()) { continue }

    var wanted = List<Text>(), pattern = pattern_of(work.motif(), work.width, [])
    for row in 0..work.height {
      var before = List<Stitch>(), after = List<Stitch>()
      for block in work.blocks.filter(block => block.row <= row < block.end()) {
        if lost.has(block) {
          before.grow_by(column - block.column, k)
          after.grow_by(block.column + block.width - column - 1, k)
        } else if block.column <= column {
          before.extend(block.rows[row - block.row])
        } else {
          after.extend(block.rows[row - block.row])
        }
      }

      finish: List<Span> = if row == cut { [Span { from: consumed(before), count: 1 }] } else { [] }
      pattern.rows.push(RowPlan { width: produced(before + after), finish })
      wanted.push(names_of(before + after).join(" "))
    }

    expect written(expand(pattern))
        .map(row => row.words().filter(name => name != "finish").join(" "))
      == wanted
  }
}

test "tiers of a patchwork are charted alike, and add no columns" (seed: u64) {
  var rng = random.new(seed)
  for round in 0..8 {
    work = if round < 5 { random_patchwork(edit rng) } else { lacy_patchwork(edit rng) }
    widths: List<Size> = work.motif().map(row => 2 * produced(row))
    tier = chart(expand(pattern_of(work.motif(), 2 * work.width, widths))).rows
    expect chart(expand(pattern_of(work.motif(), 2 * work.width, widths.repeat(3)))).rows
      == tier.repeat(3)
  }
}
