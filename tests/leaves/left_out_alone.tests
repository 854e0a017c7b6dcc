// Leaving out a leaf or a dropped stitch turns only its own stitches plain.

import fabric { Pattern, RowPlan, Span, Stitch, expand }
import random
import /core/samples { c2, c4, cdd, drop, k, k2tog, kfb, p, yo }
import /tests/support/examples { each_offer }
import /tests/support/helpers { consumed, names_of, pattern_of, produced, starting_with, written }
import /tests/support/patchwork { expect_only_cut_blocks_plain, lacy_patchwork, random_patchwork }

const dropped: List<List<Stitch>> = [
  [p, yo, c4, p],
  [p, k, k, k, k, k, p],
  [p, k, c4, p],
  [p, drop, k, k, k, k, p],
]

test "a cable beside a dropped stitch that's left out still crosses" {
  expect written(expand(starting_with(2, pattern_of(dropped, 6, [6, 6, 6]))))
    == ["p k k k k p", "p c4 p", "p k k k k p"]
  expect written(expand(pattern_of(dropped, 6, [7, 7, 7, 6, 6, 6, 6]))) == [
    "p yo c4 p",
    "p k k k k k p",
    "p k c4 p",
    "p drop k k k k p",
    "p c4 p",
    "p k k k k p",
    "p c4 p",
  ]
}

test "a rib beside a dropped stitch that's left out keeps its purls" {
  motif: List<List<Stitch>> = [[k, k, yo, p, p], [k, k, k, p, p], [k, k, drop, p, p]]
  expect written(expand(starting_with(2, pattern_of(motif, 8, [8, 8]))))
    == List<Text>.filled(2, "k k p p k k p p")
}

test "part of a cable may be bound off while the dropped stitch beside it is open" {
  var pattern = pattern_of(dropped, 6, [7, 5, 5, 4])
  pattern.rows[1].finish.push(Span { from: 5, count: 2 })
  expect written(expand(pattern))
    == ["p yo c4 p", "p k k k k finish finish", "p k k k k", "p drop k k k"]
}

const two_leaves: List<List<Stitch>> = [
  [yo, k, yo, p, kfb, k],
  [k, k, k, p, k2tog, k],
  [k, k, k, p, c2],
  [cdd, p, p, p],
]

test "the stitches above a leaf that has closed are worked, though its neighbor is left out" {
  expect written(expand(starting_with(3, pattern_of(two_leaves, 4, [4, 4]))))
    == ["k p c2", "k p p p"]
  expect written(expand(pattern_of(two_leaves, 4, [4, 4, 4]))) == ["k p k k", "k p k k", "k p c2"]
}

test "a leaf that closes before the fabric ends is kept just if the widths count it" {
  shaping = each_offer()
  expect written(expand(Pattern { ..pattern_of(two_leaves, 4, [5, 4, 4]), shaping }))
    == ["k p kfb k", "k p k2tog k", "k p c2"]
  expect written(expand(Pattern { ..pattern_of(two_leaves, 4, [4, 4, 4]), shaping }))
    == ["k p k k", "k p k k", "k p c2"]
}

test "cables that tie one leaf's foot to another's tip are worked without either" {
  motif: List<List<Stitch>> = [[yo, k, yo, c2], [k, k, k, p, kfb], [cdd, p, k, k], [c2, k2tog]]
  expect written(expand(pattern_of(motif, 3, [3, 3]))) == ["k c2", "k p k"]
  expect written(expand(starting_with(3, pattern_of(motif, 3, [3, 3])))) == ["k p k", "c2 k"]
}

test "a dropped stitch between two cables is kept, whichever of them is bound off" {
  motif: List<List<Stitch>> = [[c4, yo, c4], [c4, k, c4], [c4, drop, c4]]
  var pattern = pattern_of(motif, 8, [9, 5, 4])
  (from, last_row) = each((0, "drop c4"), (5, "c4 drop"))
  pattern.rows[1].finish.push(Span { from, count: 4 })
  expect written(expand(pattern))[2] == last_row
}

test "a cable beside a stitch that's dropped and made again crosses without it" {
  motif: List<List<Stitch>> = [[p, drop, c4], [p, c4], [p, yo, c4]]
  expect written(expand(pattern_of(motif, 6, [6, 6, 6]))) == List<Text>.filled(3, "p k c4")
  expect written(expand(pattern_of(motif, 6, [5, 5, 6]))) == ["p drop c4", "p c4", "p yo c4"]
}

test "wherever a fabric starts and ends, only the leaves that it cuts through are plain" (
  seed: u64,
) {
  var rng = random.new(seed)
  for round in 0..10 {
    work = random_patchwork(edit rng, has_gap: round < 2)
    expect_only_cut_blocks_plain(edit rng, work)
  }
}

test "binding off a loop that no leaf has turns only its own cable or lace plain" (seed: u64) {
  var rng = random.new(seed)
  for round in 0..20 {
    work = if round < 10 { random_patchwork(edit rng) } else { lacy_patchwork(edit rng) }
    (cut, column) = (rng.below(work.height), rng.below(work.width))
    lost = work.blocks.filter(
      block => block.end() > cut and block.column <= column < block.column + block.width
    )

    // A dropped stitch is made beside a loop, and can't be begun if that has been bound off.
    is_too_late = work.blocks.any(
      block => block.width == 0 and block.row >= cut and min(block.column, work.width - 1) == column
    )
    if is_too_late or lost.any(block => block.is_leaf()) { continue }

    var wanted = List<Text>(), pattern = pattern_of(work.motif(), work.width, [])
    for row in 0..work.height {
      var before = List<Stitch>(), after = List<Stitch>()
      for block in work.blocks.filter(block => block.row <= row < block.end()) {
        if lost.has(block) {
          before.grow_by(column - block.column, k)
          after.grow_by(block.column + block.width - column - 1, k)
        } else if block.column <= column {
          before.extend(block.rows[row - block.row])
        } else {
          after.extend(block.rows[row - block.row])
        }
      }

      finish: List<Span> = if row == cut { [Span { from: consumed(before), count: 1 }] } else { [] }
      pattern.rows.push(RowPlan { width: produced(before + after), finish })
      wanted.push(names_of(before + after).join(" "))
    }

    expect written(expand(pattern))
        .map(row => row.words().filter(name => name != "finish").join(" "))
      == wanted
  }
}
