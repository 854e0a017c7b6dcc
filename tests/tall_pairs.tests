// Motifs whose increases are paid for in a later row.

import fabric { Hold, Pattern, Refusal, RowPlan, Span, Stitch, Unreachable, expand }
import /core/samples { c4, cdd, k, k2tog, kyk, p, yo }
import /tests/support/examples { large_leaf, small_leaf }
import /tests/support/helpers { pattern_of, shaped, written }

test "a motif that widens and narrows by itself needs no shaping" {
  expect written(expand(pattern_of(small_leaf, 5, [9, 9, 5])))
    == ["p yo k yo p yo k yo p", "p k k k p k k k p", "p cdd p cdd p"]
}

test "a leaf that the width has no room for is left out from bottom to top" {
  expect written(expand(pattern_of(small_leaf, 6, [10, 10, 6])))
    == ["p yo k yo p k p yo k yo", "p k k k p k p k k k", "p cdd p k p cdd"]
}

test "a leaf isn't begun if a later row would hold or finish part of it" {
  second = each(
    RowPlan { width: 7, finish: [Span { from: 1, count: 1 }] },
    RowPlan { width: 7, hold: [Hold { from: 1, count: 1 }] },
  )

  rows = [RowPlan { width: 8 }, second, RowPlan { width: 5 }]
  knitted = written(expand(Pattern { ..shaped(small_leaf, 4, []), rows }))
  expect knitted.map(row => row.count("yo")) == [2, 0, 0]
  expect knitted[0].ends_with("yo k yo") and knitted[2].ends_with("cdd")
  expect knitted[2].count("cdd") == 1
}

test "a leaf isn't begun if a later row needs its loops for shaping" {
  knitted = written(expand(shaped(small_leaf, 4, [8, 7, 5])))
  expect knitted[0].count("yo") == 2 and knitted[2].count("cdd") == 1
}

test "a leaf isn't begun if the fabric ends first" {
  expect written(expand(shaped(small_leaf, 2, [4, 4, 2, 4])))[3] == "p m1 k m1"
  expect expand(pattern_of(small_leaf, 2, [4, 4, 2, 4])) fails Refusal.unreachable(Unreachable {
    row: 4,
    available: 2,
    width: 4,
    cut_short_at: some(4),
  })
}

test "a width that's out of reach partway up a leaf is refused with its own row" {
  expect expand(pattern_of(small_leaf, 4, [8, 9, 4])) fails Refusal.unreachable(Unreachable {
    row: 2,
    available: 8,
    width: 9,
    cut_short_at: none,
  })
}

test "shaping in the middle of a leaf goes beside it, and every leaf is kept" {
  wide: List<List<Stitch>> = small_leaf.map(row => [p, p] + row)
  for repeats in 1..=6 {
    for width in 5 * repeats..=9 * repeats {
      rows = written(expand(shaped(wide, 4 * repeats, [6 * repeats, width, width - 2 * repeats])))
      expect rows[0].count("yo k yo") == repeats and rows[2].count("cdd") == repeats
    }
  }
}

test "shaping spares a cable while a bobble is open in one of its loops" {
  motif: List<List<Stitch>> = [
    [p, p, kyk, k, k, k, p, p],
    [p, p, k, k, k, k, k, k, p, p],
    [p, p, cdd, k, k, k, p, p],
    [p, p, c4, p, p],
  ]

  expect written(expand(shaped(motif, 16, [20, 18, 14, 14])))[3].count("c4") == 2
}

test "the widths may leave out a leaf that a later row finishes or holds" {
  second = each(
    RowPlan { width: 18, finish: [Span { from: 0, count: 2 }] },
    RowPlan { width: 18, hold: [Hold { from: 0, count: 2 }] },
  )

  rows = [RowPlan { width: 14 }, second] + fabric.widths([12, 6])
  knitted = written(expand(Pattern { ..pattern_of(large_leaf, 8, []), rows }))
  expect knitted[0] == "p k p yo k yo p yo k yo p yo k yo"
  expect knitted[3].count("cdd") == 3
}

test "a decrease cuts a cable and not a leaf, if the widths can't do without the leaf" {
  motif: List<List<Stitch>> = [[yo, k, yo, c4], [k, k, k, c4], [cdd, c4]]
  knitted = written(expand(Pattern { ..pattern_of(motif, 10, [14, 13, 9]), shaping: [k2tog] }))
  expect knitted[0].count("yo k yo") == 2 and knitted[2].count("cdd") == 2

  expect expand(Pattern {
    ..pattern_of(motif, 10, [14, 13, 30]),
    shaping: [k2tog],
  }) fails Refusal.unreachable(Unreachable { row: 3, available: 13, width: 30, cut_short_at: none })
}
