// A leaf is worked from bottom to top, or isn't begun.

import fabric { Hold, Pattern, Refusal, RowPlan, Span, Unreachable, expand }
import /core/samples { k, k2tog }
import /tests/support/examples { each_offer, small_leaf }
import /tests/support/helpers { message_for, pattern_of, selvedged, shaped, written }

test "a motif that widens and narrows by itself needs no shaping" {
  expect written(expand(pattern_of(small_leaf, 5, [9, 9, 5])))
    == ["p yo k yo p yo k yo p", "p k k k p k k k p", "p cdd p cdd p"]
}

test "a leaf that the width has no room for is left out from bottom to top" {
  expect written(expand(pattern_of(small_leaf, 6, [10, 10, 6])))
    == ["p yo k yo p k p yo k yo", "p k k k p k p k k k", "p cdd p k p cdd"]
}

test "a leaf isn't begun if a later row would hold or finish part of it" {
  second = each(
    RowPlan { width: 7, finish: [Span { from: 1, count: 1 }] },
    RowPlan { width: 7, hold: [Hold { from: 1, count: 1 }] },
  )

  rows = [RowPlan { width: 8 }, second, RowPlan { width: 5 }]
  knitted = written(expand(Pattern { ..shaped(small_leaf, 4, []), rows }))
  expect knitted.map(row => row.count("yo")) == [2, 0, 0]
  expect knitted[0].ends_with("yo k yo") and knitted[2].ends_with("cdd")
  expect knitted[2].count("cdd") == 1
}

test "a leaf isn't begun if a later row needs its loops for shaping" {
  knitted = written(expand(shaped(small_leaf, 4, [8, 7, 5])))
  expect knitted[0].count("yo") == 2 and knitted[2].count("cdd") == 1
}

test "a leaf isn't begun if the fabric ends first" {
  expect written(expand(shaped(small_leaf, 2, [4, 4, 2, 4])))[3] == "p m1 k m1"
  expect expand(pattern_of(small_leaf, 2, [4, 4, 2, 4])) fails Refusal.unreachable(Unreachable {
    row: 4,
    available: 2,
    width: 4,
    cut_short_at: some(4),
  })
}

fn decreased_in_row_2(widths: [Size]) -> Pattern {
  var pattern = selvedged(small_leaf, 8, widths)
  pattern.rows[1].left_edge = [k2tog, k]
  pattern
}

test "a leaf that an edge would cut into isn't begun, whatever shaping is offered" {
  pattern = Pattern { ..decreased_in_row_2([12, 11, 7]), shaping: each_offer() }
  expect written(expand(pattern))
    == ["k p yo k yo p yo k yo p k k", "k p k k k p k k k k2tog k", "k p cdd p cdd p k"]
}

test "a refusal that needed that leaf names the edge's row" {
  expect message_for(decreased_in_row_2([14, 13, 7]))
    == "row 1: the stitches can't turn 8 loops into 14 without a pair that's cut short at row 2"
}
