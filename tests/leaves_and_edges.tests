// A leaf isn't begun if an edge would take any of its loops before it closes.

import fabric { Hold, Pattern, Refusal, Unreachable, expand }
import /core/samples { k, k2tog, m1, yo }
import /tests/support/examples { each_offer, small_leaf }
import /tests/support/helpers { message_for, selvedged, written }

fn decreased_in_row_2(widths: [Size]) -> Pattern {
  var pattern = selvedged(small_leaf, 8, widths)
  pattern.rows[1].left_edge = [k2tog, k]
  pattern
}

test "a leaf that an edge would cut into isn't begun, whatever shaping is offered" {
  pattern = Pattern { ..decreased_in_row_2([12, 11, 7]), shaping: each_offer() }
  expect written(expand(pattern))
    == ["k p yo k yo p yo k yo p k k", "k p k k k p k k k k2tog k", "k p cdd p cdd p k"]
}

test "a refusal that needed that leaf names the edge's row" {
  expect message_for(decreased_in_row_2([14, 13, 7]))
    == "row 1: the stitches can't turn 8 loops into 14 without a pair that's cut short at row 2"
}

test "an edge cuts a leaf short in the row where it would close, too" {
  var pattern = selvedged(small_leaf, 8, [14, 14, 8])
  pattern.rows[2].right_edge = [k, k, k]
  expect expand(pattern) fails Refusal.unreachable(Unreachable {
    row: 1,
    available: 8,
    width: 14,
    cut_short_at: 3,
  })
}

test "a later row that needed the leaf to close names the edge's row" {
  var pattern = Pattern { ..selvedged(small_leaf, 8, [14, 14, 8]), shaping: [m1] }
  pattern.rows[1].left_edge = [k, k]
  expect message_for(pattern)
    == "row 3: the stitches can't turn 14 loops into 8 without a pair that's cut short at row 2"
}

test "a leaf that's under an edge in its first row is never begun, so no refusal names it" {
  var pattern = selvedged(small_leaf, 8, [14, 14, 8])
  pattern.rows[0].left_edge = [k, k]
  expect message_for(pattern) == "row 1: the stitches can't turn 8 loops into 14"
}

test "edges with no room are refused for that, though they would cut leaves short" {
  var pattern = selvedged(small_leaf, 8, [14, 14, 8])
  pattern.rows[1].right_edge = List.filled(14, k)
  expect message_for(pattern) == "row 2: there's no room for the edges"
}

test "the right leaves are kept beside edges that move the loops which a later row holds" {
  var pattern = Pattern { ..selvedged(small_leaf, 8, [13, 14, 8]), shaping: each_offer() }
  for row in 0..2 { pattern.rows[row].right_edge = [k, yo] }
  pattern.rows[2].hold.push(Hold { from: 3, count: 2 })
  expect written(expand(pattern)) == [
    "k yo p k p yo k yo p yo k yo k",
    "k yo k p k p k k k p k k k k",
    "k p k hold hold p cdd p cdd k",
  ]
}
