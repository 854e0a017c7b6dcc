// Just the loops that a row names are held or finished, and the rest are worked around them.

import fabric {
  Fabric, Hold, Pattern, Position, Refusal, RowPlan, Span, Stitch, Unreachable, expand,
}
import /core/samples { c4, k, p, ssk, yo }
import /tests/support/helpers { shaped, written }

fn knit(take motif: List<List<Stitch>>, cast_on: Size, take rows: List<RowPlan>) -> Fabric {
  expand(Pattern { ..shaped(motif, cast_on, []), rows })
}

fn holding(width: Size, from: Size, count: Size, rows: Size? = none) -> RowPlan {
  RowPlan { width, hold: [Hold { from, count, rows }] }
}

fn finishing(width: Size, from: Size, count: Size) -> RowPlan {
  RowPlan { width, finish: [Span { from, count }] }
}

test "a short row's loops come back in their place in the motif" {
  knitted =
    knit([[k, p, p]], 5, [holding(3, 0, 2, rows: 2), RowPlan { width: 3 }, RowPlan { width: 5 }])
  expect written(knitted) == ["hold hold p k p", "hold hold p k p", "k p p k p"]
  expect knitted.loops[knitted.live_loops()[0]].parents == [0]
}

test "loops can be held to the end, or for longer than the fabric lasts" {
  rows = each<Size?>(none, 1 << 56)
  knitted = knit([[k]], 3, [RowPlan { width: 3 }, holding(2, 1, 1, rows), RowPlan { width: 2 }])
  expect knitted.live_loops() == [8, 4, 9]
}

test "a hold of no rows or no loops changes nothing" {
  expect written(knit([[k]], 2, [holding(2, 0, 1, rows: 0), holding(2, 2, 0)])) == ["k k", "k k"]
}

test "finishing loops cuts off the figures that they were in, and moves no others" {
  knitted = knit([[yo, p, ssk]], 9, [finishing(8, 0, 1), RowPlan { width: 8 }, finishing(0, 0, 8)])
  expect written(knitted)[0] == "finish k k yo p ssk yo p ssk"
  expect written(knitted)[1] == "k k yo p ssk yo p ssk"
  expect knitted.live_loops().is_empty()
}

test "no stitch reaches across a gap" {
  expect written(knit([[c4]], 8, [holding(4, 2, 4)])) == ["k k hold hold hold hold k k"]
  expect written(knit([[k]], 3, [finishing(4, 1, 1)])) == ["k m1 finish k m1"]
  expect knit([[k]], 3, [holding(1, 1, 1)]) fails Refusal.unreachable(Unreachable {
    row: 1,
    available: 2,
    width: 1,
    cut_short_at: none,
  })
}

// Had the first row made both of its decreases on one side, the second could have made three.
test "a width is judged against the row before as it was really worked" {
  first = holding(6, 4, 1)
  expect written(knit([[k]], 9, [first])) == ["k k2tog k hold k k2tog k"]
  expect knit([[k]], 9, [first, RowPlan { width: 3 }]) fails Refusal.unreachable(Unreachable {
    row: 2,
    available: 6,
    width: 3,
    cut_short_at: none,
  })

  expect written(knit([[k]], 7, [holding(3, 2, 1)])) == ["k2tog hold k2tog k2tog"]
}

test "shaping is spread over just the loops that are worked" {
  expect written(knit([[k]], 7, [holding(3, 0, 3)])) == ["hold hold hold k k2tog k"]
}

test "a loop that isn't there, or is already set aside, is refused with its row" {
  expect knit([[k]], 3, [RowPlan { width: 3 }, finishing(1, 2, 2)]) fails Refusal.no_such_loop(
    Position { row: 2, at: 3 }
  )

  expect knit([[k]], 3, [holding(3, 7, 1)]) fails Refusal.no_such_loop(Position { row: 1, at: 7 })
  expect knit([[k]], 3, [holding(2, 0, 1), finishing(1, 0, 1)]) fails Refusal.set_aside_twice(
    Position { row: 2, at: 0 }
  )

  expect knit([[k]], 3, [
    RowPlan { ..holding(1, 0, 2), finish: [Span { from: 1, count: 1 }] },
  ]) fails Refusal.set_aside_twice(Position { row: 1, at: 1 })
}
