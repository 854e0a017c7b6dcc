import fabric { Pattern, Refusal, Unreachable, expand }
import /core/samples { c4, cdd, k, k2tog, p, yo }
import /tests/support/helpers { pattern_of, written }

test "the motif repeats across and upward" {
  knitted = expand(pattern_of([[k, p], [p, k]], 5, [5, 5, 5]))
  expect written(knitted) == ["k p k p k", "p k p k p", "k p k p k"]
}

test "a cable that's cut off becomes plain stitches" {
  expect written(expand(pattern_of([[p, c4]], 9, [9]))) == ["p c4 p k k k"]
}

test "an increase is dropped with its decrease, and a whole pair beside them is kept" {
  knitted = expand(pattern_of([[k2tog, yo, yo, p, k2tog]], 9, [9]))
  expect written(knitted) == ["k2tog yo yo p k2tog k2tog yo k k"]
  expect knitted.rows[0].steps[7].action is :work(_, :plain)
}

test "a centered motif is cut off on both sides" {
  pattern = Pattern { ..pattern_of([[yo, cdd, yo, p]], 11, [11]), alignment: :center }
  expect written(expand(pattern)) == ["p yo cdd yo p yo cdd yo p k k"]
}

test "a row that's narrower than the motif is plain" {
  expect written(expand(pattern_of([[c4]], 3, [3]))) == ["k k k"]
}

test "a pattern may have no rows, or no loops" {
  expect expand(pattern_of([[k]], 2, [])).live_loops() == [0, 1]
  expect written(expand(pattern_of([[k]], 0, [0]))) == [""]
}

test "without shaping stitches, a change of width is refused with its row" {
  refusal = Refusal.unreachable(Unreachable { row: 2, available: 4, width: 5 })
  expect expand(pattern_of([[yo, k2tog]], 4, [4, 5])) fails refusal
  expect "{refusal}" == "row 2: the stitches can't turn 4 loops into 5"
}

test "a bad motif or plain stitch is refused" {
  expect expand(pattern_of([], 1, [1])) fails Refusal.bad_motif(:no_rows)
  expect expand(Pattern { ..pattern_of([[k]], 1, [1]), plain: yo }) fails Refusal.not_plain("yo")
}
