// A pattern that makes no sense is refused, and each refusal has a message.

import fabric { Mismatch, Pattern, Position, Refusal, expand }
import /core/samples { c4, k, yo }
import /tests/support/helpers { pattern_of, shaped }

fn message(refusal: Refusal) -> Text { "{refusal}" }

test message {
  :bad_motif(:no_rows)                         => "the motif has no rows"
  :bad_motif(:empty_row(2))                    => "row 2 of the motif produces no loops"
  :bad_motif(:mismatch(Mismatch { row: 2, consumes: 1, available: 3 })) => "row 2 of the motif consumes 1 loop, but the row before it leaves 3"
  :no_such_motif_row(3)                        => "the motif has no row 3"
  :not_plain("yo")                             => "the plain stitch yo has to consume one loop and produce one"
  :not_shaping("p")                            => "the shaping stitch p neither increases nor decreases"
  :no_such_loop(Position { row: 4, at: 9 })    => "row 4: there's no loop at position 9"
  :set_aside_twice(Position { row: 4, at: 9 }) => "row 4: the loop at position 9 is already held or finished"
}

test "a shaping stitch has to change the width" {
  expect expand(Pattern { ..shaped([[k]], 4, [4]), shaping: [c4] }) fails Refusal.not_shaping("c4")
}

test "a bad motif or plain stitch is refused" {
  expect expand(pattern_of([], 1, [1])) fails Refusal.bad_motif(:no_rows)
  expect expand(Pattern { ..pattern_of([[k]], 1, [1]), plain: yo }) fails Refusal.not_plain("yo")
}
