// The limits that README.md gives, where a user might expect another answer.

import fabric { Hold, Pattern, Span, Stitch, expand }
import /core/samples { c2, c4, cdd, drop, k, k2tog, kfb, kyk, m1, p, ssk, yo }
import /tests/support/examples { small_leaf }
import /tests/support/helpers { message_for, pattern_of, shaped, starting_with, written }

test "after a bind-off in the middle of a row, the two sides are neighbors" {
  var pattern = Pattern { ..pattern_of([[k]], 6, [4, 3]), shaping: [k2tog] }
  pattern.rows[0].finish.push(Span { from: 2, count: 2 })
  knitted = expand(pattern)
  expect written(knitted) == ["k k finish finish k k", "k k2tog k"]
  expect knitted.rows[1].steps[1].leaves == [11] and knitted.loops[11].parents == [7, 8]
}

test "held loops miss the motif's rows, so a neckline's two sides needn't match" {
  var pattern = pattern_of([[k, k], [c2], [p, p]], 4, [4, 2, 2, 2, 2])
  pattern.rows[1].hold.push(Hold { from: 2, count: 2, rows: 2 })
  pattern.rows[3].finish.push(Span { from: 0, count: 2 })
  expect written(expand(pattern))
    == ["k k k k", "c2 hold hold", "p p hold hold", "finish finish k k", "c2"]
}

test "centering less than one repeat puts the motif's ends in the middle" {
  motif: List<List<Stitch>> = [[p, p, p, p, c4, p, p, p, p]]
  (loops, row) = each((12, "p p p p c4 p p p p"), (11, "k p p p p p p p p k k"))
  expect written(expand(Pattern { ..pattern_of(motif, loops, [loops]), alignment: :center }))
    == [row]
}

test "a leaf right beside a stitch that's dropped first is only kept with it" {
  tied: List<List<Stitch>> = [[drop, kyk, p], [cdd, p], [k, p], [yo, k, p]]
  expect written(expand(pattern_of(tied, 3, [4, 2, 2, 3])))
    == ["drop kyk p", "cdd p", "k p", "yo k p"]
  expect written(expand(pattern_of(tied, 3, [3, 3, 3]))) == ["k k p", "k k p", "k k p"]
  expect message_for(pattern_of(tied, 3, [5, 3, 3]))
    == "row 1: the stitches can't turn 3 loops into 5"

  apart: List<List<Stitch>> = [[drop, p, kyk], [p, cdd], [p, k], [yo, p, k]]
  expect written(expand(pattern_of(apart, 3, [5, 3, 3]))) == ["k p kyk", "k p cdd", "k p k"]
}

test "lace that leans both ways around an open leaf is taken for leaves" {
  motif: List<List<Stitch>> = [[yo, k, kyk, ssk], [k2tog, cdd, k, yo]]
  expect written(expand(pattern_of(motif, 4, [6, 4]))) == ["yo k kyk ssk", "k2tog cdd k yo"]
  expect written(expand(pattern_of(motif, 4, [4]))) == ["k k k k"]
}

test "a start at a leaf's foot doesn't begin it if the motif's row 1 is partway up that leaf" {
  rotated = small_leaf[1..] + small_leaf[..1]
  expect message_for(starting_with(3, pattern_of(rotated, 6, [12, 12, 6])))
    == "row 1: the stitches can't turn 6 loops into 12"
  expect written(expand(pattern_of(small_leaf, 6, [12, 12, 6])))
    == ["p yo k yo p yo k yo p yo k yo", "p k k k p k k k p k k k", "p cdd p cdd p cdd"]
}

test "with no shaping offered, a wrong width late in some leaves may be blamed on their first row" {
  expect message_for(pattern_of(small_leaf, 6, [12, 12, 8]))
    == "row 1: the stitches can't turn 6 loops into 12"
}

test "with shaping offered, leaves that the fabric ends partway up get shaping in their place" {
  expect written(expand(shaped(small_leaf, 6, [12, 12, 6, 12, 12])))[3]
    == "p m1 k m1 p m1 k m1 p m1 k m1"
}

test "shaping inside leaves with no purls between them can cost more leaves than it needs to" {
  // There's a way to keep eight.
  pattern = pattern_of([[kfb], [k, k], [k2tog]], 10, [20, 19, 9])
  expect written(expand(Pattern { ..pattern, shaping: [k2tog, cdd, m1] }))[0].count("kfb") == 4
}
