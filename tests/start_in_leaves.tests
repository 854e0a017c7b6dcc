// A start row may be partway up a leaf. That leaf is left out, since half of one is never worked.

import fabric { Pattern, Stitch, expand }
import /core/samples { c4, cdd, drop, k, k2tog, m1, p, ssk, yo }
import /tests/support/examples { veined_leaf }
import /tests/support/helpers {
  message_for, pattern_of, selvedged, starting_with, symbols, written,
}

test "a leaf that the start is partway up is plain, and the next is whole" {
  whole: List<Text> = ["p yo k yo p yo k yo", "p k p k p k p k", "p cdd p cdd"]
  expect written(expand(starting_with(2, pattern_of(veined_leaf, 4, [4, 4, 8, 8, 4]))))
    == List<Text>.filled(2, "p k p k") + whole
  expect written(expand(starting_with(3, pattern_of(veined_leaf, 4, [4, 8, 8, 4]))))
    == List<Text>.filled(1, "p k p k") + whole
}

test "the same goes for a leaf that narrows first, and for a dropped stitch" {
  narrowing: List<List<Stitch>> = [[p, ssk, k, k2tog], [p, k, yo, k, yo, k]]
  expect written(expand(starting_with(2, pattern_of(narrowing, 6, [6, 4, 6]))))
    == ["p k k k k k", "p ssk k k2tog", "p k yo k yo k"]
  expect written(expand(starting_with(2, pattern_of([[p, yo, k], [p, drop, k]], 2, [2, 3, 2]))))
    == ["p k", "p yo k", "p drop k"]
}

test "a cable beside that leaf is worked from the row that's due, and runs straight up" {
  rest = List.filled(4, k)
  motif: List<List<Stitch>> = [veined_leaf[0] + rest, veined_leaf[1] + [c4], veined_leaf[2] + rest]
  expect symbols(starting_with(2, pattern_of(motif, 6, [6, 6, 8, 8, 6])))
    == ["- | XXXX", "- | ||||", "-o|o||||", "-|-|XXXX", "- A ||||"]
}

test "alignment goes by the width of the motif's row 1" {
  pattern = Pattern {
    ..selvedged(veined_leaf.map(row => [p, p] + row), 8, [8, 8]),
    alignment: :center,
  }

  expect written(expand(starting_with(2, pattern))) == ["k k p p p k p k", "k k p p p k p k"]
}

test "widths that count the leaf that's left out are shaped, or refused with the fabric's row" {
  pattern = starting_with(2, pattern_of(veined_leaf, 4, [4, 2]))
  expect message_for(pattern) == "row 2: the stitches can't turn 4 loops into 2"
  expect written(expand(Pattern { ..pattern, shaping: [k2tog] })) == ["p k p k", "k2tog k2tog"]
}

test "a start may be at the foot of a leaf, or above its tip" {
  motif: List<List<Stitch>> = [[p, p], veined_leaf[0], veined_leaf[1], veined_leaf[2], [k, p]]
  expect written(expand(starting_with(2, pattern_of(motif, 2, [4, 4, 2, 2, 2]))))
    == ["p yo k yo", "p k p k", "p cdd", "k p", "p p"]
  expect written(expand(starting_with(5, pattern_of(motif, 2, [2, 2, 4, 4, 2]))))
    == ["k p", "p p", "p yo k yo", "p k p k", "p cdd"]
}

test "leaves that overlap are left out until the motif is back to its first width" {
  motif: List<List<Stitch>> = [[yo, k, yo, p, k], [k, k, k, p, yo, k, yo], [cdd, p, cdd]]
  expect written(expand(starting_with(2, pattern_of(motif, 3, [3, 3, 5, 7, 3]))))
    == ["k p k", "k p k", "yo k yo p k", "k k k p yo k yo", "cdd p cdd"]
}

test "a later leaf that's cut short is reported with the fabric's rows" {
  pattern = starting_with(3, pattern_of(veined_leaf, 2, [2, 4, 4]))
  expect message_for(pattern)
    == "row 2: the stitches can't turn 2 loops into 4 without a pair that's cut short at row 3"
  expect written(expand(Pattern { ..pattern, shaping: [m1] })) == ["p k", "p m1 k m1", "p k k p"]
}

test "lace, a leaf, edges, centering and a start row work together" {
  motif: List<List<Stitch>> = [
    [p, yo, k, yo, p, yo, k, ssk],
    [p, k, k, k, p, k2tog, k, yo],
    [p, cdd, p, k, k, k],
  ]

  pattern = Pattern { ..selvedged(motif, 11, [11, 11, 15, 15, 11]), alignment: :center }
  expect written(expand(starting_with(2, pattern))) == [
    "k k p k p k2tog k yo p k k",
    "k k p k p k k k p k k",
    "k k p yo k yo p yo k ssk p yo k yo k",
    "k k p k k k p k2tog k yo p k k k k",
    "k k p cdd p k k k p cdd k",
  ]
}
