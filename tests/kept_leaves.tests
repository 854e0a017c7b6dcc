// Which leaves are begun, when the widths don't count all that there's room for.

import fabric { Hold, Pattern, Span, Stitch, expand }
import /core/samples { c4, drop, k, k2tog, kfb, p, yo }
import /tests/support/examples { each_offer, long_leaf, narrowing_leaf }
import /tests/support/helpers { pattern_of, shaped, written }

test "an armhole in the leaves' last row is accepted, though a decrease is offered" {
  var pattern = Pattern { ..pattern_of(long_leaf, 12, [16, 20, 20, 16, 8]), shaping: [k2tog] }
  pattern.rows[4].finish.push(Span { from: 0, count: 4 })
  expect written(expand(pattern)) == [
    "p p k p p p yo k yo p p p yo k yo p",
    "p p k p p p k yo k yo k p p p k yo k yo k p",
    "p p k p p p k k k k k p p p k k k k k p",
    "p p k p p p ssk k k2tog p p p ssk k k2tog p",
    "finish finish finish finish p p cdd p p p cdd p",
  ]
}

test "a leaf beside a neck isn't lost to shaping" {
  var pattern = pattern_of(long_leaf, 8, [10, 12, 12, 10, 4])
  pattern.shaping = each_offer()
  pattern.rows[4].hold.push(Hold { from: 6, count: 4 })
  expect written(expand(pattern)) == [
    "p p yo k yo p p p k p",
    "p p k yo k yo k p p p k p",
    "p p k k k k k p p p k p",
    "p p ssk k k2tog p p p k p",
    "p p cdd p hold hold hold hold",
  ]
}

test "the right leaf is kept of those that narrow first" {
  var pattern = pattern_of(narrowing_leaf, 12, [10, 10, 6])
  pattern.shaping = each_offer()
  pattern.rows[2].hold.push(Hold { from: 4, count: 6 })
  expect written(expand(pattern)) == [
    "p ssk k k2tog p k k k k k",
    "p k k k p k k k k k",
    "p k yo k yo k hold hold hold hold hold hold",
  ]
}

test "a bind-off that would land on held loops decides which leaf is begun" {
  var pattern = pattern_of(long_leaf, 12, [12, 14, 14, 10, 8])
  pattern.shaping = each_offer()
  pattern.rows[0].hold.push(Hold { from: 7, count: 2 })
  pattern.rows[3].finish.push(Span { from: 7, count: 2 })
  expect written(expand(pattern))[3] == "p p ssk k k2tog finish finish p k hold hold p k p"
}

test "shaping that isn't needed is used if it keeps more leaves, and more of the motif in all" {
  rows = written(expand(shaped(narrowing_leaf, 12, [10, 10, 12])))
  expect rows[0] == "p ssk m1 k k2tog p ssk m1 k k2tog"

  // Here it could keep a third leaf, but would lose more loops of purls than it gained.
  rows_of_two = written(expand(shaped(long_leaf, 12, [16, 20, 20, 16, 12])))
  expect rows_of_two[0] == "p p yo k yo p p p k p p p yo k yo p"
}

test "a dropped stitch and the leaf right beside it are kept in the same repeats" {
  motif: List<List<Stitch>> = [[yo, kfb], [k, k2tog], [drop, p]]
  pattern = Pattern { ..pattern_of(motif, 3, [7, 5, 3]), shaping: each_offer() }
  expect written(expand(pattern)) == ["yo kfb k yo kfb", "k k2tog k k k2tog", "drop p p drop p"]
}

test "cables give way if sparing them would cost leaves that the widths need" {
  motif = narrowing_leaf.map(row => [p, c4] + row[1..])
  pattern = Pattern { ..pattern_of(motif, 150, [118, 118, 148]), shaping: [k2tog] }
  expect written(expand(pattern))[2].count("yo") == 30
}

test "a dropped stitch beside a cable that's cut off is worked just if the widths count it" {
  motif: List<List<Stitch>> = [[p, yo, c4], [p, drop, c4]]
  pattern = Pattern { ..pattern_of(motif, 17, [20, 17]), shaping: each_offer() }
  expect written(expand(pattern))[0] == "p yo c4 p yo c4 p yo c4 p k"
  expect written(expand(Pattern { ..pattern, rows: fabric.widths([21, 17]) }))[0]
    == "p yo c4 p yo c4 p yo c4 p yo k"
}
