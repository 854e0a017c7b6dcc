// The motif carries on under a row's edges, and is worked once they leave its loops free.

import fabric { Hold, Pattern, Stitch, expand }
import /core/samples { c4, cdd, k, k2tog, m1, p, yo }
import /tests/support/examples { armhole, lace_edging, shawl, sleeve }
import /tests/support/helpers { give_edges, pattern_of, selvedged, written }

test "a rib grows out with its sleeve" {
  expect written(expand(sleeve())) == [
    "k k k p p k k p p k",
    "k m1 k k p p k k p p m1 k",
    "k p k k p p k k p p k k",
    "k m1 p k k p p k k p p k m1 k",
    "k p p k k p p k k p p k k k",
  ]
}

test "where an edge takes part of a pair the rest is plain, until it has all its loops again" {
  expect written(expand(armhole())) == [
    "k k yo ssk k k yo ssk k k yo ssk k k",
    "k ssk k k k yo ssk k k k k2tog k",
    "k yo ssk k k yo ssk k k yo ssk k",
  ]
}

test "a shawl's new cables begin when they have all their loops" {
  expect written(expand(shawl())) == [
    "k yo c4 yo k",
    "k yo k c4 k yo k",
    "k yo k k c4 k k yo k",
    "k yo k k k c4 k k k yo k",
    "k yo c4 c4 c4 yo k",
  ]
}

test "alignment leaves out the loops of the first row's edges" {
  expect written(expand(lace_edging())) == List<Text>.filled(40, "k yo k2tog p c4 p c4 p k k")
  expect written(expand(Pattern { ..lace_edging(), alignment: :center }))
    == List<Text>.filled(40, "k yo k2tog k p c4 p c4 p k")
}

test "alignment leaves out nothing if the first row works no loops" {
  var pattern = selvedged([[p, k, k]], 5, [0, 5])
  pattern.rows[0].hold.push(Hold { from: 0, count: 5, rows: 1 })
  expect written(expand(pattern))[1] == "k k k p k"
}

test "an edge that grows toward held loops carries on its own side's motif" {
  var pattern = pattern_of([[k, p, p]], 9, [5, 5, 11])
  pattern.rows[0].hold = [Hold { from: 0, count: 3, rows: 2 }, Hold { from: 6, count: 3, rows: 2 }]
  give_edges(edit pattern.rows[0], [yo], [yo])
  expect written(expand(pattern))[1..]
    == ["hold hold hold p k p p k hold hold hold", "k p p p k p p k k p p"]
}

test "an edge that consumes nothing carries the motif on from a leaf beside it" {
  motif: List<List<Stitch>> = [[yo, k, yo, p], [k, k, k, p], [cdd, p]]
  var pattern = pattern_of(motif, 1, [3, 5, 3])
  give_edges(edit pattern.rows[1], [m1], [m1])
  expect written(expand(pattern)) == ["yo k yo", "m1 k k k m1", "p cdd p"]
}

test "an edge on a spare loop counts on from the motif further in" {
  var pattern = Pattern { ..pattern_of([[p, k, p]], 2, [3, 3, 3]), shaping: [m1] }
  pattern.rows[1].hold = [Hold { from: 2, count: 1 }]
  pattern.rows[1].left_edge = [k, yo]
  expect written(expand(pattern)) == ["p m1 k", "p k yo hold", "p k p hold"]
}

test "shaping doesn't spare a cable that's partly under an edge" {
  var pattern = Pattern {
    ..pattern_of([[k, k, k, k], [c4]], 12, [12, 12, 11, 11]),
    shaping: [k2tog],
  }

  for row in 2..4 { pattern.rows[row].left_edge = [p] }
  expect written(expand(pattern))[3] == "c4 c4 k k p"
}
