// The motif carries on across new loops as soon as there's room, even partway up its leaves.

import fabric { Pattern, Stitch, expand }
import /core/samples { cdd, k, m1, p, yo }
import ./helpers { pattern_of, shaped, starting_with, written }

test "a purl comes back between two leaves that are open" {
  rest = [p, k, k, k, p]
  motif: List<List<Stitch>> = [[p, yo, k, yo, p], rest, rest, rest, [p, cdd, p]]
  expect written(expand(shaped(motif, 6, [9, 10, 10, 10, 6]))) == [
    "p yo k yo k2tog yo k yo p",
    "p k k k p m1 k k k p",
    "p k k k p p k k k p",
    "p k k k p p k k k p",
    "p cdd p p cdd p",
  ]
}

test "new repeats begin where the leaves are left out" {
  rest = [p, k, k, k]
  motif: List<List<Stitch>> = [[p, yo, k, yo], rest, rest, rest, rest, [p, cdd]]
  pattern = Pattern { ..starting_with(2, pattern_of(motif, 4, [6, 8, 8, 8, 8])), shaping: [m1] }
  rows = written(expand(pattern))
  expect rows[..2] == ["p m1 k p m1 k", "p k m1 k p k m1 k"]
  expect rows[2..] == List<Text>.filled(3, "p k p k p k p k")
}
