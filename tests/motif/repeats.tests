// The motif repeats across and upward, and each row is worked from the one that's due.

import fabric { LoopId, Pattern, expand }
import random
import /core/samples { c4, cdd, k, p, yo }
import /tests/support/helpers { consumed, pattern_of, produced, row_due, written }
import /tests/support/random_patterns { for_random_fabrics, origin_of, random_pattern }

test "the motif repeats across and upward" {
  knitted = expand(pattern_of([[k, p], [p, k]], 5, [5, 5, 5]))
  expect written(knitted) == ["k p k p k", "p k p k p", "k p k p k"]
}

test "a centered motif is cut off on both sides" {
  pattern = Pattern { ..pattern_of([[yo, cdd, yo, p]], 11, [11]), alignment: :center }
  expect written(expand(pattern)) == ["p yo cdd yo p yo cdd yo p k k"]
}

test "a row that's narrower than the motif is plain" {
  expect written(expand(pattern_of([[c4]], 3, [3]))) == ["k k k"]
}

test "a pattern may have no rows, or no loops" {
  expect expand(pattern_of([[k]], 2, [])).live_loops() == [0, 1]
  expect written(expand(pattern_of([[k]], 0, [0]))) == [""]
}

test "the motif's rows come in order, and each stitch is worked into the ones drawn below it" (
  seed: u64,
) {
  for_random_fabrics(seed, (pattern, knitted) => {
    var below = Map<LoopId, Int>()
    for at, row in knitted.rows {
      var made = Map<LoopId, Int>()
      for step in row.steps {
        origin = origin_of(step) else continue
        expect origin.row == row_due(pattern, at)
        for offset, id in step.takes {
          if below.get(id) is some(column) { expect column == origin.consumed + offset }
        }

        for offset, id in step.leaves { made[id] = origin.produced + offset }
      }

      below = made
    }
  })
}

test "whole repeats at the motif's own widths are worked just as they're written" (seed: u64) {
  var rng = random.new(seed)
  for repeats in 1..=10 {
    var pattern = Pattern { ..random_pattern(edit rng, has_leaves: true), start_row: 1 }
    motif_rows = pattern.motif + pattern.motif
    pattern.cast_on = repeats * consumed(motif_rows[0])
    pattern.rows = fabric.widths(motif_rows.map(row => repeats * produced(row)))
    for at, row in expand(pattern).rows {
      expect row.steps.size == repeats * motif_rows[at].size
      for index, step in row.steps {
        wanted = motif_rows[at][index % motif_rows[at].size]
        expect step.action is :work(stitch, :motif(_)) and stitch.value == wanted
      }
    }
  }
}
