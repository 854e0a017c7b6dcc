// No loop is lost or used twice, and each hangs from the loops that its stitch worked.

import fabric { LoopId }
import /tests/support/fates_model { fate_of, needle_before }
import /tests/support/random_patterns { for_random_fabrics }

test "every loop is worked once, unless it's held or finished, and rows have their widths" (
  seed: u64,
) {
  for_random_fabrics(seed, (pattern, knitted) => {
    expect knitted.rows.size == pattern.rows.size
    var gone = List<LoopId>()
    for at, row in knitted.rows {
      expect row.steps.flat_map(step => step.takes) == needle_before(knitted, at)
      expect knitted.loops.count(made => made.row == at + 1) == pattern.rows[at].width
      for step in row.steps {
        fate = match step.action {
          :work(_, _) => "work"
          :hold => "hold"
          :finish => "finish"
        }

        expect step.takes.all(id => fate_of(id, at, pattern.rows, knitted) == fate)
        if fate != "hold" { gone.extend(step.takes) }
      }
    }

    expect (gone + knitted.live_loops()).sorted() == List.filled_by(knitted.loops.size, id => id)
  })
}

test "each loop hangs from what its stitch took, which lay side by side" (seed: u64) {
  for_random_fabrics(seed, (_, knitted) => {
    for row in knitted.rows {
      for step in row.steps {
        :work(stitch, _) = step.action else continue
        expect step.takes.size == stitch.consumes and step.leaves.size == stitch.produces
        for at, id in step.leaves {
          expect knitted.loops[id].parents == stitch.value.sources(at).map(from => step.takes[from])
        }
      }
    }
  })
}
