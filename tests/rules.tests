// Checks the rules in NOTES.md on random patterns. The checks are written from those rules, and use
// only what a caller can see.

import fabric { LoopId, Pattern, Refusal, RowPlan, Step, Stitch, Unreachable, expand }
import random
import /tests/support/fates_model { fate_of, needle_before }
import /tests/support/helpers { consumed, produced, row_due }
import /tests/support/random_patterns { accepted_part, for_random_fabrics, random_pattern }

test "every loop is worked once, unless it's held or finished, and rows have their widths" (
  seed: u64,
) {
  for_random_fabrics(seed, (pattern, knitted) => {
    expect knitted.rows.size == pattern.rows.size
    var gone = List<LoopId>()
    for at, row in knitted.rows {
      expect row.steps.flat_map(step => step.takes) == needle_before(knitted, at)
      expect knitted.loops.count(made => made.row == at + 1) == pattern.rows[at].width
      for step in row.steps {
        fate = match step.action {
          :work(_, _) => "work"
          :hold => "hold"
          :finish => "finish"
        }

        expect step.takes.all(id => fate_of(id, at, pattern.rows, knitted) == fate)
        if fate != "hold" { gone.extend(step.takes) }
      }
    }

    expect (gone + knitted.live_loops()).sorted() == List.filled_by(knitted.loops.size, id => id)
  })
}

test "each loop hangs from what its stitch took, which lay side by side" (seed: u64) {
  for_random_fabrics(seed, (_, knitted) => {
    for row in knitted.rows {
      for step in row.steps {
        :work(stitch, _) = step.action else continue
        expect step.takes.size == stitch.consumes and step.leaves.size == stitch.produces
        for at, id in step.leaves {
          expect knitted.loops[id].parents == stitch.value.sources(at).map(from => step.takes[from])
        }
      }
    }
  })
}

// Where a worked stitch is in the motif, from the name that `random_pattern` gave it.
data Origin { row: Int, consumed: Int, produced: Int }

fn origin_of(step: Step) -> Origin? {
  :work(stitch, :motif(_)) = step.action else return none
  [row, taken, made] = stitch.name.words().filter_map(word => word.to_int()) else {
    panic("{stitch.name} isn't from the motif")
  }

  Origin { row, consumed: taken, produced: made }
}

test "the motif's rows come in order, and each stitch is worked into the ones drawn below it" (
  seed: u64,
) {
  for_random_fabrics(seed, (pattern, knitted) => {
    var below = Map<LoopId, Int>()
    for at, row in knitted.rows {
      var made = Map<LoopId, Int>()
      for step in row.steps {
        origin = origin_of(step) else continue
        expect origin.row == row_due(pattern, at)
        for offset, id in step.takes {
          if below.get(id) is some(column) { expect column == origin.consumed + offset }
        }

        for offset, id in step.leaves { made[id] = origin.produced + offset }
      }

      below = made
    }
  })
}

// If half of a pair were dropped, the motif would leave the fabric wider or narrower for good.
test "the motif's increases and decreases cancel out wherever it's back to its width" (seed: u64) {
  for_random_fabrics(seed, (pattern, knitted) => {
    width = consumed(pattern.motif[0])
    var band = List<Step>()
    for at, row in knitted.rows {
      band.extend(row.steps.filter(step => origin_of(step) is not none))
      produces = produced(pattern.motif[row_due(pattern, at)])
      if produces != width and at < knitted.rows.size - 1 { continue }

      // The loops that the motif took in and gave back are in the same columns.
      made = band.flat_map(step => step.leaves)
      taken = band.flat_map(step => step.takes)
      var columns_in = List<Int>(), columns_out = List<Int>()
      for step in band {
        origin = origin_of(step) else continue
        for offset, id in step.takes {
          if not made.has(id) { columns_in.push(origin.consumed + offset) }
        }

        for offset, id in step.leaves {
          if not taken.has(id) { columns_out.push(origin.produced + offset) }
        }
      }

      expect columns_in.size == columns_out.size
      if produces == width and is_flat(pattern) { expect columns_in == columns_out }
      band.clear()
    }
  })
}

fn is_flat(pattern: Pattern) -> Bool {
  pattern.motif.all(row => row.sum(stitch => stitch.change()) == 0)
}

test "whole repeats at the motif's own widths are worked just as they're written" (seed: u64) {
  var rng = random.new(seed)
  for repeats in 1..=10 {
    var pattern = Pattern { ..random_pattern(edit rng, has_leaves: true), start_row: 1 }
    motif_rows = pattern.motif + pattern.motif
    pattern.cast_on = repeats * consumed(motif_rows[0])
    pattern.rows = fabric.widths(motif_rows.map(row => repeats * produced(row)))
    for at, row in expand(pattern).rows {
      expect row.steps.size == repeats * motif_rows[at].size
      for index, step in row.steps {
        wanted = motif_rows[at][index % motif_rows[at].size]
        expect step.action is :work(stitch, :motif(_)) and stitch.value == wanted
      }
    }
  }
}

// Lists every width that plain and shaping stitches can make from loops with these fates.
fn reachable_widths(fates: [Text], shaping: [Stitch]) -> Set<Int> {
  var reached = List.filled(fates.size + 1, Set<Int>())
  reached[0].add(0)
  for at, fate in fates {
    for width in reached[at].keys() {
      reached[at + 1].add(if fate == "work" { width + 1 } else { width })
      for stitch in shaping {
        end = at + max(stitch.consumes, 1)
        if end > fates.size or fates[at..end].any(each_fate => each_fate != "work") { continue }
        beside = if stitch.consumes == 0 { 1 } else { 0 }
        reached[end].add(width + stitch.produces + beside)
      }
    }
  }

  reached[fates.size]
}

test "a width is refused exactly when the stitches can't reach it" (seed: u64) {
  var rng = random.new(seed)
  (pattern, knitted) = accepted_part(random_pattern(edit rng, has_leaves: false))
  row = rng.below(pattern.rows.size + 1)
  var plans = copy pattern.rows.first_items(row + 1)
  plans.grow_to(row + 1, RowPlan { width: 0 })
  fates = needle_before(knitted, row).map(id => fate_of(id, row, plans, knitted))
  reachable = reachable_widths(fates, pattern.shaping)
  for width in 0..=3 * fates.size + 1 {
    plans[row].width = width
    attempt = Pattern { ..pattern, rows: plans }
    if reachable.has(width) {
      expect expand(attempt).rows[row].width == width
    } else {
      available = fates.count(fate => fate == "work")
      expect expand(attempt) fails Refusal.unreachable(Unreachable {
        row: row + 1,
        available,
        width,
        cut_short_at: none,
      })
    }
  }
}

test "a motif with leaves never gets a row refused that shaping alone could reach" (seed: u64) {
  var rng = random.new(seed)
  for _ in 0..20 {
    var pattern = random_pattern(edit rng, has_leaves: true)
    pattern.rows = fabric.widths(pattern.rows.map(plan => plan.width))
    _ = expand(pattern) catch Refusal.unreachable(refused) {
      before = if refused.row == 1 { pattern.cast_on } else { pattern.rows[refused.row - 2].width }
      reachable = reachable_widths(List<Text>.filled(before, "work"), pattern.shaping)
      expect not reachable.has(pattern.rows[refused.row - 1].width)
      continue
    }
  }
}
