// A width is refused just if the stitches can't reach it from the row before.

import fabric { Pattern, Refusal, RowPlan, Stitch, Unreachable, expand }
import random
import /core/samples { c4, k2tog, yo }
import /tests/support/fates_model { fate_of, needle_before }
import /tests/support/helpers { pattern_of, shaped }
import /tests/support/random_patterns { accepted_part, random_pattern }

test "a row can halve or double, but no more" {
  expect expand(shaped([[c4]], 8, [16, 8, 4, 2, 1])).live_loops().size == 1
  expect expand(shaped([[c4]], 8, [8, 17])) fails Refusal.unreachable(Unreachable {
    row: 2,
    available: 8,
    width: 17,
    cut_short_at: none,
  })

  expect expand(shaped([[c4]], 8, [7, 7, 3])) fails Refusal.unreachable(Unreachable {
    row: 3,
    available: 7,
    width: 3,
    cut_short_at: none,
  })
}

test "without shaping stitches, a change of width is refused with its row" {
  refusal = Refusal.unreachable(Unreachable { row: 2, available: 4, width: 5 })
  expect expand(pattern_of([[yo, k2tog]], 4, [4, 5])) fails refusal
  expect "{refusal}" == "row 2: the stitches can't turn 4 loops into 5"
}

// Lists every width that plain and shaping stitches can make from loops with these fates.
fn reachable_widths(fates: [Text], shaping: [Stitch]) -> Set<Int> {
  var reached = List.filled(fates.size + 1, Set<Int>())
  reached[0].add(0)
  for at, fate in fates {
    for width in reached[at].keys() {
      reached[at + 1].add(if fate == "work" { width + 1 } else { width })
      for stitch in shaping {
        end = at + max(stitch.consumes, 1)
        if end > fates.size or fates[at..end].any(each_fate => each_fate != "work") { continue }
        beside = if stitch.consumes == 0 { 1 } else { 0 }
        reached[end].add(width + stitch.produces + beside)
      }
    }
  }

  reached[fates.size]
}

test "a width is refused exactly when the stitches can't reach it" (seed: u64) {
  var rng = random.new(seed)
  (pattern, knitted) = accepted_part(random_pattern(edit rng, has_leaves: false))
  row = rng.below(pattern.rows.size + 1)
  var plans = copy pattern.rows.first_items(row + 1)
  plans.grow_to(row + 1, RowPlan { width: 0 })
  fates = needle_before(knitted, row).map(id => fate_of(id, row, plans, knitted))
  reachable = reachable_widths(fates, pattern.shaping)
  for width in 0..=3 * fates.size + 1 {
    plans[row].width = width
    attempt = Pattern { ..pattern, rows: plans }
    if reachable.has(width) {
      expect expand(attempt).rows[row].width == width
    } else {
      available = fates.count(fate => fate == "work")
      expect expand(attempt) fails Refusal.unreachable(Unreachable {
        row: row + 1,
        available,
        width,
        cut_short_at: none,
      })
    }
  }
}

test "a motif with leaves never gets a row refused that shaping alone could reach" (seed: u64) {
  var rng = random.new(seed)
  for _ in 0..20 {
    var pattern = random_pattern(edit rng, has_leaves: true)
    pattern.rows = fabric.widths(pattern.rows.map(plan => plan.width))
    _ = expand(pattern) catch Refusal.unreachable(refused) {
      before = if refused.row == 1 { pattern.cast_on } else { pattern.rows[refused.row - 2].width }
      reachable = reachable_widths(List<Text>.filled(before, "work"), pattern.shaping)
      expect not reachable.has(pattern.rows[refused.row - 1].width)
      continue
    }
  }
}
