// Checks the choice of leaves that need no shaping against trying every choice.

import random { Rng }
import ./openings { leaf_openings }
import ./pattern { Hold, Span }
import ./samples { k, p }

fn random_edge(edit rng: Rng) -> List<Stitch> {
  (consumes, produces) = (rng.below(3), rng.below(4))
  if consumes + produces == 0 { [] } else { [Stitch("edge", 'E', consumes, produces)] }
}

// Returns one band whose widths count some leaves. Its holds, finishes and edges may not fit.
fn random_band(edit rng: Rng) -> Pattern {
  (stem, change) = [(1, 2), (3, -1), (0, 1)][rng.below(3)]
  leaf = [
    Stitch("open", '#', stem, stem + change),
    Stitch("rest", '#', stem + change, stem + change),
    Stitch("close", '#', stem + change, stem),
  ]
  cast_on = 1 + rng.below(5 * (stem + 1))
  leaves = rng.below(3)
  var rows = List<RowPlan>(), live = cast_on
  for row, stitch in leaf {
    var plan = RowPlan {
      width: 0,
      right_edge: random_edge(edit rng),
      left_edge: random_edge(edit rng),
    }

    for _ in 0..rng.below(3) {
      count = min(1 + rng.below(2), live)
      from = [0, live - count, rng.below(live - count + 1)][rng.below(3)]
      if rng.below(3) == 0 {
        plan.finish.push(Span { from, count })
      } else {
        plan.hold.push(Hold { from, count, rows: 1 + rng.below(3) })
      }
    }

    rows.push(plan)
    var held = 0
    for since, earlier in rows {
      held += earlier.hold.sum(hold => if since + (hold.rows else 3) > row {
        hold.count
      } else {
        0
      })
    }

    edges = (plan.right_edge else []) + (plan.left_edge else [])
    worked = live - held - plan.finish.sum(span => span.count)
    rows[row].width = max(worked + edges.sum(edge => edge.change()) + leaves * stitch.change(), 0)
    live = rows[row].width + held
  }

  purls_first = rng.below(2)
  motif =
    leaf.map(stitch => List.filled(purls_first, p) + [stitch] + List.filled(1 - purls_first, p))
  Pattern { motif, plain: k, cast_on, rows }
}

fn can_knit(pattern: Pattern, slots: [Slot], left_out: Set<Opening>) -> Bool {
  Planner(pattern).attempt(Base { pattern, rows: [], slots }, :balance, left_out) is :planned(_)
}

test "leaves that need no shaping are found just if some choice of them can be knitted" (
  seed: u64,
) {
  var rng = random.new(seed)
  for _ in 0..50 {
    band = random_band(edit rng)
    motif = Motif(band.motif)
    slots = needle.cast_on(motif, band.cast_on, :start, 0, 0)
    openings = leaf_openings(motif, 0, slots)
    if openings.is_empty() { continue }
    if unshaped.leaves_to_leave_out(motif, band, 0, slots) is some(left_out) {
      expect can_knit(band, slots, left_out)
      continue
    }

    for choice in 0..1 << openings.size {
      var left_out = Set<Opening>()
      for at, opening in openings {
        if ((choice >> at) & 1) == 1 { left_out.add(opening) }
      }

      expect not can_knit(band, slots, left_out)
    }
  }
}
