// Builds patterns of tall pairs from knitting that works, and checks that they are accepted.

import fabric { Hold, Pattern, Span, Stitch, expand }
import random { Rng }
import /core/samples { k, p }
import ./helpers { written }

// Returns a leaf of any shape, with one stitch in each row.
fn random_leaf(edit rng: Rng) -> List<Stitch> {
  width = 1 + rng.below(3)
  var sizes: List<Size> = [width]
  for _ in 0..=rng.below(4) { sizes.push(width + 1 + rng.below(5)) }
  List.filled_by(sizes.size, at => Stitch("leaf", '#', sizes[at], sizes[(at + 1) % sizes.size]))
}

test "leaves at an edge that's set aside partway up are left out, and the rest are kept" (
  seed: u64,
) {
  var rng = random.new(seed)
  leaf = random_leaf(edit rng)
  (before, after) = (List.filled(rng.below(3), p), List.filled(rng.below(3), p))
  purls = before.size + after.size
  (kept, left_out) = (1 + rng.below(6), 1 + rng.below(4))
  count = left_out * (purls + leaf[0].consumes)
  cut = 1 + rng.below(leaf.size - 1)

  var rows = fabric.widths(leaf.map(stitch => kept * (purls + stitch.produces)))
  for edit plan in rows[..cut] { plan.width += count }
  from = if rng.below(2) == 0 { 0 } else { rows[cut - 1].width - count }
  if rng.below(2) == 0 {
    rows[cut].finish.push(Span { from, count })
  } else {
    rows[cut].hold.push(Hold { from, count })
  }

  motif = leaf.map(stitch => before + [stitch] + after)
  cast_on = (kept + left_out) * (purls + leaf[0].consumes)
  for row in written(expand(Pattern { motif, plain: k, cast_on, rows })) {
    expect row.count("leaf") == kept
  }
}
