// Builds patterns of leaves from knitting that works, and checks that they are accepted.

import fabric { Hold, Pattern, Refusal, Span, Stitch, Unreachable, expand }
import random { Rng }
import /core/samples { cdd, k, k2tog, kfb, p }
import /tests/support/helpers { written }
import /tests/support/random_patterns { random_leaf }

test "leaves at an edge that's set aside partway up are left out, and the rest are kept" (
  seed: u64,
) {
  var rng = random.new(seed)
  leaf = random_leaf(edit rng, only_widens: true)
  (before, after) = (List.filled(rng.below(3), p), List.filled(rng.below(3), p))
  purls = before.size + after.size
  (kept, left_out) = (1 + rng.below(6), 1 + rng.below(4))
  count = left_out * (purls + leaf[0].consumes)
  cut = 1 + rng.below(leaf.size - 1)

  var rows = fabric.widths(leaf.map(stitch => kept * (purls + stitch.produces)))
  for edit plan in rows[..cut] { plan.width += count }
  from = if rng.below(2) == 0 { 0 } else { rows[cut - 1].width - count }
  if rng.below(2) == 0 {
    rows[cut].finish.push(Span { from, count })
  } else {
    rows[cut].hold.push(Hold { from, count })
  }

  motif = leaf.map(stitch => before + [stitch] + after)
  cast_on = (kept + left_out) * (purls + leaf[0].consumes)
  for row in written(expand(Pattern { motif, plain: k, cast_on, rows })) {
    expect row.count("leaf") == kept
  }
}

// Returns a pattern of leaves at their own widths, apart from shaping in one row after the first.
// The loops between the leaves have room for it, though they may be cables or all at one end.
fn shaped_beside_leaves(edit rng: Rng) -> Pattern {
  leaf = random_leaf(edit rng, only_widens: true)
  between = rng.below(7)
  cable: List<Stitch> = if between == 0 { [] } else { [Stitch("cable", 'X', between, between)] }
  purls = List.filled(between, p)
  motif = leaf.map(stitch => (if rng.below(3) == 0 { purls } else { cable }) + [stitch])
  (repeats, margin) = (1 + rng.below(12), rng.below(between + leaf[0].consumes))

  shaping = [k2tog, cdd, kfb][rng.below(3)]
  room = repeats * (between / shaping.consumes) + margin / shaping.consumes
  change = rng.below(room + 1) * shaping.change()
  var rows = fabric.widths(leaf.map(stitch => repeats * (between + stitch.produces) + margin))
  for edit plan in rows[1 + rng.below(leaf.size - 1)..] { plan.width += change }
  cast_on = repeats * (between + leaf[0].consumes) + margin
  Pattern { motif, plain: k, shaping: [shaping], cast_on, rows }
}

test "shaping that has room beside the leaves is never refused" (seed: u64) {
  var rng = random.new(seed)
  pattern = shaped_beside_leaves(edit rng)
  expect expand(pattern).rows.size == pattern.rows.size
}

test "a row that's out of reach above such shaping is the one that's refused" (seed: u64) {
  var rng = random.new(seed)
  var pattern = shaped_beside_leaves(edit rng)
  last = pattern.rows.size - 1
  available = pattern.rows[last - 1].width
  width = 10 * available
  pattern.rows[last].width = width
  expect expand(pattern) fails Refusal.unreachable(Unreachable {
    row: last + 1,
    available,
    width,
    cut_short_at: none,
  })
}
