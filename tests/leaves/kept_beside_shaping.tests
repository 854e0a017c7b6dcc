// Shaping goes beside the leaves that the widths need, and a row that's out of reach is the one
// that's refused.

import fabric { Pattern, Refusal, Stitch, Unreachable, expand }
import random { Rng }
import /core/samples { c4, cdd, k, k2tog, kfb, p, yo }
import /tests/support/examples { narrowing_leaf, small_leaf }
import /tests/support/helpers { pattern_of, shaped, written }
import /tests/support/random_patterns { random_leaf }

test "cables give way if sparing them would cost leaves that the widths need" {
  motif = narrowing_leaf.map(row => [p, c4] + row[1..])
  pattern = Pattern { ..pattern_of(motif, 150, [118, 118, 148]), shaping: [k2tog] }
  expect written(expand(pattern))[2].count("yo") == 30
}

test "shaping in the middle of a leaf goes beside it, and every leaf is kept" {
  wide: List<List<Stitch>> = small_leaf.map(row => [p, p] + row)
  for repeats in 1..=6 {
    for width in 5 * repeats..=9 * repeats {
      rows = written(expand(shaped(wide, 4 * repeats, [6 * repeats, width, width - 2 * repeats])))
      expect rows[0].count("yo k yo") == repeats and rows[2].count("cdd") == repeats
    }
  }
}

test "a decrease cuts a cable and not a leaf, if the widths can't do without the leaf" {
  motif: List<List<Stitch>> = [[yo, k, yo, c4], [k, k, k, c4], [cdd, c4]]
  knitted = written(expand(Pattern { ..pattern_of(motif, 10, [14, 13, 9]), shaping: [k2tog] }))
  expect knitted[0].count("yo k yo") == 2 and knitted[2].count("cdd") == 2

  expect expand(Pattern {
    ..pattern_of(motif, 10, [14, 13, 30]),
    shaping: [k2tog],
  }) fails Refusal.unreachable(Unreachable { row: 3, available: 13, width: 30, cut_short_at: none })
}

test "a width that's out of reach partway up a leaf is refused with its own row" {
  expect expand(pattern_of(small_leaf, 4, [8, 9, 4])) fails Refusal.unreachable(Unreachable {
    row: 2,
    available: 8,
    width: 9,
    cut_short_at: none,
  })
}

// Returns a pattern of leaves at their own widths, apart from shaping in one row after the first.
// The loops between the leaves have room for it, though they may be cables or all at one end.
fn shaped_beside_leaves(edit rng: Rng) -> Pattern {
  leaf = random_leaf(edit rng, only_widens: true)
  between = rng.below(7)
  cable: List<Stitch> = if between == 0 { [] } else { [Stitch("cable", 'X', between, between)] }
  purls = List.filled(between, p)
  motif = leaf.map(stitch => (if rng.below(3) == 0 { purls } else { cable }) + [stitch])
  (repeats, margin) = (1 + rng.below(12), rng.below(between + leaf[0].consumes))

  shaping = [k2tog, cdd, kfb][rng.below(3)]
  room = repeats * (between / shaping.consumes) + margin / shaping.consumes
  change = rng.below(room + 1) * shaping.change()
  var rows = fabric.widths(leaf.map(stitch => repeats * (between + stitch.produces) + margin))
  for edit plan in rows[1 + rng.below(leaf.size - 1)..] { plan.width += change }
  cast_on = repeats * (between + leaf[0].consumes) + margin
  Pattern { motif, plain: k, shaping: [shaping], cast_on, rows }
}

test "shaping that has room beside the leaves is never refused" (seed: u64) {
  var rng = random.new(seed)
  pattern = shaped_beside_leaves(edit rng)
  expect expand(pattern).rows.size == pattern.rows.size
}

test "a row that's out of reach above such shaping is the one that's refused" (seed: u64) {
  var rng = random.new(seed)
  var pattern = shaped_beside_leaves(edit rng)
  last = pattern.rows.size - 1
  available = pattern.rows[last - 1].width
  width = 10 * available
  pattern.rows[last].width = width
  expect expand(pattern) fails Refusal.unreachable(Unreachable {
    row: last + 1,
    available,
    width,
    cut_short_at: none,
  })
}
