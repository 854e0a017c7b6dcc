// Shaping is spread evenly beside leaves, and so are the leaves that the widths leave out.

import fabric { Fabric, Pattern, Row, Stitch, expand }
import random
import /core/samples { k2tog, kfb, m1, p }
import /tests/support/examples { small_leaf }
import /tests/support/helpers { consumed, pattern_of, produced, shaping_in, written }

test "the shaping that stands in for one leaf is in the middle of the row" {
  repeats = each(20, 200)
  pattern = pattern_of(small_leaf, 2 * repeats, [4 * repeats - 1, 4 * repeats - 1, 2 * repeats - 1])
  rows = written(expand(Pattern { ..pattern, shaping: [k2tog, kfb] }))

  // All but the middle two repeats are just the motif.
  for at, stitches in ["p yo k yo", "p k k k", "p cdd"] {
    side = List<Text>.filled(repeats / 2 - 1, stitches).join(" ")
    expect rows[at].starts_with(side) and rows[at].ends_with(side[1..])
  }

  expect (rows[0].count("yo k yo"), rows[2].count("cdd")) == (repeats - 1, repeats - 1)
  expect (rows[0].count("kfb"), rows[2].count("k2tog")) == (1, 2)
}

// Something that takes the loops from `start` to `end`, and adds or removes `share` of them.
data Mark { start: Int, end: Int, share: Int }

// Each mark has a share of the row, in order, and has to come within `leeway` loops of it.
fn expect_near_shares(marks: [Mark], loops: Int, leeway: Int) {
  total = marks.sum(mark => mark.share)
  var before = 0
  for mark in marks {
    expect (mark.end + leeway) * total >= before * loops
    before += mark.share
    expect (mark.start - leeway) * total <= before * loops
  }
}

// Returns the repeats in which a row begins no leaf.
fn left_out_of(row: Row, repeat: Size, repeats: Size) -> List<Mark> {
  begun = row.steps.filter(
    step => step.action is :work(_, :motif(_)) and step.leaves.size > step.takes.size
  )
  List
    .filled_by(repeats, at => Mark { start: at * repeat, end: (at + 1) * repeat, share: 1 })
    .filter(mark => not begun.any(step => mark.start <= step.takes[0] < mark.end))
}

// Returns a leaf that adds `gain` loops in its first row and takes them back in its third.
fn leaf_beside(purls: Size, stem: Size, gain: Size) -> List<List<Stitch>> {
  [(stem, stem + gain), (stem + gain, stem + gain), (stem + gain, stem)].map(
    ((consumes, produces)) => List.filled(purls, p) + [Stitch("leaf", '#', consumes, produces)]
  )
}

fn expect_even(pattern: Pattern) -> Fabric {
  knitted = expand(pattern)
  for row in knitted.rows {
    loops = row.steps.sum(step => step.takes.size)
    marks = shaping_in(row).map(placed => Mark {
      start: placed.at,
      end: placed.end(),
      share: placed.stitch.change().abs(),
    })

    expect_near_shares(marks, loops, leeway: produced(pattern.motif[0]))
  }

  knitted
}

test "each shaping stitch beside leaves is within a repeat of its share" (seed: u64) {
  var rng = random.new(seed)

  // With one purl, a larger leaf would halve the row, and k2tog couldn't narrow it any further.
  purls = 1 + rng.below(3)
  motif = leaf_beside(purls, 1 + rng.below(min(purls, 2)), 1 + rng.below(purls * purls))

  // The widths are the motif's own, until some row has a few loops more or fewer.
  (repeat, repeats) = (consumed(motif[0]), 15 + rng.below(20))
  (margin, change, first) = (rng.below(repeat), rng.below(8) - 5, rng.below(3))
  widths = List<Size>.filled_by(3, row => {
    repeats * produced(motif[row]) + margin + (if row >= first { change } else { 0 })
  })

  both_ways: List<List<Stitch>> = [[k2tog, kfb], [k2tog, m1], [kfb, k2tog]]
  pattern = pattern_of(motif, repeats * repeat + margin, widths)
  _ = expect_even(Pattern { ..pattern, shaping: both_ways[rng.below(both_ways.size)] })
}

test "leaves that are left out are spread evenly, and so are the increases that make up" (
  seed: u64,
) {
  var rng = random.new(seed)
  gain = 2 + rng.below(4)
  motif = leaf_beside(1 + rng.below(3), 1 + rng.below(2), gain)
  (repeat, repeats) = (consumed(motif[0]), 15 + rng.below(20))
  (kept, increases) = (repeats - 1 - rng.below(4), 1 + rng.below(gain - 1))
  base = repeats * repeat + increases
  pattern = pattern_of(motif, repeats * repeat, [base + kept * gain, base + kept * gain, base])
  knitted = expect_even(Pattern { ..pattern, shaping: [[kfb, m1][rng.below(2)]] })
  left_out = left_out_of(knitted.rows[0], repeat, repeats)
  expect left_out.size == repeats - kept
  expect_near_shares(left_out, pattern.cast_on, leeway: 0)
}
