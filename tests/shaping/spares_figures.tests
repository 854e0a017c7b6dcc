// Shaping costs no lace, leaf or cable if there are purls that it can go in, whatever the figures'
// loops are doing in that row.

import fabric { Hold, Pattern, Row, RowPlan, Stitch, expand }
import random { Rng }
import /core/samples { c4, cdd, k, k2tog, kfb, kyk, m1, p, ssk, yo }
import /tests/support/helpers { consumed, produced, shaped, written }
import /tests/support/random_patterns { random_pattern }

test "decreases go between the cables, even on a row where they don't cross" {
  motif: List<List<Stitch>> = [[p, p, k, k, k, k, p], [p, p, c4, p]]
  expect written(expand(shaped(motif, 21, [19, 19])))
    == ["p p k k k k k2tog p k k k k p k2tog k k k k p", "p p c4 p p c4 p p c4 p"]
}

test "a decrease that merges a spare loop into a cable leaves the cable whole" {
  expect written(expand(shaped([[p, k, k, k, k], [p, c4]], 10, [9, 9])))[1] == "p c4 c4"
}

test "increases go between pairs when the row is all lace" {
  knitted = expand(shaped([[yo, k, ssk]], 12, [14]))
  expect written(knitted) == ["yo k ssk m1 yo k ssk yo k ssk m1 yo k ssk"]
}

test "a pair that's in the way of a decrease is dropped whole, and the others stay" {
  knitted = expand(shaped([[yo, p, p, ssk]], 12, [11, 11]))
  expect written(knitted) == ["yo p p ssk k k2tog k yo p p ssk", "yo p p ssk k k k yo p p ssk"]
}

test "no cable is lost while the gutters have room for the shaping" {
  motif: List<List<Stitch>> = [[p, p, k, k, k, k, p, p], [p, p, c4, p, p]]
  for repeats in 1..=8 {
    for width in 6 * repeats..=13 * repeats {
      on_resting_row = written(expand(shaped(motif, 8 * repeats, [width, width])))
      expect on_resting_row[1].count("c4") == repeats
      on_crossing_row = written(expand(shaped(motif, 8 * repeats, [8 * repeats, width])))
      expect on_crossing_row[1].count("c4") == repeats
    }
  }
}

test "shaping spares a cable that a short row has split, since its other loops come back" {
  motif: List<List<Stitch>> = [[p, p, k, k, k, k, p, p], [p, p, c4, p, p]]
  change = each(-1, 1)
  short = RowPlan { width: 5 + change, hold: [Hold { from: 5, count: 3, rows: 1 }] }
  rows = fabric.widths([8, 8]) + [short, RowPlan { width: 8 + change }]
  expect written(expand(Pattern { ..shaped(motif, 8, []), rows }))[3].count("c4") == 1
}

test "shaping spares a cable while a bobble is open in one of its loops" {
  motif: List<List<Stitch>> = [
    [p, p, kyk, k, k, k, p, p],
    [p, p, k, k, k, k, k, k, p, p],
    [p, p, cdd, k, k, k, p, p],
    [p, p, c4, p, p],
  ]

  expect written(expand(shaped(motif, 16, [20, 18, 14, 14])))[3].count("c4") == 2
}

const gutter = List.filled(4, p)

// Returns a random motif and a knit, with a cable across them in one more row, between purls.
fn motif_between_purls(edit rng: Rng) -> List<List<Stitch>> {
  var rows = random_pattern(edit rng, has_leaves: rng.below(2) == 0).motif.map(row => row + [k])
  width = consumed(rows[0])
  rows.push([Stitch.cable("cable", 'X', List<Size>.filled_by(width, at => width - 1 - at))])
  rows.map(row => gutter + row + gutter)
}

// Returns the names of the motif's stitches in each row, apart from the purls.
fn figures_in(rows: [Row]) -> List<List<Text>> {
  rows.map(row => row.steps.filter_map(step => {
    :work(stitch, :motif(_)) = step.action else return none
    if stitch.value == p { none } else { stitch.name }
  }))
}

test "the tier after a shaped row has all the figures of the tier before it" (seed: u64) {
  var rng = random.new(seed)
  for stitch in [k2tog, cdd, m1, kfb] {
    motif = motif_between_purls(edit rng)
    (height, repeats) = (motif.size, 1 + rng.below(3))
    repeat = consumed(motif[0])
    tier: List<Size> = motif.map(row => repeats * produced(row))
    var rows = fabric.widths(tier.repeat(3))
    shaped_row = height + rng.below(height)
    for edit plan in rows[shaped_row..] { plan.width += stitch.change() }

    // Where no leaf is in the way, the row may be a short one. Its first purls are still worked.
    cast_on = repeats * repeat
    if tier[shaped_row % height] == cast_on and tier[(shaped_row - 1) % height] == cast_on {
      from = gutter.size + rng.below(cast_on - gutter.size)
      count = rng.below(cast_on - from + 1)
      rows[shaped_row].hold.push(Hold { from, count, rows: 1 })
      rows[shaped_row].width -= count
    }

    knitted = expand(Pattern { motif, plain: k, shaping: [stitch], cast_on, rows })
    expect figures_in(knitted.rows[2 * height..]) == figures_in(knitted.rows[..height])
  }
}
