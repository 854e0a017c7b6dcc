// Checks that one shaping stitch costs no lace, leaf or cable if there are purls that it can go in,
// whatever the figures' loops are doing in that row.

import fabric { Hold, Pattern, Row, Stitch, expand }
import random { Rng }
import /core/samples { c4, cdd, k, k2tog, kfb, kyk, m1, p }
import /tests/support/helpers { consumed, produced, shaped, written }
import /tests/support/random_patterns { random_pattern }

const gutter = List.filled(4, p)

// Returns a random motif and a knit, with a cable across them in one more row, between purls.
fn motif_between_purls(edit rng: Rng) -> List<List<Stitch>> {
  var rows = random_pattern(edit rng, has_leaves: rng.below(2) == 0).motif.map(row => row + [k])
  width = consumed(rows[0])
  rows.push([Stitch.cable("cable", 'X', List<Size>.filled_by(width, at => width - 1 - at))])
  rows.map(row => gutter + row + gutter)
}

// Returns the names of the motif's stitches in each row, apart from the purls.
fn figures_in(rows: [Row]) -> List<List<Text>> {
  rows.map(row => row.steps.filter_map(step => {
    :work(stitch, :motif(_)) = step.action else return none
    if stitch.value == p { none } else { stitch.name }
  }))
}

test "the tier after a shaped row has all the figures of the tier before it" (seed: u64) {
  var rng = random.new(seed)
  for stitch in [k2tog, cdd, m1, kfb] {
    motif = motif_between_purls(edit rng)
    (height, repeats) = (motif.size, 1 + rng.below(3))
    repeat = consumed(motif[0])
    tier: List<Size> = motif.map(row => repeats * produced(row))
    var rows = fabric.widths(tier.repeat(3))
    shaped = height + rng.below(height)
    for edit plan in rows[shaped..] { plan.width += stitch.change() }

    // Where no leaf is in the way, the row may be a short one. Its first purls are still worked.
    cast_on = repeats * repeat
    if tier[shaped % height] == cast_on and tier[(shaped - 1) % height] == cast_on {
      from = gutter.size + rng.below(cast_on - gutter.size)
      count = rng.below(cast_on - from + 1)
      rows[shaped].hold.push(Hold { from, count, rows: 1 })
      rows[shaped].width -= count
    }

    knitted = expand(Pattern { motif, plain: k, shaping: [stitch], cast_on, rows })
    expect figures_in(knitted.rows[2 * height..]) == figures_in(knitted.rows[..height])
  }
}

test "shaping spares a cable while a bobble is open in one of its loops" {
  motif: List<List<Stitch>> = [
    [p, p, kyk, k, k, k, p, p],
    [p, p, k, k, k, k, k, k, p, p],
    [p, p, cdd, k, k, k, p, p],
    [p, p, c4, p, p],
  ]

  expect written(expand(shaped(motif, 16, [20, 18, 14, 14])))[3].count("c4") == 2
}
