// A tier is one pass through the motif's rows. The chart should repeat wherever the knitting does.

import fabric { Pattern, Stitch, chart, expand }
import random { Rng }
import /core/samples { c4, cdd, drop, k, k2tog, m1, p, ssk, yo }
import /tests/support/chart_model { expect_charted_in_line }
import /tests/support/examples { large_leaf }
import /tests/support/helpers {
  consumed, give_edges, pattern_of, produced, row_due, symbols, written,
}
import /tests/support/patchwork { lacy_patchwork, random_patchwork }
import /tests/support/random_patterns { accepted_part, random_edge, random_pattern }

fn tiers(widths: [Size], count: Size) -> List<Size> { widths.repeat(count) }

// Returns the chart of a motif that's drawn as `tier`, and repeated across and upward.
fn tiled(tier: [Str], across: Size, upward: Size) -> List<Text> {
  tier.map(row => row.repeat(across)).repeat(upward)
}

test "a leaf is drawn the same in each tier" {
  (across, upward) = each((1, 3), (20, 50))
  widths = tiers([4 * across, 6 * across, 4 * across, 2 * across], upward)
  expect symbols(pattern_of(large_leaf, 2 * across, widths))
    == tiled(["- o|o ", "-|o|o|", "- \\|/ ", "-  A  "], across, upward)
}

test "a leaf that closes in its middle is drawn the same in each tier" {
  motif: List<List<Stitch>> = [large_leaf[0], large_leaf[1], [p, k, cdd, k], large_leaf[3]]
  expect symbols(pattern_of(motif, 6, tiers([12, 18, 12, 6], 10)))
    == tiled(["- o|o ", "-|o|o|", "- |A| ", "-  A  "], 3, 10)
}

test "a dropped stitch is drawn the same in each tier" {
  motif: List<List<Stitch>> = [[k, yo, k], [k, p, k], [k, drop, k]]
  expect symbols(pattern_of(motif, 6, tiers([9, 9, 6], 10))) == tiled(["|o|", "|-|", "|v|"], 3, 10)
}

test "a cable beside a leaf runs straight up" {
  rest = List.filled(4, k)
  motif: List<List<Stitch>> = [
    large_leaf[0] + [c4],
    large_leaf[1] + rest,
    large_leaf[2] + [c4],
    large_leaf[3] + rest,
  ]
  expect symbols(pattern_of(motif, 6, tiers([8, 10, 8, 6], 3)))
    == tiled(["- o|o XXXX", "-|o|o|||||", "- \\|/ XXXX", "-  A  ||||"], 1, 3)
}

test "the tiers above some shaping are drawn alike, and add no columns" {
  widths = tiers([8, 12, 8, 4], 2) + tiers([9, 13, 9, 5], 4)
  rows = symbols(Pattern { ..pattern_of(large_leaf, 4, widths), shaping: [m1] })
  expect rows[8].count("M") == 1 and rows.sum(row => row.count("M")) == 1
  expect rows[12..] == rows[12..16].repeat(3)
  expect rows[..16] == symbols(Pattern { ..pattern_of(large_leaf, 4, widths[..16]), shaping: [m1] })
}

test "a lopsided leaf ends above its stem" {
  motif: List<List<Stitch>> = [[p, k], [p, k, yo], [p, k, k, yo], [p, cdd]]
  expect symbols(pattern_of(motif, 4, tiers([4, 6, 8, 4], 3)))
    == tiled(["-|  ", "-|o ", "-||o", "-A  "], 2, 3)
}

test "a cable inside a lopsided leaf runs straight up" {
  motif: List<List<Stitch>> = [[yo, c4, yo], [k, c4, k], [ssk, k, k, k, k], [k, k, k, k2tog]]
  expect symbols(pattern_of(motif, 8, tiers([12, 12, 10, 8], 3)))
    == tiled(["oXXXXo", "|XXXX|", " \\||||", " |||/ "], 2, 3)
}

test "a cable or a rib beside a dropped stitch runs straight up" {
  motif: List<List<Stitch>> = [
    [p, c4, p],
    [yo, p, yo, yo, c4, p, yo],
    [drop, p, drop, drop, c4, p, drop],
  ]
  expect symbols(pattern_of(motif, 12, tiers([12, 20, 12], 3)))
    == tiled([" -  XXXX- ", "o-ooXXXX-o", "v-vvXXXX-v"], 2, 3)
}

test "a stitch that's dropped and made again in one row keeps its column" {
  expect symbols(pattern_of([[p, drop, yo]], 4, [4, 4, 4])) == tiled(["-vo"], 2, 3)
}

test "dropped stitches that meet between two repeats keep their columns" {
  motif: List<List<Stitch>> = [[yo, p], [k, p, yo], [drop, p, k], [p, drop]]
  expect symbols(pattern_of(motif, 2, tiers([4, 6, 4, 2], 3)))
    == tiled(["o- ", "|-o", "v-|", " -v"], 2, 3)
}

test "tiers of a patchwork are charted alike, and add no columns" (seed: u64) {
  var rng = random.new(seed)
  for round in 0..8 {
    work = if round < 5 { random_patchwork(edit rng) } else { lacy_patchwork(edit rng) }
    widths: List<Size> = work.motif().map(row => 2 * produced(row))
    tier = chart(expand(pattern_of(work.motif(), 2 * work.width, widths))).rows
    expect chart(expand(pattern_of(work.motif(), 2 * work.width, widths.repeat(3)))).rows
      == tier.repeat(3)
  }
}

fn extended(pattern: Pattern, widths: [Size]) -> Pattern {
  Pattern { ..pattern, rows: pattern.rows + fabric.widths(widths) }
}

// Returns a random pattern that ends with the motif's last row, and with no loops held.
fn random_base(edit rng: Rng, has_leaves: Bool) -> Pattern {
  var drawn = random_pattern(edit rng, has_leaves)
  drawn.shaping.extend([k2tog, m1])
  drawn.rows.truncate(rng.below(drawn.rows.size + 1))
  (pattern, knitted) = accepted_part(drawn)
  var plans = copy pattern.rows
  for at, edit plan in plans {
    for edit hold in plan.hold {
      hold.rows = hold.rows.map(rows => min(rows, pattern.rows.size - at))
    }
  }

  rest = (-row_due(pattern, plans.size)).floor_mod(pattern.motif.size)
  extended(Pattern { ..pattern, rows: plans }, List.filled(rest, knitted.live_loops().size))
}

// Returns the widths of a tier that can follow a pattern without shaping, if it finds one. Often
// there's room for all the repeats, and otherwise some of their pairs are left out.
fn random_tier(edit rng: Rng, pattern: Pattern) -> List<Size>? {
  live = expand(pattern).live_loops().size
  width = consumed(pattern.motif[0])
  for repeats in reverse 0..=min(live / width, rng.below(2 * live / width + 2)) {
    widths: List<Size> = pattern.motif.map(row => live + repeats * (produced(row) - width))
    knitted = expand(extended(pattern, widths)) catch _ { continue }
    steps = knitted.rows[pattern.rows.size..].flat_map(row => row.steps)
    if not steps.any(step => step.action is :work(_, :shaping)) { return widths }
  }

  none
}

// Gives edges that keep their width to the rows that will be added to a pattern.
fn add_even_edges(edit rng: Rng, edit pattern: Pattern) {
  for edit plan in pattern.rows { give_edges(edit plan, [], []) }
  (right, left) = (rng.below(4), rng.below(4))
  pattern.right_edge = random_edge(edit rng, right, right)
  pattern.left_edge = random_edge(edit rng, left, left)
}

test "knitting that repeats upward is drawn the same each time, and adds no columns" (seed: u64) {
  var rng = random.new(seed)
  for round in 0..14 {
    var base = random_base(edit rng, has_leaves: round % 4 != 0)
    if round >= 8 { add_even_edges(edit rng, edit base) }
    var widths = random_tier(edit rng, base) else continue
    if rng.below(3) == 0 and random_tier(edit rng, base) is some(other) { widths += other }
    knitted = expand(extended(base, widths.repeat(3)))
    start = base.rows.size
    stitches = written(knitted)[start..]
    expect stitches == stitches[..widths.size].repeat(3)

    drawn = chart(knitted).rows
    expect drawn[start..] == drawn[start..start + widths.size].repeat(3)
    expect drawn[..start + widths.size] == chart(expand(extended(base, widths))).rows
    expect_charted_in_line(knitted)
  }
}
