// A tier is one pass through the motif's rows. The chart should repeat wherever the knitting does.

import fabric { Pattern, Stitch, chart, expand }
import random
import /core/samples { c4, cdd, drop, k, k2tog, m1, p, ssk, yo }
import /tests/support/examples { large_leaf }
import /tests/support/helpers { pattern_of, produced, symbols }
import /tests/support/patchwork { lacy_patchwork, random_patchwork }

fn tiers(widths: [Size], count: Size) -> List<Size> { widths.repeat(count) }

// Returns the chart of a motif that's drawn as `tier`, and repeated across and upward.
fn tiled(tier: [Str], across: Size, upward: Size) -> List<Text> {
  tier.map(row => row.repeat(across)).repeat(upward)
}

test "a leaf is drawn the same in each tier" {
  (across, upward) = each((1, 3), (20, 50))
  widths = tiers([4 * across, 6 * across, 4 * across, 2 * across], upward)
  expect symbols(pattern_of(large_leaf, 2 * across, widths))
    == tiled(["- o|o ", "-|o|o|", "- \\|/ ", "-  A  "], across, upward)
}

test "a leaf that closes in its middle is drawn the same in each tier" {
  motif: List<List<Stitch>> = [large_leaf[0], large_leaf[1], [p, k, cdd, k], large_leaf[3]]
  expect symbols(pattern_of(motif, 6, tiers([12, 18, 12, 6], 10)))
    == tiled(["- o|o ", "-|o|o|", "- |A| ", "-  A  "], 3, 10)
}

test "a dropped stitch is drawn the same in each tier" {
  motif: List<List<Stitch>> = [[k, yo, k], [k, p, k], [k, drop, k]]
  expect symbols(pattern_of(motif, 6, tiers([9, 9, 6], 10))) == tiled(["|o|", "|-|", "|v|"], 3, 10)
}

test "a cable beside a leaf runs straight up" {
  rest = List.filled(4, k)
  motif: List<List<Stitch>> = [
    large_leaf[0] + [c4],
    large_leaf[1] + rest,
    large_leaf[2] + [c4],
    large_leaf[3] + rest,
  ]
  expect symbols(pattern_of(motif, 6, tiers([8, 10, 8, 6], 3)))
    == tiled(["- o|o XXXX", "-|o|o|||||", "- \\|/ XXXX", "-  A  ||||"], 1, 3)
}

test "the tiers above some shaping are drawn alike, and add no columns" {
  widths = tiers([8, 12, 8, 4], 2) + tiers([9, 13, 9, 5], 4)
  rows = symbols(Pattern { ..pattern_of(large_leaf, 4, widths), shaping: [m1] })
  expect rows[8].count("M") == 1 and rows.sum(row => row.count("M")) == 1
  expect rows[12..] == rows[12..16].repeat(3)
  expect rows[..16] == symbols(Pattern { ..pattern_of(large_leaf, 4, widths[..16]), shaping: [m1] })
}

test "a lopsided leaf ends above its stem" {
  motif: List<List<Stitch>> = [[p, k], [p, k, yo], [p, k, k, yo], [p, cdd]]
  expect symbols(pattern_of(motif, 4, tiers([4, 6, 8, 4], 3)))
    == tiled(["-|  ", "-|o ", "-||o", "-A  "], 2, 3)
}

test "a cable inside a lopsided leaf runs straight up" {
  motif: List<List<Stitch>> = [[yo, c4, yo], [k, c4, k], [ssk, k, k, k, k], [k, k, k, k2tog]]
  expect symbols(pattern_of(motif, 8, tiers([12, 12, 10, 8], 3)))
    == tiled(["oXXXXo", "|XXXX|", " \\||||", " |||/ "], 2, 3)
}

test "a cable or a rib beside a dropped stitch runs straight up" {
  motif: List<List<Stitch>> = [
    [p, c4, p],
    [yo, p, yo, yo, c4, p, yo],
    [drop, p, drop, drop, c4, p, drop],
  ]
  expect symbols(pattern_of(motif, 12, tiers([12, 20, 12], 3)))
    == tiled([" -  XXXX- ", "o-ooXXXX-o", "v-vvXXXX-v"], 2, 3)
}

test "a stitch that's dropped and made again in one row keeps its column" {
  expect symbols(pattern_of([[p, drop, yo]], 4, [4, 4, 4])) == tiled(["-vo"], 2, 3)
}

test "dropped stitches that meet between two repeats keep their columns" {
  motif: List<List<Stitch>> = [[yo, p], [k, p, yo], [drop, p, k], [p, drop]]
  expect symbols(pattern_of(motif, 2, tiers([4, 6, 4, 2], 3)))
    == tiled(["o- ", "|-o", "v-|", " -v"], 2, 3)
}

test "tiers of a patchwork are charted alike, and add no columns" (seed: u64) {
  var rng = random.new(seed)
  for round in 0..8 {
    work = if round < 5 { random_patchwork(edit rng) } else { lacy_patchwork(edit rng) }
    widths: List<Size> = work.motif().map(row => 2 * produced(row))
    tier = chart(expand(pattern_of(work.motif(), 2 * work.width, widths))).rows
    expect chart(expand(pattern_of(work.motif(), 2 * work.width, widths.repeat(3)))).rows
      == tier.repeat(3)
  }
}
