// Shaping is spread evenly beside leaves, and so are the leaves that the widths leave out.

import fabric { Pattern, Stitch, expand }
import /core/samples { cdd, k, k2tog, kfb, p, yo }
import ./helpers { pattern_of, written }

test "the shaping that stands in for one leaf is in the middle of the row" {
  repeats = each(20, 200)
  leaf: List<List<Stitch>> = [[p, yo, k, yo], [p, k, k, k], [p, cdd]]
  pattern = pattern_of(leaf, 2 * repeats, [4 * repeats - 1, 4 * repeats - 1, 2 * repeats - 1])
  rows = written(expand(Pattern { ..pattern, shaping: [k2tog, kfb] }))

  // All but the middle two repeats are just the motif.
  for at, stitches in ["p yo k yo", "p k k k", "p cdd"] {
    side = List<Text>.filled(repeats / 2 - 1, stitches).join(" ")
    expect rows[at].starts_with(side) and rows[at].ends_with(side[1..])
  }

  expect (rows[0].count("yo k yo"), rows[2].count("cdd")) == (repeats - 1, repeats - 1)
  expect (rows[0].count("kfb"), rows[2].count("k2tog")) == (1, 2)
}
