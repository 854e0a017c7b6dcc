// A refusal says so if the row needed a leaf that couldn't be completed.

import fabric { Hold, Pattern, Refusal, Span, Stitch, Unreachable, expand }
import random { Rng }
import /core/samples { k, k2tog, kfb, m1, p }
import /tests/support/examples { long_leaf, small_leaf }
import /tests/support/helpers { message_for, pattern_of, selvedged }
import /tests/support/random_patterns { random_leaf }

test "a refusal names the last row, if the fabric ends partway up the leaves that it needed" {
  expect message_for(pattern_of(long_leaf, 12, [18, 24, 24]))
    == "row 1: the stitches can't turn 12 loops into 18 without a pair that's cut short at row 3"
}

test "a refusal says nothing of leaves that wouldn't have helped" {
  expect message_for(pattern_of(long_leaf, 12, [19, 24, 24]))
    == "row 1: the stitches can't turn 12 loops into 19"

  // Increases stand in for the leaves in row 1, and row 3 is out of reach either way.
  var pattern = Pattern { ..pattern_of(long_leaf, 12, [18, 24, 9]), shaping: [m1] }
  pattern.rows[2].finish.push(Span { from: 0, count: 8 })
  expect message_for(pattern) == "row 3: the stitches can't turn 16 loops into 9"
}

test "a refusal names the row that finishes a leaf that it needed" {
  var pattern = pattern_of(long_leaf, 12, [18, 24, 24, 12, 8])
  pattern.rows[3].finish.push(Span { from: 0, count: 8 })
  expect message_for(pattern)
    == "row 1: the stitches can't turn 12 loops into 18 without a pair that's cut short at row 4"
}

test "a refusal names the earliest row that cuts a leaf short" {
  var pattern = pattern_of(long_leaf, 12, [18, 23, 23, 10])
  pattern.rows[1].hold.push(Hold { from: 16, count: 1 })
  pattern.rows[3].finish.push(Span { from: 0, count: 8 })
  expect message_for(pattern)
    == "row 1: the stitches can't turn 12 loops into 18 without a pair that's cut short at row 2"
}

test "a later row that needed the leaves to close says so too" {
  expect message_for(Pattern { ..pattern_of(long_leaf, 12, [18, 24, 24, 18]), shaping: [m1] })
    == "row 4: the stitches can't turn 24 loops into 18 without a pair that's cut short at row 4"

  // The short row is over before the row that's refused.
  var pattern = Pattern { ..pattern_of(long_leaf, 4, [6, 8, 3, 6, 4]), shaping: [m1] }
  pattern.rows[2].hold.push(Hold { from: 0, count: 5, rows: 1 })
  expect message_for(pattern)
    == "row 4: the stitches can't turn 8 loops into 6 without a pair that's cut short at row 3"
}

test "a leaf that's dropped for another reason isn't called cut short" {
  expect message_for(pattern_of(long_leaf, 12, [18, 22, 22, 18, 14]))
    == "row 1: the stitches can't turn 12 loops into 18"
}

test "an edge cuts a leaf short in the row where it would close, too" {
  var pattern = selvedged(small_leaf, 8, [14, 14, 8])
  pattern.rows[2].right_edge = [k, k, k]
  expect expand(pattern) fails Refusal.unreachable(Unreachable {
    row: 1,
    available: 8,
    width: 14,
    cut_short_at: 3,
  })
}

test "a later row that needed the leaf to close names the edge's row" {
  var pattern = Pattern { ..selvedged(small_leaf, 8, [14, 14, 8]), shaping: [m1] }
  pattern.rows[1].left_edge = [k, k]
  expect message_for(pattern)
    == "row 3: the stitches can't turn 14 loops into 8 without a pair that's cut short at row 2"
}

test "a leaf that's under an edge in its first row is never begun, so no refusal names it" {
  var pattern = selvedged(small_leaf, 8, [14, 14, 8])
  pattern.rows[0].left_edge = [k, k]
  expect message_for(pattern) == "row 1: the stitches can't turn 8 loops into 14"
}

test "edges with no room are refused for that, though they would cut leaves short" {
  var pattern = selvedged(small_leaf, 8, [14, 14, 8])
  pattern.rows[1].right_edge = List.filled(14, k)
  expect message_for(pattern) == "row 2: there's no room for the edges"
}

// Returns a pattern of random leaves at their own widths, whose second tier is cut short by its
// end, holds or finishes, or else edges. It comes with the first row that does so, and that tier's
// first row.
fn cut_short(edit rng: Rng, by_edges: Bool = false) -> (Pattern, Size, Size) {
  stitches = random_leaf(edit rng)
  (purls, repeats, height) = (rng.below(3), 1 + rng.below(6), stitches.size)
  tier: List<Size> = stitches.map(stitch => repeats * (purls + stitch.produces))
  motif = stitches.map(stitch => List.filled(purls, p) + [stitch])
  var pattern = pattern_of(motif, tier[height - 1], tier + tier[..1 + rng.below(height)])
  var earliest = pattern.rows.size
  for row in reverse height + 1..pattern.rows.size {
    // A whole tier has to be cut somewhere.
    if rng.below(2) == 0 and row + 1 < 2 * height { continue }
    loops = stitches[row - height].consumes
    from = rng.below(repeats) * (purls + loops) + purls + rng.below(loops)
    if by_edges and rng.below(2) == 0 {
      pattern.rows[row].right_edge = List.filled(from + 1, k)
    } else if by_edges {
      pattern.rows[row].left_edge = List.filled(repeats * (purls + loops) - from, k)
    } else if rng.below(2) == 0 {
      pattern.rows[row].hold.push(Hold { from, count: 1, rows: 1 })
    } else {
      pattern.rows[row].finish.push(Span { from, count: 1 })
    }

    earliest = row + 1
  }

  (pattern, earliest, height + 1)
}

test "a row that's just the motif is only refused with the row that cuts it short" (seed: u64) {
  var rng = random.new(seed)
  var (pattern, earliest, first) = cut_short(edit rng, by_edges: each(false, true))
  reason = " without a pair that's cut short at row {earliest}"
  expect message_for(pattern).starts_with("row {first}: ")
  expect message_for(pattern).ends_with(reason)

  // Shaping may stand in for the leaves for a while.
  pattern.shaping = [if rng.below(2) == 0 { m1 } else { k2tog }]
  _ = expand(pattern) catch refusal {
    if refusal is :unreachable(refused) and refused.row < earliest {
      expect "{refusal}".ends_with(reason)
    }

    return
  }
}

test "a row that no leaves could reach is refused with no word of them" (seed: u64) {
  var rng = random.new(seed)
  var (pattern, _, first) = cut_short(edit rng, by_edges: each(false, true))
  width = 10 * pattern.cast_on
  pattern.rows[first - 1].width = width
  expect message_for(pattern).starts_with("row {first}: ")
  expect message_for(pattern).ends_with(" into {width}")
}

test "a short leaf that's held past its last row doesn't stop a later row from being refused" {
  motif: List<List<Stitch>> = [[kfb, kfb], [k2tog, k, k], [k, k, k], [k, k2tog]]
  var pattern = pattern_of(motif, 2, [4, 2, 4, 20])
  pattern.rows[1].hold.push(Hold { from: 0, count: 2, rows: 1 })
  pattern.shaping = [m1]
  expect message_for(pattern) == "row 4: the stitches can't turn 4 loops into 20"
}
