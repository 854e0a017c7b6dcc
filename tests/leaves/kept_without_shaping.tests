// Leaves that can be knitted without shaping are never refused, or lost to shaping.

import fabric { Fabric, Hold, Pattern, Role, RowPlan, Span, Stitch, expand }
import random { Rng }
import /core/samples { c4, drop, k, k2tog, kfb, p, yo }
import /tests/support/examples {
  each_offer, large_leaf, long_leaf, narrowing_leaf, offers, small_leaf,
}
import /tests/support/helpers { give_edges, pattern_of, selvedged, shaped, written }
import /tests/support/random_patterns { random_leaf }

test "an armhole in the leaves' last row is accepted, though a decrease is offered" {
  var pattern = Pattern { ..pattern_of(long_leaf, 12, [16, 20, 20, 16, 8]), shaping: [k2tog] }
  pattern.rows[4].finish.push(Span { from: 0, count: 4 })
  expect written(expand(pattern)) == [
    "p p k p p p yo k yo p p p yo k yo p",
    "p p k p p p k yo k yo k p p p k yo k yo k p",
    "p p k p p p k k k k k p p p k k k k k p",
    "p p k p p p ssk k k2tog p p p ssk k k2tog p",
    "finish finish finish finish p p cdd p p p cdd p",
  ]
}

test "a leaf beside a neck isn't lost to shaping" {
  var pattern = pattern_of(long_leaf, 8, [10, 12, 12, 10, 4])
  pattern.shaping = each_offer()
  pattern.rows[4].hold.push(Hold { from: 6, count: 4 })
  expect written(expand(pattern)) == [
    "p p yo k yo p p p k p",
    "p p k yo k yo k p p p k p",
    "p p k k k k k p p p k p",
    "p p ssk k k2tog p p p k p",
    "p p cdd p hold hold hold hold",
  ]
}

test "the right leaf is kept of those that narrow first" {
  var pattern = pattern_of(narrowing_leaf, 12, [10, 10, 6])
  pattern.shaping = each_offer()
  pattern.rows[2].hold.push(Hold { from: 4, count: 6 })
  expect written(expand(pattern)) == [
    "p ssk k k2tog p k k k k k",
    "p k k k p k k k k k",
    "p k yo k yo k hold hold hold hold hold hold",
  ]
}

test "a bind-off that would land on held loops decides which leaf is begun" {
  var pattern = pattern_of(long_leaf, 12, [12, 14, 14, 10, 8])
  pattern.shaping = each_offer()
  pattern.rows[0].hold.push(Hold { from: 7, count: 2 })
  pattern.rows[3].finish.push(Span { from: 7, count: 2 })
  expect written(expand(pattern))[3] == "p p ssk k k2tog finish finish p k hold hold p k p"
}

test "shaping that isn't needed is used if it keeps more leaves, and more of the motif in all" {
  rows = written(expand(shaped(narrowing_leaf, 12, [10, 10, 12])))
  expect rows[0] == "p ssk m1 k k2tog p ssk m1 k k2tog"

  // Here it could keep a third leaf, but would lose more loops of purls than it gained.
  rows_of_two = written(expand(shaped(long_leaf, 12, [16, 20, 20, 16, 12])))
  expect rows_of_two[0] == "p p yo k yo p p p k p p p yo k yo p"
}

test "a dropped stitch and the leaf right beside it are kept in the same repeats" {
  motif: List<List<Stitch>> = [[yo, kfb], [k, k2tog], [drop, p]]
  pattern = Pattern { ..pattern_of(motif, 3, [7, 5, 3]), shaping: each_offer() }
  expect written(expand(pattern)) == ["yo kfb k yo kfb", "k k2tog k k k2tog", "drop p p drop p"]
}

test "a dropped stitch beside a cable that's cut off is worked just if the widths count it" {
  motif: List<List<Stitch>> = [[p, yo, c4], [p, drop, c4]]
  pattern = Pattern { ..pattern_of(motif, 17, [20, 17]), shaping: each_offer() }
  expect written(expand(pattern))[0] == "p yo c4 p yo c4 p yo c4 p k"
  expect written(expand(Pattern { ..pattern, rows: fabric.widths([21, 17]) }))[0]
    == "p yo c4 p yo c4 p yo c4 p yo k"
}

test "the widths may leave out a leaf that a later row finishes or holds" {
  second = each(
    RowPlan { width: 18, finish: [Span { from: 0, count: 2 }] },
    RowPlan { width: 18, hold: [Hold { from: 0, count: 2 }] },
  )

  rows = [RowPlan { width: 14 }, second] + fabric.widths([12, 6])
  knitted = written(expand(Pattern { ..pattern_of(large_leaf, 8, []), rows }))
  expect knitted[0] == "p k p yo k yo p yo k yo p yo k yo"
  expect knitted[3].count("cdd") == 3
}

test "the right leaves are kept beside edges that move the loops which a later row holds" {
  var pattern = Pattern { ..selvedged(small_leaf, 8, [13, 14, 8]), shaping: each_offer() }
  for row in 0..2 { pattern.rows[row].right_edge = [k, yo] }
  pattern.rows[2].hold.push(Hold { from: 3, count: 2 })
  expect written(expand(pattern)) == [
    "k yo p k p yo k yo p yo k yo k",
    "k yo k p k p k k k p k k k k",
    "k p k hold hold p cdd p cdd k",
  ]
}

test "leaves at an edge that's set aside partway up are left out, and the rest are kept" (
  seed: u64,
) {
  var rng = random.new(seed)
  leaf = random_leaf(edit rng, only_widens: true)
  (before, after) = (List.filled(rng.below(3), p), List.filled(rng.below(3), p))
  purls = before.size + after.size
  (kept, left_out) = (1 + rng.below(6), 1 + rng.below(4))
  count = left_out * (purls + leaf[0].consumes)
  cut = 1 + rng.below(leaf.size - 1)

  var rows = fabric.widths(leaf.map(stitch => kept * (purls + stitch.produces)))
  for edit plan in rows[..cut] { plan.width += count }
  from = if rng.below(2) == 0 { 0 } else { rows[cut - 1].width - count }
  if rng.below(2) == 0 {
    rows[cut].finish.push(Span { from, count })
  } else {
    rows[cut].hold.push(Hold { from, count })
  }

  motif = leaf.map(stitch => before + [stitch] + after)
  cast_on = (kept + left_out) * (purls + leaf[0].consumes)
  for row in written(expand(Pattern { motif, plain: k, cast_on, rows })) {
    expect row.count("leaf") == kept
  }
}

// The rest knits a tier of leaves by hand, and writes down the pattern that it followed. The
// package has to accept that pattern and keep as many leaves, whatever shaping it's offered.

// A leaf's loops, or one other loop, which may be held until some row.
data Strand { is_leaf: Bool, loops: Size = 1, resumes_at: Size = 0 }

fn Strand.is_free(self, row: Size) -> Bool { not @is_leaf and @resumes_at <= row }

// Holds or finishes some runs of loops between the leaves, and returns a plan with no width yet.
fn set_some_aside(edit rng: Rng, edit needle: List<Strand>, row: Size) -> RowPlan {
  var plan = RowPlan { width: 0 }, start = 0
  for _ in 0..rng.below(3) {
    if rng.below(3) > 0 { start += rng.below(needle.size - start + 1) }
    free = needle[start..].find_where(strand => not strand.is_free(row)) else (needle.size - start)
    count = if rng.below(2) == 0 { free } else { rng.below(free + 1) }
    from = needle[..start].sum(strand => strand.loops)
    if rng.below(3) == 0 {
      plan.finish.push(Span { from, count })
      for edit strand in needle[start..start + count] { strand.loops = 0 }
    } else {
      rows = 1 + rng.below(5)
      plan.hold.push(Hold { from, count, rows })
      for edit strand in needle[start..start + count] { strand.resumes_at = row + rows }
    }

    start += count

    // Positions count the loops that this row finishes.
    if not plan.finish.is_empty() { break }
  }

  plan
}

// Works a random edge on the first loops that a row works, as far as they're side by side and in no
// leaf, and returns it. Its new loops are due in the next row, so the other edge can't take them.
fn work_an_edge(edit rng: Rng, edit needle: List<Strand>, row: Size) -> List<Stitch> {
  start = needle.find_where(strand => strand.loops > 0 and strand.resumes_at <= row) else return []
  room = needle[start..].find_where(strand => strand.loops == 0 or not strand.is_free(row))
    else (needle.size - start)
  (consumes, produces) = (rng.below(min(room, 4) + 1), rng.below(4))
  if consumes + produces == 0 { return [] }
  needle.remove_range(start, start + consumes)
  for _ in 0..produces {
    needle.insert(start, Strand { is_leaf: false, resumes_at: row + 1 })
  }

  [Stitch("edge", 'E', consumes, produces)]
}

// Returns a pattern that needs no shaping, and how many leaves it has. Its first row is all purls,
// so some loops may already be held or finished when the leaves begin.
fn knitted_by_hand(edit rng: Rng, repeats: Size, has_edges: Bool) -> (Pattern, Size) {
  leaf = random_leaf(edit rng)
  (before, after) = (List.filled(rng.below(3), p), List.filled(rng.below(3), p))
  (stem, odds) = (leaf[0].consumes, rng.below(6))
  var needle = List<Strand>(), is_begun = rng.below(2) == 0
  for _ in 0..repeats {
    if rng.below(1 + odds * repeats / 8) == 0 { is_begun = not is_begun }
    needle.grow_by(before.size, Strand { is_leaf: false })
    if is_begun { needle.push(Strand { is_leaf: true, loops: stem }) }
    needle.grow_by(after.size + (if is_begun { 0 } else { stem }), Strand { is_leaf: false })
  }

  cast_on = needle.sum(strand => strand.loops)
  var rows = List<RowPlan>()
  for row in 0..=leaf.size {
    var plan = set_some_aside(edit rng, edit needle, row)
    if has_edges and row > 0 {
      right = work_an_edge(edit rng, edit needle, row)
      needle.reverse()
      left = work_an_edge(edit rng, edit needle, row)
      needle.reverse()
      plan.width = (right + left).sum(stitch => stitch.produces)
      give_edges(edit plan, right, left)
    }

    needle.retain(strand => strand.loops > 0)
    for edit strand in needle {
      if strand.is_leaf and row > 0 { strand.loops = leaf[row - 1].produces }
      if strand.resumes_at <= row { plan.width += strand.loops }
    }

    rows.push(plan)
  }

  motif = [before + List.filled(stem, p) + after] + leaf.map(stitch => before + [stitch] + after)
  (Pattern { motif, plain: k, cast_on, rows }, needle.count(strand => strand.is_leaf))
}

fn loops_made(knitted: Fabric, has_role: fn(Role) -> Bool) -> Int {
  steps = knitted.rows.flat_map(row => row.steps)
  steps.sum(step => if step.action is :work(_, role) and has_role(role) {
    step.leaves.size
  } else {
    0
  })
}

fn leaves_in(knitted: Fabric) -> Size { written(knitted)[1].count("leaf") }

fn expect_leaves_kept(edit rng: Rng, repeats: Size, has_edges: Bool = false) {
  (pattern, leaves) = knitted_by_hand(edit rng, repeats, has_edges)
  unshaped = expand(pattern)
  expect leaves_in(unshaped) == leaves

  for shaping in offers.filter(offer => not offer.is_empty()) {
    knitted = expand(Pattern { ..pattern, shaping })
    if loops_made(knitted, role => role is :shaping) == 0 {
      expect leaves_in(knitted) == leaves
    } else {
      expect leaves_in(knitted) > leaves
      expect loops_made(knitted, role => role is :motif(_))
        > loops_made(unshaped, role => role is :motif(_))
    }
  }
}

test "leaves that need no shaping are accepted, and only shaped to keep more of the motif" (
  seed: u64,
) {
  var rng = random.new(seed)
  for repeats in 1..=10 { expect_leaves_kept(edit rng, repeats) }
}

test "the same goes for two hundred leaves across" (seed: u64) {
  var rng = random.new(seed)
  expect_leaves_kept(edit rng, 200)
}

test "edges don't count as shaping, however they move the leaves" (seed: u64) {
  var rng = random.new(seed)
  for repeats in 1..=10 { expect_leaves_kept(edit rng, repeats, has_edges: true) }
}

test "nor do they with two hundred leaves across" (seed: u64) {
  var rng = random.new(seed)
  expect_leaves_kept(edit rng, 200, has_edges: true)
}
