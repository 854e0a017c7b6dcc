// Knits a tier of leaves by hand, with no shaping, and writes down the pattern that it followed.
// The package has to accept that pattern and keep as many leaves, whatever shaping it's offered.

import fabric { Fabric, Hold, Pattern, Role, RowPlan, Span, Stitch, expand }
import random { Rng }
import /core/samples { k, p }
import /tests/support/examples { offers }
import /tests/support/helpers { give_edges, written }
import /tests/support/random_patterns { random_leaf }

// A leaf's loops, or one other loop, which may be held until some row.
data Strand { is_leaf: Bool, loops: Size = 1, resumes_at: Size = 0 }

fn Strand.is_free(self, row: Size) -> Bool { not @is_leaf and @resumes_at <= row }

// Holds or finishes some runs of loops between the leaves, and returns a plan with no width yet.
fn set_some_aside(edit rng: Rng, edit needle: List<Strand>, row: Size) -> RowPlan {
  var plan = RowPlan { width: 0 }, start = 0
  for _ in 0..rng.below(3) {
    if rng.below(3) > 0 { start += rng.below(needle.size - start + 1) }
    free = needle[start..].find_where(strand => not strand.is_free(row)) else (needle.size - start)
    count = if rng.below(2) == 0 { free } else { rng.below(free + 1) }
    from = needle[..start].sum(strand => strand.loops)
    if rng.below(3) == 0 {
      plan.finish.push(Span { from, count })
      for edit strand in needle[start..start + count] { strand.loops = 0 }
    } else {
      rows = 1 + rng.below(5)
      plan.hold.push(Hold { from, count, rows })
      for edit strand in needle[start..start + count] { strand.resumes_at = row + rows }
    }

    start += count

    // Positions count the loops that this row finishes.
    if not plan.finish.is_empty() { break }
  }

  plan
}

// Works a random edge on the first loops that a row works, as far as they're side by side and in no
// leaf, and returns it. Its new loops are due in the next row, so the other edge can't take them.
fn work_an_edge(edit rng: Rng, edit needle: List<Strand>, row: Size) -> List<Stitch> {
  start = needle.find_where(strand => strand.loops > 0 and strand.resumes_at <= row) else return []
  room = needle[start..].find_where(strand => strand.loops == 0 or not strand.is_free(row))
    else (needle.size - start)
  (consumes, produces) = (rng.below(min(room, 4) + 1), rng.below(4))
  if consumes + produces == 0 { return [] }
  needle.remove_range(start, start + consumes)
  for _ in 0..produces {
    needle.insert(start, Strand { is_leaf: false, resumes_at: row + 1 })
  }

  [Stitch("edge", 'E', consumes, produces)]
}

// Returns a pattern that needs no shaping, and how many leaves it has. Its first row is all purls,
// so some loops may already be held or finished when the leaves begin.
fn knitted_by_hand(edit rng: Rng, repeats: Size, has_edges: Bool) -> (Pattern, Size) {
  leaf = random_leaf(edit rng)
  (before, after) = (List.filled(rng.below(3), p), List.filled(rng.below(3), p))
  (stem, odds) = (leaf[0].consumes, rng.below(6))
  var needle = List<Strand>(), is_begun = rng.below(2) == 0
  for _ in 0..repeats {
    if rng.below(1 + odds * repeats / 8) == 0 { is_begun = not is_begun }
    needle.grow_by(before.size, Strand { is_leaf: false })
    if is_begun { needle.push(Strand { is_leaf: true, loops: stem }) }
    needle.grow_by(after.size + (if is_begun { 0 } else { stem }), Strand { is_leaf: false })
  }

  cast_on = needle.sum(strand => strand.loops)
  var rows = List<RowPlan>()
  for row in 0..=leaf.size {
    var plan = set_some_aside(edit rng, edit needle, row)
    if has_edges and row > 0 {
      right = work_an_edge(edit rng, edit needle, row)
      needle.reverse()
      left = work_an_edge(edit rng, edit needle, row)
      needle.reverse()
      plan.width = (right + left).sum(stitch => stitch.produces)
      give_edges(edit plan, right, left)
    }

    needle.retain(strand => strand.loops > 0)
    for edit strand in needle {
      if strand.is_leaf and row > 0 { strand.loops = leaf[row - 1].produces }
      if strand.resumes_at <= row { plan.width += strand.loops }
    }

    rows.push(plan)
  }

  motif = [before + List.filled(stem, p) + after] + leaf.map(stitch => before + [stitch] + after)
  (Pattern { motif, plain: k, cast_on, rows }, needle.count(strand => strand.is_leaf))
}

fn loops_made(knitted: Fabric, has_role: fn(Role) -> Bool) -> Int {
  steps = knitted.rows.flat_map(row => row.steps)
  steps.sum(step => if step.action is :work(_, role) and has_role(role) {
    step.leaves.size
  } else {
    0
  })
}

fn leaves_in(knitted: Fabric) -> Size { written(knitted)[1].count("leaf") }

fn expect_leaves_kept(edit rng: Rng, repeats: Size, has_edges: Bool = false) {
  (pattern, leaves) = knitted_by_hand(edit rng, repeats, has_edges)
  unshaped = expand(pattern)
  expect leaves_in(unshaped) == leaves

  for shaping in offers.filter(offer => not offer.is_empty()) {
    knitted = expand(Pattern { ..pattern, shaping })
    if loops_made(knitted, role => role is :shaping) == 0 {
      expect leaves_in(knitted) == leaves
    } else {
      expect leaves_in(knitted) > leaves
      expect loops_made(knitted, role => role is :motif(_))
        > loops_made(unshaped, role => role is :motif(_))
    }
  }
}

test "leaves that need no shaping are accepted, and only shaped to keep more of the motif" (
  seed: u64,
) {
  var rng = random.new(seed)
  for repeats in 1..=10 { expect_leaves_kept(edit rng, repeats) }
}

test "the same goes for two hundred leaves across" (seed: u64) {
  var rng = random.new(seed)
  expect_leaves_kept(edit rng, 200)
}

test "edges don't count as shaping, however they move the leaves" (seed: u64) {
  var rng = random.new(seed)
  for repeats in 1..=10 { expect_leaves_kept(edit rng, repeats, has_edges: true) }
}

test "nor do they with two hundred leaves across" (seed: u64) {
  var rng = random.new(seed)
  expect_leaves_kept(edit rng, 200, has_edges: true)
}
