// Where the shaping goes in a row that has both increases and decreases.

import fabric { Hold, Pattern, Stitch, expand }
import random { Rng }
import /core/samples { c4, cdd, k, k2tog, kfb, m1, p }
import /tests/support/examples { long_leaf }
import /tests/support/helpers { Placed, pattern_of, shaping_in, written }

fn plain_row(loops: Size, width: Size, take shaping: List<Stitch>) -> List<Placed> {
  shaping_in(expand(Pattern { ..pattern_of([[k]], loops, [width]), shaping }).rows[0])
}

test "a double decrease and an increase each go in the middle of their own share" {
  placed = plain_row(60, 59, [cdd, m1])
  expect placed.size == 2
  decrease = (placed.first_where(one => one.stitch == cdd) else panic("no cdd")).at + 1
  increase = (placed.first_where(one => one.stitch == m1) else panic("no m1")).at
  expect (18 <= decrease <= 22 and 48 <= increase <= 52)
    or (8 <= increase <= 12 and 38 <= decrease <= 42)
}

test "a row of two kinds of decrease gives the double one a double share" {
  expect plain_row(60, 57, [cdd, k2tog]).map(one => (one.stitch, one.at))
    == [(cdd, 19), (k2tog, 49)]
}

// Returns how far the worst of the stitches is from the middle of its share, rounded up. They get
// shares in the order that they come, in proportion to the loops that they add or remove.
fn furthest_from_middle(placed: [Placed], loops: Size) -> Int {
  total = placed.sum(one => one.stitch.change().abs())
  var furthest = 0, before = 0
  for one in placed {
    share = one.stitch.change().abs()
    distance = (2 * one.at + one.stitch.consumes) * total - (2 * before + share) * loops
    furthest = max(furthest, distance.abs().ceil_div(2 * total))
    before += share
  }

  furthest
}

// Returns an increase and a decrease, and a change in width that neither can make alone.
fn random_mix(edit rng: Rng) -> (List<Stitch>, Int) {
  loop {
    (adds, removes, consumes) = (1 + rng.below(5), 1 + rng.below(5), rng.below(3))
    change = (1 + rng.below(6)) * adds - (1 + rng.below(6)) * removes
    if change % (if change > 0 { adds } else { removes }) == 0 { continue }
    var stitches: List<Stitch> = [
      Stitch("increase", '+', consumes, consumes + adds),
      Stitch("decrease", '-', removes + 1, 1),
    ]
    rng.shuffle(edit stitches)
    return (stitches, change)
  }
}

test "each stitch of a mixed row is in the middle of its share" (seed: u64) {
  var rng = random.new(seed)
  (stitches, change) = random_mix(edit rng)
  loops = 150 + rng.below(150)
  expect furthest_from_middle(plain_row(loops, loops + change, stitches), loops) <= 1
}

test "a mixed row spares the cables, and is otherwise within a repeat of even" (seed: u64) {
  var rng = random.new(seed)
  (shaping, change) = random_mix(edit rng)
  (purls, repeats) = (6 + rng.below(3), 40 + rng.below(20))
  loops = repeats * (purls + 4)
  pattern = pattern_of([List.filled(purls, p) + [c4]], loops, [loops + change])
  knitted = expand(Pattern { ..pattern, shaping })
  expect written(knitted)[0].count("c4") == repeats
  expect furthest_from_middle(shaping_in(knitted.rows[0]), loops) <= purls + 4
}

test "the shares come in whichever order spares the motif" {
  // Only the last three loops have room for the decrease.
  pattern = Pattern { ..pattern_of([[c4]], 63, [62]), shaping: [cdd, m1] }
  expect written(expand(pattern)) == ["c4 c4 c4 m1 " + "c4 ".repeat(12) + "cdd"]
}

test "mixed stitches don't crowd into one cable to spare another" {
  pattern = Pattern { ..pattern_of([[c4]], 144, [143]), shaping: [cdd, kfb] }
  placed = shaping_in(expand(pattern).rows[0])
  expect placed.size == 2
  share_ends = 48 * placed[0].stitch.change().abs()
  expect placed[0].at <= share_ends + 4
    and placed[1].at + placed[1].stitch.consumes >= share_ends - 4
}

test "mixed stitches go as near their shares as gaps in the row allow" {
  // Both decreases have to go in the first six loops, since the others are held apart in twos.
  var pattern = Pattern { ..pattern_of([[k]], 27, [17]), shaping: [cdd, m1] }
  for from in 6..27 by 3 { pattern.rows[0].hold.push(Hold { from, count: 1 }) }
  expect shaping_in(expand(pattern).rows[0]).map(one => one.at) == [0, 3, 18]
}

test "leaves whose rows end up unmixed aren't moved by a mixed row that was tried" {
  shaping: List<Stitch> = [Stitch("5 into 1", 'a', 5, 1), m1]
  rows = written(expand(Pattern { ..pattern_of(long_leaf, 20, [28, 38, 38, 28, 18]), shaping }))
  expect rows[0] == "p p k p p m1 p yo k yo p p p yo k yo p p p k m1 p p p yo k yo p"
}
