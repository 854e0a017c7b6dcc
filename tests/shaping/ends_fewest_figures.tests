// Shaping ends no more cables or lace than it has to.

import fabric { Pattern, Row, Stitch, expand, widths }
import random { Rng }
import /core/samples { c2, c4, cdd, k, k2tog, kfb, m1, p, ssk, yo }
import /tests/support/helpers { consumed, pattern_of, shaped, written }
import /tests/support/pairs_model { pairs_of }

fn row_after_shaping(pattern: Pattern) -> Text { written(expand(pattern))[pattern.rows.size - 1] }

test "a crown's decreases merge purls into the cables, and end none of them" {
  motif: List<List<Stitch>> = [[p, p, k, k, k, k], [p, p, c4]]
  crown = Pattern { ..shaped(motif, 12, [9, 9]), shaping: [k2tog] }
  expect row_after_shaping(crown) == "p c4 c4"
  expect row_after_shaping(Pattern { ..crown, cast_on: 120, rows: widths([90, 90]) }).count("c4")
    == 20

  hat = Pattern { ..shaped(motif.map(row => row + [p, p]), 32, [21, 21]), shaping: [k2tog] }
  expect row_after_shaping(hat) == "p c4 p c4 p c4 p c4 p"
}

test "a favorite decrease is passed over if it would end a cable or lace" {
  orders: List<List<Stitch>> = [[cdd, k2tog], [k2tog, cdd]]
  shaping = orders[each(0, 1)]
  cables = shaped([[p, k, k, k, k], [p, c4]], 20, [18, 18])
  expect row_after_shaping(Pattern { ..cables, shaping }) == "p c4 c4 p c4 c4"

  lace = shaped([[p, yo, k, ssk], [p, k, k, k]], 16, [16, 14, 14])
  expect row_after_shaping(Pattern { ..lace, shaping }) == "p yo k ssk yo k ssk p yo k ssk yo k ssk"
}

// The model below tries every way to shape a small row, and the package is judged by what it goes
// on to work above that row.

// Returns a motif with few purls. Its figures may overlap those in its other rows.
fn crowded_motif(edit rng: Rng) -> List<List<Stitch>> {
  blocks: List<List<Stitch>> = [[p], [p], [c4], [c2], [yo, k2tog], [ssk, k, yo]]
  width = 2 + rng.below(6)
  var motif = List<List<Stitch>>()
  for _ in 0..=rng.below(2) {
    var row = List<Stitch>()
    while consumed(row) < width {
      block = blocks[rng.below(blocks.size)]
      if consumed(row + block) <= width { row.extend(block) }
    }

    motif.push(row)
  }

  motif + [List.filled(width, k)]
}

// Returns the positions that each figure takes on the cast-on, in any row of the motif.
fn figures_of(pattern: Pattern) -> List<List<Int?>> {
  var figures = List<List<Int?>>()
  for row in pattern.motif {
    var from = 0
    for pair in pairs_of([row]).repeat(pattern.cast_on) {
      width = consumed(pair[0])
      if width > 1 and from + width <= pattern.cast_on {
        figures.push_unique(List<Int?>.filled_by(width, at => from + at))
      }

      from += width
    }
  }

  figures
}

// A row of `loops` whose shaping adds or removes `total`.
data Task { loops: Size, total: Size, repeat: Size, stitches: List<Stitch> }

// Returns the loops that the row may leave from position `at` on, with every stitch within a repeat
// of its share. Each has the position of the loop whose place it takes, or none if it's new.
fn Task.outcomes(self, at: Size, done: Size) -> Set<List<Int?>> {
  var found = Set<List<Int?>>()
  if at == @loops {
    if done == @total { found.add([]) }
    return found
  }

  (here, new) = (List<Int?>.filled(1, at), List<Int?>.filled(1, none))
  for rest in @outcomes(at + 1, done) { found.add(here + rest) }
  for stitch in @stitches {
    (end, after) = (at + max(stitch.consumes, 1), done + stitch.change().abs())
    is_near =
      (end + @repeat) * @total >= done * @loops and (at - @repeat) * @total <= after * @loops
    if end > @loops or after > @total or not is_near { continue }
    for rest in @outcomes(end, after) {
      if stitch.change() < 0 {
        for kept in at..end { found.add(List<Int?>.filled(1, kept) + rest) }
      } else {
        found.add(here + new + rest)
        if stitch.consumes > 0 { found.add(new + here + rest) }
      }
    }
  }

  found
}

fn has_run(loops: [Int?], run: [Int?]) -> Bool {
  loops.find(run[0]) is some(at) and loops[at..].first_items(run.size) == run
}

// Counts the figures that some rows of one width work. Those on the same loops count as one.
fn figures_worked(rows: [Row]) -> Size {
  var spans = Set<(Int, Int)>()
  for row in rows {
    var from = 0
    for group in row.steps.chunks_by(step => if step.action is :work(_, :motif(number)) {
      number
    } else {
      -1
    }) {
      width = group.sum(step => step.takes.size)
      if width > 1 and group[0].action is :work(_, :motif(_)) { spans.add((from, width)) }
      from += width
    }
  }

  spans.size
}

test "shaping ends no more figures than it has to, in either order of its stitches" (seed: u64) {
  var rng = random.new(seed)
  one_way: List<List<Stitch>> = [[k2tog], [cdd], [k2tog, cdd], [kfb], [kfb, m1]]
  for stitches in one_way {
    motif = crowded_motif(edit rng)
    (loops, total) = (6 + rng.below(11), 1 + rng.below(4))
    width = loops + total * stitches[0].change().sign()
    var pattern = pattern_of(motif, loops, List.filled(1 + motif.size, width))
    pattern.start_row = 1 + rng.below(motif.size)
    figures = figures_of(pattern)
    outcomes = Task { loops, total, repeat: consumed(motif[0]), stitches }.outcomes(0, 0)
    most = outcomes.map(left => figures.count(figure => has_run(left, figure))).max() else continue
    for shaping in [stitches, stitches.reversed()] {
      expect figures_worked(expand(Pattern { ..pattern, shaping }).rows[1..]) >= most
    }
  }
}
