// Shaping is spread evenly, and only moves so far to spare the motif.

import fabric { Alignment, Hold, Pattern, Refusal, Row, RowPlan, Span, Stitch, expand }
import random { Rng }
import /core/samples { c4, cdd, k, k2tog, kfb, m1, p, ssk, yo }
import /tests/support/helpers { consumed, shaped, shaping_in, written }
import /tests/support/pairs_model { pairs_of }

test "increases and decreases are spread across the row" {
  expect written(expand(shaped([[k]], 8, [10, 8])))
    == ["k k m1 k k k k m1 k k", "k k k2tog k k k k2tog k"]
}

// Covers every change that one kind of stitch can make to a row of up to 40 loops.
test "the gaps between shaping stitches differ by at most one, and each edge has half a gap" {
  stitch = each(k2tog, m1, kfb)
  for loops in 1..=40 {
    for count in 1..=loops / max(stitch.consumes, 1) {
      width = loops + count * stitch.change()
      knitted = expand(Pattern { ..shaped([[k]], loops, [width]), shaping: [stitch] })
      gaps = written(knitted)[0].split_text(stitch.name).map(gap => gap.count("k"))
      inner = gaps[1..gaps.size - 1]
      expect gaps.size == count + 1
      expect inner.all(a => inner.all(b => a - b <= 1))
      expect (gaps[0] - gaps[count]).abs() <= 1
      expect inner.all(gap => (gaps[0] + gaps[count] - gap).abs() <= 1)
    }
  }
}

test "shaping doesn't bunch up at the one place where it would spare every cable" {
  // The last five loops are plain, and have room for both decreases.
  c6 = Stitch.cable("c6", 'X', [3, 4, 5, 0, 1, 2])
  expect written(expand(shaped([[c6]], 65, [63])))
    == ["c6 c6 k k k k2tog k c6 c6 c6 c6 c6 c6 c6 k2tog k k k"]
}

// The rest checks wide, random rows of lace, cables, and held and finished loops. The model works
// from README.md's words, and places one kind of stitch at a time.

// One of the loops that a row works.
data Worked {
  // Whether the next one is right beside it, with none held or finished between them.
  touches_next: Bool,
  // Whether it's in some lace or a cable, in any row of the motif, and whether the next is too.
  is_in_figure: Bool = false,
  shares_figure_with_next: Bool = false,
}

// A row that needs `count` of one stitch. A stitch's position is how many worked loops precede it.
data Task { loops: List<Worked>, stitch: Stitch, count: Size, repeat: Size }

fn Task.fits(self, at: Size) -> Bool {
  if @stitch.consumes == 0 { return at > 0 }
  end = at + @stitch.consumes
  end <= @loops.size and @loops[at..end - 1].all(worked => worked.touches_next)
}

fn Task.harms(self, at: Size) -> Bool {
  if @stitch.consumes == 0 { return @loops[at - 1].shares_figure_with_next }
  @loops[at..at + @stitch.consumes].any(worked => worked.is_in_figure)
}

// Says whether the loops from `start` to `end` come within one repeat of a stitch's share.
fn Task.is_near_share(self, index: Size, start: Int, end: Int) -> Bool {
  (end + @repeat) * @count >= index * @loops.size
    and (start - @repeat) * @count <= (index + 1) * @loops.size
}

// Returns the square of the distance from the middle of a stitch to the middle of its share, in
// units that keep it whole.
fn Task.unevenness(self, index: Size, at: Size) -> Int {
  ((2 * at + @stitch.consumes) * @count - (2 * index + 1) * @loops.size).pow(2)
}

// Returns the fewest stitches that harm the motif, and then the least unevenness, of all the ways
// to put each near its share. Only the positions that `may_harm` accepts can be harmed.
fn Task.best(self, may_harm: fn(Size) -> Bool) -> (Int, Int)? {
  // The best so far for each position of the latest stitch.
  var latest: List<(Int, (Int, Int))> = [(Int.min_value(), (0, 0))]
  step = max(@stitch.consumes, 1)
  for index in 0..@count {
    var next = List<(Int, (Int, Int))>()
    for at in 0..=@loops.size {
      end = at + @stitch.consumes
      if not @fits(at) or not @is_near_share(index, end - step, end) { continue }
      if @harms(at) and not may_harm(at) { continue }
      earlier = latest.filter(((before, _)) => before + step <= at).map(((_, cost)) => cost)
      (harm, unevenness) = earlier.min() else continue
      next.push((at, (harm + Int(@harms(at)), unevenness + @unevenness(index, at))))
    }

    latest = next
  }

  latest.map(((_, cost)) => cost).min()
}

fn expect_evenly_shaped(task: Task, row: Row) {
  found = shaping_in(row)
  positions = found.map(placed => placed.at)
  expect found.size == task.count

  // Only gaps in the row, and never the motif, can push a stitch far from its share.
  if task.best(_ => true) is none { return }
  for index, placed in found { expect task.is_near_share(index, placed.start, placed.end()) }

  // No stitch cuts a figure that it could have spared, and none could be nearer to its middle.
  best = task.best(at => positions.has(at)) else return
  var unevenness = 0
  for index, at in positions { unevenness += task.unevenness(index, at) }
  expect (positions.count(at => task.harms(at)), unevenness) <= best
}

// Returns a motif of purls, lace and cables, which may be in different places in each row.
fn random_motif(edit rng: Rng) -> List<List<Stitch>> {
  figures: List<List<Stitch>> = [[c4], [yo, k2tog], [ssk, k, yo], [yo, cdd, yo], [yo, p, p, p, ssk]]
  width = 2 + rng.below(11)
  var motif = List<List<Stitch>>()
  for _ in 0..=rng.below(3) {
    var row = List<Stitch>(), room = width
    while room > 0 {
      figure = figures[rng.below(figures.size)]
      size = consumed(figure)
      is_figure = size <= room and rng.below(4) == 0
      row.extend(if is_figure { figure } else { [p] })
      room -= if is_figure { size } else { 1 }
    }

    motif.push(row)
  }

  motif
}

// Returns a plan, as yet with no width, that holds and finishes up to three spans.
fn random_gaps(edit rng: Rng, loops: Size) -> RowPlan {
  var plan = RowPlan { width: 0 }, from = 0
  for _ in 0..rng.below(4) {
    from += rng.below(loops / 2 + 1)
    count = 1 + rng.below(8)
    if from + count > loops { break }
    if rng.below(3) == 0 {
      plan.finish.push(Span { from, count })
    } else {
      plan.hold.push(Hold { from, count, rows: if rng.below(2) == 0 { none } else { 2 } })
    }

    from += count
  }

  plan
}

// Says, for each loop, whether it's outside all of these holds and all that a plan finishes.
fn is_left_by(plan: RowPlan, holds: [Hold], loops: Size) -> List<Bool> {
  spans = plan.finish + holds.map(hold => Span { from: hold.from, count: hold.count })
  List.filled_by(loops, at => not spans.any(span => span.from <= at < span.from + span.count))
}

// Describes the loops that a plan leaves to be worked, in a fabric that hasn't been shaped yet. A
// figure counts if all of its loops will be worked again, in this row or a later one.
fn worked_loops(pattern: Pattern, plan: RowPlan) -> List<Worked> {
  is_worked = is_left_by(plan, plan.hold, pattern.cast_on)
  lasts = is_left_by(plan, plan.hold.filter(hold => hold.rows is none), pattern.cast_on)
  var loops =
    List.filled_by(pattern.cast_on, at => Worked { touches_next: is_worked.get(at + 1) == true })
  repeat = consumed(pattern.motif[0])
  margin = if pattern.alignment is :center { pattern.cast_on % repeat / 2 } else { 0 }
  for row in pattern.motif {
    var to = margin - repeat
    for pair in pairs_of([row]).repeat(loops.size / repeat + 2) {
      from = to
      to += consumed(pair[0])
      if to - from == 1 or from < 0 or to > loops.size or lasts[from..to].has(false) { continue }

      for at in from..to {
        loops[at].is_in_figure = true
        if at + 1 < to { loops[at].shares_figure_with_next = true }
      }
    }
  }

  List.filled_by(loops.size, at => at).filter(at => is_worked[at]).map(at => loops[at])
}

test "shaping is as even as it can be beside lace, cables, and held and finished loops" (
  seed: u64,
) {
  var rng = random.new(seed)
  for stitch in [k2tog, cdd, m1, kfb] {
    motif = random_motif(edit rng)
    cast_on = 1 + rng.below(90)
    alignment: Alignment = if rng.below(2) == 0 { :start } else { :center }
    rows = fabric.widths(List.filled(rng.below(motif.size + 1), cast_on))
    var pattern = Pattern { motif, plain: k, shaping: [stitch], cast_on, rows, alignment }
    var plan = random_gaps(edit rng, cast_on)
    loops = worked_loops(pattern, plan)
    most = loops.size / max(stitch.consumes, 1)
    if most == 0 { continue }

    // Most rows have a few shaping stitches, and some are crowded with them.
    count = 1 + rng.below(if rng.below(3) == 0 { most } else { min(most, 8) })
    task = Task { loops, stitch, count, repeat: consumed(motif[0]) }
    plan.width = loops.size + count * stitch.change()
    pattern.rows.push(plan)
    knitted = expand(pattern) catch Refusal.unreachable(_) {
      expect Task { ..task, repeat: cast_on }.best(_ => true) is none
      continue
    }

    expect_evenly_shaped(task, knitted.rows[rows.size])
  }
}
