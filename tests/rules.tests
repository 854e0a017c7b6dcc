// Checks the rules in NOTES.md on random patterns. The checks are written from those rules, and use
// only what a caller can see.

import fabric { LoopId, Pattern, Refusal, RowPlan, Step, Stitch, Unreachable, chart, expand }
import random { Rng }
import /core/samples { k2tog, m1 }
import /tests/support/chart_model { expect_charted_in_line }
import /tests/support/fates_model { fate_of, needle_before }
import /tests/support/helpers { consumed, give_edges, produced, row_due, written }
import /tests/support/random_patterns {
  accepted_part, for_random_fabrics, random_edge, random_pattern,
}

test "every loop is worked once, unless it's held or finished, and rows have their widths" (
  seed: u64,
) {
  for_random_fabrics(seed, (pattern, knitted) => {
    expect knitted.rows.size == pattern.rows.size
    var gone = List<LoopId>()
    for at, row in knitted.rows {
      expect row.steps.flat_map(step => step.takes) == needle_before(knitted, at)
      expect knitted.loops.count(made => made.row == at + 1) == pattern.rows[at].width
      for step in row.steps {
        fate = match step.action {
          :work(_, _) => "work"
          :hold => "hold"
          :finish => "finish"
        }

        expect step.takes.all(id => fate_of(id, at, pattern.rows, knitted) == fate)
        if fate != "hold" { gone.extend(step.takes) }
      }
    }

    expect (gone + knitted.live_loops()).sorted() == List.filled_by(knitted.loops.size, id => id)
  })
}

test "each loop hangs from what its stitch took, which lay side by side" (seed: u64) {
  for_random_fabrics(seed, (_, knitted) => {
    for row in knitted.rows {
      for step in row.steps {
        :work(stitch, _) = step.action else continue
        expect step.takes.size == stitch.consumes and step.leaves.size == stitch.produces
        for at, id in step.leaves {
          expect knitted.loops[id].parents == stitch.value.sources(at).map(from => step.takes[from])
        }
      }
    }
  })
}

// Where a worked stitch is in the motif, from the name that `random_pattern` gave it.
data Origin { row: Int, consumed: Int, produced: Int }

fn origin_of(step: Step) -> Origin? {
  :work(stitch, :motif(_)) = step.action else return none
  [row, taken, made] = stitch.name.words().filter_map(word => word.to_int()) else {
    panic("{stitch.name} isn't from the motif")
  }

  Origin { row, consumed: taken, produced: made }
}

test "the motif's rows come in order, and each stitch is worked into the ones drawn below it" (
  seed: u64,
) {
  for_random_fabrics(seed, (pattern, knitted) => {
    var below = Map<LoopId, Int>()
    for at, row in knitted.rows {
      var made = Map<LoopId, Int>()
      for step in row.steps {
        origin = origin_of(step) else continue
        expect origin.row == row_due(pattern, at)
        for offset, id in step.takes {
          if below.get(id) is some(column) { expect column == origin.consumed + offset }
        }

        for offset, id in step.leaves { made[id] = origin.produced + offset }
      }

      below = made
    }
  })
}

// If half of a pair were dropped, the motif would leave the fabric wider or narrower for good.
test "the motif's increases and decreases cancel out wherever it's back to its width" (seed: u64) {
  for_random_fabrics(seed, (pattern, knitted) => {
    width = consumed(pattern.motif[0])
    var band = List<Step>()
    for at, row in knitted.rows {
      band.extend(row.steps.filter(step => origin_of(step) is not none))
      produces = produced(pattern.motif[row_due(pattern, at)])
      if produces != width and at < knitted.rows.size - 1 { continue }

      // The loops that the motif took in and gave back are in the same columns.
      made = band.flat_map(step => step.leaves)
      taken = band.flat_map(step => step.takes)
      var columns_in = List<Int>(), columns_out = List<Int>()
      for step in band {
        origin = origin_of(step) else continue
        for offset, id in step.takes {
          if not made.has(id) { columns_in.push(origin.consumed + offset) }
        }

        for offset, id in step.leaves {
          if not taken.has(id) { columns_out.push(origin.produced + offset) }
        }
      }

      expect columns_in.size == columns_out.size
      if produces == width and is_flat(pattern) { expect columns_in == columns_out }
      band.clear()
    }
  })
}

fn is_flat(pattern: Pattern) -> Bool {
  pattern.motif.all(row => row.sum(stitch => stitch.change()) == 0)
}

test "whole repeats at the motif's own widths are worked just as they're written" (seed: u64) {
  var rng = random.new(seed)
  for repeats in 1..=10 {
    var pattern = Pattern { ..random_pattern(edit rng, has_leaves: true), start_row: 1 }
    motif_rows = pattern.motif + pattern.motif
    pattern.cast_on = repeats * consumed(motif_rows[0])
    pattern.rows = fabric.widths(motif_rows.map(row => repeats * produced(row)))
    for at, row in expand(pattern).rows {
      expect row.steps.size == repeats * motif_rows[at].size
      for index, step in row.steps {
        wanted = motif_rows[at][index % motif_rows[at].size]
        expect step.action is :work(stitch, :motif(_)) and stitch.value == wanted
      }
    }
  }
}

// Lists every width that plain and shaping stitches can make from loops with these fates.
fn reachable_widths(fates: [Text], shaping: [Stitch]) -> Set<Int> {
  var reached = List.filled(fates.size + 1, Set<Int>())
  reached[0].add(0)
  for at, fate in fates {
    for width in reached[at].keys() {
      reached[at + 1].add(if fate == "work" { width + 1 } else { width })
      for stitch in shaping {
        end = at + max(stitch.consumes, 1)
        if end > fates.size or fates[at..end].any(each_fate => each_fate != "work") { continue }
        beside = if stitch.consumes == 0 { 1 } else { 0 }
        reached[end].add(width + stitch.produces + beside)
      }
    }
  }

  reached[fates.size]
}

test "a width is refused exactly when the stitches can't reach it" (seed: u64) {
  var rng = random.new(seed)
  (pattern, knitted) = accepted_part(random_pattern(edit rng, has_leaves: false))
  row = rng.below(pattern.rows.size + 1)
  var plans = copy pattern.rows.first_items(row + 1)
  plans.grow_to(row + 1, RowPlan { width: 0 })
  fates = needle_before(knitted, row).map(id => fate_of(id, row, plans, knitted))
  reachable = reachable_widths(fates, pattern.shaping)
  for width in 0..=3 * fates.size + 1 {
    plans[row].width = width
    attempt = Pattern { ..pattern, rows: plans }
    if reachable.has(width) {
      expect expand(attempt).rows[row].width == width
    } else {
      available = fates.count(fate => fate == "work")
      expect expand(attempt) fails Refusal.unreachable(Unreachable {
        row: row + 1,
        available,
        width,
        cut_short_at: none,
      })
    }
  }
}

test "a motif with leaves never gets a row refused that shaping alone could reach" (seed: u64) {
  var rng = random.new(seed)
  for _ in 0..20 {
    var pattern = random_pattern(edit rng, has_leaves: true)
    pattern.rows = fabric.widths(pattern.rows.map(plan => plan.width))
    _ = expand(pattern) catch Refusal.unreachable(refused) {
      before = if refused.row == 1 { pattern.cast_on } else { pattern.rows[refused.row - 2].width }
      reachable = reachable_widths(List<Text>.filled(before, "work"), pattern.shaping)
      expect not reachable.has(pattern.rows[refused.row - 1].width)
      continue
    }
  }
}

test "a chart shows each row's stitches in order, and ribs and cables run straight up" (seed: u64) {
  for_random_fabrics(seed, (_, knitted) => expect_charted_in_line(knitted))
}

test "a printed chart has each cell's symbol in its place, and each stitch in its key" (seed: u64) {
  for_random_fabrics(seed, (_, knitted) => {
    drawn = chart(knitted)
    lines = "{drawn}".lines().map(line => Text(line))
    for at, cells in drawn.rows {
      symbols = cells.reversed().map(cell => "{cell.symbol()} ").join("")
      expect lines[drawn.rows.size - 1 - at] == "{symbols} {at + 1}"
    }

    used = drawn.rows.flat_map(cells => cells.filter(cell => cell is not :no_stitch))
    key = lines[drawn.rows.size..].filter(line => not line.is_empty())
    expect key.sorted() == Set.of(used.map(cell => "{cell.symbol()} {cell.name()}")).keys().sorted()
  })
}

fn extended(pattern: Pattern, widths: [Size]) -> Pattern {
  Pattern { ..pattern, rows: pattern.rows + fabric.widths(widths) }
}

// Returns a random pattern that ends with the motif's last row, and with no loops held.
fn random_base(edit rng: Rng, has_leaves: Bool) -> Pattern {
  var drawn = random_pattern(edit rng, has_leaves)
  drawn.shaping.extend([k2tog, m1])
  drawn.rows.truncate(rng.below(drawn.rows.size + 1))
  (pattern, knitted) = accepted_part(drawn)
  var plans = copy pattern.rows
  for at, edit plan in plans {
    for edit hold in plan.hold {
      hold.rows = hold.rows.map(rows => min(rows, pattern.rows.size - at))
    }
  }

  rest = (-row_due(pattern, plans.size)).floor_mod(pattern.motif.size)
  extended(Pattern { ..pattern, rows: plans }, List.filled(rest, knitted.live_loops().size))
}

// Returns the widths of a tier that can follow a pattern without shaping, if it finds one. Often
// there's room for all the repeats, and otherwise some of their pairs are left out.
fn random_tier(edit rng: Rng, pattern: Pattern) -> List<Size>? {
  live = expand(pattern).live_loops().size
  width = consumed(pattern.motif[0])
  for repeats in reverse 0..=min(live / width, rng.below(2 * live / width + 2)) {
    widths: List<Size> = pattern.motif.map(row => live + repeats * (produced(row) - width))
    knitted = expand(extended(pattern, widths)) catch _ { continue }
    steps = knitted.rows[pattern.rows.size..].flat_map(row => row.steps)
    if not steps.any(step => step.action is :work(_, :shaping)) { return widths }
  }

  none
}

// Gives edges that keep their width to the rows that will be added to a pattern.
fn add_even_edges(edit rng: Rng, edit pattern: Pattern) {
  for edit plan in pattern.rows { give_edges(edit plan, [], []) }
  (right, left) = (rng.below(4), rng.below(4))
  pattern.right_edge = random_edge(edit rng, right, right)
  pattern.left_edge = random_edge(edit rng, left, left)
}

test "knitting that repeats upward is drawn the same each time, and adds no columns" (seed: u64) {
  var rng = random.new(seed)
  for round in 0..14 {
    var base = random_base(edit rng, has_leaves: round % 4 != 0)
    if round >= 8 { add_even_edges(edit rng, edit base) }
    var widths = random_tier(edit rng, base) else continue
    if rng.below(3) == 0 and random_tier(edit rng, base) is some(other) { widths += other }
    knitted = expand(extended(base, widths.repeat(3)))
    start = base.rows.size
    stitches = written(knitted)[start..]
    expect stitches == stitches[..widths.size].repeat(3)

    drawn = chart(knitted).rows
    expect drawn[start..] == drawn[start..start + widths.size].repeat(3)
    expect drawn[..start + widths.size] == chart(expand(extended(base, widths))).rows
    expect_charted_in_line(knitted)
  }
}
