// Makes small, awkward patterns from a seed.

import fabric { Fabric, Hold, Pattern, RowPlan, Span, Step, Stitch, expand }
import random { Rng }
import /core/samples { k, k2tog, m1 }

// Each stitch of the motif is named "row first-loop-consumed first-loop-produced", so a test can
// tell where any worked stitch came from. A motif that isn't `has_leaves` keeps its width in each
// row.
pub fn random_pattern(edit rng: Rng, has_leaves: Bool) -> Pattern {
  width = 1 + rng.below(6)
  height = 1 + rng.below(4)
  var motif = List<List<Stitch>>(), loops = width
  for row in 0..height {
    next = if has_leaves and row < height - 1 { max(loops + rng.below(4) - 1, 1) } else { width }
    motif.push(random_motif_row(edit rng, row, loops, next))
    loops = next
  }

  var shaping = List<Stitch>()
  for (consumes, produces) in [(2, 1), (0, 1), (3, 1), (1, 2), (0, 2), (5, 2), (1, 0), (2, 6)] {
    if rng.below(3) == 0 { shaping.push(Stitch("shape", '*', consumes, produces)) }
  }

  rng.shuffle(edit shaping)
  cast_on = rng.below(25)
  alignment: fabric.Alignment = if rng.below(2) == 0 { :start } else { :center }
  rows = random_rows(edit rng, cast_on)
  Pattern { motif, start_row: 1 + rng.below(height), plain: k, shaping, cast_on, rows, alignment }
}

fn random_motif_row(edit rng: Rng, row: Size, consumes: Size, produces: Size) -> List<Stitch> {
  var stitches = List<Stitch>(), taken = 0, made = 0
  while taken < consumes or made < produces {
    is_simple = rng.below(2) == 0
    takes = min(if is_simple { 1 } else { rng.below(4) }, consumes - taken)
    makes = min(if is_simple { 1 } else { rng.below(4) }, produces - made)
    if takes + makes == 0 { continue }
    name = "{row} {taken} {made}"
    var order: List<Size> = List.filled_by(takes, at => at)
    rng.shuffle(edit order)
    stitches.push(
      if takes == makes { Stitch.cable(name, 'X', order) } else { Stitch(name, '#', takes, makes) }
    )
    taken += takes
    made += makes
  }

  stitches
}

// The spans are always of loops that are there to be set aside, but the widths may be out of reach.
fn random_rows(edit rng: Rng, cast_on: Size) -> List<RowPlan> {
  var rows = List<RowPlan>(), live = cast_on
  while rows.size < 8 {
    from = rng.below(live + 1)
    count = rng.below(min(live - from, 4) + 1)
    match rng.below(6) {
      0 => {
        rows.push(RowPlan { width: near(edit rng, live - count), finish: [Span { from, count }] })
        live = rows[rows.size - 1].width
      }
      1 => {
        held_for = 1 + rng.below(2)
        hold = Hold { from, count, rows: held_for }
        rows.push(RowPlan { width: near(edit rng, live - count), hold: [hold] })
        if held_for == 2 {
          rows.push(RowPlan { width: near(edit rng, rows[rows.size - 1].width) })
        }

        live = rows[rows.size - 1].width + count
      }
      else => {
        live = near(edit rng, live)
        rows.push(RowPlan { width: live })
      }
    }
  }

  rows
}

fn near(edit rng: Rng, width: Size) -> Size {
  spread = match rng.below(8) {
    0..=2 => 0
    3..=6 => 2
    else => width / 2 + 1
  }

  max(width + rng.below(2 * spread + 1) - spread, 0)
}

// Returns any stitches that consume and produce this many loops in all.
pub fn random_edge(edit rng: Rng, consumes: Size, produces: Size) -> List<Stitch> {
  random_motif_row(edit rng, 0, consumes, produces)
}

// Gives a pattern usual edges, and some of its rows their own. There may be no room for them.
pub fn add_random_edges(edit rng: Rng, edit pattern: Pattern) {
  pattern.right_edge = small_edge(edit rng)
  pattern.left_edge = small_edge(edit rng)
  for edit plan in pattern.rows {
    if rng.below(3) == 0 { plan.right_edge = small_edge(edit rng) }
    if rng.below(3) == 0 { plan.left_edge = small_edge(edit rng) }
  }
}

fn small_edge(edit rng: Rng) -> List<Stitch> {
  (consumes, produces) = (rng.below(4), rng.below(4))
  random_edge(edit rng, consumes, produces)
}

// Cuts a pattern short until it's accepted.
pub fn accepted_part(take pattern: Pattern) -> (Pattern, Fabric) {
  loop {
    knitted = expand(pattern) catch refusal {
      row = match refusal {
        :unreachable(refused) => refused.row
        :no_room_for_edges(row) => row
        else => fail refusal
      }

      pattern.rows.truncate(row - 1)
      continue
    }

    return (pattern, knitted)
  }
}

pub fn for_random_fabrics(seed: u64, check: fn(Pattern, Fabric)) {
  var rng = random.new(seed)
  for round in 0..30 {
    var drawn = random_pattern(edit rng, has_leaves: round % 2 == 0)
    if round >= 20 {
      add_random_edges(edit rng, edit drawn)
      drawn.shaping.extend([k2tog, m1])
    }

    (pattern, knitted) = accepted_part(drawn)
    check(pattern, knitted)
  }
}

// Returns a leaf with one stitch in each row. It may widen or narrow in any of them, but one that
// `only_widens` is always wider than its stem.
pub fn random_leaf(edit rng: Rng, only_widens: Bool = false) -> List<Stitch> {
  stem = 1 + rng.below(if only_widens { 3 } else { 5 })
  var sizes: List<Size> = [stem]
  for _ in 0..=rng.below(4) {
    size = if only_widens { stem + rng.below(5) } else { 1 + rng.below(6) }
    sizes.push(if size < stem { size } else { size + 1 })
  }

  List.filled_by(sizes.size, at => Stitch("leaf", '#', sizes[at], sizes[(at + 1) % sizes.size]))
}

// Where a worked stitch is in the motif, from the name that `random_pattern` gave it.
pub data Origin { row: Int, consumed: Int, produced: Int }

pub fn origin_of(step: Step) -> Origin? {
  :work(stitch, :motif(_)) = step.action else return none
  [row, taken, made] = stitch.name.words().filter_map(word => word.to_int()) else {
    panic("{stitch.name} isn't from the motif")
  }

  Origin { row, consumed: taken, produced: made }
}
