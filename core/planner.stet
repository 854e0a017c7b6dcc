// Chooses the stitches for each row.

import ./motif { Motif }
import ./needle { Slot }
import ./network { Action }
import ./pattern { Pattern, Refusal, Unreachable }
import ./stitch { Stitch }

// A pattern's stitches, once they've been checked.
type Planner { motif: Motif, plain: Frozen<Stitch> }

fn Planner.new(pattern: Pattern) -> Planner {
  motif = Motif(pattern.motif) catch fault { fail Refusal.bad_motif(fault) }
  if not pattern.plain.is_one_for_one() { fail Refusal.not_plain(pattern.plain.name) }
  Planner { motif, plain: Frozen.of(pattern.plain) }
}

// Returns the actions for each of a pattern's rows.
pub fn plan_rows(pattern: Pattern) -> List<List<Action>> {
  planner = Planner(pattern)
  slots = needle.cast_on(planner.motif, pattern.cast_on, pattern.alignment)
  var rows = List<List<Action>>()
  for row, plan in pattern.rows {
    if plan.width != slots.size {
      fail Refusal.unreachable(Unreachable {
        row: row + 1,
        available: slots.size,
        width: plan.width,
      })
    }

    rows.push(planner.plan_row(row, slots))
  }

  rows
}

fn Planner.plan_row(self, row: Size, slots: [Slot]) -> List<Action> {
  var actions = List<Action>(), at = 0
  while at < slots.size {
    if needle.whole_block(@motif, row, slots[at..]) is some(block) {
      for stitch in block.stitches { actions.push(:work(stitch, :motif)) }
      at += block.width
    } else {
      actions.push(:work(@plain, :plain))
      at += 1
    }
  }

  actions
}
