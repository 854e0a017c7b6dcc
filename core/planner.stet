// Chooses the stitches for each row.

import ./motif { Motif }
import ./needle { Slot }
import ./network { Action }
import ./pattern { Pattern, Refusal, RowPlan, Unreachable }
import ./set_aside { Fate, set_aside }
import ./spacing { Choice, Site }
import ./stitch { Stitch }

// A pattern's stitches, once they've been checked.
type Planner { motif: Motif, plain: Frozen<Stitch>, shaping: List<Frozen<Stitch>> }

// A row's actions, and the slots for the loops that they leave on the needle.
type PlannedRow { actions: List<Action> = [], slots: List<Slot> = [] }

fn Planner.new(pattern: Pattern) -> Planner {
  motif = Motif(pattern.motif) catch fault { fail Refusal.bad_motif(fault) }
  if not pattern.plain.is_one_for_one() { fail Refusal.not_plain(pattern.plain.name) }
  if pattern.shaping.first_where(stitch => stitch.change() == 0) is some(stitch) {
    fail Refusal.not_shaping(stitch.name)
  }

  shaping = pattern.shaping.map(stitch => Frozen.of(stitch))
  Planner { motif, plain: Frozen.of(pattern.plain), shaping }
}

// Returns the actions for each of a pattern's rows.
pub fn plan_rows(pattern: Pattern) -> List<List<Action>> {
  planner = Planner(pattern)
  var slots = needle.cast_on(planner.motif, pattern.cast_on, pattern.alignment)
  var rows = List<List<Action>>()
  for row, plan in pattern.rows {
    needle.extend_motif(planner.motif, edit slots)
    planned = planner.plan_row(row, plan, edit slots)
    rows.push(take planned.actions)
    slots = take planned.slots
  }

  rows
}

fn Planner.plan_row(self, row: Size, plan: RowPlan, edit slots: [Slot]) -> PlannedRow {
  fates = set_aside(row, plan, edit slots)

  // Each stretch of worked loops is described by itself, so that no stitch reaches across a gap.
  var sites = List<Site>(), start = 0
  for stretch in fates.chunks_by(fate => fate) {
    end = start + stretch.size
    if stretch[0] is :work {
      sites.append(needle.sites_for(@motif, row, slots[start..end]))
    }

    start = end
  }

  choices = spacing.space_out(sites, @shaping, plan.width, leeway: @motif.width)
    else fail Refusal.unreachable(Unreachable {
      row: row + 1,
      available: sites.size,
      width: plan.width,
    })

  var planned = PlannedRow {}, at = 0, worked = 0
  for choice in choices {
    // An increase that consumes nothing stays beside the stitch before it.
    is_lifted = choice is :shaping(index) and @shaping[index].consumes == 0
    if not is_lifted { at += planned.pass_over(fates[at..], slots[at..]) }
    consumed = @work(edit planned, row, choice, slots[at..], sites[worked..])
    at += consumed
    worked += consumed
  }

  _ = planned.pass_over(fates[at..], slots[at..])
  planned
}

// Holds and finishes loops up to the next one that's worked, and returns how many there were.
fn PlannedRow.pass_over(edit self, fates: [Fate], slots: [Slot]) -> Size {
  for at, fate in fates {
    match fate {
      :work => return at
      :finish => @actions.push(:finish)
      :hold => {
        @actions.push(:hold)
        @slots.push(slots[at])
      }
    }
  }

  fates.size
}

// Works a choice on the first of these loops, and returns how many it consumed.
fn Planner.work(
  self,
  edit planned: PlannedRow,
  row: Size,
  choice: Choice,
  slots: [Slot],
  sites: [Site],
) -> Size {
  match choice {
    :single => {
      planned.actions.push(@single_stitch(row, slots[0]))
      planned.slots.push(slots[0])
      1
    }
    :block => {
      column = slots[0].column else panic("a block's loops have columns")
      block = @motif.block_at(row, column) else panic("a block is only offered where one starts")
      for stitch in block.stitches { planned.actions.push(:work(stitch, :motif)) }
      planned.slots.extend(slots[..block.width])
      block.width
    }
    :shaping(index) => {
      stitch = @shaping[index]
      planned.actions.push(:work(stitch, :shaping))
      planned.slots.append(needle.after_shaping(stitch.value, slots[..stitch.consumes], sites))
      stitch.consumes
    }
  }
}

// Returns the motif's stitch for a loop if it stands alone, and otherwise the plain stitch.
fn Planner.single_stitch(self, row: Size, slot: Slot) -> Action {
  if slot.column is some(column)
      and @motif.block_at(row, column) is some(block)
      and not block.is_figure() {
    return :work(block.stitches[0], :motif)
  }

  :work(@plain, :plain)
}
