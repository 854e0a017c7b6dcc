// Chooses the stitches for each row.

import ./motif { Motif }
import ./needle { Opening, Slot }
import ./network { Action }
import ./pattern { Pattern, Refusal, RowPlan, Unreachable }
import ./set_aside { Fate, set_aside }
import ./spacing { Choice, Site }
import ./stitch { Stitch }

// A pattern's stitches, once they've been checked.
type Planner { motif: Motif, plain: Frozen<Stitch>, shaping: List<Frozen<Stitch>> }

// A row's actions, and the slots for the loops that they leave on the needle.
type PlannedRow {
  actions: List<Action> = [],
  slots: List<Slot> = [],
  // The tall blocks that earlier rows began, and that this row hasn't carried on.
  abandoned: Set<Opening>,
}

fn Planner.new(pattern: Pattern) -> Planner {
  motif = Motif(pattern.motif) catch fault { fail Refusal.bad_motif(fault) }
  if not pattern.plain.is_one_for_one() { fail Refusal.not_plain(pattern.plain.name) }
  if pattern.shaping.first_where(stitch => stitch.change() == 0) is some(stitch) {
    fail Refusal.not_shaping(stitch.name)
  }

  shaping = pattern.shaping.map(stitch => Frozen.of(stitch))
  Planner { motif, plain: Frozen.of(pattern.plain), shaping }
}

// Returns the actions for each of a pattern's rows.
pub fn plan_rows(pattern: Pattern) -> List<List<Action>> {
  planner = Planner(pattern)
  var slots = needle.cast_on(planner.motif, pattern.cast_on, pattern.alignment)
  var rows = List<List<Action>>()
  while rows.size < pattern.rows.size {
    start = rows.size
    end = min(start + planner.motif.band_height(start), pattern.rows.size)
    needle.extend_motif(planner.motif, edit slots)
    rows.append(planner.plan_band(start, pattern.rows[start..end], edit slots))
  }

  rows
}

// Plans the rows of one of the motif's bands. A tall block that's begun and can't be completed
// would leave half of a pair in the fabric, so the band is planned again without it. Each try bars
// at least one more block, so the tries run out.
fn Planner.plan_band(
  self,
  start: Size,
  plans: [RowPlan],
  edit slots: List<Slot>,
) -> List<List<Action>> {
  loop {
    var rows = List<List<Action>>(), current = copy slots, abandoned = Set<Opening>()
    for at, plan in plans {
      planned = @plan_row(start + at, plan, edit current)
      rows.push(take planned.actions)
      current = take planned.slots
      abandoned = take planned.abandoned
      if not abandoned.is_empty() { break }
    }

    // The fabric may also end partway up a block.
    if abandoned.is_empty() { abandoned = open_blocks(current) }
    if abandoned.is_empty() {
      slots = current
      return rows
    }

    for opening in abandoned { slots[opening.at].barred_in = start }
  }
}

fn open_blocks(slots: [Slot]) -> Set<Opening> { Set.of(slots.filter_map(slot => slot.inside)) }

fn Planner.plan_row(self, row: Size, plan: RowPlan, edit slots: [Slot]) -> PlannedRow {
  fates = set_aside(row, plan, edit slots)

  // Each stretch of worked loops is described by itself, so that no stitch reaches across a gap.
  var sites = List<Site>(), start = 0
  for stretch in fates.chunks_by(fate => fate) {
    end = start + stretch.size
    if stretch[0] is :work {
      sites.append(needle.sites_for(@motif, row, slots[start..end]))
    }

    start = end
  }

  choices = spacing.space_out(sites, @shaping, plan.width, leeway: @motif.width)
    else fail Refusal.unreachable(Unreachable {
      row: row + 1,
      available: sites.size,
      width: plan.width,
    })

  var planned = PlannedRow { abandoned: open_blocks(slots) }, at = 0, worked = 0
  for choice in choices {
    // An increase that consumes nothing stays beside the stitch before it.
    is_lifted = choice is :shaping(index) and @shaping[index].consumes == 0
    if not is_lifted { at += planned.pass_over(fates[at..], slots[at..]) }
    consumed = @work(edit planned, row, choice, at, slots[at..], sites[worked..])
    at += consumed
    worked += consumed
  }

  _ = planned.pass_over(fates[at..], slots[at..])
  planned
}

// Holds and finishes loops up to the next one that's worked, and returns how many there were.
fn PlannedRow.pass_over(edit self, fates: [Fate], slots: [Slot]) -> Size {
  for at, fate in fates {
    match fate {
      :work => return at
      :finish => @actions.push(:finish)
      :hold => {
        @actions.push(:hold)
        @slots.push(slots[at])
      }
    }
  }

  fates.size
}

// Works a choice on the first of these loops, which is at position `at` on the needle, and returns
// how many it consumed.
fn Planner.work(
  self,
  edit planned: PlannedRow,
  row: Size,
  choice: Choice,
  at: Size,
  slots: [Slot],
  sites: [Site],
) -> Size {
  match choice {
    :single => {
      planned.actions.push(@single_stitch(row, at, slots[0]))
      planned.slots.push(slots[0])
      1
    }
    :block => {
      opening = slots[0].inside else {
        Opening { row, at, column: slots[0].column else panic("a block begins in a column") }
      }

      strip = opening.strip(@motif, row)
      for stitch in strip.stitches { planned.actions.push(:work(stitch, :motif(at))) }
      planned.slots.append(opening.slots_after(@motif, row))
      _ = planned.abandoned.swap_remove(opening)
      strip.consumes
    }
    :shaping(index) => {
      stitch = @shaping[index]
      planned.actions.push(:work(stitch, :shaping))
      planned.slots.append(needle.after_shaping(stitch.value, slots[..stitch.consumes], sites))
      stitch.consumes
    }
  }
}

// Returns the motif's stitch for a loop if it stands alone, and otherwise the plain stitch.
fn Planner.single_stitch(self, row: Size, at: Size, slot: Slot) -> Action {
  if slot.column is some(column)
      and @motif.block_at(row, column) is some(block)
      and not block.is_figure() {
    return :work(block.rows[0].stitches[0], :motif(at))
  }

  :work(@plain, :plain)
}
