// What the actions that are planned for a pattern have to be. Only claims use these.

import ./network { Action, Side }
import ./pattern { Pattern }
import ./set_aside { Fate }
import ./stitch { Stitch }

// Each row takes as many loops as the one before left, and produces its width.
pub spec fn add_up(pattern: Pattern, rows: [[Action]]) -> Bool {
  rows.size <= pattern.rows.size and every at, row in rows {
    row.sum(action => action.consumes()) == loops_after(pattern, rows[..at])
      and row.sum(action => action.produces()) == pattern.rows[at].width
  }
}

// Returns how many loops are on the needle after some rows.
pub spec fn loops_after(pattern: Pattern, rows: [[Action]]) -> Int {
  if rows.last() is some(row) { row.sum(action => action.leaves()) } else { pattern.cast_on }
}

// A stitch that's marked plain is the pattern's plain stitch, and works one loop into one. One
// that's marked as shaping is in the pattern's list, and changes the width.
pub spec fn use_given_stitches(pattern: Pattern, rows: [[Action]]) -> Bool {
  every row in rows {
    every action in row { is_given(pattern, action) }
  }
}

pub spec fn is_given(pattern: Pattern, action: Action) -> Bool {
  match action {
    :work(stitch, :plain) =>
      stitch.value == pattern.plain and stitch.consumes == 1 and stitch.produces == 1
    :work(stitch, :shaping) =>
      pattern.shaping.has(stitch.value) and stitch.consumes != stitch.produces
    :work(_, :motif(_) | :edge(_)) | :hold | :finish => true
  }
}

// A loop is finished just if its row's plan names it, and held just if that plan or an earlier one
// names it in a hold that isn't over. Every other loop is worked.
pub spec fn set_aside_as_planned(pattern: Pattern, rows: [[Action]]) -> Bool {
  rows.size <= pattern.rows.size and every row, actions in rows {
    every at, fate in fates_in(actions) {
      (fate is :finish) == pattern.rows[row].finishes(at)
        and (fate is :hold)
          == (pattern.rows[row].holds(at, 0) or still_waits(pattern, rows[..row], at, row))
    }
  }
}

// Says whether the loop that some rows leave at a position is in a hold of theirs that lasts to a
// later row.
pub spec fn still_waits(pattern: Pattern, rows: [[Action]], at: Int, later: Int) -> Bool {
  last = rows.size - 1
  0 <= last < pattern.rows.size
    and held_from(rows[last]).get(at) is some(some(below))
    and (pattern.rows[last].holds(below, later - last)
      or still_waits(pattern, rows[..last], below, later))
}

// Each row has the edges that the pattern gives it, and no others.
pub spec fn work_given_edges(pattern: Pattern, rows: [[Action]]) -> Bool {
  every row, actions in rows { has_given_edges(pattern, row, actions) }
}

pub spec fn has_given_edges(pattern: Pattern, row: Int, actions: [Action]) -> Bool {
  opaque
  any parts: Parts { parts.are_of(pattern, row, actions) }
}

// A row's actions, from right to left.
pub spec data Parts {
  before: List<Action>,
  right: List<Action>,
  between: List<Action>,
  left: List<Action>,
  after: List<Action>,
}

// Loops beyond the edges are only held or finished. Even an edge that consumes nothing has a worked
// loop next to those, so it can't be among them, or in a row that works none.
pub spec fn Parts.are_of(self, pattern: Pattern, row: Int, actions: [Action]) -> Bool {
  fates = fates_in(actions)
  actions == @before + @right + @between + @left + @after
    and is_edge(@right, :right, given_edge(pattern, row, :right, fates))
    and is_edge(@left, :left, given_edge(pattern, row, :left, fates))
    and work_nothing(@before)
    and work_nothing(@after)
    and have_no_edge(@between)
    and (@right.size == 0 or fates.get(@before.size) == Fate.work)
    and (@left.size == 0 or fates.get(fates.size - 1 - @after.size) == Fate.work)
}

// A row's own edge replaces the usual one, which is skipped if the row works no loops.
pub spec fn given_edge(pattern: Pattern, row: Int, side: Side, fates: [Fate]) -> [Stitch] {
  plan = pattern.rows.get(row) else return []
  match side {
    :right => plan.right_edge else (if fates.has(:work) { pattern.right_edge } else { [] })
    :left => plan.left_edge else (if fates.has(:work) { pattern.left_edge } else { [] })
  }
}

pub spec fn has_an_edge(pattern: Pattern, row: Int) -> Bool {
  given_edge(pattern, row, :right, [Fate.work]).size > 0
    or given_edge(pattern, row, :left, [Fate.work]).size > 0
}

// Says whether the actions are just these stitches, in order, and are marked with this side.
pub spec fn is_edge(actions: [Action], side: Side, stitches: [Stitch]) -> Bool {
  actions.size == stitches.size and every at, action in actions {
    action is :work(stitch, :edge(marked)) and marked == side and stitch.value == stitches[at]
  }
}

pub spec fn work_nothing(actions: [Action]) -> Bool {
  every action in actions { action is :hold | :finish }
}

pub spec fn have_no_edge(actions: [Action]) -> Bool {
  every action in actions { action is not :work(_, :edge(_)) }
}

pub proof fn parts_show_edges(parts: Parts, pattern: Pattern, row: Int, actions: [Action]) {
  require parts.are_of(pattern, row, actions)
  claim has_given_edges(pattern, row, actions)
}

// Returns what a row does with each loop that it takes.
pub spec fn fates_in(actions: [Action]) -> [Fate] {
  actions.flat_map(action => match action {
    :work(stitch, _) => range_list(0, stitch.consumes).map(_ => Fate.work)
    :hold => [Fate.hold]
    :finish => [Fate.finish]
  })
}

// Returns, for each loop that a row leaves, where it was in the row below, or none if it's new.
pub spec fn held_from(actions: [Action]) -> [Int?] {
  claim result.size == actions.sum(action => action.leaves())

  last = actions.last() else return []
  before = actions[..actions.size - 1]
  below: Int? = if last is :hold { before.sum(action => action.consumes()) } else { none }
  held_from(before) + range_list(0, last.leaves()).map(_ => below)
}

pub proof fn stitches_hold_nothing(before: [Action], stitches: [Action]) {
  require every action in stitches { action is :work(_, _) }
  claim held_from(before + stitches)
    == held_from(before)
      + range_list(0, stitches.sum(action => action.produces())).map(_ => no_position())
  claim fates_in(stitches)
    == range_list(0, stitches.sum(action => action.consumes())).map(_ => Fate.work)

  if stitches.size > 0 { stitches_hold_nothing(before, stitches[..stitches.size - 1]) }
}

spec fn no_position() -> Int? { none }
