// What it means for a motif's pairs to be whole. Only claims use this.
//
// A loop that's partway up a leaf is labeled with that leaf. Only the leaf's next row may take such
// loops, and it takes no others. So if no label is left at the end, then each pair that was begun
// has been worked from bottom to top, and no row of one was worked without the rest.

import ./blocks { Block, is_closed }
import ./network { Action }
import ./pattern { Pattern }

// Every stitch that's marked as the motif's belongs to a block that's worked whole.
pub spec fn are_whole(pattern: Pattern, rows: [[Action]]) -> Bool {
  any count: Size { leave(pattern, rows, labels(count, none)) }
}

// Says whether the rows can be cut into segments so that they leave loops with these labels.
pub spec fn leave(pattern: Pattern, rows: [[Action]], left: [Pair?]) -> Bool {
  opaque
  any cuts: Cuts { cuts.are_of(pattern, rows) and cuts.leave(rows.size, left) }
}

spec data Cuts { rows: List<Cut> }

// Each row takes loops with just the labels that the rows before it left.
spec fn Cuts.are_of(self, pattern: Pattern, rows: [[Action]]) -> Bool {
  @rows.size == rows.size and every row, cut in @rows {
    cut.is_of(pattern, row, rows[row]) and @leave(row, cut.takes(row))
  }
}

spec fn Cuts.leave(self, height: Int, left: [Pair?]) -> Bool {
  if @rows.get(height - 1) is some(cut) {
    left == cut.leaves(height - 1)
  } else {
    left.all(label => label is none)
  }
}

// A block of the motif, and the row of the fabric in which it's begun. Rows are counted from 0.
pub spec data Pair { block: Block, begun: Int }

// One row of a pair with the number of its group, or else an action that isn't the motif's.
pub spec type Segment = strip(Pair, Size) | other(Action)

// The segments of one row, in order.
pub spec data Cut { segments: List<Segment> }

pub spec fn Cut.is_of(self, pattern: Pattern, row: Int, actions: [Action]) -> Bool {
  (every segment in @segments { segment.is_allowed(pattern, row) })
    and @segments.flat_map(segment => segment.actions(row)) == actions
}

pub spec fn Cut.takes(self, row: Int) -> [Pair?] {
  @segments.flat_map(segment => segment.takes(row))
}

pub spec fn Cut.leaves(self, row: Int) -> [Pair?] {
  @segments.flat_map(segment => segment.leaves(row))
}

// A pair gives back what it takes, and comes from the rows of the motif that are due, counting on
// from the start row. It never runs on from the motif's last row into its first.
pub spec fn Segment.is_allowed(self, pattern: Pattern, row: Int) -> Bool {
  match self {
    :strip(pair, _) => 0 <= pair.begun <= row < pair.begun + pair.block.rows.size
      and is_closed(pair.block.rows)
      and pattern.has_start_row()
      and pair.block.is_cut_from(
        pattern.motif[(pattern.start_row - 1 + pair.begun) % pattern.motif.size..]
      )
    :other(action) => action is not :work(_, :motif(_))
  }
}

pub spec fn Segment.actions(self, row: Int) -> [Action] {
  match self {
    :strip(pair, group) => {
      strip = pair.block.rows.get(row - pair.begun) else return []
      strip.stitches.map(stitch => Action.work(stitch, :motif(group)))
    }
    :other(action) => [action]
  }
}

pub spec fn Segment.takes(self, row: Int) -> [Pair?] {
  labels(@actions(row).sum(action => action.consumes()), @label_taken(row))
}

pub spec fn Segment.leaves(self, row: Int) -> [Pair?] {
  labels(@actions(row).sum(action => action.leaves()), @label_left(row))
}

// A pair labels the loops between its rows, and not those that it starts from or gives back.
pub spec fn Segment.label_taken(self, row: Int) -> Pair? {
  if self is :strip(pair, _) and row > pair.begun { pair } else { none }
}

pub spec fn Segment.label_left(self, row: Int) -> Pair? {
  if self is :strip(pair, _) and row + 1 < pair.begun + pair.block.rows.size { pair } else { none }
}

pub spec fn labels(count: Int, label: Pair?) -> [Pair?] { range_list(0, count).map(_ => label) }

pub proof fn add_row(pattern: Pattern, rows: [[Action]], actions: [Action], cut: Cut) {
  require cut.is_of(pattern, rows.size, actions), leave(pattern, rows, cut.takes(rows.size))
  claim leave(pattern, rows + [actions], cut.leaves(rows.size))

  prove every cuts: Cuts {
    if cuts.are_of(pattern, rows) and cuts.leave(rows.size, cut.takes(rows.size)) {
      leave(pattern, rows + [actions], cut.leaves(rows.size))
    }
  } by {
    cuts_leave(Cuts { rows: cuts.rows + [cut] }, pattern, rows + [actions], cut.leaves(rows.size))
  }
}

// Actions that aren't the motif's are each a segment, whose loops have no labels.
pub proof fn have_no_labels(pattern: Pattern, row: Int, actions: [Action]) {
  spec cut = Cut { segments: actions.map(action => Segment.other(action)) }

  require every action in actions { action is not :work(_, :motif(_)) }

  claim cut.is_of(pattern, row, actions)
  claim cut.takes(row) == labels(actions.sum(action => action.consumes()), none)
  claim cut.leaves(row) == labels(actions.sum(action => action.leaves()), none)

  if actions.size > 0 { have_no_labels(pattern, row, actions[..actions.size - 1]) }
}

pub proof fn cast_on(pattern: Pattern, count: Int) {
  claim leave(pattern, [], labels(count, none))

  cuts_leave(Cuts { rows: [] }, pattern, [], labels(count, none))
}

proof fn cuts_leave(cuts: Cuts, pattern: Pattern, rows: [[Action]], left: [Pair?]) {
  require cuts.are_of(pattern, rows), cuts.leave(rows.size, left)
  claim leave(pattern, rows, left)
}
