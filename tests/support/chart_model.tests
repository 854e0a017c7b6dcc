// Checks that a chart has each row's stitches in order, and in line with the loops below them.

import fabric { Cell, Fabric, LoopId, Row, Step, chart }
import ./helpers { side_of }

// Says whether a step is one that's always drawn above the loops that it takes: a plain, held or
// finished loop, or part of a rib, a cable or lace that leaves as many loops as it takes.
fn runs_straight(step: Step, row: Row) -> Bool {
  :work(_, role) = step.action else return true
  if role is not :motif(_) { return role is :plain }
  group = row.steps.filter(other => other.action is :work(_, its_role) and its_role == role)
  group.all(other => not other.leaves.is_empty())
    and group.sum(other => other.leaves.size - other.takes.size) == 0
}

// Returns the columns of the loops that a row's edges make, given those of its cells. An edge's
// loops line up with its inner end, even if it has more cells than loops.
fn columns_of_edge_loops(row: Row, filled: [Int]) -> Map<LoopId, Int> {
  var column_of = Map<LoopId, Int>(), used = 0
  for steps in row.steps.chunks_by(step => side_of(step)) {
    columns = filled[used..used + steps.sum(step => max(step.leaves.size, 1))]
    used += columns.size
    side = side_of(steps[0]) else continue
    loops = steps.flat_map(step => step.leaves)
    inner = if side is :right { columns.last_items(loops.size) } else { columns[..loops.size] }
    for at, id in loops { column_of[id] = inner[at] }
  }

  column_of
}

pub fn expect_charted_in_line(knitted: Fabric) {
  var column_of = Map<LoopId, Int>()
  for at, cells in chart(knitted).rows {
    filled =
      List.filled_by(cells.size, column => column).filter(column => cells[column] is not :no_stitch)
    var used = 0, straight = List<Int>(), below = List<Int>()
    for step in knitted.rows[at].steps {
      columns = filled[used..used + max(step.leaves.size, 1)]
      used += columns.size
      wanted: Cell = match step.action {
        :work(stitch, _) => :stitch(stitch)
        :hold => :held
        :finish => :finished
      }

      expect columns.all(column => cells[column] == wanted)
      if at > 0 and runs_straight(step, knitted.rows[at]) {
        straight.extend(columns)
        below.extend(step.takes.map(id => column_of[id]))
      }

      for offset, id in step.leaves { column_of[id] = columns[offset] }
    }

    for id, column in columns_of_edge_loops(knitted.rows[at], filled) { column_of[id] = column }
    expect used == filled.size
    expect straight == below
  }
}
