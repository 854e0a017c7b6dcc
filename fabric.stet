// Expands a knitting motif and the width of each row into a network of loops.

pub module

import ./core/chart as charts
import ./core/motif
import ./core/network
import ./core/pairs
import ./core/pattern as patterns
import ./core/planner
import ./core/rules
import ./core/stitch

// What goes in.
pub type Stitch = stitch.Stitch
pub type Pattern = patterns.Pattern
pub type Alignment = patterns.Alignment
pub type RowPlan = patterns.RowPlan
pub type Hold = patterns.Hold
pub type Span = patterns.Span

// What comes out.
pub type Fabric = network.Fabric
pub type Row = network.Row
pub type Step = network.Step
pub type Action = network.Action
pub type Role = network.Role
pub type Side = network.Side
pub type Loop = network.Loop
pub type LoopId = network.LoopId
pub type Chart = charts.Chart
pub type Cell = charts.Cell

// What can go wrong.
pub type BadStitch = stitch.BadStitch
pub type StitchFault = stitch.StitchFault
pub type Refusal = patterns.Refusal
pub type Unreachable = patterns.Unreachable
pub type Position = patterns.Position
pub type BadMotif = motif.BadMotif
pub type Mismatch = motif.Mismatch

// Plans a row for each width.
pub fn widths(list: [Size]) -> List<RowPlan> { list.map(width => RowPlan { width }) }

// Works out every stitch of a pattern, and the loops that they make.
pub fn expand(pattern: Pattern) -> Fabric fails Refusal {
  claim if succeeds {
    result.cast_on.size == pattern.cast_on
      and result.rows.size == pattern.rows.size
      and every at, plan in pattern.rows { result.rows[at].width == plan.width }
  }

  // A stitch that's marked plain or shaping is one that the pattern gave for that.
  claim if succeeds { rules.use_given_stitches(pattern, result.actions()) }

  // The loops that are held or finished are the ones that the plans named.
  claim if succeeds { rules.set_aside_as_planned(pattern, result.actions()) }

  // Each edge is worked as it was given, on the outermost loops that its row works.
  claim if succeeds { rules.work_given_edges(pattern, result.actions()) }

  // A motif's stitch comes from the row that's due, and is never worked without the rest of its
  // pair.
  claim if succeeds { pairs.are_whole(pattern, result.actions()) }

  // A start row is refused just if the motif doesn't have it, and only a bad motif comes before
  // that.
  claim if not pattern.has_start_row() { fails :bad_motif(_) or fails :no_such_motif_row(_) }
  claim if fails :no_such_motif_row(row) {
    row == pattern.start_row and not pattern.has_start_row()
  }

  // A refused width is reported with a row that asked for it.
  claim if fails :unreachable(refused) { refused.is_about(pattern) }

  // Only a row that has an edge is refused for want of room.
  claim if fails :no_room_for_edges(row) { rules.has_an_edge(pattern, row - 1) }

  rows = planner.plan_rows(pattern)
  var fabric = network.cast_on(pattern.cast_on)
  for at, plan in pattern.rows {
    invariant fabric.actions() == rows[..at]

    // So the next row takes just the loops that are on the needle.
    invariant fabric.live_loops().size == rules.loops_after(pattern, rows[..at])

    network.add_row(edit fabric, rows[at], plan.width)
  }

  fabric
}

// Lays a fabric out on a grid. To print it, write "{chart(fabric)}".
pub fn chart(fabric: Fabric) -> Chart {
  // Each row of the chart shows all of that row's stitches, in order, and nothing else.
  claim result.shows(fabric)

  charts.draw(fabric)
}
