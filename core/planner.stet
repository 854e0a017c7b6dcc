// Chooses the stitches for each row, a band at a time.
//
// planner_band.stet lists the attempts that a band gets, planner_attempt.stet makes one of them,
// and planner_row.stet plans one of its rows.

part planner_attempt, planner_band, planner_cut_short, planner_row, proofs/planner

import ./blocks { Kind, Strip }
import ./edges { Edge, Edges, place_edges }
import ./figures { Figure, figures_on, needs_of }
import ./motif { Motif }
import ./needle { Slot }
import ./network { Action }
import ./openings { Opening }
import ./pairs { Cut, Pair, Segment }
import ./pattern { Pattern, Refusal, RowPlan, Unreachable }
import ./rules
import ./set_aside { Fate, set_aside }
import ./sites { Site, has_blocks, have_true_ladders, is_ladder, sites_for }
import ./spacing
import ./spacing/choices { Choice, Progress, progress, start_fits }
import ./stitch { Stitch }
import ./unshaped

// A pattern's stitches, once they've been checked.
type Planner {
  motif: Motif,
  plain: Frozen<Stitch>,
  shaping: List<Frozen<Stitch>>,
  pattern: ProofOnly<Pattern>,
}
  claim @motif.written == @pattern.motif
  claim @pattern.has_start_row() and @motif.skipped == @pattern.start_row - 1
  claim rules.is_given(@pattern, :work(@plain, :plain))
  claim every stitch in @shaping { rules.is_given(@pattern, :work(stitch, :shaping)) }

fn Planner.new(pattern: Pattern) -> Planner {
  claim if succeeds { result.pattern == pattern }
  claim if not pattern.has_start_row() {
    fails Refusal.bad_motif(_) or fails Refusal.no_such_motif_row(_)
  }

  claim if fails Refusal.no_such_motif_row(row) {
    row == pattern.start_row and not pattern.has_start_row()
  }

  claim never fails Refusal.unreachable(_)
  claim never fails Refusal.no_room_for_edges(_)

  var motif = Motif(pattern.motif) catch fault { fail Refusal.bad_motif(fault) }
  if not (1 <= pattern.start_row <= pattern.motif.size) {
    fail Refusal.no_such_motif_row(pattern.start_row)
  }

  motif.skip(pattern.start_row - 1)
  if not pattern.plain.is_one_for_one() { fail Refusal.not_plain(pattern.plain.name) }
  if pattern.shaping.first_where(stitch => stitch.change() == 0) is some(stitch) {
    fail Refusal.not_shaping(stitch.name)
  }

  shaping = pattern.shaping.map(stitch => Frozen.of(stitch))
  Planner { motif, plain: Frozen.of(pattern.plain), shaping, pattern: proof_only(pattern) }
}

// Returns the actions for each of a pattern's rows.
pub fn plan_rows(pattern: Pattern) -> List<List<Action>> {
  claim if succeeds {
    result.size == pattern.rows.size and rules.add_up(pattern, result)
  }

  claim if succeeds { rules.use_given_stitches(pattern, result) }
  claim if succeeds { rules.set_aside_as_planned(pattern, result) }
  claim if succeeds { rules.work_given_edges(pattern, result) }
  claim if succeeds { pairs.are_whole(pattern, result) }
  claim if not pattern.has_start_row() {
    fails Refusal.bad_motif(_) or fails Refusal.no_such_motif_row(_)
  }

  claim if fails Refusal.no_such_motif_row(row) {
    row == pattern.start_row and not pattern.has_start_row()
  }

  claim if fails Refusal.unreachable(refused) { refused.is_about(pattern) }
  claim if fails Refusal.no_room_for_edges(row) { rules.has_an_edge(pattern, row - 1) }

  planner = Planner(pattern)
  (right, left) = taken_by_first_edges(pattern)
  var slots = needle.cast_on(planner.motif, pattern.cast_on, pattern.alignment, right, left)
  var rows = List<List<Action>>()
  proof pairs.cast_on(pattern, slots.size)
  while rows.size < pattern.rows.size {
    // Between bands, every rule holds of the rows so far, and no pair is open.
    invariant is_on_track(pattern, rows, slots) and has_whole_pairs(pattern, rows, slots)

    needle.extend_motif(planner.motif, edit slots)
    match take planner.plan_band(Base { pattern, rows, slots }) {
      :planned(band) => {
        rows.append(take band.rows)
        slots = take band.slots
      }
      :refused(refusal) => fail refusal
    }
  }

  rows
}

// Returns how many loops the first row's right and left edges consume.
fn taken_by_first_edges(pattern: Pattern) -> (Size, Size) {
  claim never fails Refusal.no_such_motif_row(_)
  claim never fails Refusal.unreachable(_)
  claim if fails Refusal.no_room_for_edges(row) { rules.has_an_edge(pattern, row - 1) }

  plan = pattern.rows.first() else return (0, 0)
  var slots = List.filled(pattern.cast_on, Slot { column: none })
  edges = place_edges(pattern, 0, set_aside(0, plan, edit slots))
  (edges.right.strip.consumes, edges.left.strip.consumes)
}
