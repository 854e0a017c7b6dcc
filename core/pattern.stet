// What a caller asks for, and the ways that it can be refused.

import ./motif { BadMotif }
import ./stitch { Stitch }

pub data Pattern {
  // The motif's rows, from the bottom up. Each is read from the right, as on a chart.
  motif: List<List<Stitch>>,
  // The row of the motif that the fabric's first row is worked from, counted from 1.
  start_row: Int = 1,
  // Stands in for the motif wherever it's cut off. It has to consume one loop and produce one.
  plain: Stitch,
  // The increases and decreases that may be used to reach each width, with the favorites first.
  shaping: List<Stitch> = [],
  cast_on: Size,
  rows: List<RowPlan>,
  alignment: Alignment = :start,
  // The usual edges, such as a selvedge, for the rows that don't give their own. Each is read from
  // the right, like the motif.
  right_edge: List<Stitch> = [],
  left_edge: List<Stitch> = [],
}

pub spec fn Pattern.has_start_row(self) -> Bool { 1 <= @start_row <= @motif.size }

// Whether the first repeat begins at the first loop, or the whole repeats sit in the middle with a
// part of one on each side.
pub type Alignment = start | center

pub data RowPlan {
  // How many loops the row should produce. That counts its edges, but not the loops that are held.
  width: Size,
  hold: List<Hold> = [],
  finish: List<Span> = [],
  // The row's own edges. Each replaces the usual one on its side, even if it's empty.
  right_edge: List<Stitch>? = none,
  left_edge: List<Stitch>? = none,
}

// Says whether a plan names a position in a hold that still lasts, this many rows later.
pub spec fn RowPlan.holds(self, at: Int, later: Int) -> Bool {
  any hold in @hold { hold.covers(at, later) }
}

pub spec fn RowPlan.finishes(self, at: Int) -> Bool {
  any span in @finish { span.covers(at) }
}

// Some of the loops that the row before left on the needle. Positions start at 0 on the right, and
// count held loops too.
pub data Span { from: Size, count: Size }

pub spec fn Span.covers(self, at: Int) -> Bool { @from <= at < @from + @count }

// Leaves loops unworked for a number of rows, starting with this one, or else to the end.
pub data Hold { from: Size, count: Size, rows: Size? = none }

pub spec fn Hold.covers(self, at: Int, later: Int) -> Bool {
  @from <= at < @from + @count and if @rows is some(rows) { later < rows }
}

// Rows are numbered from 1.
pub type Refusal =
  | bad_motif(BadMotif)
  | no_such_motif_row(Int)
  | not_plain(Text)
  | not_shaping(Text)
  | unreachable(Unreachable)
  | no_such_loop(Position)
  | set_aside_twice(Position)
  | no_room_for_edges(Size)

// A place on the needle at the start of a row.
pub data Position { row: Size, at: Size }

pub data Unreachable {
  row: Size,
  // How many loops the row had to work, including those of its edges.
  available: Size,
  width: Size,
  // Set if the row could have reached its width with a pair that's cut short. It's the earliest row
  // that holds or finishes such a pair's loops or gives them to an edge, or else the fabric's last
  // row.
  cut_short_at: Size? = none,
}

pub spec fn Unreachable.is_about(self, pattern: Pattern) -> Bool {
  pattern.rows.get(@row - 1) is some(plan) and plan.width == @width
}

Refusal is Shown {
  fn text(self) -> Text {
    match self {
      :bad_motif(fault) => "{fault}"
      :no_such_motif_row(row) => "the motif has no row {row}"
      :not_plain(name) => "the plain stitch {name} has to consume one loop and produce one"
      :not_shaping(name) => "the shaping stitch {name} neither increases nor decreases"
      :unreachable(refused) => refused.message()
      :no_such_loop(place) => "row {place.row}: there's no loop at position {place.at}"
      :set_aside_twice(place) =>
        "row {place.row}: the loop at position {place.at} is already held or finished"
      :no_room_for_edges(row) => "row {row}: there's no room for the edges"
    }
  }
}

fn Unreachable.message(self) -> Text {
  var text = "row {@row}: the stitches can't turn {loops(@available)} into {@width.with_commas()}"
  if @cut_short_at is some(row) { text.add(" without a pair that's cut short at row {row}") }
  text
}

fn loops(count: Size) -> Text { count.with_noun("loop", "loops") }
