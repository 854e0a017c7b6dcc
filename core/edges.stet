// Works out which edges a row has, and which of its loops they take.

import ./blocks { Strip, strip_of }
import ./network { Side }
import ./pattern { Pattern, Refusal }
import ./rules
import ./set_aside { Fate }
import ./stitch { Stitch }

// An edge takes the loops from position `start` on. One with no stitches is at the very end of the
// needle, so that the loops which are held there still count as part of the row beside it.
pub data Edge { side: Side, strip: Strip, start: Size }

pub fn Edge.end(self) -> Size { @start + @strip.consumes }

pub fn Edge.takes(self, position: Int) -> Bool { @start <= position < @end() }

// Returns how many loops the edge adds to its row, which is negative if it decreases.
pub fn Edge.change(self) -> Int { @strip.produces - @strip.consumes }

// Says whether the edge's loops are all worked, and no loop beyond it is.
pub spec fn Edge.fits(self, fates: [Fate]) -> Bool {
  end = @start + @strip.consumes
  end <= fates.size
    and (every fate in fates[@start..end] { fate is :work })
    and every fate in (if @side is :right { fates[..@start] } else { fates[end..] }) {
      fate is not :work
    }
}

// Says whether this is the edge that a pattern gives a row, and starts from a worked loop.
pub spec fn Edge.is_given(self, pattern: Pattern, row: Int, fates: [Fate]) -> Bool {
  outermost = if @side is :right { @start } else { @start + @strip.consumes - 1 }
  @strip.written() == rules.given_edge(pattern, row, @side, fates)
    and (@strip.stitches.size == 0 or fates.get(outermost) == Fate.work)
}

pub data Edges { right: Edge, left: Edge }

pub spec fn Edges.fit(self, fates: [Fate]) -> Bool {
  @right.side is :right
    and @left.side is :left
    and @right.fits(fates)
    and @left.fits(fates)
    and @right.start + @right.strip.consumes <= @left.start
}

pub spec fn Edges.are_given(self, pattern: Pattern, row: Int, fates: [Fate]) -> Bool {
  @right.is_given(pattern, row, fates) and @left.is_given(pattern, row, fates)
}

// Returns none if the edges would share a loop.
pub fn Edges.of(take right: Edge, take left: Edge) -> Edges? {
  if right.end() <= left.start { Edges { right, left } } else { none }
}

pub fn Edges.consumes(self) -> Size { @right.strip.consumes + @left.strip.consumes }
pub fn Edges.produces(self) -> Size { @right.strip.produces + @left.strip.produces }

// Returns the edges of a row that's counted from 0, given the fate of each loop in it.
pub fn place_edges(pattern: Pattern, row: Size, fates: [Fate]) -> Edges {
  claim if succeeds { result.fit(fates) and result.are_given(pattern, row, fates) }
  claim if fails Refusal.no_room_for_edges(named) {
    named == row + 1 and rules.has_an_edge(pattern, row)
  }

  claim never fails Refusal.no_such_motif_row(_)
  claim never fails Refusal.unreachable(_)

  right = place_edge(pattern, row, :right, fates) else fail Refusal.no_room_for_edges(row + 1)
  left = place_edge(pattern, row, :left, fates) else fail Refusal.no_room_for_edges(row + 1)
  Edges.of(right, left) else fail Refusal.no_room_for_edges(row + 1)
}

// Puts an edge on a row's outermost worked loops. Returns none if too few of them lie side by side.
pub fn place_edge(pattern: Pattern, row: Size, side: Side, fates: [Fate]) -> Edge? {
  claim if result is some(edge) {
    edge.side == side and edge.fits(fates) and edge.is_given(pattern, row, fates)
  }

  strip = strip_of(edge_stitches(pattern, row, side, works_loops: fates.has(:work)))
  if strip.stitches.is_empty() {
    return Edge { side, strip, start: if side is :right { 0 } else { fates.size } }
  }

  start = match side {
    :right => try fates.find(:work)
    :left => (try fates.find_last_where(fate => fate is :work)) + 1 - strip.consumes
  }

  end = start + strip.consumes
  if start < 0 or end > fates.size or fates[start..end].any(fate => fate is not :work) {
    return none
  }

  Edge { side, strip, start }
}

// Returns a row's own edge on one side, or else the usual one. A row that works no loops skips
// that.
pub fn edge_stitches(pattern: Pattern, row: Size, side: Side, works_loops: Bool) -> [Stitch] {
  plan = pattern.rows[row]
  own = if side is :right { plan.right_edge } else { plan.left_edge }
  if own is some(stitches) { return stitches }
  if not works_loops { return [] }
  if side is :right { pattern.right_edge } else { pattern.left_edge }
}
