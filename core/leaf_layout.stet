// Lays out a chart's leaves, which don't fit above the loops that they take. Nor does lace that
// drops a stitch, as in `drop yo`, so that's laid out as a leaf of one row.
//
// A leaf gives its loops back in the lanes that it took them from, and its cells are placed beside
// those lanes by its stitches alone. So it's drawn the same each time that it's worked. A ladder
// takes no loops, so it has a lane of its own while it's open.

import ./network { LoopId, Row, Step }

// A cell that's `offset` columns further along the row than a lane.
pub data Place { lane: Size, offset: Int = 0 }

// One row of a leaf. Its places count the leaf's own `lanes`, from 0.
pub type LeafRow { pub readonly lanes: Size, pub readonly places: List<Place> }
  // Its places go along the row.
  claim every at in 1..@places.size { @places[at - 1].is_before(@places[at]) }

pub spec fn Place.is_before(self, other: Place) -> Bool {
  @lane < other.lane or (@lane == other.lane and @offset < other.offset)
}

// The leaves in one row of the fabric, by the position of each one's first step.
pub type LeafRows = Map<Size, LeafRow>

// The steps in one row of a leaf, and the positions of their cells and of the loops that they take.
// Positions are columns of the leaf by itself, whose first loops were at 0, 1, 2 and so on.
type Sketch { row: Size, start: Size, steps: [Step], below: List<Int>, cells: List<Int> }
  claim is_rising(@below) and is_rising(@cells)

pub spec fn is_rising(numbers: [Int]) -> Bool {
  every at in 0..numbers.size {
    every earlier in 0..at { numbers[earlier] < numbers[at] }
  }
}

// Returns the leaves in each of a fabric's rows.
pub fn lay_out(rows: [Row]) -> List<LeafRows> {
  var laid = List.filled(rows.size, Map<Size, LeafRow>())

  // The leaves so far, by the first loop that each has left.
  var open = Map<LoopId?, List<Sketch>>()
  for at, row in rows {
    var next = 0
    while next < row.steps.size {
      start = next
      steps = first_group(row.steps[start..])
      next += steps.size
      if steps[0].action is not :work(_, :motif(_)) { continue }
      var sketches = open.swap_remove(first_loop(steps, step => step.takes)) else []
      if sketches.is_empty() and is_even(steps) { continue }

      below = if sketches.last() is some(last) { last.loops() } else { first_positions(steps) }
      cells = centered(below, steps.sum(step => cell_count(step)))
      sketches.push(Sketch { row: at, start, steps, below, cells })
      if steps.sum(step => step.leaves.size) == sketches[0].steps.sum(step => step.takes.size) {
        place(sketches, edit laid)
      } else {
        open[first_loop(steps, step => step.leaves)] = sketches
      }
    }
  }

  laid
}

// Returns the first steps that are placed as one. A lace pair is, so that its increase takes the
// room that its decrease gives up, and so is an edge.
pub fn first_group(steps: [Step]) -> [Step] {
  :work(_, role) = steps[0].action else return steps[..1]
  if role is :plain | :shaping { return steps[..1] }
  end = steps.find_where(step => not (step.action is :work(_, other) and other == role))
  steps[..(end else steps.size)]
}

pub fn cell_count(step: Step) -> Size { max(step.leaves.size, 1) }

// Says whether steps have a cell for each loop that they take, and leave a loop in each cell.
fn is_even(steps: [Step]) -> Bool {
  steps.all(step => not step.leaves.is_empty())
    and steps.sum(step => step.leaves.size - step.takes.size) == 0
}

fn first_loop(steps: [Step], loops_of: fn(Step) -> [LoopId]) -> LoopId? {
  for step in steps {
    if loops_of(step).first() is some(id) { return id }
  }

  none
}

fn first_positions(steps: [Step]) -> List<Int> {
  List.filled_by(max(steps.sum(step => step.takes.size), 1), at => at)
}

// Returns `count` positions, centered on those below.
fn centered(below: [Int], count: Size) -> List<Int> {
  proved require is_rising(below)
  claim is_rising(result)

  first = (below.size - count) / 2
  List.filled_by(count, at => {
    nearest = (first + at).clamp(0, below.size - 1)
    below[nearest] + first + at - nearest
  })
}

// Returns the positions of the loops that a sketch leaves.
fn Sketch.loops(self) -> List<Int> {
  claim is_rising(result)

  var loops = List<Int>(), at = 0
  for step in @steps {
    invariant every position in loops {
      every later in at..@cells.size { position < @cells[later] }
    }

    loops.extend(@cells[at..at + step.leaves.size])
    at += cell_count(step)
  }

  loops
}

// Centering each row on the one below can leave a lopsided leaf's last loops to one side of its
// first. Both belong in the same lanes, so the lower rows are placed from the first loops and the
// upper rows from the last. They meet in the row where that bends the least.
fn place(sketches: [Sketch], edit laid: [LeafRows]) {
  first = sketches[0].below
  given_back = sketches[sketches.size - 1].loops()
  last = if given_back.is_empty() { first } else { given_back }
  join = sketches.find_min_by(sketch => (is_even(sketch.steps), sketch.bends(first, last)))
    else panic("a leaf has a row")

  for at, sketch in sketches {
    lanes = if at < join { first } else { last }
    laid[sketch.row][sketch.start] = LeafRow {
      lanes: lanes.size,
      places: sketch.cells.map(cell => place_of(cell, lanes)),
    }
  }
}

// Returns how many more of a sketch's cable loops, and then of its other loops, would be out of
// line if it were placed from `last` and the row below from `first`.
fn Sketch.bends(self, first: [Int], last: [Int]) -> (Int, Int) {
  var cables = 0, others = 0, taken = 0, drawn = 0
  for step in @steps {
    if step.leaves.size == step.takes.size {
      for at in 0..step.takes.size {
        (below, cell) = (@below[taken + at], @cells[drawn + at])
        change = Int(cell == below) - Int(place_of(cell, last) == place_of(below, first))
        if step.takes.size > 1 { cables += change } else { others += change }
      }
    }

    taken += step.takes.size
    drawn += cell_count(step)
  }

  (cables, others)
}

// Places a position, given the position of each lane. It goes by the lane at or before it, if any.
fn place_of(position: Int, lanes: [Int]) -> Place {
  claim result.lane < lanes.size and result.offset == position - lanes[result.lane]
  claim result.lane == 0 or lanes[result.lane] <= position
  claim if is_rising(lanes) {
    every later in result.lane + 1..lanes.size { position < lanes[later] }
  }

  lane = max(lanes.partition_point(other => other <= position) - 1, 0)
  Place { lane, offset: position - lanes[lane] }
}
