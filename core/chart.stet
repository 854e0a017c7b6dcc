// Lays a fabric out as a knitting chart. A loop is drawn above the one that it was worked from, so
// cables and ribs run straight up, and empty cells make room for the shaping.

import unicode
import ./network { Fabric, Row, Step }
import ./stitch { Stitch }

// A stitch has a cell for each loop that it produces, or one if it produces none.
pub type Cell = no_stitch | stitch(Frozen<Stitch>) | held | finished

// Rows go from the bottom up, and each row's cells from the right. All are the same length.
pub data Chart { rows: List<List<Cell>> }

// A column of the chart. Lanes are numbered as they're added, which may be between two others, so
// their order is kept as a linked list that starts at `margin`.
type Lane = Size

const margin: Lane = 0

type Layout {
  next_lane: List<Lane?>,
  lane_of_loop: List<Lane>,
  // The last lane that the current row has used.
  cursor: Lane = margin,
}

pub fn draw(fabric: Fabric) -> Chart {
  var layout = Layout { next_lane: [none], lane_of_loop: List.filled(fabric.loops.size, margin) }
  for id in fabric.cast_on { layout.lane_of_loop[id] = layout.free_lane(limit: none) }
  placed = fabric.rows.map(row => layout.place_row(row))

  var column_of = List.filled(layout.next_lane.size, 0), lane = margin, columns = 0
  while layout.next_lane[lane] is some(next) {
    column_of[next] = columns
    columns += 1
    lane = next
  }

  var rows = List<List<Cell>>()
  for cells in placed {
    var row = List.filled(columns, Cell.no_stitch)
    for (cell_lane, cell) in cells { row[column_of[cell_lane]] = cell }
    rows.push(row)
  }

  Chart { rows }
}

fn Layout.place_row(edit self, row: Row) -> List<(Lane, Cell)> {
  below = row.steps.flat_map(step => step.takes.map(id => @lane_of_loop[id]))
  var placed = List<(Lane, Cell)>(), used = 0, start = 0
  @cursor = margin
  while start < row.steps.size {
    group = row.steps[start..start + group_size(row.steps[start..])]
    taken = group.sum(step => step.takes.size)
    lanes = @lanes_above(below[used..], taken, group.sum(step => cell_count(step)))
    var at = 0
    for step in group {
      for offset, id in step.leaves { @lane_of_loop[id] = lanes[at + offset] }
      for lane in lanes[at..at + cell_count(step)] { placed.push((lane, cell_for(step))) }
      at += cell_count(step)
    }

    used += taken
    start += group.size
  }

  placed
}

// A lace pair is placed as one, so that its increase takes the room that its decrease gives up.
fn group_size(steps: [Step]) -> Size {
  :work(_, :motif(block)) = steps[0].action else return 1
  steps.find_where(step => not (step.action is :work(_, :motif(other)) and other == block))
    else steps.size
}

fn cell_count(step: Step) -> Size { max(step.leaves.size, 1) }

fn cell_for(step: Step) -> Cell {
  match step.action {
    :work(stitch, _) => :stitch(stitch)
    :hold => :held
    :finish => :finished
  }
}

// Returns `count` lanes, centered on the first `taken` of those that are still to be worked.
fn Layout.lanes_above(edit self, below: [Lane], taken: Size, count: Size) -> List<Lane> {
  var lanes = List<Lane>()
  while lanes.size < (count - taken) / 2 { lanes.push(@free_lane(limit: below.get(0))) }
  first = max(taken - count, 0) / 2
  for lane in below[first..first + min(taken, count)] {
    lanes.push(lane)
    @cursor = lane
  }

  while lanes.size < count { lanes.push(@free_lane(limit: below.get(taken))) }
  lanes
}

// Moves on to an unused lane that comes before `limit`, and adds one if there's none.
fn Layout.free_lane(edit self, limit: Lane?) -> Lane {
  if @next_lane[@cursor] is some(unused) and unused != limit {
    @cursor = unused
  } else {
    @next_lane.push(@next_lane[@cursor])
    @next_lane[@cursor] = @next_lane.size - 1
    @cursor = @next_lane.size - 1
  }

  @cursor
}

// Shows the chart as knitters read it, from the bottom right, with row numbers and a key.
Chart is Shown {
  fn text(self) -> Text {
    var key = Set<(Char, Text)>()
    for row in @rows {
      for cell in row {
        if cell is not :no_stitch { key.add((cell.symbol(), cell.name())) }
      }
    }

    // Cells are two columns wide, which makes them about square and leaves room for any symbol.
    var text = ""
    for at, row in reverse @rows {
      for cell in reverse row {
        text.push_char(cell.symbol())
        if unicode.char_width(cell.symbol()) < 2 { text.push(' ') }
      }

      text.add(" {at + 1}\n")
    }

    for (symbol, name) in key { text.add("\n{symbol} {name}") }
    text
  }
}

pub fn Cell.symbol(self) -> Char {
  match self {
    :no_stitch => ' '
    :stitch(stitch) => stitch.symbol
    :held => '~'
    :finished => '='
  }
}

pub fn Cell.name(self) -> Text {
  match self {
    :no_stitch => "no stitch"
    :stitch(stitch) => stitch.name
    :held => "held"
    :finished => "finished"
  }
}
