// Lays a fabric out as a knitting chart. A loop is drawn above the one that it was worked from, so
// cables and ribs run straight up, and empty cells make room for the shaping and the insets.

import unicode
import ./inset { Insets, Place, cell_count, first_group }
import ./network { Fabric, Row, Step }
import ./stitch { Stitch }

// A stitch has a cell for each loop that it produces, or one if it produces none.
pub type Cell = no_stitch | stitch(Frozen<Stitch>) | held | finished

// Rows go from the bottom up, and each row's cells from the right. All are the same length.
pub data Chart { rows: List<List<Cell>> }

// A column that loops run up. Lanes are numbered as they're added, which may be between two others,
// so their order is kept as a linked list that starts at `margin`.
type Lane = Size

const margin: Lane = 0

type Layout {
  next_lane: List<Lane?> = [none],
  // The last lane that the current row has used.
  cursor: Lane = margin,
  // The lanes of the loops on the needle. An open inset keeps the ones that it began with.
  needle: List<Lane> = [],
}

pub fn draw(fabric: Fabric) -> Chart {
  insets = inset.lay_out(fabric.rows)
  var layout = Layout {}
  for _ in fabric.cast_on { layout.needle.push(layout.free_lane(limit: none)) }
  places = List.filled_by(fabric.rows.size, at => layout.place_row(fabric.rows[at], insets[at]))
  (column_of, columns) = layout.columns(places)

  var rows = List<List<Cell>>()
  for at, row in fabric.rows {
    var cells = List.filled(columns, Cell.no_stitch), used = 0
    for step in row.steps {
      for place in places[at][used..used + cell_count(step)] {
        cells[column_of[place.lane] + place.offset] = cell_for(step)
      }

      used += cell_count(step)
    }

    rows.push(cells)
  }

  Chart { rows }
}

// Returns a place for each of a row's cells.
fn Layout.place_row(edit self, row: Row, insets: Insets) -> List<Place> {
  below = replace(edit @needle, [])
  var places = List<Place>(), used = 0, start = 0
  @cursor = margin
  while start < row.steps.size {
    group = first_group(row.steps[start..])
    if insets.get(start) is some(part) {
      lanes = below[used..used + part.lanes]
      for place in part.places { places.push(Place { ..place, lane: lanes[place.lane] }) }
      @needle.extend(lanes)
      @cursor = lanes[lanes.size - 1]
      used += lanes.size
    } else {
      taken = group.sum(step => step.takes.size)
      lanes = @lanes_above(below[used..], taken, group.sum(step => cell_count(step)))
      for lane in lanes { places.push(Place { lane }) }
      @needle.extend(lanes[..group.sum(step => step.leaves.size)])
      used += taken
    }

    start += group.size
  }

  places
}

// Returns each lane's column, and how many columns there are. The lanes are as close together as
// they can be while every row's cells stay in order.
fn Layout.columns(self, rows: [List<Place>]) -> (List<Int>, Size) {
  // For each lane, some earlier ones and how many columns it has to be from each.
  var gaps = List.filled(@next_lane.size, List<(Lane, Int)>())
  for row in rows {
    var before = Place { lane: margin }
    for place in row {
      gap = before.offset + 1 - place.offset
      if gap > 1 { gaps[place.lane].push((before.lane, gap)) }
      before = place
    }
  }

  var column_of = List.filled(@next_lane.size, -1), lane = margin
  while @next_lane[lane] is some(next) {
    column_of[next] = column_of[lane] + 1
    for (earlier, gap) in gaps[next] {
      column_of[next] = max(column_of[next], column_of[earlier] + gap)
    }

    lane = next
  }

  var columns = column_of[lane] + 1
  for row in rows {
    if row.last() is some(last) {
      columns = max(columns, column_of[last.lane] + last.offset + 1)
    }
  }

  (column_of, columns)
}

fn cell_for(step: Step) -> Cell {
  match step.action {
    :work(stitch, _) => :stitch(stitch)
    :hold => :held
    :finish => :finished
  }
}

// Returns `count` lanes, centered on the first `taken` of those that are still to be worked.
fn Layout.lanes_above(edit self, below: [Lane], taken: Size, count: Size) -> List<Lane> {
  var lanes = List<Lane>()
  while lanes.size < (count - taken) / 2 { lanes.push(@free_lane(limit: below.get(0))) }
  first = max(taken - count, 0) / 2
  for lane in below[first..first + min(taken, count)] {
    lanes.push(lane)
    @cursor = lane
  }

  while lanes.size < count { lanes.push(@free_lane(limit: below.get(taken))) }
  lanes
}

// Moves on to an unused lane that comes before `limit`, and adds one if there's none.
fn Layout.free_lane(edit self, limit: Lane?) -> Lane {
  if @next_lane[@cursor] is some(unused) and unused != limit {
    @cursor = unused
  } else {
    @next_lane.push(@next_lane[@cursor])
    @next_lane[@cursor] = @next_lane.size - 1
    @cursor = @next_lane.size - 1
  }

  @cursor
}

// Shows the chart as knitters read it, from the bottom right, with row numbers and a key.
Chart is Shown {
  fn text(self) -> Text {
    var key = Set<(Char, Text)>()
    for row in @rows {
      for cell in row {
        if cell is not :no_stitch { key.add((cell.symbol(), cell.name())) }
      }
    }

    // Cells are two columns wide, which makes them about square and leaves room for any symbol.
    var text = ""
    for at, row in reverse @rows {
      for cell in reverse row {
        text.push_char(cell.symbol())
        if unicode.char_width(cell.symbol()) < 2 { text.push(' ') }
      }

      text.add(" {at + 1}\n")
    }

    for (symbol, name) in key { text.add("\n{symbol} {name}") }
    text
  }
}

pub fn Cell.symbol(self) -> Char {
  match self {
    :no_stitch => ' '
    :stitch(stitch) => stitch.symbol
    :held => '~'
    :finished => '='
  }
}

pub fn Cell.name(self) -> Text {
  match self {
    :no_stitch => "no stitch"
    :stitch(stitch) => stitch.name
    :held => "held"
    :finished => "finished"
  }
}
