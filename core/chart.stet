// Lays a fabric out as a knitting chart. A loop is drawn above the one that it was worked from, so
// cables and ribs run straight up, and empty cells make room for the shaping and the leaves. An
// edge lines up with its inner end instead, so it steps in or out as it shapes.

part proofs/chart

import unicode
import ./leaf_layout { LeafRows, Place, cell_count, first_group }
import ./network { Fabric, Row, Step }
import ./stitch { Stitch }

// A stitch has a cell for each loop that it produces, or one if it produces none.
pub type Cell = no_stitch | stitch(Frozen<Stitch>) | held | finished

// Rows go from the bottom up, and each row's cells from the right. All are the same length.
pub data Chart { rows: List<List<Cell>> }

// There's a row of cells for each row of the fabric, which shows it, and all are the same length.
pub spec fn Chart.shows(self, fabric: Fabric) -> Bool {
  @rows.size == fabric.rows.size and every at, cells in @rows {
    cells.size == @rows[0].size and show(cells, fabric.rows[at].steps)
  }
}

// Apart from the blanks, the cells are just those of the steps, in order.
spec fn show(cells: [Cell], steps: [Step]) -> Bool {
  filled(cells) == steps.flat_map(step => cells_of(step))
}

spec fn filled(cells: [Cell]) -> [Cell] { cells.filter(cell => cell is not :no_stitch) }

spec fn cells_of(step: Step) -> [Cell] {
  match step.action {
    :work(stitch, _) => range_list(0, max(stitch.produces, 1)).map(_ => Cell.stitch(stitch))
    :hold => [Cell.held]
    :finish => [Cell.finished]
  }
}

// A column that loops run up. Lanes are numbered as they're added, which may be between two others,
// so their order is kept as a linked list that starts at `margin`.
type Lane = Size

const margin: Lane = 0

type Layout {
  next_lane: List<Lane?> = [none],
  // The last lane that the current row has used.
  cursor: Lane = margin,
  // The lanes of the loops on the needle. An open leaf keeps the ones that it began with.
  needle: List<Lane> = [],
  // The lanes that dropped stitches have had, and the lane of the loop that came next.
  ladders: Map<Lane, Lane?> = Map(),
  // How far along the linked list each lane is.
  rank: ProofOnly<List<Int>> = proof_only([0]),
}
  claim @rank.size == @next_lane.size and @cursor < @rank.size and @rank[margin] == 0
  claim every lane, rank in @rank {
    0 <= rank < @rank.size and every earlier in 0..lane { @rank[earlier] != rank }
  }
  claim every lane, next in @next_lane {
    if next is some(after) {
      @rank.get(after) == @rank[lane] + 1
    } else {
      @rank[lane] == @rank.size - 1
    }
  }

pub fn draw(fabric: Fabric) -> Chart {
  claim result.shows(fabric)

  leaf_rows = leaf_layout.lay_out(fabric.rows)
  var layout = Layout {}
  for _ in fabric.cast_on {
    invariant layout.follow(margin, layout.needle)
      and every lane in layout.needle { layout.has_reached(lane) }

    layout.needle.push(layout.free_lane(limit: none))
  }

  var places = List<List<Place>>()
  for at, row in fabric.rows { places.push(layout.place_row(row, leaf_rows[at])) }

  (column_of, columns) = layout.columns(places)

  var rows = List<List<Cell>>()
  for at, row in fabric.rows {
    invariant rows.size == at
    invariant every done, cells in rows {
      cells.size == columns and show(cells, fabric.rows[done].steps)
    }

    rows.push(draw_row(row.steps, places[at], column_of, columns))
  }

  Chart { rows }
}

fn draw_row(steps: [Step], places: [Place], column_of: [Int], columns: Size) -> List<Cell> {
  proved require have_rising_columns(places, column_of)
  proved require every step in steps { step.fits_its_action() }
  claim result.size == columns and show(result, steps)

  var cells = List.filled(columns, Cell.no_stitch), used = 0
  for done, step in steps {
    invariant cells.size == columns and 0 <= used <= places.size
    invariant is_blank_from(cells, column_after(places[..used], column_of))
    invariant show(cells, steps[..done])

    for at, place in places[used..used + cell_count(step)] {
      invariant cells.size == columns
      invariant is_blank_from(cells, column_after(places[..used + at], column_of))
      invariant filled(cells)
        == steps[..done].flat_map(earlier => cells_of(earlier)) + cells_of(step)[..at]

      column = column_of[place.lane] + place.offset
      proof if 0 <= column < columns { fill_next(cells, column, cell_for(step)) }
      cells[column] = cell_for(step)
    }

    used += cell_count(step)
  }

  cells
}

// Returns a place for each of a row's cells.
fn Layout.place_row(edit self, row: Row, leaf_rows: LeafRows) -> List<Place> {
  proved require @follow(margin, @needle)
  claim @extends(old self) and @follow(margin, @needle) and @go_along(result)

  below = replace(edit @needle, [])
  var places = List<Place>(), used = 0, start = 0
  @cursor = margin
  while start < row.steps.size {
    invariant @extends(old self) and @follow(margin, @needle) and @go_along(places)
    invariant @follow(margin, below) and used >= 0
    invariant every later in used..below.size { @precedes(@cursor, below[later]) }
    invariant every lane in @needle { @has_reached(lane) }
    invariant every place in places { @has_reached(place.lane) }

    spec placed = places
    group = first_group(row.steps[start..])
    if leaf_rows.get(start) is some(part) {
      is_new = group.all(step => step.takes.is_empty())
      lanes: List<Lane> = if is_new {
        [@ladder_lane(limit: below.get(used))]
      } else {
        copy below[used..used + part.lanes]
      }

      for place in part.places { places.push(Place { ..place, lane: lanes[place.lane] }) }
      prove places.size == placed.size + part.places.size and places[..placed.size] == placed
      prove every at, place in part.places {
        place.lane < lanes.size
          and places[placed.size + at] == Place { lane: lanes[place.lane], offset: place.offset }
      }

      if group.any(step => not step.leaves.is_empty()) { @needle.extend(lanes) }
      @cursor = lanes[lanes.size - 1]
      if not is_new { used += lanes.size }
    } else {
      taken = group.sum(step => step.takes.size)
      lanes = @lanes_for(group, below[used..], taken)
      for lane in lanes { places.push(Place { lane }) }
      prove places == placed + lanes.map(lane => Place { lane })

      // A stitch that produces no loop still has a cell, so there may be lanes to spare.
      made = group.sum(step => step.leaves.size)
      first = if group[0].action is :work(_, :edge(:right)) { lanes.size - made } else { 0 }
      @needle.extend(lanes[first..first + made])
      used += taken
    }

    start += group.size
  }

  places
}

// Returns each lane's column, and how many columns there are. The lanes are as close together as
// they can be while every row's cells stay in order.
fn Layout.columns(self, rows: [List<Place>]) -> (List<Int>, Size) {
  proved require every row in rows { @go_along(row) }
  claim every row in rows { have_rising_columns(row, result.0) }

  // For each lane, some earlier ones and how many columns it has to be from each.
  var gaps = List.filled(@next_lane.size, List<(Lane, Int)>())
  for done, row in rows {
    invariant gaps.size == @next_lane.size and @look_back(gaps)
    invariant every earlier in rows[..done] { are_spaced_by(earlier, gaps) }

    var before = Place { lane: margin }
    for at, place in row {
      invariant are_spaced_by(row[..at], gaps)
      invariant before == if at == 0 { Place { lane: margin } } else { row[at - 1] }

      gap = before.offset + 1 - place.offset
      if gap > 1 { gaps[place.lane].push((before.lane, gap)) }
      before = place
    }
  }

  var column_of = List.filled(@next_lane.size, -1), lane = margin
  while @next_lane[lane] is some(next) {
    invariant column_of.size == @rank.size and lane < @rank.size
    invariant every done in 0..@rank.size {
      @precedes(lane, done) or @has_room(done, column_of, gaps[done])
    }

    spec before = column_of
    column_of[next] = column_of[lane] + 1
    for at, (earlier, gap) in gaps[next] {
      invariant column_of == before.with_item_at(next, column_of[next])
        and column_of[next] > before[lane]
      invariant every (other, least) in gaps[next][..at] {
        column_of[next] >= before[other] + least
      }

      column_of[next] = max(column_of[next], column_of[earlier] + gap)
    }

    lane = next
  }

  var columns = column_of[lane] + 1
  for row in rows {
    if row.last() is some(last) {
      columns = max(columns, column_of[last.lane] + last.offset + 1)
    }
  }

  (column_of, columns)
}

fn cell_for(step: Step) -> Cell {
  match step.action {
    :work(stitch, _) => :stitch(stitch)
    :hold => :held
    :finish => :finished
  }
}

// Returns a lane for each of a group's cells, above the first `taken` of those still to be worked.
fn Layout.lanes_for(edit self, group: [Step], below: [Lane], taken: Size) -> List<Lane> {
  proved require @follow(@cursor, below)
  claim @has_passed(result, old self)
  claim every later in taken..below.size { @precedes(@cursor, below[later]) }

  count = group.sum(step => cell_count(step))
  lead = match group[0].action {
    :work(_, :edge(:right)) => {
      if count > taken { @leave_unused(count - taken, limit: below.get(0)) }
      count - taken
    }
    :work(_, :edge(:left)) => 0
    else => (count - taken) / 2
  }

  @lanes_above(below, taken, count, lead)
}

// Returns `count` lanes above the first `taken` of those that are still to be worked. They start
// `lead` lanes before those, or further in if that's negative.
fn Layout.lanes_above(edit self, below: [Lane], taken: Size, count: Size, lead: Int) -> List<Lane> {
  proved require @follow(@cursor, below) and max(-lead, 0) <= max(taken - count, 0)
  claim @has_passed(result, old self)
  claim every later in taken..below.size { @precedes(@cursor, below[later]) }

  var lanes = List<Lane>()
  while lanes.size < lead {
    invariant @has_passed(lanes, old self) and @follow(@cursor, below)

    lanes.push(@free_lane(limit: below.get(0)))
  }

  first = max(-lead, 0)
  for at, lane in below[first..first + min(taken, count)] {
    invariant @has_passed(lanes, old self) and @follow(@cursor, below[first + at..])

    lanes.push(lane)
    @cursor = lane
  }

  while lanes.size < count { lanes.push(@free_lane(limit: below.get(taken))) }

  lanes
}

// Leaves just `count` unused lanes between the cursor and `limit`. It skips or adds those that are
// furthest from `limit`, so a right edge that steps out opens no gap in its own row or those below.
fn Layout.leave_unused(edit self, count: Size, limit: Lane?) {
  proved require if limit is some(lane) { @precedes(@cursor, lane) }
  claim @extends(old self) and @needle == old @needle and @has_reached(old @cursor)
  claim if limit is some(lane) { @precedes(@cursor, lane) }

  var unused = 0, last = @cursor
  while @next_lane[last] is some(next) and next != limit {
    unused += 1
    last = next
  }

  for _ in count..unused { _ = @free_lane(limit) }
  for _ in unused..count { _ = @add_lane() }
}

// Moves on to an unused lane that comes before `limit`, and adds one if there's none.
fn Layout.free_lane(edit self, limit: Lane?) -> Lane {
  proved require if limit is some(lane) { @precedes(@cursor, lane) }
  claim @extends(old self) and @needle == old @needle
  claim result == @cursor and @precedes(old @cursor, result)
  claim if limit is some(lane) { @precedes(result, lane) }

  if @next_lane[@cursor] is some(unused) and unused != limit {
    @cursor = unused
  } else {
    @cursor = @add_lane()
  }

  @cursor
}

// Moves on to an unused lane for a dropped stitch. Two of those may be side by side and begin in
// different rows, so each finds the lane that it had before by what comes after it.
fn Layout.ladder_lane(edit self, limit: Lane?) -> Lane {
  proved require if limit is some(lane) { @precedes(@cursor, lane) }
  claim @extends(old self) and @needle == old @needle
  claim result == @cursor and @precedes(old @cursor, result)
  claim if limit is some(lane) { @precedes(result, lane) }

  loop {
    lane = @free_lane(limit)
    if @ladders.get_or_insert(lane, limit) == limit { return lane }
  }
}

// Adds a lane just after the cursor, and returns it.
fn Layout.add_lane(edit self) -> Lane {
  spec here = @rank[@cursor]
  @rank = proof_only(@rank.map(rank => if rank > here { rank + 1 } else { rank }) + [here + 1])
  @next_lane.push(@next_lane[@cursor])
  @next_lane[@cursor] = @next_lane.size - 1
  @next_lane.size - 1
}

// Shows the chart as knitters read it, from the bottom right, with row numbers and a key.
Chart is Shown {
  fn text(self) -> Text {
    var key = Set<(Char, Text)>()
    for row in @rows {
      for cell in row {
        if cell is not :no_stitch { key.add((cell.symbol(), cell.name())) }
      }
    }

    // Cells are two columns wide, which makes them about square and leaves room for any symbol.
    var text = ""
    for at, row in reverse @rows {
      for cell in reverse row {
        text.push_char(cell.symbol())
        if unicode.char_width(cell.symbol()) < 2 { text.push(' ') }
      }

      text.add(" {at + 1}\n")
    }

    for (symbol, name) in key { text.add("\n{symbol} {name}") }
    text
  }
}

pub fn Cell.symbol(self) -> Char {
  // A stitch is never mistaken for another kind of cell, and nor are those for each other.
  claim result.is_space() == (self is :no_stitch)
  claim (result == '~') == (self is :held)
  claim (result == '=') == (self is :finished)

  match self {
    :no_stitch => ' '
    :stitch(stitch) => stitch.symbol
    :held => '~'
    :finished => '='
  }
}

pub fn Cell.name(self) -> Text {
  match self {
    :no_stitch => "no stitch"
    :stitch(stitch) => stitch.name
    :held => "held"
    :finished => "finished"
  }
}
