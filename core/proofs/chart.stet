// Terms for proving that each row's cells are laid out in order.

part of chart

spec fn Layout.precedes(self, a: Lane, b: Lane) -> Bool {
  a < @rank.size and b < @rank.size and @rank[a] < @rank[b]
}

spec fn Layout.has_reached(self, lane: Lane) -> Bool { lane == @cursor or @precedes(lane, @cursor) }

// Lanes are added, but those that were there never change places.
spec fn Layout.extends(self, before: Layout) -> Bool {
  before.rank.size <= @rank.size and every a in 0..before.rank.size {
    every b in 0..before.rank.size { @precedes(a, b) == before.precedes(a, b) }
  }
}

// Says whether some lanes come after `first`, and after each other.
spec fn Layout.follow(self, first: Lane, lanes: [Lane]) -> Bool {
  every at, lane in lanes {
    @precedes(first, lane) and every earlier in 0..at { @precedes(lanes[earlier], lane) }
  }
}

spec fn Layout.go_along(self, places: [Place]) -> Bool {
  (every place in places { @precedes(margin, place.lane) }) and every at in 1..places.size {
    @precedes(places[at - 1].lane, places[at].lane)
      or (places[at - 1].lane == places[at].lane and places[at - 1].offset < places[at].offset)
  }
}

// Says whether each place is in a later column than the one before it.
spec fn have_rising_columns(places: [Place], column_of: [Int]) -> Bool {
  (every place in places { place.lane < column_of.size }) and every at in 1..places.size {
    column_of[places[at - 1].lane] + places[at - 1].offset
      < column_of[places[at].lane] + places[at].offset
  }
}

// Says whether the cursor has moved on from where it was, through these lanes in order.
spec fn Layout.has_passed(self, lanes: [Lane], before: Layout) -> Bool {
  @extends(before)
    and @needle == before.needle
    and @has_reached(before.cursor)
    and @follow(before.cursor, lanes)
    and every lane in lanes { @has_reached(lane) }
}

// Each gap is measured from an earlier lane.
spec fn Layout.look_back(self, gaps: [[(Lane, Int)]]) -> Bool {
  every lane in 0..min(gaps.size, @rank.size) {
    every (earlier, _) in gaps[lane] { @precedes(earlier, lane) }
  }
}

// Each two neighbors that need their lanes more than a column apart have a gap that says so.
spec fn are_spaced_by(places: [Place], gaps: [[(Lane, Int)]]) -> Bool {
  every at in 1..places.size {
    gap = places[at - 1].offset + 1 - places[at].offset
    gap <= 1
      or (gaps.get(places[at].lane) is some(own)
        and any (earlier, least) in own { earlier == places[at - 1].lane and least == gap })
  }
}

// Says whether a lane's column is past those of the earlier lanes, and as far as its gaps ask.
spec fn Layout.has_room(self, lane: Lane, column_of: [Int], gaps: [(Lane, Int)]) -> Bool {
  column_of.size == @rank.size
    and lane < @rank.size
    and (every other in 0..@rank.size {
      if @precedes(other, lane) { column_of[other] < column_of[lane] }
    })
    and every (other, gap) in gaps {
      other < @rank.size and column_of[other] + gap <= column_of[lane]
    }
}

// Returns the first column that's past all of some places, whose columns rise.
spec fn column_after(places: [Place], column_of: [Int]) -> Int {
  last = places.last() else return 0
  if column_of.get(last.lane) is some(column) { column + last.offset + 1 } else { 0 }
}

spec fn is_blank_from(cells: [Cell], column: Int) -> Bool {
  every at, cell in cells { at < column or cell is :no_stitch }
}

proof fn fill_next(cells: [Cell], column: Int, cell: Cell) {
  require 0 <= column < cells.size, is_blank_from(cells, column), cell is not :no_stitch
  claim filled(cells.with_item_at(column, cell)) == filled(cells) + [cell]

  prove cells == cells[..column] + cells[column..]
}
