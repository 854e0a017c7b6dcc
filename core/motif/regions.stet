// Finds pairs in a piece of a band, as regions that give back as many loops as they take.

import ../blocks { Column, Strip }
import ./walls { Wall }

// The stitches between two walls, from `row` up, whose first row takes `width` loops. It says where
// a piece, a panel, a leaf or any other part of a band is.
pub data Region { row: Size, near: Wall, far: Wall, column: Column = 0, width: Size = 0 }

pub fn Region.height(self) -> Size { @near.size }

pub fn Region.end(self) -> Size { @row + @height() }

// Returns where the region starts and ends among the stitches of a row, if it's in that row.
pub fn Region.span(self, row: Size) -> (Size, Size)? {
  (try @near.get(row - @row), @far[row - @row])
}

// Two regions also overlap if they change places, as they could where one has no stitches.
fn Region.overlaps(self, other: Region) -> Bool {
  var is_before = true, is_after = true
  for row in max(@row, other.row)..min(@end(), other.end()) {
    (own, its) = (row - @row, row - other.row)
    if @far[own] > other.near[its] { is_before = false }
    if @near[own] < other.far[its] { is_after = false }
    if not is_before and not is_after { return true }
  }

  false
}

fn Region.contains(self, other: Region) -> Bool {
  for at in 0..other.height() {
    (start, end) = @span(other.row + at) else return false
    if other.near[at] < start or other.far[at] > end { return false }
  }

  true
}

// Returns how many loops the region adds to each of its rows.
pub fn Region.changes(self, totals: [Totals]) -> List<Int> {
  List.filled_by(@height(), at => totals[@row + at].change(@near[at], @far[at]))
}

// For each place between a row's stitches, how many loops those before it take and make.
pub data Totals { taken: List<Size>, made: List<Size> }

pub fn totals_of(row: Strip) -> Totals {
  var totals = Totals { taken: [0], made: [0] }
  for at, stitch in row.stitches {
    totals.taken.push(totals.taken[at] + stitch.consumes)
    totals.made.push(totals.made[at] + stitch.produces)
  }

  totals
}

// Returns how many loops the stitches from `start` up to `end` take.
pub fn Totals.width(self, start: Size, end: Size) -> Size { @taken[end] - @taken[start] }

// Returns how many loops they add.
pub fn Totals.change(self, start: Size, end: Size) -> Int {
  (@made[end] - @made[start]) - (@taken[end] - @taken[start])
}

pub fn region_of(totals: [Totals], row: Size, take near: Wall, take far: Wall) -> Region {
  width = totals[row].width(near[0], far[0])
  Region { row, near, far, width }
}

// Looks for pairs inside one piece of a band, given the totals of all the band's rows.
pub type Finder {
  totals: [Totals],
  pub readonly piece: read Region,
  pub readonly found: List<Region>,
}

pub fn Finder.new(totals: [Totals], piece: Region) -> Finder { Finder { totals, piece, found: [] } }

// Keeps a pair in place of those that are inside it. Returns false if it cuts into one.
pub fn Finder.offer(edit self, take pair: Region) -> Bool {
  if not @has_room_for(pair) { return false }
  count = @found.size
  @found.retain(earlier => not pair.contains(earlier))
  if @found.size == count { @found.push(pair) } else { @found.append(@narrowest_parts(pair)) }
  true
}

// A pair that has taken in another may have a wall inside it that the other hid. This cuts it at
// each one that leaves both sides balanced, and with loops in every row.
fn Finder.narrowest_parts(self, pair: Region) -> List<Region> {
  drift = @drift(pair.row, pair.near)
  var parts = List<Region>(), near = copy pair.near, far = copy pair.near
  while far[0] < pair.far[0] {
    far[if @drift(pair.row, far) < drift { far.size - 1 } else { 0 }] += 1
    @settle(pair.row, edit far, step: 1)
    if @drift(pair.row, far) == drift
        and @has_loops(pair.row, near, far)
        and @has_loops(pair.row, far, pair.far) {
      parts.push(region_of(@totals, pair.row, replace(edit near, far), far))
    }
  }

  parts + [region_of(@totals, pair.row, near, pair.far)]
}

fn Finder.has_loops(self, row: Size, near: Wall, far: Wall) -> Bool {
  for at, start in near {
    if @totals[row + at].width(start, far[at]) == 0 { return false }
  }

  true
}

fn Finder.has_room_for(self, region: Region) -> Bool {
  @found.all(other => region.contains(other) or not region.overlaps(other))
}

// Returns the piece's increases and decreases among some of a row's stitches, if they're in no pair
// yet. Each is a region by itself.
pub fn Finder.seeds(self, row: Size, start: Size, end: Size) -> List<Region> {
  at = row - @piece.row
  spans = @found.filter_map(region => region.span(row))
  var seeds = List<Region>()
  for stitch in max(start, @piece.near[at])..min(end, @piece.far[at]) {
    if @totals[row].change(stitch, stitch + 1) != 0
        and not spans.any(((from, to)) => from <= stitch < to) {
      seeds.push(region_of(@totals, row, [stitch], [stitch + 1]))
    }
  }

  seeds
}

// Returns the leaves that some of a row's seeds could begin, unless they'd have another inside.
pub fn Finder.leaves_from(self, seeds: [Region]) -> List<Region> {
  var leaves = seeds.filter_map(seed => @narrowest(seed, opens_leaf: true))
  leaves.dedup()
  leaves.filter(leaf => {
    not leaves.any(other => leaf.contains(other) and other != leaf)
      and not @found.any(other => leaf.contains(other))
  })
}

// Returns a pair for a seed. One that has an earlier leaf inside it has to start as low as that
// one.
pub fn Finder.pair_around(self, take foot: Region) -> Region {
  loop {
    if @narrowest(copy foot, opens_leaf: false) is some(pair) { return pair }
    foot = @lowered(foot)
  }
}

// Returns the narrowest balanced region that's around `core` and starts in its row, and of those
// the shortest.
fn Finder.narrowest(self, take core: Region, opens_leaf: Bool) -> Region? {
  var best: Region? = none, limit = Int.max_value()
  while core.width < limit {
    if @widened(core, opens_leaf, limit) is some(region) {
      limit = region.width
      best = region
    }

    if core.end() == @piece.end() { break }
    core = @raised(core)
  }

  best
}

// Moves a region's walls out as little as will balance it, without cutting into another region. It
// has to end up narrower than `limit`. If it `opens_leaf`, its first row has to change its width.
fn Finder.widened(self, core: Region, opens_leaf: Bool, take limit: Int) -> Region? {
  var best: Region? = none
  (foot, reach) = (@totals[core.row], limit - core.width)
  fars = @walls_from(core.row, core.far, step: 1, reach)
  drifts = fars.map(far => @drift(core.row, far))
  for near in @walls_from(core.row, core.near, step: -1, reach) {
    drift = @drift(core.row, near)
    for at, far in fars {
      if foot.width(near[0], far[0]) >= limit { break }
      if drifts[at] != drift or (opens_leaf and foot.change(near[0], far[0]) == 0) { continue }
      region = region_of(@totals, core.row, near, far)
      if not @has_room_for(region) { continue }
      limit = region.width
      best = region
    }
  }

  best
}

// Returns how many more loops there are before a wall at its top than at its foot.
fn Finder.drift(self, row: Size, wall: Wall) -> Int {
  top = wall.size - 1
  @totals[row + top].made[wall[top]] - @totals[row].taken[wall[0]]
}

// Returns a wall, and those of the piece that are beyond it in one direction, nearest first.
// They're all less than `reach` loops from it.
fn Finder.walls_from(self, row: Size, take wall: Wall, step: Int, reach: Int) -> List<Wall> {
  start = wall[0]
  last = if step < 0 { @piece.near[row - @piece.row..] } else { @piece.far[row - @piece.row..] }
  var walls = List<Wall>()
  while @totals[row].width(min(start, wall[0]), max(start, wall[0])) < reach {
    walls.push(wall)

    // A stitch that takes no loop can be passed without moving the wall in the rows below.
    var at = wall.size - 1
    while at > 0 {
      taken = @totals[row + at].taken
      if wall[at] != last[at] and taken[wall[at] + step] == taken[wall[at]] { break }
      at -= 1
    }

    if wall[at] == last[at] { break }
    wall[at] += step
    @settle(row, edit wall, step)
  }

  walls
}

// Moves a line in one direction until no loop crosses it.
fn Finder.settle(self, row: Size, edit wall: Wall, step: Int) {
  var at = 1
  while at < wall.size {
    lead = (@totals[row + at].taken[wall[at]] - @totals[row + at - 1].made[wall[at - 1]]) * step
    if lead < 0 {
      wall[at] += step
    } else if lead > 0 {
      wall[at - 1] += step
      at = max(at - 1, 1)
    } else {
      at += 1
    }
  }
}

// Returns a region with the stitches that take its loops in the row above, and those tied to them.
fn Finder.raised(self, take region: Region) -> Region {
  (top, row) = (region.height() - 1, region.end())
  made = @totals[row - 1].made
  (start, end) = @covering(row, @totals[row].taken, made[region.near[top]], made[region.far[top]])
  @settled(region.row, region.near + [start], region.far + [end])
}

// Does the same with the row below.
fn Finder.lowered(self, take region: Region) -> Region {
  (row, taken) = (region.row - 1, @totals[region.row].taken)
  (start, end) = @covering(row, @totals[row].made, taken[region.near[0]], taken[region.far[0]])
  @settled(row, List.filled(1, start) + region.near, List.filled(1, end) + region.far)
}

fn Finder.settled(self, row: Size, take near: Wall, take far: Wall) -> Region {
  @settle(row, edit near, step: -1)
  @settle(row, edit far, step: 1)
  region_of(@totals, row, near, far)
}

// Returns the fewest of the piece's stitches in a row that have the loops from `from` up to `to`,
// given the row's running totals.
fn Finder.covering(self, row: Size, totals: [Size], from: Size, to: Size) -> (Size, Size) {
  first = @piece.near[row - @piece.row]
  own = totals[first..=@piece.far[row - @piece.row]]
  start = own.partition_point(total => total <= from) - 1
  (first + start, first + max(own.partition_point(total => total < to), start))
}
