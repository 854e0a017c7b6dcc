// Finds patches of a band that give back as many loops as they take.

import ../blocks { Column, Strip }
import ./walls { Wall }

// The stitches between two walls, from `row` up. They take `width` loops, and give them back.
pub data Patch { row: Size, near: Wall, far: Wall, column: Column = 0, width: Size = 0 }

pub fn Patch.height(self) -> Size { @near.size }

pub fn Patch.end(self) -> Size { @row + @height() }

// Returns where the patch starts and ends among the stitches of a row, if it's in that row.
pub fn Patch.span(self, row: Size) -> (Size, Size)? {
  (try @near.get(row - @row), @far[row - @row])
}

// Two patches also overlap if they change places, as they could where one has no stitches.
fn Patch.overlaps(self, other: Patch) -> Bool {
  var is_before = true, is_after = true
  for row in max(@row, other.row)..min(@end(), other.end()) {
    (own, its) = (row - @row, row - other.row)
    if @far[own] > other.near[its] { is_before = false }
    if @near[own] < other.far[its] { is_after = false }
    if not is_before and not is_after { return true }
  }

  false
}

fn Patch.contains(self, other: Patch) -> Bool {
  for at in 0..other.height() {
    (start, end) = @span(other.row + at) else return false
    if other.near[at] < start or other.far[at] > end { return false }
  }

  true
}

// Returns how many loops the patch adds to each of its rows.
pub fn Patch.changes(self, totals: [Totals]) -> List<Int> {
  List.filled_by(@height(), at => totals[@row + at].change(@near[at], @far[at]))
}

// For each place between a row's stitches, how many loops those before it take and make.
pub data Totals { taken: List<Size>, made: List<Size> }

pub fn totals_of(row: Strip) -> Totals {
  var totals = Totals { taken: [0], made: [0] }
  for at, stitch in row.stitches {
    totals.taken.push(totals.taken[at] + stitch.consumes)
    totals.made.push(totals.made[at] + stitch.produces)
  }

  totals
}

// Returns how many loops the stitches from `start` up to `end` take.
pub fn Totals.width(self, start: Size, end: Size) -> Size { @taken[end] - @taken[start] }

// Returns how many loops they add.
pub fn Totals.change(self, start: Size, end: Size) -> Int {
  (@made[end] - @made[start]) - (@taken[end] - @taken[start])
}

pub fn patch_of(totals: [Totals], row: Size, take near: Wall, take far: Wall) -> Patch {
  width = totals[row].width(near[0], far[0])
  Patch { row, near, far, width }
}

// Looks for pairs inside one piece of a band, given the totals of all the band's rows.
pub type Finder {
  totals: [Totals],
  pub readonly piece: read Patch,
  pub readonly found: List<Patch>,
}

pub fn Finder.new(totals: [Totals], piece: Patch) -> Finder { Finder { totals, piece, found: [] } }

// Keeps a pair in place of those that are inside it. Returns false if it cuts into one.
pub fn Finder.offer(edit self, take pair: Patch) -> Bool {
  if not @has_room_for(pair) { return false }
  count = @found.size
  @found.retain(earlier => not pair.contains(earlier))
  if @found.size == count { @found.push(pair) } else { @found.append(@narrowest_parts(pair)) }
  true
}

// A pair that has taken in another may have a wall inside it that the other hid. This cuts it at
// each one that leaves both sides balanced, and with loops in every row.
fn Finder.narrowest_parts(self, pair: Patch) -> List<Patch> {
  drift = @drift(pair.row, pair.near)
  var parts = List<Patch>(), near = copy pair.near, far = copy pair.near
  while far[0] < pair.far[0] {
    far[if @drift(pair.row, far) < drift { far.size - 1 } else { 0 }] += 1
    @settle(pair.row, edit far, step: 1)
    if @drift(pair.row, far) == drift
        and @has_loops(pair.row, near, far)
        and @has_loops(pair.row, far, pair.far) {
      parts.push(patch_of(@totals, pair.row, replace(edit near, far), far))
    }
  }

  parts + [patch_of(@totals, pair.row, near, pair.far)]
}

fn Finder.has_loops(self, row: Size, near: Wall, far: Wall) -> Bool {
  for at, start in near {
    if @totals[row + at].width(start, far[at]) == 0 { return false }
  }

  true
}

fn Finder.has_room_for(self, patch: Patch) -> Bool {
  @found.all(other => patch.contains(other) or not patch.overlaps(other))
}

// Returns the piece's increases and decreases among some of a row's stitches, if they're in no pair
// yet. Each is a patch by itself.
pub fn Finder.seeds(self, row: Size, start: Size, end: Size) -> List<Patch> {
  at = row - @piece.row
  spans = @found.filter_map(patch => patch.span(row))
  var seeds = List<Patch>()
  for stitch in max(start, @piece.near[at])..min(end, @piece.far[at]) {
    if @totals[row].change(stitch, stitch + 1) != 0
        and not spans.any(((from, to)) => from <= stitch < to) {
      seeds.push(patch_of(@totals, row, [stitch], [stitch + 1]))
    }
  }

  seeds
}

// Returns the leaves that some of a row's seeds could begin, unless they'd have another inside.
pub fn Finder.leaves_from(self, seeds: [Patch]) -> List<Patch> {
  var leaves = seeds.filter_map(seed => @narrowest(seed, opens_leaf: true))
  leaves.dedup()
  leaves.filter(leaf => {
    not leaves.any(other => leaf.contains(other) and other != leaf)
      and not @found.any(other => leaf.contains(other))
  })
}

// Returns a pair for a seed. One that has an earlier leaf inside it has to start as low as that
// one.
pub fn Finder.pair_around(self, take foot: Patch) -> Patch {
  loop {
    if @narrowest(copy foot, opens_leaf: false) is some(pair) { return pair }
    foot = @lowered(foot)
  }
}

// Returns the narrowest balanced patch that's around `core` and starts in its row, and of those the
// shortest.
fn Finder.narrowest(self, take core: Patch, opens_leaf: Bool) -> Patch? {
  var best: Patch? = none, limit = Int.max_value()
  while core.width < limit {
    if @widened(core, opens_leaf, limit) is some(patch) {
      limit = patch.width
      best = patch
    }

    if core.end() == @piece.end() { break }
    core = @raised(core)
  }

  best
}

// Moves a patch's walls out as little as will balance it, without cutting into another patch. It
// has to end up narrower than `limit`. If it `opens_leaf`, its first row has to change its width.
fn Finder.widened(self, core: Patch, opens_leaf: Bool, take limit: Int) -> Patch? {
  var best: Patch? = none
  (foot, reach) = (@totals[core.row], limit - core.width)
  fars = @walls_from(core.row, core.far, step: 1, reach)
  drifts = fars.map(far => @drift(core.row, far))
  for near in @walls_from(core.row, core.near, step: -1, reach) {
    drift = @drift(core.row, near)
    for at, far in fars {
      if foot.width(near[0], far[0]) >= limit { break }
      if drifts[at] != drift or (opens_leaf and foot.change(near[0], far[0]) == 0) { continue }
      patch = patch_of(@totals, core.row, near, far)
      if not @has_room_for(patch) { continue }
      limit = patch.width
      best = patch
    }
  }

  best
}

// Returns how many more loops there are before a wall at its top than at its foot.
fn Finder.drift(self, row: Size, wall: Wall) -> Int {
  top = wall.size - 1
  @totals[row + top].made[wall[top]] - @totals[row].taken[wall[0]]
}

// Returns a wall, and those of the piece that are beyond it in one direction, nearest first.
// They're all less than `reach` loops from it.
fn Finder.walls_from(self, row: Size, take wall: Wall, step: Int, reach: Int) -> List<Wall> {
  start = wall[0]
  last = if step < 0 { @piece.near[row - @piece.row..] } else { @piece.far[row - @piece.row..] }
  var walls = List<Wall>()
  while @totals[row].width(min(start, wall[0]), max(start, wall[0])) < reach {
    walls.push(wall)

    // A stitch that takes no loop can be passed without moving the wall in the rows below.
    var at = wall.size - 1
    while at > 0 {
      taken = @totals[row + at].taken
      if wall[at] != last[at] and taken[wall[at] + step] == taken[wall[at]] { break }
      at -= 1
    }

    if wall[at] == last[at] { break }
    wall[at] += step
    @settle(row, edit wall, step)
  }

  walls
}

// Moves a line in one direction until no loop crosses it.
fn Finder.settle(self, row: Size, edit wall: Wall, step: Int) {
  var at = 1
  while at < wall.size {
    lead = (@totals[row + at].taken[wall[at]] - @totals[row + at - 1].made[wall[at - 1]]) * step
    if lead < 0 {
      wall[at] += step
    } else if lead > 0 {
      wall[at - 1] += step
      at = max(at - 1, 1)
    } else {
      at += 1
    }
  }
}

// Returns a patch with the stitches that take its loops in the row above, and those tied to them.
fn Finder.raised(self, take patch: Patch) -> Patch {
  (top, row) = (patch.height() - 1, patch.end())
  made = @totals[row - 1].made
  (start, end) = @covering(row, @totals[row].taken, made[patch.near[top]], made[patch.far[top]])
  @settled(patch.row, patch.near + [start], patch.far + [end])
}

// Does the same with the row below.
fn Finder.lowered(self, take patch: Patch) -> Patch {
  (row, taken) = (patch.row - 1, @totals[patch.row].taken)
  (start, end) = @covering(row, @totals[row].made, taken[patch.near[0]], taken[patch.far[0]])
  @settled(row, List.filled(1, start) + patch.near, List.filled(1, end) + patch.far)
}

fn Finder.settled(self, row: Size, take near: Wall, take far: Wall) -> Patch {
  @settle(row, edit near, step: -1)
  @settle(row, edit far, step: 1)
  patch_of(@totals, row, near, far)
}

// Returns the fewest of the piece's stitches in a row that have the loops from `from` up to `to`,
// given the row's running totals.
fn Finder.covering(self, row: Size, totals: [Size], from: Size, to: Size) -> (Size, Size) {
  first = @piece.near[row - @piece.row]
  own = totals[first..=@piece.far[row - @piece.row]]
  start = own.partition_point(total => total <= from) - 1
  (first + start, first + max(own.partition_point(total => total < to), start))
}
