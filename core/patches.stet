// Finds the leaves in a piece of the motif, and tells them from the stitches above and below them.
//
// A piece that can't be cut from bottom to top may still have more in it than one leaf. A cable may
// cross where a leaf has closed, or tie two leaves together that never share a loop. So each
// increase or decrease gets the narrowest patch around it that gives back as many loops as it
// takes, and every other stitch is a patch by itself.

import ./motif { Column, Strip }

// A line that runs up between the stitches of some rows, and that no loop crosses. For each row, it
// has how many stitches come before it.
pub type Wall = List<Size>

// The stitches between two walls, from `row` up. They take `width` loops, and give them back.
pub data Patch { row: Size, near: Wall, far: Wall, column: Column = 0, width: Size = 0 }

pub fn Patch.height(self) -> Size { @near.size }

fn Patch.end(self) -> Size { @row + @height() }

// Returns where the patch starts and ends among the stitches of a row, if it's in that row.
fn Patch.span(self, row: Size) -> (Size, Size)? { (try @near.get(row - @row), @far[row - @row]) }

fn Patch.overlaps(self, other: Patch) -> Bool {
  for row in max(@row, other.row)..min(@end(), other.end()) {
    (own, its) = (row - @row, row - other.row)
    if @near[own] < other.far[its] and other.near[its] < @far[own] { return true }
  }

  false
}

fn Patch.contains(self, other: Patch) -> Bool {
  for at in 0..other.height() {
    (start, end) = @span(other.row + at) else return false
    if other.near[at] < start or other.far[at] > end { return false }
  }

  true
}

// For each place between a row's stitches, how many loops those before it take and make.
data Totals { taken: List<Size>, made: List<Size> }

type Finder { totals: List<Totals>, found: List<Patch> = [] }

// Cuts up rows that give back as many loops as they take. Columns count from their first loop.
pub fn find(rows: [Strip]) -> List<Patch> {
  var finder = Finder { totals: rows.map(row => totals_of(row)) }
  finder.find_pairs()
  for row in 0..rows.size { finder.found.append(finder.stitches_left(row)) }
  join_ladders(finder.found.map(patch => Patch { ..patch, column: finder.column_of(patch) }))
}

fn Finder.find_pairs(edit self) {
  for row in 0..@totals.size {
    while @next_pair(row) is some(pair) {
      @found.retain(earlier => not pair.contains(earlier))
      @found.append(@parts_of(pair))
    }
  }
}

// A pair that has taken in another may turn out to be back to its width partway up. Then the rows
// below that and above it are each cut up by themselves.
fn Finder.parts_of(self, pair: Patch) -> List<Patch> {
  var parts = List<Patch>(), inner = Finder { totals: [] }
  for at in 0..pair.height() {
    (row, start, end) = (@totals[pair.row + at], pair.near[at], pair.far[at])
    inner.totals.push(Totals { taken: row.taken[start..=end], made: row.made[start..=end] })
    if row.made[end] - row.made[start] != pair.width { continue }
    if inner.totals.size == pair.height() { return [pair] }

    first = at + 1 - inner.totals.size
    inner.find_pairs()  // allow(may-not-terminate): it has fewer rows.
    for part in inner.found {
      wall = pair.near[first + part.row..]
      near = List<Size>.filled_by(part.height(), up => wall[up] + part.near[up])
      far = List<Size>.filled_by(part.height(), up => wall[up] + part.far[up])
      parts.push(@patch(pair.row + first + part.row, near, far))
    }

    inner = Finder { totals: [] }
  }

  parts
}

// Dropped stitches that are open side by side are one, since nothing else would keep them in order.
fn join_ladders(patches: [Patch]) -> List<Patch> {
  var joined = List<Patch>()
  for patch in patches.sorted_by(patch => (patch.column, patch.width, patch.row)) {
    if edit joined.last() is some(last)
        and (last.column, last.width, patch.width) == (patch.column, 0, 0)
        and patch.row < last.end() {
      last.take_in(patch)
    } else {
      joined.push(patch)
    }
  }

  joined
}

// Takes in a patch that starts in one of this one's rows.
fn Patch.take_in(edit self, other: Patch) {
  for at in 0..other.height() {
    own = other.row + at - @row
    if own == @height() {
      @near.push(other.near[at])
      @far.push(other.far[at])
    } else {
      @near[own] = min(@near[own], other.near[at])
      @far[own] = max(@far[own], other.far[at])
    }
  }
}

fn totals_of(row: Strip) -> Totals {
  var totals = Totals { taken: [0], made: [0] }
  for at, stitch in row.stitches {
    totals.taken.push(totals.taken[at] + stitch.consumes)
    totals.made.push(totals.made[at] + stitch.produces)
  }

  totals
}

// Returns each of a row's stitches that's in no patch yet, as a patch of its own.
fn Finder.stitches_left(self, row: Size) -> List<Patch> {
  spans = @found.filter_map(patch => patch.span(row))
  var left = List<Patch>()
  for at in 0..@totals[row].taken.size - 1 {
    if not spans.any(((start, end)) => start <= at < end) { left.push(@patch(row, [at], [at + 1])) }
  }

  left
}

fn Finder.patch(self, row: Size, take near: Wall, take far: Wall) -> Patch {
  width = @totals[row].taken[far[0]] - @totals[row].taken[near[0]]
  Patch { row, near, far, width }
}

// A patch's column leaves out the extra loops of the leaves that are open before it.
fn Finder.column_of(self, patch: Patch) -> Column {
  taken = @totals[patch.row].taken
  extra = @found.sum(other => {
    (start, end) = other.span(patch.row) else return 0
    if end <= patch.near[0] { taken[end] - taken[start] - other.width } else { 0 }
  })

  taken[patch.near[0]] - extra
}

// Returns how many loops the stitches of a patch add to one of its rows.
fn Finder.change(self, patch: Patch, row: Size) -> Int {
  (start, end) = patch.span(row) else return 0
  Totals { taken, made } = @totals[row]
  (made[end] - made[start]) - (taken[end] - taken[start])
}

// Returns a patch for one of a row's increases or decreases that has none yet.
fn Finder.next_pair(self, row: Size) -> Patch? {
  seeds = @stitches_left(row).filter(seed => @change(seed, row) != 0)
  var foot = try seeds.first()

  // Unless they cancel out as lace, a leaf begins, and it should account for the difference.
  change = seeds.sum(seed => @change(seed, row))
  if change != 0 {
    leaves = seeds.filter_map(seed => @narrowest(seed, opens_leaf: true))
    smallest = leaves.filter(leaf => {
      not leaves.any(other => other != leaf and leaf.contains(other))
        and not @found.any(other => leaf.contains(other))
    })

    best = smallest.min_by(leaf => ((change - @change(leaf, row)).abs(), leaf.width))
    if best is some(leaf) { return leaf }
  } else if @widened(foot, opens_leaf: false) is some(lace) {
    return lace
  }

  // A pair that has an earlier leaf inside it has to start as low as that one.
  loop {
    if @narrowest(copy foot, opens_leaf: false) is some(pair) { return pair }
    foot = @lowered(foot)
  }
}

// Returns the narrowest balanced patch that's around `core` and starts in its row, and of those the
// shortest.
fn Finder.narrowest(self, take core: Patch, opens_leaf: Bool) -> Patch? {
  var best = @widened(core, opens_leaf)
  while core.end() < @totals.size {
    core = @raised(core)
    if not is_narrower(core, best) { break }
    if @widened(core, opens_leaf) is some(patch) and is_narrower(patch, best) { best = patch }
  }

  best
}

fn is_narrower(patch: Patch, best: Patch?) -> Bool {
  if best is some(other) { patch.width < other.width } else { true }
}

// Moves a patch's walls out as little as will balance it, without cutting into another patch. If it
// `opens_leaf`, its first row has to change its width.
fn Finder.widened(self, core: Patch, opens_leaf: Bool) -> Patch? {
  var best: Patch? = none
  fars = @walls_from(core.row, core.far, step: 1)
  for near in @walls_from(core.row, core.near, step: -1) {
    drift = @drift(core.row, near)
    for far in fars {
      if @drift(core.row, far) != drift { continue }
      patch = @patch(core.row, near, far)
      if not is_narrower(patch, best) { break }
      if opens_leaf and @change(patch, patch.row) == 0 { continue }
      if @found.all(other => patch.contains(other) or not patch.overlaps(other)) { best = patch }
    }
  }

  best
}

// Returns how many more loops there are before a wall at its top than at its foot.
fn Finder.drift(self, row: Size, wall: Wall) -> Int {
  top = wall.size - 1
  @totals[row + top].made[wall[top]] - @totals[row].taken[wall[0]]
}

// Returns a wall, and all those beyond it in one direction, nearest first.
fn Finder.walls_from(self, row: Size, take wall: Wall, step: Int) -> List<Wall> {
  var walls = List<Wall>()
  loop {
    walls.push(wall)

    // A stitch that takes no loop can be passed without moving the wall in the rows below.
    beyond = List.filled_by(wall.size, at => {
      taken = @totals[row + at].taken
      taken.get(wall[at] + step).map(total => (total - taken[wall[at]]).abs())
    })

    at = beyond.find_last_where(consumes => consumes == 0) else 0
    if beyond[at] is none { return walls }
    wall[at] += step
    @settle(row, edit wall, step)
  }
}

// Moves a line in one direction until no loop crosses it.
fn Finder.settle(self, row: Size, edit wall: Wall, step: Int) {
  var at = 1
  while at < wall.size {
    lead = (@totals[row + at].taken[wall[at]] - @totals[row + at - 1].made[wall[at - 1]]) * step
    if lead < 0 {
      wall[at] += step
    } else if lead > 0 {
      wall[at - 1] += step
      at = max(at - 1, 1)
    } else {
      at += 1
    }
  }
}

// Returns a patch with the stitches that take its loops in the row above, and those tied to them.
fn Finder.raised(self, take patch: Patch) -> Patch {
  (top, made) = (patch.height() - 1, @totals[patch.end() - 1].made)
  (start, end) = covering(@totals[patch.end()].taken, made[patch.near[top]], made[patch.far[top]])
  @settled(patch.row, patch.near + [start], patch.far + [end])
}

// Does the same with the row below.
fn Finder.lowered(self, take patch: Patch) -> Patch {
  taken = @totals[patch.row].taken
  (start, end) = covering(@totals[patch.row - 1].made, taken[patch.near[0]], taken[patch.far[0]])
  @settled(patch.row - 1, List.filled(1, start) + patch.near, List.filled(1, end) + patch.far)
}

fn Finder.settled(self, row: Size, take near: Wall, take far: Wall) -> Patch {
  @settle(row, edit near, step: -1)
  @settle(row, edit far, step: 1)
  @patch(row, near, far)
}

// Returns the fewest stitches that have the loops from `from` up to `to`, given their running
// totals.
fn covering(totals: [Size], from: Size, to: Size) -> (Size, Size) {
  start = totals.partition_point(total => total <= from) - 1
  (start, max(totals.partition_point(total => total < to), start))
}
