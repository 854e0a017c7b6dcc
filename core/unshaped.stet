// Chooses which leaves to begin, so that a whole band can be worked with no shaping.
//
// Leaves are alike if they add or remove as many loops as each other in every row. The widths then
// say how many to begin. It still matters which, since holds and finishes name positions, and each
// leaf moves all the loops after it. But a loop's positions only depend on how many leaves come
// before it, so the choices needn't be tried one by one.
//
// Edges move loops too. But no leaf comes before a loop that the right edge takes, and they all
// come before one that the left edge takes. So the edges can be placed before the leaves are
// chosen.

import ./blocks { Strip }
import ./edges { Edges, edge_stitches, place_edge }
import ./motif { Motif }
import ./needle { Slot }
import ./network { Side }
import ./openings { Opening, leaf_openings }
import ./pattern { Pattern, RowPlan }
import ./set_aside { Fate, end_of, fate_in, is_held }

// A leaf or a whole panel that could be begun. As in an Opening, its `origin` is its first loop, or
// the one beside a ladder, which may trail that.
data Candidate { origin: Size, rows: [Strip], trails: Bool = false }

fn Candidate.width(self) -> Size { @rows[0].consumes }

// Returns how many of the band's first loops come before it.
fn Candidate.position(self) -> Size { @origin + Int(@trails) }

fn Candidate.changes(self) -> List<Int> { @rows.map(strip => strip.produces - strip.consumes) }

// In here, a row is counted from the first of the band.
type Band {
  pattern: read Pattern,
  // The fabric's row in which the band begins, and the loops that it begins with.
  start: Size,
  slots: [Slot],
  // What could be begun, and how many loops each of them adds in each row.
  candidates: [Candidate],
  changes: [Int],
  // There are fewer of these than changes if the fabric ends partway up the band.
  plans: [RowPlan],
  // Each row's edges, once they've been placed.
  edges: List<Edges> = [],
}

// Returns the leaves to leave out of the band that begins in row `start`, so that each of its rows
// has its width and none of the others is cut short. Returns none if there's no way to do that, and
// also if there are no leaves, or neither they nor their panels are alike.
pub fn leaves_to_leave_out(
  motif: Motif,
  pattern: Pattern,
  start: Size,
  slots: [Slot],
) -> Set<Opening>? {
  leaves = leaf_openings(motif, start, slots)
  candidates = leaves.map(leaf => Candidate {
    origin: leaf.origin,
    rows: leaf.block(motif).rows,
    trails: leaf.trails(motif),
  })

  if indexes_to_begin(pattern, motif.band_height(start), start, slots, candidates) is some(begun) {
    var left_out = Set.of(leaves)
    for index in begun { _ = left_out.swap_remove(leaves[index]) }
    return left_out
  }

  // Leaves that aren't alike may still be kept a whole panel at a time.
  panels = whole_panels(motif, start, slots)
  begun = try indexes_to_begin(pattern, motif.band_height(start), start, slots, panels)
  leaves_outside(motif, start, slots, begun.map(index => panels[index]))
}

// Returns the leaves that have their own loops, but not all of those that are tied to them, such as
// a dropped stitch beside a cable that's cut off. The widths may or may not count them.
pub fn loose_leaves(motif: Motif, start: Size, slots: [Slot]) -> Set<Opening> {
  if motif.band_height(start) == 1 { return Set() }
  leaves_outside(motif, start, slots, whole_panels(motif, start, slots))
}

fn whole_panels(motif: Motif, start: Size, slots: [Slot]) -> List<Candidate> {
  streaks = needle.streaks_of(slots, slot => slot.column)
  var panels = List<Candidate>()
  for at, slot in slots {
    panel = motif.panel_at(start, slot.column else continue) else continue
    if panel.width() <= streaks[at] { panels.push(Candidate { origin: at, rows: panel.rows }) }
  }

  panels
}

fn leaves_outside(motif: Motif, start: Size, slots: [Slot], panels: [Candidate]) -> Set<Opening> {
  var is_inside = List.filled(slots.size, false)
  for panel in panels { is_inside[panel.origin..][..panel.width()].fill(true) }
  Set.of(leaf_openings(motif, start, slots).filter(leaf => not is_inside[leaf.origin]))
}

// Chooses among some candidates, if they're alike and span the band's `height`.
fn indexes_to_begin(
  pattern: Pattern,
  height: Size,
  start: Size,
  slots: [Slot],
  candidates: [Candidate],
) -> List<Size>? {
  changes = (try candidates.first()).changes()
  if changes.size != height or candidates.any(candidate => candidate.changes() != changes) {
    return none
  }

  plans = pattern.rows[start..].first_items(height)
  var band = Band { pattern, start, slots, candidates, changes, plans }
  count = try band.leaves_needed()
  if not band.place_edges(count) { return none }
  before = try band.choose(count)
  var begun = List<Size>()
  for index in 0..candidates.size {
    if before[index + 1] > before[index] { begun.push(index) }
  }

  begun
}

// Returns how many leaves give every row its width, if any number does.
fn Band.leaves_needed(self) -> Size? {
  var gains = List<Int>(), live = @slots.size
  for row, plan in @plans {
    if plan.hold.any(hold => hold.from + hold.count > live) { return none }
    if plan.finish.any(span => span.from + span.count > live) { return none }
    held = @held_in(row)
    worked = live - held - plan.finish.sum(span => span.count)
    edge_change = Side.all.sum(side => {
      edge_stitches(@pattern, @start + row, side, worked > 0).sum(stitch => stitch.change())
    })

    gains.push(plan.width - worked - edge_change)
    live = plan.width + held
  }

  most = if @plans.size < @changes.size { 0 } else { @candidates.size }
  for count in 0..=most {
    if gains == List.filled_by(gains.size, row => count * @changes[row]) { return count }
  }

  none
}

fn Band.held_in(self, row: Size) -> Int {
  var held = @slots.count(slot => is_held(slot.resumes_at, @start + row))
  for since, earlier in @plans[..=row] {
    for hold in earlier.hold {
      if is_held(end_of(hold, since), row) { held += hold.count }
    }
  }

  held
}

// Places each row's edges for a band with `count` leaves. Returns false if there's no room for
// them, or if a loop that they make is set aside twice.
fn Band.place_edges(edit self, count: Size) -> Bool {
  // When each loop is due, if no leaf comes before any of them, and if all do. The first list is
  // only true as far as the first leaf, and the second from the last. That's all an edge may take.
  var for_right = @slots.map(slot => slot.resumes_at), for_left = copy for_right
  for row in 0..@plans.size {
    right =
      place_edge(@pattern, @start + row, :right, @fates_in(row, edit for_right)) else return false
    left =
      place_edge(@pattern, @start + row, :left, @fates_in(row, edit for_left)) else return false
    @edges.push(Edges.of(right, left) else return false)
    for_right = @due_after(row, for_right, 0)
    for_left = @due_after(row, for_left, count)
  }

  for row, edges in @edges {
    Edges { right, left } = edges
    right_at = right.start - @finished_before(row, right.start)
    left_at =
      left.start - @finished_before(row, left.start) + right.change() + count * @changes[row]
    for at in 0..right.strip.produces {
      if not @can_follow(row + 1, right_at + at, 0, 0) { return false }
    }

    for at in 0..left.strip.produces {
      if not @can_follow(row + 1, left_at + at, 0, count) { return false }
    }
  }

  true
}

// Returns each loop's fate, and notes when newly held loops are due. Unlike `set_aside`, it lets a
// loop be set aside twice, since part of `due` may not be true.
fn Band.fates_in(self, row: Size, edit due: [Int?]) -> List<Fate> {
  plan = @plans[row]
  for hold in plan.hold {
    due[hold.from..hold.from + hold.count].fill(end_of(hold, @start + row))
  }

  var fates = due.map(resumes_at => fate_in(@start + row, resumes_at))
  for span in plan.finish { fates[span.from..span.from + span.count].fill(:finish) }
  fates
}

// Returns when each loop that a row leaves is due, given the same for those that it finds.
fn Band.due_after(self, row: Size, due: [Int?], leaves_before: Size) -> List<Int?> {
  var after = List<Int?>.filled(@plans[row].width + @held_in(row), 0)
  for position, resumes_at in due {
    if not is_held(resumes_at, @start + row) or @is_used_up(row, position) { continue }
    moved = @position_after(row, position, leaves_before)
    if 0 <= moved < after.size { after[moved] = resumes_at }
  }

  after
}

// Finds `count` leaves to begin. Returns how many come before each candidate, and then their total.
fn Band.choose(self, count: Size) -> List<Size>? {
  latest = try @latest_candidates(count)
  if not @can_pass(0, @candidates[0].position(), 0) { return none }

  // With `latest` to go by, the search only backs up where a loop would be set aside twice.
  var begun: List<Size> = [0], dead_ends = Set<(Size, Size)>()
  while begun.size <= @candidates.size {
    before = try begun.last()
    index = begun.size - 1

    // Where there's a choice, the leaves are spread along the row.
    is_due = (2 * before + 1) * @candidates.size <= 2 * (index + 1) * count
    options: List<Size> = if is_due { [before + 1, before] } else { [before, before + 1] }
    next = options.first_where(
      after => after <= count
        and (after == count or index < latest[after])
        and not dead_ends.has((index + 1, after))
        and @can_go_on(index, before, after)
    )
    if next is some(after) {
      begun.push(after)
    } else {
      dead_ends.add((index, before))
      begun.truncate(index)
    }
  }

  begun
}

// For each of `count` leaves, returns the last candidate that it could have and leave some for the
// leaves after it.
fn Band.latest_candidates(self, count: Size) -> List<Size>? {
  var latest = List<Size>.filled(count, 0), end = @candidates.size
  for before in reverse 0..count {
    end = try @candidates[..end].find_last_where(candidate => @can_begin(candidate, before))
    latest[before] = end
  }

  latest
}

// Says whether the loops from one candidate to the next can be worked, with this many leaves begun
// before the candidate and after it.
fn Band.can_go_on(self, index: Size, before: Size, after: Size) -> Bool {
  candidate = @candidates[index]
  start = candidate.position()
  end = if @candidates.get(index + 1) is some(next) { next.position() } else { @slots.size }
  if after == before { return @can_pass(start, end, after) }
  @can_begin(candidate, before) and @can_pass(start + candidate.width(), end, after)
}

// Says whether a leaf would be between the edges in each row, with no loop held or finished. In its
// first row, that goes for the loop that a ladder is made beside.
fn Band.can_begin(self, candidate: Candidate, leaves_before: Size) -> Bool {
  needed = max(candidate.width(), 1)
  if @slots[candidate.origin..][..needed].any(slot => is_held(slot.resumes_at, @start)) {
    return false
  }

  var position: Int = candidate.origin
  for row, plan in @plans {
    end = position + if row == 0 { needed } else { candidate.rows[row].consumes }
    if position < @edges[row].right.end() or end > @edges[row].left.start { return false }
    if plan.hold.any(hold => hold.rows != 0 and overlap(hold.from, hold.count, position, end) > 0)
        or plan.finish.any(span => overlap(span.from, span.count, position, end) > 0) {
      return false
    }

    position = @position_after(row, position, leaves_before)
    if row == 0 and candidate.trails { position += 1 }
  }

  true
}

// Says whether these loops, which are in no leaf, are never set aside twice.
fn Band.can_pass(self, from: Size, to: Size, leaves_before: Size) -> Bool {
  for at in from..to {
    if not @can_follow(0, at, @slots[at].resumes_at, leaves_before) { return false }
  }

  true
}

// Says the same of the one loop that row `first` finds at a position.
fn Band.can_follow(self, first: Size, at: Int, due: Int?, leaves_before: Size) -> Bool {
  var position = at, resumes_at = due
  for row in first..@plans.size {
    plan = @plans[row]
    for hold in plan.hold {
      if overlap(hold.from, hold.count, position, position + 1) == 0 { continue }
      if is_held(resumes_at, @start + row) { return false }
      resumes_at = end_of(hold, @start + row)
    }

    finishes = plan.finish.sum(span => overlap(span.from, span.count, position, position + 1))
    if finishes + Int(is_held(resumes_at, @start + row)) > 1 { return false }
    if @is_used_up(row, position) { break }
    position = @position_after(row, position, leaves_before)
  }

  true
}

// Says whether a row finishes the loop at a position, or gives it to an edge.
fn Band.is_used_up(self, row: Size, position: Int) -> Bool {
  @plans[row].finish.any(span => overlap(span.from, span.count, position, position + 1) > 0)
    or @edges[row].right.takes(position)
    or @edges[row].left.takes(position)
}

// Returns where a row leaves the loop that it finds at a position.
fn Band.position_after(self, row: Size, position: Int, leaves_before: Size) -> Int {
  Edges { right, left } = @edges[row]
  var after = position + leaves_before * @changes[row] - @finished_before(row, position)
  if position >= right.end() { after += right.change() }
  if position >= left.end() { after += left.change() }
  after
}

fn Band.finished_before(self, row: Size, position: Int) -> Int {
  @plans[row].finish.sum(span => overlap(span.from, span.count, 0, position))
}

// Returns how many of the `count` positions that begin at `from` lie between `start` and `end`.
fn overlap(from: Size, count: Size, start: Int, end: Int) -> Size {
  max(min(from + count, end) - max(from, start), 0)
}
