// Chooses the stitches for each row.

part planner_cut_short, planner_row, proofs/planner

import ./edges { Edge, Edges, place_edges }
import ./figures { Figure }
import ./motif { Kind, Motif, Strip }
import ./needle { Opening, Slot }
import ./network { Action }
import ./pairs { Cut, Pair, Piece }
import ./pattern { Pattern, Refusal, RowPlan, Unreachable }
import ./rules
import ./set_aside { Fate, set_aside }
import ./spacing { Choice, Site }
import ./stitch { Stitch }
import ./unshaped

// A pattern's stitches, once they've been checked.
type Planner {
  motif: Motif,
  plain: Frozen<Stitch>,
  shaping: List<Frozen<Stitch>>,
  pattern: ProofOnly<Pattern>,
}
  claim @motif.written == @pattern.motif
  claim @pattern.has_start_row() and @motif.skipped == @pattern.start_row - 1
  claim rules.is_given(@pattern, :work(@plain, :plain))
  claim every stitch in @shaping { rules.is_given(@pattern, :work(stitch, :shaping)) }

fn Planner.new(pattern: Pattern) -> Planner {
  claim if succeeds { result.pattern == pattern }
  claim if not pattern.has_start_row() {
    fails Refusal.bad_motif(_) or fails Refusal.no_such_motif_row(_)
  }

  claim if fails Refusal.no_such_motif_row(row) {
    row == pattern.start_row and not pattern.has_start_row()
  }

  claim never fails Refusal.unreachable(_)
  claim never fails Refusal.no_room_for_edges(_)

  var motif = Motif(pattern.motif) catch fault { fail Refusal.bad_motif(fault) }
  if not (1 <= pattern.start_row <= pattern.motif.size) {
    fail Refusal.no_such_motif_row(pattern.start_row)
  }

  motif.skip(pattern.start_row - 1)
  if not pattern.plain.is_one_for_one() { fail Refusal.not_plain(pattern.plain.name) }
  if pattern.shaping.first_where(stitch => stitch.change() == 0) is some(stitch) {
    fail Refusal.not_shaping(stitch.name)
  }

  shaping = pattern.shaping.map(stitch => Frozen.of(stitch))
  Planner { motif, plain: Frozen.of(pattern.plain), shaping, pattern: proof_only(pattern) }
}

// Returns the actions for each of a pattern's rows.
pub fn plan_rows(pattern: Pattern) -> List<List<Action>> {
  claim if succeeds {
    result.size == pattern.rows.size and rules.add_up(pattern, result)
  }

  claim if succeeds { rules.use_given_stitches(pattern, result) }
  claim if succeeds { rules.set_aside_as_planned(pattern, result) }
  claim if succeeds { rules.work_given_edges(pattern, result) }
  claim if succeeds { pairs.are_whole(pattern, result) }
  claim if not pattern.has_start_row() {
    fails Refusal.bad_motif(_) or fails Refusal.no_such_motif_row(_)
  }

  claim if fails Refusal.no_such_motif_row(row) {
    row == pattern.start_row and not pattern.has_start_row()
  }

  claim if fails Refusal.unreachable(refused) { refused.is_about(pattern) }
  claim if fails Refusal.no_room_for_edges(row) { rules.has_an_edge(pattern, row - 1) }

  planner = Planner(pattern)
  (right, left) = taken_by_first_edges(pattern)
  var slots = needle.cast_on(planner.motif, pattern.cast_on, pattern.alignment, right, left)
  var rows = List<List<Action>>()
  proof pairs.cast_on(pattern, slots.size)
  while rows.size < pattern.rows.size {
    // Between bands, every rule holds of the rows so far, and no pair is open.
    invariant is_on_track(pattern, rows, slots) and has_whole_pairs(pattern, rows, slots)

    needle.extend_motif(planner.motif, edit slots)
    planner.plan_band(pattern, edit rows, edit slots)
  }

  rows
}

// Returns how many loops the first row's right and left edges consume.
fn taken_by_first_edges(pattern: Pattern) -> (Size, Size) {
  claim never fails Refusal.no_such_motif_row(_)
  claim never fails Refusal.unreachable(_)
  claim if fails Refusal.no_room_for_edges(row) { rules.has_an_edge(pattern, row - 1) }

  plan = pattern.rows.first() else return (0, 0)
  var slots = List.filled(pattern.cast_on, Slot { column: none })
  edges = place_edges(pattern, 0, set_aside(0, plan, edit slots))
  (edges.right.strip.consumes, edges.left.strip.consumes)
}

// Adds the rows of the motif's next band. They're planned one at a time, which may begin the wrong
// tall blocks. So if that ends in a refusal or in shaping, we look for blocks that need none.
fn Planner.plan_band(
  self,
  pattern: Pattern,
  edit rows: List<List<Action>>,
  edit slots: List<Slot>,
) {
  proved require pattern == @pattern and is_on_track(pattern, rows, slots)
  proved require has_whole_pairs(pattern, rows, slots)
  claim if succeeds {
    is_on_track(pattern, rows, slots) and has_whole_pairs(pattern, rows, slots)
  }

  claim never fails Refusal.no_such_motif_row(_)
  claim if fails Refusal.unreachable(refused) { refused.is_about(pattern) }
  claim if fails Refusal.no_room_for_edges(row) { rules.has_an_edge(pattern, row - 1) }

  start = rows.size
  bare = Planner { ..self, shaping: [] }

  // No shaping is added just to keep a loose block, or a leaf that closes before the fabric ends
  // partway up another.
  loose = unshaped.loose_blocks(@motif, start, slots)
  if not loose.is_empty() or start + @motif.band_height(start) > pattern.rows.size {
    if (some(bare.try_band(pattern, edit rows, slots, :balance, loose)) catch _ { none })
        is some(after) {
      slots = after
      return
    }

    rows.truncate(start)
  }

  var after = @plan_row_by_row(pattern, edit rows, slots) catch refusal {
    left_out = unshaped.blocks_to_leave_out(@motif, pattern, start, slots) else fail refusal
    rows.truncate(start)
    @try_band(pattern, edit rows, slots, :balance, left_out)
  }

  if @motif.band_height(start) > 1
      and rows[start..].any(row => not shaping_in(row).is_empty())
      and unshaped.blocks_to_leave_out(@motif, pattern, start, slots) is some(left_out) {
    // The shaping isn't needed, so it has to do better than the band would if none were offered.
    shaped = rows.split_off(start)
    after_bare = bare.plan_row_by_row(pattern, edit rows, slots) catch _ {
      rows.truncate(start)
      bare.try_band(pattern, edit rows, slots, :balance, left_out)
    }

    if keeps_more_of_motif(shaped, rows[start..]) {
      rows.truncate(start)
      rows.append(shaped)
    } else {
      after = after_bare
    }
  }

  slots = after
}

// Returns the change in width from each of a row's shaping stitches.
fn shaping_in(row: [Action]) -> List<Int> {
  row.filter_map(action => if action is :work(stitch, :shaping) { stitch.change() } else { none })
}

// Says whether one way to work a band has more tall blocks than another, and more of the motif in
// all. The blocks have to be alike, as they're counted by how much they change the rows' widths.
fn keeps_more_of_motif(band: [List<Action>], other: [List<Action>]) -> Bool {
  change_from_motif(band) > change_from_motif(other)
    and loops_from_motif(band) > loops_from_motif(other)
}

fn change_from_motif(rows: [List<Action>]) -> Int {
  rows.sum(row => sum_of_motif(row, stitch => stitch.change()).abs())
}

fn loops_from_motif(rows: [List<Action>]) -> Int {
  rows.sum(row => sum_of_motif(row, stitch => stitch.produces))
}

fn sum_of_motif(row: [Action], amount: fn(Stitch) -> Int) -> Int {
  row.sum(action => if action is :work(stitch, :motif(_)) { amount(stitch.value) } else { 0 })
}

// What a row puts first: the usual balance of damage and even spacing, or else carrying on all the
// tall blocks that have been begun, if it can. With `all_blocks`, it also doesn't leave one out
// just to end fewer figures.
type Priority = balance | open_blocks | all_blocks

// Passes are drafts until it's settled which tall blocks a band keeps. A draft doesn't share out
// mixed rows, so that a band which ends up with none isn't swayed by those that were thrown away.
data Approach { priority: Priority, is_draft: Bool }

// Adds a band's rows, and returns the slots that they leave. A row may give up a tall block to
// spare something else, and only then does it show whether the other rows' widths needed that
// block. So before a width is refused, the band is tried with no block given up by choice.
fn Planner.plan_row_by_row(
  self,
  pattern: Pattern,
  edit rows: List<List<Action>>,
  slots: [Slot],
) -> List<Slot> {
  proved require pattern == @pattern and is_on_track(pattern, rows, slots)
  proved require has_whole_pairs(pattern, rows, slots)
  claim if succeeds {
    is_on_track(pattern, rows, result) and has_whole_pairs(pattern, rows, result)
  }

  claim old rows.size <= rows.size and rows[..old rows.size] == old rows
  claim never fails Refusal.no_such_motif_row(_)
  claim if fails Refusal.unreachable(refused) { refused.is_about(pattern) }
  claim if fails Refusal.no_room_for_edges(row) { rules.has_an_edge(pattern, row - 1) }

  start = rows.size
  @try_band(pattern, edit rows, slots, :balance) catch Refusal.unreachable(refused) {
    if @motif.band_height(start) == 1 { fail Refusal.unreachable(refused) }
    rows.truncate(start)
    @try_band(pattern, edit rows, slots, :open_blocks) catch Refusal.unreachable(again) {
      rows.truncate(start)
      @try_band(pattern, edit rows, slots, :all_blocks) catch _ { fail Refusal.unreachable(again) }
    }
  }
}

// Adds a band's rows without the blocks that are barred, and returns the slots that they leave. A
// tall block that's begun and can't be completed would leave half of a pair in the fabric, so the
// band is planned again without it. Each pass but the last draft bars more blocks, so they run out.
fn Planner.try_band(
  self,
  pattern: Pattern,
  edit rows: List<List<Action>>,
  slots: [Slot],
  priority: Priority,
  take barred: Set<Opening> = Set(),
) -> List<Slot> {
  proved require pattern == @pattern and is_on_track(pattern, rows, slots)
  proved require has_whole_pairs(pattern, rows, slots)
  claim if succeeds {
    is_on_track(pattern, rows, result) and has_whole_pairs(pattern, rows, result)
  }

  claim old rows.size <= rows.size and rows[..old rows.size] == old rows
  claim never fails Refusal.no_such_motif_row(_)
  claim if fails Refusal.unreachable(refused) { refused.is_about(pattern) }
  claim if fails Refusal.no_room_for_edges(row) { rules.has_an_edge(pattern, row - 1) }

  start = rows.size
  height = @motif.band_height(start)
  end = min(start + height, pattern.rows.size)
  var cuts = List<CutShort>(), approach = Approach { priority, is_draft: height > 1 }
  loop {
    invariant rows == old rows

    var current = needle.with_origins(@motif, start, slots), abandoned = Set<Opening>()
    var cut_at: Size? = if end < start + height { end } else { none }
    prove needle.labels(@motif, current) == pairs.labels(slots.size, none)
    while rows.size < end and abandoned.is_empty() {
      invariant start <= rows.size and rows[..start] == old rows
      invariant is_on_track(pattern, rows, current)
      invariant if abandoned.is_empty() {
        needle.are_begun_before(current, rows.size)
          and pairs.leave(pattern, rows, needle.labels(@motif, current))
      }

      spec below = current
      plan = pattern.rows[rows.size]
      if rows.size > start { needle.extend_motif(@motif, edit current) }
      fates = set_aside(rows.size, plan, edit current)
      prove needle.labels(@motif, current) == needle.labels(@motif, below)
      edges = place_edges(pattern, rows.size, fates)

      // If this row cuts into a tall block, the rows below will change. So its width isn't judged.
      abandoned = blocks_set_aside(fates, current)
      for edge in [edges.right, edges.left] {
        abandon(edit abandoned, current[edge.start..edge.end()])
      }

      if not abandoned.is_empty() {
        cut_at = rows.size + 1
        break
      }

      planned = @plan_row(
        rows.size, plan.width, edges, fates, current, approach, barred,
      ) catch Refusal.unreachable(refused) {
        cut_short_at = @row_to_blame(pattern, start, rows.size, slots, approach, barred, cuts)
        fail Refusal.unreachable(Unreachable { ..refused, cut_short_at })
      }

      proof if planned.abandoned.is_empty() {
        pairs.add_row(pattern, rows, planned.actions, planned.cut)
      }

      rows.push(take planned.actions)
      current = take planned.slots
      abandoned = take planned.abandoned
    }

    // The fabric may also end partway up a block.
    if abandoned.is_empty() { abandon(edit abandoned, current) }
    if abandoned.is_empty() {
      if approach.is_draft and rows[start..].any(row => spacing.are_mixed(shaping_in(row))) {
        approach.is_draft = false
        rows.truncate(start)
        continue
      }

      prove needle.labels(@motif, current) == pairs.labels(current.size, none)
      return current
    }

    rows.truncate(start)
    barred.add_all(abandoned)
    if cut_at is some(row) { cuts.push(CutShort { row, blocks: abandoned }) }
  }
}

// Gives up the tall blocks that any of these loops are inside.
fn abandon(edit abandoned: Set<Opening>, slots: [Slot]) {
  claim abandoned.is_empty()
    == ((old abandoned).is_empty() and every slot in slots { slot.inside is none })

  for slot in slots {
    if slot.inside is some(opening) { abandoned.add(opening) }
  }
}

// Returns the tall blocks that have a loop which is held or finished.
fn blocks_set_aside(fates: [Fate], slots: [Slot]) -> Set<Opening> {
  proved require fates.size == slots.size
  claim result.is_empty() == every at, fate in fates { fate is :work or slots[at].inside is none }

  var blocks = Set<Opening>()
  for at, fate in fates {
    if fate is not :work and slots[at].inside is some(opening) { blocks.add(opening) }
  }

  blocks
}
