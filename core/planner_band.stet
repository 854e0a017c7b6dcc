// Decides what's tried for a band, in what order, and which result is kept.

part of planner

// What a band is planned on: the rows below it, and the loops that they leave.
data Base { pattern: read Pattern, rows: [List<Action>], slots: [Slot] }

// Returns the band's first row. Rows are the fabric's, and are counted from 0.
fn Base.start(self) -> Size { @rows.size }

// A band's own rows, and the loops that they leave.
data PlannedBand { rows: List<List<Action>>, slots: List<Slot> }

type Outcome = planned(PlannedBand) | refused(Refusal)

// Rows are planned one at a time, which may begin the wrong leaves. So a band can take several
// attempts.
fn Planner.plan_band(self, base: Base) -> Outcome {
  proved require @can_build_on(base)
  claim result.follows(base)

  (pattern, start) = (base.pattern, base.start())
  height = @motif.band_height(start)

  // 1. A leaf is loose if what it's tied to is cut off. That isn't worth any shaping, and nor is a
  // leaf that closes before the fabric ends partway up another. So if the band may have either, try
  // it with no loose leaves and no shaping.
  loose = unshaped.loose_leaves(@motif, start, base.slots)
  if not loose.is_empty() or start + height > pattern.rows.size {
    outcome = @without_shaping().attempt(base, :balance, barred: loose)
    if outcome is :planned(_) { return outcome }
  }

  // 2. Let each row choose its own leaves and shaping. Most bands need no more than this.
  var first_choice = @plan_row_by_row(base)
  if height == 1 or first_choice.needs_no_shaping() { return first_choice }

  // The rest only applies if some choice of leaves would need no shaping at all.
  left_out =
    unshaped.leaves_to_leave_out(@motif, pattern, start, base.slots) else return first_choice

  // 3. If the band was refused, try it with that choice.
  if first_choice is :refused(_) {
    first_choice = @attempt(base, :balance, barred: copy left_out)
  }

  :planned(shaped) = first_choice else return first_choice
  if first_choice.needs_no_shaping() { return first_choice }

  // 4. Its shaping isn't needed, so do steps 2 and 3 again with none offered. The shaping only
  // stays if it does better than that.
  bare = @without_shaping()
  var second_choice = bare.plan_row_by_row(base)
  if second_choice is :refused(_) {
    second_choice = bare.attempt(base, :balance, barred: left_out)
  }

  if second_choice is :planned(other) and keeps_more_of_motif(shaped.rows, other.rows) {
    return first_choice
  }

  second_choice
}

// A row may give up a leaf to spare something else, and only then does it show whether the other
// rows' widths needed that leaf. So before a width is refused, the leaves are put first.
fn Planner.plan_row_by_row(self, base: Base) -> Outcome {
  proved require @can_build_on(base)
  claim result.follows(base)

  balanced = @attempt(base, :balance)
  if balanced is not :refused(:unreachable(_)) or @motif.band_height(base.start()) == 1 {
    return balanced
  }

  with_open_leaves = @attempt(base, :open_leaves)
  if with_open_leaves is not :refused(:unreachable(_)) { return with_open_leaves }

  // This is a last resort, so its own refusal is never the one that's reported.
  with_all_leaves = @attempt(base, :all_leaves)
  if with_all_leaves is :planned(_) { with_all_leaves } else { with_open_leaves }
}

// What a row puts first.
// - `balance` is the usual choice between sparing the motif and even spacing.
// - `open_leaves` carries on every leaf that has been begun, if the row can.
// - `all_leaves` does too, and also begins more leaves. Leaving one out ends no figure, so a search
//   that counts ended figures will do that to spare a cable. One that doesn't count them goes by
//   the loops that are disturbed, and those include the leaf's.
table Priority | keeps_open_leaves: Bool | counts_ended_figures: Bool {
  balance      | false                   | true
  open_leaves  | true                    | true
  all_leaves   | true                    | false
}

fn Planner.without_shaping(self) -> Planner { Planner { ..self, shaping: [] } }

fn Outcome.needs_no_shaping(self) -> Bool {
  self is :planned(band) and band.rows.all(row => shaping_changes(row).is_empty())
}

// Returns the change in width from each of a row's shaping stitches.
fn shaping_changes(row: [Action]) -> List<Int> {
  row.filter_map(action => if action is :work(stitch, :shaping) { stitch.change() } else { none })
}

// Says whether one way to work a band has more leaves than another, and more of the motif in all.
// The leaves have to be alike, as they're counted by how much they change the rows' widths.
fn keeps_more_of_motif(band: [List<Action>], other: [List<Action>]) -> Bool {
  change_from_motif(band) > change_from_motif(other)
    and loops_from_motif(band) > loops_from_motif(other)
}

fn change_from_motif(rows: [List<Action>]) -> Int {
  rows.sum(row => sum_of_motif(row, stitch => stitch.change()).abs())
}

fn loops_from_motif(rows: [List<Action>]) -> Int {
  rows.sum(row => sum_of_motif(row, stitch => stitch.produces))
}

fn sum_of_motif(row: [Action], amount: fn(Stitch) -> Int) -> Int {
  row.sum(action => if action is :work(stitch, :motif(_)) { amount(stitch.value) } else { 0 })
}
