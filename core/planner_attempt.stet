// Makes one attempt at a band, in as many passes over its rows as that takes.

part of planner

// How a pass plans its rows.
data Approach {
  priority: Priority,
  // The leaves that may not be begun.
  barred: Set<Opening>,
  // Passes are drafts until it's settled which leaves a band keeps. A draft doesn't share out mixed
  // rows, so that a band which ends up with none isn't swayed by those that were thrown away.
  is_draft: Bool,
}

// A pass stops if it has to give up some leaves that it began. If that's because they're cut short,
// it gives the row, counted from 1.
type Pass = complete(PlannedBand) | abandoned(Set<Opening>, Size?)

// A leaf that's begun and can't be completed would leave half of a pair in the fabric, so the band
// is planned again without it. Each pass but the last draft bars more leaves, so they run out.
fn Planner.attempt(
  self,
  base: Base,
  priority: Priority,
  take barred: Set<Opening> = Set(),
) -> Outcome {
  proved require @can_build_on(base)
  claim result.follows(base)

  var approach = Approach { priority, barred, is_draft: @motif.band_height(base.start()) > 1 }
  var cut_short = List<CutShort>()
  loop {
    pass = @make_pass(base, approach) catch refusal {
      :unreachable(refused) = refusal else return :refused(refusal)
      cut_short_at = @row_to_blame(base, refused.row - 1, approach, cut_short)
      return :refused(:unreachable(Unreachable { ..refused, cut_short_at }))
    }

    match take pass {
      :complete(band) => {
        if not approach.is_draft or not band.has_a_mixed_row() { return :planned(band) }
        approach.is_draft = false
      }
      :abandoned(leaves, cut_at) => {
        approach.barred.add_all(leaves)
        if cut_at is some(row) { cut_short.push(CutShort { row, leaves }) }
      }
    }
  }
}

fn PlannedBand.has_a_mixed_row(self) -> Bool {
  @rows.any(row => spacing.are_mixed(shaping_changes(row)))
}

// Plans a band's rows from the bottom up.
fn Planner.make_pass(self, base: Base, approach: Approach) -> Pass {
  proved require @can_build_on(base)
  claim if succeeds and result is :complete(band) { band.follows(base) }
  claim if fails refusal { is_fair(refusal, base.pattern) }

  (pattern, start) = (base.pattern, base.start())
  top = start + @motif.band_height(start)
  end = min(top, pattern.rows.size)
  fabric_ends_at: Size? = if end < top { end } else { none }
  var rows = List<List<Action>>(), slots = needle.with_origins(@motif, start, base.slots)
  prove needle.labels(@motif, slots) == pairs.labels(base.slots.size, none)
  for row in start..end {
    invariant start + rows.size == row and is_on_track(pattern, base.rows + rows, slots)
    invariant needle.are_begun_before(slots, row)
      and pairs.leave(pattern, base.rows + rows, needle.labels(@motif, slots))

    spec below = slots
    setup = @set_up_row(base, row, edit slots)
    prove needle.labels(@motif, slots) == needle.labels(@motif, below)

    // If this row cuts into a leaf, the rows below will change. So its width isn't judged.
    cut = setup.leaves_cut_short(slots)
    if not cut.is_empty() { return :abandoned(cut, row + 1) }

    planned = @plan_row(setup, slots, approach)
    if not planned.abandoned.is_empty() {
      return :abandoned(take planned.abandoned, fabric_ends_at)
    }

    proof pairs.add_row(pattern, base.rows + rows, planned.actions, planned.cut)
    rows.push(take planned.actions)
    slots = take planned.slots
  }

  var still_open = Set<Opening>()
  abandon(edit still_open, slots)
  if not still_open.is_empty() { return :abandoned(still_open, fabric_ends_at) }

  prove needle.labels(@motif, slots) == pairs.labels(slots.size, none)
  :complete(PlannedBand { rows, slots })
}

// All that's settled about a row before its stitches are chosen.
data RowSetup { row: Size, width: Size, fates: List<Fate>, edges: Edges }

// Gets the loops that the row before left ready for one of a band's rows.
fn Planner.set_up_row(self, base: Base, row: Size, edit slots: [Slot]) -> RowSetup {
  // The band's first row has its columns already, since they decide which leaves it could begin.
  if row > base.start() { needle.extend_motif(@motif, edit slots) }
  plan = base.pattern.rows[row]
  fates = set_aside(row, plan, edit slots)
  edges = place_edges(base.pattern, row, fates)
  RowSetup { row, width: plan.width, fates, edges }
}

// Returns the open leaves that have a loop which the row holds, finishes or gives to an edge.
fn RowSetup.leaves_cut_short(self, slots: [Slot]) -> Set<Opening> {
  proved require @fates.size == slots.size

  var leaves = leaves_set_aside(@fates, slots)
  abandon(edit leaves, slots[@edges.right.start..@edges.right.end()])
  abandon(edit leaves, slots[@edges.left.start..@edges.left.end()])
  leaves
}

// Gives up the leaves that any of these loops are inside.
fn abandon(edit abandoned: Set<Opening>, slots: [Slot]) {
  claim abandoned.is_empty()
    == ((old abandoned).is_empty() and every slot in slots { slot.inside is none })

  for slot in slots {
    if slot.inside is some(opening) { abandoned.add(opening) }
  }
}

// Returns the leaves that have a loop which is held or finished.
fn leaves_set_aside(fates: [Fate], slots: [Slot]) -> Set<Opening> {
  proved require fates.size == slots.size
  claim result.is_empty() == every at, fate in fates { fate is :work or slots[at].inside is none }

  var leaves = Set<Opening>()
  for at, fate in fates {
    if fate is not :work and slots[at].inside is some(opening) { leaves.add(opening) }
  }

  leaves
}
