// Terms for proving that the planned rows keep the rules.

part of planner

// The rows so far keep the rules, and the slots describe the loops that they leave.
spec fn is_on_track(pattern: Pattern, rows: [[Action]], slots: [Slot]) -> Bool {
  rules.add_up(pattern, rows)
    and rules.use_given_stitches(pattern, rows)
    and rules.set_aside_as_planned(pattern, rows)
    and rules.work_given_edges(pattern, rows)
    and slots.size == rules.loops_after(pattern, rows)
    and every at, slot in slots {
      every later: Size {
        if later >= rows.size {
          slot.waits(later) == rules.still_waits(pattern, rows, at, later)
        }
      }
    }
}

// No pair is open, and each that the rows began is complete.
spec fn has_whole_pairs(pattern: Pattern, rows: [[Action]], slots: [Slot]) -> Bool {
  pairs.leave(pattern, rows, pairs.labels(slots.size, none))
    and every slot in slots { slot.inside is none }
}

spec fn Planner.can_build_on(self, base: Base) -> Bool {
  base.pattern == @pattern
    and is_on_track(@pattern, base.rows, base.slots)
    and has_whole_pairs(@pattern, base.rows, base.slots)
}

spec fn PlannedBand.follows(self, base: Base) -> Bool {
  is_on_track(base.pattern, base.rows + @rows, @slots)
    and has_whole_pairs(base.pattern, base.rows + @rows, @slots)
}

spec fn Outcome.follows(self, base: Base) -> Bool {
  match self {
    :planned(band) => band.follows(base)
    :refused(refusal) => is_fair(refusal, base.pattern)
  }
}

// Says whether a band may be refused in this way.
spec fn is_fair(refusal: Refusal, pattern: Pattern) -> Bool {
  match refusal {
    :no_such_motif_row(_) => false
    :unreachable(refused) => refused.is_about(pattern)
    :no_room_for_edges(row) => rules.has_an_edge(pattern, row - 1)
    else => true
  }
}

spec fn PlannedRow.produced(self) -> Int { @actions.sum(action => action.produces()) }

// Returns the actions that have been added since `before`.
spec fn PlannedRow.added_to(self, before: PlannedRow) -> [Action] {
  @actions[min(before.actions.size, @actions.size)..]
}

// Says whether the row has gone on from `before` to take these loops, and give them these fates.
spec fn PlannedRow.goes_on_from(self, before: PlannedRow, fates: [Fate], slots: [Slot]) -> Bool {
  identical(@planner, before.planner)
    and @row == before.row
    and @actions == before.actions + @added_to(before)
    and @taken == before.taken + slots
    and rules.fates_in(@actions) == rules.fates_in(before.actions) + fates
}

// The loops that wait are the ones to be held.
spec fn can_pass_over(row: Int, fates: [Fate], slots: [Slot]) -> Bool {
  fates.size == slots.size and every at, fate in fates { (fate is :hold) == slots[at].waits(row) }
}

spec fn count_worked(fates: [Fate]) -> Int { fates.count(fate => fate is :work) }

// Says whether there's a site for each loop that's worked, in order.
spec fn Planner.are_sites_for(
  self,
  sites: [Site],
  row: Size,
  fates: [Fate],
  slots: [Slot],
) -> Bool {
  fates.size == slots.size and sites.size == count_worked(fates) and every at, fate in fates {
    if fate is :work {
      sites.get(count_worked(fates[..at])) is some(site)
        and @is_site_for(site, row, fates[at..], slots[at..])
    }
  }
}

// Says whether all that a site offers the search can be worked on the first of these loops.
spec fn Planner.is_site_for(self, site: Site, row: Size, fates: [Fate], slots: [Slot]) -> Bool {
  0 < site.room <= min(fates.size, slots.size)
    and (every fate in fates[..site.room] { fate is :work })
    and has_blocks(@motif, row, slots[..site.room], site)
}

// Returns the segment that some actions make, if they're worked on the first of these loops.
spec fn Planner.segment_for(
  self,
  actions: [Action],
  row: Size,
  at: Size,
  slots: [Slot],
  kind: Kind,
) -> Segment {
  first = actions.first() else return :other(:hold)
  if first is :work(_, :motif(_))
      and slots.first() is some(slot)
      and slot.pair(@motif, row, kind) is some(pair) {
    :strip(pair, at)
  } else {
    :other(first)
  }
}
