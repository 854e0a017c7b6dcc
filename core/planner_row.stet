// Turns the search's choices into the actions of one row.

part of planner

// A row's actions, and the slots for the loops that they leave on the needle.
type PlannedRow {
  actions: List<Action> = [],
  slots: List<Slot> = [],
  // The leaves that earlier rows began, and whose loops this row uses for something else.
  abandoned: Set<Opening> = Set(),
  // The rest is only for proofs.
  planner: ProofOnly<Planner>,
  row: ProofOnly<Size>,
  // The slots of the loops that the actions take.
  taken: ProofOnly<List<Slot>> = proof_only([]),
  // The actions, grouped by the pairs that they're in.
  cut: ProofOnly<Cut> = proof_only(Cut { segments: [] }),
}
  claim @actions.sum(action => action.consumes()) == @taken.size
  claim @actions.sum(action => action.leaves()) == @slots.size
  claim every action in @actions { rules.is_given(@planner.pattern, action) }
  claim rules.fates_in(@actions).size == @taken.size
  // A held loop keeps its slot, and a new one waits for nothing.
  claim every at, from in rules.held_from(@actions) {
    if from is some(below) { @taken.get(below) == @slots[at] } else { not @slots[at].waits(@row) }
  }
  // Unless it abandons a leaf, the row carries on those that were begun.
  claim @cut.is_of(@planner.pattern, @row, @actions)
  claim if @abandoned.is_empty() and needle.are_begun_before(@taken, @row) {
    @cut.takes(@row) == needle.labels(@planner.motif, @taken)
      and @cut.leaves(@row) == needle.labels(@planner.motif, @slots)
      and needle.are_begun_before(@slots, @row + 1)
  }

fn Planner.plan_row(self, setup: RowSetup, slots: [Slot], approach: Approach) -> PlannedRow {
  proved require can_pass_over(setup.row, setup.fates, slots) and setup.edges.fit(setup.fates)
  claim if succeeds {
    identical(result.planner, self)
      and result.row == setup.row
      and result.taken == slots
      and result.produced() == setup.width
      and rules.fates_in(result.actions) == setup.fates
  }

  claim if succeeds and setup.edges.are_given(@pattern, setup.row, setup.fates) {
    rules.has_given_edges(@pattern, setup.row, result.actions)
  }

  claim never fails Refusal.no_room_for_edges(_)
  claim never fails Refusal.no_such_motif_row(_)
  claim if fails Refusal.unreachable(refused) {
    refused.row == setup.row + 1 and refused.width == setup.width
  }

  RowSetup { row, width, fates, edges } = setup

  // The loops between the edges are shaped as if they were the whole row.
  Edges { right, left } = edges
  (from, to) = (right.end(), left.start)
  figures = figures_on(@motif, slots[from..to], fates[from..to])
  sites = @sites_to_work(row, figures, fates[from..to], slots[from..to], approach.barred)
  choices = @choose(sites, figures, width - edges.produces(), approach) else {
    available = sites.size + edges.consumes()
    fail Refusal.unreachable(Unreachable { row: row + 1, available, width })
  }

  var planned = PlannedRow { planner: proof_only(self), row: proof_only(row) }
  _ = planned.pass_over(fates[..right.start], slots[..right.start])
  spec at_right = planned
  @work_edge(edit planned, right, slots)
  spec past_right = planned
  @work_choices(edit planned, row, choices, sites, from, fates[from..to], slots[from..to])
  spec at_left = planned
  @work_edge(edit planned, left, slots)
  spec past_left = planned
  _ = planned.pass_over(fates[left.end()..], slots[left.end()..])

  spec parts = rules.Parts {
    before: at_right.actions,
    right: past_right.added_to(at_right),
    between: at_left.added_to(past_right),
    left: past_left.added_to(at_left),
    after: planned.added_to(past_left),
  }

  prove rules.fates_in(planned.actions) == fates
  proof if edges.are_given(@pattern, row, fates) {
    rules.parts_show_edges(parts, @pattern, row, planned.actions)
  }

  planned
}

// Works an edge, given all the loops on the needle.
fn Planner.work_edge(self, edit planned: PlannedRow, edge: Edge, slots: [Slot]) {
  spec end = edge.start + edge.strip.consumes

  proved require identical(planned.planner, self) and end <= slots.size
  proved require every slot in slots[edge.start..end] { not slot.waits(planned.row) }
  claim planned.produced() == (old planned).produced() + edge.strip.produces
  claim rules.is_edge(planned.added_to(old planned), edge.side, edge.strip.written())
  claim planned.goes_on_from(
    old planned,
    range_list(0, edge.strip.consumes).map(_ => Fate.work),
    slots[edge.start..end],
  )

  for stitch in edge.strip.stitches { planned.actions.push(:work(stitch, :edge(edge.side))) }
  planned.slots.append(needle.after_edge(@motif, edge, slots))
  abandon(edit planned.abandoned, slots[edge.start..edge.end()])

  // Each stitch is a segment by itself. Unless the edge abandoned a leaf, its loops have no labels.
  spec added = edge.strip.stitches.map(stitch => Action.work(stitch, :edge(edge.side)))
  spec made = planned.slots[old planned.slots.size..]
  spec cut = Cut { segments: added.map(action => Segment.other(action)) }
  prove planned.actions == old planned.actions + added
  prove added.sum(action => action.consumes()) == edge.strip.consumes
  prove added.sum(action => action.produces()) == made.size
  proof sum_same(added, action => action.leaves(), action => action.produces())
  proof pairs.have_no_labels(@pattern, planned.row, added)
  proof if planned.abandoned.is_empty() {
    prove cut.takes(planned.row) == needle.labels(@motif, slots[edge.start..end])
    prove cut.leaves(planned.row) == needle.labels(@motif, made)
    prove needle.are_begun_before(made, planned.row + 1)
  }

  planned.cut = proof_only(Cut { segments: planned.cut.segments + cut.segments })
  planned.taken = proof_only(planned.taken + slots[edge.start..end])
  proof rules.stitches_hold_nothing(old planned.actions, added)
}

// Works the loops between the edges, the first of which is at position `from` on the needle.
fn Planner.work_choices(
  self,
  edit planned: PlannedRow,
  row: Size,
  choices: [Choice],
  sites: [Site],
  from: Size,
  fates: [Fate],
  slots: [Slot],
) {
  proved require identical(planned.planner, self) and planned.row == row
  proved require can_pass_over(row, fates, slots) and @are_sites_for(sites, row, fates, slots)
  proved require have_true_ladders(sites, @motif, row)
  proved require progress(choices, sites, @shaping) is some(all) and all.consumed == sites.size
  claim planned.goes_on_from(old planned, fates, slots)
  claim rules.have_no_edge(planned.added_to(old planned))
  claim progress(choices, sites, @shaping) is some(all)
    and planned.produced() == (old planned).produced() + all.produced

  var at = 0, worked = 0
  for done, choice in choices {
    // `at` counts all the loops so far, and `worked` only those that the search knows of.
    invariant 0 <= at <= slots.size and worked == count_worked(fates[..at])
    invariant progress(choices[..done], sites, @shaping) is some(so_far)
      and so_far.consumed == worked
      and (old planned).produced() + so_far.produced == planned.produced()
    invariant planned.goes_on_from(old planned, fates[..at], slots[..at])
    invariant rules.have_no_edge(planned.added_to(old planned))

    proof start_fits(choices, done + 1, sites, @shaping)

    if choice is :ladder(ladder) {
      opening = Opening { row, origin: ladder.origin, column: ladder.column, kind: :ladder }
      if not opening.trails(@motif) { at += planned.pass_over(fates[at..], slots[at..]) }

      // A group is numbered by its first loop, and this one has none.
      prove is_ladder(@motif, row, ladder)
      @begin_ladder(edit planned, opening, group: from + slots.size + done)
      continue
    }

    // An increase that consumes nothing stays beside the stitch before it.
    is_lifted = choice is :shaping(index, _) and @shaping[index].consumes == 0
    if not is_lifted { at += planned.pass_over(fates[at..], slots[at..]) }
    prove worked == count_worked(fates[..at])
    prove if not is_lifted { at < fates.size and fates[at] is :work }
    prove if not is_lifted { @is_site_for(sites[worked], row, fates[at..], slots[at..]) }
    consumed = @work(edit planned, row, choice, from + at, slots[at..], sites[worked..])
    prove at + consumed <= fates.size and every fate in fates[at..at + consumed] { fate is :work }
    prove count_worked(fates[at..at + consumed]) == consumed
    at += consumed
    worked += consumed
  }

  _ = planned.pass_over(fates[at..], slots[at..])
}

fn Planner.begin_ladder(self, edit planned: PlannedRow, opening: Opening, group: Size) {
  proved require identical(planned.planner, self) and planned.row == opening.row
  proved require opening.kind is :ladder
  claim @motif.block(opening.row, opening.column, :ladder) is some(block)
    and planned.produced() == (old planned).produced() + block.rows[0].produces
  claim planned.goes_on_from(old planned, [], [])
  claim rules.have_no_edge(planned.added_to(old planned))

  row = opening.row
  add_strip(edit planned.actions, opening.strip(@motif, row), group)
  planned.slots.append(opening.slots_after(@motif, row))

  // The new actions are one segment of the row, which takes no loops and labels those that it
  // makes.
  spec added = planned.actions[old planned.actions.size..]
  spec made = planned.slots[old planned.slots.size..]
  spec segment = if opening.pair(@motif) is some(pair) {
    Segment.strip(pair, group)
  } else {
    Segment.other(:hold)
  }

  prove segment.is_allowed(@pattern, row) and segment.actions(row) == added
  prove added.sum(action => action.consumes()) == 0
  prove every action in added { action is :work(_, _) }
  prove added.sum(action => action.produces()) == made.size
  proof sum_same(added, action => action.leaves(), action => action.produces())
  prove every slot in made { slot.label(@motif) == segment.label_left(row) }
  prove segment.takes(row).size == 0
  prove segment.leaves(row) == needle.labels(@motif, made)
  prove needle.are_begun_before(made, row + 1)
  planned.cut = proof_only(Cut { segments: planned.cut.segments + [segment] })
  proof rules.stitches_hold_nothing(old planned.actions, added)
}

// Returns choices that consume every site and produce `width` loops, or none if there aren't any.
fn Planner.choose(
  self,
  sites: [Site],
  figures: [Figure],
  width: Int,
  approach: Approach,
) -> List<Choice>? {
  claim if result is some(choices) {
    progress(choices, sites, @shaping) == Progress { consumed: sites.size, produced: width }
  }

  if width < 0 { return none }
  (leeway, is_draft) = (@motif.width, approach.is_draft)
  counted: [Figure] = if approach.priority.counts_ended_figures { figures } else { [] }
  if approach.priority.keeps_open_leaves
      and spacing.space_out(
        sites,
        counted,
        @shaping,
        width,
        leeway,
        keeps_open_leaves: true,
        is_draft,
      ) is some(choices) {
    return choices
  }

  spacing.space_out(sites, counted, @shaping, width, leeway, keeps_open_leaves: false, is_draft)
}

// Describes the loops that a row works. Each stretch of them is described by itself, so that no
// stitch reaches across a gap.
fn Planner.sites_to_work(
  self,
  row: Size,
  figures: [Figure],
  fates: [Fate],
  slots: [Slot],
  barred: Set<Opening>,
) -> List<Site> {
  proved require fates.size == slots.size
  claim @are_sites_for(result, row, fates, slots) and have_true_ladders(result, @motif, row)

  needs = needs_of(figures, slots.size)
  var sites = List<Site>(), start = 0
  stretches = fates.chunks_by(fate => fate)
  for index, stretch in stretches {
    invariant 0 <= start <= fates.size
      and stretches[index..] == fates[start..].chunks_by(fate => fate)
    invariant sites.size == count_worked(fates[..start])
    invariant have_true_ladders(sites, @motif, row)
    invariant every at in 0..start {
      if fates[at] is :work {
        sites.get(count_worked(fates[..at])) is some(site)
          and @is_site_for(site, row, fates[at..], slots[at..])
      }
    }

    end = start + stretch.size
    prove end <= fates.size and stretch == fates[start..end]
    prove every at in start..end { fates[at] == stretch[0] }
    if stretch[0] is :work {
      prove every at in start..=end { count_worked(fates[..at]) == sites.size + at - start }
      sites.append(sites_for(@motif, row, slots[start..end], needs[start..end], barred))
    }

    start = end
  }

  sites
}

// Holds and finishes loops up to the next one that's worked, and returns how many there were.
fn PlannedRow.pass_over(edit self, fates: [Fate], slots: [Slot]) -> Size {
  proved require fates.size == slots.size
  claim result <= fates.size and count_worked(fates[..result]) == 0
  claim result == fates.size or fates[result] is :work
  claim @added_to(old self).size == result and rules.work_nothing(@added_to(old self))
  claim @goes_on_from(old self, fates[..result], slots[..result])
    and @produced() == (old self).produced()

  for at, fate in fates {
    invariant count_worked(fates[..at]) == 0
    invariant @added_to(old self).size == at and rules.work_nothing(@added_to(old self))
    invariant @goes_on_from(old self, fates[..at], slots[..at])
      and @produced() == (old self).produced()

    match fate {
      :work => return at
      :finish => @actions.push(:finish)
      :hold => {
        @actions.push(:hold)
        @slots.push(slots[at])
      }
    }

    abandon(edit @abandoned, slots[at..=at])

    // Unless that abandoned a leaf, the loop has no label.
    spec segment = Segment.other(@actions[@actions.size - 1])
    spec kept = if fate is :hold { slots[at..=at] } else { slots[at..at] }
    proof if @abandoned.is_empty() {
      prove segment.takes(@row) == needle.labels(@planner.motif, slots[at..=at])
      prove segment.leaves(@row) == needle.labels(@planner.motif, kept)
    }

    @taken = proof_only(@taken + [slots[at]])
    @cut = proof_only(Cut { segments: @cut.segments + [segment] })
  }

  fates.size
}

// Works a choice on the first of these loops, which is at position `at` on the needle, and returns
// how many it consumed.
fn Planner.work(
  self,
  edit planned: PlannedRow,
  row: Size,
  choice: Choice,
  at: Size,
  slots: [Slot],
  sites: [Site],
) -> Size {
  proved require identical(planned.planner, self) and planned.row == row
  proved require choice.counts(sites, @shaping, 0) is some(counts)
    and counts.consumes <= slots.size
    and every slot in slots[..counts.consumes] { not slot.waits(row) }
  proved require if choice is :flat | :leaf {
    sites.first() is some(site) and has_blocks(@motif, row, slots, site)
  }

  claim choice.counts(sites, @shaping, 0) is some(counts)
    and result == counts.consumes
    and planned.produced() == (old planned).produced() + counts.produces
  claim result <= slots.size
    and planned.goes_on_from(
      old planned,
      range_list(0, result).map(_ => Fate.work),
      slots[..result],
    )

  claim rules.have_no_edge(planned.added_to(old planned))

  consumed = match choice {
    :single => {
      planned.actions.push(@single_stitch(row, at, slots[0]))
      planned.slots.push(slots[0])
      1
    }
    :flat => {
      column = slots[0].column else panic("a block begins in a column")
      block = @motif.block_at(row, column, :flat) else panic("a site only has the motif's blocks")
      add_strip(edit planned.actions, block.rows[0], group: at)
      planned.slots.extend(slots[..block.width])
      block.width
    }
    :ladder(_) => panic("a ladder is begun without a loop")
    :leaf => {
      opening = slots[0].inside else Opening {
        row,
        origin: slots[0].origin else panic("a leaf begins at a loop with an origin"),
        column: slots[0].column else panic("a leaf begins in a column"),
      }

      strip = opening.strip(@motif, row)
      add_strip(edit planned.actions, strip, group: at)
      planned.slots.append(opening.slots_after(@motif, row))
      strip.consumes
    }
    :shaping(index, way) => {
      stitch = @shaping[index]
      planned.actions.push(:work(stitch, :shaping))
      planned.slots.append(needle.after_shaping(stitch.value, way, slots[..stitch.consumes], sites))
      stitch.consumes
    }
  }

  if choice is :single | :shaping(_, _) { abandon(edit planned.abandoned, slots[..consumed]) }

  // The new actions are one segment of the row, which takes and leaves the labels that their slots
  // have.
  spec added = planned.actions[old planned.actions.size..]
  spec made = planned.slots[old planned.slots.size..]
  spec segment = @segment_for(added, row, at, slots, if choice is :leaf { :leaf } else { :flat })
  prove segment.is_allowed(@pattern, row) and segment.actions(row) == added
  prove added.sum(action => action.consumes()) == consumed
  prove every action in added { action is :work(_, _) }
  prove added.sum(action => action.produces()) == made.size
  proof sum_same(added, action => action.leaves(), action => action.produces())
  proof if planned.abandoned.is_empty() and needle.are_begun_before(slots[..consumed], row) {
    prove every slot in slots[..consumed] { slot.label(@motif) == segment.label_taken(row) }
    prove every slot in made { slot.label(@motif) == segment.label_left(row) }
    prove segment.takes(row) == needle.labels(@motif, slots[..consumed])
    prove segment.leaves(row) == needle.labels(@motif, made)
    prove needle.are_begun_before(made, row + 1)
  }

  planned.cut = proof_only(Cut { segments: planned.cut.segments + [segment] })
  planned.taken = proof_only(planned.taken + slots[..consumed])
  proof rules.stitches_hold_nothing(old planned.actions, added)
  consumed
}

fn add_strip(edit actions: List<Action>, strip: Strip, group: Size) {
  claim actions == old actions + strip.stitches.map(stitch => Action.work(stitch, :motif(group)))

  for stitch in strip.stitches { actions.push(:work(stitch, :motif(group))) }
}

// Returns the motif's stitch for a loop if it stands alone, and otherwise the plain stitch.
fn Planner.single_stitch(self, row: Size, at: Size, slot: Slot) -> Action {
  claim rules.is_given(@pattern, result) and result is not :work(_, :edge(_))
  claim @segment_for([result], row, at, [slot], :flat).is_allowed(@pattern, row)
  claim @segment_for([result], row, at, [slot], :flat).actions(row) == [result]
  claim result is :work(stitch, _) and stitch.consumes == 1 and stitch.produces == 1

  if slot.column is some(column)
      and @motif.block_at(row, column, :flat) is some(block)
      and not block.is_figure() {
    return :work(block.rows[0].stitches[0], :motif(at))
  }

  :work(@plain, :plain)
}
