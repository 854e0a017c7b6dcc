// The network of loops, which grows a row at a time. This module decides nothing: it's told what to
// do with the loops on the needle, and keeps track of which loop went where.

import ./stitch { Stitch }

// A position in `Fabric.loops`. Loops are numbered from 0 in the order that they're made.
pub type LoopId = Size

// `row` is 0 for a loop that was cast on. A loop has no parents if it was cast on, or made from
// nothing, like a yarn over.
pub data Loop { row: Size, parents: List<LoopId> }

// Why a stitch is where it is: it's part of the motif, it stands in for the motif, it changes the
// width, or it's in an edge. Those of a row's motif stitches that are kept or dropped together
// share a number.
pub type Role = motif(Size) | plain | shaping | edge(Side)

// A row is worked from its right side to its left.
pub type Side = right | left

// What's done with the next loops on the needle. Holding and finishing each take one loop.
pub type Action = work(Frozen<Stitch>, Role) | hold | finish

// An action, the loops that it took from the needle, and those that it left there.
pub data Step { action: Action, takes: List<LoopId>, leaves: List<LoopId> }

// `loops` is all that the row leaves on the needle. `width` only counts those that it made, and
// not those that it held.
pub data Row { steps: List<Step>, loops: List<LoopId>, width: Size }

pub type Fabric {
  pub readonly cast_on: List<LoopId>,
  pub readonly rows: List<Row>,
  pub readonly loops: List<Loop>,
}
  claim every at, row in @rows {
    row.is_knit_from(if at == 0 { @cast_on } else { @rows[at - 1].loops })
  }
  // The cast-on makes the first loops, in row 0 and from nothing.
  claim @cast_on.size <= @loops.size and every at, id in @cast_on {
    id == at and @loops[at].row == 0 and @loops[at].parents.size == 0
  }
  claim every at, row in @rows {
    every step in row.steps { step.is_recorded_in(@loops, at + 1) }
  }
  // No loop is lost or used twice: each has been used up once, or else is on the needle once.
  claim every id: LoopId {
    times_used(@rows, id) + times_in(needle_after(@cast_on, @rows), id) == Int(id < @loops.size)
  }

spec fn needle_after(first: [LoopId], rows: [Row]) -> [LoopId] {
  if rows.size == 0 { first } else { rows[rows.size - 1].loops }
}

spec fn times_in(ids: [LoopId], id: Int) -> Int { ids.count(other => other == id) }

spec fn times_used(rows: [Row], id: Int) -> Int { rows.sum(row => times_used_by(row.steps, id)) }

spec fn times_used_by(steps: [Step], id: Int) -> Int {
  steps.sum(step => if step.action is :hold { 0 } else { times_in(step.takes, id) })
}

// Each loop that a stitch made has the number of the stitch's row, and hangs from the loops that it
// took, in the way that the stitch says.
pub spec fn Step.is_recorded_in(self, loops: [Loop], row: Int) -> Bool {
  :work(stitch, _) = @action else return true
  every at, id in @leaves {
    id < loops.size and loops[id].row == row and stitch.value.hangs(at, @takes, loops[id].parents)
  }
}

// A row takes each loop that was on the needle once and in order, and leaves what its steps do.
pub spec fn Row.is_knit_from(self, needle: [LoopId]) -> Bool {
  @steps.flat_map(step => step.takes) == needle
    and @steps.flat_map(step => step.leaves) == @loops
    and @steps.sum(step => step.loops_made()) == @width
    and every step in @steps { step.fits_its_action() }
}

pub spec fn Step.fits_its_action(self) -> Bool {
  match @action {
    :work(stitch, _) => @takes.size == stitch.consumes and @leaves.size == stitch.produces
    :hold => @takes.size == 1 and @leaves == @takes
    :finish => @takes.size == 1 and @leaves.size == 0
  }
}

pub spec fn Step.loops_made(self) -> Int {
  if @action is :hold { 0 } else { @leaves.size }
}

Fabric is Equal

internal fn Action.consumes(self) -> Size {
  if self is :work(stitch, _) { stitch.consumes } else { 1 }
}

internal fn Action.produces(self) -> Size {
  if self is :work(stitch, _) { stitch.produces } else { 0 }
}

// Returns how many loops an action leaves on the needle.
internal spec fn Action.leaves(self) -> Int {
  if self is :hold { 1 } else { @produces() }
}

pub fn cast_on(count: Size) -> Fabric {
  claim result.rows.size == 0 and result.cast_on.size == count and result.loops.size == count

  Fabric {
    cast_on: List.filled_by(count, id => id),
    rows: [],
    loops: List.filled(count, Loop { row: 0, parents: [] }),
  }
}

// Returns the loops that are still on the needle, including any that are held.
pub fn Fabric.live_loops(self) -> [LoopId] {
  if @rows.is_empty() { @cast_on } else { @rows[@rows.size - 1].loops }
}

// Returns what each row does, step by step.
pub spec fn Fabric.actions(self) -> [[Action]] {
  @rows.map(row => row.steps.map(step => step.action))
}

// Adds a row, whose actions have to account for every live loop and make `width` new ones.
pub fn add_row(edit fabric: Fabric, actions: [Action], width: Size) {
  proved require actions.sum(action => action.consumes()) == fabric.live_loops().size
  proved require actions.sum(action => action.produces()) == width
  claim fabric.live_loops().size == actions.sum(action => action.leaves())
  claim fabric.actions() == (old fabric).actions() + [actions]
  claim fabric.cast_on == old fabric.cast_on
  claim fabric.rows.size == old fabric.rows.size + 1
  claim fabric.rows[..old fabric.rows.size] == old fabric.rows
  claim fabric.rows[old fabric.rows.size].width == width
  claim fabric.loops.size == old fabric.loops.size + width

  live = copy fabric.live_loops()
  number = fabric.rows.size + 1
  var row = Row { steps: [], loops: [], width }, used = 0
  for at, action in actions {
    invariant used == actions[..at].sum(done => done.consumes()) and used <= live.size
    invariant row.steps.flat_map(step => step.takes) == live[..used]
    invariant row.steps.flat_map(step => step.leaves) == row.loops
    invariant row.steps.map(step => step.action) == actions[..at]
    invariant row.loops.size == actions[..at].sum(done => done.leaves())
    invariant row.steps.sum(step => step.loops_made()) == actions[..at].sum(done => done.produces())
    invariant fabric.loops.size
      == old fabric.loops.size + actions[..at].sum(done => done.produces())
    invariant every step in row.steps { step.fits_its_action() }
    invariant fabric.loops[..old fabric.loops.size] == old fabric.loops
    invariant every step in row.steps { step.is_recorded_in(fabric.loops, number) }
    invariant every id: LoopId {
      times_used_by(row.steps, id) + times_in(row.loops, id)
        == times_in(live[..used], id) + Int(old fabric.loops.size <= id < fabric.loops.size)
    }

    takes = copy live[used..used + action.consumes()]
    used += action.consumes()
    leaves = match action {
      :work(stitch, _) => make_loops(edit fabric.loops, stitch.value, takes, number)
      :hold => takes
      :finish => List<LoopId>()
    }

    row.loops.extend(leaves)
    row.steps.push(Step { action, takes, leaves })
  }

  fabric.rows.push(row)
}

// Adds the loops that a stitch makes from `takes`, and returns their ids.
fn make_loops(edit loops: List<Loop>, stitch: Stitch, takes: [LoopId], row: Size) -> List<LoopId> {
  require takes.size == stitch.consumes
  claim result.size == stitch.produces and loops.size == old loops.size + stitch.produces
  claim loops[..old loops.size] == old loops
  claim every id: LoopId {
    times_in(result, id) == Int(old loops.size <= id < loops.size)
  }

  claim every at, id in result {
    id < loops.size and loops[id].row == row and stitch.hangs(at, takes, loops[id].parents)
  }

  var made = List<LoopId>()
  for at in 0..stitch.produces {
    made.push(loops.size)
    loops.push(Loop { row, parents: stitch.sources(at).map(source => takes[source]) })
  }

  made
}
