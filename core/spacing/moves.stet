// Lists the moves that a path may make from each site of a row, and what they cost.
//
// What a move costs depends on which figures the moves before it have ended. So each point on a
// path also has a state, which says how many of the figures that lie across it are already ended.

import ../blocks { Counts }
import ../figures { Figure }
import ../network { Side }
import ../sites { Ladder, Site }
import ../stitch { Stitch }
import ./choices { Choice, Progress, for_each_way, loses_needed, progress }
import ./costs { Cost }
import ./tally { Group, Reach, Tally, groups_of, reaches_at }

// An increase that consumes no loop needs a stitch to stand beside, so it's the `then` of a move.
// That also stops a row from growing without limit out of nothing.
pub data Move {
  first: Choice,
  then: Choice? = none,
  // Whether it also begins the ladder on each side of its loops, in the order of `Side.all`.
  begins_ladder: [Bool; 2] = [false, false],
  counts: Counts,
  cost: Cost,
  next_state: Size = 0,
}

// The most that a search may do to the figures. Only one that ends them needs more than one state.
pub type Harm = spares | disturbs | ends

// A row that has to be shaped.
pub type RowTask {
  pub readonly sites: [Site],
  pub readonly stitches: [Frozen<Stitch>],
  pub readonly width: Size,
  // Whether the loops of an open leaf may only be worked as that leaf.
  pub readonly keeps_open_leaves: Bool,
  // The most sites that one move consumes.
  pub readonly longest_move: Size,
  groups: List<Group>,
  // The reach at each site. A state counts the groups that have been passed, from the least.
  reaches: List<Reach>,
  has_new_leaves: Bool,
  has_ladders: Bool,
  has_figures: Bool,
}

pub fn RowTask.new(
  sites: [Site],
  figures: [Figure],
  stitches: [Frozen<Stitch>],
  width: Size,
  keeps_open_leaves: Bool,
) -> RowTask {
  claim result.sites == sites and result.stitches == stitches and result.width == width

  var longest_move: Size = 1, has_new_leaves = false, has_ladders = false
  for stitch in stitches { longest_move = max(longest_move, stitch.consumes) }
  for site in sites {
    longest_move = max(longest_move, max(site.flat?.consumes else 0, site.leaf?.consumes else 0))
    if site.leaf is not none and not site.is_in_open_leaf { has_new_leaves = true }
    if site.ladders.any(ladder => ladder is not none) { has_ladders = true }
  }

  groups = groups_of(figures)
  reaches = reaches_at(groups, sites.map(site => site.position))
  RowTask {
    sites,
    stitches,
    width,
    keeps_open_leaves,
    longest_move,
    groups,
    reaches,
    has_new_leaves,
    has_ladders,
    has_figures: has_ladders or sites.any(site => site.is_in_block or site.is_needed),
  }
}

// Says whether the row has anything that a search could harm in this way.
pub fn RowTask.can_suffer(self, harm: Harm) -> Bool {
  match harm {
    :spares => true
    :disturbs => @has_figures
    :ends => @has_figures and not @groups.is_empty()
  }
}

pub fn RowTask.count_states(self, at: Size, harm: Harm) -> Size {
  if harm is :ends { @reaches[at].most - @reaches[at].least + 1 } else { 1 }
}

pub fn RowTask.can_fit(self, stitch: Stitch) -> Bool {
  stitch.consumes <= @sites.size and stitch.produces <= @width
}

pub fn RowTask.moves_at(self, at: Size, state: Size, harm: Harm) -> List<Move> {
  claim every move in result { @allows(move, at) }

  site = @sites[at]
  var moves = List<Move>()
  moves.reserve(2 + 2 * @stitches.size)
  if site.leaf is some(counts) { moves.push(Move { first: :leaf, counts, cost: Cost {} }) }

  if site.flat is some(counts) { moves.push(Move { first: :flat, counts, cost: Cost {} }) }

  if harm is not :spares or not site.is_in_block {
    moves.push(Move {
      first: :single,
      counts: Counts { consumes: 1, produces: 1 },
      cost: Cost { damage: Int(site.is_in_block) },
    })
  }

  hosts = moves.size
  for index, stitch in @stitches {
    if stitch.consumes > site.room or not @can_fit(stitch.value) { continue }
    if stitch.consumes > 0 {
      counts = Counts { consumes: stitch.consumes, produces: stitch.produces }
      cost = Cost.of_shaping(stitch.value, index, @sites[..at + stitch.consumes])
      if harm is :spares and cost.damage > 0 { continue }
      for_each_way(stitch.value, @sites[at..], way => {
        invariant @allows_without_ladders(moves, at)

        moves.push(Move { first: :shaping(index, way), counts, cost })
      })

      continue
    }

    for host in 0..hosts {
      var move = moves[host]
      move.then = :shaping(index, :adds_after)
      move.counts.produces += stitch.produces
      end = at + move.counts.consumes
      move.cost = move.cost.plus(Cost.of_shaping(stitch.value, index, @sites[..end]))
      if harm is not :spares or move.cost.damage == 0 { moves.push(move) }
    }
  }

  if @keeps_open_leaves { moves.retain(move => not @cuts_open_leaf(at, move)) }
  if harm is not :spares { @count_ended_by(edit moves, at, state) }
  if harm is :disturbs { moves.retain(move => move.cost.ended == 0) }
  if @has_new_leaves {
    for edit move in moves { move.cost.left_out = @left_out_by(at, move) }
  }

  if @has_ladders { @add_ladders(edit moves, at, harm) }
  moves
}

fn RowTask.cuts_open_leaf(self, at: Size, move: Move) -> Bool {
  move.first is :single | :shaping(_, _)
    and @sites[at..at + move.counts.consumes].any(site => site.is_in_open_leaf)
}

// Notes how many figures each move ends, and the state that it leads to.
fn RowTask.count_ended_by(self, edit moves: [Move], at: Size, state: Size) {
  proved require @allows_without_ladders(moves, at)
  claim @allows_without_ladders(moves, at)

  for edit move in moves {
    // A move that disturbs no figure can't end one.
    var tally = Tally { passed: @reaches[at].least + state }
    if move.cost.damage > 0 { @count_ended(edit tally, at, move) }
    move.cost.ended = tally.ended
    if @reaches.get(at + move.counts.consumes) is some(next) {
      move.next_state = max(tally.passed - next.least, 0)
    }
  }
}

fn RowTask.count_ended(self, edit tally: Tally, at: Size, move: Move) {
  taken = @sites[at..at + move.counts.consumes]
  (start, end) = (taken[0].position, taken[taken.size - 1].position + 1)
  match move.first {
    :flat | :leaf | :ladder(_) => {}
    :single => if taken[0].is_in_open_leaf { tally.remove_loop(@groups, start) }
    :shaping(index, way) => {
      stitch = @stitches[index]
      if way is :adds_before { tally.add_loop(@groups, start) }
      for offset, site in taken {
        if site.is_in_open_leaf or loses_needed(stitch.value, way, taken, offset) {
          tally.remove_loop(@groups, site.position)
        }
      }

      if way is :adds_after { tally.add_loop(@groups, end) }
    }
  }

  if move.then is not none { tally.add_loop(@groups, end) }
}

// Returns the loops that would be added or removed by the leaves which a move doesn't begin, apart
// from ladders.
fn RowTask.left_out_by(self, at: Size, move: Move) -> Int {
  var loops = 0
  for site in @sites[at..at + move.counts.consumes] {
    if site.leaf is some(leaf) and not site.is_in_open_leaf and move.first is not :leaf {
      loops += (leaf.produces - leaf.consumes).abs()
    }
  }

  loops
}

// Adds a copy of each move that also begins the ladder on its right, its left or both.
fn RowTask.add_ladders(self, edit moves: List<Move>, at: Size, harm: Harm) {
  proved require @allows_without_ladders(moves, at)
  claim every move in moves { @allows(move, at) }

  @add_ladder_on(edit moves, at, :right)
  @add_ladder_on(edit moves, at, :left)
  for edit move in moves {
    move.cost = move.cost.plus(@cost_of_skipped_ladders(at, move))
  }

  if harm is :spares { moves.retain(move => move.cost.damage == 0) }
}

fn RowTask.add_ladder_on(self, edit moves: List<Move>, at: Size, side: Side) {
  proved require every move in moves { @allows(move, at) and not move.begins(side) }
  claim every move in moves { @allows(move, at) }
  claim every other: Side {
    if other != side and (old moves).all(move => not move.begins(other)) {
      moves.all(move => not move.begins(other))
    }
  }

  for index in 0..moves.size {
    ladder = @sites[moves[index].outer_site(at, side)].ladder(side) else continue
    var move = moves[index]
    move.begins_ladder[Int(side)] = true
    move.counts.produces += ladder.produces
    moves.push(move)
  }
}

// Each ladder that a move passes without beginning it is left out, and counts as a loop of damage.
fn RowTask.cost_of_skipped_ladders(self, at: Size, move: Move) -> Cost {
  var cost = Cost {}
  for site in at..at + move.counts.consumes {
    for side in Side.all {
      ladder = @sites[site].ladder(side) else continue
      if move.begins(side) and site == move.outer_site(at, side) { continue }
      cost.damage += 1
      cost.left_out += ladder.produces
    }
  }

  cost
}

fn RowTask.ladder_begun(self, at: Size, move: Move, side: Side) -> Ladder? {
  if not move.begins(side) { return none }
  @sites[move.outer_site(at, side)].ladder(side)
}

fn Move.begins(self, side: Side) -> Bool { @begins_ladder[Int(side)] }

// Returns the outermost site that a move consumes on one side, if it starts at `at`.
fn Move.outer_site(self, at: Size, side: Side) -> Int {
  if side is :right { at } else { at + @counts.consumes - 1 }
}

pub fn RowTask.add_choices(self, edit choices: List<Choice>, at: Size, move: Move) {
  proved require @allows(move, at)
  proved require progress(choices, @sites, @stitches) is some(before) and before.consumed == at
  claim progress(old choices, @sites, @stitches) is some(before)
    and progress(choices, @sites, @stitches) == Progress {
      consumed: at + move.counts.consumes,
      produced: before.produced + move.counts.produces,
    }

  if @ladder_begun(at, move, :right) is some(ladder) { choices.push(:ladder(ladder)) }
  choices.push(move.first)
  if @ladder_begun(at, move, :left) is some(ladder) { choices.push(:ladder(ladder)) }
  if move.then is some(choice) { choices.push(choice) }
}

// Returns twice the position of the middle of the move's shaping, if the move starts at `at`.
pub fn Move.doubled_middle(self, at: Size) -> Int {
  end = at + @counts.consumes
  if @then is none { at + end } else { 2 * end }
}

// Says whether a move's choices fit at a site, and add up to its counts.
pub spec fn RowTask.allows(self, move: Move, at: Int) -> Bool {
  first =
    Progress { consumed: at, produced: 0 }.after(move.first, @sites, @stitches) else return false
  end = if move.then is some(choice) { first.after(choice, @sites, @stitches) } else { first }
  end is some(done)
    and done.consumed == at + move.counts.consumes
    and @loops_from_ladder(at, move, :right) is some(right)
    and @loops_from_ladder(at, move, :left) is some(left)
    and right + done.produced + left == move.counts.produces
}

// Returns how many loops a move gets from a ladder, or none if it begins one that isn't there.
spec fn RowTask.loops_from_ladder(self, at: Int, move: Move, side: Side) -> Int? {
  if not move.begins(side) { return 0 }
  site = try @sites.get(if side is :right { at } else { at + move.counts.consumes - 1 })
  (try site.ladder(side)).produces
}

spec fn RowTask.allows_without_ladders(self, moves: [Move], at: Int) -> Bool {
  every move in moves {
    @allows(move, at) and not move.begins(:right) and not move.begins(:left)
  }
}
