// Decides which shaping stitches a row gets, and where they go.
//
// A row is a path from no loops consumed and none produced, to all of them consumed and the width
// produced. Each move along it is one loop, one block of the motif or one shaping stitch, and we
// look for the cheapest path, much as a typesetter breaks a paragraph into lines. Even shaping
// follows a straight line, so the search starts in a narrow band around that line. The band is only
// widened when it has no path, until it's wide enough to show that there's none at all.
//
// The line isn't always enough. Increases and decreases cancel out along it, and so does shaping
// with a tall block that's left out. A band that has room for a large stitch also lets small ones
// bunch up. Such a row is searched again, for a path that gives each stitch its own share.
//
// What a move costs depends on which figures the moves before it have ended. So each point on a
// path also has a state, which says how many of the figures that lie across it are already ended.

import ./figures { Figure, Group, Reach, Tally, groups_of, reaches_at }
import ./network { Side }
import ./sites { Counts, Ladder, Site }
import ./spacing/choices { Choice, Progress, for_each_way, loses_needed, progress }
import ./spacing/costs { Cost }
import ./stitch { Stitch }

// An increase that consumes no loop needs a stitch to stand beside, so it's the `then` of a move.
// That also stops a row from growing without limit out of nothing.
data Move {
  first: Choice,
  then: Choice? = none,
  // Whether it also begins the ladder on each side of its loops, in the order of `Side.all`.
  begins_ladder: [Bool; 2] = [false, false],
  counts: Counts,
  cost: Cost,
  next_state: Size = 0,
}

data Path { choices: List<Choice>, cost: Cost }

// The most that a search may do to the figures. Only one that ends them needs more than one state.
type Harm = spares | disturbs | ends

type Search {
  sites: [Site],
  groups: List<Group>,
  // The reach at each site. A state counts the groups that have been passed, from the least.
  reaches: List<Reach>,
  stitches: [Frozen<Stitch>],
  width: Size,
  // Whether the loops of an open block may only be worked as that block.
  keeps_open_blocks: Bool,
  // For each count of loops consumed, how many are produced with all the blocks and no shaping.
  unshaped: List<Int>,
  // The change in width from each block that makes one and may be dropped, and from all the others.
  block_changes: List<Int>,
  kept_change: Int,
  has_ladders: Bool,
  has_figures: Bool,
  // Set once it's known that the line isn't enough.
  shares: Shares? = none,
  harm: Harm = :spares,
}

// How many loops a row's shaping adds and removes in all, the same for the tall blocks that it
// leaves out, and how many loops outside its share a stitch may be.
data Shares { total: Int, left_out: Int, leeway: Size }

fn Shares.of(cost: Cost, leeway: Size) -> Shares {
  Shares { total: cost.shaped, left_out: cost.left_out, leeway }
}

fn Search.new(
  sites: [Site],
  figures: [Figure],
  stitches: [Frozen<Stitch>],
  width: Size,
  keeps_open_blocks: Bool,
) -> Search {
  claim result.sites == sites and result.stitches == stitches and result.width == width
  claim if sites.is_empty() { result.block_changes.is_empty() and result.kept_change == 0 }

  var unshaped = List.filled(sites.size + 1, 0), block_changes = List<Int>(), kept_change = 0
  for at, site in sites {
    if site.tall is some(block) and block.produces != block.consumes {
      change = block.produces - block.consumes
      is_kept = keeps_open_blocks and site.is_in_open_block
      if is_kept { kept_change += change } else { block_changes.push(change) }
      unshaped[at + block.consumes] += change
    }

    for side in Side.all {
      ladder = site.ladder(side) else continue
      block_changes.push(ladder.produces)
      unshaped[at + 1] += ladder.produces
    }

    // So far, the next entry only has the change from the blocks that end there.
    unshaped[at + 1] += unshaped[at] + 1
  }

  has_ladders = sites.any(site => site.ladders.any(ladder => ladder is not none))
  groups = groups_of(figures)
  reaches = reaches_at(groups, sites.map(site => site.position))
  Search {
    sites,
    groups,
    reaches,
    stitches,
    width,
    keeps_open_blocks,
    unshaped,
    block_changes,
    kept_change,
    has_ladders,
    has_figures: has_ladders or sites.any(site => site.is_in_block or site.is_needed),
  }
}

// The best way on from each count of loops produced, starting at `low`, for one count consumed
// and one state.
type Layer {
  low: Int = 0,
  costs: List<Cost?> = [],
  best_moves: List<u32> = [],
  // Which counts have a way on. The costs say so too, but only until they're freed.
  found: ProofOnly<List<Bool>> = proof_only([]),
}
  claim @costs.size <= @found.size and every at, cost in @costs { @found[at] == (cost is not none) }

spec fn Layer.has_path(self, produced: Int) -> Bool {
  0 <= produced - @low < @found.size and @found[produced - @low]
}

// Wherever a layer has a path, its best move leads to a layer that has one too.
spec fn Layer.leads_on(self, at: Int, moves: [Move], layers: [[Layer]]) -> Bool {
  every index, is_found in @found {
    if is_found {
      index < @best_moves.size
        and moves.get(@best_moves[index]) is some(move)
        and layer_after(layers, at, move) is some(next)
        and next.has_path(@low + index + move.counts.produces)
    }
  }
}

spec fn layer_after(layers: [[Layer]], at: Int, move: Move) -> Layer? {
  try (try layers.get(at + move.counts.consumes)).get(move.next_state)
}

// Returns choices that consume every site and produce `width` loops, or none if there aren't any.
// To spare the motif, a shaping stitch may stray about `leeway` loops outside its share of the row.
// A draft doesn't share out a mixed row.
pub fn space_out(
  sites: [Site],
  figures: [Figure],
  stitches: [Frozen<Stitch>],
  width: Size,
  leeway: Size,
  keeps_open_blocks: Bool = false,
  is_draft: Bool = false,
) -> List<Choice>? {
  claim if result is some(choices) {
    progress(choices, sites, stitches) == Progress { consumed: sites.size, produced: width }
  }

  var search = Search(sites, figures, stitches, width, keeps_open_blocks)
  if not search.is_plausible() { return none }
  if sites.is_empty() { return [] }

  // A solution with no shaping that cancels out goes the wrong way by less than `largest` squared,
  // so if there's any path, then there's one inside the widest band.
  largest = search.largest_change()
  change = search.change().abs()
  dropped = search.block_changes.sum(block => block.abs())
  widest = (2 * (change + dropped) + largest * largest) * sites.size
  var band = max(largest * sites.size + change * leeway, search.largest_swerve())
  loop {
    if search.cheapest_path(band) is some(path) {
      is_mixed = are_mixed(search.changes_in(path))
      if is_mixed and is_draft { return path.choices }
      if not is_mixed and search.is_spread(path, leeway) { return path.choices }
      return search.share_out(path.cost, band, leeway)
    }

    if band >= widest { return none }
    band *= 2
  }
}

// Says whether the changes that a row's shaping stitches make include an increase and a decrease.
pub fn are_mixed(changes: [Int]) -> Bool {
  changes.any(change => change > 0) and changes.any(change => change < 0)
}

// Says whether the line alone has given each of a path's shaping stitches its share.
fn Search.is_spread(self, path: Path, leeway: Size) -> Bool {
  if path.cost.shaped == 0 { return true }
  if path.cost.left_out > 0 { return false }
  shares = Shares.of(path.cost, leeway)
  var at = 0, start = 0, later = shares.total
  for choice in path.choices {
    consumes = match choice {
      :single => 1
      :block(kind) =>
        @sites[at].block(kind)?.consumes else panic("a path only has its sites' blocks")
      :ladder(_) => 0
      :shaping(index, _) => @stitches[index].consumes
    }

    if consumes > 0 { (start, at) = (at, at + consumes) }
    :shaping(index, _) = choice else continue
    share = @stitches[index].change().abs()
    later -= share
    if not shares.is_near(start, at, share, later, @sites.size) { return false }
  }

  true
}

// Says whether the loops from `start` to `end`, out of `count`, are near enough to a stitch's
// share. The shaping after it adds and removes `later` loops.
fn Shares.is_near(self, start: Int, end: Int, share: Int, later: Int, count: Size) -> Bool {
  before = @total - later - share
  before >= 0
    and (end + @leeway) * @total >= before * count
    and (start - @leeway) * @total <= (before + share) * count
}

fn Search.changes_in(self, path: Path) -> List<Int> {
  path.choices.filter_map(choice => {
    :shaping(index, _) = choice else return none
    @stitches[index].change()
  })
}

// Gives each stitch its own share of a row, whose cheapest path in `band` is known to have this
// cost.
fn Search.share_out(edit self, cost: Cost, band: Int, leeway: Size) -> List<Choice> {
  claim progress(result, @sites, @stitches) == Progress { consumed: @sites.size, produced: @width }

  if @path_near(Shares.of(cost, leeway), band, cost) is some(path) { return path.choices }

  // There's no room for the stitches near their shares, so they go as near as they can.
  @shares = Shares.of(cost, leeway: @sites.size)
  (@cheapest_path(band) else panic("this band had a path before")).choices
}

// Returns the cheapest path that keeps each stitch near its share, and has no more shaping.
fn Search.path_near(edit self, take shares: Shares, band: Int, cheapest: Cost) -> Path? {
  claim if result is some(path) {
    progress(path.choices, @sites, @stitches)
      == Progress { consumed: @sites.size, produced: @width }
  }

  loop {
    // Even shares can take a path further from the line, by less than one more stitch.
    @shares = shares
    path = try @cheapest_path(band + @largest_change() * @sites.size)

    // The leeway is a limit on sparing figures, so in a row with none it mustn't rule out a
    // favorite.
    if path.cost.reluctance > cheapest.reluctance and not @sites.any(site => site.is_needed) {
      return none
    }

    // If it has less shaping, then its stitches have larger shares.
    if path.cost.shaped == shares.total { return path }
    shares = Shares.of(path.cost, shares.leeway)
  }
}

// Returns how many loops the shaping has to add, if every block is kept.
fn Search.change(self) -> Int { @width - @unshaped[@sites.size] }

fn Search.can_fit(self, stitch: Stitch) -> Bool {
  stitch.consumes <= @sites.size and stitch.produces <= @width
}

fn Search.largest_change(self) -> Int {
  var largest = 1
  for change in @block_changes { largest = max(largest, change.abs()) }
  for stitch in @stitches {
    if @can_fit(stitch.value) { largest = max(largest, stitch.change().abs()) }
  }

  largest
}

// Returns the furthest that one shaping stitch takes a path from the line. In a band that wide, any
// mix of stitches that a plain row has room for can be put in an order that stays inside.
fn Search.largest_swerve(self) -> Int {
  var largest = 0
  for stitch in @stitches {
    if not @can_fit(stitch.value) { continue }
    largest = max(largest, (stitch.change() * @sites.size - @change() * stitch.consumes).abs())
  }

  largest
}

// Rules out most hopeless widths, which are the ones that would take longest to search.
fn Search.is_plausible(self) -> Bool {
  // A row that works no loops isn't searched, so this has to refuse any other width for it.
  claim if result and @sites.is_empty() and @block_changes.is_empty() { @width == @kept_change }

  change = @width - @sites.size - @kept_change
  if change == 0 { return true }
  var divisor = 0, shortfall = change.abs()
  for block in @block_changes {
    divisor = divisor.gcd(block)
    shortfall -= max(block * change.sign(), 0)
  }

  var is_within_reach = shortfall <= 0
  for stitch in @stitches {
    if not @can_fit(stitch.value) { continue }
    divisor = divisor.gcd(stitch.change())
    most: i128 = stitch.change() * change.sign() * @sites.size
    if most >= i128(shortfall) * max(stitch.consumes, 1) { is_within_reach = true }
  }

  is_within_reach and change % divisor == 0
}

// Most rows needn't do much harm, and less is quicker to search for.
fn Search.cheapest_path(edit self, band: Int) -> Path? {
  claim if result is some(path) {
    progress(path.choices, @sites, @stitches)
      == Progress { consumed: @sites.size, produced: @width }
  }

  for harm in Harm.all {
    @harm = harm
    if @work_back(band) is some(path) { return path }
    if not @has_figures or (harm is :disturbs and @groups.is_empty()) { break }
  }

  none
}

// Works back from the end of the row, finding the cheapest way to finish from each point.
fn Search.work_back(self, band: Int) -> Path? {
  claim if result is some(path) {
    progress(path.choices, @sites, @stitches)
      == Progress { consumed: @sites.size, produced: @width }
  }

  count = @sites.size
  var layers = List.filled(count + 1, List<Layer>())
  layers[count] = [Layer { low: @width, costs: [Cost {}], found: proof_only([true]) }]
  longest = @longest_move()
  var nearest = count  // The nearest site that has a way on.
  for at in reverse 0..count {
    invariant layers.size == count + 1
      and layers[count].size == 1
      and layers[count][0].low == @width
      and layers[count][0].found == [true]
    invariant every earlier in 0..at { layers[earlier].size == 0 }
    invariant every done in at..count {
      every state, layer in layers[done] { layer.leads_on(done, @moves_at(done, state), layers) }
    }

    var states = List<Layer>()
    states.reserve(@count_states(at))
    for state in 0..@count_states(at) {
      invariant states.size == state
      invariant every done, layer in states { layer.leads_on(at, @moves_at(at, done), layers) }

      states.push(@layer_at(at, state, band, layers))
    }

    layers[at] = states
    if layers[at].any(layer => layer.costs.any(cost => cost is not none)) { nearest = at }
    if nearest >= at + longest { return none }

    // No later move reaches this far, and the costs are most of the memory.
    if at + longest <= count {
      for edit layer in layers[at + longest] { layer.costs = [] }
    }
  }

  cost = try layers[0][0].cost_from(0)
  var choices = List<Choice>(), consumed = 0, produced = 0, state = 0
  while consumed < count {
    invariant 0 <= consumed <= count and 0 <= state < layers[consumed].size
    invariant layers[consumed][state].has_path(produced)
    invariant progress(choices, @sites, @stitches) == Progress { consumed, produced }

    layer = layers[consumed][state]
    moves = @moves_at(consumed, state)
    move = moves[layer.best_moves[produced - layer.low]]
    @add_choices(edit choices, consumed, move)
    consumed += move.counts.consumes
    produced += move.counts.produces
    state = move.next_state
  }

  Path { choices, cost }
}

fn Search.add_choices(self, edit choices: List<Choice>, at: Size, move: Move) {
  proved require @allows(move, at)
  proved require progress(choices, @sites, @stitches) is some(before) and before.consumed == at
  claim progress(old choices, @sites, @stitches) is some(before)
    and progress(choices, @sites, @stitches) == Progress {
      consumed: at + move.counts.consumes,
      produced: before.produced + move.counts.produces,
    }

  if @ladder_begun(at, move, :right) is some(ladder) { choices.push(:ladder(ladder)) }
  choices.push(move.first)
  if @ladder_begun(at, move, :left) is some(ladder) { choices.push(:ladder(ladder)) }
  if move.then is some(choice) { choices.push(choice) }
}

fn Search.count_states(self, at: Size) -> Size {
  if @harm is :ends { @reaches[at].most - @reaches[at].least + 1 } else { 1 }
}

fn Search.longest_move(self) -> Size {
  var longest: Size = 1
  for stitch in @stitches { longest = max(longest, stitch.consumes) }
  for site in @sites {
    longest = max(longest, max(site.flat?.consumes else 0, site.tall?.consumes else 0))
  }

  longest
}

// `band` is how far a path may be from the line, in loops produced times the number of sites.
fn Search.layer_at(self, at: Size, state: Size, band: Int, layers: [List<Layer>]) -> Layer {
  claim if @moves_at(at, state) returns moves { result.leads_on(at, moves, layers) }

  line = @change() * at
  low = max(@unshaped[at] + (line - band).ceil_div(@sites.size), 0)
  high = min(@unshaped[at] + (line + band).floor_div(@sites.size), @width)
  moves = @moves_at(at, state)
  var layer = Layer { low }
  layer.costs.reserve(max(high + 1 - low, 0))
  layer.best_moves.reserve(max(high + 1 - low, 0))
  for produced in low..=high {
    var best: Cost? = none, best_move = 0
    for index, move in moves {
      invariant best is none
        or (moves.get(best_move) is some(chosen)
          and layer_after(layers, at, chosen) is some(after)
          and after.has_path(produced + chosen.counts.produces))

      next = layers[at + move.counts.consumes][move.next_state]
      rest = next.cost_from(produced + move.counts.produces) else continue
      var cost = rest.plus(move.cost)
      cost.unevenness += if @shares is some(shares) {
        @shared_unevenness(at, move, shares, rest) else continue
      } else {
        @unevenness(at, produced, move)
      }

      if best is some(other) and other <= cost { continue }
      best = cost
      best_move = index
    }

    layer.costs.push(best)
    layer.best_moves.push(u32(best_move))
    layer.found = proof_only(layer.found + [best is not none])
  }

  layer
}

fn Layer.cost_from(self, produced: Int) -> Cost? { try @costs.get(produced - @low) }

// Measures how far the middle of a move's shaping is from the line. Everything is doubled, since
// that may be halfway across a loop. Dropping a block that changes the width counts as shaping.
fn Search.unevenness(self, at: Size, produced: Int, move: Move) -> i128 {
  end = at + move.counts.consumes
  before = produced - @unshaped[at]
  after = produced + move.counts.produces - @unshaped[end]
  if before == after { return 0 }
  distance = i128((before + after) * @sites.size - @change() * move.doubled_middle(at))
  distance * distance * (after - before).abs()
}

// Measures how far a move's shaping is from the middle of its share, or returns none if it's too
// far outside it. The tall blocks that are left out share the row among themselves in the same way.
// What comes after the move says where its shares end.
fn Search.shared_unevenness(self, at: Size, move: Move, shares: Shares, later: Cost) -> i128? {
  end = at + move.counts.consumes
  var unevenness: i128 = 0
  if move.cost.left_out > 0 and shares.left_out > 0 {
    unevenness += @off_center(at + end, move.cost.left_out, later.left_out, shares.left_out)
  }

  if move.cost.shaped > 0 {
    if not shares.is_near(at, end, move.cost.shaped, later.shaped, @sites.size) { return none }
    unevenness += @off_center(move.doubled_middle(at), move.cost.shaped, later.shaped, shares.total)
  }

  unevenness
}

// Weighs the distance from the middle of a share. Positions are scaled by the total, so that
// they're whole.
fn Search.off_center(self, doubled_middle: Int, share: Int, later: Int, total: Int) -> i128 {
  distance = i128((2 * (total - later) - share) * @sites.size - doubled_middle * total)
  distance * distance * share
}

// Returns twice the position of the middle of the move's shaping, if the move starts at `at`.
fn Move.doubled_middle(self, at: Size) -> Int {
  end = at + @counts.consumes
  if @then is none { at + end } else { 2 * end }
}

// Says whether a move's choices fit at a site, and add up to its counts.
spec fn Search.allows(self, move: Move, at: Int) -> Bool {
  first =
    Progress { consumed: at, produced: 0 }.after(move.first, @sites, @stitches) else return false
  end = if move.then is some(choice) { first.after(choice, @sites, @stitches) } else { first }
  end is some(done)
    and done.consumed == at + move.counts.consumes
    and @loops_from_ladder(at, move, :right) is some(right)
    and @loops_from_ladder(at, move, :left) is some(left)
    and right + done.produced + left == move.counts.produces
}

// Returns how many loops a move gets from a ladder, or none if it begins one that isn't there.
spec fn Search.loops_from_ladder(self, at: Int, move: Move, side: Side) -> Int? {
  if not move.begins_ladder[Int(side)] { return 0 }
  site = try @sites.get(if side is :right { at } else { at + move.counts.consumes - 1 })
  (try site.ladder(side)).produces
}

spec fn Search.allows_without_ladders(self, moves: [Move], at: Int) -> Bool {
  every move in moves { @allows(move, at) and move.begins_ladder == [false, false] }
}

fn Search.moves_at(self, at: Size, state: Size) -> List<Move> {
  claim every move in result { @allows(move, at) }

  site = @sites[at]
  var moves = List<Move>()
  moves.reserve(2 + 2 * @stitches.size)
  if site.tall is some(counts) {
    moves.push(Move { first: :block(:tall), counts, cost: Cost {} })
  }

  if site.flat is some(counts) {
    moves.push(Move { first: :block(:flat), counts, cost: Cost {} })
  }

  if @harm is not :spares or not site.is_in_block {
    moves.push(Move {
      first: :single,
      counts: Counts { consumes: 1, produces: 1 },
      cost: Cost { damage: Int(site.is_in_block) },
    })
  }

  hosts = moves.size
  for index, stitch in @stitches {
    if stitch.consumes > site.room or not @can_fit(stitch.value) { continue }
    if stitch.consumes > 0 {
      counts = Counts { consumes: stitch.consumes, produces: stitch.produces }
      cost = Cost.of_shaping(stitch.value, index, @sites[..at + stitch.consumes])
      if @harm is :spares and cost.damage > 0 { continue }
      for_each_way(stitch.value, @sites[at..], way => {
        moves.push(Move { first: :shaping(index, way), counts, cost })
      })

      continue
    }

    for host in 0..hosts {
      var move = moves[host]
      move.then = :shaping(index, :adds_after)
      move.counts.produces += stitch.produces
      end = at + move.counts.consumes
      move.cost = move.cost.plus(Cost.of_shaping(stitch.value, index, @sites[..end]))
      if @harm is not :spares or move.cost.damage == 0 { moves.push(move) }
    }
  }

  if @keeps_open_blocks { moves.retain(move => not @cuts_open_block(at, move)) }
  if @harm is not :spares { @count_ended_by(edit moves, at, state) }
  if not @block_changes.is_empty() {
    for edit move in moves { move.cost.left_out = @left_out_by(at, move) }
  }

  if @has_ladders { @add_ladders(edit moves, at) }
  moves
}

// Notes how many figures each move ends, and the state that it leads to.
fn Search.count_ended_by(self, edit moves: List<Move>, at: Size, state: Size) {
  proved require @allows_without_ladders(moves, at)
  claim @allows_without_ladders(moves, at)

  for edit move in moves {
    // A move that disturbs no figure can't end one.
    var tally = Tally { passed: @reaches[at].least + state }
    if move.cost.damage > 0 { @count_ended(edit tally, at, move) }
    move.cost.ended = tally.ended
    if @reaches.get(at + move.counts.consumes) is some(next) {
      move.next_state = max(tally.passed - next.least, 0)
    }
  }

  if @harm is not :ends { moves.retain(move => move.cost.ended == 0) }
}

// Returns the loops that would be added or removed by the tall blocks which a move doesn't begin,
// apart from ladders.
fn Search.left_out_by(self, at: Size, move: Move) -> Int {
  var loops = 0
  for site in @sites[at..at + move.counts.consumes] {
    if site.tall is some(block) and not site.is_in_open_block and move.first is not :block(:tall) {
      loops += (block.produces - block.consumes).abs()
    }
  }

  loops
}

// Adds a copy of each move that also begins the ladder on its right, its left or both.
fn Search.add_ladders(self, edit moves: List<Move>, at: Size) {
  proved require @allows_without_ladders(moves, at)
  claim every move in moves { @allows(move, at) }

  for side in Side.all {
    for index in 0..moves.size {
      ladder = @sites[moves[index].outer_site(at, side)].ladder(side) else continue
      var move = moves[index]
      move.begins_ladder[Int(side)] = true
      move.counts.produces += ladder.produces
      moves.push(move)
    }
  }

  for edit move in moves {
    move.cost = move.cost.plus(@cost_of_skipped_ladders(at, move))
  }

  if @harm is :spares { moves.retain(move => move.cost.damage == 0) }
}

// Each ladder that a move passes without beginning it is left out, and counts as a loop of damage.
fn Search.cost_of_skipped_ladders(self, at: Size, move: Move) -> Cost {
  var cost = Cost {}
  for site in at..at + move.counts.consumes {
    for side in Side.all {
      ladder = @sites[site].ladder(side) else continue
      if move.begins_ladder[Int(side)] and site == move.outer_site(at, side) { continue }
      cost.damage += 1
      cost.left_out += ladder.produces
    }
  }

  cost
}

fn Search.ladder_begun(self, at: Size, move: Move, side: Side) -> Ladder? {
  if not move.begins_ladder[Int(side)] { return none }
  @sites[move.outer_site(at, side)].ladder(side)
}

// Returns the outermost site that a move consumes on one side, if it starts at `at`.
fn Move.outer_site(self, at: Size, side: Side) -> Int {
  if side is :right { at } else { at + @counts.consumes - 1 }
}

fn Search.count_ended(self, edit tally: Tally, at: Size, move: Move) {
  taken = @sites[at..at + move.counts.consumes]
  (start, end) = (taken[0].position, taken[taken.size - 1].position + 1)
  match move.first {
    :block(_) | :ladder(_) => {}
    :single => if taken[0].is_in_open_block { tally.remove_loop(@groups, start) }
    :shaping(index, way) => {
      stitch = @stitches[index]
      if way is :adds_before { tally.add_loop(@groups, start) }
      for offset, site in taken {
        if site.is_in_open_block or loses_needed(stitch.value, way, taken, offset) {
          tally.remove_loop(@groups, site.position)
        }
      }

      if way is :adds_after { tally.add_loop(@groups, end) }
    }
  }

  if move.then is not none { tally.add_loop(@groups, end) }
}

fn Search.cuts_open_block(self, at: Size, move: Move) -> Bool {
  move.first is not :block(_)
    and @sites[at..at + move.counts.consumes].any(site => site.is_in_open_block)
}
