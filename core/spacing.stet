// Decides which shaping stitches a row gets, and where they go.
//
// A row is a path from no loops consumed and none produced, to all of them consumed and the width
// produced. Each move along it is one loop, one block of the motif or one shaping stitch, and we
// look for the cheapest path, much as a typesetter breaks a paragraph into lines. Even shaping
// follows a straight line, so the search starts in a narrow band around that line. The band is only
// widened when it has no path, until it's wide enough to show that there's none at all.
//
// The line isn't always enough. Increases and decreases cancel out along it, and so does shaping
// with a tall block that's left out. A band that has room for a large stitch also lets small ones
// bunch up. Such a row is searched again, for a path that gives each stitch its own share.

import ./figures { Figure }
import ./network { Side }
import ./sites { Site }
import ./spacing/choices { Choice, Progress, progress }
import ./spacing/costs { Cost }
import ./spacing/moves { Harm, Move, RowTask }
import ./stitch { Stitch }

data Path { choices: List<Choice>, cost: Cost }

type Search {
  task: read RowTask,
  // For each count of loops consumed, how many are produced with all the blocks and no shaping.
  unshaped: List<Int>,
  // The change in width from each block that makes one and may be dropped, and from all the others.
  block_changes: List<Int>,
  kept_change: Int,
  // Set once it's known that the line isn't enough.
  shares: Shares? = none,
  harm: Harm = :spares,
}

// How many loops a row's shaping adds and removes in all, the same for the tall blocks that it
// leaves out, and how many loops outside its share a stitch may be.
data Shares { total: Int, left_out: Int, leeway: Size }

fn Shares.of(cost: Cost, leeway: Size) -> Shares {
  Shares { total: cost.shaped, left_out: cost.left_out, leeway }
}

fn Search.new(task: RowTask) -> Search {
  claim identical(result.task, task)
  claim if task.sites.is_empty() { result.block_changes.is_empty() and result.kept_change == 0 }

  sites = task.sites
  var unshaped = List.filled(sites.size + 1, 0), block_changes = List<Int>(), kept_change = 0
  for at, site in sites {
    if site.tall is some(block) and block.produces != block.consumes {
      change = block.produces - block.consumes
      is_kept = task.keeps_open_leaves and site.is_in_open_block
      if is_kept { kept_change += change } else { block_changes.push(change) }
      unshaped[at + block.consumes] += change
    }

    for side in Side.all {
      ladder = site.ladder(side) else continue
      block_changes.push(ladder.produces)
      unshaped[at + 1] += ladder.produces
    }

    // So far, the next entry only has the change from the blocks that end there.
    unshaped[at + 1] += unshaped[at] + 1
  }

  Search { task, unshaped, block_changes, kept_change }
}

// The best way on from each count of loops produced, starting at `low`, for one count consumed
// and one state.
type Layer {
  low: Int = 0,
  costs: List<Cost?> = [],
  best_moves: List<u32> = [],
  // Which counts have a way on. The costs say so too, but only until they're freed.
  found: ProofOnly<List<Bool>> = proof_only([]),
}
  claim @costs.size <= @found.size and every at, cost in @costs { @found[at] == (cost is not none) }

spec fn Layer.has_path(self, produced: Int) -> Bool {
  0 <= produced - @low < @found.size and @found[produced - @low]
}

// Wherever a layer has a path, its best move leads to a layer that has one too.
spec fn Layer.leads_on(self, at: Int, moves: [Move], layers: [[Layer]]) -> Bool {
  every index, is_found in @found {
    if is_found {
      index < @best_moves.size
        and moves.get(@best_moves[index]) is some(move)
        and layer_after(layers, at, move) is some(next)
        and next.has_path(@low + index + move.counts.produces)
    }
  }
}

spec fn layer_after(layers: [[Layer]], at: Int, move: Move) -> Layer? {
  try (try layers.get(at + move.counts.consumes)).get(move.next_state)
}

// Returns choices that consume every site and produce `width` loops, or none if there aren't any.
// To spare the motif, a shaping stitch may stray about `leeway` loops outside its share of the row.
// A draft doesn't share out a mixed row.
pub fn space_out(
  sites: [Site],
  figures: [Figure],
  stitches: [Frozen<Stitch>],
  width: Size,
  leeway: Size,
  keeps_open_blocks: Bool = false,
  is_draft: Bool = false,
) -> List<Choice>? {
  claim if result is some(choices) {
    progress(choices, sites, stitches) == Progress { consumed: sites.size, produced: width }
  }

  task = RowTask(sites, figures, stitches, width, keeps_open_blocks)
  var search = Search(task)
  if not search.is_plausible() { return none }
  if sites.is_empty() { return [] }

  // A solution with no shaping that cancels out goes the wrong way by less than `largest` squared,
  // so if there's any path, then there's one inside the widest band.
  largest = search.largest_change()
  change = search.change().abs()
  dropped = search.block_changes.sum(block => block.abs())
  widest = (2 * (change + dropped) + largest * largest) * sites.size
  var band = max(largest * sites.size + change * leeway, search.largest_swerve())
  loop {
    if search.cheapest_path(band) is some(path) {
      is_mixed = are_mixed(search.changes_in(path))
      if is_mixed and is_draft { return path.choices }
      if not is_mixed and search.is_spread(path, leeway) { return path.choices }
      return search.share_out(path.cost, band, leeway)
    }

    if band >= widest { return none }
    band *= 2
  }
}

// Says whether the changes that a row's shaping stitches make include an increase and a decrease.
pub fn are_mixed(changes: [Int]) -> Bool {
  changes.any(change => change > 0) and changes.any(change => change < 0)
}

// Says whether the line alone has given each of a path's shaping stitches its share.
fn Search.is_spread(self, path: Path, leeway: Size) -> Bool {
  if path.cost.shaped == 0 { return true }
  if path.cost.left_out > 0 { return false }
  shares = Shares.of(path.cost, leeway)
  var at = 0, start = 0, later = shares.total
  for choice in path.choices {
    consumes = match choice {
      :single => 1
      :block(kind) =>
        @task.sites[at].block(kind)?.consumes else panic("a path only has its sites' blocks")
      :ladder(_) => 0
      :shaping(index, _) => @task.stitches[index].consumes
    }

    if consumes > 0 { (start, at) = (at, at + consumes) }
    :shaping(index, _) = choice else continue
    share = @task.stitches[index].change().abs()
    later -= share
    if not shares.is_near(start, at, share, later, @task.sites.size) { return false }
  }

  true
}

// Says whether the loops from `start` to `end`, out of `count`, are near enough to a stitch's
// share. The shaping after it adds and removes `later` loops.
fn Shares.is_near(self, start: Int, end: Int, share: Int, later: Int, count: Size) -> Bool {
  before = @total - later - share
  before >= 0
    and (end + @leeway) * @total >= before * count
    and (start - @leeway) * @total <= (before + share) * count
}

fn Search.changes_in(self, path: Path) -> List<Int> {
  path.choices.filter_map(choice => {
    :shaping(index, _) = choice else return none
    @task.stitches[index].change()
  })
}

// Gives each stitch its own share of a row, whose cheapest path in `band` is known to have this
// cost.
fn Search.share_out(edit self, cost: Cost, band: Int, leeway: Size) -> List<Choice> {
  claim progress(result, @task.sites, @task.stitches)
    == Progress { consumed: @task.sites.size, produced: @task.width }

  if @path_near(Shares.of(cost, leeway), band, cost) is some(path) { return path.choices }

  // There's no room for the stitches near their shares, so they go as near as they can.
  @shares = Shares.of(cost, leeway: @task.sites.size)
  (@cheapest_path(band) else panic("this band had a path before")).choices
}

// Returns the cheapest path that keeps each stitch near its share, and has no more shaping.
fn Search.path_near(edit self, take shares: Shares, band: Int, cheapest: Cost) -> Path? {
  claim if result is some(path) {
    progress(path.choices, @task.sites, @task.stitches)
      == Progress { consumed: @task.sites.size, produced: @task.width }
  }

  loop {
    // Even shares can take a path further from the line, by less than one more stitch.
    @shares = shares
    path = try @cheapest_path(band + @largest_change() * @task.sites.size)

    // The leeway is a limit on sparing figures, so in a row with none it mustn't rule out a
    // favorite.
    if path.cost.reluctance > cheapest.reluctance and not @task.sites.any(site => site.is_needed) {
      return none
    }

    // If it has less shaping, then its stitches have larger shares.
    if path.cost.shaped == shares.total { return path }
    shares = Shares.of(path.cost, shares.leeway)
  }
}

// Returns how many loops the shaping has to add, if every block is kept.
fn Search.change(self) -> Int { @task.width - @unshaped[@task.sites.size] }

fn Search.largest_change(self) -> Int {
  var largest = 1
  for change in @block_changes { largest = max(largest, change.abs()) }
  for stitch in @task.stitches {
    if @task.can_fit(stitch.value) { largest = max(largest, stitch.change().abs()) }
  }

  largest
}

// Returns the furthest that one shaping stitch takes a path from the line. In a band that wide, any
// mix of stitches that a plain row has room for can be put in an order that stays inside.
fn Search.largest_swerve(self) -> Int {
  var largest = 0
  for stitch in @task.stitches {
    if not @task.can_fit(stitch.value) { continue }
    largest = max(largest, (stitch.change() * @task.sites.size - @change() * stitch.consumes).abs())
  }

  largest
}

// Rules out most hopeless widths, which are the ones that would take longest to search.
fn Search.is_plausible(self) -> Bool {
  // A row that works no loops isn't searched, so this has to refuse any other width for it.
  claim if result and @task.sites.is_empty() and @block_changes.is_empty() {
    @task.width == @kept_change
  }

  change = @task.width - @task.sites.size - @kept_change
  if change == 0 { return true }
  var divisor = 0, shortfall = change.abs()
  for block in @block_changes {
    divisor = divisor.gcd(block)
    shortfall -= max(block * change.sign(), 0)
  }

  var is_within_reach = shortfall <= 0
  for stitch in @task.stitches {
    if not @task.can_fit(stitch.value) { continue }
    divisor = divisor.gcd(stitch.change())
    most: i128 = stitch.change() * change.sign() * @task.sites.size
    if most >= i128(shortfall) * max(stitch.consumes, 1) { is_within_reach = true }
  }

  is_within_reach and change % divisor == 0
}

// Most rows needn't do much harm, and less is quicker to search for.
fn Search.cheapest_path(edit self, band: Int) -> Path? {
  claim if result is some(path) {
    progress(path.choices, @task.sites, @task.stitches)
      == Progress { consumed: @task.sites.size, produced: @task.width }
  }

  for harm in Harm.all {
    if not @task.can_suffer(harm) { break }
    @harm = harm
    if @work_back(band) is some(path) { return path }
  }

  none
}

// Works back from the end of the row, finding the cheapest way to finish from each point.
fn Search.work_back(self, band: Int) -> Path? {
  claim if result is some(path) {
    progress(path.choices, @task.sites, @task.stitches)
      == Progress { consumed: @task.sites.size, produced: @task.width }
  }

  count = @task.sites.size
  var layers = List.filled(count + 1, List<Layer>())
  layers[count] = [Layer { low: @task.width, costs: [Cost {}], found: proof_only([true]) }]
  longest = @task.longest_move
  var nearest = count  // The nearest site that has a way on.
  for at in reverse 0..count {
    invariant layers.size == count + 1
      and layers[count].size == 1
      and layers[count][0].low == @task.width
      and layers[count][0].found == [true]
    invariant every earlier in 0..at { layers[earlier].size == 0 }
    invariant every done in at..count {
      every state, layer in layers[done] {
        layer.leads_on(done, @task.moves_at(done, state, @harm), layers)
      }
    }

    var states = List<Layer>()
    states.reserve(@task.count_states(at, @harm))
    for state in 0..@task.count_states(at, @harm) {
      invariant states.size == state
      invariant every done, layer in states {
        layer.leads_on(at, @task.moves_at(at, done, @harm), layers)
      }

      states.push(@layer_at(at, state, band, layers))
    }

    layers[at] = states
    if layers[at].any(layer => layer.costs.any(cost => cost is not none)) { nearest = at }
    if nearest >= at + longest { return none }

    // No later move reaches this far, and the costs are most of the memory.
    if at + longest <= count {
      for edit layer in layers[at + longest] { layer.costs = [] }
    }
  }

  cost = try layers[0][0].cost_from(0)
  var choices = List<Choice>(), consumed = 0, produced = 0, state = 0
  while consumed < count {
    invariant 0 <= consumed <= count and 0 <= state < layers[consumed].size
    invariant layers[consumed][state].has_path(produced)
    invariant progress(choices, @task.sites, @task.stitches) == Progress { consumed, produced }

    layer = layers[consumed][state]
    moves = @task.moves_at(consumed, state, @harm)
    move = moves[layer.best_moves[produced - layer.low]]
    @task.add_choices(edit choices, consumed, move)
    consumed += move.counts.consumes
    produced += move.counts.produces
    state = move.next_state
  }

  Path { choices, cost }
}

// `band` is how far a path may be from the line, in loops produced times the number of sites.
fn Search.layer_at(self, at: Size, state: Size, band: Int, layers: [List<Layer>]) -> Layer {
  claim if @task.moves_at(at, state, @harm) returns moves { result.leads_on(at, moves, layers) }

  line = @change() * at
  low = max(@unshaped[at] + (line - band).ceil_div(@task.sites.size), 0)
  high = min(@unshaped[at] + (line + band).floor_div(@task.sites.size), @task.width)
  moves = @task.moves_at(at, state, @harm)
  var layer = Layer { low }
  layer.costs.reserve(max(high + 1 - low, 0))
  layer.best_moves.reserve(max(high + 1 - low, 0))
  for produced in low..=high {
    var best: Cost? = none, best_move = 0
    for index, move in moves {
      invariant best is none
        or (moves.get(best_move) is some(chosen)
          and layer_after(layers, at, chosen) is some(after)
          and after.has_path(produced + chosen.counts.produces))

      next = layers[at + move.counts.consumes][move.next_state]
      rest = next.cost_from(produced + move.counts.produces) else continue
      var cost = rest.plus(move.cost)
      cost.unevenness += if @shares is some(shares) {
        @shared_unevenness(at, move, shares, rest) else continue
      } else {
        @unevenness(at, produced, move)
      }

      if best is some(other) and other <= cost { continue }
      best = cost
      best_move = index
    }

    layer.costs.push(best)
    layer.best_moves.push(u32(best_move))
    layer.found = proof_only(layer.found + [best is not none])
  }

  layer
}

fn Layer.cost_from(self, produced: Int) -> Cost? { try @costs.get(produced - @low) }

// Measures how far the middle of a move's shaping is from the line. Everything is doubled, since
// that may be halfway across a loop. Dropping a block that changes the width counts as shaping.
fn Search.unevenness(self, at: Size, produced: Int, move: Move) -> i128 {
  end = at + move.counts.consumes
  before = produced - @unshaped[at]
  after = produced + move.counts.produces - @unshaped[end]
  if before == after { return 0 }
  distance = i128((before + after) * @task.sites.size - @change() * move.doubled_middle(at))
  distance * distance * (after - before).abs()
}

// Measures how far a move's shaping is from the middle of its share, or returns none if it's too
// far outside it. The tall blocks that are left out share the row among themselves in the same way.
// What comes after the move says where its shares end.
fn Search.shared_unevenness(self, at: Size, move: Move, shares: Shares, later: Cost) -> i128? {
  end = at + move.counts.consumes
  var unevenness: i128 = 0
  if move.cost.left_out > 0 and shares.left_out > 0 {
    unevenness += @off_center(at + end, move.cost.left_out, later.left_out, shares.left_out)
  }

  if move.cost.shaped > 0 {
    if not shares.is_near(at, end, move.cost.shaped, later.shaped, @task.sites.size) { return none }
    unevenness += @off_center(move.doubled_middle(at), move.cost.shaped, later.shaped, shares.total)
  }

  unevenness
}

// Weighs the distance from the middle of a share. Positions are scaled by the total, so that
// they're whole.
fn Search.off_center(self, doubled_middle: Int, share: Int, later: Int, total: Int) -> i128 {
  distance = i128((2 * (total - later) - share) * @task.sites.size - doubled_middle * total)
  distance * distance * share
}
