// Finds the cheapest path along a row, among those that stay in a corridor around its line.

import ./choices { Choice, Progress, progress }
import ./costs { Cost }
import ./line { Line }
import ./moves { Harm, Move, RowTask }
import ./shares { Shares }

pub data Path { choices: List<Choice>, cost: Cost }

// Says whether the path consumes every site, and produces the row's width.
pub spec fn Path.completes(self, task: RowTask) -> Bool {
  progress(@choices, task.sites, task.stitches)
    == Progress { consumed: task.sites.size, produced: task.width }
}

// Evenness is judged by the `shares` if there are any, and otherwise by the line.
pub fn cheapest_path(task: RowTask, line: Line, corridor: Int, shares: Shares? = none) -> Path? {
  claim if result is some(path) { path.completes(task) }

  // Most rows needn't do much harm, and less is quicker to search for.
  for harm in Harm.all {
    if not task.can_suffer(harm) { break }
    search = PathSearch { task, line, corridor, shares, harm }
    if search.work_back() is some(path) { return path }
  }

  none
}

data PathSearch { task: read RowTask, line: read Line, corridor: Int, shares: Shares?, harm: Harm }

// The best way on from each count of loops produced, starting at `low`, for one count consumed
// and one state.
type Layer {
  low: Int = 0,
  costs: List<Cost?> = [],
  best_moves: List<u32> = [],
  // Which counts have a way on. The costs say so too, but only until they're freed.
  found: ProofOnly<List<Bool>> = proof_only([]),
}
  claim @costs.size <= @found.size and every at, cost in @costs { @found[at] == (cost is not none) }

spec fn Layer.has_path(self, produced: Int) -> Bool {
  0 <= produced - @low < @found.size and @found[produced - @low]
}

// Wherever a layer has a path, its best move leads to a layer that has one too.
spec fn Layer.leads_on(self, at: Int, moves: [Move], layers: [[Layer]]) -> Bool {
  every index, is_found in @found {
    if is_found {
      index < @best_moves.size
        and moves.get(@best_moves[index]) is some(move)
        and layer_after(layers, at, move) is some(next)
        and next.has_path(@low + index + move.counts.produces)
    }
  }
}

spec fn layer_after(layers: [[Layer]], at: Int, move: Move) -> Layer? {
  try (try layers.get(at + move.counts.consumes)).get(move.next_state)
}

// Works back from the end of the row, finding the cheapest way to finish from each point.
fn PathSearch.work_back(self) -> Path? {
  claim if result is some(path) { path.completes(@task) }

  count = @task.sites.size
  var layers = List.filled(count + 1, List<Layer>())
  layers[count] = [Layer { low: @task.width, costs: [Cost {}], found: proof_only([true]) }]
  longest = @task.longest_move
  var nearest = count  // The nearest site that has a way on.
  for at in reverse 0..count {
    invariant layers.size == count + 1
      and layers[count].size == 1
      and layers[count][0].low == @task.width
      and layers[count][0].found == [true]
    invariant every earlier in 0..at { layers[earlier].size == 0 }
    invariant every done in at..count {
      every state, layer in layers[done] {
        layer.leads_on(done, @task.moves_at(done, state, @harm), layers)
      }
    }

    var states = List<Layer>()
    states.reserve(@task.count_states(at, @harm))
    for state in 0..@task.count_states(at, @harm) {
      invariant states.size == state
      invariant every done, layer in states {
        layer.leads_on(at, @task.moves_at(at, done, @harm), layers)
      }

      states.push(@layer_at(at, state, layers))
    }

    layers[at] = states
    if layers[at].any(layer => layer.costs.any(cost => cost is not none)) { nearest = at }
    if nearest >= at + longest { return none }

    // No later move reaches this far, and the costs are most of the memory.
    if at + longest <= count {
      for edit layer in layers[at + longest] { layer.costs = [] }
    }
  }

  cost = try layers[0][0].cost_from(0)
  var choices = List<Choice>(), consumed = 0, produced = 0, state = 0
  while consumed < count {
    invariant 0 <= consumed <= count and 0 <= state < layers[consumed].size
    invariant layers[consumed][state].has_path(produced)
    invariant progress(choices, @task.sites, @task.stitches) == Progress { consumed, produced }

    layer = layers[consumed][state]
    moves = @task.moves_at(consumed, state, @harm)
    move = moves[layer.best_moves[produced - layer.low]]
    @task.add_choices(edit choices, consumed, move)
    consumed += move.counts.consumes
    produced += move.counts.produces
    state = move.next_state
  }

  Path { choices, cost }
}

fn PathSearch.layer_at(self, at: Size, state: Size, layers: [List<Layer>]) -> Layer {
  claim if @task.moves_at(at, state, @harm) returns moves { result.leads_on(at, moves, layers) }

  (low, high) = @line.range_at(at, @corridor)
  moves = @task.moves_at(at, state, @harm)
  var layer = Layer { low }
  layer.costs.reserve(max(high + 1 - low, 0))
  layer.best_moves.reserve(max(high + 1 - low, 0))
  for produced in low..=high {
    var best: Cost? = none, best_move = 0
    for index, move in moves {
      invariant best is none
        or (moves.get(best_move) is some(chosen)
          and layer_after(layers, at, chosen) is some(after)
          and after.has_path(produced + chosen.counts.produces))

      next = layers[at + move.counts.consumes][move.next_state]
      rest = next.cost_from(produced + move.counts.produces) else continue
      var cost = rest.plus(move.cost)
      cost.unevenness += if @shares is some(shares) {
        shares.unevenness(at, move, rest) else continue
      } else {
        @line.unevenness(at, produced, move)
      }

      if best is some(other) and other <= cost { continue }
      best = cost
      best_move = index
    }

    layer.costs.push(best)
    layer.best_moves.push(u32(best_move))
    layer.found = proof_only(layer.found + [best is not none])
  }

  layer
}

fn Layer.cost_from(self, produced: Int) -> Cost? { try @costs.get(produced - @low) }
