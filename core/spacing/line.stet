// The straight line that a row's path would follow if its shaping were perfectly even.
//
// A distance from the line is in loops produced times the number of sites, which keeps it whole.

import ../network { Side }
import ./moves { Move, RowTask }

pub type Line {
  task: read RowTask,
  // How many sites there are, and how many loops the shaping has to add if every leaf is kept.
  count: Size,
  change: Int,
  // For each count of loops consumed, how many are produced with all the leaves and no shaping.
  unshaped: List<Int>,
  // The change in width from each leaf that makes one and may be left out, and from all the others.
  leaf_changes: List<Int>,
  kept_change: Int,
}

// Returns none for most hopeless widths, which are the ones that would take longest to search.
pub fn Line.of(task: RowTask) -> Line? {
  // A row that works no loops isn't searched, so this has to refuse any other width for it.
  claim if result is not none and task.sites.is_empty() { task.width == 0 }

  line = Line(task)
  if line.is_plausible() { line } else { none }
}

fn Line.new(task: RowTask) -> Line {
  claim identical(result.task, task) and result.count == task.sites.size
  claim if task.sites.is_empty() { result.leaf_changes.is_empty() and result.kept_change == 0 }

  var unshaped = List.filled(task.sites.size + 1, 0), leaf_changes = List<Int>(), kept_change = 0
  for at, site in task.sites {
    if site.leaf is some(leaf) and leaf.produces != leaf.consumes {
      change = leaf.produces - leaf.consumes
      is_kept = task.keeps_open_leaves and site.is_in_open_leaf
      if is_kept { kept_change += change } else { leaf_changes.push(change) }
      unshaped[at + leaf.consumes] += change
    }

    for side in Side.all {
      ladder = site.ladder(side) else continue
      leaf_changes.push(ladder.produces)
      unshaped[at + 1] += ladder.produces
    }

    // So far, the next entry only has the change from the leaves that end there.
    unshaped[at + 1] += unshaped[at] + 1
  }

  count = task.sites.size
  Line { task, count, change: task.width - unshaped[count], unshaped, leaf_changes, kept_change }
}

fn Line.is_plausible(self) -> Bool {
  claim if result and @count == 0 and @leaf_changes.is_empty() { @task.width == @kept_change }

  change = @task.width - @count - @kept_change
  if change == 0 { return true }
  var divisor = 0, shortfall = change.abs()
  for leaf in @leaf_changes {
    divisor = divisor.gcd(leaf)
    shortfall -= max(leaf * change.sign(), 0)
  }

  var is_within_reach = shortfall <= 0
  for stitch in @task.stitches {
    if not @task.can_fit(stitch.value) { continue }
    divisor = divisor.gcd(stitch.change())
    most: i128 = stitch.change() * change.sign() * @count
    if most >= i128(shortfall) * max(stitch.consumes, 1) { is_within_reach = true }
  }

  is_within_reach and change % divisor == 0
}

// Returns the corridor to search first, in which a stitch may stray about `leeway` loops.
pub fn Line.narrowest_corridor(self, leeway: Size) -> Int {
  max(@one_stitch() + @change.abs() * leeway, @largest_swerve())
}

// Returns a corridor that has a path if there's any at all. A solution with no shaping that cancels
// out goes the wrong way by less than the largest change squared.
pub fn Line.widest_corridor(self) -> Int {
  (largest, left_out) = (@largest_change(), @leaf_changes.sum(change => change.abs()))
  (2 * (@change.abs() + left_out) + largest * largest) * @count
}

// Returns the distance that the largest stitch or leaf makes.
pub fn Line.one_stitch(self) -> Int { @largest_change() * @count }

fn Line.largest_change(self) -> Int {
  var largest = 1
  for change in @leaf_changes { largest = max(largest, change.abs()) }
  for stitch in @task.stitches {
    if @task.can_fit(stitch.value) { largest = max(largest, stitch.change().abs()) }
  }

  largest
}

// Returns the furthest that one shaping stitch takes a path from the line. In a corridor that wide,
// any mix of stitches that a plain row has room for can be put in an order that stays inside.
fn Line.largest_swerve(self) -> Int {
  var largest = 0
  for stitch in @task.stitches {
    if not @task.can_fit(stitch.value) { continue }
    largest = max(largest, (stitch.change() * @count - @change * stitch.consumes).abs())
  }

  largest
}

// Returns the fewest and the most loops that a path in a corridor has produced as it reaches a
// site.
pub fn Line.range_at(self, at: Size, corridor: Int) -> (Int, Int) {
  shaped = @change * at
  low = max(@unshaped[at] + (shaped - corridor).ceil_div(@count), 0)
  high = min(@unshaped[at] + (shaped + corridor).floor_div(@count), @task.width)
  (low, high)
}

// Measures how far the middle of a move's shaping is from the line. Everything is doubled, since
// that may be halfway across a loop. Leaving out a leaf that changes the width counts as shaping.
pub fn Line.unevenness(self, at: Size, produced: Int, move: Move) -> i128 {
  end = at + move.counts.consumes
  before = produced - @unshaped[at]
  after = produced + move.counts.produces - @unshaped[end]
  if before == after { return 0 }
  distance = i128((before + after) * @count - @change * move.doubled_middle(at))
  distance * distance * (after - before).abs()
}
