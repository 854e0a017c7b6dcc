// Gives each shaping stitch a share of its row, in proportion to the loops that it adds or removes.

import ./choices { Choice }
import ./costs { Cost }
import ./moves { Move, RowTask }

// In a row of `count` sites, how many loops the shaping adds and removes in all, the same for the
// leaves that are left out, and how many loops outside its share a stitch may be.
pub data Shares { count: Size, total: Int, left_out: Int, leeway: Size }

// Returns the shares for a path that has this cost.
pub fn Shares.of(task: RowTask, cost: Cost, leeway: Size) -> Shares {
  Shares { count: task.sites.size, total: cost.shaped, left_out: cost.left_out, leeway }
}

// Says whether each of a row's shaping stitches is near its share.
pub fn Shares.are_met_by(self, task: RowTask, choices: [Choice]) -> Bool {
  var at = 0, start = 0, later = @total
  for choice in choices {
    consumes = match choice {
      :single => 1
      :flat => task.sites[at].flat?.consumes else panic("a path only has its sites' blocks")
      :leaf => task.sites[at].leaf?.consumes else panic("a path only has its sites' blocks")
      :ladder(_) => 0
      :shaping(index, _) => task.stitches[index].consumes
    }

    if consumes > 0 { (start, at) = (at, at + consumes) }
    :shaping(index, _) = choice else continue
    share = task.stitches[index].change().abs()
    later -= share
    if not @is_near(start, at, share, later) { return false }
  }

  true
}

// Says whether the loops from `start` to `end` are near enough to a stitch's share. The shaping
// after it adds and removes `later` loops.
fn Shares.is_near(self, start: Int, end: Int, share: Int, later: Int) -> Bool {
  before = @total - later - share
  before >= 0
    and (end + @leeway) * @total >= before * @count
    and (start - @leeway) * @total <= (before + share) * @count
}

// Measures how far a move's shaping is from the middle of its share, or returns none if it's too
// far outside it. The leaves that are left out share the row among themselves in the same way. What
// comes after the move says where its shares end.
pub fn Shares.unevenness(self, at: Size, move: Move, later: Cost) -> i128? {
  end = at + move.counts.consumes
  var unevenness: i128 = 0
  if move.cost.left_out > 0 and @left_out > 0 {
    unevenness += @off_center(at + end, move.cost.left_out, later.left_out, @left_out)
  }

  if move.cost.shaped > 0 {
    if not @is_near(at, end, move.cost.shaped, later.shaped) { return none }
    unevenness += @off_center(move.doubled_middle(at), move.cost.shaped, later.shaped, @total)
  }

  unevenness
}

// Weighs the distance from the middle of a share. Positions are scaled by the total, so that
// they're whole.
fn Shares.off_center(self, doubled_middle: Int, share: Int, later: Int, total: Int) -> i128 {
  distance = i128((2 * (total - later) - share) * @count - doubled_middle * total)
  distance * distance * share
}
