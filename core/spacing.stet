// Decides which shaping stitches a row gets, and where they go.
//
// A row is a path from no loops consumed and none produced, to all of them consumed and the width
// produced. Each move along it is one loop, one block of the motif or one shaping stitch, and we
// look for the cheapest path, much as a typesetter breaks a paragraph into lines. Even shaping
// follows a straight line, so the search starts in a narrow corridor around that line. The corridor
// is only widened when it has no path, until it's wide enough to show that there's none at all.
//
// The line isn't always enough. Increases and decreases cancel out along it, and so does shaping
// with a leaf that's left out. A corridor that has room for a large stitch also lets small ones
// bunch up. Such a row is searched again, for a path that gives each stitch its own share.

import ./figures { Figure }
import ./sites { Site }
import ./spacing/choices { Choice, Progress, progress }
import ./spacing/costs { Cost }
import ./spacing/line { Line }
import ./spacing/moves { RowTask }
import ./spacing/paths { Path, cheapest_path }
import ./spacing/shares { Shares }
import ./stitch { Stitch }

// Returns choices that consume every site and produce `width` loops, or none if there aren't any.
// To spare the motif, a shaping stitch may stray about `leeway` loops outside its share of the row.
// A draft doesn't share out a mixed row.
pub fn space_out(
  sites: [Site],
  figures: [Figure],
  stitches: [Frozen<Stitch>],
  width: Size,
  leeway: Size,
  keeps_open_leaves: Bool = false,
  is_draft: Bool = false,
) -> List<Choice>? {
  claim if result is some(choices) {
    progress(choices, sites, stitches) == Progress { consumed: sites.size, produced: width }
  }

  task = RowTask(sites, figures, stitches, width, keeps_open_leaves)
  line = try Line.of(task)
  if sites.is_empty() { return [] }

  var corridor = line.narrowest_corridor(leeway)
  loop {
    if cheapest_path(task, line, corridor) is some(path) {
      is_mixed = are_mixed(changes_in(task, path))
      if is_mixed and is_draft { return path.choices }
      if not is_mixed and is_spread(task, path, leeway) { return path.choices }
      return share_out(task, line, corridor, path.cost, leeway).choices
    }

    if corridor >= line.widest_corridor() { return none }
    corridor *= 2
  }
}

// Says whether the changes that a row's shaping stitches make include an increase and a decrease.
pub fn are_mixed(changes: [Int]) -> Bool {
  changes.any(change => change > 0) and changes.any(change => change < 0)
}

fn changes_in(task: RowTask, path: Path) -> List<Int> {
  path.choices.filter_map(choice => {
    :shaping(index, _) = choice else return none
    task.stitches[index].change()
  })
}

// Says whether the line alone has given each of a path's shaping stitches its share.
fn is_spread(task: RowTask, path: Path, leeway: Size) -> Bool {
  if path.cost.shaped == 0 { return true }
  path.cost.left_out == 0 and Shares.of(task, path.cost, leeway).are_met_by(task, path.choices)
}

// Gives each stitch its own share of a row, given the cost of its cheapest path in a corridor.
fn share_out(task: RowTask, line: Line, corridor: Int, cheapest: Cost, leeway: Size) -> Path {
  claim result.completes(task)

  // Even shares can take a path further from the line, by less than one more stitch.
  wider = corridor + line.one_stitch()
  var shares = Shares.of(task, cheapest, leeway)
  while cheapest_path(task, line, wider, shares) is some(path) {
    // The leeway is a limit on sparing figures, so in a row with none it mustn't rule out a
    // favorite.
    if path.cost.reluctance > cheapest.reluctance and not task.sites.any(site => site.is_needed) {
      break
    }

    // If it has less shaping, then its stitches have larger shares.
    if path.cost.shaped == shares.total { return path }
    shares = Shares.of(task, path.cost, leeway)
  }

  // There's no room for the stitches near their shares, so they go as near as they can.
  anywhere = Shares.of(task, cheapest, leeway: task.sites.size)
  cheapest_path(task, line, corridor, anywhere) else panic("this corridor had a path before")
}
