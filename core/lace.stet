// Tells lace from leaves.
//
// Where lace leans one way and then back, each half looks like a leaf. In `yo k ssk / k2tog k yo`,
// one widens and the other narrows. So if some leaves and the stitches between them keep their
// total width in every row, they're lace. Of two such stretches that overlap, the narrower is, and
// then the earlier.

import ./patches { Patch, Totals }

data Leaf { patch: read Patch, changes: List<Int> }

// Some leaves, by their indexes, and how many columns there are from the first to the last.
data Stretch { members: List<Size>, width: Size }

// Returns the leaves that aren't lace. They have to be in order of their columns.
pub fn without_lace(totals: [Totals], patches: [Patch]) -> List<Patch> {
  var leaves = patches.map(patch => Leaf { patch, changes: patch.changes(totals) })

  // Lace is mostly narrow, so a wide row isn't searched from end to end unless it has to be.
  var limit = 1
  while leaves.any(leaf => leaf.goes(1)) and leaves.any(leaf => leaf.goes(-1)) {
    var stretches = List<Stretch>()
    for first in 0..leaves.size {
      if stretch_from(leaves, first, totals.size, limit) is some(found) { stretches.push(found) }
    }

    if not stretches.is_empty() {
      leaves = without_narrowest(leaves, stretches)
    } else if limit < totals[0].width(0, totals[0].taken.size - 1) {
      limit *= 2
    } else {
      break
    }
  }

  leaves.map(leaf => copy leaf.patch)
}

// Says whether the leaf is ever wider than at its foot, or with a `sign` of -1, narrower.
fn Leaf.goes(self, sign: Int) -> Bool {
  var extra = 0
  for change in @changes {
    extra += change
    if extra.sign() == sign { return true }
  }

  false
}

// Returns the narrowest stretch that starts with a leaf, if it's no wider than `limit`. It leaves
// out those that are wholly above or below it.
fn stretch_from(leaves: [Leaf], first: Size, height: Size, limit: Size) -> Stretch? {
  column = leaves[first].patch.column

  // For each row, what the leaves so far add to it, and whether one goes on into the next.
  var changes = List.filled(height, 0), goes_on = List.filled(height, false)
  var low = leaves[first].patch.row, high = low
  for last in first..leaves.size {
    patch = leaves[last].patch
    if patch.column > column + limit { break }
    for at, change in leaves[last].changes { changes[patch.row + at] += change }
    goes_on[patch.row..patch.end() - 1].fill(true)
    while low > 0 and goes_on[low - 1] { low -= 1 }
    while goes_on[high] { high += 1 }
    if changes[low..=high].any(change => change != 0) { continue }

    var stretch = Stretch { members: [], width: 0 }
    for at in first..=last {
      member = leaves[at].patch
      if not (low <= member.row <= high) { continue }
      stretch.members.push(at)
      stretch.width = max(stretch.width, member.column + member.width - column)
    }

    return if stretch.width <= limit { stretch } else { none }
  }

  none
}

fn without_narrowest(take leaves: List<Leaf>, stretches: [Stretch]) -> List<Leaf> {
  from leaves

  narrowest = stretches.map(stretch => stretch.width).min()
  var is_lace = List.filled(leaves.size, false)
  for stretch in stretches {
    if stretch.width != narrowest or stretch.members.any(at => is_lace[at]) { continue }
    for at in stretch.members { is_lace[at] = true }
  }

  var kept = List<Leaf>()
  for at, leaf in take leaves {
    if not is_lace[at] { kept.push(leaf) }
  }

  kept
}
