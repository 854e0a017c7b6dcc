// Tells lace from leaves.
//
// Where lace leans one way and then back, each half looks like a leaf. In `yo k ssk / k2tog k yo`,
// one widens and the other narrows. So if some leaves and the stitches between them keep their
// total width in every row, they're lace. Of two such stretches that overlap, the narrower is, and
// then the earlier.

import ./regions { Region, Totals }

// `extras` has how many more loops than it took the leaf has after each row but its last.
data Leaf { region: Region, extras: List<Int> }

// Some leaves, by their indexes, and how many columns there are from the first to the last.
data Stretch { members: List<Size>, width: Size }

// Returns the leaves that aren't lace. They have to be in order of their columns.
pub fn without_lace(totals: [Totals], take regions: List<Region>) -> List<Region> {
  var leaves = List<Leaf>()
  for region in take regions {
    leaves.push(Leaf { extras: extras_of(region.changes(totals)), region })
  }

  // Lace is mostly narrow, so a wide row isn't searched from end to end unless it has to be.
  var limit = 8
  loop {
    most = most_that_cancels(leaves, totals.size)
    if most.all(loops => loops == 0) { break }
    var stretches = List<Stretch>()
    for first in 0..leaves.size {
      if stretch_from(leaves, first, most, limit) is some(found) { stretches.push(found) }
    }

    if not stretches.is_empty() {
      leaves = without_narrowest(leaves, stretches)
    } else if limit < totals[0].width(0, totals[0].taken.size - 1) {
      limit *= 8
    } else {
      break
    }
  }

  var kept = List<Region>()
  for leaf in take leaves { kept.push(take leaf.region) }
  kept
}

fn extras_of(take changes: List<Int>) -> List<Int> {
  for at in 1..changes.size { changes[at] += changes[at - 1] }
  changes.truncate(changes.size - 1)
  changes
}

// Returns, for each row, how many extra loops the leaves that narrow could cancel of those that
// widen.
fn most_that_cancels(leaves: [Leaf], height: Size) -> List<Int> {
  var wider = List.filled(height, 0), narrower = List.filled(height, 0)
  for leaf in leaves {
    for at, extra in leaf.extras {
      row = leaf.region.row + at
      if extra > 0 { wider[row] += extra } else { narrower[row] -= extra }
    }
  }

  List.filled_by(height, row => min(wider[row], narrower[row]))
}

// Returns the narrowest stretch that starts with a leaf, if it's no wider than `limit`. It leaves
// out those that are wholly above or below it.
fn stretch_from(leaves: [Leaf], first: Size, most: [Int], limit: Size) -> Stretch? {
  column = leaves[first].region.column

  // After each row, the extra loops of the leaves so far, and whether any of them is open.
  var extras = List.filled(most.size, 0), is_open = List.filled(most.size, false)
  var low = leaves[first].region.row, high = low
  for last in first..leaves.size {
    region = leaves[last].region
    if region.column > column + limit { break }
    for at, extra in leaves[last].extras {
      extras[region.row + at] += extra
      is_open[region.row + at] = true
    }

    while low > 0 and is_open[low - 1] { low -= 1 }
    while is_open[high] { high += 1 }
    for row in max(low, region.row)..min(high, region.end()) {
      if extras[row].abs() > most[row] { return none }
    }

    if extras[low..high].any(extra => extra != 0) { continue }

    var stretch = Stretch { members: [], width: 0 }
    for at in first..=last {
      member = leaves[at].region
      if not (low <= member.row < high) { continue }
      stretch.members.push(at)
      stretch.width = max(stretch.width, member.column + member.width - column)
    }

    return if stretch.width <= limit { stretch } else { none }
  }

  none
}

fn without_narrowest(take leaves: List<Leaf>, stretches: [Stretch]) -> List<Leaf> {
  narrowest = stretches.map(stretch => stretch.width).min()
  var is_lace = List.filled(leaves.size, false)
  for stretch in stretches {
    if stretch.width != narrowest or stretch.members.any(at => is_lace[at]) { continue }
    for at in stretch.members { is_lace[at] = true }
  }

  var kept = List<Leaf>()
  for at, leaf in take leaves {
    if not is_lace[at] { kept.push(leaf) }
  }

  kept
}
