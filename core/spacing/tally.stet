// Counts the lace and cables that shaping ends for good.
//
// A figure is ended if it loses one of its loops, or gets a new one between two of them. It can
// only be ended once, so two decreases in one cable do less harm than one in each of two.

import ../figures { Figure }

// The figures that start at one loop. Shaping passes all of them at once.
pub type Group = [Figure]

pub fn groups_of(figures: [Figure]) -> List<Group> { figures.chunks_by(figure => figure.start) }

// The harm that shaping has done so far along a row. The figures in the groups before `passed` have
// been ended or are behind it, so they can't be counted again.
pub data Tally { passed: Size, ended: Size = 0 }

pub fn Tally.remove_loop(edit self, groups: [Group], at: Size) { @cut(groups, at + 1, at) }

// Counts a new loop that comes just before the one at a position.
pub fn Tally.add_loop(edit self, groups: [Group], at: Size) { @cut(groups, at, at) }

fn Tally.cut(edit self, groups: [Group], starts_before: Size, ends_after: Size) {
  while groups.get(@passed) is some(group) and group[0].start < starts_before {
    @ended += group.count(figure => figure.end > ends_after)
    @passed += 1
  }
}

// The values of `passed` that can be told apart as a row reaches one of its loops. Up to `least`,
// the groups are all behind that loop, and from `most` on, they haven't begun.
pub data Reach { least: Size, most: Size }

// Returns the reach at each of some positions, which are in order.
pub fn reaches_at(groups: [Group], positions: [Size]) -> List<Reach> {
  var all = List<Reach>(), least = 0, most = 0
  for at in positions {
    while groups.get(least) is some(group) and group.all(figure => figure.end <= at) { least += 1 }
    while groups.get(most) is some(group) and group[0].start < at { most += 1 }
    all.push(Reach { least, most })
  }

  all
}
