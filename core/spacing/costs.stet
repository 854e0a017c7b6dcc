// What makes one way to work a row better than another.

import ../sites { Site }
import ../stitch { Stitch }

// Costs are compared a field at a time, so the first matters most.
pub data Cost {
  // Lace and cables that can't be worked again, and leaves that can't be completed.
  ended: Int = 0,
  // Loops of lace and cables that are disturbed.
  damage: Int = 0,
  // Loops that shaping adds or removes, so that increases and decreases aren't mixed for nothing.
  shaped: Int = 0,
  // Rises as stitches from later in the list are used.
  reluctance: Int = 0,
  // The squares of the distances from where perfectly even shaping would be.
  unevenness: i128 = 0,
  // Loops that the leaves which aren't begun would have added or removed.
  left_out: Int = 0,
}

pub Cost is Ordered

pub fn Cost.plus(self, other: Cost) -> Cost {
  Cost {
    ended: @ended + other.ended,
    damage: @damage + other.damage,
    shaped: @shaped + other.shaped,
    reluctance: @reluctance + other.reluctance,
    unevenness: @unevenness + other.unevenness,
    left_out: @left_out + other.left_out,
  }
}

// Returns the cost of the shaping stitch at `index` in the list, if it ends with the last of these
// sites.
pub fn Cost.of_shaping(stitch: Stitch, index: Size, sites: [Site]) -> Cost {
  taken = sites[sites.size - stitch.consumes..]
  disturbed = taken.count(site => site.is_in_block) + taken.count(site => site.is_needed)
  splits = stitch.change() > 0 and sites[sites.size - 1].is_tied_to_next
  shaped = stitch.change().abs()
  Cost { damage: disturbed + Int(splits), shaped, reluctance: index * shaped }
}
