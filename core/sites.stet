// Describes the loops that a row works, for the search that shapes it.

import ./blocks { Column, Counts }
import ./network { Side }

// What the search needs to know about one of the loops that the row works.
pub data Site {
  // Where the loop is on the needle, counted as the figures are.
  position: Size = 0,
  // The most loops that a stitch which starts here may consume.
  room: Size,
  // The lace or cable that starts here in this row, and the row of a leaf that does.
  flat: Counts? = none,
  leaf: Counts? = none,
  // The ladder that may begin on each side of this loop, in the order of `Side.all`.
  ladders: [Ladder?; 2] = [none, none],
  is_in_block: Bool = false,
  // Whether that block was begun in an earlier row.
  is_in_open_leaf: Bool = false,
  // Whether lace or a cable needs this loop, in this row or another.
  is_needed: Bool = false,
  // Whether it also needs the next loop to stay right beside this one.
  is_tied_to_next: Bool = false,
}

pub fn Site.ladder(self, side: Side) -> Ladder? { @ladders[Int(side)] }

// The first row of a dropped stitch, which consumes nothing.
pub data Ladder { origin: Size, column: Column, produces: Size }
