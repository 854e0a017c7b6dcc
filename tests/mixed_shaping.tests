// Where the shaping goes in a row that has both increases and decreases.

import fabric { Pattern, Row, Stitch, expand }
import /core/samples { cdd, k, k2tog, m1 }
import ./helpers { pattern_of }

// A shaping stitch, and how many worked loops come before it.
data Placed { stitch: Stitch, at: Size }

fn shaping_in(row: Row) -> List<Placed> {
  var found = List<Placed>(), at = 0
  for step in row.steps {
    :work(stitch, role) = step.action else continue
    if role is :shaping { found.push(Placed { stitch: stitch.value, at }) }
    at += stitch.consumes
  }

  found
}

fn plain_row(loops: Size, width: Size, take shaping: List<Stitch>) -> List<Placed> {
  shaping_in(expand(Pattern { ..pattern_of([[k]], loops, [width]), shaping }).rows[0])
}

test "a double decrease and an increase each go in the middle of their own share" {
  placed = plain_row(60, 59, [cdd, m1])
  expect placed.size == 2
  decrease = (placed.first_where(one => one.stitch == cdd) else panic("no cdd")).at + 1
  increase = (placed.first_where(one => one.stitch == m1) else panic("no m1")).at
  expect (18 <= decrease <= 22 and 48 <= increase <= 52)
    or (8 <= increase <= 12 and 38 <= decrease <= 42)
}

test "a row of two kinds of decrease gives the double one a double share" {
  expect plain_row(60, 57, [cdd, k2tog])
    == [Placed { stitch: cdd, at: 19 }, Placed { stitch: k2tog, at: 49 }]
}
