// The examples in README.md give what it shows.

import fabric { Pattern, Stitch, chart, expand }
import /core/samples { c4, k, k2tog, p, yo }
import /tests/support/examples { sleeve, small_leaf }
import /tests/support/helpers { pattern_of, written }

test "the example in README.md is charted as it shows" {
  p2tog = Stitch("p2tog", '%', consumes: 2, produces: 1)
  motif: List<List<Stitch>> = [[p, p, c4, yo, k2tog], [p, p, k, k, k, k, k, k]]
  knitted = expand(Pattern { ..pattern_of(motif, 19, [19, 17, 17]), shaping: [p2tog] })
  expect "{chart(knitted)}".lines()[..3] == [
    "|   - / o X X X X - - / o X X X X   -  3",
    "|   % | | | | | | - - | | | | | |   %  2",
    "| - - / o X X X X - - / o X X X X - -  1",
  ]
}

test "the sleeve in README.md is charted as it shows" {
  expect "{chart(expand(sleeve()))}".lines()[..5] == [
    "| | | - - | | - - | | - - |  5",
    "| M | - - | | - - | | - M |  4",
    "  | | - - | | - - | | - |    3",
    "  | M - - | | - - | | M |    2",
    "    | - - | | - - | | |      1",
  ]
}

test "the widths in README.md count three leaves, or two" {
  (width, leaves) = each((12, 3), (10, 2))
  expect written(expand(pattern_of(small_leaf, 6, [width, width, 6])))[2].count("cdd") == leaves
}
