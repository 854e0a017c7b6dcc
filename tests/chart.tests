import fabric { Hold, Pattern, RowPlan, Span, Stitch, chart, expand }
import /core/samples { c4, cdd, drop, k, k2tog, p, ssk, yo }
import /tests/support/helpers { pattern_of, shaped, symbols }

test "a chart is printed from the bottom right, with a key" {
  knitted = expand(pattern_of([[p, yo, ssk], [p, k, k]], 4, [4, 4]))
  expect "{chart(knitted)}" == "- | | -  2\n- \\ o -  1\n\n- p\no yo\n\\ ssk\n| k"
}

test "cables stay in line, and empty cells make room for shaping" {
  expect symbols(shaped([[p, c4, p]], 12, [12, 11, 11, 12, 13]))
    == ["-XXXX- -XXXX-", "-XXXX/  XXXX-", "-XXXX-  XXXX-", "-XXXX- MXXXX-", "-XXXX-M-XXXX-"]
}

test "the example in README.md is charted as it shows" {
  p2tog = Stitch("p2tog", '%', consumes: 2, produces: 1)
  motif: List<List<Stitch>> = [[p, p, c4, yo, k2tog], [p, p, k, k, k, k, k, k]]
  knitted = expand(Pattern { ..pattern_of(motif, 19, [19, 17, 17]), shaping: [p2tog] })
  expect "{chart(knitted)}".lines()[..3] == [
    "|   - / o X X X X - - / o X X X X   -  3",
    "|   % | | | | | | - - | | | | | |   %  2",
    "| - - / o X X X X - - / o X X X X - -  1",
  ]
}

test "a leaf opens and closes around its middle" {
  expect symbols(pattern_of([[p, yo, k, yo], [p, k, k, k], [p, cdd]], 3, [5, 5, 3, 5, 5, 3]))
    == ["-o|o-", "-|||-", "- A -", "-o|o-", "-|||-", "- A -"]
}

test "held, finished and dropped loops each get a cell" {
  first = RowPlan {
    width: 2,
    hold: [Hold { from: 0, count: 1 }],
    finish: [Span { from: 3, count: 1 }],
  }

  rows = [first, RowPlan { width: 1 }]
  expect symbols(Pattern { ..pattern_of([[k]], 4, []), shaping: [drop], rows }) == ["~||=", "~|v "]
}

test "a wide symbol fills its cell" {
  wide = Stitch("omote", '表', consumes: 1, produces: 1)
  expect "{chart(expand(pattern_of([[wide, p]], 2, [2])))}".lines()[0] == "- 表 1"
}

test "a fabric with no rows has an empty chart" {
  expect "{chart(expand(pattern_of([[k]], 3, [])))}" == ""
}
