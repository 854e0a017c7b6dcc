// Each row of a chart shows all of that row's stitches, in order, above the loops that they take.

import fabric { Cell, Hold, Pattern, RowPlan, Span, Stitch, chart, expand }
import /core/samples { c4, cdd, drop, k, p, ssk, yo }
import /tests/support/chart_model { expect_charted_in_line }
import /tests/support/helpers { pattern_of, shaped, symbols }
import /tests/support/random_patterns { for_random_fabrics }

test "a chart is printed from the bottom right, with a key" {
  knitted = expand(pattern_of([[p, yo, ssk], [p, k, k]], 4, [4, 4]))
  expect "{chart(knitted)}" == "- | | -  2\n- \\ o -  1\n\n- p\no yo\n\\ ssk\n| k"
}

test "cables stay in line, and empty cells make room for shaping" {
  expect symbols(shaped([[p, c4, p]], 12, [12, 11, 11, 12, 13]))
    == ["-XXXX- -XXXX-", "-XXXX/  XXXX-", "-XXXX-  XXXX-", "-XXXX- MXXXX-", "-XXXX-M-XXXX-"]
}

test "a leaf opens and closes around its middle" {
  expect symbols(pattern_of([[p, yo, k, yo], [p, k, k, k], [p, cdd]], 3, [5, 5, 3, 5, 5, 3]))
    == ["-o|o-", "-|||-", "- A -", "-o|o-", "-|||-", "- A -"]
}

test "held, finished and dropped loops each get a cell" {
  first = RowPlan {
    width: 2,
    hold: [Hold { from: 0, count: 1 }],
    finish: [Span { from: 3, count: 1 }],
  }

  rows = [first, RowPlan { width: 1 }]
  expect symbols(Pattern { ..pattern_of([[k]], 4, []), shaping: [drop], rows }) == ["~||=", "~|v "]
}

test "a wide symbol fills its cell" {
  wide = Stitch("omote", '表', consumes: 1, produces: 1)
  expect "{chart(expand(pattern_of([[wide, p]], 2, [2])))}".lines()[0] == "- 表 1"
}

test "a fabric with no rows has an empty chart" {
  expect "{chart(expand(pattern_of([[k]], 3, [])))}" == ""
}

test "a chart shows each row's stitches in order, and ribs and cables run straight up" (seed: u64) {
  for_random_fabrics(seed, (_, knitted) => expect_charted_in_line(knitted))
}

test "a printed chart has each cell's symbol in its place, and each stitch in its key" (seed: u64) {
  for_random_fabrics(seed, (_, knitted) => {
    drawn = chart(knitted)
    lines = "{drawn}".lines().map(line => Text(line))
    for at, cells in drawn.rows {
      symbols = cells.reversed().map(cell => "{cell.symbol()} ").join("")
      expect lines[drawn.rows.size - 1 - at] == "{symbols} {at + 1}"
    }

    used = drawn.rows.flat_map(cells => cells.filter(cell => cell is not :no_stitch))
    key = lines[drawn.rows.size..].filter(line => not line.is_empty())
    expect key.sorted() == Set.of(used.map(cell => "{cell.symbol()} {cell.name()}")).keys().sorted()
  })
}

expect [Cell.no_stitch, :held, :finished].map(cell => cell.name())
  == ["no stitch", "held", "finished"]
