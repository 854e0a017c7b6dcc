// Knits far more than a real blanket has, to show that the time stays in step with the size.

import fabric { Pattern, Stitch, chart, expand, widths }

const k = Stitch("k", '|', consumes: 1, produces: 1)
const p = Stitch("p", '-', consumes: 1, produces: 1)
const yo = Stitch("yo", 'o', consumes: 0, produces: 1)
const m1 = Stitch("m1", 'M', consumes: 0, produces: 1)
const k2tog = Stitch("k2tog", '/', consumes: 2, produces: 1)
const cdd = Stitch("cdd", 'A', consumes: 3, produces: 1)
const c4 = Stitch.cable("c4", 'X', [2, 3, 0, 1])

fn knits(cast_on: Size, row_widths: [Size]) -> Bool {
  knitted = expand(Pattern {
    motif: [[p, c4, p, yo, k2tog, k], List.filled(9, k)],
    plain: k,
    shaping: [k2tog, m1],
    cast_on,
    rows: widths(row_widths),
  })

  knitted.loops.size == cast_on + row_widths.sum() and chart(knitted).rows.size == row_widths.size
}

// Says whether a million loops of leaves get a chart that's just as wide as their widest row.
fn charts_leaves() -> Bool {
  knitted = expand(Pattern {
    motif: [[p, yo, k, yo], [p, k, yo, k, yo, k], [p, k2tog, k, k2tog], [p, cdd]],
    plain: k,
    cast_on: 500,
    rows: widths([1000, 1500, 1000, 500]).repeat(250),
  })

  rows = chart(knitted).rows
  rows.size == 1000 and rows.all(row => row.size == 1500)
}

fn main() -> u8 {
  if not charts_leaves() {
    Log.line("a large fabric of leaves got a chart of the wrong size")
    return 1
  }

  // A shawl of a million loops, and then rows of 100,000 that double and halve.
  if knits(3, List<Size>.filled_by(1000, row => 4 + 2 * row))
      and knits(100_000, [200_000, 100_001]) {
    return 0
  }

  Log.line("a large fabric came out with the wrong number of loops or rows")
  1
}
