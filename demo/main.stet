// Charts three small pieces of knitting, follows a loop back down, and shows a refusal.

import fabric { Hold, Pattern, RowPlan, Span, Stitch, chart, expand, widths }

const k = Stitch("knit", '·', consumes: 1, produces: 1)
const p = Stitch("purl", '-', consumes: 1, produces: 1)
const yo = Stitch("yarn over", 'o', consumes: 0, produces: 1)
const k2tog = Stitch("knit two together", '/', consumes: 2, produces: 1)
const p2tog = Stitch("purl two together", '%', consumes: 2, produces: 1)
const ssk = Stitch("slip, slip, knit", '\\', consumes: 2, produces: 1)
const cdd = Stitch("centered double decrease", 'A', consumes: 3, produces: 1)
const m1 = Stitch("make one", 'M', consumes: 0, produces: 1)
const cross = Stitch.cable("two over two", 'X', [2, 3, 0, 1])

// The decreases eat the purls between the cables before they touch a cable.
fn hat_crown() -> Pattern {
  rest: List<Stitch> = [p, p, k, k, k, k, p, p]
  Pattern {
    motif: [rest, [p, p, cross, p, p], rest, rest],
    plain: k,
    shaping: [p2tog],
    cast_on: 32,
    rows: widths([32, 32, 32, 28, 28, 28, 24, 24, 24, 24, 21, 21, 21, 21]),
  }
}

// New repeats open up as the shawl widens.
fn lace_shawl() -> Pattern {
  rest = List.filled(6, k)
  Pattern {
    motif: [[k, yo, ssk, k, k2tog, yo], rest, [k, k, yo, cdd, yo, k], rest],
    plain: k,
    shaping: [m1],
    cast_on: 13,
    rows: widths([13, 15, 15, 17, 17, 19, 19, 21, 21, 23, 23, 25, 25, 25, 25, 25]),
  }
}

// The armhole is bound off, and then short rows slope the shoulder.
fn shoulder() -> Pattern {
  Pattern {
    motif: [[p, k2tog, yo, k], [p, k, k, k]],
    plain: k,
    cast_on: 21,
    rows: [
      RowPlan { width: 21 },
      RowPlan { width: 21 },
      RowPlan { width: 19, finish: [Span { from: 0, count: 2 }] },
      RowPlan { width: 19 },
      RowPlan { width: 14, hold: [Hold { from: 0, count: 5, rows: 4 }] },
      RowPlan { width: 14 },
      RowPlan { width: 9, hold: [Hold { from: 5, count: 5, rows: 2 }] },
      RowPlan { width: 9 },
      RowPlan { width: 19 },
      RowPlan { width: 0, finish: [Span { from: 0, count: 19 }] },
    ],
  }
}

fn main() {
  hat = expand(hat_crown())
  Console.print("A cabled hat crown\n\n{chart(hat)}\n")
  Console.print("A lace shawl\n\n{chart(expand(lace_shawl()))}\n")
  Console.print("A shoulder\n\n{chart(expand(shoulder()))}\n")

  Console.print("The hat's first cable")
  for id in hat.rows[1].steps[2].leaves {
    Console.print("  loop {id} hangs from {hat.loops[id].parents}")
  }

  Console.print("\nClosing the hat too fast")
  _ = expand(Pattern { ..hat_crown(), rows: widths([32, 16, 7]) }) catch refusal {
    Console.print("  {refusal}")
  }
}
