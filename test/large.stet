// Knits far more than a real blanket has, to show that the time stays in step with the size.

import fabric { Pattern, Span, Stitch, chart, expand, widths }

const k = Stitch("k", '|', consumes: 1, produces: 1)
const p = Stitch("p", '-', consumes: 1, produces: 1)
const yo = Stitch("yo", 'o', consumes: 0, produces: 1)
const m1 = Stitch("m1", 'M', consumes: 0, produces: 1)
const k2tog = Stitch("k2tog", '/', consumes: 2, produces: 1)
const kfb = Stitch("kfb", 'V', consumes: 1, produces: 2)
const drop = Stitch("drop", 'v', consumes: 1, produces: 0)
const cdd = Stitch("cdd", 'A', consumes: 3, produces: 1)
const c4 = Stitch.cable("c4", 'X', [2, 3, 0, 1])

const small_leaf: List<List<Stitch>> = [[p, yo, k, yo], [p, k, k, k], [p, cdd]]

// Says whether lace and cables are shaped to some widths, with every loop made and row charted.
fn knits(cast_on: Size, row_widths: [Size]) -> Bool {
  knitted = expand(Pattern {
    motif: [[p, c4, p, yo, k2tog, k], List.filled(9, k)],
    plain: k,
    shaping: [k2tog, m1],
    cast_on,
    rows: widths(row_widths),
  })

  knitted.loops.size == cast_on + row_widths.sum() and chart(knitted).rows.size == row_widths.size
}

// Says whether a million loops of leaves get a chart that's just as wide as their widest row.
fn charts_leaves() -> Bool {
  knitted = expand(Pattern {
    motif: [[p, yo, k, yo], [p, k, yo, k, yo, k], [p, k2tog, k, k2tog], [p, cdd]],
    plain: k,
    cast_on: 500,
    rows: widths([1000, 1500, 1000, 500]).repeat(250),
  })

  rows = chart(knitted).rows
  rows.size == 1000 and rows.all(row => row.size == 1500)
}

// Says whether 25,000 leaves across get an armhole at the far edge, with no shaping.
fn keeps_leaves() -> Bool {
  var rows = widths([98_000, 98_000, 48_000])
  rows[2].finish.push(Span { from: 96_000, count: 2000 })
  knitted = expand(Pattern { motif: small_leaf, plain: k, shaping: [k2tog], cast_on: 50_000, rows })

  knitted.rows.all(row => count_shaping(row) == 0)
}

// Says whether a row of 100,000 loops loses an odd number with double decreases and one increase.
fn mixes_shaping() -> Bool {
  rows = widths([90_001])
  knitted = expand(Pattern { motif: [[k]], plain: k, shaping: [cdd, m1], cast_on: 100_000, rows })
  count_shaping(knitted.rows[0]) == 5001
}

// Says whether a shawl of a million loops that grows at its edges is charted with its outline.
fn shapes_edges() -> Bool {
  knitted = expand(Pattern {
    motif: [[p, c4, p, yo, k2tog, k], List.filled(9, k)],
    plain: k,
    cast_on: 3,
    rows: widths(List<Size>.filled_by(1000, row => 5 + 2 * row)),
    right_edge: [k, yo],
    left_edge: [yo, k],
  })

  rows = chart(knitted).rows
  rows.all(row => row.size == 2003) and rows[0][999..1004].all(cell => cell is not :no_stitch)
}

// Says whether 25,000 leaves across need no shaping, when the edges cut into one on each side.
fn keeps_leaves_between_edges() -> Bool {
  var rows = widths([99_998, 99_996, 50_000])
  rows[1].right_edge = [k, k2tog]
  rows[1].left_edge = [k2tog, k]
  knitted = expand(Pattern {
    motif: small_leaf,
    plain: k,
    shaping: [k2tog, m1],
    cast_on: 50_002,
    rows,
    right_edge: [k],
    left_edge: [k],
  })

  knitted.rows.all(row => count_shaping(row) == 0)
}

// Says whether 25,000 leaves across are left out at a start that's partway up them, and then whole.
fn starts_in_leaves() -> Bool {
  knitted = expand(Pattern {
    motif: small_leaf,
    start_row: 2,
    plain: k,
    shaping: [k2tog, m1],
    cast_on: 50_000,
    rows: widths([50_000, 50_000, 100_000, 100_000, 50_000]),
  })

  knitted.rows.all(row => count_shaping(row) == 0)
    and chart(knitted).rows.all(row => row.size == 100_000)
}

// Says whether a crown of a million loops keeps all of its cables, with just room to spare them.
fn spares_cables() -> Bool {
  knitted = expand(Pattern {
    motif: [[p, p, k, k, k, k], [p, p, c4]],
    plain: k,
    shaping: [k2tog],
    cast_on: 420_000,
    rows: widths([315_000, 315_000]),
  })

  knitted.rows[1].steps.count(step => step.takes.size == 4) == 70_000
}

// Says whether the shaping for one leaf out of 50,000 is in the middle of its rows.
fn shapes_beside_leaves() -> Bool {
  knitted = expand(Pattern {
    motif: small_leaf,
    plain: k,
    shaping: [k2tog, kfb],
    cast_on: 100_000,
    rows: widths([199_999, 199_999, 99_999]),
  })

  [knitted.rows[0], knitted.rows[2]].all(row => {
    at = row.steps.find_where(step => step.action is :work(_, :shaping)) else return false
    (2 * at - row.steps.size).abs() < 16
  })
}

// Says whether a million loops of dropped stitches and cables are charted as wide as their rows.
fn charts_dropped_stitches() -> Bool {
  knitted = expand(Pattern {
    motif: [[p, yo, c4, p], [p, k, c4, p], [p, drop, c4, p]],
    plain: k,
    cast_on: 900,
    rows: widths([1050, 1050, 900]).repeat(333),
  })

  chart(knitted).rows.all(row => row.size == 1050)
}

// Says whether a million loops of zigzags beside leaves have every yarn over, with no shaping. The
// motif is written out `copies` times, and the last zigzag is cut off.
fn keeps_lace_beside_leaves(copies: Size) -> Bool {
  motif: List<List<Stitch>> = [
    [p, yo, k, yo, p, yo, k, k2tog],
    [p, k, k, k, p, k2tog, k, yo],
    [p, cdd, p, k, k, k],
  ]

  knitted = expand(Pattern {
    motif: motif.map(row => row.repeat(copies)),
    plain: k,
    shaping: [k2tog, m1],
    cast_on: 29_998,
    rows: widths([39_998, 39_998, 29_998]).repeat(9),
  })

  knitted.rows.map(row => row.steps.count(step => step.takes.is_empty()))
      == [14_999, 4999, 0].repeat(9)
    and knitted.rows.all(row => count_shaping(row) == 0)
}

// Says whether a million loops are plain, with no shaping, if their widths leave out every leaf.
fn leaves_out_leaves() -> Bool {
  knitted = expand(Pattern {
    motif: small_leaf,
    plain: k,
    shaping: [k2tog, m1],
    cast_on: 1000,
    rows: widths(List.filled(999, 1000)),
  })

  knitted.rows.all(row => row.steps.size == 1000 and count_shaping(row) == 0)
}

fn count_shaping(row: fabric.Row) -> Size {
  row.steps.count(step => step.action is :work(_, :shaping))
}

fn main() -> u8 {
  shawl = List<Size>.filled_by(1000, row => 4 + 2 * row)
  checks: List<(Str, Bool)> = [
    ("a large shawl has all its loops and rows", knits(3, shawl)),
    ("wide rows double and halve", knits(100_000, [200_000, 100_001])),
    ("a wide mixed row has the least shaping", mixes_shaping()),
    ("a wide crown keeps its cables", spares_cables()),
    ("a shawl that grows at its edges is charted with its outline", shapes_edges()),
    ("leaves beside an armhole need no shaping", keeps_leaves()),
    ("leaves between edges need no shaping", keeps_leaves_between_edges()),
    ("leaves are left out at a start that's partway up them", starts_in_leaves()),
    ("widths that leave out every leaf need no shaping", leaves_out_leaves()),
    ("shaping beside leaves is in the middle of its rows", shapes_beside_leaves()),
    ("lace beside leaves is kept", keeps_lace_beside_leaves(1)),
    ("lace beside leaves is kept in a very wide motif", keeps_lace_beside_leaves(5000)),
    ("leaves are charted as wide as their rows", charts_leaves()),
    ("dropped stitches are charted as wide as their rows", charts_dropped_stitches()),
  ]

  var status: u8 = 0
  for (check, holds) in checks {
    if holds { continue }
    Log.line("failed: {check}")
    status = 1
  }

  status
}
