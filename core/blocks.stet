// The blocks that a motif is cut into, each of which is worked whole or not at all. A block gives
// back as many loops as it takes, so it can always be swapped for plain stitches without changing
// the width.

part proofs/blocks

import ./stitch { Stitch }

// A position across one repeat of the motif.
pub type Column = Size

// Stitches that lie side by side, and their totals.
pub type Strip {
  pub readonly stitches: List<Frozen<Stitch>> = [],
  pub readonly consumes: Size = 0,
  pub readonly produces: Size = 0,
}
  claim @consumes == @stitches.sum(stitch => stitch.consumes)
  claim @produces == @stitches.sum(stitch => stitch.produces)

pub spec fn Strip.written(self) -> [Stitch] { @stitches.map(stitch => stitch.value) }

pub fn strip_of(stitches: [Stitch]) -> Strip {
  claim result.written() == stitches

  var strip = Strip {}
  for stitch in stitches { strip.push(Frozen.of(stitch)) }
  strip
}

fn Strip.push(edit self, take stitch: Frozen<Stitch>) {
  @consumes += stitch.consumes
  @produces += stitch.produces
  @stitches.push(stitch)
}

// Returns the stitches from `start` up to `end`.
pub fn Strip.between(self, start: Size, end: Size) -> Strip {
  claim start <= end <= @stitches.size and result.stitches == @stitches[start..end]
  claim is_run_of(result.written(), @written())

  var strip = Strip {}
  for stitch in @stitches[start..end] { strip.push(stitch) }
  proof slice_is_run(strip.written(), @written(), start)
  strip
}

pub fn Strip.counts(self) -> Counts { Counts { consumes: @consumes, produces: @produces } }

pub data Counts { consumes: Size, produces: Size }

// A flat block is in one row, and a leaf spans several. A ladder is a leaf that takes no column, so
// it stands just before one, or at the very end of the repeat.
pub type Kind = flat | leaf | ladder

// `width` is how many loops the first row takes, and how many the last gives back.
pub type Block { pub readonly width: Size, pub readonly rows: List<Strip> }
  // Whatever a block adds, it takes away again.
  claim is_closed(@rows) and @width == @rows[0].consumes

pub spec fn fit_together(rows: [Strip]) -> Bool { are_balanced(rows.map(row => row.counts())) }

// Each row produces some loops, and the next consumes just those. The first follows the last.
pub spec fn are_balanced(rows: [Counts]) -> Bool {
  rows.size > 0 and every at, row in rows {
    row.produces > 0 and row.consumes == rows[row_below(at, rows.size)].produces
  }
}

// The same, except that the last of several rows may give back no loops.
pub spec fn is_closed(rows: [Strip]) -> Bool {
  rows.size > 0 and every at, row in rows {
    (row.produces > 0 or 0 < at == rows.size - 1)
      and row.consumes == rows[row_below(at, rows.size)].produces
  }
}

pub spec fn row_below(at: Int, height: Int) -> Int {
  if at == 0 { height - 1 } else { at - 1 }
}

pub spec fn Block.is_cut_from(self, rows: [[Stitch]]) -> Bool { are_runs_of(@rows, rows) }

// From the first of `rows` up, each strip is some stitches that lie side by side there.
pub spec fn are_runs_of(strips: [Strip], rows: [[Stitch]]) -> Bool {
  strips.size <= rows.size and every at, strip in strips { is_run_of(strip.written(), rows[at]) }
}

pub spec fn is_run_of(run: [Stitch], row: [Stitch]) -> Bool {
  opaque
  any start in 0..=row.size - run.size { row[start..start + run.size] == run }
}

pub fn Block.kind(self) -> Kind {
  if @rows.size == 1 { :flat } else if @width > 0 { :leaf } else { :ladder }
}

// Lace or a cable: any block but a lone stitch that works one loop into one.
pub fn Block.is_figure(self) -> Bool { @width > 1 or @rows.size > 1 or @rows[0].stitches.size > 1 }

pub fn Block.flat(take strip: Strip) -> Block {
  proved require fit_together([strip])
  claim result.rows == [strip]

  Block { width: strip.consumes, rows: [strip] }
}

// Where the leaves are isn't proved, so this checks that each one balances.
pub fn Block.of(take rows: List<Strip>) -> Block {
  claim result.rows == rows

  last = rows.size - 1
  for at, row in rows {
    below = rows[if at == 0 { last } else { at - 1 }]
    if row.consumes != below.produces or (row.produces == 0 and (at < last or at == 0)) {
      panic("each row of a block takes just the loops of the one below")
    }
  }

  Block { width: rows[0].consumes, rows }
}

// A panel is never worked as such. It's used to choose leaves that aren't alike, a panel at a time.
pub data Panel { rows: List<Strip> }

pub fn Panel.width(self) -> Size { @rows[0].consumes }
