// Cuts a motif into blocks, which are the pieces that have to be worked whole or not at all.
//
// A block is the smallest piece that gives back as many loops as it takes. That's one stitch for a
// purl or a cable. For lace it runs from an increase to the decrease that pays for it, so a block
// can always be swapped for plain stitches without changing the width.

import ./stitch { Stitch }

// A position across one repeat of the motif.
pub type Column = Size

// `width` is how many loops the block takes, and how many it gives back.
pub data Block { width: Size, stitches: List<Frozen<Stitch>> }

// Lace or a cable: any block but a lone stitch that works one loop into one.
pub fn Block.is_figure(self) -> Bool { @width > 1 or @stitches.size > 1 }

pub type Motif {
  pub readonly width: Int where it >= 1,
  // For each row, the block that starts in each column.
  blocks: List<List<Block?>>,
  // For each column, the widths of the figures that start there in any row, in order.
  figure_widths: List<List<Size>>,
  seams: List<Bool>,
} where blocks.size >= 1

// Rows are numbered from 1.
pub type BadMotif = no_rows | empty_row(Size) | mismatch(Mismatch)

// A row of the motif that doesn't consume what the row before it leaves. The motif repeats upward,
// so its first row comes after its last.
pub data Mismatch { row: Size, consumes: Size, available: Size }

BadMotif is Shown {
  fn text(self) -> Text {
    match self {
      :no_rows => "the motif has no rows"
      :empty_row(row) => "row {row} of the motif produces no loops"
      :mismatch(m) => "row {m.row} of the motif consumes {m.consumes.with_noun("loop", "loops")}, but the row before it leaves {m.available}"
    }
  }
}

pub fn Motif.new(rows: [List<Stitch>]) -> Motif fails BadMotif {
  if rows.is_empty() { fail BadMotif.no_rows }
  if rows.find_where(row => produced_by(row) == 0) is some(at) { fail BadMotif.empty_row(at + 1) }
  width = produced_by(rows[0])
  for at, row in rows {
    consumes = consumed_by(row)
    for available in [width, produced_by(row)] {
      if consumes != available {
        fail BadMotif.mismatch(Mismatch { row: at + 1, consumes, available })
      }
    }
  }

  blocks = rows.map(row => cut_into_blocks(row, width))
  figure_widths = List.filled_by(width, column => figure_widths_at(blocks, column))
  Motif { width, blocks, figure_widths, seams: find_seams(figure_widths) }
}

fn find_seams(figure_widths: [List<Size>]) -> List<Bool> {
  var seams = List<Bool>(), covered_to = 0
  for column, widths in figure_widths {
    seams.push(column >= covered_to)
    for width in widths { covered_to = max(covered_to, column + width) }
  }

  seams
}

fn figure_widths_at(blocks: [List<Block?>], column: Column) -> List<Size> {
  var widths = List<Size>()
  for row in blocks {
    if row[column] is some(block) and block.is_figure() { widths.push_unique(block.width) }
  }

  widths.sorted()
}

fn consumed_by(stitches: [Stitch]) -> Size { stitches.sum(stitch => stitch.consumes) }
fn produced_by(stitches: [Stitch]) -> Size { stitches.sum(stitch => stitch.produces) }

fn cut_into_blocks(row: [Stitch], width: Size) -> List<Block?> {
  var blocks = List<Block?>.filled(width, none), stitches = List<Frozen<Stitch>>()
  var start = 0, consumed = 0, produced = 0
  for stitch in row {
    stitches.push(Frozen.of(stitch))
    consumed += stitch.consumes
    produced += stitch.produces
    if consumed == produced {
      blocks[start] = Block { width: consumed - start, stitches: replace(edit stitches, []) }
      start = consumed
    }
  }

  blocks
}

// Returns the block that starts in a column, for a row of the fabric that's counted from 0.
pub fn Motif.block_at(self, row: Size, column: Column) -> read Block? {
  try @blocks[row % @blocks.size][column]
}

// Returns the width of the widest figure, from any row, that starts in a column and fits in `room`.
pub fn Motif.widest_figure(self, column: Column, room: Size) -> Size? {
  try @figure_widths[column].last_where(width => width <= room)
}

// Returns true if no figure, in any row, lies across the line just before a column.
pub fn Motif.is_seam(self, column: Column) -> Bool { @seams[column] }
