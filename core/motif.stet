// Cuts a motif into blocks, and files each under the row and the column where it starts.
//
// The steps are:
// 1. `Motif.new` checks that the rows fit together, and groups them into bands. A band of one row
//    has no leaves, and goes straight to step 6.
// 2. motif/walls.stet cuts a band from bottom to top into pieces.
// 3. motif/leaves.stet adds leaves to each piece until the gaps between them keep their width. It
//    gets the leaves to choose from out of motif/regions.stet.
// 4. motif/lace.stet takes away those that are really halves of lace. If that may have missed some,
//    steps 3 and 4 are tried again, on all the pieces together.
// 5. motif/bands.stet, which runs steps 2 to 4, joins pieces that lace runs across into panels, and
//    lists the runs of stitches between the leaves.
// 6. `place_row` cuts a row or a run at its walls, and each piece is a flat block.

import ./blocks {
  Block, Column, Kind, Panel, Strip, are_runs_of, fit_together, is_run_of, strip_of,
}
import ./motif/bands
import ./motif/regions { Region }
import ./motif/walls { walls_of }
import ./stitch { Stitch }

// What starts in one place. That may be a block of each kind, and a panel.
data Entry { flat: Block? = none, leaf: Block? = none, ladder: Block? = none, panel: Panel? = none }

fn Entry.get(self, kind: Kind) -> read Block? {
  match kind {
    :flat => try @flat
    :leaf => try @leaf
    :ladder => try @ladder
  }
}

fn Entry.add(edit self, take block: Block) {
  match block.kind() {
    :flat => @flat = block
    :leaf => @leaf = block
    :ladder => @ladder = block
  }
}

// Each of the blocks is of its kind, and is cut from the first of these rows up.
spec fn Entry.is_cut_from(self, rows: [[Stitch]]) -> Bool {
  (if @flat is some(block) { block.kind() is :flat and block.is_cut_from(rows) })
    and (if @leaf is some(block) { block.kind() is :leaf and block.is_cut_from(rows) })
    and (if @ladder is some(block) { block.kind() is :ladder and block.is_cut_from(rows) })
    and if @panel is some(panel) { are_runs_of(panel.rows, rows) }
}

pub type Motif {
  pub readonly width: Int where it >= 1,
  // For each row, how many rows there are from it to the end of its band.
  band_heights: List<Size>,
  // For each row, the blocks that start in each column, and at the end of the repeat.
  blocks: List<List<Entry>>,
  // For each column, the widths of the figures that start there in any row.
  figure_widths: List<List<Size>>,
  seams: List<Bool>,
  // How many of the motif's rows come before the one that the fabric starts with.
  pub readonly skipped: Size = 0,
  // The motif as it was given.
  pub readonly written: ProofOnly<List<List<Stitch>>>,
} where blocks.size >= 1
  claim are_cut_from(@blocks, @written)

spec fn are_cut_from(blocks: [[Entry]], rows: [[Stitch]]) -> Bool {
  blocks.size == rows.size and every at, row in blocks {
    every entry in row { entry.is_cut_from(rows[at..]) }
  }
}

// Rows are numbered from 1.
pub type BadMotif = no_rows | empty_row(Size) | mismatch(Mismatch)

// A row of the motif that doesn't consume what the row before it leaves. The motif repeats upward,
// so its first row comes after its last.
pub data Mismatch { row: Size, consumes: Size, available: Size }

BadMotif is Shown {
  fn text(self) -> Text {
    match self {
      :no_rows => "the motif has no rows"
      :empty_row(row) => "row {row} of the motif produces no loops"
      :mismatch(m) => "row {m.row} of the motif consumes {m.consumes.with_noun("loop", "loops")}, but the row before it leaves {m.available.with_commas()}"
    }
  }
}

pub fn Motif.new(stitches: [List<Stitch>]) -> Motif fails BadMotif {
  claim if succeeds { result.written == stitches }

  rows = stitches.map(row => strip_of(row))
  prove rows.map(row => row.written()) == stitches
  check_rows_fit(rows)
  width = rows[0].consumes
  var blocks = List.filled(rows.size, List.filled(width + 1, Entry {}))
  var band_heights = List<Size>(), start = 0
  for at, row in rows {
    invariant 0 <= start <= at and (start == rows.size or rows[start].consumes == width)
    invariant are_cut_from(blocks, stitches)
    invariant every later in start..blocks.size { blocks[later].all(entry => entry == Entry {}) }

    if row.produces != width { continue }
    place_blocks(edit blocks[start..at + 1], rows[start..at + 1])
    for inner in start..=at { band_heights.push(at + 1 - inner) }
    start = at + 1
  }

  figure_widths = List.filled_by(width, column => figure_widths_at(blocks, column, width))
  seams = find_seams(figure_widths)
  Motif { width, band_heights, blocks, figure_widths, seams, written: proof_only(stitches) }
}

fn check_rows_fit(rows: [Strip]) {
  claim succeeds == fit_together(rows)

  if rows.is_empty() { fail BadMotif.no_rows }
  if rows.find_where(row => row.produces == 0) is some(at) { fail BadMotif.empty_row(at + 1) }
  for below, row in rows {
    at = (below + 1) % rows.size
    if rows[at].consumes != row.produces {
      fail BadMotif.mismatch(Mismatch {
        row: at + 1,
        consumes: rows[at].consumes,
        available: row.produces,
      })
    }
  }
}

// Cuts a band into blocks, and files each under its first row and column.
fn place_blocks(edit blocks: [List<Entry>], band: [Strip]) {
  spec written = band.map(row => row.written())

  proved require fit_together(band) and are_cut_from(blocks, written)
  claim are_cut_from(blocks, written)

  if band.size == 1 {
    place_row(edit blocks[0], band[0])
    return
  }

  contents = bands.contents_of(band)
  for run in contents.runs {
    invariant are_cut_from(blocks, written)

    block = block_in(band, run)
    [strip] = block.rows else panic("a run is in one row")
    place_row(edit blocks[run.row][run.column..], strip)
  }

  for leaf in contents.leaves {
    invariant are_cut_from(blocks, written)

    blocks[leaf.row][leaf.column].add(block_in(band, leaf))
  }

  for panel in contents.panels {
    invariant are_cut_from(blocks, written)

    blocks[panel.row][panel.column].panel = Panel { rows: strips_in(band, panel) }
  }
}

fn block_in(band: [Strip], region: Region) -> Block {
  claim result.is_cut_from(band.map(row => row.written())[region.row..])

  Block.of(strips_in(band, region))
}

fn strips_in(rows: [Strip], region: Region) -> List<Strip> {
  claim every at, strip in result {
    rows.get(region.row + at) is some(row) and is_run_of(strip.written(), row.written())
  }

  List.filled_by(
    region.height(),
    at => rows[region.row + at].between(region.near[at], region.far[at]),
  )
}

fn place_row(edit blocks: [Entry], row: Strip) {
  proved require fit_together([row])
  claim every column, entry in blocks {
    Entry { ..entry, flat: (old blocks)[column].flat } == (old blocks)[column]
      and (entry.flat == (old blocks)[column].flat
        or (entry.flat is some(block)
          and block.kind() is :flat
          and block.is_cut_from([row.written()])))
  }

  walls = walls_of([row])
  var column = 0
  for at in 1..walls.size {
    block = Block.flat(row.between(walls[at - 1][0], walls[at][0]))
    width = block.width
    blocks[column].flat = block
    column += width
  }
}

fn find_seams(figure_widths: [List<Size>]) -> List<Bool> {
  var seams = List<Bool>(), covered_to = 0
  for column, widths in figure_widths {
    seams.push(column >= covered_to)
    for width in widths { covered_to = max(covered_to, column + width) }
  }

  seams
}

// A ladder needs the loop that it's made beside, so that counts as a figure.
fn figure_widths_at(blocks: [List<Entry>], column: Column, repeat: Size) -> List<Size> {
  var widths = List<Size>()
  for row in blocks {
    for kind in Kind.all {
      if row[column].get(kind) is some(block) and block.is_figure() {
        widths.push_unique(max(block.width, 1))
      }
    }

    if column + 1 == repeat and row[repeat].ladder is not none { widths.push_unique(1) }
  }

  widths
}

// Starts the fabric this many rows up the motif. The blocks stay as they were cut, since cutting
// from there would pair the top of one leaf with the bottom of the next. A leaf is only filed under
// its first row, so one that the start is partway up is never begun.
pub fn Motif.skip(edit self, rows: Size) { @skipped = rows }

// Returns which of the motif's rows is due in a row of the fabric. Both are counted from 0.
fn Motif.row_due(self, row: Size) -> Size { (@skipped + row) % @blocks.size }

// Returns how many rows there are from this one to the end of its band.
pub fn Motif.band_height(self, row: Size) -> Size { @band_heights[@row_due(row)] }

// Says whether the motif has its first width as a row begins.
pub fn Motif.begins_band(self, row: Size) -> Bool { @band_height(row + @blocks.size - 1) == 1 }

pub fn Motif.begins_a_ladder(self, row: Size) -> Bool {
  for column in 0..=@width {
    if @block_at(row, column, :ladder) is not none { return true }
  }

  false
}

// Returns what `block_at` does, or none for a column that the motif doesn't have.
pub spec fn Motif.block(self, row: Int, column: Int, kind: Kind) -> Block? {
  claim if row >= 0 and result is some(block) {
    @written.size > 0 and block.is_cut_from(@written[(@skipped + row) % @written.size..])
  }

  claim if result is some(block) { block.kind() == kind }

  try (try (try @blocks.get((@skipped + row) % @blocks.size)).get(column)).get(kind)
}

// Returns the block that starts in a column, for a row of the fabric that's counted from 0.
pub fn Motif.block_at(self, row: Size, column: Column, kind: Kind) -> read Block? {
  claim result == @block(row, column, kind)

  try @blocks[@row_due(row)][column].get(kind)
}

pub fn Motif.panel_at(self, row: Size, column: Column) -> read Panel? {
  try @blocks[@row_due(row)][column].panel
}

// Returns the widths of the figures, from any row, that start in a column.
pub fn Motif.figures_from(self, column: Column) -> [Size] { @figure_widths[column] }

// Returns true if no figure, in any row, lies across the line just before a column.
pub fn Motif.is_seam(self, column: Column) -> Bool { @seams[column] }
