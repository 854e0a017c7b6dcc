// A pair or a cable is worked whole, or becomes plain. The random tests follow each pair through a
// fabric, stitch by stitch.

import fabric { LoopId, Pattern, Row, Step, Stitch, expand }
import random
import /core/samples { c4, cdd, drop, k, k2tog, p, yo }
import /tests/support/helpers { consumed, pattern_of, produced, row_due, written }
import /tests/support/pairs_model {
  Rows, bands_of, grouped_by_lace, keeps_width, pairs_of, side_by_side, smallest_pieces,
}
import /tests/support/random_patterns { for_random_fabrics, origin_of, random_pattern }

test "a cable that's cut off becomes plain stitches" {
  expect written(expand(pattern_of([[p, c4]], 9, [9]))) == ["p c4 p k k k"]
}

test "an increase is dropped with its decrease, and a whole pair beside them is kept" {
  knitted = expand(pattern_of([[k2tog, yo, yo, p, k2tog]], 9, [9]))
  expect written(knitted) == ["k2tog yo yo p k2tog k2tog yo k k"]
  expect knitted.rows[0].steps[7].action is :work(_, :plain)
}

// If half of a pair were dropped, the motif would leave the fabric wider or narrower for good.
test "the motif's increases and decreases cancel out wherever it's back to its width" (seed: u64) {
  for_random_fabrics(seed, (pattern, knitted) => {
    width = consumed(pattern.motif[0])
    var band = List<Step>()
    for at, row in knitted.rows {
      band.extend(row.steps.filter(step => origin_of(step) is not none))
      produces = produced(pattern.motif[row_due(pattern, at)])
      if produces != width and at < knitted.rows.size - 1 { continue }

      // The loops that the motif took in and gave back are in the same columns.
      made = band.flat_map(step => step.leaves)
      taken = band.flat_map(step => step.takes)
      var columns_in = List<Int>(), columns_out = List<Int>()
      for step in band {
        origin = origin_of(step) else continue
        for offset, id in step.takes {
          if not made.has(id) { columns_in.push(origin.consumed + offset) }
        }

        for offset, id in step.leaves {
          if not taken.has(id) { columns_out.push(origin.produced + offset) }
        }
      }

      expect columns_in.size == columns_out.size
      if produces == width and is_flat(pattern) { expect columns_in == columns_out }
      band.clear()
    }
  })
}

fn is_flat(pattern: Pattern) -> Bool {
  pattern.motif.all(row => row.sum(stitch => stitch.change()) == 0)
}

test "the model finds the pairs that a knitter would" {
  expect pairs_of([[p, yo, k, k2tog]]) == [[[p]], [[yo, k, k2tog]]]
  expect pairs_of([[p, yo, k, yo], [k, cdd]]) == [[[p]], [[k]], [[yo, k, yo], [cdd]]]
  expect pairs_of([[k, yo], [k, drop]]) == [[[k, yo], [k, drop]]]
}

// The stitches in a row that share a group, and the loops that they take and leave.
data Group { stitches: List<Stitch>, takes: List<LoopId>, leaves: List<LoopId> }

fn number_of(step: Step) -> Size? {
  if step.action is :work(_, :motif(number)) { number } else { none }
}

fn groups_in(row: Row) -> List<Group> {
  runs = row.steps.chunks_by(step => number_of(step)).filter(run => number_of(run[0]) is not none)

  // Nothing comes between a group's stitches, and no two groups share a number.
  expect Set.of(runs.map(run => number_of(run[0]))).size == runs.size
  runs.map(run => Group {
    stitches: run.filter_map(step => if step.action is :work(stitch, _) {
      stitch.value
    } else {
      none
    }),
    takes: run.flat_map(step => step.takes),
    leaves: run.flat_map(step => step.leaves),
  })
}

// A pair that has been begun: the motif's row that it began in, its rows so far, and the loops that
// the next takes.
data Begun { row: Int, rows: Rows, loops: List<LoopId> }

// Says whether a pair's rows lie on top of each other in the motif. A random motif's stitches are
// named for their row, and the loops that those before them consume and produce.
fn is_in_motif(pair: Begun, motif: Rows) -> Bool {
  var made_before: Int? = none
  for at, stitches in pair.rows {
    row = motif[pair.row + at]
    start = row.find(stitches[0]) else return false
    if row[start..].first_items(stitches.size) != stitches { return false }
    if made_before is some(count) and consumed(row[..start]) != count { return false }
    made_before = produced(row[..start])
  }

  true
}

// Says whether these are some rows of a piece that can't be cut from bottom to top, or of pieces
// that share lace. All of that is worked as one if a pair in it has a row with no loops of its own.
fn is_carrier(rows: Rows, motif: Rows) -> Bool {
  for group in bands_of(motif).flat_map(band => grouped_by_lace(band)) {
    for from in 0..group.size {
      for to in from..group.size {
        piece = side_by_side(group[from..=to])
        at = piece.find(rows[0]) else continue
        if not keeps_width(piece) and piece[at..].first_items(rows.size) == rows { return true }
      }
    }
  }

  false
}

test "each pair that's begun is worked whole, and each of its rows into the one below" (seed: u64) {
  for_random_fabrics(seed, (pattern, knitted) => {
    var open = List<Begun>()
    for at, row in knitted.rows {
      var due = replace(edit open, [])
      for group in groups_in(row) {
        var pair = if due.find_where(begun => begun.loops == group.takes) is some(index) {
          due.remove(index)
        } else {
          Begun { row: row_due(pattern, at), rows: [], loops: [] }
        }

        pair.rows.push(group.stitches)
        pair.loops = group.leaves
        expect is_in_motif(pair, pattern.motif)
        if group.leaves.size == consumed(pair.rows[0]) {
          expect group.leaves.is_empty()
            or smallest_pieces(pair.rows) == [pair.rows]
            or is_carrier(pair.rows, pattern.motif)
        } else {
          open.push(pair)
        }
      }

      expect due.is_empty()
    }

    expect open.is_empty()
  })
}

test "a repeat that's cut off keeps every pair that it has room for" (seed: u64) {
  var rng = random.new(seed)
  for _ in 0..20 {
    drawn = random_pattern(edit rng, has_leaves: false)
    (loops, width) = (drawn.cast_on, consumed(drawn.motif[0]))
    rows = fabric.widths(List.filled(drawn.motif.size, loops))
    margin = if drawn.alignment is :center { loops % width / 2 } else { 0 }
    for at, row in written(expand(Pattern { ..drawn, rows })) {
      var names = List<Text>(), from = margin - width
      for pair in pairs_of([drawn.motif[row_due(drawn, at)]]).repeat(loops / width + 2) {
        to = from + consumed(pair[0])
        if 0 <= from and to <= loops {
          names.append(pair[0].map(stitch => stitch.name))
        } else {
          for _ in max(from, 0)..min(to, loops) { names.push(drawn.plain.name) }
        }

        from = to
      }

      expect row == names.join(" ")
    }
  }
}
