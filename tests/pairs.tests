// Follows each pair through random fabrics, stitch by stitch. The pairs are found here by trying
// every cut of the motif, with none of the package's code.

import fabric { LoopId, Pattern, Row, Step, Stitch, expand }
import random
import /core/samples { cdd, drop, k, k2tog, p, yo }
import /tests/support/helpers { consumed, produced, row_due, written }
import /tests/support/pairs_model {
  Rows, bands_of, grouped_by_lace, keeps_width, pairs_of, side_by_side, smallest_pieces,
}
import /tests/support/random_patterns { for_random_fabrics, random_pattern }

test "the model finds the pairs that a knitter would" {
  expect pairs_of([[p, yo, k, k2tog]]) == [[[p]], [[yo, k, k2tog]]]
  expect pairs_of([[p, yo, k, yo], [k, cdd]]) == [[[p]], [[k]], [[yo, k, yo], [cdd]]]
  expect pairs_of([[k, yo], [k, drop]]) == [[[k, yo], [k, drop]]]
}

// The stitches in a row that share a group, and the loops that they take and leave.
data Group { stitches: List<Stitch>, takes: List<LoopId>, leaves: List<LoopId> }

fn number_of(step: Step) -> Size? {
  if step.action is :work(_, :motif(number)) { number } else { none }
}

fn groups_in(row: Row) -> List<Group> {
  runs = row.steps.chunks_by(step => number_of(step)).filter(run => number_of(run[0]) is not none)

  // Nothing comes between a group's stitches, and no two groups share a number.
  expect Set.of(runs.map(run => number_of(run[0]))).size == runs.size
  runs.map(run => Group {
    stitches: run.filter_map(step => if step.action is :work(stitch, _) {
      stitch.value
    } else {
      none
    }),
    takes: run.flat_map(step => step.takes),
    leaves: run.flat_map(step => step.leaves),
  })
}

// A pair that has been begun: the motif's row that it began in, its rows so far, and the loops that
// the next takes.
data Begun { row: Int, rows: Rows, loops: List<LoopId> }

// Says whether a pair's rows lie on top of each other in the motif. A random motif's stitches are
// named for their row, and the loops that those before them consume and produce.
fn is_in_motif(pair: Begun, motif: Rows) -> Bool {
  var made_before: Int? = none
  for at, stitches in pair.rows {
    row = motif[pair.row + at]
    start = row.find(stitches[0]) else return false
    if row[start..].first_items(stitches.size) != stitches { return false }
    if made_before is some(count) and consumed(row[..start]) != count { return false }
    made_before = produced(row[..start])
  }

  true
}

// Says whether these are some rows of a piece that can't be cut from bottom to top, or of pieces
// that share lace. All of that is worked as one if a pair in it has a row with no loops of its own.
fn is_carrier(rows: Rows, motif: Rows) -> Bool {
  for group in bands_of(motif).flat_map(band => grouped_by_lace(band)) {
    for from in 0..group.size {
      for to in from..group.size {
        piece = side_by_side(group[from..=to])
        at = piece.find(rows[0]) else continue
        if not keeps_width(piece) and piece[at..].first_items(rows.size) == rows { return true }
      }
    }
  }

  false
}

test "each pair that's begun is worked whole, and each of its rows into the one below" (seed: u64) {
  for_random_fabrics(seed, (pattern, knitted) => {
    var open = List<Begun>()
    for at, row in knitted.rows {
      var due = replace(edit open, [])
      for group in groups_in(row) {
        var pair = if due.find_where(begun => begun.loops == group.takes) is some(index) {
          due.remove(index)
        } else {
          Begun { row: row_due(pattern, at), rows: [], loops: [] }
        }

        pair.rows.push(group.stitches)
        pair.loops = group.leaves
        expect is_in_motif(pair, pattern.motif)
        if group.leaves.size == consumed(pair.rows[0]) {
          expect group.leaves.is_empty()
            or smallest_pieces(pair.rows) == [pair.rows]
            or is_carrier(pair.rows, pattern.motif)
        } else {
          open.push(pair)
        }
      }

      expect due.is_empty()
    }

    expect open.is_empty()
  })
}

test "a repeat that's cut off keeps every pair that it has room for" (seed: u64) {
  var rng = random.new(seed)
  for _ in 0..20 {
    drawn = random_pattern(edit rng, has_leaves: false)
    (loops, width) = (drawn.cast_on, consumed(drawn.motif[0]))
    rows = fabric.widths(List.filled(drawn.motif.size, loops))
    margin = if drawn.alignment is :center { loops % width / 2 } else { 0 }
    for at, row in written(expand(Pattern { ..drawn, rows })) {
      var names = List<Text>(), from = margin - width
      for pair in pairs_of([drawn.motif[row_due(drawn, at)]]).repeat(loops / width + 2) {
        to = from + consumed(pair[0])
        if 0 <= from and to <= loops {
          names.append(pair[0].map(stitch => stitch.name))
        } else {
          for _ in max(from, 0)..min(to, loops) { names.push(drawn.plain.name) }
        }

        from = to
      }

      expect row == names.join(" ")
    }
  }
}
