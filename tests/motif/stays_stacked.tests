// The motif stays stacked, and carries on across new loops as soon as there's room, even partway up
// its leaves.

import fabric { Pattern, Row, Stitch, expand }
import random
import /core/samples { c4, cdd, k, m1, p, ssk, yo }
import /tests/support/helpers { pattern_of, shaped, starting_with, written }

test "ribs stay stacked while the row narrows" {
  knitted = expand(shaped([[k, k, p, p]], 16, [14, 14]))
  expect written(knitted)[1] == "k k p p k p p k k p p k p p"
}

test "new loops are plain until there's room for another repeat" {
  rows = written(expand(shaped([[yo, ssk, p]], 6, [7, 8, 9, 9])))
  expect rows[1] == "yo ssk p k m1 yo ssk p"
  expect rows[3] == "yo ssk p yo ssk p yo ssk p"
}

test "a motif that's one loop wide takes in each new loop at once" {
  expect written(expand(shaped([[p]], 2, [4, 4]))) == ["p m1 p m1", "p p p p"]
}

test "a cable that lost a loop comes back when the loop does" {
  rows = written(expand(shaped([[c4]], 12, [11, 11, 12, 12])))
  expect rows[1] == "c4 k k k c4" and rows[3] == "c4 c4 c4"
}

test "a purl comes back between two leaves that are open" {
  rest = [p, k, k, k, p]
  motif: List<List<Stitch>> = [[p, yo, k, yo, p], rest, rest, rest, [p, cdd, p]]
  expect written(expand(shaped(motif, 6, [9, 10, 10, 10, 6]))) == [
    "p yo k yo k2tog yo k yo p",
    "p k k k p m1 k k k p",
    "p k k k p p k k k p",
    "p k k k p p k k k p",
    "p cdd p p cdd p",
  ]
}

test "new repeats begin where the leaves are left out" {
  rest = [p, k, k, k]
  motif: List<List<Stitch>> = [[p, yo, k, yo], rest, rest, rest, rest, [p, cdd]]
  pattern = Pattern { ..starting_with(2, pattern_of(motif, 4, [6, 8, 8, 8, 8])), shaping: [m1] }
  rows = written(expand(pattern))
  expect rows[..2] == ["p m1 k p m1 k", "p k m1 k p k m1 k"]
  expect rows[2..] == List<Text>.filled(3, "p k p k p k p k")
}

// Returns a leaf that's one loop wide, beside a rib whose stitches are named for their columns.
fn ribbed_leaf(ribs: Size, height: Size) -> List<List<Stitch>> {
  rib = List<Stitch>.filled_by(ribs, at => Stitch("{at + 1}", '-', 1, 1))
  List.filled_by(height, row => {
    [Stitch("leaf", '#', if row == 0 { 1 } else { 3 }, if row + 1 == height { 1 } else { 3 })] + rib
  })
}

test "where leaves are left out, the motif grows just as it would if it had none" (seed: u64) {
  var rng = random.new(seed)
  (ribs, height) = (1 + rng.below(3), 3 + rng.below(6))
  motif = ribbed_leaf(ribs, height)
  var widths: List<Size> = [1 + rng.below(12)]
  for row in 1..height {
    widths.push(widths[row - 1] + rng.below(widths[row - 1] + 1))
  }

  pattern = shaped([[k] + motif[0][1..]], widths[0], widths[1..])
  expect written(expand(Pattern { ..pattern, motif, start_row: 2 })) == written(expand(pattern))
}

// Between two of the motif's stitches, a run of plain ones has to be too short for the columns that
// are missing, or for another repeat. A new repeat's own leaf is plain until the next tier.
fn expect_no_room_left(row: Row, repeat: Size) {
  var before: Int? = none, plain = 0
  for step in row.steps {
    :work(stitch, role) = step.action else continue
    if role is :plain {
      plain += 1
      continue
    }

    column = if role is :shaping { none } else { some(stitch.name.to_int() else 0) }
    if before is some(last) and column is some(next) and (last, next) != (repeat - 1, 1) {
      expect plain < (next - last - 2).floor_mod(repeat) + 1
    }

    (before, plain) = (column, 0)
  }
}

test "beside open leaves, no new loop is plain if the motif has room to carry on" (seed: u64) {
  var rng = random.new(seed)
  (ribs, repeats, height) = (2 + rng.below(3), 1 + rng.below(4), 4 + rng.below(6))

  // Some of the rib is taken out, and then the rows widen until the one before the leaves close.
  var widths: List<Size> = [repeats * (ribs + 3) - rng.below(repeats + 1)]
  for row in 1..height - 1 { widths.push(widths[row - 1] + rng.below(2 * repeats)) }
  widths.push(widths[height - 2] - 2 * repeats)
  knitted = expand(shaped(ribbed_leaf(ribs, height), repeats * (ribs + 1), widths))
  for row in knitted.rows { expect_no_room_left(row, repeat: ribs + 1) }
}
