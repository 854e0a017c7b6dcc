import fabric { Pattern, Refusal, Stitch, Unreachable, expand, widths }
import /core/samples { c4, cdd, k, k2tog, kfb, m1, p, ssk, yo }
import /tests/support/helpers { shaped, written }

test "increases and decreases are spread across the row" {
  expect written(expand(shaped([[k]], 8, [10, 8])))
    == ["k k m1 k k k k m1 k k", "k k k2tog k k k k2tog k"]
}

// Covers every change that one kind of stitch can make to a row of up to 40 loops.
test "the gaps between shaping stitches differ by at most one, and each edge has half a gap" {
  stitch = each(k2tog, m1, kfb)
  for loops in 1..=40 {
    for count in 1..=loops / max(stitch.consumes, 1) {
      width = loops + count * stitch.change()
      knitted = expand(Pattern { ..shaped([[k]], loops, [width]), shaping: [stitch] })
      gaps = written(knitted)[0].split_text(stitch.name).map(gap => gap.count("k"))
      inner = gaps[1..gaps.size - 1]
      expect gaps.size == count + 1
      expect inner.all(a => inner.all(b => a - b <= 1))
      expect (gaps[0] - gaps[count]).abs() <= 1
      expect inner.all(gap => (gaps[0] + gaps[count] - gap).abs() <= 1)
    }
  }
}

test "ribs stay stacked while the row narrows" {
  knitted = expand(shaped([[k, k, p, p]], 16, [14, 14]))
  expect written(knitted)[1] == "k k p p k p p k k p p k p p"
}

test "decreases go between the cables, even on a row where they don't cross" {
  motif: List<List<Stitch>> = [[p, p, k, k, k, k, p], [p, p, c4, p]]
  expect written(expand(shaped(motif, 21, [19, 19])))
    == ["p p k k k k k2tog p k k k k p k2tog k k k k p", "p p c4 p p c4 p p c4 p"]
}

test "a decrease that merges a spare loop into a cable leaves the cable whole" {
  expect written(expand(shaped([[p, k, k, k, k], [p, c4]], 10, [9, 9])))[1] == "p c4 c4"
}

test "increases go between pairs when the row is all lace" {
  knitted = expand(shaped([[yo, k, ssk]], 12, [14]))
  expect written(knitted) == ["yo k ssk m1 yo k ssk yo k ssk m1 yo k ssk"]
}

test "a pair that's in the way of a decrease is dropped whole, and the others stay" {
  knitted = expand(shaped([[yo, p, p, ssk]], 12, [11, 11]))
  expect written(knitted) == ["yo p p ssk k k2tog k yo p p ssk", "yo p p ssk k k k yo p p ssk"]
}

test "a row can halve or double, but no more" {
  expect expand(shaped([[c4]], 8, [16, 8, 4, 2, 1])).live_loops().size == 1
  expect expand(shaped([[c4]], 8, [8, 17])) fails Refusal.unreachable(Unreachable {
    row: 2,
    available: 8,
    width: 17,
    cut_short_at: none,
  })

  expect expand(shaped([[c4]], 8, [7, 7, 3])) fails Refusal.unreachable(Unreachable {
    row: 3,
    available: 7,
    width: 3,
    cut_short_at: none,
  })
}

test "a shaping stitch has to change the width" {
  expect expand(Pattern { ..shaped([[k]], 4, [4]), shaping: [c4] }) fails Refusal.not_shaping("c4")
}

test "new loops are plain until there's room for another repeat" {
  rows = written(expand(shaped([[yo, ssk, p]], 6, [7, 8, 9, 9])))
  expect rows[1] == "yo ssk p k m1 yo ssk p"
  expect rows[3] == "yo ssk p yo ssk p yo ssk p"
}

test "a motif that's one loop wide takes in each new loop at once" {
  expect written(expand(shaped([[p]], 2, [4, 4]))) == ["p m1 p m1", "p p p p"]
}

test "a cable that lost a loop comes back when the loop does" {
  rows = written(expand(shaped([[c4]], 12, [11, 11, 12, 12])))
  expect rows[1] == "c4 k k k c4" and rows[3] == "c4 c4 c4"
}

test "no cable is lost while the gutters have room for the shaping" {
  motif: List<List<Stitch>> = [[p, p, k, k, k, k, p, p], [p, p, c4, p, p]]
  for repeats in 1..=8 {
    for width in 6 * repeats..=13 * repeats {
      on_resting_row = written(expand(shaped(motif, 8 * repeats, [width, width])))
      expect on_resting_row[1].count("c4") == repeats
      on_crossing_row = written(expand(shaped(motif, 8 * repeats, [8 * repeats, width])))
      expect on_crossing_row[1].count("c4") == repeats
    }
  }
}

test "shaping doesn't bunch up at the one place where it would spare every cable" {
  // The last five loops are plain, and have room for both decreases.
  c6 = Stitch.cable("c6", 'X', [3, 4, 5, 0, 1, 2])
  expect written(expand(shaped([[c6]], 65, [63])))
    == ["c6 c6 k k k k2tog k c6 c6 c6 c6 c6 c6 c6 k2tog k k k"]
}

fn row_after_shaping(pattern: Pattern) -> Text { written(expand(pattern))[pattern.rows.size - 1] }

test "a crown's decreases merge purls into the cables, and end none of them" {
  motif: List<List<Stitch>> = [[p, p, k, k, k, k], [p, p, c4]]
  crown = Pattern { ..shaped(motif, 12, [9, 9]), shaping: [k2tog] }
  expect row_after_shaping(crown) == "p c4 c4"
  expect row_after_shaping(Pattern { ..crown, cast_on: 120, rows: widths([90, 90]) }).count("c4")
    == 20

  hat = Pattern { ..shaped(motif.map(row => row + [p, p]), 32, [21, 21]), shaping: [k2tog] }
  expect row_after_shaping(hat) == "p c4 p c4 p c4 p c4 p"
}

test "a favorite decrease is passed over if it would end a cable or lace" {
  orders: List<List<Stitch>> = [[cdd, k2tog], [k2tog, cdd]]
  shaping = orders[each(0, 1)]
  cables = shaped([[p, k, k, k, k], [p, c4]], 20, [18, 18])
  expect row_after_shaping(Pattern { ..cables, shaping }) == "p c4 c4 p c4 c4"

  lace = shaped([[p, yo, k, ssk], [p, k, k, k]], 16, [16, 14, 14])
  expect row_after_shaping(Pattern { ..lace, shaping }) == "p yo k ssk yo k ssk p yo k ssk yo k ssk"
}
