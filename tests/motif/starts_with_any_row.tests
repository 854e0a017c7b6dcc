// A pattern may start with any row of its motif.

import fabric { Hold, Pattern, Refusal, Stitch, chart, expand }
import random
import /core/samples { c2, c4, k, k2tog, m1, p, ssk, yo }
import /tests/support/helpers {
  give_edges, is_between_leaves, message_for, pattern_of, selvedged, starting_with, written,
}
import /tests/support/random_patterns { accepted_part, add_random_edges, random_pattern }

test "a cable first crosses where the start row puts it" {
  rest = [p, k, k, k, k, p]
  pattern = pattern_of([rest, [p, c4, p], rest, rest], 12, [12, 12, 12, 12, 12])
  (crossed, straight) = ("p c4 p p c4 p", "p k k k k p p k k k k p")
  expect written(expand(starting_with(2, pattern)))
    == [crossed, straight, straight, straight, crossed]
  expect written(expand(starting_with(4, pattern)))
    == [straight, straight, crossed, straight, straight]

  drawn = chart(expand(starting_with(each(2, 4), pattern)))
  expect drawn.rows.all(cells => cells.size == 12)
  expect "{drawn}".lines()[..5].map(line => line[24..]) == [" 5", " 4", " 3", " 2", " 1"]
}

test "seed stitch starts with row 1 unless the pattern says otherwise" {
  pattern = pattern_of([[k, p], [p, k]], 5, [5, 5])
  expect written(expand(starting_with(2, pattern))) == ["p k p k p", "k p k p k"]
  expect written(expand(starting_with(1, pattern))) == ["k p k p k", "p k p k p"]
  expect written(expand(pattern)) == ["k p k p k", "p k p k p"]
}

test "lace is centered between its edges from any row" {
  motif: List<List<Stitch>> = [[k, yo, ssk, k], [k, k, k, k], [k, k2tog, yo, k], [p, p, p, p]]
  pattern = Pattern { ..selvedged(motif, 12, [12, 12, 12]), alignment: :center, start_row: 3 }
  expect written(expand(pattern)) == [
    "k k k k2tog yo k k k2tog yo k k k",
    "k p p p p p p p p p p k",
    "k k k yo ssk k k yo ssk k k k",
  ]
}

test "a sleeve's own edges go by the fabric's rows" {
  var pattern = starting_with(2, selvedged([[k, k, p, p], [p, p, k, k]], 10, [10, 12, 12]))
  give_edges(edit pattern.rows[1], [k, m1], [m1, k])
  expect written(expand(pattern))
    == ["k p p k k p p k k k", "k m1 k k p p k k p p m1 k", "k k p p k k p p k k p k"]
}

test "so does a short row" {
  var pattern = starting_with(3, pattern_of([[k, k], [p, p], [c2]], 4, [4, 2, 4, 4]))
  pattern.rows[1].hold.push(Hold { from: 0, count: 2, rows: 1 })
  expect written(expand(pattern)) == ["c2 c2", "hold hold k k", "p p p p", "c2 c2"]
}

test "so do shaping and its refusal" {
  pattern = starting_with(2, pattern_of([[k], [p]], 8, [8, 6]))
  expect written(expand(Pattern { ..pattern, shaping: [k2tog] }))
    == ["p p p p p p p p", "k k2tog k k k2tog k"]
  expect message_for(pattern) == "row 2: the stitches can't turn 8 loops into 6"
}

test "a row that the motif doesn't have is refused, whatever rows are planned" {
  row = each(3, 0, -1, Int.min_value(), Int.max_value())
  plans: List<List<Size>> = [[4], [9], []]
  pattern = starting_with(row, pattern_of([[k], [p]], 4, plans[each(0..plans.size)]))
  expect expand(pattern) fails Refusal.no_such_motif_row(named) and named == row
  expect message_for(pattern) == "the motif has no row {row}"
}

test "a bad motif is refused first, with its rows numbered as they were written" {
  row = each(1, 2, 3)
  expect message_for(starting_with(row, pattern_of([[k, k], [k]], 4, [4])))
    == "row 2 of the motif consumes 1 loop, but the row before it leaves 2"
  expect message_for(starting_with(row, pattern_of([[k], []], 4, [4])))
    == "row 2 of the motif produces no loops"
  expect message_for(starting_with(row, pattern_of([], 4, [4]))) == "the motif has no rows"
}

test "the start row is refused before a bad stitch, hold or edge" {
  var pattern = starting_with(3, pattern_of([[k], [p]], 4, [4]))
  match each(0..4) {
    0 => pattern.plain = yo
    1 => pattern.shaping = [p]
    2 => pattern.rows[0].hold.push(Hold { from: 9, count: 1 })
    else => pattern.right_edge = [c4, c4]
  }

  expect message_for(starting_with(2, pattern)) != "accepted"
  expect message_for(pattern) == "the motif has no row 3"
}

test "a start that's in no leaf gives just what the motif would, rewritten from there" (seed: u64) {
  var rng = random.new(seed)
  for round in 0..20 {
    var pattern = random_pattern(edit rng, has_leaves: round % 2 == 0)
    if round >= 10 {
      add_random_edges(edit rng, edit pattern)
      pattern.shaping.extend([k2tog, m1])
    }

    at = pattern.start_row - 1
    if not is_between_leaves(pattern.motif, at) { continue }
    motif = pattern.motif[at..] + pattern.motif[..at]
    rewritten = Pattern { ..pattern, motif, start_row: 1 }
    expect message_for(pattern) == message_for(rewritten)
    expect accepted_part(pattern).1 == accepted_part(rewritten).1
  }
}
