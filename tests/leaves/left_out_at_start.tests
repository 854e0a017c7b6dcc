// A start row may be partway up a leaf. That leaf is left out, since half of one is never worked.

import fabric { Pattern, Stitch, expand }
import random
import /core/samples { c4, cdd, drop, k, k2tog, m1, p, ssk, yo }
import /tests/support/examples { veined_leaf }
import /tests/support/helpers {
  consumed, is_between_leaves, message_for, pattern_of, produced, row_due, selvedged, starting_with,
  symbols, written,
}
import /tests/support/pairs_model { grouped_by_lace, keeps_width, side_by_side }
import /tests/support/random_patterns { random_pattern }

test "a leaf that the start is partway up is plain, and the next is whole" {
  whole: List<Text> = ["p yo k yo p yo k yo", "p k p k p k p k", "p cdd p cdd"]
  expect written(expand(starting_with(2, pattern_of(veined_leaf, 4, [4, 4, 8, 8, 4]))))
    == List<Text>.filled(2, "p k p k") + whole
  expect written(expand(starting_with(3, pattern_of(veined_leaf, 4, [4, 8, 8, 4]))))
    == List<Text>.filled(1, "p k p k") + whole
}

test "the same goes for a leaf that narrows first, and for a dropped stitch" {
  narrowing: List<List<Stitch>> = [[p, ssk, k, k2tog], [p, k, yo, k, yo, k]]
  expect written(expand(starting_with(2, pattern_of(narrowing, 6, [6, 4, 6]))))
    == ["p k k k k k", "p ssk k k2tog", "p k yo k yo k"]
  expect written(expand(starting_with(2, pattern_of([[p, yo, k], [p, drop, k]], 2, [2, 3, 2]))))
    == ["p k", "p yo k", "p drop k"]
}

test "a cable beside that leaf is worked from the row that's due, and runs straight up" {
  rest = List.filled(4, k)
  motif: List<List<Stitch>> = [veined_leaf[0] + rest, veined_leaf[1] + [c4], veined_leaf[2] + rest]
  expect symbols(starting_with(2, pattern_of(motif, 6, [6, 6, 8, 8, 6])))
    == ["- | XXXX", "- | ||||", "-o|o||||", "-|-|XXXX", "- A ||||"]
}

test "alignment goes by the width of the motif's row 1" {
  pattern = Pattern {
    ..selvedged(veined_leaf.map(row => [p, p] + row), 8, [8, 8]),
    alignment: :center,
  }

  expect written(expand(starting_with(2, pattern))) == ["k k p p p k p k", "k k p p p k p k"]
}

test "widths that count the leaf that's left out are shaped, or refused with the fabric's row" {
  pattern = starting_with(2, pattern_of(veined_leaf, 4, [4, 2]))
  expect message_for(pattern) == "row 2: the stitches can't turn 4 loops into 2"
  expect written(expand(Pattern { ..pattern, shaping: [k2tog] })) == ["p k p k", "k2tog k2tog"]
}

test "a start may be at the foot of a leaf, or above its tip" {
  motif: List<List<Stitch>> = [[p, p], veined_leaf[0], veined_leaf[1], veined_leaf[2], [k, p]]
  expect written(expand(starting_with(2, pattern_of(motif, 2, [4, 4, 2, 2, 2]))))
    == ["p yo k yo", "p k p k", "p cdd", "k p", "p p"]
  expect written(expand(starting_with(5, pattern_of(motif, 2, [2, 2, 4, 4, 2]))))
    == ["k p", "p p", "p yo k yo", "p k p k", "p cdd"]
}

test "leaves that overlap are left out until the motif is back to its first width" {
  motif: List<List<Stitch>> = [[yo, k, yo, p, k], [k, k, k, p, yo, k, yo], [cdd, p, cdd]]
  expect written(expand(starting_with(2, pattern_of(motif, 3, [3, 3, 5, 7, 3]))))
    == ["k p k", "k p k", "yo k yo p k", "k k k p yo k yo", "cdd p cdd"]
}

test "a later leaf that's cut short is reported with the fabric's rows" {
  pattern = starting_with(3, pattern_of(veined_leaf, 2, [2, 4, 4]))
  expect message_for(pattern)
    == "row 2: the stitches can't turn 2 loops into 4 without a pair that's cut short at row 3"
  expect written(expand(Pattern { ..pattern, shaping: [m1] })) == ["p k", "p m1 k m1", "p k k p"]
}

test "lace, a leaf, edges, centering and a start row work together" {
  motif: List<List<Stitch>> = [
    [p, yo, k, yo, p, yo, k, ssk],
    [p, k, k, k, p, k2tog, k, yo],
    [p, cdd, p, k, k, k],
  ]

  pattern = Pattern { ..selvedged(motif, 11, [11, 11, 15, 15, 11]), alignment: :center }
  expect written(expand(starting_with(2, pattern))) == [
    "k k p k p k2tog k yo p k k",
    "k k p k p k k k p k k",
    "k k p yo k yo p yo k ssk p yo k yo k",
    "k k p k k k p k2tog k yo p k k k k",
    "k k p cdd p k k k p cdd k",
  ]
}

// Returns one repeat of each row from the start until the motif is back to its first width, in the
// parts that can't be cut from bottom to top, or that lace may run across.
fn pieces_to_first_width(pattern: Pattern) -> List<List<Part>> {
  start = pattern.start_row - 1
  var from = start, to = start
  while not is_between_leaves(pattern.motif, from) { from -= 1 }
  while not is_between_leaves(pattern.motif, to % pattern.motif.size) { to += 1 }
  if from == to { return [] }

  groups = grouped_by_lace(copy pattern.motif[from..to])
  List.filled_by(to - start, row => groups.map(pieces => {
    (whole, at) = (side_by_side(pieces), start - from + row)
    Part {
      stitches: whole[at],
      width: consumed(whole[0]),
      has_leaf: not pieces.all(piece => keeps_width(piece)),
      in_no_leaf: pieces.filter(piece => keeps_width(piece)).flat_map(piece => piece[at]),
    }
  }))
}

data Part { stitches: List<Stitch>, width: Size, has_leaf: Bool, in_no_leaf: List<Stitch> }

// A part with a leaf in it keeps its width, and may only have the stitches that are written there.
// Which of those are the leaf's own is checked in left_out_alone.tests.
fn expect_without_leaves(parts: [Part], worked: [Stitch], plain: Stitch) {
  var start = 0
  for part in parts {
    var end = start
    while consumed(worked[start..end]) < part.width or produced(worked[start..end]) < part.width {
      end += 1
    }

    if part.has_leaf {
      expect worked[start..end].all(stitch => stitch == plain or part.stitches.has(stitch))
      expect worked[start..end].filter(stitch => part.in_no_leaf.has(stitch)) == part.in_no_leaf
      expect (consumed(worked[start..end]), produced(worked[start..end]))
        == (part.width, part.width)
      start = end
    } else {
      expect worked[start..].first_items(part.stitches.size) == part.stitches
      start += part.stitches.size
    }
  }

  expect start == worked.size
}

test "whole repeats lose only the leaves that the start is partway up" (seed: u64) {
  var rng = random.new(seed)
  for repeats in 1..=10 {
    var pattern = random_pattern(edit rng, has_leaves: true)
    partway = pieces_to_first_width(pattern)
    var whole = List<List<Stitch>>()
    while partway.size + whole.size < pattern.motif.size
        or row_due(pattern, partway.size + whole.size) != 0 {
      whole.push(pattern.motif[row_due(pattern, partway.size + whole.size)].repeat(repeats))
    }

    pattern.cast_on = repeats * consumed(pattern.motif[0])
    pattern.rows = fabric.widths(
      List.filled(partway.size, pattern.cast_on) + whole.map(row => Size(produced(row)))
    )
    worked = expand(pattern).rows.map(row => row.steps.filter_map(step => {
      if step.action is :work(stitch, _) { stitch.value } else { none }
    }))

    for at, parts in partway {
      expect_without_leaves(parts.repeat(repeats), worked[at], pattern.plain)
    }

    expect worked[partway.size..] == whole
  }
}
