// Checks the start row on random patterns, against the same knitting written another way.

import fabric { Pattern, Stitch, expand }
import random
import /core/samples { k2tog, m1 }
import /tests/support/helpers { consumed, message_for, produced, row_due }
import /tests/support/pairs_model { grouped_by_lace, keeps_width, side_by_side }
import /tests/support/random_patterns { accepted_part, add_random_edges, random_pattern }

// Says whether the motif has its first width as a row begins, so that no leaf is open.
fn is_between_leaves(motif: [List<Stitch>], row: Size) -> Bool {
  consumed(motif[row]) == consumed(motif[0])
}

test "a start that's in no leaf gives just what the motif would, rewritten from there" (seed: u64) {
  var rng = random.new(seed)
  for round in 0..20 {
    var pattern = random_pattern(edit rng, has_leaves: round % 2 == 0)
    if round >= 10 {
      add_random_edges(edit rng, edit pattern)
      pattern.shaping.extend([k2tog, m1])
    }

    at = pattern.start_row - 1
    if not is_between_leaves(pattern.motif, at) { continue }
    motif = pattern.motif[at..] + pattern.motif[..at]
    rewritten = Pattern { ..pattern, motif, start_row: 1 }
    expect message_for(pattern) == message_for(rewritten)
    expect accepted_part(pattern).1 == accepted_part(rewritten).1
  }
}

// Returns one repeat of each row from the start until the motif is back to its first width, in the
// parts that can't be cut from bottom to top, or that lace may run across.
fn pieces_to_first_width(pattern: Pattern) -> List<List<Part>> {
  start = pattern.start_row - 1
  var from = start, to = start
  while not is_between_leaves(pattern.motif, from) { from -= 1 }
  while not is_between_leaves(pattern.motif, to % pattern.motif.size) { to += 1 }
  if from == to { return [] }

  groups = grouped_by_lace(copy pattern.motif[from..to])
  List.filled_by(to - start, row => groups.map(pieces => {
    (whole, at) = (side_by_side(pieces), start - from + row)
    Part {
      stitches: whole[at],
      width: consumed(whole[0]),
      has_leaf: not pieces.all(piece => keeps_width(piece)),
      in_no_leaf: pieces.filter(piece => keeps_width(piece)).flat_map(piece => piece[at]),
    }
  }))
}

data Part { stitches: List<Stitch>, width: Size, has_leaf: Bool, in_no_leaf: List<Stitch> }

// A part with a leaf in it keeps its width, and may only have the stitches that are written there.
// Which of those are the leaf's own is checked in patchwork.tests.
fn expect_without_leaves(parts: [Part], worked: [Stitch], plain: Stitch) {
  var start = 0
  for part in parts {
    var end = start
    while consumed(worked[start..end]) < part.width or produced(worked[start..end]) < part.width {
      end += 1
    }

    if part.has_leaf {
      expect worked[start..end].all(stitch => stitch == plain or part.stitches.has(stitch))
      expect worked[start..end].filter(stitch => part.in_no_leaf.has(stitch)) == part.in_no_leaf
      expect (consumed(worked[start..end]), produced(worked[start..end]))
        == (part.width, part.width)
      start = end
    } else {
      expect worked[start..].first_items(part.stitches.size) == part.stitches
      start += part.stitches.size
    }
  }

  expect start == worked.size
}

test "whole repeats lose only the leaves that the start is partway up" (seed: u64) {
  var rng = random.new(seed)
  for repeats in 1..=10 {
    var pattern = random_pattern(edit rng, has_leaves: true)
    partway = pieces_to_first_width(pattern)
    var whole = List<List<Stitch>>()
    while partway.size + whole.size < pattern.motif.size
        or row_due(pattern, partway.size + whole.size) != 0 {
      whole.push(pattern.motif[row_due(pattern, partway.size + whole.size)].repeat(repeats))
    }

    pattern.cast_on = repeats * consumed(pattern.motif[0])
    pattern.rows = fabric.widths(
      List.filled(partway.size, pattern.cast_on) + whole.map(row => Size(produced(row)))
    )
    worked = expand(pattern).rows.map(row => row.steps.filter_map(step => {
      if step.action is :work(stitch, _) { stitch.value } else { none }
    }))

    for at, parts in partway {
      expect_without_leaves(parts.repeat(repeats), worked[at], pattern.plain)
    }

    expect worked[partway.size..] == whole
  }
}
