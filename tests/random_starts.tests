// Checks the start row on random patterns, against the same knitting written another way.

import fabric { Pattern, Stitch, expand }
import random
import /core/samples { k2tog, m1 }
import ./helpers { message_for, row_due, written }
import ./pairs { consumed, produced, smallest_pieces }
import ./random_patterns { accepted_part, add_random_edges, random_pattern }

// Says whether the motif has its first width as a row begins, so that no leaf is open.
fn is_between_leaves(motif: [List<Stitch>], row: Size) -> Bool {
  consumed(motif[row]) == consumed(motif[0])
}

test "a start that's in no leaf gives just what the motif would, rewritten from there" (seed: u64) {
  var rng = random.new(seed)
  for round in 0..20 {
    var pattern = random_pattern(edit rng, is_tall: round % 2 == 0)
    if round >= 10 {
      add_random_edges(edit rng, edit pattern)
      pattern.shaping.extend([k2tog, m1])
    }

    at = pattern.start_row - 1
    if not is_between_leaves(pattern.motif, at) { continue }
    motif = pattern.motif[at..] + pattern.motif[..at]
    rewritten = Pattern { ..pattern, motif, start_row: 1 }
    expect message_for(pattern) == message_for(rewritten)
    expect accepted_part(pattern).1 == accepted_part(rewritten).1
  }
}

// Returns one repeat of each row from the start until the motif is back to its first width. The
// pieces that keep their width are as they're written, and the leaves are plain.
fn rows_without_leaves(pattern: Pattern) -> List<List<Stitch>> {
  start = pattern.start_row - 1
  var from = start, to = start
  while not is_between_leaves(pattern.motif, from) { from -= 1 }
  while not is_between_leaves(pattern.motif, to % pattern.motif.size) { to += 1 }
  if from == to { return [] }

  pieces = smallest_pieces(copy pattern.motif[from..to])
  List.filled_by(to - start, row => pieces.flat_map(piece => {
    is_leaf = piece.any(part => produced(part) != consumed(part))
    if is_leaf { List.filled(consumed(piece[0]), pattern.plain) } else { piece[start - from + row] }
  }))
}

test "whole repeats lose only the leaves that the start is partway up" (seed: u64) {
  var rng = random.new(seed)
  for repeats in 1..=10 {
    var pattern = random_pattern(edit rng, is_tall: true)
    var wanted = rows_without_leaves(pattern)
    while wanted.size < pattern.motif.size or row_due(pattern, wanted.size) != 0 {
      wanted.push(pattern.motif[row_due(pattern, wanted.size)])
    }

    pattern.cast_on = repeats * consumed(pattern.motif[0])
    pattern.rows = fabric.widths(wanted.map(row => repeats * produced(row)))
    expect written(expand(pattern))
      == wanted.map(row => row.repeat(repeats).map(stitch => stitch.name).join(" "))
  }
}
