// Checks edges on random patterns. The model works from README.md's words, and gives each loop a
// place in the motif.

import fabric { Pattern, Refusal, Unreachable, chart, expand }
import random
import /core/samples { c4, p, ssk, yo }
import /tests/support/edges_model { knit_by_hand }
import /tests/support/helpers { consumed, give_edges, names_of, produced, written }
import /tests/support/random_patterns { add_random_edges, random_edge, random_pattern }

test "edges are worked as given, and the motif stays stacked however they move" (seed: u64) {
  var rng = random.new(seed)
  for _ in 0..10 {
    var pattern = random_pattern(edit rng, has_leaves: false)
    add_random_edges(edit rng, edit pattern)
    rows = knit_by_hand(edit rng, edit pattern, has_gaps: true)
    if rows.size < pattern.rows.size {
      expect expand(pattern) fails Refusal.no_room_for_edges(rows.size + 1)
      pattern.rows.truncate(rows.size)
    }

    expect written(expand(pattern)) == rows
  }
}

test "edges that shape leave no blanks inside the rows of a chart" (seed: u64) {
  var rng = random.new(seed)
  for _ in 0..10 {
    var pattern = Pattern {
      ..random_pattern(edit rng, has_leaves: false),
      motif: [[p, c4, yo, ssk]],
      start_row: 1,
    }

    add_random_edges(edit rng, edit pattern)
    pattern.rows.truncate(knit_by_hand(edit rng, edit pattern, has_gaps: false).size)
    for cells in chart(expand(pattern)).rows {
      expect not cells.map(cell => "{cell.symbol()}").join("").trim().contains(" ")
    }
  }
}

test "the loops between the edges are shaped, or refused, just as a whole row is" (seed: u64) {
  var rng = random.new(seed)
  for _ in 0..20 {
    var whole = random_pattern(edit rng, has_leaves: rng.below(2) == 0)
    whole.rows.truncate(1)
    var edged = copy whole
    (takes_right, takes_left, makes) = (1 + rng.below(4), 1 + rng.below(4), rng.below(5))
    right = random_edge(edit rng, takes_right, makes)
    left = random_edge(edit rng, takes_left, takes_left)
    edged.cast_on += consumed(right + left)
    edit plan = edged.rows[0]
    plan.width += produced(right + left)
    for edit hold in plan.hold { hold.from += takes_right }
    for edit span in plan.finish { span.from += takes_right }
    give_edges(edit plan, right, left)

    wanted = expand(whole) catch Refusal.unreachable(refused) {
      available = refused.available + consumed(right + left)
      width = edged.rows[0].width
      expect expand(edged) fails Refusal.unreachable(found)
        and found == Unreachable { ..refused, available, width }
      continue
    }

    middle = written(wanted).filter(row => not row.is_empty())
    expect written(expand(edged)) == [(names_of(right) + middle + names_of(left)).join(" ")]
  }
}
