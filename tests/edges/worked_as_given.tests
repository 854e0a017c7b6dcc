// Each edge is worked as it's given, on its row's outermost loops, and the loops between the edges
// are worked as a whole row is.

import fabric { Hold, Pattern, Refusal, RowPlan, Span, Stitch, Unreachable, expand }
import random
import /core/samples { c4, k, k2tog, m1, p, ssk, yo }
import /tests/support/edges_model { knit_by_hand }
import /tests/support/helpers {
  consumed, give_edges, message_for, names_of, pattern_of, produced, selvedged, written,
}
import /tests/support/random_patterns { add_random_edges, random_edge, random_pattern }

fn bordered(width: Size) -> Pattern {
  Pattern { ..pattern_of([[k]], 20, [width]), right_edge: [p, p, p, p], left_edge: [p, p, p, p] }
}

test "shaping is spread over just the loops inside a border" {
  expect written(expand(Pattern { ..bordered(18), shaping: [k2tog] }))
    == ["p p p p k k k2tog k k k k k2tog k k p p p p"]
}

test "the numbers in a refusal count the edges" {
  expect message_for(bordered(18)) == "row 1: the stitches can't turn 20 loops into 18"
  expect message_for(Pattern { ..bordered(7), shaping: [k2tog] })
    == "row 1: the stitches can't turn 20 loops into 7"
}

test "a row's own edge replaces the usual one, even if it's empty" {
  var pattern = bordered(20)
  pattern.rows[0].right_edge = List<Stitch>()
  expect written(expand(pattern)) == ["k ".repeat(16) + "p p p p"]
}

test "an edge's stitches are marked with its side, and their loops hang as any stitch's do" {
  knitted = expand(Pattern { ..pattern_of([[k]], 7, [7]), right_edge: [c4], left_edge: [ssk, yo] })
  roles = knitted.rows[0].steps.filter_map(step => {
    :work(_, role) = step.action else return none
    role
  })

  expect roles == [:edge(:right), :motif(4), :edge(:left), :edge(:left)]
  expect knitted.live_loops().map(id => knitted.loops[id].parents)
    == [[2], [3], [0], [1], [4], [5, 6], []]
}

fn neck() -> Pattern {
  rows = [
    RowPlan {
      width: 4,
      finish: [Span { from: 5, count: 2 }],
      hold: [Hold { from: 7, count: 5, rows: 1 }],
      left_edge: [k2tog, k],
    },
    RowPlan { width: 4, finish: [Span { from: 0, count: 4 }], right_edge: [k, ssk] },
    RowPlan { width: 0, finish: [Span { from: 0, count: 4 }] },
  ]
  Pattern { ..selvedged([[p]], 12, []), rows }
}

test "an edge moves in past held and finished loops, and a row that works none has no edges" {
  expect written(expand(neck())) == [
    "k p k2tog k finish finish hold hold hold hold hold",
    "finish finish finish finish k ssk p k",
    "finish finish finish finish",
  ]
}

test "a row that works no loops has no room for a stitch of its own" {
  var pattern = neck()
  give_edges(edit pattern.rows[2], [], [])
  expect message_for(pattern) == "accepted"

  pattern.rows[2].right_edge = [yo]
  pattern.rows[2].width = 1
  expect expand(pattern) fails Refusal.no_room_for_edges(3)
  expect message_for(pattern) == "row 3: there's no room for the edges"
}

fn decreased(cast_on: Size, width: Size, held: [Size] = []) -> Pattern {
  hold = held.map(from => Hold { from, count: 1 })
  rows = [RowPlan { width, hold, right_edge: [k, ssk], left_edge: [k2tog, k] }]
  Pattern { ..pattern_of([[k]], cast_on, []), rows }
}

test "edges may meet, but can't share a loop or need more than the row works" {
  expect written(expand(decreased(6, 4))) == ["k ssk k2tog k"]
  expect message_for(decreased(each(0..=5), 3)) == "row 1: there's no room for the edges"
}

test "an edge can't reach across a held loop, even between two of its stitches" {
  expect written(expand(decreased(9, 6, [3]))) == ["k ssk hold k k k2tog k"]
  expect message_for(decreased(9, 6, [each(1, 2, 6, 7)])) == "row 1: there's no room for the edges"
}

test "no room comes after a bad hold, and before the width" {
  expect message_for(decreased(5, 3, [5])) == "row 1: there's no loop at position 5"
  expect message_for(decreased(5, 99)) == "row 1: there's no room for the edges"
}

test "an edge that consumes nothing goes beside the outermost loop that's worked" {
  var pattern = decreased(3, 3, [0, 2])
  give_edges(edit pattern.rows[0], [yo], [m1])
  expect written(expand(pattern)) == ["hold yo k m1 hold"]
}

test "with no loops between the edges, there's nowhere for shaping to go" {
  expect message_for(Pattern { ..decreased(6, 5), shaping: [m1] })
    == "row 1: the stitches can't turn 6 loops into 5"
}

test "edges are worked as given, and the motif stays stacked however they move" (seed: u64) {
  var rng = random.new(seed)
  for _ in 0..10 {
    var pattern = random_pattern(edit rng, has_leaves: false)
    add_random_edges(edit rng, edit pattern)
    rows = knit_by_hand(edit rng, edit pattern, has_gaps: true)
    if rows.size < pattern.rows.size {
      expect expand(pattern) fails Refusal.no_room_for_edges(rows.size + 1)
      pattern.rows.truncate(rows.size)
    }

    expect written(expand(pattern)) == rows
  }
}

test "the loops between the edges are shaped, or refused, just as a whole row is" (seed: u64) {
  var rng = random.new(seed)
  for _ in 0..20 {
    var whole = random_pattern(edit rng, has_leaves: rng.below(2) == 0)
    whole.rows.truncate(1)
    var edged = copy whole
    (takes_right, takes_left, makes) = (1 + rng.below(4), 1 + rng.below(4), rng.below(5))
    right = random_edge(edit rng, takes_right, makes)
    left = random_edge(edit rng, takes_left, takes_left)
    edged.cast_on += consumed(right + left)
    edit plan = edged.rows[0]
    plan.width += produced(right + left)
    for edit hold in plan.hold { hold.from += takes_right }
    for edit span in plan.finish { span.from += takes_right }
    give_edges(edit plan, right, left)

    wanted = expand(whole) catch Refusal.unreachable(refused) {
      available = refused.available + consumed(right + left)
      width = edged.rows[0].width
      expect expand(edged) fails Refusal.unreachable(found)
        and found == Unreachable { ..refused, available, width }
      continue
    }

    middle = written(wanted).filter(row => not row.is_empty())
    expect written(expand(edged)) == [(names_of(right) + middle + names_of(left)).join(" ")]
  }
}
