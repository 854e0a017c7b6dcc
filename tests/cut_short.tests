// A refusal says so if the row needed a leaf that couldn't be completed.

import fabric { Hold, Pattern, Span, expand }
import /core/samples { m1 }
import ./helpers { pattern_of }
import ./kept_leaves { leaf }

fn message_for(pattern: Pattern) -> Text {
  _ = expand(pattern) catch refusal { return "{refusal}" }
  "accepted"
}

test "a refusal names the last row, if the fabric ends partway up the leaves that it needed" {
  expect message_for(pattern_of(leaf, 12, [18, 24, 24]))
    == "row 1: the stitches can't turn 12 loops into 18 without a pair that's cut short at row 3"
}

test "a refusal says nothing of leaves that wouldn't have helped" {
  expect message_for(pattern_of(leaf, 12, [19, 24, 24]))
    == "row 1: the stitches can't turn 12 loops into 19"

  // Increases stand in for the leaves in row 1, and row 3 is out of reach either way.
  var pattern = Pattern { ..pattern_of(leaf, 12, [18, 24, 9]), shaping: [m1] }
  pattern.rows[2].finish.push(Span { from: 0, count: 8 })
  expect message_for(pattern) == "row 3: the stitches can't turn 16 loops into 9"
}

test "a refusal names the row that finishes a leaf that it needed" {
  var pattern = pattern_of(leaf, 12, [18, 24, 24, 12, 8])
  pattern.rows[3].finish.push(Span { from: 0, count: 8 })
  expect message_for(pattern)
    == "row 1: the stitches can't turn 12 loops into 18 without a pair that's cut short at row 4"
}

test "a refusal names the earliest row that cuts a leaf short" {
  var pattern = pattern_of(leaf, 12, [18, 23, 23, 10])
  pattern.rows[1].hold.push(Hold { from: 16, count: 1 })
  pattern.rows[3].finish.push(Span { from: 0, count: 8 })
  expect message_for(pattern)
    == "row 1: the stitches can't turn 12 loops into 18 without a pair that's cut short at row 2"
}

test "a later row that needed the leaves to close says so too" {
  expect message_for(Pattern { ..pattern_of(leaf, 12, [18, 24, 24, 18]), shaping: [m1] })
    == "row 4: the stitches can't turn 24 loops into 18 without a pair that's cut short at row 4"

  // The short row is over before the row that's refused.
  var pattern = Pattern { ..pattern_of(leaf, 4, [6, 8, 3, 6, 4]), shaping: [m1] }
  pattern.rows[2].hold.push(Hold { from: 0, count: 5, rows: 1 })
  expect message_for(pattern)
    == "row 4: the stitches can't turn 8 loops into 6 without a pair that's cut short at row 3"
}

test "a leaf that's dropped for another reason isn't called cut short" {
  expect message_for(pattern_of(leaf, 12, [18, 22, 22, 18, 14]))
    == "row 1: the stitches can't turn 12 loops into 18"
}
