test "each new loop hangs from all the consumed ones, unless the stitch says otherwise" {
  expect Stitch("k2tog", '/', consumes: 2, produces: 1).sources(0) == [0, 1]
  expect Stitch("kfb", 'V', consumes: 1, produces: 2).sources(1) == [0]
  expect Stitch("yo", 'o', consumes: 0, produces: 1).sources(0).is_empty()
}

test "a cable reorders its loops" {
  cable = Stitch.cable("2/1", 'X', [2, 0, 1])
  expect cable.consumes == 3 and cable.produces == 3
  expect cable.sources(0) == [2] and cable.sources(1) == [0] and cable.sources(2) == [1]
}

test "a wired stitch can cross and decrease at once" {
  stitch = Stitch.wired("cross and decrease", 'X', 3, [[2], [0, 1]])
  expect stitch.change() == -1
  expect stitch.sources(0) == [2] and stitch.sources(1) == [0, 1]
}

test "a stitch that makes no sense is refused" {
  expect Stitch("a", 'a', 0, 0) fails BadStitch { name: "a", reason: :does_nothing }
  expect Stitch("a", '\n', 1, 1) fails BadStitch { reason: :invisible_symbol, .. }
  expect Stitch.cable("a", 'a', []) fails BadStitch { reason: :does_nothing, .. }
  expect Stitch.cable("a", 'a', [1, 2]) fails BadStitch { reason: :unknown_loop, .. }
  expect Stitch.cable("a", 'a', [1, 1]) fails BadStitch { reason: :unused_loop, .. }
  expect Stitch.wired("a", 'a', 1, [[0, 0]]) fails BadStitch { reason: :repeated_loop, .. }
}

expect "{BadStitch { name: "c4", reason: :unused_loop }}"
  == "the stitch c4 consumes a loop that nothing hangs from"

// Defines a knit stitch in each of the ways that there are.
fn knit_drawn_as(symbol: Char) -> Stitch {
  match each(0..3) {
    0 => Stitch("k", symbol, 1, 1)
    1 => Stitch.cable("k", symbol, [0])
    else => Stitch.wired("k", symbol, 1, [[0]])
  }
}

fn message_for(symbol: Char) -> Text {
  _ = knit_drawn_as(symbol) catch fault { return "{fault}" }
  "accepted"
}

test "a stitch can't be drawn as a blank, or as a held or finished loop" {
  expect message_for(each(' ', '\u{a0}', '\u{3000}', '~', '='))
    == "the stitch k has a symbol that the chart keeps for itself"
}

test "a dot is a good symbol, and a tab is one that can't be printed" {
  expect message_for('.') == "accepted"
  expect message_for('\t') == "the stitch k has a symbol that can't be printed"
}
