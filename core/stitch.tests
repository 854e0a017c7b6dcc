test "each new loop hangs from all the consumed ones, unless the stitch says otherwise" {
  expect Stitch("k2tog", '/', consumes: 2, produces: 1).sources(0) == [0, 1]
  expect Stitch("kfb", 'V', consumes: 1, produces: 2).sources(1) == [0]
  expect Stitch("yo", 'o', consumes: 0, produces: 1).sources(0).is_empty()
}

test "a cable reorders its loops" {
  cable = Stitch.cable("2/1", 'X', [2, 0, 1])
  expect cable.consumes == 3 and cable.produces == 3
  expect cable.sources(0) == [2] and cable.sources(1) == [0] and cable.sources(2) == [1]
}

test "a wired stitch can cross and decrease at once" {
  stitch = Stitch.wired("cross and decrease", 'X', 3, [[2], [0, 1]])
  expect stitch.change() == -1
  expect stitch.sources(0) == [2] and stitch.sources(1) == [0, 1]
}

test "a stitch that makes no sense is refused" {
  expect Stitch("a", 'a', 0, 0) fails BadStitch { name: "a", reason: :does_nothing }
  expect Stitch("a", '\n', 1, 1) fails BadStitch { reason: :invisible_symbol, .. }
  expect Stitch.cable("a", 'a', []) fails BadStitch { reason: :does_nothing, .. }
  expect Stitch.cable("a", 'a', [1, 2]) fails BadStitch { reason: :unknown_loop, .. }
  expect Stitch.cable("a", 'a', [1, 1]) fails BadStitch { reason: :unused_loop, .. }
  expect Stitch.wired("a", 'a', 1, [[0, 0]]) fails BadStitch { reason: :repeated_loop, .. }
}

expect "{BadStitch { name: "c4", reason: :unused_loop }}"
  == "the stitch c4 consumes a loop that nothing hangs from"
