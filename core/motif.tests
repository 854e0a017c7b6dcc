import ./samples { c4, k, k2tog, p, sk2p, ssk, yo }

// Lists the blocks that start in a row, by their stitches' names.
fn blocks_in(motif: Motif, row: Size) -> List<Text> {
  var found = List<Text>()
  for column in 0..motif.width {
    block = motif.block_at(row, column) else continue
    found.push(block.stitches.map(stitch => stitch.name).join(" "))
  }

  found
}

test "a cable is one block, and so is each stitch beside it" {
  expect blocks_in(Motif([[p, c4, p]]), 0) == ["p", "c4", "p"]
}

test "a block runs from an increase to its decrease" {
  expect blocks_in(Motif([[k, yo, k, ssk, k2tog, yo]]), 0) == ["k", "yo k ssk", "k2tog yo"]
  expect blocks_in(Motif([[yo, sk2p, yo, k]]), 0) == ["yo sk2p yo", "k"]
}

test "the motif repeats upward" {
  motif = Motif([[yo, k2tog], [p, p]])
  expect blocks_in(motif, 2) == ["yo k2tog"] and blocks_in(motif, 3) == ["p", "p"]
}

test "a motif whose rows don't fit together is refused" {
  expect Motif([]) fails BadMotif.no_rows
  expect Motif([[k], []]) fails BadMotif.empty_row(2)
  expect Motif([[k, k], [k]]) fails BadMotif.mismatch(Mismatch {
    row: 2,
    consumes: 1,
    available: 2,
  })

  expect Motif([[k, yo]]) fails BadMotif.mismatch(Mismatch { row: 1, consumes: 1, available: 2 })
}
