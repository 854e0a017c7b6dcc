import ./samples { c4, cdd, drop, k, k2tog, kfb, kyk, p, ssk, yo }

// Lists the blocks that start in a row, by their stitches' names.
fn blocks_in(motif: Motif, row: Size) -> List<Text> {
  var found = List<Text>()
  for column in 0..=motif.width {
    for kind in Kind.all {
      block = motif.block_at(row, column, kind) else continue
      found.push(
        block.rows.map(strip => strip.stitches.map(stitch => stitch.name).join(" ")).join(", ")
      )
    }
  }

  found
}

test "a cable is one block, and so is each stitch beside it" {
  expect blocks_in(Motif([[p, c4, p]]), 0) == ["p", "c4", "p"]
}

test "a block runs from an increase to its decrease" {
  expect blocks_in(Motif([[k, yo, k, ssk, k2tog, yo]]), 0) == ["k", "yo k ssk", "k2tog yo"]
  expect blocks_in(Motif([[yo, cdd, yo, k]]), 0) == ["yo cdd yo", "k"]
}

test "the motif repeats upward" {
  motif = Motif([[yo, k2tog], [p, p]])
  expect blocks_in(motif, 2) == ["yo k2tog"] and blocks_in(motif, 3) == ["p", "p"]
}

test "a motif whose rows don't fit together is refused" {
  expect Motif([]) fails BadMotif.no_rows
  expect Motif([[k], []]) fails BadMotif.empty_row(2)
  expect Motif([[k, k], [k]]) fails BadMotif.mismatch(Mismatch {
    row: 2,
    consumes: 1,
    available: 2,
  })

  expect Motif([[k, yo]]) fails BadMotif.mismatch(Mismatch { row: 1, consumes: 1, available: 2 })
}

test "an increase that's paid for in a later row makes a leaf" {
  motif = Motif([[p, yo, k, yo, c4], [p, k, k, k, k, k, k, k], [p, cdd, c4], [p, p, c4]])
  expect blocks_in(motif, 0) == ["p", "yo k yo, k k k, cdd", "c4"]
  expect blocks_in(motif, 1) == ["p", "k", "k", "k", "k"]
  expect motif.band_height(0) == 3 and motif.band_height(3) == 1
}

test "a leaf spans only its own rows, and the stitches above and below it are blocks too" {
  motif = Motif([[yo, k, yo, c4], [k, k, k, kfb, p, p, p], [k, k, k, k2tog, p, p, p], [cdd, c4]])
  expect blocks_in(motif, 0) == ["yo k yo, k k k, k k k, cdd", "c4"]
  expect blocks_in(motif, 1) == ["kfb, k2tog", "p", "p", "p"]
  expect blocks_in(motif, 3) == ["c4"]
}

test "a leaf that has an earlier one inside it starts as low as that one" {
  (wide, close) = (Stitch("wide", 'W', 0, 2), Stitch("close", 'A', 5, 3))
  motif = Motif([[p, kfb, p], [p, wide, k, k, p], [p, k, k, k2tog, p], [close]])
  expect blocks_in(motif, 0) == ["p kfb p, p wide k k p, p k k k2tog p, close"]
}

test "a pair that takes in a dropped stitch is cut up again if it then keeps its width" {
  (drop3, yo2) = (Stitch("drop3", 'v', 3, 0), Stitch("yo2", 'O', 0, 2))
  motif = Motif([[p, drop3, k, yo, yo2, yo], [kyk, k, drop, k, drop, drop]])
  expect blocks_in(motif, 0) == ["p", "drop3 k yo yo2", "yo, drop"]
}

test "a loop that's made from nothing and then dropped is a block that takes no column" {
  expect blocks_in(Motif([[p, yo, k], [p, drop, k]]), 0) == ["p", "k", "yo, drop"]
  expect blocks_in(Motif([[p, k, yo], [p, k, drop]]), 0) == ["p", "k", "yo, drop"]
}

test "dropped stitches that lie side by side are one block" {
  expect blocks_in(Motif([[yo, p], [yo, k, p], [k, drop, p], [drop, p]]), 0)
    == ["p", "yo, yo k, k drop, drop"]
  expect blocks_in(Motif([[yo, yo, p], [k, yo, k, p], [drop, k, drop, p], [drop, p]]), 0)
    == ["p", "yo yo, k yo k, drop k drop, drop"]
}

test "a stitch that's dropped and then made again is carried by the block beside it" {
  expect blocks_in(Motif([[k, drop], [k, yo]]), 0) == ["k", "k drop, k yo"]
}

test "a pair doesn't change places with a dropped stitch where that has no loops" {
  drop2 = Stitch("drop2", 'v', 2, 0)
  motif = Motif([[drop2, k], [k], [drop, yo], [yo, drop], [k, yo, yo]])
  expect blocks_in(motif, 0) == ["drop2 k, k, drop yo, yo drop, k yo yo"]
}

test "a pair that takes in another doesn't keep lace that can be cut from its side" {
  (drop2, drop3, wide) =
    (Stitch("drop2", 'v', 2, 0), Stitch("drop3", 'v', 3, 0), Stitch("wide", 'W', 2, 3))
  motif = Motif([
    [k, k, yo, k, drop2, k, yo, yo],
    [yo, k2tog, k, drop3, k, yo, yo, yo, yo, yo],
    [wide, k, cdd, wide, k],
    [k, k, k, k, kfb, drop3, drop],
  ])

  expect blocks_in(motif, 1)[0] == "yo k2tog"
}
