// Lace is paired within its rows, whatever leaves are beside, above or below it.

import fabric { Pattern, Span, Stitch, expand }
import random { Rng }
import /core/samples { cdd, drop, k, k2tog, kfb, kyk, p, ssk, yo }
import /tests/support/examples { each_offer }
import /tests/support/helpers { consumed, pattern_of, starting_with, written }
import /tests/support/patchwork { expect_only_cut_blocks_plain, lacy_patchwork }

const zigzag: List<List<Stitch>> = [
  [p, yo, k, yo, p, yo, k, ssk],
  [p, k, k, k, p, k, k, k],
  [p, k, k, k, p, k2tog, k, yo],
  [p, cdd, p, k, k, k],
]

test "a repeat that's cut off doesn't take half of a whole repeat's zigzag" {
  pattern = Pattern { ..pattern_of(zigzag, 10, [14, 14, 14, 10]), shaping: each_offer() }
  expect written(expand(pattern)) == [
    "p yo k yo p yo k ssk p yo k yo p k",
    "p k k k p k k k p k k k p k",
    "p k k k p k2tog k yo p k k k p k",
    "p cdd p k k k p cdd p k",
  ]
}

test "a zigzag is worked though the fabric starts or ends partway up the leaf" {
  expect written(expand(starting_with(2, pattern_of(zigzag, 6, [6, 6, 6]))))
    == ["p k p k k k", "p k p k2tog k yo", "p k p k k k"]
  expect written(expand(pattern_of(zigzag, 6, [6, 6]))) == ["p k p yo k ssk", "p k p k k k"]
}

test "a bind-off in one repeat leaves the zigzag in another whole" {
  var pattern = pattern_of(zigzag, 12, [16, 15, 15, 11])
  pattern.rows[1].finish.push(Span { from: 15, count: 1 })
  expect written(expand(pattern)) == [
    "p yo k yo p yo k ssk p yo k yo p yo k ssk",
    "p k k k p k k k p k k k p k k finish",
    "p k k k p k2tog k yo p k k k p k k",
    "p cdd p k k k p cdd p k k",
  ]
}

test "cat's paw lace that's cut off costs no bobble, and no shaping" {
  motif: List<List<Stitch>> = [
    [p, kyk, p, k, k2tog, yo, k, yo, ssk, k],
    [p, k, k, k, p, k2tog, yo, k, k, k, yo, ssk],
    [p, cdd, p, k, k, yo, cdd, yo, k, k],
  ]

  pattern = Pattern { ..pattern_of(motif, 17, [21, 21, 17]), shaping: each_offer() }
  expect written(expand(pattern)) == [
    "p kyk p k k2tog yo k yo ssk k p kyk p k k2tog yo k",
    "p k k k p k2tog yo k k k yo ssk p k k k p k2tog yo k k",
    "p cdd p k k yo cdd yo k k p cdd p k k k k",
  ]
}

test "leaves beside lace that's cut off are accepted" {
  motif: List<List<Stitch>> = [
    [p, yo, k, yo, p, k2tog, yo, k, yo, ssk],
    [p, k, yo, k, yo, k, p, k, k, k, k, k],
    [p, ssk, k, k2tog, p, k, yo, cdd, yo, k],
    [p, cdd, p, k, k, k, k, k],
  ]

  expect written(expand(pattern_of(motif, 14, [18, 22, 18, 14]))) == [
    "p yo k yo p k2tog yo k yo ssk p yo k yo p k2tog yo k",
    "p k yo k yo k p k k k k k p k yo k yo k p k k k",
    "p ssk k k2tog p k yo cdd yo k p ssk k k2tog p k k k",
    "p cdd p k k k k k p cdd p k k k",
  ]
}

test "a zigzag is worked beside a dropped stitch that's left out" {
  motif: List<List<Stitch>> = [
    [p, yo, p, yo, k, ssk],
    [p, k, p, k2tog, k, yo],
    [p, k, p, yo, k, ssk],
    [p, k, p, k2tog, k, yo],
    [p, drop, p, k, k, k],
  ]

  expect written(expand(starting_with(3, pattern_of(motif, 5, [5, 5, 5, 5]))))
    == ["p p yo k ssk", "p p k2tog k yo", "p p k k k", "p p yo k ssk"]
}

test "a zigzag is worked above a leaf that has closed" {
  motif: List<List<Stitch>> = [
    [yo, k, yo, p, kfb, k, k],
    [k, k, k, p, k2tog, k, k],
    [k, k, k, p, yo, k, ssk],
    [k, k, k, p, k2tog, k, yo],
    [cdd, p, k, k, k],
  ]

  expect written(expand(starting_with(4, pattern_of(motif, 5, [5, 5]))))
    == ["k p k2tog k yo", "k p k k k"]
}

test "a half-drop is leaves, though one of its rows keeps its width" {
  motif: List<List<Stitch>> = [[p, yo, k, yo, p, k], [p, cdd, p, yo, k, yo], [p, k, p, cdd]]
  expect written(expand(pattern_of(motif, 6, [10, 8, 6])))
    == ["p yo k yo p k p yo k yo", "p cdd p yo k yo p cdd", "p k p cdd p k"]
  expect written(expand(starting_with(2, pattern_of(motif, 4, [4, 4])))) == ["p k p k", "p k p k"]
}

// Sets a leaf beside some rows, which lasts for all of them.
fn beside_a_leaf(rows: [List<Stitch>]) -> List<List<Stitch>> {
  List.filled_by(rows.size, at => {
    leaf: List<Stitch> = if at == 0 {
      [kyk]
    } else if at < rows.size - 1 {
      [k, k, k]
    } else {
      [cdd]
    }

    leaf + [p] + rows[at]
  })
}

test "a zigzag is lace though there's a bobble between its rows, in either half" {
  (foot, tip): (List<Stitch>, List<Stitch>) =
    each(([kfb, k, k], [k2tog, k, k]), ([k, k, kfb], [k, k, k2tog]))
  motif = beside_a_leaf([[yo, k, ssk], foot, tip, [k2tog, k, yo]])
  expect written(expand(pattern_of(motif, 5, [5, 5]))) == ["k p yo k ssk", "k p k k k"]
  expect written(expand(starting_with(3, pattern_of(motif, 5, [5, 5]))))
    == ["k p k k k", "k p k2tog k yo"]
}

test "a bobble isn't paired with the decrease of a zigzag that a cable ties it to" {
  c5 = Stitch.cable("c5", 'X', [3, 4, 2, 0, 1])
  motif = beside_a_leaf([[yo, k, ssk, p, kfb], [k, k, k, p, k2tog], [k2tog, k, yo, p, k], [c5]])
  expect written(expand(pattern_of(motif, 7, [7]))) == ["k p yo k ssk p k"]
  expect written(expand(pattern_of(motif, 7, [8, 7, 7])))
    == ["k p yo k ssk p kfb", "k p k k k p k2tog", "k p k2tog k yo p k"]
}

test "leaves that only cancel out in their first row are still leaves" {
  motif = beside_a_leaf([[kfb, p, k2tog], [k, k, p, kfb], [k2tog, p, k, k]])
  expect written(expand(pattern_of(motif, 6, [6]))) == ["k p k p k k"]
  expect written(expand(pattern_of(motif, 6, [5, 6]))) == ["k p k p k2tog", "k p k p kfb"]
}

test "lace that shares a loop with an open leaf is left out with it" {
  motif: List<List<Stitch>> = [[p, kyk, k], [p, k, k, yo, k2tog], [p, cdd, k]]
  expect written(expand(starting_with(2, pattern_of(motif, 3, [3])))) == ["p k k"]
}

test "a stitch that's dropped first is carried by all of the zigzag beside it" {
  motif: List<List<Stitch>> = [[drop, k, k, k], [kfb, ssk], [k2tog, kfb], [yo, k, k, k]]
  expect written(expand(pattern_of(motif, 6, [5, 5, 5, 6])))
    == ["drop k k k k k", "kfb ssk k k", "k2tog kfb k k", "yo k k k k k"]
  expect written(expand(pattern_of(motif, 4, [4, 4]))) == ["k k k k", "k kfb ssk"]
}

test "a bobble is lace with the nearer half of a zigzag, if that's the narrower stretch" {
  motif: List<List<Stitch>> = [[yo, k, k, ssk, kfb], [k2tog, k, k, yo, k2tog]]
  expect written(expand(pattern_of(motif, 5, [5]))) == ["k k ssk kfb"]
}

test "lace in any rows is kept wherever it has its loops, and costs no leaves" (seed: u64) {
  var rng = random.new(seed)
  for _ in 0..10 {
    work = lacy_patchwork(edit rng)
    expect_only_cut_blocks_plain(edit rng, work, spare: rng.below(work.width))
  }
}

// The rest sets leaves that widen and narrow side by side, and follows README.md's rule to tell
// which of them are lace, by trying every stretch.

// Takes `width` loops from `column` on, and adds to them in the first row. It gives that back in
// row `last`, counting from 0.
data Leaf { column: Size, width: Size, extra: Int, last: Size }

fn Leaf.stitches(self, row: Size) -> List<Stitch> {
  if row == 0 { return [Stitch("open", '#', @width, @width + @extra)] }
  if row == @last { return [Stitch("close", '#', @width + @extra, @width)] }
  List.filled(if row < @last { @width + @extra } else { @width }, k)
}

const height = 3

fn keep_their_width(leaves: [Leaf]) -> Bool {
  [1, 2].all(last => leaves.filter(leaf => leaf.last == last).sum(leaf => leaf.extra) == 0)
}

fn real_leaves(take leaves: List<Leaf>) -> List<Leaf> {
  loop {
    var stretches = List<(Size, Size)>()
    for from in 0..leaves.size {
      for to in from + 1..leaves.size {
        if keep_their_width(leaves[from..=to]) { stretches.push((from, to)) }
      }
    }

    (first, last) = stretches.min_by(((from, to)) => {
      (leaves[to].column + leaves[to].width - leaves[from].column, from)
    }) else return leaves

    leaves.remove_range(first, last + 1)
  }
}

// The last leaf outweighs the rest, so that the motif is never back to its width partway up.
fn random_leaves(edit rng: Rng) -> List<Leaf> {
  var leaves = List<Leaf>(), column = 0
  for _ in 0..2 + rng.below(6) {
    extra = [-2, -1, -1, 1, 1, 2][rng.below(6)]
    width = max(1 - extra, 1) + rng.below(2)
    leaves.push(Leaf { column, width, extra, last: 1 + rng.below(height - 1) })
    column += width + rng.below(3)
  }

  leaves + [Leaf { column, width: 1, extra: 20, last: height - 1 }]
}

// Returns a row with purls between the leaves. Those that are `left_out` are plain.
fn row_of(leaves: [Leaf], row: Size, left_out: [Leaf]) -> List<Stitch> {
  var stitches = List<Stitch>(), column = 0
  for leaf in leaves {
    stitches.grow_by(leaf.column - column, p)
    stitches.append(
      if left_out.has(leaf) { List.filled(leaf.width, k) } else { leaf.stitches(row) }
    )
    column = leaf.column + leaf.width
  }

  stitches
}

test "leaves that keep their total width are lace, the narrowest and then the earliest first" (
  seed: u64,
) {
  var rng = random.new(seed)
  for _ in 0..10 {
    leaves = random_leaves(edit rng)
    motif = List.filled_by(height, row => row_of(leaves, row, []))
    width = consumed(motif[0])

    // A fabric of one row has room for lace, and not for leaves.
    wanted = row_of(leaves, 0, real_leaves(leaves))
    expect written(expand(pattern_of(motif, width, [width])))
      == [wanted.map(stitch => stitch.name).join(" ")]
  }
}
