// Sets leaves that widen and narrow side by side, and follows README.md's rule to tell which of
// them are lace, by trying every stretch.

import fabric { Stitch, expand }
import random { Rng }
import /core/samples { k, p }
import /tests/support/helpers { consumed, pattern_of, written }

// Takes `width` loops from `column` on, and adds to them in the first row. It gives that back in
// row `last`, counting from 0.
data Leaf { column: Size, width: Size, extra: Int, last: Size }

fn Leaf.stitches(self, row: Size) -> List<Stitch> {
  if row == 0 { return [Stitch("open", '#', @width, @width + @extra)] }
  if row == @last { return [Stitch("close", '#', @width + @extra, @width)] }
  List.filled(if row < @last { @width + @extra } else { @width }, k)
}

const height = 3

fn keep_their_width(leaves: [Leaf]) -> Bool {
  [1, 2].all(last => leaves.filter(leaf => leaf.last == last).sum(leaf => leaf.extra) == 0)
}

fn real_leaves(take leaves: List<Leaf>) -> List<Leaf> {
  loop {
    var stretches = List<(Size, Size)>()
    for from in 0..leaves.size {
      for to in from + 1..leaves.size {
        if keep_their_width(leaves[from..=to]) { stretches.push((from, to)) }
      }
    }

    (first, last) = stretches.min_by(((from, to)) => {
      (leaves[to].column + leaves[to].width - leaves[from].column, from)
    }) else return leaves

    leaves.remove_range(first, last + 1)
  }
}

// The last leaf outweighs the rest, so that the motif is never back to its width partway up.
fn random_leaves(edit rng: Rng) -> List<Leaf> {
  var leaves = List<Leaf>(), column = 0
  for _ in 0..2 + rng.below(6) {
    extra = [-2, -1, -1, 1, 1, 2][rng.below(6)]
    width = max(1 - extra, 1) + rng.below(2)
    leaves.push(Leaf { column, width, extra, last: 1 + rng.below(height - 1) })
    column += width + rng.below(3)
  }

  leaves + [Leaf { column, width: 1, extra: 20, last: height - 1 }]
}

// Returns a row with purls between the leaves. Those that are `left_out` are plain.
fn row_of(leaves: [Leaf], row: Size, left_out: [Leaf]) -> List<Stitch> {
  var stitches = List<Stitch>(), column = 0
  for leaf in leaves {
    stitches.grow_by(leaf.column - column, p)
    stitches.append(
      if left_out.has(leaf) { List.filled(leaf.width, k) } else { leaf.stitches(row) }
    )
    column = leaf.column + leaf.width
  }

  stitches
}

test "leaves that keep their total width are lace, the narrowest and then the earliest first" (
  seed: u64,
) {
  var rng = random.new(seed)
  for _ in 0..10 {
    leaves = random_leaves(edit rng)
    motif = List.filled_by(height, row => row_of(leaves, row, []))
    width = consumed(motif[0])

    // A fabric of one row has room for lace, and not for leaves.
    wanted = row_of(leaves, 0, real_leaves(leaves))
    expect written(expand(pattern_of(motif, width, [width])))
      == [wanted.map(stitch => stitch.name).join(" ")]
  }
}
