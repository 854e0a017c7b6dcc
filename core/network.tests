import ./samples { c4, k, k2tog, yo }

fn worked(stitches: [Stitch]) -> List<Action> {
  stitches.map(stitch => Action.work(Frozen.of(stitch), :plain))
}

fn parents_in_last_row(fabric: Fabric) -> List<List<LoopId>> {
  fabric.live_loops().map(id => fabric.loops[id].parents)
}

test "a decrease hangs from two loops, and a yarn over from none" {
  var fabric = cast_on(3)
  add_row(edit fabric, worked([k, yo, k2tog]), 3)
  expect fabric.live_loops() == [3, 4, 5]
  expect parents_in_last_row(fabric) == [[0], [], [1, 2]]
}

test "a cable's loops cross" {
  var fabric = cast_on(5)
  add_row(edit fabric, worked([k, c4]), 5)
  expect parents_in_last_row(fabric) == [[0], [3], [4], [1], [2]]
}

test "a held loop waits for a later row, and a finished one leaves the needle" {
  var fabric = cast_on(3)
  add_row(edit fabric, [Action.finish, :hold] + worked([k]), 1)
  expect fabric.live_loops() == [1, 3]
  add_row(edit fabric, worked([k2tog]), 1)
  expect fabric.loops[4] == Loop { row: 2, parents: [1, 3] }
}
