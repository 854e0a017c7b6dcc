// A width is refused just if the stitches can't reach it from the row before.

import fabric { Refusal, Unreachable, expand }
import /core/samples { c4 }
import /tests/support/helpers { shaped }

test "a row can halve or double, but no more" {
  expect expand(shaped([[c4]], 8, [16, 8, 4, 2, 1])).live_loops().size == 1
  expect expand(shaped([[c4]], 8, [8, 17])) fails Refusal.unreachable(Unreachable {
    row: 2,
    available: 8,
    width: 17,
    cut_short_at: none,
  })

  expect expand(shaped([[c4]], 8, [7, 7, 3])) fails Refusal.unreachable(Unreachable {
    row: 3,
    available: 7,
    width: 3,
    cut_short_at: none,
  })
}
