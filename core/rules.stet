// What the actions that are planned for a pattern have to be. Only claims use these.

import ./network { Action }
import ./pattern { Pattern }

// Each row takes as many loops as the one before left, and produces its width.
pub spec fn add_up(pattern: Pattern, rows: [[Action]]) -> Bool {
  rows.size <= pattern.rows.size and every at, row in rows {
    row.sum(action => action.consumes()) == loops_after(pattern, rows[..at])
      and row.sum(action => action.produces()) == pattern.rows[at].width
  }
}

// Returns how many loops are on the needle after some rows.
pub spec fn loops_after(pattern: Pattern, rows: [[Action]]) -> Int {
  if rows.last() is some(row) { row.sum(action => action.leaves()) } else { pattern.cast_on }
}

// A stitch that's marked plain is the pattern's plain stitch, and works one loop into one. One
// that's marked as shaping is in the pattern's list, and changes the width.
pub spec fn use_given_stitches(pattern: Pattern, rows: [[Action]]) -> Bool {
  every row in rows {
    every action in row { is_given(pattern, action) }
  }
}

pub spec fn is_given(pattern: Pattern, action: Action) -> Bool {
  match action {
    :work(stitch, :plain) =>
      stitch.value == pattern.plain and stitch.consumes == 1 and stitch.produces == 1
    :work(stitch, :shaping) =>
      pattern.shaping.has(stitch.value) and stitch.consumes != stitch.produces
    :work(_, :motif(_)) | :hold | :finish => true
  }
}
