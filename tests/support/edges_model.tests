// Knits random patterns that only their edges shape. It works from README.md's words, and gives
// each loop a place in the motif.

import fabric { Hold, Pattern, RowPlan, Span, Stitch }
import random { Rng }
import /core/samples { k }
import ./helpers { consumed, names_of, produced, row_due }
import ./pairs_model { pairs_of }

// A loop's place counts from the start of any repeat. It's held until row `due`.
data Live { place: Int, due: Size = 0, is_finished: Bool = false }

fn Live.is_worked(self, row: Size) -> Bool { @due <= row and not @is_finished }

// Holds or finishes a few of the loops that a row would work, often at one end.
fn set_some_aside(edit rng: Rng, edit needle: [Live], row: Size, edit plan: RowPlan) {
  count = rng.below(min(needle.size, 5) + 1)
  from = [0, needle.size - count, rng.below(needle.size - count + 1)][rng.below(3)]
  if needle[from..from + count].any(live => not live.is_worked(row)) { return }
  if rng.below(2) == 0 {
    plan.finish.push(Span { from, count })
    for edit live in needle[from..from + count] { live.is_finished = true }
  } else {
    rows = 1 + rng.below(3)
    plan.hold.push(Hold { from, count, rows })
    for edit live in needle[from..from + count] { live.due = row + rows }
  }
}

// Returns the pair, cable or single stitch that starts at the first loop, if it has all its loops.
fn block_at(motif_row: [Stitch], loops: [Live], row: Size) -> List<Stitch>? {
  repeat = consumed(motif_row)
  var place = 0
  for pair in pairs_of([copy motif_row]) {
    wanted = List<Int>.filled_by(consumed(pair[0]), at => place + at)
    free = loops.first_items(wanted.size).filter(live => live.is_worked(row))
    if free.map(live => live.place.floor_mod(repeat)) == wanted { return pair[0] }
    place += wanted.size
  }

  none
}

// Works a row that has no shaping between its edges. Returns its stitches' names and the loops that
// it leaves, or none if there's no room for the edges.
fn work_row(
  motif_row: [Stitch],
  right: [Stitch],
  left: [Stitch],
  needle: [Live],
  row: Size,
) -> (Text, List<Live>)? {
  worked = List<Int>.filled_by(needle.size, at => at).filter(at => needle[at].is_worked(row))
  if worked.size < consumed(right) + consumed(left) { return none }
  if worked.is_empty() and right.size + left.size > 0 { return none }
  (for_right, for_left) = (worked.first_items(consumed(right)), worked.last_items(consumed(left)))
  if [for_right, for_left].any(ats => ats.size > 0 and ats[ats.size - 1] - ats[0] >= ats.size) {
    return none
  }

  var names = List<Text>(), after = List<Live>(), done = 0
  for at, live in needle {
    if at == worked.first() {
      names.append(names_of(right))
      for outward in reverse 0..produced(right) {
        beyond = outward + 1 - for_right.size
        place = if beyond > 0 { live.place - beyond } else { needle[at - beyond].place }
        after.push(Live { place })
      }
    }

    if not live.is_worked(row) {
      names.push(if live.is_finished { "finish" } else { "hold" })
      if not live.is_finished { after.push(live) }
    } else if not for_right.has(at) and not for_left.has(at) {
      if at >= done {
        block = block_at(motif_row, needle[at..for_left.first() else needle.size], row) else [k]
        names.append(names_of(block))
        done = at + consumed(block)
      }

      after.push(live)
    }

    if at == worked.last() {
      names.append(names_of(left))
      for outward in 0..produced(left) {
        beyond = outward + 1 - for_left.size
        place = if beyond > 0 { live.place + beyond } else { needle[at + beyond].place }
        after.push(Live { place })
      }
    }
  }

  (names.join(" "), after)
}

// Fills in a pattern's rows so that only its edges shape it, and returns what they should work. If
// that's one row too few, the last has no room for its edges.
pub fn knit_by_hand(edit rng: Rng, edit pattern: Pattern, has_gaps: Bool) -> List<Text> {
  var needle = List<Live>.filled_by(pattern.cast_on, at => Live { place: at }), rows = List<Text>()
  for row in 0..pattern.rows.size {
    var plan = RowPlan { ..pattern.rows[row], hold: [], finish: [] }
    if has_gaps and rng.below(2) == 0 { set_some_aside(edit rng, edit needle, row, edit plan) }
    works = needle.any(live => live.is_worked(row))
    right = plan.right_edge else (if works { pattern.right_edge } else { [] })
    left = plan.left_edge else (if works { pattern.left_edge } else { [] })
    motif_row = pattern.motif[row_due(pattern, row)]
    if row == 0 {
      left_over = (needle.size - consumed(right) - consumed(left)) % consumed(motif_row)
      margin = consumed(right) + if pattern.alignment is :center { left_over / 2 } else { 0 }
      for edit live in needle { live.place -= margin }
    }

    pattern.rows[row] = plan
    (names, after) = work_row(motif_row, right, left, needle, row) else {
      pattern.rows.truncate(row + 1)
      break
    }

    pattern.rows[row].width = after.count(live => live.due <= row)
    rows.push(names)
    needle = after
  }

  rows
}
