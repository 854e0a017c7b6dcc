import ./samples { c4, k2tog, p, yo }

// Loops are written as their columns, or a dot if spare.
fn slots_of(loops: Str) -> List<Slot> {
  loops.bytes.map(byte => Slot { column: byte.to_digit(10).map(digit => Size(digit)) })
}

fn columns_of(slots: [Slot]) -> Text {
  slots.map(slot => if slot.column is some(column) { "{column}" } else { "." }).join("")
}

fn extended(loops: Str, motif: [List<Stitch>] = [[p, c4, p]]) -> Text {
  var slots = slots_of(loops)
  extend_motif(Motif(motif), edit slots)
  columns_of(slots)
}

test "the motif runs on over spare loops at the edges" {
  expect extended("...123..") == "45012345"
  expect extended("...") == "012"
}

test "a gap is only filled if the motif meets up on its far side" {
  expect extended("45.....01") == "45.....01"
  expect extended("45......01") == "4501234501"
  expect extended("01..5") == "01..5"
  expect extended("01...5") == "012345"
}

test "loops that are left over don't split a cable" {
  expect extended("12....50") == "1234..50"
  expect extended("2.......3") == "234.50123"
}

test "loops that are left over don't split a cable that has lace inside it in another row" {
  expect extended("2.......3", [[p, c4, p], [p, p, yo, k2tog, p, p]]) == "234.50123"
}

// Works a shaping stitch on some loops. Lace or a cable needs the columns from 5 up.
fn shaped_into(loops: Str, produces: Size) -> Text {
  slots = slots_of(loops)
  sites =
    slots.map(slot => Site { room: 1, is_needed: slot.column is some(column) and column >= 5 })
  way: Way = if produces > slots.size { :adds_after } else { :passes_over(0) }
  columns_of(after_shaping(Stitch("shape", '*', slots.size, produces), way, slots, sites))
}

// Shaping keeps a figure's columns first, then the motif's others, and keeps them in order.
test shaped_into {
  "45", 1  => "5"
  ".1", 1  => "1"
  "12", 1  => "1"
  "345", 2 => "35"
  "5", 3   => "5.."
}

fn streaks_in(loops: Str) -> List<Size> { streaks_of(slots_of(loops), slot => slot.column) }

// A streak ends at a spare loop, a missing column or the end of a repeat.
test streaks_in {
  "012.34" => [3, 2, 1, 0, 2, 1]
  "0134"   => [2, 1, 2, 1]
  "4501"   => [2, 1, 2, 1]
}
