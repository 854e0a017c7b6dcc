import ./samples { c4, p }

// Extends the motif "p, cable, p" over loops that are written as their columns, or a dot if spare.
fn extended(loops: Str) -> Text {
  var slots = loops.bytes.map(byte => Slot { column: byte.to_digit(10).map(digit => Size(digit)) })
  extend_motif(Motif([[p, c4, p]]), edit slots)
  slots.map(slot => if slot.column is some(column) { "{column}" } else { "." }).join("")
}

test "the motif runs on over spare loops at the edges" {
  expect extended("...123..") == "45012345"
  expect extended("...") == "012"
}

test "a gap is only filled if the motif meets up on its far side" {
  expect extended("45.....01") == "45.....01"
  expect extended("45......01") == "4501234501"
  expect extended("01..5") == "01..5"
  expect extended("01...5") == "012345"
}

test "loops that are left over don't split a cable" {
  expect extended("12....50") == "1234..50"
  expect extended("2.......3") == "234.50123"
}
