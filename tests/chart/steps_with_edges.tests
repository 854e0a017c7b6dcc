// In a chart, an edge steps in or out as it shapes.

import fabric { Hold, Pattern, chart, expand }
import random
import /core/samples { c4, drop, k, k2tog, m1, p, ssk, yo }
import /tests/support/edges_model { knit_by_hand }
import /tests/support/examples { armhole, lace_edging, shawl, sleeve }
import /tests/support/helpers { give_edges, pattern_of, selvedged, symbols }
import /tests/support/random_patterns { add_random_edges, random_pattern }

test "a sleeve shows its outline" {
  expect symbols(sleeve()) == [
    "  |||--||--|  ",
    " |M||--||--M| ",
    " |-||--||--|| ",
    "|M-||--||--|M|",
    "|--||--||--|||",
  ]
}

test "an armhole steps in" {
  expect symbols(armhole()) == ["||o\\||o\\||o\\||", " |\\|||o\\|||/| ", " |o\\||o\\||o\\| "]
}

test "a shawl's cables run straight up" {
  expect symbols(shawl()) == [
    "    |oXXXXo|    ",
    "   |o|XXXX|o|   ",
    "  |o||XXXX||o|  ",
    " |o|||XXXX|||o| ",
    "|oXXXXXXXXXXXXo|",
  ]
}

test "a lace edging adds no columns" {
  expect symbols(lace_edging()) == List<Text>.filled(40, "|o/-XXXX-XXXX-||")
  expect symbols(Pattern { ..lace_edging(), alignment: :center })
    == List<Text>.filled(40, "|o/|-XXXX-XXXX-|")
}

test "an edge steps back out into the columns that it left" {
  var pattern = selvedged([[p]], 8, [6, 4, 6, 10])
  for row in 0..2 { give_edges(edit pattern.rows[row], [k, ssk], [k2tog, k]) }
  give_edges(edit pattern.rows[2], [k, m1], [m1, k])
  give_edges(edit pattern.rows[3], [yo, yo], [yo, yo])
  expect symbols(pattern) == ["  |\\--/|  ", "   |\\/|   ", "  |M--M|  ", "oo------oo"]
}

test "an edge closes up over a stitch that it dropped" {
  widths: List<Size> = [8, 8, 6, 6]
  var pattern = selvedged([[c4]], 6, widths.repeat(3))
  for tier in 0..3 {
    give_edges(edit pattern.rows[4 * tier], [k, yo], [yo, k])
    give_edges(edit pattern.rows[4 * tier + 1], [k, p], [p, k])
    give_edges(edit pattern.rows[4 * tier + 2], [k, drop], [drop, k])
  }

  tier: List<Text> = ["|oXXXXo|", "|-XXXX-|", "|vXXXXv|", " |XXXX| "]
  expect symbols(pattern) == tier.repeat(3)
}

test "an edge that steps toward held loops makes room for itself" {
  var pattern = pattern_of([[p]], 4, [2, 3])
  pattern.rows[0].hold.push(Hold { from: 0, count: 2 })
  pattern.rows[1].right_edge = [k, m1]
  expect symbols(pattern) == ["~~ --", "~~|M-"]
}

test "edges that shape leave no blanks inside the rows of a chart" (seed: u64) {
  var rng = random.new(seed)
  for _ in 0..10 {
    var pattern = Pattern {
      ..random_pattern(edit rng, has_leaves: false),
      motif: [[p, c4, yo, ssk]],
      start_row: 1,
    }

    add_random_edges(edit rng, edit pattern)
    pattern.rows.truncate(knit_by_hand(edit rng, edit pattern, has_gaps: false).size)
    for cells in chart(expand(pattern)).rows {
      expect not cells.map(cell => "{cell.symbol()}").join("").trim().contains(" ")
    }
  }
}
