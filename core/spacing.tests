import ./samples { k2tog, kfb, m1, sk2p }

fn open_row(count: Size) -> List<Site> { List.filled_by(count, at => Site { room: count - at }) }

// Shows a single loop as a dot, a block as B and a shaping stitch as its symbol.
fn spaced(sites: [Site], stitches: [Stitch], width: Size, leeway: Size = 1) -> Text? {
  choices = try space_out(sites, stitches.map(stitch => Frozen.of(stitch)), width, leeway)
  var text = ""
  for choice in choices {
    text.push_char(match choice {
      :single => '.'
      :block => 'B'
      :shaping(index) => stitches[index].symbol
    })
  }

  text
}

fn with_cable(take sites: List<Site>, from: Size, count: Size) -> List<Site> {
  sites[from].block = Counts { consumes: count, produces: count }
  for at in from..from + count {
    sites[at].is_in_block = true
    sites[at].is_needed = true
    sites[at].is_tied_to_next = at + 1 < from + count
  }

  sites
}

test "each shaping stitch is in the middle of its share of the row" {
  expect spaced(open_row(12), [k2tog], 9) == "./../../."
  expect spaced(open_row(12), [m1], 15) == "..M....M....M.."
  expect spaced(open_row(9), [kfb], 12) == ".V..V..V."
  expect spaced(open_row(4), [k2tog, m1], 4) == "...."
}

test "a later stitch in the list is only used where an earlier one won't do" {
  expect spaced(open_row(12), [k2tog, sk2p], 10) == "../..../.."
  expect spaced(open_row(14), [sk2p, k2tog], 10) == "..A....A.."
  expect spaced(open_row(7), [k2tog, sk2p], 3) == "/A/"
}

test "increases and decreases are mixed when nothing else reaches the width" {
  expect spaced(open_row(3), [sk2p, m1], 2) is none
  text = spaced(open_row(6), [sk2p, m1], 5) else ""
  expect text.count("A") == 1 and text.count("M") == 1
}

test "an increase that consumes nothing needs a stitch to stand beside" {
  expect spaced(open_row(3), [m1], 6) == ".M.M.M"
  expect spaced(open_row(3), [m1], 7) is none
  expect spaced(open_row(0), [m1], 1) is none
}

test "shaping steps aside for a cable, and only cuts it if it has to" {
  sites = with_cable(open_row(7), 1, 4)
  expect spaced(sites, [k2tog], 6, leeway: 7) == ".B/"
  expect spaced(sites, [m1], 8, leeway: 7) == ".BM.."
  expect spaced(sites, [k2tog], 4, leeway: 7) is some(text) and not text.contains("B")
}

test "the band is widened when all the room is at one end" {
  sites = List.filled(20, Site { room: 1 }) + open_row(10)
  expect spaced(sites, [k2tog], 25) == ".".repeat(20) + "/////"
}

test "a hopeless width is refused without a long search" {
  sites = open_row(100_000)
  expect spaced(sites, [m1], 1 << 56) is none
  expect spaced(sites, [k2tog], 49_999) is none
  expect spaced(sites, [sk2p], 50_001) is none
}
