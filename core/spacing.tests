import random { Rng }
import ./blocks { Counts }
import ./samples { cdd, k2tog, kfb, m1 }

fn open_row(count: Size) -> List<Site> { List.filled_by(count, at => Site { room: count - at }) }

// Shows a single loop as a dot, a block as B and a shaping stitch as its symbol.
fn spaced(sites: [Site], stitches: [Stitch], width: Size, leeway: Size = 1) -> Text? {
  choices = try space_out(sites, [], stitches.map(stitch => Frozen.of(stitch)), width, leeway)
  var text = ""
  for choice in choices {
    text.push_char(match choice {
      :single => '.'
      :flat | :leaf | :ladder(_) => 'B'
      :shaping(index, _) => stitches[index].symbol
    })
  }

  text
}

fn with_cable(take sites: List<Site>, from: Size, count: Size) -> List<Site> {
  sites[from].leaf = Counts { consumes: count, produces: count }
  for at in from..from + count {
    sites[at].is_in_block = true
    sites[at].is_needed = true
    sites[at].is_tied_to_next = at + 1 < from + count
  }

  sites
}

test "each shaping stitch is in the middle of its share of the row" {
  expect spaced(open_row(12), [k2tog], 9) == "./../../."
  expect spaced(open_row(12), [m1], 15) == "..M....M....M.."
  expect spaced(open_row(9), [kfb], 12) == ".V..V..V."
  expect spaced(open_row(4), [k2tog, m1], 4) == "...."
}

test "a later stitch in the list is only used where an earlier one won't do" {
  expect spaced(open_row(12), [k2tog, cdd], 10) == "../..../.."
  expect spaced(open_row(14), [cdd, k2tog], 10) == "..A....A.."
  expect spaced(open_row(7), [k2tog, cdd], 3) == "/A/"
}

test "increases and decreases are mixed when nothing else reaches the width" {
  expect spaced(open_row(3), [cdd, m1], 2) is none
  text = spaced(open_row(6), [cdd, m1], 5) else ""
  expect text.count("A") == 1 and text.count("M") == 1
}

test "a wide stitch isn't passed over for one that's later in the list, or that shapes more" {
  (cluster, small) = (Stitch("5 into 6", 'a', 5, 6), Stitch("4 into 5", 'b', 4, 5))
  double = Stitch("m2", 'W', 0, 2)
  expect spaced(open_row(29), [double, cluster, small], 76) is some(text) and text.count("a") == 1

  (sharp, gentle) = (Stitch("4 into 1", 'a', 4, 1), Stitch("6 into 5", 'b', 6, 5))
  expect spaced(open_row(23), [sharp, gentle, double], 52) is some(text)
    and (text.count("a"), text.count("b"), text.count("W")) == (0, 1, 15)
}

test "a mixed row keeps a wide favorite, though that pushes the others from their shares" {
  stitches = [
    Stitch("1 into 4", 'a', 1, 4),
    Stitch("6 into 5", 'b', 6, 5),
    Stitch("3 into 2", 'c', 3, 2),
  ]
  expect spaced(open_row(15), stitches, 35) is some(text)
    and (text.count("a"), text.count("b"), text.count("c")) == (7, 1, 0)
}

test "an increase that consumes nothing needs a stitch to stand beside" {
  expect spaced(open_row(3), [m1], 6) == ".M.M.M"
  expect spaced(open_row(3), [m1], 7) is none
  expect spaced(open_row(0), [m1], 1) is none
}

test "shaping steps aside for a cable, and only cuts it if it has to" {
  sites = with_cable(open_row(7), 1, 4)
  expect spaced(sites, [k2tog], 6, leeway: 7) == ".B/"
  expect spaced(sites, [m1], 8, leeway: 7) == ".BM.."
  expect spaced(sites, [k2tog], 4, leeway: 7) is some(text) and not text.contains("B")
}

test "the corridor is widened when all the room is at one end" {
  sites = List.filled(20, Site { room: 1 }) + open_row(10)
  expect spaced(sites, [k2tog], 25) == ".".repeat(20) + "/////"
}

test "the corridor is widened for shaping that has to go far the wrong way first" {
  sites = open_row(5).repeat(4) + open_row(7).repeat(3)
  stitches = [Stitch("5 into 1", 'a', 5, 1), Stitch("7 into 12", 'b', 7, 12)]
  expect spaced(sites, stitches, 40) == "aaaabbb"
}

test "the corridor is widened when one stitch displaces many blocks, and others have to make up" {
  var widening = open_row(10), narrowing = open_row(3)
  for edit site in widening { site.leaf = Counts { consumes: 1, produces: 3 } }
  narrowing[0].leaf = Counts { consumes: 3, produces: 1 }
  expect spaced(widening + narrowing.repeat(10), [Stitch("10 into 9", 'a', 10, 9)], 39)
    == "a" + ".".repeat(30)
}

test "a hopeless width is refused without a long search" {
  sites = open_row(100_000)
  expect spaced(sites, [m1], 1 << 56) is none
  expect spaced(sites, [k2tog], 49_999) is none
  expect spaced(sites, [cdd], 50_001) is none
}

fn random_stitches(edit rng: Rng) -> List<Stitch> {
  var stitches = List<Stitch>()
  for _ in 0..rng.below(4) {
    (consumes, produces) = (rng.below(7), rng.below(7))
    if consumes != produces { stitches.push(Stitch("shape", '*', consumes, produces)) }
  }

  stitches
}

// Returns a few stretches of loops, with blocks that may widen or narrow the row.
fn random_sites(edit rng: Rng) -> List<Site> {
  var sites = List<Site>()
  for _ in 0..=rng.below(4) {
    var stretch = open_row(1 + rng.below(12)), at = rng.below(6)
    while at < stretch.size {
      consumes = 1 + rng.below(min(stretch.size - at, 5))
      stretch = with_cable(stretch, at, consumes)
      stretch[at].leaf = Counts { consumes, produces: 1 + rng.below(6) }
      at += consumes + rng.below(3)
    }

    sites.append(stretch)
  }

  sites
}

// For each width that can be reached, returns the fewest loops that shaping has to add and remove,
// and then the least total of each such loop's stitch's position in the list. It tries everything
// that keeps the open leaves.
fn least_shaping(sites: [Site], stitches: [Stitch]) -> Map<Int, (Int, Int)> {
  var reached = List.filled(sites.size + 1, Map<Int, (Int, Int)>())
  reached[0][0] = (0, 0)
  for at, site in sites {
    var hosts = List<Counts>()
    if not site.is_in_open_leaf { hosts.push(Counts { consumes: 1, produces: 1 }) }
    if site.leaf is some(counts) { hosts.push(counts) }
    var ways = hosts.map(host => (host.consumes, host.produces, 0, 0))
    for index, stitch in stitches {
      change = stitch.change().abs()
      if stitch.consumes == 0 {
        ways.append(hosts.map(host => (host.consumes, host.produces + change, change, index)))
      } else if stitch.consumes <= site.room
          and not sites[at..at + stitch.consumes].any(taken => taken.is_in_open_leaf) {
        ways.push((stitch.consumes, stitch.produces, change, index))
      }
    }

    for width, (shaped, rank) in copy reached[at] {
      for (consumes, produces, change, index) in ways {
        cost = (shaped + change, rank + index * change)
        edit best = reached[at + consumes].get_or_insert(width + produces, cost)
        if cost < best { best = cost }
      }
    }
  }

  reached[sites.size]
}

test "a width is found just when some choices reach it, even with blocks that change it" (
  seed: u64,
) {
  var rng = random.new(seed)
  (sites, stitches) = (random_sites(edit rng), random_stitches(edit rng))
  reachable = least_shaping(sites, stitches)
  leeway = 1 + rng.below(4)
  for width in 0..=3 * sites.size {
    expect (spaced(sites, stitches, width, leeway) is not none) == reachable.has(width)
  }
}

test "with the open leaves kept, a width is found just when some choices reach it" (seed: u64) {
  var rng = random.new(seed)
  var sites = random_sites(edit rng)
  for at in 0..sites.size {
    if sites[at].leaf is some(counts) and rng.below(3) > 0 {
      for edit site in sites[at..at + counts.consumes] { site.is_in_open_leaf = true }
    }
  }

  stitches = random_stitches(edit rng)
  reachable = least_shaping(sites, stitches)
  frozen = stitches.map(stitch => Frozen.of(stitch))
  for width in 0..=3 * sites.size {
    choices = space_out(sites, [], frozen, width, leeway: 1, keeps_open_leaves: true)
    expect (choices is not none) == reachable.has(width)
  }
}

test "a plain row gets as little shaping as it can, and then the stitches that are listed first" (
  seed: u64,
) {
  var rng = random.new(seed)
  (sites, stitches) = (open_row(rng.below(30)), random_stitches(edit rng))
  for width, least in least_shaping(sites, stitches) {
    choices =
      space_out(sites, [], stitches.map(stitch => Frozen.of(stitch)), width, leeway: 1) else []
    used = choices.filter_map(choice => if choice is :shaping(index, _) { index } else { none })
    shaped = used.sum(index => stitches[index].change().abs())
    expect (shaped, used.sum(index => index * stitches[index].change().abs())) == least
  }
}
