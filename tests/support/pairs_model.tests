// Finds a motif's pairs by trying every cut, with none of the package's code.

import fabric { Stitch }
import ./helpers { consumed, produced }

// Some of the motif's stitches in each of some rows, from the bottom up.
pub type Rows = List<List<Stitch>>

// Returns each start of a piece that gives back as many loops as it takes, and in which each row is
// worked into just the loops of the one below.
fn balanced_starts(piece: Rows) -> List<Rows> {
  var starts: List<Rows> = [[]]
  for row in piece {
    var taller = List<Rows>()
    for start in starts {
      for size in 1..=row.size {
        fits = start.is_empty() or consumed(row[..size]) == produced(start[start.size - 1])
        if fits and produced(row[..size]) > 0 { taller.push(start + [copy row[..size]]) }
      }
    }

    starts = taller
  }

  starts.filter(start => produced(start[start.size - 1]) == consumed(start[0]))
}

// Cuts a piece into the smallest ones that balance. Each has loops in all of its rows.
pub fn smallest_pieces(piece: Rows) -> List<Rows> {
  first = balanced_starts(piece).min_by(start => start.sum(row => row.size))
    else panic("the whole piece balances")
  rest: Rows = List.filled_by(piece.size, at => copy piece[at][first[at].size..])
  if rest.any(row => produced(row) == 0) { [piece] } else { [first] + smallest_pieces(rest) }
}

pub fn keeps_width(piece: Rows) -> Bool { piece.all(part => produced(part) == consumed(part)) }

pub fn side_by_side(pieces: [Rows]) -> Rows {
  List.filled_by(pieces[0].size, row => pieces.flat_map(piece => piece[row]))
}

// Says whether lace could run from some pieces into others. One of its halves has to be in each,
// and neither of those keeps its width.
fn could_share_lace(pieces: [Rows], others: [Rows]) -> Bool {
  pieces.any(piece => others.any(other => {
    if keeps_width(piece) or keeps_width(other) { return false }
    for at, row in piece {
      if row.any(own => other[at].any(its => own.change() * its.change() < 0)) { return true }
    }

    false
  }))
}

// Returns the smallest pieces of a band, grouped so that no lace runs from one group to another.
pub fn grouped_by_lace(band: Rows) -> List<List<Rows>> {
  pieces = smallest_pieces(band)
  var groups = List<List<Rows>>(), start = 0
  for end in 1..=pieces.size {
    if could_share_lace(pieces[..end], pieces[end..]) { continue }
    groups.push(copy pieces[start..end])
    start = end
  }

  groups
}

// Cuts a motif wherever it's back to its first width.
pub fn bands_of(motif: Rows) -> List<Rows> {
  var bands = List<Rows>(), band = Rows()
  for row in motif {
    band.push(row)
    if produced(row) == consumed(motif[0]) { bands.push(replace(edit band, [])) }
  }

  bands
}

// Returns the pairs, cables and single stitches of a motif, unless it has lace that leans both ways
// beside a leaf. Those in one row are in order.
pub fn pairs_of(motif: Rows) -> List<Rows> {
  var pairs = List<Rows>()
  for piece in bands_of(motif).flat_map(band => smallest_pieces(band)) {
    if keeps_width(piece) {
      for part in piece { pairs.append(smallest_pieces([part])) }
    } else {
      pairs.push(piece)
    }
  }

  pairs
}
