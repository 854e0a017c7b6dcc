// Motifs and patterns that several files of tests use.

import fabric { Pattern, Stitch }
import /core/samples { c4, cdd, k, k2tog, kfb, m1, p, ssk, yo }
import ./helpers { give_edges, pattern_of, selvedged }

pub const small_leaf: List<List<Stitch>> = [[p, yo, k, yo], [p, k, k, k], [p, cdd]]

// Its purl shows whether the leaf's middle row was worked, or is plain.
pub const veined_leaf: List<List<Stitch>> = [[p, yo, k, yo], [p, k, p, k], [p, cdd]]

pub const large_leaf: List<List<Stitch>> = [
  [p, yo, k, yo],
  [p, k, yo, k, yo, k],
  [p, ssk, k, k2tog],
  [p, cdd],
]

pub const long_leaf: List<List<Stitch>> = [
  [p, p, yo, k, yo, p],
  [p, p, k, yo, k, yo, k, p],
  [p, p, k, k, k, k, k, p],
  [p, p, ssk, k, k2tog, p],
  [p, p, cdd, p],
]

pub const narrowing_leaf: List<List<Stitch>> = [
  [p, ssk, k, k2tog],
  [p, k, k, k],
  [p, k, yo, k, yo, k],
]

// Lists of shaping stitches, for knitting that should be the same whichever is offered.
pub const offers: List<List<Stitch>> = [[], [k2tog], [m1], [k2tog, m1], [kfb, cdd]]

// Runs the rest of a test once with each of them.
pub fn each_offer() -> List<Stitch> { offers[each(0..offers.size)] }

pub fn sleeve() -> Pattern {
  var pattern = selvedged([[k, k, p, p]], 10, [10, 12, 12, 14, 14])
  for row in [1, 3] { give_edges(edit pattern.rows[row], [k, m1], [m1, k]) }
  pattern
}

pub fn armhole() -> Pattern {
  var pattern = selvedged([[k, yo, ssk, k]], 14, [14, 12, 12])
  give_edges(edit pattern.rows[1], [k, ssk], [k2tog, k])
  pattern
}

pub fn shawl() -> Pattern {
  Pattern { ..pattern_of([[c4]], 6, [8, 10, 12, 14, 16]), right_edge: [k, yo], left_edge: [yo, k] }
}

pub fn lace_edging() -> Pattern {
  Pattern { ..selvedged([[p, c4]], 16, List.filled(40, 16)), right_edge: [k, yo, k2tog] }
}
