// What the search answers with: a choice for each stitch or block of a row, in order.

import ../blocks { Counts }
import ../network { Side }
import ../sites { Ladder, Site }
import ../stitch { Stitch }

// `single` works one loop into one, and `flat` and `leaf` work the site's block of that kind.
// `shaping` holds a position in the list of shaping stitches.
pub type Choice = single | flat | leaf | ladder(Ladder) | shaping(Size, Way)

// Which of a shaping stitch's loops keep their places in the motif. An increase keeps all that it
// takes, and puts its new loops after or before them. A decrease that can't keep all the loops that
// figures need passes over this many of those first.
pub type Way = adds_after | adds_before | passes_over(Size)

// Visits the ways that are worth trying for a stitch on the first of these sites.
pub fn for_each_way(stitch: Stitch, sites: [Site], visit: fn(Way)) {
  if stitch.change() > 0 {
    visit(:adds_after)
    if sites[stitch.consumes - 1].is_tied_to_next { visit(:adds_before) }
    return
  }

  needed = sites[..stitch.consumes].count(site => site.is_needed)
  for skipped in 0..(if needed > stitch.produces { needed } else { 1 }) {
    visit(:passes_over(skipped))
  }
}

// Says whether a stitch on the first of these sites gives up a loop that a figure needs.
pub fn loses_needed(stitch: Stitch, way: Way, sites: [Site], at: Size) -> Bool {
  :passes_over(skipped) = way else return false
  if not sites[at].is_needed { return false }
  needed = sites[..stitch.consumes].count(site => site.is_needed)
  rank = sites[..at].count(site => site.is_needed) - skipped
  (if rank < 0 { rank + needed } else { rank }) >= stitch.produces
}

// Says whether a choice can be worked once `at` of the sites have been consumed.
pub spec fn Choice.fits(self, sites: [Site], stitches: [Frozen<Stitch>], at: Int) -> Bool {
  match self {
    :single => 0 <= at < sites.size
    :flat | :leaf => @counts(sites, stitches, at) is not none
    :ladder(ladder) => any site in sites {
      any side: Side { site.ladder(side) == ladder }
    }
    :shaping(index, _) => index < stitches.size
      and (stitches[index].consumes == 0
        or (0 <= at < sites.size and stitches[index].consumes <= sites[at].room))
  }
}

pub spec fn Choice.counts(self, sites: [Site], stitches: [Frozen<Stitch>], at: Int) -> Counts? {
  match self {
    :single => Counts { consumes: 1, produces: 1 }
    :flat => (try sites.get(at)).flat
    :leaf => (try sites.get(at)).leaf
    :ladder(ladder) => Counts { consumes: 0, produces: ladder.produces }
    :shaping(index, _) => {
      stitch = try stitches.get(index)
      Counts { consumes: stitch.consumes, produces: stitch.produces }
    }
  }
}

// How far some choices get along a row.
pub spec data Progress { consumed: Int, produced: Int }

pub spec fn Progress.after(
  self,
  choice: Choice,
  sites: [Site],
  stitches: [Frozen<Stitch>],
) -> Progress? {
  if not choice.fits(sites, stitches, @consumed) { return none }
  counts = try choice.counts(sites, stitches, @consumed)
  Progress { consumed: @consumed + counts.consumes, produced: @produced + counts.produces }
}

// Returns none if one of the choices doesn't fit where it comes.
pub spec fn progress(choices: [Choice], sites: [Site], stitches: [Frozen<Stitch>]) -> Progress? {
  last = choices.last() else return Progress { consumed: 0, produced: 0 }
  (try progress(choices[..choices.size - 1], sites, stitches)).after(last, sites, stitches)
}

// If all of the choices fit, then so do the first few.
pub proof fn start_fits(choices: [Choice], count: Int, sites: [Site], stitches: [Frozen<Stitch>]) {
  require 0 <= count <= choices.size, progress(choices, sites, stitches) is not none
  claim progress(choices[..count], sites, stitches) is not none

  if count < choices.size {
    start_fits(choices[..choices.size - 1], count, sites, stitches)
  }
}
