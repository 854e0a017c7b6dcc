// Stitches, which are defined by the loops that they consume and produce.

import unicode

// A stitch is described as it's seen from the front of the fabric, and its loops are counted from
// the right, as on a chart.
pub type Stitch {
  pub readonly name: Text,
  pub readonly symbol: Char,
  pub readonly consumes: Size,
  pub readonly produces: Size,
  // For each loop that's produced, the consumed loops that it hangs from. None means all of them.
  wiring: List<List<Size>>?,
} where consumes + produces > 0
  claim not is_reserved(@symbol)

Stitch is Equal

pub data BadStitch { name: Text, reason: StitchFault }

pub table StitchFault | explanation: Str {
  does_nothing        | "consumes no loops and produces none"
  invisible_symbol    | "has a symbol that can't be printed"
  unknown_loop        | "hangs a loop from one that it doesn't consume"
  repeated_loop       | "hangs a loop from the same loop twice"
  unused_loop         | "consumes a loop that nothing hangs from"
  reserved_symbol     | "has a symbol that the chart keeps for itself"
}

BadStitch is Shown {
  fn text(self) -> Text { "the stitch {@name} {@reason.explanation}" }
}

// Defines a stitch in which every new loop hangs from all the consumed ones, as in a knit, a
// decrease or an increase.
pub fn Stitch.new(name: Str, symbol: Char, consumes: Size, produces: Size) -> Stitch
    fails BadStitch {
  claim if succeeds {
    result.name == name
      and result.symbol == symbol
      and result.consumes == consumes
      and result.produces == produces
  }

  claim if succeeds { result.hangs_from_all() }

  if consumes + produces == 0 { fail BadStitch { name, reason: :does_nothing } }
  if symbol.is_unsafe_to_print() or unicode.char_width(symbol) == 0 {
    fail BadStitch { name, reason: :invisible_symbol }
  }

  if is_reserved(symbol) { fail BadStitch { name, reason: :reserved_symbol } }
  Stitch { name, symbol, consumes, produces, wiring: none }
}

// The chart draws these for no stitch, a held loop and a finished one.
fn is_reserved(symbol: Char) -> Bool { symbol.is_space() or symbol is '~' | '=' }

// Defines a stitch that reorders its loops. New loop i hangs from consumed loop `order[i]`, so two
// loops crossing two others is [2, 3, 0, 1].
pub fn Stitch.cable(name: Str, symbol: Char, order: [Size]) -> Stitch fails BadStitch {
  claim if succeeds {
    result.consumes == order.size and result.is_wired(order.map(source => [source]))
  }

  Stitch.wired(name, symbol, order.size, order.map(source => List.filled(1, source)))
}

// Defines any other stitch, such as a cable with a decrease in it. `wiring` lists, for each new
// loop, the consumed loops that it hangs from.
pub fn Stitch.wired(
  name: Str,
  symbol: Char,
  consumes: Size,
  take wiring: List<List<Size>>,
) -> Stitch fails BadStitch {
  claim if succeeds { result.consumes == consumes and result.is_wired(wiring) }

  if wiring_fault(consumes, wiring) is some(reason) { fail BadStitch { name, reason } }
  var stitch = Stitch.new(name, symbol, consumes, wiring.size)
  stitch.wiring = wiring
  stitch
}

fn wiring_fault(consumes: Size, wiring: [List<Size>]) -> StitchFault? {
  var used = Set<Size>()
  for sources in wiring {
    if sources.any(source => source >= consumes) { return :unknown_loop }
    if Set.of(sources).size < sources.size { return :repeated_loop }
    used.extend(sources)
  }

  // A loop that nothing hangs from would unravel. To mean that, define a stitch that produces none.
  if used.size < consumes { :unused_loop } else { none }
}

// Returns the positions, among the consumed loops, of those that new loop `at` hangs from.
pub fn Stitch.sources(self, at: Size) -> List<Size> {
  require at < @produces

  if @wiring is some(wiring) { wiring[at] } else { List.filled_by(@consumes, source => source) }
}

// Returns how many loops the stitch adds to a row, which is negative for a decrease.
pub fn Stitch.change(self) -> Int { @produces - @consumes }

pub fn Stitch.is_one_for_one(self) -> Bool { @consumes == 1 and @produces == 1 }

pub spec fn Stitch.hangs_from_all(self) -> Bool { @wiring is none }

// Says whether the stitch has this wiring, and that it only names loops which the stitch consumes.
pub spec fn Stitch.is_wired(self, wiring: [[Size]]) -> Bool {
  @wiring is some(own) and own == wiring and @produces == wiring.size and every sources in wiring {
    every source in sources { source < @consumes }
  }
}

// Says whether `parents` are the loops, out of those that the stitch takes, that new loop `at`
// should hang from.
pub spec fn Stitch.hangs(self, at: Int, takes: [Size], parents: [Size]) -> Bool {
  wiring = @wiring else return parents == takes
  0 <= at < wiring.size and parents.size == wiring[at].size and every index, source in wiring[at] {
    source < takes.size and parents[index] == takes[source]
  }
}
