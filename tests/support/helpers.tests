// Short ways to write a pattern, and to read what it knits.

import fabric { Fabric, Pattern, Row, RowPlan, Side, Step, Stitch, chart, expand }
import /core/samples { k, k2tog, m1 }

// A pattern whose plain stitch is knit.
pub fn pattern_of(take motif: List<List<Stitch>>, cast_on: Size, widths: [Size]) -> Pattern {
  Pattern { motif, plain: k, cast_on, rows: fabric.widths(widths) }
}

// The same, with a decrease and an increase for shaping.
pub fn shaped(take motif: List<List<Stitch>>, cast_on: Size, widths: [Size]) -> Pattern {
  Pattern { ..pattern_of(motif, cast_on, widths), shaping: [k2tog, m1] }
}

// The same as `pattern_of`, with a selvedge of one knit stitch on each side.
pub fn selvedged(take motif: List<List<Stitch>>, cast_on: Size, widths: [Size]) -> Pattern {
  Pattern { ..pattern_of(motif, cast_on, widths), right_edge: [k], left_edge: [k] }
}

pub fn starting_with(start_row: Int, pattern: Pattern) -> Pattern {
  Pattern { ..pattern, start_row }
}

// Returns which of the motif's rows is due in a row of the fabric. Both are counted from 0.
pub fn row_due(pattern: Pattern, row: Size) -> Int {
  (pattern.start_row - 1 + row) % pattern.motif.size
}

pub fn give_edges(edit plan: RowPlan, take right: List<Stitch>, take left: List<Stitch>) {
  plan.right_edge = right
  plan.left_edge = left
}

pub fn side_of(step: Step) -> Side? {
  if step.action is :work(_, :edge(side)) { side } else { none }
}

pub fn message_for(pattern: Pattern) -> Text {
  _ = expand(pattern) catch refusal { return "{refusal}" }
  "accepted"
}

// Writes out each row as its stitches' names, in the order that they're worked.
pub fn written(knitted: Fabric) -> List<Text> {
  knitted.rows.map(row => {
    names: List<Text> = row.steps.map(step => match step.action {
      :work(stitch, _) => stitch.name
      :hold => "hold"
      :finish => "finish"
    })

    names.join(" ")
  })
}

// Returns a symbol for each cell of the chart, in the order that they're worked.
pub fn symbols(pattern: Pattern) -> List<Text> {
  chart(expand(pattern)).rows.map(row => row.map(cell => "{cell.symbol()}").join(""))
}

pub fn consumed(stitches: [Stitch]) -> Int { stitches.sum(stitch => stitch.consumes) }

pub fn produced(stitches: [Stitch]) -> Int { stitches.sum(stitch => stitch.produces) }

pub fn names_of(stitches: [Stitch]) -> List<Text> { stitches.map(stitch => stitch.name) }

// A shaping stitch, and how many worked loops come before it. It's judged by the loops from `start`
// to its end. If it consumes nothing, those are the loops of the stitch or the pair that it
// follows.
pub data Placed { stitch: Stitch, at: Size, start: Size }

pub fn Placed.end(self) -> Size { @at + @stitch.consumes }

pub fn shaping_in(row: Row) -> List<Placed> {
  var found = List<Placed>(), at = 0, start = 0
  for index, step in row.steps {
    :work(stitch, role) = step.action else continue
    is_same_pair = role is :motif(_)
      and index > 0
      and row.steps[index - 1].action is :work(_, last)
      and last == role
    is_lifted = role is :shaping and stitch.consumes == 0
    if not is_same_pair and not is_lifted { start = at }
    if role is :shaping { found.push(Placed { stitch: stitch.value, at, start }) }
    at += stitch.consumes
  }

  found
}

// Says whether the motif has its first width as a row begins, so that no leaf is open.
pub fn is_between_leaves(motif: [List<Stitch>], row: Size) -> Bool {
  consumed(motif[row]) == consumed(motif[0])
}
