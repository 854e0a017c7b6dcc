import fabric { Fabric, Pattern, RowPlan, Side, Step, Stitch, chart, expand }
import /core/samples { k, k2tog, m1 }

// A pattern whose plain stitch is knit.
pub fn pattern_of(take motif: List<List<Stitch>>, cast_on: Size, widths: [Size]) -> Pattern {
  Pattern { motif, plain: k, cast_on, rows: fabric.widths(widths) }
}

// The same, with a decrease and an increase for shaping.
pub fn shaped(take motif: List<List<Stitch>>, cast_on: Size, widths: [Size]) -> Pattern {
  Pattern { ..pattern_of(motif, cast_on, widths), shaping: [k2tog, m1] }
}

// The same as `pattern_of`, with a selvedge of one knit stitch on each side.
pub fn selvedged(take motif: List<List<Stitch>>, cast_on: Size, widths: [Size]) -> Pattern {
  Pattern { ..pattern_of(motif, cast_on, widths), right_edge: [k], left_edge: [k] }
}

pub fn starting_with(start_row: Int, pattern: Pattern) -> Pattern {
  Pattern { ..pattern, start_row }
}

// Returns which of the motif's rows is due in a row of the fabric. Both are counted from 0.
pub fn row_due(pattern: Pattern, row: Size) -> Int {
  (pattern.start_row - 1 + row) % pattern.motif.size
}

pub fn give_edges(edit plan: RowPlan, take right: List<Stitch>, take left: List<Stitch>) {
  plan.right_edge = right
  plan.left_edge = left
}

pub fn side_of(step: Step) -> Side? {
  if step.action is :work(_, :edge(side)) { side } else { none }
}

pub fn message_for(pattern: Pattern) -> Text {
  _ = expand(pattern) catch refusal { return "{refusal}" }
  "accepted"
}

// Writes out each row as its stitches' names, in the order that they're worked.
pub fn written(knitted: Fabric) -> List<Text> {
  knitted.rows.map(row => {
    names: List<Text> = row.steps.map(step => match step.action {
      :work(stitch, _) => stitch.name
      :hold => "hold"
      :finish => "finish"
    })

    names.join(" ")
  })
}

// Returns a symbol for each cell of the chart, in the order that they're worked.
pub fn symbols(pattern: Pattern) -> List<Text> {
  chart(expand(pattern)).rows.map(row => row.map(cell => "{cell.symbol()}").join(""))
}
