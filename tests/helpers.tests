import fabric { Fabric, Pattern, Stitch }
import /core/samples { k }

// A pattern whose plain stitch is knit.
pub fn pattern_of(take motif: List<List<Stitch>>, cast_on: Size, widths: [Size]) -> Pattern {
  Pattern { motif, plain: k, cast_on, rows: fabric.widths(widths) }
}

// Writes out each row as its stitches' names, in the order that they're worked.
pub fn written(knitted: Fabric) -> List<Text> {
  knitted.rows.map(row => {
    names: List<Text> = row.steps.map(step => match step.action {
      :work(stitch, _) => stitch.name
      :hold => "hold"
      :finish => "finish"
    })

    names.join(" ")
  })
}
