// Finds the loops on the needle that lace, cables and leaves need, in any row of the motif.

import ./blocks { Column }
import ./motif { Motif }
import ./needle { Slot, streaks_of }
import ./set_aside { Fate }

// The loops from position `start` on the needle up to `end`, which lace or a cable needs in some
// row. Figures from different rows may overlap, and a list of them is in order of their starts.
pub data Figure { start: Size, end: Size }

// A loop may be needed by lace or a cable, in any row of the motif, which may also need the next
// loop to stay right beside it.
pub data Need { position: Size, is_needed: Bool = false, is_tied_to_next: Bool = false }

// The loops from `start` up to `end` will be worked again in this column, if there is one.
data Outlook { column: Column?, start: Size, end: Size }

// Returns the columns that the needle will have once its holds and leaves have ended.
fn outlooks_of(motif: Motif, slots: [Slot], fates: [Fate]) -> List<Outlook> {
  var outlooks = List<Outlook>(), start = 0
  outlooks.reserve(slots.size)
  for group in slots.chunks_by(slot => slot.inside) {
    end = start + group.size
    if group[0].inside is some(opening) {
      for at in 0..opening.block(motif).width {
        outlooks.push(Outlook { column: opening.column + at, start, end })
      }
    } else {
      for at in start..end {
        is_gone = fates[at] is :finish or slots[at].resumes_at is none
        column = if is_gone { none } else { slots[at].column }
        outlooks.push(Outlook { column, start: at, end: at + 1 })
      }
    }

    start = end
  }

  outlooks
}

// Returns the figures on the needle. One counts if it will have all of its loops, even though some
// are held just now, or are partway up a leaf.
pub fn figures_on(motif: Motif, slots: [Slot], fates: [Fate]) -> List<Figure> {
  outlooks = outlooks_of(motif, slots, fates)
  streaks = streaks_of(outlooks, outlook => outlook.column)
  var figures = List<Figure>()
  for at, outlook in outlooks {
    column = outlook.column else continue
    for width in motif.figures_from(column) {
      if width <= streaks[at] {
        figures.push(Figure { start: outlook.start, end: outlooks[at + width - 1].end })
      }
    }
  }

  // An open ladder has no columns, but its loops are needed just as a leaf's are.
  var start = 0
  for group in slots.chunks_by(slot => slot.inside) {
    if group[0].inside?.kind == :ladder { figures.push(Figure { start, end: start + group.size }) }
    start += group.size
  }

  figures.sort_by(figure => figure.start)
  figures
}

// Returns what some figures need of each of `count` loops.
pub fn needs_of(figures: [Figure], count: Size) -> List<Need> {
  var needs = List.filled_by(count, at => Need { position: at })
  for figure in figures {
    for edit need in needs[figure.start..figure.end] { need.is_needed = true }
    for edit need in needs[figure.start..figure.end - 1] { need.is_tied_to_next = true }
  }

  needs
}
