# Notes

## Rules that must always hold
1. No loop is lost or used twice. Each row consumes exactly the loops that the row before left, in
   order, apart from those that I asked to hold or finish. Each new loop hangs from the loops that
   its stitch really worked, crossed as the stitch says.
2. Each row comes out at the width that I asked for. A width is refused only if my stitches can't
   reach it from the row before, as that row was really worked, and I'm told which row it was.
3. I never get half of a cable or a leaf, or a motif's increase without its decrease. Lace keeps
   each increase with its own decrease, in every repeat, whatever leaves are beside, above or below
   it, and however many rows it has. The rule on lace holds within README.md's limits, which also
   say which stitches are lace where that's unclear.
4. The motif's stitches in each row come from the row of the motif that's due, counting on from the
   one that I chose to start with.
5. The motif stays stacked on itself, however the shaping and the edges move. It carries on across
   new loops as soon as there's room, whether or not it has leaves.
6. The shaping is spread evenly between the row's edges, even when increases and decreases are
   mixed, and beside leaves. Short of bunching up, it ends no more cables or lace than it has to, in
   whatever order I list its stitches.
7. Leaves that can be knitted without shaping are never refused or lost, either to shaping or
   because there's lace beside them, within README.md's limits. Edges don't count as shaping.
8. Leaving out a leaf or a dropped stitch turns only its own stitches plain. The ribs, cables and
   lace beside, above and below it are worked as usual. The one exception is that a leaf right
   beside a stitch that's dropped first is left out with it.
9. Each edge is worked exactly as I gave it, on the outermost loops that its row works.
10. Each row of the chart shows all of that row's stitches, in order. The same knitting, repeated
    upward without shaping, is drawn the same each time, and the chart gets no wider, even with
    edges that keep their width.

## Other rules
### The motif
- Pairs are found, and not marked. A pair is the smallest part of the motif that gives back as many
  loops as it took. It's found in the motif as that's written, from its row 1, which also gives the
  width of a repeat.
- A leaf's own stitches are those on the loops that it takes, from its first increase or decrease to
  its last. That takes in any cable or lace that shares a loop with them in those rows.
- Lace whose halves would keep their total width but for a leaf between its rows, or one that a
  cable ties to it, is still lace. Leaves that only cancel out in some rows are still leaves.
- A dropped stitch is made just before the loop that follows it in the motif, or just after the last
  one if it ends the repeat, so its first row has to work that loop. Shaping spares that loop as it
  does a leaf's. It has no loops to turn plain, and the stitches beside it may be shaped or bound
  off while it's open. Dropped stitches that are side by side are one.
- A new repeat's own leaves wait until the motif is back to its first width.
- A stitch that's dropped first and made again in a later row is paid for by the nearest increase.
  It's tied to the stitches beside it in all the rows until the motif is back to its first width.
- A row has two ends, so a motif doesn't wrap around for knitting in the round. Rows aren't
  reversed or reworded for the wrong side of flat knitting.

### Shaping
- The available stitches are the plain stitch and the pattern's list of shaping stitches. An edge's
  stitch, or half of a motif's pair, is never borrowed for shaping.
- A shaping increase that consumes no loop follows a plain or motif stitch, one to each. So "make
  one" can at most double the loops between the edges, and can't start a row from nothing.
- Of the ways that don't bunch up, shaping first ends as few cables and as little lace as it can,
  then disturbs as few of their loops, then adds and removes as few loops as it can, then prefers
  the stitches that are listed first, and then is as even as it can be. So increases and decreases
  are mixed in one row only if that reaches the width or spares the motif.
- A cable or lace is ended if it loses a loop, or gets a new one between two of its own. Those that
  take just the same loops in different rows count as one, and so does an open leaf that's cut. A
  decrease that merges a purl into a cable leaves the cable its loops, and two decreases may go in
  one cable to spare another.
- The shares of a row's shaping stitches may come in any order. Leaves that the widths leave out
  share the row among themselves in the same way.
- A cable or lace is spared even while some of its loops are held, or are inside a leaf. It isn't if
  one of them is finished or held to the end.
- If the only loops near a stitch's share are in open leaves, and cutting one would take still more
  shaping, the stitch goes where there's room.
- Shaping may leave out a leaf to spare something else, or to stay even. If that would get a width
  refused, it keeps the leaves that were begun, even if it then has to cut a cable or bunch up. If
  the width is still refused, it ends more cables in order to begin more leaves.
- A fabric that ends before the motif is back to its first width isn't shaped there just to keep the
  leaves that close in time. Nor is a row shaped just to keep a dropped stitch or a leaf in a part
  of a repeat, if the cable or other stitch that's tied to it is cut off. That's the first to be
  left out.

### Holds, finishes and edges
- No stitch or pair reaches across loops that the row holds or finishes.
- A loop that's held can't be held again or finished until its hold ends.
- A row that works no loops skips the usual edges. An edge that consumes nothing goes right beside
  the outermost worked loop. Where an edge takes part of a pair or a cable, the rest is plain.
- Alignment counts from the ends of the cast-on, less the loops that the first row's edges consume,
  even if that row holds or finishes loops there.
- From an edge's inner end, its new loops take the places in the motif of those that it took, and
  one that takes the place of a loop which shaping added has none. Any more count on from the
  nearest loop further in that has a place. They're worked in the motif once an edge leaves them
  free.

### Refusals
- A bad motif is refused first, with its rows numbered as they were written. Then comes a start row
  that it doesn't have, even if no rows are planned. In each row, a bad hold or finish comes first,
  then a lack of room for the edges, and then the width, whose numbers count the edges.
- There's no room for the edges if they'd share a loop, need more than the row works, or reach
  across a held or finished loop, or if a row that works no loops has a stitch of its own.
- If the widths needed a leaf that has to be left out, the refusal names the row that needed it.
- A refusal only speaks of a pair that's cut short if the pair was begun and then had to be left
  out. One whose first row holds or finishes its loops, or gives them to an edge, is never begun.
  Nor is one whose first row comes before the start. The row that it gives holds, finishes or takes
  the leaf's loops, or else is the fabric's last, and is the earliest if there are several.
- A row that has no room for its edges is refused for that, as it is for a bad hold, even if those
  edges would also cut short a leaf that an earlier row needed.

### The chart
- Ribs and cables run straight up, though one that's inside a pair may be shifted by the pair's
  increases and decreases. Two of my own stitches may share a symbol.
- A leaf, or a pair with a dropped stitch, gives its loops back in the columns that it took them
  from. Each of its rows is centered on the one below. If that would leave it off to one side, one
  row steps sideways: the one where that bends cables the least, then other stitches, and then the
  lowest. So a cable that a pair carries across the row, as in `drop c4 yo`, is drawn a step to the
  side of its loops, as it is in `k2tog c4 yo`.
- An edge's cells and its new loops both line up with its inner end, so it steps in or out as it
  shapes, and leaves no blanks inside the row. If it drops a stitch, the next row closes up over
  that cell. An edge that steps toward held or finished loops adds columns.
