# Notes

## Open questions about the spec
- **Which are "the available stitches"?** We take them to be the plain stitch and the pattern's list
  of shaping stitches. Half of a motif's pair is never borrowed for shaping.
- **How are an increase and a decrease paired?** The spec gives no way to mark a pair, so they're
  found: a pair is the smallest piece of the motif that gives back as many loops as it took.
- **Which wins, even spacing or an intact motif?** The motif does, up to a point. Shaping moves
  aside to spare lace or a cable, but not so far that it bunches up in one part of the row.

## Rules that must always hold
1. No loop is lost or used twice. Each row consumes exactly the loops that the row before left, in
   order, apart from those that I asked to hold or finish.
2. Each row comes out at the width that I asked for.
3. A width is refused only if my stitches can't reach it, and I'm told which row it was.
4. I never get half of a cable, or a motif's increase without its decrease.
5. The shaping is spread evenly, and the motif stays stacked on itself around it.
6. Each loop hangs from the loops that its stitch really worked, crossed as the stitch says.
