# Reviews

## 2027-01-09, of 450f749
Three bugs, none of which loses a loop or gives a wrong width. Stitches are written as in TICKET.md,
with k as the plain stitch. Also, `kfb` makes two loops from one, `cdd` one from three, and `drop`
none from one. No shaping is offered unless a case says so.

### Bugs, worst first
1. **A cable or a rib beside a dropped stitch turns plain, without warning.** Take the motif
   `p yo c4 p / p k k k k k p / p k c4 p / p drop k k k k p` on 6 loops, with widths 6, 6 and 6,
   starting with row 2.
   - Right: row 2 is `p c4 p`. README.md says that only the leaf is left out, and "the ribs, cables
     and lace beside it are worked as usual". The cable isn't between the `yo` and its `drop`, and
     shares no loop with them.
   - Got: all three rows are `p k k k k p`, so the crossing is gone.
   - A rib goes the same way. `k k yo p p / k k k p p / k k drop p p` on 8 loops, with widths 8 and
     8, starting with row 2, should be `k k p p k k p p` twice. It's `k k k p k k k p` twice.
   - It can also get good knitting refused. Start the first motif with row 1, on 6 loops, with
     widths 7, 5, 5 and 4, and have row 2 finish 2 loops from position 5. That binds off a purl and
     one of the cable's loops, and not the yarn over's, so by rule 9 of NOTES.md it should be
     accepted. It gets `row 1: the stitches can't turn 6 loops into 7 without a pair that's cut
     short at row 2`.
2. **A start beside one leaf also wipes out the stitches above another that has already closed.**
   Take `yo k yo p kfb k / k k k p k2tog k / k k k p c2 / cdd p p p` on 4 loops, with widths 4 and
   4, starting with row 3. The `kfb` was closed in row 2, so the start is only partway up the leaf
   on the right.
   - Right: `k p c2` and `k p p p`, by the same sentence of README.md. That's what the package gives
     if the `kfb` and the `k2tog` are replaced by `k` and `k`, in two rows that this fabric never
     works.
   - Got: `k p k k` twice. The cable and two purls are gone, without warning.
3. **Shaping beside leaves can all land at one edge.** Take `p yo k yo / p k k k / p cdd` on 40
   loops, with widths 79, 79 and 39, and `k2tog` and `kfb` offered.
   - Right: shaping that's spread across the row (rule 5). README.md puts each stitch in the middle
     of its share, or up to about a repeat outside that share. With `m1` in place of `kfb`, the
     increase is at position 20 and the decreases at 36 and 38, and `kfb` could go there too.
   - Got: row 1 begins with its only `kfb`, and row 3 begins `k2tog k2tog`, with no shaping on its
     other 75 loops. The second decrease is 9 repeats outside its share. On 400 loops, with widths
     799, 799 and 399, they're still on the first four loops.
   - NOTES.md allows bunching where a width would otherwise be refused, but this isn't that case: a
     scratch copy without that last resort gives the same rows.

### For the owner to decide
Each of these is as README.md or NOTES.md describes, but could hurt a user.
- **A wrong width can be blamed on a good row.** `p yo k yo / p k k k / p cdd` on 6 loops is
  accepted with widths 12, 12 and 6. Mistype the last as 8, and you get `row 1: the stitches can't
  turn 6 loops into 12`, with no word of row 3. Should the message name both?
- **A start inside a half-drop loses leaves that could be whole.** In `p yo k yo p k / p k k k p yo
  k yo / p cdd p k k k / p k p cdd`, the second leaf begins in row 2. Starting there on 8 loops,
  with its widths of 12, 12 and 8, is refused at row 1. With `m1` and `k2tog` offered, it's accepted
  with no leaves at all. This belongs with the open question in NOTES.md.
- **A start at the foot of a leaf doesn't begin it, if the motif's row 1 is partway up.**
  `p k k k / p cdd / p yo k yo` from row 3, on 6 loops, with widths 12, 12 and 6, is refused at
  row 1. The same knitting is accepted if the motif is rewritten from that row.
- **A half-drop may be refused though it needs no shaping.** Start the half-drop above with row 1,
  on 8 loops, with widths 10, 12, 8 and 6, and have row 3 finish 2 loops from position 10. Both
  leaves of the first repeat fit, but it's refused at row 2. With `k2tog` and `m1` offered, one of
  them is silently lost to shaping. This is README.md's limit on leaves that aren't alike.
- **A leaf that has closed still can't be bound off while its neighbor is open.** Start bug 2's
  motif with row 1, on 4 loops, with widths 7, 6, 5 and 3, and have row 3 finish the loop at
  position 5. It's refused for "a pair that's cut short at row 3", though that pair closed in row 2.
  NOTES.md says so, but README.md only forbids this "before it closes".
- **Centering less than one repeat puts the motif's ends in the middle.** `p p p p c4 p p p p`,
  centered, has its cable in the middle of 12 loops. On 11 it's `k p p p p p p p p k k`, with none.
- **Refusing a very wide row of leaves takes quadratic time.** Bug 3's motif on 8,000 loops, with
  widths 16,000, 14,000 and 6,000 and with `k2tog` and `m1` offered, took 23 s to refuse. A quarter
  of that size took 1 s. This only matters for numbers from a stranger.

### What I tried
All through a caller that isn't committed.
- About 650,000 random patterns of up to 800 loops, with leaves, start rows, edges, holds, finishes
  and odd shaping stitches. None panicked or hung.
- Against separate models, with no mismatch: 190,000 patterns for a refused width that plain shaping
  could reach, 180,000 for a plain, held or finished loop that leaves its column, and 100,000 built
  from whole repeats, for a refusal, a lost stitch or a chart that doesn't repeat.
- How far shaping strays from its share in about 130,000 fabrics, most with leaves, which found bug
  3. The time taken by 17,000 fabrics of tall leaves, none over 2 s, and by a million loops, 0.5 s.
- By hand: sleeves, necklines, buttonholes, feather and fan, half-drops, dropped stitches, widths
  and holds of 2^56, and the lowest start row.

## 2027-01-09, of 7eac527
A second review of the same code, so the bugs above are still there. Three more, none of which loses
a loop or gives a wrong width. Stitches are written as above.

### Bugs, worst first
1. **Decreases end cables for good, without warning, though there's room to spare them.** Take
   `p p k k k k / p p c4` on 12 loops, with widths 9 and 9, and `k2tog` offered.
   - Right: `k2tog k k k k2tog k2tog k k k`, and then `p c4 c4`. Each decrease is at its own share,
     and merging a purl into a cable leaves it whole, as the package itself does on 24 loops with
     widths 19 and 19. By NOTES.md, shaping "first spares the motif", and evenness comes last.
   - Got: `k2tog k k k k k2tog k k2tog k`, and then `p c4 p k k k`. A decrease is in the middle of
     the second cable, which is left with three loops and can't cross again.
   - On 120 loops with widths 90 and 90, 10 of the 20 cables are lost, and none need be. The demo's
     hat motif, `p p k k k k p p / p p c4 p p`, loses 2 of 4 in going from 32 loops to 21.
   - The order of the shaping list does it too, with just two loops to lose. Take
     `p k k k k / p c4` on 20 loops, with widths 18 and 18. With `k2tog` and `cdd` offered, row 2 is
     `p c4 c4 p c4 c4`. With `cdd` listed first it should keep the same four cables, since sparing
     comes before favorites. It's `p c4 p c4 k k k p c4`. Lace goes the same way: try
     `p yo k ssk / p k k k` on 16 loops, with widths 16, 14 and 14.
2. **One decrease can cost more than half of a row's leaves, if they have no purls between them.**
   Take `kfb / k k / k2tog` on 10 loops, with widths 20, 19 and 9, and `k2tog`, `cdd` and `m1`
   offered. Those are the motif's own widths, less one loop from row 2 on.
   - Right: 8 leaves and 4 shaping stitches. Leave out the middle two, and work their loops as
     `k m1 k m1`, then `k k2tog k`, then `cdd`. Each of those is at its own share, so neither even
     spacing nor another figure calls for dropping any more.
   - Got: 4 leaves and 12 shaping stitches. Row 1 is
     `k m1 kfb k m1 kfb m1 k k m1 kfb k m1 kfb m1 k`.
   - It grows with the row. On 400 loops, with widths 800, 799 and 399, the same way keeps 398
     leaves. The package keeps 184, and uses 390 shaping stitches.
3. **In a motif with leaves, new loops stay plain when there's room for the motif.** Take
   `p yo k yo p / p k k k p / p k k k p / p k k k p / p cdd p` on 6 loops, with widths 9, 10, 10, 10
   and 6, and `k2tog` and `m1` offered. Row 1 takes out a purl between the leaves, and row 2 puts a
   loop back in its place.
   - Right: rows 3 and 4 are `p k k k p p k k k p`. README.md says that new loops are plain "until
     there's room for the motif to carry on across them". The motif `p k k k p` on 10 loops gets the
     same shaping, and has its purl back in row 3.
   - Got: `p k k k p k k k k p`, so a knit stitch runs up the purls until the leaves have closed.
   - No leaf has to be open. Start `p yo k yo / p k k k / p k k k / p k k k / p k k k / p cdd` with
     row 2, on 4 loops, with widths 6, 8, 8, 8 and 8, and `m1` offered. Its leaves are left out, so
     from row 3 it should be `p k p k p k p k`, as the motif `p k` is. It's `p k k k p k k k`.

### For the owner to decide
Each of these is as README.md or NOTES.md describes, but could hurt a user.
- **The two sides of a neckline needn't match.** README.md says to hold one side, but only NOTES.md
  says that held loops miss the motif's rows. Take the ticket's first motif on 12 loops, and have
  row 2 hold the left six for 3 rows. The right side crosses in its first row above the split, and
  the left side in its second. Should a held side be able to pick up where it left off?
- **A buttonhole can't be closed.** README.md mentions one, but there's no way to put loops back
  over it. Take `k k p p` on 24 loops, with widths 24, 21, 24 and 24, and `m1` offered, and have row
  2 finish 3 loops from position 2. The three new loops are spread over the row, and break the rib
  in three more places.
- **A fabric that ends partway up its leaves may get shaping in their place, without warning.**
  `p yo k yo / p k k k / p cdd` on 6 loops, with widths 12, 12, 6, 12 and 12, and `k2tog` and `m1`
  offered, has `p m1 k m1` three times in row 4. The widths plainly count leaves, but the message
  about a pair that's cut short only comes if shaping can't reach them.
- **A chart can be many times wider than its knitting.** README.md says that shaping which goes back
  and forth "may widen it", and there's no bound. Plain `k` on 100 loops, with widths 150, 150, 100
  and 100 repeated 50 times and with `k2tog` and `m1` offered, has 2,600 columns.

### What I tried
All through a separate program that adds the package, and isn't committed.
- How many cables are left some rows after a decrease, on hat crowns and with the shaping list in
  either order, which found bug 1.
- How many leaves are lost to a little shaping, in about 35,000 fabrics, which found bug 2.
- 60,000 fabrics built from a known answer, with leaves, start rows, edges that shape and bind-offs
  at the ends. None was refused. They only differed for leaves that narrow, and in those that I
  read, the package had made another good choice of which to begin.
- 6,000 repeating sawtooth edgings, waves and short rows, for a chart that keeps widening. It only
  did where edges that shape meet finished loops, as NOTES.md allows.
- Dropped stitches 300 rows tall and up to 750 loops wide, with shaping and edges: none over 2 s.
- By hand: a shawl from a tab, a neckline, a wired stitch as shaping, wide and invisible symbols,
  and charts with no rows or no loops. Nothing in the package panicked or hung.
