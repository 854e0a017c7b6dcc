# Reviews

## 2027-01-09, of 450f749
Three bugs, none of which loses a loop or gives a wrong width. Stitches are written as in TICKET.md,
with k as the plain stitch. Also, `kfb` makes two loops from one, `cdd` one from three, and `drop`
none from one. No shaping is offered unless a case says so.

### Bugs, worst first
1. **A cable or a rib beside a dropped stitch turns plain, without warning.** Take the motif
   `p yo c4 p / p k k k k k p / p k c4 p / p drop k k k k p` on 6 loops, with widths 6, 6 and 6,
   starting with row 2.
   - Right: row 2 is `p c4 p`. README.md says that only the leaf is left out, and "the ribs, cables
     and lace beside it are worked as usual". The cable isn't between the `yo` and its `drop`, and
     shares no loop with them.
   - Got: all three rows are `p k k k k p`, so the crossing is gone.
   - A rib goes the same way. `k k yo p p / k k k p p / k k drop p p` on 8 loops, with widths 8 and
     8, starting with row 2, should be `k k p p k k p p` twice. It's `k k k p k k k p` twice.
   - It can also get good knitting refused. Start the first motif with row 1, on 6 loops, with
     widths 7, 5, 5 and 4, and have row 2 finish 2 loops from position 5. That binds off a purl and
     one of the cable's loops, and not the yarn over's, so by rule 9 of NOTES.md it should be
     accepted. It gets `row 1: the stitches can't turn 6 loops into 7 without a pair that's cut
     short at row 2`.
2. **A start beside one leaf also wipes out the stitches above another that has already closed.**
   Take `yo k yo p kfb k / k k k p k2tog k / k k k p c2 / cdd p p p` on 4 loops, with widths 4 and
   4, starting with row 3. The `kfb` was closed in row 2, so the start is only partway up the leaf
   on the right.
   - Right: `k p c2` and `k p p p`, by the same sentence of README.md. That's what the package gives
     if the `kfb` and the `k2tog` are replaced by `k` and `k`, in two rows that this fabric never
     works.
   - Got: `k p k k` twice. The cable and two purls are gone, without warning.
3. **Shaping beside leaves can all land at one edge.** Take `p yo k yo / p k k k / p cdd` on 40
   loops, with widths 79, 79 and 39, and `k2tog` and `kfb` offered.
   - Right: shaping that's spread across the row (rule 5). README.md puts each stitch in the middle
     of its share, or up to about a repeat outside that share. With `m1` in place of `kfb`, the
     increase is at position 20 and the decreases at 36 and 38, and `kfb` could go there too.
   - Got: row 1 begins with its only `kfb`, and row 3 begins `k2tog k2tog`, with no shaping on its
     other 75 loops. The second decrease is 9 repeats outside its share. On 400 loops, with widths
     799, 799 and 399, they're still on the first four loops.
   - NOTES.md allows bunching where a width would otherwise be refused, but this isn't that case: a
     scratch copy without that last resort gives the same rows.

### For the owner to decide
Each of these is as README.md or NOTES.md describes, but could hurt a user.
- **A wrong width can be blamed on a good row.** `p yo k yo / p k k k / p cdd` on 6 loops is
  accepted with widths 12, 12 and 6. Mistype the last as 8, and you get `row 1: the stitches can't
  turn 6 loops into 12`, with no word of row 3. Should the message name both?
- **A start inside a half-drop loses leaves that could be whole.** In `p yo k yo p k / p k k k p yo
  k yo / p cdd p k k k / p k p cdd`, the second leaf begins in row 2. Starting there on 8 loops,
  with its widths of 12, 12 and 8, is refused at row 1. With `m1` and `k2tog` offered, it's accepted
  with no leaves at all. This belongs with the open question in NOTES.md.
- **A start at the foot of a leaf doesn't begin it, if the motif's row 1 is partway up.**
  `p k k k / p cdd / p yo k yo` from row 3, on 6 loops, with widths 12, 12 and 6, is refused at
  row 1. The same knitting is accepted if the motif is rewritten from that row.
- **A half-drop may be refused though it needs no shaping.** Start the half-drop above with row 1,
  on 8 loops, with widths 10, 12, 8 and 6, and have row 3 finish 2 loops from position 10. Both
  leaves of the first repeat fit, but it's refused at row 2. With `k2tog` and `m1` offered, one of
  them is silently lost to shaping. This is README.md's limit on leaves that aren't alike.
- **A leaf that has closed still can't be bound off while its neighbor is open.** Start bug 2's
  motif with row 1, on 4 loops, with widths 7, 6, 5 and 3, and have row 3 finish the loop at
  position 5. It's refused for "a pair that's cut short at row 3", though that pair closed in row 2.
  NOTES.md says so, but README.md only forbids this "before it closes".
- **Centering less than one repeat puts the motif's ends in the middle.** `p p p p c4 p p p p`,
  centered, has its cable in the middle of 12 loops. On 11 it's `k p p p p p p p p k k`, with none.
- **Refusing a very wide row of leaves takes quadratic time.** Bug 3's motif on 8,000 loops, with
  widths 16,000, 14,000 and 6,000 and with `k2tog` and `m1` offered, took 23 s to refuse. A quarter
  of that size took 1 s. This only matters for numbers from a stranger.

### What I tried
All through a caller that isn't committed.
- About 650,000 random patterns of up to 800 loops, with leaves, start rows, edges, holds, finishes
  and odd shaping stitches. None panicked or hung.
- Against separate models, with no mismatch: 190,000 patterns for a refused width that plain shaping
  could reach, 180,000 for a plain, held or finished loop that leaves its column, and 100,000 built
  from whole repeats, for a refusal, a lost stitch or a chart that doesn't repeat.
- How far shaping strays from its share in about 130,000 fabrics, most with leaves, which found bug
  3. The time taken by 17,000 fabrics of tall leaves, none over 2 s, and by a million loops, 0.5 s.
- By hand: sleeves, necklines, buttonholes, feather and fan, half-drops, dropped stitches, widths
  and holds of 2^56, and the lowest start row.
