# How the package works

`expand` cuts the motif into blocks (motif.stet), and then plans the fabric a band at a time
(planner.stet). Each row's stitches are chosen by a search (spacing.stet), and turned into loops by
network.stet. chart.stet draws the result. rules.stet, pairs.stet and proofs/ have the terms that
the claims use. The fixtures and slow models that tests share are in tests/support/.

## Words
The examples use this motif, whose rows are written from the bottom up:
`p yo k yo c2 / p k k k k k / p cdd k k / p k yo k2tog`.

| Word | What it is |
|-|-|
| band | The motif's rows from where it has its first width until it next does. Here rows 1 to 3 are one band, and row 4 is another |
| wall | A line that runs up between stitches, and that no loop crosses |
| piece | The narrowest part of a band, between two walls and from bottom to top, that gives back as many loops as it takes. `p / p / p` and `c2 / k k / k k` are pieces |
| panel | A piece that has leaves in it, together with any pieces that it shares lace with |
| block | What's worked whole or not at all: a single stitch, a cable, some lace or a leaf. All but a leaf are in one row, and are called flat |
| pair | Increases, the decreases that pay for them, and the stitches between. It's lace if it's in one row, like `yo k2tog` |
| leaf | A pair that spans rows, like `yo k yo / k k k / cdd`. It's open from its first row until its last. In `step.leaves`, the word is only a verb |
| ladder | A leaf that takes no loops, like `yo / drop`. Users know it as a dropped stitch |
| figure | Any block but a single stitch that works one loop into one. Shaping tries to spare the loops that figures need |
| strip | Stitches that lie side by side in one row, such as a row of a block |
| column | A position across one repeat of the motif, except in the code for the chart |
| slot | A loop on the needle, with its place in the motif |
| site | A loop that a row works, as the search sees it |
| opening | Where in the fabric a leaf is begun |
