// Expands a knitting motif and the width of each row into a network of loops.

pub module

import ./core/stitch

pub type Stitch = stitch.Stitch
pub type BadStitch = stitch.BadStitch
pub type StitchFault = stitch.StitchFault
