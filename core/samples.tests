// Stitches for the tests to share.

import ./stitch { Stitch }

pub const k = Stitch("k", '|', consumes: 1, produces: 1)
pub const p = Stitch("p", '-', consumes: 1, produces: 1)
pub const yo = Stitch("yo", 'o', consumes: 0, produces: 1)
pub const k2tog = Stitch("k2tog", '/', consumes: 2, produces: 1)
pub const c4 = Stitch.cable("c4", 'X', [2, 3, 0, 1])
pub const ssk = Stitch("ssk", '\\', consumes: 2, produces: 1)
pub const cdd = Stitch("cdd", 'A', consumes: 3, produces: 1)
pub const m1 = Stitch("m1", 'M', consumes: 0, produces: 1)
pub const kfb = Stitch("kfb", 'V', consumes: 1, produces: 2)
pub const drop = Stitch("drop", 'v', consumes: 1, produces: 0)
pub const kyk = Stitch("kyk", 'W', consumes: 1, produces: 3)
pub const c2 = Stitch.cable("c2", 'x', [1, 0])
