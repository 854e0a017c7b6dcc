// Lemmas about runs of stitches.

part of blocks

pub proof fn slice_is_run(run: [Stitch], row: [Stitch], start: Int) {
  require 0 <= start <= row.size - run.size, row[start..start + run.size] == run
  claim is_run_of(run, row)
}

pub proof fn run_of_a_run(inner: [Stitch], run: [Stitch], row: [Stitch]) {
  require is_run_of(inner, run), is_run_of(run, row)

  about is_run_of(inner, run), is_run_of(run, row)
  claim is_run_of(inner, row)

  prove every start in 0..=row.size - run.size {
    every offset in 0..=run.size - inner.size {
      if row[start..start + run.size] == run and run[offset..offset + inner.size] == inner {
        is_run_of(inner, row)
      }
    }
  } by {
    slice_is_run(inner, row, start + offset)
  }
}
