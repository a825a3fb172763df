// A path is one series' numbers, period by period.

part of autoregression

// Turns a path into its running totals. One that overflows isn't refused here, since some paths are
// refused as they're made, and others only when they're read.
fn accumulate(edit path: [F64]) {
  claim if path.size > 0 { identical(path[0], (old path)[0]) }

  for period in 1..path.size { path[period] += path[period - 1] }
}

fn refuse_overflow(path: [F64]) {
  claim succeeds == are_finite(path)

  if not path.all(value => value.is_finite()) { fail Problem.overflow }
}
