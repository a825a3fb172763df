// Proves that a plan can't reach back in time, or move a standard error.

part of autoregression

// If two plans only differ from period `changed` on, they give exactly the same forecasts before
// it, and exactly the same standard errors throughout.
pub proof fn plans_only_move_later_means(
  model: Model,
  periods: Size,
  plan: [Series],
  other: [Series],
  changed: Size,
  series: Str,
) {
  require changed <= periods and agree_before(plan, other, changed)

  claim if model.forecast_with(periods, plan) returns first
      and model.forecast_with(periods, other) returns second
      and first.path(series) returns before
      and second.path(series) returns after {
    before.size == after.size and every period, estimate in before {
      estimate.standard_error == after[period].standard_error
        and if period < changed { estimate.mean == after[period].mean }
    }
  }

  start = model.rows.first + model.rows.count
  if model.known.planned(plan, start, periods) returns a
      and model.known.planned(other, start, periods) returns b {
    forecasts_look_back(model, periods, a, b, changed)
  }
}

// Wherever the plans name the same input, they have the same first `count` values for it.
spec fn agree_before(plan: [Series], other: [Series], count: Int) -> Bool {
  every a in plan {
    every b in other {
      if a.name == b.name {
        every at in 0..count { identical(a.values.get(at), b.values.get(at)) }
      }
    }
  }
}

// A period's values only depend on the rows up to its own.
proof fn drive_looks_back(
  model: Model,
  recent: [F64],
  rows: [List<F64>],
  other: [List<F64>],
  count: Size,
) {
  require count <= rows.size and count <= other.size and identical(rows[..count], other[..count])

  claim if model.drive(recent, rows) returns a and model.drive(recent, other) returns b {
    identical(a[..count], b[..count])
  }

  if count > 0 { drive_looks_back(model, recent, rows, other, count - 1) }
}

// Each input has the same first `count` values in both.
spec fn start_alike(coming: [List<F64>], other: [List<F64>], count: Int) -> Bool {
  coming.size == other.size and every at, values in coming {
    count <= values.size
      and count <= other[at].size
      and every period in 0..count { identical(values[period], other[at][period]) }
  }
}

proof fn forecasts_look_back(
  model: Model,
  periods: Size,
  coming: [List<F64>],
  other: [List<F64>],
  count: Size,
) {
  require count <= periods and start_alike(coming, other, count)

  claim if model.forecast_from(coming, periods) returns a
      and model.forecast_from(other, periods) returns b {
    a.means.size == periods
      and b.means.size == periods
      and identical(a.means[..count], b.means[..count])
      and identical(a.covariances, b.covariances)
  }

  first = model.rows.first + model.rows.count
  if model.known.rows(first, periods, coming) returns a
      and model.known.rows(first, periods, other) returns b {
    drive_looks_back(model, model.recent, a, b, count)
  }
}
