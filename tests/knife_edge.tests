// Systems on the edge of stability, in forms that make their roots hard to find. Mixing series,
// adding a level and changing units don't move a least-squares root. They only add rounding.
import ./plain
import ./samples { Sample, dataset_of }

// Each series after the first differs from it only from this digit on.
type Likeness = Int where 0 <= it <= 10

// The series are this many digits away from zero, in units of what tells them apart.
type Level = Int where 0 <= it <= 11

data Disguise { likeness: Likeness, level: Level }

fn Disguise.apply(self, columns: [List<F64>]) -> List<List<F64>> {
  share = F64(0.1).powi(@likeness)
  level = share * F64(10).powi(@level)
  List.filled_by(columns.size, series => List.filled_by(columns[0].size, period => {
    level + columns[0][period] + if series == 0 { 0.0 } else { share * columns[series][period] }
  }))
}

// Moves the first series' last value, by bisection, until the largest root has just reached 1. That
// root may be positive, negative or complex.
fn barely_unstable(sample: Sample, direction: F64) -> List<List<F64>> {
  var columns = sample.columns()
  last = columns[0].size - 1
  var stable = columns[0][last], unstable = stable + direction * 1e9
  for _ in 0..80 {
    columns[0][last] = (stable + unstable) / 2.0
    if dataset_of(columns).fit(sample.lag).root_moduli[0] < 1.0 {
      stable = columns[0][last]
    } else {
      unstable = columns[0][last]
    }
  }

  columns[0][last] = unstable
  columns
}

test "no disguise gets long-run effects from a system that's barely unstable" (
  sample: Sample,
  disguise: Disguise,
  is_lowered: Bool,
) {
  if sample.lag == 0 { return }
  columns = barely_unstable(sample, direction: if is_lowered { -1.0 } else { 1.0 })
  expect plain.fit(columns, sample.lag, first: sample.lag).growth_rate() > 1.0 - 1e-9

  // The last value can end up so large that the series are too alike to fit at all.
  model = dataset_of(disguise.apply(columns)).fit(sample.lag) catch :redundant_series(_) { return }
  expect model.long_run() fails :unstable(_)
}

test "no disguise withholds long-run effects from a system that's plainly stable" (
  sample: Sample,
  disguise: Disguise,
) {
  if sample.lag == 0 { return }
  rate = plain.fit(sample.columns(), sample.lag, first: sample.lag).growth_rate()
  if rate > 0.9 { return }
  expect dataset_of(disguise.apply(sample.columns())).fit(sample.lag).long_run() succeeds
}
