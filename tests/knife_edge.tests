// Systems on the edge of stability, in forms that make their roots hard to find. Mixing series,
// adding a level and changing units don't move a least-squares root. They only add rounding.
import autoregression { Input }
import ./samples { Sample, dataset_of, growing, noise }
import ./studies { Study }

// Each series after the first differs from it only from this digit on.
type Likeness = Int where 0 <= it <= 10

// The series are this many digits away from zero, in units of what tells them apart.
type Level = Int where 0 <= it <= 11

// Any trend and seasons are added to each series, this many digits above what tells them apart.
// Their terms take that up, so it doesn't move a root either.
type Steepness = Int where 0 <= it <= 10

data Disguise { likeness: Likeness, level: Level, steepness: Steepness }

fn Disguise.apply(self, study: Study, columns: [List<F64>]) -> List<List<F64>> {
  share = F64(0.1).powi(@likeness)
  level = share * F64(10).powi(@level)
  height = F64(10).powi(@steepness - @likeness)
  List.filled_by(columns.size, series => List.filled_by(study.periods(), period => {
    var value = level + columns[0][period]
    if series > 0 { value += share * columns[series][period] }
    if study.has_trend {
      value += height * F64((series + 1) * period) / F64(study.periods())
    }

    if study.seasons is some(cycle) and period % cycle == series { value += height }
    value
  }))
}

// Moves the first series' last value, by bisection, until the largest root has just reached 1. That
// root may be positive, negative or complex.
fn barely_unstable(study: Study, direction: F64) -> List<List<F64>> {
  var columns = study.columns()
  inputs = study.inputs()
  last = columns[0].size - 1
  var stable = columns[0][last], unstable = stable + direction * 1e9
  for _ in 0..80 {
    columns[0][last] = (stable + unstable) / 2.0
    if study.dataset_from(columns, inputs).fit(study.sample.lag).root_moduli[0] < 1.0 {
      stable = columns[0][last]
    } else {
      unstable = columns[0][last]
    }
  }

  columns[0][last] = unstable
  columns
}

fn expect_barely_unstable_withheld(study: Study, disguise: Disguise, is_lowered: Bool) {
  if study.sample.lag == 0 { return }
  columns = barely_unstable(study, direction: if is_lowered { -1.0 } else { 1.0 })
  expect study.plain_fit_to(columns).growth_rate() > 1.0 - 1e-9

  // The last value can end up so large that the series are too alike to fit at all.
  model = study.fit_to(disguise.apply(study, columns)) catch :redundant_series(_) { return }
  expect model.long_run() fails :unstable(_)
}

// This check is slow, and a slow test gets fewer draws. With `each_kind`, the two kinds of study
// would have to share them, so each has its own test.
test "no disguise gets long-run effects from a barely unstable study with only a constant" (
  sample: Sample,
  disguise: Disguise,
  is_lowered: Bool,
) {
  expect_barely_unstable_withheld(Study.with_only_constant(sample), disguise, is_lowered)
}

test "no disguise gets long-run effects from a barely unstable study with known terms" (
  study: Study,
  disguise: Disguise,
  is_lowered: Bool,
) {
  expect_barely_unstable_withheld(study, disguise, is_lowered)
}

test "no disguise withholds long-run effects from a system that's plainly stable" (
  drawn: Study,
  disguise: Disguise,
) {
  study = drawn.each_kind()
  if study.sample.lag == 0 or study.plain_fit().growth_rate() > 0.9 { return }
  expect study.fit_to(disguise.apply(study, study.columns())).long_run() succeeds
}

// The input takes up the last value, whatever it is, and leaves only its rounding.
test "the roots' error allows for a wild value that an input explains" {
  inputs = [Input { name: "last", values: List.filled(39, 0.0) + [1.0] }]
  var values = growing(u64(each(0..10)), 40, 0.9)
  expected = dataset_of([values], inputs: inputs).fit(1)
  values[39] = each(1e6, 1e9, 1e11)
  model = dataset_of([values], inputs: inputs).fit(1)
  expect model.root_moduli[0].is_near(expected.root_moduli[0], model.root_error)
}

// Mixing two inputs that have the same delay doesn't move a root.
test "the roots' error allows for inputs that are nearly alike" {
  (a, b) = (noise(1, 40), noise(2, 40))
  series = growing(u64(each(3..13)), 40, 0.9)
  mixed = List.filled_by(40, at => a[at] + 1e-10 * b[at])
  models = [b, mixed].map(values => {
    dataset_of([series], inputs: [Input { name: "a", values: a }, Input { name: "b", values }])
      .fit(1)
  })

  expect models[1].root_moduli[0].is_near(models[0].root_moduli[0], models[1].root_error)
  expect models[1].root_error < 0.01
}
