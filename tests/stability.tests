import autoregression { Model }
import ./plain
import ./samples { Sample, dataset_of, expect_near, growing, noise }
import ./studies { Study }

test "the largest root is the rate at which the plain version's system grows" (
  drawn: Study,
  is_growing: Bool,
) {
  study = drawn.each_kind()
  columns = study.columns_growing_if(is_growing)
  model = study.fit_to(columns)
  expect 0.0 <= model.root_error < 1e-9
  expect model.root_moduli.size == study.sample.series_count * study.sample.lag
  if model.lag == 0 {
    expect model.is_stable()
    return
  }

  rate = study.plain_fit_to(columns).growth_rate()
  expect_near(model.root_moduli[0], rate, tolerance: 1e-7)
  expect model.is_stable() == (rate < 1.0)
}

// That's the size of the companion matrix's determinant, so it checks the smaller roots too.
test "the roots multiply to the determinant of the oldest coefficients" (sample: Sample) {
  if sample.lag == 0 { return }
  moduli = sample.dataset().fit(sample.lag).root_moduli
  expect moduli.reversed().is_sorted()
  var product = 1.0
  for modulus in moduli { product *= modulus }
  oldest = plain.fit(sample.columns(), sample.lag, first: sample.lag).slopes(sample.lag)
  expect_near(product, plain.determinant(oldest).abs(), tolerance: 1e-12)
}

test "a system that grows, or swings ever wider, is unstable" {
  factor = each(1.1, -1.1)
  model = dataset_of([noise(1, 200), growing(2, 200, factor)]).fit(each(1, 3))
  expect_near(model.root_moduli[0], 1.1, tolerance: 1e-6)
  expect not model.is_stable()
  expect model.long_run() fails :unstable(_)
}

test "a system can be unstable though no coefficient reaches 1" {
  var a = noise(1, 100), b = noise(2, 100)
  for at in 1..100 {
    a[at] += 0.8 * (a[at - 1] - b[at - 1])
    b[at] += 0.8 * (a[at - 1] + b[at - 1])
  }

  model = dataset_of([a, b]).fit(1)
  expect_near(model.root_moduli[0], F64(0.8).hypot(0.8), tolerance: 1e-4)
  expect not model.is_stable()
  expect model.long_run() fails :unstable(_)
}

// The least-squares slope of these values on the ones before them is exactly 1.
test "a root of exactly 1 is unstable, whichever way it's rounded" {
  unit = 0.1 * F64(each(1..30))
  values: List<F64> = [0.0, 1.0, 1.0, 2.0, 3.0]
  model = dataset_of([values.map(value => value * unit)]).fit(1)
  expect_near(model.root_moduli[0], 1.0, tolerance: 1e-14)
  expect not model.is_stable()
  expect model.long_run() fails :unstable(_)
}

// The least-squares slope of these values on the ones before them is `root`.
fn with_root(root: F64) -> Model { dataset_of([[0.0, 1.0, 1.0, 2.0, 1.0 + 2.0 * root]]).fit(1) }

test "a system that settles slowly keeps its long-run effects, up to the stated limit" {
  root = each(0.995, 0.99999, 0.99999999 - 1e-14) * each(1.0, -1.0)
  model = with_root(root)
  expect model.is_stable()
  shock = model.responses(1).path("s0", "s0")[0]
  expect_near(model.long_run().effect("s0", "s0"), shock / (1.0 - root), tolerance: 1e-6)
  expect_near(model.sized_shock("s0", 1.0).long_run().effect("s0"), 1.0 / (1.0 - root), 1e-6)
}

test "a root between the stated limit and 1 is unstable" {
  model = with_root(each(0.99999999 + 1e-14, 0.999999999999) * each(1.0, -1.0))
  expect not model.is_stable()
  expect model.long_run() fails :unstable(_)
  expect model.sized_shock("s0", 1.0).long_run() fails :unstable(_)
}

test "a refusal holds the largest root" {
  model = dataset_of([growing(1, 200, 1.05), growing(2, 200, -1.1), noise(3, 200)]).fit(each(1, 2))
  _ = model.long_run() catch :unstable(modulus) {
    expect_near(modulus, 1.1, tolerance: 1e-6)
    return
  }

  panic("an unstable system has long-run effects")
}

// Mixing the series changes the coefficients, here to about a billion, and not the roots.
test "series that are nearly alike have the roots of the same series unmixed" {
  a = growing(1, 200, each(0.9, 1.02))
  b = growing(2, 200, 0.5)
  mixed = dataset_of([a, List.filled_by(200, at => a[at] + 1e-9 * b[at])]).fit(2)
  for at, modulus in dataset_of([a, b]).fit(2).root_moduli {
    expect_near(mixed.root_moduli[at], modulus, tolerance: 1e-4)
  }
}

// The slopes of a and b are (35, -29) / 37 and (-4, -21) / 37, which makes a root of exactly 1.
// Mixing them keeps that root, and every value is a whole number that a float holds exactly.
test "a root of exactly 1 is unstable in series that are nearly alike" {
  a: List<F64> = [4.0, 5.0, 5.0, 3.0, 4.0, 3.0, 1.0]
  b: List<F64> = [1.0, 0.0, 3.0, 0.0, 3.0, 2.0, 1.0]
  size = F64(each(1..10)) * each(1e8, 1e9, 1e10)
  first = a.map(value => value * size)
  model = dataset_of([first, List.filled_by(7, at => first[at] + b[at])]).fit(1)
  expect model.long_run() fails :unstable(_)
  expect not model.is_stable()
}

test "in ordinary data, rounding is far too small to move the limit" (sample: Sample) {
  expect 0.0 <= sample.dataset().fit(sample.lag).root_error < 1e-10
}

test "the roots' error is about 1e-13 over the series' likeness, and 1e-15 times their level" {
  (a, b) = (noise(1, 200), noise(2, 200))
  alike = dataset_of([a, List.filled_by(200, at => a[at] + 1e-9 * b[at])]).fit(1)
  expect 1e-4 < alike.root_error < 3e-4
  expect 1e-6 < dataset_of([a.map(value => value + 1e9)]).fit(1).root_error < 2e-6
}

test "a system that's far from zero, or ends in a wild value, can still be stable" {
  expect dataset_of([growing(1, 200, 0.95).map(value => value + 1e12)]).fit(1).is_stable()
  expect dataset_of([List.filled_by(600, at => [0.0, 2.0, 1.0][at % 3]) + [1e11]])
    .fit(1)
    .is_stable()
}

// Both series are at their means in the period before the last, so the jump can't move a root.
test "the roots' error allows for a last value that breaks the likeness of two series" {
  a: List<F64> = [3.0, -1.0, 2.0, -4.0, -2.0, 1.0, 1.0, 0.0, 2.0]
  b: List<F64> = [1.0, 2.0, -3.0, 0.0, 1.0, -2.0, 1.0, 0.0, 0.0]
  first = a.map(value => value * 1e7)
  var second = List.filled_by(9, at => first[at] + b[at])
  second[8] += each(0.0, 1e3, 1e6)
  model = dataset_of([first, second]).fit(1)
  expect model.root_moduli[0].is_near(dataset_of([a, b]).fit(1).root_moduli[0], model.root_error)
}
