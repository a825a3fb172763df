import ./plain
import ./samples { Sample, dataset_of, expect_near, growing, noise }

test "the largest root is the rate at which the plain version's system grows" (sample: Sample) {
  model = sample.dataset().fit(sample.lag)
  expect model.root_moduli.size == sample.series_count * sample.lag
  if sample.lag == 0 {
    expect model.is_stable()
    return
  }

  rate = plain.fit(sample.columns(), sample.lag, first: sample.lag).growth_rate()
  expect_near(model.root_moduli[0], rate, tolerance: 1e-7)
  expect model.is_stable() == (rate < 1.0)
}

test "a system that grows, or swings ever wider, is unstable" {
  factor = each(1.1, -1.1)
  model = dataset_of([noise(1, 200), growing(2, 200, factor)]).fit(each(1, 3))
  expect_near(model.root_moduli[0], 1.1, tolerance: 1e-6)
  expect not model.is_stable()
}

test "a system can be unstable though no coefficient reaches 1" {
  var a = noise(1, 100), b = noise(2, 100)
  for at in 1..100 {
    a[at] += 0.8 * (a[at - 1] - b[at - 1])
    b[at] += 0.8 * (a[at - 1] + b[at - 1])
  }

  model = dataset_of([a, b]).fit(1)
  expect_near(model.root_moduli[0], F64(0.8).hypot(0.8), tolerance: 1e-4)
  expect not model.is_stable()
}

// The least-squares slope of these values on the ones before them is exactly 1.
test "a root of exactly 1 is unstable, whichever way it's rounded" {
  unit = 0.1 * F64(each(1..30))
  values: List<F64> = [0.0, 1.0, 1.0, 2.0, 3.0]
  model = dataset_of([values.map(value => value * unit)]).fit(1)
  expect_near(model.root_moduli[0], 1.0, tolerance: 1e-14)
  expect not model.is_stable()
}

// Mixing the series changes the coefficients, here to about a billion, and not the roots.
test "series that are nearly alike have the roots of the same series unmixed" {
  a = growing(1, 200, each(0.9, 1.02))
  b = growing(2, 200, 0.5)
  mixed = dataset_of([a, List.filled_by(200, at => a[at] + 1e-9 * b[at])]).fit(2)
  for at, modulus in dataset_of([a, b]).fit(2).root_moduli {
    expect_near(mixed.root_moduli[at], modulus, tolerance: 1e-4)
  }
}
