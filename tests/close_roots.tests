// Systems whose roots nearly coincide, so that rounding moves them much further than usual.
import autoregression { Model }
import ./samples { dataset_of, expect_rounded }

fn expect_withheld(model: Model) {
  expect not model.is_stable()
  expect model.long_run() fails :unstable(_)
  expect model.sized_shock("s0", 1.0).long_run() fails :unstable(_)
}

fn pair_ending(a: F64, b: F64) -> Model {
  dataset_of([
    [1.0, -2.0, 3.0, 0.0, 0.0, -3.0, 2.0, 2.0, a],
    [3.0, 6.0, 7.0, 4.0, 3.0, 3.0, 3.0, 6.0, b],
  ]).fit(1)
}

test "a pair with a root of 1.0000000153 has forecasts, and no long run" {
  model = pair_ending(92.51327063308727, -11.119127614460503)
  expect_withheld(model)
  expect_rounded(model.forecast(2).path("s0").map(each => each.mean), [174.575208, 266.473424])
}

test "four series with a root of 1.000123 have no long run" {
  columns: List<List<F64>> = [
    [-1.0, -4.0, -2.0, -3.0, 1.0, -1.0, -4.0, -2.0, 0.0, -1.0, -312.34859746364174],
    [-1.0, -3.0, -1.0, 3.0, 3.0, 6.0, 9.0, 9.0, 14.0, 13.0, 40.23014320236635],
    [-2.0, 0.0, -3.0, 2.0, 1.0, -1.0, 1.0, 2.0, 6.0, 5.0, 21.390587885950374],
    [3.0, 4.0, 1.0, 3.0, 7.0, 9.0, 11.0, 13.0, 15.0, 18.0, 91.2774038455993],
  ]

  expect_withheld(dataset_of(columns).fit(1))
}

test "a pair with a root of 1.0000000131 is refused as unstable, and not as an overflow" {
  columns: List<List<F64>> = [
    [3.0, 2.0, 7.0, 6.0, 8.0, 9.0, 8.0, 11.0, -41.7793202533396],
    [-3.0, 0.0, -1.0, -4.0, 0.0, 3.0, 5.0, 9.0, 33.49786067902829],
  ]

  expect_withheld(dataset_of(columns).fit(1))
}

test "a pair whose roots are both 0.99 keeps its long-run effects" {
  model = pair_ending(91.38707923757659, -10.802322940776039)
  expect_rounded(model.root_moduli, [0.99, 0.99])
  expect model.long_run().effect("s0", "s0").is_near(251107.39, 0.005)
}
