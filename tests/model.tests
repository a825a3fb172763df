import autoregression { LagLimit, Model, Rows }
import ./samples { dataset_of, expect_near, noise }
import ./studies { Study }

test "the equations are those of the plain version" (drawn: Study) {
  study = drawn.each_kind()
  model = study.fit()
  expected = study.plain_fit()
  expect model.rows == Rows { first: study.first_row(), count: expected.rows }
  for to, effect in model.order {
    expect_near(model.constant(effect), expected.weights[0][to])
    for from, cause in model.order {
      coefficients = model.coefficients(cause, effect)
      expect coefficients.size == study.sample.lag
      for back, value in coefficients { expect_near(value, expected.slopes(back + 1)[to][from]) }
    }

    var weights = List<F64>()
    if study.has_trend { weights.push(model.trend(effect)) }
    if study.seasons is not none { weights.extend(model.season_offsets(effect)[1..]) }
    for input in study.inputs() { weights.extend(model.input_coefficients(input.name, effect)) }
    expect weights.size == study.extras().size
    for at, weight in expected.extra_weights(to) { expect_near(weights[at], weight) }
  }
}

test "the longest lag is the last with a row for each coefficient and each series" (study: Study) {
  dataset = study.dataset()
  count = dataset.order.size
  delay = study.inputs().map(input => input.delay).max() else 0
  longest = dataset.longest_lag()
  for lag in [longest, longest + 1] {
    coefficients = 1 + study.extras().size + lag * count
    expect (study.periods() - max(lag, delay) >= coefficients + count) == (lag == longest)
  }

  expect dataset.fit(longest + 1) fails :lag_too_long(_)
}

test "the longest lag leaves a spare row for every series" {
  expect dataset_of([noise(1, 11), noise(2, 11)]).longest_lag() == 2
  dataset = dataset_of([noise(1, 12), noise(2, 12)])
  expect dataset.fit(3).rows.count == 9
  lag = each(4, 1 << 56)
  expect dataset.fit(lag) fails :lag_too_long(LagLimit { lag, longest: 3 })
}

test "a coefficient is refused if it's too large, or of an unknown series" {
  model = dataset_of([noise(1, 30).map(x => x * 1e-300), noise(2, 30).map(x => x * 1e300)]).fit(1)
  expect model.coefficients("s0", "s1") fails :overflow
  expect model.coefficients("s0", "stock") fails :unknown_series("stock")
}

fn noisy_pair() -> Model { dataset_of([noise(1, 15), noise(2, 15)]).fit(2) }

const built_in: Model = noisy_pair() catch _ { panic("noise can be fitted") }

test "a model can be fitted when the program is built, and kept in a constant" {
  expect built_in.responses(3).path("s0", "s1") == noisy_pair().responses(3).path("s0", "s1")
}
