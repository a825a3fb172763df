// A change of units changes each answer by just the factor that it should. The factors here are
// powers of two, which lose no digits, so a model's answers are compared exactly.
import autoregression { Criterion, Input, Model, Problem, Series }
import ./samples { Sample, dataset_of, expect_near, growing, noise }
import ./studies { Study, ahead }

// A series is multiplied by 2 to this power. Two of them together can be far out of a float's
// range.
type Exponent = Int where -900 <= it <= 900

fn rescaled(columns: [List<F64>], exponents: [Int]) -> List<List<F64>> {
  List.filled_by(columns.size, at => columns[at].map(value => value.ldexp(exponents[at])))
}

// A call has to give the usual numbers times 2^exponent, or overflow if one of those does.
fn expect_scaled(
  usual: Model,
  changed: Model,
  exponent: Int,
  call: fn(Model) -> List<F64> fails Problem,
) {
  expected = call(usual).map(value => value.ldexp(exponent))
  if expected.all(value => value.is_finite()) {
    expect call(changed) == expected
  } else {
    expect call(changed) fails :overflow
  }
}

test "every answer of a model follows the units" (sample: Sample, exponents: [Exponent; 3]) {
  usual = sample.dataset().fit(sample.lag)
  changed = dataset_of(rescaled(sample.columns(), exponents.map(each => Int(each)))).fit(sample.lag)
  expect changed.root_moduli == usual.root_moduli
  expect changed.prediction_tests() == usual.prediction_tests()
  for i, series in usual.order {
    own = exponents[i]
    expect_scaled(usual, changed, own, model => [model.constant(series)])
    expect_scaled(usual, changed, own, model => {
      model.forecast(3).path(series).flat_map(each => [each.mean, each.standard_error])
    })

    for j, other in usual.order {
      expect_scaled(usual, changed, own - exponents[j], model => model.coefficients(other, series))
      expect_scaled(usual, changed, own + exponents[j], model => {
        model.forecast(3).covariance(series, other)
      })

      expect_scaled(usual, changed, own, model => model.responses(3).path(other, series))
      expect_scaled(usual, changed, own, model => model.cumulative_responses(3).path(other, series))
      expect_scaled(usual, changed, 0, model => model.error_shares(3).path(other, series))
      if usual.is_stable() {
        expect_scaled(usual, changed, own, model => {
          [model.long_run().effect(other, series), model.long_run().mean(series)]
        })
      }
    }
  }
}

// The unit's square is too small for a float in the first case, and too large in the second.
test "a covariance that a float can hold is given, whatever the unit's square is" {
  (exponent, periods) = each((-660, 2500), (505, 1))
  values = growing(1, 100, 1.1)
  usual = dataset_of([values]).fit(1).forecast(periods).covariance("s0", "s0")
  changed = dataset_of(rescaled([values], [exponent])).fit(1).forecast(periods)
  actual = changed.covariance("s0", "s0")[periods - 1]
  expect actual > 0.0 and actual == usual[periods - 1].ldexp(2 * exponent)
}

test "a coefficient that a float can hold is given, though the units' ratio overflows" {
  columns = [noise(1, 300), noise(2, 300)]
  usual = dataset_of(columns).fit(1).coefficients("s0", "s1")[0]
  changed = dataset_of(rescaled(columns, [-513, 513])).fit(1)
  expect changed.coefficients("s0", "s1") == [usual.ldexp(1026)]
}

test "a change of units moves every lag's score alike" (sample: Sample, exponents: [Exponent; 3]) {
  used = exponents[..sample.series_count].map(each => Int(each))
  usual = sample.dataset().compare_lags(sample.lag)
  changed = dataset_of(rescaled(sample.columns(), used)).compare_lags(sample.lag)
  shift = F64(used.sum()) * F64(4).ln()
  for lag, candidate in changed.candidates {
    for criterion in Criterion.all {
      expect_near(candidate.score(criterion) - shift, usual.candidates[lag].score(criterion))
    }
  }
}

test "every answer about the known terms follows the units" (
  study: Study,
  exponents: [Exponent; 3],
  input_exponents: [Exponent; 2],
) {
  given = study.inputs()
  values = rescaled(given.map(input => input.values), input_exponents.map(each => Int(each)))
  inputs = List.filled_by(given.size, at => Input { ..given[at], values: values[at] })
  columns = rescaled(study.columns(), exponents.map(each => Int(each)))
  usual = study.fit()
  changed = study.dataset_from(columns, inputs).fit(study.sample.lag)
  plan = inputs.map(input => Series { name: input.name, values: input.values[study.periods()..] })
  expect changed.root_moduli == usual.root_moduli and changed.root_error == usual.root_error
  for i, series in usual.order {
    own = exponents[i]
    expect changed.forecast_with(ahead, plan).path(series).map(each => each.mean)
      == usual.forecast_with(ahead, study.plan()).path(series).map(each => each.mean.ldexp(own))
    expect_scaled(usual, changed, own, model => [model.constant(series)])
    if study.has_trend {
      expect_scaled(usual, changed, own, model => [model.trend(series)])
    }

    if study.seasons is not none {
      expect_scaled(usual, changed, own, model => model.season_offsets(series))
    }

    for j, input in inputs {
      exponent = own - input_exponents[j]
      expect changed.test_prediction([input.name], series)
        == usual.test_prediction([input.name], series)
      expect_scaled(usual, changed, exponent, model => model.input_coefficients(input.name, series))
      expect_scaled(usual, changed, exponent, model => model.input_response(input.name, series, 5))
      if usual.is_stable() {
        expect_scaled(usual, changed, exponent, model => [
          model.long_run().input_effect(input.name, series),
        ])
      }
    }
  }
}

test "a sized shock follows the units" (study: Study, exponents: [Exponent; 3]) {
  usual = study.fit()
  columns = rescaled(study.columns(), exponents.map(each => Int(each)))
  changed = study.fit_to(columns)
  for from, shocked in usual.order {
    for by in from..usual.order.size {
      before = usual.sized_shock(shocked, 0.3, usual.order[by])
      after = changed.sized_shock(shocked, F64(0.3).ldexp(exponents[by]), usual.order[by])
      expect after.size == before.size
      for to, series in usual.order {
        expect after.responses(3).path(series)
          == before.responses(3).path(series).map(move => move.ldexp(exponents[to]))
        if usual.is_stable() {
          expect after.long_run().effect(series)
            == before.long_run().effect(series).ldexp(exponents[to])
        }
      }
    }
  }
}
