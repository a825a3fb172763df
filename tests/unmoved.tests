// A shock can't be measured by a later series that it doesn't move. Rounding leaves a trace of an
// effect there, which mustn't be taken for a real one, nor a small real one for rounding.
import autoregression { Measure }
import ./plain { Matrix }
import ./samples { Sample, dataset_of, expect_near }
import ./studies { Study }

test "a series whose surprises are unrelated to the shock's can't measure it, in any units" {
  (unit, level) = each((1.0, 0.0), (0.1, 0.0), (3e-200, 0.0), (7e200, 0.0), (0.1, 1e9))

  // Less their means, these have a dot product of exactly 0.
  a = [1.0, 2.0, 3.0, 4.0, 5.0, 6.0, 7.0]
  b = [4.0, 9.0, 1.0, 3.0, 5.0, 1.0, 8.0]
  model = dataset_of([a, b].map(column => column.map(value => value * unit + level))).fit(0)
  expect model.sized_shock("s0", each(unit, 0.0), "s1") fails :no_immediate_effect(Measure {
    shock: "s0",
    measured_by: "s1",
  })

  expect model.sized_shock(each("s0", "s1"), unit) succeeds
}

fn of_three_series(study: Study) -> Study {
  Study { ..study, sample: Sample { ..study.sample, series_count: 3 } }
}

fn added(values: [F64], weight: F64, other: [F64]) -> List<F64> {
  List.filled_by(values.size, at => values[at] + weight * other[at])
}

// Mixes the shocked series into a later one, until a shock moves that one `ratio` times as far as
// its own. The predictors span what they did, so the surprises are mixed in the same way.
fn with_impact(study: Study, from: Int, by: Int, ratio: F64) -> Matrix {
  var columns = study.columns()
  impacts = plain.cholesky(study.plain_fit().covariance())
  columns[by] = added(columns[by], ratio - impacts[by][from] / impacts[from][from], columns[from])
  columns
}

// Neither of these changes which shocks move a series. Each is a number of digits.
data Shrinking { likeness: HiddenDigits, level: HiddenDigits }

type HiddenDigits = Int where 0 <= it <= 9

test "no disguise lets a series measure a shock that doesn't move it" (
  drawn: Study,
  shrinkings: [Shrinking; 3],
) {
  study = of_three_series(drawn)
  (from, by) = each((0, 1), (0, 2), (1, 2))
  var columns = with_impact(study, from, by, ratio: 0.0)
  for at, shrinking in shrinkings {
    share = F64(0.1).powi(shrinking.likeness)
    level = share * F64(10).powi(shrinking.level)
    columns[at] = columns[at].map(value => level + share * value)

    // Adding an earlier series than the shocked one doesn't change the shock's effects.
    if 0 < from <= at { columns[at] = added(columns[at], 1.0, study.columns()[0]) }
  }

  model = study.fit_to(columns) catch :redundant_series(_) { return }
  expect model.sized_shock("s{from}", 1.0, "s{by}") fails :no_immediate_effect(_)
}

test "a series that a shock barely moves can measure it, however far-fetched the size" (
  drawn: Study,
) {
  study = of_three_series(drawn)
  (from, by) = each((0, 1), (0, 2), (1, 2))
  ratio = each(1e-8, -1e-8)
  model = study.fit_to(with_impact(study, from, by, ratio))
  expected = model.sized_shock("s{from}", 1.0 / ratio).size
  expect_near(model.sized_shock("s{from}", 1.0, "s{by}").size, expected, tolerance: 1e-4)
}
