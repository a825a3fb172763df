// One value that dwarfs the rest, such as a typo or a mark for "missing", mustn't cost the other
// values their digits. If it's too wild to fit, it's named, and isn't taken for a series that
// follows exactly.
import autoregression { Dataset, Input, Problem }
import math { pi }
import ./plain
import ./samples {
  Sample, dataset_of, expect_near, expect_refusal, expect_rounded, growing, marked, noise,
}
import ./shops { orders, prices, promo, shop }
import ./studies { Study }

// A value near either end is missing from some of the regression's columns, and not from others.
type Offset = Int where 0 <= it <= 4
type Place = from_start(Offset) | middle(Offset) | from_end(Offset)

fn Place.period(self, periods: Size) -> Int {
  match self {
    :from_start(offset) => Int(offset)
    :middle(offset) => periods / 2 + offset
    :from_end(offset) => periods - 1 - offset
  }
}

// A mark of 10 to this power always leaves the other values some digits.
type FittableMarkDigits = Int where 6 <= it <= 11

test "with a wild value anywhere, the equations are still those of the plain version" (
  sample: Sample,
  place: Place,
  digits: FittableMarkDigits,
  is_negative: Bool,
) {
  var columns = sample.columns()
  period = place.period(columns[0].size)
  wild = F64(10).powi(digits) * if is_negative { -1.0 } else { 1.0 }
  columns[0][period] = wild
  model = dataset_of(columns).fit(sample.lag)
  expected = plain.fit(columns, sample.lag, first: sample.lag)
  for to, effect in model.order {
    // An equation that has to explain the wild value can't be more exact than its last digits.
    rounding = if to == 0 and period >= sample.lag { 1e-14 * wild.abs() } else { 0.0 }
    for from, cause in model.order {
      for back, value in model.coefficients(cause, effect) {
        slope = expected.slopes(back + 1)[to][from]
        expect value.is_near(slope, 1e-9 * (1.0 + slope.abs()) + rounding)
      }
    }
  }
}

// The value before the last is the mean of the earlier ones, so the last has no say in the slope.
test "a wild last value doesn't spoil a slope that doesn't depend on it" {
  wild = each(1e3, 999_999_999.0, 1e11)
  values = List.filled_by(600, at => [0.0, 2.0, 1.0][at % 3]) + [wild]
  slope = dataset_of([values]).fit(1).coefficients("s0", "s0")[0]
  expect_near(slope, -0.5, tolerance: 1e-15 * wild)
}

fn is_about(problem: Problem, name: Str, period: Int) -> Bool {
  "{problem}".starts_with("{name} has a wild value in period {period},")
}

// Expects a fit and a comparison of lags to be refused for this value.
fn expect_wild(dataset: Dataset, lag: Size, name: Str, period: Int) {
  expect dataset.fit(lag) fails _
  expect dataset.compare_lags(lag) fails _
  _ = dataset.fit(lag) catch e { expect is_about(e, name, period) }
  _ = dataset.compare_lags(lag) catch e { expect is_about(e, name, period) }
}

test "a wild price near either end is named, and one in the middle is fitted" {
  (period, lag) = each((0, 1), (21, 1), (1, 2))
  expect_wild(shop(marked(prices, period, 1e20)), lag, "prices", period)
  model = shop(marked(prices, 10, 1e20)).fit(1)
  expect_rounded([model.coefficients("prices", "orders")[0] * 1e19], [1.079448])
}

test "a wild price that no row uses is named, if it's too wild to fit" {
  inputs = [promo(delay: 4)]
  expect_wild(shop(marked(prices, 1, 1e13), inputs: inputs), 1, "prices", 1)
  model = shop(marked(prices, 1, 1e12), inputs: inputs).fit(1)
  expect_rounded(model.coefficients("prices", "orders"), [0.490254])
}

test "a wild input is named" {
  inputs = [Input { ..promo(), values: marked(promo().values, 0, 1e20) }]
  expect_wild(shop(inputs: inputs), 1, "promo", 0)
}

fn shop_marked_in(periods: [Int]) -> Dataset {
  var charged = prices, ordered = orders
  for period in periods { (charged[period], ordered[period]) = (1e20, 1e20) }
  shop(charged, ordered)
}

test "marks are wild in up to a fifth of the periods, rounded up" {
  (fifth, lag) = ([3, 7, 11, 15, 19], each(0, 1))
  message = "prices has a wild value in period 3, too far from its others to fit"
  expect_refusal(() => shop_marked_in(fifth).fit(lag), message)
  expect shop_marked_in(fifth + [20]).fit(lag) fails :redundant_series("prices")
}

// A mark is 10 to this power.
type MarkDigits = Int where 9 <= it <= 308

// Every series and input of a study is noisy, so none of them follows from anything. `is_marked`
// is about three series and then two inputs.
fn expect_fitted_or_named(study: Study, periods: [Int], is_marked: [Bool; 5], mark: F64) {
  var columns = study.columns(), inputs = study.inputs(), names = List<Text>()
  for at, edit values in columns {
    if not is_marked[at] { continue }
    for period in periods { values[period] = mark }
    names.push("s{at}")
  }

  for at, edit input in inputs {
    if not is_marked[3 + at] { continue }
    for period in periods { input.values[period] = mark }
    names.push(input.name)
  }

  _ = study.dataset_from(columns, inputs).fit(study.sample.lag) catch e {
    expect names.any(name => periods.any(period => is_about(e, name, period)))
    return
  }
}

test "whichever series and inputs hold a mark, and wherever, it's fitted or a mark is named" (
  study: Study,
  places: [Place; 2],
  is_marked: [Bool; 5],
  digits: MarkDigits,
  is_negative: Bool,
) {
  mark = F64(10).powi(digits) * if is_negative { -1.0 } else { 1.0 }
  periods = places[..].map(place => place.period(study.periods()))
  expect_fitted_or_named(study, periods, is_marked, mark)
}

test "marks that leave too few other rows to tell the terms apart are named" {
  sample = Sample { seed: 15, series_count: 3, lag: 3, extra_periods: 0 }
  study = Study { sample, has_trend: true, seasons: 3, delays: [some(3), some(3)] }
  expect_fitted_or_named(study, [3, 18], is_marked: [false, false, true, true, true], mark: 1e12)
}

test "the value that's named is the one in the way, and not the wildest" {
  harmless = marked(noise(1, 30), 15, 1e30)
  expect_wild(dataset_of([harmless, marked(noise(2, 30), 0, 1e15)]), 1, "s1", 0)
  expect_wild(dataset_of([marked(marked(noise(1, 30), 0, 1e15), 1, 1e20)]), 2, "s0", 1)
}

test "a value is wild from a million times as far out as the rest" {
  // The trend explains this series to eight digits, so a lesser value is enough to get it refused.
  line = List.filled_by(31, at => F64(at - 15) / 15.0 + 1e-8 * noise(1, 31)[at])
  datasets = [9e5, 1.2e6].map(mark => dataset_of([marked(line, 0, mark)], trend: true))
  expect datasets[0].fit(1) fails :redundant_series("s0")
  expect_wild(datasets[1], 1, "s0", 0)
}

test "a series that does follow exactly is refused for that, with or without a wild value" (
  seed: u64,
  place: Place,
  digits: MarkDigits,
) {
  wild = marked(noise(seed, 30), place.period(30), F64(10).powi(digits))
  (other, third) = (noise(seed +% 1, 30), noise(seed +% 2, 30))
  total = List.filled_by(30, at => wild[at] + other[at])
  expect dataset_of([wild, other, total]).fit(0) fails :redundant_series("s2")
  expect dataset_of([wild, third, third]).fit(0) fails :redundant_series("s2")
  expect dataset_of([[F64(10).powi(digits)] + List.filled(20, 1.0)]).fit(1) fails :redundant_series(
    "s0"
  )
}

test "steady growth has no wild value, and nor has a wave that's half rounding dust" {
  expect dataset_of([growing(1, 100, each(1.5, 1e3))]).fit(1) fails :redundant_series("s0")
  wave = Input { name: "wave", values: List.filled_by(40, at => (F64(at) * pi / 2.0).sin()) }
  dataset = dataset_of([noise(1, 40)], seasons: 4, inputs: [wave])
  expect dataset.fit(1) fails :redundant_input("wave")
}
