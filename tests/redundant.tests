// A series or an input that follows exactly from the terms before it is refused, and the reason
// names whatever may explain it.
import autoregression { Dataset, Input }
import ./plain
import ./samples { ads, dataset_of, expect_near, noise, with_inputs }
import ./shops { event, full_shop, orders, prices, promo, shop }

test "a series that's the sum of two others is refused, even far from zero" {
  level = each(0.0, 1e9, -1e9)
  large = noise(1, 50).map(value => value + level)
  small = noise(2, 50)
  sum = List.filled_by(50, at => large[at] + small[at])
  expect dataset_of([large, sum, small]).fit(each(0, 2)) fails :redundant_series("s2")
}

test "a series is redundant once another explains about 13 of its digits" {
  periods = each(50, 2000)
  (first, other) = (noise(1, periods), noise(2, periods))
  apart = List.filled_by(periods, at => first[at] + 1e-11 * other[at])
  alike = List.filled_by(periods, at => first[at] + 1e-13 * other[at])
  expect dataset_of([first, apart]).fit(1) succeeds
  expect dataset_of([first, alike]).fit(1) fails :redundant_series("s1")
  expect dataset_of([first, alike]).compare_lags(1) fails :redundant_series("s1")
}

test "a series that follows exactly from the past is refused" {
  deliveries = noise(1, 50)
  var stock: List<F64> = [100.0]
  for at in 1..50 { stock.push(stock[at - 1] + deliveries[at - 1]) }
  expect dataset_of([deliveries, stock]).fit(1) fails :redundant_series("s1")
  expect dataset_of([List.filled_by(50, at => F64(at))]).fit(1) fails :redundant_series("s0")
}

test "a series that only changes outside the rows is refused" {
  expect dataset_of([[5.0] + List.filled(20, 1.0)]).fit(1) fails :redundant_series("s0")
}

test "a series that's only a trend is refused" {
  line = List.filled_by(50, period => 3.0 + 0.1 * F64(period))
  expect dataset_of([noise(1, 50), line], trend: true).fit(each(0, 1)) fails :redundant_series("s1")
}

test "a series that only follows the seasons is refused" {
  values = List.filled_by(30, period => [0.1, 0.7, 0.3][period % 3])
  expect dataset_of([values], seasons: 3).fit(0) fails :redundant_series("s0")
}

test "a series that follows exactly from an input is refused" {
  expect with_inputs([ads(noise(1, 30))]).fit(0) fails :redundant_series("s0")
}

test "series that are nearly alike, or flat for a long time, are still fitted" {
  first = noise(1, 600)
  other = noise(2, 600)
  expect dataset_of([first, List.filled_by(600, at => first[at] + 1e-8 * other[at])])
    .fit(2) succeeds

  late = List.filled(300, 7.0) + other[..300]
  actual = dataset_of([late]).fit(14).coefficients("s0", "s0")
  expected = plain.fit([late], 14, first: 14)
  for back, value in actual { expect_near(value, expected.slopes(back + 1)[0][0]) }
}

test "an input is refused if the constant, the trend or its own shorter delays explain it" {
  expect with_inputs([ads(List.filled(30, each(0.0, 0.1)))]) fails :redundant_input("ads")
  line = List.filled_by(30, period => 1e6 + 0.1 * F64(period))
  expect with_inputs([ads(line)]).fit(1) succeeds
  expect with_inputs([ads(line)], trend: true).fit(1) fails :redundant_input("ads")
  expect with_inputs([ads(line, delay: 1)]).fit(1) fails :redundant_input("ads")
}

test "of inputs that explain each other, the last that's listed is named, even far from zero" {
  level = each(0.0, 1e9)
  large = Input { name: "large", values: noise(3, 30).map(value => value + level) }
  total = Input {
    name: "total",
    values: List.filled_by(30, at => large.values[at] + ads().values[at]),
  }

  expect with_inputs([large, ads(), total]).fit(1) fails :redundant_input("total")
  expect with_inputs([total, large, ads()]).fit(1) fails :redundant_input("ads")
}

test "an input that the seasons explain is refused" {
  dataset = full_shop(inputs: [promo(), event("holiday", [3, 7, 11, 15, 19])])
  expect dataset.fit(each(0, 1)) fails :redundant_input("holiday")
  expect dataset.compare_lags(2) fails :redundant_input("holiday")
}

test "an input that only changes before the rows is refused" {
  opening = event("opening", [0])
  expect full_shop(inputs: [promo(), opening]).fit(1) fails :redundant_input("opening")
  expect full_shop(inputs: [promo(delay: 0), opening]).fit(0) succeeds
}

// Expects prices to be refused as redundant, in a message that has all these words.
fn expect_reason(dataset: Dataset, lag: Size, words: [Str]) {
  expect dataset.fit(lag) fails :redundant_series("prices")
  _ = dataset.fit(lag) catch e {
    expect "{e}".starts_with("prices follows exactly from ")
    for word in words { expect "{e}".contains(word) }
  }
}

test "prices that the seasons, the trend or an input explain are refused with those in the reason" {
  words = ["trend", "seasons", "inputs"]
  expect_reason(
    shop(List.filled_by(22, at => [20.0, 21.0, 23.0, 24.0][at % 4]), seasons: 4),
    0,
    words,
  )
  expect_reason(shop(List.filled_by(22, at => F64(20 + at)), trend: true), 0, words)
  list = Input { name: "list", values: prices }
  expect_reason(shop(inputs: [list]), 1, words)
}

// Every kind of term that an equation can have, and the message's word for it.
table Term | word: Str {
  constant | "constant"
  trend    | "trend"
  seasons  | "seasons"
  input    | "inputs"
  series   | "other series"
  past     | "past"
}

test "whichever kind of term explains a series, the reason names it" {
  term = each(Term.all)
  charged = List.filled_by(22, at => match term {
    :constant => if at == 0 { 5.0 } else { 1.0 }
    :trend => F64(20 + at)
    :seasons => F64(20 + at % 4)
    :input => prices[at]
    :series => 2.0 * orders[at]
    :past => orders[max(at - 1, 0)]
  })

  list = Input { name: "list", values: prices }
  expect_reason(full_shop(charged, inputs: [list]), 1, [term.word])
}
