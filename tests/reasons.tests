// A refusal for following exactly has to name whatever may explain the series.
import autoregression { Dataset, Input }
import ./shops { full_shop, orders, prices, shop }

// Expects prices to be refused as redundant, in a message that has all these words.
fn expect_reason(dataset: Dataset, lag: Size, words: [Str]) {
  expect dataset.fit(lag) fails :redundant_series("prices")
  _ = dataset.fit(lag) catch e {
    expect "{e}".starts_with("prices follows exactly from ")
    for word in words { expect "{e}".contains(word) }
  }
}

test "prices that the seasons, the trend or an input explain are refused with those in the reason" {
  words = ["trend", "seasons", "inputs"]
  expect_reason(
    shop(List.filled_by(22, at => [20.0, 21.0, 23.0, 24.0][at % 4]), seasons: 4),
    0,
    words,
  )
  expect_reason(shop(List.filled_by(22, at => F64(20 + at)), trend: true), 0, words)
  list = Input { name: "list", values: prices }
  expect_reason(shop(inputs: [list]), 1, words)
}

// Every kind of term that an equation can have, and the message's word for it.
table Term | word: Str {
  constant | "constant"
  trend    | "trend"
  seasons  | "seasons"
  input    | "inputs"
  series   | "other series"
  past     | "past"
}

test "whichever kind of term explains a series, the reason names it" {
  term = each(Term.all)
  charged = List.filled_by(22, at => match term {
    :constant => if at == 0 { 5.0 } else { 1.0 }
    :trend => F64(20 + at)
    :seasons => F64(20 + at % 4)
    :input => prices[at]
    :series => 2.0 * orders[at]
    :past => orders[max(at - 1, 0)]
  })

  list = Input { name: "list", values: prices }
  expect_reason(full_shop(charged, inputs: [list]), 1, [term.word])
}
