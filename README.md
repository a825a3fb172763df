# autoregression
This Stet package studies series that move each other after a delay, such as a shop's orders, stock and prices. It fits a vector autoregression, which is one equation for each series that predicts it from the recent past of them all. From that fit, it tells you which series help predict which, forecasts them together, and traces how a surprise in one spreads through the rest.

A *series* has one value for each period, such as a week. Periods count from 0. Three other words come up throughout:

- The *lag* is how many periods back the equations look. At lag 2, this week's values are predicted from those of the last two weeks. Each period that's predicted is one *row* of the fit.
- A *shock* is a surprise in one series: a move that its equation didn't predict. Surprises often come together, so you state an order, and within a period a shock can only move its own series and those after it. An ordinary shock is one standard deviation of the surprise that the earlier series don't account for.
- A *root* is the factor by which one of the fitted system's patterns of movement grows or shrinks in each period. If every root is smaller than 1 in size, shocks die away, and the system is *stable*. Only a stable system has long-run effects, which are the totals of a shock's effects over all time.

## A first study
Add the package to your program with `stet add DIR local/autoregression`, where DIR is this folder. Then save this as your program's main file, and run it with `stet run FILE`.

```stet
import local/autoregression { Dataset, Series }

const orders: List<F64> = [55, 51, 55, 55, 55, 58, 62, 54, 53, 61, 55, 57, 57, 48, 57, 47]

const prices: List<F64> = [20, 20, 19, 20, 20, 21, 21, 22, 19, 21, 21, 20, 21, 18, 19, 20]

fn main() {
  // Orders can move prices within a period. Prices can only move orders in later ones.
  series = [Series { name: "orders", values: orders }, Series { name: "prices", values: prices }]
  dataset = Dataset(series, order: ["orders", "prices"])
  model = dataset.fit(dataset.compare_lags(max_lag: 2).best())
  Console.print("lag: {model.lag}")

  for test in model.prediction_tests() {
    Console.print("do {test.causes[0]} help predict {test.effect}? p = {test.p_value.to_fixed(3)}")
  }

  (low, high) = model.forecast(1).path("prices")[0].interval(0.95)
  Console.print("next price: {low.to_fixed(1)} to {high.to_fixed(1)}")

  moves = model.responses(4).path(shock: "orders", series: "prices")
  Console.print("prices after a shock to orders: {moves.map(move => move.to_fixed(2)).join(" ")}")

  share = model.error_shares(4).path(shock: "orders", series: "prices")[3]
  Console.print("that shock's share of the error in prices: {share.to_fixed(2)}")

  if model.is_stable() {
    total = model.long_run().effect(shock: "orders", series: "prices")
    Console.print("its total effect on prices: {total.to_fixed(2)}")
  }
}
```

It prints:

```
lag: 1
do orders help predict prices? p = 0.010
do prices help predict orders? p = 0.943
next price: 16.4 to 19.8
prices after a shock to orders: 0.69 0.79 -0.54 0.28
that shock's share of the error in prices: 0.83
its total effect on prices: 1.13
```

A small p-value is evidence that one series helps predict another, so here orders help predict prices, and there's no sign of the reverse. The range for the next price is a 95% interval. A shock to orders lifts prices by 0.69 at once and by 0.79 a period later, and its effects add up to 1.13. Such shocks account for 83% of the variance of the error in a price forecast for four periods ahead.

To try it without a program of your own, run `stet run examples/basics.stet` in this folder. demo/main.stet prints a fuller report, on three series.

## A trend, seasons, inputs and sized shocks
Series that share a trend or a yearly pattern seem to predict each other, unless the study allows for that. A study can also have *inputs*, which are set from outside, like a promotion. To forecast with inputs, you give a *plan* of their coming values. And a *sized shock* moves a series by an amount in your own units, in place of one standard deviation.

```stet
import local/autoregression { Dataset, Input, Series }

const orders: List<F64> = [
  50, 57, 60, 60, 49, 53, 65, 62, 53, 62, 55, 71, 52, 60, 62, 67, 63, 58, 64, 78, 56, 64,
]

const prices: List<F64> = [
  20, 21, 23, 24, 22, 21, 22, 26, 25, 22, 24, 23, 27, 24, 25, 26, 26, 28, 25, 27, 30, 26,
]

const promo: List<F64> = [0, 0, 1, 0, 0, 0, 1, 0, 0, 1, 0, 1, 0, 0, 0, 0, 1, 0, 0, 1, 0, 1]

fn main() {
  series = [Series { name: "orders", values: orders }, Series { name: "prices", values: prices }]
  inputs = [Input { name: "promo", values: promo, delay: 1 }]
  model = Dataset(series, order: ["orders", "prices"], trend: true, seasons: 4, inputs).fit(1)

  // What if there's a promotion two periods from now?
  plan = [Series { name: "promo", values: [0.0, 1.0, 0.0] }]
  outlook = model.forecast_with(3, plan).path("orders")
  Console.print("orders ahead: {outlook.map(each => each.mean.to_fixed(1)).join(" ")}")

  // What follows if prices jump by 2?
  jump = model.sized_shock("prices", 2.0)
  moves = jump.responses(3).path("orders")
  Console.print("orders after the jump: {moves.map(move => move.to_fixed(2)).join(" ")}")

  // How big would a rush of orders have to be, to lift prices by 1 at once?
  rush = model.sized_shock("orders", 1.0, measured_by: "prices")
  Console.print("the rush: {rush.size.to_fixed(1)} standard deviations")
}
```

It prints:

```
orders ahead: 61.8 77.6 58.0
orders after the jump: 0.00 -1.00 -0.25
the rush: 5.2 standard deviations
```

The trend, seasons and inputs enter every equation, in the same fit as the past values. The trend is the period's number, and period 0 is in season 0. An input enters with its values from the same period back to its `delay`, which is 0 unless you give one. It has no equation, shock, share or place in the order.

A sized shock's numbers are the ordinary shock's, times its size. It needs no plan, and one fit serves any number of them. It has to move the series that measures it in its own period. A series that's earlier in the order is refused with `:measured_by_earlier`, and a later one whose move could be just rounding with `:no_immediate_effect`.

## Everyday advice
- Keep `max_lag` well under `dataset.longest_lag()`. With few rows to spare, every way of scoring favors the longest lag.
- Fill in any missing values yourself. The package doesn't fill them in or skip them, and it refuses a NaN or a constant series.
- Series that wander, or have a trend that the study leaves out, often fit with a root just under 1. Only the roots decide, so that counts as stable. Their p-values and long-run effects aren't reliable, so allow for the trend, or fit their changes instead.
- Forecast errors take the fitted equations as exact, so intervals from a short history, like those above, are too narrow. Responses and shares have no error bands.
- Look at a sized shock's `size` before its other numbers. If the shock barely moves the series that measures it, the size is huge, and is mostly chance.
- A call that can't answer fails with a `Problem`, which prints as the reason. Common ones are a lag that's too long, a plan that doesn't fit, and a series or an input that's *redundant*, as it follows exactly from the others. Give a `match` on it an `else` arm, since it can gain cases.
- Some mistakes are outside a parameter's type, and panic. Those are a negative lag, delay or number of periods, a cycle of fewer than 2 seasons, and an interval's coverage that isn't strictly between 0 and 1.

## The calls
| Call | What it gives |
|-|-|
| `Dataset(series, order, trend, seasons, inputs)` | Checked series, each with its oldest value first. `order` names each series once. The last three are optional. |
| `dataset.compare_lags(max_lag)` | AIC, BIC and Hannan-Quinn scores for each lag from 0 up, which weigh a closer fit against more coefficients. `.best()` chooses by BIC, or by the criterion that you pass. |
| `dataset.fit(lag)` | A model, fitted by least squares with a constant and any trend, seasons and inputs. It starts at its lag or the longest delay, whichever is greater, so it can have more rows than the comparison had. `longest_lag()` is the most that the data allows. |
| `model.is_stable()`, `model.root_moduli`, `model.root_error` | Whether the system is stable, the sizes of its roots, and an estimate of how far rounding could have moved one that's near 1. |
| `model.constant(series)`, `model.coefficients(cause, effect)` | The fitted equations. |
| `model.trend(series)`, `model.season_offsets(series)`, `model.input_coefficients(input, effect)` | Their other weights. The offsets start with season 0's, which is 0, and an input's weights with the same period's. |
| `model.prediction_tests()` | A Granger F test for each pair of series. `test_prediction(causes, effect)` tests series or inputs, alone or together. |
| `model.test_trend(effect)`, `model.test_seasons(effect)` | The same test, of the trend or of all the seasons. |
| `model.forecast(periods)` | `.path(series)` has means, standard errors and intervals. `.covariance(a, b)` says how two series' errors move together. If the model has inputs, both fail with `:missing_from_plan`. |
| `model.forecast_with(periods, plan)` | The same, from a plan that has one value of each input for each period. The plan is taken as certain. |
| `model.responses(periods)` | `.path(shock, series)` follows a shock of one standard deviation, starting in its own period. `cumulative_responses` has the running totals. |
| `model.sized_shock(shock, amount, measured_by)` | A shock that moves `measured_by`, or else its own series, by `amount` in its own period. `.size` is in standard deviations, with its sign. |
| `sized.responses(periods)`, `sized.long_run()` | `.path(series)` follows a sized shock, starting in its own period, and `cumulative_responses` has the running totals. `.effect(series)` is the total response. `long_run` fails with `:unstable` as the model's does. |
| `model.input_response(input, series, periods)` | What one more unit of an input in a single period does, starting in that period. `cumulative_input_response` has the running totals. |
| `model.error_shares(periods)` | `.path(shock, series)` is that shock's share of the series' forecast error variance, starting one period ahead. |
| `model.long_run()` | `.effect(shock, series)` and `.input_effect(input, series)` are the total responses. `.mean(series)` is where forecasts end up, and with a trend, seasons or inputs it fails with `:no_single_level`. `long_run` fails with `:unstable` if the system doesn't settle down, or rounding leaves that in doubt. |

## Speed
A study that makes every call takes about a second for 5 series of a million periods at lag 8, and about three for 40 series of 10,000 periods at lag 12. The time to find the roots grows with the cube of series × lag, and so does that of `prediction_tests`. Each sized shock holds its own copy of the fitted system, which is about 2 MB for 40 series at lag 12.

A long cycle of seasons slows forecasts and responses, as well as the fit. Each season and each delay of an input is one more coefficient in every equation. The time for each period that's fitted, forecast or traced grows with the square of their number. A study of 5 series of 20,000 periods with 365 seasons takes under two seconds. With 1,440 seasons, forecasting two series 10,000 periods ahead takes up to about 20 seconds, and so does tracing their responses that far.

## Rounding, repeated roots and wild values
Few studies will meet these limits.

**Roots that coincide, or nearly, need more room to count as stable,** since rounding moves them much further than a root that stands alone, and a system that's in doubt counts as unstable. For n such roots, a distance from 1 of the nth root of 1e-7 is usually enough: two may be as large as 0.9997, four 0.98, and six 0.93. From about the nth root of 1e-12 on, they mostly count as unstable: that's 0.999999, 0.999 and 0.99. They need more room in long data, and in data that ends in a wild value, is far from zero, or has series that are nearly alike.

**The size of a root that repeats many times can be far off.** One that's repeated n times can be off by about the nth root of 1e-16, so at lag 168, a root of 0 can be reported as 0.8. Small roots can also be far off when a smooth input explains a series to eight digits or more. Don't rely on `root_moduli` then, or on the size in an `:unstable` refusal. Nor is `root_error` their error bar, since it only says whether a root could reach 1. You can still trust `is_stable()` when it's true, and the weights, tests, forecasts, responses, shares and long-run results, none of which is worked out from the roots.

**A prediction test loses digits on very regular data.** It matches fitting with and without its causes to about 14 digits, less those to which any series or input is explained by the other terms. So beside a wave that its own past explains to nine digits, the F statistic is right to about 1e-5 times 1 + F. Just short of being refused as redundant, it has one or two digits.

**A wild value, such as 1e20 for a missing price, is fitted like any other where it can be.** But from about 1e13 times the other values' spread, it can leave them no digits: near either end of the data, in a period that no row uses, or in the same period as another's. The fit or comparison then fails with `:wild_value`, which names the series or input and the period. Values count as wild if they're over a million times as far from the median as all the rest, and are at most a fifth of the periods, rounded up. The rest have to vary, by at least 1e-320 of the wild value.

## What's proved
Stet's compiler proves these rules for all data. They hold whenever a call gives an answer, and don't promise that it gives one unless they say "exactly when". They don't show that a score, weight, forecast, response or share has the right value, since that arithmetic is only tested.

- **Lags are compared on the same periods.** Every lag from 0 to `max_lag` is scored on all the periods from `max_lag` or the longest delay on, whichever is greater.
- **The best lag has the lowest score,** and is the shortest if there's a tie. That each criterion reads its own score, and that the default is BIC, are only tested.
- **A fit is made from your data.** It has a row for every period from its lag or the longest delay on, whichever is greater. Each row holds that period's values and those of the `lag` periods before it, under the right names, however you list the series. It also holds the constant, the trend, seasons and delayed inputs that you asked for, and nothing else. The values are rescaled first. Choosing that scale, and turning the answers back into your units, are only tested.
- **A shock has exactly zero effect in its own period on the series before it in your order.** That goes for responses, running totals and error shares, and for sized shocks.
- **An unstable system gets no long-run effects, as far as its roots were found rightly.** `is_stable()` is false exactly when one of the series × lag roots is larger than 0.99999999, or within `root_error` of 1. `long_run`, of a model or a sized shock, fails with `:unstable` exactly when `is_stable()` is false, and the model's failure holds the largest root. Finding the roots is only tested. So is estimating `root_error`, which is meant to reach from the largest root to 1 whenever rounding could give any root a size of 1.
- **A study with a trend, seasons or inputs never gets a long-run level** for its forecasts.
- **The shocks' shares of a series' error make a whole.** In every period, each is between 0 and 1, and they add up to 1, give or take 1e-15 for each series.
- **A sized shock moves the series that measures it by exactly your amount** in its own period, in both the response and the running total. That number is your amount handed back, so it doesn't show that the shock was sized rightly. The size, and the numbers that follow from it, are only tested.
- **Changing a plan from some period on leaves the earlier forecasts exactly as they were,** and all the standard errors too. But if the change makes one of a series' forecasts overflow, none of them can be read.
- **These four refusals happen exactly when they should.**
  - `Dataset` succeeds exactly when all of these hold: there's at least one series; the series and inputs have different names and equal lengths; each is finite and not constant; the order names each series once and nothing else; and there are enough rows for lag 0.
  - `fit` and `compare_lags` fail with `:lag_too_long` exactly when their lag leaves too few rows. They need one for each coefficient of an equation, and one more for each series.
  - `forecast_with` succeeds exactly when the plan names each input once and nothing else, with one finite value for each period.
  - `sized_shock` fails with `:unknown_series` exactly when a name isn't one of the series. Otherwise, it fails with `:amount_not_finite` exactly when the amount isn't finite.

## What's checked as it runs
No call returns a NaN or an infinity. Results are checked on every call, and one that's too large fails with `:overflow`. What's proved is that no score, root, root error, constant, coefficient, trend, offset, test, forecast, interval, shock size, response, share or long-run result gets past those checks. Indexes are checked as the code runs too, and it isn't proved that a call never panics.

## What's only tested
- **That the numbers are those of the least-squares fit.** On generated systems, with and without a trend, seasons and inputs, they're compared with a plain textbook version. That covers the equations, scores, the largest root, F statistics, p-values, forecasts, responses, shares, long-run results, the inputs' effects and sized shocks. The product of the roots is compared on systems with only a constant, and the routines for roots and probabilities with values from Python's mpmath.
- **That rounding doesn't mislead.** F statistics are compared with exact fits in big integers, on waves, running totals and smoothed series that are regular to between 5 and 12 digits. So is the verdict on stability, on systems that are built to have up to eight roots close together near a size of 1.
- **The other refusals,** such as of a redundant series or input, a wild value, a forecast with no plan, or a measuring series that the shock doesn't move. So are the reasons that `Dataset` and `forecast_with` give.
- **That the answers follow changes** of units, names, listing and order, and that sizing a shock changes no other answer. The compiler also checks that a sized shock only reads its model.
- **Hard cases:** both sides of the limits on stable roots and redundant series, systems on the edge of stability, overflows, series that are nearly alike, wild values and odd data. Other tests count how often intervals and F tests are right, and pin a few answers of two studies to the last digit.

To check all of this yourself, run `stet prove --thorough` and then `stet test --thorough --scripts` in this folder.
