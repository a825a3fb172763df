# autoregression
Fits vector autoregressions to series that move each other, such as orders, stock and prices. It chooses the lag, tests which series help predict which, and checks that the fitted system settles down. It returns joint forecasts, the response to a shock in each series, and each shock's share of forecast error. A study can allow for a trend, seasons and known inputs, and a shock can be sized in your own units.

Add it to your program with `stet add DIR local/autoregression`, where DIR is this folder.

```stet
import local/autoregression { Dataset, Series }

fn main() {
  orders = [52.0, 55.0, 49.0, 47.0, 53.0, 58.0, 54.0, 46.0, 45.0, 52.0, 57.0, 56.0, 48.0, 46.0, 50.0]
  prices = [9.8, 10.3, 10.4, 9.9, 9.5, 10.0, 10.7, 10.6, 9.7, 9.4, 9.8, 10.4, 10.5, 10.1, 9.6]

  // Orders can move prices within a period. Prices can only move orders in later ones.
  dataset = Dataset(
    [Series { name: "prices", values: prices }, Series { name: "orders", values: orders }],
    order: ["orders", "prices"],
  )

  model = dataset.fit(dataset.compare_lags(max_lag: 2).best())
  for test in model.prediction_tests() {
    Console.print("{test.causes[0]} -> {test.effect}: p = {test.p_value.to_fixed(4)}")
  }

  (low, high) = model.forecast(3).path("orders")[0].interval(0.95)
  Console.print("next orders: {low.to_fixed(1)} to {high.to_fixed(1)}")

  response = model.responses(4).path(shock: "prices", series: "orders")
  Console.print("after a price shock: {response.map(move => move.to_fixed(2)).join(" ")}")

  if model.is_stable() {
    total = model.long_run().effect(shock: "prices", series: "orders")
    Console.print("in all: {total.to_fixed(2)}")
  }
}
```

demo/main.stet is a longer program, which prints a full report on a made-up shop.

## A trend, seasons and inputs
Series that share a trend or a yearly pattern seem to predict each other, unless the study allows for it. An input is set from outside, like a promotion, and has no equation, shock, share or place in the order. All of these enter every equation, in the same fit as the past values.

```stet
dataset = Dataset(
  [Series { name: "orders", values: orders }, Series { name: "prices", values: prices }],
  order: ["orders", "prices"],
  trend: true,
  seasons: 12,
  inputs: [Input { name: "promo", values: promo, delay: 1 }],
)

model = dataset.fit(1)
does_it_help = model.test_prediction(["promo"], "orders").p_value < 0.05

// What if there's a promotion two months from now?
plan = [Series { name: "promo", values: [0.0, 1.0, 0.0] }]
outlook = model.forecast_with(3, plan).path("orders")
in_all = model.long_run().input_effect("promo", "orders")
```

The trend is the period's number, from 0 at the first value, which is in season 0. An input enters with its values from the same period back to its `delay`, which is 0 unless you give one. A fit starts at its lag or the longest delay, whichever is greater.

## A shock in your own units
An ordinary shock is one standard deviation. A sized shock moves a series by an amount that you give, in the shock's own period. Its numbers are the ordinary shock's, times its size. It needs no plan, and one fit serves any number of them.

```stet
// What follows if prices jump by 2?
jump = model.sized_shock("prices", 2.0)
orders_after = jump.responses(3).path("orders")

// Or if a rush of orders is big enough to lift prices by 1?
rush = model.sized_shock("orders", 1.0, measured_by: "prices")
is_far_fetched = rush.size.abs() > 3.0
in_all = rush.long_run().effect("orders")
```

The shock has to move the measuring series at once. One that's earlier in the order is refused with `:measured_by_earlier`, and a later one whose move could be just rounding with `:no_immediate_effect`.

## The calls
| Call | What it gives |
|-|-|
| `Dataset(series, order, trend, seasons, inputs)` | Checked series, oldest value first. `order` names each once. Within a period, a shock only moves its own series and those after it. The last three are optional. |
| `dataset.compare_lags(max_lag)` | AIC, BIC and Hannan-Quinn scores for each lag from 0 up. `.best()` chooses by BIC, or by the criterion that you pass. |
| `dataset.fit(lag)` | A model, fitted by least squares with a constant and any trend, seasons and inputs. `longest_lag()` is the most that the data allows. |
| `model.constant(series)`, `model.coefficients(cause, effect)` | The fitted equations. |
| `model.trend(series)`, `model.season_offsets(series)`, `model.input_coefficients(input, effect)` | Their other weights. The offsets start with season 0's, which is 0, and an input's weights with the same period's. |
| `model.is_stable()`, `model.root_moduli`, `model.root_error` | Whether the system settles down, the sizes of its roots, and an estimate of how far rounding could have moved one that's near 1. |
| `model.prediction_tests()` | A Granger F test for each pair of series. `test_prediction(causes, effect)` tests series or inputs, alone or together. |
| `model.test_trend(effect)`, `model.test_seasons(effect)` | The same test, of the trend or of all the seasons. |
| `model.forecast(periods)` | `.path(series)` has means, standard errors and intervals. `.covariance(a, b)` says how two series' errors move together. If the model has inputs, both fail with `:missing_from_plan`. |
| `model.forecast_with(periods, plan)` | The same, from a plan that has one value of each input for each period. The plan is taken as certain. |
| `model.responses(periods)` | `.path(shock, series)` follows a shock of one standard deviation, starting in its own period. `cumulative_responses` has the running totals. |
| `model.sized_shock(shock, amount, measured_by)` | A shock that moves `measured_by`, or else its own series, by `amount` in its own period. `.size` is in standard deviations, with its sign. |
| `sized.responses(periods)`, `sized.long_run()` | `.path(series)` follows a sized shock, starting in its own period, and `cumulative_responses` has the running totals. `.effect(series)` is the total response. `long_run` fails with `:unstable` as the model's does. |
| `model.input_response(input, series, periods)` | What one more unit of an input in a single period does, starting in that period. `cumulative_input_response` has the running totals. |
| `model.error_shares(periods)` | `.path(shock, series)` is that shock's share of the series' forecast error variance, starting one period ahead. |
| `model.long_run()` | `.effect(shock, series)` and `.input_effect(input, series)` are the total responses. `.mean(series)` is where forecasts end up, and with a trend, seasons or inputs it fails with `:no_single_level`. `long_run` fails with `:unstable` if the system doesn't settle down, or rounding leaves that in doubt. |

A call that can't answer fails with a `Problem`, such as a missing value, a lag that's too long, a series or an input that follows exactly from the others, a wild value, or a plan that doesn't fit. Give a `match` on it an `else` arm, as it can gain cases. A negative lag, delay or number of periods, a cycle of fewer than 2 seasons, or an interval's coverage that isn't strictly between 0 and 1, is outside its parameter's type, and panics.

A wild value, such as 1e20 for a missing price, is fitted like any other where it can be. But from about 1e13 times the other values' spread, it can leave them no digits: near either end of the data, in a period that no row uses, or in the same period as another's. The fit or comparison then fails with `:wild_value`, which names the series or input and the period. Values count as wild if they're over a million times as far from the median as all the rest, and are at most a fifth of the periods, rounded up. The rest have to vary, by at least 1e-320 of the wild value.

## Reading the results
- Keep `max_lag` well under `longest_lag()`. With few rows to spare, every criterion favors the longest lag.
- Series that wander, or have a trend that the study leaves out, often fit with a root just under 1, which counts as stable. Their p-values and long-run effects aren't reliable, so allow for the trend, or fit their changes instead.
- Roots that coincide, or nearly, move much further with rounding than one that stands alone, so they need more room to count as stable. For n of them, the nth root of 1e-7 is usually enough: two may be as large as 0.9997, four 0.98, and six 0.93. From about the nth root of 1e-12 on, they mostly count as unstable: that's 0.999999, 0.999 and 0.99. They need more room in long data, and in data that ends in a wild value, is far from zero, or has series that are nearly alike.
- The size of a root that repeats many times may be beyond settling. One that's repeated n times can be off by about the nth root of 1e-16, so at lag 168, a root of 0 can be reported as 0.8. Small roots can also be far off when a smooth input explains a series to eight digits or more. Don't rely on `root_moduli` then, or on the size in an `:unstable` refusal, and don't read `root_error` as their error bar, since it only says whether a root could reach 1. You can still trust `is_stable()` when it's true, and the weights, tests, forecasts, responses, shares and long-run results, none of which is worked out from the roots.
- A prediction test is that of fitting with and without its causes, to about 14 digits, less those to which any series or input is explained by the other terms. So beside a wave that its own past explains to nine digits, F is right to about 1e-5 times 1 + F. Just short of being refused as redundant, it has one or two digits.
- If a shock barely moves the series that measures it, its size is huge, and is mostly chance. Look at the size before the rest.
- Forecast errors take the fitted equations as exact, so intervals from a short history are too narrow. Responses and shares have no error bands.

A study that makes every call takes about a second for 5 series of a million periods at lag 8, and about three for 40 series of 10,000 periods at lag 12. Finding the roots grows with the cube of series × lag, and so does `prediction_tests`. Each season and each delay of an input is one more predictor, and a fit grows with the square of those. A study of 5 series of 20,000 periods with 365 seasons takes under two seconds. Each sized shock holds its own copy of the fitted system, which is about 2 MB for 40 series at lag 12.

## What's proved
These rules hold whenever a call gives an answer. They don't promise that it gives one, unless they say "exactly when". Nor do they show that a score, weight, forecast, response or share has the right value, since that arithmetic is only tested.

- **Common rows.** Every lag from 0 to `max_lag` is scored on the same periods: all those from `max_lag` or the longest delay on, whichever is greater.
- **The best lag.** `best` picks the lowest score, and the shortest lag if there's a tie. That each criterion reads its own score, and that the default is BIC, are only tested.
- **Immediate effects.** In its own period, a shock has exactly zero effect on every series that's earlier in your order. That goes for responses, running totals and error shares, and for sized shocks.
- **Stability.** An unstable system should never get long-run effects. That's proved only as far as the roots that were found are right.
  - `is_stable()` is false exactly when one of the series × lag roots is larger than 0.99999999, or within `root_error` of 1.
  - `long_run`, of a model or a sized shock, fails with `:unstable` exactly when `is_stable()` is false. The model's failure holds the largest root.
  - Finding the roots and estimating `root_error` are only tested. That estimate allows for roots that nearly coincide: it reaches from the largest root to 1 if rounding could put any root on the unit circle.
- **Error shares.** In every period, the shocks' shares of a series' error are each between 0 and 1. They add up to 1, give or take 1e-15 for each series.
- **Sized shocks.** In a sized shock's own period, the measuring series' response and running total are exactly your amount. That number is your amount handed back, so it doesn't show that the shock was sized rightly. The size, and the numbers that follow from it, are only tested.
- **Your data.** A fit uses every period from its lag or the longest delay on, whichever is greater. Each row holds that period's values and those of the `lag` periods before it, under the right names, however you list the series. The values are rescaled first. Choosing that scale, and turning the answers back into your units, are only tested.
- **Trend, seasons and inputs.** Each row also holds the constant, the trend, seasons and delayed inputs that you asked for, and nothing else. A study with a trend, seasons or inputs never gets a long-run level.
- **Plans.** Changing a plan from some period on leaves the earlier forecasts, and all the standard errors, exactly as they were. But if the change makes any period of a path overflow, none of that path can be read.
- **Refusals.** These four are proved. Other refusals are only tested, such as of a redundant series or input, a wild value, a forecast with no plan, or a measuring series that the shock doesn't move. So are the reasons that `Dataset` and `forecast_with` give.
  - `fit` and `compare_lags` fail with `:lag_too_long` exactly when their lag leaves too few rows. They need one for each coefficient of an equation, and one more for each series.
  - `Dataset` succeeds exactly when all of these hold: there's at least one series; the series and inputs have different names and equal lengths; each is finite and not constant; the order names each series once and nothing else; and there are enough rows for lag 0.
  - `forecast_with` succeeds exactly when the plan names each input once and nothing else, with one finite value for each period.
  - `sized_shock` fails with `:unknown_series` exactly when a name isn't one of the series. Otherwise, it fails with `:amount_not_finite` exactly when the amount isn't finite.

## What's checked as it runs
No call returns a NaN or an infinity. Results are checked on every call, and one that's too large fails with `:overflow`. What's proved is that no score, root, root error, constant, coefficient, trend, offset, test, forecast, interval, shock size, response, share or long-run result gets past those checks. Indexes are checked as the code runs too, and it isn't proved that a call never panics.

## What's only tested
That the numbers are those of the least-squares fit is only tested. Equations, scores, the largest root, the product of the roots, F statistics, p-values, forecasts, responses, shares and long-run results are compared with a plain textbook version on generated systems, with and without a trend, seasons and inputs, and so are the inputs' effects and sized shocks. F statistics are also compared with exact fits in big integers, on waves, running totals and smoothed series that are regular to between 5 and 12 digits. So is the verdict on stability, on systems that are built to have up to eight roots close together near the unit circle. Eigenvalues and probabilities are compared with values from mpmath.

Other tests follow the answers through changes of units, names, listing and order. They also cover both sides of the limits on stable roots and redundant series, systems on the edge of stability, overflows, series that are nearly alike, wild values, odd data, and how often intervals and F tests are right. That a program without a trend, seasons or inputs gets the answers that it did before is tested to the last digit, on one study. A sized shock only reads its model, which the compiler checks, and a test compares the model's answers before and after.
