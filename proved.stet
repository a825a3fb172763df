// Rules that span several calls, in a caller's terms. This file is only here for its proofs.
import ./autoregression { Cycle, Dataset, Input, Model, Series }

pub type PathKind = responses | cumulative_responses | error_shares

// From the user's series and order to the numbers that they read: a shock has exactly zero
// immediate effect on a series that's named earlier, in its response, its running total and its
// error share.
pub fn immediate_effect(
  series: [Series],
  order: [Text],
  lag: Size,
  periods: Size,
  earlier: Int,
  later: Int,
  kind: PathKind,
  trend: Bool = false,
  seasons: Cycle? = none,
  inputs: [Input] = [],
) -> F64 {
  require 0 <= earlier < later < order.size, periods > 0

  claim if succeeds { result == 0.0 }

  model = Dataset(series, order, trend, seasons, inputs).fit(lag)
  paths = match kind {
    :responses => model.responses(periods)
    :cumulative_responses => model.cumulative_responses(periods)
    :error_shares => model.error_shares(periods)
  }

  paths.path(shock: order[later], series: order[earlier])[0]
}

// From the user's series and order to the numbers that they read: the shocks' shares of one series'
// error in one period are each between 0 and 1, and add up to 1 but for rounding.
pub fn shares_of_error(
  series: [Series],
  order: [Text],
  lag: Size,
  periods: Size,
  explained: Int,
  period: Int,
  trend: Bool = false,
  seasons: Cycle? = none,
  inputs: [Input] = [],
) -> List<F64> {
  require 0 <= explained < order.size, 0 <= period < periods

  claim if succeeds {
    result.size == order.size and every share in result { 0.0 <= share <= 1.0 }
  }

  claim if succeeds { (result.sum() - 1.0).abs() <= F64(order.size) * 1e-15 }

  shares = Dataset(series, order, trend, seasons, inputs).fit(lag).error_shares(periods)
  found = order.map(shock => shares.path(shock, series: order[explained])[period])
  prove identical(found, shares.across_shocks(explained, period))
  found
}

// From the user's study to the level that they read: one with a trend, seasons or inputs has none.
pub fn long_run_level(
  series: [Series],
  order: [Text],
  lag: Size,
  name: Str,
  trend: Bool = false,
  seasons: Cycle? = none,
  inputs: [Input] = [],
) -> F64 {
  claim if succeeds { not trend and seasons is none and inputs.is_empty() }

  Dataset(series, order, trend, seasons, inputs).fit(lag).long_run().mean(name)
}

// From the user's study and amount to the number that they read: in a sized shock's own period, the
// measuring series moves by exactly the amount, and a series that's named before the shocked one
// doesn't move. That goes for the running totals too.
pub fn first_sized_move(
  series: [Series],
  order: [Text],
  lag: Size,
  periods: Size,
  shocked: Int,
  amount: F64,
  measured_by: Str?,
  moved: Int,
  is_cumulative: Bool,
  trend: Bool = false,
  seasons: Cycle? = none,
  inputs: [Input] = [],
) -> F64 {
  require 0 <= shocked < order.size, 0 <= moved < order.size, periods > 0

  claim if succeeds and order[moved] == (measured_by else order[shocked]) { result == amount }
  claim if succeeds and moved < shocked { result == 0.0 }

  model = Dataset(series, order, trend, seasons, inputs).fit(lag)
  shock = model.sized_shock(order[shocked], amount, measured_by)
  paths = if is_cumulative { shock.cumulative_responses(periods) } else { shock.responses(periods) }
  paths.path(order[moved])[0]
}

// From the user's model to the effect that they read: no sized shock gets one from a system that
// has a root on or outside the unit circle.
pub fn lasting_sized_effect(
  model: Model,
  shock: Str,
  amount: F64,
  measured_by: Str?,
  series: Str,
) -> F64 {
  claim if succeeds {
    every modulus in model.root_moduli { modulus < 1.0 }
  }

  model.sized_shock(shock, amount, measured_by).long_run().effect(series)
}
