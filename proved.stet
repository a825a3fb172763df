// Rules that span several calls, in a caller's terms. This file is only here for its proofs.
import ./autoregression { Dataset, Series }

// From the user's series and order to the number that they read: a shock has exactly zero immediate
// effect on a series that's named earlier.
pub fn immediate_effect(
  series: [Series],
  order: [Text],
  lag: Size,
  periods: Size,
  earlier: Int,
  later: Int,
) -> F64 {
  require 0 <= earlier < later < order.size, periods > 0

  claim if succeeds { result == 0.0 }

  responses = Dataset(series, order).fit(lag).responses(periods)
  responses.path(shock: order[later], series: order[earlier])[0]
}
