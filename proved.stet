// Rules that span several calls, in a caller's terms. This file is only here for its proofs.
import ./autoregression { Dataset, Series }

pub type PathKind = responses | cumulative_responses | error_shares

// From the user's series and order to the numbers that they read: a shock has exactly zero
// immediate effect on a series that's named earlier, in its response, its running total and its
// error share.
pub fn immediate_effect(
  series: [Series],
  order: [Text],
  lag: Size,
  periods: Size,
  earlier: Int,
  later: Int,
  kind: PathKind,
) -> F64 {
  require 0 <= earlier < later < order.size, periods > 0

  claim if succeeds { result == 0.0 }

  model = Dataset(series, order).fit(lag)
  paths = match kind {
    :responses => model.responses(periods)
    :cumulative_responses => model.cumulative_responses(periods)
    :error_shares => model.error_shares(periods)
  }

  paths.path(shock: order[later], series: order[earlier])[0]
}
