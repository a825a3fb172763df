// Traces how a shock to one series spreads through the rest.
//
// A shock is one standard deviation of the surprise in a series that the surprises in the series
// before it don't account for.

part of autoregression

// A number for each shock, series and period.
pub type ShockPaths { pub readonly order: List<Text>, paths: List<List<List<F64>>> }

// Returns the numbers for one shock and one series, period by period.
pub fn ShockPaths.path(self, shock: Str, series: Str) -> List<F64> fails Problem {
  @paths[position(@order, shock)][position(@order, series)]
}

// Returns how far each shock moves each series, in that series' units. A path starts with the
// period of the shock itself.
pub fn Model.responses(self, periods: Size) -> ShockPaths fails Problem {
  scaled = @dynamics.responses(periods)
  paths = List.filled_by(@order.size, shock => List.filled_by(@order.size, series => {
    List.filled_by(periods, period => finite(scaled[shock][period][series] * @scales[series].unit))
  }))

  ShockPaths { order: @order, paths }
}

// Returns the running totals of the responses. If the series are changes, these are the effects on
// their levels.
pub fn Model.cumulative_responses(self, periods: Size) -> ShockPaths fails Problem {
  var totals = @responses(periods)
  for edit of_shock in totals.paths {
    for edit path in of_shock {
      for period in 1..path.size { path[period] = finite(path[period - 1] + path[period]) }
    }
  }

  totals
}

// Returns each shock's share of the variance of each series' forecast error. A path starts with the
// forecast for one period ahead.
pub fn Model.error_shares(self, periods: Size) -> ShockPaths fails Problem {
  count = @order.size
  responses = @dynamics.responses(periods)
  var paths = List.filled(count, List.filled(count, List<F64>()))
  for series in 0..count {
    var variances = List.filled(count, 0.0)
    for period in 0..periods {
      for shock, edit variance in variances { variance += responses[shock][period][series].powi(2) }
      total = finite(variances.sum())
      for shock, variance in variances { paths[shock][series].push(finite(variance / total)) }
    }
  }

  ShockPaths { order: @order, paths }
}
