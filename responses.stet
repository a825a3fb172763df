// Traces how a shock to one series spreads through the rest.
//
// A shock is one standard deviation of the surprise in a series that the surprises in the series
// before it don't account for.

part of autoregression

// A number for each shock, series and period.
pub type ShockPaths { pub readonly order: List<Text>, paths: List<List<List<F64>>> }
  claim every of_shock in @paths {
    every path in of_shock { are_finite(path) }
  }

// Returns the numbers for one shock and one series, period by period.
pub fn ShockPaths.path(self, shock: Str, series: Str) -> List<F64> fails Problem {
  claim if succeeds { are_finite(result) }

  @paths[position(@order, shock)][position(@order, series)]
}

// Returns how far each shock moves each series, in that series' units. A path starts with the
// period of the shock itself.
pub fn Model.responses(self, periods: Size) -> ShockPaths fails Problem {
  claim if succeeds { result.order == @order }
  claim if succeeds and periods > 0 { result.spares_earlier_series() }

  scaled = @dynamics.responses(periods)
  ShockPaths { order: @order, paths: scaled.map(moves => paths_in_units(moves, @scales)) }
}

// Turns one shock's scaled moves, by period, into a path for each series in its own units.
fn paths_in_units(moves: [List<F64>], scales: [Scale]) -> List<List<F64>> {
  claim if succeeds {
    result.size == scales.size and every path in result { path.size == moves.size }
  }

  claim if succeeds and moves.size > 0 {
    every series, move in moves[0] {
      if series < scales.size and move == 0.0 { result[series][0] == 0.0 }
    }
  }

  List.filled_by(
    scales.size,
    series => moves.map(each => finite(each[series] * scales[series].unit)),
  )
}

// Returns the running totals of the responses. If the series are changes, these are the effects on
// their levels.
pub fn Model.cumulative_responses(self, periods: Size) -> ShockPaths fails Problem {
  claim if succeeds { result.order == @order }
  claim if succeeds and periods > 0 { result.spares_earlier_series() }

  var totals = @responses(periods)
  for edit of_shock in totals.paths {
    for edit path in of_shock {
      accumulate(edit path)
      refuse_overflow(path)
    }
  }

  totals
}

// Returns each shock's share of the variance of each series' forecast error. A path starts with the
// forecast for one period ahead.
pub fn Model.error_shares(self, periods: Size) -> ShockPaths fails Problem {
  claim if succeeds { result.order == @order }
  claim if succeeds and periods > 0 { result.spares_earlier_series() }
  claim if succeeds { result.splits_each_error(periods) }

  count = @order.size
  responses = @dynamics.responses(periods)
  shares = List.filled_by(count, series => shares_by_period(responses, series, periods))
  found = ShockPaths { order: @order, paths: by_shock(shares, count, periods) }
  prove every series in 0..count {
    every period in 0..periods {
      identical(found.across_shocks(series, period), shares[series][period])
    }
  }

  found
}

// Turns shares by series, period and shock into a path for each shock and series.
fn by_shock(shares: [List<List<F64>>], count: Size, periods: Size) -> List<List<List<F64>>> {
  proved require shares.size == count and every of_series in shares {
    of_series.size == periods and every each in of_series { each.size == count }
  }

  claim has_shape(result, count, periods)
  claim every shock, of_shock in result {
    every series, path in of_shock {
      every period, share in path { identical(share, shares[series][period][shock]) }
    }
  }

  List.filled_by(count, shock => shares.map(of_series => of_series.map(each => each[shock])))
}

// Returns the shocks' shares of one series' error, by period and then by shock.
fn shares_by_period(responses: [List<List<F64>>], series: Int, periods: Size) -> List<List<F64>> {
  claim if succeeds { result.size == periods }
  claim if succeeds {
    every shares in result { shares.size == responses.size and make_a_whole(shares) }
  }

  claim if succeeds and periods > 0 { spares_unmoved(result[0], responses, series) }

  var variances = List.filled(responses.size, 0.0), found = List<List<F64>>()
  for period in 0..periods {
    invariant if period == 0 {
      every variance in variances { variance == 0.0 }
    } else {
      spares_unmoved(found[0], responses, series)
    }

    for shock, edit variance in variances { variance += responses[shock][period][series].powi(2) }
    found.push(shares_of(variances) else fail Problem.overflow)
  }

  found
}

spec fn ShockPaths.spares_earlier_series(self) -> Bool {
  every shock, of_shock in @paths {
    every series, path in of_shock {
      if series < shock { path.size > 0 and path[0] == 0.0 }
    }
  }
}

// A shock that has no immediate effect on the series has none of these shares.
spec fn spares_unmoved(shares: [F64], responses: [List<List<F64>>], series: Int) -> Bool {
  shares.size == responses.size and every shock, moves in responses {
    if moves.first()?.get(series) == 0.0 { shares[shock] == 0.0 }
  }
}

// In each period, the shocks' shares of each series' error make a whole.
spec fn ShockPaths.splits_each_error(self, periods: Int) -> Bool {
  has_shape(@paths, @order.size, periods) and every series in 0..@order.size {
    every period in 0..periods { make_a_whole(@across_shocks(series, period)) }
  }
}

// Returns every shock's number for one series and period. proved.stet needs it too.
internal spec fn ShockPaths.across_shocks(self, series: Int, period: Int) -> [F64] {
  @paths.map(of_shock => of_shock.get(series)?.get(period) else 0.0)
}

spec fn has_shape(paths: [List<List<F64>>], count: Int, periods: Int) -> Bool {
  paths.size == count and every of_shock in paths {
    of_shock.size == count and every path in of_shock { path.size == periods }
  }
}
