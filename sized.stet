// Sizes a shock in the user's own units, and traces what follows.

part of autoregression

// A shock that moves its measuring series by a stated amount in its own period.
pub type SizedShock {
  pub readonly order: List<Text>,

  // In standard deviations, with its sign.
  pub readonly size: F64,

  // The places of the shocked and the measuring series.
  from: Int,
  by: Int,
  amount: F64,
  sizing: Sizing,
  scales: List<Scale>,

  // This is a copy. To share it, a model would need a Frozen, and then couldn't be a constant.
  dynamics: Dynamics,

  // The modulus of the largest root, unless the system settles down.
  unstable_root: F64?,
}
  claim @size.is_finite()
  claim @amount.is_finite()
  claim 0 <= @from <= @by < @order.size and @dynamics.impacts.size == @order.size

// The size is numerator / denominator * 2^exponent. It's kept in parts, since it can be too small
// for a float when the moves that it causes aren't.
type Sizing { numerator: F64, denominator: F64, exponent: Int }

// `impact` is how far one standard deviation moves the measuring series, which has this scale.
fn Sizing.of(amount: F64, impact: F64, scale: Scale) -> Sizing {
  (numerator, amount_exponent) = amount.frexp()
  (denominator, impact_exponent) = impact.frexp()
  Sizing { numerator, denominator, exponent: amount_exponent - impact_exponent - scale.exponent }
}

// Returns value * 2^exponent times the size. Dividing first turns the impact itself into exactly
// the amount, which at lag 0 is also the long-run effect.
fn Sizing.times(self, value: F64, exponent: Int) -> F64 {
  // A fall mustn't turn a 0 into -0, and a shock of 0 moves nothing, however the system grows.
  if value == 0.0 or @numerator == 0.0 { return 0.0 }
  (value / @denominator * @numerator).ldexp(@exponent + exponent)
}

// Sizes a shock so that the series `measured_by` moves by `amount`, in that series' units, in the
// shock's own period. By default, that's the shocked series itself.
pub fn Model.sized_shock(self, shock: Str, amount: F64, measured_by: Str? = none) -> SizedShock
    fails Problem {
  spec measuring = measured_by else shock

  claim (fails :unknown_series(_)) == not (@order.has(shock) and @order.has(measuring))
  claim if @order.has(shock) and @order.has(measuring) {
    (fails :amount_not_finite) == not amount.is_finite()
  }

  claim if succeeds { result.order == @order and result.amount == amount }
  claim if succeeds {
    @order[result.from] == shock and @order[result.by] == measuring
  }

  // With the claim on `long_run`, this says that only a stable system has long-run effects.
  claim if succeeds { (result.unstable_root is none) == @is_stable() }

  from = position(@order, shock)
  by = position(@order, measured_by else shock)
  if not amount.is_finite() { fail :amount_not_finite }

  asked = Measure { shock, measured_by: @order[by] }
  if by < from { fail :measured_by_earlier(asked) }

  // The fit has already refused any series whose own shock could be rounding.
  impact = @dynamics.impacts[from][by]
  if by > from and impact.abs() <= @impact_error(from, by) { fail :no_immediate_effect(asked) }

  sizing = Sizing.of(amount, impact, @scales[by])
  SizedShock {
    order: @order,
    size: finite(sizing.times(1.0, exponent: 0)),
    from,
    by,
    amount: if amount == 0.0 { 0.0 } else { amount },  // This drops the sign of -0.
    sizing,
    scales: @scales,
    dynamics: @dynamics,
    unstable_root: if @is_stable() { none } else { some(@root_moduli[0]) },
  }
}

// A number for each series and period. Only a path that's read is refused for an overflow.
pub type SizedPaths { pub readonly order: List<Text>, paths: List<List<F64>> }

// Returns the numbers for one series, period by period.
pub fn SizedPaths.path(self, series: Str) -> List<F64> fails Problem {
  claim if succeeds { are_finite(result) }

  path = @paths[position(@order, series)]
  refuse_overflow(path)
  path
}

// Returns how far the shock moves each series, in that series' units. A path starts with the period
// of the shock itself.
pub fn SizedShock.responses(self, periods: Size) -> SizedPaths {
  claim result.order == @order and result.starts_as(self, periods)

  moves = @dynamics.response(@from, periods)
  var paths =
    List.filled_by(@order.size, series => moves.map(each => @in_units(each[series], series)))

  // The amount is given back as it came, so that its being exact doesn't rest on any rounding.
  if periods > 0 { paths[@by][0] = @amount }
  SizedPaths { order: @order, paths }
}

// Returns the running totals of the responses.
pub fn SizedShock.cumulative_responses(self, periods: Size) -> SizedPaths {
  claim result.order == @order and result.starts_as(self, periods)

  var totals = @responses(periods)
  for edit path in totals.paths { accumulate(edit path) }
  totals
}

// Each series has a number for each period. In the first, the measuring series has moved by the
// amount, and those before the shocked one haven't moved.
spec fn SizedPaths.starts_as(self, shock: SizedShock, periods: Int) -> Bool {
  @paths.size == shock.order.size and every series, path in @paths {
    path.size == periods
      and if periods > 0 {
        (if series == shock.by { path[0] == shock.amount })
          and (if series < shock.from { path[0] == 0.0 })
      }
  }
}

// Where a sized shock leaves a stable system. Only `SizedShock.long_run` makes one.
pub type SizedLongRun { pub readonly order: List<Text>, effects: List<F64> }

// Fails with :unstable unless the system settles down.
pub fn SizedShock.long_run(self) -> SizedLongRun fails Problem {
  claim succeeds == (@unstable_root is none)
  claim if fails { fails :unstable(_) }

  if @unstable_root is some(modulus) { fail :unstable(modulus) }

  lasting = @dynamics.lasting_loadings()
  effects = List.filled_by(@order.size, series => {
    @in_units(@dynamics.total_response(@from, series, lasting), series)
  })

  SizedLongRun { order: @order, effects }
}

// Returns the total of a series' responses to the shock, over all time.
pub fn SizedLongRun.effect(self, series: Str) -> F64 fails Problem {
  claim if succeeds { result.is_finite() }

  finite(@effects[position(@order, series)])
}

// Turns a scaled move from a shock of one standard deviation into this shock's move.
fn SizedShock.in_units(self, scaled: F64, series: Int) -> F64 {
  @sizing.times(scaled, @scales[series].exponent)
}
