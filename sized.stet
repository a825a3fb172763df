// Sizes a shock in the user's own units, and traces what follows.

part of autoregression

// A shock that moves its measuring series by a stated amount in its own period.
pub type SizedShock {
  // In standard deviations, with its sign.
  pub readonly size: F64,
}
  claim @size.is_finite()

// The size is amount / impact * 2^exponent. It's kept in parts, since it can be too small for a
// float when the moves that it causes aren't.
type Sizing { amount: F64, impact: F64, exponent: Int }

// `impact` is how far one standard deviation moves the measuring series, which has this scale.
fn Sizing.of(amount: F64, impact: F64, scale: Scale) -> Sizing {
  (wanted, wanted_exponent) = amount.frexp()
  (usual, usual_exponent) = impact.frexp()
  Sizing {
    amount: wanted,
    impact: usual,
    exponent: wanted_exponent - usual_exponent - scale.exponent,
  }
}

// Returns value * 2^exponent times the size. Dividing first turns the impact itself into exactly
// the amount, and adding 0 keeps a fall from turning a zero into -0.
fn Sizing.times(self, value: F64, exponent: Int) -> F64 {
  (value / @impact * @amount).ldexp(@exponent + exponent) + 0.0
}

// Sizes a shock so that the series `measured_by` moves by `amount`, in that series' units, in the
// shock's own period. By default, that's the shocked series itself.
pub fn Model.sized_shock(self, shock: Str, amount: F64, measured_by: Str? = none) -> SizedShock
    fails Problem {
  from = position(@order, shock)
  by = position(@order, measured_by else shock)
  if not amount.is_finite() { fail :amount_not_finite }

  asked = Measure { shock, measured_by: @order[by] }
  if by < from { fail :measured_by_earlier(asked) }

  // The fit has already refused any series whose own shock could be rounding.
  impact = @dynamics.impacts[from][by]
  if by > from and impact.abs() <= @impact_error(from, by) { fail :no_immediate_effect(asked) }

  sizing = Sizing.of(amount, impact, @scales[by])
  SizedShock { size: finite(sizing.times(1.0, exponent: 0)) }
}

// Estimates how far rounding could have moved a shock's immediate effect on a later series. An
// effect of 0 seldom comes out as 0, and dividing by what's left would give a size and a sign that
// come from rounding alone.
//
// The effect is the length of that series' surprise along the shock's direction. Rounding changes
// the surprise, and also turns the direction.
fn Model.impact_error(self, shock: Int, series: Int) -> F64 {
  triangle = @regression.triangle
  (own, moved) = (@regression.outcome(shock), @regression.outcome(series))
  errors = @regression.column_errors(centers(@known, @scales, @recent.size + series + 1))
  of_surprise = errors[moved - 1] + mixed_error(triangle.regress(moved, own), errors)
  of_direction = mixed_error(triangle.solve(List.filled(own, 0.0) + [1.0]), errors)
  (of_surprise + of_direction * length_of(triangle.columns[moved][own..]))
    / F64(@regression.degrees_of_freedom()).sqrt()
}

// Returns the rounding in a weighted sum of the first few columns. The constant has none.
fn mixed_error(weights: [F64], errors: [F64]) -> F64 {
  math.sum_of_pairs(
    weights[1..],
    errors[..weights.size - 1],
    (weight, error) => weight.abs() * error,
  )
}
