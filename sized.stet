// Sizes a shock in the user's own units, and traces what follows.

part of autoregression

// A shock that moves its measuring series by a stated amount in its own period.
pub type SizedShock {
  // In standard deviations, with its sign.
  pub readonly size: F64,
}
  claim @size.is_finite()

// The size is amount / impact * 2^exponent. It's kept in parts, since it can be too small for a
// float when the moves that it causes aren't.
type Sizing { amount: F64, impact: F64, exponent: Int }

// `impact` is how far one standard deviation moves the measuring series, which has this scale.
fn Sizing.of(amount: F64, impact: F64, scale: Scale) -> Sizing {
  (wanted, wanted_exponent) = amount.frexp()
  (usual, usual_exponent) = impact.frexp()
  Sizing {
    amount: wanted,
    impact: usual,
    exponent: wanted_exponent - usual_exponent - scale.exponent,
  }
}

// Returns value * 2^exponent times the size. Dividing first turns the impact itself into exactly
// the amount, and adding 0 keeps a fall from turning a zero into -0.
fn Sizing.times(self, value: F64, exponent: Int) -> F64 {
  (value / @impact * @amount).ldexp(@exponent + exponent) + 0.0
}

// Sizes a shock so that the series `measured_by` moves by `amount`, in that series' units, in the
// shock's own period. By default, that's the shocked series itself.
pub fn Model.sized_shock(self, shock: Str, amount: F64, measured_by: Str? = none) -> SizedShock
    fails Problem {
  from = position(@order, shock)
  by = position(@order, measured_by else shock)
  if not amount.is_finite() { fail :amount_not_finite }
  if by < from {
    fail :measured_by_earlier(Measure { shock, measured_by: @order[by] })
  }

  sizing = Sizing.of(amount, @dynamics.impacts[from][by], @scales[by])
  SizedShock { size: finite(sizing.times(1.0, exponent: 0)) }
}
