// Tails of probability distributions.

pub type Coverage = F64 where 0.0 < it < 1.0

// Returns how many standard deviations on each side of its mean hold this share of a normal
// distribution.
pub fn normal_half_width(coverage: Coverage) -> F64 {
  // No float below 1 is close enough to it to need 9.
  var low = 0.0, high = 9.0
  for _ in 0..64 {
    middle = (low + high) / 2.0
    if (middle / F64(2).sqrt()).erfc() > 1.0 - coverage { low = middle } else { high = middle }
  }

  high
}

// Returns the probability that a variable with an F distribution exceeds `statistic`. A small one
// keeps its digits, since it isn't found by subtracting from 1.
pub fn f_tail(statistic: F64, numerator_degrees: Int, denominator_degrees: Int) -> F64 {
  require statistic.is_finite(), statistic >= 0.0, numerator_degrees > 0, denominator_degrees > 0

  a = F64(denominator_degrees) / 2.0
  b = F64(numerator_degrees) / 2.0
  x = (a / b) / (a / b + statistic)
  rest = statistic / (a / b + statistic)
  if x < (a + 1.0) / (a + b + 2.0) {
    incomplete_beta(a, b, x, rest)
  } else {
    1.0 - incomplete_beta(b, a, rest, x)
  }
}

// The continued fraction needs about the square root of a or b in terms.
const max_terms = 1_000_000

// The regularized incomplete beta function, by its continued fraction (DLMF 8.17.22), which
// converges quickly for an x below the mean. `rest` is 1 - x, without the rounding.
fn incomplete_beta(a: F64, b: F64, x: F64, rest: F64) -> F64 {
  log_beta = a.ln_gamma() + b.ln_gamma() - (a + b).ln_gamma()
  front = (a * x.ln() + b * rest.ln() - log_beta).exp() / a

  // This is Lentz's method, which tracks the ratios of successive numerators and denominators.
  var fraction = 1.0, numerators = 1.0, denominators = F64.infinity()
  for at in 1..=max_terms {
    m = F64(at / 2)
    top = if at % 2 == 0 { m * (b - m) } else { -(a + m) * (a + b + m) }
    term = top * x / ((a + F64(at - 1)) * (a + F64(at)))
    numerators = 1.0 + term / numerators
    denominators = 1.0 + term / denominators
    change = numerators / denominators
    fraction *= change
    if at % 2 == 1 and change.is_near(1.0, 1e-15) { return front / fraction }
  }

  panic("the continued fraction always converges")
}
