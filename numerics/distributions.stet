// Tails of probability distributions.

pub type Coverage = F64 where 0.0 < it < 1.0

// Returns how many standard deviations on each side of its mean hold this share of a normal
// distribution.
pub fn normal_half_width(coverage: Coverage) -> F64 {
  // No float below 1 is close enough to it to need 9.
  var low = 0.0, high = 9.0
  for _ in 0..64 {
    middle = (low + high) / 2.0
    if (middle / F64(2).sqrt()).erfc() > 1.0 - coverage { low = middle } else { high = middle }
  }

  high
}
