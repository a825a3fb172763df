// Splits a whole among its parts.

// Each share is between 0 and 1, and they add up to 1, give or take 1e-15 for each of them.
pub spec fn make_a_whole(shares: [F64]) -> Bool {
  (every share in shares { 0.0 <= share <= 1.0 })
    and (shares.sum() - 1.0).abs() <= F64(shares.size) * 1e-15
}

// Returns each part's share of their sum, or none if a part isn't finite or they're all 0.
pub fn shares_of(parts: [F64]) -> List<F64>? {
  proved require every part in parts { not (part < 0.0) }

  claim (result is not none)
    == (parts.all(part => part.is_finite()) and parts.any(part => part > 0.0))
  claim if result is some(shares) { shares.size == parts.size and make_a_whole(shares) }
  claim if result is some(shares) {
    every at, part in parts {
      if part == 0.0 { shares[at] == 0.0 }
    }
  }

  // Beside the largest part, the sum can't overflow, and its rounding has a known limit.
  if not parts.all(part => part.is_finite()) { return none }
  top = try parts.find_max_by(part => part)
  if parts[top] == 0.0 { return none }
  weights = parts.map(part => part / parts[top])
  total = weights.sum()
  shares = weights.map(weight => weight / total)

  prove every weight in weights { 0.0 <= weight <= 1.0 }
  prove weights[top] >= 0.5
  proof sum_is_bounded(weights)
  prove 0.5 <= total <= 1e15
  proof shares_add_up(weights, shares, total)
  shares
}

proof fn sum_is_bounded(weights: [F64]) {
  require weights.size <= 1 << 48, every weight in weights { 0.0 <= weight <= 1.0 }

  claim 0.0 <= weights.sum() <= 2.0 * F64(weights.size)
  claim every weight in weights { weight <= weights.sum() }

  if weights.size > 0 { sum_is_bounded(weights[..weights.size - 1]) }
}

// Dividing each weight and then adding is nearly the same as adding and then dividing.
proof fn shares_add_up(weights: [F64], shares: [F64], total: F64) {
  require weights.size <= 1 << 48, every weight in weights { 0.0 <= weight <= 1.0 }
  require 0.5 <= total <= 1e15, weights.sum() <= total, shares.size == weights.size
  require every at, share in shares { identical(share, weights[at] / total) }

  claim (shares.sum() - weights.sum() / total).abs() <= F64(weights.size) * 1e-15

  if weights.size > 0 {
    last = weights.size - 1
    sum_is_bounded(weights[..last])
    prove identical(weights.sum(), weights[..last].sum() + weights[last])
    prove identical(shares.sum(), shares[..last].sum() + shares[last])
    shares_add_up(weights[..last], shares[..last], total)
    one_more_share(shares[..last].sum(), weights[..last].sum(), weights[last], total, last)
  }
}

proof fn one_more_share(shared: F64, weighed: F64, weight: F64, total: F64, count: Int) {
  require 0 <= count <= 1 << 48, 0.5 <= total <= 1e15
  require 0.0 <= weighed <= total, 0.0 <= weight <= 1.0, weighed + weight <= total
  require (shared - weighed / total).abs() <= F64(count) * 1e-15

  claim ((shared + weight / total) - (weighed + weight) / total).abs() <= F64(count + 1) * 1e-15
}
