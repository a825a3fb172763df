// Whether a fitted system settles down.

part of autoregression

// A root of exactly 1 can come out a little under it by rounding. A system whose root really is
// this close to 1 would take hundreds of millions of periods to settle.
const largest_stable_modulus = 0.99999999

// Whether the effects of every shock die away.
pub fn Model.is_stable(self) -> Bool {
  @root_moduli.all(modulus => modulus <= largest_stable_modulus)
}
