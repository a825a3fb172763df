// Whether a fitted system settles down.

part of autoregression

// A root of exactly 1 can come out a little under it by rounding. A system whose root really is
// this close to 1 would take hundreds of millions of periods to settle.
const largest_stable_modulus = 0.99999999

// Whether the effects of every shock die away. It's false if rounding leaves that in doubt.
pub fn Model.is_stable(self) -> Bool {
  // This is the limit in README.md. It's written out so that the claim doesn't move with the code.
  claim result
    == every modulus in @root_moduli { modulus <= 0.99999999 and modulus + @root_error < 1.0 }

  @root_moduli.all(modulus => modulus <= largest_stable_modulus and modulus + @root_error < 1.0)
}
