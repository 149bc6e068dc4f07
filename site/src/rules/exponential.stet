// Raises e to a power. The prover can't see inside `F64.exp`, and so couldn't tell that aiming
// never divides by zero. This is plain arithmetic, which it can follow.
pub fn exponential(power: F64) -> F64 {
  claim if 0.0 <= power <= 1.88 { 1.0 <= result <= 6.6 }
  claim if 0.19 <= power <= 41.0 { 1.2 <= result <= 1e18 }

  // A few terms of Taylor's series give the 256th root, which is then squared eight times.
  x = power / 256.0
  root = 1.0 + x * (1.0 + x * (1.0 / 2.0 + x * (1.0 / 6.0 + x * (1.0 / 24.0))))
  sixteenth_power(sixteenth_power(root))
}

fn sixteenth_power(x: F64) -> F64 { square(square(square(square(x)))) }
fn square(x: F64) -> F64 { x * x }
