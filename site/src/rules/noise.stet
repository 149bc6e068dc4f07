// Returns a number from 0 up to 1 that looks random, but is always the same for the same `seed` and
// `salt`. So a show looks the same each time, and can be played backward.
pub fn noise(seed: Int, salt: Int = 0) -> F64 {
  claim 0.0 <= result < 1.0

  var bits = (u32.wrap(seed) *% 0x9e3779b1) ^ (u32.wrap(salt) *% 0x85ebca6b)
  bits = (bits ^ (bits >> 16)) *% 0x7feb352d
  bits = (bits ^ (bits >> 15)) *% 0x846ca68b
  F64(bits ^ (bits >> 16)) / 4294967296.0
}
