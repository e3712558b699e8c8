// Eight-bit companding, by the mu-law of ITU-T G.711.
//
// A code is a sign bit, a 3-bit exponent and a 4-bit mantissa, with all of its bits inverted.
must not panic

// Adding this to a magnitude makes each exponent's range begin at a power of two.
const bias = 132
const max_magnitude = 32_767 - bias

pub fn compress(sample: i16) -> u8 {
  // A sample comes back within a thirty-second of its size, plus the smallest step.
  claim (Int(expand(result)) - sample).abs() <= Int(sample).abs() / 32 + 8

  biased = u32(min(Int(sample).abs(), max_magnitude) + bias)
  exponent = biased.bit_width() - 8
  mantissa = Int(biased >> (exponent + 3)) - 16
  sign = if sample < 0 { 128 } else { 0 }
  u8(255 - (sign + 16 * exponent + mantissa))
}

pub fn expand(code: u8) -> i16 {
  bits = 255 - Int(code)
  magnitude = ((bits % 16 * 8 + bias) << (bits / 16 % 8)) - bias
  i16(if bits >= 128 { -magnitude } else { magnitude })
}
