// Measures the power of a sound.

// The mean square of a sound, without any steady offset.
pub fn power_of(sound: [F32]) -> F32 {
  // A sum of F32s is rounded, and would leave some power in a tenth that's only an offset.
  power_about(sound, sound.sum(value => F64(value)) / F64(sound.size))
}

// The mean square of a sound's distance from that offset.
pub fn power_about(sound: [F32], offset: F64) -> F32 {
  F32(sound.sum(value => (value - offset).powi(2)) / F64(sound.size))
}
