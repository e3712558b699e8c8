// Makes up recordings whose beats are known, for the other tests.
import math { tau }
import random
import ./audio { Rate, Recording }

// A beat is a burst of noise through a low-pass filter, which dies away.
pub table Timbre | cutoff: F64 | decay_seconds: F64 {
  dull           | 400.0       | 0.05
  bright         | 6000.0      | 0.05
  short          | 1500.0      | 0.012
}

pub type Track { rate: Rate, signal: List<F64>, rng: random.Rng }

pub fn Track.new(rate: Rate, length: Size, seed: u64 = 1) -> Track {
  Track { rate, signal: List.filled(length, 0.0), rng: random.new(seed) }
}

// Adds low-pass noise, whose RMS at each sample after `start` is `level(seconds)`.
fn Track.add_noise(edit self, start: Size, length: Size, cutoff: F64, level: fn(F64) -> F64) {
  keep = (-tau * cutoff / F64(@rate)).exp()
  var noise = 1.0
  for i in 0..min(length, @signal.size - start) {
    @signal[start + i] += noise * level(F64(i) / F64(@rate))
    noise = keep * noise + (1.0 - keep * keep).sqrt() * (@rng.float() - 0.5) * F64(12).sqrt()
  }
}

pub fn Track.add_beat(edit self, start: Size, timbre: Timbre, level: F64 = 5000.0) {
  decay = timbre.decay_seconds
  @add_noise(start, @rate * 2 / 5, timbre.cutoff, seconds => level * (-seconds / decay).exp())
}

pub fn Track.add_steady_noise(edit self, cutoff: F64, level: F64) {
  @add_noise(0, @signal.size, cutoff, _ => level)
}

// Unlike steady noise, it has a normal distribution, so a few samples are much larger.
pub fn Track.add_hiss(edit self, level: F64) {
  for at in 0..@signal.size { @signal[at] += level * @rng.normal() }
}

pub fn Track.add_tone(edit self, start: Size, end: Size, hertz: F64, peak: F64, turns: F64 = 0.0) {
  for at in start..end {
    @signal[at] += peak * (tau * hertz * F64(at - start) / F64(@rate) + tau * turns).sin()
  }
}

// Adds a tone that dies away. It begins at its peak, or so many turns later.
pub fn Track.add_ring(edit self, start: Size, hertz: F64, peak: F64, decay: F64, turns: F64 = 0.0) {
  for i in 0..min(@rate * 2 / 5, @signal.size - start) {
    seconds = F64(i) / F64(@rate)
    @signal[start + i] += peak * (-seconds / decay).exp() * (tau * (hertz * seconds + turns)).cos()
  }
}

// A steady chord, with a tone in each band, that grows louder by so many decibels at each step.
pub fn staircase(rate: Rate, length: Size, steps: [(Size, F64)]) -> Recording {
  var track = Track(rate, length)
  for hertz in [250.0, 700.0, 2000.0, 5500.0] { track.add_tone(0, length, hertz, 300.0) }
  for (start, decibels) in steps {
    for at in start..length { track.signal[at] *= F64(10).pow(decibels / 20.0) }
  }

  track.recording()
}

pub fn Track.recording(self) -> Recording {
  samples = @signal.map(value => i16(value.round().to_int_clamped(-32_768, 32_767)))
  Recording { rate: @rate, samples }
}

// As an 8-bit WAV file holds them.
pub fn Track.eight_bit_samples(self) -> List<u8> {
  @recording().samples.map(sample => u8((Int(sample) + 32_768 + 128) / 256))
}

// The samples' energy, in decibels.
pub fn loudness(samples: [i16]) -> F64 {
  10.0 * F64(samples.sum(sample => Int(sample) * sample)).log10()
}
