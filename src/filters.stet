// Splits a recording into four frequency bands, which are filtered side by side in one vector.
import math { pi }
import ./audio { Rate }

pub const bands = 4
pub type PerBand = [F32; bands]

const centers: [F64; bands] = [250.0, 700.0, 2000.0, 5500.0]
const highest_center = 0.35  // as a share of the sample rate

// Added to each band's power, so that a few stray bits in digital silence count for nothing.
pub const power_floor: F32 = 4.0

// At a lower rate the upper bands are moved down, and get narrower.
pub fn has_room_for_all(rate: Rate) -> Bool { centers[bands - 1] <= highest_center * F64(rate) }

// A band-pass filter, and then a high-pass one that keeps rumble and whistles out of the bands
// above them. A second band-pass filter would do that too, but would blur the start of a beat.
pub type Filters { band_pass: Biquad, high_pass: Biquad, pub readonly settling_time: Size }

pub fn Filters.new(rate: Rate) -> Filters {
  var band_pass = Biquad {}, high_pass = Biquad {}
  for band, center in centers {
    angle = 2.0 * pi * min(center / F64(rate), highest_center)
    width = angle.sin() / 2.0
    band_pass.set(band, [width, 0.0, -width], angle, width)

    corner = 0.6 * angle
    gain = (1.0 + corner.cos()) / 2.0
    high_pass.set(band, [gain, -2.0 * gain, gain], corner, 0.7 * corner.sin())
  }

  Filters { band_pass, high_pass, settling_time: audio.samples_in(20, rate) }
}

// Grows with the band's width.
pub fn Filters.width(self, band: Size) -> F32 { @band_pass.forward[0][band] }

pub type RunningFilters {
  filters: Filters,
  offset: F32,  // taken from each sample, so that a DC offset doesn't jolt the filters at the start
  band_pass: State = State {},
  high_pass: State = State {},
}

pub fn RunningFilters.new(filters: Filters, resting_level: i16) -> RunningFilters {
  RunningFilters { filters, offset: F32(resting_level) }
}

pub inline fn RunningFilters.next(edit self, sample: i16) -> PerBand {
  passed = @band_pass.next(@filters.band_pass, [F32(sample) - @offset; bands])
  @high_pass.next(@filters.high_pass, passed)
}

pub simd fn RunningFilters.mean_power(edit self, samples: [i16]) -> PerBand {
  var total = [F32(0); bands]
  for sample in samples {
    output = @next(sample)
    for band in 0..bands { total[band] += output[band] * output[band] }
  }

  @band_pass.flush_if_faint()
  @high_pass.flush_if_faint()
  for edit power in total { power = power / F32(samples.size) + power_floor }
  total
}

// The coefficients of a second-order filter for each band.
type Biquad { forward: [PerBand; 3] = [[0.0; bands]; 3], back: [PerBand; 2] = [[0.0; bands]; 2] }

// Gives one band these zeros, and poles at that angle in radians per sample.
fn Biquad.set(edit self, band: Size, zeros: [F64; 3], angle: F64, damping: F64) {
  for i, zero in zeros { @forward[i][band] = F32(zero / (1.0 + damping)) }
  @back[0][band] = F32(2.0 * angle.cos() / (1.0 + damping))
  @back[1][band] = F32((damping - 1.0) / (1.0 + damping))
}

type State { near: PerBand = [0.0; bands], far: PerBand = [0.0; bands] }

inline fn State.next(edit self, filter: Biquad, input: PerBand) -> PerBand {
  var output = [F32(0); bands]
  for k in 0..bands {
    output[k] = filter.forward[0][k] * input[k] + @near[k]
    @near[k] = filter.forward[1][k] * input[k] + @far[k] + filter.back[0][k] * output[k]
    @far[k] = filter.forward[2][k] * input[k] + filter.back[1][k] * output[k]
  }

  output
}

// In silence the state would sink into subnormal floats, which are many times slower.
inline fn State.flush_if_faint(edit self) {
  for k in 0..bands {
    if @near[k].abs() + @far[k].abs() < 1e-6 { (@near[k], @far[k]) = (0.0, 0.0) }
  }
}
