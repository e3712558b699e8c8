// Describes a beat by its spectrum, so that beats can be compared whatever their loudness.
import math { pi, tau }

const bands = 16

// A beat's spectrum is taken in six slices of time, so a short beat differs from a long one. These
// are the seconds at which the later five begin.
const slice_starts: [F64; 5] = [0.025, 0.06, 0.11, 0.18, 0.28]
const cells = bands * (slice_starts.size + 1)

// Each cell's share of the beat's energy. It holds the fourth root, times 255, so that the quiet
// bands count too, as they do to the ear.
pub type Spectrum = [u8; cells]

pub const max_distance = cells * 255 * 255
pub type Distance = Int where 0 <= it <= max_distance

pub spec fn squared_difference(a: Spectrum, b: Spectrum) -> Int { sum_of_squares(a, b, cells) }

// The sum of the squared differences between the first `count` cells.
spec fn sum_of_squares(a: Spectrum, b: Spectrum, count: Int) -> Int {
  if not (0 < count <= cells) { return 0 }
  difference = Int(a[count - 1]) - Int(b[count - 1])
  sum_of_squares(a, b, count - 1) + difference * difference
}

pub inline fn distance(a: Spectrum, b: Spectrum) -> Distance {
  claim result == squared_difference(a, b)

  var total: i32 = 0
  for k in 0..cells {
    invariant 0 <= total <= k * 255 * 255
    invariant total == sum_of_squares(a, b, k)

    difference = i32(a[k]) - i32(b[k])
    total += difference * difference
  }

  total
}

// The spectrum whose squared distances from these add up to the least.
pub fn mean(spectra: [Spectrum]) -> Spectrum {
  require spectra.size > 0

  var totals = [0; cells]
  for one in spectra {
    for k in 0..cells { totals[k] += one[k] }
  }

  var center: Spectrum = [0; cells]
  for k, total in totals { center[k] = u8((total + spectra.size / 2) / spectra.size) }
  center
}

const min_frame_seconds = 0.016
const lowest_hertz = 60.0  // Below this there's only wind and rumble.

// This many frames are transformed side by side, one in each lane of a vector.
const lanes = 8
type Lanes = [F32; lanes]

pub type Analyzer {
  rate: F64,
  window: List<F32>,           // as long as a frame, which is a power of two
  twiddles: List<(F32, F32)>,  // the cosine and sine of half a turn, in a frame's steps
  bin_bands: List<Size?>,      // the band of each bin, in the order that `transform` leaves them
}

pub fn Analyzer.new(rate: F64) -> Analyzer {
  var bits = 1
  while F64(1 << bits) < min_frame_seconds * rate { bits += 1 }
  size = 1 << bits
  window = List.filled_by(size, i => F32((pi * (F64(i) + 0.5) / F64(size)).sin()))
  twiddles = List.filled_by(size / 2, i => {
    angle = -tau * F64(i) / F64(size)
    (F32(angle.cos()), F32(angle.sin()))
  })

  bin_bands =
    List.filled_by(size, i => band_of(F64(reverse_bits(i, bits)) * rate / F64(size), rate))
  Analyzer { rate, window, twiddles, bin_bands }
}

fn reverse_bits(n: Size, bits: Int) -> Size { Int(u64(n).reverse_bits() >> (64 - bits)) }

// The bands are evenly spaced on the mel scale.
fn band_of(hertz: F64, rate: F64) -> Size? {
  if not (lowest_hertz <= hertz < rate / 2.0) { return none }
  share = (mel(hertz) - mel(lowest_hertz)) / (mel(rate / 2.0) - mel(lowest_hertz))
  (share * F64(bands)).floor().to_int_clamped(0, bands - 1)
}

fn mel(hertz: F64) -> F64 { (1.0 + hertz / 700.0).ln() }

pub simd fn Analyzer.spectrum(self, sound: [F32]) -> Spectrum {
  // Frames overlap by half, and the first is centered on the start, so each sample counts equally.
  size = @window.size
  hop = size / 2
  frames = sound.size.ceil_div(hop) + 1
  offset = math.sum(sound) / F32(max(sound.size, 1))
  var padded = List.filled((frames.round_up(lanes) + 1) * hop, F32(0))
  for i, value in sound { padded[hop + i] = value - offset }

  var energy = [F32(0); cells]
  var real = List.filled(size, [F32(0); lanes]), imaginary = List.filled(size, [F32(0); lanes])
  for first in 0..frames by lanes {
    for i, weight in @window {
      for k in 0..lanes { real[i][k] = weight * padded[(first + k) * hop + i] }
    }

    imaginary.fill([0.0; lanes])
    transform(edit real, edit imaginary, @twiddles)

    var powers = [[F32(0); lanes]; bands]
    for i, bin_band in @bin_bands {
      band = bin_band else continue
      for k in 0..lanes {
        powers[band][k] += real[i][k] * real[i][k] + imaginary[i][k] * imaginary[i][k]
      }
    }

    for k in 0..lanes {
      slice = slice_starts.count(start => start <= F64((first + k) * hop) / @rate)
      for band in 0..bands { energy[slice * bands + band] += powers[band][k] }
    }
  }

  shares_of(energy)
}

fn shares_of(energy: [F32; cells]) -> Spectrum {
  var shares: Spectrum = [0; cells]
  total = math.sum(energy)
  if total == 0.0 { return shares }
  for k, part in energy {
    shares[k] = u8((255.0 * (part / total).sqrt().sqrt()).round().to_int_clamped(0, 255))
  }

  shares
}

// A fast Fourier transform in place, which leaves bin n at the index whose bits are n's reversed.
simd fn transform(edit real: [Lanes], edit imaginary: [Lanes], twiddles: [(F32, F32)]) {
  require imaginary.size == real.size, real.size == 2 * twiddles.size

  var half = twiddles.size, twiddle_step = 1
  while half >= 1 {
    for block in 0..real.size by 2 * half {
      for i in 0..half {
        (cosine, sine) = twiddles[i * twiddle_step]
        (low, high) = (block + i, block + i + half)
        (a, b, c, d) = (real[low], imaginary[low], real[high], imaginary[high])
        for k in 0..lanes { real[low][k] = a[k] + c[k] }
        for k in 0..lanes { imaginary[low][k] = b[k] + d[k] }
        for k in 0..lanes {
          real[high][k] = (a[k] - c[k]) * cosine - (b[k] - d[k]) * sine
        }

        for k in 0..lanes {
          imaginary[high][k] = (a[k] - c[k]) * sine + (b[k] - d[k]) * cosine
        }
      }
    }

    half /= 2
    twiddle_step *= 2
  }
}
