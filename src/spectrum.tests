import random
import ./locomotive { Timbre, Track }

// Follows the definition of a Fourier transform, a frame and a bin at a time.
fn plain_spectrum(sound: [F32], rate: F64, size: Int) -> List<F64> {
  offset = sound.sum(value => F64(value)) / F64(sound.size)
  var energy = List.filled(cells, 0.0)
  for center in 0..sound.size + size / 2 by size / 2 {
    seconds = F64(center) / rate
    slice = [0.025, 0.06, 0.11, 0.18, 0.28].find_where(end => seconds < end) else 5
    for bin in 0..size / 2 {
      band = band_of(F64(bin) * rate / F64(size), rate) else continue
      var real = 0.0, imaginary = 0.0
      for i in 0..size {
        value = sound.get(center - size / 2 + i) else continue
        weighted = (value - offset) * (pi * (F64(i) + 0.5) / F64(size)).sin()
        real += weighted * (tau * F64(bin * i) / F64(size)).cos()
        imaginary += weighted * (tau * F64(bin * i) / F64(size)).sin()
      }

      energy[slice * bands + band] += real * real + imaginary * imaginary
    }
  }

  energy.map(part => 255.0 * (part / energy.sum()).pow(0.25))
}

test "matches a plain Fourier transform" {
  var rng = random.new(1)
  sound = List.filled_by(
    each(2, 31, 224, 225, 1300),
    i => F32(500.0 + 9000.0 * rng.normal() / F64(i + 9)),
  )
  expected = plain_spectrum(sound, 4000.0, 64)
  for k, cell in Analyzer(4000.0).spectrum(sound) { expect (F64(cell) - expected[k]).abs() < 0.51 }
}

test "the bands cover 60 Hz up to half the rate" {
  expect [59.0, 60.0, 1000.0, 3999.0, 4000.0].map(hertz => band_of(hertz, 8000.0))
    == [none, 0, 7, 15, none]
}

fn spectrum_of(timbre: Timbre, level: F64, seed: u64) -> Spectrum {
  var track = Track(11_025, 2500, seed)
  track.add_beat(0, timbre, level)
  Analyzer(11_025.0).spectrum(track.recording().samples.map(sample => F32(sample)))
}

test "a beat is closer to a softer one of its kind than to an equally loud one of another" {
  timbre = each(Timbre.all)
  beat = spectrum_of(timbre, 5000.0, 1)
  to_own_kind = distance(beat, spectrum_of(timbre, 500.0, 2))
  for other in Timbre.all {
    if other != timbre {
      expect distance(beat, spectrum_of(other, 5000.0, 1)) > 2 * to_own_kind
    }
  }
}

test "silence has an empty spectrum" {
  expect Analyzer(8000.0).spectrum(List.filled(each(0, 1, 500), F32(7))) == [0; cells]
}

test "the distance is the sum of the squared differences" (a: Spectrum, b: Spectrum) {
  expect distance(a, b) == List.filled_by(cells, k => (Int(a[k]) - b[k]).pow(2)).sum()
}

expect mean([[0; cells], [255; cells], [9; cells]]) == [88; cells]
