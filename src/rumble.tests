import math { tau }
import ./locomotive { Track }

// How far the rumble that's found in a tone is from that share of the tone, at worst.
fn worst_error(rate: audio.Rate, hertz: F64, share: F64) -> F64 {
  var track = Track(rate, rate / 2 + 7)
  track.add_tone(0, rate / 2 + 7, hertz, 10_000.0, turns: 0.1)
  wave = under(track.recording(), Span { start: 0, end: rate / 2 + 7 }, 3).wave
  errors = List.filled_by(wave.size, i => {
    (wave[i] - share * 10_000.0 * (tau * (hertz * F64(3 * i) / F64(rate) + 0.1)).sin()).abs()
  })

  errors.max_by(error => error) else panic("the span has samples")
}

test "rumble is all that's below 20 Hz, and nothing from 40 Hz up, right to a recording's ends" {
  rate = each(1000, 1999, 11_025, 44_100)
  for hertz in [3.0, 15.0, 20.0] { expect worst_error(rate, hertz, 1.0) < 100.0 }
  for hertz in [40.0, 50.0, 440.0] { expect worst_error(rate, hertz, 0.0) < 100.0 }
}

test "a steady offset is found as it is, however short the recording" (offset: i16, more: u8) {
  recording = Recording {
    rate: each(1000, 44_100, 1_000_000),
    samples: List.filled(1 + Int(more), offset),
  }

  found = under(recording, Span { start: more / 2, end: recording.samples.size }, 1)
  expect found.offset == F32(offset) and found.wave.all(value => value.round() == F32(offset))
}

test "no sound makes the prediction run away" (runs: List<(i16, u8)>, last: i16) {
  samples = runs.flat_map(((level, size)) => List.filled(size, level)) + [last]
  found =
    under(Recording { rate: each(1000, 8000), samples }, Span { start: 0, end: samples.size }, 1)
  expect found.wave.all(value => value.abs() < 4.0 * 32_768.0)
}
