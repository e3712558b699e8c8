import math { tau }
import random
import ./audio { Rate, Samples }
import ./chip { Chip }
import ./locomotive { Track, loudness }
import ./mixer { played }
import ./packer { Settings, pack }

// How far the rumble that's found in a tone is from that share of the tone, at worst.
fn worst_error(rate: Rate, hertz: F64, share: F64) -> F64 {
  var track = Track(rate, rate / 2 + 7)
  track.add_tone(0, rate / 2 + 7, hertz, 10_000.0, turns: 0.1)
  wave = under(track.recording(), Span { start: 0, end: rate / 2 + 7 }, 3).wave
  errors = List.filled_by(wave.size, i => {
    (wave[i] - share * 10_000.0 * (tau * (hertz * F64(3 * i) / F64(rate) + 0.1)).sin()).abs()
  })

  errors.max_by(error => error) else panic("the span has samples")
}

test "rumble is all that's below 20 Hz, and nothing from 40 Hz up, right to a recording's ends" {
  rate = each(1000, 1999, 11_025, 44_100)
  for hertz in [3.0, 15.0, 20.0] { expect worst_error(rate, hertz, 1.0) < 100.0 }
  for hertz in [40.0, 50.0, 440.0] { expect worst_error(rate, hertz, 0.0) < 100.0 }
}

test "a steady offset is found as it is, however short the recording" (offset: i16, more: u8) {
  recording = Recording {
    rate: each(1000, 44_100, 1_000_000),
    samples: List.filled(1 + Int(more), offset),
  }

  found = under(recording, Span { start: more / 2, end: recording.samples.size }, 1)
  expect found.offset == F32(offset) and found.wave.all(value => value.round() == F32(offset))
}

test "no sound makes the prediction run away" (runs: List<(i16, u8)>, last: i16) {
  samples = runs.flat_map(((level, size)) => List.filled(size, level)) + [last]
  found =
    under(Recording { rate: each(1000, 8000), samples }, Span { start: 0, end: samples.size }, 1)
  expect found.wave.all(value => value.abs() < 4.0 * 32_768.0)
}

// The loudness of the 40 ms from `start`, through a fourth-order high-pass filter at 100 Hz.
fn heard_loudness(samples: [i16], start: Size, rate: Rate) -> F64 {
  var sound = samples[max(start - rate / 10, 0)..start + rate / 25].map(sample => F64(sample))
  step = math.tau * 100.0 / F64(rate)
  for damping in [0.765, 1.848] {
    var low = 0.0, band = 0.0
    for edit value in sound {
      low += step * band
      value -= low + damping * band
      band += step * value
    }
  }

  10.0 * sound.last_items(rate / 25).sum(value => value * value).log10()
}

test "equal beats in a gust of wind play as loud as the others" {
  times = List.filled_by(600, i => Samples(11_025 + 22_050 * i))
  var track = Track(44_100, 300 * 44_100)
  for start in times { track.add_beat(start, :bright, level: 2000.0) }

  // These two add up to 15 Hz, which swells to 10,000 and dies away.
  track.add_tone(4 * 44_100, 6 * 44_100, 15.25, 5000.0, turns: -0.25)
  track.add_tone(4 * 44_100, 6 * 44_100, 14.75, 5000.0, turns: 0.25)
  settings = Settings { memory: each(8192, 65_536), bank_rate: 11_025 }
  output = played(pack(track.recording(), times, [], settings))
  heard = times.map(start => heard_loudness(output, start, 44_100))
  usual = heard[12..].sum() / 588.0
  for level in heard { expect (level - usual).abs() < 2.0 }
}

// Adds two tones from 3 Hz up to 20 Hz, each with an amplitude of 100 to 10,000.
fn add_wind(edit track: Track, length: Size, edit rng: random.Rng) {
  for _ in 0..2 {
    peak = 100.0 * F64(100).pow(rng.float())
    track.add_tone(0, length, 3.0 + 17.0 * rng.float(), peak, turns: rng.float())
  }
}

// Packs a recording with just one example, or with room for all of them.
fn packed_in(recording: Recording, times: [Samples], is_tight: Bool) -> Chip {
  settings = Settings { memory: if is_tight { 0 } else { 1 << 20 }, bank_rate: 11_025 }
  pack(recording, times, [], settings) catch least {
    pack(recording, times, [], Settings { ..settings, memory: least.needed() })
  }
}

test "in any wind that's too low to hear, each beat plays as loud as it would sound without" (
  seed: u64,
  is_tight: Bool,
) {
  var rng = random.new(seed)
  rate = [8000, 11_025, 24_000][rng.below(3)]
  (first, gap) = (rng.below(rate / 10), rate / 20 + rng.below(rate / 3))
  times = List.filled_by(6, i => Samples(first + gap * i))
  var track = Track(rate, first + 6 * gap)
  for start in times {
    track.add_ring(start, 250.0 + 1000.0 * rng.float(), 1000.0 + 5000.0 * rng.float(), 0.02)
  }

  calm = track.recording().samples
  add_wind(edit track, calm.size, edit rng)
  output = played(packed_in(track.recording(), times, is_tight), 10)
  for start in times {
    expect (heard_loudness(output, 10 * start, rate) - heard_loudness(calm, start, rate)).abs()
      < 1.5
  }
}

test "a deep thump's gain matches its loudness, with or without wind, on any example" (
  seed: u64,
  is_windy: Bool,
) {
  var rng = random.new(seed)
  (first, gap) = (rng.below(800), 1200 + rng.below(2000))
  times = List.filled_by(6, i => Samples(first + gap * i))
  var track = Track(8000, first + 6 * gap - 1)  // The last is the shortest, so it's the example.
  for start in times {
    hertz = [40.0, 40.0, 45.0, 60.0, 100.0, 500.0][rng.below(6)]
    track.add_ring(start, hertz, 2000.0 + 8000.0 * rng.float(), 0.04, turns: rng.float())
  }

  calm = track.recording().samples
  if is_windy { add_wind(edit track, calm.size, edit rng) }
  for cue in packed_in(track.recording(), times, true).score {
    wanted = loudness(calm[cue.start..][..320]) - loudness(calm[times[5]..][..320])
    expect (0.3763 * F64(Int(cue.gain) - 128) - wanted).abs() < 2.0
  }
}
