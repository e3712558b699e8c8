import random
import ./locomotive { Track }
import ./wav

fn eight_bit_beats(rate: Int, samples: [u8], rise: F64 = 4.0) -> List<Samples> {
  find(wav.decode(wav.pcm_file(rate, 8, samples)), rise)
}

test "no five stray 8-bit samples are a beat, at any rate or resting level" (seed: u64) {
  var rng = random.new(seed)
  rate = [1000, 4000, 8000, 11_025, 16_000, 44_100, 96_000][rng.below(7)]
  resting = 1 + rng.below(254)
  var samples = List.filled(rate / 5, u8(resting))
  (first, spread) = (rng.below(2) * rng.below(rate / 10), [5, 10, rate / 50][rng.below(3)])
  for _ in 0..5 {
    samples[first + rng.below(spread)] = u8(resting - 1 + 2 * rng.below(2))
  }

  expect eight_bit_beats(rate, samples, each(4.0, 1.0)) == []
}

test "in 8-bit hiss of any faint level, just the beats are found, even quiet ones" (seed: u64) {
  var rng = random.new(seed)
  rate = [8000, 11_025, 22_050, 44_100][rng.below(4)]
  var track = Track(rate, 2 * rate, seed)
  track.add_hiss(20.0 + 60.0 * rng.float())
  starts = [rate / 4, rate + rng.below(rate / 2)]
  for start in starts {
    track.add_beat(start, :bright, level: 512.0 * F64(10).pow(rng.float()))
  }

  found = eight_bit_beats(rate, track.eight_bit_samples())
  expect found.size == 2
  for i, start in starts { expect (found[i] - start).abs() <= rate / 500 }
}

test "a deep thump of a few 8-bit steps is a beat, though the filters hear little of it" {
  rate = each(8000, 44_100)
  var track = Track(rate, rate)
  track.add_ring(rate / 2, 60.0, 4.0 * 256.0, 0.04, turns: 0.25)
  [start] = eight_bit_beats(rate, track.eight_bit_samples()) else panic("one beat")
  expect (start - rate / 2).abs() <= rate / 1000
}

test "with more than eight bits, a click as small as an 8-bit step is still a beat" {
  var samples = List.filled(8000, i16(0))
  samples[2600] = 256
  expect find(wav.decode(wav.file_of(Recording { rate: 8000, samples })), 4.0) == [2600]
}
