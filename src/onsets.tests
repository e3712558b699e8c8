import ./locomotive { Timbre, Track }

const usual_rise = 4.0

fn expect_near(found: [Samples], starts: [Int], tolerance: Int) {
  expect found.size == starts.size
  for i, start in starts { expect (found[i] - start).abs() <= tolerance }
}

test "a sharp beat in a quiet recording is found on its very sample" {
  rate = each(8000, 22_050, 44_100, 96_000)
  starts = [rate / 10 + 1, rate / 2 + 17, rate - 3]
  var track = Track(rate, rate * 3 / 2)
  timbre = each(Timbre.all)
  for start in starts { track.add_beat(start, timbre) }
  expect find(track.recording(), usual_rise) == starts
}

test "a beat may start on the first sample, or just after it" {
  start = each(0, 1, 30, 200)
  var track = Track(16_000, 8000)
  track.add_beat(start, :bright)
  expect find(track.recording(), usual_rise) == [start]
}

test "loud and soft beats are found to within 2 ms through rumble, hiss and hum" {
  var track = Track(22_050, 66_150, seed: u64(each(1..6)))
  track.add_steady_noise(40.0, 1500.0)
  track.add_steady_noise(10_000.0, 200.0)
  track.add_tone(0, 66_150, 50.0, 1000.0)
  starts = List.filled_by(10, i => 3000 + 6011 * i)
  for i, start in starts {
    track.add_beat(start, Timbre.all[i % 3], level: if i % 2 == 0 { 7000.0 } else { 3000.0 })
  }

  expect_near(find(track.recording(), usual_rise), starts, 44)
}

test "twenty beats a second are told apart" {
  var track = Track(22_050, 24_000)
  starts = List.filled_by(20, i => 1000 + 1103 * i)
  for start in starts { track.add_beat(start, :short) }
  expect_near(find(track.recording(), usual_rise), starts, 5)
}

// The window blurs a rise, so a large one hides a small one from a little further away.
table Pair          | first: F64 | second: F64 | gap_ms: Int | found_ms: List<Int> {
  echo_is_hidden    | 12.0       | 6.0         | 30          | [0]
  equals_are_heard  | 8.0        | 8.0         | 35          | [0, 35]
  echo_is_heard     | 12.0       | 6.0         | 40          | [0, 40]
  lead_in_is_hidden | 6.0        | 12.0        | 30          | [30]
  lead_in_is_heard  | 6.0        | 12.0        | 50          | [0, 50]
}

test "of two rises close together, only the larger counts" (pair: Pair) {
  steps = [(Size(8000), pair.first), (Size(8000 + 16 * pair.gap_ms), pair.second)]
  found = find(locomotive.staircase(16_000, 16_000, steps), usual_rise)
  expect_near(found, pair.found_ms.map(ms => 8000 + 16 * ms), 32)
}

test "a beat is found on either side of the seam between two tasks" {
  seam = hops_per_task * audio.samples_in(hop_ms, 4000)
  start = seam + each(-25, -1, 0, 1, 25)
  var track = Track(4000, seam + 2000)
  track.add_steady_noise(2000.0, 20.0)
  track.add_beat(start, :bright)
  expect find(track.recording(), usual_rise) == [start]
}

test "steady sounds have no beats" {
  for size in [0, 1, 39, 8000] {
    for level in [i16(0), 9000] {
      expect find(Recording { rate: 8000, samples: List.filled(size, level) }, usual_rise) == []
    }
  }

  var track = Track(16_000, 160_000)
  track.add_steady_noise(each(40.0, 800.0, 8000.0), 2000.0)
  expect find(track.recording(), usual_rise) == []
}

test "silence has no beat, however small a rise is asked for" {
  silence = Recording { rate: 8000, samples: List.filled(800, i16(0)) }
  for power in -300..=2 { expect find(silence, F64(10).powi(power)) == [] }
}

test "the starts rise and are inside the recording, whatever it holds" (runs: List<(i16, u8)>) {
  samples = runs.flat_map(((level, size)) => List.filled_by(size, i => level / i16(1 + i % 3)))
  starts = find(Recording { rate: 1000, samples }, 0.5)
  for i, start in starts {
    expect start < samples.size and (i == 0 or starts[i - 1] < start)
  }
}
