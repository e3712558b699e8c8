import ./locomotive { Track }

// The bank keeps one sample in four of a 44,100 Hz recording, as it does by default.
fn measured(track: Track, starts: [Samples], passages: [Span] = []) -> List<Beat> {
  recording = track.recording()
  measure(recording, starts, passages, Sampler(recording.rate, 11_025))
}

test "a beat lasts until the next one or the end, and for 400 ms at most" {
  beats = measured(Track(44_100, 90_000), [3, 17_642, 35_282, 52_923, 89_000])
  expect beats.map(beat => beat.span.length()) == [17_639, 17_640, 17_640, 17_640, 1000]
}

// 40 ms is 1764 samples.
test "a passage covers a beat if it overlaps its first 40 ms, and otherwise ends it" {
  (start, end, is_covered, length) = each(
    (0, 1000, false, 9000),
    (0, 1001, true, 9000),
    (2763, 3000, true, 9000),
    (2764, 3000, false, 1764),
    (9999, 10_000, false, 8999),
  )

  [beat] = measured(Track(44_100, 10_000), [1000], [Span { start, end }]) else panic("one beat")
  expect beat.is_covered == is_covered and beat.span.length() == length
}

test "a tone is measured at its own pitch and time, whatever the recording's rate" {
  rate = each(11_025, 44_100, 88_200)

  // From 120 to 170 ms is in the fourth slice, and 1,100 Hz is in the seventh band.
  var track = Track(rate, rate / 2)
  track.add_tone(rate * 12 / 100, rate * 17 / 100, 1100.0, 8000.0)
  expect measured(track, [0])[0].spectrum.find_max_by(cell => cell) == 3 * 16 + 6
}

test "a beat's level is that of its first 40 ms, whatever the recording's rate" {
  rate = each(11_025, 44_100, 88_200)
  var track = Track(rate, rate / 5)
  track.add_tone(0, rate / 50, 500.0, 2000.0)
  track.add_tone(rate / 24, rate / 5, 500.0, 20_000.0)
  expect (measured(track, [0])[0].level - 1000.0).abs() < 10.0
}

test "a steady offset adds nothing to a beat's level, and a silent beat still has one" {
  offset = each(i16(0), 9000)
  var track = Track(11_025, 2000)
  track.add_tone(0, 1000, 500.0, 1000.0 * F64(2).sqrt())
  samples = track.recording().samples.map(sample => sample + offset)
  beats = measure(Recording { rate: 11_025, samples }, [0, 1000], [], Sampler(11_025, 11_025))
  expect beats.map(beat => beat.level.round()) == [1000.0, 1.0]
}

test "a covered beat is no louder than the last clear one, or else the first" {
  var track = Track(44_100, 5 * 4410)
  for i, peak in [9000.0, 2000.0, 4000.0, 9000.0, 1000.0] {
    track.add_tone(4410 * i, 4410 * (i + 1), 500.0, peak * F64(2).sqrt())
  }

  passages = [Span { start: 0, end: 4410 }, Span { start: 3 * 4410, end: 5 * 4410 }]
  beats = measured(track, List.filled_by(5, i => Samples(4410 * i)), passages)
  expect beats.map(beat => (beat.level / 100.0).round()) == [20.0, 20.0, 40.0, 40.0, 10.0]
}

test "only strong rumble is taken out of a beat's sound, and not a thump or a steady offset" {
  (wind, is_changed) = each((0.0, false), (1000.0, false), (5000.0, true))
  var track = Track(8000, 8000)
  track.add_ring(4000, 40.0, 8000.0, 0.04, turns: each(0.0, 0.25))
  track.add_tone(0, 8000, 15.0, wind)
  samples = track.recording().samples.map(sample => sample + 9000)
  heard =
    hear(Recording { rate: 8000, samples }, Span { start: 4000, end: 5000 }, Sampler(8000, 8000))
  expect (heard.sound != samples[4000..5000].map(sample => F32(sample))) == is_changed
}
