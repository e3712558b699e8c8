import ./locomotive { Track }

test "the bank's rate is never below the one that's asked for, if the recording's isn't" {
  expect [8000, 22_049, 44_100, 48_000, 96_000].map(rate => Sampler(rate, 11_025).stride)
    == [1, 1, 4, 4, 8]
}

test "at the recording's own rate, the samples are only companded" (
  before: List<i16>,
  one: i16,
  after: List<i16>,
) {
  samples = before + [one] + after
  sound = Sampler(8000, 8000).sound(samples, Span { start: before.size, end: samples.size })
  expect sound.codes == samples[before.size..].map(mulaw.compress)
}

fn tone(hertz: F64) -> List<i16> {
  var track = Track(44_100, 2000)
  track.add_tone(0, 2000, hertz, 10_000.0)
  track.recording().samples
}

test "a low tone is kept, in step with the recording" {
  samples = tone(each(100.0, 1000.0, 3500.0))
  thinned = Sampler(44_100, 11_025).thin(samples, Span { start: 101, end: 1902 })
  expect thinned.size == 451
  for i, value in thinned { expect (value - F32(samples[101 + 4 * i])).abs() < 100.0 }
}

test "a tone that's too high for the bank is removed, and doesn't come back as a lower one" {
  samples = tone(each(6500.0, 10_000.0, 20_000.0))
  thinned = Sampler(44_100, 11_025).thin(samples, Span { start: 101, end: 1902 })
  expect thinned.all(value => value.abs() < 100.0)
}

test "a span may touch both ends of the recording" {
  size = each(1, 4, 5, 100)
  sound =
    Sampler(44_100, 11_025).sound(List.filled(size, i16(32_767)), Span { start: 0, end: size })
  expect sound.length == size and sound.codes.all(code => mulaw.expand(code) > 5000)
}

test "a steady offset stays steady, right to both ends" {
  thinned = Sampler(44_100, 11_025).thin_alone(List.filled(each(1, 5, 100), i16(9000)))
  expect thinned.all(value => value.round() == 9000.0)
}

test "a passage gets just enough samples to keep half of its power" {
  (hertz, peak, stride) = each((8000.0, 9000.0, 4), (8000.0, 11_000.0, 2), (5500.0, 15_000.0, 3))
  var track = Track(44_100, 2000)
  track.add_tone(0, 2000, 900.0, 10_000.0)
  track.add_tone(0, 2000, hertz, peak)
  samples = track.recording().samples.map(sample => sample / 10 + 9000)
  expect Sampler(44_100, 11_025).fit_for(samples, Span { start: 0, end: 2000 }).stride == stride
}
