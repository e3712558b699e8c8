import random
import ./locomotive { Track, loudness }
import ./mixer { played }
import ./packer { Settings, TooLarge, pack }

pub fn all_of(samples: [i16]) -> Excerpt {
  in_context(samples, Span { start: 0, end: samples.size })
}

pub fn sound_of(cutter: Sampler, excerpt: Excerpt) -> Sound {
  cutter.compand(cutter.thin(excerpt), excerpt.span.length())
}

test "the bank's rate is never below the one that's asked for, if the recording's isn't" {
  expect [8000, 22_049, 44_100, 48_000, 96_000].map(rate => Sampler(rate, 11_025).stride)
    == [1, 1, 4, 4, 8]
}

test "at the recording's own rate, the samples are only companded" (
  before: List<i16>,
  one: i16,
  after: List<i16>,
) {
  samples = before + [one] + after
  sound = sound_of(
    Sampler(8000, 8000),
    in_context(samples, Span { start: before.size, end: samples.size }),
  )
  expect sound.codes == samples[before.size..].map(mulaw.compress)
}

fn tone(hertz: F64) -> List<i16> {
  var track = Track(44_100, 2000)
  track.add_tone(0, 2000, hertz, 10_000.0)
  track.recording().samples
}

test "a low tone is kept, in step with the recording" {
  samples = tone(each(100.0, 1000.0, 3500.0))
  thinned = Sampler(44_100, 11_025).thin(in_context(samples, Span { start: 101, end: 1902 }))
  expect thinned.size == 451
  for i, value in thinned { expect (value - F32(samples[101 + 4 * i])).abs() < 100.0 }
}

test "a tone that's too high for the bank is removed, and doesn't come back as a lower one" {
  samples = tone(each(6500.0, 10_000.0, 20_000.0))
  thinned = Sampler(44_100, 11_025).thin(in_context(samples, Span { start: 101, end: 1902 }))
  expect thinned.all(value => value.abs() < 100.0)
}

test "a span may touch both ends of the recording" {
  size = each(1, 4, 5, 100)
  sound = sound_of(Sampler(44_100, 11_025), all_of(List.filled(size, i16(32_767))))
  expect sound.length == size and sound.codes.all(code => mulaw.expand(code) > 5000)
}

test "a steady offset stays steady, right to both ends" {
  thinned = Sampler(44_100, 11_025).thin(all_of(List.filled(each(1, 5, 100), i16(9000))))
  expect thinned.all(value => value.round() == 9000.0)
}

fn stride_for(samples: [i16]) -> Stride {
  Sampler(44_100, 11_025).fit_for(all_of(samples), 44_100).stride
}

test "a passage gets just enough samples to keep half of its power" {
  (hertz, peak, stride) = each((8000.0, 9000.0, 4), (8000.0, 11_000.0, 2), (5500.0, 15_000.0, 3))
  var track = Track(44_100, 2000)
  track.add_tone(0, 2000, 900.0, 10_000.0)
  track.add_tone(0, 2000, hertz, peak)
  samples = track.recording().samples.map(sample => sample / 10 + 9000)
  expect stride_for(samples) == stride
}

test "tenths don't drift at a rate that ten doesn't divide, and any rest joins the last" {
  ends = [1, 2204, 2205, 5000].map(length => tenths(length, 11_025).map(tenth => tenth.end))
  expect ends == [[1], [2204], [1103, 2205], [1103, 2205, 3308, 5000]]
}

// With nine other tenths at 10,000, one has half of the mean power at 6,882.
test "a tenth only has to be kept if it has half of the passage's mean power" {
  (peak, stride) = each((6850.0, 4), (6910.0, 2))
  var track = Track(44_100, 44_100)
  track.add_tone(0, 4410, 7000.0, peak)
  track.add_tone(4410, 44_100, 700.0, 10_000.0)
  expect stride_for(track.recording().samples) == stride
}

test "a silent passage needs no higher rate, whatever its offset" (offset: i16) {
  expect stride_for(List.filled(20_000, offset)) == 4
}

test "a whistle's short high note is heard, and so is the long low one after it" {
  var track = Track(44_100, 220_500)
  track.add_tone(44_100, 66_150, 7000.0, 16_000.0)
  track.add_tone(66_150, 198_450, 700.0, 8000.0)
  recording = track.recording()
  marked = [Span { start: 44_100, end: 198_450 }]
  output = played(pack(recording, [], marked, Settings { memory: 1 << 20, bank_rate: 11_025 }))
  for (from, to) in [(44_100, 66_150), (66_150, 198_450)] {
    expect (loudness(output[from..to]) - loudness(recording.samples[from..to])).abs() < 3.0
  }

  expect pack(recording, [], marked, Settings {
    memory: 65_536,
    bank_rate: 11_025,
  }) fails TooLarge { passages: 77_184, .. }
}

fn variance(values: [F64]) -> F64 {
  mean = values.sum() / F64(values.size)
  values.sum(value => (value - mean).powi(2)) / F64(values.size)
}

// Whether the whole stretch, and each loud tenth of a second in it, still has half of its power.
fn keeps_enough(own: [i16], rate: Rate, thinned: [F32], stride: Int) -> Bool {
  count = max(10 * own.size / rate, 1)
  var recorded = List.filled(count, List<F64>()), kept = List.filled(count, List<F64>())
  for at, sample in own {
    tenth = min(10 * at / rate, count - 1)
    recorded[tenth].push(F64(sample))
    if at % stride == 0 { kept[tenth].push(thinned[at / stride]) }
  }

  whole = variance(recorded.flat_map(tenth => tenth))
  for i, tenth in recorded {
    if variance(tenth) >= whole / 2.0 and variance(kept[i]) < variance(tenth) / 2.0 { return false }
  }

  variance(kept.flat_map(tenth => tenth)) >= whole / 2.0
}

test "any tune gets the lowest rate that keeps half of each loud tenth, and of the whole" (
  seed: u64,
) {
  var rng = random.new(seed)
  rate = [11_025, 16_000, 22_050][rng.below(3)]
  span = Span { start: rng.below(rate / 10), end: rate / 7 + rng.below(rate / 2) }
  var track = Track(rate, span.end), at = span.start
  while at < span.end {
    end = min(at + 1 + rng.below(rate / 5), span.end)
    hertz = 200.0 * (0.45 * F64(rate) / 200.0).pow(rng.float())
    track.add_tone(at, end, hertz, 2000.0 + 12_000.0 * rng.float())
    at = end
  }

  samples = track.recording().samples
  own = samples[span.start..]
  settings = Settings { memory: 65_536, bank_rate: 4000 }
  cutters = List.filled_by(rate / 4000, i => Sampler(rate, rate / (i + 1)))
  lowest = cutters.last_where(cutter => {
    keeps_enough(own, rate, cutter.thin(in_context(samples, span)), cutter.stride)
  })

  expect pack(track.recording(), [], [span], settings).passages[0].sound
    == lowest.map(cutter => sound_of(cutter, in_context(samples, span)))

  lowest_alone =
    cutters.last_where(cutter => keeps_enough(own, rate, cutter.thin(all_of(own)), cutter.stride))
  expect pack(track.recording(), [], [], settings, span).background
    == lowest_alone.map(cutter => sound_of(cutter, all_of(own)))
}
