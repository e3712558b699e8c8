import ./audio { Rate }
import ./locomotive { Timbre, Track, loudness }
import ./mixer { played }
import ./mulaw
import ./onsets
import ./spectrum

const starts: List<Samples> = List.filled_by(12, i => 501 + 2000 * i + i * i % 7)

// This begins in the tail of beat 6, and covers beats 7 and 8.
const whistle = Span { start: 13_500, end: 17_500 }

// Three kinds of beat take turns, and the later six are half as loud.
fn engine() -> Track {
  var track = Track(8000, 24_600)
  for i, start in starts {
    track.add_beat(start, Timbre.all[i % 3], level: if i < 6 { 6000.0 } else { 3000.0 })
  }

  track
}

fn packed(track: Track, memory: Size, marked: [Span] = [], background_span: Span? = none) -> Chip {
  pack(track.recording(), starts, marked, Settings { memory, bank_rate: 8000 }, background_span)
}

test "with room for three examples, each kind of beat gets its own" {
  contents = packed(engine(), 6500)
  expect contents.examples.size == 3
  expect contents.score[..3].map(cue => cue.example).sorted() == [0, 1, 2]
  for i, cue in contents.score { expect cue.example == contents.score[i % 3].example }
}

test "each example is a real beat, companded" {
  samples = engine().recording().samples
  for example in packed(engine(), each(2200, 6500, 100_000)).examples {
    expect starts.any(start => {
      samples[start..].first_items(example.length).map(mulaw.compress) == example.codes
    })
  }
}

test "each beat is rebuilt about as loud as it was" {
  (original, rebuilt) = (engine().recording().samples, played(packed(engine(), 6500)))
  expect rebuilt.size == original.size
  for start in starts {
    expect (loudness(rebuilt[start..][..320]) - loudness(original[start..][..320])).abs() < 1.0
  }
}

test "after a trip through the chip, each beat is heard on its original sample" {
  found = onsets.find(engine().recording(), 4.0)
  expect found == starts

  contents = image.decode(image.encode(packed(engine(), each(2200, 6500, 100_000))))
  expect onsets.find(Recording { rate: 8000, samples: played(contents) }, 4.0) == starts
}

test "no stored example is closer to a beat than the one that it plays" {
  samples = engine().recording().samples
  contents = packed(engine(), each(4500, 6500, 11_000))
  analyzer = spectrum.Analyzer(8000.0)
  stored = contents.examples.map(sound => analyzer.spectrum(mixer.expand(sound).map(x => F32(x))))
  for i, cue in contents.score {
    beat = samples[cue.start..starts.get(i + 1) else samples.size]
    heard = analyzer.spectrum(beat.map(x => F32(x)))
    expect stored.find_min_by(example => spectrum.distance(heard, example)) == Int(cue.example)
  }
}

// Companding changes a quiet sound's spectrum the most.
test "in a quiet recording, each beat plays the example that's closest as it's stored" {
  times = List.filled_by(24, i => Samples(1000 * i))
  var track = Track(8000, 24_000)
  for i, start in times {
    track.add_beat(start, Timbre.all[i % 3], level: 20.0 + 5.0 * F64(i))
  }

  recording = track.recording()
  contents = pack(recording, times, [], Settings { memory: 9000, bank_rate: 8000 })

  analyzer = spectrum.Analyzer(8000.0)
  stored = contents.examples.map(sound => analyzer.spectrum(mixer.expand(sound).map(x => F32(x))))
  for cue in contents.score {
    heard = analyzer.spectrum(recording.samples[cue.start..][..1000].map(x => F32(x)))
    expect stored.find_min_by(example => spectrum.distance(heard, example)) == Int(cue.example)
  }
}

// Beats at uneven times, one of them before a long silence, and a whistle from 0.95 to 1.2 s.
fn uneven_engine(rate: Rate) -> (Recording, List<Samples>, Span) {
  times = [3, 130, 700, 810, 1000, 1260, 1390, 1470].map(ms => Samples(ms * rate / 1000 + 1))
  passage = Span { start: 95 * rate / 100 + 1, end: 12 * rate / 10 }
  var track = Track(rate, 16 * rate / 10)
  for i, start in times {
    track.add_beat(start, Timbre.all[i % 3], 6000.0 - 500.0 * F64(i))
  }

  track.add_tone(passage.start, passage.end, 900.0, 12_000.0)
  (track.recording(), times, passage)
}

fn whole_sample(value: F32) -> i16 { i16(value.round().to_int_clamped(-32_768, 32_767)) }

// This works out each beat from NOTES.md, and finds each example's beat by its stored bytes.
test "in a thinned bank, each beat plays the closest stored beat, at its own loudness" {
  (rate, bank_rate, stride) = each((44_100, 11_025, 4), (48_000, 7000, 6))
  (recording, times, passage) = uneven_engine(rate)
  contents = pack(recording, times, [passage], Settings { memory: each(5500, 9000), bank_rate })

  cutter = Sampler(rate, bank_rate)
  spans = List.filled_by(times.size, i => {
    next = if i == 3 { passage.start } else { times.get(i + 1) else recording.samples.size }
    Span { start: times[i], end: min(next, times[i] + rate * 2 / 5) }
  })

  sources = contents.examples.map(example => {
    spans.find_where(
      span => sampler.sound_of(cutter, sampler.all_of(recording.samples[span.start..span.end]))
        == example
    ) else panic("each example is a real beat")
  })

  expect 2 <= sources.size < 7 and not sources.has(4)
  expect contents.examples.all(example => example.stride == stride)

  thinned = spans.map(span => cutter.thin(sampler.all_of(recording.samples[span.start..span.end])))
  spectra = thinned.map(sound => spectrum.Analyzer(F64(rate) / F64(stride)).spectrum(sound))
  levels = thinned.map(sound => {
    attack = sound[..rate / 25 / stride]
    offset = attack.sum() / F32(attack.size)
    loudness(attack.map(value => whole_sample(value - offset)))
  })

  for i, cue in contents.score {
    closest = sources.find_min_by(at => spectrum.distance(spectra[i], spectra[at]))
    expect cue.start == times[i] and closest == Int(cue.example)

    // The whistle covers beat 4, which is held to the loudness of beat 3.
    wanted = levels[if i == 4 { 3 } else { i }] - levels[sources[cue.example]]
    expect (0.3763 * F64(Int(cue.gain) - 128) - wanted).abs() < 0.19  // half a step
  }
}

// A longer sound beside it may count as rumble, which is found from around the beat.
test "the millisecond on each side of a beat doesn't change its sound, spectrum or level" (
  before: [i16; 50],
  after: [i16; 50],
) {
  var track = Track(44_100, 2000)
  track.add_beat(0, :short, level: 300.0)
  own = track.recording().samples
  apart = Recording { rate: 44_100, samples: List.filled(50, i16(0)) + own + [i16(0); 50] }
  crowded = Recording { rate: 44_100, samples: before + own + after }

  cutter = Sampler(44_100, 11_025)
  expect beats.measure(crowded, [50, 2050], [], cutter)[0]
    == beats.measure(apart, [50, 2050], [], cutter)[0]

  marked = [Span { start: 0, end: 50 }, Span { start: 2050, end: 2100 }]
  settings = Settings { memory: 1000, bank_rate: 11_025 }
  expect pack(crowded, [50], marked, settings).examples
    == pack(apart, [50], marked, settings).examples
}

test "the memory that a refusal asks for is just enough" {
  marked = [whistle][..each(0, 1)]
  _ = packed(engine(), 0, marked) catch least {
    expect packed(engine(), least.needed() - 1, marked) fails TooLarge { .. }
    expect image.encode(packed(engine(), least.needed(), marked)).size == least.needed()
    return
  }

  panic("nothing fits in no memory")
}

type BitOfMemory = Int where 0 <= it <= 1500

test "any recording either fits or is refused" (runs: List<(i16, u8)>, memory: BitOfMemory) {
  samples = runs.flat_map(((level, size)) => List.filled_by(size, i => level / i16(1 + i % 3)))
  recording = Recording { rate: each(1000, 8000), samples }
  found = onsets.find(recording, 1.0)
  contents = pack(recording, found, [], Settings { memory, bank_rate: 4000 }) catch least {
    expect least.needed() > memory
    return
  }

  expect image.encode(contents).size <= memory
  expect contents.score.map(cue => cue.start) == found
}

test "the bank stops at the 256 examples that a cue can name" {
  set_time_limit(120s)
  var track = Track(1000, 300 * 20)
  track.add_steady_noise(400.0, 3000.0)
  many = List.filled_by(300, i => Samples(20 * i))
  expect pack(track.recording(), many, [], Settings {
    memory: 1 << 20,
    bank_rate: 4000,
  }).examples.size == 256
}

fn whistling_engine() -> Track {
  var track = engine()
  track.add_tone(whistle.start, whistle.end, 900.0, 15_000.0)
  track
}

test "a whistle keeps its own sound at any speed, however tight the memory" {
  original = whistling_engine().recording().samples[whistle.start..whistle.end]
  speed = each(50, 100, 300)
  output = played(packed(whistling_engine(), each(5200, 100_000), [whistle]), speed)
  expect output[whistle.start * 100 / speed..][..original.size]
    == original.map(sample => mulaw.expand(mulaw.compress(sample)))
}

test "no example has any of the whistle" {
  without = engine().recording().samples.map(mulaw.compress)
  examples = packed(whistling_engine(), 100_000, [whistle]).examples
  expect examples.size == 10 and examples.all(example => without.contains(example.codes))
}

test "at a lower speed the engine runs on after the whistle, and no louder" {
  contents = packed(whistling_engine(), 100_000, [whistle])
  expect contents.score.map(cue => cue.start) == starts

  output = played(contents, 50)
  uncovered = output[2 * starts[8]..][..320]
  expect (loudness(uncovered) - loudness(output[2 * starts[6]..][..320])).abs() < 1.0
}

test "a recording that's marked throughout is played as it is" {
  contents = packed(engine(), 100_000, [Span { start: 0, end: 24_600 }])
  expect contents.score.map(cue => cue.start) == starts
  expect played(contents)
    == engine().recording().samples.map(sample => mulaw.expand(mulaw.compress(sample)))
}

test "in a thinned bank, a whistle keeps its pitch and its place at any speed" {
  var track = Track(44_100, 20_000)
  passage = Span { start: 5001, end: 15_002 }
  track.add_tone(passage.start, passage.end, 900.0, 12_000.0)
  contents = pack(track.recording(), [], [passage], Settings { memory: 4000, bank_rate: 11_025 })

  speed = each(50, 100, 300)
  start = passage.start * 100 / speed
  output = played(contents, speed)
  expect output[..start].all(x => x == 0) and output[start + passage.length()..].all(x => x == 0)

  // It's off by over 1500 if it's one sample early or late. The filter rounds off its two ends.
  original = track.recording().samples[passage.start..passage.end]
  for age in 8..original.size - 8 {
    expect (Int(output[start + age]) - original[age]).abs() < 700
  }
}

test "in a thinned bank, no trace of a whistle gets into the example before it" {
  var track = Track(44_100, 12_000)
  track.add_beat(1000, :short)
  passage = Span { start: 8820, end: 12_000 }
  settings = Settings { memory: 8000, bank_rate: 11_025 }
  without = pack(track.recording(), [1000], [passage], settings)
  track.add_tone(passage.start, passage.end, 900.0, 20_000.0)
  expect pack(track.recording(), [1000], [passage], settings).examples == without.examples
}

test "a marked squeal that's too high for the bank's rate is still heard" {
  var track = Track(44_100, 4410)
  track.add_tone(0, 4410, 7000.0, 10_000.0)
  marked = [Span { start: 0, end: 4410 }]
  contents = pack(track.recording(), [], marked, Settings { memory: 5000, bank_rate: 11_025 })
  expect (loudness(played(contents)) - loudness(track.recording().samples)).abs() < 3.0
}

// The filter may take 3 dB, and the mixer's straight lines almost 5 dB more.
test "a marked tone keeps its sound, whatever its pitch and the bank's rate" {
  (rate, bank_rate) = each((44_100, 11_025), (48_000, 4000), (96_000, 11_025))
  for hertz in 250..=20_000 by 250 {
    var track = Track(rate, 2000)
    track.add_tone(0, 2000, F64(hertz), 10_000.0)
    marked = [Span { start: 200, end: 1800 }]
    contents = pack(track.recording(), [], marked, Settings { memory: 2000, bank_rate })
    (original, rebuilt) =
      (copy track.recording().samples[200..1800], copy played(contents)[200..1800])
    expect (loudness(rebuilt) - loudness(original)).abs() < 8.0

    // Any other sound would add to this difference.
    difference = List.filled_by(1600, at => original[at] - rebuilt[at])
    expect loudness(difference) < loudness(original) - 3.0
  }
}

test "the background stays whole however tight the memory, and the examples get the rest" {
  memory = each(2200, 6500, 100_000)
  contents = packed(engine(), memory + 905, background_span: Span { start: 1500, end: 2400 })
  expect contents.background?.codes == engine().recording().samples[1500..2400].map(mulaw.compress)
  expect Chip { ..contents, background: none } == packed(engine(), memory)
}

test "a background gets the rate that a mark would" {
  (hertz, stride) = each((900.0, 4), (7000.0, 2), (15_000.0, 1))
  var track = Track(44_100, 6000)
  track.add_tone(0, 6000, hertz, 1000.0)
  span = Span { start: 500, end: 5500 }
  settings = Settings { memory: 8000, bank_rate: 11_025 }
  expect pack(track.recording(), [], [span], settings).passages[0].sound.stride == stride
  expect pack(track.recording(), [], [], settings, span).background?.stride == stride
}

test "in a thinned bank, no trace of the sounds beside the background gets into it" {
  var track = Track(44_100, 7000)
  track.add_steady_noise(500.0, 100.0)
  span = Span { start: 1000, end: 6000 }
  settings = Settings { memory: 8000, bank_rate: 11_025 }
  without = pack(track.recording(), [], [], settings, span)
  track.add_tone(0, span.start, 900.0, 20_000.0)
  track.add_beat(span.end, :bright)
  expect without.background?.stride == 4
  expect pack(track.recording(), [], [], settings, span) == without
}
