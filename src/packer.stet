// Turns a recording and its beats into a bank and a score that fit the chip.
import ./audio { Rate, Recording, Samples, Span }
import ./beats { Beat }
import ./chip { Chip, Passage, Sound }
import ./groups
import ./image
import ./sampler { BankRate, Excerpt, Sampler }

pub data Settings { memory: Size, bank_rate: BankRate }

// The bytes that the smallest possible image would need for each of its parts.
pub data TooLarge { score: Size, passages: Size, background: Size, smallest_example: Size }

pub fn TooLarge.needed(self) -> Int {
  image.frame_size + @score + @passages + @background + @smallest_example
}

// The starts and the marked passages have to be in order, and inside the recording.
pub fn pack(
  recording: Recording,
  starts: [Samples],
  marked: [Span],
  settings: Settings,
  background_span: Span? = none,
) -> Chip fails TooLarge {
  proved require audio.are_in_order(marked)

  // The whole image fits.
  claim if succeeds { image.size_of(result) <= settings.memory }

  // The score has every beat, on its own sample, and nothing else.
  claim if succeeds {
    result.rate == recording.rate and result.length == recording.samples.size
  }

  claim if succeeds { result.score.size == starts.size }
  claim if succeeds {
    every i, cue in result.score { cue.start == starts[i] }
  }

  // Each marked passage is stored whole, in its own place, with its own sound.
  claim if succeeds { result.passages.size == marked.size }
  claim if succeeds {
    every i, passage in result.passages {
      passage.start == marked[i].start and passage.end() == marked[i].end
    }
  }

  claim if succeeds {
    cutter = Sampler(recording.rate, settings.bank_rate)
    every i, passage in result.passages {
      passage_at(recording, marked[i], cutter) == passage.sound
    }
  }

  // The background is stored whole, and only if it was asked for.
  claim if succeeds {
    if background_span is some(span) {
      cutter = Sampler(recording.rate, settings.bank_rate)
      result.background?.length == span.length()
        and result.background == cut_background(recording, span, cutter)
    } else {
      result.background is none
    }
  }

  // Each example is the sound of a real beat.
  claim if succeeds {
    cutter = Sampler(recording.rate, settings.bank_rate)
    measured = beats.measure(recording, starts, marked, cutter)
    any sources: List<Size> {
      are_cut_from(result.examples, recording, measured, sources, cutter)
    }
  }

  // Each cue names the example that's closest to its beat, judged by the bytes that are stored.
  claim if succeeds {
    cutter = Sampler(recording.rate, settings.bank_rate)
    measured = beats.measure(recording, starts, marked, cutter)
    stored = beats.stored_spectra(result.examples, result.rate)
    every i, cue in result.score { groups.is_closest(measured[i].spectrum, stored, cue.example) }
  }

  cutter = Sampler(recording.rate, settings.bank_rate)
  measured = beats.measure(recording, starts, marked, cutter)
  passages = cut_passages(recording, marked, cutter)
  background = background_span.map(span => cut_background(recording, span, cutter))
  candidates = fit_to_store(measured)

  // Nothing else is ever dropped to save memory, so the examples get what's left.
  least = TooLarge {
    score: image.score_size(starts),
    passages: passages.sum(passage => image.passage_size(passage.sound)),
    background: image.background_size(background),
    smallest_example: sizes_of(measured, candidates, cutter).min() else 0,
  }

  if least.needed() > settings.memory { fail least }
  budget = settings.memory - image.frame_size - least.score - least.passages - least.background
  sources = choose_sources(measured, candidates, cutter, budget)
  examples = cut_examples(recording, measured, sources, cutter)
  score = beats.score(measured, sources, beats.stored_spectra(examples, recording.rate))

  // The score takes just the bytes that were planned for it.
  prove score.map(cue => Int(cue.start)) == starts
  Chip {
    rate: recording.rate,
    length: recording.samples.size,
    examples,
    passages,
    score,
    background,
  }
}

// The sound of a marked place. It's optional so that a claim can ask about any place.
fn passage_at(recording: Recording, span: Span, cutter: Sampler) -> Sound? {
  excerpt = sampler.in_context(recording.samples, span)
  fitted = cutter.fit_for(excerpt, recording.rate)
  fitted.compand(fitted.thin(excerpt), span.length())
}

// The same for a beat, whose sound is its own samples, less any strong rumble.
fn example_at(recording: Recording, span: Span, cutter: Sampler) -> Sound? {
  cutter.compand(beats.hear(recording, span, cutter).sound, span.length())
}

// Whether the examples are the sounds of the beats at these positions, in the same order. None of
// them may be covered, unless all beats are.
spec fn are_cut_from(
  examples: [Sound],
  recording: Recording,
  measured: [Beat],
  sources: [Size],
  cutter: Sampler,
) -> Bool {
  examples.size == sources.size
    and may_be_stored(measured, sources)
    and every number, at in sources {
      example_at(recording, measured[at].span, cutter) == examples[number]
    }
}

spec fn may_be_stored(measured: [Beat], positions: [Size]) -> Bool {
  every at in positions {
    at < measured.size and (not measured[at].is_covered or measured.all(beat => beat.is_covered))
  }
}

fn cut_passages(recording: Recording, marked: [Span], cutter: Sampler) -> List<Passage> {
  claim result.size == marked.size
  claim every i, passage in result {
    passage.start == marked[i].start and passage.end() == marked[i].end
  }

  claim every i, passage in result { passage_at(recording, marked[i], cutter) == passage.sound }

  marked.map(span => Passage {
    start: span.start,
    sound: cut_to_fit(sampler.in_context(recording.samples, span), recording.rate, cutter),
  })
}

fn cut_background(recording: Recording, span: Span, cutter: Sampler) -> Sound {
  claim result.length == span.length()

  cut_to_fit(sampler.alone(recording.samples, span), recording.rate, cutter)
}

// Returns a passage or a background, at the rate that it needs.
fn cut_to_fit(excerpt: Excerpt, rate: Rate, cutter: Sampler) -> Sound {
  fitted = cutter.fit_for(excerpt, rate)
  fitted.compand(fitted.thin(excerpt), excerpt.span.length())
}

fn cut_examples(
  recording: Recording,
  measured: [Beat],
  sources: [Size],
  cutter: Sampler,
) -> List<Sound> {
  proved require may_be_stored(measured, sources)

  claim are_cut_from(result, recording, measured, sources, cutter)
  claim result.sum(sound => 5 + sound.codes.size)
    == sources.sum(at => size_at(measured, at, cutter))

  sources.map(at => {
    span = measured[at].span
    cutter.compand(beats.hear(recording, span, cutter).sound, span.length())
  })
}

// Returns the positions of the beats that may become examples. A covered one has some of a whistle
// in it, so it's only used if there's no other kind.
fn fit_to_store(measured: [Beat]) -> List<Size> {
  claim may_be_stored(measured, result)

  all = List.filled_by(measured.size, at => Size(at))
  if measured.all(beat => beat.is_covered) { return all }
  all.filter(at => not measured[at].is_covered)
}

// Returns the positions of the candidates that become examples.
fn choose_sources(
  measured: [Beat],
  candidates: [Size],
  cutter: Sampler,
  budget: Size,
) -> List<Size> {
  proved require may_be_stored(measured, candidates)

  claim may_be_stored(measured, result)
  claim result.sum(at => size_at(measured, at, cutter)) <= budget

  sizes = sizes_of(measured, candidates, cutter)
  spectra = candidates.map(at => measured[at].spectrum)
  chosen = groups.choose(spectra, sizes, budget, chip.max_examples)
  chosen.map(at => candidates[at])
}

// Returns the bytes that each of these beats would take as an example.
fn sizes_of(measured: [Beat], positions: [Size], cutter: Sampler) -> List<Size> {
  claim result.size == positions.size
  claim every i, size in result { size == size_at(measured, positions[i], cutter) }

  positions.map(at => image.example_size(measured[at].span.length(), cutter.stride))
}

spec fn size_at(measured: [Beat], at: Int, cutter: Sampler) -> Int {
  beat = measured.get(at) else return 0
  5 + (beat.span.end - beat.span.start).ceil_div(cutter.stride)
}
