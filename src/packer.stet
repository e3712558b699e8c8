// Turns a recording and its beats into a bank and a score that fit the chip.
import ./audio { Recording, Samples }
import ./beats { Beat }
import ./chip { Chip, Passage }
import ./groups
import ./image
import ./sampler { BankRate, Sampler, Span }

pub data Settings { memory: Size, bank_rate: BankRate }

// The bytes that the smallest possible image would need for each of its parts.
pub data TooLarge { score: Size, passages: Size, smallest_example: Size }

pub fn TooLarge.needed(self) -> Int { image.frame_size + @score + @passages + @smallest_example }

// The starts and the marked passages have to be in order, and inside the recording.
pub fn pack(recording: Recording, starts: [Samples], marked: [Span], settings: Settings) -> Chip
    fails TooLarge {
  // The whole image fits.
  claim if succeeds { image.size_of(result) <= settings.memory }

  // The score has every beat, on its own sample, and nothing else.
  claim if succeeds { result.score.size == starts.size }
  claim if succeeds {
    every i, cue in result.score { cue.start == starts[i] }
  }

  // Each marked passage is stored whole, in its own place.
  claim if succeeds { result.passages.size == marked.size }
  claim if succeeds {
    every i, passage in result.passages {
      passage.start == marked[i].start and passage.end() == marked[i].end
    }
  }

  cutter = Sampler(recording.rate, settings.bank_rate)
  measured = beats.measure(recording, starts, marked, cutter)
  candidates = fit_to_store(measured)
  sizes = candidates.map(beat => image.example_size(beat.span.length(), cutter.stride))
  passages = cut_passages(recording, marked, cutter)

  // No beat or passage is ever dropped to save memory, so the examples get what they leave.
  least = TooLarge {
    score: image.score_size(starts),
    passages: passages.sum(passage => image.passage_size(passage.sound)),
    smallest_example: sizes.min() else 0,
  }

  if least.needed() > settings.memory { fail least }
  budget = settings.memory - image.frame_size - least.score - least.passages
  chosen = groups.choose(candidates.map(beat => beat.spectrum), sizes, budget, chip.max_examples)
  examples = chosen.map(at => candidates[at])
  sounds = examples.map(beat => cutter.sound(recording.samples, beat.span))
  score = beats.score(measured, examples)

  // The examples and the score take just the bytes that were planned for them.
  prove sounds.map(sound => 5 + sound.codes.size) == chosen.map(at => Int(sizes.get(at) else 0))
  prove score.map(cue => Int(cue.start)) == starts
  Chip { rate: recording.rate, length: recording.samples.size, examples: sounds, passages, score }
}

fn cut_passages(recording: Recording, marked: [Span], cutter: Sampler) -> List<Passage> {
  claim result.size == marked.size
  claim every i, passage in result {
    passage.start == marked[i].start and passage.end() == marked[i].end
  }

  marked.map(span => Passage { start: span.start, sound: cutter.sound(recording.samples, span) })
}

// Returns the beats that may become examples. A covered one has some of a whistle in it, so it's
// only used if there's no other kind.
fn fit_to_store(measured: [Beat]) -> List<Beat> {
  clear = measured.filter(beat => not beat.is_covered)
  if clear.is_empty() { measured } else { clear }
}
