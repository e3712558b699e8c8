// Turns a recording and its beats into a bank and a score that fit the chip.
import ./audio { Recording, Samples }
import ./beats { Beat }
import ./chip { Chip }
import ./groups
import ./image
import ./sampler { BankRate, Sampler }

pub data Settings { memory: Size, bank_rate: BankRate }

// The least memory that would do, in bytes, and what it would hold.
pub data TooLarge { score: Size, smallest_example: Size }

pub fn TooLarge.needed(self) -> Int { image.frame_size + @score + @smallest_example }

// The starts have to rise, and to be inside the recording.
pub fn pack(recording: Recording, starts: [Samples], settings: Settings) -> Chip fails TooLarge {
  cutter = Sampler(recording.rate, settings.bank_rate)
  measured = beats.measure(recording, starts, cutter)
  sizes = measured.map(beat => image.example_size(beat.span.length(), cutter.stride))

  // No beat is ever dropped to save memory, so the examples get what the score leaves.
  least = TooLarge { score: image.score_size(starts), smallest_example: sizes.min() else 0 }
  if least.needed() > settings.memory { fail least }
  budget = settings.memory - image.frame_size - least.score

  spectra = measured.map(beat => beat.spectrum)
  examples =
    groups.choose(spectra, sizes, budget, chip.max_examples).sorted().map(at => measured[at])
  Chip {
    rate: recording.rate,
    length: recording.samples.size,
    examples: examples.map(beat => cutter.sound(recording.samples, beat.span)),
    passages: [],
    score: beats.score(measured, examples),
  }
}
