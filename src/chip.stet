// What the chip holds: a bank of sounds, and a score that says when to play them.
import ./audio { Rate, Samples }

// A beat's number is one byte.
pub const max_examples = 256

// A sound keeps one sample for every so many of the recording's.
pub type Stride = Int where 1 <= it <= 255

pub data Sound {
  length: Samples,  // how many of the recording's samples it lasts
  stride: Stride,
  codes: List<u8>,  // mu-law
} where length >= 1 and codes.size == length.ceil_div(stride)

// Each step of a gain is a sixteenth of a doubling, which is about 0.38 dB.
pub const gain_steps_per_doubling = 16
pub const unit_gain = 128

// One beat of the score.
pub data Cue { start: Samples, example: u8, gain: u8 }

// A marked passage isn't among the examples, so no cue can name its sound.
pub data Passage { start: Samples, sound: Sound }

pub fn Passage.end(self) -> Int { @start + @sound.length }

pub data Chip {
  rate: Rate,
  length: Samples,
  examples: List<Sound>,
  passages: List<Passage>,
  score: List<Cue>,
  background: Sound? = none,
}
  where examples.size <= max_examples
    and passages_fit(passages, length)
    and cues_fit(score, examples.size, length)
    and background_fits(background, rate, length)

// How many samples the background's repeats overlap by.
pub fn background_overlap(rate: Rate) -> Samples { audio.samples_in(20, rate) }

// Whether any background has room for an overlap at each end, and is no longer than the recording.
pub fn background_fits(background: Sound?, rate: Rate, length: Samples) -> Bool {
  sound = background else return true
  2 * background_overlap(rate) <= sound.length <= length
}

// Whether the passages are in order, apart, and inside the recording.
pub fn passages_fit(passages: [Passage], length: Samples) -> Bool {
  passages.size <= length
    and passages.all(passage => passage.end() <= length)
    and every i in 1..passages.size { passages[i - 1].end() <= passages[i].start }
}

// Whether the cues are in order, inside the recording, and name examples that exist.
pub fn cues_fit(score: [Cue], example_count: Size, length: Samples) -> Bool {
  score.all(cue => cue.start < length and cue.example < example_count)
    and every i in 1..score.size { score[i - 1].start < score[i].start }
}
