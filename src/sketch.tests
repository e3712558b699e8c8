// Builds a valid Chip from any generated values, for the other tests.
import ./chip { Chip, Cue, Passage, Sound }

pub data SoundSketch { first: u8, rest: List<u8>, stride: u8, short_by: u8 }
pub data CueSketch { gap: u8, example: u8, gain: u8 }

pub data Sketch {
  examples: List<SoundSketch>,
  passages: List<(u8, SoundSketch)>,  // each with the gap before it
  cues: List<CueSketch>,
  tail: u8,
  background: SoundSketch?,
}

fn SoundSketch.sound(self) -> Sound {
  stride = Int(@stride) % 6 + 1
  codes = [@first] + @rest
  Sound { length: codes.size * stride - Int(@short_by) % stride, stride, codes }
}

// A background has to be long enough to overlap itself.
fn SoundSketch.background(self) -> Sound {
  SoundSketch { ..self, rest: @rest + List.filled_by(39, i => u8.wrap(@first + 37 * i)) }.sound()
}

// The gaps between the cues are multiplied by `spread`.
pub fn Sketch.chip(self, spread: Int = 1) -> Chip {
  examples = @examples.first_items(chip.max_examples).map(example => example.sound())
  var passages = List<Passage>(), end = 0
  for (gap, passage) in @passages {
    passages.push(Passage { start: end + gap, sound: passage.sound() })
    end = passages[passages.size - 1].end()
  }

  var score = List<Cue>(), next = 0
  for cue in @cues {
    if examples.is_empty() { break }
    start = next + cue.gap * spread
    score.push(Cue { start, example: u8(cue.example % examples.size), gain: cue.gain })
    next = start + 1
  }

  background = @background.map(sketch => sketch.background())
  length = max(max(end, next), background?.length else 0) + @tail
  Chip { rate: 1000, length, examples, passages, score, background }
}
