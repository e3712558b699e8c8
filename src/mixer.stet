// Plays a chip, with integers alone.
//
// A sound is always played one sample per sample, so the wheel speed only moves its start. A beat
// fades out as its example ends, or once the next beat has begun. While a passage sounds the beats
// are silent, since it has the ones that were recorded with it.
import ./audio { Samples }
import ./chip { Chip, Sound }
import ./mulaw

// A percentage of the recorded wheel speed.
pub type Speed = Int where 1 <= it <= 10_000
pub const original_speed = 100

// A position in the output, which is longest at the lowest speed.
pub type Time = Int where 0 <= it <= 1 << 40

const min_fade_ms = 20
const block_size = 16_384

// 2 to the power of n/16, times 2^14.
const gain_mantissas: [u16; chip.gain_steps_per_doubling] = [
  16_384, 17_109, 17_867, 18_658, 19_484, 20_347, 21_247, 22_188,
  23_170, 24_196, 25_268, 26_386, 27_554, 28_774, 30_048, 31_379,
]

// A gain's factor has this many bits after the point.
const factor_bits = 14 + chip.unit_gain / chip.gain_steps_per_doubling

fn factor_of(gain: u8) -> Int {
  Int(gain_mantissas[gain % chip.gain_steps_per_doubling]) << (gain / chip.gain_steps_per_doubling)
}

// One playing of one sound, which is an index into the examples or the passages.
pub data Voice {
  start: Time,
  end: Time,
  fade: Samples,  // how many of its last samples it fades out over
  sound: Size,
  gain: u8,
}

// When each sound is played, at one speed. Both lists are in order of their starts.
pub data Schedule { length: Time, beats: List<Voice>, passages: List<Voice> }

fn time_at(speed: Speed, position: Samples) -> Time { position * original_speed / speed }

pub fn schedule(contents: Chip, speed: Speed) -> Schedule {
  // Every beat is played, with its own example and gain. Only its time depends on the speed.
  claim result.beats.size == contents.score.size
  claim every i, cue in contents.score {
    voice = result.beats[i]
    voice.sound == cue.example
      and voice.gain == cue.gain
      and voice.start == cue.start * 100 / speed
      and voice.start < voice.end
      and voice.start < result.length
  }

  claim if speed == 100 {
    result.length == contents.length
      and every i, cue in contents.score { result.beats[i].start == cue.start }
  }

  // Every passage is played to its end, with its own sound, neither faded nor scaled.
  claim result.passages.size == contents.passages.size
  claim every i, passage in contents.passages {
    voice = result.passages[i]
    voice.sound == i
      and voice.gain == chip.unit_gain
      and voice.fade == 0
      and voice.start == passage.start * 100 / speed
      and voice.end == voice.start + passage.sound.length
      and voice.end <= result.length
  }

  var length: Time = (contents.length * original_speed).ceil_div(speed)
  min_fade = audio.samples_in(min_fade_ms, contents.rate)
  var beats = List<Voice>()
  for i, cue in contents.score {
    start = time_at(speed, cue.start)
    next = if contents.score.get(i + 1) is some(after) {
      time_at(speed, after.start)
    } else {
      length
    }

    lasts = contents.examples[cue.example].length
    end = min(start + lasts, next + min_fade)

    // A quick fade into a long silence would sound like a switch.
    fade = max(min(next - end, lasts / 2), min_fade)
    beats.push(Voice { start, end, fade, sound: cue.example, gain: cue.gain })
  }

  // A passage is never cut short, even if it outlasts the score.
  var passages = List<Voice>()
  for i, passage in contents.passages {
    start = time_at(speed, passage.start)
    end = start + passage.sound.length
    passages.push(Voice { start, end, fade: 0, sound: i, gain: chip.unit_gain })
    length = max(length, end)
  }

  Schedule { length, beats, passages }
}

// Passes the whole output to `emit`, a block at a time.
pub fn play<E>(contents: Chip, plan: Schedule, emit: fn([i16]) fails E) {
  examples = contents.examples.map(expand)
  passages = contents.passages.map(passage => expand(passage.sound))
  var sums = List.filled(block_size, 0), output = List.filled(block_size, i16(0))
  var first_beat: Size = 0, first_passage: Size = 0
  for from in 0..plan.length by block_size {
    to = min(from + block_size, plan.length)
    sums.fill(0)
    for voice in voices_within(plan.beats, edit first_beat, from, to) {
      add_voice(edit sums, from, voice, examples[voice.sound])
    }

    // At a high speed passages can overlap, so all of them clear their places before any is added.
    sounding = voices_within(plan.passages, edit first_passage, from, to)
    for voice in sounding {
      (first, last) = voice.span(from, to)
      sums[first - from..last - from].fill(0)
    }

    for voice in sounding { add_voice(edit sums, from, voice, passages[voice.sound]) }

    saturate(sums, edit output)
    emit(output[..to - from])
  }
}

// Returns every voice that sounds in from..to, and perhaps some that have ended. Moves `first` past
// voices that no later block will need.
fn voices_within(voices: [Voice], edit first: Size, from: Time, to: Time) -> [Voice] {
  while first < voices.size and voices[first].end <= from { first += 1 }
  rest = voices[first..]
  rest[..rest.partition_point(voice => voice.start < to)]
}

// Returns the part of from..to that the voice sounds in, which may be empty.
fn Voice.span(self, from: Int, to: Int) -> (Int, Int) {
  (@start.clamp(from, to), @end.clamp(from, to))
}

// Adds the voice to a block that begins at `from`.
fn add_voice(edit sums: [Int], from: Time, voice: Voice, wave: [i16]) {
  (first, last) = voice.span(from, from + sums.size)
  if first == last { return }
  factor = factor_of(voice.gain)
  fade_start = (voice.end - voice.fade).clamp(first, last)
  add_scaled(edit sums[first - from..fade_start - from], wave[first - voice.start..], factor)
  for at in fade_start..last {
    sums[at - from] += scale(wave[at - voice.start], factor) * (voice.end - at) / voice.fade
  }
}

fn scale(sample: i16, factor: Int) -> Int { (Int(sample) * factor) >> factor_bits }

simd fn add_scaled(edit sums: [Int], wave: [i16], factor: Int) {
  require sums.size <= wave.size, 0 <= factor < 1 << 30

  for i, edit sum in sums { sum += scale(wave[i], factor) }
}

simd fn saturate(sums: [Int], edit output: [i16]) {
  require output.size == sums.size

  for i, sum in sums { output[i] = i16(sum.clamp(-32_768, 32_767)) }
}

// Returns a sound at the recording's rate, with a straight line from each stored sample to the
// next. The last one is held.
pub fn expand(sound: Sound) -> List<i16> {
  var wave = List<i16>()
  for i, code in sound.codes {
    here = Int(mulaw.expand(code))
    next = Int(mulaw.expand(sound.codes.get(i + 1) else code))
    for step in 0..sound.stride { wave.push(i16(here + (next - here) * step / sound.stride)) }
  }

  wave.truncate(sound.length)
  wave
}
