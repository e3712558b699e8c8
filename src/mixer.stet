// Plays a chip, with integers alone.
//
// A sound is always played one sample per sample, so the wheel speed only moves its start. A beat
// fades out as its example ends, or once the next beat has begun. While a passage sounds the beats
// are silent, since it has the ones that were recorded with it. The background repeats under the
// beats, and is silent when they are. Switching the sound off silences both, but never a passage.
part driving

import ./audio { Samples }
import ./chip { Chip, Cue, Sound }
import ./journey { Call, Journey }
import ./mulaw
import ./wheels

// A percentage of the recorded wheel speed.
pub type Speed = Int where 1 <= it <= 10_000
pub const original_speed = 100

// A position in the output, with room for a billion of the longest passages to wait their turns.
pub type Time = Int where 0 <= it <= 1 << 62

const min_fade_ms = 20
const block_size = 16_384

// 2 to the power of n/16, times 2^14.
const gain_mantissas: [u16; chip.gain_steps_per_doubling] = [
  16_384, 17_109, 17_867, 18_658, 19_484, 20_347, 21_247, 22_188,
  23_170, 24_196, 25_268, 26_386, 27_554, 28_774, 30_048, 31_379,
]

// A gain's factor has this many bits after the point.
const factor_bits = 14 + chip.unit_gain / chip.gain_steps_per_doubling

fn factor_of(gain: u8) -> Int {
  Int(gain_mantissas[gain % chip.gain_steps_per_doubling]) << (gain / chip.gain_steps_per_doubling)
}

// One playing of one sound, which is an index into the examples or the passages.
pub data Voice {
  start: Time,
  end: Time,
  fade: Samples,  // how many of its last samples it fades out over
  sound: Size,
  gain: u8,
}

// Whether the sound is on from that sample, until it's switched again.
pub data SwitchAtSample { start: Time, is_on: Bool }

// When each sound is played, at one speed or on one journey.
pub type Schedule {
  pub readonly length: Time,
  pub readonly beats: List<Voice>,
  pub readonly passages: List<Voice>,
  pub readonly switches: List<SwitchAtSample>,
}
  claim are_in_order(@beats) and are_in_order(@passages)
  claim every i in 1..@switches.size { @switches[i - 1].start <= @switches[i].start }

spec fn are_in_order(voices: [Voice]) -> Bool {
  every i in 1..voices.size { voices[i - 1].start <= voices[i].start }
}

fn time_at(speed: Speed, position: Samples) -> Time { position * original_speed / speed }

pub fn schedule(contents: Chip, speed: Speed) -> Schedule {
  // Every beat is played, with its own example and gain. Only its time depends on the speed.
  claim result.beats.size == contents.score.size
  claim every i, cue in contents.score {
    voice = result.beats[i]
    voice.sound == cue.example
      and voice.gain == cue.gain
      and voice.start == cue.start * 100 / speed
      and voice.start < voice.end
      and voice.start < result.length
  }

  // A beat only ends with its example, or 20 ms after the next one starts. It fades for no more
  // than 20 ms or half of its example.
  claim every i, voice in result.beats {
    lasts = contents.examples[contents.score[i].example].length
    next = result.beats.get(i + 1)?.start else (contents.length * 100).ceil_div(speed)
    voice.end == min(voice.start + lasts, next + contents.rate / 50)
      and voice.fade <= max(contents.rate / 50, lasts / 2)
  }

  claim if speed == 100 {
    result.length == contents.length
      and every i, cue in contents.score { result.beats[i].start == cue.start }
  }

  // The output lasts as long as the wheels take, or until a passage ends if that's later.
  claim result.length >= (contents.length * 100).ceil_div(speed)
  claim result.length == (contents.length * 100).ceil_div(speed)
    or any voice in result.passages { voice.end == result.length }

  // Every passage is played to its end, with its own sound, neither faded nor scaled.
  claim result.passages.size == contents.passages.size
  claim every i, passage in contents.passages {
    voice = result.passages[i]
    voice.sound == i
      and voice.gain == chip.unit_gain
      and voice.fade == 0
      and voice.start == passage.start * 100 / speed
      and voice.end == voice.start + passage.sound.length
      and voice.end <= result.length
  }

  claim result.switches.is_empty()

  var length: Time = (contents.length * original_speed).ceil_div(speed)
  var beats = List<Voice>()
  for i, cue in contents.score {
    next = if contents.score.get(i + 1) is some(after) {
      time_at(speed, after.start)
    } else {
      length
    }

    beats.push(beat_voice(contents, cue, time_at(speed, cue.start), next))
  }

  // A passage is never cut short, even if it outlasts the score.
  var passages = List<Voice>()
  for i, passage in contents.passages {
    voice = passage_voice(contents, i, time_at(speed, passage.start))
    passages.push(voice)
    length = max(length, voice.end)
  }

  Schedule { length, beats, passages, switches: [] }
}

// `next` is the next beat's start, or else the time when the wheels' run ends.
fn beat_voice(contents: Chip, cue: Cue, start: Time, next: Time) -> Voice {
  min_fade = audio.samples_in(min_fade_ms, contents.rate)
  lasts = contents.examples[cue.example].length
  end = min(start + lasts, next + min_fade)

  // A quick fade into a long silence would sound like a switch.
  fade = max(min(next - end, lasts / 2), min_fade)
  Voice { start, end, fade, sound: cue.example, gain: cue.gain }
}

fn passage_voice(contents: Chip, number: Size, start: Time) -> Voice {
  end = start + contents.passages[number].sound.length
  Voice { start, end, fade: 0, sound: number, gain: chip.unit_gain }
}

// The output's sample at a time. It's the sum of the passages if any sounds, or else of the beats
// and the background, unless the sound is off.
pub spec fn output_at(contents: Chip, plan: Schedule, at: Int) -> Int {
  total = if plan.passages.any(voice => voice.sounds_at(at)) {
    sum_at(plan.passages, contents.passages.map(passage => passage.sound), at)
  } else if is_off_at(plan.switches, at) {
    0
  } else {
    sum_at(plan.beats, contents.examples, at) + background_at(contents, at)
  }

  total.clamp(-32_768, 32_767)
}

// The last switch by that time decides, and the sound is on until the first.
spec fn is_off_at(switches: [SwitchAtSample], at: Int) -> Bool {
  switches.last_where(switch => switch.start <= at) is some(latest) and not latest.is_on
}

spec fn Voice.sounds_at(self, at: Int) -> Bool { @start <= at < @end }

spec fn sum_at(voices: [Voice], sounds: [Sound], at: Int) -> Int {
  voices.sum(voice => voice.share_at(sounds, at))
}

// What the voice adds to the output at a time: the sample of its sound that's as old as it is.
spec fn Voice.share_at(self, sounds: [Sound], at: Int) -> Int {
  sound = sounds.get(@sound) else return 0
  if not @sounds_at(at) { return 0 }
  loud = with_gain(sample_of(sound, at - @start), @gain)
  if at < @end - @fade { loud } else { loud * (@end - at) / @fade }
}

// Each repeat of the background begins 20 ms before the last one ends, and fades in as that fades
// out. It depends on the time alone, so no speed or passage can move it.
spec fn background_at(contents: Chip, at: Int) -> Int {
  sound = contents.background else return 0
  overlap = contents.rate / 50
  period = sound.length - overlap
  age = at % period
  if at < period or age >= overlap { return sample_of(sound, age) }
  (sample_of(sound, age) * age + sample_of(sound, period + age) * (overlap - age)) / overlap
}

spec fn with_gain(sample: Int, gain: u8) -> Int { (sample * factor_of(gain)) >> factor_bits }

// A sound's sample at the recording's rate, which is on the line between two that are stored.
spec fn sample_of(sound: Sound, age: Int) -> Int {
  claim if age >= 0 { -32_768 <= result <= 32_767 }

  code = sound.codes.get(age / sound.stride) else return 0
  here = Int(mulaw.expand(code))
  next = Int(mulaw.expand(sound.codes.get(age / sound.stride + 1) else code))
  here + (next - here) * (age % sound.stride) / sound.stride
}

spec fn is_wave_of(wave: [i16], sound: Sound) -> Bool {
  wave.size == sound.length and every age, sample in wave { sample == sample_of(sound, age) }
}

spec fn are_waves_of(waves: [List<i16>], sounds: [Sound]) -> Bool {
  waves.size == sounds.size and every i, wave in waves { is_wave_of(wave, sounds[i]) }
}

// At any speed, a passage comes out as its stored sound, sample for sample, with no beat in it.
// Only another passage can disturb it, and only above the original speed.
pub proof fn passage_keeps_its_sound(contents: Chip, speed: Speed, number: Size, age: Size) {
  require number < contents.passages.size and age < contents.passages[number].sound.length

  claim if schedule(contents, speed) returns plan {
    passage = contents.passages[number]
    at = passage.start * 100 / speed + age
    if speed <= 100 or is_alone(plan.passages, number, at) {
      at < plan.length and output_at(contents, plan, at) == sample_of(passage.sound, age)
    }
  } by {
    if schedule(contents, speed) returns plan {
      at = contents.passages[number].start * 100 / speed + age
      if speed <= 100 { passages_stay_apart(contents, speed) }
      prove if speed <= 100 { is_alone(plan.passages, number, at) }
      sum_when_alone(plan.passages, contents.passages.map(passage => passage.sound), number, at)
    }
  }
}

// A beat that sounds by itself comes out as its example at its gain, over the background, from its
// scaled start until it fades. Those samples don't depend on the speed, so neither does the pitch.
pub proof fn beat_keeps_its_pitch(contents: Chip, speed: Speed, number: Size, age: Size) {
  require number < contents.score.size

  claim if schedule(contents, speed) returns plan {
    cue = contents.score[number]
    at = cue.start * 100 / speed + age
    is_fading = at >= plan.beats[number].end - plan.beats[number].fade
    is_covered = plan.passages.any(voice => voice.sounds_at(at))
    if is_alone(plan.beats, number, at) and not is_fading and not is_covered {
      own = with_gain(sample_of(contents.examples[cue.example], age), cue.gain)
      output_at(contents, plan, at) == (own + background_at(contents, at)).clamp(-32_768, 32_767)
    }
  } by {
    if schedule(contents, speed) returns plan {
      sum_when_alone(
        plan.beats,
        contents.examples,
        number,
        contents.score[number].start * 100 / speed + age,
      )
    }
  }
}

spec fn is_alone(voices: [Voice], number: Int, at: Int) -> Bool {
  every i, voice in voices { i == number or not voice.sounds_at(at) }
}

proof fn sum_when_alone(voices: [Voice], sounds: [Sound], number: Size, at: Int) {
  require number < voices.size

  claim if is_alone(voices, number, at) {
    sum_at(voices, sounds, at) == voices[number].share_at(sounds, at)
  }
}

proof fn passages_stay_apart(contents: Chip, speed: Speed) {
  require speed <= 100

  claim every j, later in contents.passages {
    every i in 0..j {
      contents.passages[i].start * 100 / speed + contents.passages[i].sound.length
        <= later.start * 100 / speed
    }
  }
}

// Passes the whole output to `emit`, a block at a time.
pub fn play<E>(contents: Chip, plan: Schedule, emit: fn([i16]) fails E) {
  // Each block carries on from the last, and has just the samples that `output_at` gives.
  claim before emit_block(block, _) {
    from = emit_block.calls.size * block_size
    block.size == min(block_size, plan.length - from)
      and every i, sample in block { sample == output_at(contents, plan, from + i) }
  }

  claim if succeeds { emit_block.calls.size == plan.length.ceil_div(block_size) }

  spec passage_sounds = contents.passages.map(passage => passage.sound)
  examples = contents.examples.map(expand)
  passages = contents.passages.map(passage => expand(passage.sound))
  background = contents.background.map(expand)
  var sums = List.filled(block_size, 0), output = List.filled(block_size, i16(0))
  var first_beat: Size = 0, first_passage: Size = 0
  for number in 0..plan.length.ceil_div(block_size) {
    invariant emit_block.calls.size == number

    // No beat that an earlier block passed over can sound again.
    invariant have_ended(plan.beats, first_beat, number * block_size)

    // Nor can any such passage.
    invariant have_ended(plan.passages, first_passage, number * block_size)

    from = number * block_size
    to = min(from + block_size, plan.length)
    if background is some(wave) {
      fill_with_background(edit sums, from, contents, wave)
    } else {
      sums.fill(0)
    }

    beats = voices_within(plan.beats, edit first_beat, from, to)
    add_voices(edit sums, from, beats, examples, proof_only(contents.examples))
    clear_while_off(edit sums, from, plan.switches)

    // At a high speed passages can overlap, so all of them clear their places before any is added.
    sounding = voices_within(plan.passages, edit first_passage, from, to)
    clear_under(edit sums, from, sounding)
    add_voices(edit sums, from, sounding, passages, proof_only(passage_sounds))

    saturate(sums, edit output)
    prove every i in 0..to - from { output[i] == output_at(contents, plan, from + i) } by {
      only_these_sound(plan.beats, first_beat, beats, contents.examples, from + i)
      only_these_sound(plan.passages, first_passage, sounding, passage_sounds, from + i)
    }

    emit_block(output[..to - from], emit)
  }
}

// A claim can't name a closure's calls, so `play` makes them through this.
fn emit_block<E>(block: [i16], emit: fn([i16]) fails E) { emit(block) }

spec fn have_ended(voices: [Voice], count: Int, at: Int) -> Bool {
  0 <= count <= voices.size and every i in 0..count { voices[i].end <= at }
}

// Returns every voice that sounds in from..to, and perhaps some that have ended. Moves `first` past
// voices that no later block will need.
fn voices_within(voices: [Voice], edit first: Size, from: Time, to: Time) -> [Voice] {
  proved require are_in_order(voices) and have_ended(voices, first, from)

  claim have_ended(voices, first, from)
  claim first + result.size <= voices.size and result == voices[first..first + result.size]
  claim every i in first + result.size..voices.size { voices[i].start >= to }

  while first < voices.size and voices[first].end <= from { first += 1 }
  rest = voices[first..]
  rest[..rest.partition_point(voice => voice.start < to)]
}

proof fn only_these_sound(
  voices: [Voice],
  first: Int,
  some_voices: [Voice],
  sounds: [Sound],
  at: Int,
) {
  require have_ended(voices, first, at)
  require first + some_voices.size <= voices.size
    and some_voices == voices[first..first + some_voices.size]
  require every i in first + some_voices.size..voices.size { voices[i].start > at }

  claim sum_at(voices, sounds, at) == sum_at(some_voices, sounds, at)
  claim voices.any(voice => voice.sounds_at(at)) == some_voices.any(voice => voice.sounds_at(at))
  claim voices.any(voice => voice.sounds_at(at)) or sum_at(voices, sounds, at) == 0
}

// Sets a block that begins at `from` to the chip's background, which has been expanded to `wave`.
fn fill_with_background(edit sums: [Int], from: Time, contents: Chip, wave: [i16]) {
  proved require contents.background is some(sound) and is_wave_of(wave, sound)

  claim every i, sum in sums { sum == background_at(contents, from + i) }

  overlap = chip.background_overlap(contents.rate)
  period = wave.size - overlap
  for i, edit sum in sums {
    age = (from + i) % period
    sum = if from + i >= period and age < overlap {
      (Int(wave[age]) * age + Int(wave[period + age]) * (overlap - age)) / overlap
    } else {
      wave[age]
    }
  }
}

// Silences a block that begins at `from`, wherever the sound is off.
fn clear_while_off(edit sums: [Int], from: Time, switches: [SwitchAtSample]) {
  proved require every i in 1..switches.size { switches[i - 1].start <= switches[i].start }

  claim every i, sum in sums {
    sum == if is_off_at(switches, from + i) { 0 } else { (old sums)[i] }
  }

  // Each round takes a stretch with no switch inside it.
  var done: Size = 0
  while done < sums.size {
    invariant every i, sum in sums {
      sum == if i < done and is_off_at(switches, from + i) { 0 } else { (old sums)[i] }
    }

    passed = switches.partition_point(switch => switch.start <= from + done)
    end = if switches.get(passed) is some(next) {
      min(next.start - from, sums.size)
    } else {
      sums.size
    }

    if passed > 0 and not switches[passed - 1].is_on { sums[done..end].fill(0) }
    done = end
  }
}

// Silences a block that begins at `from`, wherever one of the voices sounds.
fn clear_under(edit sums: [Int], from: Time, voices: [Voice]) {
  claim every i, sum in sums {
    sum == if voices.any(voice => voice.sounds_at(from + i)) { 0 } else { (old sums)[i] }
  }

  for voice in voices {
    (first, last) = voice.span(from, from + sums.size)
    sums[first - from..last - from].fill(0)
  }
}

fn add_voices(
  edit sums: [Int],
  from: Time,
  voices: [Voice],
  waves: [List<i16>],
  sounds: ProofOnly<List<Sound>>,
) {
  proved require are_waves_of(waves, sounds)

  claim every i, sum in sums { sum == (old sums)[i] + sum_at(voices, sounds, from + i) }

  for voice in voices {
    add_voice(edit sums, from, voice, waves[voice.sound], sounds)
  }
}

// Returns the part of from..to that the voice sounds in, which may be empty.
fn Voice.span(self, from: Int, to: Int) -> (Int, Int) {
  (@start.clamp(from, to), @end.clamp(from, to))
}

// Adds the voice to a block that begins at `from`.
fn add_voice(
  edit sums: [Int],
  from: Time,
  voice: Voice,
  wave: [i16],
  sounds: ProofOnly<List<Sound>>,
) {
  proved require voice.sound < sounds.size and is_wave_of(wave, sounds[voice.sound])

  claim every i, sum in sums { sum == (old sums)[i] + voice.share_at(sounds, from + i) }

  (first, last) = voice.span(from, from + sums.size)
  if first == last { return }
  factor = factor_of(voice.gain)
  fade_start = (voice.end - voice.fade).clamp(first, last)
  add_scaled(edit sums[first - from..fade_start - from], wave[first - voice.start..], factor)
  for at in fade_start..last {
    invariant every i, sum in sums {
      sum == (old sums)[i] + if from + i < at { voice.share_at(sounds, from + i) } else { 0 }
    }

    sums[at - from] += scale(wave[at - voice.start], factor) * (voice.end - at) / voice.fade
  }
}

fn scale(sample: i16, factor: Int) -> Int { (Int(sample) * factor) >> factor_bits }

simd fn add_scaled(edit sums: [Int], wave: [i16], factor: Int) {
  require sums.size <= wave.size, 0 <= factor < 1 << 30

  claim every i, sum in sums { sum == (old sums)[i] + ((wave[i] * factor) >> factor_bits) }

  for i, edit sum in sums { sum += scale(wave[i], factor) }
}

simd fn saturate(sums: [Int], edit output: [i16]) {
  require output.size == sums.size

  claim every i, sample in output { sample == sums[i].clamp(-32_768, 32_767) }

  for i, sum in sums { output[i] = i16(sum.clamp(-32_768, 32_767)) }
}

// Returns a sound at the recording's rate, with a straight line from each stored sample to the
// next. The last one is held.
pub fn expand(sound: Sound) -> List<i16> {
  claim is_wave_of(result, sound)

  var wave = List<i16>()
  for i, code in sound.codes {
    invariant wave.size == i * sound.stride
    invariant every age, sample in wave { sample == sample_of(sound, age) }

    here = Int(mulaw.expand(code))
    next = Int(mulaw.expand(sound.codes.get(i + 1) else code))
    for step in 0..sound.stride {
      prove wave.size / sound.stride == i and wave.size % sound.stride == step
      wave.push(i16(here + (next - here) * step / sound.stride))
    }
  }

  wave.truncate(sound.length)
  wave
}
