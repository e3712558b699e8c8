// Measures each beat of a recording, and writes the score that plays them with a few examples.
import parallel
import ./audio { Rate, Recording, Samples, Span }
import ./chip { Cue, Sound }
import ./groups
import ./meter { power_of }
import ./mulaw
import ./rumble
import ./sampler { Sampler }
import ./spectrum { Analyzer, Spectrum }

// A beat lasts until the next one, or for this long.
const max_beat_ms = 400

// A beat's loudness is measured over this much of its start.
const attack_ms = 40

pub data Beat {
  span: Span,
  spectrum: Spectrum,
  level: F32,        // the RMS of its attack without rumble, and at least 1
  is_covered: Bool,  // whether a marked passage overlaps its attack
}

// The starts have to rise, and to be inside the recording. The passages have to be in order.
pub fn measure(
  recording: Recording,
  starts: [Samples],
  passages: [Span],
  cutter: Sampler,
) -> List<Beat> {
  proved require audio.are_in_order(passages)

  claim result.size == starts.size
  claim every i, beat in result { beat.span.start == starts[i] }

  // A beat lasts until the next one, and for 400 ms at most. Only a passage ends it sooner.
  claim every i, beat in result {
    end = min(starts.get(i + 1) else recording.samples.size, starts[i] + recording.rate * 2 / 5)
    beat.span.end == end
      or (beat.span.end < end and any passage in passages { passage.start == beat.span.end })
  }

  // A beat is covered just if a passage overlaps its first 40 ms.
  claim every beat in result {
    attack_end = min(beat.span.start + recording.rate / 25, beat.span.end)
    beat.is_covered
      == any passage in passages { passage.start < attack_end and beat.span.start < passage.end }
  }

  // No part of a clear beat is marked.
  claim every beat in result {
    beat.is_covered or every passage in passages {
      passage.end <= beat.span.start or beat.span.end <= passage.start
    }
  }

  // Its spectrum is that of its own samples, as the bank would keep them, at the bank's rate.
  claim every beat in result {
    beat.span.end <= recording.samples.size
      and beat.spectrum == Analyzer(F64(recording.rate) / F64(cutter.stride))
        .spectrum(hear(recording, beat.span, cutter).sound)
  }

  analyzer = Analyzer(F64(recording.rate) / F64(cutter.stride))
  longest = audio.samples_in(max_beat_ms, recording.rate)
  attack = audio.samples_in(attack_ms, recording.rate)
  var beats = parallel.filled_by(starts.size, i => {
    start = starts[i]
    var end = min(starts.get(i + 1) else recording.samples.size, start + longest)
    var is_covered = false
    if passages.first_where(passage => passage.end > start) is some(passage) {
      is_covered = passage.start < min(start + attack, end)
      if not is_covered { end = min(end, passage.start) }  // No whistle may get into an example.
    }

    span = Span { start, end }
    heard = hear(recording, span, cutter)
    level = max(heard.attack_power.sqrt(), 1.0)
    Beat { span, spectrum: analyzer.spectrum(heard.sound), level, is_covered }
  })

  limit_covered_levels(edit beats)
  beats
}

// A covered beat's level is mostly the whistle's, which would be too loud when a lower speed
// uncovers it. So it's held to that of the last clear beat before it, or else the first one after.
fn limit_covered_levels(edit beats: [Beat]) {
  claim every i, beat in beats {
    identical(beat, Beat { ..(old beats)[i], level: beat.level })
  }

  var limit = beats.first_where(beat => not beat.is_covered)?.level else return
  for edit beat in beats {
    if beat.is_covered { beat.level = min(beat.level, limit) } else { limit = beat.level }
  }
}

pub data Heard { sound: List<F32>, attack_power: F32 }

// Returns a beat's own samples at the bank's rate, and how loud its attack is. Strong rumble is
// taken out of them, since an example that began in the middle of its wave would begin with a
// click.
pub fn hear(recording: Recording, span: Span, cutter: Sampler) -> Heard {
  recorded = cutter.thin(sampler.alone(recording.samples, span))
  low = rumble.under(recording, span, cutter.stride)
  calm = low.taken_from(recorded)
  attack = audio.samples_in(attack_ms, recording.rate).ceil_div(cutter.stride)
  match low.strength(recorded, calm, attack) {
    :faint => Heard { attack_power: power_of(recorded.first_items(attack)), sound: recorded }
    :moderate => Heard { attack_power: power_of(calm.first_items(attack)), sound: recorded }
    :strong => Heard { attack_power: power_of(calm.first_items(attack)), sound: calm }
  }
}

// Returns the spectra of the sounds as the chip holds them, with the noise that companding adds.
pub fn stored_spectra(sounds: [Sound], rate: Rate) -> List<Spectrum> {
  claim result.size == sounds.size
  claim every i, sound in sounds { result[i] == stored_spectrum(sound, rate) }

  sounds.map(sound => stored_spectrum(sound, rate))
}

fn stored_spectrum(sound: Sound, rate: Rate) -> Spectrum {
  Analyzer(F64(rate) / F64(sound.stride)).spectrum(sound.codes.map(code => F32(mulaw.expand(code))))
}

// Returns a cue for each beat, which plays the closest example at the beat's loudness. The examples
// were cut from the beats at `sources`, and have the spectra in `stored`.
pub fn score(beats: [Beat], sources: [Size], stored: [Spectrum]) -> List<Cue> {
  require stored.size == sources.size
  require sources.size <= chip.max_examples, sources.size > 0 or beats.size == 0

  claim result.size == beats.size
  claim every i, cue in result { groups.is_closest(beats[i].spectrum, stored, cue.example) }
  claim every i, cue in result { cue.start == beats[i].span.start }

  beats.map(beat => {
    number = groups.closest(beat.spectrum, stored)
    gain = gain_for(beat.level / beats[sources[number]].level)
    Cue { start: beat.span.start, example: u8(number), gain }
  })
}

// Returns the nearest gain that the chip has.
fn gain_for(ratio: F32) -> u8 {
  steps = F64(ratio).log2() * F64(chip.gain_steps_per_doubling)
  u8((steps + F64(chip.unit_gain)).round().to_int_clamped(0, 255))
}

expect [F32(1), 0.5, 2.0, 1.03, 1e-4, 1e4].map(gain_for) == [128, 112, 144, 129, 0, 255]
