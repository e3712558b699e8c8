// Schedules a chip's sounds for a journey, in place of its recorded run.
part of mixer

// A beat is due, and the score has none.
pub data NoBeats {}

// The journey may only call passages that the chip has.
pub fn schedule_journey(contents: Chip, trip: Journey) -> Schedule fails NoBeats {
  spec due = wheels.beat_starts(trip, contents.rate)
  spec ending = (trip.end() * contents.rate).ceil_div(1000)

  claim fails == (due.size > 0 and contents.score.is_empty())

  // Just the beats that are due are played. They take the score's examples and gains in turn.
  claim if succeeds {
    result.beats.size == due.size and every i, voice in result.beats {
      cue = contents.score[i % contents.score.size]
      voice.start == due[i] and voice.sound == cue.example and voice.gain == cue.gain
    }
  }

  // They end and fade as in `schedule`.
  claim if succeeds {
    every i, voice in result.beats {
      lasts = contents.examples[voice.sound].length
      next = due.get(i + 1) else ending
      voice.end == min(voice.start + lasts, next + contents.rate / 50)
        and voice.fade <= max(contents.rate / 50, lasts / 2)
    }
  }

  claim if succeeds { is_queue_of(result.passages, contents, trip.calls) }

  // Each sound line takes effect on the first sample at or after its time.
  claim if succeeds {
    result.switches.size == trip.switches.size and every i, switch in result.switches {
      switch.start == (trip.switches[i].time * contents.rate).ceil_div(1000)
        and switch.is_on == trip.switches[i].is_on
    }
  }

  // The output ends with the journey, or with the last passage if that's later.
  claim if succeeds {
    result.length == max(ending, result.passages.last()?.end else 0)
  }

  starts = wheels.beat_starts(trip, contents.rate)
  if starts.size > 0 and contents.score.is_empty() { fail NoBeats {} }

  end = wheels.sample_from(trip.end(), contents.rate)
  beats = List.filled_by(starts.size, i => {
    cue = contents.score[i % contents.score.size]
    beat_voice(contents, cue, starts[i], starts.get(i + 1) else end)
  })

  passages = queue(contents, trip.calls)
  switches = trip.switches.map(switch => {
    SwitchAtSample { start: wheels.sample_from(switch.time, contents.rate), is_on: switch.is_on }
  })

  Schedule { length: max(end, passages.last()?.end else 0), beats, passages, switches }
}

// Each passage starts when it's called, or else when the one before it ends. It's played to its
// end, neither faded nor scaled.
spec fn is_queue_of(voices: [Voice], contents: Chip, calls: [Call]) -> Bool {
  voices.size == calls.size and every i, voice in voices {
    called = (calls[i].time * contents.rate).ceil_div(1000)
    contents.passages.get(calls[i].passage) is some(passage)
      and voice.sound == calls[i].passage
      and voice.start == max(called, if i == 0 { 0 } else { voices[i - 1].end })
      and voice.end == voice.start + passage.sound.length
      and voice.fade == 0
      and voice.gain == chip.unit_gain
  }
}

fn queue(contents: Chip, calls: [Call]) -> List<Voice> {
  claim is_queue_of(result, contents, calls)

  var voices = List<Voice>()
  for call in calls {
    start = max(wheels.sample_from(call.time, contents.rate), voices.last()?.end else 0)
    voices.push(passage_voice(contents, call.passage, start))
  }

  voices
}

// On any journey, every sample of a called passage is in the output as it's stored, with no beat,
// background or other passage. That holds even while the sound is off.
pub proof fn call_is_heard_whole_and_alone(contents: Chip, trip: Journey, number: Size, age: Size) {
  require number < trip.calls.size

  claim if schedule_journey(contents, trip) returns plan {
    sound = contents.passages[trip.calls[number].passage].sound
    at = plan.passages[number].start + age
    if age < sound.length {
      at < plan.length and output_at(contents, plan, at) == sample_of(sound, age)
    }
  } by {
    if schedule_journey(contents, trip) returns plan {
      at = plan.passages[number].start + age
      queue_stays_apart(plan.passages)
      prove if at < plan.passages[number].end { is_alone(plan.passages, number, at) }
      sum_when_alone(plan.passages, contents.passages.map(passage => passage.sound), number, at)
    }
  }
}

proof fn queue_stays_apart(voices: [Voice]) {
  require every i in 1..voices.size { voices[i - 1].end <= voices[i].start <= voices[i].end }

  claim every j, later in voices {
    every i in 0..j { voices[i].end <= later.start }
  }
}

// As `beat_keeps_its_pitch`, at any pace, while the sound is on.
pub proof fn no_pace_changes_the_pitch(contents: Chip, trip: Journey, number: Size, age: Size) {
  claim if schedule_journey(contents, trip) returns plan and plan.beats.get(number) is some(beat) {
    cue = contents.score[number % contents.score.size]
    at = beat.start + age
    is_covered = plan.passages.any(voice => voice.sounds_at(at))
    is_heard = not is_covered and not is_off_at(plan.switches, at)
    if is_alone(plan.beats, number, at) and at < beat.end - beat.fade and is_heard {
      own = with_gain(sample_of(contents.examples[cue.example], age), cue.gain)
      output_at(contents, plan, at) == (own + background_at(contents, at)).clamp(-32_768, 32_767)
    }
  } by {
    if schedule_journey(contents, trip) returns plan and plan.beats.get(number) is some(beat) {
      sum_when_alone(plan.beats, contents.examples, number, beat.start + age)
    }
  }
}

// Sound lines move no beat or passage, and change no example or gain. Where the latest one says off
// and no passage sounds, the output is 0. Everywhere else it's what it would be without them.
pub proof fn switching_only_silences(contents: Chip, trip: Journey, at: Size) {
  claim if schedule_journey(contents, trip) returns plan
      and schedule_journey(contents, Journey { ..trip, switches: [] }) returns usual {
    latest = trip.switches.last_where(switch => switch.time * contents.rate <= at * 1000)
    is_on = latest?.is_on else true
    is_heard = is_on or plan.passages.any(voice => voice.sounds_at(at))
    plan.beats == usual.beats
      and plan.passages == usual.passages
      and plan.length == usual.length
      and output_at(contents, plan, at) == if is_heard { output_at(contents, usual, at) } else { 0 }
  }
}
