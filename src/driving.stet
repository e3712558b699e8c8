// Schedules a chip's sounds for a journey, in place of its recorded run.
part of mixer

// A beat is due, and the score has none.
pub data NoBeats {}

// The journey may only call passages that the chip has.
pub fn schedule_journey(contents: Chip, trip: Journey) -> Schedule fails NoBeats {
  starts = wheels.beat_starts(trip, contents.rate)
  if starts.size > 0 and contents.score.is_empty() { fail NoBeats {} }

  end = wheels.sample_from(trip.end(), contents.rate)
  beats = List.filled_by(starts.size, i => {
    cue = contents.score[i % contents.score.size]
    beat_voice(contents, cue, starts[i], starts.get(i + 1) else end)
  })

  passages = queue(contents, trip.calls)
  Schedule { length: max(end, passages.last()?.end else 0), beats, passages }
}

// Each passage starts when it's called, or else when the one before it ends.
fn queue(contents: Chip, calls: [Call]) -> List<Voice> {
  var voices = List<Voice>()
  for call in calls {
    start = max(wheels.sample_from(call.time, contents.rate), voices.last()?.end else 0)
    voices.push(passage_voice(contents, call.passage, start))
  }

  voices
}
