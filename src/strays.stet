// Eight bits round faint hiss to silence, with stray samples that are one step from it. Those
// mustn't be taken for a beat, for a beat's start, or for the level that the recording rests at.
part of onsets

// This many together count for nothing.
const max_strays = 5

type Strays {
  size: Int,       // how far one is from the resting level
  power: PerBand,  // the most that they can give each band, as a mean over a window
}

// Only an 8-bit recording has any, so nothing else in this file applies to another.
fn strays_in(recording: Recording, band_filters: Filters, window_length: Size) -> Strays? {
  if not recording.was_eight_bit { return none }

  // At worst a few add up to one large click. Many are rounding noise, with a twelfth of a step's
  // square in each sample, and a click with the same energy stands for that.
  size = audio.eight_bit_step
  count = max(F64(max_strays), (F64(window_length) / 12.0).sqrt())
  var click = List.filled(window_length, i16(0))
  click[0] = i16((count * F64(size)).round().to_int() else panic("it's finite"))
  var running = RunningFilters(band_filters, resting_level: 0)
  Strays { size, power: running.mean_power(click) }
}

// Returns the first sample, unless it's a stray. All the rest would be a step away from that.
fn Strays.resting_level(self, samples: [i16]) -> i16 {
  first = samples.first_items(2 * max_strays + 1)
  median = first.sorted()[first.size / 2]
  if (Int(first[0]) - median).abs() <= @size { median } else { first[0] }
}

// Returns the step that decides whether there's a beat. Strays are only left out if the window may
// hold nothing else, since the filters hear no more of a deep thump than they do of them.
fn Strays.step_for_rise(self, step: Step, window: [i16]) -> Step {
  if @may_fill(window) { @left_out_of(step) } else { step }
}

// Returns the step that decides where a beat starts. A stray just before a beat isn't its start,
// unless the beat is as faint as they are.
fn Strays.step_for_start(self, step: Step, rate: Rate, min_rise: F64) -> Step {
  above = @left_out_of(step)
  if F64(above.decibels(rate)) >= min_rise { above } else { step }
}

// Whether there's a resting level that no sample is further from than a stray.
simd fn Strays.may_fill(self, samples: [i16]) -> Bool {
  var low = samples[0], high = samples[0]
  for sample in samples { (low, high) = (min(low, sample), max(high, sample)) }
  Int(high) - low <= 2 * @size
}

// Returns the part of the step that's above their power.
fn Strays.left_out_of(self, step: Step) -> Step {
  var above = step
  for band in 0..bands {
    above.before[band] = max(step.before[band], @power[band])
    above.after[band] = max(step.after[band], @power[band])
  }

  above
}
