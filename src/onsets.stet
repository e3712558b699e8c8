// Finds the sample on which each exhaust beat starts.
//
// The recording is split into four frequency bands, so that neither rumble nor hiss can hide a
// beat. A first pass finds the moments at which the bands grow louder, to the nearest hop of 5 ms.
// A second looks around each of those for the sample at which the quiet gives way to the loud.
// An 8-bit recording needs more care in both, which is all in strays.stet.
part strays

import parallel
import ./audio { Rate, Recording, Samples }
import ./filters { Filters, PerBand, RunningFilters, bands }

const hop_ms = 5
const window_hops = 4     // Loudness is compared over this many hops, before and after a moment.
const lead_in_hops = 100  // The sound before a recording is guessed from this many.
const hops_per_task = 2048

// A beat is looked for from this many hops before its peak, to a window after it.
const look_back_hops = 2

// Peaks are further apart than this, so the stretches that are searched never overlap.
const gap_hops = look_back_hops + window_hops

// Returns the starts in rising order. A beat has to grow louder by `min_rise` decibels.
pub fn find(recording: Recording, min_rise: F64) -> List<Samples> {
  // A score can't hold two beats on one sample, or one past the end, so `pack` would panic at
  // those.
  claim every i in 1..result.size { result[i - 1] < result[i] }
  claim every start in result { start < recording.samples.size }

  band_filters = Filters(recording.rate)
  hop = audio.samples_in(hop_ms, recording.rate)
  strays = strays_in(recording, band_filters, window_hops * hop)
  envelope = Envelope.measure(recording.samples, band_filters, strays, hop)
  rises = parallel.filled_by(envelope.powers.size, at => {
    step = envelope.step_at(at)
    window = recording.samples[at * hop..].first_items(window_hops * hop)
    (strays?.step_for_rise(step, window) else step).decibels(recording.rate)
  })

  peaks = find_peaks(rises, min_rise)
  parallel.map(peaks, peak => {
    from = max(peak - look_back_hops, 0) * hop
    to = min((peak + window_hops) * hop, recording.samples.size)
    measured = envelope.step_at(peak)
    step = strays?.step_for_start(measured, recording.rate, min_rise) else measured
    Samples(exact_start(recording.samples, band_filters, strays, from, to, step))
  })
}

// Returns filters that are ready for the sample at `position`.
fn running_at(
  samples: [i16],
  band_filters: Filters,
  strays: Strays?,
  position: Size,
) -> RunningFilters {
  from = max(position - band_filters.settling_time, 0)
  var running =
    RunningFilters(band_filters, strays?.resting_level(samples[from..]) else samples[from])
  for sample in samples[from..position] { _ = running.next(sample) }
  running
}

// Returns each hop whose rise is enough, and is the largest nearby. The earliest wins a tie.
fn find_peaks(rises: [F32], min_rise: F64) -> List<Size> {
  claim every i in 1..result.size { result[i - 1] + gap_hops < result[i] }
  claim every peak in result { peak < rises.size }

  var peaks = List<Size>()
  for at, rise in rises {
    invariant if peaks.last() is some(peak) {
      peak < at
        and every i in peak..min(peak + gap_hops + 1, rises.size) { rises[i] <= rises[peak] }
    }

    if F64(rise) < min_rise { continue }
    earlier = rises[max(at - gap_hops, 0)..at]
    later = rises[at..].first_items(gap_hops + 1)
    if earlier.all(other => other < rise) and later.all(other => other <= rise) { peaks.push(at) }
  }

  peaks
}

// Returns the likeliest sample in from..to for the step to happen on, if the sound is noise of one
// power before it and of another after. That's where the running total of the evidence for the
// louder power is lowest.
fn exact_start(
  samples: [i16],
  band_filters: Filters,
  strays: Strays?,
  from: Size,
  to: Size,
  step: Step,
) -> Size {
  proved require from < to and from != 1

  claim from <= result < to

  var slope = [F32(0); bands], toll = F32(0)
  for band in 0..bands {
    if step.after[band] <= step.before[band] { continue }

    // A wider band has more independent samples, so its evidence counts for more.
    weight = band_filters.width(band)
    slope[band] = weight * (1.0 / step.before[band] - 1.0 / step.after[band])
    toll += weight * (step.after[band] / step.before[band]).ln()
  }

  var running = running_at(samples, band_filters, strays, from)
  var total = F64(0), lowest = F64(0), start = from
  for at in from..to {
    if total < lowest { (lowest, start) = (total, at) }
    output = running.next(samples[at])
    for band in 0..bands { total += slope[band] * output[band] * output[band] }
    total -= toll
  }

  // The filters take the recording's first sample for their resting level, so they show a step on
  // it one sample late.
  if start == 1 and samples[0] != 0 { 0 } else { start }
}

// Each band's mean power just before a moment, and just after it.
type Step { before: PerBand, after: PerBand }

// The mean rise of all the bands, or of the upper two if that's more. A whistle drowns the lower
// ones. Narrow bands waver too much to be trusted by themselves, and at a low rate all are narrow.
fn Step.decibels(self, rate: Rate) -> F32 {
  lower = F64(@after[0] / @before[0]) * (@after[1] / @before[1])
  upper = F64(@after[2] / @before[2]) * (@after[3] / @before[3])
  ratio = upper * if filters.has_room_for_all(rate) { max(lower, upper) } else { lower }
  F32(10.0 * ratio.log10() / F64(bands))
}

type Envelope {
  powers: List<PerBand>,  // each band's mean power in each whole hop
  before_start: PerBand,  // stands for the hops before the recording began
}

fn Envelope.measure(samples: [i16], band_filters: Filters, strays: Strays?, hop: Size) -> Envelope {
  claim result.powers.size == samples.size / hop

  var powers = List.filled(samples.size / hop, [F32(0); bands])
  powers.parallel_chunks(hops_per_task, (first, edit part) => {
    var running = running_at(samples, band_filters, strays, first * hop)
    for i, edit power in part { power = running.mean_power(samples.chunk(first + i, hop)) }
  })

  // With silence there instead, any recording with some hiss would begin with a beat.
  lead_in = powers.first_items(lead_in_hops).chunks(window_hops).map(window => mean_of(window))
  before_start = lead_in.min_by(power => power.sum(p => p.ln())) else [filters.power_floor; bands]
  Envelope { powers, before_start }
}

fn Envelope.step_at(self, at: Size) -> Step {
  var earlier = [@before_start; window_hops]
  for back in 0..min(window_hops, at) { earlier[back] = @powers[at - 1 - back] }

  // Less than a window is too short to tell a beat from chance.
  before = mean_of(earlier)
  if at + window_hops > @powers.size { return Step { before, after: before } }
  Step { before, after: mean_of(@powers[at..at + window_hops]) }
}

fn mean_of(powers: [PerBand]) -> PerBand {
  var total = [F32(0); bands]
  for power in powers {
    for band in 0..bands { total[band] += power[band] }
  }

  for edit power in total { power /= F32(powers.size) }
  total
}
