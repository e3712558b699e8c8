// Works out the part of a recording that's too low to hear, such as wind, and how much it matters
// to a beat.
//
// A beat's first 40 ms are less than one cycle of 20 Hz. So rumble can only be told from a deep
// thump by the sound around the beat.
import math { pi }
import ./audio { Recording, Span }
import ./chip { Stride }
import ./meter { power_about, power_of }

// Rumble is slow, so it's found from the means of blocks of about a millisecond.
const block_rate = 1000

// The filter passes all that's below 20 Hz, and nothing from 30 Hz up. A thump of 40 Hz is short,
// so it spreads that far down.
const cutoff_hertz = 24.5
const reach_ms = 300

// Beyond the recording's ends, each block is predicted from this many before it.
const prediction_order = 48

// Rumble is faint if its energy, in the whole beat, is up to this share of the attack's. That's
// about one step of gain.
const faint_share: F32 = 0.1

// It's strong if its power is over this share of the attack's. A deep thump's own lowest part is
// less than that.
const strong_share: F32 = 0.5

pub type Strength =
  | faint     // It's ignored.
  | moderate  // It's left out of the beat's loudness.
  | strong    // It's taken out of the beat's sound too.

pub data Rumble {
  wave: List<F32>,  // at a span's first sample, and each stride after it
  offset: F32,      // the steady level that the wave swings about
}

pub simd fn under(recording: Recording, span: Span, stride: Stride) -> Rumble {
  block = min(recording.rate / block_rate, recording.samples.size)
  reach = audio.samples_in(reach_ms, recording.rate) / block
  taps = low_pass(cutoff_hertz * F64(block) / F64(recording.rate), reach)

  // There's a block to spare at each end, so that every sample lies between two blocks' centers.
  (first, end) = (span.start / block - 1, span.end / block + 2)
  (from, to) = (max(first - reach, 0), min(end + reach, recording.samples.size / block))
  known = List.filled_by(to - from, i => mean_of(recording.samples.chunk(from + i, block)))
  earlier = predict(known.reversed(), from - (first - reach)).reversed()
  means = earlier + known + predict(known, end + reach - to)

  smooth = List.filled_by(end - first, i => math.dot(taps, means[i..][..taps.size]))
  wave = List.filled_by(span.length().ceil_div(stride), i => {
    half_samples = 2 * (span.start + i * stride - first * block) - (block - 1)
    (at, share) = (half_samples / (2 * block), F64(half_samples % (2 * block)) / F64(2 * block))
    F32(smooth[at] + (smooth[at + 1] - smooth[at]) * share)
  })

  // Unlike the mean, the median isn't moved by a loud sound beside the span.
  Rumble { wave, offset: F32(known.sorted()[known.size / 2]) }
}

pub fn Rumble.taken_from(self, recorded: [F32]) -> List<F32> {
  List.filled_by(recorded.size, i => recorded[i] - @wave[i])
}

// Judges the rumble against a beat's attack, which is its first `attack_length` samples. `calm` is
// the beat with the rumble taken out. Only what that removes counts, and not the wave itself, which
// has a trace of any loud sound nearby.
pub fn Rumble.strength(self, recorded: [F32], calm: [F32], attack_length: Size) -> Strength {
  attack_power = power_of(calm.first_items(attack_length))

  // Slow rumble hardly varies in a short beat, and only shows against the steady offset.
  rumble_power = power_about(recorded, @offset) - power_about(calm, 0.0)
  if rumble_power > strong_share * attack_power { return :strong }

  // Only the part that varies can add to a beat's loudness.
  varying_energy = (power_of(recorded) - power_of(calm)) * F32(recorded.size)
  if varying_energy > faint_share * attack_power * F32(attack_length) { :moderate } else { :faint }
}

// A sinc in a Blackman window, which is flat enough for wind that's far stronger than a beat. The
// cutoff is a share of the rate.
fn low_pass(cutoff: F64, reach: Size) -> List<F64> {
  taps = List.filled_by(2 * reach + 1, i => {
    angle = 2.0 * pi * cutoff * F64(i - reach)
    sinc = if i == reach { 1.0 } else { angle.sin() / angle }
    cosine = (pi * F64(i - reach) / F64(reach)).cos()
    sinc * (0.34 + 0.5 * cosine + 0.16 * cosine * cosine)
  })

  total = math.sum(taps)
  taps.map(tap => tap / total)
}

inline fn mean_of(samples: [i16]) -> F64 {
  F64(samples.sum(sample => Int(sample))) / F64(samples.size)
}

// Returns the values that would follow, if the sound went on as it has. Silence or a mirror image
// would make a corner, which isn't rumble and so would count as part of a beat.
fn predict(known: [F64], count: Size) -> List<F64> {
  if count == 0 { return [] }
  offset = math.sum(known) / F64(known.size)
  var values = known.map(value => value - offset)
  weights = predictor(values)
  for _ in 0..count {
    values.push(math.dot(weights, values.last_items(weights.size)))
  }

  values[known.size..].map(value => value + offset)
}

// Returns the weights that best give each value from those before it, oldest first. This is Burg's
// method, whose predictions always die away.
fn predictor(values: [F64]) -> List<F64> {
  // The errors of predicting each value from those before it, and from those after it.
  var forward = copy values, backward = copy values, weights = List<F64>()
  for _ in 0..min(prediction_order, values.size / 3) {
    _ = forward.remove(0)
    _ = backward.pop()

    // The 1 stands for the samples' rounding, and keeps silence from dividing by 0.
    energy = math.dot(forward, forward) + math.dot(backward, backward) + 1.0
    reflection = 2.0 * math.dot(forward, backward) / energy
    for i in 0..forward.size {
      (forward[i], backward[i]) =
        (forward[i] - reflection * backward[i], backward[i] - reflection * forward[i])
    }

    weights = [reflection]
      + List.filled_by(weights.size, i => weights[i] - reflection * weights[weights.size - 1 - i])
  }

  weights
}
