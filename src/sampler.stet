// Turns an excerpt of a recording into a sound for the chip.
//
// Every sound is thinned and then companded. A passage or a background first gets a sampler that
// fits it. An example keeps the bank's, and may lose its rumble between the two steps.
import math { pi }
import ./audio { Rate, Samples, Span }
import ./chip { Sound, Stride }
import ./meter { power_of }
import ./mulaw

pub type BankRate = Int where 4000 <= it <= audio.max_rate

// How many kept samples the low-pass filter reaches on each side.
const reach = 8

// Where the filter has halved a tone, as a share of the highest frequency that the bank can hold.
const cutoff = 0.9

// A span to store, in the samples that the filter may read. The filter reaches past the span's
// ends, so it matters what's there.
pub type Excerpt { samples: [i16], pub readonly span: Span }

// Lets the filter read the sound on each side. This is for a passage, which is played once in its
// own place, where that sound belongs.
pub fn in_context(samples: [i16], span: Span) -> Excerpt {
  claim result.span == span

  Excerpt { samples, span }
}

// Gives the filter the span's own samples and no others. This is for an example or a background,
// where the edge of a whistle or a beat beside it would be heard at every repeat.
pub fn alone(samples: [i16], span: Span) -> Excerpt {
  claim result.span.length() == span.length()

  Excerpt { samples: samples[span.start..span.end], span: Span { start: 0, end: span.length() } }
}

pub type Sampler { pub readonly stride: Stride, taps: List<F32> }

// Keeps as few samples as it can, without going below `bank_rate`.
pub fn Sampler.new(rate: Rate, bank_rate: BankRate) -> Sampler {
  claim result.stride == 1 or result.stride * bank_rate <= rate
  claim (result.stride + 1) * bank_rate > rate

  with_stride(max(rate / bank_rate, 1))
}

fn with_stride(stride: Stride) -> Sampler {
  claim result.stride == stride

  if stride == 1 { return Sampler { stride, taps: [1.0] } }

  // A sinc in a Hann window. It's symmetric, so it doesn't delay the sound.
  half = reach * stride
  taps = List.filled_by(2 * half + 1, i => {
    angle = pi * F64(i - half) / F64(stride)
    sinc = if i == half { 1.0 } else { (cutoff * angle).sin() / (cutoff * angle) }
    sinc * (1.0 + (angle / F64(reach)).cos())
  })

  total = math.sum(taps)
  Sampler { stride, taps: taps.map(tap => F32(tap / total)) }
}

// Returns a sampler that keeps at least half of the power of the excerpt, and of each loud tenth of
// a second in it. That's this one, unless the sound is too high for it.
pub fn Sampler.fit_for(self, excerpt: Excerpt, rate: Rate) -> Sampler {
  claim result.stride <= @stride

  own = excerpt.samples[excerpt.span.start..excerpt.span.end].map(sample => F32(sample))
  whole = power_of(own)
  loud = tenths(own.size, rate)
    .map(tenth => (tenth, power_of(own[tenth.start..tenth.end])))
    .filter(((_, power)) => power >= whole / 2.0)

  for stride in reverse 2..=@stride {
    finer = with_stride(stride)
    kept = finer.thin(excerpt)
    keeps_loud_tenths = loud.all(((tenth, power)) => {
      power_of(kept[tenth.start.ceil_div(stride)..tenth.end.ceil_div(stride)]) >= power / 2.0
    })

    if keeps_loud_tenths and power_of(kept) >= whole / 2.0 { return finer }
  }

  with_stride(1)
}

// Counts off that many samples in tenths of a second, with any rest joined to the last.
fn tenths(length: Samples, rate: Rate) -> List<Span> {
  count = max(10 * length / rate, 1)
  List.filled_by(count, i => Span {
    start: (i * rate).ceil_div(10),
    end: if i + 1 == count { length } else { ((i + 1) * rate).ceil_div(10) },
  })
}

// Returns the excerpt's first sample and each stride after it, without the frequencies that are too
// high for that rate.
pub simd fn Sampler.thin(self, excerpt: Excerpt) -> List<F32> {
  require excerpt.span.end <= excerpt.samples.size

  (samples, span) = (excerpt.samples, excerpt.span)
  half = @taps.size / 2
  var padded = List.filled(span.length() + 2 * half, F32(0))
  first = span.start - half
  from = max(first, 0)
  source = samples[from..min(span.end + half, samples.size)]
  edit target = padded[from - first..][..source.size]
  for i, sample in source { target[i] = F32(sample) }

  // The samples are mirrored at their ends. Silence there would turn rumble into a click.
  for at in first..0 { padded[at - first] = F32(mirrored(samples, at)) }
  for at in samples.size..span.end + half { padded[at - first] = F32(mirrored(samples, at)) }

  List.filled_by(span.length().ceil_div(@stride), i => {
    math.dot(@taps, padded[i * @stride..][..@taps.size])
  })
}

fn mirrored(samples: [i16], at: Int) -> i16 {
  place = at.floor_mod(2 * samples.size)
  samples[min(place, 2 * samples.size - 1 - place)]
}

expect [-4, -3, -2, -1, 3, 4].map(at => mirrored([1, 2, 3], at)) == [3, 3, 2, 1, 3, 2]

// Returns thinned samples as the chip stores them. `length` counts the recording's samples.
pub fn Sampler.compand(self, thinned: [F32], length: Samples) -> Sound {
  claim result.length == length and result.stride == @stride

  // A filter can overshoot full scale.
  codes = thinned.map(value => mulaw.compress(i16(value.round().to_int_clamped(-32_768, 32_767))))
  Sound { length, stride: @stride, codes }
}
