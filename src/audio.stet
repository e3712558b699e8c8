// A recording, and the units that times in it are counted in.

pub const min_rate = 1000
pub const max_rate = 1_000_000

// Samples per second.
pub type Rate = Int where min_rate <= it <= max_rate

// A position or a length in samples. A WAV file can't hold more than this.
pub type Samples = Int where 0 <= it <= 0xffff_ffff

// How far apart an 8-bit recording's levels are, once they're scaled to 16 bits.
pub const eight_bit_step = 256

pub data Recording { rate: Rate, samples: List<i16>, was_eight_bit: Bool = false }
  where samples.size <= 0xffff_ffff

// Returns how many whole samples there are in that many milliseconds.
pub fn samples_in(milliseconds: u16, rate: Rate) -> Samples { Int(milliseconds) * rate / 1000 }

// The samples from `start` up to `end`.
pub data Span { start: Samples, end: Samples } where start < end

pub fn Span.length(self) -> Samples { @end - @start }

// Whether each span ends before any later one starts.
pub spec fn are_in_order(spans: [Span]) -> Bool {
  every j in 0..spans.size {
    every i in 0..j { spans[i].end <= spans[j].start }
  }
}
