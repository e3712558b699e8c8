// The passages that the user marks, such as whistles.
import ./audio { Rate, Samples }
import ./sampler { Span }

type Seconds = Decimal(6)

// Written as FROM-TO, in seconds.
pub type Mark { from: Seconds, to: Seconds } where 0 <= from < to

pub Mark is Shown, FromText {
  misfit = "must be FROM-TO in seconds, such as 12.5-14, with FROM before TO"

  fn text(self) -> Text {
    "{@from.text().without_trailing_zeros()}-{@to.text().without_trailing_zeros()}"
  }

  fn read(text: Str) -> Mark? {
    (first, second) = text.cut('-')
    from = try Seconds.read(first)
    to = try Seconds.read(try second)
    if 0 <= from < to { Mark { from, to } } else { none }
  }
}

pub type BadMark = past_the_end(Mark) | too_short(Mark)

// Returns the marked samples in order. Marks that overlap become one passage.
pub fn passages(marks: [Mark], rate: Rate, length: Samples) -> List<Span> fails BadMark {
  var merged = List<Span>()
  for span in marks.map(mark => mark.span(rate, length)).sorted_by(span => span.start) {
    if edit merged.last() is some(last) and span.start < last.end {
      last.end = max(last.end, span.end)
    } else {
      merged.push(span)
    }
  }

  merged
}

fn Mark.span(self, rate: Rate, length: Samples) -> Span fails BadMark {
  start = nearest_sample(@from, rate) else fail :past_the_end(self)
  end = nearest_sample(@to, rate) else fail :past_the_end(self)
  if end > length { fail :past_the_end(self) }
  if start == end { fail :too_short(self) }
  Span { start, end }
}

fn nearest_sample(time: Seconds, rate: Rate) -> Samples? {
  Samples.of(try time.units.mul_div(rate, 1_000_000, :half_even))
}
