// The stretches that the user marks: passages such as whistles, and the background.
import ./audio { Rate, Samples, Span }

type Seconds = Decimal(6)

// Written as FROM-TO, in seconds.
pub type Mark { from: Seconds, to: Seconds } where 0 <= from < to

pub Mark is Shown, FromText {
  misfit =
    "must be FROM-TO in seconds, such as 12.5-14, with FROM before TO and six decimals at most"

  fn text(self) -> Text {
    "{@from.text().without_trailing_zeros()}-{@to.text().without_trailing_zeros()}"
  }

  fn read(text: Str) -> Mark? {
    (first, second) = text.cut('-')
    from = try Seconds.read(first)
    to = try Seconds.read(try second)
    if 0 <= from < to { Mark { from, to } } else { none }
  }
}

pub type BadMark = past_the_end(Mark) | too_short(Mark)

// The sample that's nearest to a time, or the even one of two.
spec fn sample_at(time: Seconds, rate: Int) -> Int {
  millionths = time.units * rate
  (below, over) = (millionths / 1_000_000, millionths % 1_000_000)
  if over < 500_000 or (over == 500_000 and below % 2 == 0) { below } else { below + 1 }
}

spec fn Mark.start(self, rate: Int) -> Int { sample_at(@from, rate) }
spec fn Mark.end(self, rate: Int) -> Int { sample_at(@to, rate) }

// Whether each mark is kept whole in one of the spans, and they hold no other sample.
pub spec fn are_kept_in(marks: [Mark], spans: [Span], rate: Int) -> Bool {
  has_each_mark = every mark in marks {
    any span in spans {
      span.start <= mark.start(rate) and mark.end(rate) <= span.end
    }
  }

  has_each_mark and every span in spans {
    every at in span.start..span.end {
      any mark in marks { mark.start(rate) <= at < mark.end(rate) }
    }
  }
}

// Returns the marked samples in order. Marks that overlap become one passage.
pub fn passages(marks: [Mark], rate: Rate, length: Samples) -> List<Span> fails BadMark {
  claim succeeds == every mark in marks { mark.start(rate) < mark.end(rate) <= length }
  claim if succeeds {
    are_kept_in(marks, result, rate) and audio.are_in_order(result)
  }

  join(marks.map(mark => mark.span(rate, length)).sorted_by(span => span.start))
}

// Joins the spans that overlap.
fn join(spans: [Span]) -> List<Span> {
  proved require every j in 0..spans.size {
    every i in 0..j { spans[i].start <= spans[j].start }
  }

  claim every span in spans {
    any whole in result { whole.start <= span.start and span.end <= whole.end }
  }

  claim every whole in result {
    every at in whole.start..whole.end {
      any span in spans { span.start <= at < span.end }
    }
  }

  claim audio.are_in_order(result)

  var merged = List<Span>()
  for done, span in spans {
    invariant if merged.last() is some(last) { done > 0 and last.start <= spans[done - 1].start }

    if edit merged.last() is some(last) and span.start < last.end {
      last.end = max(last.end, span.end)
    } else {
      merged.push(span)
    }
  }

  merged
}

pub type BadBackground = past_the_end | too_short | overlaps_a_mark | holds_a_beat(Samples)

pub spec fn Mark.is_kept_as(self, span: Span, rate: Int) -> Bool {
  span.start == @start(rate) and span.end == @end(rate)
}

// Returns the samples of a background, which has to keep clear of the passages and the beats.
pub fn background(
  mark: Mark,
  rate: Rate,
  length: Samples,
  marked: [Span],
  starts: [Samples],
) -> Span fails BadBackground {
  claim if succeeds { mark.is_kept_as(result, rate) }
  claim succeeds == {
    (first, end) = (mark.start(rate), mark.end(rate))
    end <= length
      and (mark.to - mark.from >= 0.1 or 10 * (end - first) >= rate)
      and marked.all(passage => passage.end <= first or end <= passage.start)
      and starts.all(start => start < first or end <= start)
  }

  span = mark.span(rate, length) catch problem {
    match problem {
      :past_the_end(_) => fail :past_the_end
      :too_short(_) => fail :too_short
    }
  }

  // Rounding the ends can take a sample from a stretch that was long enough as it was written.
  if 10 * span.length() < rate and mark.to - mark.from < 0.1 { fail :too_short }
  if marked.any(passage => passage.start < span.end and span.start < passage.end) {
    fail :overlaps_a_mark
  }

  if starts.first_where(start => span.start <= start < span.end) is some(start) {
    fail :holds_a_beat(start)
  }

  span
}

fn Mark.span(self, rate: Rate, length: Samples) -> Span fails BadMark {
  claim succeeds == (@start(rate) < @end(rate) <= length)
  claim if succeeds { result.start == @start(rate) and result.end == @end(rate) }

  start = nearest_sample(@from, rate) else fail :past_the_end(self)
  end = nearest_sample(@to, rate) else fail :past_the_end(self)
  if end > length { fail :past_the_end(self) }
  if start == end { fail :too_short(self) }
  Span { start, end }
}

fn nearest_sample(time: Seconds, rate: Rate) -> Samples? {
  claim if time >= 0 { result == Samples.of(sample_at(time, rate)) }

  Samples.of(try time.units.mul_div(rate, 1_000_000, :half_even))
}
