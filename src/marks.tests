fn spans(texts: [Str]) -> List<(Samples, Samples)> {
  marks = texts.map(text => Mark.read(text) else panic("a valid mark"))
  passages(marks, 8000, 80_000).map(span => (span.start, span.end))
}

test "a mark is two times in seconds, in order" {
  expect Mark.read("12.50-20")?.text() == "12.5-20"
  for text in ["", "3", "3-", "-3", "-1-2", "2-2", "3-2", "1-2-3", "a-b", "1-1e99"] {
    expect Mark.read(text) is none
  }
}

test "marks go to the nearest sample, in order of time" {
  expect spans(["9-10", "0-0.00019"]) == [(0, 2), (72_000, 80_000)]
}

test "marks that overlap are joined, and ones that only touch aren't" {
  expect spans(["2-3", "1-5", "4-6", "1-2", "6-7"]) == [(8000, 48_000), (48_000, 56_000)]
}

test "a mark has to be inside the recording, and to hold a sample" {
  expect spans([each("9-10.001", "11-12", "1-9e12")]) fails :past_the_end(_)
  expect spans(["1-1.00001"]) fails :too_short(_)
}

test "the passages hold the marked samples and no others" (pairs: List<(u8, u8)>) {
  ranges = pairs.map(((from, size)) => (Int(from), Int(from) + 1 + size % 20))
  marks = ranges.map(((from, to)) => Mark {
    from: Seconds.units(1000 * from),
    to: Seconds.units(1000 * to),
  })

  merged = passages(marks, 1000, 300)
  for at in 0..300 {
    expect merged.count(span => span.start <= at < span.end)
      == Int(ranges.any(((from, to)) => from <= at < to))
  }
}

// There's a beat on sample 4000, and a passage from sample 8000 to 12,000.
fn background_of(text: Str, rate: Rate = 8000) -> (Samples, Samples) {
  mark = Mark.read(text) else panic("a valid mark")
  span = background(mark, rate, 16_000, [Span { start: 8000, end: 12_000 }], [4000])
  (span.start, span.end)
}

test "a background may touch a beat, a mark or the end, but not go a sample further" {
  expect background_of("0-0.5") == (0, 4000)
  expect background_of("0.500125-1") == (4001, 8000)
  expect background_of("1.5-2") == (12_000, 16_000)
  for text in ["0-0.500125", "0.5-1"] { expect background_of(text) fails :holds_a_beat(4000) }
  for text in ["0.6-1.000125", "1.499875-2", "1.1-1.3", "0.6-2"] {
    expect background_of(text) fails :overlaps_a_mark
  }

  for text in ["1.5-2.000125", "3-9e12"] { expect background_of(text) fails :past_the_end }
}

test "a background lasts 0.1 s, as it's written or in samples" {
  expect background_of("0-0.1") == (0, 800) and background_of("0-0.09999") == (0, 800)
  expect background_of("0-0.1", 11_025) == (0, 1102)
    and background_of("0.03-0.13", 22_050) == (662, 2866)
  expect background_of(each("0-0.0999", "0-0.00001")) fails :too_short
}
