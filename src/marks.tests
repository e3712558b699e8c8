fn spans(texts: [Str]) -> List<(Samples, Samples)> {
  marks = texts.map(text => Mark.read(text) else panic("a valid mark"))
  passages(marks, 8000, 80_000).map(span => (span.start, span.end))
}

test "a mark is two times in seconds, in order" {
  expect Mark.read("12.50-20")?.text() == "12.5-20"
  for text in ["", "3", "3-", "-3", "-1-2", "2-2", "3-2", "1-2-3", "a-b", "1-1e99"] {
    expect Mark.read(text) is none
  }
}

test "marks go to the nearest sample, in order of time" {
  expect spans(["9-10", "0-0.00019"]) == [(0, 2), (72_000, 80_000)]
}

test "marks that overlap are joined, and ones that only touch aren't" {
  expect spans(["2-3", "1-5", "4-6", "1-2", "6-7"]) == [(8000, 48_000), (48_000, 56_000)]
}

test "a mark has to be inside the recording, and to hold a sample" {
  expect spans([each("9-10.001", "11-12", "1-9e12")]) fails :past_the_end(_)
  expect spans(["1-1.00001"]) fails :too_short(_)
}

test "the passages hold the marked samples and no others" (pairs: List<(u8, u8)>) {
  ranges = pairs.map(((from, size)) => (Int(from), Int(from) + 1 + size % 20))
  marks = ranges.map(((from, to)) => Mark {
    from: Seconds.units(1000 * from),
    to: Seconds.units(1000 * to),
  })

  merged = passages(marks, 1000, 300)
  for at in 0..300 {
    expect merged.count(span => span.start <= at < span.end)
      == Int(ranges.any(((from, to)) => from <= at < to))
  }
}
