import ./journey { Pace }

fn starts_of(text: Str, rate: Rate = 8000) -> List<Position> {
  beat_starts(journey.parse(text, 1), rate)
}

test "a beat starts on the first sample by which it's due, and never at the end" {
  expect starts_of("0 pace 4\n1.5 pace 4") == [2000, 4000, 6000, 8000, 10_000]
  expect starts_of("0 pace 3\n1.001 passage 0") == [2667, 5334, 8000]
  expect starts_of("0 pace 50").is_empty()
}

test "the engine stands, pulls away, cruises and stops" {
  expect starts_of("1 pace 0\n3 pace 2\n4 pace 2\n5 pace 0\n6 pace 0")
    == [19_314, 24_000, 28_000, 32_000, 40_000]
}

test "standing still adds no beat, and loses no part of one" {
  expect starts_of("86400 pace 0").is_empty()
  expect starts_of("0 pace 1\n0.999 pace 1\n0.999 pace 0\n86399 pace 0\n86399 pace 1\n86400 pace 1")
    == [86_399 * 8000 + 8]
}

test "a beat that's due as the wheels stop between two samples starts on the second" {
  expect starts_of("0 pace 40\n0.025 pace 40\n0.025 pace 0\n1 pace 0", 44_100) == [1103]
}

test "a steady pace doesn't drift in a day" {
  rate = each(44_100, 999_999)
  starts = starts_of("0 pace 0.333\n86400 passage 0", rate)
  expect starts == List.filled_by(28_771, i => Position(((i + 1) * 1000 * rate).ceil_div(333)))
}

// Adds up the pace from the beginning, as the mean pace of each stretch times its length.
fn plain_beats_by(sample: Int, points: [Point], rate: Rate) -> i128 {
  now = i128(sample) * 1000
  var twice: i128 = 0
  for i in 1..points.size {
    (before, after) = (points[i - 1], points[i])
    (began, ended) = (i128(before.time) * rate, i128(after.time) * rate)
    if now < ended {
      length = ended - began
      paces = before.pace * length + before.pace * (ended - now) + after.pace * (now - began)
      return (twice * length + paces * (now - began)) / (2 * length * 1000 * 1000 * rate)
    }

    twice += (before.pace + after.pace) * (ended - began)
  }

  panic("the sample is before the end")
}

test "matches a count of the beats at every sample" (legs: List<(u8, Pace)>) {
  rate = each(1000, 1337)
  var points: List<Point> = [Point { time: 0, pace: 0 }]
  for (gap, pace) in legs {
    points.push(Point { time: points[points.size - 1].time + gap, pace })
  }

  trip = Journey { points, calls: [] }
  var expected = List<Position>()
  for sample in 0..(trip.end() * rate).ceil_div(1000) {
    while expected.size < plain_beats_by(sample, points, rate) { expected.push(sample) }
  }

  expect beat_starts(trip, rate) == expected
}
