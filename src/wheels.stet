// Works out the sample on which each beat of a journey starts. Nothing is rounded on the way, so
// the beats can't drift.
import ./audio { Rate }
import ./journey { Journey, Milliseconds, Point }

// A sample of the longest journey at the highest rate.
pub type Position = Int where 0 <= it <= 86_400 * audio.max_rate

// A distance is milliseconds times the sum of two paces, so that it's a whole number at each point.
const beat_distance = 2_000_000

// Returns the first sample at or after a time.
pub fn sample_from(time: Milliseconds, rate: Rate) -> Position {
  claim (result - 1) * 1000 < time * rate <= result * 1000

  (time * rate).ceil_div(1000)
}

// Returns the start of each beat that's due before the journey's end.
pub fn beat_starts(trip: Journey, rate: Rate) -> List<Position> {
  end = sample_from(trip.end(), rate)
  var starts = List<Position>(), covered = 0
  for leg in 0..trip.points.size - 1 {
    (from, to) = (trip.points[leg], trip.points[leg + 1])
    distance = (from.pace + to.pace) * (to.time - from.time)
    while (starts.size + 1) * beat_distance <= covered + distance {
      start = sample_reaching((starts.size + 1) * beat_distance - covered, from, to, rate)
      if start >= end { return starts }
      starts.push(start)
    }

    covered += distance
  }

  starts
}

// Returns the first sample by whose time the wheels have gone that far from one point towards the
// next. They have to get that far by the next.
fn sample_reaching(distance: Int, from: Point, to: Point, rate: Rate) -> Position {
  first = sample_from(from.time, rate)
  count = sample_from(to.time, rate) - first

  // Times here are milliseconds times the rate, which is whole for both points and samples.
  whole = i128((to.time - from.time) * rate)
  goal = whole * distance * rate
  first + count.partition_point(i => {
    elapsed = i128((first + i) * 1000 - from.time * rate)
    elapsed * (2 * from.pace * whole + (to.pace - from.pace) * elapsed) < goal
  })
}
