// Works out the sample on which each beat of a journey starts. Nothing is rounded on the way, so
// the beats can't drift.
part proofs/wheels

import ./audio { Rate }
import ./journey { Journey, Milliseconds, Point }

// A sample of the longest journey at the highest rate.
pub type Position = Int where 0 <= it <= 86_400 * audio.max_rate

// A distance is milliseconds times the sum of two paces, so that it's a whole number at each point.
const beat_distance = 2_000_000

// Returns the first sample at or after a time.
pub fn sample_from(time: Milliseconds, rate: Rate) -> Position {
  claim (result - 1) * 1000 < time * rate <= result * 1000

  (time * rate).ceil_div(1000)
}

// Whether, of all the journey's samples, the pace has added up to that many beats by the time of
// `start` and those after it, and of no others.
pub spec fn is_start_of(beat: Int, start: Int, trip: Journey, rate: Int) -> Bool {
  every leg in 0..trip.points.size - 1 { is_start_in(leg, beat, start, trip, rate) }
}

// The same for the samples of one leg, which goes from a point to the next.
spec fn is_start_in(leg: Int, beat: Int, start: Int, trip: Journey, rate: Int) -> Bool {
  left = beat * 2_000_000 - distance_to(leg, trip.points)
  0 <= leg < trip.points.size - 1
    and is_reached_at(left, start, trip.points[leg], trip.points[leg + 1], rate)
}

spec fn is_reached_at(distance: Int, start: Int, from: Point, to: Point, rate: Int) -> Bool {
  every sample: Int {
    if from.time * rate <= sample * 1000 < to.time * rate {
      has_gone(distance, sample, from, to, rate) == (start <= sample)
    }
  }
}

// Whether the time since `from`, times the sum of the paces then and now, is at least the distance.
// Both sides are multiplied by what would be their denominators.
spec fn has_gone(distance: Int, sample: Int, from: Point, to: Point, rate: Int) -> Bool {
  (since, until) = (sample * 1000 - from.time * rate, to.time * rate - sample * 1000)
  pace_now = from.pace * until + to.pace * since
  since * (from.pace * (since + until) + pace_now) >= distance * rate * (since + until)
}

spec fn distance_to(point: Int, points: [Point]) -> Int {
  if not (0 < point < points.size) { return 0 }
  (from, to) = (points[point - 1], points[point])
  distance_to(point - 1, points) + (from.pace + to.pace) * (to.time - from.time)
}

// Returns the start of each beat that's due before the journey's end.
pub fn beat_starts(trip: Journey, rate: Rate) -> List<Position> {
  claim every i, start in result {
    start < sample_from(trip.end(), rate) and is_start_of(i + 1, start, trip, rate)
  }

  claim is_start_of(result.size + 1, sample_from(trip.end(), rate), trip, rate)
  claim every i in 1..result.size { result[i - 1] <= result[i] }

  end = sample_from(trip.end(), rate)
  var starts = List<Position>(), covered = 0
  for leg in 0..trip.points.size - 1 {
    invariant every i, start in starts { start < end and is_start_of(i + 1, start, trip, rate) }

    (from, to) = (trip.points[leg], trip.points[leg + 1])
    distance = (from.pace + to.pace) * (to.time - from.time)
    while (starts.size + 1) * beat_distance <= covered + distance {
      start = sample_reaching((starts.size + 1) * beat_distance - covered, from, to, rate)
      proof one_leg_decides(starts.size + 1, start, leg, trip, rate)
      if start >= end { return starts }
      prove if starts.size > 0 { starts[starts.size - 1] <= start } by {
        starts_rise(starts.size, starts[starts.size - 1], start, trip, rate)
      }

      starts.push(start)
    }

    covered += distance
  }

  proof never_due(starts.size + 1, trip, rate)
  starts
}

// While the engine stands from one point to another, no beat starts after the first sample. That
// one may have a beat that fell due as the wheels stopped.
pub proof fn standing_adds_no_beat(trip: Journey, rate: Rate, stops: Size, leaves: Size) {
  require stops <= leaves < trip.points.size
  require every i in stops..=leaves { trip.points[i].pace == 0 }

  claim if beat_starts(trip, rate) returns starts {
    first = sample_from(trip.points[stops].time, rate)
    end = sample_from(trip.points[leaves].time, rate)
    every start in starts { not (first < start < end) }
  } by {
    if beat_starts(trip, rate) returns starts {
      first = sample_from(trip.points[stops].time, rate)
      end = sample_from(trip.points[leaves].time, rate)

      // The wheels have gone no further when the engine leaves than when it stopped.
      standing_goes_nowhere(stops, leaves, trip)
      prove every i, start in starts { not (first < start < end) } by {
        // A beat was either due by the stop, or isn't due until the engine leaves.
        start_beside_point(i + 1, start, stops, trip, rate)
        start_beside_point(i + 1, start, leaves, trip, rate)
      }
    }
  }
}

// Returns the first sample by whose time the wheels have gone that far from one point towards the
// next.
fn sample_reaching(distance: Int, from: Point, to: Point, rate: Rate) -> Position {
  require 0 < distance <= (from.pace + to.pace) * (to.time - from.time)

  claim sample_from(from.time, rate) <= result <= sample_from(to.time, rate)
  claim is_reached_at(distance, result, from, to, rate)

  first = sample_from(from.time, rate)
  count = sample_from(to.time, rate) - first

  // Times here are milliseconds times the rate, which is whole for both points and samples.
  whole = i128((to.time - from.time) * rate)
  goal = whole * distance * rate
  found = first + count.partition_point(i => {
    elapsed = i128((first + i) * 1000 - from.time * rate)
    elapsed * (2 * from.pace * whole + (to.pace - from.pace) * elapsed) < goal
  })

  proof search_is_enough(distance, found, from, to, rate)
  found
}
