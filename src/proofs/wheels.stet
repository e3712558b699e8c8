// Why a search in one leg finds a beat's first sample: the wheels never turn backwards.
part of wheels

proof fn never_goes_back(distance: Int, early: Int, late: Int, from: Point, to: Point, rate: Rate) {
  require from.time * rate <= early * 1000, early <= late, late * 1000 <= to.time * rate

  claim if has_gone(distance, early, from, to, rate) { has_gone(distance, late, from, to, rate) }

  whole = (to.time - from.time) * rate
  (x, y) = (early * 1000 - from.time * rate, late * 1000 - from.time * rate)
  area_grows(from.pace, to.pace, whole, x, y)
}

// The area under a line from `p` to `q` that's `whole` wide, as far as `x`, times twice `whole`.
spec fn area(p: Int, q: Int, whole: Int, x: Int) -> Int { x * (2 * p * whole + (q - p) * x) }

proof fn has_gone_by_area(distance: Int, sample: Int, from: Point, to: Point, rate: Rate) {
  claim {
    whole = (to.time - from.time) * rate
    has_gone(distance, sample, from, to, rate)
      == (area(from.pace, to.pace, whole, sample * 1000 - from.time * rate)
        >= distance * rate * whole)
  }
}

proof fn area_grows(p: Int, q: Int, whole: Int, x: Int, y: Int) {
  require p >= 0, q >= 0, 0 <= x <= y <= whole

  claim area(p, q, whole, x) <= area(p, q, whole, y)
}

proof fn stays_within_leg(distance: Int, sample: Int, from: Point, to: Point, rate: Rate) {
  require from.time * rate <= sample * 1000 < to.time * rate

  claim if distance <= 0 { has_gone(distance, sample, from, to, rate) }
  claim if distance > (from.pace + to.pace) * (to.time - from.time) {
    not has_gone(distance, sample, from, to, rate)
  }

  (whole, x) = ((to.time - from.time) * rate, sample * 1000 - from.time * rate)
  has_gone_by_area(distance, sample, from, to, rate)
  area_grows(from.pace, to.pace, whole, 0, x)
  area_grows(from.pace, to.pace, whole, x, whole)
}

proof fn search_is_enough(distance: Int, found: Int, from: Point, to: Point, rate: Rate) {
  require from.time * rate <= found * 1000, (found - 1) * 1000 < to.time * rate
  require (found - 1) * 1000 < from.time * rate or not has_gone(distance, found - 1, from, to, rate)
  require found * 1000 >= to.time * rate or has_gone(distance, found, from, to, rate)

  claim is_reached_at(distance, found, from, to, rate)

  prove every sample: Int {
    if from.time * rate <= sample * 1000 < to.time * rate {
      has_gone(distance, sample, from, to, rate) == (found <= sample)
    }
  } by {
    if found <= sample {
      never_goes_back(distance, found, sample, from, to, rate)
    } else {
      never_goes_back(distance, sample, found - 1, from, to, rate)
    }
  }
}

proof fn points_rise(early: Int, late: Int, trip: Journey, rate: Rate) {
  require 0 <= early <= late < trip.points.size
  decreases late

  claim trip.points[early].time * rate <= trip.points[late].time * rate
  claim distance_to(early, trip.points) <= distance_to(late, trip.points)

  if early < late { points_rise(early, late - 1, trip, rate) }
}

// A distance that's outside a leg was reached before it, or isn't until after it.
proof fn outside_leg(distance: Int, start: Int, from: Point, to: Point, rate: Rate) {
  require (distance <= 0 and (start - 1) * 1000 < from.time * rate)
    or (distance > (from.pace + to.pace) * (to.time - from.time) and to.time * rate <= start * 1000)

  claim is_reached_at(distance, start, from, to, rate)

  prove every sample: Int {
    if from.time * rate <= sample * 1000 < to.time * rate {
      has_gone(distance, sample, from, to, rate) == (start <= sample)
    }
  } by {
    stays_within_leg(distance, sample, from, to, rate)
  }
}

proof fn one_leg_decides(beat: Int, start: Int, leg: Int, trip: Journey, rate: Rate) {
  require 0 <= leg < trip.points.size - 1
  require distance_to(leg, trip.points) < beat * 2_000_000 <= distance_to(leg + 1, trip.points)
  require trip.points[leg].time * rate <= start * 1000
  require (start - 1) * 1000 < trip.points[leg + 1].time * rate
  require is_start_in(leg, beat, start, trip, rate)

  claim is_start_of(beat, start, trip, rate)
  claim (start - 1) * 1000 < trip.end() * rate

  prove every other in 0..trip.points.size - 1 { is_start_in(other, beat, start, trip, rate) } by {
    if other < leg { points_rise(other + 1, leg, trip, rate) }
    if other > leg { points_rise(leg + 1, other, trip, rate) }
    if other != leg {
      left = beat * 2_000_000 - distance_to(other, trip.points)
      outside_leg(left, start, trip.points[other], trip.points[other + 1], rate)
    }
  }
}

proof fn never_due(beat: Int, trip: Journey, rate: Rate) {
  require distance_to(trip.points.size - 1, trip.points) < beat * 2_000_000

  claim is_start_of(beat, sample_from(trip.end(), rate), trip, rate)

  end = sample_from(trip.end(), rate)
  prove every leg in 0..trip.points.size - 1 { is_start_in(leg, beat, end, trip, rate) } by {
    points_rise(leg + 1, trip.points.size - 1, trip, rate)
    left = beat * 2_000_000 - distance_to(leg, trip.points)
    outside_leg(left, end, trip.points[leg], trip.points[leg + 1], rate)
  }
}

// The leg that a sample is in, if it's before that point.
spec fn leg_of(sample: Int, point: Int, trip: Journey, rate: Rate) -> Int {
  claim if 0 <= point < trip.points.size and 0 <= sample * 1000 < trip.points[point].time * rate {
    0 <= result < point
      and trip.points[result].time * rate <= sample * 1000 < trip.points[result + 1].time * rate
  }

  if not (0 < point < trip.points.size) { return 0 }
  if trip.points[point - 1].time * rate <= sample * 1000 { return point - 1 }
  leg_of(sample, point - 1, trip, rate)
}

proof fn starts_rise(beat: Int, start: Int, next: Int, trip: Journey, rate: Rate) {
  require is_start_of(beat, start, trip, rate), is_start_of(beat + 1, next, trip, rate)
  require 0 <= next * 1000 < trip.end() * rate

  claim start <= next

  leg = leg_of(next, trip.points.size - 1, trip, rate)
  (from, to) = (trip.points[leg], trip.points[leg + 1])
  left = beat * 2_000_000 - distance_to(leg, trip.points)
  prove has_gone(left + 2_000_000, next, from, to, rate)
  prove has_gone(left, next, from, to, rate)
}

proof fn standing_goes_nowhere(stops: Size, leaves: Size, trip: Journey) {
  require stops <= leaves < trip.points.size
  require every i in stops..=leaves { trip.points[i].pace == 0 }

  claim distance_to(stops, trip.points) == distance_to(leaves, trip.points)

  if stops < leaves { standing_goes_nowhere(stops, leaves - 1, trip) }
}

proof fn start_beside_point(beat: Int, start: Int, point: Size, trip: Journey, rate: Rate) {
  require point < trip.points.size, is_start_of(beat, start, trip, rate)
  require 0 <= start * 1000 < trip.end() * rate

  claim {
    at = sample_from(trip.points[point].time, rate)
    if beat * 2_000_000 <= distance_to(point, trip.points) { start <= at } else { start >= at }
  }

  at = sample_from(trip.points[point].time, rate)
  sample = min(start, at)
  leg = leg_of(sample, trip.points.size - 1, trip, rate)
  if leg < point {
    points_rise(leg + 1, point, trip, rate)
  } else {
    points_rise(point, leg, trip, rate)
  }

  left = beat * 2_000_000 - distance_to(leg, trip.points)
  stays_within_leg(left, sample, trip.points[leg], trip.points[leg + 1], rate)
}
