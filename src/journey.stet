// Reads a journey, which says how fast the engine goes, when its passages are called, and when its
// sound is switched off and on.
must not panic

pub type Milliseconds = Int where 0 <= it <= 86_400_000

// Thousandths of a beat per second.
pub type Pace = Int where 0 <= it <= 50_000

// The pace changes evenly from each point to the next.
pub data Point { time: Milliseconds, pace: Pace }
pub data Call { time: Milliseconds, passage: Size }
pub data SwitchAtMillisecond { time: Milliseconds, is_on: Bool }

// The points run from time 0 to the journey's end.
pub data Journey {
  points: List<Point>,
  calls: List<Call>,
  switches: List<SwitchAtMillisecond> = [],
}
  where points.size > 0
    and points[0].time == 0
    and every i in 1..points.size { points[i - 1].time <= points[i].time }
    and every i in 1..switches.size { switches[i - 1].time <= switches[i].time }

pub fn Journey.end(self) -> Milliseconds { @points[@points.size - 1].time }

pub table Mistake | message: Str {
  bad_words       | "expected TIME pace BEATS, TIME passage NUMBER, TIME sound off or TIME sound on"
  bad_time        | "a time is from 0 to 86400 seconds, with three decimals at most"
  goes_back       | "its time is less than the one before"
  bad_pace        | "a pace is from 0 to 50 beats a second, with three decimals at most"
  unknown_passage | "the image has no such passage"
}

pub type Problem = empty | bad_line(number: Size, Mistake)

type Action = pace(Pace) | passage(Size) | sound(is_on: Bool)

// Reads a journey for an image with that many passages.
pub fn parse(text: Str, passage_count: Size) -> Journey fails Problem {
  claim if succeeds { result.calls.all(call => call.passage < passage_count) }

  var points: List<Point> = [Point { time: 0, pace: 0 }], calls = List<Call>()
  var switches = List<SwitchAtMillisecond>(), now: Milliseconds = 0
  for index, line in text.lines() {
    invariant every switch in switches { switch.time <= now }
    invariant every i in 1..switches.size { switches[i - 1].time <= switches[i].time }

    if line.is_blank() or line.trim_start().starts_with("#") { continue }
    (time, action) = parse_line(line, now, passage_count) catch mistake {
      fail :bad_line(index + 1, mistake)
    }

    now = time
    match action {
      :pace(pace) => points.push(Point { time, pace })
      :passage(passage) => calls.push(Call { time, passage })
      :sound(is_on) => switches.push(SwitchAtMillisecond { time, is_on })
    }
  }

  if points.size == 1 and calls.is_empty() and switches.is_empty() { fail :empty }

  // The last pace holds to the end.
  points.push(Point { time: now, pace: points[points.size - 1].pace })
  Journey { points, calls, switches }
}

fn parse_line(line: Str, earliest: Milliseconds, passage_count: Size) -> (Milliseconds, Action)
    fails Mistake {
  [first, word, last] = line.words().list() else fail :bad_words
  time = Milliseconds.of(thousandths(first) else fail :bad_time) else fail :bad_time
  if time < earliest { fail :goes_back }

  match word {
    "pace" => (time, :pace(Pace.of(thousandths(last) else fail :bad_pace) else fail :bad_pace))
    "passage" => {
      number = last.parse_digits(10) else fail :unknown_passage
      if number >= passage_count { fail :unknown_passage }
      (time, :passage(Size(number)))
    }
    "sound" if last == "off" or last == "on" => (time, :sound(last == "on"))
    else => fail :bad_words
  }
}

type ThreePlaces = Decimal(3)

// A Decimal alone would also take a sign, an exponent, or more places if they're zeros.
fn thousandths(word: Str) -> Int? {
  if not word.bytes.all(byte => byte.is_digit() or byte == '.') { return none }
  if word.cut('.').1 is some(decimals) and decimals.size > 3 { return none }
  ThreePlaces.read(word)?.units
}
