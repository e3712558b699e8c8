import ./chip { Cue, Passage }
import ./sketch { Sketch }

pub fn played(contents: Chip, speed: Speed = 100) -> List<i16> {
  var all = List<i16>()
  play(contents, schedule(contents, speed), block => all.extend(block))
  all
}

fn plain_sound_at(sound: Sound, age: Int) -> Int {
  here = Int(mulaw.expand(sound.codes[age / sound.stride]))
  next = Int(mulaw.expand(sound.codes[min(age / sound.stride + 1, sound.codes.size - 1)]))
  here + (next - here) * (age % sound.stride) / sound.stride
}

// Lays the background's repeats over each other, each with its own fades.
fn plain_background(contents: Chip, length: Size) -> List<Int> {
  var sums = List.filled(length, 0)
  sound = contents.background else return sums
  fade = contents.rate / 50
  var start = 0
  while start < length {
    for age in 0..min(sound.length, length - start) {
      weight = min(if start == 0 { fade } else { min(age, fade) }, sound.length - age)
      sums[start + age] += plain_sound_at(sound, age) * weight
    }

    start += sound.length - fade
  }

  sums.map(sum => sum / fade)
}

// Works out the output with no schedule, blocks or table of gains.
fn plain_mix(contents: Chip, speed: Int) -> List<i16> {
  var length = (contents.length * 100).ceil_div(speed)
  var beats = Map<Int, Int>(), passages = Map<Int, Int>()
  for passage in contents.passages {
    for age in 0..passage.sound.length {
      at = passage.start * 100 / speed + age
      passages.get_or_insert(at, 0) += plain_sound_at(passage.sound, age)
      length = max(length, at + 1)
    }
  }

  for i, cue in contents.score {
    sound = contents.examples[cue.example]
    start = cue.start * 100 / speed
    next = if i + 1 < contents.score.size {
      contents.score[i + 1].start * 100 / speed
    } else {
      (contents.length * 100).ceil_div(speed)
    }

    lasts = min(sound.length, next - start + contents.rate / 50)
    silence = next - start - lasts
    fade = max(contents.rate / 50, min(silence, sound.length / 2))
    mantissa =
      (16_384.0 * F64(2).pow(F64(cue.gain % 16) / 16.0)).round().to_int() else panic("finite")
    for age in 0..lasts {
      loud = (plain_sound_at(sound, age) * mantissa * (1 << (cue.gain / 16))).floor_div(1 << 22)
      beats.get_or_insert(start + age, 0) += loud * min(lasts - age, fade) / fade
    }
  }

  background = plain_background(contents, length)
  List.filled_by(
    length,
    at => i16(
      (passages.get(at) else (background[at] + (beats.get(at) else 0))).clamp(-32_768, 32_767)
    ),
  )
}

type SomeSpeed = Int where 30 <= it <= 400

test "matches a plain mixer" (sketch: Sketch, speed: SomeSpeed) {
  expect played(sketch.chip(), speed) == plain_mix(sketch.chip(), speed)
}

fn ramp(length: Samples) -> Sound {
  Sound { length, stride: 1, codes: List.filled_by(length, i => u8(160 + i % 80)) }
}

fn engine() -> Chip {
  Chip {
    rate: 8000,
    length: 40_000,
    examples: [ramp(900), ramp(20_000)],
    passages: [
      Passage { start: 32_000, sound: ramp(3000) },
      Passage { start: 36_000, sound: ramp(4000) },
    ],
    score: [
      Cue { start: 3, example: 0, gain: 128 },
      Cue { start: 16_001, example: 0, gain: 112 },
      Cue { start: 31_000, example: 1, gain: 255 },
      Cue { start: 33_000, example: 1, gain: 128 },
    ],
  }
}

test "matches a plain mixer across blocks" {
  speed = each(49, 100, 101, 333, 10_000)
  contents = each(engine(), Chip { ..engine(), background: ramp(1001) })
  expect played(contents, speed) == plain_mix(contents, speed)
}

test "a beat starts on its sample, with the same waveform at any speed" {
  (speed, start) = each((100, 16_001), (50, 32_002), (200, 8000), (130, 12_308))
  output = played(engine(), speed)
  expect output[start - 1] == 0
  expect output[start..start + 450] == expand(ramp(450)).map(sample => sample / 2)
}

test "a passage is heard whole and alone, and then the beats come back" {
  (speed, start) = each((100, 32_000), (50, 64_000), (125, 25_600))
  output = played(engine(), speed)
  expect output[start..start + 3000] == expand(ramp(3000))
  expect output[start + 3000] != 0
}

test "the output is as long as the wheels take, or until the last passage ends" {
  expect [1, 50, 100, 200].map(speed => schedule(engine(), speed).length)
    == [4_000_000, 80_000, 40_000, 22_000]
}

test "the longer the silence after a beat, the more gently it fades" {
  fades = [100, 1400, 1800].map(speed => schedule(engine(), speed).beats[0].fade)
  expect fades == [450, 242, 160]
}

fn simmering(codes: [u8]) -> Chip {
  Chip { ..engine(), score: [], background: Sound { length: codes.size, stride: 1, codes } }
}

test "a steady background keeps its loudness through the joins" {
  output = played(simmering(List.filled(800, u8(0x9f))))
  expect output[..32_000].all(sample => sample == mulaw.expand(0x9f))
}

test "a join doesn't click, even from the lowest sample to the highest" {
  output = played(simmering(List.filled(400, u8(0x80)) + List.filled(400, u8(0))))
  for join in [640, 1280, 16_000] {
    expect output[join] == -32_124 and output[join + 160] == 32_124
    for at in join..join + 200 { expect 0 <= Int(output[at]) - output[at - 1] <= 402 }
  }
}

test "the background keeps its pitch at any speed, and runs on silently under a passage" {
  (speed, start) = each((100, 32_000), (50, 64_000), (125, 25_600))
  contents = simmering(ramp(1001).codes)
  output = played(contents, speed)
  alone = played(Chip { ..contents, length: 70_000, passages: [] })
  expect output[..start] == alone[..start]
  expect output[start..][..3000] == expand(ramp(3000))
  expect output[start + 3000..][..200] == alone[start + 3000..][..200]
}

fn driven(contents: Chip, text: Str) -> List<i16> {
  plan = schedule_journey(contents, journey.parse(text, contents.passages.size))
  var all = List<i16>()
  play(contents, plan, block => all.extend(block))
  all
}

// Makes a chip whose recorded run is the journey, without the passages.
fn as_recorded(contents: Chip, trip: Journey) -> Chip {
  var score = List<Cue>(), turn = 0
  for start in wheels.beat_starts(trip, contents.rate) {
    score.push(Cue { ..contents.score[turn], start })
    turn = if turn + 1 == contents.score.size { 0 } else { turn + 1 }
  }

  length = (trip.end() * contents.rate).ceil_div(1000)
  Chip { ..contents, length, score, passages: [] }
}

// Silences the plain mixer's beats where the sound is off. Then writes the called passages over
// them, each on the first samples that are free.
fn plain_drive(contents: Chip, trip: Journey) -> List<i16> {
  var output = plain_mix(as_recorded(contents, trip), 100), first_free = 0
  var is_on = true, waiting = trip.switches[..]
  for at, edit sample in output {
    while waiting.first() is some(switch) and switch.time * contents.rate <= at * 1000 {
      is_on = switch.is_on
      waiting = waiting[1..]
    }

    if not is_on { sample = 0 }
  }

  for call in trip.calls {
    at = max((call.time * contents.rate).ceil_div(1000), first_free)
    sound = contents.passages[call.passage].sound
    first_free = at + sound.length
    output.grow_to(first_free, 0)
    for age in 0..sound.length { output[at + age] = i16(plain_sound_at(sound, age)) }
  }

  output
}

type Line = pace(journey.Pace) | passage(u8) | off | on

test "a journey matches a plain mixer" (sketch: Sketch, lines: List<(u8, Line)>) {
  contents = sketch.chip()

  // It starts late, since the chip that `as_recorded` makes can't be shorter than its background.
  var text = "0 pace 0\n", time = contents.background?.length else 0
  for (gap, line) in lines + [(0, :pace(0))] {
    time += gap
    action = match line {
      :passage(n) if contents.passages.size > 0 => "passage {n % contents.passages.size}"
      :pace(pace) if contents.score.size > 0 => "pace {pace / 1000}.{(pace % 1000).zero_pad(3)}"
      :off => "sound off"
      :on => "sound on"
      else => "pace 0"
    }

    text.add("{time / 1000}.{(time % 1000).zero_pad(3)} {action}\n")
  }

  expect driven(contents, text)
    == plain_drive(contents, journey.parse(text, contents.passages.size))
}

test "a journey matches a plain mixer across blocks" {
  contents = Chip { ..engine(), background: ramp(1001) }
  text = "1 pace 0\n2 passage 1\n2.1 passage 0\n5 pace 50\n6 pace 0.5\n9 passage 0"
  expect driven(contents, text) == plain_drive(contents, journey.parse(text, 2))
}

test "passages that are called together are each heard whole and alone, even after the end" {
  contents = Chip { ..engine(), background: ramp(1001) }
  output = driven(contents, "0 pace 50\n1 passage 1\n1 passage 0\n1.1 passage 1")
  expect output[8000..] == expand(ramp(4000)) + expand(ramp(3000)) + expand(ramp(4000))
}

test "a beat has the same waveform at any pace" {
  (pace, start) = each(("0.5", 16_000), ("3", 2667), ("16", 500))
  output = driven(engine(), "0 pace {pace}\n3 pace {pace}")
  expect output[start - 1] == 0 and output[start..][..450] == expand(ramp(450))
}

test "an image with no beats can go as far as the first that's due" {
  contents = Chip { ..engine(), score: [] }
  expect driven(contents, "0 pace 1\n1 pace 1") == List.filled(8000, i16(0))
  expect driven(contents, "0 pace 1\n1.001 pace 1") fails NoBeats {}
}

// A block is 2.048 s long here.
test "a journey with sound lines matches a plain mixer across blocks" {
  contents = Chip { ..engine(), background: ramp(1001) }
  switches = each(
    "0 sound off",
    "2.048 sound off\n4.096 sound on",
    "2.047 sound off\n2.049 sound on\n4.095 sound off\n8.193 sound on",
    "1 sound off\n1 passage 1\n1.2 sound on\n1.3 sound off\n1.4 passage 0\n5 sound on",
  )

  text = "0 pace 7\n{switches}\n9 pace 2"
  expect driven(contents, text) == plain_drive(contents, journey.parse(text, 2))
}

test "the sound goes off and on at the first sample from its time, in the middle of a beat" {
  contents = Chip { ..engine(), rate: 44_100, background: ramp(2001) }
  usual = driven(contents, "0 pace 10\n1 pace 10")
  expect usual[4454..4720].all(sample => sample != 0)
  expect driven(contents, "0 pace 10\n0.101 sound off\n0.107 sound on\n1 pace 10")
    == usual[..4455] + List.filled(264, i16(0)) + usual[4719..]
}

test "of several sound lines at one time the last decides, and a repeated one changes nothing" {
  contents = Chip { ..engine(), background: ramp(1001) }
  (several, plain) = each(
    ("1 sound off\n1 sound on", ""),
    ("0 sound on\n1 sound on", ""),
    ("1 sound off\n1 sound on\n1 sound off", "1 sound off"),
    ("1 sound off\n1.5 sound off\n2 sound on", "1 sound off\n2 sound on"),
  )

  expect driven(contents, "0 pace 5\n{several}\n3 pace 9")
    == driven(contents, "0 pace 5\n{plain}\n3 pace 9")
}

test "a called passage is heard whole even if the sound is off, with silence around it" {
  contents = Chip { ..engine(), background: ramp(1001) }
  whistles = expand(ramp(3000)) + expand(ramp(4000))
  expect driven(contents, "0 pace 9\n0 sound off\n1 passage 0\n1 passage 1\n2 pace 9")
    == List.filled(8000, i16(0)) + whistles + List.filled(1000, i16(0))

  // The first is under way as the sound goes off, and the second is waiting.
  expect driven(contents, "0 pace 9\n1 passage 0\n1 passage 1\n1.1 sound off\n2 pace 9")[8000..]
    == whistles + List.filled(1000, i16(0))
}
