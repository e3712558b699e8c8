// What the commands print.
import ./audio { Rate, Samples }
import ./chip { Chip }
import ./image
import ./journey
import ./marks { BadBackground, BadMark, Mark }
import ./mixer { Schedule, SwitchAtSample, Time, Voice }
import ./packer { TooLarge }

// Rounds down to the millisecond.
pub fn seconds(samples: Time, rate: Rate) -> Text {
  "{samples / rate}.{(samples % rate * 1000 / rate).zero_pad(3)}"
}

expect seconds(0, 8000) == "0.000" and seconds(88_199, 44_100) == "1.999"

pub fn starts(positions: [Samples], rate: Rate) -> Text {
  var text = "sample\tseconds\n"
  for position in positions { text.add("{position}\t{seconds(position, rate)}\n") }
  text
}

pub fn summary(contents: Chip, image_size: Size) -> Text {
  rate = contents.rate
  score_size = image.score_size(contents.score.map(cue => cue.start))
  var text = "{seconds(contents.length, rate)} s at {rate} Hz in {image_size} bytes\n"
  text.add("score: {contents.score.size.with_noun("beat", "beats")}, {score_size} bytes\n")
  for number, sound in contents.examples {
    users = contents.score.count(cue => cue.example == number).with_noun("beat", "beats")
    size = image.example_size(sound.length, sound.stride)
    text.add("example {number}: {seconds(sound.length, rate)} s, {size} bytes, for {users}\n")
  }

  for number, passage in contents.passages {
    sound = passage.sound
    size = image.passage_size(sound)
    text.add("passage {number}: {seconds(sound.length, rate)} s, {size} bytes, ")
    text.add("from {seconds(passage.start, rate)} s\n")
  }

  if contents.background is some(sound) {
    size = image.background_size(contents.background)
    text.add("background: {seconds(sound.length, rate)} s, {size} bytes\n")
  }

  text
}

pub fn too_large(least: TooLarge, memory: Size) -> Text {
  background = if least.background > 0 { " background {least.background}," } else { "" }
  "the chip has {memory} bytes, and this needs at least {least.needed()}"
    + " (header {image.frame_size}, score {least.score}, passages {least.passages},"
    + "{background} one example {least.smallest_example})"
}

pub fn bad_mark(problem: BadMark, length: Samples, rate: Rate) -> Text {
  match problem {
    :past_the_end(mark) => "--mark {mark} goes past the end, at {seconds(length, rate)} s"
    :too_short(mark) => "--mark {mark} is shorter than one sample"
  }
}

pub fn bad_background(mark: Mark, problem: BadBackground, length: Samples, rate: Rate) -> Text {
  reason = match problem {
    :past_the_end => "goes past the end, at {seconds(length, rate)} s"
    :too_short => "is shorter than 0.1 s"
    :overlaps_a_mark => "overlaps a mark"
    :holds_a_beat(start) => "holds the start of a beat, at {seconds(start, rate)} s"
  }

  "--background {mark} {reason}"
}

pub fn bad_journey(problem: journey.Problem) -> Text {
  match problem {
    :empty => "the journey is empty"
    :bad_line(number, mistake) => "line {number}: {mistake.message}"
  }
}

// Lists the switches, the passages and the beats together by time, and in that order on a tie.
pub fn score(plan: Schedule, rate: Rate) -> Text {
  var text = "sample\tseconds\tsound\tdB\n"
  var switches = plan.switches[..], passages = plan.passages[..], beats = plan.beats[..]
  loop {
    if switches.first() is some(switch)
        and leads(switch.start, passages)
        and leads(switch.start, beats) {
      text.add(switch_line(switch, rate))
      switches = switches[1..]
    } else if passages.first() is some(passage) and leads(passage.start, beats) {
      text.add(score_line("passage", passage, rate))
      passages = passages[1..]
    } else {
      beat = beats.first() else return text
      text.add(score_line("example", beat, rate))
      beats = beats[1..]
    }
  }
}

// Whether none of the voices, which are in order, starts before that time.
fn leads(start: Time, voices: [Voice]) -> Bool { voices.is_empty() or start <= voices[0].start }

fn switch_line(switch: SwitchAtSample, rate: Rate) -> Text {
  state = if switch.is_on { "on" } else { "off" }
  "{switch.start}\t{seconds(switch.start, rate)}\tsound {state}\t-\n"
}

fn score_line(kind: Str, voice: Voice, rate: Rate) -> Text {
  "{voice.start}\t{seconds(voice.start, rate)}\t{kind} {voice.sound}\t{decibels(voice.gain)}\n"
}

fn decibels(gain: u8) -> Text {
  doublings = F64(Int(gain) - chip.unit_gain) / F64(chip.gain_steps_per_doubling)
  (20.0 * F64(2).log10() * doublings).to_fixed(1)
}

expect [u8(0), 128, 144].map(decibels) == ["-48.2", "0.0", "6.0"]
