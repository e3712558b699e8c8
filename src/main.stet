// The chuff command. Only this module touches files or prints, and its part in outputs.stet has the
// rules for what -o names.
part outputs

import cli
import io
import settings
import system
import ./audio { Recording, Span }
import ./chip { Chip }
import ./image
import ./journey { Journey }
import ./marks { Mark }
import ./mixer
import ./onsets
import ./packer
import ./report
import ./sampler
import ./wav

// An image is only saved if it fits the memory that the command line gave.
claim before save_image(_, bytes) {
  any cli.read<Command>(_, _, _, _, _) returned command {
    command is :pack(_, options) and bytes.size <= options.memory.bytes
  }
}

// What's saved reads back as just what `packer.pack` made, so its claims hold of the file. It was
// given the named recording, the beats found there, the user's marks and the user's options.
claim before save_image(output, bytes) {
  any cli.read<Command>(_, _, _, _, _) returned command {
    command is :pack(file, options)
      and output.path() == options.out.path()
      and any packer.pack(recording, starts, marked, limits, background_span) returned contents {
        image.decode(bytes) == contents
          and starts == onsets.find(recording, options.rise)
          and marks.are_kept_in(options.marked, marked, recording.rate)
          and is_background_of(options, background_span, recording.rate)
          and limits.bank_rate == options.bank_rate
          and limits.memory == options.memory.bytes
          and any io.read(from, _) returned input {
            from == file.path() and wav.decode(input) == recording
          }
      }
  }
}

spec fn is_background_of(options: PackOptions, background_span: Span?, rate: Int) -> Bool {
  mark = options.background else return background_span is none
  background_span is some(span) and mark.is_kept_as(span, rate)
}

// So the file has each detected beat on its own sample, and each marked sample in a passage.
claim before save_image(_, bytes) {
  saved = image.decode(bytes)
  any cli.read<Command>(_, _, _, _, _) returned command {
    command is :pack(_, options)
      and marks.are_kept_in(
        options.marked,
        saved.passages.map(passage => Span { start: passage.start, end: passage.end() }),
        saved.rate,
      )
      and any onsets.find(_, _) returned starts { saved.score.map(cue => cue.start) == starts }
  }
}

// An image isn't saved where the summary is printed.
claim before save_image(output, _) {
  last refuse_standard_output(checked) returned _ and checked.path() == output.path()
}

// What's played is the named image, under a header with its own rate.
claim before mixer.play(contents, plan, _) {
  any cli.read<Command>(_, _, _, _, _) returned command {
    command is :play(file, _) | :drive(file, _, _)
      and last wav.header(rate, length) returned _
      and rate == contents.rate
      and length == plan.length
      and any image.decode(bytes) returned decoded {
        decoded == contents
          and any io.read(from, _) returned input { from == file.path() and input == bytes }
      }
  }
}

// It's played at the user's speed, or on the named journey.
claim before mixer.play(contents, plan, _) {
  any cli.read<Command>(_, _, _, _, _) returned command {
    match command {
      :play(_, options) => plan == mixer.schedule(contents, options.speed)
      :drive(_, file, _) => any journey.parse(text, _) returned trip {
        plan == mixer.schedule_journey(contents, trip) and any io.read(from, _) returned input {
          from == file.path() and input.utf8_lossy() == text
        }
      }
      else => false
    }
  }
}

// No command changes a file except by saving it, once `refuse_foreign_file` has let it go.
claim never uses files except [files.read, io.save, io.save_or_print]

claim before io.save(path, _, _) {
  last refuse_foreign_file(checked) returned _ and checked.path() == path
}

claim before io.save_or_print(out, _) {
  if out is some(path) {
    last refuse_foreign_file(checked) returned _ and checked.path() == path
  }
}

// Reduces a locomotive recording to a few beats and a score, for a model's sound chip.
type Command =
  | beats(recording: cli.File, BeatsOptions)                 // list the exhaust beats in a WAV file
  | pack(recording: cli.File, PackOptions)                   // reduce a WAV file to a chip image
  | show(image: cli.File, ShowOptions)                       // print what a chip image holds
  | play(image: cli.File, PlayOptions)                       // mix a chip image into a WAV file
  | drive(image: cli.File, journey: cli.File, DriveOptions)  // mix a journey into a WAV file

data BeatsOptions {
  rise: Rise = 4.0,  // how many decibels louder the sound gets at a beat
}

data PackOptions {
  out: cli.File,  // the chip image to write
  marked: List<Mark>,  // a passage that keeps its own sound, in seconds, as in 12.5-14
  background: Mark?,  // a stretch with no beat, in seconds, to repeat under the beats
  memory: Memory = Memory { bytes: 64 * 1024 },  // the chip's memory in bytes, or as in 32K or 1M
  bank_rate: sampler.BankRate = 11_025,  // store sounds at no less than this sample rate
  rise: Rise = 4.0,  // how many decibels louder the sound gets at a beat
}

data ShowOptions {
  score: Bool,  // list every beat and passage, in place of the summary
}

data PlayOptions {
  out: cli.FileOrDash,       // the WAV file to write, or - for standard output
  speed: mixer.Speed = 100,  // the wheel speed, as a percentage of the recorded one
}

data DriveOptions {
  out: cli.FileOrDash?,  // the WAV file to write, or - for standard output
  score: Bool,           // list every beat, passage and sound line, in place of the sound
} where score == (out is none), "exactly one of -o and --score is needed"

type Rise = F64 where 0.0 < it <= 100.0, "has to be above 0, and at most 100"

data Memory { bytes: Size }

Memory is Shown, FromText {
  misfit = "must be a size, such as 65536 or 64K"

  fn text(self) -> Text { "{@bytes}" }

  fn read(text: Str) -> Memory? {
    Memory { bytes: try Size.of(try settings.SizeBase.binary.parse_size(text)) }
  }
}

Command is cli.Cli
BeatsOptions is cli.Cli { rise as "--rise DB" }

PackOptions is cli.Cli {
  out as "-o --out FILE",
  marked as "--mark FROM-TO",
  background as "--background FROM-TO",
  memory as "--memory SIZE",
  bank_rate as "--bank-rate HZ",
  rise as "--rise DB"
}

ShowOptions is cli.Cli
PlayOptions is cli.Cli { out as "-o --out FILE", speed as "--speed PERCENT" }
DriveOptions is cli.Cli { out as "-o --out FILE" }

data Failure { exit_code: u8, message: Text }

fn cannot_do(message: Str) -> Failure { Failure { exit_code: 1, message } }
fn bad_input(message: Str) -> Failure { Failure { exit_code: 2, message } }
fn lost_output(message: Str) -> Failure { Failure { exit_code: 3, message } }

fn read_recording(file: cli.File) -> Recording {
  bytes = io.read(file.path()) catch e { fail bad_input(e.unquoted()) }
  wav.decode(bytes) catch problem { fail bad_input("{file.text()}: {problem.message}") }
}

fn read_image(file: cli.File) -> (Chip, Size) {
  bytes = io.read(file.path()) catch e { fail bad_input(e.unquoted()) }
  contents = image.decode(bytes) catch problem {
    fail bad_input("{file.text()}: {problem.message}")
  }

  (contents, bytes.size)
}

fn read_journey(file: cli.File, passage_count: Size) -> Journey {
  bytes = io.read(file.path()) catch e { fail bad_input(e.unquoted()) }

  // A comment may be in any encoding. Anywhere else, a byte that isn't ASCII makes a bad line.
  journey.parse(bytes.utf8_lossy(), passage_count) catch problem {
    fail bad_input("{file.text()}: {report.bad_journey(problem)}")
  }
}

fn print(text: Str) {
  io.with_stdout(add => add(text)) catch e { fail lost_output(e.unquoted()) }
}

fn list_beats(file: cli.File, options: BeatsOptions) {
  recording = read_recording(file)
  print(report.starts(onsets.find(recording, options.rise), recording.rate))
}

fn pack(file: cli.File, options: PackOptions) {
  // The claims about `save_image` cover every image, since there's no other way to finish.
  claim if succeeds { save_image returned _ }
  claim never uses files except [files.read, save_image]

  recording = read_recording(file)
  refuse_if_in_use(options.out, inputs: [file], prints_summary: true)
  (rate, length) = (recording.rate, recording.samples.size)
  marked = marks.passages(options.marked, rate, length) catch problem {
    fail bad_input(report.bad_mark(problem, length, rate))
  }

  starts = onsets.find(recording, options.rise)
  background_span = options.background.map(mark => {
    marks.background(mark, rate, length, marked, starts) catch problem {
      fail bad_input(report.bad_background(mark, problem, length, rate))
    }
  })

  if starts.is_empty() and marked.is_empty() {
    fail cannot_do("no beats were found. Try a smaller --rise")
  }

  limits = packer.Settings { memory: options.memory.bytes, bank_rate: options.bank_rate }
  contents = packer.pack(recording, starts, marked, limits, background_span) catch least {
    fail cannot_do(report.too_large(least, limits.memory))
  }

  bytes = image.encode(contents)
  save_image(options.out, bytes)
  print(report.summary(contents, bytes.size))
}

fn show(file: cli.File, options: ShowOptions) {
  (contents, size) = read_image(file)
  if options.score {
    print(report.score(mixer.schedule(contents, mixer.original_speed), contents.rate))
  } else {
    print(report.summary(contents, size))
  }
}

fn play(file: cli.File, options: PlayOptions) {
  (contents, _) = read_image(file)
  refuse_if_in_use(options.out.file(), inputs: [file])
  plan = mixer.schedule(contents, options.speed)
  length = wav.Length.of(plan.length)
    else fail cannot_do("at that speed the sound is too long for a WAV file")

  save_sound(options.out, contents, plan, length)
}

fn drive(file: cli.File, journey_file: cli.File, options: DriveOptions) {
  (contents, _) = read_image(file)
  trip = read_journey(journey_file, contents.passages.size)
  refuse_if_in_use(options.out?.file(), inputs: [file, journey_file])
  plan = mixer.schedule_journey(contents, trip) catch mixer.NoBeats(_) {
    fail cannot_do("a beat is due, and the image has none")
  }

  if options.out is some(output) {
    length = wav.Length.of(plan.length) else fail cannot_do("the sound is too long for a WAV file")
    save_sound(output, contents, plan, length)
  } else {
    print(report.score(plan, contents.rate))
  }
}

fn run(command: Command) {
  match command {
    :beats(recording, options) => list_beats(recording, options)
    :pack(recording, options) => pack(recording, options)
    :show(file, options) => show(file, options)
    :play(file, options) => play(file, options)
    :drive(file, journey_file, options) => drive(file, journey_file, options)
  }
}

fn main() -> u8 {
  command = cli.read<Command>("chuff") catch e { return cli.report(e) }
  run(command) catch failure {
    return io.report(failure.exit_code, "chuff: {system.unquoted_line(failure.message)}")
  }

  0
}
