// The chuff command. Only this module touches files or prints.
import cli
import io
import system
import ./audio { Recording }
import ./chip { Chip }
import ./image
import ./mixer
import ./onsets
import ./report
import ./wav

// Reduces a locomotive recording to a few beats and a score, for a model's sound chip.
type Command =
  | beats(recording: cli.File, BeatsOptions)  // list the exhaust beats in a WAV file
  | show(image: cli.File, ShowOptions)        // print what a chip image holds
  | play(image: cli.File, PlayOptions)        // mix a chip image into a WAV file

data BeatsOptions {
  rise: Rise = 4.0,  // how many decibels louder the sound gets at a beat
}

data ShowOptions {
  score: Bool,  // list every beat and passage, in place of the summary
}

data PlayOptions {
  out: cli.FileOrDash,       // the WAV file to write, or - for standard output
  speed: mixer.Speed = 100,  // the wheel speed, as a percentage of the recorded one
}

type Rise = F64 where 0.0 < it <= 100.0, "has to be above 0, and at most 100"

Command is cli.Cli
BeatsOptions is cli.Cli { rise as "--rise DB" }
ShowOptions is cli.Cli
PlayOptions is cli.Cli { out as "-o --out FILE", speed as "--speed PERCENT" }

data Failure { exit_code: u8, message: Text }

fn does_not_fit(message: Str) -> Failure { Failure { exit_code: 1, message } }
fn bad_input(message: Str) -> Failure { Failure { exit_code: 2, message } }
fn lost_output(message: Str) -> Failure { Failure { exit_code: 3, message } }

fn read_recording(file: cli.File) -> Recording {
  bytes = io.read(file.path()) catch e { fail bad_input(e.unquoted()) }
  wav.decode(bytes) catch problem { fail bad_input("{file.text()}: {problem.message}") }
}

fn read_image(file: cli.File) -> (Chip, Size) {
  bytes = io.read(file.path()) catch e { fail bad_input(e.unquoted()) }
  contents = image.decode(bytes) catch problem {
    fail bad_input("{file.text()}: {problem.message}")
  }

  (contents, bytes.size)
}

fn refuse_to_overwrite(input: cli.File, output: cli.File) {
  is_same = io.is_same_file(input.path(), output.path()) catch e { fail bad_input(e.unquoted()) }
  if is_same {
    fail bad_input("{output.text()}: the output would overwrite the input")
  }
}

fn print(text: Str) {
  io.with_stdout(add => add(text)) catch e { fail lost_output(e.unquoted()) }
}

fn list_beats(file: cli.File, options: BeatsOptions) {
  recording = read_recording(file)
  print(report.starts(onsets.find(recording, options.rise), recording.rate))
}

fn show(file: cli.File, options: ShowOptions) {
  (contents, size) = read_image(file)
  print(if options.score { report.score(contents) } else { report.summary(contents, size) })
}

fn play(file: cli.File, options: PlayOptions) {
  if options.out.file() is some(out) { refuse_to_overwrite(file, out) }
  (contents, _) = read_image(file)
  plan = mixer.schedule(contents, options.speed)
  length = wav.Length.of(plan.length)
    else fail does_not_fit("at that speed the sound is too long for a WAV file")

  io.save_or_print(options.out.path(), add => {
    add(wav.header(contents.rate, length))
    mixer.play(contents, plan, block => add(wav.sample_bytes(block)))
  }) catch e {
    fail lost_output(e.unquoted())
  }
}

fn run(command: Command) {
  match command {
    :beats(recording, options) => list_beats(recording, options)
    :show(file, options) => show(file, options)
    :play(file, options) => play(file, options)
  }
}

fn main() -> u8 {
  command = cli.read<Command>("chuff") catch e { return cli.report(e) }
  run(command) catch failure {
    return io.report(failure.exit_code, "chuff: {system.unquoted_line(failure.message)}")
  }

  0
}
