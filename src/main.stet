// The chuff command. Only this module touches files or prints.
import cli
import io
import system
import ./audio { Recording }
import ./onsets
import ./report
import ./wav

// Reduces a locomotive recording to a few beats and a score, for a model's sound chip.
type Command =
  | beats(recording: cli.File, BeatsOptions)  // list the exhaust beats in a WAV file

data BeatsOptions {
  rise: Rise = 4.0,  // how many decibels louder the sound gets at a beat
}

type Rise = F64 where 0.0 < it <= 100.0, "has to be above 0, and at most 100"

Command is cli.Cli
BeatsOptions is cli.Cli { rise as "--rise DB" }

data Failure { exit_code: u8, message: Text }

fn bad_input(message: Str) -> Failure { Failure { exit_code: 2, message } }
fn lost_output(message: Str) -> Failure { Failure { exit_code: 3, message } }

fn read_recording(file: cli.File) -> Recording {
  bytes = io.read(file.path()) catch e { fail bad_input(e.unquoted()) }
  wav.decode(bytes) catch problem { fail bad_input("{file.text()}: {problem.message}") }
}

fn print(text: Str) {
  io.with_stdout(add => add(text)) catch e { fail lost_output(e.unquoted()) }
}

fn list_beats(file: cli.File, options: BeatsOptions) {
  recording = read_recording(file)
  print(report.starts(onsets.find(recording, options.rise), recording.rate))
}

fn run(command: Command) {
  match command {
    :beats(recording, options) => list_beats(recording, options)
  }
}

fn main() -> u8 {
  command = cli.read<Command>("chuff") catch e { return cli.report(e) }
  run(command) catch failure {
    return io.report(failure.exit_code, "chuff: {system.unquoted_line(failure.message)}")
  }

  0
}
