// These tests run the real main on a simulated machine.
import server/scenarios { CommandResult, run_command, write_file }
import ./locomotive { Track }

fn wav_file(recording: Recording) -> List<u8> {
  wav.header(recording.rate, recording.samples.size) + wav.sample_bytes(recording.samples)
}

// One second, with three beats.
fn engine() -> Recording {
  var track = Track(8000, 8000)
  track.add_beat(801, :dull)
  track.add_beat(3203, :bright)
  track.add_beat(5605, :dull, level: 2500.0)
  track.recording()
}

fn with_tool(scene: fn()) {
  scenarios.run(main, autostart: false, files: [("notes.txt", "not a sound")], () => {
    write_file("in.wav", wav_file(engine()))
    scene()
  })
}

fn refusal(exit_code: Int, message: Str) -> CommandResult {
  CommandResult { exit_code, stderr: "chuff: {message}\n" }
}

test "beats lists the starts" with scenarios {
  with_tool(() => {
    expect run_command("beats in.wav")
      == CommandResult { stdout: "sample\tseconds\n801\t0.100\n3203\t0.400\n5605\t0.700\n" }
    expect run_command("beats in.wav --rise 100").stdout == "sample\tseconds\n"
  })
}

test "a recording that can't be read is refused" with scenarios {
  with_tool(() => {
    expect run_command("beats x.wav") == refusal(2, "x.wav: no such file or folder")
    expect run_command("beats notes.txt") == refusal(2, "notes.txt: it isn't a WAV file")
    expect run_command("beats in.wav --rise 0").exit_code == 2
  })
}
