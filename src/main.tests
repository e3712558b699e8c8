// These tests run the real main on a simulated machine. This file has the helpers for that, and the
// tests of `beats`, `show` and `play`. The rest are in pack_command.tests, drive_command.tests and
// outputs.tests.
import server/scenarios { CommandResult, read_file_bytes, run_command, write_file }
import ./chip { Cue, Passage, Sound }
import ./locomotive { Track }

// One second, with three beats.
fn engine() -> Recording {
  var track = Track(8000, 8000)
  track.add_beat(801, :dull)
  track.add_beat(3203, :bright)
  track.add_beat(5605, :dull, level: 2500.0)
  track.recording()
}

// One second of faint hum, with three beats and then a whistle. Each letter is an 8-bit sample.
pub fn humming_engine() -> Recording {
  hum = "~~}}"
  parts = [
    hum.repeat(500),
    (".".repeat(10) + "~".repeat(10)).repeat(20),
    hum.repeat(300),
    ">>>>~~~~".repeat(50),
    hum.repeat(300),
    ("V".repeat(20) + "~".repeat(20)).repeat(10),
    hum.repeat(300),
    "^>^~".repeat(300),
  ]

  Recording { rate: 8000, samples: parts.join("").bytes.map(byte => (i16(byte) - 128) * 256) }
}

pub fn small_chip() -> Chip {
  Chip {
    rate: 1000,
    length: 60,
    examples: [Sound { length: 24, stride: 12, codes: [0xef, 0xef] }],
    passages: [Passage { start: 30, sound: Sound { length: 2, stride: 1, codes: [0xfe, 0x7e] } }],
    score: [Cue { start: 2, example: 0, gain: 128 }, Cue { start: 50, example: 0, gain: 144 }],
  }
}

pub fn saved_chip(name: Str) -> Chip {
  image.decode(read_file_bytes(name) else panic("it was saved"))
}

pub fn saved_samples(name: Str) -> List<i16> {
  wav.decode(read_file_bytes(name) else panic("it was saved")).samples
}

pub fn with_tool(scene: fn()) {
  scenarios.run(main, autostart: false, files: [("notes.txt", "not a sound")], () => {
    write_file("in.wav", wav.file_of(engine()))
    write_file("small.chip", image.encode(small_chip()))
    write_file("trip.txt", "1 pace 10\n")
    scene()
  })
}

pub fn refusal(exit_code: Int, message: Str) -> CommandResult {
  CommandResult { exit_code, stderr: "chuff: {message}\n" }
}

pub const pack_humming = "pack e.wav -o e.chip --mark 0.85-1 --background"

// Packs the humming engine from an 8-bit file, with room for one example.
pub fn pack_tightly() -> CommandResult {
  samples = humming_engine().samples.map(sample => u8(sample / 256 + 128))
  write_file("e.wav", wav.pcm_file(8000, 8, samples))
  run_command("pack e.wav -o e.chip --mark 0.85-0.95 --mark 0.9-1 --memory 1M --memory 3K")
}

test "beats lists the starts" with scenarios {
  with_tool(() => {
    expect run_command("beats in.wav")
      == CommandResult { stdout: "sample\tseconds\n801\t0.100\n3203\t0.400\n5605\t0.700\n" }
    expect run_command("beats in.wav --rise 100").stdout == "sample\tseconds\n"
  })
}

test "a beat has to rise by 4 dB, unless --rise is given" with scenarios {
  (option, count) = each(("", 1), ("--rise 3.5", 2))
  with_tool(() => {
    write_file("faint.wav", wav.file_of(locomotive.staircase(16_000, 24_000, [
      (9600, 4.3),
      (16_000, 3.8),
    ])))
    listed = run_command("beats faint.wav {option}").stdout.lines()[1..]
    expect listed.size == count

    expect run_command("pack faint.wav -o e.chip {option}").exit_code == 0
    expect saved_chip("e.chip").score.map(cue => "{cue.start}")
      == listed.map(line => copy line.cut('\t').0)
  })
}

test "faint hiss in an 8-bit recording isn't taken for beats" with scenarios {
  var track = Track(44_100, 441_000)
  track.add_hiss(35.0)
  for i in 0..20 { track.add_beat(11_025 + 22_050 * i, :bright, level: 3000.0) }
  with_tool(() => {
    write_file("16.wav", wav.file_of(track.recording()))
    write_file("8.wav", wav.pcm_file(44_100, 8, track.eight_bit_samples()))
    expect run_command("beats 8.wav").stdout.lines()[1..].size == 20
    expect run_command("beats 8.wav") == run_command("beats 16.wav")
  })
}

test "a flicker of one 8-bit step is no beat, even with an offset" with scenarios {
  var track = Track(8000, 8000)
  for start in [800, 4800] { track.add_ring(start, 1000.0, 50.0, 0.02) }
  var samples = track.recording().samples.map(steps => u8(64 + steps))
  for at in [2600, 3403, 6600] { samples[at] += 1 }
  for at in [3400, 7300] { samples[at] -= 1 }
  with_tool(() => {
    write_file("flicker.wav", wav.pcm_file(8000, 8, samples))
    expect run_command("beats flicker.wav")
      == CommandResult { stdout: "sample\tseconds\n800\t0.100\n4800\t0.600\n" }
  })
}

test "a recording that can't be read is refused" with scenarios {
  with_tool(() => {
    expect run_command("beats x.wav") == refusal(2, "x.wav: no such file or folder")
    expect run_command("beats notes.txt") == refusal(2, "notes.txt: it isn't a WAV file")
    expect run_command("beats in.wav --rise 0").exit_code == 2
  })
}

test "a recording whose header stops short of its samples is refused" with scenarios {
  // The recorder last wrote its header after half a second, and then its battery ran out.
  whole = wav.file_of(engine())
  first_half = wav.file_of(Recording { rate: 8000, samples: engine().samples[..4000] })
  with_tool(() => {
    write_file("stale.wav", first_half + whole[first_half.size..])
    for command in ["beats stale.wav", "pack stale.wav -o e.chip"] {
      expect run_command(command)
        == refusal(2, "stale.wav: the WAV file holds more than its header says")
    }
  })
}

test "show prints a summary, or the score" with scenarios {
  with_tool(() => {
    expect run_command("show small.chip").stdout.lines() == [
      "0.060 s at 1000 Hz in 51 bytes",
      "score: 2 beats, 6 bytes",
      "example 0: 0.024 s, 7 bytes, for 2 beats",
      "passage 0: 0.002 s, 11 bytes, from 0.030 s",
    ]

    expect run_command("show small.chip --score").stdout.lines() == [
      "sample\tseconds\tsound\tdB",
      "2\t0.002\texample 0\t0.0",
      "30\t0.030\tpassage 0\t0.0",
      "50\t0.050\texample 0\t6.0",
    ]
  })
}

test "the summary ends with the background" with scenarios {
  background = Sound { length: 50, stride: 25, codes: [0xfd, 0xfd] }
  with_tool(() => {
    write_file("b.chip", image.encode(Chip { ..small_chip(), background }))
    expect run_command("show b.chip").stdout.lines().last() == "background: 0.050 s, 7 bytes"
  })
}

test "play writes a WAV file, at the speed that's asked for" with scenarios {
  with_tool(() => {
    expect run_command("play small.chip -o out.wav") == CommandResult {}
    usual = saved_samples("out.wav")
    expect usual.size == 60 and usual[..4] == [0, 0, 132, 132] and usual[49..51] == [0, 264]
    expect usual[29..33] == [0, 8, -8, 0]

    expect run_command("play small.chip -o out.wav --speed 50") == CommandResult {}
    slow = saved_samples("out.wav")
    expect slow.size == 120 and slow[3..5] == [0, 132] and slow[59..63] == [0, 8, -8, 0]
  })
}

test "play writes nothing when it can't do the job" with scenarios {
  with_tool(() => {
    write_file("long.chip", image.encode(Chip { ..small_chip(), length: 30_000_000 }))
    expect run_command("play long.chip -o out.wav --speed 1")
      == refusal(1, "at that speed the sound is too long for a WAV file")
    expect run_command("play in.wav -o out.wav") == refusal(2, "in.wav: it isn't a chip image")
    expect run_command("play small.chip -o out.wav --speed 0").exit_code == 2
    expect read_file_bytes("out.wav") is none

    expect run_command("play small.chip -o ./small.chip")
      == refusal(2, "./small.chip: the output would overwrite the input")
    expect run_command("play small.chip -o no/out.wav")
      == refusal(3, "no/out.wav: no such file or folder")
  })
}
