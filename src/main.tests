// These tests run the real main on a simulated machine.
import server/scenarios { CommandResult, read_file_bytes, run_command, write_file }
import ./chip { Cue, Passage, Sound }
import ./locomotive { Track }
import ./mulaw

// One second, with three beats.
fn engine() -> Recording {
  var track = Track(8000, 8000)
  track.add_beat(801, :dull)
  track.add_beat(3203, :bright)
  track.add_beat(5605, :dull, level: 2500.0)
  track.recording()
}

fn small_chip() -> Chip {
  Chip {
    rate: 1000,
    length: 60,
    examples: [Sound { length: 24, stride: 12, codes: [0xef, 0xef] }],
    passages: [Passage { start: 30, sound: Sound { length: 2, stride: 1, codes: [0xfe, 0x7e] } }],
    score: [Cue { start: 2, example: 0, gain: 128 }, Cue { start: 50, example: 0, gain: 144 }],
  }
}

fn saved_samples(name: Str) -> List<i16> {
  wav.decode(read_file_bytes(name) else panic("it was saved")).samples
}

fn with_tool(scene: fn()) {
  scenarios.run(main, autostart: false, files: [("notes.txt", "not a sound")], () => {
    write_file("in.wav", wav.file_of(engine()))
    write_file("small.chip", image.encode(small_chip()))
    write_file("trip.txt", "1 pace 10\n")
    scene()
  })
}

fn refusal(exit_code: Int, message: Str) -> CommandResult {
  CommandResult { exit_code, stderr: "chuff: {message}\n" }
}

test "beats lists the starts" with scenarios {
  with_tool(() => {
    expect run_command("beats in.wav")
      == CommandResult { stdout: "sample\tseconds\n801\t0.100\n3203\t0.400\n5605\t0.700\n" }
    expect run_command("beats in.wav --rise 100").stdout == "sample\tseconds\n"
  })
}

test "a recording that can't be read is refused" with scenarios {
  with_tool(() => {
    expect run_command("beats x.wav") == refusal(2, "x.wav: no such file or folder")
    expect run_command("beats notes.txt") == refusal(2, "notes.txt: it isn't a WAV file")
    expect run_command("beats in.wav --rise 0").exit_code == 2
  })
}

test "a recording whose header stops short of its samples is refused" with scenarios {
  // The recorder last wrote its header after half a second, and then its battery ran out.
  whole = wav.file_of(engine())
  first_half = wav.file_of(Recording { rate: 8000, samples: engine().samples[..4000] })
  with_tool(() => {
    write_file("stale.wav", first_half + whole[first_half.size..])
    for command in ["beats stale.wav", "pack stale.wav -o e.chip"] {
      expect run_command(command)
        == refusal(2, "stale.wav: the WAV file holds more than its header says")
    }
  })
}

test "show prints a summary, or the score" with scenarios {
  with_tool(() => {
    expect run_command("show small.chip").stdout.lines() == [
      "0.060 s at 1000 Hz in 51 bytes",
      "score: 2 beats, 6 bytes",
      "example 0: 0.024 s, 7 bytes, for 2 beats",
      "passage 0: 0.002 s, 11 bytes, from 0.030 s",
    ]

    expect run_command("show small.chip --score").stdout.lines() == [
      "sample\tseconds\tsound\tdB",
      "2\t0.002\texample 0\t0.0",
      "30\t0.030\tpassage 0\t0.0",
      "50\t0.050\texample 0\t6.0",
    ]
  })
}

test "play writes a WAV file, at the speed that's asked for" with scenarios {
  with_tool(() => {
    expect run_command("play small.chip -o out.wav") == CommandResult {}
    usual = saved_samples("out.wav")
    expect usual.size == 60 and usual[..4] == [0, 0, 132, 132] and usual[49..51] == [0, 264]
    expect usual[29..33] == [0, 8, -8, 0]

    expect run_command("play small.chip -o out.wav --speed 50") == CommandResult {}
    slow = saved_samples("out.wav")
    expect slow.size == 120 and slow[3..5] == [0, 132] and slow[59..63] == [0, 8, -8, 0]
  })
}

test "play writes nothing when it can't do the job" with scenarios {
  with_tool(() => {
    write_file("long.chip", image.encode(Chip { ..small_chip(), length: 30_000_000 }))
    expect run_command("play long.chip -o out.wav --speed 1")
      == refusal(1, "at that speed the sound is too long for a WAV file")
    expect run_command("play in.wav -o out.wav") == refusal(2, "in.wav: it isn't a chip image")
    expect run_command("play small.chip -o out.wav --speed 0").exit_code == 2
    expect read_file_bytes("out.wav") is none

    expect run_command("play small.chip -o ./small.chip")
      == refusal(2, "./small.chip: the output would overwrite the input")
    expect run_command("play small.chip -o no/out.wav")
      == refusal(3, "no/out.wav: no such file or folder")
  })
}

test "pack fills the chip, and says what it holds" with scenarios {
  with_tool(() => {
    packed = run_command("pack in.wav -o e.chip --memory 5K")
    expect packed.exit_code == 0
      and packed.stdout.lines() == [
        "1.000 s at 8000 Hz in 4846 bytes",
        "score: 3 beats, 12 bytes",
        "example 0: 0.300 s, 2407 bytes, for 1 beat",
        "example 1: 0.299 s, 2400 bytes, for 2 beats",
      ]

    expect read_file_bytes("e.chip")?.size == 4846
    expect run_command("show e.chip").stdout == packed.stdout
    expect run_command("play e.chip -o out.wav") == CommandResult {}
    expect run_command("beats out.wav") == run_command("beats in.wav")
  })
}

test "pack leaves the old image alone when it can't do the job" with scenarios {
  with_tool(() => {
    expect run_command("pack in.wav -o small.chip --memory 2K") == refusal(
      1,
      "the chip has 2048 bytes, and this needs at least 2439 (header 27, score 12, passages 0,"
        + " one example 2400)",
    )

    expect run_command("pack in.wav -o small.chip --rise 100")
      == refusal(1, "no beats were found. Try a smaller --rise")
    expect run_command("pack in.wav -o small.chip --memory lots").exit_code == 2
    expect read_file_bytes("small.chip") == image.encode(small_chip())

    expect run_command("pack in.wav -o in.wav")
      == refusal(2, "in.wav: the output would overwrite the input")
  })
}

test "pack keeps each marked passage" with scenarios {
  with_tool(() => {
    expect run_command("pack in.wav -o e.chip --mark 0.9-1 --mark 0.35-0.5").exit_code == 0
    expect run_command("show e.chip").stdout.lines().last_items(2) == [
      "passage 0: 0.150 s, 1209 bytes, from 0.350 s",
      "passage 1: 0.100 s, 809 bytes, from 0.900 s",
    ]
  })
}

test "a mark that can't be kept is refused" with scenarios {
  with_tool(() => {
    expect run_command("pack in.wav -o e.chip --mark 0.5-1.5")
      == refusal(2, "--mark 0.5-1.5 goes past the end, at 1.000 s")
    expect run_command("pack in.wav -o e.chip --mark 0.5-0.50001")
      == refusal(2, "--mark 0.5-0.50001 is shorter than one sample")
    expect run_command("pack in.wav -o e.chip --mark 0.5").stderr.contains("FROM-TO in seconds")
    expect run_command("pack in.wav -o e.chip --mark 0-1 --memory 8000").exit_code == 1
    expect read_file_bytes("e.chip") is none
  })
}

fn saved_chip(name: Str) -> Chip {
  image.decode(read_file_bytes(name) else panic("it was saved"))
}

test "--bank-rate sets how many samples are stored, and moves no start" with scenarios {
  (option, stride) =
    each(("", 4), ("--bank-rate 11026", 3), ("--bank-rate 4000", 11), ("--bank-rate 44100", 1))

  var track = Track(44_100, 44_100)
  for start in [2001, 30_003] { track.add_beat(start, :bright) }
  with_tool(() => {
    write_file("cd.wav", wav.file_of(track.recording()))
    expect run_command("pack cd.wav -o e.chip --mark 0.5-0.6 {option}").exit_code == 0
    contents = saved_chip("e.chip")
    expect contents.score.map(cue => cue.start) == [2001, 30_003]
    expect contents.examples.map(sound => (sound.length, sound.stride))
      == [(17_640, stride), (14_097, stride)]
    expect contents.passages.map(passage => (passage.start, passage.end(), passage.sound.stride))
      == [(22_050, 26_460, stride)]

    expect run_command("play e.chip -o out.wav") == CommandResult {}
    output = wav.decode(read_file_bytes("out.wav") else [])
    expect output.rate == 44_100 and output.samples.size == 44_100
    for start in [2001, 30_003] {
      expect output.samples[start - 1] == 0 and output.samples[start] != 0
    }
  })
}

test "the memory is 64K unless it's given" with scenarios {
  with_tool(() => {
    write_file("long.wav", wav.file_of(Recording {
      rate: 1000,
      samples: List.filled(65_501, i16(0)),
    }))

    expect run_command("pack long.wav -o e.chip --mark 0-65.501").exit_code == 1
    expect run_command("pack long.wav -o e.chip --mark 0-65.5").exit_code == 0
    expect read_file_bytes("e.chip")?.size == 65_536
  })
}

test "a beat has to rise by 4 dB, unless --rise is given" with scenarios {
  (option, count) = each(("", 1), ("--rise 3.5", 2))
  with_tool(() => {
    write_file("faint.wav", wav.file_of(locomotive.staircase(16_000, 24_000, [
      (9600, 4.3),
      (16_000, 3.8),
    ])))
    listed = run_command("beats faint.wav {option}").stdout.lines()[1..]
    expect listed.size == count

    expect run_command("pack faint.wav -o e.chip {option}").exit_code == 0
    expect saved_chip("e.chip").score.map(cue => "{cue.start}")
      == listed.map(line => copy line.cut('\t').0)
  })
}

test "the summary ends with the background" with scenarios {
  background = Sound { length: 50, stride: 25, codes: [0xfd, 0xfd] }
  with_tool(() => {
    write_file("b.chip", image.encode(Chip { ..small_chip(), background }))
    expect run_command("show b.chip").stdout.lines().last() == "background: 0.050 s, 7 bytes"
  })
}

// One second of faint hum, with three beats and then a whistle. Each letter is an 8-bit sample.
fn humming_engine() -> Recording {
  hum = "~~}}"
  parts = [
    hum.repeat(500),
    (".".repeat(10) + "~".repeat(10)).repeat(20),
    hum.repeat(300),
    ">>>>~~~~".repeat(50),
    hum.repeat(300),
    ("V".repeat(20) + "~".repeat(20)).repeat(10),
    hum.repeat(300),
    "^>^~".repeat(300),
  ]

  Recording { rate: 8000, samples: parts.join("").bytes.map(byte => (i16(byte) - 128) * 256) }
}

const pack_humming = "pack e.wav -o e.chip --mark 0.85-1 --background"

test "pack stores a background, and counts it in the memory" with scenarios {
  with_tool(() => {
    write_file("e.wav", wav.file_of(humming_engine()))
    expect run_command("{pack_humming} 0-0.2").stdout.lines() == [
      "1.000 s at 8000 Hz in 7672 bytes",
      "score: 4 beats, 16 bytes",
      "example 0: 0.200 s, 1605 bytes, for 1 beat",
      "example 1: 0.200 s, 1605 bytes, for 1 beat",
      "example 2: 0.200 s, 1605 bytes, for 2 beats",
      "passage 0: 0.150 s, 1209 bytes, from 0.850 s",
      "background: 0.200 s, 1605 bytes",
    ]

    expect run_command("{pack_humming} 0-0.2 --memory 4461") == refusal(
      1,
      "the chip has 4461 bytes, and this needs at least 4462 (header 27, score 16, passages 1209,"
        + " background 1605, one example 1605)",
    )

    expect read_file_bytes("e.chip")?.size == 7672
    expect run_command("{pack_humming} 0-0.2 --memory 4462").exit_code == 0
    expect read_file_bytes("e.chip")?.size == 4462
  })
}

test "the shortest background takes just its own bytes" with scenarios {
  with_tool(() => {
    write_file("e.wav", wav.file_of(humming_engine()))
    expect run_command("{pack_humming} 0-0.1").stdout.lines() == [
      "1.000 s at 8000 Hz in 6872 bytes",
      "score: 4 beats, 16 bytes",
      "example 0: 0.200 s, 1605 bytes, for 1 beat",
      "example 1: 0.200 s, 1605 bytes, for 1 beat",
      "example 2: 0.200 s, 1605 bytes, for 2 beats",
      "passage 0: 0.150 s, 1209 bytes, from 0.850 s",
      "background: 0.100 s, 805 bytes",
    ]
  })
}

test "a background that can't be kept is refused" with scenarios {
  with_tool(() => {
    write_file("e.wav", wav.file_of(humming_engine()))
    for (stretch, reason) in [
      ("0.1-0.3", "holds the start of a beat, at 0.250 s"),
      ("0-0.099", "is shorter than 0.1 s"),
      ("0.9-1", "overlaps a mark"),
      ("1-1.2", "goes past the end, at 1.000 s"),
    ] {
      expect run_command("{pack_humming} {stretch}")
        == refusal(2, "--background {stretch} {reason}")
    }

    expect read_file_bytes("e.chip") is none
  })
}

// Packs it as e.chip, with that stretch as its background.
fn with_humming_chip(background: Str, scene: fn()) {
  with_tool(() => {
    write_file("e.wav", wav.file_of(humming_engine()))
    expect run_command("{pack_humming} {background}").exit_code == 0
    scene()
  })
}

fn run_drive(chip_name: Str, trip: [u8], options: Str) -> CommandResult {
  write_file("trip.txt", trip)
  run_command("drive {chip_name} trip.txt {options}")
}

test "drive lists the beats, which take the score's examples in turn" with scenarios {
  with_humming_chip("0-0.2", () => {
    expect run_drive("e.chip", "0 pace 4\n1.5 pace 4\n", "--score").stdout.lines() == [
      "sample\tseconds\tsound\tdB",
      "2000\t0.250\texample 0\t0.0",
      "4000\t0.500\texample 1\t0.0",
      "6000\t0.750\texample 2\t0.0",
      "8000\t1.000\texample 2\t0.0",
      "10000\t1.250\texample 0\t0.0",
    ]

    trip =
      "# Stand, pull away, cruise and stop.\n1 pace 0\n3 pace 2\n\n4 pace 2\n5 pace 0\n6 pace 0\n"
    expect run_drive("e.chip", trip, "--score").stdout.lines()[1..] == [
      "19314\t2.414\texample 0\t0.0",
      "24000\t3.000\texample 1\t0.0",
      "28000\t3.500\texample 2\t0.0",
      "32000\t4.000\texample 2\t0.0",
      "40000\t5.000\texample 0\t0.0",
    ]
  })
}

test "drive lists waiting passages and silenced beats, with a passage first on a tie"
    with scenarios {
  trip = "0.5 pace 0\n0.5 pace 2.5\n0.9 passage 0\n1 passage 0\n1.5 passage 0\n"
  with_humming_chip("0-0.2", () => {
    expect run_drive("e.chip", trip, "--score").stdout.lines()[1..] == [
      "7200\t0.900\tpassage 0\t0.0",
      "7200\t0.900\texample 0\t0.0",
      "8400\t1.050\tpassage 0\t0.0",
      "10400\t1.300\texample 1\t0.0",
      "12000\t1.500\tpassage 0\t0.0",
    ]
  })
}

test "an engine that stands simmers, and then whistles alone" with scenarios {
  stored = humming_engine().samples.map(sample => mulaw.expand(mulaw.compress(sample)))
  with_humming_chip("0-0.2", () => {
    expect run_drive("e.chip", "1 passage 0\n", "-o out.wav") == CommandResult {}
    expect saved_samples("out.wav") == List.filled_by(8000, at => stored[at % 4]) + stored[6800..]
  })
}

test "drive writes nothing for a bad journey or bad options" with scenarios {
  with_tool(() => {
    expect run_drive(
      "small.chip",
      "# There is only passage 0.\n1 pace 2\n2 passage 1\n",
      "-o out.wav",
    ) == refusal(2, "trip.txt: line 3: the image has no such passage")
    expect run_drive("small.chip", "# Later.\n", "-o out.wav")
      == refusal(2, "trip.txt: the journey is empty")
    expect run_command("drive small.chip x.txt -o out.wav")
      == refusal(2, "x.txt: no such file or folder")
    for options in ["", "-o out.wav --score"] {
      outcome = run_drive("small.chip", "1 pace 1", options)
      expect outcome.exit_code == 2 and outcome.stdout == ""
      expect outcome.stderr.contains("exactly one of -o and --score")
    }

    expect read_file_bytes("out.wav") is none
    for input in ["small.chip", "trip.txt"] {
      expect run_drive("small.chip", "1 pace 1", "-o {input}")
        == refusal(2, "{input}: the output would overwrite the input")
    }
  })
}

test "drive writes nothing when it can't do the job" with scenarios {
  with_tool(() => {
    write_file("mute.chip", image.encode(Chip { ..small_chip(), score: [] }))
    for options in ["-o out.wav", "-o -", "--score"] {
      expect run_drive("mute.chip", "9 pace 1", options)
        == refusal(1, "a beat is due, and the image has none")
    }

    write_file("fine.chip", image.encode(Chip { ..small_chip(), rate: 1_000_000 }))
    expect run_drive("fine.chip", "86400 passage 0", "-o out.wav")
      == refusal(1, "the sound is too long for a WAV file")
    expect read_file_bytes("out.wav") is none
  })
}

test "a journey that's too long for a WAV file can still be listed" with scenarios {
  with_tool(() => {
    write_file("fine.chip", image.encode(Chip { ..small_chip(), rate: 1_000_000 }))
    expect run_drive("fine.chip", "86399 pace 0\n86399 pace 2.5\n86400 passage 0", "--score").stdout
        .lines()[1..]
      == [
        "86399400000\t86399.400\texample 0\t0.0",
        "86399800000\t86399.800\texample 0\t6.0",
        "86400000000\t86400.000\tpassage 0\t0.0",
      ]
  })
}

test "a journey may take no time, and its comments needn't be UTF-8" with scenarios {
  with_tool(() => {
    expect run_drive("small.chip", concat(["# K", [0xf6], "ln\n0 pace 0"]), "-o out.wav")
      == CommandResult {}
    expect saved_samples("out.wav").is_empty()
    expect run_drive("small.chip", concat(["\n0 pace 0", [0xf6]]), "--score").stderr
      .contains("line 2:")
  })
}

test "a bad sound line is refused by its number" with scenarios {
  expected = "expected TIME pace BEATS, TIME passage NUMBER, TIME sound off or TIME sound on"
  with_tool(() => {
    expect run_drive("small.chip", "1 pace 2\n\n2 sound low\n", "-o bad.wav")
      == refusal(2, "trip.txt: line 3: {expected}")
    expect read_file_bytes("bad.wav") is none
    expect run_drive("small.chip", "2 sound off\n1.999 sound on\n", "--score")
      == refusal(2, "trip.txt: line 2: its time is less than the one before")
  })
}

const sidings = "0 pace 4\n0.6 sound off\n1.1 sound on\n1.5 pace 4\n"

test "drive lists every sound line, and the beats that are silenced" with scenarios {
  with_humming_chip("0-0.1", () => {
    expect run_drive("e.chip", sidings, "--score").stdout.lines() == [
      "sample\tseconds\tsound\tdB",
      "2000\t0.250\texample 0\t0.0",
      "4000\t0.500\texample 1\t0.0",
      "4800\t0.600\tsound off\t-",
      "6000\t0.750\texample 2\t0.0",
      "8000\t1.000\texample 2\t0.0",
      "8800\t1.100\tsound on\t-",
      "10000\t1.250\texample 0\t0.0",
    ]

    ramp = "0 pace 0\n1 sound off\n1 sound off\n2 pace 2\n2.5 sound on\n"
    expect run_drive("e.chip", ramp, "--score").stdout.lines()[1..] == [
      "8000\t1.000\tsound off\t-",
      "8000\t1.000\tsound off\t-",
      "11314\t1.414\texample 0\t0.0",
      "16000\t2.000\texample 1\t0.0",
      "20000\t2.500\tsound on\t-",
    ]

    expect run_drive("e.chip", "1 sound off\n", "--score")
      == CommandResult { stdout: "sample\tseconds\tsound\tdB\n8000\t1.000\tsound off\t-\n" }
  })
}

test "on a tie the sound lines are listed first, in the journey's order" with scenarios {
  with_humming_chip("0-0.1", () => {
    tie =
      "0 pace 2\n0.2 sound off\n0.5 sound on\n0.5 passage 0\n1 sound off\n1 sound on\n1.2 pace 2\n"
    expect run_drive("e.chip", tie, "--score").stdout.lines()[1..] == [
      "1600\t0.200\tsound off\t-",
      "4000\t0.500\tsound on\t-",
      "4000\t0.500\tpassage 0\t0.0",
      "4000\t0.500\texample 0\t0.0",
      "8000\t1.000\tsound off\t-",
      "8000\t1.000\tsound on\t-",
      "8000\t1.000\texample 1\t0.0",
    ]

    queued = "0 passage 0\n0 passage 0\n0 sound off\n0.15 sound on\n0.2 sound on\n"
    expect run_drive("e.chip", queued, "--score").stdout.lines()[1..] == [
      "0\t0.000\tsound off\t-",
      "0\t0.000\tpassage 0\t0.0",
      "1200\t0.150\tsound on\t-",
      "1200\t0.150\tpassage 0\t0.0",
      "1600\t0.200\tsound on\t-",
    ]
  })
}

test "drive is silent in the sidings, and then carries on as it would have" with scenarios {
  with_humming_chip("0-0.1", () => {
    expect run_drive("e.chip", "0 pace 4\n1.5 pace 4\n", "-o usual.wav") == CommandResult {}
    usual = saved_samples("usual.wav")
    expect usual.size == 12_000 and usual[4799..=8800].all(sample => sample != 0)

    expect run_drive("e.chip", sidings, "-o sidings.wav") == CommandResult {}
    expect saved_samples("sidings.wav") == usual[..4800] + List.filled(4000, i16(0)) + usual[8800..]
  })
}

// A beat, and then a whistle from 0.28 s to 0.8 s, whose note drops at 0.4 s.
fn two_notes() -> Recording {
  var track = Track(11_025, 9216)
  track.add_ring(1103, 11_025.0 / 22.0, 40.0, 220.0 / 11_025.0)
  track.add_tone(3087, 4410, 4000.0, 40.0)
  track.add_tone(4410, 8820, 700.0, 30.0)
  Recording { rate: 11_025, samples: track.recording().samples.map(steps => (steps + 64) * 256) }
}

test "a whistle gets the rate that its high note needs, or the memory for it is named"
    with scenarios {
  start = ["score: 3 beats, 12 bytes", "example 0: 0.179 s, 997 bytes, for 3 beats"].join("\n")
  command = "pack notes.wav -o e.chip --bank-rate 4000"
  with_tool(() => {
    write_file("notes.wav", wav.file_of(two_notes()))
    for options in ["--mark 0.28-0.8", "--mark 0.28-0.4 --mark 0.399-0.8 --memory 6778"] {
      expect run_command("{command} {options}").stdout
        == "0.835 s at 11025 Hz in 6778 bytes\n{start}\n"
          + "passage 0: 0.520 s, 5742 bytes, from 0.280 s\n"
    }

    expect run_command("{command} --mark 0.28-0.8 --memory 6777") == refusal(
      1,
      "the chip has 6777 bytes, and this needs at least 6778 (header 27, score 12, passages 5742,"
        + " one example 997)",
    )

    // Marks that only touch each get their own rate.
    expect run_command("{command} --mark 0.28-0.4 --mark 0.4-0.8").stdout
      == "0.835 s at 11025 Hz in 4582 bytes\n{start}\n"
        + "passage 0: 0.120 s, 1332 bytes, from 0.280 s\n"
        + "passage 1: 0.400 s, 2214 bytes, from 0.400 s\n"
  })
}

test "faint hiss in an 8-bit recording isn't taken for beats" with scenarios {
  var track = Track(44_100, 441_000)
  track.add_hiss(35.0)
  for i in 0..20 { track.add_beat(11_025 + 22_050 * i, :bright, level: 3000.0) }
  with_tool(() => {
    write_file("16.wav", wav.file_of(track.recording()))
    write_file("8.wav", wav.pcm_file(44_100, 8, track.eight_bit_samples()))
    expect run_command("beats 8.wav").stdout.lines()[1..].size == 20
    expect run_command("beats 8.wav") == run_command("beats 16.wav")
  })
}

test "a flicker of one 8-bit step is no beat, even with an offset" with scenarios {
  var track = Track(8000, 8000)
  for start in [800, 4800] { track.add_ring(start, 1000.0, 50.0, 0.02) }
  var samples = track.recording().samples.map(steps => u8(64 + steps))
  for at in [2600, 3403, 6600] { samples[at] += 1 }
  for at in [3400, 7300] { samples[at] -= 1 }
  with_tool(() => {
    write_file("flicker.wav", wav.pcm_file(8000, 8, samples))
    expect run_command("beats flicker.wav")
      == CommandResult { stdout: "sample\tseconds\n800\t0.100\n4800\t0.600\n" }
  })
}

test "a seventh decimal is refused, with the reason" with scenarios {
  option = each("--mark", "--background")
  with_tool(() => {
    refused = run_command("pack in.wav -o e.chip {option} 0.0346875-0.218375")
    expect refused.exit_code == 2 and refused.stdout == "" and read_file_bytes("e.chip") is none
    expect refused.stderr.contains(option) and refused.stderr.contains("six decimals at most")
    expect run_command("pack in.wav -o e.chip {option} 0.134687-0.318375").exit_code == 0
  })
}

// Packs the humming engine from an 8-bit file, with room for one example.
fn pack_tightly() -> CommandResult {
  samples = humming_engine().samples.map(sample => u8(sample / 256 + 128))
  write_file("e.wav", wav.pcm_file(8000, 8, samples))
  run_command("pack e.wav -o e.chip --mark 0.85-0.95 --mark 0.9-1 --memory 1M --memory 3K")
}

test "the last --memory wins, every --mark counts, and one example plays at each beat's gain"
    with scenarios {
  with_tool(() => {
    expect pack_tightly().stdout.lines() == [
      "1.000 s at 8000 Hz in 2857 bytes",
      "score: 4 beats, 16 bytes",
      "example 0: 0.200 s, 1605 bytes, for 4 beats",
      "passage 0: 0.150 s, 1209 bytes, from 0.850 s",
    ]

    expect run_command("show e.chip --score").stdout.lines()[1..] == [
      "2000\t0.250\texample 0\t6.0",
      "3600\t0.450\texample 0\t4.1",
      "5200\t0.650\texample 0\t0.0",
      "6800\t0.850\tpassage 0\t0.0",
      "6800\t0.850\texample 0\t0.0",
    ]

    expect run_command("play e.chip -o slow.wav --speed 50") == CommandResult {}
    expect saved_samples("slow.wav").size == 16_000
    expect run_command("show e.wav") == refusal(2, "e.wav: it isn't a chip image")
  })
}

test "in a tunnel the beats keep their gains, and the passages still wait their turns"
    with scenarios {
  tunnel = "0 pace 4\n0.2 sound off\n0.4 passage 0\n0.45 passage 0\n0.8 pace 4\n"
  with_tool(() => {
    expect pack_tightly().exit_code == 0
    expect run_drive("e.chip", tunnel, "--score").stdout.lines()[1..] == [
      "1600\t0.200\tsound off\t-",
      "2000\t0.250\texample 0\t6.0",
      "3200\t0.400\tpassage 0\t0.0",
      "4000\t0.500\texample 0\t4.1",
      "4400\t0.550\tpassage 0\t0.0",
      "6000\t0.750\texample 0\t0.0",
    ]
  })
}
