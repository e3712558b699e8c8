// Runs `chuff drive` on a simulated machine.
import server/scenarios { CommandResult, read_file_bytes, run_command, write_file }
import ./chip { Chip }
import ./image
import ./main {
  humming_engine, pack_humming, pack_tightly, refusal, saved_samples, small_chip, with_tool,
}
import ./mulaw
import ./wav

fn run_drive(chip_name: Str, trip: [u8], options: Str) -> CommandResult {
  write_file("trip.txt", trip)
  run_command("drive {chip_name} trip.txt {options}")
}

// Packs it as e.chip, with that stretch as its background.
fn with_humming_chip(background: Str, scene: fn()) {
  with_tool(() => {
    write_file("e.wav", wav.file_of(humming_engine()))
    expect run_command("{pack_humming} {background}").exit_code == 0
    scene()
  })
}

test "drive lists the beats, which take the score's examples in turn" with scenarios {
  with_humming_chip("0-0.2", () => {
    expect run_drive("e.chip", "0 pace 4\n1.5 pace 4\n", "--score").stdout.lines() == [
      "sample\tseconds\tsound\tdB",
      "2000\t0.250\texample 0\t0.0",
      "4000\t0.500\texample 1\t0.0",
      "6000\t0.750\texample 2\t0.0",
      "8000\t1.000\texample 2\t0.0",
      "10000\t1.250\texample 0\t0.0",
    ]

    trip =
      "# Stand, pull away, cruise and stop.\n1 pace 0\n3 pace 2\n\n4 pace 2\n5 pace 0\n6 pace 0\n"
    expect run_drive("e.chip", trip, "--score").stdout.lines()[1..] == [
      "19314\t2.414\texample 0\t0.0",
      "24000\t3.000\texample 1\t0.0",
      "28000\t3.500\texample 2\t0.0",
      "32000\t4.000\texample 2\t0.0",
      "40000\t5.000\texample 0\t0.0",
    ]
  })
}

test "drive lists waiting passages and silenced beats, with a passage first on a tie"
    with scenarios {
  trip = "0.5 pace 0\n0.5 pace 2.5\n0.9 passage 0\n1 passage 0\n1.5 passage 0\n"
  with_humming_chip("0-0.2", () => {
    expect run_drive("e.chip", trip, "--score").stdout.lines()[1..] == [
      "7200\t0.900\tpassage 0\t0.0",
      "7200\t0.900\texample 0\t0.0",
      "8400\t1.050\tpassage 0\t0.0",
      "10400\t1.300\texample 1\t0.0",
      "12000\t1.500\tpassage 0\t0.0",
    ]
  })
}

test "a journey that's too long for a WAV file can still be listed" with scenarios {
  with_tool(() => {
    write_file("fine.chip", image.encode(Chip { ..small_chip(), rate: 1_000_000 }))
    expect run_drive("fine.chip", "86399 pace 0\n86399 pace 2.5\n86400 passage 0", "--score").stdout
        .lines()[1..]
      == [
        "86399400000\t86399.400\texample 0\t0.0",
        "86399800000\t86399.800\texample 0\t6.0",
        "86400000000\t86400.000\tpassage 0\t0.0",
      ]
  })
}

test "an engine that stands simmers, and then whistles alone" with scenarios {
  stored = humming_engine().samples.map(sample => mulaw.expand(mulaw.compress(sample)))
  with_humming_chip("0-0.2", () => {
    expect run_drive("e.chip", "1 passage 0\n", "-o out.wav") == CommandResult {}
    expect saved_samples("out.wav") == List.filled_by(8000, at => stored[at % 4]) + stored[6800..]
  })
}

const sidings = "0 pace 4\n0.6 sound off\n1.1 sound on\n1.5 pace 4\n"

test "drive lists every sound line, and the beats that are silenced" with scenarios {
  with_humming_chip("0-0.1", () => {
    expect run_drive("e.chip", sidings, "--score").stdout.lines() == [
      "sample\tseconds\tsound\tdB",
      "2000\t0.250\texample 0\t0.0",
      "4000\t0.500\texample 1\t0.0",
      "4800\t0.600\tsound off\t-",
      "6000\t0.750\texample 2\t0.0",
      "8000\t1.000\texample 2\t0.0",
      "8800\t1.100\tsound on\t-",
      "10000\t1.250\texample 0\t0.0",
    ]

    ramp = "0 pace 0\n1 sound off\n1 sound off\n2 pace 2\n2.5 sound on\n"
    expect run_drive("e.chip", ramp, "--score").stdout.lines()[1..] == [
      "8000\t1.000\tsound off\t-",
      "8000\t1.000\tsound off\t-",
      "11314\t1.414\texample 0\t0.0",
      "16000\t2.000\texample 1\t0.0",
      "20000\t2.500\tsound on\t-",
    ]

    expect run_drive("e.chip", "1 sound off\n", "--score")
      == CommandResult { stdout: "sample\tseconds\tsound\tdB\n8000\t1.000\tsound off\t-\n" }
  })
}

test "on a tie the sound lines are listed first, in the journey's order" with scenarios {
  with_humming_chip("0-0.1", () => {
    tie =
      "0 pace 2\n0.2 sound off\n0.5 sound on\n0.5 passage 0\n1 sound off\n1 sound on\n1.2 pace 2\n"
    expect run_drive("e.chip", tie, "--score").stdout.lines()[1..] == [
      "1600\t0.200\tsound off\t-",
      "4000\t0.500\tsound on\t-",
      "4000\t0.500\tpassage 0\t0.0",
      "4000\t0.500\texample 0\t0.0",
      "8000\t1.000\tsound off\t-",
      "8000\t1.000\tsound on\t-",
      "8000\t1.000\texample 1\t0.0",
    ]

    queued = "0 passage 0\n0 passage 0\n0 sound off\n0.15 sound on\n0.2 sound on\n"
    expect run_drive("e.chip", queued, "--score").stdout.lines()[1..] == [
      "0\t0.000\tsound off\t-",
      "0\t0.000\tpassage 0\t0.0",
      "1200\t0.150\tsound on\t-",
      "1200\t0.150\tpassage 0\t0.0",
      "1600\t0.200\tsound on\t-",
    ]
  })
}

test "in a tunnel the beats keep their gains, and the passages still wait their turns"
    with scenarios {
  tunnel = "0 pace 4\n0.2 sound off\n0.4 passage 0\n0.45 passage 0\n0.8 pace 4\n"
  with_tool(() => {
    expect pack_tightly().exit_code == 0
    expect run_drive("e.chip", tunnel, "--score").stdout.lines()[1..] == [
      "1600\t0.200\tsound off\t-",
      "2000\t0.250\texample 0\t6.0",
      "3200\t0.400\tpassage 0\t0.0",
      "4000\t0.500\texample 0\t4.1",
      "4400\t0.550\tpassage 0\t0.0",
      "6000\t0.750\texample 0\t0.0",
    ]
  })
}

test "drive is silent in the sidings, and then carries on as it would have" with scenarios {
  with_humming_chip("0-0.1", () => {
    expect run_drive("e.chip", "0 pace 4\n1.5 pace 4\n", "-o usual.wav") == CommandResult {}
    usual = saved_samples("usual.wav")
    expect usual.size == 12_000 and usual[4799..=8800].all(sample => sample != 0)

    expect run_drive("e.chip", sidings, "-o sidings.wav") == CommandResult {}
    expect saved_samples("sidings.wav") == usual[..4800] + List.filled(4000, i16(0)) + usual[8800..]
  })
}

test "a journey may take no time, and its comments needn't be UTF-8" with scenarios {
  with_tool(() => {
    expect run_drive("small.chip", concat(["# K", [0xf6], "ln\n0 pace 0"]), "-o out.wav")
      == CommandResult {}
    expect saved_samples("out.wav").is_empty()
    expect run_drive("small.chip", concat(["\n0 pace 0", [0xf6]]), "--score").stderr
      .contains("line 2:")
  })
}

test "drive writes nothing for a bad journey or bad options" with scenarios {
  with_tool(() => {
    expect run_drive(
      "small.chip",
      "# There is only passage 0.\n1 pace 2\n2 passage 1\n",
      "-o out.wav",
    ) == refusal(2, "trip.txt: line 3: the image has no such passage")
    expect run_drive("small.chip", "# Later.\n", "-o out.wav")
      == refusal(2, "trip.txt: the journey is empty")
    expect run_command("drive small.chip x.txt -o out.wav")
      == refusal(2, "x.txt: no such file or folder")
    for options in ["", "-o out.wav --score"] {
      outcome = run_drive("small.chip", "1 pace 1", options)
      expect outcome.exit_code == 2 and outcome.stdout == ""
      expect outcome.stderr.contains("exactly one of -o and --score")
    }

    expect read_file_bytes("out.wav") is none
    for input in ["small.chip", "trip.txt"] {
      expect run_drive("small.chip", "1 pace 1", "-o {input}")
        == refusal(2, "{input}: the output would overwrite the input")
    }
  })
}

test "a bad sound line is refused by its number" with scenarios {
  expected = "expected TIME pace BEATS, TIME passage NUMBER, TIME sound off or TIME sound on"
  with_tool(() => {
    expect run_drive("small.chip", "1 pace 2\n\n2 sound low\n", "-o bad.wav")
      == refusal(2, "trip.txt: line 3: {expected}")
    expect read_file_bytes("bad.wav") is none
    expect run_drive("small.chip", "2 sound off\n1.999 sound on\n", "--score")
      == refusal(2, "trip.txt: line 2: its time is less than the one before")
  })
}

test "drive writes nothing when it can't do the job" with scenarios {
  with_tool(() => {
    write_file("mute.chip", image.encode(Chip { ..small_chip(), score: [] }))
    for options in ["-o out.wav", "-o -", "--score"] {
      expect run_drive("mute.chip", "9 pace 1", options)
        == refusal(1, "a beat is due, and the image has none")
    }

    write_file("fine.chip", image.encode(Chip { ..small_chip(), rate: 1_000_000 }))
    expect run_drive("fine.chip", "86400 passage 0", "-o out.wav")
      == refusal(1, "the sound is too long for a WAV file")
    expect read_file_bytes("out.wav") is none
  })
}
