// Runs `chuff pack` on a simulated machine.
import server/scenarios { CommandResult, read_file_bytes, run_command, write_file }
import ./audio { Recording }
import ./image
import ./locomotive { Track }
import ./main {
  humming_engine, pack_humming, pack_tightly, refusal, saved_chip, saved_samples, small_chip,
  with_tool,
}
import ./wav

test "pack fills the chip, and says what it holds" with scenarios {
  with_tool(() => {
    packed = run_command("pack in.wav -o e.chip --memory 5K")
    expect packed.exit_code == 0
      and packed.stdout.lines() == [
        "1.000 s at 8000 Hz in 4846 bytes",
        "score: 3 beats, 12 bytes",
        "example 0: 0.300 s, 2407 bytes, for 1 beat",
        "example 1: 0.299 s, 2400 bytes, for 2 beats",
      ]

    expect read_file_bytes("e.chip")?.size == 4846
    expect run_command("show e.chip").stdout == packed.stdout
    expect run_command("play e.chip -o out.wav") == CommandResult {}
    expect run_command("beats out.wav") == run_command("beats in.wav")
  })
}

test "pack leaves the old image alone when it can't do the job" with scenarios {
  with_tool(() => {
    expect run_command("pack in.wav -o small.chip --memory 2K") == refusal(
      1,
      "the chip has 2048 bytes, and this needs at least 2439 (header 27, score 12, passages 0,"
        + " one example 2400)",
    )

    expect run_command("pack in.wav -o small.chip --rise 100")
      == refusal(1, "no beats were found. Try a smaller --rise")
    expect run_command("pack in.wav -o small.chip --memory lots").exit_code == 2
    expect read_file_bytes("small.chip") == image.encode(small_chip())

    expect run_command("pack in.wav -o in.wav")
      == refusal(2, "in.wav: the output would overwrite the input")
  })
}

test "the memory is 64K unless it's given" with scenarios {
  with_tool(() => {
    write_file("long.wav", wav.file_of(Recording {
      rate: 1000,
      samples: List.filled(65_501, i16(0)),
    }))

    expect run_command("pack long.wav -o e.chip --mark 0-65.501").exit_code == 1
    expect run_command("pack long.wav -o e.chip --mark 0-65.5").exit_code == 0
    expect read_file_bytes("e.chip")?.size == 65_536
  })
}

test "the last --memory wins, every --mark counts, and one example plays at each beat's gain"
    with scenarios {
  with_tool(() => {
    expect pack_tightly().stdout.lines() == [
      "1.000 s at 8000 Hz in 2857 bytes",
      "score: 4 beats, 16 bytes",
      "example 0: 0.200 s, 1605 bytes, for 4 beats",
      "passage 0: 0.150 s, 1209 bytes, from 0.850 s",
    ]

    expect run_command("show e.chip --score").stdout.lines()[1..] == [
      "2000\t0.250\texample 0\t6.0",
      "3600\t0.450\texample 0\t4.1",
      "5200\t0.650\texample 0\t0.0",
      "6800\t0.850\tpassage 0\t0.0",
      "6800\t0.850\texample 0\t0.0",
    ]

    expect run_command("play e.chip -o slow.wav --speed 50") == CommandResult {}
    expect saved_samples("slow.wav").size == 16_000
    expect run_command("show e.wav") == refusal(2, "e.wav: it isn't a chip image")
  })
}

test "--bank-rate sets how many samples are stored, and moves no start" with scenarios {
  (option, stride) =
    each(("", 4), ("--bank-rate 11026", 3), ("--bank-rate 4000", 11), ("--bank-rate 44100", 1))

  var track = Track(44_100, 44_100)
  for start in [2001, 30_003] { track.add_beat(start, :bright) }
  with_tool(() => {
    write_file("cd.wav", wav.file_of(track.recording()))
    expect run_command("pack cd.wav -o e.chip --mark 0.5-0.6 {option}").exit_code == 0
    contents = saved_chip("e.chip")
    expect contents.score.map(cue => cue.start) == [2001, 30_003]
    expect contents.examples.map(sound => (sound.length, sound.stride))
      == [(17_640, stride), (14_097, stride)]
    expect contents.passages.map(passage => (passage.start, passage.end(), passage.sound.stride))
      == [(22_050, 26_460, stride)]

    expect run_command("play e.chip -o out.wav") == CommandResult {}
    output = wav.decode(read_file_bytes("out.wav") else [])
    expect output.rate == 44_100 and output.samples.size == 44_100
    for start in [2001, 30_003] {
      expect output.samples[start - 1] == 0 and output.samples[start] != 0
    }
  })
}

test "pack keeps each marked passage" with scenarios {
  with_tool(() => {
    expect run_command("pack in.wav -o e.chip --mark 0.9-1 --mark 0.35-0.5").exit_code == 0
    expect run_command("show e.chip").stdout.lines().last_items(2) == [
      "passage 0: 0.150 s, 1209 bytes, from 0.350 s",
      "passage 1: 0.100 s, 809 bytes, from 0.900 s",
    ]
  })
}

test "a mark that can't be kept is refused" with scenarios {
  with_tool(() => {
    expect run_command("pack in.wav -o e.chip --mark 0.5-1.5")
      == refusal(2, "--mark 0.5-1.5 goes past the end, at 1.000 s")
    expect run_command("pack in.wav -o e.chip --mark 0.5-0.50001")
      == refusal(2, "--mark 0.5-0.50001 is shorter than one sample")
    expect run_command("pack in.wav -o e.chip --mark 0.5").stderr.contains("FROM-TO in seconds")
    expect run_command("pack in.wav -o e.chip --mark 0-1 --memory 8000").exit_code == 1
    expect read_file_bytes("e.chip") is none
  })
}

test "a seventh decimal is refused, with the reason" with scenarios {
  option = each("--mark", "--background")
  with_tool(() => {
    refused = run_command("pack in.wav -o e.chip {option} 0.0346875-0.218375")
    expect refused.exit_code == 2 and refused.stdout == "" and read_file_bytes("e.chip") is none
    expect refused.stderr.contains(option) and refused.stderr.contains("six decimals at most")
    expect run_command("pack in.wav -o e.chip {option} 0.134687-0.318375").exit_code == 0
  })
}

// A beat, and then a whistle from 0.28 s to 0.8 s, whose note drops at 0.4 s.
fn two_notes() -> Recording {
  var track = Track(11_025, 9216)
  track.add_ring(1103, 11_025.0 / 22.0, 40.0, 220.0 / 11_025.0)
  track.add_tone(3087, 4410, 4000.0, 40.0)
  track.add_tone(4410, 8820, 700.0, 30.0)
  Recording { rate: 11_025, samples: track.recording().samples.map(steps => (steps + 64) * 256) }
}

test "a whistle gets the rate that its high note needs, or the memory for it is named"
    with scenarios {
  start = ["score: 3 beats, 12 bytes", "example 0: 0.179 s, 997 bytes, for 3 beats"].join("\n")
  command = "pack notes.wav -o e.chip --bank-rate 4000"
  with_tool(() => {
    write_file("notes.wav", wav.file_of(two_notes()))
    for options in ["--mark 0.28-0.8", "--mark 0.28-0.4 --mark 0.399-0.8 --memory 6778"] {
      expect run_command("{command} {options}").stdout
        == "0.835 s at 11025 Hz in 6778 bytes\n{start}\n"
          + "passage 0: 0.520 s, 5742 bytes, from 0.280 s\n"
    }

    expect run_command("{command} --mark 0.28-0.8 --memory 6777") == refusal(
      1,
      "the chip has 6777 bytes, and this needs at least 6778 (header 27, score 12, passages 5742,"
        + " one example 997)",
    )

    // Marks that only touch each get their own rate.
    expect run_command("{command} --mark 0.28-0.4 --mark 0.4-0.8").stdout
      == "0.835 s at 11025 Hz in 4582 bytes\n{start}\n"
        + "passage 0: 0.120 s, 1332 bytes, from 0.280 s\n"
        + "passage 1: 0.400 s, 2214 bytes, from 0.400 s\n"
  })
}

test "pack stores a background, and counts it in the memory" with scenarios {
  with_tool(() => {
    write_file("e.wav", wav.file_of(humming_engine()))
    expect run_command("{pack_humming} 0-0.2").stdout.lines() == [
      "1.000 s at 8000 Hz in 7672 bytes",
      "score: 4 beats, 16 bytes",
      "example 0: 0.200 s, 1605 bytes, for 1 beat",
      "example 1: 0.200 s, 1605 bytes, for 1 beat",
      "example 2: 0.200 s, 1605 bytes, for 2 beats",
      "passage 0: 0.150 s, 1209 bytes, from 0.850 s",
      "background: 0.200 s, 1605 bytes",
    ]

    expect run_command("{pack_humming} 0-0.2 --memory 4461") == refusal(
      1,
      "the chip has 4461 bytes, and this needs at least 4462 (header 27, score 16, passages 1209,"
        + " background 1605, one example 1605)",
    )

    expect read_file_bytes("e.chip")?.size == 7672
    expect run_command("{pack_humming} 0-0.2 --memory 4462").exit_code == 0
    expect read_file_bytes("e.chip")?.size == 4462
  })
}

test "the shortest background takes just its own bytes" with scenarios {
  with_tool(() => {
    write_file("e.wav", wav.file_of(humming_engine()))
    expect run_command("{pack_humming} 0-0.1").stdout.lines() == [
      "1.000 s at 8000 Hz in 6872 bytes",
      "score: 4 beats, 16 bytes",
      "example 0: 0.200 s, 1605 bytes, for 1 beat",
      "example 1: 0.200 s, 1605 bytes, for 1 beat",
      "example 2: 0.200 s, 1605 bytes, for 2 beats",
      "passage 0: 0.150 s, 1209 bytes, from 0.850 s",
      "background: 0.100 s, 805 bytes",
    ]
  })
}

test "a background that can't be kept is refused" with scenarios {
  with_tool(() => {
    write_file("e.wav", wav.file_of(humming_engine()))
    for (stretch, reason) in [
      ("0.1-0.3", "holds the start of a beat, at 0.250 s"),
      ("0-0.099", "is shorter than 0.1 s"),
      ("0.9-1", "overlaps a mark"),
      ("1-1.2", "goes past the end, at 1.000 s"),
    ] {
      expect run_command("{pack_humming} {stretch}")
        == refusal(2, "--background {stretch} {reason}")
    }

    expect read_file_bytes("e.chip") is none
  })
}
