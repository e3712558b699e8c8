// What -o may replace. test/outputs.sh has the links and the streams.
import unix
import server/scenarios {
  CommandResult, check_all_or_nothing, main_host, read_file, read_file_bytes, run_command,
  write_file,
}

const writing_commands: List<Text> = ["pack in.wav", "play small.chip", "drive small.chip trip.txt"]

fn not_replaced(name: Str) -> CommandResult {
  refusal(2, "{name}: chuff didn't write this file, so it won't replace it")
}

test "an input is refused as the output before the job, and any other file only after it"
    with scenarios {
  with_tool(() => {
    expect pack_tightly().exit_code == 0
    recording = read_file_bytes("e.wav")
    write_file("notes.txt", "CHUFF settings\n")
    expect run_command("play e.chip -o e.wav") == not_replaced("e.wav")
    expect run_command("pack e.wav -o e.wav --memory 1K")
      == refusal(2, "e.wav: the output would overwrite the input")
    expect run_command("pack e.wav -o notes.txt --mark 0.85-1 --memory 1K") == refusal(
      1,
      "the chip has 1024 bytes, and this needs at least 2857 (header 27, score 16, passages 1209,"
        + " one example 1605)",
    )

    write_file("long.chip", image.encode(Chip { ..small_chip(), length: 30_000_000 }))
    write_file("mute.chip", image.encode(Chip { ..small_chip(), score: [] }))
    for (command, input) in [
      ("play long.chip --speed 1", "long.chip"),
      ("drive mute.chip trip.txt", "trip.txt"),
    ] {
      expect run_command("{command} -o {input}")
        == refusal(2, "{input}: the output would overwrite the input")
      expect run_command("{command} -o notes.txt").exit_code == 1
    }

    expect read_file_bytes("e.wav") == recording and read_file("notes.txt") == "CHUFF settings\n"
  })
}

test "playing an image doesn't replace the recording that it came from" with scenarios {
  with_tool(() => {
    expect run_command("pack in.wav -o e.chip").exit_code == 0
    expect run_command("play e.chip -o in.wav") == not_replaced("in.wav")
    expect read_file_bytes("in.wav") == wav.file_of(engine())
  })
}

test "no command replaces a recording, whatever its name or format" with scenarios {
  own = wav.header(8000, 2) + wav.sample_bytes([1, 2])
  recordings = [wav.file_of(engine()), copy "fLaC".bytes, copy "C".bytes, own + [3, 0]]
  with_tool(
    () => for command in writing_commands {
      for name in ["other.wav", "other.chip"] {
        for recording in recordings {
          write_file(name, recording)
          expect run_command("{command} -o {name}") == not_replaced(name)
          expect read_file_bytes(name) == recording
        }
      }
    }
  )
}

test "notes that begin with the program's name aren't taken for an image" with scenarios {
  notes = "CHUFF settings for the BR 50\n"
  with_tool(() => {
    write_file("notes.txt", notes)
    for command in writing_commands {
      expect run_command("{command} -o notes.txt") == not_replaced("notes.txt")
      expect read_file("notes.txt") == notes
    }
  })
}

// The system gives a size of 0 for a whole disk, however much is on it.
test "a memory card isn't taken for an empty file"
    with Fs, Disk, FileInfo, FileControl = system.FakeDisk.new() {
  Fs.files["card"] = []
  expect is_replaceable("card")
  :ok(empty) = FileInfo.stat.calls[0].result else panic("it was looked up")
  FileInfo.stat.answer_next(:ok(unix.Metadata { ..empty, kind: :block_device }))
  expect not is_replaceable("card")
}

test "a file that can't be read isn't replaced" with scenarios {
  with_tool(() => {
    write_file("other.wav", wav.file_of(engine()))
    main_host().edit_disk(disk => { disk.denied = ["other.wav"] })
    for command in writing_commands {
      expect run_command("{command} -o other.wav") == refusal(3, "other.wav: access is denied")
    }

    expect run_command("pack other.wav -o e.chip") == refusal(2, "other.wav: access is denied")
    main_host().edit_disk(disk => { disk.denied = [] })
    expect read_file_bytes("other.wav") == wav.file_of(engine())
  })
}

test "whichever call to the disk fails, a recording isn't replaced" with scenarios {
  with_tool(
    () => for command in writing_commands {
      write_file("other.wav", wav.file_of(engine()))
      for call in 0..100 {
        main_host().edit_disk(disk => { disk.failing_calls = [call] })
        outcome = run_command("{command} -o other.wav")
        has_failed = main_host().edit_disk(disk => disk.failing_calls.is_empty())
        main_host().edit_disk(disk => { disk.failing_calls = [] })
        expect outcome.exit_code != 0 and read_file_bytes("other.wav") == wav.file_of(engine())

        // The last round lets more calls through than a command makes, so each one has failed.
        if call == 0 { expect has_failed }
        if call == 99 {
          expect not has_failed and outcome == not_replaced("other.wav")
        }
      }
    }
  )
}

test "an earlier output, a damaged image or an empty file is replaced" with scenarios {
  with_tool(
    () => for command in writing_commands {
      expect run_command("{command} -o new").exit_code == 0
      expect run_command("play small.chip -o slow.wav --speed 50").exit_code == 0
      write_file("damaged.chip", image.encode(small_chip())[..9])
      write_file("empty", "")
      for name in ["slow.wav", "damaged.chip", "empty"] {
        expect run_command("{command} -o {name}").exit_code == 0
        expect read_file_bytes(name) == read_file_bytes("new")
      }
    }
  )
}

test "whatever fails, the image is the old one or the new one" with scenarios {
  with_tool(() => check_all_or_nothing("pack in.wav -o small.chip", reads: ["show small.chip"]))
}
