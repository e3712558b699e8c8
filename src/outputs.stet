// The rules for the file that -o names. Each command that has one takes the same two steps.
//
// 1. Once it has read its inputs, it calls `refuse_if_in_use`.
// 2. Once it knows that the job can be done, it calls `save_image` or `save_sound`. Those refuse a
//    file that chuff didn't write, as late as they can, and then save.
//
// The claims that no command skips a check are about the whole program, so they're in main.stet.
part of main

// Refuses an output that the command needs for something else. It's none if -o names no file.
fn refuse_if_in_use(output: cli.File?, inputs: [cli.File], prints_summary: Bool = false) {
  file = output else return
  for input in inputs { refuse_own_input(file, input) }
  if prints_summary { refuse_standard_output(file) }
}

// The input has been read by now, so a failure here is put down to the output.
fn refuse_own_input(output: cli.File, input: cli.File) {
  is_same = io.is_same_file(input.path(), output.path()) catch e { fail lost_output(e.unquoted()) }
  if is_same {
    fail bad_input("{output.text()}: the output would overwrite the input")
  }
}

// The summary goes there, and would end up in the image. /dev/null keeps neither.
fn refuse_standard_output(output: cli.File) {
  path = output.path()
  is_shared = (io.is_same_file(path, "/dev/stdout")
      and not io.is_same_file(path, "/dev/null")) catch e {
    fail lost_output(e.unquoted())
  }

  if is_shared {
    fail bad_input("{output.text()}: this is standard output, where the summary is printed")
  }
}

// A recording may have any name and any format, so the only files that are replaced are the two
// kinds that chuff writes.
fn refuse_foreign_file(output: cli.File) {
  claim if succeeds {
    last is_replaceable(path) returned is_free and is_free and path == output.path()
  }

  is_free = is_replaceable(output.path()) catch e { fail lost_output(e.unquoted()) }
  if not is_free {
    fail bad_input("{output.text()}: chuff didn't write this file, so it won't replace it")
  }
}

fn is_replaceable(path: Path) -> Bool fails io.Error {
  // Nothing is written over but a file or a stream.
  claim if succeeds and result {
    any io.stat(_) returned found {
      if found is some(stat) { stat.kind is :file | :pipe | :socket | :char_device }
    }
  }

  stat = io.stat(path) else return true
  match stat.kind {
    :file => if stat.size == 0 { return true }
    :pipe | :socket | :char_device => return true  // Reading from a stream would wait.
    :folder => fail io.error(path, :is_folder)
    :block_device | :link | :unknown => return false  // Even a full disk has a size of 0.
  }

  file = io.open(path)
  size = file.size()
  head = file.read_exact(0, min(size, wav.header_size)) else return false
  image.begins_image(head) or wav.is_own_file(head, size)
}

// Either of the library's two calls replaces a file all at once, but they take different streams:
//
//                        a named pipe, or a link to standard error   a device such as /dev/zero
//   `io.save`            refused                                     written
//   `io.save_or_print`   written                                     refused
//
// An image is in memory, so it goes through whichever call takes its output. A sound may have
// gigabytes, so it's written as it's mixed, which only `io.save_or_print` can do.

fn save_image(output: cli.File, bytes: [u8]) {
  // Just these bytes are written there, once.
  claim if succeeds { io.save returned _ or io.save_or_print returned _ }
  claim if succeeds { io.save.calls.size + add_image.calls.size == 1 }
  claim before io.save(to, saved, _) { to == output.path() and saved == bytes }
  claim before io.save_or_print(out, _) { out is some(to) and to == output.path() }
  claim before add_image(added, _) { added == bytes }

  refuse_foreign_file(output)
  path = output.path()
  {
    if is_pipe_or_standard_error(path) {
      io.save_or_print(path, add => add_image(bytes, add))
    } else {
      io.save(path, bytes)
    }
  } catch e {
    fail lost_output(e.unquoted())
  }
}

fn save_sound(output: cli.FileOrDash, contents: Chip, plan: mixer.Schedule, length: wav.Length) {
  if output.file() is some(file) { refuse_foreign_file(file) }
  io.save_or_print(output.path(), add => {
    add(wav.header(contents.rate, length))
    mixer.play(contents, plan, block => add(wav.sample_bytes(block)))
  }) catch e {
    fail lost_output(e.unquoted())
  }
}

fn is_pipe_or_standard_error(path: Path) -> Bool {
  stat = io.stat(path) else return false
  match stat.kind {
    :pipe | :socket => true
    :file => io.is_same_file(path, "/dev/stderr")  // After `2> FILE`, that's a file too.
    :char_device | :block_device | :folder | :link | :unknown => false
  }
}

// Gives the call a name, for `save_image`'s claims.
fn add_image(bytes: [u8], add: fn([u8]) fails io.Error) { add(bytes) }
