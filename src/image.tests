import ./sketch { Sketch }

fn small_chip() -> Chip {
  Chip {
    rate: 8000,
    length: 1000,
    examples: [Sound { length: 5, stride: 2, codes: [1, 2, 3] }],
    passages: [Passage { start: 7, sound: Sound { length: 1, stride: 1, codes: [9] } }],
    score: [Cue { start: 0, example: 0, gain: 128 }, Cue { start: 300, example: 0, gain: 100 }],
  }
}

fn with_checksum(body: [u8]) -> List<u8> { concat([body, crc.crc32(0, body).le_bytes()]) }

fn small_body() -> List<u8> {
  concat([
    "CHUF",
    [1, 0x40, 0x1f, 0, 0, 0xe8, 3, 0, 0, 1, 0, 1, 0, 0, 0, 2, 0, 0, 0],
    [5, 0, 0, 0, 2, 1, 2, 3],
    [7, 0, 0, 0, 1, 0, 0, 0, 1, 9],
    [0, 0, 128, 0xac, 2, 0, 100],
  ])
}

test "the format, worked by hand" { expect encode(small_chip()) == with_checksum(small_body()) }

fn hiss(length: Samples) -> Sound {
  Sound { length, stride: 100, codes: List.filled(length.ceil_div(100), u8(77)) }
}

test "a background follows the cues" {
  expect encode(Chip { ..small_chip(), background: hiss(400) })
    == with_checksum(small_body() + [0x90, 1, 0, 0, 100, 77, 77, 77, 77])
}

fn image_ending_in(sounds: [Sound]) -> List<u8> {
  var body = small_body()
  for sound in sounds { put_sound(edit body, sound) }
  with_checksum(body)
}

test "there's one background at most, which can overlap itself and is inside the recording" {
  for length in [320, 1000] {
    expect decode(image_ending_in([hiss(length)])).background == hiss(length)
  }

  expect decode(image_ending_in([hiss(each(1, 160, 319, 1001))])) fails :malformed
  expect decode(image_ending_in([hiss(400), hiss(400)])) fails :malformed
}

test "reads back what it wrote" (sketch: Sketch, spread: u16) {
  contents = sketch.chip(spread)
  expect decode(encode(contents)) == contents
}

test "the parts' sizes add up to the image's" (sketch: Sketch, spread: u16) {
  contents = sketch.chip(spread)
  expect encode(contents).size
    == frame_size
      + contents.examples.sum(sound => example_size(sound.length, sound.stride))
      + contents.passages.sum(passage => passage_size(passage.sound))
      + score_size(contents.score.map(cue => cue.start))
      + background_size(contents.background)
}

test "a gap's size is right at each edge" {
  for bits in [7, 14, 21, 28] {
    for gap in [(1 << bits) - 1, 1 << bits] {
      var written = List<u8>()
      leb128.put(edit written, u64(gap))
      expect score_size([gap]) == written.size + 2
    }
  }
}

test "a flipped bit or a missing end is always noticed" {
  bytes = encode(each(small_chip(), Chip { ..small_chip(), background: hiss(400) }))
  for at in 0..bytes.size {
    expect decode(bytes[..at]) fails _
    for bit in 0..8 {
      var damaged = copy bytes
      damaged[at] ^= u8(1) << bit
      expect decode(damaged) fails _
    }
  }
}

table Flaw         | at: Size | byte: u8 {
  rate_too_low     | 6        | 0
  cue_past_end     | 10       | 0
  too_many_cues    | 22       | 255
  bytes_left_over  | 19       | 1
  stride_of_zero   | 27       | 0
  passage_past_end | 32       | 4
  empty_passage    | 35       | 0
  unknown_example  | 42       | 1
}

test "an impossible image is refused, even with the right checksum" (flaw: Flaw) {
  var body = small_body()
  body[flaw.at] = flaw.byte
  expect decode(with_checksum(body)) fails :malformed
}

test "another version is refused, even with the right checksum" {
  var body = small_body()
  body[4] = each(u8(0), 2, 255)
  expect decode(with_checksum(body)) fails :unknown_version
}

test "an image is known by its name, version and rate" (rate: Rate) {
  head = encode(Chip { ..small_chip(), rate })[..9]
  expect begins_image(head) and not begins_image(head[..8])
  for at in [0, 1, 2, 3, 4, 8] {
    var changed = copy head
    changed[at] ^= 2
    expect not begins_image(changed)
  }
}
