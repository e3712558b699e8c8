// The bytes in the chip's memory. Numbers are little-endian, and times are counted in the
// recording's samples.
//
//   header        "CHUF", the version (u8), the sample rate (u32), the length (u32), and how many
//                 examples (u16), passages (u32) and cues (u32) there are
//   each example  a sound
//   each passage  its start (u32), and a sound
//   each cue      the time since the last cue or the beginning (LEB128), its example (u8) and its
//                 gain (u8)
//   background    a sound, or no bytes if there's none
//   checksum      the CRC-32 of all of the above (u32)
//
// A sound is its length (u32), its stride (u8), and a mu-law code for each stride that it begins.
must not panic

import crc
import cursor { Cursor }
import leb128
import ./audio { Rate, Samples }
import ./chip { Chip, Cue, Passage, Sound, Stride }

const magic = "CHUF"
const version = 1

// The header and the checksum.
pub const frame_size = 27

pub fn example_size(length: Samples, stride: Stride) -> Size { 5 + length.ceil_div(stride) }
pub fn passage_size(sound: Sound) -> Size { 9 + sound.codes.size }

pub fn background_size(background: Sound?) -> Size {
  if background is some(sound) { 5 + sound.codes.size } else { 0 }
}

// How many bytes the image of a chip has.
pub spec fn size_of(contents: Chip) -> Int {
  frame_size
    + contents.examples.sum(sound => 5 + sound.codes.size)
    + contents.passages.sum(passage => 9 + passage.sound.codes.size)
    + size_of_cues(contents.score.map(cue => Int(cue.start)), contents.score.size)
    + background_bytes(contents.background).size
}

// How many bytes the first `count` cues with these starts have.
pub spec fn size_of_cues(starts: [Int], count: Int) -> Int {
  if not (0 < count <= starts.size) { return 0 }
  gap = starts[count - 1] - if count == 1 { 0 } else { starts[count - 2] }
  size_of_cues(starts, count - 1) + 2 + leb128.encoding(max(gap, 0)).size
}

// The bytes that cues with these starts take, whichever examples and gains they get.
pub fn score_size(starts: [Samples]) -> Size {
  claim result == size_of_cues(starts, starts.size)

  var size = 0, previous = 0
  for start in starts {
    size += 2 + varint_size(start - previous)
    previous = start
  }

  size
}

table varint_size(n: Int) -> Size {
  ..0x80        => 1
  ..0x4000      => 2
  ..0x20_0000   => 3
  ..0x1000_0000 => 4
  else          => 5
}

// Every chip reads back from its image, with the same starts, gains and sounds.
pub proof fn reads_back(contents: Chip) { claim decode(encode(contents)) == contents }

// Whether these bytes are the chip's image, in the layout at the top of this file.
pub spec fn is_image_of(bytes: [u8], contents: Chip) -> Bool {
  body = magic.bytes + [version] + chip_bytes(contents)
  bytes == body + le32_bytes(Int(crc.crc32_of(0, body)))
}

spec fn chip_bytes(contents: Chip) -> List<u8> {
  header_bytes(contents)
    + contents.examples.flat_map(sound_bytes)
    + contents.passages.flat_map(passage_bytes)
    + cues_bytes(contents.score, 0)
    + background_bytes(contents.background)
}

// The part of the header that follows the version.
spec fn header_bytes(contents: Chip) -> List<u8> {
  le32_bytes(contents.rate)
    + le32_bytes(contents.length)
    + le16_bytes(contents.examples.size)
    + le32_bytes(contents.passages.size)
    + le32_bytes(contents.score.size)
}

spec fn sound_bytes(sound: Sound) -> List<u8> {
  le32_bytes(sound.length) + [u8(sound.stride)] + sound.codes
}

spec fn passage_bytes(passage: Passage) -> List<u8> {
  le32_bytes(passage.start) + sound_bytes(passage.sound)
}

spec fn background_bytes(background: Sound?) -> List<u8> {
  if background is some(sound) { sound_bytes(sound) } else { [] }
}

// The bytes of the cues from this one on.
spec fn cues_bytes(score: [Cue], from: Int) -> List<u8> {
  decreases score.size - from

  if not (0 <= from < score.size) { return [] }
  cue = score[from]
  gap = cue.start - if from == 0 { 0 } else { score[from - 1].start }
  leb128.encoding(max(gap, 0)) + [cue.example, cue.gain] + cues_bytes(score, from + 1)
}

spec fn le16_bytes(n: Int) -> List<u8> { [u8.wrap(n), u8.wrap(n >> 8)] }

spec fn le32_bytes(n: Int) -> List<u8> {
  [u8.wrap(n), u8.wrap(n >> 8), u8.wrap(n >> 16), u8.wrap(n >> 24)]
}

pub fn encode(contents: Chip) -> List<u8> {
  claim result.size == size_of(contents)
  claim is_image_of(result, contents)

  var out = copy magic.bytes
  out.push(version)
  out.put_le32(u32(contents.rate))
  out.put_le32(u32(contents.length))
  out.put_le16(u16(contents.examples.size))
  out.put_le32(u32(contents.passages.size))
  out.put_le32(u32(contents.score.size))
  put_examples(edit out, contents.examples)
  put_passages(edit out, contents.passages)
  put_score(edit out, contents.score)
  if contents.background is some(sound) { put_sound(edit out, sound) }
  out.put_le32(crc.crc32(0, out))
  out
}

fn put_examples(edit out: List<u8>, examples: [Sound]) {
  claim out == old out + examples.flat_map(sound_bytes)
  claim out.size == old out.size + examples.sum(sound => 5 + sound.codes.size)

  for example in examples { put_sound(edit out, example) }
}

fn put_passages(edit out: List<u8>, passages: [Passage]) {
  claim out == old out + passages.flat_map(passage_bytes)
  claim out.size == old out.size + passages.sum(passage => 9 + passage.sound.codes.size)

  for passage in passages {
    out.put_le32(u32(passage.start))
    put_sound(edit out, passage.sound)
  }
}

fn put_sound(edit out: List<u8>, sound: Sound) {
  claim out == old out + sound_bytes(sound)

  out.put_le32(u32(sound.length))
  out.push(u8(sound.stride))
  out.extend(sound.codes)
}

fn put_score(edit out: List<u8>, score: [Cue]) {
  proved require every i in 1..score.size { score[i - 1].start < score[i].start }

  claim out.size == old out.size + size_of_cues(score.map(cue => Int(cue.start)), score.size)
  claim out == old out + cues_bytes(score, 0)

  for i, cue in score {
    leb128.put(edit out, u64(cue.start - if i == 0 { 0 } else { score[i - 1].start }))
    out.extend([cue.example, cue.gain])
  }
}

pub table Problem | message: Str {
  not_an_image    | "it isn't a chip image"
  unknown_version | "the image is for another version of the chip"
  bad_checksum    | "the image is damaged or cut short"
  malformed       | "the image's bank or score is impossible"
}

// Whether these bytes begin with an image's name, version and rate. The rest may be damaged.
pub fn begins_image(head: [u8]) -> Bool {
  // No text is taken for an image, since text has no zero byte.
  claim if result { head.has(0) }

  rate = head.le32(magic.size + 1) else return false
  head.starts_with(magic) and head[magic.size] == version and Rate.of(rate) is not none
}

pub fn decode(bytes: [u8]) -> Chip fails Problem {
  claim every contents: Chip {
    if is_image_of(bytes, contents) { succeeds and result == contents }
  }

  // Nothing is accepted without its checksum.
  claim if succeeds {
    bytes.size >= 4 and bytes.le32(bytes.size - 4) == crc.crc32_of(0, bytes[..bytes.size - 4])
  }

  if not bytes.starts_with(magic) { fail :not_an_image }
  if bytes.size < frame_size { fail :bad_checksum }
  if bytes[magic.size] != version { fail :unknown_version }
  end = bytes.size - 4
  if crc.crc32(0, bytes[..end]) != bytes.load_le32(end) { fail :bad_checksum }
  read_chip(bytes[magic.size + 1..end]) catch cursor.Error(_) { fail :malformed }
}

fn read_chip(bytes: [u8]) -> Chip {
  claim every contents: Chip {
    if bytes == chip_bytes(contents) { succeeds and result == contents }
  }

  var input = cursor.new(bytes)
  Header { rate, length, example_count, passage_count, cue_count } = read_header(edit input)
  examples = read_examples(edit input, example_count)
  passages = read_passages(edit input, passage_count)
  score = read_score(edit input, cue_count)
  background: Sound? = if input.is_at_end() { none } else { read_sound(edit input) }
  if not input.is_at_end()
      or examples.size > chip.max_examples
      or not chip.passages_fit(passages, length)
      or not chip.cues_fit(score, examples.size, length)
      or not chip.background_fits(background, rate, length) {
    fail Problem.malformed
  }

  Chip { rate, length, examples, passages, score, background }
}

type Header { rate: Rate, length: Samples, example_count: u16, passage_count: u32, cue_count: u32 }

fn read_header(edit input: Cursor) -> Header {
  claim every saved: Chip {
    if (old input.rest).starts_with(header_bytes(saved)) {
      succeeds
        and result.rate == saved.rate
        and result.length == saved.length
        and result.example_count == saved.examples.size
        and result.passage_count == saved.passages.size
        and result.cue_count == saved.score.size
        and old input.rest == header_bytes(saved) + input.rest
    }
  }

  Header {
    rate: Rate.of(input.le32()) else fail Problem.malformed,
    length: input.le32(),
    example_count: input.le16(),
    passage_count: input.le32(),
    cue_count: input.le32(),
  }
}

fn read_examples(edit input: Cursor, count: u16) -> List<Sound> {
  claim every saved: List<Sound> {
    if saved.size == count and (old input.rest).starts_with(saved.flat_map(sound_bytes)) {
      succeeds and result == saved and old input.rest == saved.flat_map(sound_bytes) + input.rest
    }
  }

  var examples = List<Sound>()
  for i in 0..Int(count) {
    invariant every saved: List<Sound> {
      if saved.size == count and (old input.rest).starts_with(saved.flat_map(sound_bytes)) {
        examples == saved[..i] and old input.rest == saved[..i].flat_map(sound_bytes) + input.rest
      }
    }

    examples.push(read_sound(edit input))
  }

  examples
}

fn read_passages(edit input: Cursor, count: u32) -> List<Passage> {
  claim every saved: List<Passage> {
    if saved.size == count and (old input.rest).starts_with(saved.flat_map(passage_bytes)) {
      succeeds and result == saved and old input.rest == saved.flat_map(passage_bytes) + input.rest
    }
  }

  var passages = List<Passage>()
  for i in 0..Int(count) {
    invariant every saved: List<Passage> {
      if saved.size == count and (old input.rest).starts_with(saved.flat_map(passage_bytes)) {
        passages == saved[..i] and old input.rest == saved[..i].flat_map(passage_bytes) + input.rest
      }
    }

    passages.push(read_passage(edit input))
  }

  passages
}

fn read_passage(edit input: Cursor) -> Passage {
  claim every saved: Passage {
    if (old input.rest).starts_with(passage_bytes(saved)) {
      succeeds and result == saved and old input.rest == passage_bytes(saved) + input.rest
    }
  }

  Passage { start: input.le32(), sound: read_sound(edit input) }
}

fn read_sound(edit input: Cursor) -> Sound {
  claim every saved: Sound {
    if (old input.rest).starts_with(sound_bytes(saved)) {
      succeeds and result == saved and old input.rest == sound_bytes(saved) + input.rest
    }
  }

  length = Int(input.le32())
  stride = Stride.of(input.u8()) else fail Problem.malformed
  if length == 0 { fail Problem.malformed }
  Sound { length, stride, codes: input.bytes(length.ceil_div(stride)) }
}

spec fn begins_with_score(bytes: [u8], score: [Cue], count: Int) -> Bool {
  score.size == count
    and bytes.starts_with(cues_bytes(score, 0))
    and every i in 1..score.size { score[i - 1].start < score[i].start }
}

fn read_score(edit input: Cursor, count: u32) -> List<Cue> {
  claim every saved: List<Cue> {
    if begins_with_score(old input.rest, saved, count) {
      succeeds and result == saved and old input.rest == cues_bytes(saved, 0) + input.rest
    }
  }

  var score = List<Cue>(), start: Samples = 0
  for i in 0..Int(count) {
    invariant every saved: List<Cue> {
      if begins_with_score(old input.rest, saved, count) {
        score == saved[..i]
          and input.rest == cues_bytes(saved, i) + (old input.rest)[cues_bytes(saved, 0).size..]
          and start == if i == 0 { 0 } else { saved[i - 1].start }
      }
    }

    gap = Samples.of(input.varint()) else fail Problem.malformed
    start = Samples.of(start + gap) else fail Problem.malformed
    score.push(Cue { start, example: input.u8(), gain: input.u8() })
  }

  score
}
