// The bytes in the chip's memory. Numbers are little-endian, and times are counted in the
// recording's samples.
//
//   header        "CHUF", the version (u8), the sample rate (u32), the length (u32), and how many
//                 examples (u16), passages (u32) and cues (u32) there are
//   each example  a sound
//   each passage  its start (u32), and a sound
//   each cue      the time since the last cue or the beginning (LEB128), its example (u8) and its
//                 gain (u8)
//   checksum      the CRC-32 of all of the above (u32)
//
// A sound is its length (u32), its stride (u8), and a mu-law code for each stride that it begins.
must not panic

import crc
import cursor { Cursor }
import leb128
import ./audio { Rate, Samples }
import ./chip { Chip, Cue, Passage, Sound, Stride }

const magic = "CHUF"
const version = 1

// The header and the checksum.
pub const frame_size = 27

pub fn example_size(length: Samples, stride: Stride) -> Size { 5 + length.ceil_div(stride) }
pub fn passage_size(sound: Sound) -> Size { 9 + sound.codes.size }

// How many bytes the image of a chip has.
pub spec fn size_of(contents: Chip) -> Int {
  frame_size
    + contents.examples.sum(sound => 5 + sound.codes.size)
    + contents.passages.sum(passage => 9 + passage.sound.codes.size)
    + size_of_cues(contents.score.map(cue => Int(cue.start)), contents.score.size)
}

// How many bytes the first `count` cues with these starts have.
pub spec fn size_of_cues(starts: [Int], count: Int) -> Int {
  if not (0 < count <= starts.size) { return 0 }
  gap = starts[count - 1] - if count == 1 { 0 } else { starts[count - 2] }
  size_of_cues(starts, count - 1) + 2 + leb128.encoding(max(gap, 0)).size
}

// The bytes that cues with these starts take, whichever examples and gains they get.
pub fn score_size(starts: [Samples]) -> Size {
  claim result == size_of_cues(starts, starts.size)

  var size = 0, previous = 0
  for start in starts {
    size += 2 + varint_size(start - previous)
    previous = start
  }

  size
}

table varint_size(n: Int) -> Size {
  ..0x80        => 1
  ..0x4000      => 2
  ..0x20_0000   => 3
  ..0x1000_0000 => 4
  else          => 5
}

pub fn encode(contents: Chip) -> List<u8> {
  claim result.size == size_of(contents)

  var out = copy magic.bytes
  out.push(version)
  out.put_le32(u32(contents.rate))
  out.put_le32(u32(contents.length))
  out.put_le16(u16(contents.examples.size))
  out.put_le32(u32(contents.passages.size))
  out.put_le32(u32(contents.score.size))
  for example in contents.examples { put_sound(edit out, example) }
  for passage in contents.passages {
    out.put_le32(u32(passage.start))
    put_sound(edit out, passage.sound)
  }

  put_score(edit out, contents.score)
  out.put_le32(crc.crc32(0, out))
  out
}

fn put_sound(edit out: List<u8>, sound: Sound) {
  claim out.size == old out.size + 5 + sound.codes.size

  out.put_le32(u32(sound.length))
  out.push(u8(sound.stride))
  out.extend(sound.codes)
}

fn put_score(edit out: List<u8>, score: [Cue]) {
  proved require every i in 1..score.size { score[i - 1].start < score[i].start }

  claim out.size == old out.size + size_of_cues(score.map(cue => Int(cue.start)), score.size)

  for i, cue in score {
    leb128.put(edit out, u64(cue.start - if i == 0 { 0 } else { score[i - 1].start }))
    out.extend([cue.example, cue.gain])
  }
}

pub table Problem | message: Str {
  not_an_image    | "it isn't a chip image"
  unknown_version | "the image is for another version of the chip"
  bad_checksum    | "the image is damaged or cut short"
  malformed       | "the image's bank or score is impossible"
}

// Whether these are the first bytes of an image, which may be damaged.
pub fn has_magic(head: [u8]) -> Bool { head.starts_with(magic) }

pub fn decode(bytes: [u8]) -> Chip fails Problem {
  if not has_magic(bytes) { fail :not_an_image }
  if bytes.size < frame_size { fail :bad_checksum }
  if bytes[magic.size] != version { fail :unknown_version }
  end = bytes.size - 4
  if crc.crc32(0, bytes[..end]) != bytes.load_le32(end) { fail :bad_checksum }
  read_chip(bytes[magic.size + 1..end]) catch cursor.Error(_) { fail :malformed }
}

fn read_chip(bytes: [u8]) -> Chip {
  var input = cursor.new(bytes)
  rate = Rate.of(input.le32()) else fail Problem.malformed
  length = Int(input.le32())
  (example_count, passage_count, cue_count) = (input.le16(), input.le32(), input.le32())

  var examples = List<Sound>(), passages = List<Passage>(), score = List<Cue>()
  for _ in 0..example_count { examples.push(read_sound(edit input)) }
  for _ in 0..passage_count {
    passages.push(Passage { start: input.le32(), sound: read_sound(edit input) })
  }

  var start: Samples = 0
  for _ in 0..cue_count {
    gap = Samples.of(input.varint()) else fail Problem.malformed
    start = Samples.of(start + gap) else fail Problem.malformed
    score.push(Cue { start, example: input.u8(), gain: input.u8() })
  }

  if not input.is_at_end()
      or examples.size > chip.max_examples
      or not chip.passages_fit(passages, length)
      or not chip.cues_fit(score, examples.size, length) {
    fail Problem.malformed
  }

  Chip { rate, length, examples, passages, score }
}

fn read_sound(edit input: Cursor) -> Sound {
  length = Int(input.le32())
  stride = Stride.of(input.u8()) else fail Problem.malformed
  if length == 0 { fail Problem.malformed }
  Sound { length, stride, codes: input.bytes(length.ceil_div(stride)) }
}
