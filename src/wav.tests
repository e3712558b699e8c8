import random

fn chunk(name: Str, body: [u8]) -> List<u8> {
  concat([name, u32(body.size).le_bytes(), body, List.filled(body.size % 2, u8(0))])
}

fn format_body(tag: u16, channels: u16, bits: u16, rate: u32 = 8000) -> List<u8> {
  var body = List<u8>()
  body.put_le16(tag)
  body.put_le16(channels)
  body.put_le32(rate)
  body.put_le32(0)
  body.put_le16(channels * bits.ceil_div(8))
  body.put_le16(bits)
  body
}

fn riff(chunks: [List<u8>]) -> List<u8> { concat(["RIFF....WAVE", chunks.flat_map(c => c)]) }

// A mono file as a recorder would write it, with nothing to say that it came from chuff.
pub fn pcm_file(rate: Int, bits: u16, bytes: [u8]) -> List<u8> {
  var format = format_body(1, 1, bits, u32(rate))
  format.store_le32(8, u32(rate * bits / 8))  // bytes per second
  chunk("RIFF", concat(["WAVE", chunk("fmt ", format), chunk("data", bytes)]))
}

pub fn file_of(recording: Recording) -> List<u8> {
  pcm_file(recording.rate, 16, sample_bytes(recording.samples))
}

fn samples_of(format: [u8], bytes: [u8]) -> List<i16> {
  decode(riff([chunk("fmt ", format), chunk("data", bytes)])).samples
}

test "reads back what it wrote" (rate: Rate, samples: List<i16>) {
  expect decode(header(rate, samples.size) + sample_bytes(samples)) == Recording { rate, samples }
}

test "each encoding is scaled to 16 bits" {
  expect samples_of(format_body(1, 1, 8), [0, 128, 255]) == [-32_768, 0, 32_512]
  expect samples_of(format_body(1, 1, 24), [9, 0x34, 0x12, 0, 0, 0x80]) == [0x1234, -32_768]
  expect samples_of(format_body(1, 1, 32), [9, 9, 0xfe, 0xff]) == [-2]
  expect samples_of(format_body(3, 1, 32), F32(-0.5).bits().le_bytes()) == [-16_384]
  expect samples_of(format_body(3, 1, 64), F64(7.0).bits().le_bytes()) == [32_767]

  extensible = format_body(0xfffe, 1, 16) + [22, 0, 16, 0, 4, 0, 0, 0, 1, 0]
  expect samples_of(extensible, [5, 0]) == [5]
}

test "PCM of any depth from 8 to 32 bits is read from the top of its bytes" {
  bits = each(8..=32)
  half_scale = List.filled(bits.ceil_div(8) - 1, u8(0)) + [if bits == 8 { 0xc0 } else { 0x40 }]
  expect samples_of(format_body(1, 2, u16(bits)), half_scale + half_scale) == [16_384]
}

test "channels are averaged" {
  expect samples_of(format_body(1, 2, 16), sample_bytes([10, 20, 32_767, 32_767])) == [15, 32_767]
  expect samples_of(format_body(1, 3, 16), sample_bytes([-3, -6, -9])) == [-6]
}

test "other chunks are skipped, and the data's size may be unknown" {
  format = chunk("fmt ", format_body(1, 1, 16))
  expect decode(riff([chunk("LIST", "odd"), format, chunk("data", [7, 0])])).samples == [7]
  expect decode(riff([format, concat(["data", [255, 255, 255, 255, 7, 0]])])).samples == [7]
}

test "no sound is left unread, whatever size the header gives" {
  format = format_body(1, each(u16(1), 3), each(u16(8), 16, 24, 32))
  var rng = random.new(1)
  sound = List.filled_by(41 * Int(format.load_le16(12)), _ => u8(1 + rng.below(255)))
  for size in 0..=sound.size {
    file = riff([chunk("fmt ", format), concat(["data", u32(size).le_bytes(), sound])])
    count = decode(file).samples.size catch _ { -1 }
    expect count == if size == sound.size { 41 } else { -1 }
  }
}

test "chunks, a tag or zeros may follow the samples, with or without padding" {
  start = riff([chunk("fmt ", format_body(1, 1, 8)), chunk("data", [129])[..each(9, 10)]])
  chunks = concat([chunk("LIST", "odd")[..each(11, 12)], chunk("cue ", [0, 0, 0, 0])])
  for ending in ["", "\0\0\0", "ID3 tag", "TAG of a title", "APETAGEX tag"] {
    expect decode(concat([start, ending])).samples == [256]
    expect decode(concat([start, chunks, ending])).samples == [256]
  }
}

test "a file that can't be used is refused, with the reason" {
  expect decode("ID3") fails :not_wav
  expect decode(riff([chunk("data", [0, 0])])) fails :bad_header
  expect samples_of(format_body(1, 0, 16), []) fails :bad_header
  expect samples_of(format_body(2, 1, 4), []) fails :unknown_encoding
  expect samples_of(format_body(1, 1, 16, rate: 999), []) fails :bad_rate
  expect samples_of(format_body(1, 2, 16), [0, 0]) fails :truncated
  expect samples_of(format_body(3, 1, 32), [0, 0, 0xc0, 0x7f]) fails :not_a_number

  file = header(8000, 2) + sample_bytes([1, 2])
  for size in 12..file.size { expect decode(file[..size]) fails :truncated }
}

test "a file with the wrong kind or frame size is refused" {
  var file = header(8000, 2) + sample_bytes([1, 2])
  expect decode(concat([file[..8], "AVI ", file[12..]])) fails :not_wav

  file.store_le16(32, each(u16(0), 1, 4))
  expect decode(file) fails :bad_header
}

test "the header, worked by hand" {
  expect header(8000, 3) == concat([
    "RIFF",
    [68, 0, 0, 0],
    "WAVE",
    chunk("fmt ", [1, 0, 1, 0, 0x40, 0x1f, 0, 0, 0x80, 0x3e, 0, 0, 2, 0, 16, 0]),
    chunk("LIST", concat(["INFO", chunk("ISFT", "chuff\0")])),
    "data",
    [6, 0, 0, 0],
  ])

  expect header(8000, max_length).le32(4) == 0xffff_fffe
}

test "a file is its own only with the very header and size that it wrote" (
  rate: Rate,
  length: Length,
) {
  (head, size) = (header(rate, length), header_size + 2 * length)
  expect head.size == header_size and is_own_file(head, size)
  expect [-2, -1, 1, 2].all(more => not is_own_file(head, size + more))
  for at in 0..head.size {
    var changed = copy head
    changed[at] ^= 1
    expect not is_own_file(changed, size) and not is_own_file(head[..at], at)
  }
}
