// Reads the common kinds of WAV file, and writes 16-bit mono ones.
must not panic

import ./audio { Rate, Recording }

pub table Problem  | message: Str {
  not_wav          | "it isn't a WAV file"
  truncated        | "the WAV file is cut short"
  overlong         | "the WAV file holds more than its header says"
  bad_header       | "the WAV file's header is damaged"
  unknown_encoding | "its samples aren't PCM of 8 to 32 bits, or floats of 32 or 64"
  bad_rate         | "its sample rate isn't from 1,000 to 1,000,000 Hz"
  not_a_number     | "one of its samples isn't a number"
}

type Encoding = pcm8 | pcm16 | pcm24 | pcm32 | float32 | float64
type Channels = Int where 1 <= it <= 0xffff
type Format { encoding: Encoding, channels: Channels, rate: Rate }

const pcm_tag = 1
const float_tag = 3
const extensible_tag = 0xfffe

// A program that writes to a pipe can't go back to fill in a size, so it leaves this.
const unknown_size = 0xffff_ffff

// Programs that label music add these to a file's end, outside any chunk.
const tags: List<Text> = ["ID3", "TAG", "APETAGEX"]

// Mixes the channels down to one, with 16 bits a sample.
pub fn decode(file: [u8]) -> Recording fails Problem {
  if not file.starts_with("RIFF") or file.slice(8, 12) != "WAVE".bytes { fail :not_wav }

  var format: Format? = none, rest = file[12..]
  loop {
    size = Int(rest.le32(4) else fail :truncated)
    name = rest[..4]
    is_open_ended = name == "data".bytes and size == unknown_size
    body = (if is_open_ended { rest[8..] } else { rest.slice(8, 8 + size) else fail :truncated })
    if name == "data".bytes {
      // A recorder that loses power leaves a size that's too small, as does one that passes 4 GB.
      if not has_no_sound(rest[8 + body.size..], size) { fail :overlong }
      return read_samples(body, format else fail :bad_header)
    }

    if name == "fmt ".bytes { format = read_format(body) }

    // Chunks are padded to an even size.
    rest = rest.slice(8 + size + size % 2, rest.size) else fail :truncated
  }
}

// Whether the bytes after a chunk of that size are only whole chunks, and then a tag or zeros.
fn has_no_sound(bytes: [u8], size_before: Int) -> Bool {
  var rest = bytes, size = size_before
  loop {
    // Not every program pads a chunk to an even size.
    if size % 2 == 1 and rest.size > 0 and not rest[0].is_letter() { rest = rest[1..] }
    if rest.all(byte => byte == 0) or tags.any(tag => rest.starts_with(tag)) { return true }

    size = Int(rest.le32(4) else return false)
    if not rest[..4].all(byte => byte is ' '..='~') { return false }
    rest = rest.slice(8 + size, rest.size) else return false
  }
}

fn read_format(chunk: [u8]) -> Format fails Problem {
  if chunk.size < 16 { fail :bad_header }
  var tag = chunk.load_le16(0)
  if tag == extensible_tag { tag = chunk.le16(24) else fail :bad_header }

  // A sample of 12 or 20 bits, say, is stored in the top of whole bytes.
  bits = Int(chunk.load_le16(14)).round_up(8)
  encoding: Encoding = match (tag, bits) {
    (wav.pcm_tag, 8) => :pcm8
    (wav.pcm_tag, 16) => :pcm16
    (wav.pcm_tag, 24) => :pcm24
    (wav.pcm_tag, 32) => :pcm32
    (wav.float_tag, 32) => :float32
    (wav.float_tag, 64) => :float64
    else => fail :unknown_encoding
  }

  channels = Channels.of(chunk.load_le16(2)) else fail :bad_header
  if chunk.load_le16(12) != channels * bits / 8 { fail :bad_header }
  Format { encoding, channels, rate: Rate.of(chunk.load_le32(4)) else fail :bad_rate }
}

fn read_samples(bytes: [u8], format: Format) -> Recording fails Problem {
  if bytes.size > 0xffff_ffff { fail :bad_header }
  channels = format.channels
  samples = match format.encoding {
    :pcm8 => mix_down<1>(bytes, channels, b => i16((Int(b[0]) - 128) * audio.eight_bit_step))
    :pcm16 => mix_down<2>(bytes, channels, b => i16.wrap(b.load_le16(0)))
    :pcm24 => mix_down<3>(bytes, channels, b => i16.wrap(b.load_le16(1)))
    :pcm32 => mix_down<4>(bytes, channels, b => i16.wrap(b.load_le16(2)))
    :float32 => mix_down<4>(bytes, channels, b => from_float(F32.from_bits(b.load_le32(0))))
    :float64 => mix_down<8>(bytes, channels, b => from_float(F64.from_bits(b.load_le64(0))))
  }

  Recording { rate: format.rate, samples, was_eight_bit: format.encoding == :pcm8 }
}

// Returns the mean of each frame's samples, which have `width` bytes each.
inline fn mix_down<width>(
  bytes: [u8],
  channels: Channels,
  read: fn([u8; width]) -> i16 fails Problem,
) -> List<i16> fails Problem {
  require 1 <= width <= 8

  // Nearly every file is mono or stereo, and a constant count makes the loop much faster.
  match channels {
    1 => mean_of_frames<width>(bytes, 1, read)
    2 => mean_of_frames<width>(bytes, 2, read)
    else => mean_of_frames<width>(bytes, channels, read)
  }
}

inline fn mean_of_frames<width>(
  bytes: [u8],
  channels: Channels,
  read: fn([u8; width]) -> i16 fails Problem,
) -> List<i16> fails Problem {
  require 1 <= width <= 8

  frame_size = channels * width
  if bytes.size % frame_size != 0 { fail :truncated }
  var samples = List.filled(bytes.size / frame_size, i16(0))
  for i, edit sample in samples {
    frame = bytes[i * frame_size..(i + 1) * frame_size]
    var total = 0
    for channel in 0..channels {
      var one = [u8(0); width]
      one.copy_from(frame[channel * width..(channel + 1) * width])
      total += read(one)
    }

    sample = i16(total / channels)
  }

  samples
}

// A float may go past full scale, and is then clipped.
fn from_float(value: F64) -> i16 fails Problem {
  if value.is_nan() { fail :not_a_number }
  i16((value * 32_768.0).to_int_clamped(-32_768, 32_767))
}

pub const header_size = 70

// The most samples that fit in a 16-bit file, whose size after its first 8 bytes has to fit a u32.
pub const max_length = (0xffff_ffff - (header_size - 8)) / 2
pub type Length = Int where 0 <= it <= max_length

// Returns the start of a 16-bit mono file, which that many samples have to follow.
pub fn header(rate: Rate, length: Length) -> List<u8> {
  var out = copy "RIFF".bytes
  out.put_le32(u32(header_size - 8 + 2 * length))
  out.extend("WAVEfmt ")
  out.put_le32(16)
  out.put_le16(pcm_tag)
  out.put_le16(1)  // channels
  out.put_le32(u32(rate))
  out.put_le32(u32(2 * rate))  // bytes per second
  out.put_le16(2)              // bytes per frame
  out.put_le16(16)             // bits per sample

  // Naming the software that made the file is what tells it from a recording.
  out.extend("LIST")
  out.put_le32(18)
  out.extend("INFOISFT")
  out.put_le32(6)
  out.extend("chuff\0")

  out.extend("data")
  out.put_le32(u32(2 * length))
  out
}

// Whether a file of this size, with these first bytes, has just the header that `header` would give
// it. The name isn't enough, since an editor may keep that when it saves something else there.
pub fn is_own_file(head: [u8], size: Size) -> Bool {
  rate = Rate.of(head.le32(24) else return false) else return false
  length = Length.of((size - header_size) / 2) else return false
  size == header_size + 2 * length and head.starts_with(header(rate, length))
}

pub fn sample_bytes(samples: [i16]) -> List<u8> {
  claim result.size == 2 * samples.size
  claim every i, sample in samples { result.le16(2 * i) == u16.wrap(sample) }

  var out = List.filled(2 * samples.size, u8(0))
  for i, sample in samples { out.store_le16(2 * i, u16.wrap(sample)) }
  out
}
