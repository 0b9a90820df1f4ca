// Finds the samples in a WAV, RF64 or headerless file.
import ./samples { Encoding }

// These are the ranges of a WAV header's fields.
pub type Channels = Int where 1 <= it <= 0xffff
pub type Rate = Int where 1 <= it <= 0xffff_ffff

pub data Format { encoding: Encoding, channels: Channels, rate: Rate }

pub data Layout {
  format: Format,
  start: Size,  // in bytes
  frames: Size,  // whole frames that the file really has
  is_cut_short: Bool,  // It ends in the middle of a frame, or before its header says it does.
  has_stray_bytes: Bool = false,  // It may have sound that its header left out.
}

pub table Problem | message: Str {
  not_wav         | "it isn't a WAV file (for headerless samples, use --raw)"
  no_samples      | "it has no data chunk"
  bad_format      | "its fmt chunk is missing or damaged"
  unsupported     | "its samples aren't 8 to 32-bit integers, or 32 or 64-bit floats"
  no_long_size    | "its ds64 chunk is missing or damaged"
  too_long        | "it's over 4 GiB but isn't RF64, so its header can't give its length"
}

// RF64 puts this in place of a size, and so does a writer that can't go back to fill one in.
const unknown_size = 0xffff_ffff

// An ID3v1 tag, which begins TAG, always has this size.
const old_tag_size = 128

// This many bytes are read at a time, to see if they're all zero.
const piece_size = 1 << 16

const extensible_tag = 0xfffe
const extensible_format_size = 40

pub fn Format.frame_size(self) -> Int {
  claim 1 <= result <= 8 * 0xffff

  @encoding.size * @channels
}

pub fn of_raw(format: Format, file_size: Size) -> Layout {
  of_span(format, 0, u64(file_size), file_size)
}

fn of_span(format: Format, start: Size, declared: u64, available: Size) -> Layout {
  size = if declared > available { available } else { Size(declared) }
  is_cut_short = declared > available or size % format.frame_size() != 0
  Layout { format, start, frames: size / format.frame_size(), is_cut_short }
}

// `read(at, size)` returns those bytes of the file, or none if it ends first.
pub fn of_wav<E>(file_size: Size, read: fn(Int, Int) -> List<u8>? fails E) -> Layout {
  // No header can crash this, or place samples beyond the end of the file.
  claim never panics
  claim if succeeds {
    result.start + result.frames * result.format.frame_size() <= file_size
  }

  header = read(0, 12) else fail Problem.not_wav
  if not (is_container(header) and header.ends_with("WAVE")) { fail Problem.not_wav }
  is_long = not header.starts_with("RIFF")
  var format: Format? = none, long_size: u64? = none, has_other_wav = false, at = 12
  while at <= file_size - 8 {
    chunk = read(at, 8) else fail Problem.no_samples
    size = chunk.le32(4) else fail Problem.no_samples
    body = at + 8
    if chunk.starts_with("fmt ") {
      fields = read(body, min(Int(size), extensible_format_size)) else fail Problem.bad_format
      format = parse_format(fields)
    } else if chunk.starts_with("ds64") {
      long_size = read(body, min(Int(size), 16))?.le64(8)
    } else if chunk.starts_with("data") {
      available = file_size - body
      declared: u64 = if size != unknown_size {
        if not is_long and available > unknown_size { fail Problem.too_long }
        size
      } else if is_long {
        long_size else fail Problem.no_long_size
      } else {
        u64(available)
      }

      found = of_span(format else fail Problem.bad_format, body, declared, available)
      is_clean = declared >= available or ends_cleanly(file_size, body + Size(declared), read)
      return Layout { ..found, has_stray_bytes: has_other_wav or not is_clean }
    } else if is_container(chunk) {
      if read(body, 4) is some(form) and form.starts_with("WAVE") { has_other_wav = true }
    } else if chunk.le32(0) == 0 {
      break  // Don't walk through gigabytes that were reserved and never written.
    }

    at = body + size + size % 2
  }

  fail Problem.no_samples
}

fn is_container(bytes: [u8]) -> Bool {
  bytes.starts_with("RIFF") or bytes.starts_with("RF64") or bytes.starts_with("BW64")
}

fn is_recording(bytes: [u8]) -> Bool { is_container(bytes) or bytes.starts_with("data") }

// Whether the data chunk is followed by whole chunks that aren't recordings, and then by nothing
// but zeros or a tag. Chunks start at even positions, so one that ends at an odd one has a pad
// byte, unless it's the last.
fn ends_cleanly<E>(
  file_size: Size,
  data_end: Size,
  read: fn(Int, Int) -> List<u8>? fails E,
) -> Bool {
  var end = data_end
  while end + end % 2 < file_size {
    at = end + end % 2
    unpadded = read(end, min(at + 8, file_size) - end) else return false
    next = unpadded[at - end..]
    if is_recording(next) or is_recording(unpadded) { return false }

    // With a very short title, such a tag would start like a chunk.
    if file_size - at == old_tag_size and next.starts_with("TAG") { return true }
    if file_size - end == old_tag_size and unpadded.starts_with("TAG") { return true }

    size = chunk_size(next, file_size - at)
      else return is_tag(next) or is_tag(unpadded) or are_zeros(at, file_size, read)

    end = at + 8 + size
  }

  true
}

// Returns the size that this header gives, if it's that of a whole chunk in this many bytes.
fn chunk_size(header: [u8], available: Size) -> u32? {
  size = try header.le32(4)
  if header[..4].all(byte => byte is ' '..='~') and size <= available - 8 { size } else { none }
}

fn is_tag(bytes: [u8]) -> Bool { bytes.starts_with("ID3") or bytes.starts_with("TAG") }

fn are_zeros<E>(start: Size, end: Size, read: fn(Int, Int) -> List<u8>? fails E) -> Bool {
  for at in start..end by piece_size {
    piece = read(at, min(piece_size, end - at)) else return false
    if piece.any(byte => byte != 0) { return false }
  }

  true
}

fn parse_format(fields: [u8]) -> Format {
  if fields.size < 16 { fail Problem.bad_format }
  var tag = fields.load_le16(0)
  if tag == extensible_tag { tag = fields.le16(24) else fail Problem.bad_format }
  channels = Channels.of(fields.load_le16(2)) else fail Problem.bad_format
  rate = Rate.of(fields.load_le32(4)) else fail Problem.bad_format
  sample_size = Int(fields.load_le16(14)).ceil_div(8)
  encoding = encoding_of(tag, sample_size) else fail Problem.unsupported
  format = Format { encoding, channels, rate }
  if fields.load_le16(12) != format.frame_size() { fail Problem.bad_format }
  format
}

// The tag is 1 for integers and 3 for floats.
table encoding_of(tag: u16, sample_size: Int) -> Encoding? {
  1 | 1 => :u8
  1 | 2 => :s16
  1 | 3 => :s24
  1 | 4 => :s32
  3 | 4 => :f32
  3 | 8 => :f64
  _ | _ => none
}
