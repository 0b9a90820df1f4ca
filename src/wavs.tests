// Builds WAV files for the tests, whole or a chunk at a time.

// With `size`, its header gives that in place of the body's.
pub fn unpadded_chunk(name: [u8], body: [u8], size: u32? = none) -> List<u8> {
  concat([name, (size else u32(body.size)).le_bytes(), body])
}

pub fn chunk(name: [u8], body: [u8], size: u32? = none) -> List<u8> {
  unpadded_chunk(name, body, size) + zeros(body.size % 2)
}

pub fn zeros(size: Size) -> List<u8> { List.filled(size, u8(0)) }

// The body of a fmt chunk. The tag is 1 for integers and 3 for floats.
pub fn format_fields(tag: u16, channels: u16, bits: u16, rate: u32 = 48_000) -> List<u8> {
  frame_size = channels * bits.ceil_div(8)
  var fields = List<u8>()
  fields.put_le16(tag)
  fields.put_le16(channels)
  fields.put_le32(rate)
  fields.put_le32(rate * frame_size)
  fields.put_le16(frame_size)
  fields.put_le16(bits)
  fields
}

// `kind` is a name such as RIFF.
pub fn file_of(kind: Str, chunks: [List<u8>], size: u32? = none) -> List<u8> {
  unpadded_chunk(kind, concat(["WAVE", chunks.join([])]), size)
}

// Returns a file of integer samples, which ends with the last of them.
pub fn wav_of(
  samples: [u8],
  channels: u16,
  bits: u16,
  rate: u32,
  is_rf64: Bool = false,
) -> List<u8> {
  format = chunk("fmt ", format_fields(1, channels, bits, rate))
  if not is_rf64 {
    return file_of("RIFF", [format, unpadded_chunk("data", samples)])
  }

  (unknown, size) = (u32(0xffff_ffff), u64(samples.size).le_bytes())
  sizes = chunk("ds64", concat([zeros(8), size, size, zeros(4)]))
  file_of("RF64", [sizes, format, unpadded_chunk("data", samples, unknown)], unknown)
}
