import ./wavs { chunk, file_of, format_fields, zeros }

// The file's own size is junk, since nothing should go by it.
fn parse(chunks: [List<u8>], kind: Str = "RIFF", unread: Size = 0) -> Layout {
  file = file_of(kind, chunks, size: 0x2e2e_2e2e)
  of_wav(file.size + unread, (at, size) => file.slice(at, at + size).map(bytes => copy bytes))
}

const stereo = Format { encoding: :s16, channels: 2, rate: 48_000 }

fn stereo_chunk() -> List<u8> { chunk("fmt ", format_fields(1, 2, 16)) }

test "other chunks are skipped, with their padding" {
  expect parse([chunk("bext", "odd"), stereo_chunk(), chunk("data", zeros(12)), chunk("LIST", "x")])
    == Layout { format: stereo, start: 56, frames: 3, is_cut_short: false }
}

test "each encoding is read, from a plain fmt chunk or an extensible one" {
  (tag, bits, encoding) = each(
    (1, 8, Encoding.u8),
    (1, 16, Encoding.s16),
    (1, 20, Encoding.s24),
    (1, 24, Encoding.s24),
    (1, 32, Encoding.s32),
    (3, 32, Encoding.f32),
    (3, 64, Encoding.f64),
  )

  plain = format_fields(u16(tag), 6, u16(bits))
  extensible = concat([format_fields(0xfffe, 6, u16(bits)), zeros(8), [u8(tag)], zeros(15)])
  for fields in [plain, extensible] {
    expect parse([chunk("fmt ", fields), chunk("data", [])]).format
      == Format { encoding, channels: 6, rate: 48_000 }
  }
}

test "RF64 takes its length from ds64" {
  sizes = chunk("ds64", concat([zeros(8), u64(8 << 30).le_bytes(), zeros(12)]))
  samples = chunk("data", [], size: 0xffff_ffff)
  layout = parse([sizes, stereo_chunk(), samples], "RF64", unread: 9 << 30)
  expect layout.frames == 2 << 30 and not layout.is_cut_short
  expect parse([stereo_chunk(), samples], "RF64") fails Problem.no_long_size
}

test "a streamed file runs to its end" {
  layout = parse([stereo_chunk(), chunk("data", zeros(20), size: 0xffff_ffff)])
  expect layout.frames == 5 and not layout.is_cut_short
}

test "a file that's cut short keeps its whole frames" {
  layout = parse([stereo_chunk(), chunk("data", zeros(8), size: 400)])
  expect layout.frames == 2 and layout.is_cut_short
  expect of_raw(stereo, 10) == Layout { format: stereo, start: 0, frames: 2, is_cut_short: true }
}

test "a header that can't be used is refused, with its reason" {
  samples = chunk("data", zeros(4))
  expect parse([], "FORM") fails Problem.not_wav
  expect parse([stereo_chunk()]) fails Problem.no_samples
  expect parse([stereo_chunk(), zeros(8), samples]) fails Problem.no_samples
  expect parse([samples]) fails Problem.bad_format
  expect parse([chunk("fmt ", format_fields(1, 0, 16)), samples]) fails Problem.bad_format
  expect parse([chunk("fmt ", format_fields(7, 1, 8)), samples]) fails Problem.unsupported
  expect parse([stereo_chunk(), samples], unread: 1 << 32) fails Problem.too_long
}

fn is_stray(ending: [u8]) -> Bool {
  parse([stereo_chunk(), chunk("data", zeros(4)), copy ending]).has_stray_bytes
}

test "one byte of sound is found anywhere in a long run of zeros" {
  var ending = zeros(2 * piece_size + 1)
  expect not is_stray(ending)
  ending[each(0, piece_size - 1, piece_size, 2 * piece_size)] = 1
  expect is_stray(ending)
}

test "a chunk that's named like a tag doesn't excuse what follows it" {
  named = chunk(each("ID3 ", "TAGS"), "text")
  expect not is_stray(named) and is_stray(concat([named, "sound"]))
}

test "a tag that starts like a chunk isn't stray" {
  var tag = concat(["TAG", each("", "I", "II", "III", "IIII")])
  tag.grow_to(127, 0)
  tag.push(0xff)
  odd = chunk("LIST", "odd")
  expect not is_stray(tag) and not is_stray(odd + tag) and not is_stray(odd[..11] + tag)
}

test "only the last pad byte may be missing" {
  expect is_stray(chunk("LIST", "odd")[..11] + chunk("LIST", "even"))
}

test "a length of 0 with sound after it is no placeholder" {
  expect parse([stereo_chunk(), chunk("data", "loud", size: 0)]).has_stray_bytes
  expect not parse([stereo_chunk(), chunk("data", "loud", size: 0xffff_ffff)]).has_stray_bytes
}

test "a second recording is stray wherever it is among the chunks" {
  (name, samples) = (each("RIFF", "RF64", "BW64"), chunk("data", zeros(4)))
  second = chunk(name, concat(["WAVE", stereo_chunk(), samples]))
  var chunks: List<List<u8>> = [stereo_chunk(), chunk(name, "text"), samples, chunk("ID3 ", name)]
  expect not parse(chunks).has_stray_bytes
  chunks.insert(each(0..=4), second)
  expect parse(chunks).has_stray_bytes
}

test "a second recording is stray if it starts in place of a pad byte" {
  expect is_stray(chunk("LIST", "odd")[..11] + chunk("data", zeros(32)))
}

test "a recording's name in a tag counts for nothing" {
  expect not is_stray(concat([each("ID3", "TAG"), [u8(4)], "text", chunk("data", zeros(4))]))
}
