// Tests sample formats, WAV headers and what may follow a WAV's samples.
import server/scenarios { CommandResult, read_file_bytes, run_command, write_file }
import ../takes { wav_bytes }
import ../wavs { chunk, unpadded_chunk, wav_of }
import ./commands { as_file, as_wav, differs, in_scene, passes, stray_message, trouble, verified }
import ./pieces { solo, stereo, with_master }

test "a float that one changed byte made huge is unmatched, and a widened copy passes"
    with scenarios {
  master = "KKP:Ysp:yAy:IBP:cBa:CHx:aCp:ZaX:"
  var wide = List<u8>()
  for bytes in master.bytes.chunks(4) {
    wide.put_le64(F64(F32.from_bits(bytes.load_le32(0))).bits())
  }

  loud_report = """
    offset: 0
    channel order: 1
    polarity: unchanged
    blocks: 1 matched, 0 ambiguous, 1 unmatched
      1    matched    frames 0-3 (0:00.000-0:00.004)
      2    unmatched  frames 4-7 (0:00.004-0:00.008) on channel 1
    """

  wide_report = """
    offset: 0
    channel order: 1
    polarity: unchanged
    blocks: 2 matched, 0 ambiguous, 0 unmatched
      1-2  matched    frames 0-7 (0:00.000-0:00.008)
    """

  in_scene(() => {
    write_file("master.raw", master)
    write_file("loud.raw", master.replace("CHx:", "CHxw"))
    write_file("wide.raw", wide)
    mono = "--channels 1 --rate 1000"
    expect run_command("card master.raw -o card --block 4 --raw f32 {mono}") == CommandResult {
      stdout: "1 channel at 1000 Hz, 8 frames in 2 blocks: the card is 68 bytes\n",
    }

    expect run_command("verify card loud.raw --raw f32 {mono}") == differs(loud_report)
    expect run_command("verify card wide.raw --raw f64 {mono}") == passes(wide_report)
  })
}

test "a fmt chunk that's too short, has no rate or has the wrong frame size is refused"
    with scenarios {
  (at, bytes) = each((16, [u8(14), 0]), (24, [u8(0), 0]), (32, [u8(6), 0]))
  file = wav_bytes(stereo())
  expect verified(as_wav(stereo()), as_file(concat([file[..at], bytes, file[at + 2..]])), block: 20)
    == trouble("take.wav: its fmt chunk is missing or damaged")
}

fn mono_wav(samples: [u8], is_rf64: Bool = false) -> List<u8> {
  wav_of(samples, 1, 8, 8000, is_rf64)
}

test "sound beyond the header's length gets no card and doesn't pass, but tags do" with scenarios {
  start = mono_wav("ABCDEFGHIJKLMNOP")
  tags = concat([chunk("LIST", "INFO"), "ID3", [u8(4), 0, 0, 0, 0, 0, 4, 0, 0, 0, 0]])
  report = """
    file: stray bytes after its samples
    offset: 0
    channel order: 1
    polarity: unchanged
    blocks: 2 matched, 0 ambiguous, 0 unmatched
      1-2  matched    frames 0-15 (0:00.000-0:00.002)
    """

  in_scene(() => {
    write_file("long.wav", concat([start, "QRSTUVWXYZabcdef"]))
    write_file("tagged.wav", start + tags)
    expect run_command("card long.wav -o card --block 8") == trouble("long.wav: {stray_message}")
    expect read_file_bytes("card") is none
    expect run_command("card tagged.wav -o card --block 8") == CommandResult {
      stdout: "1 channel at 8000 Hz, 16 frames in 2 blocks: the card is 68 bytes\n",
    }

    expect run_command("verify card long.wav") == differs(report)
  })
}

test "a length that ends in the middle of a frame leaves a file cut short, with stray bytes"
    with scenarios {
  var file = wav_bytes(stereo())
  file[40] -= 6
  expect verified(as_wav(stereo()), as_file(file), block: 20).stdout.starts_with(
    "verdict: differs\nfile: cut short\nfile: stray bytes after its samples\noffset: 0\n"
  )
  with_master(() => {
    write_file("long.wav", file)
    expect run_command("card long.wav -o a") == trouble("long.wav: {stray_message}")
  })
}

test "a WAV with a second recording in it doesn't pass, and gets no card" with scenarios {
  (master, other) = (wav_of(solo, 1, 16, 50), wav_of("h0b0x0d0o0f0u0a0", 1, 16, 50))
  report = """
    file: stray bytes after its samples
    offset: 0
    channel order: 1
    polarity: unchanged
    blocks: 7 matched, 0 ambiguous, 0 unmatched
      1-7  matched    frames 0-27 (0:00.000-0:00.560)
    """

  in_scene(() => {
    write_file("mono.wav", master)
    write_file("joined.wav", concat([master, chunk("LIST", "INFOdata"), other]))
    write_file("twice.wav", concat([other, chunk("data", solo[..16])]))
    expect run_command("card mono.wav -o card --block 4") == CommandResult {
      stdout: "1 channel at 50 Hz, 28 frames in 7 blocks: the card is 108 bytes\n",
    }

    expect run_command("verify card joined.wav") == differs(report)
    expect run_command("card twice.wav -o a --block 4") == trouble("twice.wav: {stray_message}")
  })
}

type Printable = u8 where 0x20 <= it <= 0x7e
type Container = riff | rf64 | bw64

type Chunk =
  | other([Printable; 4], List<u8>)
  | quoting(Container)    // a list that has a whole WAV inside it
  | recording(Container)  // a whole WAV
  | samples(List<u8>)

fn Chunk.parts(self) -> (List<u8>, List<u8>) {
  match self {
    :other(name, body) => (concat([name]), copy body)
    :quoting(kind) => (concat(["LIST"]), concat([kind.name.upper_ascii(), mono_wav("abc")[4..]]))
    :recording(kind) => (concat([kind.name.upper_ascii()]), copy mono_wav("abc")[8..])
    :samples(body) => (concat(["data"]), copy body)
  }
}

fn Chunk.is_sound(self) -> Bool {
  ["RIFF", "RF64", "BW64", "data"].any(name => @parts().0 == name.bytes)
}

type Chunks = List<Chunk> where it.size <= 3

// What a file may end with, after its last whole chunk.
table Ending     | is_stray: Bool {
  nothing        | false
  zeros          | false
  id3            | false
  tag            | false
  sound          | true
  sound_in_zeros | true
  part_of_header | true
  part_of_chunk  | true
  bad_name       | true
}

fn Ending.bytes(self, size: u8) -> List<u8> {
  (zeros, sound) = (List.filled(size, u8(0)), List.filled(Int(size) + 1, u8(0x85)))
  match self {
    :nothing => []
    :zeros => zeros
    :id3 => concat(["ID3", sound])
    :tag => concat(["TAG", sound])
    :sound => sound
    :sound_in_zeros => concat([zeros, [u8(1)], zeros])
    :part_of_header => copy concat(["LIST", [u8(0); 4]])[..1 + size % 7]
    :part_of_chunk => unpadded_chunk("LIST", zeros, u32(size) + 1)
    :bad_name => {
      var misnamed = unpadded_chunk("LIST", zeros)
      misnamed[size % 4] = if size % 8 < 4 { 0x1f } else { 0x7f }
      misnamed
    }
  }
}

test "a WAV gets a card, and passes, exactly if nothing after its samples is stray" (
  is_rf64: Bool,
  is_odd: Bool,
  chunks: Chunks,
  pads_sound: Bool,
  has_last_pad: Bool,
  ending: Ending,
  size: u8,
) with scenarios {
  bare = mono_wav(if is_odd { "ABCDE" } else { "ABCDEF" }, is_rf64)
  var file = copy bare
  for added in chunks {
    (name, body) = added.parts()
    if pads_sound or not added.is_sound() { file.grow_to(file.size.round_up(2), 0) }
    file.append(unpadded_chunk(name, body))
  }

  // Without the pad byte, the first stray one would be taken for it.
  if has_last_pad or ending.is_stray { file.grow_to(file.size.round_up(2), 0) }
  file.append(ending.bytes(size))
  in_scene(() => {
    write_file("bare.wav", bare)
    write_file("take.wav", file)
    expect run_command("card bare.wav -o bare.card").exit_code == 0
    made = run_command("card take.wav -o take.card")
    passed = run_command("verify bare.card bare.wav")
    outcome = run_command("verify bare.card take.wav")
    if ending.is_stray or chunks.any(added => added.is_sound()) {
      expect made == trouble("take.wav: {stray_message}") and read_file_bytes("take.card") is none
      rest = passed.stdout.trim_prefix("verdict: sample-exact\n").trim_end()
      expect outcome == differs("file: stray bytes after its samples\n{rest}")
    } else {
      expect made.exit_code == 0 and read_file_bytes("take.card") == read_file_bytes("bare.card")
      expect outcome.exit_code == 0 and outcome == passed
    }
  })
}
