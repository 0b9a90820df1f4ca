// These tests run the real main on a simulated machine.
import server/scenarios { CommandResult, check_all_or_nothing, check_concurrent }
import server/scenarios { read_file_bytes, run_command, write_file }
import ./takes { inverted, looped, noise, raw_bytes, silence, wav_bytes }
import ./wavs { chunk, unpadded_chunk, wav_of }

fn stereo() -> List<List<Int>> { [noise(1, 100), noise(2, 100)] }

fn in_scene(scene: fn()) { scenarios.run(main, autostart: false, scene) }

fn with_master(scene: fn()) {
  in_scene(() => {
    write_file("master.wav", wav_bytes(stereo()))
    scene()
  })
}

fn trouble(message: Str) -> CommandResult {
  CommandResult { exit_code: 2, stderr: "soundproof: {message}\n" }
}

test "a card depends on the samples, and not on their container" with scenarios {
  with_master(() => {
    expect run_command("card master.wav -o a --block 20") == CommandResult {
      stdout: "2 channels at 1000 Hz, 100 frames in 5 blocks: the card is 132 bytes\n",
    }

    write_file("master.raw", raw_bytes(stereo()))
    expect run_command(
      "card master.raw -o b --block 20 --raw s16 --channels 2 --rate 1000"
    ).exit_code == 0
    expect read_file_bytes("a") == read_file_bytes("b")
  })
}

test "a card never replaces a file" with scenarios {
  with_master(() => {
    expect run_command("card master.wav -o master.wav") == trouble("master.wav: it already exists")
    expect read_file_bytes("master.wav") == wav_bytes(stereo())
  })
}

test "a master or an option that can't be used is refused, and no card is saved" with scenarios {
  with_master(() => {
    write_file("short.wav", wav_bytes(stereo())[..200])
    write_file("empty.wav", wav_bytes([[]]))
    write_file("text", "hello")
    expect run_command("card x -o a") == trouble("x: no such file or folder")
    expect run_command("card short.wav -o a")
      == trouble("short.wav: it's cut short, so it can't serve as a master")
    expect run_command("card empty.wav -o a") == trouble("empty.wav: it has no samples")
    expect run_command("card text -o a")
      == trouble("text: it isn't a WAV file (for headerless samples, use --raw)")
    expect run_command("card text -o a --raw s16").stderr.contains("go together")
    expect run_command("card master.wav -o a --block 0").exit_code == 2
    expect read_file_bytes("a") is none
  })
}

test "help is printed, and a mistake in the arguments points to it" with scenarios {
  with_master(() => {
    help = run_command(each("--help", "card -h", "help verify"))
    expect help.exit_code == 0 and help.stdout.starts_with("usage: soundproof ")
    expect run_command("--bad") == trouble("unknown option --bad (see --help)")
  })
}

test "of two cards saved under one name at once, one is kept whole" with scenarios {
  with_master(() => check_concurrent("card master.wav -o a", "card master.wav -o a --block 20"))
}

test "whatever fails, the card is whole or absent" with scenarios {
  with_master(() => check_all_or_nothing("card master.wav -o a"))
}

// Files to save, and the arguments that give some of them to a command.
data Given { files: List<(Text, List<u8>)>, arguments: Text }

fn Given.save(self) {
  for (name, bytes) in @files { write_file(name, bytes) }
}

fn as_file(bytes: [u8]) -> Given {
  Given { files: [("take.wav", copy bytes)], arguments: "take.wav" }
}

fn as_wav(channels: [List<Int>]) -> Given { as_file(wav_bytes(channels)) }

fn as_raw(channels: [List<Int>], rate: Int = 1000) -> Given { as_raw_set([copy channels], rate) }

// The files are named from 1.raw on, and each has to have as many channels as the first.
fn as_raw_set(set: [List<List<Int>>], rate: Int = 1000) -> Given {
  files = List.filled_by(set.size, i => ("{i + 1}.raw", raw_bytes(set[i])))
  names = files.map(((name, _)) => copy name).join(" ")
  Given { files, arguments: "{names} --raw s16 --rate {rate} --channels {set[0].size}" }
}

// Makes the master's card, and verifies the transfer against it.
fn verified(master: Given, transfer: Given, block: Int = 4, options: Str = "") -> CommandResult {
  var outcome = CommandResult {}
  in_scene(() => {
    master.save()
    expect run_command("card {master.arguments} -o card --block {block}").exit_code == 0
    transfer.save()
    outcome = run_command("verify card {transfer.arguments} {options}")
  })

  outcome
}

fn passes(report: Str) -> CommandResult {
  CommandResult { stdout: "verdict: sample-exact\n{report}\n" }
}

fn differs(report: Str) -> CommandResult {
  CommandResult { exit_code: 1, stdout: "verdict: differs\n{report}\n" }
}

test "leading silence passes, with its exact offset" with scenarios {
  master = stereo().map(channel => channel + silence(30))
  report = """
    offset: +37
    start: 37 frames of silence added
    channel order: 1 2
    polarity: unchanged
    blocks: 5 matched, 2 ambiguous, 0 unmatched
      1-5  matched    frames 0-99 (0:00.000-0:00.100)
      6-7  ambiguous  frames 100-129 (0:00.100-0:00.130)
    """

  expect verified(as_wav(master), as_wav(master.map(channel => silence(37) + channel)), block: 20)
    == passes(report)
}

test "leading silence gets its offset before silence, a tone or a piece shorter than a block"
    with scenarios {
  piece = each(silence(50), looped([0, 9, 0, -9], 50), noise(1, 7))
  added = each(2, 4, 20)
  outcome = verified(
    as_wav([piece, piece]),
    as_wav([silence(added) + piece, silence(added) + piece]),
    block: 20,
  )
  expect outcome.exit_code == 0 and outcome.stdout.contains(", 0 unmatched\n")
  expect outcome.stdout.starts_with(
    "verdict: sample-exact\noffset: +{added}\nstart: {added} frames of silence added\n"
  )
}

test "channels at different offsets each get a line" with scenarios {
  [left, right] = stereo() else panic("it has two channels")
  outcome = verified(as_wav(stereo()), as_wav([left + silence(3), silence(3) + right]), block: 20)
  expect outcome.stdout.starts_with(
    "verdict: differs\noffset: 0 on channel 1\noffset: +3 on channel 2\n"
  )
}

test "swapped and inverted channels are reported, and each block can have its own line"
    with scenarios {
  (left, right) = (noise(1, 40), noise(2, 40))
  report = """
    offset: 0
    channel order: 2 1 (changed)
    polarity: inverted on channel 2
    blocks: 2 matched, 0 ambiguous, 0 unmatched
      1    matched    frames 0-19 (0:00.000-0:00.020)
      2    matched    frames 20-39 (0:00.020-0:00.040)
    """

  expect verified(
    as_wav([left, right]),
    as_wav([inverted(right), left]),
    block: 20,
    options: "--each-block",
  ) == differs(report)
}

test "the right samples don't pass at the wrong rate, inverted or in a broken file" with scenarios {
  (file, line) = each(
    (wav_bytes(stereo(), rate: 1001), "sample rate: 1001 Hz, but the master has 1000 Hz"),
    (wav_bytes(stereo().map(channel => inverted(channel))), "polarity: inverted on channels 1-2"),
    (wav_bytes(stereo() + [noise(3, 100)]), "channels: 3, but the master has 2"),
    (copy wav_bytes(stereo().map(channel => channel + [0]))[..445], "file: cut short"),
  )

  outcome = verified(as_wav(stereo()), as_file(file), block: 20)
  expect outcome.exit_code == 1 and outcome.stdout.lines().has(line)
}

test "a bad card is trouble, and isn't blamed on the copy" with scenarios {
  with_master(() => {
    expect run_command("card master.wav -o card").exit_code == 0
    expect run_command("verify master.wav card") == trouble("master.wav: it isn't a card")
    write_file("card", (read_file_bytes("card") else [])[..60])
    expect run_command("verify card master.wav") == trouble("card: the card is damaged")
  })
}

test "a slip and a dropout are both located, after leading silence" with scenarios {
  master = [noise(1, 140), noise(2, 140)]
  var channels = master.map(channel => silence(5) + channel[..30] + channel[31..])
  channels[1][90..110].fill(0)
  report = """
    offset: +5
    start: 5 frames of silence added
    channel order: 1 2
    polarity: unchanged
    slip: 1 frame dropped within frames 20-39 (0:00.020-0:00.040); the offset is then +4
    blocks: 4 matched, 0 ambiguous, 3 unmatched
      1    matched    frames 0-19 (0:00.000-0:00.020)
      2    unmatched  frames 20-39 (0:00.020-0:00.040) on channels 1-2
      3-4  matched    frames 40-79 (0:00.040-0:00.080)
      5-6  unmatched  frames 80-119 (0:00.080-0:00.120) on channel 2
      7    matched    frames 120-139 (0:00.120-0:00.140)
    """

  expect verified(as_wav(master), as_wav(channels), block: 20) == differs(report)
}

test "one sample lost from the interleaved stream exchanges the channels" with scenarios {
  bytes = wav_bytes(stereo())
  report = """
    file: cut short
    offset: 0
    channel order at first: 1 2
    polarity at first: unchanged
    slip: 1 frame dropped on channel 1 within frames 40-59 (0:00.040-0:00.060); the offset is then -1
    reroute: channel 1 changes within frames 40-59 (0:00.040-0:00.060); it's then upright on the copy's channel 2
    reroute: channel 2 changes within frames 40-59 (0:00.040-0:00.060); it's then upright on the copy's channel 1
    blocks: 3 matched, 0 ambiguous, 2 unmatched
      1-2  matched    frames 0-39 (0:00.000-0:00.040)
      3    unmatched  frames 40-59 (0:00.040-0:00.060) on channels 1-2
      4    matched    frames 60-79 (0:00.060-0:00.080)
      5    unmatched  frames 80-99 (0:00.080-0:00.100) on channel 2
    """

  expect verified(as_wav(stereo()), as_file(bytes[..244] + bytes[246..]), block: 20)
    == differs(report)
}

test "a slip of one channel isn't blamed on a loop that didn't change" with scenarios {
  master = "A0x0a0B0y0b0C0z0c0D0x0d0E0y0e0F0z0f0G0x0g0H0y0h0"
    + "I0z0i0J0x0j0K0y0k0L0z0l0M0x0m0N0y0n0O0z0o0P0x0p0"
  slipped = "A0x0a0B0y0b0C0z0c0D0x0d0E0y0e0G0z0f0H0x0g0I0y0h0"
    + "J0z0i0K0x0j0L0y0k0M0z0l0N0x0m0O0y0n0P0z0o0\0\0x0p0"
  report = """
    offset: 0
    channel order: 1 2 3
    polarity: unchanged
    slip: 1 frame dropped on channel 1 within frames 4-7 (0:00.004-0:00.008); the offset is then -1
    blocks: 3 matched, 0 ambiguous, 1 unmatched
      1    matched    frames 0-3 (0:00.000-0:00.004)
      2    unmatched  frames 4-7 (0:00.004-0:00.008) on channel 1
      3-4  matched    frames 8-15 (0:00.008-0:00.016)
    """

  in_scene(() => {
    write_file("master.raw", master)
    write_file("copy.raw", slipped)
    raw = "--raw s16 --channels 3 --rate 1000"
    expect run_command("card master.raw -o card --block 4 {raw}") == CommandResult {
      stdout: "3 channels at 1000 Hz, 16 frames in 4 blocks: the card is 148 bytes\n",
    }

    expect run_command("verify card copy.raw {raw}") == differs(report)
  })
}

test "a slip in the first block shows as a missing start, and a lost channel as a question mark"
    with scenarios {
  left = noise(1, 40)
  report = """
    offset: -1
    start: 1 frame missing before block 2
    channel order: 1 ?
    polarity: unchanged
    blocks: 0 matched, 0 ambiguous, 2 unmatched
      1    unmatched  frames 0-19 (0:00.000-0:00.020) on channels 1-2
      2    unmatched  frames 20-39 (0:00.020-0:00.040) on channel 2
    """

  expect verified(
    as_wav([left, noise(2, 40)]),
    as_wav([left[..9] + left[10..], silence(39)]),
    block: 20,
  ) == differs(report)
}

test "a dropout in a tone is listed, with no offset" with scenarios {
  tone = looped([0, 9, 0, -9], 80)
  report = """
    offset: not settled, since no distinctive block was found at just one offset
    blocks: 0 matched, 3 ambiguous, 1 unmatched
      1    ambiguous  frames 0-19 (0:00.000-0:00.020)
      2    unmatched  frames 20-39 (0:00.020-0:00.040) on channel 2
      3-4  ambiguous  frames 40-79 (0:00.040-0:00.080)
    """

  expect verified(
    as_wav([tone, tone]),
    as_wav([tone, tone[..20] + silence(20) + tone[40..]]),
    block: 20,
  ) == differs(report)
}

test "tones that were exchanged, inverted and made longer are reported so" with scenarios {
  (tone, hum) = (looped([0, 9, 4, -7], 48), looped([1, 2, 3], 48))
  report = """
    offset: not settled, since no distinctive block was found at just one offset
    length: 48 frames, but the master has 40
    channel order as tried: 2 1 (changed)
    polarity as tried: inverted on channel 1
    blocks: 0 matched, 2 ambiguous, 0 unmatched
      1-2  ambiguous  frames 0-39 (0:00.000-0:00.040)
    """

  expect verified(
    as_wav([copy tone[..40], copy hum[..40]]),
    as_wav([hum, inverted(tone)]),
    block: 20,
  ) == differs(report)
}

test "an added frame is a slip, and sound after the end is reported" with scenarios {
  piece = noise(1, 60)
  report = """
    offset: 0
    end: 2 frames with sound added
    channel order: 1
    polarity: unchanged
    slip: 1 frame added within frames 20-39 (0:00.020-0:00.040); the offset is then +1
    blocks: 2 matched, 0 ambiguous, 1 unmatched
      1    matched    frames 0-19 (0:00.000-0:00.020)
      2    unmatched  frames 20-39 (0:00.020-0:00.040) on channel 1
      3    matched    frames 40-59 (0:00.040-0:00.060)
    """

  expect verified(as_wav([piece]), as_wav([piece[..30] + [7] + piece[30..] + [0, 1]]), block: 20)
    == differs(report)
}

test "silence after the end passes, and is reported" with scenarios {
  outcome =
    verified(as_wav(stereo()), as_wav(stereo().map(channel => channel + silence(3))), block: 20)
  expect outcome.exit_code == 0 and outcome.stdout.lines().has("end: 3 frames of silence added")
}

test "a fmt chunk that's too short, has no rate or has the wrong frame size is refused"
    with scenarios {
  (at, bytes) = each((16, [u8(14), 0]), (24, [u8(0), 0]), (32, [u8(6), 0]))
  file = wav_bytes(stereo())
  expect verified(as_wav(stereo()), as_file(concat([file[..at], bytes, file[at + 2..]])), block: 20)
    == trouble("take.wav: its fmt chunk is missing or damaged")
}

test "a float that one changed byte made huge is unmatched, and a widened copy passes"
    with scenarios {
  master = "KKP:Ysp:yAy:IBP:cBa:CHx:aCp:ZaX:"
  var wide = List<u8>()
  for bytes in master.bytes.chunks(4) {
    wide.put_le64(F64(F32.from_bits(bytes.load_le32(0))).bits())
  }

  loud_report = """
    offset: 0
    channel order: 1
    polarity: unchanged
    blocks: 1 matched, 0 ambiguous, 1 unmatched
      1    matched    frames 0-3 (0:00.000-0:00.004)
      2    unmatched  frames 4-7 (0:00.004-0:00.008) on channel 1
    """

  wide_report = """
    offset: 0
    channel order: 1
    polarity: unchanged
    blocks: 2 matched, 0 ambiguous, 0 unmatched
      1-2  matched    frames 0-7 (0:00.000-0:00.008)
    """

  in_scene(() => {
    write_file("master.raw", master)
    write_file("loud.raw", master.replace("CHx:", "CHxw"))
    write_file("wide.raw", wide)
    mono = "--channels 1 --rate 1000"
    expect run_command("card master.raw -o card --block 4 --raw f32 {mono}") == CommandResult {
      stdout: "1 channel at 1000 Hz, 8 frames in 2 blocks: the card is 68 bytes\n",
    }

    expect run_command("verify card loud.raw --raw f32 {mono}") == differs(loud_report)
    expect run_command("verify card wide.raw --raw f64 {mono}") == passes(wide_report)
  })
}

fn mono_wav(samples: [u8], is_rf64: Bool = false) -> List<u8> {
  wav_of(samples, 1, 8, 8000, is_rf64)
}

const stray_message = "it has stray bytes after its samples, so it can't serve as a master"

test "sound beyond the header's length gets no card and doesn't pass, but tags do" with scenarios {
  start = mono_wav("ABCDEFGHIJKLMNOP")
  tags = concat([chunk("LIST", "INFO"), "ID3", [u8(4), 0, 0, 0, 0, 0, 4, 0, 0, 0, 0]])
  report = """
    file: stray bytes after its samples
    offset: 0
    channel order: 1
    polarity: unchanged
    blocks: 2 matched, 0 ambiguous, 0 unmatched
      1-2  matched    frames 0-15 (0:00.000-0:00.002)
    """

  in_scene(() => {
    write_file("long.wav", concat([start, "QRSTUVWXYZabcdef"]))
    write_file("tagged.wav", start + tags)
    expect run_command("card long.wav -o card --block 8") == trouble("long.wav: {stray_message}")
    expect read_file_bytes("card") is none
    expect run_command("card tagged.wav -o card --block 8") == CommandResult {
      stdout: "1 channel at 8000 Hz, 16 frames in 2 blocks: the card is 68 bytes\n",
    }

    expect run_command("verify card long.wav") == differs(report)
  })
}

test "a length that ends in the middle of a frame leaves a file cut short, with stray bytes"
    with scenarios {
  var file = wav_bytes(stereo())
  file[40] -= 6
  expect verified(as_wav(stereo()), as_file(file), block: 20).stdout.starts_with(
    "verdict: differs\nfile: cut short\nfile: stray bytes after its samples\noffset: 0\n"
  )
  with_master(() => {
    write_file("long.wav", file)
    expect run_command("card long.wav -o a") == trouble("long.wav: {stray_message}")
  })
}

// The ticket's pieces are at 50 Hz, with 16 bits and blocks of 4 frames.
const solo = "A0Q0C0Z0E0M0G0T0I0W0K0B0s0D0q0H0u0L0n0R0c0V0e0Y0g0P0i0J0"

test "a WAV with a second recording in it doesn't pass, and gets no card" with scenarios {
  (master, other) = (wav_of(solo, 1, 16, 50), wav_of("h0b0x0d0o0f0u0a0", 1, 16, 50))
  report = """
    file: stray bytes after its samples
    offset: 0
    channel order: 1
    polarity: unchanged
    blocks: 7 matched, 0 ambiguous, 0 unmatched
      1-7  matched    frames 0-27 (0:00.000-0:00.560)
    """

  in_scene(() => {
    write_file("mono.wav", master)
    write_file("joined.wav", concat([master, chunk("LIST", "INFOdata"), other]))
    write_file("twice.wav", concat([other, chunk("data", solo[..16])]))
    expect run_command("card mono.wav -o card --block 4") == CommandResult {
      stdout: "1 channel at 50 Hz, 28 frames in 7 blocks: the card is 108 bytes\n",
    }

    expect run_command("verify card joined.wav") == differs(report)
    expect run_command("card twice.wav -o a --block 4") == trouble("twice.wav: {stray_message}")
  })
}

type Printable = u8 where 0x20 <= it <= 0x7e
type Chunks = List<Chunk> where it.size <= 3
type Container = riff | rf64 | bw64

type Chunk =
  | other([Printable; 4], List<u8>)
  | quoting(Container)    // a list that has a whole WAV inside it
  | recording(Container)  // a whole WAV
  | samples(List<u8>)

fn Chunk.parts(self) -> (List<u8>, List<u8>) {
  match self {
    :other(name, body) => (concat([name]), copy body)
    :quoting(kind) => (concat(["LIST"]), concat([kind.name.upper_ascii(), mono_wav("abc")[4..]]))
    :recording(kind) => (concat([kind.name.upper_ascii()]), copy mono_wav("abc")[8..])
    :samples(body) => (concat(["data"]), copy body)
  }
}

fn Chunk.is_sound(self) -> Bool {
  ["RIFF", "RF64", "BW64", "data"].any(name => @parts().0 == name.bytes)
}

// What a file may end with, after its last whole chunk.
table Ending     | is_stray: Bool {
  nothing        | false
  zeros          | false
  id3            | false
  tag            | false
  sound          | true
  sound_in_zeros | true
  part_of_header | true
  part_of_chunk  | true
  bad_name       | true
}

fn Ending.bytes(self, size: u8) -> List<u8> {
  (zeros, sound) = (List.filled(size, u8(0)), List.filled(Int(size) + 1, u8(0x85)))
  match self {
    :nothing => []
    :zeros => zeros
    :id3 => concat(["ID3", sound])
    :tag => concat(["TAG", sound])
    :sound => sound
    :sound_in_zeros => concat([zeros, [u8(1)], zeros])
    :part_of_header => copy concat(["LIST", [u8(0); 4]])[..1 + size % 7]
    :part_of_chunk => unpadded_chunk("LIST", zeros, u32(size) + 1)
    :bad_name => {
      var misnamed = unpadded_chunk("LIST", zeros)
      misnamed[size % 4] = if size % 8 < 4 { 0x1f } else { 0x7f }
      misnamed
    }
  }
}

test "a WAV gets a card, and passes, exactly if nothing after its samples is stray" (
  is_rf64: Bool,
  is_odd: Bool,
  chunks: Chunks,
  pads_sound: Bool,
  has_last_pad: Bool,
  ending: Ending,
  size: u8,
) with scenarios {
  bare = mono_wav(if is_odd { "ABCDE" } else { "ABCDEF" }, is_rf64)
  var file = copy bare
  for added in chunks {
    (name, body) = added.parts()
    if pads_sound or not added.is_sound() { file.grow_to(file.size.round_up(2), 0) }
    file.append(unpadded_chunk(name, body))
  }

  // Without the pad byte, the first stray one would be taken for it.
  if has_last_pad or ending.is_stray { file.grow_to(file.size.round_up(2), 0) }
  file.append(ending.bytes(size))
  in_scene(() => {
    write_file("bare.wav", bare)
    write_file("take.wav", file)
    expect run_command("card bare.wav -o bare.card").exit_code == 0
    made = run_command("card take.wav -o take.card")
    passed = run_command("verify bare.card bare.wav")
    outcome = run_command("verify bare.card take.wav")
    if ending.is_stray or chunks.any(added => added.is_sound()) {
      expect made == trouble("take.wav: {stray_message}") and read_file_bytes("take.card") is none
      rest = passed.stdout.trim_prefix("verdict: sample-exact\n").trim_end()
      expect outcome == differs("file: stray bytes after its samples\n{rest}")
    } else {
      expect made.exit_code == 0 and read_file_bytes("take.card") == read_file_bytes("bare.card")
      expect outcome.exit_code == 0 and outcome == passed
    }
  })
}

// The rest are about sets. These are the channels of a short piece, at 16 bits.
const front = "A0Q0C0Z0E0M0G0T0I0W0K0B0"
const back = "h0b0x0d0o0f0u0a0z0j0m0l0"
const centre = "30901070500080206040\0\0\0\0"

fn stem_wav(samples: [u8], channels: u16 = 1, bits: u16 = 16, rate: u32 = 4096) -> List<u8> {
  wav_of(samples, channels, bits, rate)
}

// Turns samples of 16 bits into 24.
fn widened(samples: [u8]) -> List<u8> {
  samples.chunks(2).list().flat_map(sample => concat([[u8(0)], sample]))
}

// The folder `stems` has a piece of three channels, and the files beside it are takes of those.
// `arguments` picks among them.
fn stems(arguments: Str = "stems") -> Given {
  one = "\0\0\0\0\0\0\0\0\0\0\0\0A0h030Q0b090C0x010Z0d070E0o050M0f000G0u080T0a020I0z060W0j040"
    + "K0m0\0\0B0l0\0\0"
  pair = "\0\0\0\0\0\0\0\0A0h0Q0b0C0x0Z0d0E0o0M0f0G0u0T0a0I0z0W0j0K0m0B0l0"
  files: List<(Text, List<u8>)> = [
    ("stems/1.wav", stem_wav(front)),
    ("stems/2.wav", stem_wav(back)),
    ("stems/10.WAV", stem_wav(centre)),
    ("stems/._1.wav", concat(["junk"])),
    ("stems/notes.txt", concat(["front, back, centre\n"])),
    ("stems/old/3.wav", stem_wav(front)),
    ("one.wav", stem_wav(one, channels: 3)),
    ("pair.wav", stem_wav(pair, channels: 2)),
    ("wide.wav", stem_wav(widened("\0\0\0\0{centre}\0\0\0\0"), bits: 24)),
    ("slipped.wav", stem_wav(front.replace("M0", ""))),
    ("late.wav", stem_wav("\0\0\0\0{back}")),
    ("trimmed.wav", stem_wav(centre[..20])),
    ("fast.wav", stem_wav(front, rate: 8192)),
    ("stray.wav", stem_wav(back) + [1, 2, 3]),
    ("cut.wav", copy stem_wav(centre)[..67]),
  ]

  Given { files, arguments }
}

fn with_stems(scene: fn()) {
  in_scene(() => {
    stems().save()
    scene()
  })
}

test "a set's summary lists its files, each on one line and with no commas" with scenarios {
  with_master(() => {
    write_file("front.wav", wav_bytes([noise(1, 1200), noise(2, 1200)]))
    write_file("a\nb.wav", wav_bytes([noise(3, 1200)]))
    summary = """
      3 channels at 1000 Hz, 1,200 frames in 1 block: the card is 76 bytes
      files: 2
        front.wav: channels 1-2, 1200 frames
        a\\x0ab.wav: channel 3, 1200 frames
      """

    expect run_command("card front.wav 'a\nb.wav' -o a") == CommandResult { stdout: "{summary}\n" }
  })
}

test "a set that can't be a master is refused, by the file's name" with scenarios {
  (file, reason) = each(
    ("trimmed.wav", "it has 10 frames, but the first file has 12"),
    ("fast.wav", "its rate is 8192 Hz, but the first file's is 4096 Hz"),
    ("cut.wav", "it's cut short, so it can't serve as a master"),
    ("stray.wav", stray_message),
    ("empty.wav", "it has no samples"),
    ("text", "it isn't a WAV file (for headerless samples, use --raw)"),
    ("missing.wav", "no such file or folder"),
    ("./stems/1.wav", "it's already in the set, as stems/1.wav"),
  )

  with_stems(() => {
    write_file("empty.wav", stem_wav(""))
    write_file("text", "hello")
    expect run_command("card stems/1.wav stems/2.wav {file} -o a") == trouble("{file}: {reason}")
    expect read_file_bytes("a") is none
  })
}

test "a set may have 65,535 channels, and no more" with scenarios {
  in_scene(() => {
    for name in ["a", "b", "c", "d", "e"] { write_file(name, "") }
    raw = "--raw u8 --channels 21845 --rate 1000"
    expect run_command("card a b c -o card {raw}") == trouble("a: it has no samples")
    expect run_command("card a b c d e -o card {raw}")
      == trouble("d: it takes the set past 65,535 channels")
  })
}

// How a channel is stored, and whether it starts another file.
type Stored { starts_file: Bool, is_wide: Bool, loop_frames: u8, is_doubled: Bool }
type Storage = List<Stored> where 1 <= it.size <= 6

fn Stored.samples(self, index: Int) -> List<Int> {
  looped(noise(if @is_doubled { -1 } else { index }, 1 + @loop_frames % 40), 30)
}

// Saves the channels as files of 16 or 24 bits, and returns their names.
fn write_set(storage: [Stored], channels: [List<Int>]) -> Text {
  var names = List<Text>(), first = 0
  for end in 1..=storage.size {
    if end < storage.size and not storage[end].starts_file { continue }
    narrow = raw_bytes(channels[first..end])
    (samples, bits) = if storage[first].is_wide {
      (widened(narrow), u16(24))
    } else {
      (narrow, u16(16))
    }

    names.push("{first}.wav")
    write_file("{first}.wav", wav_of(samples, u16(end - first), bits, 1000))
    first = end
  }

  names.join(" ")
}

test "a set gets the same card as one file with its channels" (storage: Storage, block: u8)
    with scenarios {
  channels = List.filled_by(storage.size, c => storage[c].samples(c))
  in_scene(() => {
    write_file("one.wav", wav_bytes(channels))
    option = "--block {1 + block % 32}"
    expect run_command("card one.wav -o a {option}").exit_code == 0
    expect run_command("card {write_set(storage, channels)} -o b {option}").exit_code == 0
    expect read_file_bytes("a") == read_file_bytes("b")
  })
}

test "a set's card checks one file" with scenarios {
  report = """
    offset: +2
    start: 2 frames of silence added
    channel order: 1 2 3
    polarity: unchanged
    blocks: 3 matched, 0 ambiguous, 0 unmatched
      1-3  matched    frames 0-11 (0:00.000-0:00.002)
    """

  expect verified(stems(), stems("one.wav")) == passes(report)
}

test "a set passes, whatever its files' channel counts, formats and trailing silence"
    with scenarios {
  report = """
    offset: +2
    start: 2 frames of silence added
    end: 2 frames of silence added
    channel order: 1 2 3
    polarity: unchanged
    blocks: 3 matched, 0 ambiguous, 0 unmatched
      1-3  matched    frames 0-11 (0:00.000-0:00.002)
    files: 2
      pair.wav: channels 1-2, 14 frames
      wide.wav: channel 3, 16 frames
    """

  expect verified(stems(), stems("pair.wav wide.wav")) == passes(report)
}

test "swapped stems are followed, though one has dropped a frame" with scenarios {
  report = """
    offset: 0
    channel order: 2 1 3 (changed)
    polarity: unchanged
    slip: 1 frame dropped on channel 1 within frames 4-7 (0:00.000-0:00.001); the offset is then -1
    blocks: 2 matched, 0 ambiguous, 1 unmatched
      1    matched    frames 0-3 (0:00.000-0:00.000)
      2    unmatched  frames 4-7 (0:00.000-0:00.001) on channel 1
      3    matched    frames 8-11 (0:00.001-0:00.002)
    files: 3
      stems/2.wav: channel 1, 12 frames
      slipped.wav: channel 2, 11 frames
      stems/10.WAV: channel 3, 12 frames
    """

  expect verified(stems(), stems("stems/2.wav slipped.wav stems/10.WAV")) == differs(report)
}

test "a stem that's late on its own doesn't pass" with scenarios {
  report = """
    offset: 0 on channels 1, 3
    offset: +2 on channel 2
    channel order: 1 2 3
    polarity: unchanged
    blocks: 3 matched, 0 ambiguous, 0 unmatched
      1-3  matched    frames 0-11 (0:00.000-0:00.002)
    files: 3
      stems/1.wav: channel 1, 12 frames
      late.wav: channel 2, 14 frames
      stems/10.WAV: channel 3, 12 frames
    """

  expect verified(stems(), stems("stems/1.wav late.wav stems/10.WAV")) == differs(report)
}

test "supplied silence doesn't make up for the master's" with scenarios {
  report = """
    file: trimmed.wav: ends 2 frames early
    offset: 0
    channel order: 1 2 3
    polarity: unchanged
    blocks: 3 matched, 0 ambiguous, 0 unmatched
      1-3  matched    frames 0-11 (0:00.000-0:00.002)
    files: 3
      stems/1.wav: channel 1, 12 frames
      stems/2.wav: channel 2, 12 frames
      trimmed.wav: channel 3, 10 frames
    """

  expect verified(stems(), stems("stems/1.wav stems/2.wav trimmed.wav")) == differs(report)
}

test "a set's faults are given file by file" with scenarios {
  report = """
    file: fast.wav: 8192 Hz, but the master has 4096 Hz
    file: stray.wav: stray bytes after its samples
    file: cut.wav: cut short
    file: cut.wav: ends 1 frame early
    offset: 0
    channel order: 1 2 3
    polarity: unchanged
    blocks: 3 matched, 0 ambiguous, 0 unmatched
      1-3  matched    frames 0-11 (0:00.000-0:00.002)
    files: 3
      fast.wav: channel 1, 12 frames
      stray.wav: channel 2, 12 frames
      cut.wav: channel 3, 11 frames
    """

  expect verified(stems(), stems("fast.wav stray.wav cut.wav")) == differs(report)
}

test "a file ends early on any route, but only if the whole piece is there" with scenarios {
  (files, start) = each(
    ("trimmed.wav stems/2.wav stems/1.wav", "file: trimmed.wav: ends 2 frames early\noffset: 0\n"),
    ("slipped.wav stems/2.wav trimmed.wav", "offset: 0\n"),
    ("stems/1.wav cut.wav", "file: cut.wav: cut short\nchannels: 2, but the master has 3\n"),
  )

  expect verified(stems(), stems(files)).stdout.starts_with("verdict: differs\n{start}")
}

test "a copy can't use one file twice" with scenarios {
  expect verified(stems(), stems("stems/1.wav stems/2.wav stems/1.wav"))
    == trouble("stems/1.wav: it's already in the set, as stems/1.wav")
}

// What a transfer does to one file of a set.
type Mishap = late(Small) | longer(Small) | shorter(Small) | dropped(u8) | flipped
type Small = Int where 1 <= it <= 4
type Mishaps = List<(u8, Mishap)> where it.size <= 3

fn Mishap.befall(self, samples: [Int]) -> List<Int> {
  match self {
    :late(frames) => silence(frames) + samples
    :longer(frames) => samples + silence(frames)
    :shorter(frames) => copy samples[..samples.size - frames]
    :dropped(at) => samples[..Int(at) % samples.size] + samples[Int(at) % samples.size + 1..]
    :flipped => inverted(samples)
  }
}

test "a set passes exactly if each file has all of its channels, and is reported as one file is" (
  storage: Storage,
  lead: Small,
  mishaps: Mishaps,
) with scenarios {
  master = List.filled_by(storage.size, c => storage[c].samples(c) + silence(5))
  owners = List.filled_by(storage.size, c => storage[1..c + 1].count(stored => stored.starts_file))
  var channels = master.map(samples => silence(lead - 1) + samples)
  for (pick, mishap) in mishaps {
    for c, owner in owners {
      if owner == owners[Int(pick) % owners.size] { channels[c] = mishap.befall(channels[c]) }
    }
  }

  longest = channels.map(samples => samples.size).max() else panic("there's a channel")
  is_all_there = List.filled_by(longest, at => at).any(offset => {
    List.filled_by(master.size, c => c).all(c => {
      rest = channels[c].size - offset - master[c].size
      rest >= 0 and channels[c] == silence(offset) + master[c] + silence(rest)
    })
  })

  in_scene(() => {
    write_file("master.wav", wav_bytes(master))
    write_file(
      "one.wav",
      wav_bytes(channels.map(samples => samples + silence(longest - samples.size))),
    )
    expect run_command("card master.wav -o card --block 8").exit_code == 0
    set = run_command("verify card {write_set(storage, channels)}")
    expect set.exit_code == if is_all_there { 0 } else { 1 }

    shared = set.stdout.cut_text("files: ").0.lines()[1..]
    expect shared.filter(line => not line.ends_with(" early"))
      == run_command("verify card one.wav").stdout.lines()[1..]
  })
}

test "a folder stands for its WAV files, in the order of their numbers" with scenarios {
  summary = """
    3 channels at 4096 Hz, 12 frames in 3 blocks: the card is 124 bytes
    files: 3
      stems/1.wav: channel 1, 12 frames
      stems/2.wav: channel 2, 12 frames
      stems/10.WAV: channel 3, 12 frames
    """

  folder = each("stems", "stems/", "stems//")
  with_stems(() => {
    write_file("stems/takes.wav/4.wav", stem_wav(front))
    expect run_command("card {folder} -o card --block 4") == CommandResult { stdout: "{summary}\n" }
    expect run_command("verify card {folder}").exit_code == 0
  })
}

test "a folder with one file is still a set, and folders mix with files" with scenarios {
  expect verified(stems(), stems("stems/old")).stdout
    .ends_with("\nfiles: 1\n  stems/old/3.wav: channel 1, 12 frames\n")

  expect verified(stems(), stems("stems/old stems/2.wav stems/10.WAV")).exit_code == 0
}

test "a folder that can't be used is refused by both commands" with scenarios {
  command = each("card -o other", "verify card")
  (given, message) = each(
    ("bare", "bare: it has no .wav files"),
    (
      "stems --raw s16 --channels 1 --rate 1",
      "stems: it's a folder, so it can't be read with --raw",
    ),
    ("stems/2.wav stems/", "stems/2.wav: it's already in the set, as stems/2.wav"),
    ("bad/", "bad/1.wav: it isn't a WAV file (for headerless samples, use --raw)"),
  )

  with_stems(() => {
    for name in ["bare/.1.wav", "bare/old.wav/1.wav", "bad/1.wav"] { write_file(name, "junk") }
    expect run_command("card stems -o card").exit_code == 0
    expect run_command("{command} {given}") == trouble(message)
    expect read_file_bytes("other") is none
  })
}

// The rest are about spare channels. The piece has `front` and this.
const fading = "h0b0x0d0o0f0u0a0z0j0\0\0\0\0"

// Reads text as 16-bit samples.
fn samples_of(bytes: [u8]) -> List<Int> { bytes.chunks(2).map(sample => Int(sample.load_le16(0))) }

fn duet() -> List<List<Int>> { [samples_of(front), samples_of(fading)] }

test "a copy with unused tracks passes, and they're listed as spare" with scenarios {
  four = (duet() + [silence(12), silence(12)]).map(channel => silence(2) + channel + silence(1))
  report = """
    spare: channels 3-4
    offset: +2
    start: 2 frames of silence added
    end: 1 frame of silence added
    channel order: 1 2
    polarity: unchanged
    blocks: 3 matched, 0 ambiguous, 0 unmatched
      1-3  matched    frames 0-11 (0:00.000-0:00.012)
    """

  expect verified(as_raw(duet()), as_raw(four)) == passes(report)
}

test "a tone with a spare channel gets its offset" with scenarios {
  tone = looped(samples_of("A0Z0"), 12)
  report = """
    spare: channel 2
    offset: +3
    start: 3 frames of silence added
    channel order: 1
    polarity: unchanged
    blocks: 0 matched, 3 ambiguous, 0 unmatched
      1-3  ambiguous  frames 0-11 (0:00.000-0:00.012)
    """

  expect verified(as_raw([tone]), as_raw([silence(3) + tone, silence(15)])) == passes(report)
}

test "a swapped copy is whole but differs, whatever is on its spare channel" with scenarios {
  spare = each(silence(12), noise(1, 12), samples_of(front))
  report = """
    spare: channel 3
    offset: 0
    channel order: 2 1 (changed)
    polarity: unchanged
    blocks: 3 matched, 0 ambiguous, 0 unmatched
      1-3  matched    frames 0-11 (0:00.000-0:00.012)
    """

  expect verified(as_raw(duet()), as_raw([samples_of(fading), samples_of(front), spare]))
    == differs(report)
}

test "a damaged copy keeps its channels line" with scenarios {
  clicked = samples_of(front.replace("M0", "N0"))
  report = """
    channels: 4, but the master has 2
    offset: 0
    channel order: 1 2
    polarity: unchanged
    blocks: 2 matched, 0 ambiguous, 1 unmatched
      1    matched    frames 0-3 (0:00.000-0:00.004)
      2    unmatched  frames 4-7 (0:00.004-0:00.008) on channel 1
      3    matched    frames 8-11 (0:00.008-0:00.012)
    """

  expect verified(as_raw(duet()), as_raw([clicked, samples_of(fading), silence(12), silence(12)]))
    == differs(report)
}

test "a copy whose piece was moved to later channels keeps its channels line" with scenarios {
  (gap, order) = each((0, "2 3"), (1, "1 3"))
  var channels = duet()
  channels.insert(gap, silence(12))
  expect verified(as_raw(duet()), as_raw(channels)).stdout.starts_with(
    "verdict: differs\nchannels: 3, but the master has 2\noffset: 0\nchannel order: {order} (changed)"
  )
}

test "one sample on a spare channel stops a pass, before, beside or after the piece"
    with scenarios {
  var channels =
    (duet() + [silence(12), silence(12)]).map(channel => silence(1) + channel + silence(1))
  channels[each(2, 3)][each(0..14)] = 1
  report = """
    channels: 4, but the master has 2
    offset: +1
    start: 1 frame of silence added
    end: 1 frame of silence added
    channel order: 1 2
    polarity: unchanged
    blocks: 3 matched, 0 ambiguous, 0 unmatched
      1-3  matched    frames 0-11 (0:00.000-0:00.012)
    """

  expect verified(as_raw(duet()), as_raw(channels)) == differs(report)
}

test "spare channels don't excuse another rate" with scenarios {
  outcome =
    verified(as_wav(stereo()), as_file(wav_bytes(stereo() + [silence(100)], rate: 1001)), block: 20)
  expect outcome.exit_code == 1
    and outcome.stdout.starts_with(
      "verdict: differs\nsample rate: 1001 Hz, but the master has 1000 Hz\nspare: channel 3\n"
    )
}

test "files with only spare channels may have any length" with scenarios {
  report = """
    spare: channels 3-4
    offset: 0
    end: 2 frames of silence added
    channel order: 1 2
    polarity: unchanged
    blocks: 3 matched, 0 ambiguous, 0 unmatched
      1-3  matched    frames 0-11 (0:00.000-0:00.012)
    files: 4
      1.raw: channel 1, 12 frames
      2.raw: channel 2, 12 frames
      3.raw: channel 3, 5 frames
      4.raw: channel 4, 14 frames
    """

  expect verified(
    as_raw(duet()),
    as_raw_set([[samples_of(front)], [samples_of(fading)], [silence(5)], [silence(14)]]),
  ) == passes(report)
}

test "one sample in a spare file stops a pass, however long the file is" with scenarios {
  frames = each(1, 7, 14, 30)
  var spare = silence(frames)
  spare[each(0, frames / 2, frames - 1)] = 1
  files = (duet().map(samples => silence(1) + samples) + [silence(0), spare]).map(
    samples => List.filled(1, samples)
  )
  expect verified(as_raw(duet()), as_raw_set(files)).stdout
    .starts_with("verdict: differs\nchannels: 4, but the master has 2\noffset: +1\n")
}

test "a file with one of the piece's channels still ends early" with scenarios {
  report = """
    file: 2.raw: ends 2 frames early
    spare: channel 3
    offset: 0
    channel order: 1 2
    polarity: unchanged
    blocks: 3 matched, 0 ambiguous, 0 unmatched
      1-3  matched    frames 0-11 (0:00.000-0:00.012)
    files: 3
      1.raw: channel 1, 12 frames
      2.raw: channel 2, 10 frames
      3.raw: channel 3, 5 frames
    """

  expect verified(
    as_raw(duet()),
    as_raw_set([[samples_of(front)], [samples_of(fading[..20])], [silence(5)]]),
  ) == differs(report)
}

test "a file with both one of the piece's channels and a spare one ends early" with scenarios {
  outcome = verified(
    as_raw(duet() + [samples_of(centre)]),
    as_raw_set([duet(), [samples_of(centre[..20]), silence(10)]]),
  )
  expect outcome.stdout.starts_with(
    "verdict: differs\nfile: 2.raw: ends 2 frames early\nspare: channel 4\n"
  )
}

test "a spare file's other faults still make the copy differ" with scenarios {
  quiet = [u8(0); 8]
  (file, fault) = each(
    (copy stem_wav(quiet)[..50], "cut short"),
    (stem_wav(quiet) + [1, 2, 3], "stray bytes after its samples"),
    (stem_wav(quiet, rate: 8192), "8192 Hz, but the master has 4096 Hz"),
  )

  with_stems(() => {
    write_file("spare.wav", file)
    expect run_command("card stems -o card").exit_code == 0
    outcome = run_command("verify card stems spare.wav")
    expect outcome.exit_code == 1
      and outcome.stdout.starts_with(
        "verdict: differs\nfile: spare.wav: {fault}\nspare: channel 4\noffset: 0\n"
      )
  })
}

test "a long spare file neither moves a silent piece nor makes up for its frames" with scenarios {
  (first, second, start) = each(
    (15, 15, "sample-exact\nspare: channel 3\noffset: +3\n"),
    (15, 14, "differs\nfile: 2.raw: ends 1 frame early\nspare: channel 3\noffset: +3\n"),
    (11, 10, "differs\nfile: 1.raw: ends 1 frame early\nfile: 2.raw: ends 2 frames early\nspare"),
  )

  files = [first, second, 40][..].map(frames => List.filled(1, silence(frames)))
  expect verified(as_raw([silence(12), silence(12)]), as_raw_set(files)).stdout
    .starts_with("verdict: {start}")
}

test "unused tracks never change a good copy's verdict or its offset" (
  storage: Storage,
  unused: Storage,
  is_silent: Bool,
  lead: Small,
  tail: Small,
) with scenarios {
  master =
    List.filled_by(storage.size, c => if is_silent { silence(30) } else { storage[c].samples(c) })
  good = master.map(samples => silence(lead - 1) + samples + silence(tail - 1))
  var wider = copy good, frames = good[0].size
  for stored in unused {
    if stored.starts_file { frames = stored.loop_frames % 64 }
    wider.push(silence(frames))
  }

  in_scene(() => {
    write_file("master.wav", wav_bytes(master))
    expect run_command("card master.wav -o card --block 8").exit_code == 0
    before = run_command("verify card {write_set(storage, good)}")
    after = run_command("verify card {write_set(storage + unused, wider)}")
    expect before.exit_code == 0 and after.exit_code == 0
    expect after.stdout.lines()[1].starts_with("spare: channel")
    expect after.stdout.lines()[2] == before.stdout.lines()[1]
  })
}

// The rest are about channels that sound alike.
fn muted(take samples: List<Int>, frames: [Size]) -> List<Int> {
  for frame in frames { samples[frame] = 0 }
  samples
}

fn left_take() -> List<Int> { muted(samples_of(solo), [5]) }
fn right_take() -> List<Int> { muted(samples_of(solo), [14, 20]) }

test "a dropout is listed, though a spare channel has that block intact" with scenarios {
  report = """
    channels: 2, but the master has 1
    offset: 0
    channel order: 1
    polarity: unchanged
    blocks: 6 matched, 0 ambiguous, 1 unmatched
      1    matched    frames 0-3 (0:00.000-0:00.080)
      2    unmatched  frames 4-7 (0:00.080-0:00.160) on channel 1
      3-7  matched    frames 8-27 (0:00.160-0:00.560)
    """

  expect verified(as_raw([samples_of(solo)], 50), as_raw([left_take(), right_take()], 50))
    == differs(report)
}

test "a dropout in a tone is listed, though a spare channel has the tone intact" with scenarios {
  tone = looped(samples_of("A0Z0"), 12)
  report = """
    channels: 2, but the master has 1
    offset: not settled, since no distinctive block was found at just one offset
    blocks: 0 matched, 2 ambiguous, 1 unmatched
      1    ambiguous  frames 0-3 (0:00.000-0:00.004)
      2    unmatched  frames 4-7 (0:00.004-0:00.008) on channel 1
      3    ambiguous  frames 8-11 (0:00.008-0:00.012)
    """

  expect verified(as_raw([tone]), as_raw([muted(tone, [5]), tone])) == differs(report)
}

test "identical stems each keep their own damage" with scenarios {
  report = """
    offset: 0
    channel order: 1 2 3
    polarity: unchanged
    blocks: 4 matched, 0 ambiguous, 3 unmatched
      1    matched    frames 0-3 (0:00.000-0:00.080)
      2    unmatched  frames 4-7 (0:00.080-0:00.160) on channel 1
      3    matched    frames 8-11 (0:00.160-0:00.240)
      4    unmatched  frames 12-15 (0:00.240-0:00.320) on channel 2
      5    matched    frames 16-19 (0:00.320-0:00.400)
      6    unmatched  frames 20-23 (0:00.400-0:00.480) on channel 2
      7    matched    frames 24-27 (0:00.480-0:00.560)
    """

  expect verified(
    as_raw(List.filled(3, samples_of(solo)), 50),
    as_raw([left_take(), right_take(), samples_of(solo)], 50),
  ) == differs(report)
}

test "a line-up tone is untouched by an inversion after it, or before it" with scenarios {
  piece = looped(samples_of("m0p0"), 8) + samples_of(solo) + looped(samples_of("m0p0"), 8)
  report = """
    offset: 0
    channel order at first: 1 2
    polarity at first: unchanged
    reroute: channel 2 changes within frames 12-15 (0:00.012-0:00.016); it's then inverted on the copy's channel 2
    blocks: 6 matched, 4 ambiguous, 1 unmatched
      1-2    ambiguous  frames 0-7 (0:00.000-0:00.008)
      3      matched    frames 8-11 (0:00.008-0:00.012)
      4      unmatched  frames 12-15 (0:00.012-0:00.016) on channel 2
      5-9    matched    frames 16-35 (0:00.016-0:00.036)
      10-11  ambiguous  frames 36-43 (0:00.036-0:00.044)
    """

  expect verified(as_raw([piece, piece]), as_raw([piece, piece[..14] + inverted(piece[14..])]))
    == differs(report)
}

test "a line-up tone isn't moved by a later swap of one of two identical pairs" with scenarios {
  tone = looped(samples_of("m0p0"), 8)
  left = tone + samples_of(solo[..48])
  right = tone + samples_of("h0b0x0d0o0f0u0a0z0j0S0l0O0r0X0m0U0k0v0B0p0E0t0H0")
  report = """
    offset: 0
    channel order at first: 1 2 3 4
    polarity at first: unchanged
    reroute: channel 1 changes within frames 12-15 (0:00.240-0:00.320); it's then upright on the copy's channel 2
    reroute: channel 2 changes within frames 12-15 (0:00.240-0:00.320); it's then upright on the copy's channel 1
    blocks: 5 matched, 2 ambiguous, 1 unmatched
      1-2  ambiguous  frames 0-7 (0:00.000-0:00.160)
      3    matched    frames 8-11 (0:00.160-0:00.240)
      4    unmatched  frames 12-15 (0:00.240-0:00.320) on channels 1-2
      5-8  matched    frames 16-31 (0:00.320-0:00.640)
    """

  channels: List<List<Int>> = [left[..14] + right[14..], right[..14] + left[14..], left, right]
  expect verified(as_raw([left, right, left, right], 50), as_raw(channels, 50)) == differs(report)
}

// Saves a stereo piece of 8-bit samples as master.raw, and its card as piece.card.
fn with_8_bit_card(scene: fn()) {
  in_scene(() => {
    write_file("master.raw", piece_of_8_bits)
    expect run_command("card master.raw -o piece.card --block 4 --raw u8 --channels 2 --rate 1000")
      == CommandResult {
        stdout: "2 channels at 1000 Hz, 14 frames in 4 blocks: the card is 116 bytes\n",
      }

    scene()
  })
}

const piece_of_8_bits = "AHQBCXZDEOMFGUTAIZWJKMBLSRDN"

test "a card keeps its bytes when another is made under its name" with scenarios {
  with_8_bit_card(() => {
    saved = read_file_bytes("piece.card")
    write_file("right.raw", "BXDOFUAZJMLRN")
    expect run_command("card right.raw -o piece.card --raw u8 --channels 1 --rate 1000")
      == trouble("piece.card: it already exists")
    expect read_file_bytes("piece.card") == saved
  })
}

test "a file that only starts like a card is a damaged one" with scenarios {
  with_8_bit_card(() => {
    write_file("bad.card", "SNDPROOF" + "x".repeat(60))
    expect run_command("verify bad.card master.raw --raw u8 --channels 2 --rate 1000")
      == trouble("bad.card: the card is damaged")
  })
}

test "a widened copy is found swapped and inverted, with its last block overlapping"
    with scenarios {
  report = """
    offset: 0
    channel order: 2 1 (changed)
    polarity: inverted on channels 1-2
    blocks: 4 matched, 0 ambiguous, 0 unmatched
      1    matched    frames 0-3 (0:00.000-0:00.004)
      2    matched    frames 4-7 (0:00.004-0:00.008)
      3    matched    frames 8-11 (0:00.008-0:00.012)
      4    matched    frames 10-13 (0:00.010-0:00.014)
    """

  with_8_bit_card(() => {
    high_bytes = "8?>/(=<&1;:3+9?,&76)354>.-2<"
    write_file("turned.raw", high_bytes.bytes.flat_map(byte => concat([[u8(0), byte]])))
    expect run_command(
      "verify piece.card turned.raw --each-block --raw s16 --channels 2 --rate 1000"
    ) == differs(report)
  })
}

test "a copy at another rate is still compared, and its times are the master's" with scenarios {
  report = """
    sample rate: 2000 Hz, but the master has 1000 Hz
    offset: 0
    end: 2 frames with sound added
    channel order: 1 2
    polarity: unchanged
    slip: 1 frame added within frames 4-7 (0:00.004-0:00.008); the offset is then +1
    blocks: 3 matched, 0 ambiguous, 1 unmatched
      1    matched    frames 0-3 (0:00.000-0:00.004)
      2    unmatched  frames 4-7 (0:00.004-0:00.008) on channels 1-2
      3-4  matched    frames 8-13 (0:00.008-0:00.014)
    """

  with_8_bit_card(() => {
    write_file("longer.raw", "AHQBCXZDEOMFYYGUTAIZWJKMBLSRDNPPVV")
    expect run_command("verify piece.card longer.raw --raw u8 --channels 2 --rate 2000")
      == differs(report)
  })
}

test "a copy with too few channels is still compared" with scenarios {
  report = """
    channels: 1, but the master has 2
    offset: -1
    start: 1 frame missing before block 2
    channel order: ? 1 (changed)
    polarity: unchanged
    blocks: 0 matched, 0 ambiguous, 4 unmatched
      1    unmatched  frames 0-3 (0:00.000-0:00.004) on channels 1-2
      2-4  unmatched  frames 4-13 (0:00.004-0:00.014) on channel 1
    """

  with_8_bit_card(() => {
    write_file("right.raw", "BXDOFUAZJMLRN")
    expect run_command("verify piece.card right.raw --raw u8 --channels 1 --rate 1000")
      == differs(report)
  })
}

test "a tone of the master's length, with its start muted, isn't taken for a late one"
    with scenarios {
  report = """
    offset: not settled, since no distinctive block was found at just one offset
    blocks: 0 matched, 1 ambiguous, 3 unmatched
      1-3  unmatched  frames 0-11 (0:00.000-0:00.012) on channel 1
      4    ambiguous  frames 12-15 (0:00.012-0:00.016)
    """

  in_scene(() => {
    write_file("tone.raw", "A0Z0".repeat(8))
    write_file("muted.raw", "\0\0\0\0A0Z0A0Z0A0\0\0\0\0Z0A0Z0A0Z0A0Z0")
    raw = "--raw s16 --channels 1 --rate 1000"
    expect run_command("card tone.raw -o tone.card --block 4 {raw}") == CommandResult {
      stdout: "1 channel at 1000 Hz, 16 frames in 4 blocks: the card is 84 bytes\n",
    }

    expect run_command("verify tone.card muted.raw {raw}") == differs(report)
  })
}
