// The pieces that several files of scenes use.
import server/scenarios { CommandResult, run_command, write_file }
import ../takes { looped, noise, raw_bytes, wav_bytes }
import ../wavs { wav_of }
import ./commands { Given, in_scene }

pub fn stereo() -> List<List<Int>> { [noise(1, 100), noise(2, 100)] }

// Saves `stereo` as master.wav.
pub fn with_master(scene: fn()) {
  in_scene(() => {
    write_file("master.wav", wav_bytes(stereo()))
    scene()
  })
}

const piece_of_8_bits = "AHQBCXZDEOMFGUTAIZWJKMBLSRDN"

// Saves a stereo piece of 8-bit samples as master.raw, and its card as piece.card.
pub fn with_8_bit_card(scene: fn()) {
  in_scene(() => {
    write_file("master.raw", piece_of_8_bits)
    expect run_command("card master.raw -o piece.card --block 4 --raw u8 --channels 2 --rate 1000")
      == CommandResult {
        stdout: "2 channels at 1000 Hz, 14 frames in 4 blocks: the card is 116 bytes\n",
      }

    scene()
  })
}

// The channels of a short piece. Each pair of characters is a sample of 16 bits.
pub const front = "A0Q0C0Z0E0M0G0T0I0W0K0B0"
const back = "h0b0x0d0o0f0u0a0z0j0m0l0"
pub const centre = "30901070500080206040\0\0\0\0"

// A longer piece of one channel.
pub const solo = "A0Q0C0Z0E0M0G0T0I0W0K0B0s0D0q0H0u0L0n0R0c0V0e0Y0g0P0i0J0"

// Reads text as 16-bit samples.
pub fn samples_of(bytes: [u8]) -> List<Int> {
  bytes.chunks(2).map(sample => Int(sample.load_le16(0)))
}

// Turns samples of 16 bits into 24.
fn widened(samples: [u8]) -> List<u8> {
  samples.chunks(2).list().flat_map(sample => concat([[u8(0)], sample]))
}

pub fn stem_wav(samples: [u8], channels: u16 = 1, bits: u16 = 16, rate: u32 = 4096) -> List<u8> {
  wav_of(samples, channels, bits, rate)
}

// The folder `stems` has a piece of three channels, and the files beside it are takes of those.
// `arguments` picks among them.
pub fn stems(arguments: Str = "stems") -> Given {
  one = "\0\0\0\0\0\0\0\0\0\0\0\0A0h030Q0b090C0x010Z0d070E0o050M0f000G0u080T0a020I0z060W0j040"
    + "K0m0\0\0B0l0\0\0"
  pair = "\0\0\0\0\0\0\0\0A0h0Q0b0C0x0Z0d0E0o0M0f0G0u0T0a0I0z0W0j0K0m0B0l0"
  files: List<(Text, List<u8>)> = [
    ("stems/1.wav", stem_wav(front)),
    ("stems/2.wav", stem_wav(back)),
    ("stems/10.WAV", stem_wav(centre)),
    ("stems/._1.wav", concat(["junk"])),
    ("stems/notes.txt", concat(["front, back, centre\n"])),
    ("stems/old/3.wav", stem_wav(front)),
    ("one.wav", stem_wav(one, channels: 3)),
    ("pair.wav", stem_wav(pair, channels: 2)),
    ("wide.wav", stem_wav(widened("\0\0\0\0{centre}\0\0\0\0"), bits: 24)),
    ("slipped.wav", stem_wav(front.replace("M0", ""))),
    ("late.wav", stem_wav("\0\0\0\0{back}")),
    ("trimmed.wav", stem_wav(centre[..20])),
    ("fast.wav", stem_wav(front, rate: 8192)),
    ("stray.wav", stem_wav(back) + [1, 2, 3]),
    ("cut.wav", copy stem_wav(centre)[..67]),
  ]

  Given { files, arguments }
}

pub fn with_stems(scene: fn()) {
  in_scene(() => {
    stems().save()
    scene()
  })
}

pub type Small = Int where 1 <= it <= 4

// How a channel is stored, and whether it starts another file.
pub data Stored { starts_file: Bool, is_wide: Bool, loop_frames: u8, is_doubled: Bool }

pub fn Stored.samples(self, index: Int) -> List<Int> {
  looped(noise(if @is_doubled { -1 } else { index }, 1 + @loop_frames % 40), 30)
}

pub type Storage = List<Stored> where 1 <= it.size <= 6

// Saves the channels as files of 16 or 24 bits, and returns their names.
pub fn write_set(storage: [Stored], channels: [List<Int>]) -> Text {
  var names = List<Text>(), first = 0
  for end in 1..=storage.size {
    if end < storage.size and not storage[end].starts_file { continue }
    narrow = raw_bytes(channels[first..end])
    (samples, bits) = if storage[first].is_wide {
      (widened(narrow), u16(24))
    } else {
      (narrow, u16(16))
    }

    names.push("{first}.wav")
    write_file("{first}.wav", wav_of(samples, u16(end - first), bits, 1000))
    first = end
  }

  names.join(" ")
}
