// Makes audio for the tests, as a list of channels that each have a list of 16-bit samples.
import io
import random
import ./layout { Channels, Format }
import ./recording { Recording, Source }
import ./wavs { wav_of }

pub fn noise(seed: Int, frames: Size) -> List<Int> {
  var rng = random.new(seed)
  List.filled_by(frames, _ => rng.between(-30_000, 30_000))
}

pub fn silence(frames: Size) -> List<Int> { List.filled(frames, 0) }

pub fn looped(pattern: [Int], frames: Size) -> List<Int> {
  List.filled_by(frames, i => pattern[i % pattern.size])
}

pub fn inverted(channel: [Int]) -> List<Int> { channel.map(sample => -sample) }

pub fn raw_bytes(channels: [List<Int>]) -> List<u8> {
  var bytes = List<u8>()
  for frame in 0..channels[0].size {
    for channel in channels { bytes.put_le16(u16.wrap(channel[frame])) }
  }

  bytes
}

// Saves the channels to the test's disk, and opens them.
pub fn recorded(channels: [List<Int>], path: Path = "take") -> Recording {
  io.save(path, raw_bytes(channels), durable: false)
  format = Format { encoding: :s16, channels: Channels(channels.size), rate: 1000 }
  recording.open([Source { name: path.display(), path }], false, format)
}

// Saves each group of channels as a file of its own, from 1.wav on, and opens them together.
pub fn recorded_set(files: [List<List<Int>>]) -> Recording {
  sources = List.filled_by(files.size, i => {
    name = "{i + 1}.wav"
    Source { name, path: "./{name}" }
  })

  for i, source in sources { io.save(source.path, wav_bytes(files[i]), durable: false) }
  recording.open(sources, true, none)
}

pub fn wav_bytes(channels: [List<Int>], rate: u32 = 1000) -> List<u8> {
  wav_of(raw_bytes(channels), u16(channels.size), 16, rate)
}
