import system { FakeDisk }
import ./takes { noise, recorded, recorded_set, silence }

with Fs, Disk, FileInfo, FileControl = FakeDisk.new()

test "frames outside the recording are silent" {
  audio = recorded([[1, 2], [3, 4]])
  var buffer = Buffer.new()
  audio.read(Span { start: -1, end: 3 }, edit buffer)
  expect buffer.samples.map(sample => sample >> 16) == [0, 0, 1, 3, 2, 4, 0, 0]
  audio.read(Span { start: 5, end: 6 }, edit buffer)
  expect buffer.samples == [0, 0]
}

test "a window that takes several pieces has the sum of its samples" {
  channels = [noise(1, 40_000), noise(2, 40_000)]
  starts = [0, 7, 5000]
  found = recorded(channels).window_sums(starts, 35_000, 2)
  for i, start in starts {
    for c, channel in channels {
      var expected: List<Residue> = [0]
      window = channel[start..start + 35_000]
      sums.add_frames(edit expected, window.map(x => Residue((x * 65536).floor_mod(sums.modulus))))
      expect found[i][c] == expected[0]
    }
  }
}

test "the sound runs from the first sample on any channel to the last" {
  expect recorded([[0, 0, 5, 0, 0], [0, -1, 0, 1, 0]]).sound() == Span { start: 1, end: 4 }
  expect recorded([silence(9)]).sound() is none
  expect recorded([[]]).sound() is none
  expect recorded([silence(40_000) + [1] + silence(40_000)]).sound()
    == Span { start: 40_000, end: 40_001 }
}

test "the sound of the first few channels leaves out the rest" {
  audio = recorded([silence(5), [0, 0, 5, 0, 0], [0, -1, 0, 0, 0], [1, 0, 0, 0, 1]])
  all = Span { start: 0, end: 5 }
  expect audio.sound_in(up_to(1), all) is none
  expect audio.sound_in(up_to(2), all) == Span { start: 2, end: 3 }
  expect audio.sound_in(up_to(3), all) == Span { start: 1, end: 3 }
  expect audio.sound_in(up_to(4), all) == all

  long = recorded([silence(20_000) + [1] + silence(20_000), noise(1, 40_001)])
  expect long.sound_in(up_to(1), Span { start: 7, end: 39_000 })
    == Span { start: 20_000, end: 20_001 }
}

test "a file that shrinks isn't taken for silence" {
  audio = recorded([noise(1, 100)])
  io.open_to_write("take").resize(10)
  expect audio.window_sums([0], 100, 1) fails io.Error { reason: :changed, .. }
}

test "a set has its files' channels in order, with silence after the shorter ones" {
  audio = recorded_set([[[1, 2], [3, 4]], [[5, 6, 7]], [[]]])
  var buffer = Buffer.new()
  audio.read(Span { start: -1, end: 3 }, edit buffer)
  expect audio.frames() == 3 and audio.channels() == 4
  expect buffer.samples.map(sample => sample >> 16)
    == [0, 0, 0, 0, 1, 3, 5, 0, 2, 4, 6, 0, 0, 0, 7, 0]
}

test "a change to any file of a set is noticed, and that file is named" {
  audio = recorded_set([[noise(1, 100)], [noise(2, 100)], [noise(3, 100)]])
  name = each("1.wav", "2.wav", "3.wav")
  expect audio.while_unchanged(() => io.open_to_write("./{name}").add("more")) fails io.Error {
    reason: :changed,
    ..,
  }

  expect audio.changed().path.ends_with(name)
}

type Spans = List<(u16, u8)> where it.size <= 12

test "reading ahead changes nothing, wherever the reads go" (spans: Spans) {
  files: List<List<List<Int>>> = [[noise(1, 2500), noise(2, 2500)], [noise(3, 2200)]]
  channels = files.flat_map(file => copy file)
  audio = recorded_set(files)
  var buffer = Buffer.new()
  for (place, size) in spans {
    start = Int(place) % 2700 - 100
    audio.read(Span { start, end: start + size }, edit buffer)
    expect buffer.samples == List.filled_by(3 * Int(size), at => {
      Residue(((channels[at % 3].get(start + at / 3) else 0) * 65536).floor_mod(sums.modulus))
    })
  }
}

type Level = Int where -1 <= it <= 1
type Files = List<(Bool, List<(Level, Level)>)> where 1 <= it.size <= 4

test "a set's sound and sums are those of one file with its channels" (drawn: Files, a: u8, b: u8) {
  files = drawn.map(((is_stereo, frames)) => {
    both: List<List<Int>> = [frames.map(frame => Int(frame.0)), frames.map(frame => Int(frame.1))]
    copy both[..if is_stereo { 2 } else { 1 }]
  })

  audio = recorded_set(files)
  channels =
    files.flat_map(file => file.map(samples => samples + silence(audio.frames() - samples.size)))
  end = 1 + Int(a) % channels.size
  range = Span { start: Int(b) % end, end }
  sounding = List.filled_by(audio.frames(), frame => frame).filter(frame => {
    channels[range.start..end].any(samples => samples[frame] != 0)
  })

  found = audio.sound_in(range, Span { start: 0, end: audio.frames() })
  expect found?.start == sounding.first() and found.map(heard => heard.end - 1) == sounding.last()
  expect audio.window_sums([-1, 0, 2], 3, Channels(end))
    == recorded(channels[..end]).window_sums([-1, 0, 2], 3, Channels(end))
}
