import system { FakeDisk }
import ./takes { inverted, noise, recorded, silence }

with Fs, Disk, FileInfo, FileControl = FakeDisk.new()

fn sum_of(window: [Int]) -> Residue {
  recorded([copy window], "window").window_sums([0], window.size, 1)[0][0]
}

fn look_for(window: [Int], channels: [List<Int>]) -> Sighting? {
  sum = sum_of(window)
  starts = Span { start: 0, end: channels[0].size - window.size + 1 }
  find(recorded(channels), starts, window.size, [sum]).of(sum)
}

test "a window is found at every offset, whichever job has it" {
  channels = [noise(1, 60), noise(2, 60)]
  for frame in 0..=56 {
    window = channels[1][frame..frame + 4]
    expect look_for(window, channels) == :once(Window { frame, channel: 1, sum: sum_of(window) })
  }
}

test "the sum carries over from one piece to the next" {
  channel = noise(1, 50_000)
  expect look_for(channel[35_000..45_000], [channel])?.only_frame() == 35_000
}

test "the search tells inverted, doubled, repeated and missing windows apart" {
  window = noise(1, 8)
  expect look_for(window, [silence(3) + inverted(window)])
    == :once(Window { frame: 3, channel: 0, sum: sums.negate(sum_of(window)) })
  expect look_for(window, [window, inverted(window)]) == :on_several_channels(0)
  expect look_for(window, [window + silence(200) + window]) == :at_several_offsets
  expect look_for(silence(8), [silence(9)]) == :at_several_offsets
  expect look_for(window, [noise(2, 100)]) is none
  expect look_for(window, [window[..7].map(x => x)]) is none
}

// With so few values, windows often repeat.
type Level = Int where -1 <= it <= 1

test "the search agrees with comparing the samples at every offset" (
  frames: List<(Level, Level)>,
  wanted: (Level, Level, Level),
) {
  channels: List<List<Int>> = [frames.map(frame => Int(frame.0)), frames.map(frame => Int(frame.1))]
  window: List<Int> = [wanted.0, wanted.1, wanted.2]
  var places = List<(Int, Int)>()
  for frame in 0..frames.size - 2 {
    for c, channel in channels {
      there = channel[frame..frame + 3]
      if there == window or there == inverted(window) { places.push((frame, c)) }
    }
  }

  offsets = Set.of(places.map(place => place.0)).size
  match look_for(window, channels) {
    none => expect places.is_empty()
    some(:once(found)) => expect places == [(found.frame, Int(found.channel))]
    some(:on_several_channels(frame)) => expect places == [(frame, 0), (frame, 1)]
    some(:at_several_offsets) => expect offsets > 1
  }
}
