// What a recording's samples are, for the claims to speak of. None of this runs.
import ./layout { Layout }
import ./samples
import ./spans { Span, up_to }
import ./stems { Stems }
import ./sums { Residue, sample_at }

// `contents` is all of the file's bytes.
pub data FileSignal { layout: Layout, contents: List<u8> }

pub spec fn FileSignal.channels(self) -> Int { @layout.format.channels }

// The samples of all of its channels, interleaved.
pub spec fn FileSignal.samples(self) -> [Residue] {
  encoding = @layout.format.encoding
  range_list(0, @layout.frames * @channels()).map(at => {
    samples.value_at(encoding, @contents, @layout.start + at * encoding.size)
  })
}

pub spec fn FileSignal.sum(self, start: Int, channel: Int, frames: Int) -> Residue {
  sums.window_sum(@samples(), @channels(), start * @channels() + channel, frames)
}

pub spec fn FileSignal.has_sums(self, start: Int, frames: Int, row: [Residue]) -> Bool {
  row.size == @channels() and every channel, sum in row { sum == @sum(start, channel, frames) }
}

// The true value of one of those samples, or of the silence around them.
pub spec fn FileSignal.level(self, at: Int) -> samples.Level {
  samples.level_at(@layout.format.encoding, @contents, @place(at))
}

// The byte at which a sample starts. Silence is placed at the file's end, where there's none.
spec fn FileSignal.place(self, at: Int) -> Int {
  claim samples.value_at(@layout.format.encoding, @contents, result) == sample_at(@samples(), at)

  if 0 <= at < @samples().size {
    @layout.start + at * @layout.format.encoding.size
  } else {
    @contents.size
  }
}

// One file or several, with the bytes of each.
pub data Signal { stems: Stems, contents: List<List<u8>> } where contents.size == stems.all.size

pub spec fn Signal.channels(self) -> Int { @stems.channels }
pub spec fn Signal.all_channels(self) -> Span { up_to(@stems.channels) }
pub spec fn Signal.all_frames(self) -> Span { up_to(@stems.frames) }

pub spec fn Signal.file(self, index: Int) -> FileSignal {
  require 0 <= index < @contents.size

  FileSignal { layout: @stems.all[index].layout, contents: @contents[index] }
}

// Returns the file that has one of the interleaved samples, and the sample's position in that file.
pub spec fn Signal.source(self, at: Int) -> (FileSignal, Int) {
  (frame, channel) = (at / @channels(), at % @channels())
  index = @stems.owner(channel)
  stem = @stems.all[index]
  (@file(index), frame * stem.channels() + channel - stem.first_channel)
}

// The samples of all channels of all files, interleaved, with silence after a shorter file.
pub spec fn Signal.samples(self) -> [Residue] {
  opaque

  claim result.size == @stems.frames * @channels()

  range_list(0, @stems.frames * @channels()).map(at => {
    (file, position) = @source(at)
    sample_at(file.samples(), position)
  })
}

pub spec fn Signal.sample(self, frame: Int, channel: Int) -> Residue {
  sample_at(@samples(), frame * @channels() + channel)
}

// The true value of one of those samples.
pub spec fn Signal.level(self, at: Int) -> samples.Level {
  (file, position) = @source(at)
  file.level(position)
}

pub spec fn Signal.has_no_doubles(self) -> Bool {
  every stem in @stems.all { stem.layout.format.encoding is not :f64 }
}

// One channel's sum over the window that starts at this frame.
pub spec fn Signal.sum(self, start: Int, channel: Int, frames: Int) -> Residue {
  sums.window_sum(@samples(), @channels(), start * @channels() + channel, frames)
}

// Whether the row has the sums of the first few channels, over the window at this frame.
pub spec fn Signal.has_sums(self, start: Int, frames: Int, row: [Residue]) -> Bool {
  row.size <= @channels() and every channel, sum in row { sum == @sum(start, channel, frames) }
}

// Whether every sample is 0 on these channels, from the frame `start` to the one before `end`.
pub spec fn Signal.is_silent(self, channels: Span, start: Int, end: Int) -> Bool {
  every frame in start..end {
    every c in channels.start..channels.end { @sample(frame, c) == 0 }
  }
}

pub spec fn Signal.is_silent_around(self, channels: Span, start: Int, end: Int) -> Bool {
  @is_silent(channels, 0, start) and @is_silent(channels, end, @stems.frames)
}

// Whether `sound` runs from the first frame of `within` that isn't silent on these channels to the
// last, or is none if all are.
pub spec fn Signal.has_sound(self, channels: Span, within: Span, sound: Span?) -> Bool {
  heard = sound else return @is_silent(channels, within.start, within.end)
  within.start <= heard.start < heard.end <= within.end
    and @is_silent(channels, within.start, heard.start)
    and @is_silent(channels, heard.end, within.end)
    and (any c in channels.start..channels.end { @sample(heard.start, c) != 0 })
    and any c in channels.start..channels.end { @sample(heard.end - 1, c) != 0 }
}

// Whether this has the other's samples, with that many frames of silence before and after them.
pub spec fn Signal.is_padded(self, other: Signal, before: Int, after: Int) -> Bool {
  @channels() == other.channels()
    and @stems.frames == before + other.stems.frames + after
    and every at, sample in @samples() {
      sample == sample_at(other.samples(), at - before * @channels())
    }
}

// Whether this has the other's channels and then silent ones, which may go on for longer.
pub spec fn Signal.adds_unused_tracks(self, other: Signal) -> Bool {
  @channels() >= other.channels()
    and @stems.frames >= other.stems.frames
    and every frame in 0..@stems.frames {
      every c in 0..@channels() {
        @sample(frame, c) == if c < other.channels() { other.sample(frame, c) } else { 0 }
      }
    }
}

// The sound starts and ends in just one place.
pub proof fn there_is_one_sound(signal: Signal, channels: Span, within: Span, a: Span?, b: Span?) {
  require signal.has_sound(channels, within, a), signal.has_sound(channels, within, b)
  claim a == b
}

// A channel of a set has its own file's samples, with silence around them.
pub proof fn a_channel_is_its_files(signal: Signal, index: Int, frame: Int, channel: Int) {
  require 0 <= index < signal.contents.size, 0 <= channel < signal.file(index).channels()

  spec stem = signal.stems.all[index]
  spec at = frame * signal.channels() + stem.first_channel + channel
  claim sample_at(signal.samples(), at)
    == sample_at(signal.file(index).samples(), frame * stem.channels() + channel)

  if 0 <= frame < signal.stems.frames {
    prove at / signal.channels() == frame and at % signal.channels() == stem.first_channel + channel
    a_sample_has_its_source(signal, at)
  } else if frame >= signal.stems.frames {
    prove at >= signal.samples().size
    prove frame * stem.channels() + channel >= stem.layout.frames * stem.channels()
  }
}

proof fn a_sample_has_its_source(signal: Signal, at: Int) {
  require 0 <= at < signal.samples().size
  claim signal.samples()[at] == sample_at(signal.source(at).0.samples(), signal.source(at).1)
}

// So each of its windows is that file's.
pub proof fn a_window_is_its_files(
  signal: Signal,
  index: Int,
  start: Int,
  channel: Int,
  frames: Int,
) {
  require 0 <= index < signal.contents.size, 0 <= channel < signal.file(index).channels()

  spec stem = signal.stems.all[index]
  claim sums.window(
    signal.samples(),
    signal.channels(),
    start * signal.channels() + stem.first_channel + channel,
    frames,
  )
    == sums.window(
      signal.file(index).samples(),
      stem.channels(),
      start * stem.channels() + channel,
      frames,
    )

  if frames > 0 {
    a_window_is_its_files(signal, index, start, channel, frames - 1)
    a_channel_is_its_files(signal, index, start + frames - 1, channel)
  }
}

pub proof fn only_equal_levels_count_as_equal(a: Signal, a_at: Int, b: Signal, b_at: Int) {
  require a.has_no_doubles(), b.has_no_doubles()
  require 0 <= a_at < a.samples().size, 0 <= b_at < b.samples().size
  claim (a.samples()[a_at] == b.samples()[b_at]) == (a.level(a_at) == b.level(b_at))

  ((from, from_at), (to, to_at)) = (a.source(a_at), b.source(b_at))
  prove a.samples()[a_at] == sample_at(from.samples(), from_at)
  prove b.samples()[b_at] == sample_at(to.samples(), to_at)
  files_agree_on_levels(from, from_at, to, to_at)
}

proof fn files_agree_on_levels(a: FileSignal, a_at: Int, b: FileSignal, b_at: Int) {
  require a.layout.format.encoding is not :f64, b.layout.format.encoding is not :f64
  claim (sample_at(a.samples(), a_at) == sample_at(b.samples(), b_at))
    == (a.level(a_at) == b.level(b_at))

  samples.only_equal_samples_count_as_equal(
    a.layout.format.encoding,
    a.contents,
    a.place(a_at),
    b.layout.format.encoding,
    b.contents,
    b.place(b_at),
  )
}
