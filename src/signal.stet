// What a file's samples are, for the claims to speak of. None of this runs.
import ./layout { Layout }
import ./recording { Span }
import ./samples
import ./sums { Residue, sample_at }

// `contents` is all of the file's bytes.
pub data Signal { layout: Layout, contents: List<u8> }

pub spec fn Signal.channels(self) -> Int { @layout.format.channels }

// The samples of all channels, interleaved.
pub spec fn Signal.samples(self) -> [Residue] {
  encoding = @layout.format.encoding
  range_list(0, @layout.frames * @channels()).map(at => {
    samples.value_at(encoding, @contents, @layout.start + at * encoding.size)
  })
}

// The true value of one of those samples.
pub spec fn Signal.level(self, at: Int) -> samples.Level {
  encoding = @layout.format.encoding
  samples.level_at(encoding, @contents, @layout.start + at * encoding.size)
}

// One channel's sum over the window that starts at this frame.
pub spec fn Signal.sum(self, start: Int, channel: Int, frames: Int) -> Residue {
  sums.window_sum(@samples(), @channels(), start * @channels() + channel, frames)
}

// Whether the row has each channel's sum over the window that starts at this frame.
pub spec fn Signal.has_sums(self, start: Int, frames: Int, row: [Residue]) -> Bool {
  row.size == @channels() and every channel, sum in row { sum == @sum(start, channel, frames) }
}

// Whether every sample is 0, on every channel, from the frame `start` to the one before `end`.
pub spec fn Signal.is_silent(self, start: Int, end: Int) -> Bool {
  every at in start * @channels()..end * @channels() { sample_at(@samples(), at) == 0 }
}

// Whether the span runs from the first frame that isn't silent to the last, or is none if all are.
pub spec fn Signal.has_sound(self, sound: Span?) -> Bool { @has_sound_at(sound, 0) }

// The same, once the span is shifted by this offset.
pub spec fn Signal.has_sound_at(self, sound: Span?, offset: Int) -> Bool {
  heard = sound else return @is_silent(0, @layout.frames)
  (start, end) = (heard.start + offset, heard.end + offset)
  0 <= start < end <= @layout.frames
    and @is_silent(0, start)
    and not @is_silent(start, start + 1)
    and not @is_silent(end - 1, end)
    and @is_silent(end, @layout.frames)
}

// Whether this has the other's samples, with that many frames of silence before and after them.
pub spec fn Signal.is_padded(self, other: Signal, before: Int, after: Int) -> Bool {
  @channels() == other.channels()
    and @layout.frames == before + other.layout.frames + after
    and every at, sample in @samples() {
      sample == sample_at(other.samples(), at - before * @channels())
    }
}

// The sound starts and ends in just one place.
pub proof fn there_is_one_sound(signal: Signal, sound: Span?, offset: Int, other: Span?) {
  require signal.has_sound_at(sound, offset), signal.has_sound(other)
  claim (sound is none) == (other is none)
  claim if sound is some(a) and other is some(b) {
    b.start == a.start + offset and b.end == a.end + offset
  }
}

pub proof fn only_equal_levels_count_as_equal(a: Signal, b: Signal, at: Int) {
  require a.layout.format.encoding is not :f64, b.layout.format.encoding is not :f64
  require 0 <= at < a.samples().size, at < b.samples().size
  claim (a.samples()[at] == b.samples()[at]) == (a.level(at) == b.level(at))

  (from, to) = (a.layout.format.encoding, b.layout.format.encoding)
  (a_at, b_at) = (a.layout.start + at * from.size, b.layout.start + at * to.size)
  samples.only_equal_samples_count_as_equal(from, a.contents, a_at, to, b.contents, b_at)
}
