// The files that a piece is kept in. Their channels follow one another and all start together, so
// they stand for one file that has silence after the shorter ones.
import ./layout { Channels, Layout }

// One of the files. `first_channel` counts the channels of those before it.
pub data Stem { name: Text, layout: Layout, first_channel: Size }

pub fn Stem.channels(self) -> Channels { @layout.format.channels }
pub fn Stem.end_channel(self) -> Int { @first_channel + @channels() }

pub type Stems {
  pub readonly all: List<Stem>,
  pub readonly channels: Channels,
  pub readonly frames: Size,  // the longest file's
  pub readonly is_set: Bool,  // It wasn't given as just one file, so reports name each.
} where all.size > 0
  // Each channel is in just one file, and the files keep their order.
  claim are_in_a_row(@all, @channels)
  claim every stem in @all { stem.layout.frames <= @frames }
  claim any stem in @all { stem.layout.frames == @frames }

pub spec fn are_in_a_row(all: [Stem], channels: Int) -> Bool {
  channels == channels_before(all, all.size) and every i, stem in all {
    stem.first_channel == channels_before(all, i)
      and stem.end_channel() <= channels
      and every j in 0..i { all[j].end_channel() <= stem.first_channel }
  }
}

pub spec fn channels_before(all: [Stem], count: Int) -> Int {
  all.get(count - 1)?.end_channel() else 0
}

// A file that could be read, but can't be used.
pub data Unusable { name: Text, reason: Text }

// Takes each file's name and layout.
pub fn Stems.new(files: [(Text, Layout)], is_set: Bool) -> Stems {
  require files.size > 0
  claim if succeeds {
    result.all.size == files.size
      and every i, stem in result.all { (stem.name, stem.layout) == files[i] }
  }

  var all = List<Stem>(), channels: Size = 0, frames: Size = 0
  for done, (name, layout) in files {
    invariant if done == 0 {
      frames == 0
    } else {
      any stem in all { stem.layout.frames == frames }
    }

    all.push(Stem { name, layout, first_channel: channels })
    channels = Channels.of(channels + layout.format.channels)
      else fail Unusable { name, reason: "it takes the set past 65,535 channels" }
    frames = max(frames, layout.frames)
  }

  Stems { all, channels: Channels(channels), frames, is_set }
}

// The length of the longest file that has any of the first few channels.
pub fn Stems.frames_on(self, channels: Channels) -> Size {
  claim any stem in @all {
    stem.first_channel < channels and stem.layout.frames == result
  }

  claim every stem in @all {
    if stem.first_channel < channels { stem.layout.frames <= result }
  }

  var longest = @all[0].layout.frames
  for stem in @all {
    if stem.first_channel < channels { longest = max(longest, stem.layout.frames) }
  }

  longest
}

// Counts the channels of the files that have any of the first few.
pub fn Stems.channels_with(self, channels: Channels) -> Channels {
  claim min(channels, @channels) <= result <= @channels
  claim every stem in @all {
    (stem.first_channel < channels) == (stem.end_channel() <= result)
  }

  Channels(@all.first_where(stem => stem.end_channel() >= channels)?.end_channel() else @channels)
}

// The position of the file that has this channel.
pub spec fn Stems.owner(self, channel: Int) -> Int {
  claim 0 <= result < @all.size
  claim every i, stem in @all {
    if stem.first_channel <= channel < stem.end_channel() { result == i }
  }

  @all.find_where(stem => channel < stem.end_channel()) else 0
}
