// The files that a piece is kept in. Their channels follow one another and all start together, so
// they stand for one file that has silence after the shorter ones.
import ./layout { Channels, Layout }

// One of the files. `first_channel` counts the channels of those before it.
pub data Stem { name: Text, layout: Layout, first_channel: Size }

pub fn Stem.channels(self) -> Channels { @layout.format.channels }
pub fn Stem.end_channel(self) -> Int { @first_channel + @channels() }

pub type Stems {
  pub readonly all: List<Stem>,
  pub readonly channels: Channels,
  pub readonly frames: Size,  // the longest file's
  pub readonly is_set: Bool,  // It wasn't given as just one file, so reports name each.
} where all.size > 0

// A file that could be read, but can't be used.
pub data Unusable { name: Text, reason: Text }

// Takes each file's name and layout.
pub fn Stems.new(files: [(Text, Layout)], is_set: Bool) -> Stems {
  require files.size > 0

  var all = List<Stem>(), channels: Size = 0, frames: Size = 0
  for (name, layout) in files {
    all.push(Stem { name, layout, first_channel: channels })
    channels = Channels.of(channels + layout.format.channels)
      else fail Unusable { name, reason: "it takes the set past 65,535 channels" }
    frames = max(frames, layout.frames)
  }

  Stems { all, channels: Channels(channels), frames, is_set }
}

// The position of the file that has this channel.
pub spec fn Stems.owner(self, channel: Int) -> Int {
  @all.find_where(stem => channel < stem.end_channel()) else 0
}
