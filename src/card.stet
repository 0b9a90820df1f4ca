// A card is all that's known about a master when a copy is verified: a sum for each block of each
// channel, and whether that sum is distinctive.
part proofs/card

import ./layout { Channels, Layout, Rate }
import ./recording { Recording }
import ./routing { Route, home }
import ./search
import ./signal {
  Signal, a_window_is_its_files, only_equal_levels_count_as_equal, there_is_one_sound,
}
import ./spans { Span, up_to }
import ./stems { Stems, Unusable }
import ./sums { Residue, sample_at }
import ./wording

pub type Frames = Int where 1 <= it <= 1 << 56

// Where a block's samples, or their inverse, occur in the master itself. A block that repeats there
// could be mistaken for its twin, even if the copy has only one of them left.
pub type Spread = once | on_several_channels | at_several_offsets

// One block of one channel.
pub data Cell { sum: Residue, spread: Spread }

pub fn Cell.is_silent(self) -> Bool { @sum == 0 }

// A rolling sum needs windows of one size, so the last block reaches back into the one before it.
pub data Blocks { frames: Frames, size: Frames } where size <= frames

pub fn Blocks.count(self) -> Size { @frames.ceil_div(@size) }

pub spec fn Blocks.start(self, block: Int) -> Int { min(block * @size, @frames - @size) }

pub fn Blocks.span(self, block: Size) -> Span {
  require block < @count()
  claim result.start == @start(block)
  claim 0 <= result.start and result.end <= @frames and result.size() == @size

  start = min(block * @size, @frames - @size)
  Span { start, end: start + @size }
}

// No frame of the master goes unchecked.
pub proof fn every_frame_is_in_a_block(blocks: Blocks, frame: Size) {
  require frame < blocks.frames
  claim frame / blocks.size < blocks.count()
  claim blocks.span(frame / blocks.size).start <= frame < blocks.span(frame / blocks.size).end
}

// Returns the frame at which each block starts in a copy with this offset.
pub fn Blocks.starts(self, offset: Int) -> List<Int> {
  claim result.size == @count() and every block, start in result { start == @start(block) + offset }

  List.filled_by(@count(), block => @span(block).start + offset)
}

pub data Card {
  channels: Channels,
  rate: Rate,
  blocks: Blocks,
  sound: Span?,       // from the first frame that isn't silent to the last
  cells: List<Cell>,  // block by block
}
  where cells.size == blocks.count() * channels,
    if sound is some(made) { 0 <= made.start < made.end <= blocks.frames }

pub fn Card.cell(self, block: Size, channel: Size) -> Cell { @cells[block * @channels + channel] }

// Whether the signal has one block of one master channel on this route, at this offset.
pub spec fn Card.has_block_in(
  self,
  signal: Signal,
  block: Int,
  channel: Int,
  route: Route,
  offset: Int,
) -> Bool {
  start = @blocks.start(block) + offset
  0 <= start <= signal.stems.frames - @blocks.size
    and route.channel < signal.channels()
    and @cells.get(block * @channels + channel) is some(cell)
    and route.turns(cell.sum, signal.sum(start, route.channel, @blocks.size))
}

// The same, of all of the channel's blocks.
pub spec fn Card.has_channel_in(
  self,
  signal: Signal,
  channel: Int,
  route: Route,
  offset: Int,
) -> Bool {
  every block in 0..@blocks.count() { @has_block_in(signal, block, channel, route, offset) }
}

// Whether the signal has enough channels, room for the master at this offset, and silence around
// it on the channels that aren't spare.
pub spec fn Card.has_room_in(self, signal: Signal, offset: Int) -> Bool {
  signal.channels() >= @channels
    and 0 <= offset <= signal.stems.frames - @blocks.frames
    and signal.is_silent_around(up_to(@channels), offset, offset + @blocks.frames)
}

// Whether the sound on the channels that aren't spare starts and ends where the master's does.
pub spec fn Card.has_sound_in(self, signal: Signal, offset: Int) -> Bool {
  if not 0 <= offset <= signal.stems.frames { return false }
  moved = if @sound is some(made) {
    some(Span { start: made.start + offset, end: made.end + offset })
  } else {
    none
  }

  signal.has_sound(up_to(@channels), signal.all_frames(), moved)
}

// Whether the channels after the master's last are silent. Beside the master, those that share a
// file with one of its own go by their sums, as a silent channel of its own would.
pub spec fn Card.has_silent_spares_in(self, signal: Signal, offset: Int) -> Bool {
  summed = signal.stems.channels_with(@channels)
  signal.is_silent_around(signal.all_channels(), offset, offset + @blocks.frames)
    and signal.is_silent(
      Span { start: summed, end: signal.channels() },
      offset,
      offset + @blocks.frames,
    )
    and every block in 0..@blocks.count() {
      every spare in @channels..summed {
        signal.sum(@blocks.start(block) + offset, spare, @blocks.size) == 0
      }
    }
}

// Whether the signal is the master at this offset, as far as a card can tell: each block has its
// sum on its own channel, the sound starts and ends where it should, and there's only silence
// around it and on any spare channels.
pub spec fn Card.is_exactly_in(self, signal: Signal, offset: Int) -> Bool {
  @has_room_in(signal, offset)
    and @has_sound_in(signal, offset)
    and @has_silent_spares_in(signal, offset)
    and every channel in 0..@channels {
      @has_channel_in(signal, channel, home(Size(channel)), offset)
    }
}

// Whether one of the signal's files has a block of its channel at this offset, in its own frames.
// No silence that's supplied after a shorter file counts here.
pub spec fn Card.has_block_in_file(
  self,
  signal: Signal,
  index: Int,
  block: Int,
  channel: Int,
  offset: Int,
) -> Bool {
  stem = signal.stems.all.get(index) else return false
  start = @blocks.start(block) + offset
  0 <= start <= stem.layout.frames - @blocks.size
    and @cells.get(block * @channels + stem.first_channel + channel) is some(cell)
    and cell.sum == signal.file(index).sum(start, channel, @blocks.size)
}

// The same, of every block of every channel of every file, apart from spare channels.
pub spec fn Card.is_in_files(self, signal: Signal, offset: Int) -> Bool {
  signal.channels() >= @channels and every index, stem in signal.stems.all {
    every channel in 0..min(stem.channels(), @channels - stem.first_channel) {
      every block in 0..@blocks.count() {
        @has_block_in_file(signal, index, block, channel, offset)
      }
    }
  }
}

// A master that's silent throughout is in a longer silence at every offset, and the last one
// counts. Files with only spare channels have no say in that.
pub spec fn Card.counts_as_leading(self, signal: Signal, offset: Int) -> Bool {
  @sound is not none or offset == max(signal.stems.frames_on(@channels) - @blocks.frames, 0)
}

// Whether this is a card of that master.
pub spec fn Card.describes(self, master: Signal) -> Bool {
  @channels == master.channels()
    and @blocks.frames == master.stems.frames
    and (every stem in master.stems.all {
      stem.layout.frames == @blocks.frames and stem.layout.format.rate == @rate
    })
    and @is_exactly_in(master, 0)
}

// The windows that are searched run on into the silence that a transfer may add at either end.
pub spec fn Card.marks_repeats_in(self, master: Signal) -> Bool {
  every cell in @cells {
    (cell.spread is :at_several_offsets) == search.occurs_twice(
      master,
      -@blocks.size,
      @blocks.frames + 1,
      @blocks.size,
      sums.magnitude(cell.sum),
    )
  }
}

pub spec fn Card.is_distinctive(self, block: Int) -> Bool {
  any channel in 0..@channels {
    @cells.get(block * @channels + channel) is some(cell) and cell.spread is not :at_several_offsets
  }
}

// Returns whether each block of the channel is silent.
pub fn Card.silent_blocks(self, channel: Size) -> List<Bool> {
  List.filled_by(@blocks.count(), block => @cell(block, channel).is_silent())
}

// Returns how many channels have the sound of each block of each channel, or its inverse.
pub fn Card.count_alike(self) -> List<List<Int>> {
  var counts = List.filled(@channels, List<Int>())
  for cells in @cells.chunks(@channels) {
    var by_sound = Map<Residue, Int>()
    for cell in cells { by_sound.increment(sums.magnitude(cell.sum)) }
    for channel, cell in cells { counts[channel].push(by_sound[sums.magnitude(cell.sum)]) }
  }

  counts
}

// Whether there's a list for each channel, with an item for each block.
pub spec fn Card.has_shape<T: Exact>(self, lists: [List<T>]) -> Bool {
  lists.size == @channels and every items in lists { items.size == @blocks.count() }
}

// Returns a list for each channel, of what `f` makes of each block and its cell.
pub fn Card.by_channel<T>(self, f: fn(Size, Cell) -> T) -> List<List<T>> {
  List.filled_by(@channels, channel => {
    List.filled_by(@blocks.count(), block => f(block, @cell(block, channel)))
  })
}

// Returns why a file couldn't be a master on its own.
fn flaw_of(file: Layout) -> Text? {
  if file.has_stray_bytes {
    return "it has stray bytes after its samples, so it can't serve as a master"
  }

  if file.is_cut_short { return "it's cut short, so it can't serve as a master" }
  if file.frames == 0 { "it has no samples" } else { none }
}

// Returns why a file can't be in the same master as the first.
fn mismatch_of(file: Layout, first: Layout) -> Text? {
  if file.format.rate != first.format.rate {
    return "its rate is {file.format.rate} Hz, but the first file's is {first.format.rate} Hz"
  }

  if file.frames == first.frames { return none }
  "it has {wording.frames(file.frames)}, but the first file has {first.frames}"
}

// A file that's cut short has another length too, so flaws come first.
fn refuse_unfit(master: Stems) {
  claim succeeds == every stem in master.all {
    not stem.layout.has_stray_bytes
      and not stem.layout.is_cut_short
      and stem.layout.frames > 0
      and stem.layout.frames == master.frames
      and stem.layout.format.rate == master.all[0].layout.format.rate
  }

  for stem in master.all {
    if flaw_of(stem.layout) is some(reason) { fail Unusable { name: stem.name, reason } }
  }

  for stem in master.all {
    if mismatch_of(stem.layout, master.all[0].layout) is some(reason) {
      fail Unusable { name: stem.name, reason }
    }
  }
}

pub fn make(master: Recording, block_frames: Frames) -> Card {
  claim never uses files except [files.read]
  claim if any stem in master.stems.all { stem.layout.has_stray_bytes } { fails Unusable }
  claim every signal: Signal {
    if succeeds and master.holds(signal) { result.describes(signal) }
  }

  // A block is marked as repeating exactly if it, or its inverse, is at another offset in the
  // master.
  claim every signal: Signal {
    if succeeds and master.holds(signal) { result.marks_repeats_in(signal) }
  }

  // Silence always is.
  claim every signal: Signal {
    if succeeds and master.holds(signal) {
      every cell in result.cells {
        if cell.is_silent() { cell.spread is :at_several_offsets }
      }
    }
  }

  refuse_unfit(master.stems)
  frames = Frames(master.frames())
  blocks = Blocks { frames, size: min(block_frames, frames) }
  rows = master.window_sums(blocks.starts(0), blocks.size, master.channels())
  channels = master.channels()
  block_sums = List.filled_by(rows.size * channels, at => rows[at / channels][at % channels])
  prove every block, row in rows {
    every c, sum in row { block_sums.get(block * channels + c) == sum }
  } by {
    index_splits(block, c, channels)
  }

  prove every signal: Signal {
    every block in 0..blocks.count() {
      every c in 0..channels {
        if master.holds(signal) {
          block_sums.get(block * channels + c) == signal.sum(blocks.start(block), c, blocks.size)
        }
      }
    }
  } by {
    prove signal.has_sums(blocks.start(block), blocks.size, rows[block])
    prove block_sums.get(block * channels + c) == rows[block][c]
  }

  // The search runs on into silence at both ends, since a transfer may add some.
  everywhere = Span { start: -blocks.size, end: frames + 1 }
  sightings = search.find(master, everywhere, blocks.size, block_sums)
  prove every signal: Signal {
    search.occurs_at(signal, blocks.size, 0, -blocks.size)
      and search.occurs_at(signal, blocks.size, 0, signal.stems.frames)
  } by {
    silence_is_at_both_ends(signal, blocks.size)
  }

  cells = block_sums.map(sum => {
    spread: Spread = match sightings.of(sum) {
      some(:once(_)) => :once
      some(:on_several_channels(_)) => :on_several_channels
      some(:at_several_offsets) => :at_several_offsets
      none => fail master.changed()
    }

    Cell { sum, spread }
  })

  prove cells.size == block_sums.size and every at, cell in cells {
    cell.sum == block_sums[at]
      and sightings.of(cell.sum) is some(sighting)
      and (cell.spread is :at_several_offsets) == (sighting is :at_several_offsets)
  }

  prove every signal: Signal {
    every at, cell in cells {
      if master.holds(signal) {
        (cell.spread is :at_several_offsets) == search.occurs_twice(
          signal,
          everywhere.start,
          everywhere.end,
          blocks.size,
          sums.magnitude(cell.sum),
        )
      }
    }
  } by {
    repeats_are_seen(signal, sightings, everywhere, blocks.size, block_sums[at])
  }

  rate = master.stems.all[0].layout.format.rate
  Card { channels, rate, blocks, sound: master.sound(), cells }
}
