// A card is all that's known about a master when a copy is verified: a sum for each block of each
// channel, and whether that sum is distinctive.
import ./layout { Channels, Rate }
import ./recording { Recording, Span }
import ./search
import ./sums { Residue }

pub type Frames = Int where 1 <= it <= 1 << 56

// Where a block's samples, or their inverse, occur in the master itself. A block that repeats there
// could be mistaken for its twin, even if the copy has only one of them left.
pub type Spread = once | on_several_channels | at_several_offsets

// One block of one channel.
pub data Cell { sum: Residue, spread: Spread }

pub fn Cell.is_silent(self) -> Bool { @sum == 0 }

// A rolling sum needs windows of one size, so the last block reaches back into the one before it.
pub data Blocks { frames: Frames, size: Frames } where size <= frames

pub fn Blocks.count(self) -> Size { @frames.ceil_div(@size) }

pub fn Blocks.span(self, block: Size) -> Span {
  require block < @count()
  claim 0 <= result.start and result.end <= @frames and result.size() == @size

  start = min(block * @size, @frames - @size)
  Span { start, end: start + @size }
}

// No frame of the master goes unchecked.
pub proof fn every_frame_is_in_a_block(blocks: Blocks, frame: Size) {
  require frame < blocks.frames
  claim frame / blocks.size < blocks.count()
  claim blocks.span(frame / blocks.size).start <= frame < blocks.span(frame / blocks.size).end
}

// Returns the frame at which each block starts in a copy with this offset.
pub fn Blocks.starts(self, offset: Int) -> List<Int> {
  List.filled_by(@count(), block => @span(block).start + offset)
}

pub data Card {
  channels: Channels,
  rate: Rate,
  blocks: Blocks,
  sound: Span?,       // from the first frame that isn't silent to the last
  cells: List<Cell>,  // block by block
} where cells.size == blocks.count() * channels

pub fn Card.cell(self, block: Size, channel: Size) -> Cell { @cells[block * @channels + channel] }

// Returns whether each block of the channel is silent.
pub fn Card.silent_blocks(self, channel: Size) -> List<Bool> {
  List.filled_by(@blocks.count(), block => @cell(block, channel).is_silent())
}

// Returns a list for each channel, of what `f` makes of each block and its cell.
pub fn Card.by_channel<T>(self, f: fn(Size, Cell) -> T) -> List<List<T>> {
  List.filled_by(@channels, channel => {
    List.filled_by(@blocks.count(), block => f(block, @cell(block, channel)))
  })
}

pub table BadMaster | message: Str {
  empty             | "it has no samples"
  cut_short         | "it's cut short, so it can't serve as a master"
}

pub fn make(master: Recording, block_frames: Frames) -> Card {
  if master.layout.is_cut_short { fail BadMaster.cut_short }
  frames = Frames.of(master.frames()) else fail BadMaster.empty
  blocks = Blocks { frames, size: min(block_frames, frames) }
  block_sums = master.window_sums(blocks.starts(0), blocks.size).flat_map(row => copy row)

  // The search runs on into silence at both ends, since a transfer may add some.
  everywhere = Span { start: -blocks.size, end: frames + 1 }
  sightings = search.find(master, everywhere, blocks.size, block_sums)
  cells = block_sums.map(sum => {
    spread: Spread = match sightings.of(sum) {
      some(:once(_)) => :once
      some(:on_several_channels(_)) => :on_several_channels
      some(:at_several_offsets) => :at_several_offsets
      none => fail master.changed()
    }

    Cell { sum, spread }
  })

  format = master.layout.format
  Card { channels: format.channels, rate: format.rate, blocks, sound: master.sound(), cells }
}
