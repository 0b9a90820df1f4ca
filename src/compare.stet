// Compares a copy with its master's card.
import ./card { Card }
import ./recording { Recording, Span }
import ./routing { Route }
import ./search
import ./whole

pub type Status =
  | matched    // Every channel is in its place, and at least one of them fits nowhere else.
  | ambiguous  // Every channel was found, but none of them says where the block is.
  | unmatched(channels: List<Size>)

// What the copy has beyond one end of the master, in frames.
pub type Edge = flush | silence(Int) | sound(Int) | missing(Int)

pub data Alignment {
  offset: Int,
  routes: List<Route>,  // for each master channel
  start: Edge,
  end: Edge,
}

pub data Comparison {
  is_whole: Bool,  // Every sample is there, at one offset, and only silence was added.
  alignment: Alignment?,
  blocks: List<Status>,
}

pub fn compare(master: Card, audio: Recording) -> Comparison {
  claim if succeeds { result.blocks.size == master.blocks.count() }

  sound = audio.sound()
  if whole.find(master, audio, sound) is some(found) {
    alignment = Alignment {
      offset: found.offset,
      routes: found.routes,
      start: start_edge(found.offset, sound),
      end: end_edge(found.offset + master.blocks.frames, audio.frames(), sound),
    }

    blocks = statuses(
      master,
      (_, _) => true,
      (block, channel) => {
        master.cell(block, channel).spread is not :at_several_offsets
      },
    )

    return Comparison { is_whole: true, alignment, blocks }
  }

  starts = Span { start: 0, end: audio.frames() - master.blocks.size + 1 }
  sightings = search.find(audio, starts, master.blocks.size, master.cells.map(cell => cell.sum))
  blocks = statuses(
    master,
    (block, channel) => sightings.of(master.cell(block, channel).sum) is not none,
    (_, _) => false,
  )

  Comparison { is_whole: false, alignment: none, blocks }
}

// Both functions take a block and a master channel.
fn statuses(
  master: Card,
  is_found: fn(Size, Size) -> Bool,
  settles: fn(Size, Size) -> Bool,
) -> List<Status> {
  channels = List.filled_by(master.channels, channel => Size(channel))
  List.filled_by(master.blocks.count(), block => {
    lost = channels.filter(channel => not is_found(block, channel))
    status(lost, channels.any(channel => settles(block, channel)))
  })
}

fn status(take lost: List<Size>, is_settled: Bool) -> Status {
  if not lost.is_empty() { :unmatched(lost) } else if is_settled { :matched } else { :ambiguous }
}

// `start` is the frame of the copy at which the master starts.
fn start_edge(start: Int, sound: Span?) -> Edge {
  edge(start, sound is some(heard) and heard.start < start)
}

fn end_edge(end: Int, copy_frames: Size, sound: Span?) -> Edge {
  edge(copy_frames - end, sound is some(heard) and heard.end > end)
}

fn edge(added: Int, has_sound: Bool) -> Edge {
  if added == 0 { return :flush }
  if added < 0 { return :missing(-added) }
  if has_sound { :sound(added) } else { :silence(added) }
}
