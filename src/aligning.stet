// Describes how the copy lines up with the master: its offsets, what it has at either end, and
// where channels slipped or were rerouted.
import ./card { Card }
import ./placing { Routes }
import ./routing { Route }
import ./spans { Span }
import ./tracks { Change, Track }

// What the copy has beyond one end of the master, in frames.
pub type Edge = flush | silence(Int) | sound(Int) | missing(Int)

// Some channels' offset changed by `to - from`, somewhere within these frames of the master.
pub data Slip { channels: List<Size>, within: Span, from: Int, to: Int }

// A master channel moved to another channel of the copy, or changed its polarity.
pub data Reroute { channel: Size, within: Span, to: Route }

pub data Alignment {
  offsets: List<Int>,  // each master channel's, before any slip
  settled: Span,       // the blocks from the first that settled an offset to the last
  start: Edge,
  end: Edge,
  slips: List<Slip> = [],
  reroutes: List<Reroute> = [],
}

// For a copy that has the whole piece at this offset, with only silence around it.
pub fn of_whole(master: Card, copy_frames: Size, offset: Int) -> Alignment {
  Alignment {
    offsets: List.filled(master.channels, offset),
    settled: Span { start: 0, end: master.blocks.count() },
    start: edge(offset, false),
    end: edge(copy_frames - offset - master.blocks.frames, false),
  }
}

// `sound` is the copy's, and `is_unmatched` has an item for each block.
pub fn align(
  master: Card,
  copy_frames: Size,
  sound: Span?,
  all_tracks: [Track],
  placed: [Routes],
  is_unmatched: [Bool],
) -> Alignment {
  proved require every channel in 0..master.channels { tracks.have_channel(all_tracks, channel) }
  claim result.offsets.size == master.channels
  claim every offset in result.offsets { tracks.have_offset(all_tracks, offset) }
  claim every slip in result.slips {
    tracks.have_offset(all_tracks, slip.from) and tracks.have_offset(all_tracks, slip.to)
  }

  var offsets = List.filled(master.channels, 0), slips = List<Slip>()
  for done, track in all_tracks {
    invariant every channel, offset in offsets {
      if tracks.have_channel(all_tracks[..done], channel) { tracks.have_offset(all_tracks, offset) }
    }

    first_offset = track.first().offset
    for channel in track.channels { offsets[channel] = first_offset }
    for change in tracks.changes(track.offsets) {
      within = between(master, is_unmatched, change)
      slips.push(Slip { channels: track.channels, within, from: change.from, to: change.to })
    }
  }

  var reroutes = List<Reroute>()
  for channel, by_block in placed {
    for change in tracks.changes(placing.sounding_routes(master, channel, by_block)) {
      reroutes.push(Reroute {
        channel,
        within: between(master, is_unmatched, change),
        to: change.to,
      })
    }
  }

  slips.sort_by(slip => slip.within.start)
  reroutes.sort_by(reroute => reroute.within.start)
  first = all_tracks.map(track => track.first()).min_by(anchor => (anchor.block, anchor.offset))
    else panic("there's a track")
  last = all_tracks.map(track => track.last()).max_by(anchor => (anchor.block, anchor.offset))
    else panic("there's a track")
  Alignment {
    offsets,
    settled: Span { start: first.block, end: last.block + 1 },
    start: start_edge(first.offset, sound),
    end: end_edge(last.offset + master.blocks.frames, copy_frames, sound),
    slips,
    reroutes,
  }
}

// Returns the frames in which a change happened. An unmatched block at either side counts too,
// since the channel that was found there may have been silent when the change came.
fn between<T>(master: Card, is_unmatched: [Bool], change: Change<T>) -> Span {
  last = master.blocks.span(change.last_block)
  next = master.blocks.span(change.next_block)
  start = if is_unmatched[change.last_block] { last.start } else { last.end }
  end = if is_unmatched[change.next_block] { next.end } else { next.start }

  // The master's last block overlaps the one before it.
  Span { start: min(start, end), end: max(start, end) }
}

// `start` is the frame of the copy at which the master starts.
fn start_edge(start: Int, sound: Span?) -> Edge {
  edge(start, sound is some(heard) and heard.start < start)
}

fn end_edge(end: Int, copy_frames: Size, sound: Span?) -> Edge {
  edge(copy_frames - end, sound is some(heard) and heard.end > end)
}

fn edge(added: Int, has_sound: Bool) -> Edge {
  if added == 0 { return :flush }
  if added < 0 { return :missing(-added) }
  if has_sound { :sound(added) } else { :silence(added) }
}
