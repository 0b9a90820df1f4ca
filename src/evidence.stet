// Gathers what the search and the copy's sums show of each block, for both stages to draw on.
part of placing

// The sums of the copy's channels, at one of the offsets that a block may have.
data Row { offset: Int, sums: List<Residue> }

data Reading { rows: List<Row> = [] }

data Evidence {
  master: read Card,
  copy_channels: Size,
  anchors: [List<Int?>],
  certain: List<Routes>,  // the blocks that occur just once, in both the master and the copy
  is_in_copy: List<List<Bool>>,  // whether each block is anywhere in the copy
  alike: List<List<Int>>,  // how many of the master's channels have each block's sound
  fewest_alike: List<Int>,  // the least of those, for each channel
  readings: List<List<Reading>>,  // by track, and then by block
  track_of: List<Size>,
}

fn gather(
  master: Card,
  audio: Recording,
  sightings: Sightings,
  anchors: [List<Int?>],
  all_tracks: [Track],
) -> Evidence {
  certain = master.by_channel((_, cell) => certain_route(cell, sightings.of(cell.sum)))
  is_in_copy = master.by_channel((_, cell) => sightings.of(cell.sum) is not none)
  alike = master.count_alike()
  readings = all_tracks.map(track => read_track(master, audio, track, certain, is_in_copy))
  track_of = tracks.index_by_channel(all_tracks, master.channels)
  Evidence {
    master,
    copy_channels: audio.channels(),
    anchors,
    certain,
    is_in_copy,
    fewest_alike: alike.map(counts => counts.min() else panic("there's a block")),
    alike,
    readings,
    track_of,
  }
}

fn certain_route(cell: Cell, sighting: Sighting?) -> Route? {
  if cell.spread is :once and sighting is some(:once(window)) {
    Route { channel: window.channel, is_inverted: window.sum != cell.sum }
  } else {
    none
  }
}

// Sums the copy wherever the search left one of the track's channels in doubt.
fn read_track(
  master: Card,
  audio: Recording,
  track: Track,
  certain: [Routes],
  is_in_copy: [List<Bool>],
) -> List<Reading> {
  claim every signal: Signal {
    if succeeds and audio.holds(signal) { are_readings_in(signal, master, track, result) }
  }

  var blocks = List<Size>(), starts = List<Int>(), tried = List<Int>()
  for block, offsets in tracks.carry(track.offsets) {
    invariant are_windows(master, audio.frames(), track, blocks, starts, tried)

    if not track.channels.any(c => is_in_copy[c][block] and certain[c][block] is none) { continue }
    for offset in offsets {
      window = master.blocks.span(block).shifted(offset)
      if window.start >= 0 and window.end <= audio.frames() {
        blocks.push(block)
        starts.push(window.start)
        tried.push(offset)
      }
    }
  }

  var readings = List.filled(master.blocks.count(), Reading {})
  for at, row in take audio.window_sums(starts, master.blocks.size, audio.channels()) {
    readings[blocks[at]].rows.push(Row { offset: tried[at], sums: row })
  }

  readings
}

// Whether the copy has the block on this route. With no offset, any that it may have will do.
fn Evidence.fits(self, block: Size, channel: Size, route: Route, offset: Int? = none) -> Bool {
  claim if result { @supports(block, channel, route) }

  if @certain[channel][block] is some(certain) { return route == certain }
  sum = @master.cell(block, channel).sum
  @readings[@track_of[channel]][block].rows.any(row => {
    (offset is none or offset == row.offset) and route.carries(sum, row.sums)
  })
}

// Whether the block isn't silent, and is somewhere in the copy.
fn Evidence.has_sound_left(self, block: Size, channel: Size) -> Bool {
  @is_in_copy[channel][block] and not @master.cell(block, channel).is_silent()
}

// Whether the block is on the route's channel of the copy, with either polarity.
inline fn Evidence.is_on(
  self,
  block: Size,
  channel: Size,
  route: Route,
  offset: Int? = none,
) -> Bool {
  @fits(block, channel, route, offset) or @fits(block, channel, route.flipped(), offset)
}

// A channel has no home if the copy has too few.
fn Evidence.home(self, channel: Size) -> Route? {
  if channel < @copy_channels { routing.home(channel) } else { none }
}
