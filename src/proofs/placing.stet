// Why a block that's placed is really in the copy.
part of placing

// Whether each row has the copy's sums at one of the offsets that the track has nearest to its
// block.
spec fn are_readings_in(signal: Signal, master: Card, track: Track, readings: [Reading]) -> Bool {
  every block, reading in readings {
    every row in reading.rows {
      tracks.is_nearest(track.offsets, block, row.offset)
        and is_row_at(signal, master, master.blocks.start(block) + row.offset, row.sums)
    }
  }
}

spec fn is_row_at(signal: Signal, master: Card, start: Int, row: [Residue]) -> Bool {
  0 <= start <= signal.stems.frames - master.blocks.size
    and signal.has_sums(start, master.blocks.size, row)
}

spec fn are_windows(
  master: Card,
  frames: Int,
  track: Track,
  blocks: [Size],
  starts: [Int],
  offsets: [Int],
) -> Bool {
  blocks.size == starts.size and blocks.size == offsets.size and every at, block in blocks {
    tracks.is_nearest(track.offsets, block, offsets[at])
      and starts[at] == master.blocks.start(block) + offsets[at]
      and 0 <= starts[at] <= frames - master.blocks.size
  }
}

// Whether the search or a reading shows the block on this route.
spec fn Evidence.supports(self, block: Int, channel: Int, route: Route) -> Bool {
  @certain.get(channel)?.get(block) == some(some(route)) or @was_read(block, channel, route)
}

spec fn Evidence.was_read(self, block: Int, channel: Int, route: Route) -> Bool {
  @master.cells.get(block * @master.channels + channel) is some(cell)
    and @track_of.get(channel) is some(track)
    and @readings.get(track)?.get(block) is some(reading)
    and any row in reading.rows {
      row.sums.get(route.channel) is some(heard) and route.turns(cell.sum, heard)
    }
}

proof fn support_is_true(
  signal: Signal,
  evidence: Evidence,
  sightings: Sightings,
  all_tracks: [Track],
  block: Int,
  channel: Int,
  route: Route,
) {
  require 0 <= channel < evidence.master.channels, 0 <= block < evidence.master.blocks.count()
  require tracks.are_sightings_in(signal, evidence.master, sightings)
  require tracks.are_anchors_of(evidence.master, sightings, evidence.anchors)
  require evidence.master.has_shape(evidence.certain), evidence.readings.size == all_tracks.size
  require evidence.master.cells.get(block * evidence.master.channels + channel) is some(cell)
    and evidence.certain[channel][block] == certain_route(cell, sightings.of(cell.sum))
  require evidence.track_of.get(channel) is some(at)
    and at < all_tracks.size
    and all_tracks[at].has(channel)
    and are_readings_in(signal, evidence.master, all_tracks[at], evidence.readings[at])
  require evidence.supports(block, channel, route)
  claim any offset: Int {
    belongs_at(evidence.anchors, all_tracks, block, channel, offset)
      and evidence.master.has_block_in(signal, block, channel, route, offset)
  }
}
