// Follows the offset from block to block. It's settled only by anchors, which are blocks that fit
// at just one offset, and is carried from them across silence, loops and damage.
import ./card { Card, Cell }
import ./search { Sighting, Sightings }
import ./signal { Signal }
import ./spans { Span }
import ./sums

// The frames at which a block could start, and lie wholly inside the copy.
pub spec fn starts_in(signal: Signal, master: Card) -> Span {
  Span { start: 0, end: signal.stems.frames - master.blocks.size + 1 }
}

// Whether one block of one channel may settle this offset. The card mustn't mark it as repeating,
// and the copy has to have it, or its inverse, at this offset and at no other.
pub spec fn settles(signal: Signal, master: Card, block: Int, channel: Int, offset: Int) -> Bool {
  cell = master.cells.get(block * master.channels + channel) else return false
  (size, magnitude) = (master.blocks.size, sums.magnitude(cell.sum))
  (frame, end) = (master.blocks.start(block) + offset, starts_in(signal, master).end)
  cell.spread is not :at_several_offsets
    and 0 <= frame < end
    and search.occurs_at(signal, size, magnitude, frame)
    and not search.occurs_twice(signal, 0, end, size, magnitude)
}

// Whether these are the results of searching all of the copy for all of the card's sums.
pub spec fn are_sightings_in(signal: Signal, master: Card, sightings: Sightings) -> Bool {
  starts = starts_in(signal, master)
  sightings.are_true(signal, starts, master.blocks.size) and every cell in master.cells {
    sightings.miss_none(signal, starts, master.blocks.size, sums.magnitude(cell.sum))
  }
}

// Whether each block of each channel has the offset that it settles, or none if it settles none.
pub spec fn are_anchors_in(signal: Signal, master: Card, anchors: [List<Int?>]) -> Bool {
  every channel, offsets in anchors {
    every block, found in offsets {
      (if found is some(offset) { settles(signal, master, block, channel, offset) })
        and every offset: Int {
          if settles(signal, master, block, channel, offset) { found is not none }
        }
    }
  }
}

// Whether each block that occurs just once, in both the master and the copy, has its offset.
pub spec fn are_anchors_of(master: Card, sightings: Sightings, anchors: [List<Int?>]) -> Bool {
  master.has_shape(anchors) and every channel, offsets in anchors {
    every block, found in offsets {
      if master.cells.get(block * master.channels + channel) is some(cell)
          and cell.spread is :once
          and sightings.of(cell.sum) is some(:once(window)) {
        found is some(offset) and offset == window.frame - master.blocks.start(block)
      }
    }
  }
}

// Returns each channel's anchors, by block.
pub fn find_anchors(master: Card, sightings: Sightings) -> List<List<Int?>> {
  claim are_anchors_of(master, sightings, result)
  claim every signal: Signal {
    if are_sightings_in(signal, master, sightings) { are_anchors_in(signal, master, result) }
  }

  master.by_channel((block, cell) => {
    anchor(cell, master.blocks.span(block).start, sightings.of(cell.sum))
  })
}

// Returns the offset that one block of one channel settles, if it settles any. `start` is the
// block's first frame in the master.
fn anchor(cell: Cell, start: Int, sighting: Sighting?) -> Int? {
  claim if cell.spread is :at_several_offsets { result is none }
  claim if sighting is none or sighting is some(:at_several_offsets) { result is none }
  claim if cell.spread is not :at_several_offsets and sighting is some(:once(window)) {
    result == window.frame - start
  }

  if cell.spread is :at_several_offsets { return none }
  (try sighting?.only_frame()) - start
}

// Channels that keep in step, so that one's anchors serve while another is silent. There's usually
// just one track. A channel that slips by itself gets its own.
pub data Track { channels: List<Size>, offsets: List<Int?> }

pub spec fn have_offset(tracks: [Track], offset: Int) -> Bool {
  any track in tracks { track.offsets.has(offset) }
}

// Whether the tracks have no offset that isn't an anchor's.
pub spec fn come_from(tracks: [Track], anchors: [List<Int?>]) -> Bool {
  every offset: Int {
    if have_offset(tracks, offset) {
      any offsets in anchors { offsets.has(offset) }
    }
  }
}

pub spec fn Track.has(self, channel: Int) -> Bool {
  any member in @channels { member == channel }
}

pub spec fn have_channel(tracks: [Track], channel: Int) -> Bool {
  any track in tracks { track.has(channel) }
}

// Returns the position of each channel's track.
pub fn index_by_channel(tracks: [Track], channels: Size) -> List<Size> {
  claim result.size == channels
  claim every channel, at in result {
    if have_channel(tracks, channel) { at < tracks.size and tracks[at].has(channel) }
  }

  var track_of = List.filled(channels, Size(0))
  for index, track in tracks {
    for done, member in track.channels {
      invariant every channel, at in track_of {
        if have_channel(tracks[..index], channel) or track.channels[..done].has(Size(channel)) {
          at < tracks.size and tracks[at].has(channel)
        }
      }

      track_of[member] = index
    }
  }

  track_of
}

// Returns the channels whose track is at this position.
pub fn members(track_of: [Size], at: Size) -> List<Size> {
  claim every channel, track in track_of {
    if track == at { result.has(Size(channel)) }
  }

  List.filled_by(track_of.size, channel => Size(channel)).filter(channel => track_of[channel] == at)
}

// Returns the same tracks, with each channel in the one at the position given.
pub fn reassigned(tracks: [Track], channels: Size, track_of: [Size]) -> List<Track> {
  require track_of.size == channels, track_of.all(at => at < tracks.size)
  claim every offset: Int { have_offset(result, offset) == have_offset(tracks, offset) }
  claim every channel in 0..channels { have_channel(result, channel) }

  moved = List.filled_by(tracks.size, at => Track { ..tracks[at], channels: members(track_of, at) })
  prove every channel in 0..channels { have_channel(moved, channel) } by {
    prove moved[track_of[channel]].has(channel)
  }

  moved
}

// Whether the block's value is known to be this, or it isn't known, and this is the nearest known
// value before or after it.
pub spec fn is_nearest<T: Exact + Equal>(known: [T?], block: Int, value: T) -> Bool {
  any at in 0..known.size {
    known[at] == some(value) and every other in 0..known.size {
      if at < other <= block or block <= other < at { known[other] is none }
    }
  }
}

// Returns a track that has every channel at this offset throughout, for when none was settled.
pub fn steady(master: Card, offset: Int) -> Track {
  claim every channel in 0..master.channels { result.channels.get(channel) == channel }
  claim every found in result.offsets { found == some(offset) }

  Track {
    channels: List.filled_by(master.channels, channel => Size(channel)),
    offsets: List.filled(master.blocks.count(), some(offset)),
  }
}

// Divides the channels into tracks. A slip can leave its block intact, at the old offset on a
// channel that only sounds before it, and at the new one on a channel that only sounds after it. If
// the channels disagree nowhere else, they haven't parted. `is_all_in_copy` says whether the copy
// has each block somewhere, on all of its channels.
pub fn find(anchors: [List<Int?>], is_all_in_copy: [Bool]) -> List<Track> {
  apart = group(anchors)
  if apart.size <= 1 { return apart }
  together = group(without_slipped_blocks(anchors, is_all_in_copy))
  if together.size == 1 { together } else { apart }
}

// Leaves out each block that has both the offset before it and the one after it, unless another
// was lost there, in which a channel more likely slipped alone.
fn without_slipped_blocks(anchors: [List<Int?>], is_all_in_copy: [Bool]) -> List<List<Int?>> {
  claim result.size == anchors.size
  claim every channel, offsets in result {
    every block, offset in offsets {
      offset is none or anchors[channel].get(block) == some(offset)
    }
  }

  blocks = List.filled_by(is_all_in_copy.size, block => Size(block))
  settled = blocks.map(block => Set.of(anchors.filter_map(offsets => offsets[block])))
  anchored = blocks.filter(block => settled[block].size > 0)
  var kept = copy anchors
  for at in 1..anchored.size - 1 {
    (last, block, next) = (anchored[at - 1], anchored[at], anchored[at + 1])
    if (settled[last].size, settled[block].size, settled[next].size) != (1, 2, 1) { continue }
    if settled[block] != settled[last].union(settled[next]) { continue }
    if is_all_in_copy[last..block].has(false) or is_all_in_copy[block + 1..next + 1].has(false) {
      continue
    }

    for edit offsets in kept { offsets[block] = none }
  }

  kept
}

// `anchors` has each channel's anchors, by block. Returns no tracks if there are no anchors.
pub fn group(anchors: [List<Int?>]) -> List<Track> {
  // A track has no offset that some channel didn't settle in that block.
  claim every track in result {
    every block, offset in track.offsets {
      offset is none or any settled in anchors { settled.get(block) == some(offset) }
    }
  }

  // There are tracks if any block settled an offset, and then every channel is in one.
  claim result.is_empty() == every offsets in anchors {
    every offset in offsets { offset is none }
  }

  claim if not result.is_empty() {
    every channel in 0..anchors.size { have_channel(result, channel) }
  }

  var tracks = List<Track>(), unanchored = List<Size>()
  for channel, offsets in anchors {
    invariant every c in 0..channel { unanchored.has(c) or have_channel(tracks, c) }

    if offsets.all(offset => offset is none) {
      unanchored.push(channel)
      continue
    }

    scores = tracks.map(track => track.agreement(offsets))
    if scores.find_max_by(score => score else -1) is some(best) and scores[best] is not none {
      tracks[best].join(channel, offsets)
    } else {
      tracks.push(Track { channels: [channel], offsets })
    }
  }

  // Channels with no anchor start in the largest. `placing.regroup` moves those that fit another.
  if tracks.find_max_by(track => track.channels.size) is some(largest) {
    tracks[largest].channels.append(unanchored)
    tracks[largest].channels.sort()
  }

  tracks
}

// Returns how many of these anchors have the offset that the track has reached by then, or none if
// one of them contradicts the track's anchor in the same block.
fn Track.agreement(self, offsets: [Int?]) -> Int? {
  var count = 0, reached: Int? = @first().offset
  for block, offset in offsets {
    reached = @offsets[block] else reached
    if offset is none { continue }
    if offset == reached { count += 1 } else if @offsets[block] is not none { return none }
  }

  count
}

fn Track.join(edit self, channel: Size, offsets: [Int?]) {
  @channels.push(channel)
  for block, edit offset in @offsets { offset = offset else offsets[block] }
}

pub data Anchor { block: Size, offset: Int }

pub fn Track.first(self) -> Anchor {
  @anchor_in(@offsets.find_where(offset => offset is not none))
}

pub fn Track.last(self) -> Anchor {
  @anchor_in(@offsets.find_last_where(offset => offset is not none))
}

fn Track.anchor_in(self, found: Int?) -> Anchor {
  if found is some(block) and @offsets[block] is some(offset) { return Anchor { block, offset } }
  panic("every track has an anchor")
}

// Returns what each block may be expected to have: its own value if that's known, and otherwise the
// nearest known ones before and after it.
pub fn carry<T: Plain + Equal>(known: [T?]) -> List<List<T>> {
  claim result.size == known.size
  claim every block, values in result {
    every value in values { is_nearest(known, block, value) }
  }

  var expected = List.filled(known.size, List<T>()), before: T? = none, after: T? = none
  spec var at = 0
  for block, value in known {
    invariant if before is not none {
      0 <= at < block
        and known[at] == before
        and every other in at + 1..block { known[other] is none }
    }

    spec at = if value is none { at } else { block }
    before = value else before
    if before is some(nearest) { expected[block].push(nearest) }
  }

  for block, value in reverse known {
    invariant if after is not none {
      block <= at < known.size
        and known[at] == after
        and every other in block..at { known[other] is none }
    }

    spec at = if value is none { at } else { block }
    after = value else after
    if after is some(nearest) { expected[block].push_unique(nearest) }
  }

  expected
}

// Returns one offset for each block. Between two anchors it changes at most once, or blocks could
// step around damage by going back and forth. It changes where that leaves the least damage, and as
// late as it can. `damage` takes a block and an offset.
pub fn Track.course(self, damage: fn(Size, Int) -> Int) -> List<Int> {
  var course = carry(@offsets).map(nearest => nearest[0])
  for change in changes(@offsets) {
    var first_slipped = change.next_block, spared = 0, most_spared = 0
    for block in reverse change.last_block + 1..change.next_block {
      spared += damage(block, change.from) - damage(block, change.to)
      if spared > most_spared {
        first_slipped = block
        most_spared = spared
      }
    }

    course[first_slipped..change.next_block].fill(change.to)
  }

  course
}

// A value that was `from` in one block, and was `to` in the next block where it's known.
pub data Change<T> { last_block: Size, next_block: Size, from: T, to: T }

pub fn changes<T: Plain + Equal>(known: [T?]) -> List<Change<T>> {
  // A change is only ever seen between two blocks whose values are known.
  claim every change in result {
    change.last_block < change.next_block < known.size
      and known[change.last_block] == some(change.from)
      and known[change.next_block] == some(change.to)
  }

  var found = List<Change<T>>(), latest: (Size, T)? = none
  for next_block, value in known {
    invariant if latest is some((block, seen)) { block < next_block and known[block] == some(seen) }

    to = value else continue
    if latest is some((last_block, from)) and from != to {
      found.push(Change { last_block, next_block, from, to })
    }

    latest = (next_block, to)
  }

  found
}
