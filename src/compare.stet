// Compares a copy with its master's card.
import ./aligning { Alignment }
import ./card { Card }
import ./placing { Routes }
import ./recording { Recording }
import ./routing { Route, straight }
import ./search { Sightings }
import ./signal { Signal }
import ./spans { Span }
import ./tracks { Track }
import ./whole { Whole }

pub type Status =
  | matched    // Every channel is in its place, and at least one of them fits nowhere else.
  | ambiguous  // Every channel is intact where it was tried, but none says where the block is.
  | unmatched(channels: List<Size>)

pub spec fn Status.has_lost(self, channel: Int) -> Bool {
  self is :unmatched(channels) and any lost in channels { lost == channel }
}

pub data Comparison {
  is_whole: Bool,  // Every sample is there, at one offset, with only silence around it.
  has_spare_sound: Bool = false,  // It's whole, but a channel after the master's last isn't silent.
  alignment: Alignment?,
  routes: List<Route?>,  // where each master channel's sound is first found
  blocks: List<Status>,
  placed: ProofOnly<List<Routes>>,  // where each channel's intact blocks are
}

// Whether it's whole, with no channel moved or inverted, and no other sound.
pub spec fn Comparison.is_exact(self, master: Card) -> Bool {
  @is_whole
    and not @has_spare_sound
    and @alignment is not none
    and @routes.size == master.channels
    and every c, route in @routes { route == some(straight(c)) }
}

// Whether it gives this offset for every channel, as silence that was added, and shows no damage.
pub spec fn Comparison.shows_only(self, offset: Int) -> Bool {
  @alignment is some(aligned)
    and aligned.offsets.size == @routes.size
    and (every found in aligned.offsets { found == offset })
    and (if offset == 0 { aligned.start is :flush } else { aligned.start == :silence(offset) })
    and aligned.end is :flush | :silence(_)
    and aligned.slips.is_empty()
    and aligned.reroutes.is_empty()
    and every block in @blocks { block is not :unmatched(_) }
}

// Whether some channel of the block settles this offset.
spec fn is_settled_by(signal: Signal, master: Card, block: Int, offset: Int) -> Bool {
  any channel in 0..master.channels { tracks.settles(signal, master, block, channel, offset) }
}

spec fn is_settled(signal: Signal, master: Card, offset: Int) -> Bool {
  any block in 0..master.blocks.count() { is_settled_by(signal, master, block, offset) }
}

// Whether the copy has every block that's placed, on its route, at this offset.
spec fn Comparison.is_intact_at(self, signal: Signal, master: Card, offset: Int) -> Bool {
  every channel, routes in @placed {
    every block, found in routes {
      if found is some(route) { master.has_block_in(signal, block, channel, route, offset) }
    }
  }
}

spec fn is_intact_where_settled(signal: Signal, master: Card, placed: [Routes]) -> Bool {
  every channel, routes in placed {
    every block, found in routes {
      if found is some(route) {
        any offset: Int {
          is_settled(signal, master, offset)
            and master.has_block_in(signal, block, channel, route, offset)
        }
      }
    }
  }
}

proof fn offsets_are_settled(
  signal: Signal,
  master: Card,
  anchors: [List<Int?>],
  all_tracks: [Track],
) {
  require master.has_shape(anchors), tracks.are_anchors_in(signal, master, anchors)
  require tracks.come_from(all_tracks, anchors)
  claim every offset: Int {
    if tracks.have_offset(all_tracks, offset) { is_settled(signal, master, offset) }
  }
}

proof fn blocks_belong_where_settled(
  signal: Signal,
  master: Card,
  anchors: [List<Int?>],
  all_tracks: [Track],
  placed: [Routes],
) {
  require master.has_shape(anchors), tracks.are_anchors_in(signal, master, anchors)
  require placing.are_intact_in(signal, master, anchors, all_tracks, placed)
  require every offset: Int {
    if tracks.have_offset(all_tracks, offset) { is_settled(signal, master, offset) }
  }

  claim is_intact_where_settled(signal, master, placed)
}

// Whether the unmatched channels of each block are the ones that have no route of their own there.
spec fn Comparison.lists_what_is_lost(self, master: Card) -> Bool {
  placing.are_apart(master, @placed)
    and @blocks.size == master.blocks.count()
    and every block, status in @blocks {
      every channel in 0..master.channels {
        status.has_lost(channel) == (@placed[channel][block] is none)
      }
    }
}

pub fn compare(master: Card, audio: Recording) -> Comparison {
  claim if succeeds { result.blocks.size == master.blocks.count() }

  // A copy that has the whole piece shows no damage.
  claim if succeeds and result.is_whole {
    every block in result.blocks { block is not :unmatched(_) }
  }

  // A copy is only called exact if it has the master at the offset given, with silence around it.
  claim every signal: Signal {
    if succeeds and audio.holds(signal) and result.is_exact(master) {
      result.alignment is some(aligned)
        and aligned.offsets.first() is some(offset)
        and master.is_exactly_in(signal, offset)
        and master.counts_as_leading(signal, offset)
    }
  }

  // One that does is always called exact, with that offset and no damage.
  claim every signal: Signal {
    every offset: Int {
      if succeeds
          and audio.holds(signal)
          and master.is_exactly_in(signal, offset)
          and master.counts_as_leading(signal, offset) {
        result.is_exact(master) and result.shows_only(offset)
      }
    }
  }

  // In a whole copy, a block is matched unless the card marks all of its channels as repeating.
  claim if succeeds and result.is_whole {
    every block, status in result.blocks { (status is :matched) == master.is_distinctive(block) }
  }

  // In any other, an intact block is matched if it settles an offset, and is ambiguous if it
  // doesn't.
  claim every signal: Signal {
    if succeeds and audio.holds(signal) and not result.is_whole {
      every block, status in result.blocks {
        status is :unmatched(_)
          or (status is :matched)
            == any offset: Int { is_settled_by(signal, master, block, offset) }
      }
    }
  }

  // There's an alignment exactly if a block settles an offset, and it has no offset that none
  // settles.
  claim every signal: Signal {
    if succeeds and audio.holds(signal) and not result.is_whole {
      if result.alignment is some(aligned) {
        aligned.offsets.size == master.channels
          and (every offset in aligned.offsets { is_settled(signal, master, offset) })
          and every slip in aligned.slips {
            is_settled(signal, master, slip.from) and is_settled(signal, master, slip.to)
          }
      } else {
        every offset: Int { not is_settled(signal, master, offset) }
      }
    }
  }

  // Damage isn't hidden. What isn't unmatched is intact on a channel of its own, at an offset that
  // a block settled or, failing that, at one offset for the whole piece.
  claim if succeeds { result.lists_what_is_lost(master) }
  claim every signal: Signal {
    if succeeds and audio.holds(signal) {
      if result.alignment is not none and not result.is_whole {
        is_intact_where_settled(signal, master, result.placed)
      } else {
        any offset: Int { result.is_intact_at(signal, master, offset) }
      }
    }
  }

  sound = audio.sound()
  if whole.find(master, audio, sound) is some(found) { return of_whole(master, audio, found) }

  starts = Span { start: 0, end: audio.frames() - master.blocks.size + 1 }
  sightings = search.find(audio, starts, master.blocks.size, master.cells.map(cell => cell.sum))
  prove every signal: Signal {
    if audio.holds(signal) { tracks.are_sightings_in(signal, master, sightings) }
  }

  anchors = tracks.find_anchors(master, sightings)
  is_heard = master.cells.chunks(master.channels)
    .map(cells => cells.all(cell => sightings.of(cell.sum) is not none))
  all_tracks = tracks.find(anchors, is_heard)
  prove tracks.come_from(all_tracks, anchors)
  prove every signal: Signal {
    if audio.holds(signal) {
      every offset: Int {
        if tracks.have_offset(all_tracks, offset) { is_settled(signal, master, offset) }
      }
    }
  } by {
    offsets_are_settled(signal, master, anchors, all_tracks)
  }

  if all_tracks.is_empty() { return unaligned(master, audio, sound, sightings, anchors) }

  (regrouped, placed) = placing.regroup(master, audio, sightings, anchors, all_tracks)
  prove every signal: Signal {
    if audio.holds(signal) { is_intact_where_settled(signal, master, placed) }
  } by {
    blocks_belong_where_settled(signal, master, anchors, regrouped, placed)
  }

  blocks = statuses(
    master,
    (block, channel) => placed[channel][block] is not none,
    (block, channel) => anchors[channel][block] is not none,
  )

  is_unmatched = blocks.map(block => block is :unmatched(_))
  alignment = aligning.align(master, audio.frames(), sound, regrouped, placed, is_unmatched)
  routes = placing.first_routes(master, placed)
  Comparison { is_whole: false, alignment, routes, blocks, placed: proof_only(placed) }
}

// The piece's channels have nothing that the master lacks, so a block repeats on them only if the
// card says so.
fn of_whole(master: Card, audio: Recording, found: Whole) -> Comparison {
  blocks = statuses(
    master,
    (_, _) => true,
    (block, channel) => {
      master.cell(block, channel).spread is not :at_several_offsets
    },
  )

  routes = found.routes.map(route => some(route))
  spec placed = found.routes.map(route => range_list(0, blocks.size).map(_ => some(route)))
  Comparison {
    is_whole: true,
    has_spare_sound: found.has_spare_sound,
    alignment: aligning.of_whole(master, audio.frames(), found.offset),
    routes,
    blocks,
    placed: proof_only(placed),
  }
}

// With no settled offset, the blocks still have to be intact together, at one offset, or a loop
// that survives anywhere would vouch for all of them. Of the few offsets that the ends of the sound
// suggest, this takes the first that shows the least damage. It isn't settled, and isn't reported.
fn unaligned(
  master: Card,
  audio: Recording,
  sound: Span?,
  sightings: Sightings,
  anchors: [List<Int?>],
) -> Comparison {
  proved require tracks.are_anchors_of(master, sightings, anchors)
  proved require every offsets in anchors {
    every offset in offsets { offset is none }
  }

  claim if succeeds { result.is_unsettled(master) }
  claim every signal: Signal {
    if succeeds and audio.holds(signal) and tracks.are_sightings_in(signal, master, sightings) {
      any offset: Int { result.is_intact_at(signal, master, offset) }
    }
  }

  offsets = trial_offsets(master.sound, sound)
  var best = tried_at(master, audio, sightings, anchors, offsets[0])
  var best_offset = offsets[0]
  is_as_long = audio.frames() == master.blocks.frames
  for offset in offsets[1..] {
    trial = tried_at(master, audio, sightings, anchors, offset)

    // If nothing was added or cut, a tone whose start is muted is still where it was.
    if is_as_long and best_offset == 0 and best.keeps_in_place(trial) { continue }
    if trial.cost() < best.cost() {
      best = trial
      best_offset = offset
    }
  }

  best
}

spec fn Comparison.is_unsettled(self, master: Card) -> Bool {
  not @is_whole and @alignment is none and not @blocks.has(:matched) and @lists_what_is_lost(master)
}

fn tried_at(
  master: Card,
  audio: Recording,
  sightings: Sightings,
  anchors: [List<Int?>],
  offset: Int,
) -> Comparison {
  proved require tracks.are_anchors_of(master, sightings, anchors)
  proved require every offsets in anchors {
    every found in offsets { found is none }
  }

  claim if succeeds { result.is_unsettled(master) }
  claim every signal: Signal {
    if succeeds and audio.holds(signal) and tracks.are_sightings_in(signal, master, sightings) {
      result.is_intact_at(signal, master, offset)
    }
  }

  placed = placing.place(master, audio, sightings, anchors, [tracks.steady(master, offset)])
  blocks = statuses(master, (block, channel) => placed[channel][block] is not none, (_, _) => false)
  routes = placing.first_routes(master, placed)
  Comparison { is_whole: false, alignment: none, routes, blocks, placed: proof_only(placed) }
}

// Lower is better. Half a period's shift can pass for an inversion or a move, so a tie goes to the
// trial that needs none.
fn Comparison.cost(self) -> (Int, Bool) { (@damage(), routing.is_rewired(@routes)) }

// Whether it has nothing moved or inverted, and finds each channel that the other does.
fn Comparison.keeps_in_place(self, other: Comparison) -> Bool {
  for channel, route in @routes {
    if route is none and other.routes[channel] is not none { return false }
  }

  not routing.is_rewired(@routes)
}

// Counts each block once for each channel that it has lost.
fn Comparison.damage(self) -> Int {
  @blocks.sum(block => if block is :unmatched(lost) { lost.size } else { 0 })
}

// Lines up the files' starts, their first sounds and their last sounds. The last is left out if it
// would cut off the master's start, since a loop that's too short has more likely lost its end.
fn trial_offsets(sound: Span?, copy_sound: Span?) -> List<Int> {
  var offsets: List<Int> = [0]
  if sound is some(made) and copy_sound is some(heard) {
    offsets.push_unique(heard.start - made.start)
    if heard.end > made.end { offsets.push_unique(heard.end - made.end) }
  }

  offsets
}

// Both functions take a block and a master channel.
fn statuses(
  master: Card,
  is_found: fn(Size, Size) -> Bool,
  settles: fn(Size, Size) -> Bool,
) -> List<Status> {
  claim result.size == master.blocks.count()
  claim every block, found in result {
    (every channel in 0..master.channels {
      found.has_lost(channel) == not is_found(block, channel)
    })
      and if found is :unmatched(lost) {
        lost.size > 0 and every channel in lost { channel < master.channels }
      } else {
        (found is :matched) == any channel in 0..master.channels { settles(block, channel) }
      }
  }

  channels = List.filled_by(master.channels, channel => Size(channel))
  List.filled_by(master.blocks.count(), block => {
    lost = channels.filter(channel => not is_found(block, channel))
    status(lost, channels.any(channel => settles(block, channel)))
  })
}

fn status(take lost: List<Size>, is_settled: Bool) -> Status {
  if not lost.is_empty() { :unmatched(lost) } else if is_settled { :matched } else { :ambiguous }
}
