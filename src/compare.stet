// Compares a copy with its master's card. Either the whole piece is there, or the copy is searched
// and its blocks are checked at the offsets that some of them settle. If none does, it's unsettled,
// and they're all checked at one offset, as a trial.
part proofs/compare

import ./aligning { Alignment }
import ./card { Card }
import ./placing { Routes }
import ./recording { Recording }
import ./routing { Route, home }
import ./search
import ./signal { Signal }
import ./spans { Span }
import ./tracks { Track }
import ./trials { Trial }
import ./whole { Whole }

pub type Status =
  | matched    // Every channel is in its place, and at least one of them fits nowhere else.
  | ambiguous  // Every channel is intact where it was tried, but none says where the block is.
  | unmatched(channels: List<Size>)

pub spec fn Status.has_lost(self, channel: Int) -> Bool {
  self is :unmatched(channels) and any lost in channels { lost == channel }
}

pub data Comparison {
  is_whole: Bool,  // Every sample is there, at one offset, with only silence around it.
  has_spare_sound: Bool = false,  // It's whole, but a channel after the master's last isn't silent.
  alignment: Alignment?,
  routes: List<Route?>,  // where each master channel's sound is first found
  blocks: List<Status>,
  placed: ProofOnly<List<Routes>>,  // where each channel's intact blocks are
}

// Whether it's whole, with no channel moved or inverted, and no other sound.
pub spec fn Comparison.is_exact(self, master: Card) -> Bool {
  @is_whole
    and not @has_spare_sound
    and @alignment is not none
    and @routes.size == master.channels
    and every c, route in @routes { route == some(home(c)) }
}

// Whether it gives this offset for every channel, as silence that was added, and shows no damage.
pub spec fn Comparison.shows_only(self, offset: Int) -> Bool {
  @alignment is some(aligned)
    and aligned.offsets.size == @routes.size
    and (every found in aligned.offsets { found == offset })
    and (if offset == 0 { aligned.start is :flush } else { aligned.start == :silence(offset) })
    and aligned.end is :flush | :silence(_)
    and aligned.slips.is_empty()
    and aligned.reroutes.is_empty()
    and every block in @blocks { block is not :unmatched(_) }
}

// Whether some channel of the block settles this offset.
spec fn is_settled_by(signal: Signal, master: Card, block: Int, offset: Int) -> Bool {
  any channel in 0..master.channels { tracks.settles(signal, master, block, channel, offset) }
}

spec fn is_settled(signal: Signal, master: Card, offset: Int) -> Bool {
  any block in 0..master.blocks.count() { is_settled_by(signal, master, block, offset) }
}

spec fn is_intact_where_settled(signal: Signal, master: Card, placed: [Routes]) -> Bool {
  every channel, routes in placed {
    every block, found in routes {
      if found is some(route) {
        any offset: Int {
          is_settled(signal, master, offset)
            and master.has_block_in(signal, block, channel, route, offset)
        }
      }
    }
  }
}

// Whether the unmatched channels of each block are the ones that have no route of their own there.
spec fn Comparison.lists_what_is_lost(self, master: Card) -> Bool {
  placing.are_apart(master, @placed)
    and @blocks.size == master.blocks.count()
    and every block, status in @blocks {
      every channel in 0..master.channels {
        status.has_lost(channel) == (@placed[channel][block] is none)
      }
    }
}

pub fn compare(master: Card, audio: Recording) -> Comparison {
  claim if succeeds { result.blocks.size == master.blocks.count() }

  // A copy that has the whole piece shows no damage.
  claim if succeeds and result.is_whole {
    every block in result.blocks { block is not :unmatched(_) }
  }

  // A copy is only called exact if it has the master at the offset given, with silence around it.
  claim every signal: Signal {
    if succeeds and audio.holds(signal) and result.is_exact(master) {
      result.alignment is some(aligned)
        and aligned.offsets.first() is some(offset)
        and master.is_exactly_in(signal, offset)
        and master.counts_as_leading(signal, offset)
    }
  }

  // One that does is always called exact, with that offset and no damage.
  claim every signal: Signal {
    every offset: Int {
      if succeeds
          and audio.holds(signal)
          and master.is_exactly_in(signal, offset)
          and master.counts_as_leading(signal, offset) {
        result.is_exact(master) and result.shows_only(offset)
      }
    }
  }

  // In a whole copy, a block is matched unless the card marks all of its channels as repeating.
  claim if succeeds and result.is_whole {
    every block, status in result.blocks { (status is :matched) == master.is_distinctive(block) }
  }

  // In any other, an intact block is matched if it settles an offset, and is ambiguous if it
  // doesn't.
  claim every signal: Signal {
    if succeeds and audio.holds(signal) and not result.is_whole {
      every block, status in result.blocks {
        status is :unmatched(_)
          or (status is :matched)
            == any offset: Int { is_settled_by(signal, master, block, offset) }
      }
    }
  }

  // There's an alignment exactly if a block settles an offset, and it has no offset that none
  // settles.
  claim every signal: Signal {
    if succeeds and audio.holds(signal) and not result.is_whole {
      if result.alignment is some(aligned) {
        aligned.offsets.size == master.channels
          and (every offset in aligned.offsets { is_settled(signal, master, offset) })
          and every slip in aligned.slips {
            is_settled(signal, master, slip.from) and is_settled(signal, master, slip.to)
          }
      } else {
        every offset: Int { not is_settled(signal, master, offset) }
      }
    }
  }

  // Damage isn't hidden. What isn't unmatched is intact on a channel of its own, at an offset that
  // a block settled or, failing that, at one offset for the whole piece.
  claim if succeeds { result.lists_what_is_lost(master) }
  claim every signal: Signal {
    if succeeds and audio.holds(signal) {
      if result.alignment is not none and not result.is_whole {
        is_intact_where_settled(signal, master, result.placed)
      } else {
        any offset: Int { placing.are_intact_at(signal, master, result.placed, offset) }
      }
    }
  }

  sound = audio.sound()
  if whole.find(master, audio, sound) is some(found) { return of_whole(master, audio, found) }

  starts = Span { start: 0, end: audio.frames() - master.blocks.size + 1 }
  sightings = search.find(audio, starts, master.blocks.size, master.cells.map(cell => cell.sum))
  prove every signal: Signal {
    if audio.holds(signal) { tracks.are_sightings_in(signal, master, sightings) }
  }

  anchors = tracks.find_anchors(master, sightings)
  is_all_in_copy = master.cells.chunks(master.channels)
    .map(cells => cells.all(cell => sightings.of(cell.sum) is not none))
  all_tracks = tracks.find(anchors, is_all_in_copy)
  prove tracks.come_from(all_tracks, anchors)
  prove every signal: Signal {
    if audio.holds(signal) {
      every offset: Int {
        if tracks.have_offset(all_tracks, offset) { is_settled(signal, master, offset) }
      }
    }
  } by {
    offsets_are_settled(signal, master, anchors, all_tracks)
  }

  if all_tracks.is_empty() {
    return of_trial(master, trials.best(master, audio, sound, sightings, anchors))
  }

  (regrouped, placed) = placing.regroup(master, audio, sightings, anchors, all_tracks)
  prove every signal: Signal {
    if audio.holds(signal) { is_intact_where_settled(signal, master, placed) }
  } by {
    blocks_belong_where_settled(signal, master, anchors, regrouped, placed)
  }

  blocks = statuses(
    master,
    (block, channel) => placed[channel][block] is not none,
    (block, channel) => anchors[channel][block] is not none,
  )

  is_unmatched = blocks.map(block => block is :unmatched(_))
  alignment = aligning.align(master, audio.frames(), sound, regrouped, placed, is_unmatched)
  routes = placing.first_routes(master, placed)
  Comparison { is_whole: false, alignment, routes, blocks, placed: proof_only(placed) }
}

// The piece's channels have nothing that the master lacks, so a block repeats on them only if the
// card says so.
fn of_whole(master: Card, audio: Recording, found: Whole) -> Comparison {
  blocks = statuses(
    master,
    (_, _) => true,
    (block, channel) => {
      master.cell(block, channel).spread is not :at_several_offsets
    },
  )

  routes = found.routes.map(route => some(route))
  spec placed = found.routes.map(route => range_list(0, blocks.size).map(_ => some(route)))
  Comparison {
    is_whole: true,
    has_spare_sound: found.has_spare_sound,
    alignment: aligning.of_whole(master, audio.frames(), found.offset),
    routes,
    blocks,
    placed: proof_only(placed),
  }
}

// No block is matched, and the trial's offset isn't reported, since nothing settled it.
fn of_trial(master: Card, trial: Trial) -> Comparison {
  proved require placing.are_apart(master, trial.placed)
  claim not result.is_whole and result.alignment is none and not result.blocks.has(:matched)
  claim result.placed == trial.placed and result.lists_what_is_lost(master)

  Trial { routes, placed, .. } = trial
  blocks = statuses(master, (block, channel) => placed[channel][block] is not none, (_, _) => false)
  Comparison { is_whole: false, alignment: none, routes, blocks, placed: proof_only(placed) }
}

// Both functions take a block and a master channel.
fn statuses(
  master: Card,
  is_found: fn(Size, Size) -> Bool,
  settles: fn(Size, Size) -> Bool,
) -> List<Status> {
  claim result.size == master.blocks.count()
  claim every block, found in result {
    (every channel in 0..master.channels {
      found.has_lost(channel) == not is_found(block, channel)
    })
      and if found is :unmatched(lost) {
        lost.size > 0 and every channel in lost { channel < master.channels }
      } else {
        (found is :matched) == any channel in 0..master.channels { settles(block, channel) }
      }
  }

  channels = List.filled_by(master.channels, channel => Size(channel))
  List.filled_by(master.blocks.count(), block => {
    lost = channels.filter(channel => not is_found(block, channel))
    status(lost, channels.any(channel => settles(block, channel)))
  })
}

fn status(take lost: List<Size>, is_settled: Bool) -> Status {
  if not lost.is_empty() { :unmatched(lost) } else if is_settled { :matched } else { :ambiguous }
}
