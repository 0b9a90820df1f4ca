// What a card shows of a copy, given the samples of both the master and the copy.
part of card

// A copy that only has silence added before and after is exact, at the length of the first.
pub proof fn added_silence_is_exact(
  made: Card,
  master: Signal,
  transfer: Signal,
  before: Size,
  after: Size,
) {
  require made.describes(master), transfer.is_padded(master, before, after)
  claim made.is_exactly_in(transfer, before)
  claim if after == 0 { made.counts_as_leading(transfer, before) }

  channels = made.channels
  prove every frame in 0..transfer.stems.frames {
    every c in 0..channels {
      transfer.sample(frame, c) == master.sample(frame - before, c)
    }
  }

  prove every c in 0..channels {
    every block in 0..made.blocks.count() {
      made.has_block_in(transfer, block, c, home(Size(c)), before)
    }
  } by {
    first = made.blocks.start(block) * channels + c
    prove made.has_block_in(master, block, c, home(Size(c)), 0)
    sums.windows_agree(
      transfer.samples(),
      first + before * channels,
      master.samples(),
      first,
      channels,
      made.blocks.size,
    )
  }
}

// An exact copy stays exact, at the same offset, when unused tracks are added after its channels.
pub proof fn unused_tracks_leave_it_exact(made: Card, good: Signal, wider: Signal, offset: Int) {
  require made.is_exactly_in(good, offset), good.channels() == made.channels
  require wider.adds_unused_tracks(good)
  claim made.is_exactly_in(wider, offset)

  prove every block in 0..made.blocks.count() {
    every c in 0..wider.channels() {
      wider.sum(made.blocks.start(block) + offset, c, made.blocks.size)
        == if c < made.channels {
          good.sum(made.blocks.start(block) + offset, c, made.blocks.size)
        } else {
          0
        }
    }
  } by {
    unused_tracks_keep_the_sums(wider, good, made.blocks.start(block) + offset, c, made.blocks.size)
  }
}

proof fn unused_tracks_keep_the_sums(
  wider: Signal,
  good: Signal,
  start: Int,
  channel: Int,
  frames: Int,
) {
  require wider.adds_unused_tracks(good), 0 <= channel < wider.channels()
  require 0 <= start, start + frames <= wider.stems.frames

  spec heard =
    sums.window(wider.samples(), wider.channels(), start * wider.channels() + channel, frames)
  claim if channel < good.channels() {
    heard == sums.window(good.samples(), good.channels(), start * good.channels() + channel, frames)
  } else {
    sums.weighted(heard) == 0
  }

  if frames > 0 {
    unused_tracks_keep_the_sums(wider, good, start, channel, frames - 1)
    last = start + frames - 1
    prove wider.sample(last, channel)
      == if channel < good.channels() { good.sample(last, channel) } else { 0 }
  }
}

// A copy with one sample changed is never exact, with or without spare channels. That doesn't
// depend on chance.
pub proof fn one_changed_sample_is_noticed(
  made: Card,
  master: Signal,
  transfer: Signal,
  frame: Size,
  channel: Size,
  offset: Int,
) {
  require made.describes(master), transfer.stems.frames == master.stems.frames
  require frame < master.stems.frames, channel < master.channels()
  require every at in 0..master.stems.frames {
    (transfer.sample(at, channel) != master.sample(at, channel)) == (at == frame)
  }

  claim not made.is_exactly_in(transfer, offset)

  if transfer.channels() >= made.channels {
    // The change shows in the block that has its frame.
    every_frame_is_in_a_block(made.blocks, frame)
    block = frame / made.blocks.size
    start = made.blocks.start(block)
    prove made.has_block_in(master, block, channel, home(channel), 0)

    sums.one_change_shows(
      transfer.samples(),
      transfer.channels(),
      start * transfer.channels() + channel,
      master.samples(),
      made.channels,
      start * made.channels + channel,
      made.blocks.size,
      frame - start,
    )
  }
}

// With integers and 32-bit floats, that goes for any change to the sample's true value.
pub proof fn one_changed_level_is_noticed(
  made: Card,
  master: Signal,
  transfer: Signal,
  frame: Size,
  channel: Size,
  offset: Int,
) {
  require master.has_no_doubles(), transfer.has_no_doubles()
  require made.describes(master), transfer.stems.frames == master.stems.frames
  require frame < master.stems.frames, channel < master.channels()
  require every at in 0..master.stems.frames {
    (transfer.level(at * transfer.channels() + channel)
        != master.level(at * master.channels() + channel))
      == (at == frame)
  }

  claim not made.is_exactly_in(transfer, offset)

  if transfer.channels() >= made.channels {
    prove every at in 0..master.stems.frames {
      (transfer.sample(at, channel) != master.sample(at, channel)) == (at == frame)
    } by {
      only_equal_levels_count_as_equal(
        master,
        at * master.channels() + channel,
        transfer,
        at * transfer.channels() + channel,
      )
    }

    one_changed_sample_is_noticed(made, master, transfer, frame, channel, offset)
  }
}

// If no file ends before an exact piece does, the files themselves hold all of it.
pub proof fn the_files_hold_the_master(made: Card, transfer: Signal, offset: Int) {
  require made.is_exactly_in(transfer, offset)
  require every stem in transfer.stems.all {
    stem.first_channel >= made.channels or offset + made.blocks.frames <= stem.layout.frames
  }

  claim made.is_in_files(transfer, offset)

  prove every index, stem in transfer.stems.all {
    every channel in 0..min(stem.channels(), made.channels - stem.first_channel) {
      every block in 0..made.blocks.count() {
        made.has_block_in_file(transfer, index, block, channel, offset)
      }
    }
  } by {
    own = stem.first_channel + channel
    prove made.has_block_in(transfer, block, own, home(Size(own)), offset)
    a_window_is_its_files(
      transfer,
      index,
      made.blocks.start(block) + offset,
      channel,
      made.blocks.size,
    )
  }
}

// How a master's channels are divided among files makes no difference to its sums or its sound.
pub proof fn the_same_channels_get_the_same_sums(a: Card, b: Card, one: Signal, set: Signal) {
  require a.describes(one), b.describes(set), a.blocks.size == b.blocks.size
  require set.is_padded(one, 0, 0)
  claim a.channels == b.channels and a.blocks == b.blocks and a.sound == b.sound
  claim every channel in 0..a.channels {
    every block in 0..a.blocks.count() { a.cell(block, channel).sum == b.cell(block, channel).sum }
  }

  added_silence_is_exact(a, one, set, 0, 0)

  // Both cards now describe the set, so they agree on where its sound is.
  there_is_one_sound(set, up_to(a.channels), set.all_frames(), a.sound, b.sound)
}

proof fn silence_is_at_both_ends(master: Signal, frames: Size) {
  claim master.sum(-frames, 0, frames) == 0 and master.sum(master.stems.frames, 0, frames) == 0

  channels = master.channels()

  // One window lies wholly before the master, and the other wholly after it.
  sums.silence_sums_to_zero(master.samples(), channels, -frames * channels, frames)
  sums.silence_sums_to_zero(master.samples(), channels, master.stems.frames * channels, frames)
}

proof fn repeats_are_seen(
  master: Signal,
  sightings: search.Sightings,
  starts: Span,
  frames: Size,
  sum: Residue,
) {
  require sightings.are_true(master, starts, frames)
  require sightings.miss_none(master, starts, frames, sums.magnitude(sum))
  claim (sightings.of(sum) is some(:at_several_offsets))
    == search.occurs_twice(master, starts.start, starts.end, frames, sums.magnitude(sum))
}
