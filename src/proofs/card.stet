// What a card shows of a copy, given the samples of both the master and the copy.
part of card

// A copy that only has silence added before and after is exact, at the length of the first.
pub proof fn added_silence_is_exact(
  made: Card,
  master: Signal,
  transfer: Signal,
  before: Size,
  after: Size,
) {
  require made.describes(master), transfer.is_padded(master, before, after)
  claim made.is_exactly_in(transfer, before)
  claim if after == 0 { made.counts_as_leading(transfer, before) }

  channels = made.channels
  prove every c in 0..channels {
    every block in 0..made.blocks.count() {
      made.has_block_in(transfer, block, c, straight(Size(c)), before)
    }
  } by {
    first = made.blocks.start(block) * channels + c
    prove made.has_block_in(master, block, c, straight(Size(c)), 0)
    sums.windows_agree(
      transfer.samples(),
      first + before * channels,
      master.samples(),
      first,
      channels,
      made.blocks.size,
    )
  }
}

// A copy with one sample changed is never exact. That doesn't depend on chance.
pub proof fn one_changed_sample_is_noticed(
  made: Card,
  master: Signal,
  transfer: Signal,
  frame: Size,
  channel: Size,
  offset: Int,
) {
  require made.describes(master), transfer.layout.frames == master.layout.frames
  require frame < master.layout.frames, channel < master.channels()
  require every at in 0..master.samples().size {
    (sample_at(transfer.samples(), at) != master.samples()[at])
      == (at == frame * master.channels() + channel)
  }

  claim not made.is_exactly_in(transfer, offset)

  if transfer.channels() == made.channels {
    every_frame_is_in_a_block(made.blocks, frame)
    block = frame / made.blocks.size
    start = made.blocks.start(block)
    prove made.has_block_in(master, block, channel, straight(channel), 0)
    prove transfer.samples().size == master.samples().size
    prove start * made.channels + channel + (frame - start) * made.channels
      == frame * master.channels() + channel
    sums.one_change_shows(
      transfer.samples(),
      master.samples(),
      made.channels,
      start * made.channels + channel,
      made.blocks.size,
      frame - start,
    )
  }
}

// With integers and 32-bit floats, that goes for any change to the sample's true value.
pub proof fn one_changed_level_is_noticed(
  made: Card,
  master: Signal,
  transfer: Signal,
  frame: Size,
  channel: Size,
  offset: Int,
) {
  require master.has_no_doubles(), transfer.has_no_doubles()
  require made.describes(master), transfer.layout.frames == master.layout.frames
  require frame < master.layout.frames, channel < master.channels()
  require every at in 0..master.samples().size {
    (transfer.level(at) != master.level(at)) == (at == frame * master.channels() + channel)
  }

  claim not made.is_exactly_in(transfer, offset)

  if transfer.channels() == made.channels {
    prove transfer.samples().size == master.samples().size
    prove every at in 0..master.samples().size {
      (sample_at(transfer.samples(), at) != master.samples()[at])
        == (at == frame * master.channels() + channel)
    } by {
      only_equal_levels_count_as_equal(master, transfer, at)
    }

    one_changed_sample_is_noticed(made, master, transfer, frame, channel, offset)
  }
}

proof fn silence_is_at_both_ends(master: Signal, frames: Size) {
  claim master.sum(-frames, 0, frames) == 0 and master.sum(master.layout.frames, 0, frames) == 0

  channels = master.channels()

  // One window lies wholly before the master, and the other wholly after it.
  sums.silence_sums_to_zero(master.samples(), channels, -frames * channels, frames)
  sums.silence_sums_to_zero(master.samples(), channels, master.layout.frames * channels, frames)
}

proof fn repeats_are_seen(
  master: Signal,
  sightings: search.Sightings,
  starts: Span,
  frames: Size,
  sum: Residue,
) {
  require sightings.are_true(master, starts, frames)
  require sightings.miss_none(master, starts, frames, sums.magnitude(sum))
  claim (sightings.of(sum) is some(:at_several_offsets))
    == search.is_heard_twice(master, starts.start, starts.end, frames, sums.magnitude(sum))
}
