// What a card shows of a copy, given the samples of both the master and the copy.
part of card

// A copy that only has silence added before and after is exact, at the length of the first.
pub proof fn added_silence_is_exact(
  made: Card,
  master: Signal,
  transfer: Signal,
  before: Size,
  after: Size,
) {
  require made.describes(master), transfer.is_padded(master, before, after)
  claim made.is_exactly_in(transfer, before)
  claim if after == 0 { made.counts_as_leading(transfer, before) }

  channels = made.channels
  prove every c in 0..channels {
    every block in 0..made.blocks.count() {
      made.has_block_in(transfer, block, c, straight(Size(c)), before)
    }
  } by {
    first = made.blocks.start(block) * channels + c
    prove made.has_block_in(master, block, c, straight(Size(c)), 0)
    sums.windows_agree(
      transfer.samples(),
      first + before * channels,
      master.samples(),
      first,
      channels,
      made.blocks.size,
    )
  }
}

proof fn silence_is_at_both_ends(master: Signal, frames: Size) {
  claim master.sum(-frames, 0, frames) == 0 and master.sum(master.layout.frames, 0, frames) == 0

  channels = master.channels()
  sums.silence_sums_to_zero(master.samples(), channels, -frames * channels, frames)
  sums.silence_sums_to_zero(master.samples(), channels, master.layout.frames * channels, frames)
}
