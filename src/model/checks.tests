// Runs whole comparisons, and has what the model needs to check them against the samples
// themselves. The model uses no sums.
import ../card
import ../compare { Comparison, Status }
import ../report
import ../routing { Route, home }
import ../takes { inverted, recorded, silence }
import ./transfers { block }

pub fn verify(master: [List<Int>], channels: [List<Int>]) -> (Bool, Comparison) {
  made = card.make(recorded(master), block)
  audio = recorded(channels, "copy")
  found = compare.compare(made, audio)
  (report.passes(made, audio.stems, found), found)
}

pub fn block_starts(frames: Size) -> List<Int> {
  List.filled_by(frames.ceil_div(block), index => min(index * block, frames - block))
}

// Returns each frame at which any channel has this window, or its inverse.
pub fn places(window: [Int], channels: [List<Int>]) -> List<Int> {
  opposite = inverted(window)
  List.filled_by(channels[0].size - block + 1, at => at).filter(at => {
    channels.any(
      samples => samples[at..at + block] == window or samples[at..at + block] == opposite
    )
  })
}

// Returns the offset of a block that's at just one, in both the master and the copy.
pub fn sole_offset(window: [Int], start: Int, master: [List<Int>], channels: [List<Int>]) -> Int? {
  padded = master.map(samples => silence(block) + samples + silence(block))
  [at] = places(window, channels) else return none
  if places(window, padded).size == 1 { at - start } else { none }
}

pub const orders: List<List<Size>> = [
  [0, 1, 2],
  [0, 2, 1],
  [1, 0, 2],
  [1, 2, 0],
  [2, 0, 1],
  [2, 1, 0],
]

pub fn is_lost(status: Status, channel: Size) -> Bool {
  status is :unmatched(lost) and lost.has(channel)
}

pub fn listed_damage(found: Comparison) -> Int {
  found.blocks.sum(status => if status is :unmatched(lost) { lost.size } else { 0 })
}

// Whether the copy has this window at this frame, on this route.
pub fn has_window(channels: [List<Int>], route: Route, at: Int, window: [Int]) -> Bool {
  heard = channels[route.channel].slice(at, at + block) else return false
  if route.is_inverted { inverted(heard) == window } else { heard == window }
}

// Whether all that isn't unmatched is upright on its own channel. `offset_at` takes a block's
// start.
pub fn is_intact_along(
  master: [List<Int>],
  channels: [List<Int>],
  found: Comparison,
  offset_at: fn(Int) -> Int,
) -> Bool {
  for index, start in block_starts(master[0].size) {
    at = start + offset_at(start)
    for c, samples in master {
      if is_lost(found.blocks[index], c) { continue }
      if not has_window(channels, home(c), at, samples[start..][..block]) { return false }
    }
  }

  true
}
