// Checks which group a loop goes with, when channels have parted.
import system { FakeDisk }
import ../takes { inverted, looped, noise, silence }
import ./checks { block_starts, is_lost, listed_damage, verify }
import ./transfers { Channel, block }

with Fs, Disk, FileInfo, FileControl = FakeDisk.new()

const parted_frames = 6 * block

// What befalls a group of channels together. No two groups get the same delay.
type Fate { delay: u8, dropped: u8? }

fn Fate.offset(self, group: Int) -> Int { Int(@delay) % 4 * 6 + 2 * group }

// It's never in the first or the last block, so that both offsets are settled.
fn Fate.slip(self) -> Int? { block + Int(try @dropped) % (parted_frames - 2 * block) }

fn Fate.befall(self, group: Int, take samples: List<Int>) -> List<Int> {
  if @slip() is some(frame) { _ = samples.remove(frame) }
  var late = silence(@offset(group)) + samples
  late.grow_to(parted_frames + 24, 0)
  late
}

// Returns the fewest blocks that aren't intact on one channel, at this group's offsets.
fn Fate.misses(self, group: Int, samples: [Int], heard: [Int]) -> Int {
  slip_block = (@slip() else parted_frames) / block * block
  counts = [slip_block, slip_block + block].map(slipped => {
    block_starts(parted_frames).count(start => {
      at = start + @offset(group) - if start < slipped { 0 } else { 1 }
      heard[at..][..block] != samples[start..][..block]
    })
  })

  min(counts[0], counts[1])
}

type Period = Int where 1 <= it <= 9

test "a loop goes with the group that loses the fewest of its blocks, or else with the largest" (
  fates: [Fate; 3],
  largest: Channel,
  joined: Channel,
  period: Period,
  click: u8?,
  is_inverted: Bool,
  place: u8,
  turn: u8,
) {
  drone = looped(noise(9, period), parted_frames)
  var heard = fates[joined].befall(joined, drone)
  if click is some(at) { heard[Int(at) % heard.size] += 100 }

  groups = [0, 1, 2, largest]
  var master = List.filled_by(4, c => noise(c, parted_frames))
  var channels = List.filled_by(4, c => fates[groups[c]].befall(groups[c], master[c]))
  master.insert(place % 5, drone)
  channels.insert(place % 5, if is_inverted { inverted(heard) } else { heard })
  (_, found) = verify(master, List.filled_by(5, c => channels[(c + turn) % 5]))

  misses = [0, 1, 2].map(group => fates[group].misses(group, drone, heard))
  best = [largest, 0, 1, 2].min_by(group => misses[group]) else panic("there are groups")
  alignment = found.alignment else panic("the first block is intact")
  expect found.blocks.count(status => is_lost(status, place % 5)) == misses[best]
  expect alignment.offsets[place % 5] == fates[best].offset(best)
  expect alignment.slips.any(slip => slip.channels.has(place % 5))
    == (fates[best].dropped is not none)
}

// They're often the same loop, or that loop out of phase, so one can pass for another.
type Loop { group: Channel, is_long: Bool, phase: u8 }
type Loops = List<Loop> where it.size <= 5

test "loops that are only delayed, each with any group, lose no block" (
  delays: [u8; 3],
  loops: Loops,
  turn: u8,
) {
  groups = List.filled_by(3, group => group) + loops.map(looping => Int(looping.group))
  master = List.filled_by(3, c => noise(c, parted_frames)) + loops.map(looping => {
    phase = Int(looping.phase) % 5
    copy looped(noise(9, if looping.is_long { 5 } else { 3 }), parted_frames + phase)[phase..]
  })

  order = List.filled_by(master.size, c => (c + turn) % master.size)
  channels =
    order.map(c => Fate { delay: delays[groups[c]], dropped: none }.befall(groups[c], master[c]))
  expect listed_damage(verify(order.map(c => master[c]), channels).1) == 0
}
