// Checks the slips that are reported against the cuts that were made.
import system { FakeDisk }
import ../takes { looped, noise, silence }
import ./checks { block_starts, is_intact_along, listed_damage, sole_offset, verify }
import ./transfers { Clicks, Drone, Fault, Score, block, droned, framed, perform, transfer }

with Fs, Disk, FileInfo, FileControl = FakeDisk.new()

type Shift = Int where -24 <= it <= 24

test "one slip explains all of a drone's blocks that aren't unmatched, with no damage overstated" (
  drones: (Drone, Drone, Drone),
  clicks: Clicks,
  place: u8,
  shift: Shift,
) {
  master = framed(droned(drones))
  starts = block_starts(master[0].size)
  changed = clicks.map(((c, at)) => (Int(c), 2 * block + Int(at) % 43))
  var damaged = copy master
  for (c, frame) in changed { damaged[c][frame] += 100 }

  cut = 2 * block + Int(place) % (43 - shift.abs())
  resumed = cut + max(-shift, 0)
  channels = damaged.map(samples => samples[..cut + max(shift, 0)] + samples[resumed..])
  (_, found) = verify(master, channels)
  expect starts.any(slipped => {
    is_intact_along(master, channels, found, start => if start < slipped { 0 } else { shift })
  })

  hits = starts.sum(start => [0, 1, 2].count(c => {
    (start < resumed and cut < start + block)
      or changed.any(((on, at)) => on == c and start <= at < start + block)
  }))

  expect listed_damage(found) <= hits
}

type Length = Int where 1 <= it <= 5

test "a cut is reported as a slip of its length, in frames that would explain it" (
  score: Score,
  place: u8,
  length: Length,
) {
  master = framed(perform(score))
  frames = master[0].size
  cut = block + Int(place) % (frames - 2 * block - length)
  channels = master.map(samples => samples[..cut] + samples[cut + length..])
  alignment = verify(master, channels).1.alignment else panic("the first block is intact")

  // A cut can leave something that passes for a distinctive block, at another offset or inverted.
  has_look_alike = block_starts(frames).any(start => {
    [0, 1, 2].any(c => {
      window = master[c][start..start + block]
      sole_offset(window, start, master, channels) is some(offset)
        and not ([0, -length].has(offset) and channels[c][start + offset..][..block] == window)
    })
  })

  for c, samples in master {
    slips = alignment.slips.filter(slip => slip.channels.has(c))
    expect slips.sum(slip => slip.to - slip.from) == -length
    if has_look_alike { continue }  // The next tests have examples.

    [slip] = slips else panic("channel {c} has {slips.size} slips")
    expect (slip.from, slip.to) == (0, -length)

    // In silence or a loop, several cuts give the same copy.
    candidates = List.filled_by(slip.within.size() + 1, at => slip.within.start + at)
    expect candidates.any(at => {
      at + length <= frames and samples[..at] + samples[at + length..] == channels[c]
    })
  }
}

// The cut takes the tone's last sample, which is all that sounds in the fourth block. The tone then
// ends on the same value a period earlier, and no card could tell that from the block itself.
test "a cut that leaves a look-alike of the block it destroyed is reported as two slips" {
  piece = noise(1, 13) + looped([0, 5, 0, -5], 12) + silence(15) + noise(2, 8)
  (master, channels) = ([piece], [piece[..22] + piece[25..]])
  expect sole_offset(piece[24..32], 24, master, channels) == -4
  slips = verify(master, channels).1.alignment?.slips else []
  expect slips.map(slip => (slip.from, slip.to)) == [(0, -4), (-4, -3)]
}

test "half a period cut from the start of a tone passes for an inverted block" {
  piece = noise(1, 8) + silence(5) + looped([0, 5, 0, -5], 11) + noise(2, 8)
  alignment = verify([piece], [piece[..13] + piece[15..]]).1.alignment else panic("unsettled")
  expect alignment.reroutes.map(reroute => reroute.to.is_inverted) == [true, false]
  expect alignment.slips.map(slip => slip.to) == [-2]
}

type Onset = Int where 0 <= it <= block - 2

test "a frame that's dropped or repeated among grains is one slip of every channel" (
  onsets: [Onset; 15],
  place: u8,
  is_dropped: Bool,
) {
  master = List.filled_by(3, c => [0, 1, 2, 3, 4].flat_map(index => {
    onset = onsets[5 * c + index]
    silence(onset) + noise(5 * c + index, 2) + silence(block - 2 - onset)
  }))

  frame = block + place % (3 * block)
  fault: Fault = if is_dropped { :drop_frame(frame) } else { :repeat_frame(frame) }
  slips = verify(master, transfer(master, [fault])).1.alignment?.slips else []
  expect slips.map(slip => (slip.channels.size, slip.to)) == [(3, if is_dropped { -1 } else { 1 })]
}
