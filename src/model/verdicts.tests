// Checks the verdict, and each block's status and route, against the samples themselves.
import system { FakeDisk }
import ../routing { Route, home }
import ../takes { inverted, noise, silence }
import ./checks {
  block_starts, has_window, is_lost, listed_damage, orders, places, sole_offset, verify,
}
import ./transfers {
  Channel, Clicks, Drone, Faults, Score, block, droned, framed, perform, transfer,
}

with Fs, Disk, FileInfo, FileControl = FakeDisk.new()

// The last few of the score's channels are left out, and the transfer has spare ones for them.
fn expect_a_true_verdict(score: Score, faults: Faults, spares: Size) {
  master = copy perform(score)[..3 - spares]
  taped = master + List.filled(spares, silence(master[0].size))
  channels = transfer(taped, faults)
  added = channels[0].size - master[0].size
  lead_ins = List.filled_by(max(added + 1, 0), lead => lead).filter(lead => {
    channels == taped.map(samples => silence(lead) + samples + silence(added - lead))
  })

  (passes, found) = verify(master, channels)
  expect passes == not lead_ins.is_empty()
  if lead_ins.last() is some(lead) {
    expect found.alignment?.offsets == List.filled(master.size, lead)
    expect not found.blocks.any(status => status is :unmatched(_))
  }
}

test "a copy passes exactly when only silence was put around it" (score: Score, faults: Faults) {
  expect_a_true_verdict(score, faults, spares: 0)
}

test "a copy with spare channels passes exactly when they're silent too" (
  score: Score,
  faults: Faults,
  has_two: Bool,
) {
  expect_a_true_verdict(score, faults, spares: if has_two { 2 } else { 1 })
}

test "only a block that fits at one offset is matched, or settles one" (
  score: Score,
  faults: Faults,
) {
  master = perform(score)
  channels = transfer(master, faults)
  (_, found) = verify(master, channels)
  starts = block_starts(master[0].size)
  expect found.blocks.size == starts.size

  var settled = List<Int>()
  for index, start in starts {
    offsets = master.filter_map(samples => {
      sole_offset(samples[start..start + block], start, master, channels)
    })

    settled.extend(offsets)
    is_distinctive = not offsets.is_empty()
    is_all_there = master.all(samples => places(samples[start..start + block], channels).size > 0)
    match found.blocks[index] {
      :matched => expect is_all_there and is_distinctive
      :ambiguous => expect is_all_there and not is_distinctive
      :unmatched(_) => expect not found.is_whole
    }
  }

  if found.is_whole { return }
  expect (found.alignment is none) == settled.is_empty()
  alignment = found.alignment else return
  expect alignment.offsets.all(offset => settled.has(offset))
  expect alignment.slips.all(slip => settled.has(slip.from) and settled.has(slip.to))
}

fn expect_a_true_report(master: [List<Int>], channels: [List<Int>]) {
  (_, found) = verify(master, channels)
  alignment = found.alignment else return
  if not (alignment.slips.is_empty() and alignment.reroutes.is_empty()) { return }
  for index, start in block_starts(master[0].size) {
    expect orders.any(order => [Size(0), 1, 2].all(c => {
      if is_lost(found.blocks[index], c) { return true }
      (window, at) = (master[c][start..][..block], start + alignment.offsets[c])

      // The report gives a channel's route only where it sounds.
      route = if window == silence(block) { some(home(order[c])) } else { found.routes[c] }
      route is some(taken) and taken.channel == order[c] and has_window(channels, taken, at, window)
    }))
  }
}

test "with no slip or reroute, what isn't unmatched is where the report says, on its own channel" (
  score: Score,
  faults: Faults,
) {
  master = perform(score)
  expect_a_true_report(master, transfer(master, faults))
}

// The click passes for a block of the muted channel, so two channels are heard on the copy's third.
test "a report stays true if a click looks like a block that was lost from another channel" {
  master = perform([
    (:motif, :tone, :quiet),
    (:click, :motif, :quiet),
    (:click, :tone, :quiet),
    (:fresh, :fresh, :click),
    (:tone, :tone, :motif),
  ])
  channels = transfer(master, [:mute(0), :nudge(2, 1)])
  expect verify(master, channels).1.alignment?.offsets == [-24, 0, 0]
  expect_a_true_report(master, channels)
}

// The repeated frame leaves a look-alike of the muted channel's ninth block on the second channel.
test "a look-alike can't have a channel that another block has" {
  master = perform([
    (:quiet, :motif, :quiet),
    (:motif, :click, :motif),
    (:quiet, :tone, :quiet),
    (:motif, :click, :motif),
    (:quiet, :click, :quiet),
    (:quiet, :motif, :tone),
  ])
  channels = transfer(master, [:repeat_frame(26), :mute(2)])
  expect verify(master, channels).1.blocks[8] == :unmatched([2])
  expect_a_true_report(master, channels)
}

test "exactly the blocks with a changed sample are unmatched, however the channels were patched" (
  score: Score,
  clicks: Clicks,
  lead: u8,
  turn: Channel,
  flipped: Channel,
) {
  master = framed(perform(score))
  frames = master[0].size
  changed = clicks.map(((c, at)) => (Int(c), block + Int(at) % (frames - block)))
  var damaged = copy master
  for (c, frame) in changed { damaged[c][frame] += 100 }

  routes = List.filled_by(3, c => Route { channel: (c + turn) % 3, is_inverted: c == flipped })
  var channels = copy master
  for c, route in routes {
    channels[route.channel] = silence(lead)
      + if route.is_inverted { inverted(damaged[c]) } else { damaged[c] }
  }

  (_, found) = verify(master, channels)
  for index, start in block_starts(frames) {
    hit = [Size(0), 1, 2].filter(
      c => changed.any(((on, at)) => on == c and start <= at < start + block)
    )
    expect (if found.blocks[index] is :unmatched(lost) { lost } else { [] }) == hit
  }

  alignment = found.alignment else panic("the first block is intact")
  expect alignment.offsets == [Int(lead), lead, lead]
  expect found.routes == routes.map(route => some(route))
  expect alignment.slips.is_empty() and alignment.reroutes.is_empty()
}

type Turn = Int where 1 <= it < 7

test "channels that are rotated partway lose no block, however they're numbered" (
  drones: (Drone, Drone, Drone),
  others: (Drone, Drone, Drone),
  soloist: u8,
  turn: Turn,
) {
  var master = droned(drones) + droned(others)
  master.insert(soloist % 7, noise(1, 43))
  channels = List.filled_by(7, c => master[c][..2 * block] + master[(c + turn) % 7][2 * block..])
  expect listed_damage(verify(master, channels).1) == 0
}
