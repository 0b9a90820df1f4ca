// Checks copies of drones, in which no offset is settled, against the samples themselves.
import system { FakeDisk }
import ../card
import ../compare
import ../report
import ../routing { Route }
import ../takes { recorded, silence }
import ./checks {
  block_starts, has_window, is_intact_along, is_lost, listed_damage, orders, verify,
}
import ./transfers { Clicks, Drone, Faults, block, droned, transfer }

with Fs, Disk, FileInfo, FileControl = FakeDisk.new()

test "with no settled offset, the blocks that aren't unmatched are all intact at once" (
  drones: (Drone, Drone, Drone),
  faults: Faults,
) {
  master = droned(drones)
  channels = transfer(master, faults)
  (_, found) = verify(master, channels)
  expect found.is_whole or found.alignment is none
  expect not found.blocks.has(:matched)

  // There's one offset, one channel order and one polarity for each channel that explain them all.
  offsets = List.filled_by(channels[0].size + 43, at => at - 43)
  expect offsets.any(offset => orders.any(order => {
    [Size(0), 1, 2].all(c => [false, true].any(is_inverted => {
      for index, start in block_starts(43) {
        if is_lost(found.blocks[index], c) { continue }
        route = Route { channel: order[c], is_inverted }
        if not has_window(channels, route, start + offset, master[c][start..][..block]) {
          return false
        }
      }

      true
    }))
  }))
}

test "a drone's report says how it differs, and if its blocks were found on other routes" (
  drones: (Drone, Drone, Drone),
  faults: Faults,
) {
  master = droned(drones)
  channels = transfer(master, faults)
  made = card.make(recorded(master), block)
  audio = recorded(channels, "copy")
  found = compare.compare(made, audio)
  text = report.text(made, audio.stems, found, false)
  is_rewired = text.contains("(changed)") or text.contains("inverted on")
  is_damaged = text.contains("unmatched  frames") or text.contains("but the master has")
  expect text.starts_with("verdict: differs") == (is_rewired or is_damaged)
  if is_rewired { return }

  offsets = List.filled_by(channels[0].size + 43, at => at - 43)
  expect offsets.any(offset => is_intact_along(master, channels, found, _ => offset))
}

test "clicks in a drone are listed, and as no more damage than they did" (
  others: (Drone, Drone),
  clicks: Clicks,
  lead: u8,
) {
  master = droned((:buzz, others.0, others.1))
  changed = clicks.map(((c, at)) => (Int(c), Int(at) % 43))
  var damaged = copy master
  for (c, frame) in changed { damaged[c][frame] += 100 }

  (_, found) = verify(master, damaged.map(samples => silence(lead) + samples))
  hits = block_starts(43).sum(start => {
    [0, 1, 2].count(c => changed.any(((on, at)) => on == c and start <= at < start + block))
  })

  listed = listed_damage(found)
  expect listed <= hits and (listed > 0) == (hits > 0)
}
