// Checks whole comparisons against the samples themselves, with no sums, on generated transfers.
import system { FakeDisk }
import ./card
import ./compare { Comparison, Status }
import ./report
import ./routing { Route, home }
import ./takes { inverted, looped, noise, recorded, silence }

with Fs, Disk, FileInfo, FileControl = FakeDisk.new()

const block = 8

// Pieces are made of a few kinds of part, so that they often repeat within and across channels.
type Part = quiet | tone | motif | click | fresh
type Score = List<(Part, Part, Part)> where 1 <= it.size <= 8
type Channel = Int where 0 <= it < 3

fn played(part: Part, seed: Int) -> List<Int> {
  match part {
    :quiet => silence(13)
    :tone => looped([0, 5, 0, -5], 12) + [0]
    :motif => noise(0, 13)
    :click => silence(12) + [1]
    :fresh => noise(seed, 13)
  }
}

fn perform(score: Score) -> List<List<Int>> {
  var channels = List.filled(3, List<Int>())
  for at, parts in score {
    for c, part in [parts.0, parts.1, parts.2] { channels[c].append(played(part, 1 + 3 * at + c)) }
  }

  channels
}

type Fault =
  | lead_in(u8)
  | run_out(u8)
  | exchange(Channel, Channel)
  | invert(Channel)
  | mute(Channel)
  | nudge(Channel, u8)
  | drop_frame(u8)
  | repeat_frame(u8)
  | drop_sample(Channel, u8)

type Faults = List<Fault> where it.size <= 4

fn transfer(take channels: List<List<Int>>, faults: [Fault]) -> List<List<Int>> {
  for fault in faults {
    frames = channels[0].size
    match fault {
      :lead_in(n) => channels = channels.map(samples => silence(n % 32) + samples)
      :run_out(n) => channels = channels.map(samples => samples + silence(n % 32))
      :exchange(a, b) => channels.swap(a, b)
      :invert(c) => channels[c] = inverted(channels[c])
      :mute(c) => channels[c] = silence(frames)
      :nudge(c, at) => channels[c][Int(at) % frames] += 1
      :drop_frame(at) => for edit samples in channels { _ = samples.remove(Int(at) % frames) }
      :repeat_frame(at) => for edit samples in channels {
        samples.insert(Int(at) % frames, samples[Int(at) % frames])
      }
      :drop_sample(c, at) => {
        _ = channels[c].remove(Int(at) % frames)
        channels[c].push(0)
      }
    }
  }

  channels
}

fn verify(master: [List<Int>], channels: [List<Int>]) -> (Bool, Comparison) {
  made = card.make(recorded(master), block)
  audio = recorded(channels, "copy")
  found = compare.compare(made, audio)
  (report.passes(made, audio.stems, found), found)
}

fn block_starts(frames: Size) -> List<Int> {
  List.filled_by(frames.ceil_div(block), index => min(index * block, frames - block))
}

// Returns each frame at which any channel has this window, or its inverse.
fn places(window: [Int], channels: [List<Int>]) -> List<Int> {
  opposite = inverted(window)
  List.filled_by(channels[0].size - block + 1, at => at).filter(at => {
    channels.any(
      samples => samples[at..at + block] == window or samples[at..at + block] == opposite
    )
  })
}

// Returns the offset of a block that's at just one, in both the master and the copy.
fn sole_offset(window: [Int], start: Int, master: [List<Int>], channels: [List<Int>]) -> Int? {
  padded = master.map(samples => silence(block) + samples + silence(block))
  [at] = places(window, channels) else return none
  if places(window, padded).size == 1 { at - start } else { none }
}

// The last few of the score's channels are left out, and the transfer has spare ones for them.
fn expect_a_true_verdict(score: Score, faults: Faults, spares: Size) {
  master = copy perform(score)[..3 - spares]
  taped = master + List.filled(spares, silence(master[0].size))
  channels = transfer(taped, faults)
  added = channels[0].size - master[0].size
  lead_ins = List.filled_by(max(added + 1, 0), lead => lead).filter(lead => {
    channels == taped.map(samples => silence(lead) + samples + silence(added - lead))
  })

  (passes, found) = verify(master, channels)
  expect passes == not lead_ins.is_empty()
  if lead_ins.last() is some(lead) {
    expect found.alignment?.offsets == List.filled(master.size, lead)
    expect not found.blocks.any(status => status is :unmatched(_))
  }
}

test "a copy passes exactly when only silence was put around it" (score: Score, faults: Faults) {
  expect_a_true_verdict(score, faults, spares: 0)
}

test "a copy with spare channels passes exactly when they're silent too" (
  score: Score,
  faults: Faults,
  has_two: Bool,
) {
  expect_a_true_verdict(score, faults, spares: if has_two { 2 } else { 1 })
}

test "only a block that fits at one offset is matched, or settles one" (
  score: Score,
  faults: Faults,
) {
  master = perform(score)
  channels = transfer(master, faults)
  (_, found) = verify(master, channels)
  starts = block_starts(master[0].size)
  expect found.blocks.size == starts.size

  var settled = List<Int>()
  for index, start in starts {
    offsets = master.filter_map(samples => {
      sole_offset(samples[start..start + block], start, master, channels)
    })

    settled.extend(offsets)
    is_distinctive = not offsets.is_empty()
    is_all_there = master.all(samples => places(samples[start..start + block], channels).size > 0)
    match found.blocks[index] {
      :matched => expect is_all_there and is_distinctive
      :ambiguous => expect is_all_there and not is_distinctive
      :unmatched(_) => expect not found.is_whole
    }
  }

  if found.is_whole { return }
  expect (found.alignment is none) == settled.is_empty()
  alignment = found.alignment else return
  expect alignment.offsets.all(offset => settled.has(offset))
  expect alignment.slips.all(slip => settled.has(slip.from) and settled.has(slip.to))
}

const orders: List<List<Size>> = [[0, 1, 2], [0, 2, 1], [1, 0, 2], [1, 2, 0], [2, 0, 1], [2, 1, 0]]

fn is_lost(status: Status, channel: Size) -> Bool {
  status is :unmatched(lost) and lost.has(channel)
}

fn listed_damage(found: Comparison) -> Int {
  found.blocks.sum(status => if status is :unmatched(lost) { lost.size } else { 0 })
}

// Whether the copy has this window at this frame, on this route.
fn has_window(channels: [List<Int>], route: Route, at: Int, window: [Int]) -> Bool {
  heard = channels[route.channel].slice(at, at + block) else return false
  if route.is_inverted { inverted(heard) == window } else { heard == window }
}

// Whether all that isn't unmatched is upright on its own channel. `offset_at` takes a block's
// start.
fn is_intact_along(
  master: [List<Int>],
  channels: [List<Int>],
  found: Comparison,
  offset_at: fn(Int) -> Int,
) -> Bool {
  for index, start in block_starts(master[0].size) {
    at = start + offset_at(start)
    for c, samples in master {
      if is_lost(found.blocks[index], c) { continue }
      if not has_window(channels, home(c), at, samples[start..][..block]) { return false }
    }
  }

  true
}

// These repeat from start to end, so no block of theirs can settle an offset.
type Drone = still | hum | buzz

fn droned(drones: (Drone, Drone, Drone)) -> List<List<Int>> {
  [drones.0, drones.1, drones.2].map(drone => match drone {
    :still => silence(43)
    :hum => looped([0, 5, 0, -5], 43)
    :buzz => looped([3, 1, -2], 43)
  })
}

test "with no settled offset, the blocks that aren't unmatched are all intact at once" (
  drones: (Drone, Drone, Drone),
  faults: Faults,
) {
  master = droned(drones)
  channels = transfer(master, faults)
  (_, found) = verify(master, channels)
  expect found.is_whole or found.alignment is none
  expect not found.blocks.has(:matched)

  // There's one offset, one channel order and one polarity for each channel that explain them all.
  offsets = List.filled_by(channels[0].size + 43, at => at - 43)
  expect offsets.any(offset => orders.any(order => {
    [Size(0), 1, 2].all(c => [false, true].any(is_inverted => {
      for index, start in block_starts(43) {
        if is_lost(found.blocks[index], c) { continue }
        route = Route { channel: order[c], is_inverted }
        if not has_window(channels, route, start + offset, master[c][start..][..block]) {
          return false
        }
      }

      true
    }))
  }))
}

test "a drone's report says how it differs, and if its blocks were found on other routes" (
  drones: (Drone, Drone, Drone),
  faults: Faults,
) {
  master = droned(drones)
  channels = transfer(master, faults)
  made = card.make(recorded(master), block)
  audio = recorded(channels, "copy")
  found = compare.compare(made, audio)
  text = report.text(made, audio.stems, found, false)
  is_rewired = text.contains("(changed)") or text.contains("inverted on")
  is_damaged = text.contains("unmatched  frames") or text.contains("but the master has")
  expect text.starts_with("verdict: differs") == (is_rewired or is_damaged)
  if is_rewired { return }

  offsets = List.filled_by(channels[0].size + 43, at => at - 43)
  expect offsets.any(offset => is_intact_along(master, channels, found, _ => offset))
}

fn expect_a_true_report(master: [List<Int>], channels: [List<Int>]) {
  (_, found) = verify(master, channels)
  alignment = found.alignment else return
  if not (alignment.slips.is_empty() and alignment.reroutes.is_empty()) { return }
  for index, start in block_starts(master[0].size) {
    expect orders.any(order => [Size(0), 1, 2].all(c => {
      if is_lost(found.blocks[index], c) { return true }
      (window, at) = (master[c][start..][..block], start + alignment.offsets[c])

      // The report gives a channel's route only where it sounds.
      route = if window == silence(block) { some(home(order[c])) } else { found.routes[c] }
      route is some(taken) and taken.channel == order[c] and has_window(channels, taken, at, window)
    }))
  }
}

test "with no slip or reroute, what isn't unmatched is where the report says, on its own channel" (
  score: Score,
  faults: Faults,
) {
  master = perform(score)
  expect_a_true_report(master, transfer(master, faults))
}

// The click passes for a block of the muted channel, so two channels are heard on the copy's third.
test "a report stays true if a click looks like a block that was lost from another channel" {
  master = perform([
    (:motif, :tone, :quiet),
    (:click, :motif, :quiet),
    (:click, :tone, :quiet),
    (:fresh, :fresh, :click),
    (:tone, :tone, :motif),
  ])
  channels = transfer(master, [:mute(0), :nudge(2, 1)])
  expect verify(master, channels).1.alignment?.offsets == [-24, 0, 0]
  expect_a_true_report(master, channels)
}

// The repeated frame leaves a look-alike of the muted channel's ninth block on the second channel.
test "a look-alike can't have a channel that another block has" {
  master = perform([
    (:quiet, :motif, :quiet),
    (:motif, :click, :motif),
    (:quiet, :tone, :quiet),
    (:motif, :click, :motif),
    (:quiet, :click, :quiet),
    (:quiet, :motif, :tone),
  ])
  channels = transfer(master, [:repeat_frame(26), :mute(2)])
  expect verify(master, channels).1.blocks[8] == :unmatched([2])
  expect_a_true_report(master, channels)
}

// Gives each channel a distinctive start and end, so that there's only one right answer.
fn framed(master: [List<Int>]) -> List<List<Int>> {
  List.filled_by(3, c => noise(-1 - c, 2 * block) + master[c] + noise(-4 - c, 2 * block))
}

type Clicks = List<(Channel, u8)> where it.size <= 4

test "exactly the blocks with a changed sample are unmatched, however the channels were patched" (
  score: Score,
  clicks: Clicks,
  lead: u8,
  turn: Channel,
  flipped: Channel,
) {
  master = framed(perform(score))
  frames = master[0].size
  changed = clicks.map(((c, at)) => (Int(c), block + Int(at) % (frames - block)))
  var damaged = copy master
  for (c, frame) in changed { damaged[c][frame] += 100 }

  routes = List.filled_by(3, c => Route { channel: (c + turn) % 3, is_inverted: c == flipped })
  var channels = copy master
  for c, route in routes {
    channels[route.channel] = silence(lead)
      + if route.is_inverted { inverted(damaged[c]) } else { damaged[c] }
  }

  (_, found) = verify(master, channels)
  for index, start in block_starts(frames) {
    hit = [Size(0), 1, 2].filter(
      c => changed.any(((on, at)) => on == c and start <= at < start + block)
    )
    expect (if found.blocks[index] is :unmatched(lost) { lost } else { [] }) == hit
  }

  alignment = found.alignment else panic("the first block is intact")
  expect alignment.offsets == [Int(lead), lead, lead]
  expect found.routes == routes.map(route => some(route))
  expect alignment.slips.is_empty() and alignment.reroutes.is_empty()
}

test "clicks in a drone are listed, and as no more damage than they did" (
  others: (Drone, Drone),
  clicks: Clicks,
  lead: u8,
) {
  master = droned((:buzz, others.0, others.1))
  changed = clicks.map(((c, at)) => (Int(c), Int(at) % 43))
  var damaged = copy master
  for (c, frame) in changed { damaged[c][frame] += 100 }

  (_, found) = verify(master, damaged.map(samples => silence(lead) + samples))
  hits = block_starts(43).sum(start => {
    [0, 1, 2].count(c => changed.any(((on, at)) => on == c and start <= at < start + block))
  })

  listed = listed_damage(found)
  expect listed <= hits and (listed > 0) == (hits > 0)
}

type Turn = Int where 1 <= it < 7

test "channels that are rotated partway lose no block, however they're numbered" (
  drones: (Drone, Drone, Drone),
  others: (Drone, Drone, Drone),
  soloist: u8,
  turn: Turn,
) {
  var master = droned(drones) + droned(others)
  master.insert(soloist % 7, noise(1, 43))
  channels = List.filled_by(7, c => master[c][..2 * block] + master[(c + turn) % 7][2 * block..])
  expect listed_damage(verify(master, channels).1) == 0
}

type Shift = Int where -24 <= it <= 24

test "one slip explains all of a drone's blocks that aren't unmatched, with no damage overstated" (
  drones: (Drone, Drone, Drone),
  clicks: Clicks,
  place: u8,
  shift: Shift,
) {
  master = framed(droned(drones))
  starts = block_starts(master[0].size)
  changed = clicks.map(((c, at)) => (Int(c), 2 * block + Int(at) % 43))
  var damaged = copy master
  for (c, frame) in changed { damaged[c][frame] += 100 }

  cut = 2 * block + Int(place) % (43 - shift.abs())
  resumed = cut + max(-shift, 0)
  channels = damaged.map(samples => samples[..cut + max(shift, 0)] + samples[resumed..])
  (_, found) = verify(master, channels)
  expect starts.any(slipped => {
    is_intact_along(master, channels, found, start => if start < slipped { 0 } else { shift })
  })

  hits = starts.sum(start => [0, 1, 2].count(c => {
    (start < resumed and cut < start + block)
      or changed.any(((on, at)) => on == c and start <= at < start + block)
  }))

  expect listed_damage(found) <= hits
}

type Length = Int where 1 <= it <= 5

test "a cut is reported as a slip of its length, in frames that would explain it" (
  score: Score,
  place: u8,
  length: Length,
) {
  master = framed(perform(score))
  frames = master[0].size
  cut = block + Int(place) % (frames - 2 * block - length)
  channels = master.map(samples => samples[..cut] + samples[cut + length..])
  alignment = verify(master, channels).1.alignment else panic("the first block is intact")

  // A cut can leave something that passes for a distinctive block, at another offset or inverted.
  has_look_alike = block_starts(frames).any(start => {
    [0, 1, 2].any(c => {
      window = master[c][start..start + block]
      sole_offset(window, start, master, channels) is some(offset)
        and not ([0, -length].has(offset) and channels[c][start + offset..][..block] == window)
    })
  })

  for c, samples in master {
    slips = alignment.slips.filter(slip => slip.channels.has(c))
    expect slips.sum(slip => slip.to - slip.from) == -length
    if has_look_alike { continue }  // The next tests have examples.

    [slip] = slips else panic("channel {c} has {slips.size} slips")
    expect (slip.from, slip.to) == (0, -length)

    // In silence or a loop, several cuts give the same copy.
    candidates = List.filled_by(slip.within.size() + 1, at => slip.within.start + at)
    expect candidates.any(at => {
      at + length <= frames and samples[..at] + samples[at + length..] == channels[c]
    })
  }
}

type Onset = Int where 0 <= it <= block - 2

test "a frame that's dropped or repeated among grains is one slip of every channel" (
  onsets: [Onset; 15],
  place: u8,
  is_dropped: Bool,
) {
  master = List.filled_by(3, c => [0, 1, 2, 3, 4].flat_map(index => {
    onset = onsets[5 * c + index]
    silence(onset) + noise(5 * c + index, 2) + silence(block - 2 - onset)
  }))

  frame = block + place % (3 * block)
  fault: Fault = if is_dropped { :drop_frame(frame) } else { :repeat_frame(frame) }
  slips = verify(master, transfer(master, [fault])).1.alignment?.slips else []
  expect slips.map(slip => (slip.channels.size, slip.to)) == [(3, if is_dropped { -1 } else { 1 })]
}

// The cut takes the tone's last sample, which is all that sounds in the fourth block. The tone then
// ends on the same value a period earlier, and no card could tell that from the block itself.
test "a cut that leaves a look-alike of the block it destroyed is reported as two slips" {
  piece = noise(1, 13) + looped([0, 5, 0, -5], 12) + silence(15) + noise(2, 8)
  (master, channels) = ([piece], [piece[..22] + piece[25..]])
  expect sole_offset(piece[24..32], 24, master, channels) == -4
  slips = verify(master, channels).1.alignment?.slips else []
  expect slips.map(slip => (slip.from, slip.to)) == [(0, -4), (-4, -3)]
}

test "half a period cut from the start of a tone passes for an inverted block" {
  piece = noise(1, 8) + silence(5) + looped([0, 5, 0, -5], 11) + noise(2, 8)
  alignment = verify([piece], [piece[..13] + piece[15..]]).1.alignment else panic("unsettled")
  expect alignment.reroutes.map(reroute => reroute.to.is_inverted) == [true, false]
  expect alignment.slips.map(slip => slip.to) == [-2]
}

// What befalls a group of channels together. No two groups get the same delay.
type Fate { delay: u8, dropped: u8? }

const parted_frames = 6 * block

fn Fate.offset(self, group: Int) -> Int { Int(@delay) % 4 * 6 + 2 * group }

// It's never in the first or the last block, so that both offsets are settled.
fn Fate.slip(self) -> Int? { block + Int(try @dropped) % (parted_frames - 2 * block) }

fn Fate.befall(self, group: Int, take samples: List<Int>) -> List<Int> {
  if @slip() is some(frame) { _ = samples.remove(frame) }
  var late = silence(@offset(group)) + samples
  late.grow_to(parted_frames + 24, 0)
  late
}

// Returns the fewest blocks that aren't intact on one channel, at this group's offsets.
fn Fate.misses(self, group: Int, samples: [Int], heard: [Int]) -> Int {
  slip_block = (@slip() else parted_frames) / block * block
  counts = [slip_block, slip_block + block].map(slipped => {
    block_starts(parted_frames).count(start => {
      at = start + @offset(group) - if start < slipped { 0 } else { 1 }
      heard[at..][..block] != samples[start..][..block]
    })
  })

  min(counts[0], counts[1])
}

type Period = Int where 1 <= it <= 9

test "a loop goes with the group that loses the fewest of its blocks, or else with the largest" (
  fates: [Fate; 3],
  largest: Channel,
  joined: Channel,
  period: Period,
  click: u8?,
  is_inverted: Bool,
  place: u8,
  turn: u8,
) {
  drone = looped(noise(9, period), parted_frames)
  var heard = fates[joined].befall(joined, drone)
  if click is some(at) { heard[Int(at) % heard.size] += 100 }

  groups = [0, 1, 2, largest]
  var master = List.filled_by(4, c => noise(c, parted_frames))
  var channels = List.filled_by(4, c => fates[groups[c]].befall(groups[c], master[c]))
  master.insert(place % 5, drone)
  channels.insert(place % 5, if is_inverted { inverted(heard) } else { heard })
  (_, found) = verify(master, List.filled_by(5, c => channels[(c + turn) % 5]))

  misses = [0, 1, 2].map(group => fates[group].misses(group, drone, heard))
  best = [largest, 0, 1, 2].min_by(group => misses[group]) else panic("there are groups")
  alignment = found.alignment else panic("the first block is intact")
  expect found.blocks.count(status => is_lost(status, place % 5)) == misses[best]
  expect alignment.offsets[place % 5] == fates[best].offset(best)
  expect alignment.slips.any(slip => slip.channels.has(place % 5))
    == (fates[best].dropped is not none)
}

// They're often the same loop, or that loop out of phase, so one can pass for another.
type Loop { group: Channel, is_long: Bool, phase: u8 }
type Loops = List<Loop> where it.size <= 5

test "loops that are only delayed, each with any group, lose no block" (
  delays: [u8; 3],
  loops: Loops,
  turn: u8,
) {
  groups = List.filled_by(3, group => group) + loops.map(looping => Int(looping.group))
  master = List.filled_by(3, c => noise(c, parted_frames)) + loops.map(looping => {
    phase = Int(looping.phase) % 5
    copy looped(noise(9, if looping.is_long { 5 } else { 3 }), parted_frames + phase)[phase..]
  })

  order = List.filled_by(master.size, c => (c + turn) % master.size)
  channels =
    order.map(c => Fate { delay: delays[groups[c]], dropped: none }.befall(groups[c], master[c]))
  expect listed_damage(verify(order.map(c => master[c]), channels).1) == 0
}

// The rest are about channels that sound alike. Each channel has one of a few voices, and in each
// passage it plays that, or what any other might. A passage fills its blocks, and has no zeros, so
// no dropout can leave a look-alike of another block.
type Voice = first | second | third | opposite
type Voices = List<Voice> where 1 <= it.size <= 4
type Passage = own | unison | line_up | ident | rest
type Passages = List<Passage> where it.size <= 3

fn Voice.plays(self, passage: Passage, seed: Int) -> List<Int> {
  if self is :opposite { return inverted(Voice.first.plays(passage, seed)) }
  match passage {
    :own => noise(4 * seed + Int(self), 2 * block).map(sample => sample | 1)
    :unison => noise(4 * seed + 3, 2 * block).map(sample => sample | 1)
    :line_up => looped([2, 5, -2, -5], 2 * block)
    :ident => looped([7, Int(self) + 8], 2 * block)
    :rest => silence(2 * block)
  }
}

fn sung(voices: [Voice], passages: [Passage]) -> List<List<Int>> {
  voices.map(voice => {
    List.filled_by(passages.size, at => voice.plays(passages[at], at)).join([])
  })
}

type Dropout { channel: u8, start: u8, length: u8 }
type Dropouts = List<Dropout> where it.size <= 6

// Leaves the frames of one block alone.
fn with_dropouts(
  take channels: List<List<Int>>,
  dropouts: [Dropout],
  kept: Int,
) -> List<List<Int>> {
  for dropout in dropouts {
    edit samples = channels[Int(dropout.channel) % channels.size]
    start = Int(dropout.start) % samples.size
    for frame in start..min(start + dropout.length + 1, samples.size) {
      if frame / block != kept { samples[frame] = 0 }
    }
  }

  channels
}

fn expect_just_dropouts(master: [List<Int>], channels: [List<Int>]) {
  (_, found) = verify(master, channels)

  // With no offset, and none of a channel's sound in its place, the copy may just be late.
  has_lost_one = List.filled_by(master.size, c => c).any(c => {
    sounding = block_starts(master[c].size).filter(start => master[c][start] != 0)
    sounding.size > 0 and sounding.all(at => channels[c][at..][..block] != master[c][at..][..block])
  })

  if found.alignment is none and has_lost_one { return }
  expect found.alignment?.reroutes.first() is none
  for c, samples in master {
    expect found.routes[c] is none or found.routes[c] == home(c)
    for index, start in block_starts(samples.size) {
      is_intact = channels[c][start..][..block] == samples[start..][..block]
      expect is_lost(found.blocks[index], c) == not is_intact
    }
  }
}

test "dropouts are listed just where they are, and move nothing, whichever channels sound alike" (
  voices: Voices,
  opening: Passage,
  passages: Passages,
  dropouts: Dropouts,
) {
  master = sung(voices, [opening] + passages)
  expect_just_dropouts(master, with_dropouts(master, dropouts, -1))
}

type Doubles = List<(u8, Bool)> where 1 <= it.size <= 2

test "dropouts are listed just where they are, though spare channels double the piece's" (
  voices: Voices,
  before: Passages,
  is_tone: Bool,
  after: Passages,
  doubles: Doubles,
  dropouts: Dropouts,
) {
  master = sung(voices, before + [if is_tone { Passage.ident } else { Passage.own }] + after)
  spares = doubles.map(((c, is_inverted)) => {
    samples = master[Int(c) % master.size]
    if is_inverted { inverted(samples) } else { copy samples }
  })

  // A spare that never had the sound at the same time would be a real move.
  expect_just_dropouts(master, with_dropouts(master + spares, dropouts, 2 * before.size))
}

type Rewiring = swapped(u8, u8) | flipped(u8)
type Rewirings = List<Rewiring> where 1 <= it.size <= 3

test "rewiring partway loses nothing, and is reported once, of just the channels that it changed" (
  voices: Voices,
  before: Passages,
  between: Passages,
  after: Passages,
  rewirings: Rewirings,
  place: u8,
) {
  master = sung(voices, before + [Passage.own] + between + [Passage.own] + after)
  var rewired = copy master
  for rewiring in rewirings {
    match rewiring {
      :swapped(a, b) => rewired.swap(Int(a) % master.size, Int(b) % master.size)
      :flipped(c) => rewired[Int(c) % master.size] = inverted(rewired[Int(c) % master.size])
    }
  }

  cut = block * (2 * before.size + 1 + Int(place) % (2 * between.size + 3))
  channels = List.filled_by(master.size, c => master[c][..cut] + rewired[c][cut..])
  (_, found) = verify(master, channels)
  expect listed_damage(found) == 0
  alignment = found.alignment else panic("the voices are distinctive")
  for c, samples in master {
    expect found.routes[c] == home(c)
    reroutes = alignment.reroutes.filter(reroute => reroute.channel == c)
    expect reroutes.size == if channels[c] == samples { 0 } else { 1 }
    for reroute in reroutes {
      heard = rewired[reroute.to.channel]
      expect heard == if reroute.to.is_inverted { inverted(samples) } else { samples }
    }
  }
}

test "a swap from the start is found past any opening, and each dropout goes with its channel" (
  is_opposite: Bool,
  before: Passages,
  is_tone: Bool,
  after: Passages,
  dropouts: Dropouts,
) {
  telling: Passage = if is_tone { :ident } else { :own }
  var master = sung([:first, :second], before + [telling] + after)
  if is_opposite { master[1] = inverted(master[1]) }
  damaged = with_dropouts(master, dropouts, 2 * before.size)
  (_, found) = verify(master, damaged.reversed())
  expect found.routes == [some(home(1)), some(home(0))]
  expect found.alignment?.reroutes.first() is none
  expect found.blocks == verify(master, damaged).1.blocks
}

test "a spare that doubles one channel doesn't stand in for another in a mono passage" {
  master = sung([:first, :second], [:own, :unison])
  var channels = master + [copy master[0]]
  channels[1][block..].fill(0)
  channels[0][2 * block] = each(0, master[0][2 * block])
  expect_just_dropouts(master, channels)
}

test "tones show a swap of channels whose distinctive blocks are all alike" {
  master = sung([:first, :second], [:unison, :ident])
  var channels = master.reversed()
  channels[1][..each(1, 2 * block)].fill(0)
  (_, found) = verify(master, channels)
  expect found.routes == [some(home(1)), some(home(0))]
  expect not found.blocks.any(status => is_lost(status, 1))
}

test "a swapped channel with a dropout doesn't go back to where its twin is" {
  master = sung([:first, :second], [:own, :unison, :ident])
  var channels = master.reversed()
  channels[0][block..4 * block].fill(0)
  channels[1][..2 * block].fill(0)
  expect verify(master, channels).1.alignment?.reroutes == []
}
