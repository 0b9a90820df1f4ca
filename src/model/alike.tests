// Checks dropouts and rewiring on any mix of channels that sound alike.
import system { FakeDisk }
import ../routing { home }
import ../takes { inverted, looped, noise, silence }
import ./checks { block_starts, is_lost, listed_damage, verify }
import ./transfers { block }

with Fs, Disk, FileInfo, FileControl = FakeDisk.new()

// Each channel has one of a few voices, and in each passage it plays that, or what any other might.
// A passage fills its blocks, and has no zeros, so no dropout can leave a look-alike of another
// block.
type Voice = first | second | third | opposite
type Voices = List<Voice> where 1 <= it.size <= 4
type Passage = own | unison | line_up | ident | rest
type Passages = List<Passage> where it.size <= 3

fn Voice.plays(self, passage: Passage, seed: Int) -> List<Int> {
  if self is :opposite { return inverted(Voice.first.plays(passage, seed)) }
  match passage {
    :own => noise(4 * seed + Int(self), 2 * block).map(sample => sample | 1)
    :unison => noise(4 * seed + 3, 2 * block).map(sample => sample | 1)
    :line_up => looped([2, 5, -2, -5], 2 * block)
    :ident => looped([7, Int(self) + 8], 2 * block)
    :rest => silence(2 * block)
  }
}

fn sung(voices: [Voice], passages: [Passage]) -> List<List<Int>> {
  voices.map(voice => {
    List.filled_by(passages.size, at => voice.plays(passages[at], at)).join([])
  })
}

type Dropout { channel: u8, start: u8, length: u8 }
type Dropouts = List<Dropout> where it.size <= 6

// Leaves the frames of one block alone.
fn with_dropouts(
  take channels: List<List<Int>>,
  dropouts: [Dropout],
  kept: Int,
) -> List<List<Int>> {
  for dropout in dropouts {
    edit samples = channels[Int(dropout.channel) % channels.size]
    start = Int(dropout.start) % samples.size
    for frame in start..min(start + dropout.length + 1, samples.size) {
      if frame / block != kept { samples[frame] = 0 }
    }
  }

  channels
}

fn expect_just_dropouts(master: [List<Int>], channels: [List<Int>]) {
  (_, found) = verify(master, channels)

  // With no offset, and none of a channel's sound in its place, the copy may just be late.
  has_lost_one = List.filled_by(master.size, c => c).any(c => {
    sounding = block_starts(master[c].size).filter(start => master[c][start] != 0)
    sounding.size > 0 and sounding.all(at => channels[c][at..][..block] != master[c][at..][..block])
  })

  if found.alignment is none and has_lost_one { return }
  expect found.alignment?.reroutes.first() is none
  for c, samples in master {
    expect found.routes[c] is none or found.routes[c] == home(c)
    for index, start in block_starts(samples.size) {
      is_intact = channels[c][start..][..block] == samples[start..][..block]
      expect is_lost(found.blocks[index], c) == not is_intact
    }
  }
}

test "dropouts are listed just where they are, and move nothing, whichever channels sound alike" (
  voices: Voices,
  opening: Passage,
  passages: Passages,
  dropouts: Dropouts,
) {
  master = sung(voices, [opening] + passages)
  expect_just_dropouts(master, with_dropouts(master, dropouts, -1))
}

type Doubles = List<(u8, Bool)> where 1 <= it.size <= 2

test "dropouts are listed just where they are, though spare channels double the piece's" (
  voices: Voices,
  before: Passages,
  is_tone: Bool,
  after: Passages,
  doubles: Doubles,
  dropouts: Dropouts,
) {
  master = sung(voices, before + [if is_tone { Passage.ident } else { Passage.own }] + after)
  spares = doubles.map(((c, is_inverted)) => {
    samples = master[Int(c) % master.size]
    if is_inverted { inverted(samples) } else { copy samples }
  })

  // A spare that never had the sound at the same time would be a real move.
  expect_just_dropouts(master, with_dropouts(master + spares, dropouts, 2 * before.size))
}

test "a spare that doubles one channel doesn't stand in for another in a mono passage" {
  master = sung([:first, :second], [:own, :unison])
  var channels = master + [copy master[0]]
  channels[1][block..].fill(0)
  channels[0][2 * block] = each(0, master[0][2 * block])
  expect_just_dropouts(master, channels)
}

type Rewiring = swapped(u8, u8) | flipped(u8)
type Rewirings = List<Rewiring> where 1 <= it.size <= 3

test "rewiring partway loses nothing, and is reported once, of just the channels that it changed" (
  voices: Voices,
  before: Passages,
  between: Passages,
  after: Passages,
  rewirings: Rewirings,
  place: u8,
) {
  master = sung(voices, before + [Passage.own] + between + [Passage.own] + after)
  var rewired = copy master
  for rewiring in rewirings {
    match rewiring {
      :swapped(a, b) => rewired.swap(Int(a) % master.size, Int(b) % master.size)
      :flipped(c) => rewired[Int(c) % master.size] = inverted(rewired[Int(c) % master.size])
    }
  }

  cut = block * (2 * before.size + 1 + Int(place) % (2 * between.size + 3))
  channels = List.filled_by(master.size, c => master[c][..cut] + rewired[c][cut..])
  (_, found) = verify(master, channels)
  expect listed_damage(found) == 0
  alignment = found.alignment else panic("the voices are distinctive")
  for c, samples in master {
    expect found.routes[c] == home(c)
    reroutes = alignment.reroutes.filter(reroute => reroute.channel == c)
    expect reroutes.size == if channels[c] == samples { 0 } else { 1 }
    for reroute in reroutes {
      heard = rewired[reroute.to.channel]
      expect heard == if reroute.to.is_inverted { inverted(samples) } else { samples }
    }
  }
}

test "a swap from the start is found past any opening, and each dropout goes with its channel" (
  is_opposite: Bool,
  before: Passages,
  is_tone: Bool,
  after: Passages,
  dropouts: Dropouts,
) {
  telling: Passage = if is_tone { :ident } else { :own }
  var master = sung([:first, :second], before + [telling] + after)
  if is_opposite { master[1] = inverted(master[1]) }
  damaged = with_dropouts(master, dropouts, 2 * before.size)
  (_, found) = verify(master, damaged.reversed())
  expect found.routes == [some(home(1)), some(home(0))]
  expect found.alignment?.reroutes.first() is none
  expect found.blocks == verify(master, damaged).1.blocks
}

test "tones show a swap of channels whose distinctive blocks are all alike" {
  master = sung([:first, :second], [:unison, :ident])
  var channels = master.reversed()
  channels[1][..each(1, 2 * block)].fill(0)
  (_, found) = verify(master, channels)
  expect found.routes == [some(home(1)), some(home(0))]
  expect not found.blocks.any(status => is_lost(status, 1))
}

test "a swapped channel with a dropout doesn't go back to where its twin is" {
  master = sung([:first, :second], [:own, :unison, :ident])
  var channels = master.reversed()
  channels[0][block..4 * block].fill(0)
  channels[1][..2 * block].fill(0)
  expect verify(master, channels).1.alignment?.reroutes == []
}
