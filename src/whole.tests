import system { FakeDisk }
import ./takes { inverted, looped, noise, recorded, silence }

with Fs, Disk, FileInfo, FileControl = FakeDisk.new()

fn find_in(master: [List<Int>], channels: [List<Int>]) -> Whole? {
  audio = recorded(channels, "copy")
  find(card.make(recorded(master), 8), audio, audio.sound())
}

fn flipped(channel: Size) -> Route { Route { channel, is_inverted: true } }

// With so few values, most masters have silent, repeating or identical parts.
type Level = Int where -1 <= it <= 1

test "leading silence is an exact offset" (first: Level, rest: List<(Level, Level)>, added: u8) {
  master: List<List<Int>> = [[Int(first)] + rest.map(x => Int(x.0)), [0] + rest.map(x => Int(x.1))]
  expect find_in(master, master.map(channel => silence(added) + channel))
    == Whole { offset: added, routes: [home(0), home(1)] }
}

test "silence or a tone is whole only if all of it is there, with no more sound" {
  expect find_in([silence(20)], [silence(27)])?.offset == 7
  expect find_in([silence(20)], [silence(19)]) is none
  tone = looped([0, 9, 0, -9], 40)
  expect find_in([tone], [silence(4) + tone + silence(8)])?.offset == 4
  expect find_in([tone], [looped([0, 9, 0, -9], 44)]) is none
}

test "a whole copy's swapped and inverted channels are found" {
  (a, b, c) = (noise(1, 30), looped([1, 2], 30), silence(30))
  expect find_in([a, b, c], [c, inverted(a), b])?.routes == [flipped(1), home(2), home(0)]
  expect find_in([a, a], [inverted(a), a])?.routes == [flipped(0), home(1)]
}

test "a doubled channel isn't moved, or inverted, without need" {
  (a, b, c) = (noise(1, 30), noise(2, 30), noise(3, 30))
  expect find_in([a, a, b], [b, inverted(a), a])?.routes == [home(2), flipped(1), home(0)]
  expect find_in([a, inverted(a), b, c], [c, b, inverted(a), a])?.routes
    == [home(3), home(2), home(1), home(0)]
}

type Voice = lead | opposite | other | rest
type Jack = Int where 0 <= it < 4

// Counts the channels that are moved, and then those that are inverted.
fn rewiring(routes: [Route]) -> (Int, Int) {
  ([0, 1, 2, 3].count(c => routes[c].channel != c), routes.count(route => route.is_inverted))
}

test "no more rewiring is found than was done" (
  voices: [Voice; 4],
  swaps: List<(Jack, Jack)>,
  flips: [Bool; 4],
) {
  master = voices.map(voice => match voice {
    :lead => noise(1, 9)
    :opposite => inverted(noise(1, 9))
    :other => noise(2, 9)
    :rest => silence(9)
  })

  var done = List.filled_by(4, c => Route { channel: c, is_inverted: flips[c] })
  for (a, b) in swaps { done.swap(a, b) }
  var channels = copy master
  for c, route in done {
    channels[route.channel] = if route.is_inverted { inverted(master[c]) } else { master[c] }
  }

  found = find_in(master, channels) else panic("the whole piece is there")
  expect rewiring(found.routes) <= rewiring(done)
}

test "one good copy of a doubled channel doesn't stand in for both" {
  expect find_in([noise(1, 30), noise(1, 30)], [noise(1, 30), silence(30)]) is none
}

test "a change to any one sample, or any sound around the piece, is noticed" {
  master = [noise(1, 11) + silence(10), silence(21)]
  for channel in 0..2 {
    for frame in 0..27 {
      var changed = master.map(samples => silence(3) + samples + silence(3))
      changed[channel][frame] += 1
      expect find_in(master, changed) is none
    }
  }
}

test "a spare channel never stands in for one of the piece's" {
  (a, b) = (noise(1, 30), noise(2, 30))
  expect find_in([a, b], [a, silence(30), b]) is none
  expect find_in([a, silence(30)], [a, b, silence(30)]) is none
}

test "what's on a spare channel is noticed, and moves nothing" (
  first: Level,
  rest: List<Level>,
  spare: List<Level>,
  added: u8,
) {
  piece = [Int(first)] + rest.map(level => Int(level))
  other = List.filled_by(piece.size + added, at => Int(spare.get(at) else 0))
  expect find_in([piece], [silence(added) + piece, other])
    == Whole { offset: added, routes: [home(0)], has_spare_sound: other.any(x => x != 0) }
}
