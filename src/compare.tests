import system { FakeDisk }
import ./aligning { Slip }
import ./routing { home }
import ./takes { inverted, looped, noise, recorded, silence }

with Fs, Disk, FileInfo, FileControl = FakeDisk.new()

// Every test here has blocks of 10 frames.
fn compared(master: [List<Int>], channels: [List<Int>]) -> Comparison {
  compare(card.make(recorded(master), 10), recorded(channels, "copy"))
}

// Has m for each matched block, ? for an ambiguous one and X for an unmatched one.
fn Comparison.chart(self) -> Text {
  letters = @blocks.map(block => match block {
    :matched => "m"
    :ambiguous => "?"
    :unmatched(_) => "X"
  })

  letters.join("")
}

fn Comparison.aligned(self) -> Alignment { @alignment else panic("no offset was settled") }

fn without(channel: [Int], frame: Size) -> List<Int> { channel[..frame] + channel[frame + 1..] }

test "added silence is an offset, and silent blocks are ambiguous" {
  piece = silence(10) + noise(1, 20) + silence(15)
  found = compared([piece], [silence(33) + piece + silence(2)])
  expect found.is_whole and found.chart() == "?mm??"
  expect found.aligned().offsets == [33] and found.routes == [some(home(0))]
  expect found.aligned().start == :silence(33) and found.aligned().end == :silence(2)
}

test "one distinctive channel is enough to match a block" {
  master = [noise(1, 10) + silence(20), silence(20) + noise(2, 10)]
  expect compared(master, master).chart() == "m?m"
}

fn tone() -> List<Int> { looped([0, 9, 4, -7, 2], 40) }

// Returns the chart of a copy in which no offset may be settled.
fn unsettled(master: [List<Int>], channels: [List<Int>]) -> Text {
  found = compared(master, channels)
  expect not found.is_whole and found.alignment is none
  found.chart()
}

test "a damaged tone settles no offset" {
  sine = looped([0, 9, 0, -9], 40)
  expect unsettled([sine], [sine[..20] + sine[21..]]) == "??XX"
}

test "the rest of a tone doesn't hide a dropout, or a lost end" {
  expect unsettled([tone()], [tone()[..10] + silence(10) + tone()[20..]]) == "?X??"
  expect unsettled([tone()], [silence(10) + tone()[10..]]) == "X???"
  expect unsettled([tone()], [copy tone()[..25]]) == "??XX"
  expect unsettled([silence(40)], [silence(15) + [1] + silence(24)]) == "?X??"
}

test "a damaged tone is tried at either end of its sound" {
  expect unsettled([tone()], [silence(7) + tone()[..25]]) == "??XX"
  expect unsettled([tone()], [[5, 0, 0] + tone()[..12] + [1] + tone()[13..]]) == "?X??"
  expect unsettled([tone()], [tone() + tone()]) == "????"
}

test "a tone whose start is muted isn't taken for one that's late, or inverted" {
  var damaged = looped([2, 5, -2, -5], 40)
  damaged[..each(2, 4)].fill(0)
  damaged[29..31].fill(0)
  found = compared([looped([2, 5, -2, -5], 40)], [damaged])
  expect found.routes == [some(home(0))] and found.chart() == "X?XX"
}

test "a damaged tone that's half a period late is upright" {
  var damaged = silence(2) + looped([2, 5, -2, -5], 40)
  damaged[3] = 0
  found = compared([looped([2, 5, -2, -5], 40)], [damaged + [1]])
  expect found.routes == [some(home(0))] and found.chart() == "X???"
}

test "a tone on one channel doesn't hide its loss from another" {
  expect compared([tone(), tone()], [tone(), silence(40)]).blocks.all(b => b == :unmatched([1]))
  expect compared([tone(), tone()], [silence(40), tone()]).blocks.all(b => b == :unmatched([0]))
  expect compared([tone(), tone()], [tone()]).blocks.all(b => b == :unmatched([1]))
}

test "a damaged tone is followed to another channel" {
  hum = looped([1, 2, 3], 40)
  expect unsettled([tone(), hum], [inverted(hum), tone()[..30] + silence(10)]) == "???X"
}

test "another piece, or an empty copy, matches nowhere" {
  found = compared([noise(1, 30)], [each(noise(2, 30), silence(0))])
  expect found.alignment is none and found.chart() == "XXX"
}

test "a dropped frame is one slip, placed by whichever channels are sounding" {
  master = [noise(1, 10) + silence(50) + noise(2, 10), noise(3, 50) + silence(20), silence(70)]
  found = compared(master, master.map(channel => without(channel, 33)))
  expect found.chart() == "mmmXm?m"
  expect found.aligned().slips
    == [Slip { channels: [0, 1, 2], within: Span { start: 30, end: 40 }, from: 0, to: -1 }]
}

test "a slip in silence or in a loop is only placed between the blocks around it" {
  piece = noise(1, 10) + each(silence(40), looped([1, 2, 3], 40)) + noise(2, 10)
  found = compared([piece], [piece[..20] + piece[26..]])
  expect found.chart() == "m????m"
  expect found.aligned().slips
    == [Slip { channels: [0], within: Span { start: 10, end: 50 }, from: 0, to: -6 }]
}

test "a cut doesn't hide other damage in the same silence or loop" {
  piece = noise(1, 10) + each(silence(120), looped([1, 2, 3], 120)) + noise(2, 10)
  damaged = piece[..40] + noise(3, 10) + piece[50..65] + piece[95..]
  expect compared([piece], [damaged]).chart() == "m???X????????m"
}

test "a slip may be in a block that one channel still matches" {
  master = [noise(1, 12) + silence(8) + noise(2, 10), noise(3, 30)]
  found = compared(master, master.map(channel => without(channel, 15)))
  expect found.aligned().slips.map(slip => slip.within) == [Span { start: 10, end: 20 }]
}

test "a frame dropped as one channel hands over to another is one slip of both" {
  master = [
    noise(1, 13) + silence(17) + looped([1, 2, 3], 20),
    noise(2, 9) + silence(8) + noise(3, 33),
  ]

  found = compared(master, master.map(channel => without(channel, 15)))
  expect found.aligned().slips
    == [Slip { channels: [0, 1], within: Span { start: 10, end: 20 }, from: 0, to: -1 }]
  expect found.chart() == "mmmmm"
}

test "a lost block isn't mistaken for its twin" {
  motif = noise(1, 10)
  rest = noise(3, 13) + motif + noise(4, 17)
  found = compared([noise(2, 10) + motif + rest], [noise(2, 10) + silence(10) + rest])
  expect found.chart() == "mXmmmm" and found.aligned().slips.is_empty()
}

test "a block that the copy repeats doesn't settle an offset" {
  piece = noise(1, 40)
  found = compared([piece], [piece + piece[10..20]])
  expect found.chart() == "m?mm" and found.aligned().slips.is_empty()
  expect found.aligned().end == :sound(10)
}

test "one channel is delayed, or slips alone" {
  (left, right) = (noise(1, 40), noise(2, 40))
  delayed = compared([left, right], [left + silence(3), silence(3) + right])
  expect delayed.chart() == "mmmm" and delayed.aligned().offsets == [0, 3] and not delayed.is_whole
  slipped = compared([left, right], [left, without(right, 15) + [0]])
  expect slipped.blocks[1] == :unmatched([1])
  expect slipped.aligned().slips
    == [Slip { channels: [1], within: Span { start: 10, end: 20 }, from: 0, to: -1 }]
}
