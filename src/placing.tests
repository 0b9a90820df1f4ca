import system { FakeDisk }
import ./spans { Span }
import ./takes { inverted, looped, noise, recorded, silence }

with Fs, Disk, FileInfo, FileControl = FakeDisk.new()

// For each master channel, has a letter for each block of 10 frames. It's a for the copy's first
// channel and so on, a capital if the block is inverted, and a dot if it wasn't placed.
fn charts(master_channels: [List<Int>], channels: [List<Int>]) -> List<Text> {
  master = card.make(recorded(master_channels), 10)
  audio = recorded(channels, "copy")
  starts = Span { start: 0, end: audio.frames() - 9 }
  sightings = search.find(audio, starts, 10, master.cells.map(cell => cell.sum))
  anchors = tracks.find_anchors(master, sightings)
  place(master, audio, sightings, anchors, tracks.group(anchors))
    .map(routes => { routes.map(route => letter(route)).join("") })
}

fn letter(route: Route?) -> Text {
  found = route else return "."
  "{(if found.is_inverted { "ABCD" } else { "abcd" })[found.channel..found.channel + 1]}"
}

fn clicked(take channel: List<Int>, frame: Size) -> List<Int> {
  channel[frame] += 1
  channel
}

test "a click in silence or in a loop isn't hidden by the rest of it" {
  piece = noise(1, 10) + each(silence(40), looped([1, 2, 3, 4, 5], 40))
  expect charts([piece], [clicked(piece, 25)]) == ["aa.aa"]
}

test "a click isn't hidden by a doubled channel, or a spare silent one" {
  piece = noise(1, 30)
  expect charts([piece, piece], [clicked(piece, 15), piece]) == ["a.a", "bbb"]
  expect charts([piece, piece], [piece, silence(30)]) == ["aaa", "..."]
  expect charts([piece, silence(30)], [piece, clicked(silence(30), 15), silence(30)])
    == ["aaa", "b.b"]
}

test "silent and looped channels are routed at the offset that another settles" {
  (piece, tone) = (noise(1, 30), looped([1, 2, 4], 30))
  expect charts([piece, tone, silence(30)], [silence(30), piece, inverted(tone)])
    == ["bbb", "CCC", "aaa"]
}

test "a mono opening follows the stereo that comes after it" {
  (left, right) = (noise(1, 20) + noise(2, 10), noise(1, 20) + noise(3, 10))
  expect charts([left, right], [right, left]) == ["bbb", "aaa"]
}

test "routes may change partway" {
  (piece, quiet) = (noise(1, 40), silence(40))
  expect charts([piece, quiet], [piece[..20] + quiet[20..], quiet[..20] + piece[20..]])
    == ["aabb", "bbaa"]
  expect charts([piece, piece], [piece, piece[..30] + inverted(piece[30..])]) == ["aaaa", "bbbB"]
}

test "channels that are rotated partway are followed, whichever comes first" {
  (piece, quiet, tone) = (noise(1, 40), silence(40), looped([1, 2, 4], 40))
  channels = [piece[..20] + quiet[20..], quiet[..20] + tone[20..], tone[..20] + piece[20..]]
  expect charts([piece, quiet, tone], channels) == ["aacc", "bbaa", "ccbb"]
}

test "a muted channel doesn't hide a click in a silent one, even while others move" {
  (piece, other, quiet) = (noise(1, 20), noise(2, 20), silence(20))
  channels = [
    piece[..10] + quiet[10..],
    quiet[..10] + piece[10..],
    clicked(quiet, 15),
    other[..10] + quiet[10..],
  ]
  expect charts([piece, quiet, quiet, other], channels) == ["ab", "ba", "c.", "d."]
}

test "two blocks that turn up on one channel, at different offsets, don't both get it" {
  (left, right) = (noise(1, 20), noise(2, 20))
  expect charts([left, right], [left + right]) == ["aa", ".."]
  expect charts([left, right], [silence(40), left + right]) == ["..", "bb"]
}

test "silence that the copy lacks isn't placed" {
  piece = silence(15) + noise(1, 10) + silence(15)
  expect charts([piece], [copy piece[1..39]]) == [".aa."]
}
