import system { FakeDisk }
import ./routing { straight }
import ./takes { looped, noise, recorded, silence }

with Fs, Disk, FileInfo, FileControl = FakeDisk.new()

// Every test here has blocks of 10 frames.
fn compared(master: [List<Int>], channels: [List<Int>]) -> Comparison {
  compare(card.make(recorded(master), 10), recorded(channels, "copy"))
}

// Has m for each matched block, ? for an ambiguous one and X for an unmatched one.
fn Comparison.chart(self) -> Text {
  letters = @blocks.map(block => match block {
    :matched => "m"
    :ambiguous => "?"
    :unmatched(_) => "X"
  })

  letters.join("")
}

test "added silence is an offset, and silent blocks are ambiguous" {
  piece = silence(10) + noise(1, 20) + silence(15)
  found = compared([piece], [silence(33) + piece + silence(2)])
  expect found.is_whole and found.chart() == "?mm??"
  expect found.alignment
    == Alignment { offset: 33, routes: [straight(0)], start: :silence(33), end: :silence(2) }
}

test "one distinctive channel is enough to match a block" {
  master = [noise(1, 10) + silence(20), silence(20) + noise(2, 10)]
  expect compared(master, master).chart() == "m?m"
}

test "a damaged tone has no alignment" {
  tone = looped([0, 9, 0, -9], 40)
  found = compared([tone], [tone[..20] + tone[21..]])
  expect not found.is_whole and found.alignment is none and found.chart() == "????"
}

test "another piece, or an empty copy, matches nowhere" {
  found = compared([noise(1, 30)], [each(noise(2, 30), silence(0))])
  expect found.alignment is none and found.chart() == "XXX"
}
