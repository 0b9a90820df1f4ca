import system { FakeDisk }
import ./takes { inverted, looped, noise, recorded, recorded_set, silence }

with Fs, Disk, FileInfo, FileControl = FakeDisk.new()

fn spreads(channels: [List<Int>]) -> List<Spread> {
  make(recorded(channels), 10).cells.map(cell => cell.spread)
}

test "the last block overlaps, and a short master is one block" {
  expect make(recorded([noise(1, 25)]), 10).blocks.starts(0) == [0, 10, 15]
  expect make(recorded([noise(1, 20)]), 10).blocks.starts(3) == [3, 13]
  expect make(recorded([noise(1, 7)]), 10).blocks == Blocks { frames: 7, size: 7 }
}

test "silence and loops are marked as repeating" {
  expect spreads([noise(1, 10) + silence(10) + noise(2, 10)]) == [:once, :at_several_offsets, :once]
  expect spreads([looped([1, 2, 3], 20)]) == [:at_several_offsets, :at_several_offsets]
}

test "a block repeats even if its twin is off the grid, inverted or on another channel" {
  motif = noise(1, 10)
  expect spreads([motif + noise(2, 10), noise(3, 3) + inverted(motif) + noise(4, 7)])
    == [:at_several_offsets, :once, :once, :once]
}

test "a block repeats if added silence would give it a twin" {
  expect spreads([[7] + noise(1, 9) + silence(9) + [7]]) == [:once, :at_several_offsets]
}

test "identical channels still have one offset" {
  expect spreads([noise(1, 10), noise(1, 10)]) == [:on_several_channels, :on_several_channels]
}

test "an empty master is refused" {
  expect make(recorded([[]]), 10) fails Unusable { name: "take", reason: "it has no samples" }
}

test "the first file of another length than the first is refused" {
  master = recorded_set([[noise(1, 9)], [noise(2, 9)], [noise(3, 1)], [noise(4, 12)]])
  expect make(master, 10) fails Unusable {
    name: "3.wav",
    reason: "it has 1 frame, but the first file has 9",
  }
}
