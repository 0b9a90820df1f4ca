import codec
import system { FakeDisk }
import ./takes { noise, recorded, silence }

with Fs, Disk, FileInfo, FileControl = FakeDisk.new()

fn sample_card() -> Card {
  card.make(recorded([silence(12) + noise(1, 13), noise(2, 20) + noise(1, 5)]), 10)
}

test "a card reads back the same" {
  master = each(sample_card(), card.make(recorded([silence(5)]), 2))
  expect decode(encode(master)) == master
}

// Cards are kept for years, so these bytes must never change. They were worked out separately.
test "a card has exactly the bytes that its format gives" {
  expect codec.hex(encode(card.make(recorded([[0, 1, -2], [0, 0, 0]]), 3)))
    == "534e4450524f4f4602000200e803000003000000000000000300000000000000"
      + "0100000000000000030000000000000054ca6fe05a30700500000000000000405e71577f"
}

test "a card of the first version is refused" {
  hex = "534e4450524f4f4601000200e803000003000000000000000300000000000000"
    + "0100000000000000030000000000000054ca6fe05a30700500000000000000402745e859"
  expect decode(codec.from_hex(hex) else []) fails BadCard.other_version
}

test "a card with any bit flipped, or cut anywhere, is refused" {
  bytes = encode(sample_card())
  for at in 0..bytes.size {
    expect decode(bytes[..at]) fails _
    for bit in 0..8 {
      var flipped = copy bytes
      flipped[at] ^= u8(1) << bit
      expect decode(flipped) fails _
    }
  }
}

fn with_byte(at: Size, byte: u8) -> List<u8> {
  var bytes = encode(sample_card())
  bytes.truncate(bytes.size - 4)
  bytes[at] = byte
  bytes.put_le32(crc.crc32(0, bytes))
  bytes
}

test "a right CRC doesn't excuse impossible fields" {
  expect decode(with_byte(8, 3)) fails BadCard.other_version
  expect decode(with_byte(10, 3)) fails BadCard.damaged  // There are too few cells for 3 channels.
  expect decode(with_byte(24, 0)) fails BadCard.damaged  // The blocks are empty.
  expect decode(with_byte(40, 26)) fails BadCard.damaged  // The sound outlasts the master.
  expect decode(with_byte(55, 0x60)) fails BadCard.damaged  // There's no such Spread.
}
