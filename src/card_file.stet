// The card's file format. Every number is little-endian.
//
//   8 bytes   "SNDPROOF"
//   2         the format's version, which is 1
//   2         channels
//   4         sample rate
//   8         frames
//   8         frames in a block
//   8 + 8     the first frame that isn't silent, and the one after the last; 0 and 0 if there's none
//   8 each    for each block, for each channel: the sum in the low 61 bits, and the Spread above
//   4         the CRC-32 of all that comes before
import crc
import ./card { Blocks, Card, Cell, Frames, Spread }
import ./layout { Channels, Rate }
import ./recording { Span }
import ./sums { Residue }

pub const magic = "SNDPROOF"
const version = 1
const header_size = 48
const sum_bits = 61

pub table BadCard | message: Str {
  not_a_card      | "it isn't a card"
  other_version   | "the card is from another version of this program"
  damaged         | "the card is damaged"
}

pub fn encode(master: Card) -> List<u8> {
  var bytes = copy magic.bytes
  bytes.put_le16(version)
  bytes.put_le16(u16(master.channels))
  bytes.put_le32(u32(master.rate))
  sound = master.sound else Span { start: 0, end: 0 }
  for number in [Int(master.blocks.frames), master.blocks.size, sound.start, sound.end] {
    bytes.put_le64(u64(number))
  }

  for cell in master.cells {
    bytes.put_le64(u64(cell.sum) | (u64(Int(cell.spread)) << sum_bits))
  }

  bytes.put_le32(crc.crc32(0, bytes))
  bytes
}

pub fn decode(bytes: [u8]) -> Card {
  claim never panics
  claim if succeeds {
    bytes.size >= 4 and bytes.le32(bytes.size - 4) == crc.crc32(0, bytes[..bytes.size - 4])
  }

  if not bytes.starts_with(magic) { fail BadCard.not_a_card }
  if bytes.size < header_size + 4 { fail BadCard.damaged }
  contents = bytes[..bytes.size - 4]
  if bytes.load_le32(contents.size) != crc.crc32(0, contents) { fail BadCard.damaged }
  if contents.load_le16(8) != version { fail BadCard.other_version }
  parse(contents) else fail BadCard.damaged
}

fn parse(contents: [u8]) -> Card? {
  require contents.size >= header_size

  channels = try Channels.of(contents.load_le16(10))
  rate = try Rate.of(contents.load_le32(12))
  frames = try Frames.of(contents.load_le64(16))
  size = try Frames.of(contents.load_le64(24))
  start = try Size.of(contents.load_le64(32))
  end = try Size.of(contents.load_le64(40))
  if size > frames or start > end or end > frames { return none }

  blocks = Blocks { frames, size }
  if contents.size % 8 != 0 { return none }
  var cells = List<Cell>()
  for at in header_size..=contents.size - 8 by 8 {
    word = contents.load_le64(at)
    sum = try Residue.of(word & ((1 << sum_bits) - 1))
    cells.push(Cell { sum, spread: try Spread.all.get(Int(word >> sum_bits)) })
  }

  if cells.size != i128(blocks.count()) * channels { return none }
  Card {
    channels,
    rate,
    blocks,
    sound: if start < end { Span { start, end } } else { none },
    cells,
  }
}
