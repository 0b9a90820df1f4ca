// The card's file format. Every number is little-endian.
//
//   8 bytes   "SNDPROOF"
//   2         the format's version, which is 2
//   2         channels
//   4         sample rate
//   8         frames
//   8         frames in a block
//   8 + 8     the first frame that isn't silent, and the one after the last; 0 and 0 if there's none
//   8 each    for each block, for each channel: the sum in the low 61 bits, and the Spread above
//   4         the CRC-32 of all that comes before
import crc
import ./card { Blocks, Card, Cell, Frames, Spread }
import ./layout { Channels, Rate }
import ./spans { Span }
import ./sums { Residue }

pub const magic = "SNDPROOF"
const version = 2
const header_size = 48
const sum_bits = 61

pub table BadCard | message: Str {
  not_a_card      | "it isn't a card"
  other_version   | "the card is from another version of this program"
  damaged         | "the card is damaged"
}

// Whether these bytes are the card's file, as it's laid out above.
pub spec fn spells(bytes: [u8], master: Card) -> Bool {
  bytes.size >= 4
    and has_fields(bytes[..bytes.size - 4], master)
    and bytes.le32(bytes.size - 4) == crc.crc32_of(0, bytes[..bytes.size - 4])
}

spec fn has_fields(contents: [u8], master: Card) -> Bool {
  has_header(contents, master)
    and contents.size == header_size + 8 * master.cells.size
    and every i, cell in master.cells { contents.load_le64(header_size + 8 * i) == word_of(cell) }
}

spec fn has_header(bytes: [u8], master: Card) -> Bool {
  bytes.size >= header_size
    and bytes.starts_with(magic)
    and bytes.load_le16(8) == version
    and bytes.load_le16(10) == master.channels
    and bytes.load_le32(12) == master.rate
    and bytes.load_le64(16) == master.blocks.frames
    and bytes.load_le64(24) == master.blocks.size
    and bytes.load_le64(32) == (master.sound?.start else 0)
    and bytes.load_le64(40) == (master.sound?.end else 0)
}

spec fn word_of(cell: Cell) -> Int { cell.sum + Int(cell.spread) * (1 << sum_bits) }

pub fn encode(master: Card) -> List<u8> {
  claim spells(result, master)

  var bytes = copy magic.bytes
  bytes.put_le16(version)
  bytes.put_le16(u16(master.channels))
  bytes.put_le32(u32(master.rate))
  sound = master.sound else Span { start: 0, end: 0 }
  bytes.put_le64(u64(master.blocks.frames))
  bytes.put_le64(u64(master.blocks.size))
  bytes.put_le64(u64(sound.start))
  bytes.put_le64(u64(sound.end))
  for done, cell in master.cells {
    invariant has_header(bytes, master) and bytes.size == header_size + 8 * done
    invariant every i in 0..done {
      bytes.load_le64(header_size + 8 * i) == word_of(master.cells[i])
    }

    bytes.put_le64(u64(cell.sum) | (u64(Int(cell.spread)) << sum_bits))
  }

  prove has_fields(bytes, master)
  bytes.put_le32(crc.crc32(0, bytes))
  bytes
}

pub fn decode(bytes: [u8]) -> Card {
  claim never panics
  claim if succeeds {
    bytes.size >= 4 and bytes.le32(bytes.size - 4) == crc.crc32(0, bytes[..bytes.size - 4])
  }

  // A card that was saved always reads back the same.
  claim every master: Card {
    if spells(bytes, master) { succeeds and result == master }
  }

  if not bytes.starts_with(magic) { fail BadCard.not_a_card }
  if bytes.size < header_size + 4 { fail BadCard.damaged }
  contents = bytes[..bytes.size - 4]
  if bytes.load_le32(contents.size) != crc.crc32(0, contents) { fail BadCard.damaged }
  if contents.load_le16(8) != version { fail BadCard.other_version }
  parse(contents) else fail BadCard.damaged
}

fn parse(contents: [u8]) -> Card? {
  require contents.size >= header_size
  claim every master: Card {
    if has_fields(contents, master) { result == master }
  }

  channels = try Channels.of(contents.load_le16(10))
  rate = try Rate.of(contents.load_le32(12))
  frames = try Frames.of(contents.load_le64(16))
  size = try Frames.of(contents.load_le64(24))
  start = try Size.of(contents.load_le64(32))
  end = try Size.of(contents.load_le64(40))
  if size > frames or start > end or end > frames { return none }

  blocks = Blocks { frames, size }
  if contents.size % 8 != 0 { return none }
  var cells = List<Cell>()
  for i in 0..(contents.size - header_size) / 8 {
    invariant cells.size == i
    invariant every master: Card {
      if has_fields(contents, master) { cells == master.cells[..i] }
    }

    word = contents.load_le64(header_size + 8 * i)
    sum = try Residue.of(word & ((1 << sum_bits) - 1))
    cells.push(Cell { sum, spread: try Spread.all.get(Int(word >> sum_bits)) })
  }

  if cells.size != i128(blocks.count()) * channels { return none }
  Card {
    channels,
    rate,
    blocks,
    sound: if start < end { Span { start, end } } else { none },
    cells,
  }
}
