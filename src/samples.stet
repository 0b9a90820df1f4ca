// Turns stored samples into residues, by their value and not by their bytes. Full scale is 2^31 in
// every encoding, so a copy that was only widened, as from 16 bits to 24 or to float, has the same
// sums as its master.
import ./sums { Residue, modulus }

// All of these are little-endian.
pub table Encoding | size: Size {
  u8               | 1
  s16              | 2
  s24              | 3
  s32              | 4
  f32              | 4
  f64              | 8
}

// `decode` may load this many bytes past the last sample.
pub const padding = 1

inline fn from_integer(sample: i32) -> Residue {
  claim result == Int(sample).floor_mod(modulus)

  if sample < 0 { modulus + sample } else { sample }
}

// A float is a whole number times a power of two. Since 2^61 is 1 modulo the prime, multiplying by
// that power is a rotation of 61 bits. Infinities and NaNs count as very large numbers.
inline fn from_float(bits: u64, exponent_bits: Int, fraction_bits: Int) -> Residue {
  require 8 <= exponent_bits <= 11, 23 <= fraction_bits <= 52

  exponent = Int((bits >> fraction_bits) & ((1 << exponent_bits) - 1))
  fraction = bits & ((1 << fraction_bits) - 1)
  whole = if exponent == 0 { fraction } else { fraction + (1 << fraction_bits) }
  bias = (1 << (exponent_bits - 1)) - 1
  turn = (max(exponent, 1) - bias - fraction_bits + 31).floor_mod(61)
  size = Residue(Int(((whole <<% turn) & modulus) | (whole >> (61 - turn))))
  if (bits >> (exponent_bits + fraction_bits)) & 1 == 1 { sums.negate(size) } else { size }
}

// Fills `out` with the first samples in `bytes`.
pub simd fn decode(encoding: Encoding, bytes: [u8], edit out: [Residue]) {
  require bytes.size >= out.size * encoding.size + padding

  match encoding {
    :u8 => for i, edit sample in out { sample = from_integer((i32(bytes[i]) - 128) * (1 << 24)) }
    :s16 => for i, edit sample in out {
      sample = from_integer(i32.wrap(u32(bytes.load_le16(2 * i)) << 16))
    }
    :s24 => for i, edit sample in out {
      sample = from_integer(i32.wrap(bytes.load_le32(3 * i) <<% 8))
    }
    :s32 => for i, edit sample in out { sample = from_integer(i32.wrap(bytes.load_le32(4 * i))) }
    :f32 => for i, edit sample in out { sample = from_float(bytes.load_le32(4 * i), 8, 23) }
    :f64 => for i, edit sample in out { sample = from_float(bytes.load_le64(8 * i), 11, 52) }
  }
}
