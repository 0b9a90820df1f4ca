// Turns stored samples into residues, by their value and not by their bytes. Full scale is 2^31 in
// every encoding, so a copy that was only widened, as from 16 bits to 24 or to float, has the same
// sums as its master.
part proofs/samples

import ./sums { Residue, modulus }

// All of these are little-endian.
pub table Encoding | size: Size {
  u8               | 1
  s16              | 2
  s24              | 3
  s32              | 4
  f32              | 4
  f64              | 8
}

// `decode` may load this many bytes past the last sample.
pub const padding = 1

// What the stored sample that starts at this byte counts as.
pub spec fn value_at(encoding: Encoding, bytes: [u8], at: Int) -> Residue {
  opaque

  stored = bytes.slice(at, at + encoding.size) else return 0
  bits = little_endian(stored)
  match encoding {
    :u8 => ((bits - 128) * (1 << 24)).floor_mod(modulus)
    :s16 => (signed(bits, 1 << 16) * (1 << 16)).floor_mod(modulus)
    :s24 => (signed(bits, 1 << 24) * (1 << 8)).floor_mod(modulus)
    :s32 => signed(bits, 1 << 32).floor_mod(modulus)
    :f32 => from_float(u64(bits), 8, 23)
    :f64 => from_float(u64(bits), 11, 52)
  }
}

spec fn signed(bits: Int, range: Int) -> Int {
  if 2 * bits >= range { bits - range } else { bits }
}

// A sample's true value, in binary scientific notation, so that each is written in just one way.
// `digits` has 53 bits, of which the first is 1 and is worth 2^octave. Silence has none.
pub spec data Level { is_negative: Bool, digits: Int, octave: Int }

pub spec fn level_at(encoding: Encoding, bytes: [u8], at: Int) -> Level {
  opaque

  stored = bytes.slice(at, at + encoding.size) else return integer_level(0)
  bits = little_endian(stored)
  match encoding {
    :u8 => integer_level(i32((bits - 128) * (1 << 24)))
    :s16 => integer_level(i32(signed(bits, 1 << 16) * (1 << 16)))
    :s24 => integer_level(i32(signed(bits, 1 << 24) * (1 << 8)))
    :s32 => integer_level(i32(signed(bits, 1 << 32)))
    :f32 => float_level(u64(bits), 8, 23)
    :f64 => float_level(u64(bits), 11, 52)
  }
}

spec fn integer_level(sample: i32) -> Level { level_of(sample < 0, u64(Int(sample).abs()), 0) }

// This is as in IEEE 754, with infinities and NaNs above every finite float.
spec fn float_level(bits: u64, exponent_bits: Int, fraction_bits: Int) -> Level {
  require 8 <= exponent_bits <= 11, 23 <= fraction_bits <= 52

  (unit, exponents) = (1 << fraction_bits, 1 << exponent_bits)
  (fraction, exponent) = (Int(bits) % unit, Int(bits) / unit % exponents)
  whole = if exponent == 0 { fraction } else { unit + fraction }
  scale = if exponent == exponents - 1 { 1024 } else { max(exponent, 1) - (exponents / 2 - 1) }
  level_of(bits >= unit * exponents, u64(whole), scale - fraction_bits + 31)
}

// The level whose size is `whole` times 2^power.
spec fn level_of(is_negative: Bool, whole: u64, power: Int) -> Level {
  require whole < 1 << 53

  if whole == 0 { return Level { is_negative: false, digits: 0, octave: 0 } }
  shift = whole.leading_zeros() - 11
  Level { is_negative, digits: whole <<% shift, octave: power + 52 - shift }
}

// Two samples count as the same exactly if they are, unless one is a 64-bit float. Even then it
// holds if they have the same digits, as when one was widened, inverted or scaled by a power of
// two.
pub proof fn only_equal_samples_count_as_equal(
  a: Encoding,
  a_bytes: [u8],
  a_at: Int,
  b: Encoding,
  b_bytes: [u8],
  b_at: Int,
) {
  require (a is not :f64 and b is not :f64)
    or level_at(a, a_bytes, a_at).digits == level_at(b, b_bytes, b_at).digits
  claim (value_at(a, a_bytes, a_at) == value_at(b, b_bytes, b_at))
    == (level_at(a, a_bytes, a_at) == level_at(b, b_bytes, b_at))

  the_level_gives_the_value(a, a_bytes, a_at)
  the_level_gives_the_value(b, b_bytes, b_at)
  levels_stay_apart(level_at(a, a_bytes, a_at), level_at(b, b_bytes, b_at))
}

// It makes no difference which part of the file the bytes were read into.
pub proof fn values_agree(
  encoding: Encoding,
  part: [u8],
  size: Int,
  file: [u8],
  from: Int,
  at: Int,
) {
  require 0 <= from,
    0 <= size <= part.size,
    from + size <= file.size,
    part[..size] == file[from..from + size]
  require 0 <= at, at + encoding.size <= size
  claim value_at(encoding, part, at) == value_at(encoding, file, from + at)
}

inline fn from_integer(sample: i32) -> Residue {
  claim result == Int(sample).floor_mod(modulus)

  if sample < 0 { modulus + sample } else { sample }
}

// Infinities and NaNs of both widths count as having this power of two, which no finite float has.
const non_finite_scale = 1024

// A float is a whole number times a power of two.
inline fn from_float(bits: u64, exponent_bits: Int, fraction_bits: Int) -> Residue {
  require 8 <= exponent_bits <= 11, 23 <= fraction_bits <= 52

  // No float but zero is taken for silence.
  claim (result == 0) == (bits & ((1 << (exponent_bits + fraction_bits)) - 1) == 0)

  // No infinity or NaN is taken for a sample that an integer file could hold.
  spec exponent_mask = (1 << exponent_bits) - 1
  claim if (bits >> fraction_bits) & exponent_mask == exponent_mask {
    sums.magnitude(result) > 1 << 31
  }

  exponent = Int((bits >> fraction_bits) & ((1 << exponent_bits) - 1))
  fraction = bits & ((1 << fraction_bits) - 1)
  whole = if exponent == 0 { fraction } else { fraction + (1 << fraction_bits) }
  proof fields_are_all_of_the_size(bits, exponent_bits, fraction_bits)
  if whole == 0 { return 0 }

  bias = (1 << (exponent_bits - 1)) - 1
  is_finite = exponent != (1 << exponent_bits) - 1
  scale = if is_finite { max(exponent, 1) - bias } else { non_finite_scale }

  // Counting in 32 bits lets the loop over 32-bit floats use vectors.
  shift = if fraction_bits < 32 {
    u32(whole).leading_zeros() + 21
  } else {
    whole.leading_zeros() - 11
  }

  size = from_digits(Int(whole <<% shift), scale - fraction_bits + 31 + 52 - shift)
  if (bits >> (exponent_bits + fraction_bits)) & 1 == 1 { sums.negate(size) } else { size }
}

// This is the smallest 64-bit float's.
const lowest_octave = 31 - 1074

// It's odd, so that folding loses nothing of a float with few digits. It has no pattern, so that
// twins differ in many bits. Cards depend on its value.
const fold_factor = 0x9e37_79b9

// Returns what a positive level counts as. One that an integer file could hold counts as that
// integer. Any other keeps its octave in the top bits, and has its 53 digits folded into the 48
// below. That stays under half of the modulus, so it's never what a negative level counts as.
inline fn from_digits(digits: Int, octave: Int) -> Residue {
  require 1 << 52 <= digits < 1 << 53, lowest_octave <= octave <= 31 + non_finite_scale
  claim 0 < result < 1 << 60

  if 0 <= octave <= 31 and u64(digits) <<% (12 + octave) == 0 { return digits >> (52 - octave) }
  ((octave - lowest_octave + 1) << 48) + fold(digits)
}

inline fn fold(digits: Size) -> Int { (digits + (digits >> 48) * fold_factor) & ((1 << 48) - 1) }

// Fills `out` with the first samples in `bytes`.
pub simd fn decode(encoding: Encoding, bytes: [u8], edit out: [Residue]) {
  require bytes.size >= out.size * encoding.size + padding
  claim every i, sample in out { sample == value_at(encoding, bytes, i * encoding.size) }

  match encoding {
    :u8 => for i, edit sample in out { sample = from_integer((i32(bytes[i]) - 128) * (1 << 24)) }
    :s16 => for i, edit sample in out {
      sample = from_integer(i32.wrap(u32(bytes.load_le16(2 * i)) << 16))
    }
    :s24 => for i, edit sample in out {
      sample = from_integer(i32.wrap(bytes.load_le32(3 * i) <<% 8))
    }
    :s32 => for i, edit sample in out { sample = from_integer(i32.wrap(bytes.load_le32(4 * i))) }
    :f32 => for i, edit sample in out { sample = from_float(bytes.load_le32(4 * i), 8, 23) }
    :f64 => for i, edit sample in out { sample = from_float(bytes.load_le64(8 * i), 11, 52) }
  }
}
