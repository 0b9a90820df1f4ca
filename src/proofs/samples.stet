// Why samples of different value get different residues.
part of samples

spec fn Level.is_possible(self) -> Bool {
  if @digits == 0 { return not @is_negative and @octave == 0 }
  1 << 52 <= @digits < 1 << 53 and lowest_octave <= @octave <= 31 + non_finite_scale
}

// Whether it needs no more than 32 digits, like every integer and 32-bit float.
spec fn Level.is_short(self) -> Bool { @digits % (1 << 21) == 0 }

spec fn Level.residue(self) -> Residue {
  opaque

  if @digits == 0 or not @is_possible() { return 0 }
  size = from_digits(@digits, @octave)
  if @is_negative { sums.negate(size) } else { size }
}

proof fn fields_are_all_of_the_size(bits: u64, exponent_bits: Int, fraction_bits: Int) {
  require 8 <= exponent_bits <= 11, 23 <= fraction_bits <= 52
  claim (bits & ((1 << (exponent_bits + fraction_bits)) - 1) == 0)
    == ((bits >> fraction_bits) & ((1 << exponent_bits) - 1) == 0
      and bits & ((1 << fraction_bits) - 1) == 0) by bits
}

proof fn an_integer_keeps_its_value(sample: i32) {
  claim integer_level(sample).is_possible() and integer_level(sample).is_short()
  claim integer_level(sample).residue() == Int(sample).floor_mod(modulus)
}

proof fn a_single_has_its_level(bits: u32) {
  claim float_level(bits, 8, 23).is_possible() and float_level(bits, 8, 23).is_short()
  claim float_level(bits, 8, 23).residue() == from_float(bits, 8, 23)
}

proof fn a_double_has_its_level(bits: u64) {
  claim float_level(bits, 11, 52).is_possible()
  claim float_level(bits, 11, 52).residue() == from_float(bits, 11, 52)
}

proof fn the_level_gives_the_value(encoding: Encoding, bytes: [u8], at: Int) {
  spec level = level_at(encoding, bytes, at)
  claim level.is_possible() and level.residue() == value_at(encoding, bytes, at)
  claim encoding is :f64 or level.is_short()

  if bytes.slice(at, at + encoding.size) is some(stored) {
    bits = little_endian(stored)
    match encoding {
      :u8 => an_integer_keeps_its_value(i32((bits - 128) * (1 << 24)))
      :s16 => an_integer_keeps_its_value(i32(signed(bits, 1 << 16) * (1 << 16)))
      :s24 => an_integer_keeps_its_value(i32(signed(bits, 1 << 24) * (1 << 8)))
      :s32 => an_integer_keeps_its_value(i32(signed(bits, 1 << 32)))
      :f32 => a_single_has_its_level(u32(bits))
      :f64 => a_double_has_its_level(u64(bits))
    }
  }
}

// The octave can be read back from a residue, and so can an integer's digits.
proof fn what_a_residue_shows(digits: Int, octave: Int) {
  require 1 << 52 <= digits < 1 << 53, lowest_octave <= octave <= 31 + non_finite_scale

  spec size = from_digits(digits, octave)
  claim if size < 1 << 48 {
    level_of(false, u64(size), 0) == Level { is_negative: false, digits, octave }
  } else {
    size / (1 << 48) == octave - lowest_octave + 1 and size % (1 << 48) == fold(digits)
  }
}

proof fn short_digits_fold_apart(a: Int, b: Int) {
  require 1 << 52 <= a < 1 << 53, 1 << 52 <= b < 1 << 53, a % (1 << 21) == 0, b % (1 << 21) == 0
  claim if fold(a) == fold(b) { a == b } by bits
}

proof fn levels_stay_apart(a: Level, b: Level) {
  require a.is_possible(), b.is_possible(), (a.is_short() and b.is_short()) or a.digits == b.digits
  claim (a.residue() == b.residue()) == (a == b)

  // Equal residues show the same octave, and digits that are the same or fold alike.
  if a.digits != 0 and b.digits != 0 {
    what_a_residue_shows(a.digits, a.octave)
    what_a_residue_shows(b.digits, b.octave)
    if a.digits != b.digits { short_digits_fold_apart(a.digits, b.digits) }
  }
}
