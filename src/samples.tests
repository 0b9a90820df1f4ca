fn decoded(encoding: Encoding, bytes: [u8]) -> Residue {
  var out: List<Residue> = [0]
  decode(encoding, concat([bytes, [u8(0xaa)]]), edit out)
  out[0]
}

test "samples have the values that were worked out by hand" {
  expect decoded(:u8, [128]) == 0 and decoded(:u8, [129]) == 1 << 24
  expect decoded(:u8, [0]) == modulus - (1 << 31)
  expect decoded(:s16, [0x34, 0x12]) == 0x1234_0000
  expect decoded(:s24, [0xff, 0xff, 0xff]) == modulus - 256
  expect decoded(:s32, [1, 0, 0, 0]) == 1
  expect decoded(:f32, F32(0.5).bits().le_bytes()) == 1 << 30
}

// Cards depend on these, which were worked out separately.
test "floats that no integer file could hold have values of their own" {
  expect decoded(:f32, F32(0.001).bits().le_bytes()) == 0x0429_6257_c377_9b90
  expect decoded(:f32, F32(2.0).bits().le_bytes()) == 0x0434_0009_e377_9b90
  expect decoded(:f32, [1, 0, 0, 0]) == 0x039e_0009_e377_9b90
  expect decoded(:f64, F64(0.001).bits().le_bytes()) == 0x0429_6257_b669_458c
  expect decoded(:f64, u64(1).le_bytes()) == 0x0001_0009_e377_9b90
}

test "a sample that's only widened keeps its value" (sample: i16) {
  expected = decoded(:s16, u16.wrap(sample).le_bytes())
  wide = u32.wrap(Int(sample) * 65536).le_bytes()
  expect decoded(:s24, wide[1..]) == expected
  expect decoded(:s32, wide) == expected
  expect decoded(:f32, (F32(sample) / 32768.0).bits().le_bytes()) == expected
  expect decoded(:f64, (F64(sample) / 32768.0).bits().le_bytes()) == expected
}

test "a float keeps its value as a double, and is negated by its sign" (bits: u32) {
  single = F32.from_bits(bits)
  value = decoded(:f32, bits.le_bytes())
  expect decoded(:f32, (bits ^ (1 << 31)).le_bytes()) == sums.negate(value)
  if single.is_finite() { expect decoded(:f64, F64(single).bits().le_bytes()) == value }
}

test "a 64-bit infinity or NaN isn't taken for a quiet 16-bit sample" {
  expect decoded(:f64, F64.infinity().bits().le_bytes()) != decoded(:s16, [4, 0])
  expect decoded(:f64, u64(0x7ff8 << 48).le_bytes()) != decoded(:s16, [6, 0])
}

test "an infinity or a NaN keeps its value as a double" {
  expect decoded(:f32, [0, 0, 0x80, 0x7f]) == 0x0833_0009_e377_9b90
  expect decoded(:f64, F64.infinity().bits().le_bytes()) == 0x0833_0009_e377_9b90
  expect decoded(:f64, u64(0x7ff8 << 48).le_bytes()) == decoded(:f32, [0, 0, 0xc0, 0x7f])
}

test "only zero is silent, whatever its sign" (bits: u64) {
  expect (decoded(:f64, bits.le_bytes()) == 0) == (bits <<% 1 == 0)
  expect decoded(:f32, [0, 0, 0, 0x80]) == 0
  expect decoded(:f32, [1, 0, 0, 0]) != 0
}

test "flipping any one bit of a float changes its value" (bits: u32) {
  for bit in 0..31 {
    expect decoded(:f32, (bits ^ (u32(1) << bit)).le_bytes()) != decoded(:f32, bits.le_bytes())
  }
}

test "changing any one byte of a 64-bit float changes its value" (bits: u64, byte: u8) {
  for at in 0..8 {
    var changed = bits.le_bytes()
    changed[at] = byte
    is_same = changed == bits.le_bytes() or (changed.load_le64(0) | bits) <<% 1 == 0
    expect (decoded(:f64, changed) == decoded(:f64, bits.le_bytes())) == is_same
  }
}

test "a 64-bit float has another size each time that it's halved, down to zero" (fraction: u64) {
  var sample = F64.from_bits((0x7fe << 52) | (fraction >> 12)), sizes = Set<Int>()
  while sample > 0.0 {
    is_new = sizes.add(sums.magnitude(decoded(:f64, sample.bits().le_bytes())))
    expect is_new
    sample /= 2.0
  }
}
