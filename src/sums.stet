// Position-weighted sums. A window of n samples has the sum
//
//   x[0] * base^(n-1) + x[1] * base^(n-2) + … + x[n-1]    modulo the prime 2^61 - 1.
//
// The sum is linear, so silence adds up to 0 and inverted polarity negates it. It also rolls: the
// next window's sum follows from this one's, the sample that leaves and the one that enters.

pub const modulus = (1 << 61) - 1

// This is a primitive root, so no two positions have the same weight. Cards depend on its value.
const base = 0x194a_8570_305a_e071

// A sample or a sum, modulo the prime.
pub type Residue = Int where 0 <= it < modulus

// Summing reduces once for this many frames, whose products together still fit in an i128.
const batch_frames = 15

const batch_weights: [Residue; batch_frames] = descending_weights()
const batch_shift: Residue = weight(batch_frames)

fn descending_weights() -> [Residue; batch_frames] {
  var weights: [Residue; batch_frames] = [0; batch_frames]
  for i in 0..batch_frames { weights[i] = weight(batch_frames - 1 - i) }
  weights
}

// 2^61 is 1 modulo the prime, so the high bits can be added to the low ones in place of a division.
inline fn reduce(wide: i128) -> Residue {
  require 0 <= wide < i128(1) << 126
  claim result == wide % modulus

  reduce_word(Int(wide & modulus) + Int((wide >> 61) & modulus) + Int(wide >> 122))
}

inline fn reduce_word(word: Int) -> Residue {
  require word >= 0
  claim result == word % modulus

  folded = (word & modulus) + (word >> 61)
  if folded >= modulus { folded - modulus } else { folded }
}

pub inline fn negate(value: Residue) -> Residue {
  claim (result + value) % modulus == 0

  if value == 0 { 0 } else { modulus - value }
}

// Returns the same number for a sum and for its inverse.
pub inline fn magnitude(sum: Residue) -> Residue {
  claim result == min(sum, negate(sum))

  min(sum, modulus - sum)
}

// Returns base^exponent, the weight of a sample that has that many samples after it.
fn weight(exponent: Size) -> Residue {
  var product: Residue = 1, square: Residue = base, rest = exponent
  while rest > 0 {
    if rest % 2 == 1 { product = reduce(i128(product) * square) }
    square = reduce(i128(square) * square)
    rest /= 2
  }

  product
}

// Returns the factor by which `roll` cancels the sample that leaves a window of this size.
pub fn leaving_weight(window_frames: Size) -> Residue { negate(weight(window_frames)) }

// Moves a window on by one sample. The products are small enough to fold just once.
inline fn roll(sum: Residue, leaving: Residue, entering: Residue, factor: Residue) -> Residue {
  claim result == (sum * base + leaving * factor + entering) % modulus

  wide = i128(sum) * base + i128(leaving) * factor
  reduce_word(Int(wide & modulus) + Int(wide >> 61) + entering)
}

spec fn power(exponent: Int) -> Int {
  if exponent <= 0 { 1 } else { base * power(exponent - 1) }
}

// The sum as it's defined above, before it's reduced.
spec fn weighted(samples: [Int]) -> Int {
  last = samples.last() else return 0
  weighted(samples[..samples.size - 1]) * base + last
}

// This is why rolling works, for a window of any size.
pub proof fn the_next_sum_follows(samples: [Int]) {
  require samples.size > 0
  claim weighted(samples[1..])
    == weighted(samples[..samples.size - 1]) * base
      - samples[0] * power(samples.size - 1)
      + samples[samples.size - 1]

  if samples.size > 1 { the_next_sum_follows(samples[..samples.size - 1]) }
}

// Rolls each channel's window over these interleaved frames, and sets each of `rolled` to its
// channel's sum once that sample has entered. The channels' sums don't depend on each other, so the
// processor overlaps their multiplications.
pub fn roll_frames(
  edit sums: [Residue],
  leaving: [Residue],
  entering: [Residue],
  factor: Residue,
  edit rolled: [Residue],
) {
  require sums.size > 0, leaving.size == rolled.size, entering.size == rolled.size

  var channel: Size = 0
  for at, edit sum in rolled {
    sum = roll(sums[channel], leaving[at], entering[at], factor)
    sums[channel] = sum
    channel = if channel + 1 == sums.size { 0 } else { channel + 1 }
  }
}

// Lengthens each channel's window by these interleaved frames.
pub fn add_frames(edit sums: [Residue], samples: [Residue]) {
  require sums.size > 0, samples.size % sums.size == 0

  channels = sums.size
  batch_size = batch_frames * channels
  var at = 0
  while at + batch_size <= samples.size {
    for channel, edit sum in sums {
      var total = i128(sum) * batch_shift
      for i in 0..batch_frames {
        total += i128(samples[at + i * channels + channel]) * batch_weights[i]
      }

      sum = reduce(total)
    }

    at += batch_size
  }

  for frame in samples[at..].chunks(channels) {
    for channel, edit sum in sums { sum = reduce(i128(sum) * base + frame[channel]) }
  }
}
