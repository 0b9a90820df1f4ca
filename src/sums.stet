// Position-weighted sums. A window of n samples has the sum
//
//   x[0] * base^(n-1) + x[1] * base^(n-2) + … + x[n-1]    modulo the prime 2^61 - 1.
//
// The sum is linear, so silence adds up to 0 and inverted polarity negates it. It also rolls: the
// next window's sum follows from this one's, the sample that leaves and the one that enters.
part proofs/sums

pub const modulus = (1 << 61) - 1

// This is a primitive root, so no two positions have the same weight. Cards depend on its value.
const base = 0x194a_8570_305a_e071

// A sample or a sum, modulo the prime.
pub type Residue = Int where 0 <= it < modulus

// The sum as it's defined above, before it's reduced.
pub spec fn weighted(samples: [Residue]) -> Int {
  claim result >= 0

  last = samples.last() else return 0
  weighted(samples[..samples.size - 1]) * base + last
}

pub spec fn power(exponent: Int) -> Int {
  claim result >= 1

  if exponent <= 0 { 1 } else { base * power(exponent - 1) }
}

// The samples of all channels are interleaved, and there's silence before and after them.
pub spec fn sample_at(samples: [Residue], at: Int) -> Residue { samples.get(at) else 0 }

// The window of one channel that begins with the sample at `first`.
pub spec fn window(samples: [Residue], channels: Int, first: Int, frames: Int) -> [Residue] {
  claim result.size == max(frames, 0)

  if frames <= 0 { return [] }
  window(samples, channels, first, frames - 1)
    + [sample_at(samples, first + (frames - 1) * channels)]
}

pub spec fn window_sum(samples: [Residue], channels: Int, first: Int, frames: Int) -> Residue {
  weighted(window(samples, channels, first, frames)) % modulus
}

// What a window's sum becomes when these samples are added at its end.
pub spec fn lengthened(sum: Residue, samples: [Residue]) -> Residue {
  (sum * power(samples.size) + weighted(samples)) % modulus
}

// Summing reduces once for this many frames, whose products together still fit in an i128.
const batch_frames = 15

const batch_weights: [Residue; batch_frames] = descending_weights()
const batch_shift: Residue = weight(batch_frames)

fn descending_weights() -> [Residue; batch_frames] {
  var weights: [Residue; batch_frames] = [0; batch_frames]
  for i in 0..batch_frames { weights[i] = weight(batch_frames - 1 - i) }
  weights
}

// 2^61 is 1 modulo the prime, so the high bits can be added to the low ones in place of a division.
inline fn reduce(wide: i128) -> Residue {
  require 0 <= wide < i128(1) << 126
  claim result == wide % modulus

  reduce_word(Int(wide & modulus) + Int((wide >> 61) & modulus) + Int(wide >> 122))
}

inline fn reduce_word(word: Int) -> Residue {
  require word >= 0
  claim result == word % modulus

  folded = (word & modulus) + (word >> 61)
  if folded >= modulus { folded - modulus } else { folded }
}

pub inline fn negate(value: Residue) -> Residue {
  claim (result + value) % modulus == 0

  if value == 0 { 0 } else { modulus - value }
}

// Returns the same number for a sum and for its inverse.
pub inline fn magnitude(sum: Residue) -> Residue {
  claim result == min(sum, negate(sum))

  min(sum, modulus - sum)
}

// Returns base^exponent, the weight of a sample that has that many samples after it.
fn weight(exponent: Size) -> Residue {
  claim result == power(exponent) % modulus

  var product: Residue = 1, square: Residue = base, rest = exponent
  spec var done = 0
  spec var step = 1
  while rest > 0 {
    invariant done >= 0 and step >= 1 and rest >= 0 and exponent == done + step * rest
    invariant product == power(done) % modulus and square == power(step) % modulus

    proof weights_multiply(done, step)
    proof weights_multiply(step, step)
    spec done += if rest % 2 == 1 { step } else { 0 }
    spec step += step
    if rest % 2 == 1 { product = reduce(i128(product) * square) }
    square = reduce(i128(square) * square)
    rest /= 2
  }

  product
}

// Returns the factor by which `roll` cancels the sample that leaves a window of this size.
pub fn leaving_weight(window_frames: Size) -> Residue {
  claim cancels(result, window_frames)

  negate(weight(window_frames))
}

pub spec fn cancels(factor: Residue, window_frames: Int) -> Bool {
  (factor + power(window_frames)) % modulus == 0
}

// Moves a window on by one sample. The products are small enough to fold just once.
inline fn roll(sum: Residue, leaving: Residue, entering: Residue, factor: Residue) -> Residue {
  claim result == (sum * base + leaving * factor + entering) % modulus

  wide = i128(sum) * base + i128(leaving) * factor
  reduce_word(Int(wide & modulus) + Int(wide >> 61) + entering)
}

// Whether each of `rolled` follows from its channel's sum a frame earlier.
pub spec fn is_rolled(
  before: [Residue],
  leaving: [Residue],
  entering: [Residue],
  factor: Residue,
  rolled: [Residue],
) -> Bool {
  every at in 0..rolled.size {
    rolled[at]
      == ((before + rolled)[at] * base + sample_at(leaving, at) * factor + sample_at(entering, at))
        % modulus
  }
}

// Rolls each channel's window over these interleaved frames, and sets each of `rolled` to its
// channel's sum once that sample has entered. The channels' sums don't depend on each other, so the
// processor overlaps their multiplications.
pub fn roll_frames(
  edit sums: [Residue],
  leaving: [Residue],
  entering: [Residue],
  factor: Residue,
  edit rolled: [Residue],
) {
  require sums.size > 0, leaving.size == rolled.size, entering.size == rolled.size
  claim is_rolled(old sums, leaving, entering, factor, rolled)
  claim if rolled.size % sums.size == 0 { sums == (old sums + rolled)[rolled.size..] }

  spec before = sums
  var channel: Size = 0
  for at, edit sum in rolled {
    invariant channel == at % sums.size
    invariant every c in 0..sums.size {
      sums[c] == (before + rolled)[at + c - channel + if c < channel { sums.size } else { 0 }]
    }

    sum = roll(sums[channel], leaving[at], entering[at], factor)
    sums[channel] = sum
    channel = if channel + 1 == sums.size { 0 } else { channel + 1 }
  }
}

// Lengthens each channel's window by these interleaved frames.
pub fn add_frames(edit sums: [Residue], samples: [Residue]) {
  require sums.size > 0, samples.size % sums.size == 0
  claim every c, sum in sums {
    sum == lengthened((old sums)[c], window(samples, sums.size, c, samples.size / sums.size))
  }

  channels = sums.size
  batch_size = batch_frames * channels
  spec before = sums
  spec var frames = 0
  var at = 0
  while at + batch_size <= samples.size {
    invariant frames >= 0 and at == frames * channels and at <= samples.size

    for channel, edit sum in sums {
      invariant every c in 0..channels {
        sums[c] == lengthened(
          before[c],
          window(samples, channels, c, if c < channel { frames + batch_frames } else { frames }),
        )
      }

      proof windows_join(before[channel], samples, channels, channel, frames, batch_frames)
      sum = add_batch(sum, samples, channels, at + channel)
    }

    at += batch_size
    spec frames += batch_frames
  }

  while at < samples.size {
    invariant frames >= 0 and at == frames * channels and at <= samples.size

    for channel, edit sum in sums {
      invariant every c in 0..channels {
        sums[c] == lengthened(
          before[c],
          window(samples, channels, c, if c < channel { frames + 1 } else { frames }),
        )
      }

      proof windows_join(before[channel], samples, channels, channel, frames, 1)
      proof one_sample(sum, samples, channels, at + channel)
      sum = reduce(i128(sum) * base + samples[at + channel])
    }

    at += channels
    spec frames += 1
  }
}

inline fn add_batch(sum: Residue, samples: [Residue], channels: Size, first: Size) -> Residue {
  claim result == lengthened(sum, window(samples, channels, first, batch_frames))

  proof reducing_first(power(batch_frames), sum, 0)
  prove batch_shift == power(batch_frames) % modulus
  var total = i128(sum) * batch_shift
  for i in 0..batch_frames {
    spec done = window(samples, channels, first, i)

    invariant total % modulus
      == (sum * power(batch_frames) + weighted(done) * power(batch_frames - i)) % modulus

    sample = samples[first + i * channels]
    proof batch_step(total, sum * power(batch_frames), done, sample, i)
    total += i128(sample) * batch_weights[i]
  }

  reduce(total)
}
