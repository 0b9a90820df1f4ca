import random

// The definition, with a real division for each sample.
fn plain_sum(samples: [Residue]) -> Int {
  var sum = 0
  for sample in samples { sum = Int((i128(sum) * base + sample) % modulus) }
  sum
}

fn fast_sum(samples: [Residue]) -> Residue {
  var sums: List<Residue> = [0]
  add_frames(edit sums, samples)
  sums[0]
}

fn noise(seed: Int, count: Size) -> List<Residue> {
  var rng = random.new(seed)
  List.filled_by(count, _ => Residue(rng.below(modulus)))
}

test "each channel gets the plain sum, however the frames are divided" (seed: u8, cut: u8) {
  channels = each(1, 2, 5)
  frames = 70
  samples = noise(seed, frames * channels)
  middle = Int(cut) % frames * channels
  var sums = List.filled(channels, Residue(0))
  add_frames(edit sums, samples[..middle])
  add_frames(edit sums, samples[middle..])
  for channel, sum in sums {
    expect sum == plain_sum(List.filled_by(frames, i => samples[i * channels + channel]))
  }
}

test "the largest samples don't overflow a batch" {
  samples = List.filled(100, Residue(modulus - 1))
  expect fast_sum(samples) == plain_sum(samples)
}

test "rolling gives each window's plain sum" (seed: u8) {
  window = each(1, 2, 15, 37)
  samples = noise(seed, 80)
  var sum = fast_sum(samples[..window])
  for start in 1..=samples.size - window {
    sum = roll(sum, samples[start - 1], samples[start + window - 1], leaving_weight(window))
    expect sum == plain_sum(samples[start..start + window])
  }
}

test "inverting the samples negates the sum, and keeps its magnitude" (samples: List<Residue>) {
  inverted = fast_sum(samples.map(sample => negate(sample)))
  expect inverted == negate(fast_sum(samples))
  expect magnitude(inverted) == magnitude(fast_sum(samples))
}

test "the base is a primitive root" {
  // These are the prime factors of modulus - 1.
  for factor in [2, 3, 5, 7, 11, 13, 31, 41, 61, 151, 331, 1321] {
    var product = i128(1), square = i128(base), rest = (modulus - 1) / factor
    while rest > 0 {
      if rest % 2 == 1 { product = product * square % modulus }
      square = square * square % modulus
      rest /= 2
    }

    expect product != 1
  }
}
