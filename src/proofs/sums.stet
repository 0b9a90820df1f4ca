// Why the batched and the rolling sums both equal the sum as it's defined.
part of sums

proof fn reducing_first(a: Int, b: Int, c: Int) {
  require a >= 0, b >= 0, c >= 0
  claim (a % modulus * b + c) % modulus == (a * b + c) % modulus
}

proof fn powers_add(m: Int, n: Int) {
  require m >= 0, n >= 0
  claim power(m + n) == power(m) * power(n)

  if n > 0 { powers_add(m, n - 1) }
}

proof fn weights_multiply(m: Int, n: Int) {
  require m >= 0, n >= 0
  claim power(m) % modulus * (power(n) % modulus) % modulus == power(m + n) % modulus
}

proof fn weighted_joins(a: [Residue], b: [Residue]) {
  claim weighted(a + b) == weighted(a) * power(b.size) + weighted(b)

  if b.size > 0 { weighted_joins(a, b[..b.size - 1]) }
}

proof fn window_splits(samples: [Residue], channels: Int, first: Int, m: Int, n: Int) {
  require m >= 0, n >= 0
  claim window(samples, channels, first, m + n)
    == window(samples, channels, first, m) + window(samples, channels, first + m * channels, n)

  if n > 0 { window_splits(samples, channels, first, m, n - 1) }
}

// It makes no difference how a window is divided.
pub proof fn windows_join(
  sum: Residue,
  samples: [Residue],
  channels: Int,
  first: Int,
  m: Int,
  n: Int,
) {
  require m >= 0, n >= 0
  claim lengthened(sum, window(samples, channels, first, m + n)) == lengthened(
    lengthened(sum, window(samples, channels, first, m)),
    window(samples, channels, first + m * channels, n),
  )

  a = window(samples, channels, first, m)
  b = window(samples, channels, first + m * channels, n)
  window_splits(samples, channels, first, m, n)
  weighted_joins(a, b)
  powers_add(m, n)
}

proof fn one_sample(sum: Residue, samples: [Residue], channels: Int, first: Int) {
  claim lengthened(sum, window(samples, channels, first, 1))
    == (sum * base + sample_at(samples, first)) % modulus
}

proof fn batch_step(total: Int, start: Int, done: [Residue], sample: Residue, i: Int) {
  require 0 <= i < batch_frames, total >= 0, start >= 0
  require total % modulus == (start + weighted(done) * power(batch_frames - i)) % modulus
  claim (total + sample * batch_weights[i]) % modulus
    == (start + weighted(done + [sample]) * power(batch_frames - i - 1)) % modulus

  prove batch_weights[i] == power(batch_frames - 1 - i) % modulus

  prove weighted(done + [sample]) == weighted(done) * base + sample
}

// This is why rolling works, for a window of any size.
pub proof fn the_next_sum_follows(samples: [Residue]) {
  require samples.size > 0
  claim weighted(samples[1..])
    == weighted(samples[..samples.size - 1]) * base
      - samples[0] * power(samples.size - 1)
      + samples[samples.size - 1]

  if samples.size > 1 { the_next_sum_follows(samples[..samples.size - 1]) }
}

proof fn one_roll(samples: [Residue], channels: Int, first: Int, frames: Int, factor: Residue) {
  require frames >= 0, cancels(factor, frames)
  claim window_sum(samples, channels, first + channels, frames)
    == (
      window_sum(samples, channels, first, frames) * base + sample_at(samples, first) * factor
        + sample_at(samples, first + frames * channels)
    ) % modulus

  both = window(samples, channels, first, frames + 1)
  (before, after) =
    (window(samples, channels, first, frames), window(samples, channels, first + channels, frames))
  (leaving, entering) = (sample_at(samples, first), sample_at(samples, first + frames * channels))
  window_splits(samples, channels, first, 1, frames)

  // The two windows differ only in the sample that leaves and the one that enters.
  prove both == [leaving] + after and both == before + [entering]
  the_next_sum_follows(both)
  prove weighted(after) == weighted(before) * base - leaving * power(frames) + entering
}

// If `roll_frames` starts with the sums of the windows at `first`, and is given the samples that
// leave and enter them, then each sum that it gives is the next window's.
pub proof fn rolling_gives_each_sum(
  samples: [Residue],
  first: Int,
  frames: Int,
  before: [Residue],
  leaving: [Residue],
  entering: [Residue],
  factor: Residue,
  rolled: [Residue],
) {
  require frames >= 0, before.size > 0, cancels(factor, frames)
  require is_rolled(before, leaving, entering, factor, rolled)
  require every c, sum in before { sum == window_sum(samples, before.size, first + c, frames) }
  require every at in 0..rolled.size {
    sample_at(leaving, at) == sample_at(samples, first + at)
      and sample_at(entering, at) == sample_at(samples, first + at + frames * before.size)
  }

  claim every at, sum in rolled {
    sum == window_sum(samples, before.size, first + before.size + at, frames)
  }

  if rolled.size > 0 {
    last = rolled.size - 1
    rolling_gives_each_sum(
      samples,
      first,
      frames,
      before,
      leaving,
      entering,
      factor,
      rolled[..last],
    )
    one_roll(samples, before.size, first + last, frames, factor)
  }
}

// A window depends on nothing but the samples from its first to its last.
pub proof fn windows_agree(
  a: [Residue],
  from_a: Int,
  b: [Residue],
  from_b: Int,
  channels: Int,
  frames: Int,
) {
  require channels > 0
  require every at in from_a..from_a + (frames - 1) * channels + 1 {
    sample_at(a, at) == sample_at(b, at - from_a + from_b)
  }

  claim window(a, channels, from_a, frames) == window(b, channels, from_b, frames)

  if frames > 0 { windows_agree(a, from_a, b, from_b, channels, frames - 1) }
}

pub proof fn silence_sums_to_zero(samples: [Residue], channels: Int, first: Int, frames: Int) {
  require channels > 0
  require every at in first..first + (frames - 1) * channels + 1 { sample_at(samples, at) == 0 }
  claim weighted(window(samples, channels, first, frames)) == 0

  if frames > 0 { silence_sums_to_zero(samples, channels, first, frames - 1) }
}

// Multiplying by the base loses nothing, since this undoes it.
const inverse_base = 0x07ab_1503_c5e0_85ee

proof fn a_step_can_be_undone(sum: Residue, sample: Residue) {
  claim ((sum * base + sample) % modulus + modulus - sample) * inverse_base % modulus == sum
}

// Two windows that differ in just one sample never have the same sum.
pub proof fn one_change_shows(
  a: [Residue],
  a_channels: Int,
  a_first: Int,
  b: [Residue],
  b_channels: Int,
  b_first: Int,
  frames: Int,
  changed: Int,
) {
  require frames >= 0, changed >= 0
  require every frame in 0..frames {
    (sample_at(a, a_first + frame * a_channels) != sample_at(b, b_first + frame * b_channels))
      == (frame == changed)
  }

  claim (window_sum(a, a_channels, a_first, frames) != window_sum(b, b_channels, b_first, frames))
    == (changed < frames)

  if frames > 0 {
    one_change_shows(a, a_channels, a_first, b, b_channels, b_first, frames - 1, changed)
    a_last = sample_at(a, a_first + (frames - 1) * a_channels)
    b_last = sample_at(b, b_first + (frames - 1) * b_channels)
    reducing_first(weighted(window(a, a_channels, a_first, frames - 1)), base, a_last)
    reducing_first(weighted(window(b, b_channels, b_first, frames - 1)), base, b_last)
    a_step_can_be_undone(window_sum(a, a_channels, a_first, frames - 1), a_last)
    a_step_can_be_undone(window_sum(b, b_channels, b_first, frames - 1), b_last)
  }
}
