// Tests the reports of channels that sound alike.
import server/scenarios
import ../takes { inverted, looped }
import ./commands { as_raw, differs, verified }
import ./pieces { samples_of, solo }

fn muted(take samples: List<Int>, frames: [Size]) -> List<Int> {
  for frame in frames { samples[frame] = 0 }
  samples
}

fn left_take() -> List<Int> { muted(samples_of(solo), [5]) }

fn right_take() -> List<Int> { muted(samples_of(solo), [14, 20]) }

test "a dropout is listed, though a spare channel has that block intact" with scenarios {
  report = """
    channels: 2, but the master has 1
    offset: 0
    channel order: 1
    polarity: unchanged
    blocks: 6 matched, 0 ambiguous, 1 unmatched
      1    matched    frames 0-3 (0:00.000-0:00.080)
      2    unmatched  frames 4-7 (0:00.080-0:00.160) on channel 1
      3-7  matched    frames 8-27 (0:00.160-0:00.560)
    """

  expect verified(as_raw([samples_of(solo)], 50), as_raw([left_take(), right_take()], 50))
    == differs(report)
}

test "a dropout in a tone is listed, though a spare channel has the tone intact" with scenarios {
  tone = looped(samples_of("A0Z0"), 12)
  report = """
    channels: 2, but the master has 1
    offset: not settled, since no distinctive block was found at just one offset
    blocks: 0 matched, 2 ambiguous, 1 unmatched
      1    ambiguous  frames 0-3 (0:00.000-0:00.004)
      2    unmatched  frames 4-7 (0:00.004-0:00.008) on channel 1
      3    ambiguous  frames 8-11 (0:00.008-0:00.012)
    """

  expect verified(as_raw([tone]), as_raw([muted(tone, [5]), tone])) == differs(report)
}

test "identical stems each keep their own damage" with scenarios {
  report = """
    offset: 0
    channel order: 1 2 3
    polarity: unchanged
    blocks: 4 matched, 0 ambiguous, 3 unmatched
      1    matched    frames 0-3 (0:00.000-0:00.080)
      2    unmatched  frames 4-7 (0:00.080-0:00.160) on channel 1
      3    matched    frames 8-11 (0:00.160-0:00.240)
      4    unmatched  frames 12-15 (0:00.240-0:00.320) on channel 2
      5    matched    frames 16-19 (0:00.320-0:00.400)
      6    unmatched  frames 20-23 (0:00.400-0:00.480) on channel 2
      7    matched    frames 24-27 (0:00.480-0:00.560)
    """

  expect verified(
    as_raw(List.filled(3, samples_of(solo)), 50),
    as_raw([left_take(), right_take(), samples_of(solo)], 50),
  ) == differs(report)
}

test "a line-up tone is untouched by an inversion after it, or before it" with scenarios {
  piece = looped(samples_of("m0p0"), 8) + samples_of(solo) + looped(samples_of("m0p0"), 8)
  report = """
    offset: 0
    channel order at first: 1 2
    polarity at first: unchanged
    reroute: channel 2 changes within frames 12-15 (0:00.012-0:00.016); it's then inverted on the copy's channel 2
    blocks: 6 matched, 4 ambiguous, 1 unmatched
      1-2    ambiguous  frames 0-7 (0:00.000-0:00.008)
      3      matched    frames 8-11 (0:00.008-0:00.012)
      4      unmatched  frames 12-15 (0:00.012-0:00.016) on channel 2
      5-9    matched    frames 16-35 (0:00.016-0:00.036)
      10-11  ambiguous  frames 36-43 (0:00.036-0:00.044)
    """

  expect verified(as_raw([piece, piece]), as_raw([piece, piece[..14] + inverted(piece[14..])]))
    == differs(report)
}

test "a line-up tone isn't moved by a later swap of one of two identical pairs" with scenarios {
  tone = looped(samples_of("m0p0"), 8)
  left = tone + samples_of(solo[..48])
  right = tone + samples_of("h0b0x0d0o0f0u0a0z0j0S0l0O0r0X0m0U0k0v0B0p0E0t0H0")
  report = """
    offset: 0
    channel order at first: 1 2 3 4
    polarity at first: unchanged
    reroute: channel 1 changes within frames 12-15 (0:00.240-0:00.320); it's then upright on the copy's channel 2
    reroute: channel 2 changes within frames 12-15 (0:00.240-0:00.320); it's then upright on the copy's channel 1
    blocks: 5 matched, 2 ambiguous, 1 unmatched
      1-2  ambiguous  frames 0-7 (0:00.000-0:00.160)
      3    matched    frames 8-11 (0:00.160-0:00.240)
      4    unmatched  frames 12-15 (0:00.240-0:00.320) on channels 1-2
      5-8  matched    frames 16-31 (0:00.320-0:00.640)
    """

  channels: List<List<Int>> = [left[..14] + right[14..], right[..14] + left[14..], left, right]
  expect verified(as_raw([left, right, left, right], 50), as_raw(channels, 50)) == differs(report)
}
