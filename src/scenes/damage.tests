// Tests the reports of slips, dropouts and lost channels, with and without a settled offset.
import server/scenarios { CommandResult, run_command, write_file }
import ../takes { inverted, looped, noise, silence, wav_bytes }
import ./commands { as_file, as_wav, differs, in_scene, verified }
import ./pieces { stereo, with_8_bit_card }

test "a slip and a dropout are both located, after leading silence" with scenarios {
  master = [noise(1, 140), noise(2, 140)]
  var channels = master.map(channel => silence(5) + channel[..30] + channel[31..])
  channels[1][90..110].fill(0)
  report = """
    offset: +5
    start: 5 frames of silence added
    channel order: 1 2
    polarity: unchanged
    slip: 1 frame dropped within frames 20-39 (0:00.020-0:00.040); the offset is then +4
    blocks: 4 matched, 0 ambiguous, 3 unmatched
      1    matched    frames 0-19 (0:00.000-0:00.020)
      2    unmatched  frames 20-39 (0:00.020-0:00.040) on channels 1-2
      3-4  matched    frames 40-79 (0:00.040-0:00.080)
      5-6  unmatched  frames 80-119 (0:00.080-0:00.120) on channel 2
      7    matched    frames 120-139 (0:00.120-0:00.140)
    """

  expect verified(as_wav(master), as_wav(channels), block: 20) == differs(report)
}

test "an added frame is a slip, and sound after the end is reported" with scenarios {
  piece = noise(1, 60)
  report = """
    offset: 0
    end: 2 frames with sound added
    channel order: 1
    polarity: unchanged
    slip: 1 frame added within frames 20-39 (0:00.020-0:00.040); the offset is then +1
    blocks: 2 matched, 0 ambiguous, 1 unmatched
      1    matched    frames 0-19 (0:00.000-0:00.020)
      2    unmatched  frames 20-39 (0:00.020-0:00.040) on channel 1
      3    matched    frames 40-59 (0:00.040-0:00.060)
    """

  expect verified(as_wav([piece]), as_wav([piece[..30] + [7] + piece[30..] + [0, 1]]), block: 20)
    == differs(report)
}

test "a copy at another rate is still compared, and its times are the master's" with scenarios {
  report = """
    sample rate: 2000 Hz, but the master has 1000 Hz
    offset: 0
    end: 2 frames with sound added
    channel order: 1 2
    polarity: unchanged
    slip: 1 frame added within frames 4-7 (0:00.004-0:00.008); the offset is then +1
    blocks: 3 matched, 0 ambiguous, 1 unmatched
      1    matched    frames 0-3 (0:00.000-0:00.004)
      2    unmatched  frames 4-7 (0:00.004-0:00.008) on channels 1-2
      3-4  matched    frames 8-13 (0:00.008-0:00.014)
    """

  with_8_bit_card(() => {
    write_file("longer.raw", "AHQBCXZDEOMFYYGUTAIZWJKMBLSRDNPPVV")
    expect run_command("verify piece.card longer.raw --raw u8 --channels 2 --rate 2000")
      == differs(report)
  })
}

test "one sample lost from the interleaved stream exchanges the channels" with scenarios {
  bytes = wav_bytes(stereo())
  report = """
    file: cut short
    offset: 0
    channel order at first: 1 2
    polarity at first: unchanged
    slip: 1 frame dropped on channel 1 within frames 40-59 (0:00.040-0:00.060); the offset is then -1
    reroute: channel 1 changes within frames 40-59 (0:00.040-0:00.060); it's then upright on the copy's channel 2
    reroute: channel 2 changes within frames 40-59 (0:00.040-0:00.060); it's then upright on the copy's channel 1
    blocks: 3 matched, 0 ambiguous, 2 unmatched
      1-2  matched    frames 0-39 (0:00.000-0:00.040)
      3    unmatched  frames 40-59 (0:00.040-0:00.060) on channels 1-2
      4    matched    frames 60-79 (0:00.060-0:00.080)
      5    unmatched  frames 80-99 (0:00.080-0:00.100) on channel 2
    """

  expect verified(as_wav(stereo()), as_file(bytes[..244] + bytes[246..]), block: 20)
    == differs(report)
}

test "a slip of one channel isn't blamed on a loop that didn't change" with scenarios {
  master = "A0x0a0B0y0b0C0z0c0D0x0d0E0y0e0F0z0f0G0x0g0H0y0h0"
    + "I0z0i0J0x0j0K0y0k0L0z0l0M0x0m0N0y0n0O0z0o0P0x0p0"
  slipped = "A0x0a0B0y0b0C0z0c0D0x0d0E0y0e0G0z0f0H0x0g0I0y0h0"
    + "J0z0i0K0x0j0L0y0k0M0z0l0N0x0m0O0y0n0P0z0o0\0\0x0p0"
  report = """
    offset: 0
    channel order: 1 2 3
    polarity: unchanged
    slip: 1 frame dropped on channel 1 within frames 4-7 (0:00.004-0:00.008); the offset is then -1
    blocks: 3 matched, 0 ambiguous, 1 unmatched
      1    matched    frames 0-3 (0:00.000-0:00.004)
      2    unmatched  frames 4-7 (0:00.004-0:00.008) on channel 1
      3-4  matched    frames 8-15 (0:00.008-0:00.016)
    """

  in_scene(() => {
    write_file("master.raw", master)
    write_file("copy.raw", slipped)
    raw = "--raw s16 --channels 3 --rate 1000"
    expect run_command("card master.raw -o card --block 4 {raw}") == CommandResult {
      stdout: "3 channels at 1000 Hz, 16 frames in 4 blocks: the card is 148 bytes\n",
    }

    expect run_command("verify card copy.raw {raw}") == differs(report)
  })
}

test "a slip in the first block shows as a missing start, and a lost channel as a question mark"
    with scenarios {
  left = noise(1, 40)
  report = """
    offset: -1
    start: 1 frame missing before block 2
    channel order: 1 ?
    polarity: unchanged
    blocks: 0 matched, 0 ambiguous, 2 unmatched
      1    unmatched  frames 0-19 (0:00.000-0:00.020) on channels 1-2
      2    unmatched  frames 20-39 (0:00.020-0:00.040) on channel 2
    """

  expect verified(
    as_wav([left, noise(2, 40)]),
    as_wav([left[..9] + left[10..], silence(39)]),
    block: 20,
  ) == differs(report)
}

test "a copy with too few channels is still compared" with scenarios {
  report = """
    channels: 1, but the master has 2
    offset: -1
    start: 1 frame missing before block 2
    channel order: ? 1 (changed)
    polarity: unchanged
    blocks: 0 matched, 0 ambiguous, 4 unmatched
      1    unmatched  frames 0-3 (0:00.000-0:00.004) on channels 1-2
      2-4  unmatched  frames 4-13 (0:00.004-0:00.014) on channel 1
    """

  with_8_bit_card(() => {
    write_file("right.raw", "BXDOFUAZJMLRN")
    expect run_command("verify piece.card right.raw --raw u8 --channels 1 --rate 1000")
      == differs(report)
  })
}

test "a dropout in a tone is listed, with no offset" with scenarios {
  tone = looped([0, 9, 0, -9], 80)
  report = """
    offset: not settled, since no distinctive block was found at just one offset
    blocks: 0 matched, 3 ambiguous, 1 unmatched
      1    ambiguous  frames 0-19 (0:00.000-0:00.020)
      2    unmatched  frames 20-39 (0:00.020-0:00.040) on channel 2
      3-4  ambiguous  frames 40-79 (0:00.040-0:00.080)
    """

  expect verified(
    as_wav([tone, tone]),
    as_wav([tone, tone[..20] + silence(20) + tone[40..]]),
    block: 20,
  ) == differs(report)
}

test "a tone of the master's length, with its start muted, isn't taken for a late one"
    with scenarios {
  report = """
    offset: not settled, since no distinctive block was found at just one offset
    blocks: 0 matched, 1 ambiguous, 3 unmatched
      1-3  unmatched  frames 0-11 (0:00.000-0:00.012) on channel 1
      4    ambiguous  frames 12-15 (0:00.012-0:00.016)
    """

  in_scene(() => {
    write_file("tone.raw", "A0Z0".repeat(8))
    write_file("muted.raw", "\0\0\0\0A0Z0A0Z0A0\0\0\0\0Z0A0Z0A0Z0A0Z0")
    raw = "--raw s16 --channels 1 --rate 1000"
    expect run_command("card tone.raw -o tone.card --block 4 {raw}") == CommandResult {
      stdout: "1 channel at 1000 Hz, 16 frames in 4 blocks: the card is 84 bytes\n",
    }

    expect run_command("verify tone.card muted.raw {raw}") == differs(report)
  })
}

test "tones that were exchanged, inverted and made longer are reported so" with scenarios {
  (tone, hum) = (looped([0, 9, 4, -7], 48), looped([1, 2, 3], 48))
  report = """
    offset: not settled, since no distinctive block was found at just one offset
    length: 48 frames, but the master has 40
    channel order as tried: 2 1 (changed)
    polarity as tried: inverted on channel 1
    blocks: 0 matched, 2 ambiguous, 0 unmatched
      1-2  ambiguous  frames 0-39 (0:00.000-0:00.040)
    """

  expect verified(
    as_wav([copy tone[..40], copy hum[..40]]),
    as_wav([hum, inverted(tone)]),
    block: 20,
  ) == differs(report)
}
