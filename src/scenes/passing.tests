// Tests which copies pass, and what's said of one that has every sample but doesn't.
import server/scenarios { run_command, write_file }
import ../takes { inverted, looped, noise, silence, wav_bytes }
import ./commands { as_file, as_wav, differs, passes, verified }
import ./pieces { stereo, with_8_bit_card }

test "leading silence passes, with its exact offset" with scenarios {
  master = stereo().map(channel => channel + silence(30))
  report = """
    offset: +37
    start: 37 frames of silence added
    channel order: 1 2
    polarity: unchanged
    blocks: 5 matched, 2 ambiguous, 0 unmatched
      1-5  matched    frames 0-99 (0:00.000-0:00.100)
      6-7  ambiguous  frames 100-129 (0:00.100-0:00.130)
    """

  expect verified(as_wav(master), as_wav(master.map(channel => silence(37) + channel)), block: 20)
    == passes(report)
}

test "leading silence gets its offset before silence, a tone or a piece shorter than a block"
    with scenarios {
  piece = each(silence(50), looped([0, 9, 0, -9], 50), noise(1, 7))
  added = each(2, 4, 20)
  outcome = verified(
    as_wav([piece, piece]),
    as_wav([silence(added) + piece, silence(added) + piece]),
    block: 20,
  )
  expect outcome.exit_code == 0 and outcome.stdout.contains(", 0 unmatched\n")
  expect outcome.stdout.starts_with(
    "verdict: sample-exact\noffset: +{added}\nstart: {added} frames of silence added\n"
  )
}

test "silence after the end passes, and is reported" with scenarios {
  outcome =
    verified(as_wav(stereo()), as_wav(stereo().map(channel => channel + silence(3))), block: 20)
  expect outcome.exit_code == 0 and outcome.stdout.lines().has("end: 3 frames of silence added")
}

test "the right samples don't pass at the wrong rate, inverted or in a broken file" with scenarios {
  (file, line) = each(
    (wav_bytes(stereo(), rate: 1001), "sample rate: 1001 Hz, but the master has 1000 Hz"),
    (wav_bytes(stereo().map(channel => inverted(channel))), "polarity: inverted on channels 1-2"),
    (wav_bytes(stereo() + [noise(3, 100)]), "channels: 3, but the master has 2"),
    (copy wav_bytes(stereo().map(channel => channel + [0]))[..445], "file: cut short"),
  )

  outcome = verified(as_wav(stereo()), as_file(file), block: 20)
  expect outcome.exit_code == 1 and outcome.stdout.lines().has(line)
}

test "swapped and inverted channels are reported, and each block can have its own line"
    with scenarios {
  (left, right) = (noise(1, 40), noise(2, 40))
  report = """
    offset: 0
    channel order: 2 1 (changed)
    polarity: inverted on channel 2
    blocks: 2 matched, 0 ambiguous, 0 unmatched
      1    matched    frames 0-19 (0:00.000-0:00.020)
      2    matched    frames 20-39 (0:00.020-0:00.040)
    """

  expect verified(
    as_wav([left, right]),
    as_wav([inverted(right), left]),
    block: 20,
    options: "--each-block",
  ) == differs(report)
}

test "a widened copy is found swapped and inverted, with its last block overlapping"
    with scenarios {
  report = """
    offset: 0
    channel order: 2 1 (changed)
    polarity: inverted on channels 1-2
    blocks: 4 matched, 0 ambiguous, 0 unmatched
      1    matched    frames 0-3 (0:00.000-0:00.004)
      2    matched    frames 4-7 (0:00.004-0:00.008)
      3    matched    frames 8-11 (0:00.008-0:00.012)
      4    matched    frames 10-13 (0:00.010-0:00.014)
    """

  with_8_bit_card(() => {
    high_bytes = "8?>/(=<&1;:3+9?,&76)354>.-2<"
    write_file("turned.raw", high_bytes.bytes.flat_map(byte => concat([[u8(0), byte]])))
    expect run_command(
      "verify piece.card turned.raw --each-block --raw s16 --channels 2 --rate 1000"
    ) == differs(report)
  })
}

test "channels at different offsets each get a line" with scenarios {
  [left, right] = stereo() else panic("it has two channels")
  outcome = verified(as_wav(stereo()), as_wav([left + silence(3), silence(3) + right]), block: 20)
  expect outcome.stdout.starts_with(
    "verdict: differs\noffset: 0 on channel 1\noffset: +3 on channel 2\n"
  )
}
