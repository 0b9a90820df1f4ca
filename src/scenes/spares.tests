// Tests copies that have channels after the master's last.
import server/scenarios { run_command, write_file }
import ../takes { looped, noise, silence, wav_bytes }
import ./commands { as_file, as_raw, as_raw_set, as_wav, differs, in_scene, passes, verified }
import ./pieces {
  Small, Storage, centre, front, samples_of, stem_wav, stereo, with_stems, write_set,
}

// The piece has `front` and this.
const fading = "h0b0x0d0o0f0u0a0z0j0\0\0\0\0"

fn duet() -> List<List<Int>> { [samples_of(front), samples_of(fading)] }

test "a copy with unused tracks passes, and they're listed as spare" with scenarios {
  four = (duet() + [silence(12), silence(12)]).map(channel => silence(2) + channel + silence(1))
  report = """
    spare: channels 3-4
    offset: +2
    start: 2 frames of silence added
    end: 1 frame of silence added
    channel order: 1 2
    polarity: unchanged
    blocks: 3 matched, 0 ambiguous, 0 unmatched
      1-3  matched    frames 0-11 (0:00.000-0:00.012)
    """

  expect verified(as_raw(duet()), as_raw(four)) == passes(report)
}

test "a tone with a spare channel gets its offset" with scenarios {
  tone = looped(samples_of("A0Z0"), 12)
  report = """
    spare: channel 2
    offset: +3
    start: 3 frames of silence added
    channel order: 1
    polarity: unchanged
    blocks: 0 matched, 3 ambiguous, 0 unmatched
      1-3  ambiguous  frames 0-11 (0:00.000-0:00.012)
    """

  expect verified(as_raw([tone]), as_raw([silence(3) + tone, silence(15)])) == passes(report)
}

test "unused tracks never change a good copy's verdict or its offset" (
  storage: Storage,
  unused: Storage,
  is_silent: Bool,
  lead: Small,
  tail: Small,
) with scenarios {
  master =
    List.filled_by(storage.size, c => if is_silent { silence(30) } else { storage[c].samples(c) })
  good = master.map(samples => silence(lead - 1) + samples + silence(tail - 1))
  var wider = copy good, frames = good[0].size
  for stored in unused {
    if stored.starts_file { frames = stored.loop_frames % 64 }
    wider.push(silence(frames))
  }

  in_scene(() => {
    write_file("master.wav", wav_bytes(master))
    expect run_command("card master.wav -o card --block 8").exit_code == 0
    before = run_command("verify card {write_set(storage, good)}")
    after = run_command("verify card {write_set(storage + unused, wider)}")
    expect before.exit_code == 0 and after.exit_code == 0
    expect after.stdout.lines()[1].starts_with("spare: channel")
    expect after.stdout.lines()[2] == before.stdout.lines()[1]
  })
}

test "a swapped copy is whole but differs, whatever is on its spare channel" with scenarios {
  spare = each(silence(12), noise(1, 12), samples_of(front))
  report = """
    spare: channel 3
    offset: 0
    channel order: 2 1 (changed)
    polarity: unchanged
    blocks: 3 matched, 0 ambiguous, 0 unmatched
      1-3  matched    frames 0-11 (0:00.000-0:00.012)
    """

  expect verified(as_raw(duet()), as_raw([samples_of(fading), samples_of(front), spare]))
    == differs(report)
}

test "a damaged copy keeps its channels line" with scenarios {
  clicked = samples_of(front.replace("M0", "N0"))
  report = """
    channels: 4, but the master has 2
    offset: 0
    channel order: 1 2
    polarity: unchanged
    blocks: 2 matched, 0 ambiguous, 1 unmatched
      1    matched    frames 0-3 (0:00.000-0:00.004)
      2    unmatched  frames 4-7 (0:00.004-0:00.008) on channel 1
      3    matched    frames 8-11 (0:00.008-0:00.012)
    """

  expect verified(as_raw(duet()), as_raw([clicked, samples_of(fading), silence(12), silence(12)]))
    == differs(report)
}

test "a copy whose piece was moved to later channels keeps its channels line" with scenarios {
  (gap, order) = each((0, "2 3"), (1, "1 3"))
  var channels = duet()
  channels.insert(gap, silence(12))
  expect verified(as_raw(duet()), as_raw(channels)).stdout.starts_with(
    "verdict: differs\nchannels: 3, but the master has 2\noffset: 0\nchannel order: {order} (changed)"
  )
}

test "one sample on a spare channel stops a pass, before, beside or after the piece"
    with scenarios {
  var channels =
    (duet() + [silence(12), silence(12)]).map(channel => silence(1) + channel + silence(1))
  channels[each(2, 3)][each(0..14)] = 1
  report = """
    channels: 4, but the master has 2
    offset: +1
    start: 1 frame of silence added
    end: 1 frame of silence added
    channel order: 1 2
    polarity: unchanged
    blocks: 3 matched, 0 ambiguous, 0 unmatched
      1-3  matched    frames 0-11 (0:00.000-0:00.012)
    """

  expect verified(as_raw(duet()), as_raw(channels)) == differs(report)
}

test "spare channels don't excuse another rate" with scenarios {
  outcome =
    verified(as_wav(stereo()), as_file(wav_bytes(stereo() + [silence(100)], rate: 1001)), block: 20)
  expect outcome.exit_code == 1
    and outcome.stdout.starts_with(
      "verdict: differs\nsample rate: 1001 Hz, but the master has 1000 Hz\nspare: channel 3\n"
    )
}

test "files with only spare channels may have any length" with scenarios {
  report = """
    spare: channels 3-4
    offset: 0
    end: 2 frames of silence added
    channel order: 1 2
    polarity: unchanged
    blocks: 3 matched, 0 ambiguous, 0 unmatched
      1-3  matched    frames 0-11 (0:00.000-0:00.012)
    files: 4
      1.raw: channel 1, 12 frames
      2.raw: channel 2, 12 frames
      3.raw: channel 3, 5 frames
      4.raw: channel 4, 14 frames
    """

  expect verified(
    as_raw(duet()),
    as_raw_set([[samples_of(front)], [samples_of(fading)], [silence(5)], [silence(14)]]),
  ) == passes(report)
}

test "one sample in a spare file stops a pass, however long the file is" with scenarios {
  frames = each(1, 7, 14, 30)
  var spare = silence(frames)
  spare[each(0, frames / 2, frames - 1)] = 1
  files = (duet().map(samples => silence(1) + samples) + [silence(0), spare]).map(
    samples => List.filled(1, samples)
  )
  expect verified(as_raw(duet()), as_raw_set(files)).stdout
    .starts_with("verdict: differs\nchannels: 4, but the master has 2\noffset: +1\n")
}

test "a file with one of the piece's channels still ends early" with scenarios {
  report = """
    file: 2.raw: ends 2 frames early
    spare: channel 3
    offset: 0
    channel order: 1 2
    polarity: unchanged
    blocks: 3 matched, 0 ambiguous, 0 unmatched
      1-3  matched    frames 0-11 (0:00.000-0:00.012)
    files: 3
      1.raw: channel 1, 12 frames
      2.raw: channel 2, 10 frames
      3.raw: channel 3, 5 frames
    """

  expect verified(
    as_raw(duet()),
    as_raw_set([[samples_of(front)], [samples_of(fading[..20])], [silence(5)]]),
  ) == differs(report)
}

test "a file with both one of the piece's channels and a spare one ends early" with scenarios {
  outcome = verified(
    as_raw(duet() + [samples_of(centre)]),
    as_raw_set([duet(), [samples_of(centre[..20]), silence(10)]]),
  )
  expect outcome.stdout.starts_with(
    "verdict: differs\nfile: 2.raw: ends 2 frames early\nspare: channel 4\n"
  )
}

test "a spare file's other faults still make the copy differ" with scenarios {
  quiet = [u8(0); 8]
  (file, fault) = each(
    (copy stem_wav(quiet)[..50], "cut short"),
    (stem_wav(quiet) + [1, 2, 3], "stray bytes after its samples"),
    (stem_wav(quiet, rate: 8192), "8192 Hz, but the master has 4096 Hz"),
  )

  with_stems(() => {
    write_file("spare.wav", file)
    expect run_command("card stems -o card").exit_code == 0
    outcome = run_command("verify card stems spare.wav")
    expect outcome.exit_code == 1
      and outcome.stdout.starts_with(
        "verdict: differs\nfile: spare.wav: {fault}\nspare: channel 4\noffset: 0\n"
      )
  })
}

test "a long spare file neither moves a silent piece nor makes up for its frames" with scenarios {
  (first, second, start) = each(
    (15, 15, "sample-exact\nspare: channel 3\noffset: +3\n"),
    (15, 14, "differs\nfile: 2.raw: ends 1 frame early\nspare: channel 3\noffset: +3\n"),
    (11, 10, "differs\nfile: 1.raw: ends 1 frame early\nfile: 2.raw: ends 2 frames early\nspare"),
  )

  files = [first, second, 40][..].map(frames => List.filled(1, silence(frames)))
  expect verified(as_raw([silence(12), silence(12)]), as_raw_set(files)).stdout
    .starts_with("verdict: {start}")
}
