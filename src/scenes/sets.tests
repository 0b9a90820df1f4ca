// Tests masters and copies that are several files, or a folder.
import server/scenarios { CommandResult, read_file_bytes, run_command, write_file }
import ../takes { inverted, noise, silence, wav_bytes }
import ./commands { differs, in_scene, passes, stray_message, trouble, verified }
import ./pieces { Small, Storage, front, stem_wav, stems, with_master, with_stems, write_set }

test "a set's summary lists its files, each on one line and with no commas" with scenarios {
  with_master(() => {
    write_file("front.wav", wav_bytes([noise(1, 1200), noise(2, 1200)]))
    write_file("a\nb.wav", wav_bytes([noise(3, 1200)]))
    summary = """
      3 channels at 1000 Hz, 1,200 frames in 1 block: the card is 76 bytes
      files: 2
        front.wav: channels 1-2, 1200 frames
        a\\x0ab.wav: channel 3, 1200 frames
      """

    expect run_command("card front.wav 'a\nb.wav' -o a") == CommandResult { stdout: "{summary}\n" }
  })
}

test "a set that can't be a master is refused, by the file's name" with scenarios {
  (file, reason) = each(
    ("trimmed.wav", "it has 10 frames, but the first file has 12"),
    ("fast.wav", "its rate is 8192 Hz, but the first file's is 4096 Hz"),
    ("cut.wav", "it's cut short, so it can't serve as a master"),
    ("stray.wav", stray_message),
    ("empty.wav", "it has no samples"),
    ("text", "it isn't a WAV file (for headerless samples, use --raw)"),
    ("missing.wav", "no such file or folder"),
    ("./stems/1.wav", "it's already in the set, as stems/1.wav"),
  )

  with_stems(() => {
    write_file("empty.wav", stem_wav(""))
    write_file("text", "hello")
    expect run_command("card stems/1.wav stems/2.wav {file} -o a") == trouble("{file}: {reason}")
    expect read_file_bytes("a") is none
  })
}

test "a set may have 65,535 channels, and no more" with scenarios {
  in_scene(() => {
    for name in ["a", "b", "c", "d", "e"] { write_file(name, "") }
    raw = "--raw u8 --channels 21845 --rate 1000"
    expect run_command("card a b c -o card {raw}") == trouble("a: it has no samples")
    expect run_command("card a b c d e -o card {raw}")
      == trouble("d: it takes the set past 65,535 channels")
  })
}

test "a set gets the same card as one file with its channels" (storage: Storage, block: u8)
    with scenarios {
  channels = List.filled_by(storage.size, c => storage[c].samples(c))
  in_scene(() => {
    write_file("one.wav", wav_bytes(channels))
    option = "--block {1 + block % 32}"
    expect run_command("card one.wav -o a {option}").exit_code == 0
    expect run_command("card {write_set(storage, channels)} -o b {option}").exit_code == 0
    expect read_file_bytes("a") == read_file_bytes("b")
  })
}

test "a set's card checks one file" with scenarios {
  report = """
    offset: +2
    start: 2 frames of silence added
    channel order: 1 2 3
    polarity: unchanged
    blocks: 3 matched, 0 ambiguous, 0 unmatched
      1-3  matched    frames 0-11 (0:00.000-0:00.002)
    """

  expect verified(stems(), stems("one.wav")) == passes(report)
}

test "a set passes, whatever its files' channel counts, formats and trailing silence"
    with scenarios {
  report = """
    offset: +2
    start: 2 frames of silence added
    end: 2 frames of silence added
    channel order: 1 2 3
    polarity: unchanged
    blocks: 3 matched, 0 ambiguous, 0 unmatched
      1-3  matched    frames 0-11 (0:00.000-0:00.002)
    files: 2
      pair.wav: channels 1-2, 14 frames
      wide.wav: channel 3, 16 frames
    """

  expect verified(stems(), stems("pair.wav wide.wav")) == passes(report)
}

test "swapped stems are followed, though one has dropped a frame" with scenarios {
  report = """
    offset: 0
    channel order: 2 1 3 (changed)
    polarity: unchanged
    slip: 1 frame dropped on channel 1 within frames 4-7 (0:00.000-0:00.001); the offset is then -1
    blocks: 2 matched, 0 ambiguous, 1 unmatched
      1    matched    frames 0-3 (0:00.000-0:00.000)
      2    unmatched  frames 4-7 (0:00.000-0:00.001) on channel 1
      3    matched    frames 8-11 (0:00.001-0:00.002)
    files: 3
      stems/2.wav: channel 1, 12 frames
      slipped.wav: channel 2, 11 frames
      stems/10.WAV: channel 3, 12 frames
    """

  expect verified(stems(), stems("stems/2.wav slipped.wav stems/10.WAV")) == differs(report)
}

test "a stem that's late on its own doesn't pass" with scenarios {
  report = """
    offset: 0 on channels 1, 3
    offset: +2 on channel 2
    channel order: 1 2 3
    polarity: unchanged
    blocks: 3 matched, 0 ambiguous, 0 unmatched
      1-3  matched    frames 0-11 (0:00.000-0:00.002)
    files: 3
      stems/1.wav: channel 1, 12 frames
      late.wav: channel 2, 14 frames
      stems/10.WAV: channel 3, 12 frames
    """

  expect verified(stems(), stems("stems/1.wav late.wav stems/10.WAV")) == differs(report)
}

test "supplied silence doesn't make up for the master's" with scenarios {
  report = """
    file: trimmed.wav: ends 2 frames early
    offset: 0
    channel order: 1 2 3
    polarity: unchanged
    blocks: 3 matched, 0 ambiguous, 0 unmatched
      1-3  matched    frames 0-11 (0:00.000-0:00.002)
    files: 3
      stems/1.wav: channel 1, 12 frames
      stems/2.wav: channel 2, 12 frames
      trimmed.wav: channel 3, 10 frames
    """

  expect verified(stems(), stems("stems/1.wav stems/2.wav trimmed.wav")) == differs(report)
}

test "a set's faults are given file by file" with scenarios {
  report = """
    file: fast.wav: 8192 Hz, but the master has 4096 Hz
    file: stray.wav: stray bytes after its samples
    file: cut.wav: cut short
    file: cut.wav: ends 1 frame early
    offset: 0
    channel order: 1 2 3
    polarity: unchanged
    blocks: 3 matched, 0 ambiguous, 0 unmatched
      1-3  matched    frames 0-11 (0:00.000-0:00.002)
    files: 3
      fast.wav: channel 1, 12 frames
      stray.wav: channel 2, 12 frames
      cut.wav: channel 3, 11 frames
    """

  expect verified(stems(), stems("fast.wav stray.wav cut.wav")) == differs(report)
}

test "a file ends early on any route, but only if the whole piece is there" with scenarios {
  (files, start) = each(
    ("trimmed.wav stems/2.wav stems/1.wav", "file: trimmed.wav: ends 2 frames early\noffset: 0\n"),
    ("slipped.wav stems/2.wav trimmed.wav", "offset: 0\n"),
    ("stems/1.wav cut.wav", "file: cut.wav: cut short\nchannels: 2, but the master has 3\n"),
  )

  expect verified(stems(), stems(files)).stdout.starts_with("verdict: differs\n{start}")
}

test "a copy can't use one file twice" with scenarios {
  expect verified(stems(), stems("stems/1.wav stems/2.wav stems/1.wav"))
    == trouble("stems/1.wav: it's already in the set, as stems/1.wav")
}

// What a transfer does to one file of a set.
type Mishap = late(Small) | longer(Small) | shorter(Small) | dropped(u8) | flipped

fn Mishap.befall(self, samples: [Int]) -> List<Int> {
  match self {
    :late(frames) => silence(frames) + samples
    :longer(frames) => samples + silence(frames)
    :shorter(frames) => copy samples[..samples.size - frames]
    :dropped(at) => samples[..Int(at) % samples.size] + samples[Int(at) % samples.size + 1..]
    :flipped => inverted(samples)
  }
}

type Mishaps = List<(u8, Mishap)> where it.size <= 3

test "a set passes exactly if each file has all of its channels, and is reported as one file is" (
  storage: Storage,
  lead: Small,
  mishaps: Mishaps,
) with scenarios {
  master = List.filled_by(storage.size, c => storage[c].samples(c) + silence(5))
  owners = List.filled_by(storage.size, c => storage[1..c + 1].count(stored => stored.starts_file))
  var channels = master.map(samples => silence(lead - 1) + samples)
  for (pick, mishap) in mishaps {
    for c, owner in owners {
      if owner == owners[Int(pick) % owners.size] { channels[c] = mishap.befall(channels[c]) }
    }
  }

  longest = channels.map(samples => samples.size).max() else panic("there's a channel")
  is_all_there = List.filled_by(longest, at => at).any(offset => {
    List.filled_by(master.size, c => c).all(c => {
      rest = channels[c].size - offset - master[c].size
      rest >= 0 and channels[c] == silence(offset) + master[c] + silence(rest)
    })
  })

  in_scene(() => {
    write_file("master.wav", wav_bytes(master))
    write_file(
      "one.wav",
      wav_bytes(channels.map(samples => samples + silence(longest - samples.size))),
    )
    expect run_command("card master.wav -o card --block 8").exit_code == 0
    set = run_command("verify card {write_set(storage, channels)}")
    expect set.exit_code == if is_all_there { 0 } else { 1 }

    shared = set.stdout.cut_text("files: ").0.lines()[1..]
    expect shared.filter(line => not line.ends_with(" early"))
      == run_command("verify card one.wav").stdout.lines()[1..]
  })
}

test "a folder stands for its WAV files, in the order of their numbers" with scenarios {
  summary = """
    3 channels at 4096 Hz, 12 frames in 3 blocks: the card is 124 bytes
    files: 3
      stems/1.wav: channel 1, 12 frames
      stems/2.wav: channel 2, 12 frames
      stems/10.WAV: channel 3, 12 frames
    """

  folder = each("stems", "stems/", "stems//")
  with_stems(() => {
    write_file("stems/takes.wav/4.wav", stem_wav(front))
    expect run_command("card {folder} -o card --block 4") == CommandResult { stdout: "{summary}\n" }
    expect run_command("verify card {folder}").exit_code == 0
  })
}

test "a folder with one file is still a set, and folders mix with files" with scenarios {
  expect verified(stems(), stems("stems/old")).stdout
    .ends_with("\nfiles: 1\n  stems/old/3.wav: channel 1, 12 frames\n")

  expect verified(stems(), stems("stems/old stems/2.wav stems/10.WAV")).exit_code == 0
}

test "a folder that can't be used is refused by both commands" with scenarios {
  command = each("card -o other", "verify card")
  (given, message) = each(
    ("bare", "bare: it has no .wav files"),
    (
      "stems --raw s16 --channels 1 --rate 1",
      "stems: it's a folder, so it can't be read with --raw",
    ),
    ("stems/2.wav stems/", "stems/2.wav: it's already in the set, as stems/2.wav"),
    ("bad/", "bad/1.wav: it isn't a WAV file (for headerless samples, use --raw)"),
  )

  with_stems(() => {
    for name in ["bare/.1.wav", "bare/old.wav/1.wav", "bad/1.wav"] { write_file(name, "junk") }
    expect run_command("card stems -o card").exit_code == 0
    expect run_command("{command} {given}") == trouble(message)
    expect read_file_bytes("other") is none
  })
}
