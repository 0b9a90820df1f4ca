// Why reading the files' parts gives the samples, the sums and the sound of the set.
part of recording

// Whether the lanes lead to the samples of the first few channels, which fill the first parts.
spec fn are_lanes_of(signal: Signal, span: Span, parts: [Residue], lanes: [Lane]) -> Bool {
  frames = span.end - span.start
  every c, lane in lanes {
    every frame in 0..frames {
      lane.first + frame * lane.step < lanes.size * frames
        and sample_at(parts, lane.first + frame * lane.step)
          == sample_at(signal.samples(), (span.start + frame) * signal.channels() + c)
    }
  }
}

spec fn are_added(before: [Lane], after: [Lane], first: Int, channels: Int) -> Bool {
  after.size == before.size + channels and every c, lane in after {
    if c < before.size {
      lane == before[c]
    } else {
      lane.first == first + c - before.size and lane.step == channels
    }
  }
}

spec fn lane_sample(parts: [Residue], lanes: [Lane], at: Int) -> Residue {
  require lanes.size > 0, at >= 0

  lane = lanes[at % lanes.size]
  sample_at(parts, lane.first + at / lanes.size * lane.step)
}

proof fn a_file_adds_its_lanes(
  signal: Signal,
  span: Span,
  index: Int,
  parts: [Residue],
  before: [Lane],
  after: [Lane],
) {
  require 0 <= index < signal.contents.size, before.size == signal.stems.all[index].first_channel

  spec file = signal.file(index)
  spec frames = span.end - span.start

  require are_lanes_of(signal, span, parts, before)
  require are_added(before, after, before.size * frames, file.channels())
  require every at in 0..frames * file.channels() {
    sample_at(parts, before.size * frames + at)
      == sample_at(file.samples(), span.start * file.channels() + at)
  }

  claim are_lanes_of(signal, span, parts, after)

  prove every c, lane in after {
    every frame in 0..frames {
      if c >= before.size {
        sample_at(parts, lane.first + frame * lane.step)
          == sample_at(signal.samples(), (span.start + frame) * signal.channels() + c)
      }
    }
  } by {
    own = c - before.size
    a_channel_is_its_files(signal, index, span.start + frame, own)
  }
}

proof fn a_piece_lengthens_the_sums(
  file: FileSignal,
  start: Int,
  piece: Span,
  samples: [Residue],
  totals: [Residue],
) {
  require start <= piece.start <= piece.end, file.has_sums(start, piece.start - start, totals)
  require samples.size == (piece.end - piece.start) * file.channels()
  require every at, sample in samples {
    sample == sample_at(file.samples(), piece.start * file.channels() + at)
  }

  spec frames = piece.end - piece.start
  claim every c, sum in totals {
    sums.lengthened(sum, sums.window(samples, file.channels(), c, frames))
      == file.sum(start, c, piece.end - start)
  }

  channels = file.channels()
  prove every c, sum in totals {
    sums.lengthened(sum, sums.window(samples, channels, c, frames))
      == file.sum(start, c, piece.end - start)
  } by {
    sums.windows_agree(samples, c, file.samples(), piece.start * channels + c, channels, frames)
    sums.windows_join(
      0,
      file.samples(),
      channels,
      start * channels + c,
      piece.start - start,
      frames,
    )
  }
}

proof fn silence_follows_a_file(signal: Signal, index: Int, channels: Span, start: Int, end: Int) {
  require 0 <= index < signal.contents.size

  spec stem = signal.stems.all[index]

  require stem.first_channel <= channels.start, channels.end <= stem.end_channel()
  require start >= min(end, stem.layout.frames)

  claim signal.is_silent(channels, start, end)

  prove every frame in start..end {
    every c in channels.start..channels.end { signal.sample(frame, c) == 0 }
  } by {
    a_channel_is_its_files(signal, index, frame, c - stem.first_channel)
  }
}

// `read` is a piece of one file, and `kept` is the same with all but these channels muted.
proof fn a_piece_has_its_sound(
  signal: Signal,
  index: Int,
  channels: Span,
  piece: Span,
  read: [Residue],
  kept: [Residue],
  sound: Span?,
) {
  require 0 <= index < signal.contents.size

  spec stem = signal.stems.all[index]
  spec width = stem.channels()

  require stem.first_channel <= channels.start <= channels.end <= stem.end_channel()
  require read.size == (piece.end - piece.start) * width, kept.size == read.size
  require every at, sample in read {
    sample == sample_at(signal.file(index).samples(), piece.start * width + at)
  }

  require every at, sample in kept {
    sample
      == if channels.start <= stem.first_channel + at % width < channels.end { read[at] } else { 0 }
  }

  require every at, sample in kept {
    sample == 0 or (sound is some(heard) and heard.start <= piece.start + at / width < heard.end)
  }

  require if sound is some(heard) {
    (any at, sample in kept { sample != 0 and piece.start + at / width == heard.start })
      and any at, sample in kept { sample != 0 and piece.start + at / width == heard.end - 1 }
  }

  claim signal.has_sound(channels, piece, sound)

  prove every at, sample in read {
    sample == signal.sample(piece.start + at / width, stem.first_channel + at % width)
  } by {
    a_channel_is_its_files(signal, index, piece.start + at / width, at % width)
  }

  prove every frame in piece.start..piece.end {
    every c in channels.start..channels.end {
      signal.sample(frame, c) == 0 or (sound is some(heard) and heard.start <= frame < heard.end)
    }
  } by {
    at = (frame - piece.start) * width + c - stem.first_channel
    prove 0 <= at < kept.size
      and at / width == frame - piece.start
      and at % width == c - stem.first_channel
  }
}

// `left` is the sound of those of the channels before `middle`, and `right` of those from there on.
proof fn sounds_join(
  signal: Signal,
  channels: Span,
  middle: Size,
  end: Int,
  within: Span,
  left: Span?,
  right: Span?,
  both: Span?,
) {
  require middle <= end
  require signal.has_sound(channels.clipped(0, middle), within, left)
  require signal.has_sound(channels.clipped(middle, end), within, right)
  require both == if right is some(heard) { some(heard.covering(left else heard)) } else { left }
  claim signal.has_sound(channels.clipped(0, end), within, both)
}
