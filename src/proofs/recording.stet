// Why interleaving the files' parts gives the samples of the set.
part of recording

// Whether the lanes lead to the samples of the first few channels, which fill the first parts.
spec fn are_lanes_of(signal: Signal, span: Span, parts: [Residue], lanes: [Lane]) -> Bool {
  frames = span.end - span.start
  every c, lane in lanes {
    every frame in 0..frames {
      lane.first + frame * lane.step < lanes.size * frames
        and sample_at(parts, lane.first + frame * lane.step)
          == sample_at(signal.samples(), (span.start + frame) * signal.channels() + c)
    }
  }
}

spec fn are_added(before: [Lane], after: [Lane], first: Int, channels: Int) -> Bool {
  after.size == before.size + channels and every c, lane in after {
    if c < before.size {
      lane == before[c]
    } else {
      lane.first == first + c - before.size and lane.step == channels
    }
  }
}

spec fn lane_sample(parts: [Residue], lanes: [Lane], at: Int) -> Residue {
  require lanes.size > 0, at >= 0

  lane = lanes[at % lanes.size]
  sample_at(parts, lane.first + at / lanes.size * lane.step)
}

proof fn a_file_adds_its_lanes(
  signal: Signal,
  span: Span,
  index: Int,
  parts: [Residue],
  before: [Lane],
  after: [Lane],
) {
  require 0 <= index < signal.contents.size, before.size == signal.layout.all[index].first_channel

  spec file = signal.file(index)
  spec frames = span.end - span.start

  require are_lanes_of(signal, span, parts, before)
  require are_added(before, after, before.size * frames, file.channels())
  require every at in 0..frames * file.channels() {
    sample_at(parts, before.size * frames + at)
      == sample_at(file.samples(), span.start * file.channels() + at)
  }

  claim are_lanes_of(signal, span, parts, after)

  prove every c, lane in after {
    every frame in 0..frames {
      if c >= before.size {
        sample_at(parts, lane.first + frame * lane.step)
          == sample_at(signal.samples(), (span.start + frame) * signal.channels() + c)
      }
    }
  } by {
    own = c - before.size
    a_channel_is_its_files(signal, index, span.start + frame, own)
  }
}
