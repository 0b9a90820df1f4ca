// Reads the files side by side, as if they were one. Only the search needs that.
part of recording

// A piece has at least about this many samples for each file, since turning to another takes time.
const part_samples = 32

// Holds one piece of a recording, and is reused for the next piece of the same one.
pub type Buffer {
  pages: List<Page> = [],
  parts: List<Residue> = [],  // the piece's samples, one file after another
  lanes: List<Lane> = [],
  pub readonly samples: List<Residue> = [],
}

// Where one channel's samples are among the parts.
data Lane { first: Size, step: Channels }

pub fn Buffer.new() -> Buffer { Buffer {} }

// Whether what it has read ahead is from this signal.
pub spec fn Buffer.is_from(self, signal: Signal) -> Bool {
  every i, page in @pages { i >= signal.contents.size or page.is_from(signal.file(i)) }
}

// Divides a span into pieces that suit a Buffer.
pub fn Recording.pieces(self, span: Span) -> List<Span> {
  claim if span.start <= span.end { span.is_divided_into(result) }

  frames = max(piece_samples, part_samples * @files.size).ceil_div(@channels())

  // An odd number keeps the files' parts from competing for the same places in the cache.
  span.divided(if @files.size == 1 { frames } else { frames | 1 })
}

// Reads interleaved frames. Those before a file's start or after its end are silent.
pub fn Recording.read(self, span: Span, edit buffer: Buffer) {
  claim if succeeds { buffer.samples.size == (span.end - span.start) * @channels() }
  claim every signal: Signal {
    if succeeds and @holds(signal) and (old buffer).is_from(signal) {
      buffer.is_from(signal) and every at, sample in buffer.samples {
        sample == sample_at(signal.samples(), span.start * @channels() + at)
      }
    }
  }

  buffer.samples.grow_to(span.size() * @channels(), 0)
  buffer.samples.truncate(span.size() * @channels())
  buffer.pages.grow_to(@files.size, Page.new())
  if @files.size == 1 {
    buffer.pages[0].read(@files[0].file, @stems.all[0].layout, span, edit buffer.samples)
    return
  }

  buffer.parts.grow_to(buffer.samples.size, 0)
  buffer.lanes.clear()
  for i, stem in @stems.all {
    invariant buffer.pages.size >= @files.size and buffer.parts.size >= buffer.samples.size
    invariant buffer.lanes.size == stems.channels_before(@stems.all, i)
    invariant every signal: Signal {
      if @holds(signal) and (old buffer).is_from(signal) {
        buffer.is_from(signal) and are_lanes_of(signal, span, buffer.parts, buffer.lanes)
      }
    }

    (first, end) = (stem.first_channel * span.size(), stem.end_channel() * span.size())
    buffer.pages[i].read(@files[i].file, stem.layout, span, edit buffer.parts[first..end])
    spec earlier = buffer.lanes
    add_lanes(edit buffer.lanes, first, stem.channels())
    prove every signal: Signal {
      if @holds(signal) and (old buffer).is_from(signal) {
        are_lanes_of(signal, span, buffer.parts, buffer.lanes)
      }
    } by {
      prove are_lanes_of(signal, span, buffer.parts, earlier)
      a_file_adds_its_lanes(signal, span, i, buffer.parts, earlier, buffer.lanes)
    }
  }

  interleave(buffer.parts, buffer.lanes, edit buffer.samples)
}

fn add_lanes(edit lanes: List<Lane>, first: Size, channels: Channels) {
  claim are_added(old lanes, lanes, first, channels)

  for c in 0..channels { lanes.push(Lane { first: first + c, step: channels }) }
}

// Writing in order is much faster than scattering each file's samples.
fn interleave(parts: [Residue], lanes: [Lane], edit out: [Residue]) {
  require lanes.size > 0, out.size % lanes.size == 0
  claim every at, sample in out { sample == lane_sample(parts, lanes, at) }

  for frame in 0..out.size / lanes.size {
    edit row = out[frame * lanes.size..][..lanes.size]
    for c, lane in lanes { row[c] = parts[lane.first + frame * lane.step] }
  }
}
