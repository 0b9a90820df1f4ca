// Reads a file's frames a piece at a time, so that memory doesn't grow with its length.
import cores
import io
import ./layout { Channels, Format, Layout }
import ./samples
import ./signal { Signal }
import ./sums { Residue, sample_at }

pub type Recording { file: io.File, pub readonly layout: Layout }

// A range of frames, without its end.
pub data Span { start: Int, end: Int }

pub fn Span.size(self) -> Int { @end - @start }
pub fn Span.shifted(self, by: Int) -> Span { Span { start: @start + by, end: @end + by } }

// Cuts the span into parts of this size, of which the last may be shorter.
pub fn Span.divided(self, part_size: Int) -> List<Span> {
  require part_size > 0
  claim if @start <= @end { @is_divided_into(result) }

  List.filled_by(@size().ceil_div(part_size), i => {
    start = @start + i * part_size
    Span { start, end: min(start + part_size, @end) }
  })
}

// Whether the parts follow one another from the span's start to its end.
pub spec fn Span.is_divided_into(self, parts: [Span]) -> Bool {
  @end == @reached(parts, parts.size) and every i, part in parts {
    @start <= part.start < part.end <= @end and part.start == @reached(parts, i)
  }
}

// Where the first few parts end.
pub spec fn Span.reached(self, parts: [Span], count: Int) -> Int {
  parts.get(count - 1)?.end else @start
}

// A piece of about this many samples stays in the processor's cache.
const piece_samples = 1 << 13

// A core takes about this many samples at a time, so that handing them out costs little.
const job_samples = 1 << 21

// Opens a WAV file, or a headerless one if its format is given.
pub fn open(path: Path, raw: Format?) -> Recording {
  file = io.open(path)
  stat = file.stat()
  if stat.kind is not :file { fail file.error(:not_file) }
  found = if raw is some(format) {
    layout.of_raw(format, file.size())
  } else {
    file.fail_if_changed(() => layout.of_wav(file.size(), (at, size) => file.read_exact(at, size)))
  }

  Recording { file, layout: found }
}

pub fn Recording.channels(self) -> Channels { @layout.format.channels }
pub fn Recording.frames(self) -> Size { @layout.frames }

// Whether every read of the file so far has agreed with this signal. A proof can't know that no
// other program writes the file, so each claim about samples has this as its condition.
pub spec fn Recording.holds(self, signal: Signal) -> Bool {
  signal.layout == @layout and io.holds(@file.name, signal.contents)
}

// The failure for a file that didn't hold what it did a moment ago.
pub fn Recording.changed(self) -> io.Error { @file.error(:changed) }

// Runs `work`, and fails if the file changed meanwhile, as one that's still arriving would.
pub fn Recording.while_unchanged<T: Owned, E>(self, work: fn() -> T fails E | io.Error) -> T {
  @file.fail_if_changed(work)
}

// Holds one piece of a recording, and is reused for the next.
pub type Buffer { bytes: List<u8> = [], pub readonly samples: List<Residue> = [] }

pub fn Buffer.new() -> Buffer { Buffer {} }

// Divides a span into pieces that suit a Buffer.
pub fn Recording.pieces(self, span: Span) -> List<Span> {
  claim if span.start <= span.end { span.is_divided_into(result) }

  span.divided(piece_samples.ceil_div(@channels()))
}

// Reads interleaved frames. Those before the recording's start or after its end are silent.
pub fn Recording.read(self, span: Span, edit buffer: Buffer) {
  claim if succeeds { buffer.samples.size == (span.end - span.start) * @channels() }
  claim every signal: Signal {
    if succeeds and @holds(signal) {
      every at, sample in buffer.samples {
        sample == sample_at(signal.samples(), span.start * @channels() + at)
      }
    }
  }

  format = @layout.format
  buffer.samples.grow_to(span.size() * format.channels, 0)
  buffer.samples.truncate(span.size() * format.channels)
  stored = Span { start: max(span.start, 0), end: min(span.end, @frames()) }
  if stored != span { buffer.samples.fill(0) }
  if stored.size() <= 0 { return }

  size = stored.size() * format.frame_size()
  buffer.bytes.grow_to(size + samples.padding, 0)
  at = @layout.start + stored.start * format.frame_size()
  if @file.read_at(at, edit buffer.bytes[..size]) < size { fail @changed() }

  first = (stored.start - span.start) * format.channels
  last = (stored.end - span.start) * format.channels
  samples.decode(format.encoding, buffer.bytes, edit buffer.samples[first..last])
  prove every signal: Signal {
    if @holds(signal) {
      every i in first..last {
        buffer.samples[i] == sample_at(signal.samples(), span.start * format.channels + i)
      }
    }
  } by {
    prove at + size <= signal.contents.size
      and buffer.bytes[..size] == signal.contents[at..at + size]
    prove every i in first..last {
      buffer.samples[i] == sample_at(signal.samples(), span.start * format.channels + i)
    } by {
      prove buffer.samples[i]
        == samples.value_at(format.encoding, buffer.bytes, (i - first) * format.encoding.size)
      samples.values_agree(
        format.encoding,
        buffer.bytes,
        size,
        signal.contents,
        at,
        (i - first) * format.encoding.size,
      )
      prove 0 <= span.start * format.channels + i < @frames() * format.channels
    }
  }
}

// Returns each channel's sum over the span.
pub fn Recording.sums_of(self, span: Span, edit buffer: Buffer) -> List<Residue> {
  require span.size() >= 0
  claim if succeeds { result.size == @channels() }
  claim every signal: Signal {
    if succeeds and @holds(signal) { signal.has_sums(span.start, span.end - span.start, result) }
  }

  var totals = List.filled(@channels(), Residue(0))
  pieces = @pieces(span)
  for done, piece in pieces {
    invariant totals.size == @channels()
    invariant every signal: Signal {
      if @holds(signal) {
        signal.has_sums(span.start, span.reached(pieces, done) - span.start, totals)
      }
    }

    @read(piece, edit buffer)
    prove every signal: Signal {
      if @holds(signal) {
        every c, sum in totals {
          sums.lengthened(sum, sums.window(buffer.samples, @channels(), c, piece.size()))
            == signal.sum(span.start, c, piece.end - span.start)
        }
      }
    } by {
      prove every c, sum in totals {
        sums.lengthened(sum, sums.window(buffer.samples, @channels(), c, piece.size()))
          == signal.sum(span.start, c, piece.end - span.start)
      } by {
        sums.windows_agree(
          buffer.samples,
          c,
          signal.samples(),
          piece.start * @channels() + c,
          @channels(),
          piece.size(),
        )
        sums.windows_join(
          0,
          signal.samples(),
          @channels(),
          span.start * @channels() + c,
          piece.start - span.start,
          piece.size(),
        )
      }
    }

    sums.add_frames(edit totals, buffer.samples)
  }

  totals
}

// Returns each channel's sum for the window at each of these frames, using all cores.
pub fn Recording.window_sums(self, starts: [Int], window_frames: Size) -> List<List<Residue>> {
  claim if succeeds {
    result.size == starts.size and every row in result { row.size == @channels() }
  }

  claim every signal: Signal {
    if succeeds and @holds(signal) {
      every i, start in starts { signal.has_sums(start, window_frames, result[i]) }
    }
  }

  windows_per_job = job_samples.ceil_div(window_frames).ceil_div(@channels())
  all = Span { start: 0, end: starts.size }
  jobs = all.divided(windows_per_job)
  parts = cores.map(jobs, job => @job_sums(starts[job.start..job.end], window_frames))
  prove every j, job in jobs {
    parts[j].size == job.size() and every row in parts[j] { row.size == @channels() }
  }

  prove every signal: Signal {
    if @holds(signal) {
      every j, job in jobs {
        every i, row in parts[j] { signal.has_sums(starts[job.start + i], window_frames, row) }
      }
    }
  }

  var rows = List<List<Residue>>()
  for done, part in take parts {
    invariant rows.size == all.reached(jobs, done)
    invariant every signal: Signal {
      if @holds(signal) {
        every i, row in rows { signal.has_sums(starts[i], window_frames, row) }
      }
    }

    rows.append(part)
  }

  rows
}

fn Recording.job_sums(self, starts: [Int], window_frames: Size) -> List<List<Residue>> {
  claim if succeeds {
    result.size == starts.size and every row in result { row.size == @channels() }
  }

  claim every signal: Signal {
    if succeeds and @holds(signal) {
      every i, start in starts { signal.has_sums(start, window_frames, result[i]) }
    }
  }

  var buffer = Buffer.new()
  starts.map(start => @sums_of(Span { start, end: start + window_frames }, edit buffer))
}

// Returns the span from the first frame that isn't silent to the last, or none if all are silent.
pub fn Recording.sound(self) -> Span? {
  claim if succeeds and result is some(heard) { 0 <= heard.start < heard.end <= @frames() }
  claim every signal: Signal {
    if succeeds and @holds(signal) { signal.has_sound(result) }
  }

  all = Span { start: 0, end: @frames() }
  pieces = @pieces(all)
  var buffer = Buffer.new(), start: Int? = none
  for done, piece in pieces {
    invariant start is none
    invariant every signal: Signal {
      if @holds(signal) { signal.is_silent(0, all.reached(pieces, done)) }
    }

    @read(piece, edit buffer)
    if buffer.samples.find_where(sample => sample != 0) is some(at) {
      start = piece.start + at / @channels()
      break
    }
  }

  first = try start
  prove every signal: Signal {
    if @holds(signal) {
      first >= 0 and signal.is_silent(0, first) and not signal.is_silent(first, first + 1)
    }
  }

  for left, piece in reverse pieces {
    invariant every signal: Signal {
      if @holds(signal) { signal.is_silent(all.reached(pieces, left), all.end) }
    }

    @read(piece, edit buffer)
    if buffer.samples.find_last_where(sample => sample != 0) is some(at) {
      end = piece.start + at / @channels() + 1
      if end <= first { fail @changed() }
      return Span { start: first, end }
    }
  }

  fail @changed()
}
