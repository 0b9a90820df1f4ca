// Reads a file's frames a piece at a time, so that memory doesn't grow with its length.
import cores
import io
import ./layout { Channels, Format, Layout }
import ./samples
import ./sums { Residue }

pub type Recording { file: io.File, pub readonly layout: Layout }

// A range of frames, without its end.
pub data Span { start: Int, end: Int }

pub fn Span.size(self) -> Int { @end - @start }
pub fn Span.shifted(self, by: Int) -> Span { Span { start: @start + by, end: @end + by } }

// Cuts the span into parts of this size, of which the last may be shorter.
pub fn Span.divided(self, part_size: Int) -> List<Span> {
  List.filled_by(@size().ceil_div(part_size), i => {
    start = @start + i * part_size
    Span { start, end: min(start + part_size, @end) }
  })
}

// A piece of about this many samples stays in the processor's cache.
const piece_samples = 1 << 13

// A core takes about this many samples at a time, so that handing them out costs little.
const job_samples = 1 << 21

// Opens a WAV file, or a headerless one if its format is given.
pub fn open(path: Path, raw: Format?) -> Recording {
  file = io.open(path)
  stat = file.stat()
  if stat.kind is not :file { fail file.error(:not_file) }
  found = if raw is some(format) {
    layout.of_raw(format, file.size())
  } else {
    layout.of_wav(file.size(), (at, size) => file.read_exact(at, size))
  }

  Recording { file, layout: found }
}

pub fn Recording.channels(self) -> Channels { @layout.format.channels }
pub fn Recording.frames(self) -> Size { @layout.frames }

// The failure for a file that didn't hold what it did a moment ago.
pub fn Recording.changed(self) -> io.Error { @file.error(:changed) }

// Runs `work`, and fails if the file changed meanwhile, as one that's still arriving would.
pub fn Recording.while_unchanged<T: Owned, E>(self, work: fn() -> T fails E | io.Error) -> T {
  @file.fail_if_changed(work)
}

// Holds one piece of a recording, and is reused for the next.
pub type Buffer { bytes: List<u8> = [], pub readonly samples: List<Residue> = [] }

pub fn Buffer.new() -> Buffer { Buffer {} }

// Divides a span into pieces that suit a Buffer.
pub fn Recording.pieces(self, span: Span) -> List<Span> {
  span.divided(piece_samples.ceil_div(@channels()))
}

// Reads interleaved frames. Those before the recording's start or after its end are silent.
pub fn Recording.read(self, span: Span, edit buffer: Buffer) {
  format = @layout.format
  buffer.samples.grow_to(span.size() * format.channels, 0)
  buffer.samples.truncate(span.size() * format.channels)
  stored = Span { start: max(span.start, 0), end: min(span.end, @frames()) }
  if stored != span { buffer.samples.fill(0) }
  if stored.size() <= 0 { return }

  size = stored.size() * format.frame_size()
  buffer.bytes.grow_to(size + samples.padding, 0)
  at = @layout.start + stored.start * format.frame_size()
  if @file.read_at(at, edit buffer.bytes[..size]) < size { fail @changed() }

  first = (stored.start - span.start) * format.channels
  last = (stored.end - span.start) * format.channels
  samples.decode(format.encoding, buffer.bytes, edit buffer.samples[first..last])
}

// Returns each channel's sum over the span.
pub fn Recording.sums_of(self, span: Span, edit buffer: Buffer) -> List<Residue> {
  var totals = List.filled(@channels(), Residue(0))
  for piece in @pieces(span) {
    @read(piece, edit buffer)
    sums.add_frames(edit totals, buffer.samples)
  }

  totals
}

// Returns each channel's sum for the window at each of these frames, using all cores.
pub fn Recording.window_sums(self, starts: [Int], window_frames: Size) -> List<List<Residue>> {
  windows_per_job = job_samples.ceil_div(window_frames).ceil_div(@channels())
  jobs = starts.chunks(windows_per_job).map(job => copy job)
  cores.fold(
    jobs,
    :in_order,
    List<List<Residue>>(),
    job => {
      var buffer = Buffer.new()
      job.map(start => @sums_of(Span { start, end: start + window_frames }, edit buffer))
    },
    (edit all, take part) => all.append(part),
  )
}

// Returns the span from the first frame that isn't silent to the last, or none if all are silent.
pub fn Recording.sound(self) -> Span? {
  pieces = @pieces(Span { start: 0, end: @frames() })
  var buffer = Buffer.new(), start: Int? = none
  for piece in pieces {
    @read(piece, edit buffer)
    if buffer.samples.find_where(sample => sample != 0) is some(at) {
      start = piece.start + at / @channels()
      break
    }
  }

  first = try start
  for piece in reverse pieces {
    @read(piece, edit buffer)
    if buffer.samples.find_last_where(sample => sample != 0) is some(at) {
      return Span { start: first, end: piece.start + at / @channels() + 1 }
    }
  }

  fail @changed()
}
