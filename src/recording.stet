// Reads the frames of one file, or of several as if they were one. It takes a piece at a time, so
// that memory doesn't grow with their length.
part proofs/recording

import cores
import io
import ./layout { Channels, Format, Layout }
import ./page { Page }
import ./signal { Signal, a_channel_is_its_files, muting_goes_by_channel }
import ./stems { Stems, Unusable }
import ./sums { Residue, sample_at }

pub type Recording { files: List<OpenFile>, pub readonly layout: Stems }
  where files.size == layout.all.size

// `opened` is from before any of the file was read.
type OpenFile { file: io.File, opened: io.Stat }

// A file to open, and what to call it.
pub data Source { name: Text, path: Path }

// A range of frames, without its end.
pub data Span { start: Int, end: Int }

pub fn Span.size(self) -> Int { @end - @start }
pub fn Span.shifted(self, by: Int) -> Span { Span { start: @start + by, end: @end + by } }

// Cuts the span into parts of this size, of which the last may be shorter.
pub fn Span.divided(self, part_size: Int) -> List<Span> {
  require part_size > 0
  claim if @start <= @end { @is_divided_into(result) }

  List.filled_by(@size().ceil_div(part_size), i => {
    start = @start + i * part_size
    Span { start, end: min(start + part_size, @end) }
  })
}

// Whether the parts follow one another from the span's start to its end.
pub spec fn Span.is_divided_into(self, parts: [Span]) -> Bool {
  @end == @reached(parts, parts.size) and every i, part in parts {
    @start <= part.start < part.end <= @end and part.start == @reached(parts, i)
  }
}

// Where the first few parts end.
pub spec fn Span.reached(self, parts: [Span], count: Int) -> Int {
  parts.get(count - 1)?.end else @start
}

// A piece of about this many samples stays in the processor's cache.
const piece_samples = 1 << 13

// It has at least about this many for each file, since turning to another takes time.
const part_samples = 32

// A core takes about this many samples at a time, so that handing them out costs little.
const job_samples = 1 << 21

// Opens WAV files, or headerless ones if their format is given.
pub fn open(sources: [Source], is_set: Bool, raw: Format?) -> Recording {
  require sources.size > 0

  var files = List<OpenFile>(), layouts = List<(Text, Layout)>()
  var names = Map<(Int, Int), Text>()
  for source in sources {
    file = io.open(source.path)
    opened = file.stat()
    if opened.kind is not :file { fail file.error(:not_file) }
    if names.get((opened.device, opened.inode)) is some(earlier) {
      fail Unusable { name: source.name, reason: "it's already in the set, as {earlier}" }
    }

    names[(opened.device, opened.inode)] = source.name
    found = read_layout(file, raw) catch layout.Problem(problem) {
      fail Unusable { name: source.name, reason: problem.message }
    }

    layouts.push((source.name, found))
    files.push(OpenFile { file, opened })
  }

  Recording { files, layout: Stems(layouts, is_set) }
}

fn read_layout(file: io.File, raw: Format?) -> Layout {
  if raw is some(format) { return layout.of_raw(format, file.size()) }
  file.fail_if_changed(() => layout.of_wav(file.size(), (at, size) => file.read_exact(at, size)))
}

pub fn Recording.channels(self) -> Channels { @layout.channels }
pub fn Recording.frames(self) -> Size { @layout.frames }

// Whether every read of the files so far has agreed with this signal. A proof can't know that no
// other program writes them, so each claim about samples has this as its condition.
pub spec fn Recording.holds(self, signal: Signal) -> Bool {
  signal.layout == @layout
    and every i, open_file in @files { io.holds(open_file.file.name, signal.contents[i]) }
}

// The failure for samples that weren't what they were a moment ago. It names the first file that
// shows a change, or else the first of all.
pub fn Recording.changed(self) -> io.Error {
  @fail_if_changed() catch e { return e }
  @files[0].file.error(:changed)
}

// Runs `work`, and fails if a file has changed since it was opened, as one that's still arriving
// would.
pub fn Recording.while_unchanged<T: Owned, E>(self, work: fn() -> T fails E | io.Error) -> T {
  done = work()
  @fail_if_changed()
  done
}

fn Recording.fail_if_changed(self) {
  for OpenFile { file, opened } in @files {
    now = file.stat()
    if now.size != opened.size or now.modified != opened.modified { fail file.error(:changed) }
  }
}

// Holds one piece of a recording, and is reused for the next piece of the same one.
pub type Buffer {
  pages: List<Page> = [],
  parts: List<Residue> = [],  // the piece's samples, one file after another
  lanes: List<Lane> = [],
  pub readonly samples: List<Residue> = [],
}

// Where one channel's samples are among the parts.
data Lane { first: Size, step: Channels }

pub fn Buffer.new() -> Buffer { Buffer {} }

// Whether what it has read ahead is from this signal.
pub spec fn Buffer.is_from(self, signal: Signal) -> Bool {
  every i, page in @pages { i >= signal.contents.size or page.is_from(signal.file(i)) }
}

// Divides a span into pieces that suit a Buffer.
pub fn Recording.pieces(self, span: Span) -> List<Span> {
  claim if span.start <= span.end { span.is_divided_into(result) }

  frames = max(piece_samples, part_samples * @files.size).ceil_div(@channels())

  // An odd number keeps the files' parts from competing for the same places in the cache.
  span.divided(if @files.size == 1 { frames } else { frames | 1 })
}

// Reads interleaved frames. Those before a file's start or after its end are silent.
pub fn Recording.read(self, span: Span, edit buffer: Buffer) {
  claim if succeeds { buffer.samples.size == (span.end - span.start) * @channels() }
  claim every signal: Signal {
    if succeeds and @holds(signal) and (old buffer).is_from(signal) {
      buffer.is_from(signal) and every at, sample in buffer.samples {
        sample == sample_at(signal.samples(), span.start * @channels() + at)
      }
    }
  }

  buffer.samples.grow_to(span.size() * @channels(), 0)
  buffer.samples.truncate(span.size() * @channels())
  buffer.pages.grow_to(@files.size, Page.new())
  if @files.size == 1 {
    buffer.pages[0].read(@files[0].file, @layout.all[0].layout, span, edit buffer.samples)
    return
  }

  buffer.parts.grow_to(buffer.samples.size, 0)
  buffer.lanes.clear()
  for i, stem in @layout.all {
    invariant buffer.pages.size >= @files.size and buffer.parts.size >= buffer.samples.size
    invariant buffer.lanes.size == stems.channels_before(@layout.all, i)
    invariant every signal: Signal {
      if @holds(signal) and (old buffer).is_from(signal) {
        buffer.is_from(signal) and are_lanes_of(signal, span, buffer.parts, buffer.lanes)
      }
    }

    (first, end) = (stem.first_channel * span.size(), stem.end_channel() * span.size())
    buffer.pages[i].read(@files[i].file, stem.layout, span, edit buffer.parts[first..end])
    spec earlier = buffer.lanes
    add_lanes(edit buffer.lanes, first, stem.channels())
    prove every signal: Signal {
      if @holds(signal) and (old buffer).is_from(signal) {
        are_lanes_of(signal, span, buffer.parts, buffer.lanes)
      }
    } by {
      prove are_lanes_of(signal, span, buffer.parts, earlier)
      a_file_adds_its_lanes(signal, span, i, buffer.parts, earlier, buffer.lanes)
    }
  }

  interleave(buffer.parts, buffer.lanes, edit buffer.samples)
}

fn add_lanes(edit lanes: List<Lane>, first: Size, channels: Channels) {
  claim are_added(old lanes, lanes, first, channels)

  for c in 0..channels { lanes.push(Lane { first: first + c, step: channels }) }
}

// Writing in order is much faster than scattering each file's samples.
fn interleave(parts: [Residue], lanes: [Lane], edit out: [Residue]) {
  require lanes.size > 0, out.size % lanes.size == 0
  claim every at, sample in out { sample == lane_sample(parts, lanes, at) }

  for frame in 0..out.size / lanes.size {
    edit row = out[frame * lanes.size..][..lanes.size]
    for c, lane in lanes { row[c] = parts[lane.first + frame * lane.step] }
  }
}

// Returns each channel's sum over the span.
pub fn Recording.sums_of(self, span: Span, edit buffer: Buffer) -> List<Residue> {
  require span.size() >= 0
  claim if succeeds { result.size == @channels() }
  claim every signal: Signal {
    if succeeds and @holds(signal) and (old buffer).is_from(signal) {
      buffer.is_from(signal) and signal.has_sums(span.start, span.end - span.start, result)
    }
  }

  var totals = List.filled(@channels(), Residue(0))
  pieces = @pieces(span)
  for done, piece in pieces {
    invariant every signal: Signal {
      if @holds(signal) and (old buffer).is_from(signal) {
        buffer.is_from(signal)
          and signal.has_sums(span.start, span.reached(pieces, done) - span.start, totals)
      }
    }

    @read(piece, edit buffer)
    prove every signal: Signal {
      if @holds(signal) and (old buffer).is_from(signal) {
        every c, sum in totals {
          sums.lengthened(sum, sums.window(buffer.samples, @channels(), c, piece.size()))
            == signal.sum(span.start, c, piece.end - span.start)
        }
      }
    } by {
      prove every c, sum in totals {
        sums.lengthened(sum, sums.window(buffer.samples, @channels(), c, piece.size()))
          == signal.sum(span.start, c, piece.end - span.start)
      } by {
        sums.windows_agree(
          buffer.samples,
          c,
          signal.samples(),
          piece.start * @channels() + c,
          @channels(),
          piece.size(),
        )
        sums.windows_join(
          0,
          signal.samples(),
          @channels(),
          span.start * @channels() + c,
          piece.start - span.start,
          piece.size(),
        )
      }
    }

    sums.add_frames(edit totals, buffer.samples)
  }

  totals
}

// Returns each channel's sum for the window at each of these frames, using all cores.
pub fn Recording.window_sums(self, starts: [Int], window_frames: Size) -> List<List<Residue>> {
  claim if succeeds {
    result.size == starts.size and every row in result { row.size == @channels() }
  }

  claim every signal: Signal {
    if succeeds and @holds(signal) {
      every i, start in starts { signal.has_sums(start, window_frames, result[i]) }
    }
  }

  windows_per_job = job_samples.ceil_div(window_frames).ceil_div(@channels())
  all = Span { start: 0, end: starts.size }
  jobs = all.divided(windows_per_job)
  parts = cores.map(jobs, job => @job_sums(starts[job.start..job.end], window_frames))
  prove every j, job in jobs {
    parts[j].size == job.size() and every row in parts[j] { row.size == @channels() }
  }

  prove every signal: Signal {
    if @holds(signal) {
      every j, job in jobs {
        every i, row in parts[j] { signal.has_sums(starts[job.start + i], window_frames, row) }
      }
    }
  }

  var rows = List<List<Residue>>()
  for done, part in take parts {
    invariant rows.size == all.reached(jobs, done)
    invariant every signal: Signal {
      if @holds(signal) {
        every i, row in rows { signal.has_sums(starts[i], window_frames, row) }
      }
    }

    rows.append(part)
  }

  rows
}

fn Recording.job_sums(self, starts: [Int], window_frames: Size) -> List<List<Residue>> {
  claim if succeeds {
    result.size == starts.size and every row in result { row.size == @channels() }
  }

  claim every signal: Signal {
    if succeeds and @holds(signal) {
      every i, start in starts { signal.has_sums(start, window_frames, result[i]) }
    }
  }

  var buffer = Buffer.new(), rows = List<List<Residue>>()
  for done, start in starts {
    invariant rows.size == done and every row in rows { row.size == @channels() }
    invariant every signal: Signal {
      if @holds(signal) {
        buffer.is_from(signal)
          and every i, row in rows { signal.has_sums(starts[i], window_frames, row) }
      }
    }

    rows.push(@sums_of(Span { start, end: start + window_frames }, edit buffer))
  }

  rows
}

// Returns the span from the first frame that isn't silent to the last, or none if all are silent.
pub fn Recording.sound(self) -> Span? {
  claim if succeeds and result is some(heard) { 0 <= heard.start < heard.end <= @frames() }
  claim every signal: Signal {
    if succeeds and @holds(signal) { signal.has_sound(@channels(), result) }
  }

  @sound_on(@channels(), Span { start: 0, end: @frames() })
}

// The same, for just the first few channels, and the frames within a span.
pub fn Recording.sound_on(self, channels: Channels, within: Span) -> Span? {
  require channels <= @channels(), 0 <= within.start <= within.end <= @frames()
  claim if succeeds and result is some(heard) { 0 <= heard.start < heard.end <= @frames() }
  claim every signal: Signal {
    if succeeds and @holds(signal) and signal.is_silent_around(channels, within.start, within.end) {
      signal.has_sound(channels, result)
    }
  }

  claim every signal: Signal {
    if succeeds and @holds(signal) and result is none {
      signal.is_silent(channels, within.start, within.end)
    }
  }

  pieces = @pieces(within)
  var buffer = Buffer.new(), start: Int? = none
  for done, piece in pieces {
    invariant start is none
    invariant every signal: Signal {
      if @holds(signal) {
        buffer.is_from(signal)
          and signal.is_silent(channels, within.start, within.reached(pieces, done))
      }
    }

    @read_on(channels, piece, edit buffer)
    if buffer.samples.find_where(sample => sample != 0) is some(at) {
      start = piece.start + at / @channels()
      break
    }
  }

  first = try start
  prove every signal: Signal {
    if @holds(signal) {
      first >= within.start
        and signal.is_silent(channels, within.start, first)
        and not signal.is_silent(channels, first, first + 1)
    }
  }

  for left, piece in reverse pieces {
    invariant every signal: Signal {
      if @holds(signal) {
        buffer.is_from(signal)
          and signal.is_silent(channels, within.reached(pieces, left), within.end)
      }
    }

    @read_on(channels, piece, edit buffer)
    if buffer.samples.find_last_where(sample => sample != 0) is some(at) {
      end = piece.start + at / @channels() + 1
      if end <= first { fail @changed() }
      return Span { start: first, end }
    }
  }

  fail @changed()
}

// Reads interleaved frames, and mutes all but their first few channels.
fn Recording.read_on(self, channels: Channels, span: Span, edit buffer: Buffer) {
  require channels <= @channels(), span.start >= 0
  claim if succeeds { buffer.samples.size == (span.end - span.start) * @channels() }
  claim every signal: Signal {
    if succeeds and @holds(signal) and (old buffer).is_from(signal) {
      buffer.is_from(signal) and every at, sample in buffer.samples {
        sample == signal.sample_on(channels, span.start * @channels() + at)
      }
    }
  }

  @read(span, edit buffer)
  if channels < @channels() { mute(edit buffer.samples, @channels(), channels) }
  prove every signal: Signal {
    every at, sample in buffer.samples {
      if @holds(signal) and (old buffer).is_from(signal) {
        sample == signal.sample_on(channels, span.start * @channels() + at)
      }
    }
  } by {
    muting_goes_by_channel(signal, channels, span.start, at)
  }
}

fn mute(edit samples: [Residue], channels: Channels, kept: Channels) {
  require kept <= channels, samples.size % channels == 0
  claim every at, sample in samples {
    sample == if at % channels < kept { (old samples)[at] } else { 0 }
  }

  for frame in 0..samples.size / channels {
    samples[frame * channels + kept..(frame + 1) * channels].fill(0)
  }
}
