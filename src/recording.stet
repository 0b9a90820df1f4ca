// Reads the frames of one file, or of several as if they were one. It takes a piece at a time, so
// that memory doesn't grow with their length. Only the search needs the files side by side. The
// rest goes file by file, so that a long one doesn't make the others cost more.
part proofs/recording

import cores
import io
import ./layout { Channels, Format, Layout }
import ./page { Page }
import ./signal {
  Signal, FileSignal, a_channel_is_its_files, a_window_is_its_files, silence_goes_by_frame,
}
import ./spans { Span }
import ./stems { Stems, Unusable }
import ./sums { Residue, sample_at }

pub type Recording { files: List<OpenFile>, pub readonly stems: Stems }
  where files.size == stems.all.size

// `opened` is from before any of the file was read.
type OpenFile { file: io.File, opened: io.Stat }

// A file to open, and what to call it.
pub data Source { name: Text, path: Path }

// A piece of about this many samples stays in the processor's cache.
const piece_samples = 1 << 13

// It has at least about this many for each file, since turning to another takes time.
const part_samples = 32

// A core takes about this many samples at a time, so that handing them out costs little.
const job_samples = 1 << 21

// Opens WAV files, or headerless ones if their format is given.
pub fn open(sources: [Source], is_set: Bool, raw: Format?) -> Recording {
  require sources.size > 0

  var files = List<OpenFile>(), layouts = List<(Text, Layout)>()
  var names = Map<(Int, Int), Text>()
  for source in sources {
    file = io.open(source.path)
    opened = file.stat()
    if opened.kind is not :file { fail file.error(:not_file) }
    if names.get((opened.device, opened.inode)) is some(earlier) {
      fail Unusable { name: source.name, reason: "it's already in the set, as {earlier}" }
    }

    names[(opened.device, opened.inode)] = source.name
    found = read_layout(file, raw) catch layout.Problem(problem) {
      fail Unusable { name: source.name, reason: problem.message }
    }

    layouts.push((source.name, found))
    files.push(OpenFile { file, opened })
  }

  Recording { files, stems: Stems(layouts, is_set) }
}

fn read_layout(file: io.File, raw: Format?) -> Layout {
  if raw is some(format) { return layout.of_raw(format, file.size()) }
  file.fail_if_changed(() => layout.of_wav(file.size(), (at, size) => file.read_exact(at, size)))
}

pub fn Recording.channels(self) -> Channels { @stems.channels }
pub fn Recording.frames(self) -> Size { @stems.frames }

// Whether every read of the files so far has agreed with this signal. A proof can't know that no
// other program writes them, so each claim about samples has this as its condition.
pub spec fn Recording.holds(self, signal: Signal) -> Bool {
  signal.stems == @stems
    and every i, open_file in @files { io.holds(open_file.file.name, signal.contents[i]) }
}

// The failure for samples that weren't what they were a moment ago. It names the first file that
// shows a change, or else the first of all.
pub fn Recording.changed(self) -> io.Error {
  @fail_if_changed() catch e { return e }
  @files[0].file.error(:changed)
}

// Runs `work`, and fails if a file has changed since it was opened, as one that's still arriving
// would.
pub fn Recording.while_unchanged<T: Owned, E>(self, work: fn() -> T fails E | io.Error) -> T {
  done = work()
  @fail_if_changed()
  done
}

fn Recording.fail_if_changed(self) {
  for OpenFile { file, opened } in @files {
    now = file.stat()
    if now.size != opened.size or now.modified != opened.modified { fail file.error(:changed) }
  }
}

// Holds one piece of a recording, and is reused for the next piece of the same one.
pub type Buffer {
  pages: List<Page> = [],
  parts: List<Residue> = [],  // the piece's samples, one file after another
  lanes: List<Lane> = [],
  pub readonly samples: List<Residue> = [],
}

// Where one channel's samples are among the parts.
data Lane { first: Size, step: Channels }

pub fn Buffer.new() -> Buffer { Buffer {} }

// Whether what it has read ahead is from this signal.
pub spec fn Buffer.is_from(self, signal: Signal) -> Bool {
  every i, page in @pages { i >= signal.contents.size or page.is_from(signal.file(i)) }
}

// Divides a span into pieces that suit a Buffer.
pub fn Recording.pieces(self, span: Span) -> List<Span> {
  claim if span.start <= span.end { span.is_divided_into(result) }

  frames = max(piece_samples, part_samples * @files.size).ceil_div(@channels())

  // An odd number keeps the files' parts from competing for the same places in the cache.
  span.divided(if @files.size == 1 { frames } else { frames | 1 })
}

// Reads interleaved frames. Those before a file's start or after its end are silent.
pub fn Recording.read(self, span: Span, edit buffer: Buffer) {
  claim if succeeds { buffer.samples.size == (span.end - span.start) * @channels() }
  claim every signal: Signal {
    if succeeds and @holds(signal) and (old buffer).is_from(signal) {
      buffer.is_from(signal) and every at, sample in buffer.samples {
        sample == sample_at(signal.samples(), span.start * @channels() + at)
      }
    }
  }

  buffer.samples.grow_to(span.size() * @channels(), 0)
  buffer.samples.truncate(span.size() * @channels())
  buffer.pages.grow_to(@files.size, Page.new())
  if @files.size == 1 {
    buffer.pages[0].read(@files[0].file, @stems.all[0].layout, span, edit buffer.samples)
    return
  }

  buffer.parts.grow_to(buffer.samples.size, 0)
  buffer.lanes.clear()
  for i, stem in @stems.all {
    invariant buffer.pages.size >= @files.size and buffer.parts.size >= buffer.samples.size
    invariant buffer.lanes.size == stems.channels_before(@stems.all, i)
    invariant every signal: Signal {
      if @holds(signal) and (old buffer).is_from(signal) {
        buffer.is_from(signal) and are_lanes_of(signal, span, buffer.parts, buffer.lanes)
      }
    }

    (first, end) = (stem.first_channel * span.size(), stem.end_channel() * span.size())
    buffer.pages[i].read(@files[i].file, stem.layout, span, edit buffer.parts[first..end])
    spec earlier = buffer.lanes
    add_lanes(edit buffer.lanes, first, stem.channels())
    prove every signal: Signal {
      if @holds(signal) and (old buffer).is_from(signal) {
        are_lanes_of(signal, span, buffer.parts, buffer.lanes)
      }
    } by {
      prove are_lanes_of(signal, span, buffer.parts, earlier)
      a_file_adds_its_lanes(signal, span, i, buffer.parts, earlier, buffer.lanes)
    }
  }

  interleave(buffer.parts, buffer.lanes, edit buffer.samples)
}

fn add_lanes(edit lanes: List<Lane>, first: Size, channels: Channels) {
  claim are_added(old lanes, lanes, first, channels)

  for c in 0..channels { lanes.push(Lane { first: first + c, step: channels }) }
}

// Writing in order is much faster than scattering each file's samples.
fn interleave(parts: [Residue], lanes: [Lane], edit out: [Residue]) {
  require lanes.size > 0, out.size % lanes.size == 0
  claim every at, sample in out { sample == lane_sample(parts, lanes, at) }

  for frame in 0..out.size / lanes.size {
    edit row = out[frame * lanes.size..][..lanes.size]
    for c, lane in lanes { row[c] = parts[lane.first + frame * lane.step] }
  }
}

// Divides a span into pieces that suit one file alone.
fn Recording.file_pieces(self, index: Size, span: Span) -> List<Span> {
  claim if span.start <= span.end { span.is_divided_into(result) }

  span.divided(piece_samples.ceil_div(@stems.all[index].channels()))
}

// Reads one file's frames by themselves.
fn Recording.read_file(
  self,
  index: Size,
  span: Span,
  edit page: Page,
  edit samples: List<Residue>,
) {
  require index < @files.size
  claim if succeeds {
    samples.size == (span.end - span.start) * @stems.all[index].channels()
  }

  claim every signal: Signal {
    if succeeds and @holds(signal) and (old page).is_from(signal.file(index)) {
      page.is_from(signal.file(index)) and every at, sample in samples {
        sample == sample_at(
          signal.file(index).samples(),
          span.start * signal.file(index).channels() + at,
        )
      }
    }
  }

  stem = @stems.all[index]
  samples.grow_to(span.size() * stem.channels(), 0)
  samples.truncate(span.size() * stem.channels())
  page.read(@files[index].file, stem.layout, span, edit samples)
}

// Returns the sum over the span of each of one file's channels.
fn Recording.file_sums(
  self,
  index: Size,
  span: Span,
  edit page: Page,
  edit samples: List<Residue>,
) -> List<Residue> {
  require index < @files.size, span.size() >= 0
  claim if succeeds { result.size == @stems.all[index].channels() }
  claim every signal: Signal {
    if succeeds and @holds(signal) and (old page).is_from(signal.file(index)) {
      page.is_from(signal.file(index))
        and signal.file(index).has_sums(span.start, span.end - span.start, result)
    }
  }

  channels = @stems.all[index].channels()
  var totals = List.filled(channels, Residue(0))
  pieces = @file_pieces(index, span)
  for done, piece in pieces {
    invariant totals.size == channels
    invariant every signal: Signal {
      if @holds(signal) and (old page).is_from(signal.file(index)) {
        page.is_from(signal.file(index))
          and signal.file(index)
            .has_sums(span.start, span.reached(pieces, done) - span.start, totals)
      }
    }

    @read_file(index, piece, edit page, edit samples)
    prove every signal: Signal {
      if @holds(signal) and (old page).is_from(signal.file(index)) {
        every c, sum in totals {
          sums.lengthened(sum, sums.window(samples, channels, c, piece.size()))
            == signal.file(index).sum(span.start, c, piece.end - span.start)
        }
      }
    } by {
      a_piece_lengthens_the_sums(signal.file(index), span.start, piece, samples, totals)
    }

    sums.add_frames(edit totals, samples)
  }

  totals
}

// Returns the sums of the first few channels, for the window at each of these frames, using all
// cores. Files that have none of those channels aren't read.
pub fn Recording.window_sums(
  self,
  starts: [Int],
  window_frames: Size,
  channels: Channels,
) -> List<List<Residue>> {
  require channels <= @channels()
  claim if succeeds {
    result.size == starts.size and every row in result { row.size == channels }
  }

  claim every signal: Signal {
    if succeeds and @holds(signal) {
      every i, start in starts { signal.has_sums(start, window_frames, result[i]) }
    }
  }

  windows_per_job = job_samples.ceil_div(window_frames).ceil_div(channels)
  all = Span { start: 0, end: starts.size }
  jobs = all.divided(windows_per_job)
  parts = cores.map(jobs, job => @sums_at(starts[job.start..job.end], window_frames, channels))
  prove every j, job in jobs {
    parts[j].size == job.size() and every row in parts[j] { row.size == channels }
  }

  prove every signal: Signal {
    if @holds(signal) {
      every j, job in jobs {
        every i, row in parts[j] { signal.has_sums(starts[job.start + i], window_frames, row) }
      }
    }
  }

  var rows = List<List<Residue>>()
  for done, part in take parts {
    invariant rows.size == all.reached(jobs, done)
    invariant every signal: Signal {
      if @holds(signal) {
        every i, row in rows { signal.has_sums(starts[i], window_frames, row) }
      }
    }

    rows.append(part)
  }

  rows
}

// The same, on one core.
pub fn Recording.sums_at(
  self,
  starts: [Int],
  window_frames: Size,
  channels: Channels,
) -> List<List<Residue>> {
  require channels <= @channels()
  claim if succeeds {
    result.size == starts.size and every row in result { row.size == channels }
  }

  claim every signal: Signal {
    if succeeds and @holds(signal) {
      every i, start in starts { signal.has_sums(start, window_frames, result[i]) }
    }
  }

  var rows = List.filled(starts.size, List<Residue>()), samples = List<Residue>()
  for index, stem in @stems.all {
    invariant rows.size == starts.size
    invariant every row in rows {
      row.size == min(stems.channels_before(@stems.all, index), channels)
    }

    invariant every signal: Signal {
      if @holds(signal) {
        every i, row in rows { signal.has_sums(starts[i], window_frames, row) }
      }
    }

    if stem.first_channel >= channels { break }
    wanted = min(stem.end_channel(), channels) - stem.first_channel
    var page = Page.new()
    for done, start in starts {
      invariant rows.size == starts.size
      invariant every i, row in rows {
        row.size == stem.first_channel + if i < done { wanted } else { 0 }
      }

      invariant every signal: Signal {
        if @holds(signal) {
          page.is_from(signal.file(index))
            and every i, row in rows { signal.has_sums(starts[i], window_frames, row) }
        }
      }

      found = @file_sums(index, Span { start, end: start + window_frames }, edit page, edit samples)
      prove every signal: Signal {
        every c, sum in found {
          if @holds(signal) {
            sum == signal.sum(start, stem.first_channel + c, window_frames)
          }
        }
      } by {
        a_window_is_its_files(signal, index, start, c, window_frames)
      }

      rows[done].extend(found[..wanted])
    }
  }

  rows
}

// Returns the span from the first frame that isn't silent to the last, or none if all are silent.
pub fn Recording.sound(self) -> Span? {
  claim if succeeds and result is some(heard) { 0 <= heard.start < heard.end <= @frames() }
  claim every signal: Signal {
    if succeeds and @holds(signal) { signal.has_sound(@channels(), result) }
  }

  @sound_on(@channels(), Span { start: 0, end: @frames() })
}

// The same, for just the first few channels, and the frames within a span.
pub fn Recording.sound_on(self, channels: Channels, within: Span) -> Span? {
  require channels <= @channels(), 0 <= within.start <= within.end <= @frames()
  claim if succeeds and result is some(heard) { 0 <= heard.start < heard.end <= @frames() }
  claim every signal: Signal {
    if succeeds and @holds(signal) and signal.is_silent_around(channels, within.start, within.end) {
      signal.has_sound(channels, result)
    }
  }

  claim every signal: Signal {
    if succeeds and @holds(signal) and result is none {
      signal.is_silent(channels, within.start, within.end)
    }
  }

  found = @sound_in(Span { start: 0, end: channels }, within)
  prove every signal: Signal {
    if @holds(signal) {
      (if signal.is_silent_around(channels, within.start, within.end) {
        signal.has_sound(channels, found)
      }) and if found is none { signal.is_silent(channels, within.start, within.end) }
    }
  } by {
    the_sound_is_all_within(signal, channels, within, found)
  }

  found
}

// The same, for any range of channels. It looks at the files on all cores.
pub fn Recording.sound_in(self, channels: Span, within: Span) -> Span? {
  require 0 <= channels.start, channels.end <= @channels(), 0 <= within.start <= within.end
  claim if succeeds and result is some(heard) {
    within.start <= heard.start < heard.end <= within.end
  }

  claim every signal: Signal {
    if succeeds and @holds(signal) { signal.has_sound_in(channels, within, result) }
  }

  indexes = List.filled_by(@files.size, index => Size(index))
  parts = cores.map(indexes, index => @file_sound(index, channels, within))
  prove every i in 0..indexes.size {
    if parts[i] is some(heard) { within.start <= heard.start < heard.end <= within.end }
  }

  prove every signal: Signal {
    if @holds(signal) {
      every i, index in indexes {
        stem = @stems.all[index]
        signal.has_sound_in(
          channels.clipped(stem.first_channel, stem.end_channel()),
          within,
          parts[i],
        )
      }
    }
  }

  var sound: Span? = none
  for done, part in parts {
    invariant if sound is some(heard) { within.start <= heard.start < heard.end <= within.end }
    invariant every signal: Signal {
      if @holds(signal) {
        signal.has_sound_in(
          channels.clipped(0, stems.channels_before(@stems.all, done)),
          within,
          sound,
        )
      }
    }

    spec earlier = sound
    if part is some(heard) { sound = heard.covering(sound else heard) }
    spec stem = @stems.all[done]
    prove every signal: Signal {
      if @holds(signal) {
        signal.has_sound_in(channels.clipped(0, stem.end_channel()), within, sound)
      }
    } by {
      sounds_join(
        signal,
        channels,
        stem.first_channel,
        stem.end_channel(),
        within,
        earlier,
        part,
        sound,
      )
    }
  }

  sound
}

// The same, for those of the channels that are in one file.
fn Recording.file_sound(self, index: Size, channels: Span, within: Span) -> Span? {
  require index < @files.size, 0 <= within.start <= within.end
  claim if succeeds and result is some(heard) {
    within.start <= heard.start < heard.end <= within.end
  }

  claim every signal: Signal {
    if succeeds and @holds(signal) {
      signal.has_sound_in(
        channels.clipped(@stems.all[index].first_channel, @stems.all[index].end_channel()),
        within,
        result,
      )
    }
  }

  stem = @stems.all[index]
  own = channels.clipped(stem.first_channel, stem.end_channel())
  stored = within.clipped(0, stem.layout.frames)
  prove every signal: Signal {
    if @holds(signal) { signal.is_quiet(own, stored.end, within.end) }
  } by {
    silence_follows_a_file(signal, index, own, stored.end, within.end)
  }

  if own.size() <= 0 or stored.size() <= 0 { return none }
  pieces = @file_pieces(index, stored)
  var page = Page.new(), samples = List<Residue>(), start: Int? = none
  for done, piece in pieces {
    invariant start is none
    invariant every signal: Signal {
      if @holds(signal) {
        page.is_from(signal.file(index))
          and signal.is_quiet(own, stored.start, stored.reached(pieces, done))
      }
    }

    start = @piece_sound(index, own, piece, edit page, edit samples)?.start
    if start is not none { break }
  }

  first = try start
  for left, piece in reverse pieces {
    invariant every signal: Signal {
      if @holds(signal) {
        page.is_from(signal.file(index))
          and signal.is_quiet(own, stored.reached(pieces, left), within.end)
      }
    }

    if @piece_sound(index, own, piece, edit page, edit samples) is some(heard) {
      if heard.end <= first { fail @changed() }
      return Span { start: first, end: heard.end }
    }
  }

  fail @changed()
}

// The same, for one piece of the file, which has all of these channels.
fn Recording.piece_sound(
  self,
  index: Size,
  channels: Span,
  piece: Span,
  edit page: Page,
  edit samples: List<Residue>,
) -> Span? {
  require index < @files.size, piece.start <= piece.end
  require @stems.all[index].first_channel
    <= channels.start
    <= channels.end
    <= @stems.all[index].end_channel()
  claim if succeeds and result is some(heard) {
    piece.start <= heard.start < heard.end <= piece.end
  }

  claim every signal: Signal {
    if succeeds and @holds(signal) and (old page).is_from(signal.file(index)) {
      page.is_from(signal.file(index)) and signal.has_sound_in(channels, piece, result)
    }
  }

  stem = @stems.all[index]
  @read_file(index, piece, edit page, edit samples)
  spec read = samples
  if channels.size() < stem.channels() {
    mute(edit samples, stem.channels(), channels.shifted(-stem.first_channel))
  }

  found = sounding_frames(samples, stem.channels()).map(frames => frames.shifted(piece.start))
  prove every signal: Signal {
    if @holds(signal) and (old page).is_from(signal.file(index)) {
      signal.has_sound_in(channels, piece, found)
    }
  } by {
    a_piece_has_its_sound(signal, index, channels, piece, read, samples, found)
  }

  found
}

fn sounding_frames(samples: [Residue], channels: Channels) -> Span? {
  first = try samples.find_where(sample => sample != 0)
  last = samples.find_last_where(sample => sample != 0) else panic("one was found")
  Span { start: first / channels, end: last / channels + 1 }
}

fn mute(edit samples: [Residue], channels: Channels, kept: Span) {
  require 0 <= kept.start <= kept.end <= channels, samples.size % channels == 0
  claim every at, sample in samples {
    sample == if kept.start <= at % channels < kept.end { (old samples)[at] } else { 0 }
  }

  for frame in 0..samples.size / channels {
    samples[frame * channels..frame * channels + kept.start].fill(0)
    samples[frame * channels + kept.end..(frame + 1) * channels].fill(0)
  }
}
