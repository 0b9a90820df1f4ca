// Opens the files of a master or a copy, reads each a piece at a time, so that memory doesn't grow
// with its length, and notices if one changes. The parts build on that. Summing and finding sound
// go file by file, so that a long one doesn't make the others cost more.
part interleaving, sounding, summing, proofs/recording

import cores
import io
import ./layout { Channels, Format, Layout }
import ./page { Page }
import ./signal { Signal, FileSignal, a_channel_is_its_files, a_window_is_its_files }
import ./spans { Span, up_to }
import ./stems { Stems, Unusable }
import ./sums { Residue, sample_at }

pub type Recording { files: List<OpenFile>, pub readonly stems: Stems }
  where files.size == stems.all.size

// `opened` is from before any of the file was read.
type OpenFile { file: io.File, opened: io.Stat }

// A file to open, and what to call it.
pub data Source { name: Text, path: Path }

// A piece of about this many samples stays in the processor's cache.
const piece_samples = 1 << 13

// Opens WAV files, or headerless ones if their format is given.
pub fn open(sources: [Source], is_set: Bool, raw: Format?) -> Recording {
  require sources.size > 0

  var files = List<OpenFile>(), layouts = List<(Text, Layout)>()
  var names = Map<(Int, Int), Text>()
  for source in sources {
    file = io.open(source.path)
    opened = file.stat()
    if opened.kind is not :file { fail file.error(:not_file) }
    if names.get((opened.device, opened.inode)) is some(earlier) {
      fail Unusable { name: source.name, reason: "it's already in the set, as {earlier}" }
    }

    names[(opened.device, opened.inode)] = source.name
    found = read_layout(file, raw) catch layout.Problem(problem) {
      fail Unusable { name: source.name, reason: problem.message }
    }

    layouts.push((source.name, found))
    files.push(OpenFile { file, opened })
  }

  Recording { files, stems: Stems(layouts, is_set) }
}

fn read_layout(file: io.File, raw: Format?) -> Layout {
  if raw is some(format) { return layout.of_raw(format, file.size()) }
  file.fail_if_changed(() => layout.of_wav(file.size(), (at, size) => file.read_exact(at, size)))
}

pub fn Recording.channels(self) -> Channels { @stems.channels }
pub fn Recording.frames(self) -> Size { @stems.frames }

// Whether every read of the files so far has agreed with this signal. A proof can't know that no
// other program writes them, so each claim about samples has this as its condition.
pub spec fn Recording.holds(self, signal: Signal) -> Bool {
  signal.stems == @stems
    and every i, open_file in @files { io.holds(open_file.file.name, signal.contents[i]) }
}

// The failure for samples that weren't what they were a moment ago. It names the first file that
// shows a change, or else the first of all.
pub fn Recording.changed(self) -> io.Error {
  @fail_if_changed() catch e { return e }
  @files[0].file.error(:changed)
}

// Runs `work`, and fails if a file has changed since it was opened, as one that's still arriving
// would.
pub fn Recording.while_unchanged<T: Owned, E>(self, work: fn() -> T fails E | io.Error) -> T {
  done = work()
  @fail_if_changed()
  done
}

fn Recording.fail_if_changed(self) {
  for OpenFile { file, opened } in @files {
    now = file.stat()
    if now.size != opened.size or now.modified != opened.modified { fail file.error(:changed) }
  }
}

// Divides a span into pieces that suit one file alone.
fn Recording.file_pieces(self, index: Size, span: Span) -> List<Span> {
  claim if span.start <= span.end { span.is_divided_into(result) }

  span.divided(piece_samples.ceil_div(@stems.all[index].channels()))
}

// Reads one file's frames by themselves.
fn Recording.read_file(
  self,
  index: Size,
  span: Span,
  edit page: Page,
  edit samples: List<Residue>,
) {
  require index < @files.size
  claim if succeeds {
    samples.size == (span.end - span.start) * @stems.all[index].channels()
  }

  claim every signal: Signal {
    if succeeds and @holds(signal) and (old page).is_from(signal.file(index)) {
      page.is_from(signal.file(index)) and every at, sample in samples {
        sample == sample_at(
          signal.file(index).samples(),
          span.start * signal.file(index).channels() + at,
        )
      }
    }
  }

  stem = @stems.all[index]
  samples.grow_to(span.size() * stem.channels(), 0)
  samples.truncate(span.size() * stem.channels())
  page.read(@files[index].file, stem.layout, span, edit samples)
}
