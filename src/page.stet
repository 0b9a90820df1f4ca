// Reads the frames of one file. With many files, a piece has only a few frames of each, so this
// reads ahead, to save calls to the system.
import io
import ./layout { Layout }
import ./samples
import ./signal { FileSignal }
import ./spans { Span }
import ./sums { Residue, sample_at }

const page_size = 1 << 12

// The bytes of the frames that were last read. It's only for use with one file.
pub type Page { span: Span = Span { start: 0, end: 0 }, bytes: List<u8> = [] }

pub fn Page.new() -> Page { Page {} }

pub spec fn Page.is_from(self, signal: FileSignal) -> Bool {
  frame_size = signal.layout.format.frame_size()
  (at, size) =
    (signal.layout.start + @span.start * frame_size, (@span.end - @span.start) * frame_size)
  @span.end <= @span.start
    or (0 <= at
      and at + size <= signal.contents.size
      and size <= @bytes.size
      and @bytes[..size] == signal.contents[at..at + size])
}

// Fills `out` with the file's frames. Those before its start or after its end are silent.
pub fn Page.read(edit self, file: io.File, within: Layout, span: Span, edit out: [Residue]) {
  proved require out.size == (span.end - span.start) * within.format.channels
  claim every signal: FileSignal {
    if succeeds
        and signal.layout == within
        and io.holds(file.name, signal.contents)
        and (old self).is_from(signal) {
      @is_from(signal) and every at, sample in out {
        sample == sample_at(signal.samples(), span.start * signal.channels() + at)
      }
    }
  }

  format = within.format
  stored = Span { start: max(span.start, 0), end: min(span.end, within.frames) }
  if stored != span { out.fill(0) }
  if stored.size() <= 0 { return }
  if stored.start < @span.start or stored.end > @span.end { @turn(file, within, stored) }

  bytes = @bytes[(stored.start - @span.start) * format.frame_size()..]
  first = (stored.start - span.start) * format.channels
  last = (stored.end - span.start) * format.channels
  samples.decode(format.encoding, bytes, edit out[first..last])
  spec at = within.start + stored.start * format.frame_size()
  spec size = (stored.end - stored.start) * format.frame_size()
  prove every signal: FileSignal {
    if signal.layout == within and @is_from(signal) {
      every i in first..last {
        out[i] == sample_at(signal.samples(), span.start * format.channels + i)
      }
    }
  } by {
    skipped = (stored.start - @span.start) * format.frame_size()
    page_at = within.start + @span.start * format.frame_size()
    held = (@span.end - @span.start) * format.frame_size()
    prove 0 <= skipped and 0 <= size and skipped + size <= held and at == page_at + skipped
    prove @bytes[..held] == signal.contents[page_at..page_at + held]
    prove at + size <= signal.contents.size and size <= bytes.size
    prove every k in 0..size { bytes[k] == signal.contents[at + k] } by {
      prove @bytes[..held][skipped + k] == signal.contents[page_at..page_at + held][skipped + k]
    }

    prove bytes[..size] == signal.contents[at..at + size]
    prove every i in first..last {
      out[i] == sample_at(signal.samples(), span.start * format.channels + i)
    } by {
      prove out[i] == samples.value_at(format.encoding, bytes, (i - first) * format.encoding.size)
      samples.values_agree(
        format.encoding,
        bytes,
        size,
        signal.contents,
        at,
        (i - first) * format.encoding.size,
      )
      prove 0 <= span.start * format.channels + i < within.frames * format.channels
    }
  }
}

// Reads the wanted frames, and as many more spans of their size as fit in a page. Those are the
// ones before them, if the file is being read backward.
fn Page.turn(edit self, file: io.File, within: Layout, wanted: Span) {
  require 0 <= wanted.start < wanted.end <= within.frames
  claim if succeeds { @span.start <= wanted.start and wanted.end <= @span.end }
  claim every signal: FileSignal {
    if succeeds and signal.layout == within and io.holds(file.name, signal.contents) {
      @is_from(signal)
    }
  }

  frame_size = within.format.frame_size()
  frames = wanted.size() * max(page_size / (wanted.size() * frame_size), 1)
  start = if wanted.start < @span.start { max(wanted.end - frames, 0) } else { wanted.start }
  @span = Span { start, end: min(start + frames, within.frames) }
  size = @span.size() * frame_size
  @bytes.grow_to(size + samples.padding, 0)
  at = within.start + start * frame_size
  if file.read_at(at, edit @bytes[..size]) < size { fail file.error(:changed) }
}
