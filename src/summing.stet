// Sums a recording's channels over given windows.
part of recording

// A core takes about this many samples at a time, so that handing them out costs little.
const job_samples = 1 << 21

// Returns the sums of the first few channels, for the window at each of these frames, using all
// cores. Files that have none of those channels aren't read.
pub fn Recording.window_sums(
  self,
  starts: [Int],
  window_frames: Size,
  channels: Channels,
) -> List<List<Residue>> {
  require channels <= @channels()
  claim if succeeds {
    result.size == starts.size and every row in result { row.size == channels }
  }

  claim every signal: Signal {
    if succeeds and @holds(signal) {
      every i, start in starts { signal.has_sums(start, window_frames, result[i]) }
    }
  }

  windows_per_job = job_samples.ceil_div(window_frames).ceil_div(channels)
  all = Span { start: 0, end: starts.size }
  jobs = all.divided(windows_per_job)
  parts = cores.map(jobs, job => @sums_at(starts[job.start..job.end], window_frames, channels))
  prove every j, job in jobs {
    parts[j].size == job.size() and every row in parts[j] { row.size == channels }
  }

  prove every signal: Signal {
    if @holds(signal) {
      every j, job in jobs {
        every i, row in parts[j] { signal.has_sums(starts[job.start + i], window_frames, row) }
      }
    }
  }

  var rows = List<List<Residue>>()
  for done, part in take parts {
    invariant rows.size == all.reached(jobs, done)
    invariant every signal: Signal {
      if @holds(signal) {
        every i, row in rows { signal.has_sums(starts[i], window_frames, row) }
      }
    }

    rows.append(part)
  }

  rows
}

// Does one core's share of `window_sums`, a file at a time.
pub fn Recording.sums_at(
  self,
  starts: [Int],
  window_frames: Size,
  channels: Channels,
) -> List<List<Residue>> {
  require channels <= @channels()
  claim if succeeds {
    result.size == starts.size and every row in result { row.size == channels }
  }

  claim every signal: Signal {
    if succeeds and @holds(signal) {
      every i, start in starts { signal.has_sums(start, window_frames, result[i]) }
    }
  }

  var rows = List.filled(starts.size, List<Residue>()), samples = List<Residue>()
  for index, stem in @stems.all {
    invariant rows.size == starts.size
    invariant every row in rows {
      row.size == min(stems.channels_before(@stems.all, index), channels)
    }

    invariant every signal: Signal {
      if @holds(signal) {
        every i, row in rows { signal.has_sums(starts[i], window_frames, row) }
      }
    }

    if stem.first_channel >= channels { break }
    wanted = min(stem.end_channel(), channels) - stem.first_channel
    var page = Page.new()
    for done, start in starts {
      invariant rows.size == starts.size
      invariant every i, row in rows {
        row.size == stem.first_channel + if i < done { wanted } else { 0 }
      }

      invariant every signal: Signal {
        if @holds(signal) {
          page.is_from(signal.file(index))
            and every i, row in rows { signal.has_sums(starts[i], window_frames, row) }
        }
      }

      found = @file_sums(index, Span { start, end: start + window_frames }, edit page, edit samples)
      prove every signal: Signal {
        every c, sum in found {
          if @holds(signal) {
            sum == signal.sum(start, stem.first_channel + c, window_frames)
          }
        }
      } by {
        a_window_is_its_files(signal, index, start, c, window_frames)
      }

      rows[done].extend(found[..wanted])
    }
  }

  rows
}

// Returns the sum over the span of each of one file's channels.
fn Recording.file_sums(
  self,
  index: Size,
  span: Span,
  edit page: Page,
  edit samples: List<Residue>,
) -> List<Residue> {
  require index < @files.size, span.size() >= 0
  claim if succeeds { result.size == @stems.all[index].channels() }
  claim every signal: Signal {
    if succeeds and @holds(signal) and (old page).is_from(signal.file(index)) {
      page.is_from(signal.file(index))
        and signal.file(index).has_sums(span.start, span.end - span.start, result)
    }
  }

  channels = @stems.all[index].channels()
  var totals = List.filled(channels, Residue(0))
  pieces = @file_pieces(index, span)
  for done, piece in pieces {
    invariant totals.size == channels
    invariant every signal: Signal {
      if @holds(signal) and (old page).is_from(signal.file(index)) {
        page.is_from(signal.file(index))
          and signal.file(index)
            .has_sums(span.start, span.reached(pieces, done) - span.start, totals)
      }
    }

    @read_file(index, piece, edit page, edit samples)
    prove every signal: Signal {
      if @holds(signal) and (old page).is_from(signal.file(index)) {
        every c, sum in totals {
          sums.lengthened(sum, sums.window(samples, channels, c, piece.size()))
            == signal.file(index).sum(span.start, c, piece.end - span.start)
        }
      }
    } by {
      a_piece_lengthens_the_sums(signal.file(index), span.start, piece, samples, totals)
    }

    sums.add_frames(edit totals, samples)
  }

  totals
}
