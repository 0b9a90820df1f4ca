// Finds where a recording's sound starts and ends.
part of recording

// Returns the span from the first frame that isn't silent to the last, or none if all are silent.
pub fn Recording.sound(self) -> Span? {
  claim if succeeds and result is some(heard) { 0 <= heard.start < heard.end <= @frames() }
  claim every signal: Signal {
    if succeeds and @holds(signal) {
      signal.has_sound(signal.all_channels(), signal.all_frames(), result)
    }
  }

  @sound_in(up_to(@channels()), up_to(@frames()))
}

// Returns the span of the sound on these channels, within these frames. It covers what each file
// has, and looks at the files on all cores.
pub fn Recording.sound_in(self, channels: Span, within: Span) -> Span? {
  require 0 <= channels.start, channels.end <= @channels(), 0 <= within.start <= within.end
  claim if succeeds and result is some(heard) {
    within.start <= heard.start < heard.end <= within.end
  }

  claim every signal: Signal {
    if succeeds and @holds(signal) { signal.has_sound(channels, within, result) }
  }

  indexes = List.filled_by(@files.size, index => Size(index))
  parts = cores.map(indexes, index => @file_sound(index, channels, within))
  prove every i in 0..indexes.size {
    if parts[i] is some(heard) { within.start <= heard.start < heard.end <= within.end }
  }

  prove every signal: Signal {
    if @holds(signal) {
      every i, index in indexes {
        stem = @stems.all[index]
        signal.has_sound(channels.clipped(stem.first_channel, stem.end_channel()), within, parts[i])
      }
    }
  }

  var sound: Span? = none
  for done, part in parts {
    invariant if sound is some(heard) { within.start <= heard.start < heard.end <= within.end }
    invariant every signal: Signal {
      if @holds(signal) {
        signal.has_sound(
          channels.clipped(0, stems.channels_before(@stems.all, done)),
          within,
          sound,
        )
      }
    }

    spec earlier = sound
    if part is some(heard) { sound = heard.covering(sound else heard) }
    spec stem = @stems.all[done]
    prove every signal: Signal {
      if @holds(signal) {
        signal.has_sound(channels.clipped(0, stem.end_channel()), within, sound)
      }
    } by {
      sounds_join(
        signal,
        channels,
        stem.first_channel,
        stem.end_channel(),
        within,
        earlier,
        part,
        sound,
      )
    }
  }

  sound
}

// Returns the span of the sound on those of the channels that are in one file. It reads inward from
// each end, and stops at the first piece that has any.
fn Recording.file_sound(self, index: Size, channels: Span, within: Span) -> Span? {
  require index < @files.size, 0 <= within.start <= within.end
  claim if succeeds and result is some(heard) {
    within.start <= heard.start < heard.end <= within.end
  }

  claim every signal: Signal {
    if succeeds and @holds(signal) {
      signal.has_sound(
        channels.clipped(@stems.all[index].first_channel, @stems.all[index].end_channel()),
        within,
        result,
      )
    }
  }

  stem = @stems.all[index]
  own = channels.clipped(stem.first_channel, stem.end_channel())
  stored = within.clipped(0, stem.layout.frames)
  prove every signal: Signal {
    if @holds(signal) { signal.is_silent(own, stored.end, within.end) }
  } by {
    silence_follows_a_file(signal, index, own, stored.end, within.end)
  }

  if own.size() <= 0 or stored.size() <= 0 { return none }
  pieces = @file_pieces(index, stored)
  var page = Page.new(), samples = List<Residue>(), start: Int? = none
  for done, piece in pieces {
    invariant start is none
    invariant every signal: Signal {
      if @holds(signal) {
        page.is_from(signal.file(index))
          and signal.is_silent(own, stored.start, stored.reached(pieces, done))
      }
    }

    start = @piece_sound(index, own, piece, edit page, edit samples)?.start
    if start is not none { break }
  }

  first = try start
  for left, piece in reverse pieces {
    invariant every signal: Signal {
      if @holds(signal) {
        page.is_from(signal.file(index))
          and signal.is_silent(own, stored.reached(pieces, left), within.end)
      }
    }

    if @piece_sound(index, own, piece, edit page, edit samples) is some(heard) {
      if heard.end <= first { fail @changed() }
      return Span { start: first, end: heard.end }
    }
  }

  fail @changed()
}

// Reads one piece of a file, and returns the span of its sound on these channels. They all have to
// be in that file.
fn Recording.piece_sound(
  self,
  index: Size,
  channels: Span,
  piece: Span,
  edit page: Page,
  edit samples: List<Residue>,
) -> Span? {
  require index < @files.size, piece.start <= piece.end
  require @stems.all[index].first_channel
    <= channels.start
    <= channels.end
    <= @stems.all[index].end_channel()
  claim if succeeds and result is some(heard) {
    piece.start <= heard.start < heard.end <= piece.end
  }

  claim every signal: Signal {
    if succeeds and @holds(signal) and (old page).is_from(signal.file(index)) {
      page.is_from(signal.file(index)) and signal.has_sound(channels, piece, result)
    }
  }

  stem = @stems.all[index]
  @read_file(index, piece, edit page, edit samples)
  spec read = samples
  if channels.size() < stem.channels() {
    mute(edit samples, stem.channels(), channels.shifted(-stem.first_channel))
  }

  found = sounding_frames(samples, stem.channels()).map(frames => frames.shifted(piece.start))
  prove every signal: Signal {
    if @holds(signal) and (old page).is_from(signal.file(index)) {
      signal.has_sound(channels, piece, found)
    }
  } by {
    a_piece_has_its_sound(signal, index, channels, piece, read, samples, found)
  }

  found
}

fn sounding_frames(samples: [Residue], channels: Channels) -> Span? {
  first = try samples.find_where(sample => sample != 0)
  last = samples.find_last_where(sample => sample != 0) else panic("one was found")
  Span { start: first / channels, end: last / channels + 1 }
}

fn mute(edit samples: [Residue], channels: Channels, kept: Span) {
  require 0 <= kept.start <= kept.end <= channels, samples.size % channels == 0
  claim every at, sample in samples {
    sample == if kept.start <= at % channels < kept.end { (old samples)[at] } else { 0 }
  }

  for frame in 0..samples.size / channels {
    samples[frame * channels..frame * channels + kept.start].fill(0)
    samples[frame * channels + kept.end..(frame + 1) * channels].fill(0)
  }
}
