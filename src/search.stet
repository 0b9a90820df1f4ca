// Rolls a window over every offset of every channel, and notes where the wanted sums turn up. Each
// sample takes a fixed amount of work, however often it matches.
part proofs/search

import cores
import ./layout { Channels }
import ./recording { Buffer, Recording }
import ./signal { Signal }
import ./spans { Span }
import ./sums { Residue }

// A window that starts at this frame of this channel, and has this sum.
pub data Window { frame: Int, channel: Size, sum: Residue }

// Everywhere that one sum, or its inverse, was found.
pub type Sighting = once(Window) | on_several_channels(frame: Int) | at_several_offsets

// Returns the frame at which the sum was found, unless it was found at more than one.
pub fn Sighting.only_frame(self) -> Int? {
  match self {
    :once(window) => window.frame
    :on_several_channels(frame) => frame
    :at_several_offsets => none
  }
}

fn Sighting.merge(self, other: Sighting) -> Sighting {
  // A sum keeps a single frame exactly when both sides have that frame and no other.
  claim result.only_frame()
    == if @only_frame() == other.only_frame() { @only_frame() } else { none }
  claim (result is :once(_)) == (self is :once(_) and self == other)

  if self == other { return self }
  if @only_frame() is some(frame) and other.only_frame() == frame {
    :on_several_channels(frame)
  } else {
    :at_several_offsets
  }
}

pub type Sightings { by_magnitude: Map<Residue, Sighting> = Map() }

pub fn Sightings.of(self, sum: Residue) -> Sighting? { @by_magnitude.get(sums.magnitude(sum)) }

// Whether some channel has a window at this frame whose sum has this magnitude.
pub spec fn occurs_at(signal: Signal, frames: Int, magnitude: Residue, frame: Int) -> Bool {
  any channel in 0..signal.channels() {
    sums.magnitude(signal.sum(frame, channel, frames)) == magnitude
  }
}

// Whether that's so at two different frames, from `start` to the one before `end`.
pub spec fn occurs_twice(
  signal: Signal,
  start: Int,
  end: Int,
  frames: Int,
  magnitude: Residue,
) -> Bool {
  any a in start..end {
    any b in start..end {
      a != b and occurs_at(signal, frames, magnitude, a) and occurs_at(signal, frames, magnitude, b)
    }
  }
}

// Whether the signal has what the sighting says it has, among the windows at `starts`.
pub spec fn Sighting.is_true(
  self,
  signal: Signal,
  starts: Span,
  frames: Int,
  magnitude: Residue,
) -> Bool {
  match self {
    :once(window) => starts.start <= window.frame < starts.end
      and window.channel < signal.channels()
      and window.sum == signal.sum(window.frame, window.channel, frames)
      and sums.magnitude(window.sum) == magnitude
    :on_several_channels(frame) =>
      starts.start <= frame < starts.end and occurs_at(signal, frames, magnitude, frame)
    :at_several_offsets => occurs_twice(signal, starts.start, starts.end, frames, magnitude)
  }
}

pub spec fn Sightings.are_true(self, signal: Signal, starts: Span, frames: Int) -> Bool {
  every magnitude, sighting in @by_magnitude { sighting.is_true(signal, starts, frames, magnitude) }
}

// Whether they allow for a window at this frame, by naming the frame or by saying that there are
// several.
pub spec fn Sightings.allow(self, magnitude: Residue, frame: Int) -> Bool {
  @by_magnitude.get(magnitude) is some(sighting)
    and (sighting is :at_several_offsets or sighting.only_frame() == frame)
}

// Whether they allow for every window at `starts` that has this magnitude.
pub spec fn Sightings.miss_none(
  self,
  signal: Signal,
  starts: Span,
  frames: Int,
  magnitude: Residue,
) -> Bool {
  every frame in starts.start..starts.end {
    if occurs_at(signal, frames, magnitude, frame) { @allow(magnitude, frame) }
  }
}

fn Sightings.add(edit self, magnitude: Residue, sighting: Sighting) -> ignorable Sighting {
  claim @by_magnitude.get(magnitude) == result
  claim result
    == if (old @by_magnitude).get(magnitude) is some(known) {
      known.merge(sighting)
    } else {
      sighting
    }

  claim every other: Residue {
    other == magnitude or @by_magnitude.get(other) == (old @by_magnitude).get(other)
  }

  claim every other: Residue {
    every frame: Int {
      if (old self).allow(other, frame) { @allow(other, frame) }
    }
  }

  claim every signal: Signal {
    every starts: Span {
      every frames: Size {
        if (old self).are_true(signal, starts, frames)
            and sighting.is_true(signal, starts, frames, magnitude) {
          @are_true(signal, starts, frames)
        }
      }
    }
  }

  edit known = @by_magnitude.get_or_insert(magnitude, sighting)
  known = known.merge(sighting)
  known
}

fn Sightings.add_all(edit self, part: Sightings) {
  claim every magnitude: Residue {
    every frame: Int {
      if (old self).allow(magnitude, frame) or part.allow(magnitude, frame) {
        @allow(magnitude, frame)
      }
    }
  }

  claim every signal: Signal {
    every starts: Span {
      every frames: Size {
        if (old self).are_true(signal, starts, frames) and part.are_true(signal, starts, frames) {
          @are_true(signal, starts, frames)
        }
      }
    }
  }

  for magnitude, sighting in part.by_magnitude { @add(magnitude, sighting) }
}

// The sums to look for. Each sets three bits in one word of `filter`, which turns nearly every
// other window away with one load, and is small enough to stay in the processor's cache.
type Wanted { magnitudes: Set<Residue>, filter: List<u64> } where filter.size.is_power_of_two()
  // The filter never turns a wanted sum away.
  claim every magnitude in @magnitudes { gets_through(@filter, magnitude) }

fn Wanted.new(wanted: [Residue]) -> Wanted {
  claim every sum in wanted { result.magnitudes.has(sums.magnitude(sum)) }

  magnitudes = Set.of(wanted.map(sum => sums.magnitude(sum)))
  var filter = List.filled(1 << max(magnitudes.size.bit_width() - 2, 10), u64(0))
  for done, sum in wanted {
    invariant every seen in wanted[..done] { gets_through(filter, sums.magnitude(seen)) }

    magnitude = sums.magnitude(sum)
    filter[filter_word(magnitude, filter.size)] |= filter_bits(magnitude)
  }

  Wanted { magnitudes, filter }
}

inline fn filter_word(magnitude: Residue, words: Size) -> Size { (magnitude >> 18) & (words - 1) }

inline fn filter_bits(magnitude: Residue) -> u64 {
  (u64(1) << (magnitude & 63))
    | (u64(1) << ((magnitude >> 6) & 63))
    | (u64(1) << ((magnitude >> 12) & 63))
}

// Fills the start of `passed` with the positions of the sums that get through the filter, and
// returns how many did. It doesn't branch, so that many loads can be under way at once.
simd fn Wanted.sift(self, rolled: [Residue], edit passed: [Size]) -> Size {
  require passed.size == rolled.size
  claim result <= rolled.size
  claim every at, sum in rolled {
    if @magnitudes.has(sums.magnitude(sum)) { passed[..result].has(at) }
  }

  var count = 0
  for at, sum in rolled {
    invariant 0 <= count <= at

    magnitude = sums.magnitude(sum)
    bits = filter_bits(magnitude)
    passed[count] = at
    count += Int((@filter[filter_word(magnitude, @filter.size)] & bits) == bits)
  }

  count
}

// The search is divided into at most this many jobs. Each has to sum its first window afresh, so it
// also gets several windows' worth of offsets.
const max_jobs = 32
const min_job_windows = 4

// Tries the windows that start at each frame of `starts`.
pub fn find(audio: Recording, starts: Span, window_frames: Size, sought: [Residue]) -> Sightings {
  // It reports nothing that isn't there, and misses no window that has a sum it was given.
  claim every signal: Signal {
    if succeeds and audio.holds(signal) {
      result.are_true(signal, starts, window_frames) and every sum in sought {
        result.miss_none(signal, starts, window_frames, sums.magnitude(sum))
      }
    }
  }

  if starts.size() <= 0 { return Sightings {} }
  wanted = Wanted(sought)
  job_frames = max(starts.size().ceil_div(max_jobs), min_job_windows * window_frames)
  jobs = starts.divided(job_frames)
  merged = cores.fold(
    jobs,
    :in_order,
    Merged {},
    job => find_in(audio, job, window_frames, wanted),
    (edit all, take part) => all.add(part),
  )

  prove merged.parts.size == jobs.size
  prove every signal: Signal {
    if audio.holds(signal) {
      every i, part in merged.parts {
        part.are_true(signal, jobs[i], window_frames) and every magnitude in wanted.magnitudes {
          part.miss_none(signal, jobs[i], window_frames, magnitude)
        }
      }
    }
  }

  prove every signal: Signal {
    if audio.holds(signal) {
      every part in merged.parts { part.are_true(signal, starts, window_frames) }
    }
  }

  prove every frame in starts.start..starts.end {
    any job in jobs { job.start <= frame < job.end }
  }

  merged.all
}

// What the jobs have found so far. Only proofs keep each job's part.
type Merged { all: Sightings = Sightings {}, parts: ProofOnly<List<Sightings>> = proof_only([]) }
  claim every part in @parts {
    every magnitude: Residue {
      every frame: Int {
        if part.allow(magnitude, frame) { @all.allow(magnitude, frame) }
      }
    }
  }
  claim every signal: Signal {
    every starts: Span {
      every frames: Size {
        if every part in @parts { part.are_true(signal, starts, frames) } {
          @all.are_true(signal, starts, frames)
        }
      }
    }
  }

fn Merged.add(edit self, part: Sightings) {
  @all.add_all(part)
  @parts = proof_only(@parts + [part])
}

const repeat_slots = 1024

fn find_in(audio: Recording, starts: Span, window_frames: Size, wanted: Wanted) -> Sightings {
  require starts.start <= starts.end
  claim every signal: Signal {
    if succeeds and audio.holds(signal) {
      result.are_true(signal, starts, window_frames) and every magnitude in wanted.magnitudes {
        result.miss_none(signal, starts, window_frames, magnitude)
      }
    }
  }

  var found = Sightings {}, leaving = Buffer.new(), entering = Buffer.new()
  var rolled = List<Residue>(), passed = List<Size>()

  // Silence and loops match again and again, so skip the sums that are already known to repeat.
  var repeats = [-1; repeat_slots]

  channels = audio.channels()
  factor = sums.leaving_weight(window_frames)
  var rolling = copy audio.sums_at([starts.start - 1], window_frames, channels)[0]
  pieces = audio.pieces(starts)
  for done, piece in pieces {
    spec reached = starts.reached(pieces, done)

    invariant rolling.size == channels and found.has_repeats(repeats)
    invariant every signal: Signal {
      if audio.holds(signal) {
        leaving.is_from(signal)
          and entering.is_from(signal)
          and signal.has_sums(reached - 1, window_frames, rolling)
          and found.are_true(signal, starts, window_frames)
          and every magnitude in wanted.magnitudes {
            found.miss_none(
              signal,
              Span { start: starts.start, end: reached },
              window_frames,
              magnitude,
            )
          }
      }
    }

    audio.read(piece.shifted(-1), edit leaving)
    audio.read(piece.shifted(window_frames - 1), edit entering)
    size = entering.samples.size
    rolled.grow_to(size, 0)
    passed.grow_to(size, 0)
    spec earlier = rolling
    sums.roll_frames(edit rolling, leaving.samples, entering.samples, factor, edit rolled[..size])
    prove every signal: Signal {
      if audio.holds(signal) {
        are_sums(signal, piece, window_frames, rolled[..size])
          and signal.has_sums(piece.end - 1, window_frames, rolling)
      }
    } by {
      sums.rolling_gives_each_sum(
        signal.samples(),
        (piece.start - 1) * channels,
        window_frames,
        earlier,
        leaving.samples,
        entering.samples,
        factor,
        rolled[..size],
      )
      prove are_sums(signal, piece, window_frames, rolled[..size])
      prove every c, sum in rolling { sum == rolled[size - channels + c] }
    }

    count = wanted.sift(rolled[..size], edit passed[..size])
    found.note(wanted, piece, channels, rolled[..size], passed[..count], edit repeats)
  }

  found
}

// Adds the wanted ones among a piece's sums. `passed` has the positions that got through the
// filter.
fn Sightings.note(
  edit self,
  wanted: Wanted,
  piece: Span,
  channels: Channels,
  rolled: [Residue],
  passed: [Size],
  edit repeats: [Int; repeat_slots],
) {
  proved require @has_repeats(repeats)
  proved require every at, sum in rolled {
    if wanted.magnitudes.has(sums.magnitude(sum)) { passed.has(at) }
  }

  claim @has_repeats(repeats)
  claim every other: Residue {
    every frame: Int {
      if (old self).allow(other, frame) { @allow(other, frame) }
    }
  }

  claim every signal: Signal {
    every frames: Size {
      if signal.channels() == channels and are_sums(signal, piece, frames, rolled) {
        (every magnitude in wanted.magnitudes { @miss_none(signal, piece, frames, magnitude) })
          and every starts: Span {
            if starts.start <= piece.start
                and piece.end <= starts.end
                and (old self).are_true(signal, starts, frames) {
              @are_true(signal, starts, frames)
            }
          }
      }
    }
  }

  for done, at in passed {
    invariant @has_repeats(repeats)
    invariant every other: Residue {
      every frame: Int {
        if (old self).allow(other, frame) { @allow(other, frame) }
      }
    }

    invariant every i in passed[..done] {
      if rolled.get(i) is some(sum) and wanted.magnitudes.has(sums.magnitude(sum)) {
        @allow(sums.magnitude(sum), piece.start + i / channels)
      }
    }

    invariant every signal: Signal {
      every frames: Size {
        every starts: Span {
          if signal.channels() == channels
              and are_sums(signal, piece, frames, rolled)
              and starts.start <= piece.start
              and piece.end <= starts.end
              and (old self).are_true(signal, starts, frames) {
            @are_true(signal, starts, frames)
          }
        }
      }
    }

    magnitude = sums.magnitude(rolled[at])
    if repeats[magnitude % repeat_slots] == magnitude { continue }
    if not wanted.magnitudes.has(magnitude) { continue }
    window = Window { frame: piece.start + at / channels, channel: at % channels, sum: rolled[at] }
    if @add(magnitude, :once(window)) is :at_several_offsets {
      repeats[magnitude % repeat_slots] = magnitude
    }
  }
}
