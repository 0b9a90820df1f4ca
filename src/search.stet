// Rolls a window over every offset of every channel, and notes where the wanted sums turn up. Each
// sample takes a fixed amount of work, however often it matches.
import cores
import ./recording { Buffer, Recording, Span }
import ./sums { Residue }

// A window that starts at this frame of this channel, and has this sum.
pub data Window { frame: Int, channel: Size, sum: Residue }

// Everywhere that one sum, or its inverse, was found.
pub type Sighting = once(Window) | on_several_channels(frame: Int) | at_several_offsets

// Returns the frame at which the sum was found, unless it was found at more than one.
pub fn Sighting.only_frame(self) -> Int? {
  match self {
    :once(window) => window.frame
    :on_several_channels(frame) => frame
    :at_several_offsets => none
  }
}

fn Sighting.merge(self, other: Sighting) -> Sighting {
  // A sum keeps a single frame exactly when both sides have that frame and no other.
  claim result.only_frame()
    == if @only_frame() == other.only_frame() { @only_frame() } else { none }
  claim (result is :once(_)) == (self is :once(_) and self == other)

  if self == other { return self }
  if @only_frame() is some(frame) and other.only_frame() == frame {
    :on_several_channels(frame)
  } else {
    :at_several_offsets
  }
}

pub type Sightings { by_magnitude: Map<Residue, Sighting> = Map() }

pub fn Sightings.of(self, sum: Residue) -> Sighting? { @by_magnitude.get(sums.magnitude(sum)) }

fn Sightings.add(edit self, magnitude: Residue, sighting: Sighting) -> ignorable Sighting {
  edit known = @by_magnitude.get_or_insert(magnitude, sighting)
  known = known.merge(sighting)
  known
}

// The sums to look for. `filter` has a bit set for the low bits of each, and is sparse enough to
// turn nearly every other window away with one load.
type Wanted { magnitudes: Set<Residue>, filter: List<u64> } where filter.size.is_power_of_two()

fn Wanted.new(wanted: [Residue]) -> Wanted {
  magnitudes = Set.of(wanted.map(sum => sums.magnitude(sum)))
  var filter = List.filled(1 << max(magnitudes.size.bit_width(), 10), u64(0))
  for magnitude in magnitudes {
    filter[(magnitude >> 6) & (filter.size - 1)] |= u64(1) << (magnitude & 63)
  }

  Wanted { magnitudes, filter }
}

inline fn Wanted.may_have(self, magnitude: Residue) -> Bool {
  (@filter[(magnitude >> 6) & (@filter.size - 1)] >> (magnitude & 63)) & 1 == 1
}

// The search is divided into at most this many jobs. Each has to sum its first window afresh, so it
// also gets several windows' worth of offsets.
const max_jobs = 32
const min_job_windows = 4

// Tries the windows that start at each frame of `starts`.
pub fn find(audio: Recording, starts: Span, window_frames: Size, sought: [Residue]) -> Sightings {
  if starts.size() <= 0 { return Sightings {} }
  wanted = Wanted(sought)
  job_frames = max(starts.size().ceil_div(max_jobs), min_job_windows * window_frames)
  cores.fold(
    starts.divided(job_frames),
    :in_order,
    Sightings {},
    job => find_in(audio, job, window_frames, wanted),
    (edit all, take part) => {
      for magnitude, sighting in part.by_magnitude { all.add(magnitude, sighting) }
    },
  )
}

const repeat_slots = 1024

fn find_in(audio: Recording, starts: Span, window_frames: Size, wanted: Wanted) -> Sightings {
  var found = Sightings {}, leaving = Buffer.new(), entering = Buffer.new()

  // Silence and loops match again and again, so skip the sums that are already known to repeat.
  var repeats = [-1; repeat_slots]

  factor = sums.leaving_weight(window_frames)
  before = Span { start: starts.start - 1, end: starts.start - 1 + window_frames }
  var rolling = audio.sums_of(before, edit leaving)
  for piece in audio.pieces(starts) {
    audio.read(piece.shifted(-1), edit leaving)
    audio.read(piece.shifted(window_frames - 1), edit entering)
    roll_frames(edit rolling, leaving.samples, entering.samples, factor, (at, channel, sum) => {
      magnitude = sums.magnitude(sum)
      if wanted.may_have(magnitude)
          and repeats[magnitude % repeat_slots] != magnitude
          and wanted.magnitudes.has(magnitude) {
        window = Window { frame: piece.start + at / audio.channels(), channel, sum }
        if found.add(magnitude, :once(window)) is :at_several_offsets {
          repeats[magnitude % repeat_slots] = magnitude
        }
      }
    })
  }

  found
}

// Calls `visit` with each sample's position and channel, and the sum once that sample has entered.
// The channels' sums don't depend on each other, so the processor overlaps their multiplications.
inline fn roll_frames(
  edit rolling: [Residue],
  leaving: [Residue],
  entering: [Residue],
  factor: Residue,
  visit: fn(Size, Size, Residue),
) {
  require rolling.size > 0, leaving.size == entering.size

  var channel: Size = 0
  for at, sample in entering {
    sum = sums.roll(rolling[channel], leaving[at], sample, factor)
    rolling[channel] = sum
    visit(at, channel, sum)
    channel = if channel + 1 == rolling.size { 0 } else { channel + 1 }
  }
}
