// Rolls a window over every offset of every channel, and notes where the wanted sums turn up. Each
// sample takes a fixed amount of work, however often it matches.
import cores
import ./recording { Buffer, Recording, Span }
import ./sums { Residue }

// A window that starts at this frame of this channel, and has this sum.
pub data Window { frame: Int, channel: Size, sum: Residue }

// Everywhere that one sum, or its inverse, was found.
pub type Sighting = once(Window) | on_several_channels(frame: Int) | at_several_offsets

// Returns the frame at which the sum was found, unless it was found at more than one.
pub fn Sighting.only_frame(self) -> Int? {
  match self {
    :once(window) => window.frame
    :on_several_channels(frame) => frame
    :at_several_offsets => none
  }
}

fn Sighting.merge(self, other: Sighting) -> Sighting {
  // A sum keeps a single frame exactly when both sides have that frame and no other.
  claim result.only_frame()
    == if @only_frame() == other.only_frame() { @only_frame() } else { none }
  claim (result is :once(_)) == (self is :once(_) and self == other)

  if self == other { return self }
  if @only_frame() is some(frame) and other.only_frame() == frame {
    :on_several_channels(frame)
  } else {
    :at_several_offsets
  }
}

pub type Sightings { by_magnitude: Map<Residue, Sighting> = Map() }

pub fn Sightings.of(self, sum: Residue) -> Sighting? { @by_magnitude.get(sums.magnitude(sum)) }

fn Sightings.add(edit self, magnitude: Residue, sighting: Sighting) -> ignorable Sighting {
  edit known = @by_magnitude.get_or_insert(magnitude, sighting)
  known = known.merge(sighting)
  known
}

// The sums to look for. Each sets three bits in one word of `filter`, which turns nearly every
// other window away with one load, and is small enough to stay in the processor's cache.
type Wanted { magnitudes: Set<Residue>, filter: List<u64> } where filter.size.is_power_of_two()

fn Wanted.new(wanted: [Residue]) -> Wanted {
  magnitudes = Set.of(wanted.map(sum => sums.magnitude(sum)))
  var filter = List.filled(1 << max(magnitudes.size.bit_width() - 2, 10), u64(0))
  for magnitude in magnitudes {
    filter[filter_word(magnitude, filter.size)] |= filter_bits(magnitude)
  }

  Wanted { magnitudes, filter }
}

inline fn filter_word(magnitude: Residue, words: Size) -> Size { (magnitude >> 18) & (words - 1) }

inline fn filter_bits(magnitude: Residue) -> u64 {
  (u64(1) << (magnitude & 63))
    | (u64(1) << ((magnitude >> 6) & 63))
    | (u64(1) << ((magnitude >> 12) & 63))
}

// Fills the start of `passed` with the positions of the sums that get through the filter, and
// returns how many did. It doesn't branch, so that many loads can be under way at once.
simd fn Wanted.sift(self, rolled: [Residue], edit passed: [Size]) -> Size {
  require passed.size == rolled.size

  var count = 0
  for at, sum in rolled {
    magnitude = sums.magnitude(sum)
    bits = filter_bits(magnitude)
    passed[count] = at
    count += Int((@filter[filter_word(magnitude, @filter.size)] & bits) == bits)
  }

  count
}

// The search is divided into at most this many jobs. Each has to sum its first window afresh, so it
// also gets several windows' worth of offsets.
const max_jobs = 32
const min_job_windows = 4

// Tries the windows that start at each frame of `starts`.
pub fn find(audio: Recording, starts: Span, window_frames: Size, sought: [Residue]) -> Sightings {
  if starts.size() <= 0 { return Sightings {} }
  wanted = Wanted(sought)
  job_frames = max(starts.size().ceil_div(max_jobs), min_job_windows * window_frames)
  cores.fold(
    starts.divided(job_frames),
    :in_order,
    Sightings {},
    job => find_in(audio, job, window_frames, wanted),
    (edit all, take part) => {
      for magnitude, sighting in part.by_magnitude { all.add(magnitude, sighting) }
    },
  )
}

const repeat_slots = 1024

fn find_in(audio: Recording, starts: Span, window_frames: Size, wanted: Wanted) -> Sightings {
  var found = Sightings {}, leaving = Buffer.new(), entering = Buffer.new()
  var rolled = List<Residue>(), passed = List<Size>()

  // Silence and loops match again and again, so skip the sums that are already known to repeat.
  var repeats = [-1; repeat_slots]

  factor = sums.leaving_weight(window_frames)
  before = Span { start: starts.start - 1, end: starts.start - 1 + window_frames }
  var rolling = audio.sums_of(before, edit leaving)
  for piece in audio.pieces(starts) {
    audio.read(piece.shifted(-1), edit leaving)
    audio.read(piece.shifted(window_frames - 1), edit entering)
    size = entering.samples.size
    rolled.grow_to(size, 0)
    passed.grow_to(size, 0)
    sums.roll_frames(edit rolling, leaving.samples, entering.samples, factor, edit rolled[..size])
    count = wanted.sift(rolled[..size], edit passed[..size])
    for at in passed[..count] {
      magnitude = sums.magnitude(rolled[at])
      if repeats[magnitude % repeat_slots] == magnitude { continue }
      if not wanted.magnitudes.has(magnitude) { continue }
      (frame, channel) = (piece.start + at / audio.channels(), at % audio.channels())
      window = Window { frame, channel, sum: rolled[at] }
      if found.add(magnitude, :once(window)) is :at_several_offsets {
        repeats[magnitude % repeat_slots] = magnitude
      }
    }
  }

  found
}
