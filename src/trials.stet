// Checks a copy in which no block settles an offset. Its blocks still have to be intact together,
// at one offset, or a loop that survives anywhere would vouch for all of them.
import ./card { Card }
import ./placing { Routes }
import ./recording { Recording }
import ./routing { Route }
import ./search { Sightings }
import ./signal { Signal }
import ./spans { Span }
import ./tracks

// What the copy has at one offset. `routes` has where each channel's sound is first found.
pub data Trial { offset: Int, placed: List<Routes>, routes: List<Route?> }

// Tries each offset that the ends of the sound suggest, and keeps a trial until a later one beats
// it. `sound` is the copy's.
pub fn best(
  master: Card,
  audio: Recording,
  sound: Span?,
  sightings: Sightings,
  anchors: [List<Int?>],
) -> Trial {
  proved require tracks.are_anchors_of(master, sightings, anchors)
  proved require every offsets in anchors {
    every offset in offsets { offset is none }
  }

  claim if succeeds { placing.are_apart(master, result.placed) }
  claim every signal: Signal {
    if succeeds and audio.holds(signal) and tracks.are_sightings_in(signal, master, sightings) {
      placing.are_intact_at(signal, master, result.placed, result.offset)
    }
  }

  offsets = trial_offsets(master.sound, sound)
  is_as_long = audio.frames() == master.blocks.frames
  var kept = tried_at(master, audio, sightings, anchors, offsets[0])
  for offset in offsets[1..] {
    trial = tried_at(master, audio, sightings, anchors, offset)
    if trial.beats(kept, is_as_long) { kept = trial }
  }

  kept
}

// Lines up the files' starts, their first sounds and their last sounds. The last is left out if it
// would cut off the master's start, since a loop that's too short has more likely lost its end.
fn trial_offsets(sound: Span?, copy_sound: Span?) -> List<Int> {
  var offsets: List<Int> = [0]
  if sound is some(made) and copy_sound is some(heard) {
    offsets.push_unique(heard.start - made.start)
    if heard.end > made.end { offsets.push_unique(heard.end - made.end) }
  }

  offsets
}

fn tried_at(
  master: Card,
  audio: Recording,
  sightings: Sightings,
  anchors: [List<Int?>],
  offset: Int,
) -> Trial {
  proved require tracks.are_anchors_of(master, sightings, anchors)
  proved require every offsets in anchors {
    every found in offsets { found is none }
  }

  claim if succeeds {
    result.offset == offset and placing.are_apart(master, result.placed)
  }

  claim every signal: Signal {
    if succeeds and audio.holds(signal) and tracks.are_sightings_in(signal, master, sightings) {
      placing.are_intact_at(signal, master, result.placed, offset)
    }
  }

  placed = placing.place(master, audio, sightings, anchors, [tracks.steady(master, offset)])
  routes = placing.first_routes(master, placed)
  Trial { offset, placed, routes }
}

// A trial wins by costing less. But if the copy is as long as the master, nothing seems to have
// been added or cut, so a tone whose start is muted is still where it was.
fn Trial.beats(self, earlier: Trial, is_as_long: Bool) -> Bool {
  if is_as_long and earlier.offset == 0 and earlier.keeps_in_place(self) { return false }
  @cost() < earlier.cost()
}

// Counts each block once for each channel that it has lost. Half a period's shift can pass for an
// inversion or a move, so a tie goes to the trial that needs none.
fn Trial.cost(self) -> (Int, Bool) {
  (@placed.sum(routes => routes.count(route => route is none)), routing.is_rewired(@routes))
}

// Whether it has nothing moved or inverted, and finds each channel that the other does.
fn Trial.keeps_in_place(self, other: Trial) -> Bool {
  for channel, route in @routes {
    if route is none and other.routes[channel] is not none { return false }
  }

  not routing.is_rewired(@routes)
}
