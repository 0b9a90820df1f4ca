// Chooses a track for each unanchored channel, which is one that settles no offset anywhere. It
// goes with the track that leaves the fewest of its blocks unmatched.
part of placing

// How many blocks a channel loses with one track, and the least that it could at home.
data Choice { track: Size, lost: Int, lost_at_home: Int }

// Whether every channel still has a track, and none has brought an offset of its own.
pub spec fn are_regrouped(master: Card, before: [Track], after: [Track]) -> Bool {
  (every channel in 0..master.channels { tracks.have_channel(after, channel) })
    and every offset: Int {
      if tracks.have_offset(after, offset) { tracks.have_offset(before, offset) }
    }
}

// Returns the tracks with each unanchored channel in its best one, and the routes that those give.
pub fn regroup(
  master: Card,
  audio: Recording,
  sightings: Sightings,
  anchors: [List<Int?>],
  all_tracks: [Track],
) -> (List<Track>, List<Routes>) {
  proved require every channel in 0..master.channels { tracks.have_channel(all_tracks, channel) }
  proved require tracks.are_anchors_of(master, sightings, anchors)
  claim if succeeds {
    are_regrouped(master, all_tracks, result.0) and are_apart(master, result.1)
  }

  claim every signal: Signal {
    if succeeds and audio.holds(signal) and tracks.are_sightings_in(signal, master, sightings) {
      are_intact_in(signal, master, anchors, result.0, result.1)
    }
  }

  placed = place(master, audio, sightings, anchors, all_tracks)
  better = better_tracks(master, audio, sightings, anchors, all_tracks, placed)
    else return (copy all_tracks, placed)
  placed_again = place(master, audio, sightings, anchors, better)
  (better, placed_again)
}

// Returns the tracks with the unanchored channels moved, or none if none does better by moving.
// `placed` is what the tracks give as they are, with all of them in the largest.
fn better_tracks(
  master: Card,
  audio: Recording,
  sightings: Sightings,
  anchors: [List<Int?>],
  all_tracks: [Track],
  placed: [Routes],
) -> List<Track>? {
  claim if succeeds and result is some(moved) { are_regrouped(master, all_tracks, moved) }

  if all_tracks.size <= 1 { return none }
  channels = List.filled_by(master.channels, channel => Size(channel))
  unanchored = channels.filter(channel => anchors[channel].all(offset => offset is none))
  if not unanchored.any(channel => placed[channel].has(none)) { return none }

  // The copy is read just once for each track, as if that had all of them.
  open_to_all = all_tracks.map(track => Track { ..track, channels: track.channels + unanchored })
  var evidence = gather(master, audio, sightings, anchors, open_to_all)
  before = tracks.index_by_channel(all_tracks, master.channels)
  evidence.track_of = before

  // A channel that moves may take back its place from one that had passed for it, so they choose
  // again until nothing new comes of it.
  var damage = Map<List<Size>, Int>()
  while not damage.has(evidence.track_of) {
    lost = evidence.losses(all_tracks, unanchored)
    damage[evidence.track_of] = lost.sum()
    evidence.move_to_best_tracks(all_tracks, unanchored, lost)
  }

  tried = damage.entry_list()
  best = tried.min_by(entry => entry.value) else panic("the first was tried")
  if best.key == before { none } else { tracks.reassigned(all_tracks, master.channels, best.key) }
}

// Moves each of these channels to its best track, if it would lose less there than it does now. In
// each round they all try their next prospect at once, so that it seldom takes many.
fn Evidence.move_to_best_tracks(edit self, all_tracks: [Track], unanchored: [Size], lost: [Int]) {
  start = copy @track_of
  prospects = @prospects(all_tracks, unanchored)
  var best: List<Choice?> = List.filled(unanchored.size, none)
  var trying = List.filled_by(unanchored.size, at => at)
  for round in 0..all_tracks.size {
    trying.retain(at => prospects[at][round].beats(best[at], lost[at], all_tracks))
    if trying.is_empty() { break }
    for at in trying { @track_of[unanchored[at]] = prospects[at][round].track }
    for index, count in @losses(all_tracks, trying.map(at => unanchored[at])) {
      at = trying[index]
      found = Choice { ..prospects[at][round], lost: count }
      if found.beats(best[at], lost[at], all_tracks) { best[at] = found }
      @track_of[unanchored[at]] = best[at]?.track else start[unanchored[at]]
    }
  }
}

// Lower is better. On a tie, a track that needs another channel of the copy comes last, or loops
// that are alike would each have to try every track.
fn Choice.rank(self, all_tracks: [Track]) -> (Int, Bool, Int, Size) {
  (@lost, @lost < @lost_at_home, -all_tracks[@track].channels.size, @track)
}

fn Choice.beats(self, best: Choice?, lost_now: Int, all_tracks: [Track]) -> Bool {
  if best is some(other) { @rank(all_tracks) < other.rank(all_tracks) } else { @lost < lost_now }
}

// Returns the least that each of these channels could lose with each track, the best first.
fn Evidence.prospects(self, all_tracks: [Track], unanchored: [Size]) -> List<List<Choice>> {
  var prospects = List.filled(unanchored.size, List<Choice>())
  for track, readings in @readings {
    var choices = List.filled(unanchored.size, Choice { track, lost: 0, lost_at_home: 0 })
    for block, reading in readings {
      heard = Set.of(reading.rows.flat_map(row => row.sums.map(sum => sums.magnitude(sum))))
      for at, channel in unanchored {
        wanted = sums.magnitude(@master.cell(block, channel).sum)
        if not heard.has(wanted) { choices[at].lost += 1 }
        if not reading.has(channel, wanted) { choices[at].lost_at_home += 1 }
      }
    }

    for at, choice in choices { prospects[at].push(choice) }
  }

  for edit choices in prospects { choices.sort_by(choice => choice.rank(all_tracks)) }
  prospects
}

fn Reading.has(self, channel: Size, magnitude: Residue) -> Bool {
  @rows.any(row => row.sums.get(channel) is some(sum) and sums.magnitude(sum) == magnitude)
}

// Returns how many blocks each of these channels loses, with the track that it now has.
fn Evidence.losses(self, all_tracks: [Track], channels: [Size]) -> List<Int> {
  expected = @expected_routes()
  var courses = List.filled(all_tracks.size, List<Int>())
  for at in Set.of(channels.map(channel => @track_of[channel])) {
    track = Track { channels: tracks.members(@track_of, at), offsets: copy all_tracks[at].offsets }
    courses[at] = @course(at, track, expected)
  }

  var lost = List.filled(channels.size, 0)
  for block in 0..@master.blocks.count() {
    routes = @place_block(block, expected, courses.map(course => course.get(block)))
    for at, channel in channels {
      if routes[channel] is none { lost[at] += 1 }
    }
  }

  lost
}
