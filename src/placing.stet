// Finds which channel of the copy holds each block of each master channel, if any does. A block has
// to be at the offset that its track has there, and has to have a channel of the copy to itself. So
// silence, a loop or a doubled channel that's intact elsewhere can't hide damage.
//
// It takes two stages, since routes and offsets depend on each other:
//
// 1. A channel's route depends on where it has been. So `wirings` walks through the blocks in turn,
//    before their offsets are chosen, and allows each any that it may have. It leaves out silence.
// 2. Between two anchors, the offset changes where that leaves the least damage. So `place_block`
//    tries the walk's routes at one offset, silence and all. It remembers nothing, so that a block
//    can be tried at several, and only its answers are reported.
part evidence, moving, opening, patching, regrouping, proofs/placing

import ./card { Card, Cell }
import ./recording { Recording }
import ./routing { Patch, Route }
import ./search { Sighting, Sightings }
import ./signal { Signal }
import ./sums { Residue }
import ./tracks { Track }

// Has an item for each block of one master channel.
pub type Routes = List<Route?>

// Whether no channel of the copy stands in for two of the master, in any block.
pub spec fn are_apart(master: Card, placed: [Routes]) -> Bool {
  master.has_shape(placed) and every block in 0..master.blocks.count() {
    every c in 0..master.channels {
      every d in 0..c { not routing.collide(placed[c][block], placed[d][block]) }
    }
  }
}

// Whether the block settled this offset itself, or its channel's track has it nearest to the block.
pub spec fn belongs_at(
  anchors: [List<Int?>],
  all_tracks: [Track],
  block: Int,
  channel: Int,
  offset: Int,
) -> Bool {
  (anchors.get(channel) is some(settled)
      and settled.get(block) is some(some(own))
      and own == offset)
    or any track in all_tracks {
      track.has(channel) and tracks.is_nearest(track.offsets, block, offset)
    }
}

// Whether each block that's placed has its sum on that route, at an offset where it belongs.
pub spec fn are_intact_in(
  signal: Signal,
  master: Card,
  anchors: [List<Int?>],
  all_tracks: [Track],
  placed: [Routes],
) -> Bool {
  every channel, routes in placed {
    every block, found in routes {
      if found is some(route) {
        any offset: Int {
          belongs_at(anchors, all_tracks, block, channel, offset)
            and master.has_block_in(signal, block, channel, route, offset)
        }
      }
    }
  }
}

// Whether each block that's placed has its sum on that route, at this one offset.
pub spec fn are_intact_at(signal: Signal, master: Card, placed: [Routes], offset: Int) -> Bool {
  every channel, routes in placed {
    every block, found in routes {
      if found is some(route) { master.has_block_in(signal, block, channel, route, offset) }
    }
  }
}

// Returns the routes of each master channel. `anchors` is what the tracks were made from.
pub fn place(
  master: Card,
  audio: Recording,
  sightings: Sightings,
  anchors: [List<Int?>],
  all_tracks: [Track],
) -> List<Routes> {
  proved require every channel in 0..master.channels { tracks.have_channel(all_tracks, channel) }
  proved require tracks.are_anchors_of(master, sightings, anchors)
  claim if succeeds { are_apart(master, result) }

  // A block is only placed on a route that has its sum, at an offset where it belongs.
  claim every signal: Signal {
    if succeeds and audio.holds(signal) and tracks.are_sightings_in(signal, master, sightings) {
      are_intact_in(signal, master, anchors, all_tracks, result)
    }
  }

  // One that occurs just once, on its own channel of the copy, is always placed.
  claim if succeeds {
    every channel, routes in result {
      every block, found in routes {
        cell = master.cell(block, channel)
        if cell.spread is :once and sightings.of(cell.sum) is some(:once(window)) {
          found is not none or window.channel != channel
        }
      }
    }
  }

  evidence = gather(master, audio, sightings, anchors, all_tracks)
  prove every signal: Signal {
    if audio.holds(signal) {
      every at, track in all_tracks {
        are_readings_in(signal, master, track, evidence.readings[at])
      }
    }
  }

  prove every signal: Signal {
    every channel in 0..master.channels {
      every block in 0..master.blocks.count() {
        every route: Route {
          if audio.holds(signal)
              and tracks.are_sightings_in(signal, master, sightings)
              and evidence.supports(block, channel, route) {
            any offset: Int {
              belongs_at(anchors, all_tracks, block, channel, offset)
                and master.has_block_in(signal, block, channel, route, offset)
            }
          }
        }
      }
    }
  } by {
    support_is_true(signal, evidence, sightings, all_tracks, block, channel, route)
  }

  expected = evidence.expected_routes()
  courses = List.filled_by(all_tracks.size, at => evidence.course(at, all_tracks[at], expected))
  by_block = List.filled_by(master.blocks.count(), block => {
    evidence.place_block(block, expected, courses.map(course => some(course[block])))
  })

  prove every channel in 0..master.channels {
    every block, routes in by_block {
      cell = master.cell(block, channel)
      if cell.spread is :once and sightings.of(cell.sum) is some(:once(window)) {
        routes[channel] is not none or window.channel != channel
      }
    }
  } by {
    prove evidence.certain[channel][block]
      == certain_route(master.cell(block, channel), sightings.of(master.cell(block, channel).sum))
  }

  placed = List.filled_by(master.channels, channel => by_block.map(routes => routes[channel]))

  // These are the same routes, by channel. Saying so saves the prover a long search.
  prove every block, routes in by_block {
    every channel, found in routes { placed[channel][block] == found }
  }

  placed
}

// Returns the route on which each master channel's sound is first found.
pub fn first_routes(master: Card, placed: [Routes]) -> List<Route?> {
  List.filled_by(placed.size, channel => {
    sounding_routes(master, channel, placed[channel]).first_where(route => route is not none)
      else none
  })
}

// Leaves out the silent blocks, which say nothing about a route, unless the channel has no others.
pub fn sounding_routes(master: Card, channel: Size, routes: Routes) -> Routes {
  is_silent = master.silent_blocks(channel)
  if not is_silent.has(false) {
    return [routes.first_where(route => route is not none) else none]
  }

  List.filled_by(routes.size, block => if is_silent[block] { none } else { routes[block] })
}

// Where each channel is expected, by block.
data Expected { wirings: List<Wiring>, is_rerouted: Bool }

fn Evidence.expected_routes(self) -> Expected {
  wirings = @wirings()
  Expected { wirings, is_rerouted: wirings.any(wiring => wiring.usual != wirings[0].usual) }
}

// Returns the offset at which to check each block of the track that's at this index.
fn Evidence.course(self, index: Size, track: Track, expected: Expected) -> List<Int> {
  track.course((block, offset) => {
    offsets = List.filled_by(@readings.size, at => if at == index { some(offset) } else { none })
    routes = @place_block(block, expected, offsets)
    track.channels.count(channel => routes[channel] is none)
  })
}

// The second stage. Returns a route for each master channel that's intact in this block. `offsets`
// has each track's, or none to allow any that it may have.
fn Evidence.place_block(self, block: Size, expected: Expected, offsets: [Int?]) -> List<Route?> {
  claim result.size == @master.channels and routing.are_apart(result)
  claim every channel, found in result {
    if found is some(route) { @supports(block, channel, route) }
  }

  claim every channel, routes in @certain {
    if routes.get(block) is some(some(route)) and route.channel == channel {
      result.get(channel) is some(some(_))
    }
  }

  wiring = expected.wirings[block]
  var patcher = Patcher(self, block, offsets)

  // Two blocks may be certain on one channel, at different offsets. The one that's at home wins.
  for channel, routes in @certain {
    invariant every c, found in patcher.patch.routes { found is none or found?.channel == c }
    invariant every c in 0..channel {
      if @certain[c].get(block) is some(some(route)) and route.channel == c {
        patcher.patch.routes.get(c) is some(some(_))
      }
    }

    if routes[block]?.channel == channel { patcher.offer(channel, routes[block]) }
  }

  for channel, route in wiring.found { patcher.offer(channel, route) }
  for channel, route in wiring.usual { patcher.offer(channel, route) }

  // Silence doesn't show whether a channel has moved yet.
  for channel, route in wiring.next {
    if @master.cell(block, channel).is_silent() { patcher.offer(channel, route) }
  }

  displaced = patcher.displaced(wiring.usual, expected.is_rerouted)
  for channel in displaced { patcher.offer(channel, wiring.usual[channel]?.flipped()) }
  for channel in displaced { patcher.offer(channel, patcher.seek(channel)) }
  patcher.patch.routes
}

// Returns the channels with no route yet, and no anchor here, whose usual place has another.
// Silence and loops can't show a move by themselves, so there are none unless a distinctive channel
// has shown one, by changing its route or by taking the place of one that's waiting.
fn Patcher.displaced(self, usual: [Route?], is_rerouted: Bool) -> List<Size> {
  var waiting = List<Size>()
  for channel, route in usual {
    if route is not none and not @has_route(channel) { waiting.push(channel) }
  }

  if not (is_rerouted or waiting.any(channel => @is_taken(usual[channel]))) { return [] }
  waiting.filter(channel => {
    @evidence.anchors[channel][@block] is none
      and usual[channel] is some(place)
      and (@is_taken(place) or @has_any_in(place, waiting))
  })
}
