// Recognizes a copy that has the whole piece with only silence around it. That takes no search,
// since the piece can only fit where its first sound lines up with the copy's. So it works even if
// every block is silent or repeating. Channels after the master's last are spare, and no part of
// the piece is looked for on them.
import ./card { Card }
import ./recording { Recording }
import ./routing { Route, home }
import ./signal { Signal }
import ./spans { Span, up_to }
import ./sums { Residue }

// `routes` has an item for each master channel.
pub data Whole { offset: Int, routes: List<Route>, has_spare_sound: Bool = false }

// Whether the signal has every block of every channel, each channel on one of its own, with its
// sound where the master's is, and only silence around it.
pub spec fn Whole.is_in(self, signal: Signal, master: Card) -> Bool {
  master.has_room_in(signal, @offset)
    and master.has_sound_in(signal, @offset)
    and master.counts_as_leading(signal, @offset)
    and @has_spare_sound == not master.has_silent_spares_in(signal, @offset)
    and @routes.size == master.channels
    and every c, route in @routes {
      master.has_channel_in(signal, c, route, @offset)
        and route.channel < master.channels
        and every d in 0..c { @routes[d].channel != route.channel }
    }
}

// `sound` is the copy's, on all of its channels.
pub fn find(master: Card, audio: Recording, sound: Span?) -> Whole? {
  claim if succeeds and result is some(found) { found.routes.size == master.channels }
  claim every signal: Signal {
    if succeeds
        and audio.holds(signal)
        and signal.has_sound(signal.all_channels(), signal.all_frames(), sound)
        and result is some(found) {
      found.is_in(signal, master)
    }
  }

  // An exact copy is always found, at its offset, with nothing moved or inverted.
  claim every signal: Signal {
    every offset: Int {
      if succeeds
          and audio.holds(signal)
          and signal.has_sound(signal.all_channels(), signal.all_frames(), sound)
          and master.is_exactly_in(signal, offset)
          and master.counts_as_leading(signal, offset) {
        result is some(found)
          and found.offset == offset
          and not found.has_spare_sound
          and every c, route in found.routes { route == home(c) }
      }
    }
  }

  if audio.channels() < master.channels { return none }
  has_spares = audio.channels() > master.channels
  heard = if has_spares and sound is some(all) {
    if not could_fit(master, audio, all) { return none }
    audio.sound_in(up_to(master.channels), all)
  } else {
    sound
  }

  prove every signal: Signal {
    if audio.holds(signal) and signal.has_sound(signal.all_channels(), signal.all_frames(), sound) {
      signal.has_sound(up_to(master.channels), signal.all_frames(), heard)
    }
  }

  prove every signal: Signal {
    every offset: Int {
      if signal.has_sound(up_to(master.channels), signal.all_frames(), heard)
          and master.has_sound_in(signal, offset) {
        (master.sound is none) == (heard is none)
          and if master.sound is some(a) and heard is some(b) {
            b.start == a.start + offset and b.end == a.end + offset
          }
      }
    }
  }

  // A longer file of spare channels mustn't make a silent piece look later.
  lead = max(audio.stems.frames_on(master.channels) - master.blocks.frames, 0)
  offset = try fitting_offset(master.blocks.frames, master.sound, audio.frames(), heard, lead)
  summed = audio.stems.channels_with(master.channels)
  rows = audio.window_sums(master.blocks.starts(offset), master.blocks.size, summed)
  routes = try match_channels(master, rows)
  Whole { offset, routes, has_spare_sound: has_spare_sound(master, audio, offset, sound, rows) }
}

// Whether the piece's channels have any sound where its first could be, and where its last could.
// If it was moved to later channels, this saves reading all of the silence that it left.
fn could_fit(master: Card, audio: Recording, sound: Span) -> Bool {
  claim every signal: Signal {
    every offset: Int {
      if succeeds
          and audio.holds(signal)
          and signal.has_sound(signal.all_channels(), signal.all_frames(), sound)
          and master.has_room_in(signal, offset)
          and master.has_sound_in(signal, offset) {
        result
      }
    }
  }

  made = master.sound else return true
  added = audio.frames() - master.blocks.frames
  for frame in [made.start, made.end - 1] {
    near = Span { start: max(frame, sound.start), end: min(frame + added + 1, sound.end) }
    if near.size() <= 0 or audio.sound_in(up_to(master.channels), near) is none { return false }
  }

  true
}

// The piece's own channels are silent around it, so any sound out there is on a spare one. `rows`
// leaves out the files with only spare channels, which may be much shorter than the piece.
fn has_spare_sound(
  master: Card,
  audio: Recording,
  offset: Size,
  sound: Span?,
  rows: [List<Residue>],
) -> Bool {
  claim every signal: Signal {
    if succeeds
        and audio.holds(signal)
        and signal.has_sound(signal.all_channels(), signal.all_frames(), sound)
        and offset <= signal.stems.frames - master.blocks.frames
        and rows.size == master.blocks.count()
        and every block, row in rows {
          row.size == signal.stems.channels_with(master.channels)
            and signal.has_sums(master.blocks.start(block) + offset, master.blocks.size, row)
        } {
      result == not master.has_silent_spares_in(signal, offset)
    }
  }

  piece = Span { start: offset, end: offset + master.blocks.frames }
  unsummed = Span { start: audio.stems.channels_with(master.channels), end: audio.channels() }
  (sound is some(all) and (all.start < piece.start or all.end > piece.end))
    or rows.any(row => row[master.channels..].any(sum => sum != 0))
    or audio.sound_in(unsummed, piece) is not none
}

// Returns the only offset at which the copy could be the master with silence around it. If both are
// silent throughout, that's taken to be `lead`.
fn fitting_offset(
  frames: Size,
  sound: Span?,
  copy_frames: Size,
  copy_sound: Span?,
  lead: Size,
) -> Int? {
  // The master lies inside the copy, and all of the copy's sound lies inside the master.
  claim if result is some(offset) { 0 <= offset <= copy_frames - frames }
  claim if result is some(offset) and copy_sound is some(heard) and sound is some(made) {
    heard.start == made.start + offset and heard.end == made.end + offset
  }

  claim if result is not none { (sound is none) == (copy_sound is none) }

  // Leading silence of any length gives exactly that length.
  claim if sound is some(made) and copy_sound is some(heard) {
    if 0 <= heard.start - made.start <= copy_frames - frames
        and heard.start - made.start == heard.end - made.end {
      result is not none
    }
  }

  claim if lead <= copy_frames - frames and sound is none and copy_sound is none { result == lead }

  offset = match (sound, copy_sound) {
    (none, none) => lead
    (some(made), some(heard)) if made.size() == heard.size() => heard.start - made.start
    else => return none
  }

  if 0 <= offset <= copy_frames - frames { offset } else { none }
}

spec fn holds(master: Card, rows: [List<Residue>], channel: Int, route: Route) -> Bool {
  every block in 0..rows.size {
    route.channel < rows[block].size
      and master.cells.get(block * master.channels + channel) is some(cell)
      and route.carries(cell.sum, rows[block])
  }
}

// Whether the route carries every block of a master channel. `rows` has the copy's sums by block.
fn carries_all(master: Card, rows: [List<Residue>], channel: Size, route: Route) -> Bool {
  claim result == holds(master, rows, channel, route)

  for block, row in rows {
    if not route.carries(master.cell(block, channel).sum, row) { return false }
  }

  true
}

// Returns the route that leaves a channel in its place, upright or inverted, if that carries it.
fn route_at_home(master: Card, rows: [List<Residue>], channel: Size) -> Route? {
  if carries_all(master, rows, channel, home(channel)) { return home(channel) }
  inverse = Route { channel, is_inverted: true }
  if carries_all(master, rows, channel, inverse) { inverse } else { none }
}

// Gives each master channel a copy channel of its own that carries all of it, and isn't spare.
fn match_channels(master: Card, rows: [List<Residue>]) -> List<Route>? {
  // Every block of every channel has its sum, and no channel of the copy stands in for two.
  claim if result is some(found) {
    found.size == master.channels
      and every c in 0..found.size { holds(master, rows, c, found[c]) }
      and every route in found { route.channel < master.channels }
      and every c in 0..found.size {
        every d in 0..c { found[c].channel != found[d].channel }
      }
  }

  // A copy with the master's own sums is accepted, with nothing moved or inverted.
  claim if every c in 0..master.channels { holds(master, rows, c, home(c)) } {
    result is some(found) and every c in 0..found.size { found[c] == home(c) }
  }

  // A channel that's intact stays in its place, so that identical channels never look swapped.
  unmoved = List.filled_by(master.channels, channel => route_at_home(master, rows, channel))
  is_intact = unmoved.map(route => route is not none)
  var routes = List<Route>(), is_taken = copy is_intact
  for channel, own in unmoved {
    invariant routes.size == channel and is_taken.size == is_intact.size
    invariant every c in 0..is_intact.size {
      if is_intact[c] { is_taken[c] }
    }

    invariant every c in 0..channel {
      routes[c].channel < is_taken.size
        and is_taken[routes[c].channel]
        and if is_intact[c] { unmoved[c] == routes[c] } else { not is_intact[routes[c].channel] }
    }

    route =
      own else try routing.first_free(is_taken, free => carries_all(master, rows, channel, free))
    is_taken[route.channel] = true
    routes.push(route)
  }

  routes
}
