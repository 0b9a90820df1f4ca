// The first stage of placing, which follows each channel from block to block, to see where it's to
// be expected. `Walk.follow` has the rule.
part of placing

// Where the master's channels are in one block.
data Wiring {
  found: List<Route?>,  // for those whose sound was found
  usual: List<Route?>,  // where each was last found
  next: List<Route?>,   // where it's found next
}

// Goes through the blocks, in either direction.
data Walk {
  evidence: read Evidence,
  routes: List<Route?>,  // where each master channel was last found
  holders: List<Size?>,  // the master channel that was last found on each of the copy's
  patcher: Patcher,  // for the block that it has reached
  doubling: Map<(Size, Size, Size), Int?> = Map(),  // what `least_alike` has returned
}

fn Walk.new(evidence: Evidence, routes: [Route?]) -> Walk {
  var holders: List<Size?> = List.filled(evidence.copy_channels, none)
  for channel, found in routes {
    if found is some(route) { holders[route.channel] = channel }
  }

  Walk { evidence, routes, holders, patcher: Patcher(evidence, 0, none) }
}

// Returns each block's wiring. A channel's start may sound like another's, so this goes to the end,
// and back to see where each must have started, before it goes forward for good.
fn Evidence.wirings(self) -> List<Wiring> {
  unknown: List<Route?> = List.filled(@master.channels, none)
  var walk = Walk(self, List.filled_by(@master.channels, channel => @home(channel)))
  var wirings = List<Wiring>()
  for block in 0..@master.blocks.count() { _ = walk.step(block, unknown) }
  for block in reverse 0..@master.blocks.count() { wirings.push(walk.step(block, unknown)) }
  wirings.reverse()

  first_shown = List.filled_by(@master.channels, channel => @first_shown(channel, wirings))
  seating = @seating(walk, first_shown)
  opening = @opening_routes(seating, first_shown)

  // One that was in doubt keeps its opening route, unless a distinctive block is on its seat.
  goals = List.filled_by(@master.channels, channel => {
    seat = seating.routes[channel]
    if seat is some(route) and @is_settled_on(channel, route) { seat } else { opening[channel] }
  })

  var onward = Walk(self, opening)
  List.filled_by(wirings.size, block => {
    next = List.filled_by(@master.channels, channel => {
      if first_shown[channel] is none { goals[channel] } else { wirings[block].usual[channel] }
    })

    onward.step(block, next)
  })
}

fn Evidence.is_settled_on(self, channel: Size, route: Route) -> Bool {
  for block, offset in @anchors[channel] {
    if offset is not none and @fits(block, channel, route) { return true }
  }

  false
}

// Returns the channel's first distinctive block that was found, if such blocks show where it is.
// They don't if they're all on other channels of the master too, unless it's been seen to move.
fn Evidence.first_shown(self, channel: Size, wirings: [Wiring]) -> Size? {
  blocks = List.filled_by(wirings.size, block => Size(block)).filter(block => {
    @anchors[channel][block] is not none and wirings[block].found[channel] is not none
  })

  first = try blocks.first()
  is_shown = blocks.any(block => {
    @master.cell(block, channel).spread is :once
      or wirings[block].found[channel] != wirings[first].found[channel]
  })

  if is_shown { first } else { none }
}

// `next` has where each channel is found next, if an earlier pass has shown that.
fn Walk.step(edit self, block: Size, next: [Route?]) -> Wiring {
  @patcher = Patcher(@evidence, block, none)
  var distinctive = List<Size>(), repeating = List<Size>()
  for channel in 0..@routes.size {
    if @evidence.anchors[channel][block] is not none {
      distinctive.push(channel)
    } else if @evidence.has_sound_left(block, channel) {
      repeating.push(channel)
    }
  }

  // A loop is weaker evidence, so it only gets a place that the distinctive channels leave.
  @follow(distinctive, next)
  @follow(repeating, next)
  Wiring { found: @patcher.patch.routes, usual: @routes, next }
}

// A channel stays where it was until the copy shows that it's somewhere else. Moves that are
// already known go first, or a channel that sounds alike would stay in their way.
fn Walk.follow(edit self, channels: [Size], next: [Route?]) {
  if channels.is_empty() { return }
  missing = channels.filter(channel => not @patcher.fits(channel, @routes[channel]))
  for channel in missing {
    if @shows_move(channel, next[channel], missing) { @move_on(channel, next) }
  }

  @stay(channels)
  @look_elsewhere(channels.filter(channel => @may_have_left(channel)), missing)
}

// Moves the channel to where it's found next. That sends the holder of the place on to its own next
// one, and so on, unless a holder is there to stay.
fn Walk.move_on(edit self, channel: Size, next: [Route?]) {
  var mover = some(channel)
  while mover is some(leaving)
      and next[leaving] is some(route)
      and @patcher.can_take(leaving, route) {
    mover = @holders[route.channel]
    if mover is some(holder) and next[holder] == @routes[holder] and @is_in(holder, route) { break }
    @offer(leaving, route)
  }
}

// Keeps each channel on its route, if its sound is there. Of two that were last found in one place,
// the holder comes first.
fn Walk.stay(edit self, channels: [Size]) {
  for channel in channels {
    if @routes[channel] is some(route) and @holders[route.channel] == channel {
      @offer(channel, route)
    }
  }

  for channel in channels { @offer(channel, @routes[channel]) }
}

// Whether to look for the channel elsewhere. A loop can't show a change by itself, so another has
// to have taken its place.
fn Walk.may_have_left(self, channel: Size) -> Bool {
  if @patcher.has_route(channel) { return false }
  is_distinctive = @evidence.anchors[channel][@patcher.block] is not none
  is_distinctive or @patcher.is_taken(@routes[channel])
}

// Tries the smallest change first, for all of the channels: an inversion, then a return home, and
// then a move to any free place.
fn Walk.look_elsewhere(edit self, channels: [Size], missing: [Size]) {
  for channel in channels { @offer(channel, @routes[channel]?.flipped()) }
  for channel in channels {
    home = @evidence.home(channel)
    for route in [home, home?.flipped()] {
      if @shows_move(channel, route, missing) { @offer(channel, route) }
    }
  }

  for channel in channels {
    found = @patcher.seek(channel)
    if @shows_move(channel, found, missing) { @offer(channel, found) }
  }
}

// Whether the channel was on the place's channel of the copy, and still is.
fn Walk.is_in(self, channel: Size, place: Route) -> Bool {
  @routes[channel]?.channel == place.channel and @patcher.fits(channel, @routes[channel])
}

// Offers the channel this route, and remembers it if it's taken.
inline fn Walk.offer(edit self, channel: Size, offered: Route?) {
  if offered is some(route) and @patcher.offer(channel, route) {
    @routes[channel] = route
    @holders[route.channel] = channel
  }
}

// Whether the copy shows that the channel is now on this route. Its sound has to be there, and a
// place that only doubles the old one doesn't count, unless another channel has taken that over.
// `missing` has the channels whose sound isn't where they were.
fn Walk.shows_move(edit self, channel: Size, offered: Route?, missing: [Size]) -> Bool {
  to = offered else return false
  if not @patcher.can_take(channel, to) { return false }
  from = @routes[channel] else return true
  if from.channel == to.channel or @patcher.is_taken(from) { return true }
  not @is_double(channel, to) or @patcher.has_any_in(from, missing)
}

// Whether the place has ever had the channel's sound while its own did too, or likewise that of one
// that only sounds alike for now. A passage that more of the master's channels share doesn't count.
fn Walk.is_double(edit self, channel: Size, place: Route) -> Bool {
  alike = @evidence.alike[channel][@patcher.block]
  if @least_alike(channel, place) is some(least) and least <= alike { return true }
  if alike == 1 { return false }
  for other, fewest in @evidence.fewest_alike {
    if fewest >= alike or @routes[other]?.channel != other { continue }
    if not @evidence.is_on(@patcher.block, other, place) { continue }
    if @least_alike(other, place) is some(least) and least < alike { return true }
  }

  false
}

// Of the blocks in which the channel's sound is both where it is now and in this place, returns how
// many of the master's channels have that sound, in the one where the fewest do.
fn Walk.least_alike(edit self, channel: Size, place: Route) -> Int? {
  usual = try @routes[channel]
  key = (channel, usual.channel, place.channel)
  if @doubling.get(key) is some(known) { return known }
  var least: Int? = none
  for block in 0..@evidence.master.blocks.count() {
    if not @evidence.has_sound_left(block, channel) { continue }
    if @evidence.is_on(block, channel, usual) and @evidence.is_on(block, channel, place) {
      count = @evidence.alike[channel][block]
      least = min(least else count, count)
    }
  }

  @doubling[key] = least
  least
}
