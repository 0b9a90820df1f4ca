// Follows each channel from block to block. It stays where it was until its sound is missing there
// and turns up in a place that has no other reason to have it.
part of placing

// Where the master's channels are in one block.
data Wiring {
  found: List<Route?>,  // for those whose sound was found
  usual: List<Route?>,  // where each was last found
  next: List<Route?>,   // where it's found next
}

// Goes through the blocks, in either direction.
data Walk {
  evidence: read Evidence,
  routes: List<Route?>,
  holders: List<Size?>,  // the master channel that was last found on each of the copy's
  block: Size = 0,
  patch: Patch,                                     // what's been found in this block
  doubling: Map<(Size, Size, Size), Int?> = Map(),  // what `least_alike` has returned
}

fn Walk.new(evidence: Evidence, routes: [Route?]) -> Walk {
  var holders: List<Size?> = List.filled(evidence.copy_channels, none)
  for channel, found in routes {
    if found is some(route) { holders[route.channel] = channel }
  }

  Walk { evidence, routes, holders, patch: Patch.new(routes.size, holders.size) }
}

// Returns each block's wiring. A channel's start may sound like another's, so this goes to the end,
// and back to see where each must have started, before it goes forward for good.
fn Evidence.wirings(self) -> List<Wiring> {
  unknown: List<Route?> = List.filled(@master.channels, none)
  var walk = Walk(self, List.filled_by(@master.channels, channel => @home(channel)))
  var wirings = List<Wiring>()
  for block in 0..@master.blocks.count() { _ = walk.step(block, unknown) }
  for block in reverse 0..@master.blocks.count() { wirings.push(walk.step(block, unknown)) }
  wirings.reverse()

  first_shown = List.filled_by(@master.channels, channel => @first_shown(channel, wirings))
  seating = @seating(walk, first_shown)
  opening = @opening_routes(seating, first_shown)

  // One that was in doubt keeps its opening route, unless a distinctive block is on its seat.
  goals = List.filled_by(@master.channels, channel => {
    seat = seating.routes[channel]
    if seat is some(route) and @is_settled_on(channel, route) { seat } else { opening[channel] }
  })

  var onward = Walk(self, opening)
  List.filled_by(wirings.size, block => {
    next = List.filled_by(@master.channels, channel => {
      if first_shown[channel] is none { goals[channel] } else { wirings[block].usual[channel] }
    })

    onward.step(block, next)
  })
}

fn Evidence.is_settled_on(self, channel: Size, route: Route) -> Bool {
  for block, offset in @anchors[channel] {
    if offset is not none and @fits(block, channel, route) { return true }
  }

  false
}

// Returns the channel's first distinctive block that was found, if such blocks show where it is.
// They don't if they're all on other channels of the master too, unless it's been seen to move.
fn Evidence.first_shown(self, channel: Size, wirings: [Wiring]) -> Size? {
  blocks = List.filled_by(wirings.size, block => Size(block)).filter(block => {
    @anchors[channel][block] is not none and wirings[block].found[channel] is not none
  })

  first = try blocks.first()
  is_shown = blocks.any(block => {
    @master.cell(block, channel).spread is :once
      or wirings[block].found[channel] != wirings[first].found[channel]
  })

  if is_shown { first } else { none }
}

fn Walk.step(edit self, block: Size, next: [Route?]) -> Wiring {
  @block = block
  @patch = Patch.new(@routes.size, @holders.size)
  var distinctive = List<Size>(), repeating = List<Size>()
  for channel in 0..@routes.size {
    if @evidence.anchors[channel][block] is not none {
      distinctive.push(channel)
    } else if @evidence.has_sound_left(block, channel) {
      repeating.push(channel)
    }
  }

  @follow(distinctive, next)
  @follow(repeating, next)
  Wiring { found: @patch.routes, usual: @routes, next }
}

fn Walk.follow(edit self, channels: [Size], next: [Route?]) {
  missing = channels.filter(channel => not @fits(channel, @routes[channel]))

  // One that goes where it's found next sends on any that was there, even if that sounds alike.
  for channel in missing {
    if not @may_move(channel, next[channel], missing) { continue }
    var mover = some(channel)
    while mover is some(leaving) and next[leaving] is some(route) and @can_take(leaving, route) {
      mover = @holders[route.channel]
      if mover is some(holder) and next[holder] == @routes[holder] and @is_in(holder, route) {
        break
      }

      @offer(leaving, route)
    }
  }

  for channel in channels {
    if @routes[channel] is some(route) and @holders[route.channel] == channel {
      @offer(channel, route)
    }
  }

  for channel in channels { @offer(channel, @routes[channel]) }

  // A loop can't show a move by itself.
  seekers = channels.filter(channel => {
    @patch.routes[channel] is none
      and (@evidence.anchors[channel][@block] is not none or @is_ousted(channel))
  })

  for channel in seekers {
    @offer(channel, @routes[channel].map(route => route.flipped()))
  }

  for channel in seekers {
    home = @evidence.home(channel)
    for route in [home, home.map(own => own.flipped())] {
      if @may_move(channel, route, missing) { @offer(channel, route) }
    }
  }

  for channel in seekers {
    if @patch.routes[channel] is not none { continue }
    found = @evidence.certain[channel][@block]
      else routing.first_free(@patch.is_taken, free => @fits(channel, free))
    if @may_move(channel, found, missing) { @offer(channel, found) }
  }
}

fn Walk.fits(self, channel: Size, wanted: Route?) -> Bool {
  wanted is some(route) and @evidence.fits(@block, channel, route)
}

// Whether the channel was on the place's channel of the copy, and still is.
fn Walk.is_in(self, channel: Size, place: Route) -> Bool {
  @routes[channel]?.channel == place.channel and @fits(channel, @routes[channel])
}

fn Walk.can_take(self, channel: Size, route: Route) -> Bool {
  @patch.routes[channel] is none and not @patch.is_taken[route.channel] and @fits(channel, route)
}

// Puts the channel on this route, if it has none yet in this block, and it's free and fits.
fn Walk.offer(edit self, channel: Size, offered: Route?) {
  route = offered else return
  if not @can_take(channel, route) { return }
  @patch.connect(channel, route)
  @routes[channel] = route
  @holders[route.channel] = channel
}

fn Walk.is_ousted(self, channel: Size) -> Bool {
  @routes[channel] is some(route) and @patch.is_taken[route.channel]
}

// A place that only doubles another is no evidence of a move, unless the channel's own now has
// another of those that are `missing` from theirs.
fn Walk.may_move(edit self, channel: Size, offered: Route?, missing: [Size]) -> Bool {
  to = offered else return false
  if not @can_take(channel, to) { return false }
  from = @routes[channel] else return true
  if from.channel == to.channel or @is_ousted(channel) { return true }
  not @is_double(channel, to) or missing.any(other => @evidence.is_on(@block, other, from))
}

// Whether the place has ever had the channel's sound while its own did too, or likewise that of one
// that only sounds alike for now. A passage that more of the master's channels share doesn't count.
fn Walk.is_double(edit self, channel: Size, place: Route) -> Bool {
  alike = @evidence.alike[channel][@block]
  if @least_alike(channel, place) is some(least) and least <= alike { return true }
  if alike == 1 { return false }
  for other, fewest in @evidence.fewest_alike {
    if fewest >= alike or @routes[other]?.channel != other { continue }
    if not @evidence.is_on(@block, other, place) { continue }
    if @least_alike(other, place) is some(least) and least < alike { return true }
  }

  false
}

// Of the blocks in which the channel's sound is both where it is now and in this place, returns how
// many of the master's channels have that sound, in the one where the fewest do.
fn Walk.least_alike(edit self, channel: Size, place: Route) -> Int? {
  usual = try @routes[channel]
  key = (channel, usual.channel, place.channel)
  if @doubling.get(key) is some(known) { return known }
  var least: Int? = none
  for block in 0..@evidence.master.blocks.count() {
    if not @evidence.has_sound_left(block, channel) { continue }
    if @evidence.is_on(block, channel, usual) and @evidence.is_on(block, channel, place) {
      count = @evidence.alike[channel][block]
      least = min(least else count, count)
    }
  }

  @doubling[key] = least
  least
}
