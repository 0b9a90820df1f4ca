// Decides where each channel starts. That's upright in its own place, unless the copy shows that it
// isn't.
part of placing

// Where the channels seem to start. Two may share a channel of the copy, of which one is its
// holder.
data Seating { routes: List<Route?>, holders: List<Size?> }

// `walk` has come back to the start, and `first_shown` is none for the channels that it left in
// doubt. Those choose among what's left, the best supported first.
fn Evidence.seating(self, walk: Walk, first_shown: [Size?]) -> Seating {
  var routes: List<Route?> = List.filled(@master.channels, none)
  var holders: List<Size?> = List.filled(@copy_channels, none), doubtful = List<Size>()
  for channel, block in first_shown {
    if block is not none and walk.routes[channel] is some(route) {
      routes[channel] = route
      if holders[route.channel] is none or walk.holders[route.channel] == channel {
        holders[route.channel] = channel
      }
    } else {
      doubtful.push(channel)
    }
  }

  var is_taken = holders.map(holder => holder is not none)
  var bids = doubtful.filter_map(channel => @best_bid(channel, is_taken))
  bids.sort_by(bid => bid.rank())
  for bid in reverse bids {
    won = if is_taken[bid.route.channel] { @best_bid(bid.channel, is_taken) } else { some(bid) }
    route = won?.route else continue
    is_taken[route.channel] = true
    holders[route.channel] = bid.channel
    routes[bid.channel] = route
  }

  Seating { routes, holders }
}

// Returns the seating's routes, with each channel that started in its own place put back there.
fn Evidence.opening_routes(self, seating: Seating, first_shown: [Size?]) -> List<Route?> {
  var opening = copy seating.routes
  for channel in 0..min(@master.channels, @copy_channels) {
    last_block = first_shown[channel] else @master.blocks.count() - 1
    opening[channel] = @start_at_home(channel, last_block, seating) else continue

    // Any that seemed to be in its place must have started in its own too.
    var place = channel
    while seating.holders.get(place) is some(some(other))
        and other != place
        and opening[other]?.channel == place {
      opening[other] = @home(other)
      place = other
    }
  }

  // That may have freed the place of one that had no other reason to leave it.
  held = Set.of(opening.filter_map(route => route?.channel))
  for channel, edit found in opening {
    if held.has(channel) or @home(channel) is none { continue }
    if not (found is some(route) and @bid(channel, route).telling > 0) { found = @home(channel) }
  }

  opening
}

// Returns a route in the channel's own place, if it started on that and not as it was seated.
// That's so if the place has its sound by `last_block`, other than as its holder's, or if another
// holds its seat.
fn Evidence.start_at_home(self, channel: Size, last_block: Int, seating: Seating) -> Route? {
  (home, seat) = (routing.home(channel), seating.routes[channel])
  for route in [home, home.flipped()] {
    if seat == route { return none }
    for block in 0..=last_block {
      if not (@has_sound_left(block, channel) and @fits(block, channel, route)) { continue }
      is_holders = seating.holders[channel] is some(other)
        and seating.routes[other] is some(held)
        and @fits(block, other, held)
      if not is_holders { return route }
    }
  }

  if seat is some(away) and seating.holders[away.channel] != channel { home } else { none }
}

// How many of a master channel's blocks fit on one route. `telling` counts the sound that shows a
// change.
data Bid { channel: Size, route: Route, telling: Int = 0, sounding: Int = 0, silent: Int = 0 }

// Higher is better. Only telling sound can draw a channel from its own place, or a dropout in a
// loop would look like a move to its twin, and a click in a silent channel like one to a spare.
fn Bid.rank(self) -> (Int, Int, Bool, Int, Int, Bool) {
  drawn = if @telling > 0 { @sounding } else { 0 }
  (drawn, @telling, @route.channel == @channel, @sounding, @silent, not @route.is_inverted)
}

fn Evidence.bid(self, channel: Size, route: Route) -> Bid {
  var bid = Bid { channel, route }
  for block in 0..@master.blocks.count() {
    if not @fits(block, channel, route) { continue }
    if @master.cell(block, channel).is_silent() {
      bid.silent += 1
    } else {
      bid.sounding += 1
      if @is_telling(block, channel, route) { bid.telling += 1 }
    }
  }

  bid
}

// Sound in another place shows nothing if it's in the channel's own too, or belongs there anyway.
fn Evidence.is_telling(self, block: Size, channel: Size, route: Route) -> Bool {
  if route.channel == channel { return route.is_inverted }
  not (@is_at_home(block, channel) or @is_at_home(block, route.channel))
}

fn Evidence.is_at_home(self, block: Size, channel: Size) -> Bool {
  channel < @master.channels and @home(channel) is some(route) and @is_on(block, channel, route)
}

fn Evidence.best_bid(self, channel: Size, is_taken: [Bool]) -> Bid? {
  if is_taken.get(channel) == false and not @is_drawn_away(channel, is_taken) {
    return @bid(channel, routing.home(channel))
  }

  var best: Bid? = none
  for free, taken in is_taken {
    if taken { continue }
    for is_inverted in [false, true] {
      bid = @bid(channel, Route { channel: free, is_inverted })
      if not (best is some(leader) and leader.rank() >= bid.rank()) { best = bid }
    }
  }

  best
}

// Whether a free route has telling sound. If none does, nothing can outrank a channel's own place.
fn Evidence.is_drawn_away(self, channel: Size, is_taken: [Bool]) -> Bool {
  for block in 0..@master.blocks.count() {
    if not @has_sound_left(block, channel) or @fits(block, channel, routing.home(channel)) {
      continue
    }

    found = routing.first_free(is_taken, free => {
      @fits(block, channel, free) and @is_telling(block, channel, free)
    })

    if found is not none { return true }
  }

  false
}
