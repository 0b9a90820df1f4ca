// Where a master channel ended up in the copy. A channel of the copy is called a place.
import ./sums { Residue }

pub data Route { channel: Size, is_inverted: Bool }

// The route of a channel that's untouched, which is upright in its own place.
pub fn home(channel: Size) -> Route { Route { channel, is_inverted: false } }

pub fn Route.flipped(self) -> Route { Route { ..self, is_inverted: not @is_inverted } }

// Whether any master channel that was found is moved or inverted.
pub fn is_rewired(routes: [Route?]) -> Bool {
  for channel, found in routes {
    if found is some(route) and route != home(channel) { return true }
  }

  false
}

// Whether this route turns a master block's sum into the one that's heard.
pub spec fn Route.turns(self, sum: Residue, heard: Residue) -> Bool {
  if @is_inverted { (heard + sum) % sums.modulus == 0 } else { heard == sum }
}

// Whether a master block with this sum is on this route, given the sums of the copy's channels.
pub fn Route.carries(self, sum: Residue, copy_sums: [Residue]) -> Bool {
  require @channel < copy_sums.size
  claim result == @turns(sum, copy_sums[@channel])

  copy_sums[@channel] == if @is_inverted { sums.negate(sum) } else { sum }
}

// Returns the first route that fits among the copy's channels that aren't taken. An upright one
// comes before any that's inverted.
pub fn first_free(is_taken: [Bool], fits: fn(Route) -> Bool) -> Route? {
  claim if result is some(route) { is_taken.get(route.channel) == false and fits(route) }

  for is_inverted in [false, true] {
    for channel, taken in is_taken {
      route = Route { channel, is_inverted }
      if not taken and fits(route) { return route }
    }
  }

  none
}

pub spec fn collide(a: Route?, b: Route?) -> Bool {
  a is some(one) and b is some(other) and one.channel == other.channel
}

pub spec fn are_apart(routes: [Route?]) -> Bool {
  every c in 0..routes.size {
    every d in 0..c { not collide(routes[c], routes[d]) }
  }
}

// The routes of one block, by master channel, and whether each channel of the copy has one.
pub type Patch { pub readonly routes: List<Route?>, pub readonly is_taken: List<Bool> }
  // No channel of the copy stands in for two of the master.
  claim are_apart(@routes)
  claim every found in @routes {
    if found is some(route) { @is_taken.get(route.channel) == true }
  }
  claim every channel, taken in @is_taken {
    if taken {
      any found in @routes { found?.channel == channel }
    }
  }

pub fn Patch.new(channels: Size, copy_channels: Size) -> Patch {
  Patch { routes: List.filled(channels, none), is_taken: List.filled(copy_channels, false) }
}

// Does nothing if either channel is connected already.
pub fn Patch.connect(edit self, channel: Size, route: Route) {
  if @routes[channel] is not none or @is_taken[route.channel] { return }
  @is_taken[route.channel] = true
  @routes[channel] = route
}
