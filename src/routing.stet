// Where a master channel ended up in the copy.
import ./sums { Residue }

pub data Route { channel: Size, is_inverted: Bool }

pub fn straight(channel: Size) -> Route { Route { channel, is_inverted: false } }

// Whether a master block with this sum is on this route, given the sums of the copy's channels.
pub fn Route.carries(self, sum: Residue, copy_sums: [Residue]) -> Bool {
  require @channel < copy_sums.size
  claim result
    == if @is_inverted {
      (copy_sums[@channel] + sum) % sums.modulus == 0
    } else {
      copy_sums[@channel] == sum
    }

  copy_sums[@channel] == if @is_inverted { sums.negate(sum) } else { sum }
}

// Returns the first route that fits among the copy's channels that aren't taken.
pub fn first_free(is_taken: [Bool], fits: fn(Route) -> Bool) -> Route? {
  claim if result is some(route) { is_taken.get(route.channel) == false and fits(route) }

  for channel, taken in is_taken {
    if taken { continue }
    if fits(straight(channel)) { return straight(channel) }
    if fits(Route { channel, is_inverted: true }) { return Route { channel, is_inverted: true } }
  }

  none
}
