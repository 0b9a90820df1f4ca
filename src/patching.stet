// Gives channels their routes in one block. Both stages do that through a Patcher, and differ only
// in which routes they offer it, and in what order.
part of placing

// `offsets` has each track's, or none for a track that may be at any of those that it could have
// here. Without it, they all may.
type Patcher { evidence: read Evidence, block: Size, offsets: [Int?]?, patch: Patch }

fn Patcher.new(evidence: Evidence, block: Size, offsets: [Int?]?) -> Patcher {
  patch = Patch.new(evidence.master.channels, evidence.copy_channels)
  Patcher { evidence, block, offsets, patch }
}

// In a block that has a slip in it, a channel may settle another offset than its track has.
inline fn Patcher.offset_of(self, channel: Size) -> Int? {
  by_track = try @offsets
  @evidence.anchors[channel][@block] else by_track[@evidence.track_of[channel]]
}

inline fn Patcher.fits(self, channel: Size, wanted: Route?) -> Bool {
  wanted is some(route) and @evidence.fits(@block, channel, route, @offset_of(channel))
}

fn Patcher.has_route(self, channel: Size) -> Bool { @patch.routes[channel] is not none }

// Whether some channel has been given the place that this route leads to.
fn Patcher.is_taken(self, wanted: Route?) -> Bool {
  wanted is some(route) and @patch.is_taken[route.channel]
}

// Whether the place has the sound of any of these channels, with either polarity.
fn Patcher.has_any_in(self, place: Route, channels: [Size]) -> Bool {
  channels.any(channel => @evidence.is_on(@block, channel, place, @offset_of(channel)))
}

inline fn Patcher.can_take(self, channel: Size, route: Route) -> Bool {
  not @has_route(channel) and not @is_taken(route) and @fits(channel, route)
}

// Gives a channel that has no route yet this one, if it's free and fits. Returns whether it did.
inline fn Patcher.offer(edit self, channel: Size, offered: Route?) -> ignorable Bool {
  route = offered else return false
  if not @can_take(channel, route) { return false }
  @patch.connect(channel, route)
  true
}

// Returns a route to offer a channel that has none yet, wherever its sound is.
fn Patcher.seek(self, channel: Size) -> Route? {
  if @has_route(channel) { return none }
  offset = @offset_of(channel)
  @evidence.certain[channel][@block]
    else routing.first_free(@patch.is_taken, free => @evidence.fits(@block, channel, free, offset))
}
