// Puts counts, positions and channels into words, for reports and for refusals.
import ./spans { Span }

pub fn signed(offset: Int) -> Text {
  if offset > 0 { "+{offset}" } else { "{offset}" }
}

pub fn frames(count: Int) -> Text {
  if count == 1 { "1 frame" } else { "{count} frames" }
}

pub fn range(first: Int, last: Int) -> Text {
  if first == last { "{first}" } else { "{first}-{last}" }
}

pub fn stretch(span: Span, rate: Int) -> Text {
  "frames {range(span.start, span.end - 1)} ({clock(span.start, rate)}-{clock(span.end, rate)})"
}

pub fn somewhere(span: Span, rate: Int) -> Text {
  if span.size() > 0 { return "within {stretch(span, rate)}" }
  "at frame {span.start} ({clock(span.start, rate)})"
}

// Returns minutes, seconds and milliseconds.
fn clock(frame: Int, rate: Int) -> Text {
  seconds = frame / rate
  "{seconds / 60}:{(seconds % 60).zero_pad(2)}.{(frame % rate * 1000 / rate).zero_pad(3)}"
}

pub fn only_on(channels: [Size], total: Int) -> Text {
  if channels.size == total { "" } else { " on {channel_list(channels)}" }
}

pub fn channel_range(first: Size, end: Int) -> Text {
  channel_list(List.filled_by(end - first, c => Size(first + c)))
}

// The channels have to be in order.
pub fn channel_list(channels: [Size]) -> Text {
  var ranges = List<Text>(), first = 0
  for at, channel in channels {
    if channels.get(at + 1) != channel + 1 {
      ranges.push(range(channels[first] + 1, channel + 1))
      first = at + 1
    }
  }

  "{if channels.size == 1 { "channel" } else { "channels" }} {ranges.join(", ")}"
}

expect channel_list([1]) == "channel 2"
  and channel_list([0, 1, 2, 4, 6, 7]) == "channels 1-3, 5, 7-8"

expect clock(48_000 * 3725 + 47_999, 48_000) == "62:05.999"
