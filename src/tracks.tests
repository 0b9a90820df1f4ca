import ./search { Window }

// Reads a digit as an anchor's offset, and a dot as a block with no anchor.
fn anchors_of(chart: Str) -> List<Int?> { chart.bytes.map(c => c.to_digit(10).map(n => Int(n))) }

fn grouped(charts: [Str]) -> List<List<Size>> {
  group(charts.map(chart => anchors_of(chart))).map(track => copy track.channels)
}

test "a block is an anchor only if it has one offset in both the master and the copy" {
  once = Sighting.once(Window { frame: 25, channel: 0, sum: 1 })
  expect anchor(Cell { sum: 1, spread: :once }, 20, once) == 5
  expect anchor(Cell { sum: 1, spread: :on_several_channels }, 20, :on_several_channels(19)) == -1
  expect anchor(Cell { sum: 1, spread: :at_several_offsets }, 20, once) is none
  expect anchor(Cell { sum: 1, spread: :once }, 20, :at_several_offsets) is none
}

test "channels that take turns share one track" {
  expect group([anchors_of("55..3"), anchors_of("....."), anchors_of(".54..")])
    == [Track { channels: [0, 1, 2], offsets: anchors_of("554.3") }]
  expect grouped(["...", "..."]) == []
}

test "a channel that slips alone has its own track" {
  expect grouped(["55.4", "5555", "....", "5555"]) == [[0], [1, 2, 3]]
}

test "a channel joins the track that it agrees with" {
  expect grouped(["55.5", "77.7", "..7."]) == [[0], [1, 2]]
}

test "a block is only taken to have a slip in it if those around it agree, and are intact" {
  anchors = [anchors_of("55.4"), anchors_of("54..")]
  expect without_slipped_blocks(anchors, [true, false, true, true])
    == [anchors_of("5..4"), anchors_of("5...")]
  expect without_slipped_blocks(anchors, each([false, true, true, true], [true, true, false, true]))
    == anchors
  parted = [anchors_of("5555"), anchors_of(each("544.", "54..", "5455"))]
  expect without_slipped_blocks(parted, [true; 4]) == parted
}

test "channels that have parted elsewhere keep the anchors of such a block" {
  anchors = [anchors_of(".4.."), anchors_of("55.5"), anchors_of("..44")]
  expect find(anchors, [true; 4]) == group(anchors)
}

test "an offset is carried from both sides" {
  expect carry(anchors_of(".5.5..4.")) == [[5], [5], [5], [5], [5, 4], [5, 4], [4], [4]]
  expect carry(anchors_of("..")) == [[], []]
}

test "a slip lies between two anchors" {
  expect changes(anchors_of(".5.5..46.")) == [
    Change { last_block: 3, next_block: 6, from: 5, to: 4 },
    Change { last_block: 6, next_block: 7, from: 4, to: 6 },
  ]
}
