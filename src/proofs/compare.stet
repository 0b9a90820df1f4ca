// Why the tracks' offsets, and so those of the blocks that are placed, were all settled.
part of compare

proof fn offsets_are_settled(
  signal: Signal,
  master: Card,
  anchors: [List<Int?>],
  all_tracks: [Track],
) {
  require master.has_shape(anchors), tracks.are_anchors_in(signal, master, anchors)
  require tracks.come_from(all_tracks, anchors)
  claim every offset: Int {
    if tracks.have_offset(all_tracks, offset) { is_settled(signal, master, offset) }
  }
}

proof fn blocks_belong_where_settled(
  signal: Signal,
  master: Card,
  anchors: [List<Int?>],
  all_tracks: [Track],
  placed: [Routes],
) {
  require master.has_shape(anchors), tracks.are_anchors_in(signal, master, anchors)
  require placing.are_intact_in(signal, master, anchors, all_tracks, placed)
  require every offset: Int {
    if tracks.have_offset(all_tracks, offset) { is_settled(signal, master, offset) }
  }

  claim is_intact_where_settled(signal, master, placed)
}
