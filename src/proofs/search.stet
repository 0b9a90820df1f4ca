// What the search's filter, rolled sums and cache of repeats stand for.
part of search

spec fn gets_through(filter: [u64], magnitude: Residue) -> Bool {
  filter.size > 0
    and filter.get(filter_word(magnitude, filter.size)) is some(word)
    and (word & filter_bits(magnitude)) == filter_bits(magnitude)
}

// Whether these are the sums of the windows that start in this piece, interleaved.
spec fn are_sums(signal: Signal, piece: Span, frames: Int, rolled: [Residue]) -> Bool {
  channels = signal.channels()
  rolled.size == (piece.end - piece.start) * channels and every at, sum in rolled {
    sum == sums.window_sum(signal.samples(), channels, piece.start * channels + at, frames)
  }
}

spec fn Sightings.has_repeats(self, repeats: [Int]) -> Bool {
  every known in repeats {
    known == -1
      or (Residue.of(known) is some(magnitude)
        and @by_magnitude.get(magnitude) is some(:at_several_offsets))
  }
}
