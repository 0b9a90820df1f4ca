// Gives the verdict on a comparison, and puts it into words. Channels and blocks are numbered from
// 1, and frames from 0. Every position is the master's.
import system
import ./aligning { Alignment, Edge }
import ./card { Card }
import ./compare { Comparison, Status }
import ./routing { Route, home }
import ./spans { Span }
import ./stems { Stem, Stems }
import ./wording { channel_list, channel_range, frames, only_on, range, signed, somewhere, stretch }

pub fn passes(master: Card, audio: Stems, found: Comparison) -> Bool {
  claim result
    == (found.is_exact(master) and every stem in audio.all {
      stem.layout.format.rate == master.rate
        and not stem.layout.is_cut_short
        and not stem.layout.has_stray_bytes
        and frames_early(master, stem, found) == 0
    })

  claim if result {
    found.alignment is not none and every c in 0..master.channels {
      found.routes.get(c) is some(some(route)) and route.channel == c and not route.is_inverted
    }
  }

  is_faithful(master, audio, found) and not found.has_spare_sound
}

// Whether nothing is wrong with the piece or its files, whatever is on any spare channels.
fn is_faithful(master: Card, audio: Stems, found: Comparison) -> Bool {
  found.is_whole
    and found.alignment is not none
    and found.routes == List.filled_by(master.channels, channel => some(home(channel)))
    and audio.all.all(stem => {
      stem.layout.format.rate == master.rate
        and not stem.layout.is_cut_short
        and not stem.layout.has_stray_bytes
        and frames_early(master, stem, found) == 0
    })
}

// Returns how long before the end of a whole piece this file ends. The comparison can't see that,
// since it's given silence after a shorter file, and the master may be silent there too. A file
// with only spare channels may end anywhere.
fn frames_early(master: Card, stem: Stem, found: Comparison) -> Int {
  if not found.is_whole or stem.first_channel >= master.channels { return 0 }
  offset = found.alignment?.offsets.first() else panic("a whole piece has an offset")
  max(offset + master.blocks.frames - stem.layout.frames, 0)
}

pub fn text(master: Card, audio: Stems, found: Comparison, lists_each_block: Bool) -> Text {
  claim result.starts_with(
    if passes(master, audio, found) { "verdict: sample-exact\n" } else { "verdict: differs\n" }
  )

  // A pass goes on to give the offset.
  claim every offset: Int {
    if passes(master, audio, found)
        and audio.channels == master.channels
        and offset > 0
        and found.shows_only(offset) {
      result.starts_with("verdict: sample-exact\noffset: +{offset}\n")
    }
  }

  // If it has spare channels, their line comes first.
  claim every offset: Int {
    if passes(master, audio, found) and found.shows_only(offset) {
      result.starts_with(
        "verdict: sample-exact\n{channels_line(master, audio, found)}offset: {signed(offset)}\n"
      )
    }
  }

  var out = "verdict: {if passes(master, audio, found) { "sample-exact" } else { "differs" }}\n"
  add_format(edit out, master, audio, found)
  if found.alignment is some(alignment) {
    add_offsets(edit out, alignment, found.blocks)
    add_routes(edit out, found.routes, if alignment.reroutes.is_empty() { "" } else { " at first" })
    add_changes(edit out, alignment, master)
  } else {
    add_unsettled(edit out, master, audio, found.routes)
  }

  add_blocks(edit out, master, found.blocks, lists_each_block)
  out.add(file_list(audio))
  out
}

fn add_format(edit out: Text, master: Card, audio: Stems, found: Comparison) {
  claim out.starts_with(old out)
  claim if passes(master, audio, found) and audio.channels == master.channels { out == old out }
  claim if passes(master, audio, found) { out == old out + channels_line(master, audio, found) }

  for stem in audio.all {
    file = if audio.is_set { "file: {name_of(stem)}" } else { "file" }
    if stem.layout.is_cut_short { out.add("{file}: cut short\n") }
    if stem.layout.has_stray_bytes { out.add("{file}: stray bytes after its samples\n") }
    if stem.layout.format.rate != master.rate {
      out.add(if audio.is_set { file } else { "sample rate" })
      out.add(": {stem.layout.format.rate} Hz, but the master has {master.rate} Hz\n")
    }

    early = frames_early(master, stem, found)
    if early > 0 { out.add("{file}: ends {frames(early)} early\n") }
  }

  out.add(channels_line(master, audio, found))
}

fn channels_line(master: Card, audio: Stems, found: Comparison) -> Text {
  if audio.channels == master.channels { return "" }

  // If their sound is all that stops a pass, the report has to show them as the difference.
  are_spares_to_blame = found.has_spare_sound and is_faithful(master, audio, found)
  if found.is_whole and not are_spares_to_blame {
    "spare: {channel_range(master.channels, audio.channels)}\n"
  } else {
    "channels: {audio.channels}, but the master has {master.channels}\n"
  }
}

// Half a period's shift can look like an inversion, so the routes only hold at the offset tried.
fn add_unsettled(edit out: Text, master: Card, audio: Stems, routes: [Route?]) {
  claim out.starts_with(old out)

  out.add("offset: not settled, since no distinctive block was found at just one offset\n")
  if audio.frames != master.blocks.frames {
    out.add("length: {frames(audio.frames)}, but the master has {master.blocks.frames}\n")
  }

  if routing.is_rewired(routes) { add_routes(edit out, routes, " as tried") }
}

fn add_offsets(edit out: Text, alignment: Alignment, blocks: [Status]) {
  claim out.starts_with(old out)
  claim if alignment.offsets.first() is some(first)
      and every offset in alignment.offsets { offset == first } {
    out.starts_with(old out + "offset: {signed(first)}\n")
  }

  out.add(offset_lines(alignment.offsets))

  // What seems to be added or missing at an end may have slipped in an unmatched block there.
  Span { start, end } = alignment.settled
  is_start_unsure = blocks[..start].any(block => block is :unmatched(_))
  is_end_unsure = blocks[end..].any(block => block is :unmatched(_))
  if describe(alignment.start) is some(change) {
    out.add("start: {change}{if is_start_unsure { " before block {start + 1}" } else { "" }}\n")
  }

  if describe(alignment.end) is some(change) {
    out.add("end: {change}{if is_end_unsure { " after block {end}" } else { "" }}\n")
  }
}

// Gives each offset a line, which names its channels unless it has them all.
fn offset_lines(offsets: [Int]) -> Text {
  claim if offsets.first() is some(first) and every offset in offsets { offset == first } {
    result == "offset: {signed(first)}\n"
  }

  if offsets.all(offset => offset == offsets[0]) { return "offset: {signed(offsets[0])}\n" }
  var sharing = Map<Int, List<Size>>(), lines = ""
  for channel, offset in offsets { sharing.get_or_insert(offset, []).push(channel) }
  for offset, channels in sharing {
    lines.add("offset: {signed(offset)} on {channel_list(channels)}\n")
  }

  lines
}

fn describe(edge: Edge) -> Text? {
  match edge {
    :flush => none
    :silence(count) => "{frames(count)} of silence added"
    :sound(count) => "{frames(count)} with sound added"
    :missing(count) => "{frames(count)} missing"
  }
}

fn add_routes(edit out: Text, routes: [Route?], when: Str) {
  claim out.starts_with(old out)

  var order = List<Text>(), inverted = List<Size>(), is_in_order = true
  for channel, found in routes {
    route = found else {
      order.push("?")
      continue
    }

    order.push("{route.channel + 1}")
    if route.channel != channel { is_in_order = false }
    if route.is_inverted { inverted.push(channel) }
  }

  out.add("channel order{when}: {order.join(" ")}{if is_in_order { "" } else { " (changed)" }}\n")
  polarity = if inverted.is_empty() { "unchanged" } else { "inverted on {channel_list(inverted)}" }
  out.add("polarity{when}: {polarity}\n")
}

fn add_changes(edit out: Text, alignment: Alignment, master: Card) {
  claim out.starts_with(old out)

  for slip in alignment.slips {
    change = "{frames((slip.to - slip.from).abs())} {if slip.to > slip.from { "added" } else { "dropped" }}"
    out.add("slip: {change}{only_on(slip.channels, master.channels)}")
    out.add(" {somewhere(slip.within, master.rate)}; the offset is then {signed(slip.to)}\n")
  }

  for reroute in alignment.reroutes {
    polarity = if reroute.to.is_inverted { "inverted" } else { "upright" }
    out.add(
      "reroute: channel {reroute.channel + 1} changes {somewhere(reroute.within, master.rate)}"
    )
    out.add("; it's then {polarity} on the copy's channel {reroute.to.channel + 1}\n")
  }
}

fn add_blocks(edit out: Text, master: Card, blocks: [Status], lists_each_block: Bool) {
  claim out.starts_with(old out)

  matched = blocks.count(block => block is :matched)
  ambiguous = blocks.count(block => block is :ambiguous)
  unmatched = blocks.count(block => block is :unmatched(_))
  out.add("blocks: {matched} matched, {ambiguous} ambiguous, {unmatched} unmatched\n")

  width = 2 * "{blocks.size}".size + 1
  for run in runs(blocks, lists_each_block) {
    span = Span {
      start: master.blocks.span(run.start).start,
      end: master.blocks.span(run.end - 1).end,
    }

    (word, detail) = match blocks[run.start] {
      :matched => ("matched  ", "")
      :ambiguous => ("ambiguous", "")
      :unmatched(channels) => ("unmatched", " on {channel_list(channels)}")
    }

    numbers = range(run.start + 1, run.end).pad_end(width)
    out.add("  {numbers}  {word}  {stretch(span, master.rate)}{detail}\n")
  }
}

// Divides the blocks into runs that each have one status.
fn runs(blocks: [Status], lists_each_block: Bool) -> List<Span> {
  // The runs cover every block once, in order.
  claim if blocks.size > 0 {
    result.size > 0 and result[0].start == 0 and result[result.size - 1].end == blocks.size
  }

  claim every i in 1..result.size { result[i].start == result[i - 1].end }
  claim every run in result {
    0 <= run.start < run.end <= blocks.size
      and every block in run.start..run.end { blocks[block] == blocks[run.start] }
  }

  var found = List<Span>(), start = 0
  for end in 1..=blocks.size {
    if end == blocks.size or lists_each_block or blocks[end] != blocks[start] {
      found.push(Span { start, end })
      start = end
    }
  }

  found
}

// Lists a set's files, with the set's own channel numbers. One file alone gets no list.
pub fn file_list(audio: Stems) -> Text {
  if not audio.is_set { return "" }
  var lines = "files: {audio.all.size}\n"
  for stem in audio.all {
    channels = channel_range(stem.first_channel, stem.end_channel())
    lines.add("  {name_of(stem)}: {channels}, {frames(stem.layout.frames)}\n")
  }

  lines
}

fn name_of(stem: Stem) -> Text { system.unquoted_line(stem.name).unquoted() }
