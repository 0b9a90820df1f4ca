// soundproof card MASTER... -o CARD
// soundproof verify CARD AUDIO...
import cli
import io
import system
import ./card { Frames }
import ./card_file
import ./compare
import ./folders
import ./layout { Channels, Format, Rate }
import ./recording { Source }
import ./report
import ./samples { Encoding }
import ./signal { Signal }
import ./stems { Unusable }

// Checks that a copy of a piece is sample-exact, against a small card made from its master. Either
// may be one file, several files or a folder of WAV files.
data Options {
  command: Command,
  raw: Encoding?,       // the audio has no header, and these little-endian samples
  channels: Channels?,  // with --raw, the number of channels
  rate: Rate?,          // with --raw, the frames in a second
}
  where (raw is none) == (channels is none) and (raw is none) == (rate is none),
    "--raw, --channels and --rate go together"

type Command =
  | card(master: Audio, CardOptions)                     // make a master's card
  | verify(card: cli.File, audio: Audio, VerifyOptions)  // compare a copy with a card

type Audio = List<cli.File> where it.size > 0

data CardOptions {
  out: cli.File,           // where to save the card, which mustn't exist yet
  block: Frames = 16_384,  // the frames in a block
}

data VerifyOptions {
  each_block: Bool,  // list each block on a line of its own
}

Options is cli.Cli { command as "COMMAND", raw as "--raw" }
CardOptions is cli.Cli { out as "-o --out CARD" }

const exit_differs = 1
const exit_trouble = 2

fn Options.raw_format(self) -> Format? {
  Format { encoding: try @raw, channels: try @channels, rate: try @rate }
}

fn open_audio(given: Audio, raw: Format?) -> recording.Recording {
  var sources = List<Source>(), is_set = given.size > 1
  for file in given {
    source = Source { name: file.text(), path: file.path() }
    if not folders.is_folder(source.path) {
      sources.push(source)
    } else if raw is none {
      sources.append(folders.wav_files(source))
      is_set = true
    } else {
      fail Unusable { name: source.name, reason: "it's a folder, so it can't be read with --raw" }
    }
  }

  recording.open(sources, is_set, raw)
}

fn make_card(given: Audio, raw: Format?, options: CardOptions) -> u8 {
  // No existing file can be replaced.
  claim never uses files except [files.read, io.save_new]

  // What's saved is the card that was made from the master.
  claim before io.save_new(_, saved, _) {
    any open_audio(opened, _) returned master {
      opened == given and any card.make(from, _) returned made {
        identical(from, master) and card_file.spells(saved, made)
      }
    }
  }

  // A master with stray bytes never gets one.
  claim before io.save_new(_, _, _) {
    every open_audio(_, _) returned master {
      every stem in master.stems.all { not stem.layout.has_stray_bytes }
    }
  }

  // It only succeeds once the card is saved.
  claim if succeeds { io.save_new returned _ }

  // Saving checks this too, but only after all the work.
  if io.exists(options.out.path()) { fail io.error(options.out.path(), :exists) }

  master = open_audio(given, raw)
  made = master.while_unchanged(() => card.make(master, options.block))
  bytes = card_file.encode(made)
  io.save_new(options.out.path(), bytes)
  io.write_stdout(
    "{made.channels.with_noun("channel", "channels")} at {made.rate} Hz, "
      + "{made.blocks.frames.with_noun("frame", "frames")} in "
      + "{made.blocks.count().with_noun("block", "blocks")}: the card is {bytes.size} bytes\n"
      + report.file_list(master.stems)
  )

  0
}

fn read_card(name: cli.File) -> card.Card {
  var input = io.reader(name.path())

  // Look at the start first, in case this is hours of audio.
  _ = input.fill(card_file.magic.size)
  bytes = if input.buffered().starts_with(card_file.magic) { input.read_all() } else { [] }
  card_file.decode(bytes) catch bad { fail Unusable { name: "{name}", reason: bad.message } }
}

// Whether the verdict on this copy has to be that it's sample-exact, with this offset.
spec fn is_sample_exact(master: card.Card, signal: Signal, offset: Int) -> Bool {
  master.is_exactly_in(signal, offset)
    and master.counts_as_leading(signal, offset)
    and every stem in signal.stems.all {
      is_flawless(master, stem.layout)
        and (stem.first_channel >= master.channels
          or offset + master.blocks.frames <= stem.layout.frames)
    }
}

spec fn is_flawless(master: card.Card, file: layout.Layout) -> Bool {
  file.format.rate == master.rate and not file.is_cut_short and not file.has_stray_bytes
}

// A set only passes if its files hold all of the master, at one offset.
pub proof fn a_pass_has_every_block(master: card.Card, signal: Signal, offset: Int) {
  require is_sample_exact(master, signal, offset)
  claim master.is_in_files(signal, offset)

  card.the_files_hold_the_master(master, signal, offset)
}

// Unused tracks after a good copy's channels never change its verdict or its offset. They may be in
// its last file, or in further files of any length.
pub proof fn unused_tracks_keep_a_pass(
  master: card.Card,
  good: Signal,
  wider: Signal,
  offset: Int,
) {
  require is_sample_exact(master, good, offset), good.channels() == master.channels
  require wider.adds_unused_tracks(good), wider.stems.all.size >= good.stems.all.size
  require every i, stem in wider.stems.all {
    is_flawless(master, stem.layout)
      and if good.stems.all.get(i) is some(kept) {
        stem.first_channel == kept.first_channel and stem.layout.frames == kept.layout.frames
      } else {
        stem.first_channel >= master.channels
      }
  }

  claim is_sample_exact(master, wider, offset)

  card.unused_tracks_leave_it_exact(master, good, wider, offset)

  // So a silent piece stays where it was, however long the spare files are.
  prove wider.stems.frames_on(master.channels) == good.stems.frames_on(master.channels)
}

// Joins what `compare` and `passes` each claim. Without it, proving `verify` takes minutes.
proof fn the_verdict_follows(
  master: card.Card,
  signal: Signal,
  found: compare.Comparison,
  passes: Bool,
) {
  require passes == report.passes(master, signal.stems, found)
  require if found.is_exact(master) {
    found.alignment?.offsets.first() is some(offset)
      and master.is_exactly_in(signal, offset)
      and master.counts_as_leading(signal, offset)
  }

  require every offset: Int {
    if master.is_exactly_in(signal, offset) and master.counts_as_leading(signal, offset) {
      found.is_exact(master) and found.alignment?.offsets.first() == offset
    }
  }

  claim passes == any offset: Int { is_sample_exact(master, signal, offset) }
}

fn verify(card_name: cli.File, given: Audio, raw: Format?, options: VerifyOptions) -> u8 {
  claim never uses files except [files.read]

  // It gives 0 exactly when the copy has the card's master, with at most silence around it.
  claim if succeeds {
    any read_card(name) returned master {
      name == card_name and any open_audio(opened, _) returned audio {
        opened == given and every signal: Signal {
          if audio.holds(signal) {
            (result == 0) == any offset: Int { is_sample_exact(master, signal, offset) }
          }
        }
      }
    }
  }

  // What it prints is the report of the comparison that gave the verdict.
  claim if succeeds {
    any compare.compare(master, audio) returned found {
      io.printed() == report.text(master, audio.stems, found, options.each_block).bytes
        and (result == 0) == report.passes(master, audio.stems, found)
    }
  }

  master = read_card(card_name)
  audio = open_audio(given, raw)
  found = audio.while_unchanged(() => compare.compare(master, audio))
  passes = report.passes(master, audio.stems, found)

  // This step keeps the proof quick.
  prove every signal: Signal {
    if audio.holds(signal) {
      passes == any offset: Int { is_sample_exact(master, signal, offset) }
    }
  } by {
    the_verdict_follows(master, signal, found, passes)
  }

  io.write_stdout(report.text(master, audio.stems, found, options.each_block))
  if passes { 0 } else { exit_differs }
}

fn run() -> u8 {
  options = cli.read<Options>("soundproof", prints_help: false) catch e {
    if e.reason is not :help {
      return io.report(exit_trouble, "soundproof: {e} (see --help)")
    }

    io.write_stdout(e.help.map(line => "{line}\n").join(""))
    return 0
  }

  match options.command {
    :card(master, card_options) => make_card(master, options.raw_format(), card_options)
    :verify(card_name, audio, verify_options) =>
      verify(card_name, audio, options.raw_format(), verify_options)
  }
}

fn main() -> u8 {
  // The verdict is the exit code, and a command that fails never looks like a verdict.
  claim every verify returned code { result == code }
  claim if verify failed _ or make_card failed _ { result == exit_trouble }

  // Output that's lost always gives that code. A plain print would end the program with 101.
  claim never uses Stdout except [io.write_stdout, cli.read]
  claim before cli.read(prints_help: prints) { not prints }
  claim if io.write_stdout failed _ { result == exit_trouble }

  // Only a pass, a card that was made, or a request such as --help gives 0.
  claim if result == 0 {
    verify returned 0 or make_card returned _ or cli.read failed _
  }

  run() catch failure {
    message = match failure {
      io.Error(e) => "{e.unquoted()}"
      Unusable(file) => "{file.name}: {file.reason}"
    }

    io.report(exit_trouble, "soundproof: {system.unquoted_line(message)}")
  }
}
