# soundproof

soundproof checks that a copy of a multichannel piece is sample-exact, without the master at hand. You make a small card of checksums from the master, and send it along with the piece. If the copy differs, the card shows how: added silence, channel order, inverted polarity, slips and stretches that no longer match.

## Making a card and checking a copy
Build the program with `stet release -o out/soundproof`, and put `out` on your PATH. Run the first of these commands where the master is, and the second where the copy is.

    soundproof card master.wav -o piece.card
    soundproof verify piece.card copy.wav

`verify` exits with 0 if the copy is the master with at most silence around it, with 1 if it differs, and with 2 if it couldn't tell, as when the card is damaged. Before you rely on a report, read [Limits](#limits).

You can try this example in an empty folder. It makes ten seconds of noise, and a copy with 1000 frames of leading silence and one frame dropped. A frame is one sample of each channel. These files have no header, so the options describe their samples.

    head -c 1920000 /dev/urandom > master.raw
    soundproof card master.raw -o noise.card --raw s16 --channels 2 --rate 48000
    { head -c 4000 /dev/zero; head -c 800000 master.raw; tail -c +800005 master.raw; } > copy.raw
    soundproof verify noise.card copy.raw --raw s16 --channels 2 --rate 48000

The last command prints:

    verdict: differs
    offset: +1000
    start: 1000 frames of silence added
    channel order: 1 2
    polarity: unchanged
    slip: 1 frame dropped within frames 196608-212991 (0:04.096-0:04.437); the offset is then +999
    blocks: 29 matched, 0 ambiguous, 1 unmatched
      1-12   matched    frames 0-196607 (0:00.000-0:04.096)
      13     unmatched  frames 196608-212991 (0:04.096-0:04.437) on channels 1-2
      14-30  matched    frames 212992-479999 (0:04.437-0:10.000)

## Reading a report
The offset is how many frames later the piece is in the copy, and a slip is a change of offset. The `start` and `end` lines say what was added or is missing at either end. Positions and channel numbers are the master's. Frames count from 0, and blocks and channels from 1.

`channel order` gives the copy's channel for each master channel in turn, or `?` for one that wasn't found. A `reroute` line says that a channel moved, or changed polarity, partway through.

The master is checked in blocks of 16,384 frames. `card --block N` with a smaller N locates faults more closely, and makes a larger card. `verify --each-block` gives each block its own line. A block is distinctive if it fits at just one offset, and only such a block can settle the offset of a damaged copy.

| A block that's | means that |
|-|-|
| matched | every channel is intact, and the block fits at just one offset |
| ambiguous | it's silent or repeating, so it settles nothing. It's intact at the offset of the blocks around it, or at the one that's tried if none was settled |
| unmatched | the channels named aren't intact where the block belongs |

If no offset is settled, as in a damaged test tone, all of the blocks are checked together at one offset, which isn't reported. The report then gives the copy's length if that differs, and the channel order and polarity `as tried` if the blocks were found moved or inverted.

### Channels that sound alike
A channel stays where it was, at first upright in its own place, until the copy shows that it's somewhere else. What it lost there is unmatched.

The same sound on another channel doesn't show that, if it belongs there too, or if the two have ever had it at once. So dropouts are listed on the channels that have them, in dual mono, in a line-up tone, and in a mono piece that was recorded in stereo. A swap, a move or an inversion is reported when a channel's sound is missing from its place and turns up where nothing else explains it, or when another channel takes its place.

## The files that it reads
The program reads WAV and RF64 files with 8 to 32-bit integer samples, or 32 or 64-bit floats. For headerless samples, give `--raw`, `--channels` and `--rate`. AIFF, CAF and FLAC files have to be converted first.

Samples count by their value, so a copy that was only widened, as from 16 bits to 24 or to float, passes. Metadata, including the speaker mask, is ignored. A copy with another sample rate or too few channels differs, but is still compared.

`card` refuses a master that's cut short or has stray bytes. Such a copy is compared as far as both its header and its bytes go, and differs.

- A file is cut short if it ends before its header says, or in the middle of a frame.
- Stray bytes may be sound that the header left out. After a WAV's samples there may be whole chunks, each with a name of four printable characters and a length that fits in the file. What's then left has to be nothing, all zero bytes, or a tag that begins `ID3` or `TAG`. Anything else is stray. So is a chunk named `RIFF`, `RF64`, `BW64` or `data`, which is a second recording, as when two files were joined.

### Sets
A piece that's kept as several files, such as one for each speaker, gets one card. Give the files in order, or a folder, or a mix of both.

    soundproof card MASTER... -o CARD
    soundproof verify CARD AUDIO...

The set's channels are its files' channels, in order, and all start together. Files may differ in channel count and sample format, and `--raw`, `--channels` and `--rate` describe each. The card is the one that a single file with those channels gets, so any card checks either a set or one file.

A folder stands for the files directly in it whose names end `.wav`, in any case, and don't begin with a dot. They're sorted byte by byte, but with numbers by their size, so `2.wav` comes before `10.wav`. Both commands end with a list of the files, so that you can check the order. This makes three stems, and a copy in which two are swapped and one is late:

    for name in left right centre; do head -c 192000 /dev/urandom > $name.raw; done
    soundproof card left.raw right.raw centre.raw -o stems.card --raw s16 --channels 1 --rate 48000
    { head -c 960 /dev/zero; cat centre.raw; } > late.raw
    soundproof verify stems.card right.raw left.raw late.raw --raw s16 --channels 1 --rate 48000

The last command prints:

    verdict: differs
    offset: 0 on channels 1-2
    offset: +480 on channel 3
    channel order: 2 1 3 (changed)
    polarity: unchanged
    blocks: 6 matched, 0 ambiguous, 0 unmatched
      1-6  matched    frames 0-95999 (0:00.000-0:02.000)
    files: 3
      right.raw: channel 1, 96000 frames
      left.raw: channel 2, 96000 frames
      late.raw: channel 3, 96480 frames

The list has the set's own channel numbers. A master's files must all have one rate and one length. A copy's may differ in length, and are compared as one file with silence after the shorter ones. A `file: NAME:` line says that a file is cut short, has stray bytes, has another rate, or ends before a piece that's otherwise whole. Each makes the copy differ.

A set is refused if it has a file that would be refused alone, the same file twice or more than 65,535 channels. So is a folder that has no WAV files, has a link to a stem outside it, or is given with `--raw`. The message names the file or the folder, and the exit code is 2.

### Spare channels
A four-channel piece that goes through an eight-track recorder comes back with eight channels. Those after the master's last are spare. If the channels before them have the whole piece, with just silence around it, the copy is reported as any whole copy is, with one more line:

    verdict: sample-exact
    spare: channels 5-8
    offset: +1000

It gets its offset even if it's all tone, and still differs if its order, polarity or rate has changed. In a set, a file with only spare channels may have any length, and never ends early. Its other `file:` lines still count.

To pass, the spare channels have to be silent, since a pass means that the copy holds nothing but the master and silence. If sound on a spare channel is all that's wrong, the copy differs, and has a line such as `channels: 8, but the master has 4` in place of `spare:`. A copy with another number of channels also has that line if it's damaged, has too few, or has the piece on later channels.

## How it works
Each block of each channel has a position-weighted sum modulo 2^61 - 1, which takes 8 bytes on the card. Inverting a block negates its sum. The card also says which blocks repeat within the master.

`verify` first tries the one offset at which the whole piece could fit. If that fails, it rolls the sum over every offset of every channel. Blocks that turn up at just one offset settle the alignment, and the rest are checked at the offset carried from those.

For an hour of 8 channels at 24 bits and 48 kHz (4.1 GB, already in memory), the card is 675 KB. On four cores it takes about 2 s to make the card or to search a damaged copy, and under 1 s to pass a good one, in about 20 MB. Passing takes as long if some of those channels are spare.

A set passes in about the time that its bytes call for, however its files differ in length.

In the source, start at src/compare.stet, which leads to each step of a comparison. src/scenes/ tests the commands on a simulated machine, src/model/ tests whole comparisons against the samples themselves, and test/ runs the built program at full size. NOTES.md has the finer rules.

## What's proved
These hold for one file or a set, provided that the command finishes and no file changes while it's read. A set's samples are those of its files side by side, with silence after the shorter ones. A copy "has" a block if some stretch of it has that block's sum, since that's all that a card can tell.

The proofs cover what the comparison finds. Of what's then printed, they cover just the verdict, and the offset of a copy that passes.

- **Sums.** The batched sum and the rolling sum both equal the sum as it's defined, for any block size and number of channels.
- **Samples.** Two samples count as the same exactly if they have the same value, provided that each is an integer or a 32-bit float. Widening one to a 64-bit float never changes what it counts as. At any width, two samples that differ by a factor that's a power of two never count as the same. No float but zero counts as silence, and no infinity or NaN counts as an integer sample.
- **Cards.** Every frame of the master is in a block. A card has each block's sum, and where the sound starts and ends. It marks a block as repeating exactly if its sum, or the inverse, is at another offset in the master or the silence around it. So it marks every silent block. A card reads back as it was saved. None is saved for a master that was found to have stray bytes.
- **Passing.** `verify` exits with 0, and says `sample-exact`, exactly when all of these hold:
  - The copy has every block at one offset, each on its own channel and not inverted.
  - Its sound starts and ends where the master's does, with only silence around it.
  - A file with only spare channels is silent. Other spare channels are silent around the piece, and have the sum of silence in each of its blocks.
  - Every file has the master's rate, and wasn't found to be cut short or to have stray bytes.
  - Every file with any of the piece's channels lasts until the piece ends.
- **One changed sample.** A copy with just one of the piece's samples changed in value never passes, unless a 64-bit float makes the two values twins (see Limits). That's proved for a copy of the master's length. With silence added as well, it's only tested.
- **Sets.** If a set passes, each file has every block of its channels, apart from spare ones, within its own frames, all at one offset, so supplied silence stands in for nothing. A set only gets a card if its files have one rate and one length. That card has the same sums, and the same start and end of the sound, as that of one file with the same channels.
- **Leading silence.** A copy that only adds leading silence, the same to each file, passes, its report gives that length as the offset, and it has no unmatched block, slip or reroute.
- **Unused tracks.** A copy that passes with no spare channels still passes, at the same offset, when silent ones are added after its own. They may be in its last file, or in further files of any length that have the master's rate, aren't cut short and have no stray bytes.
- **Alignment.** The search misses no stretch that has one of the card's sums, and reports none that isn't there. A block settles an offset exactly if the card doesn't mark it as repeating, and the copy has it at just that offset. Unless the whole piece is there with only silence around it, every offset that's reported, before or after a slip, was settled by some block. If no block settles one, none is reported.
- **Blocks.** Every block gets just one status: matched, ambiguous or unmatched. One that isn't unmatched is matched if it settles an offset, and otherwise ambiguous. When the whole piece is there, it's ambiguous just if the card marks all of its channels as repeating.
- **Damage.** If a block isn't unmatched on a channel, the copy has that sound, upright or inverted, at an offset that some block settled. If none was settled, all such blocks are at one offset. Within a block, no channel of the copy stands in for two of the master. Which channel of the copy has to have it is only tested.
- **Files.** No WAV header or card can crash its parser, and a card with a wrong CRC is refused. `verify` only reads files, and `card` only writes by a call that refuses an existing name, and only succeeds if that call did. If either, or `--help`, can't print its result, the exit code is 2.

## What's only tested
Tests cover the following, and proofs don't.

- That a header is read rightly, and that stray bytes are found. The proofs take those, the format and the position of the samples as given. So too reading a card's bytes from its file.
- That a set's card is the same as one file's in every byte, and that its report is the same apart from the lines about files.
- Which files the arguments stand for, in what order, and that none is there twice. The proofs start from the files that were opened.
- That an inverted float counts as the opposite of the upright one.
- That intact blocks of a damaged copy aren't listed as unmatched.
- That each block is checked at its own offset, or the nearest settled one before or after it among the channels that slip together. That's proved of one step, but not of the whole comparison.
- The channel order, polarity and reroutes of a copy that differs, and so the rule for channels that sound alike.
- That each channel of a damaged copy gets the right offset, and that slips are neither left out nor made up. So too which channels slip together, which group a silent or repeating channel goes with, the frames that a slip is put in, and that the blocks in those frames change offset just once.
- With no settled offset: which offset is tried, and that each channel keeps one route.
- That a copy is recognized as whole if its channels were exchanged or inverted, or if it has sound on a spare one.
- The rest of what's printed, including the list of blocks and the `spare:` and `channels:` lines.
- Linear time, on long silence and loops, and that a set passes in a time that fits its size. The other figures for sets were measured by hand.

Whole comparisons are tested against a model that compares the samples themselves, on generated transfers. That no file changes while it's read is checked on each run, by its size and its time of modification.

## Limits

### What can go unnoticed
- A card guards against accidents, and not forgery. Two different blocks have the same sum by chance about once in 10^18.
- A 64-bit float has more bits than a sum does, so it has up to 15 twins that count as the same. They have its sign and are less than a factor of two from it, and it takes a change to several bytes to reach one.
- A header that understates its length goes unnoticed if the sound beyond it is all zero bytes, is just one byte in place of the pad, or happens to read as whole chunks or to begin like a tag.
- Nothing inside a later chunk, or after the start of a tag, is checked. So a file that was joined on after a tag goes unnoticed: `cat tagged.wav other.wav` passes if the first ends in an `ID3` or `TAG` tag that isn't a chunk.
- A folder's `.bwf` and `.rf64` files are left out, and only the list of files shows it. Give such files by name.
- A header or a chunk can be taken for sound, and a true copy then differs. That happens to a WAV's header if it's read with `--raw`, and to the closing chunks of a plain WAV whose data length is 0xffffffff.

### Good files that are refused, or that differ
- Hiss, dither or timecode on a spare channel fails a perfect copy. Only the `channels:` line shows it, and no line says that sound is the reason.
- A broken chunk or another kind of tag counts as stray bytes. So does a chunk that follows an odd number of bytes of samples with no pad byte, as in some 24-bit mono files.
- A WAV that declares 24 bits, in samples of 4 bytes, is refused as having a damaged `fmt` chunk.
- Two stems that are hard links to one file are refused as the same file twice, even if they're silent spares.
- A link that leads out of a folder is refused with `access is denied`, after advice that's meant for a programmer. Give the files by name instead.

### Offsets and slips that can mislead
These are all in the report of a copy that differs anyway, as are those under the next heading.

- A change of gain, dither or resampling leaves nothing that matches.
- With no settled offset, the blocks show how much is damaged, but the copy may have other explanations. A tone whose start is muted is also a tone that's late and has lost its end, and one that's half a period late can look inverted. If the offset that's tried is wrong, as on one side of a slip, intact blocks are listed as unmatched.
- Slips with no distinctive block between them are reported as their total. One before the first distinctive block, or after the last, shows as unmatched blocks and a different start or end. So a slip inside a line-up tone gets no `slip` line, and the intact tone before it is unmatched.
- Channels that are delayed copies of each other settle no offset once the copy is damaged, so its slips aren't found and intact blocks are unmatched. The same goes for a copy that has a delayed feed of the piece on spare channels, which may be reported as a move, or that has the piece twice.
- A late stem that's a tone, or the twin of another stem, is listed as unmatched, and gets no offset of its own. So is one of two identical channels that slips alone.
- Channels that take turns, at different delays, look like a series of slips. Whether a late stem is called late or slipped can then depend on the order of the stems.
- If channels are at different offsets, `start` and `end` go by one of them. Sound that was added just before or after another, such as noise before a late stem, may not be mentioned.
- A channel with no distinctive block near a slip is taken to keep in step with others. One that has none anywhere, such as a drone, goes with the group of channels whose offsets leave the fewest of its blocks unmatched. If no distinctive channel kept in step with it, it shares the offset and slips of one that didn't, and its intact blocks may be listed as unmatched. The same can happen to a channel that has distinctive blocks, but none that shows it apart from one that slipped or was delayed alone.
- Damage can leave an exact look-alike of a block that it destroyed, if that was nearly silent or at the edge of a loop. That adds a pair of slips or reroutes, or a stray offset for a lost channel. A dropout does so if it takes a whole number of half periods from the start or end of a tone that borders on silence, since a card can't tell it from a cut.

### Channel order and polarity that can mislead
- The most negative integer sample can't be inverted exactly, so its block is unmatched. An inverted channel that clips in every block isn't found at all, and the report says `polarity: unchanged`.
- Identical channels that were swapped look untouched, and opposite ones look inverted.
- A move to a channel that had been doubling it is listed as damage. But a double that's never intact in the same block as the original passes for a move, as does any channel that has the sound when none of it is in its own place.
- An opening that fits either way, such as one tone on both of two swapped channels, goes with what follows it.
- A loop can't show a change partway by itself. A test tone that's inverted halfway through is upright, and its second half is unmatched.
- Silence shows no route. `channel order at first` gives where each channel is first heard, so one that enters late may be listed in another's place, as in `1 1`.
- Channels that hold the same loop, and were both moved and delayed differently, can be taken for each other, and then show more damage than they have.

### Time, memory and open files
- Making a set's card, or searching it if it's damaged, takes up to twice as long as for one file if it has 8 mono files, and up to 2.6 times with 256. Each file adds about 30 KB of memory. That search reads every channel for as long as the longest file lasts.
- A copy that differs may be read once more for each group of channels that's at its own offset. Five seconds of 128 channels, each delayed differently, take about 1 s. Two minutes of 64 such stems that are mostly silent take about 50 times as long as they would to pass.
- With very many channels, a copy that differs can take time that grows with the square of their number. Routing 16,000 damaged tones takes several seconds, however short they are. One case grows faster: hundreds of groups, together with hundreds of channels that hold the same loop and are damaged or moved. With 256 of each, that adds up to a second for each block.
- All of a set's files are open at once, so the system's hard limit (`ulimit -Hn`) has to allow for them, and about twenty more. With too few, the command says so and exits with 2. But just short of enough, it may abort with exit code 102 and a message about memory.
