# soundproof

Checks that a copy of a multichannel piece is sample-exact, without the master at hand. Make a small card of checksums from the master and send it along. If the copy differs, the card shows how: added silence, channel order, inverted polarity, slips and stretches that no longer match.

Build it with `stet release -o out/soundproof`, and put `out` on your PATH.

    soundproof card master.wav -o piece.card
    soundproof verify piece.card copy.wav

It reads WAV and RF64 files with 8 to 32-bit integer samples, or 32 or 64-bit floats. For headerless samples, give `--raw`, `--channels` and `--rate`. `verify` exits with 0 if the copy is the master with at most silence around it, 1 if it differs, and 2 if it couldn't tell, as when the card is damaged.

## An example
This makes ten seconds of noise, and a copy with 1000 frames of leading silence and one frame dropped. A frame is one sample of each channel.

    raw='--raw s16 --channels 2 --rate 48000'
    head -c 1920000 /dev/urandom > master.raw
    soundproof card master.raw -o noise.card $raw
    { head -c 4000 /dev/zero; head -c 800000 master.raw; tail -c +800005 master.raw; } > copy.raw
    soundproof verify noise.card copy.raw $raw

The last command prints:

    verdict: differs
    offset: +1000
    start: 1000 frames of silence added
    channel order: 1 2
    polarity: unchanged
    slip: 1 frame dropped within frames 196608-212991 (0:04.096-0:04.437); the offset is then +999
    blocks: 29 matched, 0 ambiguous, 1 unmatched
      1-12   matched    frames 0-196607 (0:00.000-0:04.096)
      13     unmatched  frames 196608-212991 (0:04.096-0:04.437) on channels 1-2
      14-30  matched    frames 212992-479999 (0:04.437-0:10.000)

Positions and channel numbers are the master's. Frames count from 0, and blocks and channels from 1. `channel order` gives the copy's channel for each master channel in turn, or `?` for one that wasn't found. A `reroute` line says that a channel moved, or changed polarity, partway through.

| A block that's | means that |
|-|-|
| matched | every channel is intact, and the block fits at just one offset |
| ambiguous | it's silent or repeating, so it settles nothing. It's intact at the offset of the blocks around it |
| unmatched | the channels named aren't intact where the block belongs |

If no offset is settled, as in a damaged test tone, all of the blocks are checked together at one offset, which isn't reported. They then show how much is damaged, but the same copy may have other explanations: a tone whose start is muted is also a tone that's late and has lost its end.

`verify --each-block` gives each block its own line. Blocks have 16,384 frames. `card --block N` with a smaller N locates faults more closely, and makes a larger card.

## How it works
Each block of each channel has a position-weighted sum modulo 2^61 - 1, which takes 8 bytes on the card. Inverting a block negates its sum. The card also says which blocks repeat within the master.

`verify` first tries the one offset at which the whole piece could fit. If that fails, it rolls the sum over every offset of every channel. Blocks that turn up at just one offset settle the alignment, and the rest are checked at the offset carried from those.

For an hour of 8 channels at 24 bits and 48 kHz (4.1 GB, already in memory), the card is 675 KB. On four cores it takes about 2 s to make the card or to search a damaged copy, and under 1 s to pass a good one, in about 20 MB.

## What's proved
- Every frame of the master is in a block, every block gets a status, and the runs that are listed cover each block once.
- Channels are accepted as whole only if each block of each has its sum, on a copy channel of its own. A copy with the master's own sums is always accepted, with nothing moved or inverted.
- A copy passes only if it was found whole, with no channel moved or inverted, at the same rate, in a file that isn't cut short.
- If all of the sound comes later by the length that was added, that length is the offset tried. A copy that's found whole has no unmatched block.
- A block that the card or the search marks as being at several offsets settles none. Tracks take their offsets only from blocks that settled one, and a slip is only seen between two such blocks.
- The formula for rolling a sum is right for any block size, and one step of it is reduced exactly.
- No WAV header or card can crash its parser, and a card with a wrong CRC is refused.
- `verify` only reads files, and `card` only writes by a call that refuses an existing name.

## What's only tested
Decoding samples, summing blocks, finding where the sound starts and ends, the search and its marking of repeats, placing blocks on channels, the report's words, and the code that joins the proved steps. Whole comparisons are tested against a model that compares the samples themselves, on generated transfers. Linear time is tested on long silence and loops.

## What a card can't do
- It guards against accidents, and not forgery. Two different blocks have the same sum by chance about once in 10^18, and a float that's multiplied by exactly 2^61 counts as unchanged.
- A change of gain, dither or resampling leaves nothing that matches. Inverting the most negative integer sample can't be exact either, so its block is unmatched.
- Slips with no distinctive block between them are reported as their total. One in the first or last block shows as an unmatched block and a different start or end.
- Damage can leave an exact look-alike of a nearly silent block that it destroyed. That adds a pair of slips or reroutes to the report of a copy that differs anyway.
