# Notes

## Rules that must always hold
README.md gives their limits.

1. A copy passes only if its files hold every sample of the master, all at one offset, on the same channel and with the same polarity, and nothing else but silence. With integers or 32-bit floats, one sample that's changed in value always fails it. The silence that's supplied after a shorter file never makes up for frames of the master.
2. Added leading silence alone is reported as an exact sample offset, and never as damage.
3. Silent tracks after a good copy's channels never change its verdict or its offset.
4. A silent or repeating block that matches several offsets never settles alignment. Unless the whole piece is there with only silence around it, every offset that's reported was settled by a distinctive block.
5. Every master block is listed once, as matched, ambiguous or unmatched.
6. Damage isn't hidden because the same silence, loop or sound is intact somewhere else. A copy whose only fault is dropouts has them listed on the channels that have them, and is never said to be moved or inverted.
7. A WAV with stray bytes after its samples, or a second recording among its chunks, never gets a card, and never passes.
8. A set gets the same card, byte for byte, as one file that has the same channels.
9. Making a card never overwrites a file, and a damaged card is refused, so it can't be blamed on the copy.
10. The time taken grows linearly with the length of the audio, even if it's all silence or loops. It needn't with the number of channels. Passing takes about as long as passing any copy of its size, however long its spare files are.

## Other rules

### Files and samples
- Negative zero is silence. An infinity or a NaN counts by its sign and its payload, at either width, and never as a finite sample.
- Cards have version 2. One of any other version is refused, with exit code 2.
- An empty master, a pipe, a file that changes while it's read, and a plain WAV over 4 GiB whose header claims to give its length are refused.
- A plain WAV whose data length is 0xffffffff runs to its end, and is cut short if it ends in a pad byte that isn't a whole frame. A length of 0 is no placeholder.
- A whole chunk whose name begins `ID3` or `TAG` is a chunk, so what follows it is checked too. But a last 128 bytes that begin `TAG` are always a tag, since one with a very short title reads like a chunk. A tag may follow the last chunk with no pad byte between them.
- A second recording after the samples is stray whatever it holds, even if it starts in place of a pad byte. So is a whole WAV that's a chunk before the samples, with the same words.
- A master with stray bytes is refused for those, even if it's also cut short or empty.
- If a result can't be printed, the command says so on standard error. A card that was saved stays.

### Blocks and offsets
- The last block overlaps the one before it, so damage in the overlap shows in both. A master that's shorter than a block is one block.
- A block has to lie wholly inside the copy, so trimming silence from either end leaves that end's blocks unmatched.
- A block that repeats in the master never settles an offset, even if the copy has just one of it. The same sound on several channels at once does settle one.
- A piece that's all there, with only silence around it, fits at just one offset. That's reported even if every block repeats, and the copy differs by its routes, its rate, its file or sound on a spare channel.
- If the master is silent throughout, all added silence counts as leading, up to the end of the longest file that has any of the piece's channels. Any shorter file with some of them ends early.
- If no offset is settled, up to three are tried in turn, with each channel on one route: 0, where the first sounds line up, and where the last do, if the copy's is later. A later one wins if it shows less damage, or as much but with nothing moved or inverted where the earlier had something. In a copy of the master's length it can't win against 0, if that has nothing moved or inverted, and has some sound of every channel that the later one finds.
- Between two settled offsets, the blocks are checked at the first up to some point, and at the second from there on. That's the latest point that shows the least damage, and it isn't reported. So damage there may be listed as far from its true place as the slip is long. Silence or a loop that was cut out may show only in the slip's line, as may damage that could lie in added frames.
- Channels are taken to slip together unless one block shows them at different offsets. That doesn't count if they're the offsets just before and after a slip that could be in that block, no block beside it is lost, and the channels disagree nowhere else.
- If several groups suit a channel that settles no offset equally well, it goes with the group that has the most channels that do settle one, or the first such. If that group isn't in the tie, one that could have the channel in its own place comes first, and then the larger.

### Routes
- A silent channel is taken to be in its own place, as an identical or opposite one is, unless another has moved there. One that has moved is taken to be upright if it can be, and stays on the channel that it moved to, even if another has the same sound with less damage.
- A silent or repeating channel is only followed through a move partway if a distinctive one has moved too, and another channel is intact in its old place. Otherwise it's unmatched on one side of the move, and a loop keeps its own place if any of its sound is there. A repeating stretch of a channel may be on the route of the distinctive blocks before it or after it, or in its own place if it comes before them all.
- If two channels turn up on one channel of the copy in a block, at different offsets, one that's in its own place comes first, and the other is unmatched.

### Sets and spare channels
- A folder is a set even if it has one file. A folder inside it is left out, whatever its name, but a pipe or a broken link that's named like a stem is refused, so that none goes missing unnoticed.
- A number in a name sorts by its size however long it is. Names that tie from start to end go by bytes alone, so the order is `01a`, `1a`, `01b`.
- A refusal names the file that takes a set past 65,535 channels, or a master's first file whose rate or length isn't the first file's. That last is only looked for if nothing else is wrong.
- A set's `file: NAME:` lines replace the `file:` and `sample rate:` lines. They go file by file: cut short, stray bytes, another rate, and ends early. No file ends early in a set with too few channels.
- NAME is as it was given, or else the folder, one slash and the name. It's escaped as in an error message, so that it stays on one line.
- A whole copy's `start` and `end` lines take no account of sound on its spare channels. But if a spare file is the longest, it gives the set its length, so it may add to the `end` line. A copy that isn't whole is searched on all of its channels, spare ones included.
