# Notes

## Rules that must always hold
1. A copy passes only if it holds every sample of the master, on the same channel and with the same polarity, and nothing else but silence before and after. README.md gives the limits of a checksum.
2. Added leading silence alone is reported as an exact sample offset, and never as damage.
3. A silent or repeating block that matches several offsets never settles alignment.
4. Every master block is listed once, as matched, ambiguous or unmatched.
5. Damage isn't hidden because the same silence or loop is intact somewhere else.
6. Making a card never overwrites a file, and a damaged card is refused, so it can't be blamed on the copy.
7. The time taken grows linearly with the length of the audio, even if it's all silence or loops. It needn't with the number of channels.
8. With integers or 32-bit floats, a copy with one sample changed in value never passes.
9. A WAV with stray bytes after its samples, or a second recording among its chunks, never gets a card, and never passes.
10. Every offset that's reported for a damaged copy was settled by a distinctive block.
11. A set gets the same card, byte for byte, as one file that has the same channels.
12. A set passes only if its files hold every sample of the master, all at one offset. The silence that's supplied after a shorter file never makes up for frames of the master.
13. Unused tracks after a good copy's channels never change its verdict or its offset. An unused track is a silent one.
14. A copy whose only fault is dropouts has them listed on the channels that have them, and is never said to be moved or inverted, whichever channels sound alike. README.md gives the limits.
15. Passing takes about as long as passing any copy of its size, however long its spare files are.

## Other rules
- Only the samples count, and not their container. WAV, RF64 and headerless files are read. AIFF, CAF and FLAC have to be converted first.
- Silence that's added at the end passes, and is reported, as leading silence is.
- If every block is silent or repeating, as in a test tone, the piece as a whole may settle the offset: if it's all there, with only silence around it, it fits at just one. Such a copy doesn't count as damaged in rule 10, even if it differs by its routes, its rate, its file or sound on a spare channel. Otherwise no offset is reported.
- If no offset is settled, every block is checked at one offset, with each channel on one route. That's 0, or where the first sounds line up, or the last if the copy's is later: the first of these that shows the least damage. A tie goes to one with nothing moved or inverted. But a copy of the master's length stays at 0, if every channel that another offset finds has some sound in place there. It isn't reported. If none of the three is right, as on one side of a slip, intact blocks are listed as unmatched.
- Samples count by their value, so a copy that was only widened, as from 16 bits to 24 or to float, passes. Negative zero is silence, and dither isn't.
- An infinity or a NaN counts by its sign and its payload, at either width, and never as a finite sample.
- Cards have version 2. One of any other version is refused, with exit code 2.
- A copy with another sample rate or too few channels differs, but is still compared. Metadata, including the speaker mask, is ignored.
- A copy's channels after the master's last are spare. If those before them have the whole piece, on any routes, with just silence around it, the copy is reported as any whole copy is, with `spare: channels 5-8` or `spare: channel 3` in place of the `channels:` line. It passes on the same terms, provided that the spare channels are silent. If their sound, even hiss or timecode, is all that's wrong, it differs and keeps its `channels:` line. Its `start` and `end` lines take no account of sound on them.
- Any other copy with more channels, as when it's damaged or its piece was moved to later channels, is searched on all of them, has the `channels:` line, and differs.
- A file that ends before its header says, or in the middle of a frame, is refused as a master. As a copy it's compared as far as it goes, and differs.
- A plain WAV whose data length is 0xffffffff runs to its end. It counts as cut short if it ends in a pad byte that isn't a whole frame, and so does one with any other length that's too large. A length of 0 is no placeholder.
- A whole chunk whose name begins `ID3` or `TAG` is a chunk, so what follows it is checked too. But a last 128 bytes that begin `TAG` are always a tag, since one with a very short title reads like a chunk.
- A chunk after the samples that's named `RIFF`, `RF64`, `BW64` or `data` is stray, whatever it holds, even if it starts in place of a pad byte. A whole WAV that's a chunk before the samples counts as stray too, with the same words. Those names inside another chunk or a tag count for nothing.
- A tag may follow a WAV's last chunk with no pad byte between them.
- A master with stray bytes is refused for those, even if it's also cut short or empty.
- An empty master, a pipe, a file that changes while it's read, and a plain WAV over 4 GiB whose header claims to give its length are refused.
- If `card`, `verify` or `--help` can't print its result, it says so on standard error and exits with 2. A card that was saved stays.
- The last block overlaps the one before it, so damage in the overlap shows in both. A master that's shorter than a block is one block.
- A block has to lie wholly inside the copy, so trimming silence from either end leaves that end's blocks unmatched.
- If the master is silent throughout, all added silence counts as leading, up to the end of the longest file that has any of the piece's channels.
- A block that repeats in the master never settles an offset, even if the copy has just one of it. The same sound on several channels at once does settle one.
- Between two settled offsets, the blocks are checked at the first up to some point, and at the second from there on. That's the latest point that shows the least damage, and it isn't reported. So damage there may be listed as far from its true place as the slip is long. Silence or a loop that was cut out may show only in the slip's line, as may damage that could lie in added frames.
- Channels are taken to slip together unless one block shows them at different offsets. That doesn't count if they're the offsets just before and after a slip that could be in that block, no block beside it is lost, and the channels disagree nowhere else.
- When channels have parted into groups, one that settles no offset anywhere goes with the group whose offsets leave the fewest of its blocks unmatched. A tie goes to the group with the most channels that do settle one, or the first such. If that group isn't in the tie, one that could have the channel in its own place comes first, and then the larger.
- If channels are at different offsets, `start` and `end` go by one of them. Sound that's added just before or after another may not be mentioned.
- Channels that are identical, or opposite, are taken to be in their own places, and so is a silent one, unless another channel has moved there. One that has moved is taken to be upright if it can be, and stays on the channel that it moved to, even if another has the same sound with less damage.
- A silent or repeating channel is only followed through a move partway if a distinctive one has moved too, and another channel is intact in its old place. Otherwise it's unmatched on one side of the move, and a loop keeps its own place if any of its sound is there. A repeating stretch of a channel may be on the route of the distinctive blocks before it or after it, or in its own place if it comes before them all.
- In each block, a channel of the copy serves just one of the master, even if two turn up on it at different offsets. One that's in its own place comes first, and the other is unmatched.

### Sets
- Several files, or a folder, are a set, even if the folder has one file. Files and folders may be mixed. The set's channels are its files', in order, and all start together. Files may differ in channel count and sample format, and `--raw`, `--channels` and `--rate` describe each.
- A folder stands for the files directly in it whose names end `.wav`, in any case, and don't begin with a dot. A folder with such a name is left out, but a pipe or a broken link is refused, so that no stem goes missing unnoticed.
- A link in a folder that leads out of it is refused, with its name, since the command may only read what its arguments name. Giving the files themselves as arguments works.
- Those names are sorted byte by byte, except that where both have a run of digits, the smaller number comes first, however long it is. Names that tie from start to end go by bytes alone, so the order is `01a`, `1a`, `01b`.
- These are refused by name, with exit code 2: a file that would be refused on its own, a folder with no such files, any folder with `--raw`, the same file twice by whatever name, the file that takes a set past 65,535 channels, and a master's first file whose rate or number of frames isn't the first file's. That last is only looked for if there's none of the others.
- A copy's files may differ in length. The set gets the report of the one file that has the same channels, with silence after the shorter ones, and then a list of its files. That list also follows `card`'s summary.
- In that report, `file: NAME:` lines replace the `file:` and `sample rate:` lines, and each makes the copy differ. They go file by file: cut short, stray bytes, another rate, and ends early.
- A file is only said to end early if that one file would have the whole piece, on any routes, with just silence around it. A set with too few channels never does.
- A file with only spare channels may have any length, and never ends early. Its other `file:` lines still make the copy differ. If it's the longest, it gives the set its length, so it may add to the `end` line.
- A set that's silent throughout differs if the files with the piece's channels differ in length. The piece ends where the longest of them does, and the others end early.
- NAME is as it was given, or else the folder, one slash and the name. It's escaped as in an error message, so that it stays on one line.
