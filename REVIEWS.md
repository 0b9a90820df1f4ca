# Reviews

## 2027-01-08, at 775f2cd

Three bugs, all in the report of a copy that rightly differs, and all with the same sound on several channels. Nothing crashed. No damaged piece passed, apart from a 64-bit float's twin that was made on purpose, as README.md allows.

### What was tried
- 30,000 generated transfers with known faults (clicks, dropouts, slips, swaps, inversion, spare channels) of noise, loops, silence and doubled channels, and about 40 by hand at the default block size.
- Every sample format, each bit of a WAV header, each byte of a card, files cut short, chunks and tags after the samples, the piece twice, and the piece inside another.
- Links, pipes, odd names, and a file that's truncated, written or replaced while it's read.
- A 5 GiB RF64 file, blocks from 4 frames to the whole piece, and 64 stems. Time grew in line with length, and 60 spare files took no longer to pass than 60 used ones.

### Bugs, worst first
The inputs share this start. `a` and `b` are ten seconds of noise, and `mute FILE S` silences 100 frames at second S.

    raw='--raw s16 --channels 1 --rate 48000'
    head -c 960000 /dev/urandom > a; head -c 960000 /dev/urandom > b
    mute() { dd if=/dev/zero of=$1 bs=200 seek=$(($2 * 480)) count=1 conv=notrunc status=none; }
    part() { dd if=$1 bs=96000 skip=$2 count=$(($3 - $2)) status=none; }

**1. Identical channels that never moved are called swapped, and each gets the other's damage.**

    cp a a2; cp a a3; soundproof card a a2 a3 -o 1.card $raw
    cp a x; mute x 2; cp a y; mute y 5; mute y 8
    soundproof verify 1.card x y a $raw

- Right: `channel order: 1 2 3`, with block 6 unmatched on channel 1, and blocks 15 and 24 on channel 2. NOTES.md says that identical channels are taken to be in their own places, and a swap explains none of the damage.
- Got: `channel order: 2 1 3 (changed)`, with block 6 on channel 2, and blocks 15 and 24 on channel 1.
- One WAV with the same test tone on three channels does it too. With the damage the other way round (`y x a`), the report is right.

**2. Dropouts go unlisted if an extra channel has the same sound, and a move is reported instead.** This is a mono piece that was recorded in stereo, with `x` and `y` from above, so neither channel is intact.

    soundproof card a -o 2.card $raw
    soundproof verify 2.card x y $raw

- Right: `channel order: 1`, block 6 unmatched, and no reroute. SPEC.md asks for the stretches that no longer match, and whichever channel the user keeps has a dropout.
- Got: `30 matched, 0 ambiguous, 0 unmatched`, `channel order at first: 2 (changed)`, and a reroute at frame 229376. Nothing says that any sound was lost.
- A mono test tone, with a dropout on channel 1 and intact on channel 2, also lists 0 unmatched, with `channel order as tried: 2 (changed)`. Rule 5 says that a loop that's intact elsewhere doesn't hide damage.

**3. One swap partway is reported as three.** The master is a stereo pair on both front and rear, and is mono from 7 s to 8 s. The copy's front pair is swapped from 6 s to the end.

    { part b 0 7; part a 7 8; part b 8 10; } > r; cp r r2
    soundproof card a r a2 r2 -o 3.card $raw
    { part a 0 6; part r 6 10; } > p; { part r 0 6; part a 6 10; } > q
    soundproof verify 3.card p q a r $raw

- Right: two `reroute` lines, one for each front channel, within frames 278528-294911. Every later block is intact on those routes. The front pair alone gets that report.
- Got: six. The other four say that the pair changed back at frame 344064, and was swapped again at frame 376832.

### For the owner to decide
Each of these was tried, and follows from a rule or a gap in README.md or NOTES.md, but could hurt a user.

1. **Hiss on a spare channel fails a perfect copy.** Noise of one step in 16 bits gives `differs` and `channels: 3, but the master has 2`, and no line says that sound is the reason. The ticket sets terms only for the channels before the spare ones, so as written it passes this copy. Rule 1 doesn't. This is the open question in NOTES.md.
2. **Leading silence on just some stems can be reported as damage,** though SPEC.md says that it never is. If the late stem is a tone, or has the same sound as another stem, all 30 blocks are unmatched. If it only plays after another stem has stopped, both get `slip: 480 frames added`. Noise before a late stem, in place of silence, isn't mentioned.
3. **A slip before the first distinctive block, or after the last, is put at that end, and the intact loop between is unmatched.** With 10 s of line-up tone and then a piece, one frame dropped at 9.8 s gives `offset: -1`, no slip, and 29 unmatched blocks, of which 28 weren't touched. README.md only warns of this for the first or last block.
4. **A piece whose channels are delayed copies of each other gets no alignment once it's damaged.** With noise, and the same 10 ms later, one dropped frame leaves 29 of 30 blocks unmatched, with no offset or slip. A copy that has the piece twice, with other sound around it, has all 30 unmatched.
5. **A second recording in the same file passes.** `cat master.wav other.wav` is sample-exact, since the second file reads as a chunk. As a master, it gets a card of the first alone, with no warning. A second `data` chunk passes too.
6. **`polarity` can mislead.** An inverted channel that clips in every block isn't found, and the report says `polarity: unchanged`. A tone that's inverted from 4 s of 10 is called inverted with no reroute, and its untouched start is what's unmatched.
7. **Some good files are turned away.** Two silent spare stems that are hard links to one file are refused. A 24-bit mono WAV with no pad byte before its `LIST` chunk has stray bytes.
8. **A different delay on each channel is slow.** Two minutes of 64 mostly silent stems took 36 s, against 0.7 s to pass.
