# Reviews

## 2027-01-08, at 775f2cd

Three bugs, all in the report of a copy that rightly differs, and all with the same sound on several channels. Nothing crashed. No damaged piece passed, apart from a 64-bit float's twin that was made on purpose, as README.md allows.

### What was tried
- 30,000 generated transfers with known faults (clicks, dropouts, slips, swaps, inversion, spare channels) of noise, loops, silence and doubled channels, and about 40 by hand at the default block size.
- Every sample format, each bit of a WAV header, each byte of a card, files cut short, chunks and tags after the samples, the piece twice, and the piece inside another.
- Links, pipes, odd names, and a file that's truncated, written or replaced while it's read.
- A 5 GiB RF64 file, blocks from 4 frames to the whole piece, and 64 stems. Time grew in line with length, and 60 spare files took no longer to pass than 60 used ones.

### Bugs, worst first
The inputs share this start. `a` and `b` are ten seconds of noise, and `mute FILE S` silences 100 frames at second S.

    raw='--raw s16 --channels 1 --rate 48000'
    head -c 960000 /dev/urandom > a; head -c 960000 /dev/urandom > b
    mute() { dd if=/dev/zero of=$1 bs=200 seek=$(($2 * 480)) count=1 conv=notrunc status=none; }
    part() { dd if=$1 bs=96000 skip=$2 count=$(($3 - $2)) status=none; }

**1. Identical channels that never moved are called swapped, and each gets the other's damage.**

    cp a a2; cp a a3; soundproof card a a2 a3 -o 1.card $raw
    cp a x; mute x 2; cp a y; mute y 5; mute y 8
    soundproof verify 1.card x y a $raw

- Right: `channel order: 1 2 3`, with block 6 unmatched on channel 1, and blocks 15 and 24 on channel 2. NOTES.md says that identical channels are taken to be in their own places, and a swap explains none of the damage.
- Got: `channel order: 2 1 3 (changed)`, with block 6 on channel 2, and blocks 15 and 24 on channel 1.
- One WAV with the same test tone on three channels does it too. With the damage the other way round (`y x a`), the report is right.

**2. Dropouts go unlisted if an extra channel has the same sound, and a move is reported instead.** This is a mono piece that was recorded in stereo, with `x` and `y` from above, so neither channel is intact.

    soundproof card a -o 2.card $raw
    soundproof verify 2.card x y $raw

- Right: `channel order: 1`, block 6 unmatched, and no reroute. SPEC.md asks for the stretches that no longer match, and whichever channel the user keeps has a dropout.
- Got: `30 matched, 0 ambiguous, 0 unmatched`, `channel order at first: 2 (changed)`, and a reroute at frame 229376. Nothing says that any sound was lost.
- A mono test tone, with a dropout on channel 1 and intact on channel 2, also lists 0 unmatched, with `channel order as tried: 2 (changed)`. Rule 5 says that a loop that's intact elsewhere doesn't hide damage.

**3. One swap partway is reported as three.** The master is a stereo pair on both front and rear, and is mono from 7 s to 8 s. The copy's front pair is swapped from 6 s to the end.

    { part b 0 7; part a 7 8; part b 8 10; } > r; cp r r2
    soundproof card a r a2 r2 -o 3.card $raw
    { part a 0 6; part r 6 10; } > p; { part r 0 6; part a 6 10; } > q
    soundproof verify 3.card p q a r $raw

- Right: two `reroute` lines, one for each front channel, within frames 278528-294911. Every later block is intact on those routes. The front pair alone gets that report.
- Got: six. The other four say that the pair changed back at frame 344064, and was swapped again at frame 376832.

### For the owner to decide
Each of these was tried, and follows from a rule or a gap in README.md or NOTES.md, but could hurt a user.

1. **Hiss on a spare channel fails a perfect copy.** Noise of one step in 16 bits gives `differs` and `channels: 3, but the master has 2`, and no line says that sound is the reason. The ticket sets terms only for the channels before the spare ones, so as written it passes this copy. Rule 1 doesn't. This is the open question in NOTES.md.
2. **Leading silence on just some stems can be reported as damage,** though SPEC.md says that it never is. If the late stem is a tone, or has the same sound as another stem, all 30 blocks are unmatched. If it only plays after another stem has stopped, both get `slip: 480 frames added`. Noise before a late stem, in place of silence, isn't mentioned.
3. **A slip before the first distinctive block, or after the last, is put at that end, and the intact loop between is unmatched.** With 10 s of line-up tone and then a piece, one frame dropped at 9.8 s gives `offset: -1`, no slip, and 29 unmatched blocks, of which 28 weren't touched. README.md only warns of this for the first or last block.
4. **A piece whose channels are delayed copies of each other gets no alignment once it's damaged.** With noise, and the same 10 ms later, one dropped frame leaves 29 of 30 blocks unmatched, with no offset or slip. A copy that has the piece twice, with other sound around it, has all 30 unmatched.
5. **A second recording in the same file passes.** `cat master.wav other.wav` is sample-exact, since the second file reads as a chunk. As a master, it gets a card of the first alone, with no warning. A second `data` chunk passes too.
6. **`polarity` can mislead.** An inverted channel that clips in every block isn't found, and the report says `polarity: unchanged`. A tone that's inverted from 4 s of 10 is called inverted with no reroute, and its untouched start is what's unmatched.
7. **Some good files are turned away.** Two silent spare stems that are hard links to one file are refused. A 24-bit mono WAV with no pad byte before its `LIST` chunk has stray bytes.
8. **A different delay on each channel is slow.** Two minutes of 64 mostly silent stems took 36 s, against 0.7 s to pass.

## 2027-01-08, second review, at 96123c7

Four more bugs: one slow pass, two wrong reports of a copy that rightly differs, and one wrong exit code. No verdict was wrong. The program hasn't changed since the review above, whose bugs aren't repeated here.

### What was tried
- 60,000 generated transfers. Each report was replayed against the samples, to see if its offsets, slips and reroutes lead to the blocks that it calls intact. They had channels that slip alone, rotate or go missing, several faults in a row, sparse notes, echoes, and channels that are alike for just a part.
- By hand, at the default block size: false starts, stutters, exchanged passages, one sample dropped from interleaved frames, line-up tones, and stems that enter late.
- Odd arguments and names, links within a folder, 16 `card` commands racing for one name, signals, a save that fails, and closed output. No card was overwritten or left half written.
- Spare files much longer or shorter than the piece, 4,000 stems, the limit on open files, and an hour in 3.6 million blocks.

### Bugs, worst first
The inputs share this start. `noise` and `quiet` take seconds.

    raw='--raw s16 --channels 1 --rate 48000'
    noise() { head -c $(($1 * 96000)) /dev/urandom | tr '\200' '\201'; }
    quiet() { head -c $(($1 * 96000)) /dev/zero; }
    invert() { python3 -c "import sys,array; sys.stdout.buffer.write(array.array('h', [-x for x in array.array('h', sys.stdin.buffer.read())]))"; }

**1. An untouched line-up tone is listed as damaged.** The master is dual mono, and starts with 3 s of tone. The copy's right channel is inverted from 4 s on.

    noise 1 > a; noise 6 > b; for i in $(seq 1500); do head -c 192 a; done > tone
    cat tone a b > l; cp l r; soundproof card l r -o 1.card $raw
    { cat tone a; invert < b; } > r2
    soundproof verify 1.card l r2 $raw

- Right: blocks 1-8 ambiguous, and just block 12 unmatched. The first 4 s are the master's, byte for byte, at the offset and on the routes that the report itself gives. A stereo piece after the same tone gets that report.
- Got: the right reroute, but also `1-8 unmatched … on channel 2`. A closing tone does it too, if the channel is inverted from 6 s of 10.
- With a stereo pair on both front and rear, one tone on all four, and the front pair swapped from 4 s on, the untouched start gets `channel order at first: 2 1 3 4 (changed)`, and two reroutes at frame 131072 that never happened.

**2. A spare file of another length makes a pass 20 to 50 times as slow, or more.** Here one unused track ran on for an hour.

    mkdir s; for i in $(seq 64); do noise 60 > s/$i; done; quiet 3600 > spare
    soundproof card s/* -o 2.card $raw
    time soundproof verify 2.card s/* spare $raw

- Right: about 0.3 s, which it takes with the same silence split into 60 spare files. The ticket lets a spare file have any length, and says that passing "should take about as long as passing any copy of its size".
- Got: 17 s. With 256 stems of 15 s, which are as many bytes, it took 73 s.
- Short ones do it too. Two stems of an hour pass in 0.24 s, and in 5.7 s with 62 empty spare files after them.

**3. The channel order puts two channels in one place.** Channel 2 is silent until 6 s, and the copy's channels are swapped from 3 s on.

    noise 3 > c; noise 7 > d; { quiet 3; noise 4; } > e
    cat c d > one; { quiet 3; cat e; } > two; soundproof card one two -o 3.card $raw
    cat c e > x; { quiet 3; cat d; } > y
    soundproof verify 3.card x y $raw

- Right: `channel order at first: 1 2`, and a reroute for each channel. The first 3 s are untouched, and NOTES.md says that a channel of the copy serves just one of the master, and that a silent one is in its own place unless another has moved there.
- Got: `channel order at first: 1 1 (changed)`, which reads as a mix of both onto one channel, and a reroute for channel 1 alone.

**4. Just short of enough open files, the program aborts.** This has the 64 stems from bug 2.

    (ulimit -n 70; soundproof verify 2.card s/* $raw; echo $?)

- Right: exit code 2, which README.md gives for "couldn't tell", and `too many files are open`, as with a limit of 69.
- Got: `stopped: Memory: the event loop's file descriptor couldn't be created`, and exit code 102. On some runs that happens with limits up to 75, though README.md asks for only about ten more than the files. `card` does it too, and has needed 79.

### For the owner to decide
Each of these was tried, and follows from a rule or a gap in README.md or NOTES.md, but could hurt a user.

1. **A slip on one channel can be blamed on an untouched drone.** With a piece on channel 1 and a steady tone on channel 2, one frame dropped from channel 1 at 5 s is reported for both, and blocks 16-30 are unmatched on channel 2.
2. **The order of the stems decides whether a late one is called a slip.** Take stems that play first, last and throughout, with 480 frames of silence before the one that plays last. In that order, it and the untouched first stem get `slip: 480 frames added`. With the one that plays throughout put earlier, the report is right.
3. **A spare track with a delayed feed of the piece costs a damaged copy its alignment.** Stereo with one dropped frame gets its slip and one unmatched block. With the same on tracks 3-4, 64 frames later, it gets no offset or slip, `channel order as tried: 3 4 (changed)`, and the intact start is unmatched.
4. **A card can silently be of the wrong samples.** A folder's `3.bwf` and `4.rf64` are left out, and only the list of files shows it. A WAV whose data length is 0xffffffff has its closing `LIST` chunk taken for 6 frames of sound, so a true copy differs. `--raw` takes a WAV's header for 11 frames.
5. **Two refusals mislead.** A link that leads out of a folder first prints advice for a programmer, about package.stet and `Path.any_links`, and nothing says to name the files instead. A WAV that declares 24 bits, in samples of 4 bytes, is said to have a damaged `fmt` chunk.
