#!/usr/bin/env python3
# Checks that the built program, $PROGRAM, passes a set in about the time that its size calls for.
import os, random, resource, struct, subprocess

SECOND = 48000


# Returns the processor time that it took, which other scripts disturb less than they do the clock.
def run(*arguments):
    before = resource.getrusage(resource.RUSAGE_CHILDREN)
    subprocess.run([os.environ["PROGRAM"], *arguments], capture_output=True, timeout=120, check=True)
    after = resource.getrusage(resource.RUSAGE_CHILDREN)
    return after.ru_utime + after.ru_stime - before.ru_utime - before.ru_stime


# The file is silent, and takes no room, except for the sound at its start.
def write_wav(name, frames, channels=1, sound=b""):
    size = 2 * channels * frames
    fields = struct.pack("<HHIIHH", 1, channels, SECOND, 0, 2 * channels, 16)
    with open(name, "wb") as out:
        out.write(b"RIFF\0\0\0\0WAVEfmt \x10\0\0\0" + fields + b"data" + struct.pack("<I", size))
        out.write(sound)
        out.truncate(44 + size)
    return name


def expect_quick(what, card, files):
    size = sum(map(os.path.getsize, files))
    taken, allowed = run("verify", card, *files), 0.3 + 4 * size * seconds_per_byte
    if taken > allowed:
        slow.append(f"{what}: {taken:.2f} s, but its size allows {allowed:.2f} s")


random.seed(1)
slow = []
piece = random.randbytes(2 * 10 * SECOND)
stems = [write_wav(f"{c}.wav", 10 * SECOND, sound=piece[c:] + piece[:c]) for c in range(64)]
run("card", *stems, "-o", "stems.card")
seconds_per_byte = run("verify", "stems.card", *stems) / (64 * len(piece))

# One file runs on in silence for as long as all of the stems together.
expect_quick("a long spare", "stems.card", stems + [write_wav("long.wav", 640 * SECOND)])
expect_quick("a long stem", "stems.card", [write_wav("on.wav", 640 * SECOND, sound=piece)] + stems[1:])

# A long piece has spare files with little or nothing in them, however it's divided into blocks.
long = [write_wav("piece.wav", 640 * SECOND, sound=piece * 64)]
empty = [write_wav(f"empty{c}.wav", 0) for c in range(200)]
short = [write_wav(f"short{c}.wav", 100) for c in range(200)]
for block in [16384, 640 * SECOND]:
    card = f"{block}.card"
    run("card", *long, "-o", card, "--block", str(block))
    expect_quick("empty spares", card, long + empty)
    expect_quick("short spares", card, long + short)
    expect_quick("a wide spare", card, long + [write_wav("wide.wav", 1, channels=200)])

assert not slow, "\n".join(slow)
