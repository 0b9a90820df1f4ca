#!/usr/bin/env python3
# Checks that the built program, $PROGRAM, passes a set in about the time that its size calls for.
import os, random, resource
from common import RATE, run, write_wav


# Returns the processor time of a pass, which other scripts disturb less than they do the clock.
def time_to_pass(card, files):
    before = resource.getrusage(resource.RUSAGE_CHILDREN)
    run(0, "verify", card, *files)
    after = resource.getrusage(resource.RUSAGE_CHILDREN)
    return after.ru_utime + after.ru_stime - before.ru_utime - before.ru_stime


def expect_quick(what, card, files):
    size = sum(map(os.path.getsize, files))
    taken, allowed = time_to_pass(card, files), 0.3 + 4 * size * seconds_per_byte
    if taken > allowed:
        slow.append(f"{what}: {taken:.2f} s, but its size allows {allowed:.2f} s")


random.seed(1)
slow = []
piece = random.randbytes(2 * 10 * RATE)
stems = [write_wav(f"{c}.wav", 1, 2, piece[c:] + piece[:c]) for c in range(64)]
run(0, "card", *stems, "-o", "stems.card")
seconds_per_byte = time_to_pass("stems.card", stems) / (64 * len(piece))

# One file runs on in silence for as long as all of the stems together.
expect_quick("a long spare", "stems.card", stems + [write_wav("long.wav", 1, 2, b"", 640 * RATE)])
expect_quick("a long stem", "stems.card", [write_wav("on.wav", 1, 2, piece, 640 * RATE)] + stems[1:])

# A long piece has spare files with little or nothing in them, however it's divided into blocks.
long = [write_wav("piece.wav", 1, 2, piece * 64)]
empty = [write_wav(f"empty{c}.wav", 1, 2, b"") for c in range(200)]
short = [write_wav(f"short{c}.wav", 1, 2, b"", 100) for c in range(200)]
for block in [16384, 640 * RATE]:
    card = f"{block}.card"
    run(0, "card", *long, "-o", card, "--block", str(block))
    expect_quick("empty spares", card, long + empty)
    expect_quick("short spares", card, long + short)
    expect_quick("a wide spare", card, long + [write_wav("wide.wav", 200, 2, b"", 1)])

assert not slow, "\n".join(slow)
