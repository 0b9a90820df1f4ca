#!/usr/bin/env python3
# Runs the built program, $PROGRAM, on 400 pairs of noise and a loop, each a frame later than the last.
import random
from common import raw, run

PAIRS, FRAMES = 400, 1024


def write_pairs(channels):
    with open("pairs.raw", "wb") as out:
        out.writelines(map(bytes, zip(*channels)))


random.seed(1)
loop = (random.randbytes(401) * 3)[:FRAMES]
parts = [part for _ in range(PAIRS) for part in (random.randbytes(FRAMES), loop)]
options = raw("u8", len(parts), 1000)
write_pairs(parts)
run(0, "card", "pairs.raw", "-o", "card", "--block", "128", *options)

late = [b"\x80" * (c // 2) + part + b"\x80" * (PAIRS - c // 2) for c, part in enumerate(parts)]
write_pairs(late)
report = run(1, "verify", "card", "pairs.raw", *options)
assert "offset: +399 on channels 799-800" in report, report
assert "blocks: 8 matched, 0 ambiguous, 0 unmatched" in report, report
