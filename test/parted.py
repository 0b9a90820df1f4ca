#!/usr/bin/env python3
# Runs the built program, $PROGRAM, on 400 pairs of noise and a loop, each a frame later than the last.
import os, random, subprocess

PAIRS, FRAMES = 400, 1024


def run(channels, *arguments):
    with open("pairs.raw", "wb") as out:
        out.writelines(map(bytes, zip(*channels)))

    raw = ["--raw", "u8", "--channels", str(len(channels)), "--rate", "1000"]
    command = [os.environ["PROGRAM"], *arguments, *raw]
    return subprocess.run(command, capture_output=True, text=True, timeout=120)


random.seed(1)
loop = (random.randbytes(401) * 3)[:FRAMES]
parts = [part for _ in range(PAIRS) for part in (random.randbytes(FRAMES), loop)]
run(parts, "card", "pairs.raw", "-o", "card", "--block", "128").check_returncode()

late = [b"\x80" * (c // 2) + part + b"\x80" * (PAIRS - c // 2) for c, part in enumerate(parts)]
done = run(late, "verify", "card", "pairs.raw")
assert done.returncode == 1, done
assert "offset: +399 on channels 799-800" in done.stdout.splitlines(), done
assert "blocks: 8 matched, 0 ambiguous, 0 unmatched" in done.stdout.splitlines(), done
