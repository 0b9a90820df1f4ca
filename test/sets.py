#!/usr/bin/env python3
# Runs the built program, $PROGRAM, on a set of 256 files, and on real links and pipes.
import os, random, resource
from common import RATE, run, write_wav

FILES, FRAMES = 256, 5 * RATE

# Some systems start a program with room for only this many open files, until it asks for more.
resource.setrlimit(resource.RLIMIT_NOFILE, (256, resource.getrlimit(resource.RLIMIT_NOFILE)[1]))

random.seed(1)
piece = random.randbytes(FILES * FRAMES)
write_wav("one.wav", FILES, 1, piece)
os.mkdir("stems")
names = [f"stems/{c + 1}.wav" for c in range(FILES)]
for c, name in enumerate(names):
    write_wav(name, 1, 1, piece[c::FILES])

run(0, "card", "one.wav", "-o", "one.card")
summary = run(0, "card", "stems", "-o", "set.card")
assert summary[1:] == ["files: 256"] + [
    f"  {name}: channel {c + 1}, {FRAMES} frames" for c, name in enumerate(names)
], summary
assert open("one.card", "rb").read() == open("set.card", "rb").read()
assert run(0, "verify", "one.card", *names) == run(0, "verify", "set.card", "one.wav") + summary[1:]

write_wav(names[99], 1, 1, b"\x80" * 480 + piece[99::FILES])
report = run(1, "verify", "one.card", "stems")
assert "offset: +480 on channel 100" in report, report
assert "blocks: 15 matched, 0 ambiguous, 0 unmatched" in report, report

# What's named like a stem is never skipped, or counted twice.
extra = "stems/257.wav"
for make, reason in [
    (lambda: os.link(names[0], extra), "it's already in the set, as stems/1.wav"),
    (lambda: os.symlink("2.wav", extra), "it's already in the set, as stems/2.wav"),
    (lambda: os.symlink("lost", extra), "no such file or folder"),
    (lambda: os.symlink("../one.wav", extra), "access is denied"),
    (lambda: os.mkfifo(extra), "it's a pipe, a socket or a device that can't be used here"),
]:
    make()
    message = run(2, "verify", "one.card", "stems/")
    assert message[-1] == f"soundproof: {extra}: {reason}", message
    os.remove(extra)
