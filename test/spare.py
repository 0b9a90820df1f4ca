#!/usr/bin/env python3
# Runs the built program, $PROGRAM, on long and wide copies that have spare channels.
import random
from common import RATE, raw, run


# The file is silent, and takes no room, except for the given samples at the start of some frames.
def write_raw(name, channels, frames, sounds):
    with open(name, "wb") as out:
        out.truncate(2 * channels * frames)
        for frame, samples in sounds:
            out.seek(2 * channels * frame)
            out.write(samples)


random.seed(1)

# Four channels come back as eight after twenty minutes, or as the most that a file can have.
for channels, frames in [(8, 20 * 60 * RATE), (65535, 400)]:
    card = f"{channels}.card"
    piece = [(frame, random.randbytes(8)) for frame in [*range(100), *range(frames - 100, frames)]]
    write_raw("master.raw", 4, frames, piece)
    run(0, "card", "master.raw", "-o", card, *raw("s16", 4))

    late = [(frame + 77, samples) for frame, samples in piece]
    write_raw("copy.raw", channels, frames + 77, late)
    report = run(0, "verify", card, "copy.raw", *raw("s16", channels))
    assert report[1:3] == [f"spare: channels 5-{channels}", "offset: +77"], report

    click = (frames // 2, bytes(2 * channels - 2) + b"\1\0")
    write_raw("copy.raw", channels, frames + 77, late + [click])
    report = run(1, "verify", card, "copy.raw", *raw("s16", channels))
    assert report[1:3] == [f"channels: {channels}, but the master has 4", "offset: +77"], report
