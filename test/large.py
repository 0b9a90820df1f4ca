#!/usr/bin/env python3
# Runs the built program, $PROGRAM, on real WAV files at full size.
import array, math, random, struct
from common import RATE, raw, run, write_wav


def expect_lines(report, *starts):
    for start in starts:
        assert any(line.startswith(start) for line in report), (start, report)


# Writes 8 channels of 24 bits, which are silent, and take no room, except for the given sounds.
def write_rf64(name, frames, sounds):
    header = b"RF64\xff\xff\xff\xffWAVE"
    header += struct.pack("<4sIQQQI", b"ds64", 28, 72 + 24 * frames, 24 * frames, frames, 0)
    header += struct.pack("<4sIHHIIHH", b"fmt ", 16, 1, 8, RATE, 24 * RATE, 24, 24)
    header += b"data\xff\xff\xff\xff"
    with open(name, "wb") as out:
        out.write(header)
        out.truncate(len(header) + 24 * frames)
        for frame, sound in sounds:
            out.seek(len(header) + 24 * frame)
            out.write(sound)


random.seed(1)

# Over an hour of 8 channels, which is more than 4 GiB, and nearly all silence.
frames = 65 * 60 * RATE
first, last = random.randbytes(24 * RATE), random.randbytes(24 * RATE)
write_rf64("long.wav", frames, [(0, first), (frames - RATE, last)])
run(0, "card", "long.wav", "-o", "long.card")
write_rf64("late.wav", frames + 12345, [(12345, first), (frames - RATE + 12345, last)])
expect_lines(run(0, "verify", "long.card", "late.wav"), "offset: +12345")
write_rf64("slip.wav", frames - 1, [(0, first), (frames - RATE - 1, last)])
expect_lines(
    run(1, "verify", "long.card", "slip.wav"),
    "slip: 1 frame dropped within frames 49152-187138047",
    "blocks: 7 matched, 11419 ambiguous, 0 unmatched",
)

# Ten minutes of a loop, in which almost every offset matches some block.
loop = random.randbytes(4 * 1501)
piece = random.randbytes(4 * RATE) + loop * (600 * RATE // 1501)
write_wav("loop.wav", 2, 2, piece)
run(0, "card", "loop.wav", "-o", "loop.card")
clicked = bytearray(piece)
clicked[4 * 16384 * 1000 + 2] ^= 1
write_wav("click.wav", 2, 2, clicked)
expect_lines(
    run(1, "verify", "loop.card", "click.wav"),
    "offset: 0",
    "  1001       unmatched  frames 16384000-16400383 (5:41.333-5:41.674) on channel 2",
    "blocks: 3 matched, 1757 ambiguous, 1 unmatched",
)

# Test tones, in which no block can settle an offset.
def tones(*pitches):
    second = [round(20000 * math.sin(2 * math.pi * p * i / RATE)) for i in range(RATE) for p in pitches]
    return array.array("h", second).tobytes()


def expect_damage(name, master, damaged, *lines):
    write_wav("tone.wav", 2, 2, master)
    run(0, "card", "tone.wav", "-o", name)
    write_wav("tone.wav", 2, 2, damaged)
    expect_lines(run(1, "verify", name, "tone.wav"), "offset: not settled", *lines)


second = tones(1000, 440)
expect_damage(
    "dropout.card", second * 5, second + bytes(len(second)) + second * 3,
    "blocks: 0 matched, 11 ambiguous, 4 unmatched",
    "  3-6    unmatched  frames 32768-98303 (0:00.682-0:02.048) on channels 1-2",
)
expect_damage(
    "short.card", second * 5, second,
    "blocks: 0 matched, 2 ambiguous, 13 unmatched",
    "  3-15   unmatched  frames 32768-239999 (0:00.682-0:05.000) on channels 1-2",
)
expect_damage(
    "muted.card", tones(1000, 1000) * 5, tones(1000, 0) * 5,
    "  1-15   unmatched  frames 0-239999 (0:00.000-0:05.000) on channel 2",
)

# A 16-bit sweep, which is sent on as 32 bits with its channels exchanged.
sweep = [round(30000 * math.sin(i * i / 7e6)) for i in range(5 * RATE)]
pairs = list(zip(sweep, reversed(sweep)))
write_wav("sweep.wav", 2, 2, array.array("h", [x for pair in pairs for x in pair]))
run(0, "card", "sweep.wav", "-o", "sweep.card")
write_wav("wide.wav", 2, 4, array.array("i", [x << 16 for pair in pairs for x in pair]))
expect_lines(run(0, "verify", "sweep.card", "wide.wav"), "verdict: sample-exact")
write_wav("swap.wav", 2, 4, array.array("i", [x << 16 for a, b in pairs for x in (-b, a)]))
expect_lines(
    run(1, "verify", "sweep.card", "swap.wav"),
    "channel order: 2 1 (changed)",
    "polarity: inverted on channel 2",
)

# The most channels that a file can have, of which one sounds, and all the others get a click.
channels = 65535
options = raw("u8", channels, 1000)
many = bytearray(b"\x80" * (channels * 64))
many[0 : channels * 32 : channels] = random.randbytes(32)
open("many.raw", "wb").write(many)
run(0, "card", "many.raw", "-o", "many.card", "--block", "8", *options)
many[channels * 40 + 1 : channels * 41] = b"\x81" * (channels - 1)
open("many.raw", "wb").write(many)
expect_lines(
    run(1, "verify", "many.card", "many.raw", *options),
    "  6    unmatched  frames 40-47 (0:00.040-0:00.048) on channels 2-65535",
)

# The same channels all sound, and the copy is another piece.
open("many.raw", "wb").write(random.randbytes(channels * 64))
run(0, "card", "many.raw", "-o", "noise.card", "--block", "8", *options)
open("many.raw", "wb").write(random.randbytes(channels * 64))
expect_lines(
    run(1, "verify", "noise.card", "many.raw", *options), "blocks: 0 matched, 0 ambiguous, 8 unmatched"
)
