# What the Python scripts share. It has no #! line, so it isn't run as one of them.
import os, struct, subprocess, wave

RATE = 48000


# Runs the built program, $PROGRAM, and checks its exit code. Returns the lines that it printed, which
# are on standard error for exit code 2, and otherwise on standard output.
def run(code, *arguments):
    # Each run takes a few seconds. A search that wasn't linear would take hours.
    done = subprocess.run(
        [os.environ["PROGRAM"], *arguments], capture_output=True, text=True, timeout=120
    )
    printed, other = (done.stderr, done.stdout) if code == 2 else (done.stdout, done.stderr)
    assert done.returncode == code and not other, done
    return printed.splitlines()


def raw(encoding, channels, rate=RATE):
    return ["--raw", encoding, "--channels", str(channels), "--rate", str(rate)]


# `width` is a sample's size in bytes. With `frames`, the samples are followed by zeros, which take no
# room, up to that length. Returns the name.
def write_wav(name, channels, width, samples, frames=None):
    with wave.open(name, "wb") as out:
        out.setparams((channels, width, RATE, 0, "NONE", ""))
        out.writeframes(samples)

    if frames is not None:
        size = channels * width * frames
        with open(name, "r+b") as out:
            out.seek(40)
            out.write(struct.pack("<I", size))
            out.truncate(44 + size)

    return name
