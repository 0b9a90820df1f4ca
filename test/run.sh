#!/bin/sh
# Tests the output and exit codes of the built program, $PROGRAM. It runs in an empty folder.
set -eu

# Runs a command, saves what it prints in the files out and err, and checks its exit code.
expect_exit() {
  expected_code=$1
  shift
  code=0
  "$@" > out 2> err || code=$?
  if [ "$code" != "$expected_code" ]; then
    echo "$*: expected exit code $expected_code, but got $code: $(cat err)"
    exit 1
  fi
}

expect_text() {
  grep -qF -- "$2" "$1" || { echo "expected '$2' in $1, but got: $(cat "$1")"; exit 1; }
}

raw='--raw s16 --channels 2 --rate 48000'
head -c 400000 /dev/urandom > master.raw
expect_exit 0 "$PROGRAM" card master.raw -o card $raw
expect_text out '100,000 frames in 7 blocks'

{ head -c 4004 /dev/zero; cat master.raw; } > copy.raw
expect_exit 0 "$PROGRAM" verify card copy.raw $raw
expect_text out 'offset: +1001'

expect_exit 2 "$PROGRAM" card master.raw -o card $raw
expect_text err 'already exists'

# Output that can't be written is trouble, but the card stays.
to_full_disk() { "$@" > /dev/full; }
expect_exit 2 to_full_disk "$PROGRAM" verify card copy.raw $raw
expect_text err 'soundproof: '
mv err verify.err
expect_exit 2 to_full_disk "$PROGRAM" card master.raw -o kept $raw
cmp err verify.err
cmp kept card

# A header that gives 16 samples, then 4 GiB of zeros, which is as long as a plain WAV can be.
{
  printf 'RIFF\0\0\0\0WAVEfmt \20\0\0\0\1\0\1\0@\37\0\0@\37\0\0\1\0\10\0'
  printf 'data\20\0\0\0ABCDEFGHIJKLMNOP'
} > long.wav
truncate -s 4G long.wav
expect_exit 0 "$PROGRAM" card long.wav -o long.card
printf Q >> long.wav
expect_exit 2 "$PROGRAM" card long.wav -o other
expect_text err 'stray bytes after its samples'
expect_exit 1 "$PROGRAM" verify long.card long.wav
expect_text out 'file: stray bytes after its samples'

mkfifo pipe
expect_exit 2 "$PROGRAM" card pipe -o other $raw

expect_exit 0 "$PROGRAM" --help
expect_text out usage
expect_exit 2 to_full_disk "$PROGRAM" --help
cmp err verify.err
