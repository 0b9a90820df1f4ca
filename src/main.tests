// Tests the commands' arguments, and how cards are saved and read. The rest is in scenes/.
import server/scenarios {
  CommandResult, check_all_or_nothing, check_concurrent, read_file_bytes, run_command, write_file,
}
import ./scenes/commands { trouble }
import ./scenes/pieces { stereo, with_8_bit_card, with_master }
import ./takes { raw_bytes, wav_bytes }

test "help is printed, and a mistake in the arguments points to it" with scenarios {
  with_master(() => {
    help = run_command(each("--help", "card -h", "help verify"))
    expect help.exit_code == 0 and help.stdout.starts_with("usage: soundproof ")
    expect run_command("--bad") == trouble("unknown option --bad (see --help)")
  })
}

test "a master or an option that can't be used is refused, and no card is saved" with scenarios {
  with_master(() => {
    write_file("short.wav", wav_bytes(stereo())[..200])
    write_file("empty.wav", wav_bytes([[]]))
    write_file("text", "hello")
    expect run_command("card x -o a") == trouble("x: no such file or folder")
    expect run_command("card short.wav -o a")
      == trouble("short.wav: it's cut short, so it can't serve as a master")
    expect run_command("card empty.wav -o a") == trouble("empty.wav: it has no samples")
    expect run_command("card text -o a")
      == trouble("text: it isn't a WAV file (for headerless samples, use --raw)")
    expect run_command("card text -o a --raw s16").stderr.contains("go together")
    expect run_command("card master.wav -o a --block 0").exit_code == 2
    expect read_file_bytes("a") is none
  })
}

test "a card depends on the samples, and not on their container" with scenarios {
  with_master(() => {
    expect run_command("card master.wav -o a --block 20") == CommandResult {
      stdout: "2 channels at 1000 Hz, 100 frames in 5 blocks: the card is 132 bytes\n",
    }

    write_file("master.raw", raw_bytes(stereo()))
    expect run_command(
      "card master.raw -o b --block 20 --raw s16 --channels 2 --rate 1000"
    ).exit_code == 0
    expect read_file_bytes("a") == read_file_bytes("b")
  })
}

test "a card never replaces a file" with scenarios {
  with_master(() => {
    expect run_command("card master.wav -o master.wav") == trouble("master.wav: it already exists")
    expect read_file_bytes("master.wav") == wav_bytes(stereo())
  })
}

test "a card keeps its bytes when another is made under its name" with scenarios {
  with_8_bit_card(() => {
    saved = read_file_bytes("piece.card")
    write_file("right.raw", "BXDOFUAZJMLRN")
    expect run_command("card right.raw -o piece.card --raw u8 --channels 1 --rate 1000")
      == trouble("piece.card: it already exists")
    expect read_file_bytes("piece.card") == saved
  })
}

test "of two cards saved under one name at once, one is kept whole" with scenarios {
  with_master(() => check_concurrent("card master.wav -o a", "card master.wav -o a --block 20"))
}

test "whatever fails, the card is whole or absent" with scenarios {
  with_master(() => check_all_or_nothing("card master.wav -o a"))
}

test "a bad card is trouble, and isn't blamed on the copy" with scenarios {
  with_master(() => {
    expect run_command("card master.wav -o card").exit_code == 0
    expect run_command("verify master.wav card") == trouble("master.wav: it isn't a card")
    write_file("card", (read_file_bytes("card") else [])[..60])
    expect run_command("verify card master.wav") == trouble("card: the card is damaged")
  })
}

test "a file that only starts like a card is a damaged one" with scenarios {
  with_8_bit_card(() => {
    write_file("bad.card", "SNDPROOF" + "x".repeat(60))
    expect run_command("verify bad.card master.raw --raw u8 --channels 2 --rate 1000")
      == trouble("bad.card: the card is damaged")
  })
}
