// These tests run the real main on a simulated machine.
import server/scenarios { CommandResult, check_all_or_nothing, check_concurrent }
import server/scenarios { read_file_bytes, run_command, write_file }
import ./takes { noise, raw_bytes, wav_bytes }

fn stereo() -> List<List<Int>> { [noise(1, 100), noise(2, 100)] }

fn with_master(scene: fn()) {
  scenarios.run(main, autostart: false, () => {
    write_file("master.wav", wav_bytes(stereo()))
    scene()
  })
}

fn trouble(message: Str) -> CommandResult {
  CommandResult { exit_code: 2, stderr: "soundproof: {message}\n" }
}

test "a card depends on the samples, and not on their container" with scenarios {
  with_master(() => {
    expect run_command("card master.wav -o a --block 20") == CommandResult {
      stdout: "2 channels at 1000 Hz, 100 frames in 5 blocks: the card is 132 bytes\n",
    }

    write_file("master.raw", raw_bytes(stereo()))
    expect run_command(
      "card master.raw -o b --block 20 --raw s16 --channels 2 --rate 1000"
    ).exit_code == 0
    expect read_file_bytes("a") == read_file_bytes("b")
  })
}

test "a card never replaces a file" with scenarios {
  with_master(() => {
    expect run_command("card master.wav -o master.wav") == trouble("master.wav: it already exists")
    expect read_file_bytes("master.wav") == wav_bytes(stereo())
  })
}

test "masters and options that are refused" with scenarios {
  with_master(() => {
    write_file("short.wav", wav_bytes(stereo())[..200])
    write_file("empty.wav", wav_bytes([[]]))
    write_file("text", "hello")
    expect run_command("card x -o a") == trouble("x: no such file or folder")
    expect run_command("card short.wav -o a")
      == trouble("short.wav: it's cut short, so it can't serve as a master")
    expect run_command("card empty.wav -o a") == trouble("empty.wav: it has no samples")
    expect run_command("card text -o a")
      == trouble("text: it isn't a WAV file (for headerless samples, use --raw)")
    expect run_command("card text -o a --raw s16").stderr.contains("go together")
    expect run_command("card master.wav -o a --block 0").exit_code == 2
    expect read_file_bytes("a") is none
  })
}

test "of two cards saved under one name at once, one is kept whole" with scenarios {
  with_master(() => check_concurrent("card master.wav -o a", "card master.wav -o a --block 20"))
}

test "whatever fails, the card is whole or absent" with scenarios {
  with_master(() => check_all_or_nothing("card master.wav -o a"))
}
