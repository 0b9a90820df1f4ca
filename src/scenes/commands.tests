// Helps the scenes, which run the real main on a simulated machine.
import server/scenarios { CommandResult, run_command, write_file }
import ../main
import ../takes { raw_bytes, wav_bytes }

pub fn in_scene(scene: fn()) { scenarios.run(main.main, autostart: false, scene) }

// Files to save, and the arguments that give some of them to a command.
pub data Given { files: List<(Text, List<u8>)>, arguments: Text }

pub fn Given.save(self) {
  for (name, bytes) in @files { write_file(name, bytes) }
}

pub fn as_file(bytes: [u8]) -> Given {
  Given { files: [("take.wav", copy bytes)], arguments: "take.wav" }
}

pub fn as_wav(channels: [List<Int>]) -> Given { as_file(wav_bytes(channels)) }

pub fn as_raw(channels: [List<Int>], rate: Int = 1000) -> Given {
  as_raw_set([copy channels], rate)
}

// The files are named from 1.raw on, and each has to have as many channels as the first.
pub fn as_raw_set(set: [List<List<Int>>], rate: Int = 1000) -> Given {
  files = List.filled_by(set.size, i => ("{i + 1}.raw", raw_bytes(set[i])))
  names = files.map(((name, _)) => copy name).join(" ")
  Given { files, arguments: "{names} --raw s16 --rate {rate} --channels {set[0].size}" }
}

// Makes the master's card, and verifies the transfer against it.
pub fn verified(
  master: Given,
  transfer: Given,
  block: Int = 4,
  options: Str = "",
) -> CommandResult {
  var outcome = CommandResult {}
  in_scene(() => {
    master.save()
    expect run_command("card {master.arguments} -o card --block {block}").exit_code == 0
    transfer.save()
    outcome = run_command("verify card {transfer.arguments} {options}")
  })

  outcome
}

pub fn passes(report: Str) -> CommandResult {
  CommandResult { stdout: "verdict: sample-exact\n{report}\n" }
}

pub fn differs(report: Str) -> CommandResult {
  CommandResult { exit_code: 1, stdout: "verdict: differs\n{report}\n" }
}

pub fn trouble(message: Str) -> CommandResult {
  CommandResult { exit_code: 2, stderr: "soundproof: {message}\n" }
}

pub const stray_message = "it has stray bytes after its samples, so it can't serve as a master"
