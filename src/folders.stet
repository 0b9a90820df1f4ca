// Finds the files that a folder stands for.
import io
import system
import ./recording { Source }
import ./stems { Unusable }

// A name that leads nowhere isn't one, so opening it says what's wrong.
pub fn is_folder(path: Path) -> Bool { io.stat(path)?.kind == :folder }

// Returns the WAV files that are directly in the folder, in order.
pub fn wav_files(folder: Source) -> List<Source> {
  claim if succeeds { result.size > 0 }

  var prefix = folder.name[..]
  while prefix.strip_suffix("/") is some(shorter) { prefix = shorter }
  names = in_order(io.list_names(folder.path).filter(name => is_wav_name(name)))
  listed = names.map(name => {
    path = folder.path.inside(name) else panic("a listed name is one name")
    Source { name: "{prefix}/{name}", path }
  })

  files = listed.filter(file => not is_folder(file.path))
  if files.is_empty() {
    fail Unusable { name: folder.name, reason: "it has no .wav files" }
  }

  files
}

fn is_wav_name(name: Str) -> Bool {
  name.lower_ascii().ends_with(".wav") and not name.starts_with(".")
}

fn in_order(names: [Text]) -> List<Text> {
  names.sorted_by(name => {
    bytes = system.raw_name_bytes(name)
    (by_number(bytes), bytes)
  })
}

// Returns a key in which a run of digits sorts by its number, however long that is: first by how
// many digits it needs, and then by those. Against any other byte, it sorts as a digit does.
fn by_number(name: [u8]) -> List<Int> {
  var key = List<Int>(), rest = name
  while rest.first() is some(first) {
    run = rest.find_where(byte => not byte.is_digit()) else rest.size
    if run == 0 {
      key.push(first)
    } else {
      zeros = rest[..run].skip(0, "0")
      key.extend(['0', run - zeros])
      for digit in rest[zeros..run] { key.push(digit) }
    }

    rest = rest[max(run, 1)..]
  }

  key
}
