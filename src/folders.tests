test "a name has to end .wav, in any case, and not begin with a dot" {
  expect is_wav_name(each("a.wav", "A.WAV", "a.b.wAv"))
  expect not is_wav_name(each(".wav", "._1.wav", "a.wave", "a.wav.txt", "awav"))
}

test "numbers go by their size, and all else by its bytes" {
  names: List<Text> = [
    "-1.wav",
    "0.wav",
    "00.wav",
    "01.wav",
    "1.wav",
    "01a.wav",
    "1a.wav",
    "01b.wav",
    "2.wav",
    "10.wav",
    "99999999999999999999.wav",
    "100000000000000000000.wav",
    "B.wav",
    "a 2.wav",
    "a.wav",
    "a2-9.wav",
    "a2-10.wav",
    "a10-1.wav",
    system.decode_file_name([0x80]),
    "é.wav",
  ]

  expect in_order(names.reversed()) == names
}

// Compares two names as the rule is worded, apart from ties. It's negative if `a` comes first.
fn compared(a: Str, b: Str) -> Int {
  if a.is_empty() or b.is_empty() { return a.size - b.size }
  digits = ascii_set("0123456789")
  (a_run, b_run) = (a.skip(0, digits), b.skip(0, digits))
  if a[..a_run].to_int() is some(x) and b[..b_run].to_int() is some(y) {
    return if x == y { compared(a[a_run..], b[b_run..]) } else { x - y }
  }

  if a[0] == b[0] { compared(a[1..], b[1..]) } else { Int(a[0]) - b[0] }
}

type Letter = Int where 0 <= it < 6
type Spelling = List<Letter> where it.size <= 6

test "a folder's names are in the order that the rule gives" (spellings: List<Spelling>) {
  names = in_order(spellings.map(letters => letters.map(at => "019.:a"[at..at + 1]).join("")))
  for i in 1..names.size {
    order = compared(names[i - 1], names[i])
    expect order < 0 or (order == 0 and names[i - 1] <= names[i])
  }
}
