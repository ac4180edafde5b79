// Every character that Unicode has, apart from those that only space a name or show nothing.
fn visible_chars() -> List<Char> {
  var chars = List<Char>()
  for code in 0..0x11_0000 {
    char = Char.of(u32(code)) else continue
    if unicode.category(char) is :unassigned | :private_use { continue }
    if not char.is_space() and not shows_nothing(char) { chars.push(char) }
  }

  chars
}

test "every character matches its capital and its small letter" {
  for char in visible_chars() {
    for other in [
      unicode.upper("{char}"),
      unicode.lower("{char}"),
      unicode.lower_simple("{char}"),
    ] {
      expect key_of(other) == key_of("{char}")
    }
  }
}

test "only the apostrophes and the i's match where Unicode's own rules keep them apart" {
  var first_with_key = Map<Text, Text>(), joined = List<Char>()
  for char in visible_chars() {
    standard = unicode.name_key("{char}")
    if first_with_key.get_or_insert(key_of("{char}"), standard) != standard { joined.push(char) }
  }

  expect joined == ['İ', 'ı', '‘', '’']
}

test "the step that a name in ASCII skips would leave it as it is" {
  for code in 0..128 {
    name = "i{Char(u8(code))}"
    expect with_one_apostrophe_and_i(name) == name
  }
}

// Letters, and accents that go above, below or between them.
const pieces: List<Text> = [
  "i",
  "I",
  "İ",
  "ı",
  "į",
  "Ị",
  "í",
  "ﬁ",
  "f",
  "\u{307}",
  "\u{301}",
  "\u{323}",
  "\u{328}",
  "\u{345}",
]

test "short names that match by Unicode's own rules match here, however their accents are typed" {
  var names: List<Text> = [""], keys = Map<Text, Text>()
  for _ in 0..4 {
    names = names.flat_map(name => pieces.map(piece => name + piece))
    for name in names {
      expect keys.get_or_insert(unicode.name_key(name), key_of(name)) == key_of(name)
    }
  }
}
