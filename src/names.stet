// Decides which spellings are the same name, for clients and assets alike.
import unicode

// Two names are the same if their keys are. Case and characters that show nothing don't count, and
// nor does white space, except that it divides words. The apostrophes are one character, and so are
// the i's. A name with nothing to see has an empty key.
pub fn key_of(name: Str) -> Text {
  // These go first, since one could sit inside a run of spaces, or between a letter and its accent.
  var visible = ""
  for char in name.chars {
    if not shows_nothing(char) { visible.push_char(char) }
  }

  // Working on Unicode's key can only join names, and never part two that match by its rules.
  standard = unicode.name_key(unicode.words(visible).join(" "))

  // The last step changes nothing in ASCII, which most names are, so skipping it just saves time.
  if standard.is_ascii() { standard } else { with_one_apostrophe_and_i(standard) }
}

fn shows_nothing(char: Char) -> Bool {
  unicode.is_default_ignorable(char) or (unicode.category(char) is :control and not char.is_space())
}

// In lower case, İ is an i and then a dot, and another accent can come between the two.
fn with_one_apostrophe_and_i(lower_case: Str) -> Text {
  var plain = "", letter = ' '
  for char in unicode.nfd(lower_case).chars {
    if unicode.category(char) is not :nonspacing_mark | :spacing_mark { letter = char }
    match char {
      '‘' | '’' => plain.add("'")
      'ı' => plain.add("i")
      '\u{307}' if letter is 'i' | 'ı' => {}
      else => plain.push_char(char)
    }
  }

  plain
}
