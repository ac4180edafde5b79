// Decides which spellings are the same name, for clients and assets alike.
import unicode

// Two names are the same if their keys are. Case and characters that show nothing don't count, and
// nor does white space, except that it divides words, or the kind of apostrophe. A name with
// nothing to see has an empty key.
pub fn key_of(name: Str) -> Text {
  // These go first, since one could sit inside a run of spaces, or between a letter and its accent.
  var visible = ""
  for char in name.chars {
    if not shows_nothing(char) {
      visible.push_char(if char is '‘' | '’' { '\'' } else { char })
    }
  }

  unicode.name_key(unicode.words(visible).join(" "))
}

fn shows_nothing(char: Char) -> Bool {
  unicode.is_default_ignorable(char) or (unicode.category(char) is :control and not char.is_space())
}
