// Shows names so that a reader can tell a report's rows apart.
import unicode
import ./names { key_of }

pub const the_firm = "(the firm)"
pub const total = "Total"

// Returns each name as it is, unless it would look like another name or one of the labels above.
// Such a name is put in quotes, with its invisible characters spelled out.
pub fn of(names: [Text]) -> List<Text> {
  var uses = Map<Text, Int>()
  for label in [the_firm, total] { uses.increment(look_of(label)) }
  for name in names { uses.increment(look_of(name)) }

  names.map(name => {
    look = look_of(name)
    if uses[look] > 1 or look.starts_with("\"") { spelled_out(name) } else { copy name }
  })
}

// What a reader can make out of a name in a table.
fn look_of(name: Str) -> Text { key_of(unicode.format_table([[name]], [])) }

fn spelled_out(name: Str) -> Text {
  var spelled = "", previous = ' '
  for char in name.chars {
    is_plain = unicode.is_printable(char) and not unicode.is_default_ignorable(char)
    if is_plain and char != '\\' and not (char == ' ' and previous == ' ') {
      spelled.push_char(char)
    } else {
      spelled.add("\\u\{{Int(char).to_radix(16, 1)}\}")
    }

    previous = char
  }

  "\"{spelled}\""
}
