// Lays out figures as plain text, in tables. They're given in pennies, since a surplus can be more
// than a Money holds.
import decimal
import unicode { Align }
import ./labels
import ./money { Money }

pub fn heading(title: Str) -> Text { "{title}\n{"-".repeat(title.size)}\n" }

pub fn figure(pennies: i128) -> Text { decimal.text(pennies, Money.places).with_commas() }

// Aligns the leading labels to the left, and the figures to the right.
pub fn aligned(rows: [List<Text>], label_count: Size) -> Text {
  alignments =
    List.filled_by(rows[0].size, at => if at < label_count { Align.left } else { Align.right })
  unicode.format_table(rows, alignments)
}

// A table of figures that ends with each column's total.
pub type Totaled { rows: List<List<Text>>, totals: List<i128> }

pub fn Totaled.new(label_title: Str, titles: [Text]) -> Totaled {
  var top: List<Text> = [label_title]
  top.extend(titles)
  Totaled { rows: [top], totals: List.filled(titles.size, 0) }
}

pub fn Totaled.add(edit self, label: Str, figures: [i128]) {
  @rows.push(row(label, figures))
  for column, pennies in figures { @totals[column] += pennies }
}

pub fn Totaled.finish(edit self) -> Text {
  @rows.push(row(labels.total, @totals))
  aligned(@rows, label_count: 1)
}

fn row(label: Str, figures: [i128]) -> List<Text> {
  var cells: List<Text> = [label]
  for pennies in figures { cells.push(figure(pennies)) }
  cells
}
