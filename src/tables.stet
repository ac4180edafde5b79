// Lays out figures as plain text, in tables. They're given in pennies, since a surplus can be more
// than a Money holds.
import decimal
import unicode { Align }
import ./labels
import ./money { Money }

pub fn heading(title: Str) -> Text { "{title}\n{"-".repeat(title.size)}\n" }

pub fn figure(pennies: i128) -> Text { decimal.text(pennies, Money.places).with_commas() }

// Aligns the leading labels to the left, and the figures to the right.
pub fn aligned(rows: [List<Text>], label_count: Size) -> Text {
  alignments =
    List.filled_by(rows[0].size, at => if at < label_count { Align.left } else { Align.right })
  unicode.format_table(rows, alignments)
}

// A table of figures that ends with each column's total.
pub type Totaled { rows: List<List<Text>>, totals: List<i128> }

pub fn Totaled.new(label_title: Str, titles: [Text]) -> Totaled {
  var top: List<Text> = [label_title]
  top.extend(titles)
  Totaled { rows: [top], totals: List.filled(titles.size, 0) }
}

pub fn Totaled.start_row(edit self, label: Str) {
  var cells = List<Text>()
  cells.reserve(1 + @totals.size)
  cells.push(label)
  @rows.push(cells)
}

// Adds the next figure to the row that was last started.
pub fn Totaled.add(edit self, pennies: i128) {
  edit cells = @rows[@rows.size - 1]
  @totals[cells.size - 1] += pennies
  cells.push(figure(pennies))
}

pub fn Totaled.finish(edit self) -> Text {
  @rows.push([labels.total] + @totals.map(figure))
  aligned(@rows, label_count: 1)
}
