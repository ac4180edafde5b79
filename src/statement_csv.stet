// Reads a statement from CSV with the columns date, kind, amount and name. Other columns are
// ignored.
import csv
import decimal
import time
import ./money { Money }
import ./statement { Entry, Kind, Refusal, Statement }

pub data BadLine { line: Int, problem: Problem }

pub type Problem =
  | not_csv(csv.ErrorKind)
  | missing_column(Text)
  | entry_in_quotes
  | bad_date
  | bad_kind
  | bad_amount
  | stray_name
  | refused(Refusal)

pub BadLine is Shown {
  fn text(self) -> Text { "line {@line}: {@problem.message()}" }
}

fn Problem.message(self) -> Text {
  match self {
    :not_csv(reason) => "{reason.message()}"
    :missing_column(column) => "the header has no column named {column}"
    :entry_in_quotes => "a quote opens here and closes on a later line, which may hide an entry; "
      + "a real note can go on one line"
    :bad_date => "expected a date such as 2024-03-31"
    :bad_kind =>
      "the kind has to be client deposit, firm deposit, repayment, withdrawal, purchase or payout"
    :bad_amount => "expected an amount such as 1234.50"
    :stray_name =>
      "only a client deposit, a purchase or a payout has a name, so put a note in another column"
    :refused(refusal) => refusal.text()
  }
}

// Fails at the first line that's wrong, since every later share depends on it.
pub fn parse(text: Str) -> Statement fails BadLine {
  parse_rows(text) catch csv.ParseError(e) {
    fail BadLine { line: e.line, problem: :not_csv(e.kind) }
  }
}

fn parse_rows(text: Str) -> Statement {
  // A `csv.named_reader` would refuse a repeated name, even among the columns that are ignored.
  var rows = csv.reader(text, ',')
  _ = rows.next()
  columns = parse_header(rows.row) catch problem { fail BadLine { line: rows.line, problem } }

  var history = Statement.new()
  while rows.next() {
    add_row(edit history, rows.row, columns) catch problem {
      fail BadLine { line: rows.line, problem }
    }
  }

  history
}

// Where each cell is in a row, and how many cells a row has.
type Columns { date: Size, kind: Size, amount: Size, name: Size, count: Size }

fn parse_header(row: [Text]) -> Columns fails Problem {
  headings = row.map(heading => heading.trim().lower_ascii())
  columns = Columns {
    date: find_column(headings, "date"),
    kind: find_column(headings, "kind"),
    amount: find_column(headings, "amount"),
    name: find_column(headings, "name"),
    count: row.size,
  }

  if may_hide_an_entry(row, :header) { fail :entry_in_quotes }
  columns
}

fn find_column(headings: [Text], name: Str) -> Size fails Problem {
  claim succeeds == (headings.count(heading => heading == name) == 1)

  if headings.count(heading => heading == name) > 1 { fail :not_csv(:duplicate_column) }
  headings.find_where(heading => heading == name) else fail :missing_column(name)
}

fn add_row(edit history: Statement, row: [Text], columns: Columns) fails Problem {
  // A row with anything in it is either traced or refused.
  claim if succeeds and row.any(cell => not cell.is_blank()) {
    history.movements.size == old history.movements.size + 1
  }

  if row.size != columns.count { fail :not_csv(:wrong_cell_count) }
  if may_hide_an_entry(row, :entry) { fail :entry_in_quotes }

  // A spreadsheet saves an empty row as commas.
  if row.all(cell => cell.is_blank()) { return }

  date = time.Date.read(row[columns.date].trim()) else fail :bad_date
  kind = parse_kind(row[columns.kind].trim(), row[columns.name].trim())
  amount = parse_amount(row[columns.amount].trim()) else fail :bad_amount
  history.add(Entry { date, kind, amount }) catch refusal { fail :refused(refusal) }
}

// An ordinary row has one date and kind of its own, and the header has none. Any more belong to
// another entry.
table RowKind | own_entries: Int {
  header      | 0
  entry       | 1
}

// Two stray quotes, such as ditto marks, join their lines into one valid row, and the report would
// then add up without the entries it hides.
fn may_hide_an_entry(row: [Text], kind: RowKind) -> Bool {
  could_hold_another_row(row) or entries_in(row) > kind.own_entries
}

// The commas of a whole line that's been joined on end up inside the row's cells.
fn could_hold_another_row(row: [Text]) -> Bool {
  row.any(cell => cell.has('\n') or cell.has('\r'))
    and row.sum(cell => cell.count(",")) >= row.size - 1
}

// Counts the row's lines that have a date and a kind. This finds a hidden entry even if it's short
// of cells, or has become more headings.
fn entries_in(row: [Text]) -> Int {
  row.join(",").lines().count(line => {
    line.split(',').any(is_kind)
      and line.split(',').any(word => time.Date.read(word.trim()) is not none)
  })
}

fn is_kind(word: Str) -> Bool {
  _ = parse_kind(word.trim(), "") catch _ { return false }
  true
}

fn parse_kind(word: Str, name: Str) -> Kind fails Problem {
  unnamed: Kind = match word.lower_ascii() {
    "client deposit" => return :client_deposit(name)
    "purchase" => return :purchase(name)
    "payout" => return :payout(name)
    "firm deposit" => :firm_deposit
    "repayment" => :repayment
    "withdrawal" => :withdrawal
    else => fail :bad_kind
  }

  // The name would seem to say whom this repaid or what it bought, and tracing wouldn't follow it.
  if not name.is_empty() { fail :stray_name }
  unnamed
}

// Accepts 1234.5 and 1,234.50. It refuses 12,50 and 60.000, which mean other amounts in other
// countries, and 1.2E+11, in which a spreadsheet has dropped digits.
pub fn parse_amount(written: Str) -> Money? {
  plain = written.replace(",", "")
  if plain.bytes.any(byte => byte.is_letter()) { return none }
  amount = Money.units(try decimal.read_entered(plain, 2))
  if written == plain { return amount }

  (whole, fraction) = written.cut('.')
  if whole != amount.text().with_commas().cut('.').0 or (fraction else "").has(',') { return none }
  amount
}
