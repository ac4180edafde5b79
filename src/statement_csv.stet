// Reads a statement from CSV with the columns date, kind, amount and name. Other columns are
// ignored.
import csv
import decimal
import time
import ./money { Money }
import ./statement { Entry, Kind, Refusal, Statement }

pub data BadLine { line: Int, problem: Problem }

pub type Problem =
  | not_csv(csv.ErrorKind)
  | missing_column(Text)
  | bad_date
  | bad_kind
  | bad_amount
  | stray_name
  | refused(Refusal)

pub BadLine is Shown {
  fn text(self) -> Text { "line {@line}: {@problem.message()}" }
}

fn Problem.message(self) -> Text {
  match self {
    :not_csv(reason) => "{reason.message()}"
    :missing_column(column) => "the header has no column named {column}"
    :bad_date => "expected a date such as 2024-03-31"
    :bad_kind =>
      "the kind has to be client deposit, firm deposit, repayment, withdrawal or purchase"
    :bad_amount => "expected an amount such as 1234.50"
    :stray_name => "only a client deposit or a purchase has a name, so put a note in another column"
    :refused(refusal) => refusal.text()
  }
}

// Fails at the first line that's wrong, since every later share depends on it.
pub fn parse(text: Str) -> Statement fails BadLine {
  parse_rows(text) catch csv.ParseError(e) {
    fail BadLine { line: e.line, problem: :not_csv(e.kind) }
  }
}

fn parse_rows(text: Str) -> Statement {
  var rows = csv.named_reader(text, ',')
  rows.rename_columns(name => name.trim().lower_ascii())
  for column in ["date", "kind", "amount", "name"] {
    if not rows.names.has(column) {
      fail BadLine { line: rows.line, problem: :missing_column(column) }
    }
  }

  var history = Statement.new()
  while rows.next() {
    // A spreadsheet saves an empty row as commas.
    if rows.row.all(cell => cell.is_blank()) { continue }

    entry = parse_entry(rows) catch problem { fail BadLine { line: rows.line, problem } }
    history.add(entry) catch refusal {
      fail BadLine { line: rows.line, problem: :refused(refusal) }
    }
  }

  history
}

fn parse_entry(row: csv.Reader) -> Entry fails Problem {
  date = time.Date.read(cell(row, "date")) else fail :bad_date
  kind = parse_kind(cell(row, "kind"), cell(row, "name"))
  amount = parse_amount(cell(row, "amount")) else fail :bad_amount
  Entry { date, kind, amount }
}

fn cell(row: csv.Reader, column: Str) -> Str {
  from row

  (row.get(column) else panic("the header has every column")).trim()
}

fn parse_kind(word: Str, name: Str) -> Kind fails Problem {
  unnamed: Kind = match word.lower_ascii() {
    "client deposit" => return :client_deposit(name)
    "purchase" => return :purchase(name)
    "firm deposit" => :firm_deposit
    "repayment" => :repayment
    "withdrawal" => :withdrawal
    else => fail :bad_kind
  }

  // The name would seem to say whom this repaid or what it bought, and tracing wouldn't follow it.
  if not name.is_empty() { fail :stray_name }
  unnamed
}

// Accepts 1234.5 and 1,234.50. It refuses 12,50 and 60.000, which mean other amounts in other
// countries, and 1.2E+11, in which a spreadsheet has dropped digits.
fn parse_amount(written: Str) -> Money? {
  plain = written.replace(",", "")
  if plain.bytes.any(byte => byte.is_letter()) { return none }
  amount = Money.units(try decimal.read_entered(plain, 2))
  if written == plain { return amount }

  (whole, fraction) = written.cut('.')
  if whole != amount.text().with_commas().cut('.').0 or (fraction else "").has(',') { return none }
  amount
}
