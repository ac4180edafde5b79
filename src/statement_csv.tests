// Stray quotes, and notes of several lines, are tested in stray_quotes.tests.
import ./csv_helpers { add_column, complaint, table_of, text_of }
import ./generated { Step, affordable, history_of }

const header = "date,kind,amount,name\n"

test "every kind of entry is read" {
  history = parse("""
    date,kind,amount,name
    2024-01-05,client deposit,"1,000.50","Lee, Ann"
    2024-01-05,firm deposit,20,
    2024-02-01,purchase,300,Yacht
    2024-02-02,withdrawal,0.5,
    2024-03-01,repayment,7,
    2024-03-02,Payout,9,"lee, ann"
    """)

  expect history.clients() == ["Lee, Ann"] and history.assets() == ["Yacht"]
  expect history.movements == [
    :deposit(1, 1000.50),
    :deposit(statement.firm, 20),
    :withdrawal(:asset(0), 300),
    :withdrawal(:spent, 0.50),
    :repayment(7),
    :payout(1, 9),
  ]
}

test "a statement read from CSV is the one that its entries make" (drawn: List<Step>) {
  steps = affordable(drawn)
  expect parse(text_of(table_of(steps))) == history_of(steps)
}

const notes: List<Text> = ["", " ", "Ref", "ref", "5", "repayment", `"a, ""b"""`, "\"a,\nb\""]

test "other columns change nothing, whatever they're called and wherever they are" (
  drawn: List<Step>,
  columns: List<(u8, List<u8>)>,
) {
  steps = affordable(drawn)
  var rows = table_of(steps)
  for (place, picks) in columns { add_column(edit rows, place, picks, notes) }
  expect parse(text_of(rows)) == history_of(steps)
}

test "a spreadsheet's export is read, with its columns in any order" {
  text =
    "\u{feff}Name,Note, Amount ,Kind,Date\r\n,,,,\r\nAnn,rent, 5 ,Client Deposit,2024-01-05\r\n"
  expect parse(text).movements == [:deposit(1, 5)]
}

test "two columns that aren't read can have the same name" {
  text = "date,kind,amount,name,Ref,Ref\n2024-01-05,client deposit,5,Ann,a,b\n"
  expect parse(text).movements == [:deposit(1, 5)]
}

test "a bad header is refused" {
  expect complaint("") == "line 1: the header has no column named date"
  expect complaint("2024-01-05,repayment,5,\n") == "line 1: the header has no column named date"
  expect complaint("date,kind,amount\n") == "line 1: the header has no column named name"
  expect parse("date,{each("date", "Date")},kind,amount,name\n") fails BadLine {
    problem: :not_csv(:duplicate_column),
    ..,
  }
}

test "a header that repeats any of the four columns is refused, wherever it does" {
  var headings: List<Text> = ["date", "kind", "amount", "name"]
  repeated = headings[each(0..4)]
  headings.insert(each(0..=4), each(repeated, " {repeated.upper_ascii()} "))
  expect parse(text_of([headings])) fails BadLine { line: 1, problem: :not_csv(:duplicate_column) }
}

test "a row that lacks its date, its kind or its amount is refused" {
  start = header + "2024-01-05,client deposit,100.00,Ann\n"
  expect parse(start + ",client deposit,50.00,Bo") fails BadLine { line: 3, problem: :bad_date }
  expect parse(start + "2024-01-06,,50.00,") fails BadLine { line: 3, problem: :bad_kind }
  expect parse(start + "2024-01-06,withdrawal,,") fails BadLine { line: 3, problem: :bad_amount }
}

test "whichever of a row's cells are blank, it's skipped only if they all are" {
  blank = each("", " ")
  cells = ["2024-01-05", "client deposit", "5", "Ann", "rent"].map(cell => each(cell, blank))
  text = "date,kind,amount,name,note\n{cells.join(",")}\n"

  if cells.all(cell => cell == blank) {
    expect parse(text) == Statement.new()
  } else if cells[..4].all(cell => cell != blank) {
    expect parse(text).movements == [:deposit(1, 5)]
  } else {
    expect parse(text) fails BadLine { line: 2, .. }
  }
}

test "a bad entry is refused with its line" {
  start = header + "2024-01-05,client deposit,100,Ann\n\n"
  expect complaint(start + "2024-02-30,withdrawal,1,")
    == "line 4: expected a date such as 2024-03-31"
  expect parse(start + "2024-01-06,deposit,1,Bo") fails BadLine { line: 4, problem: :bad_kind }
  expect parse(start + "2024-01-06,repayment,1,Ann") fails BadLine { line: 4, problem: :stray_name }
  expect parse(start + "2024-01-06,withdrawal,1,000,") fails BadLine {
    line: 4,
    problem: :not_csv(:wrong_cell_count),
  }

  expect complaint(start + "2024-01-06,withdrawal,1")
    == "line 4: a row has a different number of cells than the header"
  expect complaint(start + "2024-01-06,withdrawal,-5,")
    == "line 4: the amount has to be more than 0"
  expect complaint(start + "2024-01-06,withdrawal,101,")
    == "line 4: this takes out more than the 100.00 that's in the account"
  expect complaint(start + "2024-01-04,withdrawal,1,")
    == "line 4: the date is before that of the entry above, 2024-01-05"
}

test "each refusal says what to mend" {
  start = header + "2024-01-05,firm deposit,92233720368547758.07,\n2024-01-06,"
  expect complaint(start + "deposit,1,Bo")
    == "line 3: the kind has to be client deposit, firm deposit, repayment, withdrawal, purchase or payout"
  expect complaint(start + "withdrawal,\"1.2,3\",") == "line 3: expected an amount such as 1234.50"
  expect complaint(start + "{each("firm deposit", "repayment", "withdrawal")},1,Ann")
    == "line 3: only a client deposit, a purchase or a payout has a name, so put a note in another column"
  expect complaint(start + "purchase,1,")
    == "line 3: a client deposit has to name its client, and a purchase its asset"
  expect complaint(start + "repayment,0.01,")
    == "line 3: the deposits add up to more than 92233720368547758.07"
}

test "a payout of more than the client is owed is refused with that sum" {
  expect complaint("""
    date,kind,amount,name
    2024-01-02,client deposit,100.00,Ann
    2024-01-03,client deposit,500.00,Bo
    2024-01-04,payout,37.00,Ann
    2024-01-05,payout,64.00,Ann
    """)
    == "line 5: this pays out more than the 63.00 that the client is owed"
}

test "a payout to someone who only deposits later is refused, though an asset has their name" {
  expect complaint("""
    date,kind,amount,name
    2024-01-02,client deposit,100.00,Ann
    2024-01-03,purchase,20.00,Bo
    2024-01-04,payout,10.00,Bo
    2024-01-05,client deposit,50.00,Bo
    """)
    == "line 4: a payout has to name a client who has already deposited"
}

test "an amount that could be misread is refused" {
  written = each(
    "",
    "12,50",
    "0,500",
    "1,23,456",
    "1.2,3",
    "1,234.5,0",
    "1,234.,",
    "60.000",
    "1.005",
    "1.2E+11",
    "£5",
    "92233720368547758.08",
  )
  expect parse_amount(written) is none
}

test "any amount reads back, with or without commas" (amount: Money) {
  expect parse_amount(amount.text()) == amount
  expect parse_amount(amount.text().with_commas()) == amount
}

// Reads digits, commas and points one at a time, straight from the rule in NOTES.md.
fn pennies_by_hand(written: Str) -> Int? {
  (whole, after_point) = written.cut('.')
  fraction = after_point else ""
  if fraction.size > 2 or not fraction.bytes.all(byte => byte.is_digit()) { return none }
  if whole.is_empty() and fraction.is_empty() { return none }

  is_grouped = whole.has(',')
  if is_grouped and whole[0] is '0' | ',' { return none }

  var pennies = 0
  for at, byte in whole.bytes {
    if (byte == ',') != (is_grouped and (whole.size - at) % 4 == 0) { return none }
    if byte.to_digit(10) is some(digit) { pennies = pennies * 10 + digit }
  }

  pennies * 100 + try fraction.pad_end(2, '0').to_int()
}

test "every short text of digits, commas and points is read as the rule says" {
  var texts: List<Text> = [""]
  for _ in 0..8 {
    texts = texts.flat_map(text => ["0", "7", ",", "."].map(symbol => text + symbol))
    for written in texts {
      expect parse_amount(written).map(amount => amount.units) == pennies_by_hand(written)
    }
  }
}
