import ./generated { Step, affordable, history_of }

const header = "date,kind,amount,name\n"

fn complaint(text: Str) -> Text {
  _ = parse(text) catch e { return e.text() }
  "accepted"
}

test "every kind of entry is read" {
  history = parse("""
    date,kind,amount,name
    2024-01-05,client deposit,"1,000.50","Lee, Ann"
    2024-01-05,firm deposit,20,
    2024-02-01,purchase,300,Yacht
    2024-02-02,withdrawal,0.5,
    2024-03-01,repayment,7,
    2024-03-02,Payout,9,"lee, ann"
    """)

  expect history.clients() == ["Lee, Ann"] and history.assets() == ["Yacht"]
  expect history.movements == [
    :deposit(1, 1000.50),
    :deposit(statement.firm, 20),
    :withdrawal(:asset(0), 300),
    :withdrawal(:spent, 0.50),
    :repayment(7),
    :payout(1, 9),
  ]
}

// The header's cells, and then each step's.
fn table_of(steps: [Step]) -> List<List<Text>> {
  var rows: List<List<Text>> = [["date", "kind", "amount", "name"]]
  for step in steps {
    amount = Money.units(step.pennies).text()
    rows.push(match step.kind() {
      :client_deposit(client) => ["2024-03-01", "client deposit", amount, client]
      :firm_deposit => ["2024-03-01", "firm deposit", amount, ""]
      :repayment => ["2024-03-01", "repayment", amount, ""]
      :withdrawal => ["2024-03-01", "withdrawal", amount, ""]
      :purchase(asset) => ["2024-03-01", "purchase", amount, asset]
      :payout(client) => ["2024-03-01", "payout", amount, client]
    })
  }

  rows
}

// Puts a column anywhere in the table. Its cells, from the heading down, are picked from `choices`.
fn add_column(edit rows: List<List<Text>>, place: u8, picks: [u8], choices: [Text]) {
  for at, edit row in rows {
    row.insert(Int(place) % (row.size + 1), choices[Int(picks.get(at) else 0) % choices.size])
  }
}

fn text_of(rows: [List<Text>]) -> Text { rows.map(row => row.join(",") + "\n").join("") }

test "a statement read from CSV is the one that its entries make" (drawn: List<Step>) {
  steps = affordable(drawn)
  expect parse(text_of(table_of(steps))) == history_of(steps)
}

const notes: List<Text> = ["", " ", "Ref", "ref", "5", "repayment", `"a, ""b"""`, "\"a,\nb\""]

test "other columns change nothing, whatever they're called and wherever they are" (
  drawn: List<Step>,
  columns: List<(u8, List<u8>)>,
) {
  steps = affordable(drawn)
  var rows = table_of(steps)
  for (place, picks) in columns { add_column(edit rows, place, picks, notes) }
  expect parse(text_of(rows)) == history_of(steps)
}

const stray_quotes: List<Text> = ["", "rent", `"`, `"see below`, `pipe 5"`, `""`]

test "whatever quotes are typed in the notes, a statement is read whole or refused" (
  drawn: List<Step>,
  columns: List<(u8, List<u8>)>,
) {
  steps = affordable(drawn)
  var rows = table_of(steps)
  for (place, picks) in columns { add_column(edit rows, place, picks, stray_quotes) }
  history = parse(text_of(rows)) catch _ { return }
  expect history == history_of(steps)
}

test "no entry is lost between two quotes, whichever column and rows they're in" {
  steps: List<Step> = [
    Step { action: :client_pays(1), pennies: 900 },
    Step { action: :firm_pays, pennies: 800 },
    Step { action: :takes_to(1), pennies: 3 },
    Step { action: :takes_to(2), pennies: 2 },
    Step { action: :firm_repays, pennies: 1 },
  ]

  var rows = table_of(steps)
  column = each(0..5)
  opened = each(0..5)
  closed = each(opened + 1..6)
  for at, edit row in rows {
    row.insert(column, if at == opened or at == closed { `"` } else { "" })
  }

  expect parse(text_of(rows)) fails BadLine { .. }
}

// Puts the columns in the order that has this number. Five columns have 120 orders.
fn reordered(rows: [List<Text>], order: Size) -> List<List<Text>> {
  rows.map(row => {
    var cells = List<Text>(), rest = order
    for at, cell in row {
      cells.insert(rest % (at + 1), cell)
      rest /= at + 1
    }

    cells
  })
}

// The quotes change nothing, or the statement is refused. So they can't cover up a bad line either.
fn expect_no_harm(quoted: Str, plain: Str) {
  expect complaint(quoted) != "accepted"
    or (complaint(plain) == "accepted" and parse(quoted) == parse(plain))
}

test "two quotes in any cells of two lines do no harm, whatever the order of the columns" {
  var rows: List<List<Text>> = [
    ["date", "kind", "amount", "name", "note"],
    ["2024-01-05", "client deposit", "600", "Bo", ""],
    ["2024-01-06", "client deposit", "700", "Cy", ""],
  ]

  // Blanking a note leaves both entries good.
  rows[each(1, 2)][each(0..5)] = ""
  for order in 0..120 {
    plain = reordered(rows, order)
    for opened in 0..5 {
      for closed in 0..5 {
        var quoted = copy plain
        quoted[1][opened].insert(0, `"`)
        quoted[2][closed].add(`"`)
        expect_no_harm(text_of(quoted), text_of(plain))
      }
    }
  }
}

// How one line is mistyped. A spoiled cell is blank or has nonsense in it.
data Slip { has_ditto: Bool, spoiled: u8?, is_blank: Bool }

test "ditto marks do no harm among lines that have all their cells, good or bad" (
  drawn: List<(Step, Slip)>,
  order: u16,
  has_second_note: Bool,
) {
  var rows = table_of(affordable(drawn.map(line => line.0)))
  for edit row in rows {
    row.grow_by(if has_second_note { 2 } else { 1 }, "")
  }

  var quoted = copy rows
  for at in 1..rows.size {
    slip = drawn[at - 1].1
    if slip.spoiled is some(cell) {
      rows[at][cell % 4] = if slip.is_blank { "" } else { "?" }
      quoted[at] = rows[at]
    }

    if slip.has_ditto { quoted[at][4] = `"` }
  }

  expect_no_harm(text_of(reordered(quoted, order)), text_of(reordered(rows, order)))
}

test "a spreadsheet's export is read, with its columns in any order" {
  text =
    "\u{feff}Name,Note, Amount ,Kind,Date\r\n,,,,\r\nAnn,rent, 5 ,Client Deposit,2024-01-05\r\n"
  expect parse(text).movements == [:deposit(1, 5)]
}

test "two columns that aren't read can have the same name" {
  text = "date,kind,amount,name,Ref,Ref\n2024-01-05,client deposit,5,Ann,a,b\n"
  expect parse(text).movements == [:deposit(1, 5)]
}

test "two ditto marks don't hide the entry between them" {
  text = """
    date,kind,amount,name,note
    2024-01-05,client deposit,5,Ann,house sale
    2024-01-05,client deposit,6,Bo,"
    2024-01-05,client deposit,7,Cy,"
    """
  expect complaint(text)
    == "line 3: a quote opens here and closes on a later line, which may hide an entry; a real note can go on one line"
}

test "two ditto marks don't hide a payout" {
  text = """
    date,kind,amount,name,note
    2024-01-05,client deposit,6,Bo,"
    2024-01-05,payout,5,Bo,"
    """
  expect parse(text) fails BadLine { line: 2, problem: :entry_in_quotes }
}

test "two ditto marks don't give one client the amount from a line that has no date" {
  text = """
    date,kind,name,note,amount
    2024-01-05,client deposit,Ann,house sale,500
    2024-01-06,client deposit,Bo,",600
    ,client deposit,Cy,",700
    """
  expect parse(text) fails BadLine { line: 3, problem: :entry_in_quotes }
}

test "two ditto marks don't hide an entry behind one whose address runs over two lines" {
  text = """
    date,address,kind,amount,name,note
    2024-01-05,"Flat 1
    The Mews",client deposit,500,Ann,"
    2024-01-06,High St,client deposit,600,Bo,"
    """
  expect parse(text) fails BadLine { line: 2, problem: :entry_in_quotes }
}

test "a stray quote can't turn the first entry into more headings" {
  text = """
    note,date,kind,amount,name,"
    pipe 5",2024-01-05,client deposit,5,Ann,
    """
  expect parse(text) fails BadLine { line: 1, problem: :entry_in_quotes }
}

test "a note can run over several lines, or read like an entry on one" {
  note = each(
    "Flat 1, The Mews,\nHigh St, Ely",
    "Flat 2, The Mews, High St, Ely, Cambs",
    "repayment,\nof a loan",
    "was 2024-01-05,repayment,5,,",
  )
  text = "date,kind,amount,name,note\n2024-01-05,client deposit,5,Ann,\"{note}\"\n"
  expect parse(text).movements == [:deposit(1, 5)]
}

test "a real note with too many commas is refused at the line where its row begins" {
  text = """
    date,kind,amount,name,note
    2024-01-05,client deposit,500,Ann,"Flat 1,
    Ely"
    2024-01-06,client deposit,300,Bo,"Flat 2, The Mews,
    High St, Ely, Cambs"
    """
  expect parse(text) fails BadLine { line: 4, problem: :entry_in_quotes }
}

test "a row of several lines is refused just when all its cells' commas would make another row" {
  column_count = each(5..9)
  commas = each(2..9)
  line_break = each("\n", "\r\n", "\r")
  padding = ",".repeat(column_count - 5)
  text = "date,kind,amount,name,note{padding}\n"
    + "2024-01-05,client deposit,\"1,000\",\"Lee, Ann\","
    + "\"a{line_break}b{",".repeat(commas - 2)}\"{padding}\n"

  if commas >= column_count - 1 {
    expect parse(text) fails BadLine { line: 2, problem: :entry_in_quotes }
  } else {
    expect parse(text).movements == [:deposit(1, 1000)]
  }
}

test "stray quotes can't hide a line that lacks a good date or kind, even in the header" {
  hidden = each(",client deposit", "2024-02-30,client deposit", "2024-01-05,deposit")
  text = "date,kind,amount,name,note\n2024-01-05,client deposit,5,Ann,\"\n{hidden},7,Cy,\"\n"
  expect parse(text) fails BadLine { line: 2, problem: :entry_in_quotes }

  in_header = "date,kind,amount,name,\"\n{hidden},7,Cy,\"\n2024-01-05,client deposit,5,Ann,\n"
  expect parse(in_header) fails BadLine { line: 1, problem: :entry_in_quotes }
}

test "a line that's short of cells can be hidden only if it lacks a good date or kind" {
  start = "date,kind,amount,name,note\n2024-01-05,client deposit,5,Ann,\"\n"
  expect parse(start + "2024-01-06,withdrawal,2,\"\n") fails BadLine {
    line: 2,
    problem: :entry_in_quotes,
  }

  expect parse(start + ",withdrawal,2,\"\n").movements == [:deposit(1, 5)]
}

test "a bad header is refused" {
  expect complaint("") == "line 1: the header has no column named date"
  expect complaint("2024-01-05,repayment,5,\n") == "line 1: the header has no column named date"
  expect complaint("date,kind,amount\n") == "line 1: the header has no column named name"
  expect parse("date,{each("date", "Date")},kind,amount,name\n") fails BadLine {
    problem: :not_csv(:duplicate_column),
    ..,
  }
}

test "a header that repeats any of the four columns is refused, wherever it does" {
  var headings: List<Text> = ["date", "kind", "amount", "name"]
  repeated = headings[each(0..4)]
  headings.insert(each(0..=4), each(repeated, " {repeated.upper_ascii()} "))
  expect parse(text_of([headings])) fails BadLine { line: 1, problem: :not_csv(:duplicate_column) }
}

test "a row that lacks its date, its kind or its amount is refused" {
  start = header + "2024-01-05,client deposit,100.00,Ann\n"
  expect parse(start + ",client deposit,50.00,Bo") fails BadLine { line: 3, problem: :bad_date }
  expect parse(start + "2024-01-06,,50.00,") fails BadLine { line: 3, problem: :bad_kind }
  expect parse(start + "2024-01-06,withdrawal,,") fails BadLine { line: 3, problem: :bad_amount }
}

test "whichever of a row's cells are blank, it's skipped only if they all are" {
  blank = each("", " ")
  cells = ["2024-01-05", "client deposit", "5", "Ann", "rent"].map(cell => each(cell, blank))
  text = "date,kind,amount,name,note\n{cells.join(",")}\n"

  if cells.all(cell => cell == blank) {
    expect parse(text) == Statement.new()
  } else if cells[..4].all(cell => cell != blank) {
    expect parse(text).movements == [:deposit(1, 5)]
  } else {
    expect parse(text) fails BadLine { line: 2, .. }
  }
}

test "a bad entry is refused with its line" {
  start = header + "2024-01-05,client deposit,100,Ann\n\n"
  expect complaint(start + "2024-02-30,withdrawal,1,")
    == "line 4: expected a date such as 2024-03-31"
  expect parse(start + "2024-01-06,deposit,1,Bo") fails BadLine { line: 4, problem: :bad_kind }
  expect parse(start + "2024-01-06,repayment,1,Ann") fails BadLine { line: 4, problem: :stray_name }
  expect parse(start + "2024-01-06,withdrawal,1,000,") fails BadLine {
    line: 4,
    problem: :not_csv(:wrong_cell_count),
  }

  expect complaint(start + "2024-01-06,withdrawal,1")
    == "line 4: a row has a different number of cells than the header"
  expect complaint(start + "2024-01-06,withdrawal,-5,")
    == "line 4: the amount has to be more than 0"
  expect complaint(start + "2024-01-06,withdrawal,101,")
    == "line 4: this takes out more than the 100.00 that's in the account"
  expect complaint(start + "2024-01-04,withdrawal,1,")
    == "line 4: the date is before that of the entry above, 2024-01-05"
}

test "each refusal says what to mend" {
  start = header + "2024-01-05,firm deposit,92233720368547758.07,\n2024-01-06,"
  expect complaint(start + "deposit,1,Bo")
    == "line 3: the kind has to be client deposit, firm deposit, repayment, withdrawal, purchase or payout"
  expect complaint(start + "withdrawal,\"1.2,3\",") == "line 3: expected an amount such as 1234.50"
  expect complaint(start + "{each("firm deposit", "repayment", "withdrawal")},1,Ann")
    == "line 3: only a client deposit, a purchase or a payout has a name, so put a note in another column"
  expect complaint(start + "purchase,1,")
    == "line 3: a client deposit has to name its client, and a purchase its asset"
  expect complaint(start + "repayment,0.01,")
    == "line 3: the deposits add up to more than 92233720368547758.07"
}

test "a payout of more than the client is owed is refused with that sum" {
  expect complaint("""
    date,kind,amount,name
    2024-01-02,client deposit,100.00,Ann
    2024-01-03,client deposit,500.00,Bo
    2024-01-04,payout,37.00,Ann
    2024-01-05,payout,64.00,Ann
    """)
    == "line 5: this pays out more than the 63.00 that the client is owed"
}

test "a payout to someone who only deposits later is refused, though an asset has their name" {
  expect complaint("""
    date,kind,amount,name
    2024-01-02,client deposit,100.00,Ann
    2024-01-03,purchase,20.00,Bo
    2024-01-04,payout,10.00,Bo
    2024-01-05,client deposit,50.00,Bo
    """)
    == "line 4: a payout has to name a client who has already deposited"
}

test "an amount that could be misread is refused" {
  written = each(
    "",
    "12,50",
    "0,500",
    "1,23,456",
    "1.2,3",
    "1,234.5,0",
    "1,234.,",
    "60.000",
    "1.005",
    "1.2E+11",
    "£5",
    "92233720368547758.08",
  )
  expect parse_amount(written) is none
}

test "any amount reads back, with or without commas" (amount: Money) {
  expect parse_amount(amount.text()) == amount
  expect parse_amount(amount.text().with_commas()) == amount
}

// Reads digits, commas and points one at a time, straight from the rule in NOTES.md.
fn pennies_by_hand(written: Str) -> Int? {
  (whole, after_point) = written.cut('.')
  fraction = after_point else ""
  if fraction.size > 2 or not fraction.bytes.all(byte => byte.is_digit()) { return none }
  if whole.is_empty() and fraction.is_empty() { return none }

  is_grouped = whole.has(',')
  if is_grouped and whole[0] is '0' | ',' { return none }

  var pennies = 0
  for at, byte in whole.bytes {
    if (byte == ',') != (is_grouped and (whole.size - at) % 4 == 0) { return none }
    if byte.to_digit(10) is some(digit) { pennies = pennies * 10 + digit }
  }

  pennies * 100 + try fraction.pad_end(2, '0').to_int()
}

test "every short text of digits, commas and points is read as the rule says" {
  var texts: List<Text> = [""]
  for _ in 0..8 {
    texts = texts.flat_map(text => ["0", "7", ",", "."].map(symbol => text + symbol))
    for written in texts {
      expect parse_amount(written).map(amount => amount.units) == pennies_by_hand(written)
    }
  }
}
