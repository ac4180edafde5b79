// Two stray quotes make one note of all that's between them, and mustn't hide an entry that way.
// The worked examples come first, and then the tests that try many statements.
import ./csv_helpers { add_column, complaint, table_of, text_of }
import ./generated { Step, affordable, history_of }
import ./statement_csv { BadLine, parse }

test "two ditto marks don't hide the entry between them" {
  text = """
    date,kind,amount,name,note
    2024-01-05,client deposit,5,Ann,house sale
    2024-01-05,client deposit,6,Bo,"
    2024-01-05,client deposit,7,Cy,"
    """
  expect complaint(text)
    == "line 3: a quote opens here and closes on a later line, which may hide an entry; a real note can go on one line"
}

test "two ditto marks don't hide a payout" {
  text = """
    date,kind,amount,name,note
    2024-01-05,client deposit,6,Bo,"
    2024-01-05,payout,5,Bo,"
    """
  expect parse(text) fails BadLine { line: 2, problem: :entry_in_quotes }
}

test "two ditto marks don't give one client the amount from a line that has no date" {
  text = """
    date,kind,name,note,amount
    2024-01-05,client deposit,Ann,house sale,500
    2024-01-06,client deposit,Bo,",600
    ,client deposit,Cy,",700
    """
  expect parse(text) fails BadLine { line: 3, problem: :entry_in_quotes }
}

test "two ditto marks don't hide an entry behind one whose address runs over two lines" {
  text = """
    date,address,kind,amount,name,note
    2024-01-05,"Flat 1
    The Mews",client deposit,500,Ann,"
    2024-01-06,High St,client deposit,600,Bo,"
    """
  expect parse(text) fails BadLine { line: 2, problem: :entry_in_quotes }
}

test "a stray quote can't turn the first entry into more headings" {
  text = """
    note,date,kind,amount,name,"
    pipe 5",2024-01-05,client deposit,5,Ann,
    """
  expect parse(text) fails BadLine { line: 1, problem: :entry_in_quotes }
}

test "a note can run over several lines, or read like an entry on one" {
  note = each(
    "Flat 1, The Mews,\nHigh St, Ely",
    "Flat 2, The Mews, High St, Ely, Cambs",
    "repayment,\nof a loan",
    "was 2024-01-05,repayment,5,,",
  )
  text = "date,kind,amount,name,note\n2024-01-05,client deposit,5,Ann,\"{note}\"\n"
  expect parse(text).movements == [:deposit(1, 5)]
}

test "a real note with too many commas is refused at the line where its row begins" {
  text = """
    date,kind,amount,name,note
    2024-01-05,client deposit,500,Ann,"Flat 1,
    Ely"
    2024-01-06,client deposit,300,Bo,"Flat 2, The Mews,
    High St, Ely, Cambs"
    """
  expect parse(text) fails BadLine { line: 4, problem: :entry_in_quotes }
}

test "a row of several lines is refused just when all its cells' commas would make another row" {
  column_count = each(5..9)
  commas = each(2..9)
  line_break = each("\n", "\r\n", "\r")
  padding = ",".repeat(column_count - 5)
  text = "date,kind,amount,name,note{padding}\n"
    + "2024-01-05,client deposit,\"1,000\",\"Lee, Ann\","
    + "\"a{line_break}b{",".repeat(commas - 2)}\"{padding}\n"

  if commas >= column_count - 1 {
    expect parse(text) fails BadLine { line: 2, problem: :entry_in_quotes }
  } else {
    expect parse(text).movements == [:deposit(1, 1000)]
  }
}

test "stray quotes can't hide a line that lacks a good date or kind, even in the header" {
  hidden = each(",client deposit", "2024-02-30,client deposit", "2024-01-05,deposit")
  text = "date,kind,amount,name,note\n2024-01-05,client deposit,5,Ann,\"\n{hidden},7,Cy,\"\n"
  expect parse(text) fails BadLine { line: 2, problem: :entry_in_quotes }

  in_header = "date,kind,amount,name,\"\n{hidden},7,Cy,\"\n2024-01-05,client deposit,5,Ann,\n"
  expect parse(in_header) fails BadLine { line: 1, problem: :entry_in_quotes }
}

test "a line that's short of cells can be hidden only if it lacks a good date or kind" {
  start = "date,kind,amount,name,note\n2024-01-05,client deposit,5,Ann,\"\n"
  expect parse(start + "2024-01-06,withdrawal,2,\"\n") fails BadLine {
    line: 2,
    problem: :entry_in_quotes,
  }

  expect parse(start + ",withdrawal,2,\"\n").movements == [:deposit(1, 5)]
}

const stray_quotes: List<Text> = ["", "rent", `"`, `"see below`, `pipe 5"`, `""`]

test "whatever quotes are typed in the notes, a statement is read whole or refused" (
  drawn: List<Step>,
  columns: List<(u8, List<u8>)>,
) {
  steps = affordable(drawn)
  var rows = table_of(steps)
  for (place, picks) in columns { add_column(edit rows, place, picks, stray_quotes) }
  history = parse(text_of(rows)) catch _ { return }
  expect history == history_of(steps)
}

test "no entry is lost between two quotes, whichever column and rows they're in" {
  steps: List<Step> = [
    Step { action: :client_pays(1), pennies: 900 },
    Step { action: :firm_pays, pennies: 800 },
    Step { action: :takes_to(1), pennies: 3 },
    Step { action: :takes_to(2), pennies: 2 },
    Step { action: :firm_repays, pennies: 1 },
  ]

  var rows = table_of(steps)
  column = each(0..5)
  opened = each(0..5)
  closed = each(opened + 1..6)
  for at, edit row in rows {
    row.insert(column, if at == opened or at == closed { `"` } else { "" })
  }

  expect parse(text_of(rows)) fails BadLine { .. }
}

// Puts the columns in the order that has this number. Five columns have 120 orders.
fn reordered(rows: [List<Text>], order: Size) -> List<List<Text>> {
  rows.map(row => {
    var cells = List<Text>(), rest = order
    for at, cell in row {
      cells.insert(rest % (at + 1), cell)
      rest /= at + 1
    }

    cells
  })
}

// The quotes change nothing, or the statement is refused. So they can't cover up a bad line either.
fn expect_no_harm(quoted: Str, plain: Str) {
  expect complaint(quoted) != "accepted"
    or (complaint(plain) == "accepted" and parse(quoted) == parse(plain))
}

test "two quotes in any cells of two lines do no harm, whatever the order of the columns" {
  var rows: List<List<Text>> = [
    ["date", "kind", "amount", "name", "note"],
    ["2024-01-05", "client deposit", "600", "Bo", ""],
    ["2024-01-06", "client deposit", "700", "Cy", ""],
  ]

  // Blanking a note leaves both entries good.
  rows[each(1, 2)][each(0..5)] = ""
  for order in 0..120 {
    plain = reordered(rows, order)
    for opened in 0..5 {
      for closed in 0..5 {
        var quoted = copy plain
        quoted[1][opened].insert(0, `"`)
        quoted[2][closed].add(`"`)
        expect_no_harm(text_of(quoted), text_of(plain))
      }
    }
  }
}

// How one line is mistyped. A spoiled cell is blank or has nonsense in it.
data Slip { has_ditto: Bool, spoiled: u8?, is_blank: Bool }

test "ditto marks do no harm among lines that have all their cells, good or bad" (
  drawn: List<(Step, Slip)>,
  order: u16,
  has_second_note: Bool,
) {
  var rows = table_of(affordable(drawn.map(line => line.0)))
  for edit row in rows {
    row.grow_by(if has_second_note { 2 } else { 1 }, "")
  }

  var quoted = copy rows
  for at in 1..rows.size {
    slip = drawn[at - 1].1
    if slip.spoiled is some(cell) {
      rows[at][cell % 4] = if slip.is_blank { "" } else { "?" }
      quoted[at] = rows[at]
    }

    if slip.has_ditto { quoted[at][4] = `"` }
  }

  expect_no_harm(text_of(reordered(quoted, order)), text_of(reordered(rows, order)))
}
