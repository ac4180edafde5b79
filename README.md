# Tracing mixed client money

A failed firm kept its clients' money in one account and spent some of it. This library, and its
command `trace-money`, help the firm's insolvency accountants work out whose money remains and where
the rest went. They read the account's statement, and compare three methods:

- **First in, first out** takes the oldest money first.
- **Proportional** shares what's left, and the assets, by what each client is owed. A client is owed
  their deposits less what has been paid out to them.
- **Rolling** reduces all the present owners at every withdrawal, by what each then holds.

Before you rely on a figure, read the [limits](#limits), and the finer rules in
[NOTES.md](NOTES.md).

## Tracing a statement

This statement is in [examples/statement.csv](examples/statement.csv):

    date,kind,amount,name,note
    2024-01-05,client deposit,10000.00,Ann,
    2024-01-12,client deposit,30000.00,Bo,
    2024-02-01,purchase,20000.00,Yacht,
    2024-03-04,client deposit,20000.00,Cy,
    2024-04-15,withdrawal,30000.00,,wages and rent
    2024-05-02,firm deposit,5000.00,,fees received
    2024-05-20,repayment,3000.00,,after the audit

Build the command, and give it the file, or `-` for standard input:

    stet build -o tmp/trace-money
    tmp/trace-money examples/statement.csv

The report compares each client's recovery, and then shows where each method says the money went:

    Remaining in the account: 18,000.00

    Recovery: money in the account, and in assets at cost
    -----------------------------------------------------
    Client    Paid in  First in, first out  Proportional    Rolling
    Ann     10,000.00            10,000.00      5,500.00   6,625.00
    Bo      30,000.00            12,000.00     16,500.00  19,875.00
    Cy      20,000.00            11,000.00     11,000.00   6,500.00
    Total   60,000.00            33,000.00     33,000.00  33,000.00

    First in, first out
    -------------------
    Owner         Paid in  In account  In assets      Spent
    Ann         10,000.00        0.00  10,000.00       0.00
    Bo          30,000.00    2,000.00  10,000.00  18,000.00
    Cy          20,000.00   11,000.00       0.00   9,000.00
    (the firm)   8,000.00    5,000.00       0.00   3,000.00
    Total       68,000.00   18,000.00  20,000.00  30,000.00

    Asset  Owner      Stake   Share
    Yacht  Ann    10,000.00  50.00%
    Yacht  Bo     10,000.00  50.00%

    Proportional
    ------------
    Owner         Paid in  In account  In assets      Spent
    Ann         10,000.00    2,166.67   3,333.33   4,500.00
    Bo          30,000.00    6,500.00  10,000.00  13,500.00
    Cy          20,000.00    4,333.33   6,666.67   9,000.00
    (the firm)   8,000.00    5,000.00       0.00   3,000.00
    Total       68,000.00   18,000.00  20,000.00  30,000.00

    Asset  Owner      Stake   Share
    Yacht  Ann     3,333.33  16.67%
    Yacht  Bo     10,000.00  50.00%
    Yacht  Cy      6,666.67  33.33%

    Rolling
    -------
    Owner         Paid in  In account  In assets      Spent
    Ann         10,000.00    1,625.00   5,000.00   3,375.00
    Bo          30,000.00    4,875.00  15,000.00  10,125.00
    Cy          20,000.00    6,500.00       0.00  13,500.00
    (the firm)   8,000.00    5,000.00       0.00   3,000.00
    Total       68,000.00   18,000.00  20,000.00  30,000.00

    Asset  Owner      Stake   Share
    Yacht  Ann     5,000.00  25.00%
    Yacht  Bo     15,000.00  75.00%

The command exits with 1 for a bad statement, 2 for a bad argument or a file that it can't read, and
3 if it can't write the report.

### Writing your own

A statement is a UTF-8 CSV file with the columns `date`, `kind`, `amount` and `name`, and any others
are ignored. Write dates and amounts as above, with every amount more than 0, and list the entries
in the order that they happened. The account starts empty, so enter an opening balance as its
owners' deposits.

| kind | name | What it is |
|-|-|-|
| `client deposit` | the client | A client's money comes in. |
| `firm deposit` | | The firm's own money comes in, and stays the firm's. |
| `repayment` | | The firm pays in to make good what clients have lost. |
| `withdrawal` | | Money is spent. |
| `purchase` | the asset | A withdrawal pays for an asset, or for part of one. |
| `payout` | the client | Money is paid to a client, or on their instructions. |

A payout can't be more than the client is owed, and isn't part of their recovery. If their own money
in the account doesn't cover it, the owners whose money does take over that much of their losses,
and the report shows how much. Names that differ only in case or spacing are the same.

### Counting assets at their worth

An asset counts at its cost, unless you say what it's now worth. Use `--worth` once for each:

    tmp/trace-money --worth Yacht=12,000.00 examples/statement.csv

Each method divides the worth among the asset's owners by their stakes, and a client's part counts
toward their recovery in place of their stake. A recovery never exceeds what the client is owed. The
report lists anything above that as their surplus, and who gets it is for the court.

## Using the library

In your own project, run `stet add THIS_FOLDER scope/trace_money`, with a scope of your choice, and
write `import scope/trace_money`. [trace_money.stet](trace_money.stet) lists what it offers, and
[examples/library.stet](examples/library.stet) is a whole program that uses it.

Add each `Entry` to a `Statement`, or read one with `parse_csv`. Then `follow(history, method)`
returns a `Share` at cost for each client and one for the firm. To count the assets at their worth,
`apply` a `Valuation` to that result.

## Limits

Unless it refuses the statement, the command gives no warning of any of these.

### Reading a statement

- Two stray quotes make one note of all that's between them. To catch that, a row that runs over
  several lines is refused if the commas inside its cells are enough for another row, which is four
  or more with five columns. **This refuses a few real notes too,** such as a long address, so put
  such a note on one line.
- Stray quotes can still lose or change an entry if a line that they join is short of cells, so type
  each entry on its own line with all its cells. They can also turn a line that lacks a good date or
  kind into more headings. Any ordinary row below it is then refused, but a statement with no other
  row is reported as empty.
- An unquoted comma in an amount passes if the row also lacks its last cell. Under the header
  `date,kind,name,amount,note`, a row that ends `Ann,1,250.00` is for 1.00.
- A file that's cut short can pass, at the end of a line or inside a row's last cell. There's no
  closing balance to check it against.

### Names

- Accents count, so `José` and `JOSE` are two clients. So are `Νίκος` and `ΝΙΚΟΣ`, though Greek
  drops its accents in capitals.
- `ß` matches `ss`, so `Weiß` and `Weiss` are one client, even if they're two people.
- Other names that only look alike are two clients, as when one has a letter of another alphabet, or
  ends in a blank Braille cell.
- A name that's written right to left, as in Hebrew, can reverse the order of its row's figures in a
  viewer that follows Unicode's rules for direction.

### Worths

- A repayment buys the clients' stakes at cost. So if the asset has gained and the repaid money is
  lost again, the firm has the gain while a client is short.
- A worth is divided by stakes that are already rounded. If an asset is worth 1,000 times its cost,
  an odd penny of stake becomes 10.00.
- In the library, apply a valuation only to its own statement's results. It checks just that the
  number of assets is the same, and stops the program if it isn't.

### Rounding

Everyone holds whole pennies after every entry, so rounding can build up, by under a penny at a
time. These ways are known:

- A repayment is rounded by itself. If Ann has lost 600.00 and Bo 400.00, a hundred repayments of
  0.01 all go to Ann, except under the proportional method. With 200 clients and 120 repayments of
  10,000.00, the worst figure was out by 0.53.
- A withdrawal or a payout that empties the account, or nearly, has to take whatever rounding left
  there. If that happens again and again, for different assets in turn, an owner can end with too
  much of one and too little of another.
- If the same amounts repeat and keep buying new assets, rounding in those can shift the spent
  money, and so a recovery, even in a full account. In one test it reaches 0.32 after 5,000 entries.
- If the same small payout repeats, so can its rounding in "Payouts made with other owners' money".
  After 300 payouts of 0.09, rolling has shown 9.00 where the exact figure is 9.64.
- First in, first out rounds what's taken from a repayment as rolling does what's taken from the
  account. So it can build up there too, as when one repayment after another is used up for
  different assets in turn.

### Time and memory

- The time grows with clients times withdrawals and repayments. 1,000 clients and 50,000 entries
  take about a second, and 10,000 clients and 300,000 entries take about a minute.
- Payouts that the clients' own money covers take time in step with the statement. 200,000 clients
  who each deposit and are paid take about a second, and twice as many take twice as long.
- Any other payout counts as a withdrawal for each asset that it reaches, and one for spent money.
  With 2,000 clients, 100,000 entries and payouts as common as deposits, five assets take 2 to 8
  seconds. Fifty take from 7 seconds, if few clients hold money at once, to about a minute, if half
  of them do and every payout is in full.
- The report and its memory grow with clients times assets. 5,000 clients and 2,000 assets make 110
  MB of report, and need 730 MB. If every client has a stake in every asset, that's 690 MB of report
  and 2.8 GB.
- `--worth` can take about half as much time and memory again.

## What's proved, and what's only tested

`stet prove` checks the proofs, and `stet test --scripts` runs the tests.

### Proved

These hold for every statement. [src/tracing.stet](src/tracing.stet) and
[src/valuation.stet](src/valuation.stet) have the exact claims about the results.

- An entry's money goes to the one client or asset whose name it matches, and it's refused just when
  one of the reasons in `Refusal` applies.
- The owners' shares add up exactly to the balance, their stakes in an asset to its cost, and their
  spent money to the withdrawals.
- Every penny of a client's is paid out, in the account, in an asset or spent, so nobody recovers
  more than they're owed. With no withdrawal or purchase, they recover exactly that.
- However low the balance once fell, the clients have no more in the account than that, plus their
  deposits and the firm's repayments since. Except under the proportional method, that holds of each
  client too.
- Under first in, first out and rolling, a deposit changes only its payer's share, so the firm's
  unmarked deposit restores nothing, though it can bear part of a later withdrawal or payout. A
  withdrawal gives nobody anything back. Repayments and payouts go through the clients' losses in
  the order that NOTES.md gives, and other owners bear just the part of a payout that the client's
  own money doesn't cover.
- First in, first out uses up the oldest deposits and repayments first, and a repayment's owners
  bear what's taken from it in proportion, to within a penny. A payout takes the client's oldest
  money, and other money keeps its place.
- Rolling charges each owner in proportion to what they held just before the withdrawal, to within a
  penny. So it never charges a client for one made before their deposit, though by paying for
  another client's payout they can take over an older loss.
- The proportional method divides the money between the firm and all the clients together, as
  rolling would. Each client has their proportion of the clients' money in the account to within a
  penny, and of their recovery at cost to within two.

These hold when a valuation is applied to its own statement's results, as the command does.

- A worth goes to the one asset whose name it matches, and is refused just when it matches none or
  repeats one. The owners' parts add up exactly to it, and each is in proportion to their stake, to
  within a penny.
- A client recovers their money in the account and their parts, up to what they're owed, and the
  rest is exactly their surplus.
- Giving an asset's cost as its worth changes no recovery.

### Checked on every call

The proofs say that an answer keeps those rules, but not that the program always reaches an answer.
It checks on every call that no owner is overdrawn, that no sum overflows, and that a withdrawal's
odd pennies are all charged, so that its parts add up. A fault in any of those would stop it. They
are tested up to the largest amounts.

### Only tested

The tests use worked examples, and compare generated statements with plain models.

- Reading the CSV and the value of `--worth` is only tested, and that includes stray quotes. Just
  two of its steps are proved: a row that isn't blank adds an entry or is refused, and a column is
  found only if exactly one heading names it.
- All of the printed report is only tested, such as that each figure is in the right place.
- Only tests say which spellings of a name match, who gets an odd penny, and which reason and
  message a refusal gives.
- How the proportional method divides each asset among the clients is only tested, so it isn't
  proved that their recoveries with worths are in proportion. Nor is it proved that the firm's
  unmarked deposit changes no single client's share under that method when it's made.
- Tests of long runs of payouts, and of withdrawals to spent money and a few assets, hold each
  figure within two pennies of its exact value under the rolling method, and four under the
  proportional. First in, first out is tested to match rolling while the account holds just one
  repayment.
