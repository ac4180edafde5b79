# Tracing mixed client money

A failed firm kept its clients' money in one account and spent some of it. This library, and its
command `trace-money`, work out whose money remains and where the rest went, by three methods:

- **First in, first out:** the oldest money leaves first. A repayment is all of one age, so its
  owners bear each withdrawal from it in proportion.
- **Proportional:** the clients share what's left, and the assets, by what each is owed, which
  is their deposits less their payouts.
- **Rolling:** every withdrawal reduces all the present owners by what each then holds.

[NOTES.md](NOTES.md) has the rules that apply where the spec is silent. Read them before you rely on
a figure.

## The command

    stet build -o tmp/trace-money
    tmp/trace-money examples/statement.csv

That prints [examples/report.txt](examples/report.txt). It begins as below, and goes on to show, for
each method, where each owner's money went and who owns what share of each asset.

    Remaining in the account: 18,000.00

    Recovery: money in the account, and in assets at cost
    -----------------------------------------------------
    Client    Paid in  First in, first out  Proportional    Rolling
    Ann     10,000.00            10,000.00      5,500.00   6,625.00
    Bo      30,000.00            12,000.00     16,500.00  19,875.00
    Cy      20,000.00            11,000.00     11,000.00   6,500.00
    Total   60,000.00            33,000.00     33,000.00  33,000.00

A statement is a UTF-8 CSV file (or `-` for standard input) with the columns `date` (2024-03-31),
`kind`, `amount` (1234.50, more than 0) and `name`. Other columns are ignored. It starts from an
empty account, so enter an opening balance as its owners' deposits. Entries go in the order they
happened. Names that differ only in case, spacing or invisible characters are the same client or
asset. `'`, `‘` and `’` count as one character, so `O'Neil` is `O’Neil`, but not `ONeil`. `I`, `i`,
`İ` and `ı` count as one letter, so `Yılmaz` is `YILMAZ`, and also `Yilmaz`.

A quoted note can run over several lines, so two stray quotes make one note of all that's between
them. To catch that, a row that runs over several lines is refused if the commas inside its cells
are enough for another row: with five columns, that's four or more. **This refuses a few real notes
too,** such as a long address, so put such a note on one line. Type each entry on its own line with
all its cells, since stray quotes can still lose or change an entry, with no warning, if a line that
they join is short of cells. They can also turn a line that lacks a good date or kind into more
headings, though any ordinary row below it is then refused.

| kind | name | What it is |
|-|-|-|
| `client deposit` | the client | A client's money comes in. |
| `firm deposit` | | The firm's own money comes in, and stays the firm's. |
| `repayment` | | The firm pays in to make good what clients have lost. |
| `withdrawal` | | Money is spent. |
| `purchase` | the asset | A withdrawal pays for an asset, or for part of one. |
| `payout` | the client | Money is paid to a client, or on their instructions. |

A payout can't be more than the client is owed. It comes first from their own money in the account.
Other owners' money has paid any rest, so those owners take over that much of the client's losses.
If a statement has a payout, the report gains a column "Paid out", and a table of how much of each
client's payouts was made with other owners' money. A recovery doesn't include payouts.

Assets count at cost, unless you say what they're now worth, once for each asset:

    tmp/trace-money --worth Yacht=12,000.00 examples/statement.csv

The name is all that comes before the last `=`. The amount is written as in a statement, and may be
0. Each method divides the worth among the asset's owners by their stakes, and a client's part
counts toward their recovery in place of their stake. The tables of assets gain a column "Worth",
with each owner's part, and the columns "In assets" stay at cost.

**A recovery never exceeds what the client is owed,** even if an asset has gained. What their
money in the account and their parts come to above that is their surplus, and who gets it is for the
court. If any client has one, a table straight after the recoveries lists just those clients, with
their surplus under each method. The firm has no row there.

The command exits with 1 for a bad statement, 2 for a bad argument or a file that it can't read, and
3 if it can't write the report. Its time grows with clients times withdrawals and repayments: 1,000
clients and 50,000 entries take about a second, and 10,000 clients and 300,000 entries take about a
minute. The report and its memory grow with clients times assets: 5,000 clients and 2,000 assets
make 110 MB of report, and need 730 MB. If every client has a stake in every asset, that's 690 MB of
report and 2.8 GB. `--worth` can take about half as much time and memory again.

Payouts that the clients' own money covers take time in step with the statement: 200,000 clients who
each deposit and are paid take about a second, and twice as many take twice as long.

A payout that the client's own money doesn't cover counts as a withdrawal for each asset that it
reaches, and one for spent money. With 2,000 clients, 100,000 entries and payouts as common as
deposits, five assets take 2 to 8 seconds. Fifty take from 7 seconds, if few clients hold money at
once, to about a minute, if half of them do and every payout is in full.

## The library

In your own project, run `stet add THIS_FOLDER scope/trace_money`, with a scope of your choice, and
write `import scope/trace_money`. [trace_money.stet](trace_money.stet) lists what it offers.

Add each `Entry` to a `Statement`, or read one with `parse_csv`. Then `follow(history, method)`
returns a `Share` for each client and one for the firm, with `paid_in`, `paid_out`, `owed()`,
`in_account`, `spent`, `stakes` and `recovery()`. Beside the shares, `paid_by_others` has how much
of each client's payouts was other owners' money, or none under the proportional method.

Those figures are at cost. To count the assets at their worth, pass a `Worth` for any of them to
`Valuation.of(history, worths)`, which refuses an asset that's never bought or is given again. Its
`apply(traced)` returns each asset's `Parts`, and each client's recovery and surplus under that
method. A surplus is an `i128` of pennies, since it can be more than a `Money` holds.
[examples/library.stet](examples/library.stet) is a whole program that uses the library.

## What's proved, and what's only tested

These are proved for every statement that the library traces:

- An entry's money goes to the one client or asset whose name it matches, and a new name is added
  without disturbing the others. An entry is refused only for the reasons in `Refusal`. A payout
  is always refused if it names no client, overdraws, or is more than the client is owed.
- Under every method, the owners' shares of the account add up exactly to its balance.
- Each client's deposits are exactly their payouts and their money in the account, in assets and
  spent, none of which is negative. So nobody recovers more than they're owed.
- The stakes in an asset add up exactly to what it cost, and the spent money to the withdrawals.
- With no withdrawal or purchase, every client recovers exactly what they're owed.
- However low the balance once fell, the clients have no more in the account than that, plus their
  deposits and the firm's repayments since. The firm's unmarked deposits don't raise that limit.
  Except under the proportional method, it holds of each client too.
- First in, first out and rolling reach their results one entry at a time, by only these steps
  (src/steps.stet and src/payout_steps.stet):
  - A deposit adds to its payer's money in the account and changes nothing else. So the firm's
    unmarked deposit restores nothing to a client. It can still raise a recovery, by bearing part of
    a later withdrawal or payout.
  - A repayment makes good spent money first and then each asset, oldest first, as far as it goes.
    Each client gets their proportion of each, to within a penny, and the firm takes their place.
    What's left is the firm's.
  - A withdrawal moves owners' money from the account to where it went, and gives nobody anything
    back.
  - A payout takes the client's own money in the account, then their spent money, and then their
    stakes, oldest asset first. If their money in the account covers it, nobody else loses anything.
    Otherwise the other owners bear just the rest, which `paid_by_others` adds up. Each loss that
    they take over is charged in turn, by the method's rule for a withdrawal, below.
- Under first in, first out, the balance is the last money to have come in. Whoever deposited any
  part of that still has it, less at most their payouts.
- Under first in, first out, a withdrawal or a purchase uses up the oldest deposits and repayments
  first (src/queue_steps.stet). A repayment's owners bear what's taken from it by what each still has in
  it, to within a penny. A payout takes the client's oldest money, and other money keeps its place.
- Rolling charges each owner in proportion to what they held just before the withdrawal, to within a
  penny. So it never charges a client for one made before their deposit. But if their money pays for
  another client's payout, they can take over an older loss or stake.
- The proportional method divides the money between the firm and all the clients together, as
  rolling would. The clients share their part of the account by what they're owed, to within a
  penny, and their spent money to within two. So each client's recovery at cost is within two
  pennies of their proportion.

These are proved of worths, provided that a valuation is applied to its own statement's results. The
command does that, but the library checks only that the number of assets is the same.

- A worth goes to the one asset whose name it matches. The library refuses worths just when one
  matches no asset, or two match the same one.
- The owners' parts of an asset add up exactly to its worth, or to its cost if it has none. Each is
  in proportion to that owner's stake, to within a penny. But the stakes are already rounded, so if
  an asset is worth 1,000 times its cost, an odd penny of stake becomes 10.00.
- With worths, a client recovers their money in the account and their parts, or what they're owed if
  that's less. Their recovery and surplus add up exactly to that money and those parts.
- Giving an asset's cost as its worth changes no recovery, whatever the other assets are worth. With
  every asset at its cost, the recoveries are those without worths.

These are only tested, by worked examples and against plain models on generated statements:

- How the proportional method divides each asset among the clients. With worths, their recoveries
  depend on that, so it isn't proved that those are in proportion to what they're owed.
- That under the proportional method, the firm's unmarked deposit changes no single client's share
  when it's made.
- Who gets an odd penny.
- Which spellings of a name match.
- Reading the CSV and the value of `--worth`. Just two steps are proved: a row that isn't blank adds
  an entry or is refused, and a column is found only if exactly one heading names it. Finding the
  rows, noticing stray quotes, passing every row to that step, and reading their cells are only
  tested.
- Which reason a refused entry or worth is given, and what its message shows.
- The report: that each figure is in the right row and column, its totals and percentages, who's
  listed with a surplus, and that it's at cost without `--worth`.
- That rounding doesn't build up over a long run of payouts, and of withdrawals that go to spent
  money and a few assets. Those tests hold each figure within two pennies of its exact value under
  the rolling method, and four under the proportional. First in, first out is tested to match
  rolling while the account holds just one repayment. The last section says where rounding can build
  up.

The proofs say that an answer keeps these rules, but not that the program always reaches an answer.
They rely on three things that are checked on every call, and tested up to the largest amounts: no
owner is overdrawn, no sum overflows, and a withdrawal's odd pennies are all charged, so that its
parts add up. A fault in any of those would stop the program.

## Limits

The report gives no warning of any of these.

- Accents count, so `José` and `JOSE` are two clients. So are `Νίκος` and `ΝΙΚΟΣ`, though Greek
  drops its accents in capitals.
- `ß` matches `ss`, so `Weiß` and `Weiss` are one client, even if they're two people.
- Other names that only look alike are two clients, as when one has a letter of another alphabet, or
  ends in a blank Braille cell.
- A name that's written right to left, as in Hebrew, can reverse the order of its row's figures in a
  viewer that follows Unicode's rules for direction.
- An unquoted comma in an amount passes if the row also lacks its last cell. Under the header
  `date,kind,name,amount,note`, a row that ends `Ann,1,250.00` is for 1.00.
- A file that's cut short can pass, at the end of a line or inside a row's last cell. There's no
  closing balance to check it against.
- A repayment buys the clients' stakes at cost. So if the asset has gained and the repaid money is
  lost again, the firm has the gain while a client is short.

## Where rounding can build up

Everyone holds whole pennies after every entry, so rounding can add up, by under a penny at a time.
Four ways are known:

- A repayment is rounded by itself. If Ann has lost 600.00 and Bo 400.00, a hundred repayments of
  0.01 all go to Ann, except under the proportional method. With 200 clients and 120 repayments of
  10,000.00, the worst figure was out by 0.53.
- A withdrawal or a payout that empties the account, or nearly, has to take whatever rounding left
  there. If that happens again and again, for different assets in turn, an owner can end with too
  much of one and too little of another.
- If the same amounts repeat and keep buying new assets, rounding in those can shift the spent
  money, and so a recovery, even in a full account. Charging each withdrawal to within a penny
  leaves no room to correct it. In one test it reaches 0.32 after 5,000 entries.
- If the same small payout repeats, so can its rounding in "Payouts made with other owners' money".
  After 300 payouts of 0.09, rolling has shown 9.00 where the exact figure is 9.64.

First in, first out rounds what's taken from a repayment as rolling does what's taken from the
account. So it can build up there too, as when one repayment after another is used up for different
assets in turn.
