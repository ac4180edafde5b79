# Notes

## Rules that must always hold

1. Under every method, the shares add up exactly to what remains in the account.
2. Every penny that a client paid in has been paid out to them, or is in the account, in an asset or
   spent. Nobody recovers more than they're owed, or less than nothing, whatever the assets are
   worth.
3. If a statement has no withdrawal or purchase, every client recovers exactly what they're owed,
   under every method.
4. The stakes in an asset add up exactly to what it cost, and its owners' parts to its worth.
5. Under each method, a client's recovery and surplus add up exactly to their money in the account
   and their parts.
6. Giving an asset's cost as its worth changes no recovery. Without `--worth`, the report counts
   assets at cost, and shows nothing of their worth.
7. The firm's deposits restore client money only when they're marked as repayments. An unmarked one
   can pay for a payout, but restores nothing to the account for any client.
8. Under the rolling method, a withdrawal takes from each owner their proportion of it, to within a
   penny, and never charges a client for one made before their deposit. A loss that they take over
   is charged for the payout, at the time of the payout.
9. Under first in, first out, the owners of one repayment bear each withdrawal from it in
   proportion, to within a penny, whichever of them deposited first.
10. Under first in, first out and rolling, a payout that the client's own money covers takes nothing
    from anyone else. Under every method, its time doesn't grow with the other owners' deposits.
11. An entry's money goes to the client or the asset that it names. Names are the same if they
    differ only in the kind or number of their spaces or by invisible characters, or if they match
    by Unicode's default rules for case and accents. The rules for apostrophes and the letter i only
    ever join more names.
12. A row with anything in it is either traced or refused. If each entry is typed on its own line
    with all its cells, stray quotes never lose or change one, whatever the order of the columns.

## Other rules

### Reading a statement

- The first bad line stops the command, which names the line and prints no report.
- A header that repeats any of the four columns is refused. A wholly blank row is skipped.
- Dates can't go backward, and entries of the same day count in the order that they're listed.
- An amount has at most two decimal places, and may have commas between its thousands. All the
  deposits together can't exceed 92,233,720,368,547,758.07.
- There are no sales of assets, and an entry that overdraws the account is refused.
- A client deposit or a purchase is refused if its name has nothing to see. A name on a firm
  deposit, a repayment or a withdrawal is refused, since it wouldn't be followed.
- A refused payout gets the first of these reasons that applies: it has no name or names nobody who
  has yet deposited, it exceeds what the client is owed, or it overdraws the account. So the message
  gives the sum that's owed even if the payout also overdraws.
- The rule on commas in a row of several lines applies to the header too, and a carriage return by
  itself counts as a line break for it. However few commas it has, a row is also refused if its
  quotes join two lines that each have a date and a kind, or one such line to the header. A row with
  the wrong number of cells is refused for that first.
- In a name, white space at either end doesn't count, and any run of it between words is one space,
  so `AnnLee` isn't `Ann Lee`. The invisible characters are Unicode's default ignorable ones, such
  as a zero-width space or a soft hyphen, and the control characters that aren't white space. `'`,
  `‘` and `’` are one character, so `O'Neil` is `O’Neil`, but not `ONeil`. `I`, `i`, `İ` and `ı` are
  one letter, so `Yılmaz` is `YILMAZ` and `Yilmaz`. A dot that's typed as a separate accent on an i
  doesn't count, since that's one way to write `İ`, but `í` isn't `i`.

### Tracing

- The firm is one more owner, and its own money isn't presumed to be spent first.
- A repayment makes good the clients' spent money first, and then buys out their stakes, oldest
  asset first. Each is shared in proportion to what the clients have lost there. The firm takes over
  what it repays, which its row then shows, and keeps what's left. A repayment covers only losses
  that came before it, and doesn't change what anyone is owed. Restored money can be lost again.
- A payout takes the client's own money in the account, then their spent money, and then their
  stakes, oldest asset first. Each loss that the other owners take over is charged in turn, as a
  withdrawal or a purchase of that asset would be at the time of the payout.
- Under first in, first out, a repayment is all of one age, behind all earlier money and ahead of
  all later money, and two stay separate even on the same day. What's taken from one is divided by
  what each owner still has in it, including the firm, and not by their other money. A client's part
  counts as their own money for a payout.
- Under the proportional method, a payout comes from all the clients' money together, and any rest
  from the firm's. The clients share by what each is finally owed, even in an asset that was bought
  before their deposit. So this method doesn't say how much of a payout was other owners' money.
- In a single split, such as whom a repayment restores or how a worth is divided, the odd pennies go
  to the largest remainders. Over a run of withdrawals, they're charged to the owners whom rounding
  has left with the most in the account and the least in that asset, or in spent money. Either way,
  a tie goes to the firm, and then to the client who first deposited. The losses that are taken
  over for a payout are rounded in the same run, and change its record only for the owners who have
  money to be charged. Under first in, first out, all the repayments share one run, so an owner who
  was charged too much in one is spared in the next.

### Worths

- A worth changes no stake, repayment or payout. It's divided by the final stakes, including the
  firm's.
- A gain on one asset can make up for a client's spent money, or for their loss on another.
- In `--worth NAME=AMOUNT`, the name is all that comes before the last `=`. The amount is written as
  in a statement, and may be 0. A value is refused if it's malformed or negative, or its asset is
  never bought or is given again, even at the same worth. A malformed value is reported before the
  statement is read.

### The report

- A name is shown in its first spelling. If it would look like another name in the report, or like
  `Total` or `(the firm)`, it's shown in quotes with its invisible characters spelled out, as in
  `"To\u{ad}tal"`. So is one that starts with a quote. Letters of different alphabets that look
  alike aren't noticed.
- If the statement has a payout, the report gains a column "Paid out", and a table of how much of
  each client's payouts was other owners' money. Clients who were paid in full are still listed.
- With `--worth`, the heading says "at their worth" and the assets have a column "Worth", even if
  every worth is the cost. The columns "In assets" stay at cost. An owner with a stake is listed
  even if their part is 0.00.
- If any clients have a surplus, a table straight after the recoveries lists just them, with their
  surplus under each method. The firm has no row there.
