# Notes

## Open questions for the owner

1. **Should the firm's own money be spent first?** The spec says that the oldest money leaves first,
   or that a withdrawal reduces all present owners, so the firm is treated as one more owner. A
   court that presumes the firm spent its own money first (Re Hallett) would leave clients more.
2. **What does the firm get under the proportional method?** If it shared the remainder by what it
   paid in, a late deposit of its own would restore client money, which the spec forbids. So each
   withdrawal is divided between the firm and the clients as one body, by what each then holds, and
   the clients share what their body ends with.
3. **Whom does a repayment restore?** The spec doesn't say, so it goes to all the clients who are
   short, and can't name one.
4. **Are payouts to clients, sales of assets, present values or overdrafts needed?** The spec has
   none of them. Every withdrawal is either spent or buys an asset, and an asset counts at its cost.
   A statement that overdraws is refused, since a later deposit would have to pay for an earlier
   withdrawal.
5. **Must everyone hold whole pennies after every entry?** They do now, so rounding can add up, by
   under a penny at a time. Keeping fractions until the report would stop that, but a figure could
   then move by a penny at an entry that doesn't touch it. Three ways are known:
   - A repayment is rounded by itself. If Ann has lost 600.00 and Bo 400.00, a hundred repayments of
     0.01 all go to Ann, except under the proportional method. With 200 clients and 120 repayments
     of 10,000.00, the worst figure was out by 0.53.
   - A withdrawal that empties the account, or nearly, has to take whatever rounding left there. If
     that happens again and again, for different assets in turn, an owner can end with too much of
     one and too little of another.
   - If the same amounts repeat and keep buying new assets, rounding in those can shift the spent
     money, and so a recovery, even in a full account. Rule 6 leaves no room to correct it. In one
     test it reaches 0.32 after 5,000 entries.
6. **Under first in, first out, who loses restored money first?** One repayment restores everyone at
   once, so no part of it is the oldest. It queues by the order of the clients' first deposits, with
   the firm's part last. So if Ann and Bo each get back 100.00 and then 100.00 is spent, Ann loses
   all of hers and Bo none. The alternative is to charge a repayment's owners in proportion.
7. **Are "Ann Lee" with one space, two spaces or a no-break space the same client?** They're traced
   as different clients now, as are names that differ by an invisible character, and the report
   puts them in quotes. The alternative is to merge them.

## Rules that must always hold

1. Under every method, the shares add up exactly to what remains in the account.
2. Every penny that a client paid in is in the account, in an asset or spent. So nobody recovers
   more than they paid in, or less than nothing.
3. The stakes in an asset add up exactly to what it cost.
4. The rolling method never charges a client for a withdrawal made before their deposit.
5. The firm's deposits restore client money only when they're marked as repayments.
6. Under the rolling method, a withdrawal takes from each owner their proportion of it, to within a
   penny.
7. An entry's money goes to the client or the asset that it names.

## Other rules

- A repayment makes good the clients' spent money first, in proportion to what each has lost. Then
  it buys out their stakes in the assets at cost, oldest asset first. What's left is the firm's.
- The firm takes over each loss or stake that it repays, so its row in the report shows them.
- A repayment covers only losses that came before it, and restored money can be lost again.
- Under first in, first out, restored money is as young as its repayment (see question 6).
- Under the proportional method, a client shares in an asset that was bought before their deposit.
- Every share is a whole number of pennies. In one split, such as a repayment's, the odd pennies go
  to the largest remainders. Over a run of withdrawals, they're charged to the owners whom rounding
  has left with the most in the account and the least in that asset, or in spent money. A tie goes
  to the firm, and then to the client who first deposited.
- Names that differ only in case, or in the spaces around them, are the same client or asset. The
  first spelling is the one that's shown.
- A name that would look blank in the report, or like another name, `Total` or `(the firm)`, is
  shown in quotes with its invisible characters spelled out, as in `"Ann\u{a0}Lee"`. So is one that
  starts with a quote. Letters of different alphabets that look alike aren't noticed.
- Dates can't go backward, and entries of the same day count in the order that they're listed.
- A name on a firm deposit, a repayment or a withdrawal is refused, since it wouldn't be followed.
- An amount has at most two decimal places, and may have commas between its thousands. All the
  deposits together can't exceed 92,233,720,368,547,758.07.
- A quoted cell can run over several lines. But if that joins two lines that each have a date and a
  kind, or one such line to the header, the row is refused, since stray quotes may hide an entry.
- The first bad line stops the command, which names the line and prints no report.
