# Notes

## Open questions for the owner

1. **Should a heading be allowed to run over several lines?** It is, so a stray quote in the header
   can turn the line below into more headings, if that line lacks a good date or kind and the quote
   closes in an earlier column. Such a line isn't a good entry, so rule 16 isn't taken to cover it.
   Any ordinary row below is then refused for its number of cells, but a statement with no other row
   is reported as empty.

## Rules that must always hold

1. Under every method, the shares add up exactly to what remains in the account.
2. Every penny that a client paid in has been paid out to them, or is in the account, in an asset or
   spent. Nobody recovers more than they're owed, or less than nothing, whatever the assets are
   worth.
3. The stakes in an asset add up exactly to what it cost.
4. The rolling method never charges a client for a withdrawal made before their deposit. A loss
   that they take over is charged for the payout, at the time of the payout.
5. The firm's deposits restore client money only when they're marked as repayments. An unmarked one
   can pay for a payout, but restores nothing to the account for any client.
6. Under the rolling method, a withdrawal takes from each owner their proportion of it, to within a
   penny.
7. An entry's money goes to the client or the asset that it names.
8. Under first in, first out, the owners of one repayment bear each withdrawal from it in
   proportion, to within a penny, whichever of them deposited first.
9. Names that differ only in the kind or number of their spaces, or by invisible characters, are one
   client or one asset.
10. A row with anything in it is either traced or refused.
11. Under first in, first out and rolling, a payout that the client's own money covers takes nothing
    from anyone else.
12. If a statement has no withdrawal or purchase, every client recovers exactly what they're owed,
    under every method.
13. Without `--worth`, the report counts assets at cost, and shows nothing of their worth.
14. The owners' parts of an asset add up exactly to its worth.
15. Giving an asset's cost as its worth changes no recovery.
16. If each entry is typed on its own line with all its cells, stray quotes never lose or change
    one, whatever the order of the columns.
17. Names that match by Unicode's default rules for case and accents are one client or one asset.
    The rules for apostrophes and the letter i only ever join more names.
18. Under each method, a client's recovery and surplus add up exactly to their money in the account
    and their parts.
19. The time for a payout that the client's own money covers doesn't grow with the other owners'
    deposits.

## Other rules

- The firm is one more owner, and its own money isn't presumed to be spent first.
- Under the proportional method, each withdrawal is divided between the firm and the clients as one
  body, by what each then holds. A payout comes from the body's money, and any rest from the firm's.
  The clients share what their body ends with, by what each is finally owed.
- There are no sales of assets. Every withdrawal is spent or buys an asset. A statement that
  overdraws is refused.
- An asset is worth its cost, unless it's given a worth, which may be 0 or more than the cost.
  Tracing is always at cost, so a worth changes no stake, repayment or payout.
- An asset's worth is divided among its owners, including the firm, by their final stakes. The odd
  pennies go to the largest remainders. A tie goes to the firm, and then to the client who first
  deposited.
- A client's parts count toward their recovery in place of their stakes, up to what they're owed. So
  a gain on one asset can make up for their spent money, or for a loss on another.
- In `--worth NAME=AMOUNT`, the name is all that comes before the last `=`. A value is refused if
  it's malformed or negative, or its asset is never bought or is given again, even at the same
  worth. A malformed value is reported before the statement is read.
- With `--worth`, the report has the new heading and columns even if every worth is the cost. An
  owner with a stake is listed even if their part is 0.00.
- A client is owed their deposits less their payouts so far. A repayment doesn't change that.
- A payout is refused if it names nobody who has yet deposited, exceeds what the client is owed, or
  overdraws the account. The message is for the first of those that applies, so it gives the sum
  that's owed even if the payout also overdraws.
- A payout comes first from the client's own money in the account. Under first in, first out, that's
  their oldest first, including their part of a repayment, and other money keeps its place.
- For the rest of a payout, the other owners take over that much of the client's losses: spent money
  first, then stakes, oldest asset first. The client keeps any other stakes.
- Each loss that's taken over is charged in turn, as a withdrawal or a purchase of that asset would
  be at the time of the payout. It's rounded in the same run as those. The record of odd pennies
  changes only for the owners who have money to be charged. The owner has settled that this rounding
  stands, and that the times in README.md are acceptable.
- The library says how much of a client's payouts was other owners' money only for first in, first
  out and rolling. The proportional method doesn't tell the clients' money apart until the end.
- The report shows payouts only if the statement has one. Clients paid in full are still listed.
- A repayment names nobody, and goes to all the clients who are short.
- A repayment makes good the clients' spent money first, in proportion to what each has lost. Then
  it buys out their stakes in the assets at cost, oldest asset first. What's left is the firm's.
- The firm takes over each loss or stake that it repays, so its row in the report shows them.
- A repayment covers only losses that came before it, and restored money can be lost again.
- Under first in, first out, a repayment is all of one age, behind all earlier money and ahead of
  all later money. Two repayments stay separate, even on the same day.
- What a withdrawal or a purchase takes from such a repayment is divided by what each owner still
  has in it, and not by their other money. The firm's leftover part shares like any owner's.
- Under the proportional method, a client shares in an asset that was bought before their deposit.
- Everyone holds whole pennies after every entry. In one split, such as whom a repayment restores,
  the odd pennies go to the largest remainders. Over a run of withdrawals, they're charged to the
  owners whom rounding has left with the most in the account and the least in that asset, or in
  spent money. A tie goes to the firm, and then to the client who first deposited.
- First in, first out charges the odd pennies of withdrawals from repayments in that way too. They
  are all one run, so an owner who was charged too much in one repayment is spared in the next.
- Names are matched without their case, the white space around them, or characters that show
  nothing. Those are Unicode's default ignorable characters, such as a zero-width space or a soft
  hyphen, and the control characters that aren't white space.
- A dot that's typed as a separate accent on an i doesn't count, since that's one way to write `İ`.
  Its other accents do, so `í` isn't `i`.
- Any run of white space between words counts as one space, so "AnnLee" isn't "Ann Lee". The first
  spelling is the one that's shown.
- A client deposit or a purchase is refused as having no name if its name has only white space and
  characters that show nothing.
- A name that would look like another name in the report, or like `Total` or `(the firm)`, is shown
  in quotes with its invisible characters spelled out, as in `"To\u{ad}tal"`. So is one that starts
  with a quote. Letters of different alphabets that look alike aren't noticed.
- Dates can't go backward, and entries of the same day count in the order that they're listed.
- A payout with no name is refused as naming nobody who has deposited.
- A name on a firm deposit, a repayment or a withdrawal is refused, since it wouldn't be followed.
- An amount has at most two decimal places, and may have commas between its thousands. All the
  deposits together can't exceed 92,233,720,368,547,758.07.
- Only a wholly blank row is skipped. A header that repeats any of the four columns is refused.
- The rule on commas in a row of several lines applies to the header too. A carriage return by
  itself counts as a line break there. A row with the wrong number of cells is refused for that
  first.
- A row is also refused if its quotes join two lines that each have a date and a kind, or one such
  line to the header, however few commas it has.
- The first bad line stops the command, which names the line and prints no report.
