# Reviews

## 2027-01-08, at 25250ed
Two bugs, both in what fits on the screen with several sellers. I found no wrong payout, no panic
and no loss of anything entered in ordinary use.

**What I tried,** all through the built program on a terminal:
- 231 random sittings, half of them with stray keys, pastes, the largest amounts and screens down to
  1 by 1. Each was quit and reopened. The 148 that ended with a table of payouts in the list agreed
  with a model of my own, by record and as agreed.
- Odd amounts, percentages, dates, names and numbers of sellers. Long names at 80 by 24.
- A closing.json that's empty, cut short, doubled, mistyped, linked, edited while open or replaced
  by a folder. Two copies on one closing, a folder renamed while open, signals, and pipes.
- 1,000 claims, 1,000 costs and 999 agreements with four sellers. No key took over two seconds.

### Bug 1. With four sellers, an agreement doesn't show who it's in favor of
**Input.** At 80 by 24, in an empty folder, add these claims and set the price to 280000:

| Creditor | Amount | Recorded | Interest |
|-|-|-|-|
| First National Bank mortgage | 250000 | 2015-03-02 | |
| First National Bank credit line | 60000 | 2018-09-14 | |
| Acme Roofing and Siding Company | 30000 | 2023-06-30 | 4.10 a day, good through 2028-02-15 |
| County Water and Sewer District | 5000 | 2024-01-05 | |

Lift Acme above the credit line up to 20000, and press `s`. Lift County above Acme up to 20000.
Press `n`, answer 4, and Tab to the agreements.

**Right answer.** Each agreement can be read whole, as it can with one seller. The ticket says
"Everything stays usable at 80 by 24 with four sellers". NOTES.md lets the screen list fewer
agreements, but not part of one.

**What it did.** The panel has one line, and Up and Down show only the first line of each agreement:

    1  First National Bank credit line gives up     up to $20,000.00  overtaken
    2  Acme Roofing and Siding Company gives up its place to   up to $20,000.00

So the officer can't see which claim was lifted in the agreement that `d` would withdraw. `e` on the
first is refused, so its dialog doesn't tell either. In a like closing with one agreement, End, Page
Down and the wheel didn't bring up the rest. The saved list is right.

### Bug 2. With four sellers, the line where the money runs out can be out of reach
**Input.** At 80 by 24, in an empty folder, add these claims, each good through 2028-02-15:

| Creditor | Amount | Recorded | Per day |
|-|-|-|-|
| First Bank | 250000 | 2015-03-02 | 41.10 |
| Credit Union | 60000 | 2018-09-14 | 11.10 |
| Wilmington Savings Fund Society, FSB, as Trustee for Residential Credit Opportunities Trust V-D | 30000 | 2023-06-30 | 4.10 |

Set the price to 330000, lift Credit Union wholly above First Bank, and press `s`. Set the price to
320000, press `n` and answer 4.

**Right answer.** "The money runs out here, $20,000.00 short of that rung" can be seen under the
last rung, as it can with one seller or two. SPEC.md says that the ladder shows where the money runs
out, and the ticket that everything stays usable at this size.

**What it did.** That line never appeared, with any rung selected, or after Home, End, Page Up, Page
Down or the wheel. Selecting the last rung shows three of the four lines of its name, and then the
sellers. Its figures are right. With three sellers the line appears only after End and then Up.

### For the owner to decide
These are deliberate or named already, and I saw each of them. In the first two, A, B and C are owed
$100 each, and were recorded in that order.
1. **An earlier agreement can raise what a later one costs its signer.** At $200, if A yields to B,
   A gets $100. If B has first yielded to C, the same signature leaves A nothing, though A is no
   party to that first agreement. A's dialog shows the loss, but the list doesn't say that it comes
   from the other agreement. SPEC.md's "never changes what a third receives" holds for each change as
   it's made, and not for striking an earlier agreement out of the finished list.
2. **The list can ask for signatures that could be spared.** With the agreements B to C, A to B, A to
   C and B to C, it asks for three signatures, and calls A to C not needed. That one alone would pay
   the same, and B wouldn't have to sign.
3. **The odd cents** go to the first sellers: $110.00 among three is $36.67, $36.67 and $36.66,
   where the ticket's "nearest cent" would pay out $110.01. That's the open question in NOTES.md.
4. **A name can still be listed twice.** "First Bank" with an unseen joiner (U+200D) or variation
   selector (U+FE0F) after it is accepted beside "First Bank". A claim may also be named "Total" or
   "Seller 1 of 2".
5. **`s` keeps no copy of what it replaces.** A note added to agreements.txt by hand is lost, after a
   warning that says only that the list is out of date. If agreements.txt is a link to closing.json,
   `s` overwrites the closing, and the program quits with no warning.
