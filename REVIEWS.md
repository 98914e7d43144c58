# Reviews

## 2027-01-08, at 25250ed
Two bugs, both in what fits on the screen with several sellers. I found no wrong payout, no panic
and no loss of anything entered in ordinary use.

**What I tried,** all through the built program on a terminal:
- 231 random sittings, half of them with stray keys, pastes, the largest amounts and screens down to
  1 by 1. Each was quit and reopened. The 148 that ended with a table of payouts in the list agreed
  with a model of my own, by record and as agreed.
- Odd amounts, percentages, dates, names and numbers of sellers. Long names at 80 by 24.
- A closing.json that's empty, cut short, doubled, mistyped, linked, edited while open or replaced
  by a folder. Two copies on one closing, a folder renamed while open, signals, and pipes.
- 1,000 claims, 1,000 costs and 999 agreements with four sellers. No key took over two seconds.

### Bug 1. With four sellers, an agreement doesn't show who it's in favor of
**Input.** At 80 by 24, in an empty folder, add these claims and set the price to 280000:

| Creditor | Amount | Recorded | Interest |
|-|-|-|-|
| First National Bank mortgage | 250000 | 2015-03-02 | |
| First National Bank credit line | 60000 | 2018-09-14 | |
| Acme Roofing and Siding Company | 30000 | 2023-06-30 | 4.10 a day, good through 2028-02-15 |
| County Water and Sewer District | 5000 | 2024-01-05 | |

Lift Acme above the credit line up to 20000, and press `s`. Lift County above Acme up to 20000.
Press `n`, answer 4, and Tab to the agreements.

**Right answer.** Each agreement can be read whole, as it can with one seller. The ticket says
"Everything stays usable at 80 by 24 with four sellers". NOTES.md lets the screen list fewer
agreements, but not part of one.

**What it did.** The panel has one line, and Up and Down show only the first line of each agreement:

    1  First National Bank credit line gives up     up to $20,000.00  overtaken
    2  Acme Roofing and Siding Company gives up its place to   up to $20,000.00

So the officer can't see which claim was lifted in the agreement that `d` would withdraw. `e` on the
first is refused, so its dialog doesn't tell either. In a like closing with one agreement, End, Page
Down and the wheel didn't bring up the rest. The saved list is right.

### Bug 2. With four sellers, the line where the money runs out can be out of reach
**Input.** At 80 by 24, in an empty folder, add these claims, each good through 2028-02-15:

| Creditor | Amount | Recorded | Per day |
|-|-|-|-|
| First Bank | 250000 | 2015-03-02 | 41.10 |
| Credit Union | 60000 | 2018-09-14 | 11.10 |
| Wilmington Savings Fund Society, FSB, as Trustee for Residential Credit Opportunities Trust V-D | 30000 | 2023-06-30 | 4.10 |

Set the price to 330000, lift Credit Union wholly above First Bank, and press `s`. Set the price to
320000, press `n` and answer 4.

**Right answer.** "The money runs out here, $20,000.00 short of that rung" can be seen under the
last rung, as it can with one seller or two. SPEC.md says that the ladder shows where the money runs
out, and the ticket that everything stays usable at this size.

**What it did.** That line never appeared, with any rung selected, or after Home, End, Page Up, Page
Down or the wheel. Selecting the last rung shows three of the four lines of its name, and then the
sellers. Its figures are right. With three sellers the line appears only after End and then Up.

### For the owner to decide
These are deliberate or named already, and I saw each of them. In the first two, A, B and C are owed
$100 each, and were recorded in that order.
1. **An earlier agreement can raise what a later one costs its signer.** At $200, if A yields to B,
   A gets $100. If B has first yielded to C, the same signature leaves A nothing, though A is no
   party to that first agreement. A's dialog shows the loss, but the list doesn't say that it comes
   from the other agreement. SPEC.md's "never changes what a third receives" holds for each change as
   it's made, and not for striking an earlier agreement out of the finished list.
2. **The list can ask for signatures that could be spared.** With the agreements B to C, A to B, A to
   C and B to C, it asks for three signatures, and calls A to C not needed. That one alone would pay
   the same, and B wouldn't have to sign.
3. **The odd cents** go to the first sellers: $110.00 among three is $36.67, $36.67 and $36.66,
   where the ticket's "nearest cent" would pay out $110.01. That's the open question in NOTES.md.
4. **A name can still be listed twice.** "First Bank" with an unseen joiner (U+200D) or variation
   selector (U+FE0F) after it is accepted beside "First Bank". A claim may also be named "Total" or
   "Seller 1 of 2".
5. **`s` keeps no copy of what it replaces.** A note added to agreements.txt by hand is lost, after a
   warning that says only that the list is out of date. If agreements.txt is a link to closing.json,
   `s` overwrites the closing, and the program quits with no warning.

## 2027-01-08, second review, at 84e8948
One new bug, which takes the mouse, and one more way to reach Bug 2 above. I found no wrong payout,
no panic and no silent loss of anything entered. The code hasn't changed since the review above.

**What I tried,** all through the built program on a terminal, and where that review hadn't looked:
- The comparison's cells for 150 random closings with costs, interest, agreements and sellers, and
  846 of the ladder's summaries with their "in full from" prices. All agreed with a model of my own.
  At 80 by 24, with names of about 30 characters, each rung and the line where the money runs out
  could be reached in every one.
- Clicks and the wheel in dialogs, dialogs taller than the screen, resizing with one open, and
  several contradictions at once on the ladder and in the comparison. A circle of 1,000 agreements
  opened in half a second.
- Pastes with line breaks and control codes, names in Chinese and Hebrew and with emoji, and the
  years 0000 and 9999, saved and reopened.
- A closing.json with fractions of a cent, exponents, repeated or unknown fields, or a byte-order
  mark. Folders named through a link or `..`, a folder deleted while open, a limit on file size, and
  Ctrl-Z with an outside edit before `fg`.

### Bug 3. After a refusal, choosing a creditor by mouse shows a false message and no warning
**Input.** In an empty folder, enter README.md's first example, with Roofer lifted wholly above
First Bank. Select "rest of First Bank", press `l`, leave Credit Union chosen, type a limit of 10000
and press Enter. That's rightly refused. Now click Roofer in the dialog, or turn the wheel up over
the names, so that Roofer is highlighted. Press Enter.

**Right answer.** Once Roofer is chosen, the dialog says "Agreements 1 and 2 go in a circle", as it
does if Roofer is chosen with Up. NOTES.md says of contradictions that "the officer is warned".

**What it did.** With Roofer highlighted, the dialog still said "That much is ahead already, so no
agreement is needed", which is false of Roofer. Enter then drafted the circle.

**The warning of an overtaken agreement is lost too.** Add Alder 100, Birch 100, Cedar 50 and
Dogwood 50, recorded in that order, at a price of 200. Lift Dogwood wholly above Birch. Select "rest
of Birch", press `l`, leave Cedar chosen, type 10 and press Enter, which is refused. Click Alder.
The dialog should say that Alder has to sign and that agreement 1 would be overtaken, since
README.md has it that "the dialog says so before Enter". It said that no agreement is needed, and
Enter drafted one for Alder to sign, which overtook agreement 1.

In both cases the screen is right after Enter.

### Bug 2 again. The line where the money runs out can be out of reach with one seller too
**Input.** At 80 by 24, in an empty folder, add these claims and set the price to 335000:

| Creditor | Amount | Recorded | Interest |
|-|-|-|-|
| First National Bank mortgage | 250000 | 2015-03-02 | |
| Acme Roofing and Siding Company | 60000 | 2018-09-14 | |
| County Water and Sewer District | 5000 | 2019-01-05 | |
| Wilmington Savings Fund Society, FSB, as Trustee for Residential Credit Opportunities Trust V-D | 30000 | 2023-06-30 | 4.10 a day, good through 2028-02-15 |

Lift Acme wholly above First National, and then County wholly above Acme.

**Right answer.** "The money runs out here, $10,000.00 short of that rung" can be seen under the
last rung, as it can at 80 by 25. SPEC.md says that the ladder shows where the money runs out, and
NOTES.md that fewer agreements are listed if the ladder needs the room.

**What it did.** The line never appeared, in 200 random moves by the arrows, Home, End, the page
keys and the wheel. The agreements kept their four lines. The rung's figures are right.

### For the owner to decide
I saw each of these, and none breaks a written rule.
1. **Mending a mistyped date can change who is paid.** First and Second are owed $100 each and were
   recorded on one day, and the price is $100. Change First's date and change it back, and the $100
   goes to Second. NOTES.md has that rule, and the ladder points out the tie. The saved list says
   only "The claims are paid in recording order", with no word of a tie.
2. **`d` twice can delete a claim.** Withdrawing the only agreement moves the keys to the ladder, so
   a second `d` deletes the selected claim and saves that. `u` brings it back until the officer quits.
3. **An agreement that isn't needed still counts toward a circle.** First Bank yields to Roofer, and
   Roofer's date is then corrected to be the earlier. Lifting First Bank above Roofer now holds back
   all payouts, though nobody would be asked to sign the first agreement.
4. **A folder named as `12-elm-street/.` is refused** as an invalid path, while `.` and
   `12-elm-street/./` open.
