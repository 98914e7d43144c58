# Notes

## Open questions about the spec
None.

## Rules that must always hold
1. The costs paid, the payouts and the sellers' shares of the remainder add up to the price, to the
   cent.
2. An agreement between two creditors never changes what a cost, a third creditor or a seller
   receives.
3. Agreements that contradict each other are named before any payout is shown.
4. Nobody is paid more than they're owed, and no seller gets anything while a creditor is short.
5. A creditor who gives up its place up to a limit never loses more than that limit by it.
6. An agreement stays between the two creditors it was drafted for, however the claims are edited.
7. What the officer has entered is never lost without a word.
8. An agreement is marked as overtaken exactly when it is, on the screen and in the saved list alike.
9. No creditor gets anything while a cost is short.
10. Interest is counted once: however often the date is changed, a claim edited or the closing
    reopened, the same entries give the same figures.
11. The number of sellers never changes what a cost or a creditor receives, or who has to sign.
12. A closing with one seller is paid, saved and listed exactly as before there could be several,
    except that its list tells of any claims that share a date.
13. Saving the list never loses the closing, or anything written into agreements.txt by hand.
14. What a dialog says before Enter is true of what Enter then does.

## Other rules
- Rank is by recording date alone, and within a day by which claim was listed first. What comes
  first by law, such as property tax, is entered as a cost.
- A cost is an amount or a percentage of the whole price, above zero. A percentage has three
  decimals at most, and together they may not pass 50%. Each is rounded by itself to the nearest
  cent, halves up, so one may come to nothing.
- Costs are paid before any claim, in the order entered, and an edited one keeps its place. A cost
  can't be lifted or lifted over. Under a contradiction, none is shown as paid. With no price, the
  saved list has no table of payouts, and so no costs.
- "In full from a price of" is the lowest price at which, and at every price above which, the claim
  is paid in full. As percentages are rounded, a price a few cents lower may also do.
- A claim may have a daily sum above zero and a date that its amount is good through, both or
  neither. It's owed its amount, plus that sum for each day after that date, up to and including the
  closing date. An earlier closing takes nothing off. With no closing date nothing accrues, and if
  any claim has a daily sum, the ladder, the comparison and the saved list say so.
- Interest ranks with its claim, and all else goes by what's owed at closing. A whole agreement
  covers the interest, while a limit stays the dollars written.
- No claim may be owed more than the largest amount that can be entered. An entry that would break
  that or a rule about costs is refused, and a closing.json that does can't be read.
- A closing has 1 to 4 sellers, who own equal parts, and a new one has one. Any other number is
  refused, and a closing.json with one can't be read. With two or more, each has a row, such as
  "Seller 1 of 2", wherever the remainder would be shown, even if they get nothing. The odd cents go
  to the first sellers, one each.
- Costs, the closing date and the number of sellers can be changed whatever agreements stand. `t`
  and `n` start empty, as `p` does.
- In a claim's form, Enter on the recording date accepts the claim. Tab or Down goes on to the two
  fields for interest.
- "Up to $30,000" means that the first $30,000 of the lifted claim goes ahead of the creditor who
  signs. It isn't a further $30,000 on top of what the lifted claim receives anyway.
- Agreements take effect in the order that they were drafted, and each trades only what its two
  creditors hold by then. To keep rule 2, an agreement can't be withdrawn or given another limit
  while a later one is between either of its creditors and a third. That holds under a contradiction
  too, and even if the later one is marked as not needed.
- An agreement is needed if it changes a payout when its turn comes, so the list can ask for a
  signature that later agreements could spare. The program doesn't choose who signs.
- A needed agreement is overtaken if, at any price that can be entered, its signer receives
  something while the lifted claim receives less than the agreement covers: the whole claim, or the
  limit if that's smaller. That's no contradiction, and under one nothing is marked overtaken. The
  lift and limit dialogs name each agreement that would be marked after Enter and isn't yet.
- A limit is for one agreement, and may be signed for again. Where two or more needed agreements put
  a limit on the same lift, the saved list and the dialog of each give the sum of the limits as
  they're written, even if the claim is smaller. Nothing is said of that under a contradiction.
- Each claim and each cost has its own name, and case doesn't tell names apart. A creditor with two
  claims needs two names, such as "First Bank" and "First Bank credit line". A name that's typed or
  pasted gets one plain space between its words, and loses any soft hyphens and zero-width spaces.
- A claim whose date is corrected goes after the others of its new day.
- Removing a claim removes the agreements that its creditor is a party to.
- A claim lifted over a smaller one gets only that one's place. The rest of it stays behind any
  creditors in between, until they sign too.
- Agreements contradict each other if who yields to whom goes in a circle, whatever their limits, or
  if they put different limits on the same lift. The officer is warned, but may draft them. Until
  that's settled, the claims stand in recording order, nothing can be lifted and no list is saved.
- A lift that would change nothing at any price is refused. An agreement that a later edit leaves
  with no effect is kept, and marked as not needed on the screen and in the list.
- A refusal is shown until the next key, or until the mouse chooses something else.
- Amounts are entered in dollars and whole cents, and aren't rounded. A claim or a limit is above
  zero. An amount with a comma can't begin with 0. Dates are written as 2019-03-28, and may be in
  the future.
- The screen lists up to five agreements at a time, and fewer if the ladder needs the room. If
  several sellers or a long name still leave it short, the ladder drops its dividing line, and then
  its heading. Next it cuts short the name on the rung where the money runs out, and last the
  summary below.
- While the agreements have the keys, their panel grows at the ladder's expense to show the selected
  one whole. If that isn't enough, Up and Down go through its lines before they select another.
- A warning that a long path would take past three lines loses its middle.
- Undo goes back as far as the start of the sitting.
- A folder can be open in one copy of the program at a time.
- A closing.json that can't be read, which includes a named pipe or a link to a missing file, is
  left alone, and the program exits with 1 at the start. A link to a good file works, unless it
  leads out of the places that package.stet allows.
- Before a save replaces a closing.json that isn't what this sitting opened or last wrote, that's
  kept byte for byte as closing.other-1.json, or under the first free number. An edit back to an
  earlier version counts too. Nothing is merged. The latest such file is named on the screen for the
  rest of the sitting, and all of them on leaving. If the contents can't be read or kept, the save
  fails. A closing.json that was deleted is just saved again.
- `s` is refused if agreements.txt can't be read, which includes a named pipe or a link to a missing
  file, or if it's missing while closing.json links to a missing file. A link to any good file but
  the closing is saved through. A copy of the list is named until the next key, even if the save
  then fails.
- An outside edit or deletion that no save comes after is left as it is. If anything was entered on
  the screen, the program warns of that on leaving.
- A failed save is shown and tried again. If it still fails at the end, the closing is printed, and
  the program exits with 1.
