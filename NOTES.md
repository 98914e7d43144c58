# Notes

## Rules that must always hold
1. The costs paid, the payouts and the sellers' shares of the remainder add up to the price, to the
   cent.
2. An agreement between two creditors never changes what a cost, a third creditor or a seller
   receives.
3. Agreements that contradict each other are named before any payout is shown.
4. Nobody is paid more than they're owed. No creditor gets anything while a cost is short, and no
   seller gets anything while a cost or a creditor is.
5. A creditor who gives up its place up to a limit never loses more than that limit by it.
6. An agreement stays between the two creditors it was drafted for, however the claims are edited.
7. What the officer has entered is never lost without a word, and saving the list never loses the
   closing or anything written into agreements.txt by hand.
8. An agreement is marked as overtaken exactly when it is, on the screen and in the saved list alike.
9. Interest is counted once: however often the date is changed, a claim edited or the closing
   reopened, the same entries give the same figures.
10. The number of sellers never changes what a cost or a creditor receives, or who has to sign.
11. What a dialog says before Enter is true of what Enter then does.

## Other rules
These are the ones that neither SPEC.md nor README.md gives.

**Entries**
- Amounts are entered in dollars and whole cents, and aren't rounded. An amount with a comma can't
  begin with 0. Dates may be in the future.
- A claim, a cost, a limit and a daily sum are above zero. A percentage has three decimals at most,
  and may round to nothing. A claim has both a daily sum and a good-through date, or neither.
- An entry that would break a rule about amounts, costs or the number of sellers is refused, and a
  closing.json that does can't be read.
- Case doesn't tell names apart. A name that's typed or pasted gets one plain space between its
  words, and loses any soft hyphens and zero-width spaces.
- Costs, the closing date and the number of sellers can be changed whatever agreements stand. `p`,
  `t` and `n` start empty.

**Agreements**
- A cost can't be lifted or lifted over.
- A claim lifted over a smaller one gets only that one's place. The rest of it stays behind any
  creditors in between, until they sign too.
- Interest ranks with its claim. A whole agreement covers it, while a limit stays the dollars written.
- Agreements take effect in the order that they were drafted, and each trades only what its two
  creditors hold by then. A later one keeps an earlier one from being changed even under a
  contradiction, and even if the later one is marked as not needed.
- A lift that would change nothing at any price is refused. An agreement that a later edit leaves
  with no effect is kept, and marked as not needed on the screen and in the list.
- A circle is a contradiction whatever its limits, and even if an agreement in it wasn't needed.
- The officer is warned of a contradiction, but may draft it. Until it's settled, the claims stand in
  recording order, no cost is shown as paid, nothing is marked as overtaken, nothing can be lifted
  and no list is saved.
- Limits on one lift are added up as they're written, even if the claim is smaller. Nothing is said
  of their sum under a contradiction.

**The screen and the list**
- As percentages are rounded, a price a few cents below a claim's "in full from" price may also pay
  it in full.
- Sellers have their rows even if they get nothing. With no price, the saved list has no table of
  payouts, and so no costs or sellers.
- A refusal is shown until the next key, or until the mouse chooses something else.
- The screen lists up to five agreements at a time, and fewer if the ladder needs the room. If
  several sellers or a long name still leave it short, the ladder drops its dividing line, and then
  its heading. Next it cuts short the name on the rung where the money runs out, and last the
  summary below.
- While the agreements have the keys, their panel grows at the ladder's expense to show the selected
  one whole. If that isn't enough, Up and Down go through its lines before they select another.
- A warning that a long path would take past three lines loses its middle.

**Files**
- A folder can be open in one copy of the program at a time.
- A named pipe or a link to a missing file counts as a file that can't be read. A link to a good
  file is read and saved through, unless it leads out of the places that package.stet allows.
- If closing.json can't be read at the start, the program exits with 1.
- A closing.json counts as changed from outside if it isn't what this sitting opened or last wrote,
  even if it's an earlier version. Its copy is exact. The latest copy is named on the screen for the
  rest of the sitting, and all of them on leaving. If the file can't be read or kept, the save fails.
  A closing.json that was deleted is just saved again.
- An outside edit or deletion that no save comes after is left as it is. If anything was entered on
  the screen, the program warns of that on leaving.
- A failed save of the closing is shown and tried again. If it still fails at the end, the closing is
  printed, and the program exits with 1.
- `s` is refused if agreements.txt can't be read, or if it's missing while closing.json links to a
  missing file. A copy of the list is named until the next key, even if the save then fails.
