# Who Gets Paid First
This is a full-screen terminal program for a closing officer who has to pay out the sale of a house.
You list the claims against the house and enter the price. The program shows who gets paid and where
the money runs out. If a claim is to be paid ahead of its turn, it says which creditor has to agree,
and saves the list of agreements to be signed.

Claims are paid in the order that they were recorded. The screen shows that order as a *ladder*, and
pours the price down it. A *rung* is one step of the ladder. It's a whole claim, or a part of one
that an agreement has split.

## From an empty folder to the list of agreements
Build the program, and start it with the name of a folder for this closing. It makes the folder if
there's none, and uses the current one if you name none.

    stet build
    tmp/main 12-elm-street

1. Press `a` to add a claim. Type `First Bank`, `250000` and `2015-03-02`, with Enter after each.
2. Press `a`, and enter `Credit Union`, `60000` and `2018-09-14` in the same way.
3. Press `a`, and enter `Roofer`, `30000` and `2023-06-30`.
4. Press `p`, type `280000` and press Enter. At that price, the money runs out before Roofer.
5. Roofer is still selected. Press `l` to lift it, Up to choose First Bank, and Enter.

The ladder now reads:

    #  Creditor                  Recorded          Owed        Paid
    1  Roofer                    2023-06-30   30,000.00   30,000.00  ██████████
    2  part of First Bank        2015-03-02  220,000.00  220,000.00  ██████████
    3  Credit Union              2018-09-14   60,000.00   30,000.00  █████░░░░░
    ── The money runs out here, $30,000.00 short of that rung ─────────────────
    4  rest of First Bank        2015-03-02   30,000.00        0.00  ░░░░░░░░░░

Only First Bank has to sign. It trades places with Roofer, so Credit Union still has $250,000 ahead
of it, and gets what it got before.

Press `s` to save the list, and `q` to quit. The file 12-elm-street/agreements.txt now holds:

    AGREEMENTS NEEDED

    They take effect in this order.

    1. To be signed by First Bank
       First Bank ($250,000.00, recorded 2015-03-02)
       gives up its place, wholly, to
       Roofer ($30,000.00, recorded 2023-06-30).

    PAYOUTS AT $280,000.00

    Creditor                  Owed   By record   As agreed
    First Bank          250,000.00  250,000.00  220,000.00
    Credit Union         60,000.00   30,000.00   30,000.00
    Roofer               30,000.00        0.00   30,000.00
    Seller's remainder                    0.00        0.00
    Total                           280,000.00  280,000.00

Every change is saved at once in closing.json, in the same folder, so the same command opens the
closing again. One run of the program, from starting it to quitting, is called a *sitting*.

## The keys
| Key | What it does |
|-|-|
| Up, Down | Select a row of the ladder, or an agreement. |
| `a` | Add a claim. If it has interest, press Tab or Down instead of Enter after its recording date. |
| `o` | Add a cost, as an amount or as a percentage of the price, such as 2.5%. |
| `e` or Enter | Edit the selected claim or cost. Ctrl-U empties a field, and Esc cancels. |
| `d` | Delete the selected claim or cost. |
| `p` | Enter the expected price. |
| `t` | Enter the closing date. An empty answer clears it. |
| `n` | Enter the number of sellers, from 1 to 4. |
| `l` | Lift the selected claim above another, wholly or up to a limit, which drafts an agreement. |
| Tab | Go to the agreements or back. There, `e` or Enter changes a limit and `d` withdraws one. |
| `c` | Compare payouts across prices. Left and Right slide the range, and `r` sets it. |
| `s` | Save the list of agreements needed, as it now stands, in agreements.txt. |
| `u` | Undo a change, as far back as the start of the sitting. |
| `q` | Quit. |

## The finer points
NOTES.md has the rules that must always hold, and the small ones that aren't given here.

### Costs and interest
Costs are paid before any claim, in the order entered, and a percentage is worked out afresh at each
price. Claims rank by date alone, so enter what comes first by law, such as property tax, as a cost.
A claim with a daily sum grows from its good-through date to the closing date. To try both, open the
example again:

1. Press `o`, and enter `Commission` and `6%`.
2. Press Down twice to select First Bank, and `e` to edit it. Press Tab three times, and enter
   `41.10` and `2028-02-15`.
3. Press `t`, and enter `2028-03-16`.

The ladder now reads:

    #  Creditor                  Recorded          Owed        Paid
       Commission (cost, 6%)                  16,800.00   16,800.00  ██████████
    1  Roofer                    2023-06-30   30,000.00   30,000.00  ██████████
    2  part of First Bank        2015-03-02  221,233.00  221,233.00  ██████████
    3  Credit Union              2018-09-14   60,000.00   11,967.00  █░░░░░░░░░
    ── The money runs out here, $48,033.00 short of that rung ─────────────────
    4  rest of First Bank        2015-03-02   30,000.00        0.00  ░░░░░░░░░░

First Bank is now owed $250,000.00 and 30 days at $41.10, or $1,233.00. With no closing date nothing
accrues, and the ladder, the comparison and the list say so.

### Several sellers
A new closing has one seller, who gets the remainder that the costs and the claims leave. Up to four
can own equal parts of it, and each has a row on the ladder, in the comparison and in the list.
Cents that don't divide evenly go to the first sellers, one each, so that the checks add up to the
price. To go on with the example, press `p` and enter `400000.01`, and press `n` and enter `4`:

       Seller 1 of 4                                       8,691.76
       Seller 2 of 4                                       8,691.75
       Seller 3 of 4                                       8,691.75
       Seller 4 of 4                                       8,691.75
       Total                                             400,000.01

### Agreements
A limit of $30,000 means that the first $30,000 of the lifted claim goes ahead of the creditor who
signs. It isn't a further $30,000 on top of what that claim receives anyway. If two or more needed
agreements put a limit on the same lift, their dialogs and the list say what those add up to.

An agreement is *needed* if it changes a payout at some price when its turn comes. So the list can
ask for a signature that later agreements could spare. The program doesn't choose who signs.

A later agreement can undo an earlier one. If Birch gives up its place to Cedar and is then lifted
above Alder, Birch can be paid while Cedar is still short of what the first agreement covers, which
is its whole claim, or the limit if that's smaller. That agreement is then marked *overtaken* on the
screen and in the list. The dialog for a lift or a limit names each one that Enter would newly mark.

Agreements *contradict* each other if who yields to whom goes in a circle, or if they put different
limits on the same lift. The screen names them, and shows no payouts until that's settled.

### Claims that share a date
Claims with one recording date rank in the order that they were entered, and a claim whose date is
corrected goes last on its new day. So for each date that claims share, the saved list names them in
their order by record, and tells the reader to check it.

### The files and their spare copies
The list is saved only when you press `s`, and the screen says when that copy is out of date.

Before `s` replaces agreements.txt, it keeps that file as agreements.other-1.txt, or under the first
free number, and names the copy. No copy is kept of a file that's exactly what this sitting last
saved, the list of the closing as it was opened, or the new list. So a stale list from an earlier
sitting is kept even if nobody touched it. `s` is refused if the copy can't be made, or if
agreements.txt and closing.json are linked.

If closing.json is changed from outside while the closing is open, the next save first keeps that
version as closing.other-1.json, or under the first free number, and says so. Nothing is merged.

### Limits
- Use a screen of 80 by 24 or larger. There, whatever warnings show, going down the ladder brings
  the line where the money runs out into view, and the selected agreement can be read whole, by
  scrolling with Up and Down if need be. That's tested for names of up to 100 characters. A smaller
  screen may hide any of this.
- A name that's too tall for the ladder is cut short there, and amounts of trillions of dollars can
  leave it little or no width.
- An outside edit that's made in the very instant of a save can be missed.
- After the only agreement is withdrawn, the keys go back to the ladder, so a second `d` deletes the
  selected claim. `u` brings it back, until you quit.
- Each claim and each cost needs its own name, so a creditor with two claims needs two, such as
  "First Bank" and "First Bank credit line". A name with an unseen joiner (U+200D) in it counts as
  another name, so a pasted name can be listed beside one that looks the same.

## What's proved
These hold for any costs, claims, agreements, closing date, price and number of sellers. They're
about the figures that are worked out. The keys, the screens and the files are only tested, and the
proofs don't rule out a crash.

**Costs**
- Costs are paid in order until the money runs out, and a percentage is of the whole price, rounded
  by itself with halves up. What a cost receives depends on no claim and no agreement.
- No creditor gets anything while a cost is short, and nor does a seller.
- The percentages never come to more than 50%. A new cost goes last, an edited one keeps its place,
  and neither changes a claim or an agreement.

**Interest**
- Payouts, rungs and the marks on agreements go by what's owed at closing. That's the amount
  entered, plus the daily sum for each day after the good-through date up to the closing date.
- Changing the date changes nothing that was entered, so no earlier date leaves interest behind.
- No claim is ever owed more than the largest amount, and a date is refused just when one would be.

**Payouts**
- The costs paid, the payouts and the sellers' shares add up to the price, to the cent.
- Nobody is paid more than they're owed, and no seller gets anything while a creditor is short.
- Claims stay in order of date, and a new one goes last on its day. A creditor that's in no
  agreement is paid by that order alone.

**Sellers**
- Each seller has a share, and together those are the remainder. They're equal if it divides evenly,
  and otherwise the first sellers get one cent more than the rest. A lone seller gets all of it.
- The number of sellers changes nothing that a cost or a creditor receives, no rung, and no
  agreement's being needed or overtaken.
- No agreement changes what any seller receives.

**The ladder**
- A creditor's rungs add up to its claim, and their shares to its payout. The costs paid, all the
  shares and the remainder add up to the price, and no rung gets anything until those above it are
  full.
- A claim is paid in full at its "in full from" price and at every higher one, and is short at one
  cent below it. If the program finds no such price, even the largest leaves the claim short.

**Agreements**
- Drafting an agreement, withdrawing it or changing its limit changes no payout but its two
  creditors'. That's so even if it's done while a contradiction holds the payouts back.
- An agreement can't be withdrawn or given another limit while a later one is between one of its
  creditors and a third. The later one builds on it, so if the earlier one is never signed, that
  third creditor's payout can change.
- Drafting an agreement never costs the lifted claim anything.
- An agreement with a limit never costs its signer more than that limit, whatever is agreed later.
  A creditor that signs two can lose both limits.
- The agreements that are marked as needed give, by themselves, the same payouts as all of them.
  They may not be the fewest that would do.
- A needed agreement is found to be overtaken exactly when some price pays its signer while the
  lifted claim gets less than the agreement covers. None is under a contradiction.
- Adding, editing or deleting a claim never moves an agreement to another claim. A claim that's
  renamed keeps its agreements, and one that's deleted takes them with it.
- No change to a claim or an agreement alters the expected price, the closing date, the number of
  sellers or a cost.

**Contradictions**
- An agreement is found to be contradictory if it's part of a circle, or puts a different limit on
  the same lift as another, and never otherwise. There are payouts just when none is found.

## What's checked as it runs
Finding every circle rests on a library's numbering of the creditors, which is checked on every call.

## What's only tested
- The screens and the saved list show those figures. Tests read the rows of the ladder, the
  comparison and the list, and add them up, for random closings and after each change in random
  sittings. The same tests check that none of them shows a payout under a contradiction.
- The list asks for a signature on just the needed agreements, and each of those changes some payout
  when its turn comes.
- The screen, the list and the dialogs name just the overtaken agreements. They're compared with a
  model that tries every price.
- What the lift dialog says is true of Enter, whether keys or the mouse made the choice.
- The list and the dialogs add up the limits of just the needed agreements on one lift.
- Contradictory agreements are grouped by their cause, and named in a sentence.
- The rule for an agreement is the one that's meant. Rungs and payouts are compared with a model
  that moves single cents.
- The list tells of each date that claims share, and of no other.
- The screen says when the saved list is out of date.
- Editing a claim or reopening the closing doesn't count its interest again, and the screens and the
  list say what the interest is. Random sittings are compared with a model that works out costs and
  interest by hand.
- Files from before there were costs, interest or several sellers are paid, saved and listed as they
  were.
- A crowded screen of 80 by 24 shows four sellers, where the money runs out and all of the selected
  agreement.
- The keys and undo work as described, what's typed is read as it's meant, and no two claims or
  costs have one name.
- The closing is saved and loaded, including after a kill or a power cut, on a full or failing disk
  and with a second copy running. An outside edit is kept, and a closing.json that can't be read is
  left alone.
- Saving the list loses neither the closing nor anything written in agreements.txt by hand.

## The code
| In src/ | What it has |
|-|-|
| waterfall, contradictions, ladder | The payouts, the agreements that can't all be meant, and the rungs |
| proofs/ | The lemmas behind those three, and closing's lemmas and spec functions |
| costs, interest | What comes off the price first, and what a claim has grown to |
| sellers | Each owner's share of the remainder |
| closing, closing_edits, closing_file | One sale and its figures, the changes that it allows, and its JSON |
| app, ladder_row, forms, money, price_range | The state of the interface, and reading what's typed |
| view, *_view, dialogs, key_help, styles, text_row, wrapping | The screens and keys |
| heights | Which part of the ladder or the agreements gives way when lines run short |
| wording, agreement_list | Sentences about agreements, costs, interest and sellers, and the saved list |
| disk/ | The folder, and when closing.json and agreements.txt may be replaced |
| main | The terminal and the exit codes |
