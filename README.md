# Who Gets Paid First
A full-screen terminal program for a closing officer. It pours a sale price down the claims against
a house, shows where the money runs out, and says who would have to sign for each change of rank.

    stet build
    tmp/main 12-elm-street

Each closing has a folder, which is the current one if you name none. Every change is saved there
at once, in closing.json. The list of agreements is saved when you ask, and the screen says when
that copy is out of date. The screen is best at 80 by 24 or larger.

If closing.json is changed from outside while the closing is open, the next save first keeps that
version as closing.other-1.json, or under the first free number, and says so. Nothing is merged. An
edit made in the very instant of a save can be missed.

| Key | What it does |
|-|-|
| `a`, `e`, `d` | Add a claim, or edit or delete the selected one. Ctrl-U empties a field |
| `p` | Enter the expected price |
| `l` | Lift the selected claim above another, wholly or up to a limit, which drafts an agreement |
| Tab | Go to the agreements, where `e` changes a limit and `d` withdraws one |
| `c` | Compare payouts across prices. Left and Right slide the range, and `r` sets it |
| `s` | Save the list of agreements needed, as it now stands, in agreements.txt |
| `u`, `q` | Undo, and quit |

## An example
Add First Bank for 250000 on 2015-03-02, Credit Union for 60000 on 2018-09-14 and Roofer for 30000
on 2023-06-30, and set the price to 280000. Then press `l`, Up and Enter, to lift Roofer above First
Bank:

    #  Creditor                  Recorded          Owed        Paid
    1  Roofer                    2023-06-30   30,000.00   30,000.00  ██████████
    2  part of First Bank        2015-03-02  220,000.00  220,000.00  ██████████
    3  Credit Union              2018-09-14   60,000.00   30,000.00  █████░░░░░
    ── The money runs out here, $30,000.00 short of that rung ─────────────────
    4  rest of First Bank        2015-03-02   30,000.00        0.00  ░░░░░░░░░░

Only First Bank has to sign. The two trade places between themselves, so Credit Union still has
$250,000 ahead of it, and gets what it got before. NOTES.md has the finer rules.

A later agreement can undo an earlier one. If Birch gives up its place to Cedar and is then lifted
above Alder, Birch can be paid while Cedar is still short. The first agreement is then marked
"overtaken" on the screen and in the list, and the dialog says so before Enter. If a creditor is
asked to sign for the same limit twice, the dialog and the list say what those add up to.

## What's proved
These hold for any claims, any agreements and any price. They're about the figures that are worked
out, and stop before those are drawn or written. They don't rule out a panic.

**Payouts**
- The payouts and the seller's remainder add up to the price, to the cent.
- Nobody is paid more than they're owed, and the seller gets nothing while a creditor is short.
- Claims stay in order of date, and a new one goes last on its day. A creditor that's in no
  agreement is paid by that order alone.

**The ladder**
- A creditor's rungs add up to its claim, and their shares to its payout. All the shares and the
  seller's remainder add up to the price, and no rung gets anything until those above it are full.
- A claim is paid in full from the price that's said to clear it, and at no lower one.

**Agreements**
- Drafting an agreement, withdrawing it or changing its limit changes no payout but its two
  creditors'. That holds while a contradiction keeps the payouts back too, so a creditor whose
  agreements weren't touched gets the same after it as before, unless a claim was edited meanwhile.
- Drafting an agreement never costs the lifted claim anything.
- The signer never gets less, by more than the limit, than it would with that agreement struck out.
  That's so after the limit is changed, and whatever is agreed later. It's for each agreement by
  itself, so a creditor that signs two can lose both limits.
- The agreements that are marked as needed give, by themselves, the same payouts as all of them.
- A needed agreement is found to be overtaken exactly when some price pays its signer while the
  lifted claim gets less than the agreement covers. None is under a contradiction.
- Adding, editing or deleting a claim never moves an agreement to another creditor.
- No change to a claim or an agreement alters the expected price.

**Contradictions**
- An agreement is found to be contradictory if it's part of a circle, or puts a different limit on
  the same lift as another, and never otherwise. There are payouts just when none is found.

## What's checked as it runs
That no circle is missed rests on a library's numbering of the creditors, which is checked on every
call.

## What's only tested
- That the screens and the saved list show those figures. Tests read the rows of the ladder, the
  comparison and the list, and add them up, for random closings and after each change in random
  sittings. The same tests check that none of them shows a payout under a contradiction.
- That the list asks for a signature on just the needed agreements, and that each of those changes
  some payout when its turn comes.
- That the screen, the list and the dialogs name just the overtaken agreements. They're compared
  with a model that tries every price.
- That the list and the dialogs add up the limits of just the needed agreements on one lift.
- How contradictory agreements are grouped and worded.
- That the rule for an agreement is the one that's meant. Rungs and payouts are compared with a
  model that moves single cents.
- That the screen says when the saved list is out of date.
- The keys, reading what's typed, undo, and that no two claims have one name.
- Saving and loading, including after a kill or a power cut, on a full or failing disk and with a
  second copy running. That an outside edit is kept, and that a closing.json that can't be read is
  left alone.

## The code
| In src/ | What it has |
|-|-|
| waterfall, contradictions, ladder | The payouts, the agreements that can't all be meant, and the rungs |
| proofs/ | The lemmas behind those three |
| closing, closing_file | One sale with the changes that it allows, and its JSON |
| app, forms, money, price_range | The state of the interface, and reading what's typed |
| view, *_view, dialogs, key_help, styles | The screens and keys |
| wording, agreement_list | Sentences about agreements, and the saved list |
| main | The terminal and the files |
