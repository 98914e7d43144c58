# Who Gets Paid First
A full-screen terminal program for a closing officer. It pours a sale price down the claims against
a house, shows where the money runs out, and says who would have to sign for each change of rank.

    stet build
    tmp/main 12-elm-street

Each closing has a folder, which is the current one if you name none. Every change is saved there
at once, in closing.json. The screen is best at 80 by 24 or larger.

| Key | What it does |
|-|-|
| `a`, `e`, `d` | Add a claim, or edit or delete the selected one. Ctrl-U empties a field |
| `p` | Enter the expected price |
| `l` | Lift the selected claim above another, wholly or up to a limit, which drafts an agreement |
| Tab | Go to the agreements, where `e` changes a limit and `d` withdraws one |
| `c` | Compare payouts across prices. Left and Right slide the range, and `r` sets it |
| `s` | Save the list of agreements needed, as it now stands, in agreements.txt |
| `u`, `q` | Undo, and quit |

## An example
Add First Bank for 250000 on 2015-03-02, Credit Union for 60000 on 2018-09-14 and Roofer for 30000
on 2023-06-30, and set the price to 280000. Then press `l`, Up and Enter, to lift Roofer above First
Bank:

    #  Creditor                  Recorded          Owed        Paid
    1  Roofer                    2023-06-30   30,000.00   30,000.00  ██████████
    2  part of First Bank        2015-03-02  220,000.00  220,000.00  ██████████
    3  Credit Union              2018-09-14   60,000.00   30,000.00  █████░░░░░
    ── The money runs out here, $30,000.00 short of that rung ─────────────────
    4  rest of First Bank        2015-03-02   30,000.00        0.00  ░░░░░░░░░░

Only First Bank has to sign. The two trade places between themselves, so Credit Union still has
$250,000 ahead of it, and gets what it got before. NOTES.md has the finer rules.

## What's proved
These are about the payout that's worked out for each creditor, for any claims and any price.
- The payouts and the seller's remainder add up to the price, to the cent.
- Nobody is paid more than they're owed, and the seller gets nothing while a creditor is short.
- Claims stay in order of date, and a creditor that's in no agreement is paid by that order alone.
- Drafting an agreement changes no payout but its two creditors'. The same goes for withdrawing
  one or changing its limit, even while a contradiction is holding the payouts back.
- Drafting an agreement never costs the lifted claim anything, or the signer more than its limit.
- Adding, editing or deleting a claim never moves an agreement to another creditor.
- Agreements that go in a circle, or put two limits on one lift, are all found, and there's then no
  payout. For circles, that rests on a library's answer, which is checked on every call.

## What's only tested
- That no innocent agreement is named as contradictory.
- The ladder's rungs, each rung's share of a payout, and which agreements aren't needed. Rungs and
  payouts are compared with a model that moves single cents.
- The screens and keys, reading what's typed, undo and the saved list.
- Saving and loading, including after a kill, on a full disk and with a second copy running.

## The code
| In src/ | What it has |
|-|-|
| waterfall, contradictions, ladder | The payouts, the agreements that can't all be meant, and the rungs |
| closing, closing_file | One sale with the changes that it allows, and its JSON |
| app, forms, money, price_range | The state of the interface, and reading what's typed |
| view, *_view, dialogs, styles | The screens and keys |
| wording, agreement_list | Sentences about agreements, and the saved list |
| main | The terminal and the files |
