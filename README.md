# Laptop Donor Bench

A full-screen terminal program for a cart of broken school laptops. You record each machine's good
and bad parts, and move parts between machines in an outline. It shows which machines become whole,
suggests donors, and prints bench instructions that open each machine once.

    stet build
    cp sample/cart.json tmp/cart.json
    tmp/main tmp/cart.json

Press `S` and Enter to plan the whole sample cart, `3` to read the instructions, and `q` to quit.
Then this writes the instructions to standard output, which you can pipe to a printer:

    tmp/main --print tmp/cart.json

To start your own cart, name a file that doesn't exist yet. Changes are saved as you make them.

## Keys
`1`, `2` and `3` switch screens, the arrows move, `u` undoes, `U` redoes and `q` quits. The bottom of
the screen lists the keys for the selected row. In a menu, typing narrows the list, and the whole name
of a machine, bin or model puts it first.

| Screen | Key | What it does |
|-|-|-|
| 1 Cart | Enter, Right, Left | Unfold or fold a machine or a bin |
| | `a`, `b`, `/` | Add a machine, add a bin, or find one |
| | Space | Mark a part good or bad. If a bad one is to go into a machine, choose another donor or give up |
| | `x`, `r` | Remove a machine, a bin or a missing part from the record. Rename a machine or a bin |
| | `M` | Correct a machine's model |
| | `n` | Record a part in a bin or an empty slot |
| | `m`, `c` | Move a part, or cancel its move. On a machine, `c` gives up: it cancels every move into it |
| | `t` | Tick off a machine's work, or a bin's moves to other bins |
| | `s` | Suggest donors for a bad or missing part, or for a whole machine |
| | `S` | Suggest repairs for the whole cart |
| 2 Models | `a`, `n`, `r`, `x` | Add a model, add a part to one, rename, or remove |
| | `t`, `c`, `f` | Set a part's time, what covers it, or which models it fits |
| 3 Bench | `p` | Write the instructions to bench-sheet.txt, or to the file after `--sheet` |
| | `t` | List the machines that are left, and tick one off |
| | `d`, `x` | Record the whole plan as done, or clear it |

A move only changes the *plan*. The record of where parts are today changes when you tick off
some of the work with `t`, or all of it with `d`. A part that has come out for another machine then
waits in the Tray bin. If a machine is to get a part that's still in another, you're asked whether to
tick them off together. To work down a printed sheet, press `t` and Enter on the Bench screen as you
close each machine.

A part that's in the way of a move is *pushed out*, to Spares if it's good and to Scrap if it's bad,
even if you mark it later. It goes back if nothing is to take its slot after all. A move that you
choose is yours, and stands. To make a push your own, press `m` on the part and choose a place, which
may be the same bin.

If a machine was entered as the wrong model, press `M` on its heading. All of the old model's parts
that are in it today become the new model's, wherever they came from, even another machine or a bin.
Each stays good or bad. Other models' parts stay what they are, and so do parts that have left. A slot
that only the new model has gets a good part, and one that only the old model has goes, with its part.

Planned moves carry on, except any that no longer fit, which are dropped and named. If the machine
holds another model's part that doesn't fit the new one, the correction is refused. List that fit on
the Models screen, or record the part as taken out, and try again.

On the Cart and Models screens, a name that's too long for its column loses its middle to "…". Names
that differ only in the middle may then still look alike, until you widen the window. The list of fits
shows both models' names whole, on more than one row if need be.

## Limits of the suggestions
- A suggestion never takes a part from a machine that it mends. Say that a1 needs a battery and b1 a
  screen, and the only spare screen fits a1 but not b1, while a1's fits b1. Only a1 is mended, and you
  have to plan the relay yourself.
- The search always does all its rounds, and the screen waits for it. 140 machines take about 2 s with
  5 models of 12 parts, but 27 s with 20 models of 25 parts that are mostly shared. The cart is saved
  first, or the screen warns that it can't be.

## What's proved
These proofs are about the cart and the changes to it. They don't rule out a crash. That a key makes
the right change, and that the screen and the sheet show the result, is only tested.

**In every cart,** even one from a file that was edited by hand:
- Every part is in exactly one machine or bin, today and in the plan, and no slot holds two.
- A machine only holds its own model's parts, and those that are listed as fitting it.
- No two machines, bins or models have names that differ only in case.
- A machine counts as working just when every slot of its model holds a good part, and its faults are
  just the slots that don't.
- A part is only pushed out while another is to take its slot. It's then planned for Spares if it's
  good, and for Scrap if it's bad.

**Planning**
- A part can be moved to any bin, and to any machine that it fits. That never loses, copies or changes
  a part.
- Moving a part changes the plan for at most two others. The part that was to be in the new slot stays
  where it is today, or is pushed out if that place is taken. A part that was pushed out by the move
  that you've replaced now stays where it is.
- Canceling a move leaves that part where it is today, along with any that was to take its slot (and
  so on down the chain), and one that it was to push out. No other move changes.
- After giving up on a machine, no part is to move into it, and none is sent anywhere new. That it
  cancels no more than `c` on each of those parts would is only tested.
- Your own move of a part to a bin stands when you move, cancel or remove another part, give up on a
  machine or accept a suggestion.
- No suggestion takes a part from a machine that works today, or that the plan already makes whole.
  Apart from those, the list of donors for a slot has every good part that fits and isn't planned to
  move, and no others.

**The work and its time**
- Each machine that a part enters or leaves is opened once, and no other is opened. Putting that work
  in order and printing it is only tested.
- A machine's time counts each part that leaves or enters it once. A part that's only in the way counts
  once for coming out and once for going back, however many lie under it. Nothing else is counted, and
  the plan's total is the sum of the machines' times.
- The totals and the instructions are worked out again after every change.

**Ticking off**
- A machine is ticked off with just the machines that it waits for, directly or through others. They
  then hold what the plan gives them, and every other machine holds what it did. What came out is in
  its bin, or in Tray if it's for a machine that's still to do.
- Ticking off a bin records just its moves to other bins.
- No tick changes where a part is to end up, or whether its move is yours or a push.

**Correcting the record**
- Recording or marking a part leaves every other part as it was, today and in the plan. So does adding
  a machine or a slot, or removing a bin or a model. Marking a part only changes its own move if that's
  a push, and it stays one.
- Removing a part takes only that part, removing a machine only the parts in it, and removing a slot
  only the model's own parts that sit in it.
- Correcting a machine's model makes no part good or bad, and changes nothing that another machine or
  a bin holds today. The machine keeps its place. The old model's parts in it become the new model's,
  and just the new slots get a good part.
- In a correction, a part whose slot is gone goes too, with its move. Your other moves stand if they
  still fit, and no part is sent anywhere new unless it's pushed out.
- A correction is refused just when the machine holds another model's part that wouldn't fit.

**Files**
- What's saved lists each part once, with where it is and where it's going. If that list is accepted
  on reading, it gives back just those parts and places. The rest of saving is only tested, including
  the file itself, the models, whose move each is, and mending an older file's push to the wrong bin.
- Only saving the cart and printing the sheet can write a file. The sheet is only written after
  checking that its file isn't the cart's. How that's checked is only tested.

## What's checked on every call
The search for repairs isn't proved. Its answer is checked before it's shown, and again before it's
added to the plan. An answer that failed would be dropped with a panic, which no test has seen.

It's proved that moves which pass the check fit, and use each part and each slot once. After them,
each machine that gets a part will work, and no donor will. Each machine that was going to work still
will, and no other good part's plan changes.

## What's only tested
Many of these tests draw carts from a random history of changes, with long plans and odd models.

- That a suggestion is found when there is one, and how good it is. The search isn't sure to find the
  best plan. It matches trying every plan on about 450 small carts, and mends as many machines as the
  parts allow on one of 1,000, in about a second. Those models have six parts.
- That the extra time quoted for a donor is what the plan then grows by.
- That the printed instructions can be followed in order, with each step under its own machine's
  heading, and that they open each machine once, end as the plan showed, and give the right time,
  warnings and bench room. The tests follow the sheet's text for random plans on up to 30 machines,
  for every way that four can trade screens and keyboards, and for two plans on 1,000.
- That after each tick, in any order, the record is what following those steps of the sheet leaves on
  the bench, the time falls by just theirs, and the new sheet can be followed. That the last tick leaves
  what `d` would.
- That the other machines keep their order while you tick down a sheet with no circle, and that a donor
  comes close before a machine that it helps.
- That a correction pushes out just the parts that planning your moves afresh would, on carts that
  trade across models. Its message, and that one `u` takes it back.
- That a file's own "tray" becomes the Tray.
- That a saved file is always accepted, and that the JSON gives back the same models, fits, machines,
  bins and parts.
- That renaming changes one name and nothing else. That renaming, or undoing or redoing it, leaves each
  screen's rows, what's unfolded and what's selected as they were.
- That typing a whole name puts its lines first, in each menu of machines, bins or models.
- That a long name keeps its end in each column, and that a fit is shown whole.
- That a save never overwrites a file that can't be read, or a version that you haven't seen, and
  leaves a whole file after a disk fault or a power cut.
- That a change is either saved, or else warned of on the screen and printed at the end. That it's
  saved or warned of before a search begins, and isn't lost to a signal during a long one.
- That the plan has just the moves that you asked for and the pushes that they need, after any run of
  moves, marks, cancels, removals, suggestions, undos and restarts. That a file keeps whose move each
  is.
- That two paths are seen to name one file, through links and after it's been deleted.
- That setting a time, or ticking a cover or a fit, changes that fact and no other. Adding and
  removing a model's slots. Undo, the selection, the screens and their keys.

## The code
| In src/ | What it has |
|-|-|
| model, catalog | How a model comes apart, and which models share parts |
| names, refusal | Which names are allowed, and why a change was refused |
| layout, workshop, plan, progress, corrections, remodeling | Where every part is, and the changes that are allowed |
| opening, schedule, sheet | The work on each machine, its order, and the printed instructions |
| donors, suggestion, search, matching, vetting | Which parts are free, the search for repairs, and the check of its answer |
| record, to_record, from_record, storage | The saved file |
| app, dialog, outline, recording, modeling, planning, ticking, renaming | The interface's state and actions |
| view, cart_screen, model_screen, bench_screen, dialog_view, look, shortening | The screens and keys |
