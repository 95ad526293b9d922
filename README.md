# Laptop Donor Bench

A full-screen terminal program for a cart of broken school laptops. You record each machine's good
and bad parts, and move parts between machines in an outline. It shows which machines become whole,
suggests donors, and prints bench instructions that open each machine once.

    stet build
    cp sample/cart.json tmp/cart.json
    tmp/main tmp/cart.json

Press `S` and Enter to plan the whole sample cart, `3` to read the instructions, and `q` to quit.
Then this writes the instructions to standard output, which you can pipe to a printer:

    tmp/main --print tmp/cart.json

To start your own cart, name a file that doesn't exist yet. Changes are saved as you make them.

## Keys
`1`, `2` and `3` switch screens, the arrows move, `u` undoes, `U` redoes and `q` quits. The bottom of
the screen lists the keys for the selected row.

| Screen | Key | What it does |
|-|-|-|
| 1 Cart | Enter, Right, Left | Unfold or fold a machine or a bin |
| | `a`, `b`, `/` | Add a machine, add a bin, or find one |
| | Space | Mark a part good or bad |
| | `x`, `r` | Remove a machine, a bin or a missing part from the record. Rename a machine or a bin |
| | `n` | Record a part in a bin or an empty slot |
| | `m`, `c` | Move a part, or cancel its move |
| | `s` | Suggest donors for a bad or missing part, or for a whole machine |
| | `S` | Suggest repairs for the whole cart |
| 2 Models | `a`, `n`, `r`, `x` | Add a model, add a part to one, rename, or remove |
| | `t`, `c`, `f` | Set a part's time, what covers it, or which models it fits |
| 3 Bench | `p` | Write the instructions to bench-sheet.txt, or to the file after `--sheet` |
| | `d`, `x` | Record the whole plan as done, or clear it |

A move only changes the *plan*. The record of where parts are today changes when you press `d`.

## What's proved
- Every part is in exactly one machine or bin, today and in the plan, and no slot holds two. Moving a
  part never loses, copies or changes one.
- A part is never in a machine unless that's of its own model, or of one that's listed for it. This
  and the rule above also hold for a file that was edited by hand.
- A machine's time counts each part that changes, and each that covers one of those, once for coming
  out and once for going in. It counts nothing else.
- No suggestion takes a part from a machine that works today, or that the plan makes whole.

## What's only tested
- That a part which fits is accepted, and that donors are found when there are some.
- How good the suggestions are. They come from a search, which isn't sure to find the best plan. It
  matches trying every plan on about 150 small carts, and mends as many machines as the parts allow
  on one of 1,000, in about a second.
- That the printed instructions can be followed in order, with each step under its own machine's
  heading, and that they open each machine once, end as the plan showed, and give the right time and
  bench room. The tests follow the sheet's text for random plans on up to 30 machines, for every way
  that four can trade screens and keyboards, and for two plans on 1,000.
- Saving and loading, including a full disk and two people on one file. Renaming, undo, the screens
  and their keys.

## The code
| In src/ | What it has |
|-|-|
| model, catalog | How a model comes apart, and which models share parts |
| layout, workshop, plan, corrections | Where every part is, and the changes that are allowed |
| opening, schedule, sheet | The work on each machine, its order, and the printed instructions |
| donors, suggestion, search, matching | Which parts are free, and the search for repairs |
| record, storage | The saved file |
| app, dialog, outline, recording, modeling, planning, renaming | The interface's state and actions |
| view, cart_screen, model_screen, bench_screen, dialog_view, look | The screens and keys |
