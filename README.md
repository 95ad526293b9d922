# Laptop Donor Bench

This is a full-screen terminal program for a technician who has a cart of broken school laptops and no
money for spares. You record which parts of each machine are good and which are bad, and plan moves of
parts between machines. The program shows which machines become whole, suggests donors, and prints a
sheet of bench instructions that opens each machine once.

## Try it
Run these commands in this folder. They build the program, and open a copy of the sample cart.

    stet build
    cp sample/cart.json tmp/cart.json
    tmp/main tmp/cart.json

Press `S` to have repairs suggested, and Enter to accept them. The top line now says
`1 of 12 work → 8 after 16 moves, 135 min`. Press `q` to quit, and then ask for the sheet:

    tmp/main --print tmp/cart.json

It goes to standard output, so you can pipe it to a printer. It begins like this:

    BENCH INSTRUCTIONS
    11 machines to open, once each. 135 min of screwdriver time.
    Working machines: 1 today, 8 afterward.

## Mending your own cart
Start the program with the name of a file that doesn't exist yet, as in `tmp/main my-cart.json`. Your
changes are saved there as you make them. `1`, `2` and `3` switch between the Cart, Models and Bench
screens, and the arrows move the selection. `u` undoes a change, `U` redoes it, and `q` quits.

1. **Describe each model.** On the Models screen, press `a`, type its name and press Enter. It starts
   with six typical parts. On a part, `t` sets the minutes that it takes to come out, `c` lists what
   has to come out first, and `f` lists the other models that it fits.
2. **Record each machine.** On the Cart screen, press `a`, choose its model, and enter its asset tag.
   Every part starts out good, so go down to each bad one and press Space, or `x` if it's missing. A
   machine works when every slot of its model holds a good part. To record a loose part, press `n` on
   a bin.
3. **Plan the repairs.** Press `S` to have repairs suggested for the whole cart, or `s` for the selected
   machine or part. To move a part yourself, press `m` on it and choose a machine or a bin. This only
   changes the *plan*, and the record still says where each part is today.
4. **Print the sheet.** The Bench screen shows it. There `p` writes it to bench-sheet.txt, or to the
   file that you named with `--sheet` when you started the program.
5. **Tick off the work.** Follow the sheet from the top, and as you close each machine, press `t` and
   Enter on the Bench screen. That records its steps as done. **If the plan trades parts in a circle,
   this can tick off a machine that you haven't touched.** Such a sheet says "Make room for" near its
   top. In that case, type the machine's tag after `t`, before you press Enter.

If the machine that you tick off is to get a part that's still in another, you're asked whether to tick
them off together. A part that has come out for a machine that's still to do waits in the Tray bin. You
can also press `d` once at the end, which records the whole plan as done.

A part that's in the way of a move is *pushed out*, to the Spares bin if it's good and to Scrap if it's
bad, even if you mark it later. It goes back if nothing is to take its slot after all. To make that move
your own, so that it stands, press `m` on the part and choose a place, which may be the same bin.

If you entered a machine as the wrong model, press `M` on its heading to *correct* it. The old model's
parts that are in it today become the new model's, wherever they came from. A slot that only the new
model has gets a good part, and one that only the old model has goes, with its part. Planned moves carry
on, except any that no longer fit, which are dropped and named.

## Keys
The bottom of the screen lists the keys for the selected row. In a menu, typing narrows the list, and
the whole name of a machine, bin or model puts it first.

| Screen | Key | What it does |
|-|-|-|
| 1 Cart | Enter, Right, Left | Unfold or fold a machine or a bin |
| | `a`, `b`, `/` | Add a machine, add a bin, or find one |
| | Space | Mark a part good or bad. If a bad one is to go into a machine, choose another donor or give up |
| | `x`, `r` | Remove a machine, a bin or a missing part from the record. Rename a machine or a bin |
| | `M` | Correct a machine's model |
| | `n` | Record a part in a bin or an empty slot |
| | `m`, `c` | Move a part, or cancel its move. On a machine, `c` gives up: it cancels every move into it |
| | `t` | Tick off a machine's work, or a bin's moves to other bins |
| | `s` | Suggest donors for a bad or missing part, or for a whole machine |
| | `S` | Suggest repairs for the whole cart |
| 2 Models | `a`, `n`, `r`, `x` | Add a model, add a part to one, rename, or remove |
| | `t`, `c`, `f` | Set a part's time, what covers it, or which models it fits |
| 3 Bench | `p` | Write the instructions to bench-sheet.txt, or to the file after `--sheet` |
| | `t` | List the machines that are left, and tick one off |
| | `d`, `x` | Record the whole plan as done, or clear it |

## Limits
**The screen**
- If you mark a pushed-out part from its "+" row under Spares or Scrap, that row goes to the other bin
  and the selection stays behind. A second Space can then mark a neighbor, so use `u` to go back.
- In a very short window, a menu's selection goes out of sight, and Enter still acts on it. At 80
  columns, that happens with fewer than four rows, and a long line in the list of fits needs six.
- A name that's too long for its column loses its middle to "…". Names that differ only there look
  alike until you widen the window.
- Undo takes a lot of memory on a large cart. With 1,000 machines, 100 changes take about 390 MB.

**Suggestions and the plan**
- `S` isn't sure to find the best plan. On a cart where one repair blocks two others, it has mended 532
  machines when 600 were possible.
- A suggestion never takes a part from a machine that it mends, so you have to plan such a relay
  yourself. `S` may then say "No more machines can be made whole", although one can be.
- A good part that's already planned to move isn't offered, even if it's only going to Spares.
- The screen waits for a search, and so does Ctrl-C. 140 machines take about 2 s with 5 models of 12
  parts, but 27 s with 20 models of 25 parts that are mostly shared.
- Giving up on a machine also cancels any move that was to refill one of its donors' slots. That can
  drop the donor's own repair, and the message doesn't say so.

**Correcting a model**
- A correction is refused while the machine holds another model's part that doesn't fit the new one.
  List that fit on the Models screen, or record the part as taken out, and try again.
- If you correct two machines, the first correction can drop a move between them that would fit again
  after the second. You have to plan it again.
- If a correction removes a slot and another brings it back, its part is good, even if it was bad
  before. So take back a mistaken correction with `u`, and not with `M`.

**Files**
- A cart's file that's been deleted or damaged is only noticed at your next change. If you quit before
  that, you aren't told.
- If someone else has changed the file, your next change shows their version, and `u` brings back yours.
  They aren't told that you've replaced theirs. Until that change, `p` still prints your old plan.
- `p` overwrites whatever `--sheet` names without asking, even another cart. Only the open cart is safe.

## What's proved, and what's only tested
The brief, SPEC.md, has three rules.

1. **Every part is in exactly one machine or bin, and fits only the models listed for it.** This is
   proved of every cart, both today and in the plan, even one from a file that was edited by hand.
2. **Removing a covering part is charged once per opening.** It's proved that a part which is only in
   the way is charged once for coming out and once for going back, however many lie under it, and that
   the plan's time is the sum of the machines' times.
3. **A working machine is never suggested as a donor.** This is proved of the list of donors for one
   part. The search behind `S`, and `s` on a machine, isn't proved, so there the rule is checked on
   every call. It's proved that moves which pass that check take nothing from a working machine, and
   make whole each machine that gets a part. An answer that failed would be dropped with a panic.

These things are proved too:
- Planning a move never loses, copies or changes a part. A part is only pushed out while another is to
  take its slot, and then to the bin for its condition.
- Your own move of a part to a bin stands when you move, cancel or remove another part.
- Machines that are ticked off hold what the plan gave them, and other machines hold what they did. No
  tick changes where a part is to end up.
- Correcting a model makes no part good or bad, and changes nothing that another machine or a bin holds
  today.
- The list of parts that's made for saving has each part once, with where it is and where it's going.

The proofs are about the cart and the changes to it, and they don't rule out a crash. These things are
only tested:
- The sheet can be followed as it's printed, before or after a tick. It opens each machine once, takes
  the time that it says, and ends as planned.
- The search does as well as trying every plan on about 450 small carts, and quoted times are right.
- A file reads back as it was saved, and older files open. A full disk, a request to end the program or
  someone else's save loses no change without a warning.
- Each key makes the right change, and the screens show the result. That includes undo, renaming and
  keeping the selection.

`stet prove --list-claims` lists all that's proved, and `stet test --scripts` runs the tests.

## The code
The cart, its rules and its file are in src/. Only main.stet and some tests use src/interface/, which
has the screens and what their keys do. Each module's tests are beside it.

| In src/ | What it has |
|-|-|
| main | The command line, the event loop and printing |
| model, catalog | How a model comes apart, and which models share parts |
| names, refusal, renaming | Which names are allowed, why a change was refused, and changing a name |
| layout, workshop, plan, progress, removal, model_edits, correction | Where every part is, and the changes that are allowed |
| opening, schedule, sheet | The work on each machine, its order, and the printed instructions |
| donors, suggestion, search, matching, vetting | Which parts are free, the search for repairs, and the check of its answer |
| record, to_record, from_record, storage | The saved file's format, and writing and reading it |
| older_files, record_entries | Repairs to older files, and the terms for the claims about saving |

| In src/interface/ | What it has |
|-|-|
| app, dialog, outline, model_outline | The interface's state, undo, and the rows of the two outlines |
| selection | What's selected and unfolded, and keeping that across a change |
| cart_actions, model_actions, plan_actions, tick_actions, rename_actions | What the keys do |
| autosave, search_actions | When the cart is saved, and when a search runs |
| view, cart_screen, model_screen, bench_screen, dialog_view, key_help, look, shortening | The screens and their keys |
