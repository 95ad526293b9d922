# Reviews

## 2027-01-07, at 5ea0c1a

### What I tried
All of it was on the built program, through a terminal.
- About 3,000 random moves, marks, cancels, suggestions, ticks and corrections, on carts with random
  fits. After each, a checker of my own followed the printed sheet and worked out its time. It also
  checked some 330 quoted times, and undo and redo of ticks and corrections. All were right.
- A file that's cut short, deleted, reached through a link or in a missing folder. Two copies of the
  program on one file, a sheet that's a link to the cart, and signals.
- Odd, clashing and long names, and undo after renaming.
- 5,000 machines of the sample's models, where no key that I tried took half a second.

### Bugs, worst first
**1. The sheet scraps a good part, or puts a bad one in Spares.**
- Input: in the sample cart, press `s` on CB-102's screen and choose the one in Spares. CB-102's own
  screen turns out to be fine, so press Space on it.
- Right: it's still a push, so it goes to Spares. NOTES.md: "A part that's pushed out of its slot goes
  to the Spares bin if it's good, and to Scrap if it's bad."
- Seen: "Take out the good screen and put it in the Scrap bin", and `d` records it there.
- The other way round: move CB-104's screen to CB-103, and mark CB-103's own screen bad. The sheet says
  "Take out the bad screen and put it in the Spares bin".
- The test "a push carries on to the same bin, even if its part has been marked bad since" expects
  this, but no ticket or note asks for it.

**2. A change that the screen has confirmed is lost if the program is ended during `S`.**
- Input: a cart on which `S` takes over 5 s. Mine had 140 machines and 20 models of 25 parts, with four
  fits in five listed and one part in five bad. Add a bin called Shelf, and press `S` 0.2 s after Enter.
  Two seconds later send SIGHUP, as closing the frozen window would, or SIGTERM.
- Right: the bin is saved, or else the cart is printed with a warning (NOTES.md, rule 7 and the last
  rule). Ctrl-C at the same moment does save it.
- Seen: the screen says "Added the Shelf bin." The program ends 5 s after the signal with "the grace
  period after a signal ran out". The file has no Shelf, and nothing says that a change was lost.

**3. Undoing a rename moves the selection, so the next key changes something else.**
- Input: in the sample cart, use `n` to record a Dell 3100 battery in Spares, any part in Scrap, and
  then a Dell 3100 keyboard and board in Spares. Rename CB-101 to ZZ. Select the board in Spares, and
  press `u` and Space.
- Right: the board is marked bad. No row has come or gone, and NOTES.md says that the selection stays
  on its row even when some do.
- Seen: "The keyboard is bad."
- Likewise, afresh: rename CB-101 to ZZ, unfold it, select its battery, and press `u` and `x`. The
  selection should still be in CB-101, but all of CB-103 is removed, and the message doesn't name it.

**4. With models' full names, the list of fits doesn't show which model a line is for.**
- Input: in a new cart, add "Lenovo 100e Chromebook 2nd Gen MTK", and the same with AST and with Intel
  in place of MTK. Press `f` on the last one's screen.
- Right: the lines can be told apart, since they decide which machines a part may go into.
- Seen: the first and third both read "[ ] Lenovo 100e Chromebook 2nd Gen Intel screen fits Lenovo 100e
  Chrom…", even on a terminal of 200 columns.

### For the owner to decide
I saw each of these. They look deliberate, or no rule settles them, but they could hurt.
- **Correcting two machines drops a move between them.** Plan CB-104's keyboard for CB-103, and correct
  both to Lenovo 100e. The first correction drops the move and says so, though it fits again after the
  second. You have to plan it again. This is NOTES.md's first open question.
- **A part that's really in a machine can stop its correction.** Fit the spare HP screen in CB-102 and
  press `d`. Correcting CB-102 to Lenovo 100e is refused. This is the second open question.
- **Correcting twice can forget a fault.** Mark CB-102's bottom cover bad, correct it to HP 11 G8 by
  mistake, and go back to Dell 3100 with `M` in place of `u`. The cover is now good.
- **A lost file is only noticed at the next change.** If it's deleted or cut short after the last save,
  `q` exits with 0 and says nothing, though the program held the only whole copy.
- **The other person isn't told when you replace their version.** B saves a new bin. A makes a change,
  is warned, and presses Esc and `u`. B's bin is gone from the file, and B quits with no warning.
- **"No more machines can be made whole from the parts that are free" can be untrue.** It's shown for
  the relay under README.md's "Limits of the suggestions", where one more can be.
- **A good part on its way to Spares isn't offered.** With the only good screen planned for Spares, `s`
  says "No bin or broken machine has a good screen to spare".
- **A long search can't be stopped.** On the cart of bug 2, `S` took 10 s, and Ctrl-C waited for it.

## 2027-01-07, a second review, at 02fdc69
The code is the same as for the review above, so its bugs are still open. I looked where it didn't.

### What I tried
All of it was on the built program, through a terminal.
- About 50,000 random keys, pastes, clicks and turns of the wheel, in bursts, on all three screens. The
  runs began with a plan, and the window was resized as they went. In a third of them, someone else kept
  replacing the file, and each left a file that could be read. In the rest, the Bench screen matched
  `--print`, and undoing everything gave the sample cart back. Nothing panicked.
- Suggestions, against answers that I worked out myself. `s` found the least time, or rightly found
  nothing, for 106 machines on carts of 15 to 5,000. `S` mended the most machines possible on ten random
  carts of 30 to 3,000 whose models share parts. A search of my own didn't beat it on nine more carts.
- `t` and Enter down twelve suggested plans, where all 203 ticks followed the first sheet.
- Windows from 0 by 0 to 500 by 200, Ctrl-Z, closing the terminal, and odd numbers for a time.
- A file that's empty, piped in or private, or has a byte-order mark or an unknown or repeated field.

### Bugs, worst first
**5. Renaming a model moves the Cart screen's selection, so the next key changes another part.** This is
like bug 3, but it needs no undo.
- Input: in the sample cart, use `n` to record a Dell 3100 battery in Spares, any part in Scrap, and
  then a Dell 3100 keyboard and board in Spares. Select that keyboard. Press `2`, rename Dell 3100 to
  Dell, and press `1` and Space.
- Right: the keyboard is marked bad. No row has come or gone, and NOTES.md says that the selection stays
  on its row even when some do.
- Seen: "The board is bad."

**6. In a short window, a menu's selection goes out of sight, and Enter acts on a line that isn't shown.**
- Input: the sample cart in a window of 80 by 12, such as an editor's terminal panel. Press `S`, Enter,
  `3` and `t`, and then Down nine times.
- Right: the list scrolls to LN-302, so that you can see what you're about to tick off.
- Seen: the list ends at LN-301, and no line is marked. Enter gives "Ticked off LN-302." With 14 rows,
  the last four lines of `/` are hidden in the same way when they're selected. With 15 rows, none is.

### For the owner to decide
I saw each of these. They look deliberate, or no rule settles them, but they could hurt.
- **With a circle in the plan, `t` and Enter can tick off a machine that you haven't touched.** In the
  sample cart, move CB-106's keyboard to CB-103, CB-103's screen and CB-105's bezel to CB-104, and
  CB-104's keyboard and CB-102's battery to CB-105. The paper begins with CB-106 and CB-103, but `t` and
  Enter twice ticks off CB-106 and CB-102, and asks nothing. NOTES.md only promises the order where
  there's no circle. README.md's advice to press `t` and Enter as you close each machine has no warning.
- **Giving up on one machine can drop another's repair, and the message doesn't say so.** Move CB-101's
  screen to LN-301, and the spare screen to CB-101. Mark CB-101's own screen bad, and choose "Give up on
  LN-301". The spare's move is canceled too, so CB-101 keeps the bad screen and stays broken.
- **Typing a whole tag in a menu can choose a longer one.** Rename CB-102 to CB-10 and CB-106 to CB-1,
  and accept `S`. On the Bench screen, `t`, "CB-1" and Enter ticks off CB-10, which is listed first.
- **`p` prints a plan that someone else has replaced.** B clears the plan in a second copy of the
  program. A presses `p`, and gets the old plan, "ready to print".
- **`p` overwrites another cart without asking,** if `--sheet` names it. Only the open cart is protected.
- **`S` can fall well short where one repair blocks two.** Models A and B share screens, and B and C
  share keyboards. Every machine has a bad board, and Spares has one for each. Each A also has a bad
  screen, and each C a bad keyboard. Stripping the Bs mends all the rest, but with 20 of each model `S`
  mends 39 and not 40, and with 300 of each 532 and not 600. README.md says that it may miss the best.
- **Long tags all read the same in the outline.** At 80 columns, LCSD-2024-CB-0001 and its neighbors are
  each "LCSD-2024-CB-0…".
- **Undo takes a lot of memory on a large cart.** After 100 changes, the program had used 390 MB with
  1,000 machines, and 1.7 GB with 5,000.
