# Notes

## Rules that must always hold
1. Every part is in exactly one machine or bin, today and in the plan. Moving parts never loses or
   copies one, and a slot never holds two.
2. A part only goes into a model that's listed for it.
3. A covering part is charged once per opening, however many parts lie under it.
4. A working machine is never suggested as a donor.
5. Reading only the sheet, top to bottom, I can do every step on the machine in the heading above it,
   open each machine once, and end up with what the plan showed. "Make room for N open machines" gives
   the most that lie open at once as I do so.
6. What the screen has confirmed is never lost without my being told, even if the program is told to
   end during a search. A file that can't be read is never overwritten.
7. The plan moves a part only to where I sent it or a suggestion that I accepted did, or else pushes it
   out because another part is to take the slot that it's in today. A push is always to Spares if the
   part is good and to Scrap if it's bad, in whatever order I mark and plan. My own move of a part to a
   bin is never undone by what I do to another part.
8. Editing one fact about a model changes no other.
9. Ticking off never changes where any part is to end up, nor whose move it is. After each tick, in any
   order, the record is what I'd really have on the bench, the time left has fallen by just that of the
   machines ticked off, and the new sheet can be followed without opening them again. At the end, the
   record is what `d` would have given.
10. Correcting a model never changes whether a part is good or bad, and changes nothing that any other
    machine or bin holds today. One `u` brings back the record and the plan just as they were.
11. Renaming, or undoing or redoing it, never changes what my next key acts on. It moves no row on
    either screen, and what was unfolded stays unfolded.

## Other rules

### The record
- Fits are listed one way and one pair at a time. If A's screen fits B, that says nothing about B's
  screen, or about what fits a third model.
- When a model gains a slot, each of its machines gets a good part there.
- Every cart has Spares, Scrap and Tray, which can't be removed or renamed.
- A machine can't be removed while the plan moves its parts, nor a bin that isn't empty. A model, a
  slot or a fit can't be removed while a machine or a spare part depends on it, except that removing
  a slot also removes the model's own parts that are sitting in it.
- Two machines, bins or models can't have names that differ only in case, and a file in which they do
  is refused. Kinds of part are put in lower case, whether they're typed or read from a file, and
  renaming one renames it in every model.
- A part that a correction removes takes its move with it, even my own to a bin, and the message names
  those slots and moves. A part whose move no longer fits has lost its slot, as below, so no chain of
  moves is canceled.
- In a correction, other models' parts stay what they are. One that doesn't fit stops it, even if that
  part is planned to leave or its slot is to go, and the message names the part.

### Time
- A part's time is in whole minutes, from 0 to 999, and putting one in takes as long as taking it out.
  The time is that of the machine's model, wherever the part came from.
- A missing cover costs nothing, but whatever lay over it still has to come out.
- A donor is put back together, and that's charged.
- A quoted time is what the whole plan changes by. It's below zero if the part that's replaced would
  have taken longer to fetch.

### The plan
- A move that I choose, or accept from a suggestion, is mine, even to Spares or Scrap, and keeps its bin
  if I mark the part. Marking a pushed-out part changes its bin in the same step to undo, and it's still
  a push. Whose move it is survives quitting, undo and redo.
- A part that loses a slot it was only planned for stays where it is today, or is pushed out if another
  part is to take that place.
- Canceling a move also cancels the move of any part that was to take the same part's slot, and so on
  down the chain, and pushes none of them out. Giving up does that for each move into the machine, in
  one step, or says that there's none. Its moves out stand, unless they're in one of those chains.
- Marking a part bad while it's planned to go into a machine opens a menu of that slot's donors, and
  last "Give up on CB-1". The mark and the choice are each a step to undo. Esc keeps the plan.
- I may take parts from a working machine myself. The outline and the sheet then warn that it will stop
  working.
- Suggestions add to the plan, and finish each machine that they start. They go for more working
  machines first, and then for the least time for that many.
- A good part in any bin may be suggested, even in Scrap. So may one in a broken machine that's been
  ticked off, which is then charged for a new opening.

### The sheet and ticking off
- Bench room is unlimited. Parts wait on a tray, and a machine is only left open while others are
  worked on if the plan trades parts in a circle. Otherwise the sheet doesn't ask for room.
- A machine's heading is "Open" the first time, and "Go back to" on a return. The last line under it
  either closes that machine, or is "Leave CB-1 open. It's waiting for parts.", with its tag.
- The sheet calls a bad part bad wherever it moves. A good one is only called good to or from a bin. It
  doesn't tell apart two parts of the same design and condition in one bin, even in Tray.
- While I tick straight down a sheet that has no circle, the other machines keep their order, even
  after a restart. The sheet takes the machines that give to no other in the cart's order, each right
  after those of its donors that aren't done yet. Of those, the ones that get a part from a machine or
  from Tray go first.
- A machine is only ticked off together with every machine that it waits for, directly or through
  others. The question names them in the cart's order.
- A part in Tray stays there if its move is canceled or cleared.

### The screens
- The selection stays on its row when rows come and go above it. If its part goes, it stays at that
  slot, or in that bin. In someone else's version, it goes to the nearest row that looks the same.
- A whole name that's typed in a menu, in any case, selects the first of its lines, and the other
  matches keep their order. "the Spares bin" is a line for Spares, a part is one for its model, a fit
  for the other model, and "Give up on CB-1" for CB-1.
- A name that loses its middle keeps at least as much of its end as of its start. The names under "Also
  fits" share that column, down to 11 columns each. If more are left, the list ends in ", …". The list
  that `f` opens shows both models' names whole, on more than one row if need be.
- Undo goes back 100 changes, and only within one run.

### Files
- A file's own bin called Tray, in any case, becomes the Tray, with its parts and the moves into and out
  of it.
- Unless a file says `"why": "chosen"`, which older ones never do, a move to Spares or Scrap is a push
  if another part is to take that slot, and mine otherwise. A push to the wrong one of the two is read
  as to the right one.
- `p` is refused whenever the sheet and the cart name the same file in the same folder, whether or not
  that file exists.
- `S`, and `s` on a machine, save the cart before they search. If that fails, the warning is drawn
  first, and a key in that instant calls the search off. If someone else has changed the file, their
  version is shown, and there's no search. A signal ends the program without waiting for a search.
- A save that finds someone else's version leaves the file alone, and the screen says so until the next
  save. Leaving without an undo or another change prints my own to standard output, as it does any cart
  that can't be saved on the way out. The exit code is then 1, unless a signal ended the program.
