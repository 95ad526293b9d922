# Notes

## Rules that must always hold
1. Every part is in exactly one machine or bin, today and in the plan. Moving parts never loses or
   copies one, and a slot never holds two.
2. A part only goes into a model that's listed for it.
3. A covering part is charged once per opening, however many parts lie under it.
4. A working machine is never suggested as a donor.
5. Reading only the sheet, top to bottom, I can do every step on the machine in the heading above it,
   open each machine once, and end up with what the plan showed.
6. "Make room for N open machines" gives the most that lie open at once as I do so.
7. What I've recorded is never lost without my being told, and a file that can't be read is never
   overwritten.
8. The plan moves a part only to where I sent it or a suggestion that I accepted did, or to Spares or
   Scrap because another part is to take the slot that it's in today.
9. My own move of a part to a bin is never undone by what I do to another part.
10. Editing one fact about a model changes no other.
11. Ticking off never changes where any part is to end up, nor whose move it is. In whatever order I
    tick, the time left falls by just the time of the machines ticked off, and at the end the record is
    what `d` would have given.
12. After any tick, the record is what I'd really have on the bench, and the new sheet can be followed
    from there without opening a ticked-off machine again.
13. Correcting a model never changes whether a part is good or bad, and changes nothing that any other
    machine or bin holds today. One `u` brings back the record and the plan just as they were.
14. A part that's pushed out is always planned for Spares if it's good and for Scrap if it's bad, in
    whatever order I mark and plan.
15. Renaming, or undoing or redoing it, never changes what my next key acts on.
16. What the screen has confirmed is never lost without my being told, even if the program is told to
    end during a search.

## Other rules
- A machine works when every slot of its model holds a good part. A bad bezel counts like a bad board.
- A part's time is in whole minutes, from 0 to 999, and putting one in takes as long as taking it out.
  The time is that of the machine's model, wherever the part came from.
- A missing cover costs nothing, but whatever lay over it still has to come out.
- Fits are listed one way and one pair at a time. If A's screen fits B, that says nothing about B's
  screen, or about what fits a third model.
- A new machine starts with every part good. When a model gains a slot, each of its machines gets a
  good part there. A new model starts with six typical parts.
- Correcting a machine's model makes the old model's parts that are in it today the new model's. A slot
  that only the new model has gets a good part. One that only the old model has goes, with its own part
  and that part's move, even my own to a bin. The message names those slots and moves.
- A correction is refused while the machine holds some other model's part that doesn't fit the new one,
  even if that part is planned to leave, or its slot is to go. The message names the part.
- After a correction, every move that still fits carries on. One that doesn't is dropped and named. Its
  part has lost its slot, as below, so no chain of moves is canceled.
- Marking a pushed-out part changes its bin in the same step to undo, and it's still a push. A move
  that I chose keeps its bin. A file's push to the wrong one of the two is read as to the right one.
- A good part in any bin may be suggested, even in Scrap.
- Every cart has Spares, Scrap and Tray, which can't be removed or renamed. A file's own bin called
  Tray, in any case, becomes the Tray, with its parts and the moves into and out of it.
- A part that loses a slot it was only planned for, to my move, a suggestion's or a corrected model,
  stays where it is today. If another part is to take its present slot, it's pushed out of that one as
  usual.
- A quoted time is what the whole plan changes by. It's below zero if the part that's replaced would
  have taken longer to fetch.
- A move that I choose, or accept from a suggestion, is mine, even to Spares or Scrap. Only a part that
  was pushed out goes back, and it does as soon as nothing is to take its slot: when the part that
  pushed it is canceled, sent elsewhere or removed from the record.
- On a pushed-out part, `m` also offers the bin that it's going to, and any choice makes the move mine.
- Whose move it is survives quitting, undo and redo. Unless a file says `"why": "chosen"`, which older
  ones never do, a move to Spares or Scrap is a push if another part is to take that slot, and mine
  otherwise.
- Canceling a move also cancels the move of any part that was to take the same part's slot, and so on
  down the chain. Those parts weren't replaced, so none of them is pushed out.
- Giving up on a machine cancels every move into it, each as above, in one step. If there's none, `c`
  says so and changes nothing. Its moves out stand, unless they're in one of those chains.
- Marking a part bad while it's planned to go into a machine opens a menu of that slot's donors, and
  last "Give up on CB-1". The mark and the choice are each a step to undo. Esc keeps the plan.
- A machine is only ticked off together with every machine that it waits for, directly or through
  others, and I'm asked first. The question names them in the cart's order. What comes out for a
  machine that isn't ticked off is then in Tray, and stays there if its move is canceled or cleared.
- As in any bin, the sheet doesn't tell apart two parts in Tray of the same design and condition.
- Ticking off a bin records the moves from it to other bins, and not those into it. The Bench screen's
  list has only machines.
- A machine that's been ticked off is like any other. If it's still broken, it may be suggested as a
  donor again, and is then charged for a new opening.
- While I tick straight down a sheet that has no circle, the other machines keep their order, even
  after a restart. The sheet takes the machines that give to no other in the cart's order, each right
  after those of its donors that aren't done yet. Of those, the ones that get a part from a machine or
  from Tray go first.
- The sheet calls a bad part bad wherever it moves. A good one is only called good to or from a bin.
- The technician may take parts from a working machine himself. The outline and the instructions then
  warn that it will stop working.
- Bench room is unlimited. Parts wait on a tray, and a machine is only left open while others are
  worked on if the plan trades parts in a circle. Otherwise the sheet doesn't ask for room.
- Each step, and each "Close" line, stands under a heading for its own machine: "Open" the first time,
  and "Go back to" on a return. Whenever the work leaves a machine unfinished, its last line there is
  "Leave CB-1 open. It's waiting for parts.", with its own tag.
- A donor is put back together, and that's charged.
- Suggestions go for more working machines first, and then for the least time for that many.
- Suggestions add to the plan. They never reuse a good part that's already planned to move, finish
  each machine that they start, and never mend a machine that they take from.
- A machine can't be removed while the plan moves its parts, nor a bin that isn't empty. A model, a
  slot or a fit can't be removed while a machine or a spare part depends on it, except that removing
  a slot also removes the model's own parts that are sitting in it.
- Two machines, bins or models can't have names that differ only in case, and a file in which they do
  is refused. Kinds of part are put in lower case, whether they're typed or read from a file, and
  renaming one renames it in every model.
- The selection stays on its row when rows come and go above it. If its part goes, it stays at that
  slot, or in that bin. In someone else's version, it goes to the nearest row that looks the same.
- Renaming moves no row on either screen, and what was unfolded stays unfolded.
- When what's typed in a menu is the whole name of a machine, bin or model there, in any case, its lines
  come first and the first is selected. The other matches keep their order. "the Spares bin" is a line
  for Spares, a part is one for its model, a fit for the other model, and "Give up on CB-1" for CB-1.
- On the Cart and Models screens, a tag, a bin's name or a model's name that's too long for its column
  loses its middle to "…", and keeps at least as much of its end as of its start. The names under "Also
  fits" share that column, down to 11 columns each. If more are left, the list ends in ", …".
- `p` is refused whenever the sheet and the cart name the same file in the same folder, whether or not
  that file exists.
- `S`, and `s` on a machine, save the cart before they search. If that fails, the warning is drawn
  first, and a key in that instant calls the search off. If someone else has changed the file, their
  version is shown, and there's no search. A signal ends the program without waiting for a search.
- Undo goes back 100 changes, and only within one run.
- If someone else has changed the file, the next save leaves it alone, shows their version and says
  so until the save after that. Undo brings back one's own. Leaving without an undo or another change
  prints one's own to standard output, as it does any cart that can't be saved on the way out. The
  exit code is then 1, unless a signal ended the program.
