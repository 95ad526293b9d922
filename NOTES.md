# Notes

## Open questions
- **How many machines can lie open at once?** SPEC.md gives no limit, so the instructions open each
  machine exactly once. Parts wait on a tray, and a machine is only left open while others are worked
  on if the plan trades parts in a circle. A bench with room for just one would need second openings.
- **Which comes first, more machines or less time?** More working machines, and then the least time
  for that many.
- **Is a donor put back together?** Yes, and that's charged, since its other parts have to be
  somewhere.

## Rules that must always hold
1. Every part is in exactly one machine or bin, today and in the plan. Moving parts never loses or
   copies one, and a slot never holds two.
2. A part only goes into a model that's listed for it.
3. A covering part is charged once per opening, however many parts lie under it.
4. A working machine is never suggested as a donor.
5. I can follow the bench instructions from top to bottom, open each machine once, and end up with
   what the plan showed.
6. What I've recorded is never lost without my being told, and a file that can't be read is never
   overwritten.
