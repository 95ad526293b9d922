// The plan: moves that the technician means to make, and hasn't made yet. It's kept as where each
// part ends up, so a part that's moved twice still travels once.
part of workshop

pub fn Workshop.is_moving(self, id: PartId) -> Bool { @place(id, :today) != @place(id, :planned) }

pub fn Workshop.moving_parts(self) -> List<PartId> {
  claim every id: PartId { result.has(id) == not @stays(id) }
  claim every at, id in result { not result[..at].has(id) }

  @parts.keys().filter(id => @is_moving(id))
}

// Plans for a part to end up in `place`, as the technician's own move. A part that was to be there
// stays where it is today, or is pushed out if its slot is taken. If the part was to push another
// out of some other slot, that one stays.
pub fn Workshop.plan_move(edit self, id: PartId, place: Place) {
  // A part can go anywhere that it fits, and nowhere else.
  claim fails == not (old self).takes(place, (old self).part(id).design)
  claim if fails {
    identical(self, old self)
  } else {
    @planned.places.get(id) == place and not @pushed.has(id)
  }

  // No part is lost, copied or changed, and the record of today stays as it was.
  claim identical(self, Workshop { ..old self, planned: @planned, pushed: @pushed })

  // No other part's plan changes, unless it was in the way or was making way.
  claim every other: PartId {
    other == id
      or (old @planned).occupant(place) == other
      or ((old self).makes_way(other, id) and (old @planned).places.get(id) != place)
      or @keeps(old self, other)
  }

  // One that was in the way stays where it is today. If another part is to take its slot, it's
  // pushed to Spares if it's good, and to Scrap if it's bad.
  claim if succeeds and (old @planned).occupant(place) is some(rival) and rival != id {
    @stays(rival)
      or (@pushed.has(rival)
        and @parts.get(rival) is some(part)
        and @planned.places.get(rival) is some(:bin(name))
        and name == if part.condition is :good { spares } else { scrap })
  }

  // No part is still pushed out for a move that's no longer planned.
  claim every other: PartId {
    if succeeds and (old @planned).places.get(id) != place and (old self).makes_way(other, id) {
      @stays(other)
    }
  }

  claim @keeps_moves_to_bins(old self, id)

  design = @part(id).design
  if not @takes(place, design) { fail Refusal.misfit("{design}", "{place}") }
  making_way = @today.occupant(@place(id, :planned))
  rival = @planned.occupant(place)
  if rival is some(other) {
    @planned.put(other, :bin(bin_for(@part(other).condition)))
    _ = @pushed.add(other)
  }

  @planned.put(id, place)
  _ = @pushed.swap_remove(id)

  // Only these two can now be pushed out with nothing to take their slots.
  prove are_in_bins(@pushed, @planned)
  prove every spot, held in old @planned.occupants { held == id or @planned.occupants.has(spot) }
  prove every other in @pushed {
    rival == other or making_way == other or is_replaced(other, @today, @planned)
  }

  take_back_push(rival, @today, edit @planned, edit @pushed)
  prove every other: PartId {
    if (old @planned).places.get(id) != place and (old self).makes_way(other, id) {
      making_way == other and rival != other and @pushed.has(other)
    }
  }

  prove if making_way is some(held)
      and rival != held
      and (old @planned).places.get(id) is some(left)
      and left != place {
    @planned.occupant(left) is none
  }

  take_back_push(making_way, @today, edit @planned, edit @pushed)

  // Every part still fits, since these are the only places that it can now be planned for.
  prove every other: PartId {
    (other == id and @planned.places.get(other) == place)
      or @planned.places.get(other) == (old @planned).places.get(other)
      or @planned.places.get(other) == @today.places.get(other)
      or @planned.places.get(other) == Place.bin(spares)
      or @planned.places.get(other) == Place.bin(scrap)
  }

  prove every other, part in @parts {
    @planned.places.get(other) is some(goal) and (old self).takes(goal, part.design)
  }
}

// If the part was pushed out, and there's room for it where it is after all, it stays. This takes a
// workshop's fields, since the workshop's claims don't hold until it has run.
fn take_back_push(part: PartId?, today: Layout, edit planned: Layout, edit pushed: Set<PartId>) {
  claim every id: PartId {
    if part == id
        and (old pushed).has(id)
        and today.places.get(id) is some(home)
        and (old planned).occupant(home) is none {
      planned.places.get(id) == home and not pushed.has(id)
    } else {
      planned.places.get(id) == (old planned).places.get(id)
        and pushed.has(id) == (old pushed).has(id)
    }
  }

  claim if are_in_bins(old pushed, old planned) {
    are_in_bins(pushed, planned) and every id in pushed {
      if part == id or is_replaced(id, today, old planned) { is_replaced(id, today, planned) }
    }
  }

  id = part else return
  if not pushed.has(id) { return }
  home = today.places.get(id) else panic("a part that's pushed out is somewhere today")
  if planned.occupant(home) is none {
    planned.put(id, home)
    _ = pushed.swap_remove(id)
  }
}

spec fn are_in_bins(pushed: Set<PartId>, planned: Layout) -> Bool {
  every id in pushed {
    planned.places.get(id) is some(:bin(name)) and (name == spares or name == scrap)
  }
}

spec fn is_replaced(id: PartId, today: Layout, planned: Layout) -> Bool {
  today.places.get(id) is some(:slot(spot)) and planned.occupants.has(spot)
}

// Counts a part's move as a push, if it's to the bin for its condition and another part is to take
// its slot.
fn Workshop.count_as_pushed(edit self, id: PartId) {
  claim identical(self, Workshop { ..old self, pushed: @pushed })
  claim every other: PartId {
    @pushed.has(other) == ((old @pushed).has(other) or (other == id and @could_be_pushed(id)))
  }

  if @planned.occupant(@place(id, :today)) is not none
      and @place(id, :planned) == Place.bin(bin_for(@part(id).condition)) {
    _ = @pushed.add(id)
  }
}

// Leaves a part where it is today, along with any that was to take its slot. If the part was to
// push another into Spares or Scrap, that one stays too.
pub fn Workshop.cancel_move(edit self, id: PartId) {
  // Only the plan changes.
  claim identical(self, Workshop { ..old self, planned: @planned, pushed: @pushed })

  // The part stays where it is, and so does one that it was to push out.
  claim @stays(id)
  claim every other: PartId {
    if (old self).makes_way(other, id) { @stays(other) }
  }

  // Any other part keeps its planned place, unless that's the slot of one that now stays. Then it
  // stays too, and isn't sent anywhere new.
  claim every other: PartId {
    @keeps(old self, other)
      or (@stays(other) and ((old self).makes_way(other, id) or (old self).depends_on(other, id)))
  }

  claim @keeps_moves_to_bins(old self, id)

  var next: PartId? = id
  spec var links = 0
  while next is some(staying) and @is_moving(staying) {
    invariant identical(self, Workshop { ..old self, planned: @planned, pushed: @pushed })
    invariant links >= 0
    invariant if next is some(other) { (old self).successor(id, links) == other }
    invariant if links == 0 { identical(self, old self) } else { @stays(id) }
    invariant every other: PartId {
      if links > 0 and (old self).makes_way(other, id) { @stays(other) }
    }

    invariant every other: PartId {
      next == other
        or @keeps(old self, other)
        or (@stays(other) and ((old self).makes_way(other, id) or (old self).depends_on(other, id)))
    }

    invariant if links > 0 and next is some(other) { @stays(other) or @pushed.has(other) }
    invariant @keeps_moves_to_bins(old self, id)

    prove (old self).successor(id, Links { count: links }.count) == staying
    home = @place(staying, :today)
    next = @planned.occupant(home)
    prove every other: PartId { (next == other) == @takes_over(other, staying) }
    prove next != staying
    prove if next is some(other) { not @stays(other) and (old self).takes_over(other, staying) }
    prove (old self).depends_on(staying, id)
    @plan_move(staying, home) catch _ { panic("a part fits where it is") }
    spec links += 1
  }
}

// Cancels every move into the machine.
pub fn Workshop.give_up(edit self, machine: Str) {
  // Only the plan changes, and no part is still to move into the machine.
  claim identical(self, Workshop { ..old self, planned: @planned, pushed: @pushed })
  claim every id: PartId {
    if lies_in(@planned, id, machine) { @stays(id) }
  }

  // No part is sent anywhere new, and the technician's own moves to bins stand.
  claim every id: PartId {
    @keeps(old self, id) or (@stays(id) and not (old self).is_sent_to_bin(id))
  }

  arriving = @incoming(machine)
  for at, id in arriving {
    invariant every done in arriving[..at] { @stays(done) }

    @cancel_move(id)
  }
}

pub spec fn Workshop.stays(self, id: PartId) -> Bool {
  @planned.places.get(id) == @today.places.get(id)
}

// Another part is to take the slot that this one is in today. It's to go to Spares if it's good,
// and to Scrap if it's bad.
spec fn Workshop.could_be_pushed(self, id: PartId) -> Bool {
  @today.places.get(id) is some(:slot(spot))
    and @planned.occupants.has(spot)
    and @parts.get(id) is some(part)
    and @planned.places.get(id) is some(:bin(name))
    and name == if part.condition is :good { spares } else { scrap }
}

// The technician has chosen to move the part to a bin.
pub spec fn Workshop.is_sent_to_bin(self, id: PartId) -> Bool {
  @planned.places.get(id) is some(:bin(_)) and not @stays(id) and not @pushed.has(id)
}

// What was done to one part hasn't undone the technician's own move of another to a bin.
spec fn Workshop.keeps_moves_to_bins(self, before: Workshop, changed: PartId) -> Bool {
  every id: PartId {
    if id != changed and before.is_sent_to_bin(id) { @keeps(before, id) }
  }
}

// The part is pushed from the slot that the plan gives to `incoming`.
spec fn Workshop.makes_way(self, id: PartId, incoming: PartId) -> Bool {
  @pushed.has(id) and @takes_over(incoming, id)
}

// The part is to go where `leaving` is today.
spec fn Workshop.takes_over(self, id: PartId, leaving: PartId) -> Bool {
  @today.places.get(leaving) is some(:slot(spot)) and @planned.places.get(id) == Place.slot(spot)
}

spec data Links { count: Int }

// The part is `first`, or is to take the slot of `first`, or of the part that takes that, and so
// on.
spec fn Workshop.depends_on(self, id: PartId, first: PartId) -> Bool {
  any links: Links { @successor(first, links.count) == id }
}

spec fn Workshop.successor(self, first: PartId, links: Int) -> PartId? {
  if links <= 0 { return first }
  some(:slot(spot)) = @today.places.get(try @successor(first, links - 1)) else return none
  @planned.occupants.get(spot)
}

pub fn Workshop.clear_plan(edit self) {
  claim identical(self, Workshop { ..old self, planned: old @today, pushed: @pushed })

  @planned = @today
  @pushed.clear()
}

// Records that the whole plan has been carried out.
pub fn Workshop.finish_plan(edit self) {
  claim identical(self, Workshop { ..old self, today: old @planned, pushed: @pushed })

  @today = @planned
  @pushed.clear()
}
