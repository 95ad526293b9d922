// The plan: moves that the technician means to make, and hasn't made yet. It's kept as where each
// part ends up, so a part that's moved twice still travels once.
part of workshop

pub fn Workshop.is_moving(self, id: PartId) -> Bool { @place(id, :today) != @place(id, :planned) }

pub fn Workshop.moving_parts(self) -> List<PartId> { @parts.keys().filter(id => @is_moving(id)) }

// Plans for a part to end up in `place`. A part that was to be there stays where it is today, or
// goes to Spares or Scrap if its slot is taken.
pub fn Workshop.plan_move(edit self, id: PartId, place: Place) {
  // A part can go anywhere that it fits, and nowhere else.
  claim fails == not (old self).takes(place, (old self).part(id).design)
  claim if fails { identical(self, old self) } else { @planned.places.get(id) == place }

  // No part is lost, copied or changed, and the record of today stays as it was.
  claim identical(self, Workshop { ..old self, planned: @planned })

  // No other part moves, unless it was in the way.
  claim every other, was in old @planned.places {
    if other != id and (old @planned).occupant(place) != other { @planned.places.get(other) == was }
  }

  // That one stays where it is today. If another part is to take its slot, it goes to Spares if
  // it's good, and to Scrap if it's bad.
  claim if succeeds and (old @planned).occupant(place) is some(rival) and rival != id {
    @stays(rival)
      or (@is_replaced(rival)
        and @parts.get(rival) is some(part)
        and @planned.places.get(rival) is some(:bin(name))
        and name == if part.condition is :good { spares } else { scrap })
  }

  design = @part(id).design
  if not @takes(place, design) { fail Refusal.misfit("{design}", "{place}") }
  rival = @planned.occupant(place) else return @planned.put(id, place)
  if rival == id { return }
  home = copy @place(rival, :today)
  @planned.put(rival, :bin(if @part(rival).condition is :good { spares } else { scrap }))
  @planned.put(id, place)
  if @planned.occupant(home) is none { @planned.put(rival, home) }
}

// Like `plan_move`, but if the part was to push another out of some other slot, that one stays.
pub fn Workshop.change_move(edit self, id: PartId, place: Place) {
  claim fails == not (old self).takes(place, (old self).part(id).design)
  claim if fails { identical(self, old self) } else { @planned.places.get(id) == place }
  claim identical(self, Workshop { ..old self, planned: @planned })

  // No part is still pushed out for a move that's no longer planned.
  claim every other: PartId {
    if succeeds and (old @planned).places.get(id) != place and (old self).makes_way(other, id) {
      @stays(other)
    }
  }

  // No other part's plan changes, unless it was in the way.
  claim every other, was in old @planned.places {
    other == id
      or (old @planned).occupant(place) == other
      or (old self).makes_way(other, id)
      or @planned.places.get(other) == was
  }

  was_moving = @is_moving(id)
  abandoned = copy @place(id, :planned)
  @plan_move(id, place)
  if was_moving { @take_back_push(abandoned) }
}

// Leaves a part where it is today, along with any that was to take its slot. If the part was to
// push another into Spares or Scrap, that one stays too.
pub fn Workshop.cancel_move(edit self, id: PartId) {
  // Only the plan changes.
  claim identical(self, Workshop { ..old self, planned: @planned })

  // The part stays where it is, and so does one that it was to push out.
  claim @stays(id)
  claim every other: PartId {
    if (old self).makes_way(other, id) { @stays(other) }
  }

  // Any other part keeps its planned place, unless that's the slot of one that now stays. Then it
  // stays too, and isn't sent anywhere new.
  claim every other: PartId {
    @planned.places.get(other) == (old @planned).places.get(other)
      or (@stays(other) and ((old self).makes_way(other, id) or (old self).depends_on(other, id)))
  }

  // Only the technician sends a part to a bin of his own, and canceling another never undoes that.
  claim every other, was in old @planned.places {
    if other != id and was is :bin(name) and name != spares and name != scrap {
      @planned.places.get(other) == was
    }
  }

  target = copy @place(id, :planned)
  var next: PartId? = id
  spec var links = 0
  while next is some(staying) and @is_moving(staying) {
    invariant identical(self, Workshop { ..old self, planned: @planned })
    invariant links >= 0
    invariant if next is some(other) { (old self).successor(id, links) == other }
    invariant next == id or @stays(id)
    invariant every other: PartId {
      next == other
        or @planned.places.get(other) == (old @planned).places.get(other)
        or (@stays(other) and (old self).depends_on(other, id))
    }

    invariant if next is some(other) {
      @planned.places.get(other) == (old @planned).places.get(other)
        or @planned.places.get(other) is some(:bin(_))
    }

    prove (old self).successor(id, Links { count: links }.count) == staying
    home = @place(staying, :today)
    next = @planned.occupant(home)
    prove every other: PartId { (next == other) == @takes_over(other, staying) }
    prove next != staying
    prove if next is some(other) { not @stays(other) and (old self).takes_over(other, staying) }
    prove (old self).depends_on(staying, id)
    @move_back(staying)
    spec links += 1
  }

  @take_back_push(target)
}

// If nothing is to go in this slot after all, the part that was pushed out of it stays.
fn Workshop.take_back_push(edit self, place: Place) {
  claim identical(self, Workshop { ..old self, planned: @planned })
  claim every id: PartId {
    if (old @planned).occupant(place) is none and (old self).is_pushed_from(id, place) {
      @stays(id)
    } else {
      @planned.places.get(id) == (old @planned).places.get(id)
    }
  }

  if @planned.occupant(place) is none
      and @today.occupant(place) is some(pushed)
      and @place(pushed, :planned) is :bin(name)
      and (name == spares or name == scrap) {
    @move_back(pushed)
  }
}

pub spec fn Workshop.stays(self, id: PartId) -> Bool {
  @planned.places.get(id) == @today.places.get(id)
}

// Another part is to take the slot that this one is in today.
spec fn Workshop.is_replaced(self, id: PartId) -> Bool {
  @today.places.get(id) is some(:slot(spot))
    and @planned.occupants.get(spot) is some(other)
    and other != id
}

// The part is to go from this slot to Spares or Scrap. The plan doesn't say who sent it there.
spec fn Workshop.is_pushed_from(self, id: PartId, place: Place) -> Bool {
  place is :slot(_)
    and @today.places.get(id) == place
    and @planned.places.get(id) is some(:bin(name))
    and (name == spares or name == scrap)
}

// The part is pushed from the slot that the plan gives to `incoming`.
spec fn Workshop.makes_way(self, id: PartId, incoming: PartId) -> Bool {
  @planned.places.get(incoming) is some(place) and @is_pushed_from(id, place)
}

// The part is to go where `leaving` is today.
spec fn Workshop.takes_over(self, id: PartId, leaving: PartId) -> Bool {
  @today.places.get(leaving) is some(:slot(spot)) and @planned.places.get(id) == Place.slot(spot)
}

spec data Links { count: Int }

// The part is `first`, or is to take the slot of `first`, or of the part that takes that, and so
// on.
spec fn Workshop.depends_on(self, id: PartId, first: PartId) -> Bool {
  any links: Links { @successor(first, links.count) == id }
}

spec fn Workshop.successor(self, first: PartId, links: Int) -> PartId? {
  if links <= 0 { return first }
  some(:slot(spot)) = @today.places.get(try @successor(first, links - 1)) else return none
  @planned.occupants.get(spot)
}

fn Workshop.move_back(edit self, id: PartId) {
  claim identical(self, Workshop { ..old self, planned: @planned }) and @stays(id)
  claim every other: PartId {
    other == id
      or if (old self).takes_over(other, id) {
        @stays(other) or @planned.places.get(other) is some(:bin(_))
      } else {
        @planned.places.get(other) == (old @planned).places.get(other)
      }
  }

  @plan_move(id, @place(id, :today)) catch _ { panic("a part fits where it is") }
}

pub fn Workshop.clear_plan(edit self) {
  claim identical(self, Workshop { ..old self, planned: old @today })

  @planned = @today
}

// Records that the whole plan has been carried out.
pub fn Workshop.finish_plan(edit self) {
  claim identical(self, Workshop { ..old self, today: old @planned })

  @today = @planned
}
