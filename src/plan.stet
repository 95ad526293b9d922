// The plan: moves that the technician means to make, and hasn't made yet. It's kept as where each
// part ends up, so a part that's moved twice still travels once.
part of workshop

pub fn Workshop.is_moving(self, id: PartId) -> Bool { @place(id, :today) != @place(id, :planned) }

pub fn Workshop.moving_parts(self) -> List<PartId> { @parts.keys().filter(id => @is_moving(id)) }

// Plans for a part to end up in `place`. A part that was to be there goes to Spares or Scrap.
pub fn Workshop.plan_move(edit self, id: PartId, place: Place) {
  // A part can go anywhere that it fits, and nowhere else.
  claim fails == not (old self).takes(place, (old self).part(id).design)
  claim if fails { identical(self, old self) } else { @planned.places.get(id) == place }

  // No part is lost, copied or changed, and the record of today stays as it was.
  claim identical(@parts, old @parts) and identical(@today, old @today)

  // No other part moves, unless it was in the way.
  claim every other, was in old @planned.places {
    if other != id and (old @planned).occupant(place) != other { @planned.places.get(other) == was }
  }

  design = @part(id).design
  if not @takes(place, design) { fail Refusal.misfit("{design}", "{place}") }
  if @planned.occupant(place) is some(pushed) {
    @planned.put(pushed, :bin(if @part(pushed).condition is :good { spares } else { scrap }))
  }

  @planned.put(id, place)
}

// Leaves a part where it is today, along with any that was to take its slot. If the part was to
// push another into a bin, that one stays too.
pub fn Workshop.cancel_move(edit self, id: PartId) {
  target = copy @place(id, :planned)
  var next: PartId? = id
  while next is some(staying) and @is_moving(staying) {
    home = @place(staying, :today)
    next = @planned.occupant(home)
    @move_back(staying)
  }

  if @planned.occupant(target) is none
      and @today.occupant(target) is some(pushed)
      and @place(pushed, :planned) is :bin(_) {
    @move_back(pushed)
  }
}

fn Workshop.move_back(edit self, id: PartId) {
  @plan_move(id, @place(id, :today)) catch _ { panic("a part fits where it is") }
}

pub fn Workshop.clear_plan(edit self) { @planned = @today }

// Records that the whole plan has been carried out.
pub fn Workshop.finish_plan(edit self) {
  claim identical(@today, old @planned) and identical(@parts, old @parts)

  @today = @planned
}
