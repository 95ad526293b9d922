// Recording the plan as done, a few machines or one bin at a time.
part of workshop

// Returns the parts that are to move into the machine, in the order of its slots.
pub fn Workshop.incoming(self, machine: Str) -> List<PartId> {
  claim every id: PartId {
    result.has(id) == (lies_in(@planned, id, machine) and not @stays(id))
  }

  prove every id: PartId {
    if lies_in(@planned, id, machine) {
      @parts.has(id)
        and any slot in @model_of(machine).slots { @occupant(machine, slot.kind, :planned) == id }
    }
  }

  @model_of(machine).slots
    .filter_map(slot => @occupant(machine, slot.kind, :planned))
    .filter(id => @is_moving(id))
}

// Returns the machines that still hold a part for this one, once for each part.
pub fn Workshop.donors_of(self, machine: Str) -> List<Text> {
  claim every donor: Text { result.has(donor) == @gives_to(donor, machine) }

  @incoming(machine).filter_map(id => {
    if @place(id, :today) is :slot(source) { some(source.machine) } else { none }
  })
}

spec fn Workshop.gives_to(self, donor: Str, machine: Str) -> Bool {
  any id: PartId {
    lies_in(@today, id, donor) and lies_in(@planned, id, machine) and not @stays(id)
  }
}

// None of these machines is to get a part that's still in some other machine.
spec fn Workshop.wait_for_no_other(self, machines: Set<Text>) -> Bool {
  every tag in machines {
    every donor: Text {
      if @gives_to(donor, tag) { machines.has(donor) }
    }
  }
}

// The machine can't be finished without all of these.
spec fn Workshop.are_needed(self, machines: Set<Text>, machine: Text) -> Bool {
  every enough: Set<Text> {
    if enough.has(machine) and @wait_for_no_other(enough) {
      every tag in machines { enough.has(tag) }
    }
  }
}

// Returns the machine, and every one that it waits for, directly or through others.
pub fn Workshop.with_donors(self, machine: Text) -> Set<Text> {
  claim result.has(machine) and @wait_for_no_other(result)

  claim @are_needed(result, machine)

  var found = Set.of([machine]), unvisited: List<Text> = [machine]
  while unvisited.pop() is some(next) {
    invariant found.has(machine) and every tag in unvisited { found.has(tag) }
    invariant every tag in found {
      unvisited.has(tag) or every donor: Text {
        if @gives_to(donor, tag) { found.has(donor) }
      }
    }

    invariant @are_needed(found, machine)

    fresh = @donors_of(next).filter(donor => not found.has(donor))
    found.extend(fresh)
    unvisited.extend(fresh)
  }

  found
}

// Records the steps on this machine as done, and those on every machine that it waits for.
pub fn Workshop.tick_off(edit self, machine: Text) {
  // No part is lost or changed, and each is still to end up where it was.
  claim identical(self, Workshop { ..old self, today: @today, pushed: @pushed })

  // A move that's left is still a push, or still the technician's own.
  claim every id: PartId { @stays(id) or @pushed.has(id) == (old @pushed).has(id) }

  claim every id: PartId {
    @today.places.get(id) == (old self).place_after((old self).with_donors(machine), id)
  }

  // No machine that's ticked off has to be opened again, and no other has been touched.
  claim every spot: Spot {
    @today.occupants.get(spot)
      == if (old self).with_donors(machine).has(spot.machine) {
        @planned.occupants.get(spot)
      } else {
        (old @today).occupants.get(spot)
      }
  }

  done = @with_donors(machine)
  @take_parts_out(done)
  @put_parts_in(done)

  // A slot's occupant follows from where each part is.
  prove every id: PartId {
    every spot: Spot {
      (@today.places.get(id) == Place.slot(spot))
        == ((if done.has(spot.machine) { @planned } else { old @today }).places.get(id)
          == Place.slot(spot))
    }
  }
}

// Where a part is once the steps on these machines are done.
spec fn Workshop.place_after(self, machines: Set<Text>, id: PartId) -> Place? {
  goal = @planned.places.get(id)
  if lies_among(@planned, id, machines) { return goal }
  if not lies_among(@today, id, machines) { return @today.places.get(id) }
  if goal is some(:bin(_)) { goal } else { some(Place.bin(tray)) }
}

spec fn lies_among(parts: Layout, id: PartId, machines: Set<Text>) -> Bool {
  parts.places.get(id) is some(:slot(spot)) and machines.has(spot.machine)
}

// Returns where a part is put down when it comes out of its machine.
fn Workshop.resting_place(self, id: PartId) -> Place {
  if @planned.places.get(id) is some(:bin(name)) { :bin(name) } else { :bin(tray) }
}

fn Workshop.take_parts_out(edit self, machines: Set<Text>) {
  claim identical(self, Workshop { ..old self, today: @today, pushed: @pushed })
  claim every id: PartId { @stays(id) or @pushed.has(id) == (old @pushed).has(id) }
  claim every id: PartId {
    @today.places.get(id)
      == if (old self).stays(id) or not lies_among(old @today, id, machines) {
        (old @today).places.get(id)
      } else {
        some(@resting_place(id))
      }
  }

  moving = @moving_parts()
  for at, id in moving {
    invariant identical(self, Workshop { ..old self, today: @today, pushed: @pushed })
    invariant every other: PartId {
      @stays(other) or @pushed.has(other) == (old @pushed).has(other)
    }

    invariant every other: PartId {
      @today.places.get(other)
        == if moving[..at].has(other) and lies_among(old @today, other, machines) {
          some(@resting_place(other))
        } else {
          (old @today).places.get(other)
        }
    }

    if @place(id, :today) is :slot(spot) and machines.has(spot.machine) {
      @today.put(id, @resting_place(id))
      _ = @pushed.swap_remove(id)
    }
  }
}

fn Workshop.put_parts_in(edit self, machines: Set<Text>) {
  proved require every id: PartId {
    if lies_among(@today, id, machines) { @stays(id) }
  }

  claim identical(self, Workshop { ..old self, today: @today })
  claim every id: PartId {
    @today.places.get(id)
      == if lies_among(@planned, id, machines) {
        @planned.places.get(id)
      } else {
        (old @today).places.get(id)
      }
  }

  moving = @moving_parts()
  for at, id in moving {
    invariant identical(self, Workshop { ..old self, today: @today })
    invariant every other: PartId {
      if moving[..at].has(other) and lies_among(@planned, other, machines) {
        @stays(other)
      } else {
        @keeps(old self, other)
      }
    }

    if @place(id, :planned) is :slot(spot) and machines.has(spot.machine) {
      prove not (old self).stays(id) and @keeps(old self, id)
      prove if @today.occupants.get(spot) is some(held) {
        lies_among(@today, held, machines) and @stays(held)
      }

      @today.put(id, :slot(spot))
    }
  }
}

// Returns the parts that are to go from this bin to another.
pub fn Workshop.bound_for_other_bins(self, name: Str) -> List<PartId> {
  claim every id: PartId {
    result.has(id)
      == (@today.places.get(id) == Place.bin(name)
        and @planned.places.get(id) is some(:bin(_))
        and not @stays(id))
  }

  @moving_parts()
    .filter(id => @place(id, :today) == Place.bin(name) and @place(id, :planned) is :bin(_))
}

// Records the moves from this bin to other bins as done.
pub fn Workshop.tick_off_bin(edit self, name: Str) {
  claim identical(self, Workshop { ..old self, today: @today })
  claim every id: PartId {
    if (old @today).places.get(id) == Place.bin(name) and @planned.places.get(id) is some(:bin(_)) {
      @stays(id)
    } else {
      @keeps(old self, id)
    }
  }

  leaving = @bound_for_other_bins(name)
  for at, id in leaving {
    invariant every other: PartId {
      if leaving[..at].has(other) { @stays(other) } else { @keeps(old self, other) }
    }

    @today.put(id, @place(id, :planned))
  }
}
