// Recording the plan as done, a few machines or one bin at a time.
part of workshop

// Returns the parts that are to move into the machine, in the order of its slots.
pub fn Workshop.incoming(self, machine: Str) -> List<PartId> {
  @model_of(machine).slots
    .filter_map(slot => @occupant(machine, slot.kind, :planned))
    .filter(id => @is_moving(id))
}

// Returns the machines that still hold a part for this one, once for each part.
pub fn Workshop.donors_of(self, machine: Str) -> List<Text> {
  @incoming(machine).filter_map(id => {
    if @place(id, :today) is :slot(source) { some(source.machine) } else { none }
  })
}

// Returns the machine, and every one that it waits for, directly or through others.
pub fn Workshop.with_donors(self, machine: Text) -> Set<Text> {
  var found = Set.of([machine]), unvisited: List<Text> = [machine]
  while unvisited.pop() is some(next) {
    for donor in @donors_of(next) {
      if found.add(donor) { unvisited.push(donor) }
    }
  }

  found
}

// Records the steps on this machine as done, and those on every machine that it waits for.
pub fn Workshop.tick_off(edit self, machine: Text) {
  done = @with_donors(machine)
  @take_parts_out(done)
  @put_parts_in(done)
}

fn Workshop.take_parts_out(edit self, machines: Set<Text>) {
  for id in @moving_parts() {
    if @place(id, :today) is :slot(spot) and machines.has(spot.machine) {
      @today.put(id, if @place(id, :planned) is :bin(name) { :bin(name) } else { :bin(tray) })
      _ = @pushed.swap_remove(id)
    }
  }
}

fn Workshop.put_parts_in(edit self, machines: Set<Text>) {
  for id in @moving_parts() {
    if @place(id, :planned) is :slot(spot) and machines.has(spot.machine) {
      @today.put(id, :slot(spot))
    }
  }
}

// Returns the parts that are to go from this bin to another.
pub fn Workshop.bound_for_other_bins(self, name: Str) -> List<PartId> {
  @bin_contents(name, :today).filter(id => @is_moving(id) and @place(id, :planned) is :bin(_))
}

// Records the moves from this bin to other bins as done.
pub fn Workshop.tick_off_bin(edit self, name: Str) {
  for id in @bound_for_other_bins(name) { @today.put(id, @place(id, :planned)) }
}
