// Corrections to the record: removing things from it, and changing a model that has machines.
part of workshop

// If the part was to push another out of a slot, that one stays.
pub fn Workshop.remove_part(edit self, id: PartId) {
  claim not @parts.has(id)
  claim every other: PartId {
    if (old self).makes_way(other, id) {
      @stays(other)
        and @parts.get(other) == (old @parts).get(other)
        and @today.places.get(other) == (old @today).places.get(other)
    } else {
      other == id or @keeps(old self, other)
    }
  }

  claim @keeps_moves_to_bins(old self, id)
  claim identical(self, Workshop {
    ..old self,
    parts: @parts,
    today: @today,
    planned: @planned,
    pushed: @pushed,
  })

  making_way = @today.occupant(@place(id, :planned))
  @parts.retain((other, _) => other != id)

  // These spare the prover a long search.
  prove every other, part in @parts { other != id and (old @parts).get(other) == part }
  prove every other: PartId { other == id or @parts.get(other) == (old @parts).get(other) }

  @today.remove(id)
  @planned.remove(id)
  _ = @pushed.swap_remove(id)
  take_back_push(making_way, @today, edit @planned, edit @pushed)
}

// Removes the machine and the parts that are in it.
pub fn Workshop.remove_machine(edit self, tag: Str) {
  // It's refused just when the plan moves a part into or out of the machine.
  claim fails == any id, _ in old @parts {
    lies_in(old @today, id, tag) != lies_in(old @planned, id, tag)
  }

  claim if fails { identical(self, old self) }

  // The machine and its parts are gone, and every other machine and part is as it was.
  claim if succeeds {
    every other: Text {
      @machines.get(other) == if other == tag { none } else { (old @machines).get(other) }
    }
  }

  claim if succeeds {
    every id: PartId {
      if lies_in(old @today, id, tag) { not @parts.has(id) } else { @keeps(old self, id) }
    }
  }

  claim identical(@catalog, old @catalog) and identical(@bins, old @bins)

  if @parts.any((id, _) => @is_in(id, tag, :today) != @is_in(id, tag, :planned)) {
    fail Refusal.in_plan(tag)
  }

  ids = @parts.keys()
  for at, id in ids {
    invariant identical(self, Workshop {
      ..old self,
      parts: @parts,
      today: @today,
      planned: @planned,
      pushed: @pushed,
    })

    invariant every other: PartId {
      if lies_in(old @today, other, tag) and ids[..at].has(other) {
        not @parts.has(other)
      } else {
        @keeps(old self, other)
      }
    }

    if @is_in(id, tag, :today) { @remove_part(id) }
  }

  @machines.retain((other, _) => other != tag)
  @tags.remove(tag)
}

pub spec fn lies_in(parts: Layout, id: PartId, machine: Str) -> Bool {
  parts.places.get(id) is some(:slot(spot)) and spot.machine == machine
}

fn Workshop.is_in(self, id: PartId, machine: Str, stage: Stage) -> Bool {
  @layout(stage).places.get(id) is some(:slot(spot)) and spot.machine == machine
}

pub fn Workshop.remove_bin(edit self, name: Str) {
  claim if fails {
    identical(self, old self)
  } else {
    every other: Text {
      @bins.has(other) == (other != name and (old @bins).has(other))
    }
  }

  claim every id: PartId { @keeps(old self, id) }
  claim identical(@catalog, old @catalog) and identical(@machines, old @machines)

  if is_built_in(name) { fail Refusal.built_in(name) }
  bin = Place.bin(name)
  if @parts.any((id, _) => @place(id, :today) == bin) { fail Refusal.not_empty("{bin}") }
  if @parts.any((id, _) => @place(id, :planned) == bin) { fail Refusal.in_plan("{bin}") }
  @bins.retain(other => other != name)
  @bin_names.remove(name)
}

pub fn Workshop.change_catalog(edit self, change: fn(edit Catalog) fails Refusal) {
  claim identical(self, Workshop { ..old self, catalog: @catalog })

  var changed = @catalog
  change(edit changed)
  @set_catalog(changed)
}

// The model's machines get a good part in the new slot. Otherwise each one that works would look
// broken, and could be suggested as a donor.
pub fn Workshop.add_slot(edit self, model_name: Str, slot: Slot) {
  claim every id, _ in old @parts { @keeps(old self, id) }

  @change_catalog((edit changed) => {
    changed.change_model(model_name, found => Model.new(found.slots + [slot]))
  })

  for tag, name in copy @machines {
    if name == model_name { @add_own_part(tag, slot.kind) }
  }
}

// Removes the slot from the design's model, and from that model's machines along with the parts in
// it. That's refused while a part of the design is anywhere else, or another's is in the slot.
pub fn Workshop.remove_slot(edit self, design: Design) {
  claim if fails { identical(self, old self) }

  // Only the design's parts that stay in the model's own machines go with it.
  claim if succeeds {
    every id: PartId {
      if (old self).sits_at_home(id, design) { not @parts.has(id) } else { @keeps(old self, id) }
    }
  }

  claim identical(@machines, old @machines) and identical(@bins, old @bins)

  var changed = self
  for id, part in @parts {
    invariant identical(changed.machines, @machines) and identical(changed.bins, @bins)
    invariant every other: PartId {
      if @sits_at_home(other, design) and not _rest.has(other) {
        not changed.parts.has(other)
      } else {
        changed.keeps(self, other)
      }
    }

    if part.design == design
        and not @is_moving(id)
        and @place(id, :today) is :slot(spot)
        and @model_name(spot.machine) == design.model {
      changed.remove_part(id)
    }
  }

  changed.change_catalog((edit models) => {
    models.change_model(design.model, found => found.without_slot(design.kind))
  })

  self = changed
}

spec fn Workshop.sits_at_home(self, id: PartId, design: Design) -> Bool {
  @parts.get(id) is some(part)
    and part.design == design
    and @today.places.get(id) is some(:slot(spot))
    and @planned.places.get(id) == Place.slot(spot)
    and @machines.get(spot.machine) == design.model
}
