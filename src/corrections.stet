// Corrections to the record: removing things from it, and changing a model that has machines.
part of workshop

pub fn Workshop.remove_part(edit self, id: PartId) {
  @parts.retain((other, _) => other != id)
  @today.remove(id)
  @planned.remove(id)
}

// Removes the machine and the parts that are in it.
pub fn Workshop.remove_machine(edit self, tag: Str) {
  if @moving_parts().any(id => @is_in(id, tag, :today) or @is_in(id, tag, :planned)) {
    fail Refusal.in_plan(tag)
  }

  ids = @parts.keys()
  for at, id in ids {
    invariant every other, _ in @parts {
      if @is_in(other, tag, :today) or @is_in(other, tag, :planned) { ids[at..].has(other) }
    }

    if @is_in(id, tag, :today) or @is_in(id, tag, :planned) { @remove_part(id) }
  }

  @machines.retain((other, _) => other != tag)
  @tags.remove(tag)
}

fn Workshop.is_in(self, id: PartId, machine: Str, stage: Stage) -> Bool {
  @place(id, stage) is :slot(spot) and spot.machine == machine
}

pub fn Workshop.remove_bin(edit self, name: Str) {
  if name == spares or name == scrap { fail Refusal.built_in(name) }
  bin = Place.bin(name)
  if @parts.any((id, _) => @place(id, :today) == bin) { fail Refusal.not_empty("{bin}") }
  if @parts.any((id, _) => @place(id, :planned) == bin) { fail Refusal.in_plan("{bin}") }
  @bins.retain(other => other != name)
  @bin_names.remove(name)
}

pub fn Workshop.change_catalog(edit self, change: fn(edit Catalog) fails Refusal) {
  var changed = @catalog
  change(edit changed)
  @set_catalog(changed)
}

// The model's machines get a good part in the new slot. Otherwise each one that works would look
// broken, and could be suggested as a donor.
pub fn Workshop.add_slot(edit self, model_name: Str, slot: Slot) {
  @change_catalog((edit changed) => {
    changed.change_model(model_name, found => Model.new(found.slots + [slot]))
  })

  for tag, name in copy @machines {
    if name == model_name { @add_own_part(tag, slot.kind) }
  }
}

// Removes the slot from the design's model, and from that model's machines along with the parts in
// it. That's refused while a part of the design is anywhere else, or another's is in the slot.
pub fn Workshop.remove_slot(edit self, design: Design) {
  var changed = self
  for id, part in @parts {
    if part.design == design
        and not @is_moving(id)
        and @place(id, :today) is :slot(spot)
        and @model_name(spot.machine) == design.model {
      changed.remove_part(id)
    }
  }

  changed.change_catalog((edit models) => {
    models.change_model(design.model, found => found.without_slot(design.kind))
  })

  self = changed
}
