// Editing a model that may have machines.
part of workshop

pub fn Workshop.change_catalog(edit self, change: fn(edit Catalog) fails Refusal) {
  claim identical(self, Workshop { ..old self, catalog: @catalog })

  var changed = @catalog
  change(edit changed)
  @set_catalog(changed)
}

// The model's machines get a good part in the new slot. Otherwise each one that works would look
// broken, and could be suggested as a donor.
pub fn Workshop.add_slot(edit self, model_name: Str, slot: Slot) {
  claim every id, _ in old @parts { @keeps(old self, id) }

  @change_catalog((edit changed) => {
    changed.change_model(model_name, found => found.with_new_slot(slot))
  })

  for tag, name in copy @machines {
    if name == model_name { @add_own_part(tag, slot.kind) }
  }
}

// Removes the slot from the design's model, and from that model's machines along with the parts in
// it. That's refused while a part of the design is anywhere else, or another's is in the slot.
pub fn Workshop.remove_slot(edit self, design: Design) {
  claim if fails { identical(self, old self) }

  // Only the design's parts that stay in the model's own machines go with it.
  claim if succeeds {
    every id: PartId {
      if (old self).sits_at_home(id, design) { not @parts.has(id) } else { @keeps(old self, id) }
    }
  }

  claim identical(@machines, old @machines) and identical(@bins, old @bins)

  var changed = self
  for id, part in @parts {
    invariant identical(changed.machines, @machines) and identical(changed.bins, @bins)
    invariant every other: PartId {
      if @sits_at_home(other, design) and not _rest.has(other) {
        not changed.parts.has(other)
      } else {
        changed.keeps(self, other)
      }
    }

    if part.design == design
        and not @is_moving(id)
        and @place(id, :today) is :slot(spot)
        and @model_name(spot.machine) == design.model {
      changed.remove_part(id)
    }
  }

  changed.change_catalog((edit models) => {
    models.change_model(design.model, found => found.without_slot(design.kind))
  })

  self = changed
}

spec fn Workshop.sits_at_home(self, id: PartId, design: Design) -> Bool {
  @parts.get(id) is some(part)
    and part.design == design
    and @today.places.get(id) is some(:slot(spot))
    and @planned.places.get(id) == Place.slot(spot)
    and @machines.get(spot.machine) == design.model
}
