// Removing a part, a machine or a bin.
part of workshop

// If the part was to push another out of a slot, that one stays.
pub fn Workshop.remove_part(edit self, id: PartId) {
  claim not @parts.has(id)
  claim every other: PartId {
    if (old self).makes_way(other, id) {
      @stays(other)
        and @parts.get(other) == (old @parts).get(other)
        and @today.places.get(other) == (old @today).places.get(other)
    } else {
      other == id or @keeps(old self, other)
    }
  }

  claim @keeps_moves_to_bins(old self, id)
  claim identical(self, Workshop {
    ..old self,
    parts: @parts,
    today: @today,
    planned: @planned,
    pushed: @pushed,
  })

  making_way = @today.occupant(@place(id, :planned))
  @parts.retain((other, _) => other != id)

  // These spare the prover a long search.
  prove every other, part in @parts { other != id and (old @parts).get(other) == part }
  prove every other: PartId { other == id or @parts.get(other) == (old @parts).get(other) }

  @today.remove(id)
  @planned.remove(id)
  _ = @pushed.swap_remove(id)
  take_back_push(making_way, @today, edit @planned, edit @pushed)
}

// Removes the machine and the parts that are in it.
pub fn Workshop.remove_machine(edit self, tag: Str) {
  // It's refused just when the plan moves a part into or out of the machine.
  claim fails == any id, _ in old @parts {
    lies_in(old @today, id, tag) != lies_in(old @planned, id, tag)
  }

  claim if fails { identical(self, old self) }

  // The machine and its parts are gone, and every other machine and part is as it was.
  claim if succeeds {
    every other: Text {
      @machines.get(other) == if other == tag { none } else { (old @machines).get(other) }
    }
  }

  claim if succeeds {
    every id: PartId {
      if lies_in(old @today, id, tag) { not @parts.has(id) } else { @keeps(old self, id) }
    }
  }

  claim identical(@catalog, old @catalog) and identical(@bins, old @bins)

  if @parts.any((id, _) => @is_in(id, tag, :today) != @is_in(id, tag, :planned)) {
    fail Refusal.in_plan(tag)
  }

  ids = @parts.keys()
  for at, id in ids {
    invariant identical(self, Workshop {
      ..old self,
      parts: @parts,
      today: @today,
      planned: @planned,
      pushed: @pushed,
    })

    invariant every other: PartId {
      if lies_in(old @today, other, tag) and ids[..at].has(other) {
        not @parts.has(other)
      } else {
        @keeps(old self, other)
      }
    }

    if @is_in(id, tag, :today) { @remove_part(id) }
  }

  @machines.retain((other, _) => other != tag)
  @tags.remove(tag)
}

pub fn Workshop.remove_bin(edit self, name: Str) {
  claim if fails {
    identical(self, old self)
  } else {
    every other: Text {
      @bins.has(other) == (other != name and (old @bins).has(other))
    }
  }

  claim every id: PartId { @keeps(old self, id) }
  claim identical(@catalog, old @catalog) and identical(@machines, old @machines)

  if is_built_in(name) { fail Refusal.built_in(name) }
  bin = Place.bin(name)
  if @parts.any((id, _) => @place(id, :today) == bin) { fail Refusal.not_empty("{bin}") }
  if @parts.any((id, _) => @place(id, :planned) == bin) { fail Refusal.in_plan("{bin}") }
  @bins.retain(other => other != name)
  @bin_names.remove(name)
}
