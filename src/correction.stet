// Correcting a machine that was entered as the wrong model.
part of workshop

// Makes the machine, and its old model's parts that are in it today, the new model's. That's
// refused while it holds any other part that doesn't fit the new model.
pub fn Workshop.correct_model(edit self, tag: Text, model: Text) {
  claim fails == (not (old @catalog).models.has(model) or (old self).holds_misfit(tag, model))
  claim if fails { identical(self, old self) }

  // The machine keeps its place in the cart, and no other changes its model.
  claim identical(@catalog, old @catalog) and identical(@bins, old @bins)
  claim @machines.keys() == (old @machines).keys()
  claim if succeeds {
    every other: Text {
      @machines.get(other) == if other == tag { some(model) } else { (old @machines).get(other) }
    }
  }

  // The machine's own parts are the new model's, or are gone if it has no slot for them. Every
  // other part stays what it is. None moves today, or changes its condition.
  claim if succeeds {
    every id, part in old @parts {
      if (old self).owns(tag, id) and not @has_slot(tag, part.design.kind) {
        not @parts.has(id)
      } else {
        @parts.get(id) == (old self).as_corrected(id, part, tag, model)
          and @today.places.get(id) == (old @today).places.get(id)
      }
    }
  }

  // Just the slots that are new get a part. It's good, and stays there.
  claim every id, part in @parts {
    (old @parts).has(id) or (@is_fresh(id, tag) and not (old self).has_slot(tag, part.design.kind))
  }

  claim every kind: Text {
    if @has_slot(tag, kind) and not (old self).has_slot(tag, kind) {
      @holds_good(tag, kind, @today)
    }
  }

  // Every move of the technician's that still fits carries on, and is still his.
  claim every id, part in @parts {
    if (old @planned).places.get(id) is some(goal)
        and not (old self).stays(id)
        and not (old @pushed).has(id)
        and @takes(goal, part.design) {
      @planned.places.get(id) == goal and not @pushed.has(id)
    }
  }

  // No part is sent anywhere new, unless it's pushed out.
  claim every id, _ in @parts { @is_not_redirected(old self, id) }

  // No part is made good or bad, and no other machine or bin gains, loses or changes a part.
  claim every id, part in old @parts {
    if @parts.get(id) is some(now) { now.condition == part.condition }
  }

  claim every id: PartId {
    lies_in(old @today, id, tag)
      or (lies_in(@today, id, tag) and not (old @parts).has(id))
      or (@parts.get(id) == (old @parts).get(id)
        and @today.places.get(id) == (old @today).places.get(id))
  }

  former = copy @model_of(tag)
  if not @catalog.models.has(model) { fail Refusal.unknown(model) }
  for id, part in @parts {
    if @is_in(id, tag, :today) and not @is_own(id, tag) and not @catalog.fits(part.design, model) {
      fail Refusal.stranded("{part.design}", tag, model)
    }
  }

  prove every id, part in @parts {
    @would_fit(id, :today, tag, model)
      == (not @owns(tag, id) or @catalog.has(Design { model, kind: part.design.kind }))
  }

  @remove_parts_with_no_slot(tag, model)
  spec trimmed = self
  @drop_misfit_moves(tag, model)
  prove every id, part in @parts {
    (old @parts).get(id) == part
      and @today.places.get(id) == (old @today).places.get(id)
      and @owns(tag, id) == (old self).owns(tag, id)
      and @is_not_redirected(old self, id)
  }

  prove every id, _ in @parts {
    if (old self).would_fit(id, :planned, tag, model) and not (old @pushed).has(id) {
      trimmed.would_fit(id, :planned, tag, model) and @keeps(old self, id)
    }
  }

  @relabel(tag, model)
  prove every id, part in @parts {
    (old @parts).get(id) is some(was) and part == (old self).as_corrected(id, was, tag, model)
  }

  prove every id, part in @parts {
    if (old @planned).places.get(id) is some(goal) and @takes(goal, part.design) {
      (old self).would_fit(id, :planned, tag, model)
    }
  }

  prove every id, part in old @parts {
    @parts.has(id) == (not (old self).owns(tag, id) or @has_slot(tag, part.design.kind))
  }

  spec relabeled = self
  @fill_new_slots(tag, former)
  prove every id, _ in old @parts { @keeps(relabeled, id) }
  prove every id, _ in @parts {
    if relabeled.parts.has(id) {
      @keeps(relabeled, id)
    } else {
      not (old @parts).has(id) and @stays(id)
    }
  }

  prove every id, part in @parts {
    if (old @planned).places.get(id) is some(goal) and @takes(goal, part.design) {
      (old @parts).has(id)
        and relabeled.parts.get(id) == part
        and relabeled.takes(goal, part.design)
    }
  }

  prove every id, part in @parts {
    if (old @planned).places.get(id) is some(goal) and @takes(goal, part.design) {
      (old self).would_fit(id, :planned, tag, model)
    }
  }

  prove every id, _ in relabeled.parts {
    if (old self).would_fit(id, :planned, tag, model) and not (old @pushed).has(id) {
      @planned.places.get(id) == (old @planned).places.get(id) and not @pushed.has(id)
    }
  }
}

// The part is in the machine today, and of its model, wherever it came from.
spec fn Workshop.owns(self, tag: Text, id: PartId) -> Bool {
  lies_in(@today, id, tag)
    and @parts.get(id) is some(part)
    and @machines.get(tag) == part.design.model
}

spec fn Workshop.holds_misfit(self, tag: Text, model: Text) -> Bool {
  any id, part in @parts {
    lies_in(@today, id, tag) and not @owns(tag, id) and not @catalog.fits(part.design, model)
  }
}

spec fn Workshop.as_corrected(self, id: PartId, part: Part, tag: Text, model: Text) -> Part {
  if @owns(tag, id) { Part { ..part, design: Design { ..part.design, model } } } else { part }
}

spec fn Workshop.would_fit(self, id: PartId, stage: Stage, tag: Text, model: Text) -> Bool {
  some(:slot(spot)) = @at(stage).places.get(id) else return true
  @parts.get(id) is some(part)
    and @machines.get(spot.machine) is some(name)
    and @catalog.fits(
      @as_corrected(id, part, tag, model).design,
      if spot.machine == tag { model } else { name },
    )
}

// The part is as it would be in a new machine.
spec fn Workshop.is_fresh(self, id: PartId, tag: Text) -> Bool {
  @owns(tag, id) and @stays(id) and @parts.get(id) is some(part) and part.condition is :good
}

spec fn Workshop.is_not_redirected(self, before: Workshop, id: PartId) -> Bool {
  @planned.places.get(id) == before.planned.places.get(id)
    or @stays(id)
    or (@pushed.has(id) and not before.stays(id))
}

fn Workshop.is_own(self, id: PartId, tag: Text) -> Bool {
  @is_in(id, tag, :today) and @machines.get(tag) == @part(id).design.model
}

fn Workshop.corrected_design(self, id: PartId, tag: Text, model: Text) -> Design {
  design = @part(id).design
  if @is_own(id, tag) { Design { model, kind: design.kind } } else { design }
}

// Says whether the part will fit its place at this stage, once the machine is of this model.
fn Workshop.will_fit(self, id: PartId, stage: Stage, tag: Text, model: Text) -> Bool {
  claim result == @would_fit(id, stage, tag, model)

  :slot(spot) = @place(id, stage) else return true
  host = if spot.machine == tag { model[..] } else { @model_name(spot.machine) }
  @catalog.fits(@corrected_design(id, tag, model), host)
}

// Only the plan has changed for this part, if that, and only by a push that was taken back.
spec fn Workshop.keeps_but_for_push(self, before: Workshop, id: PartId) -> Bool {
  @parts.get(id) == before.parts.get(id)
    and @today.places.get(id) == before.today.places.get(id)
    and (@keeps(before, id) or (before.pushed.has(id) and @stays(id)))
}

fn Workshop.remove_parts_with_no_slot(edit self, tag: Text, model: Text) {
  claim identical(self, Workshop {
    ..old self,
    parts: @parts,
    today: @today,
    planned: @planned,
    pushed: @pushed,
  })

  claim every id: PartId {
    if (old @parts).has(id) and not (old self).would_fit(id, :today, tag, model) {
      not @parts.has(id)
    } else {
      @keeps_but_for_push(old self, id)
    }
  }

  ids = @parts.keys()
  for at, id in ids {
    invariant identical(self, Workshop {
      ..old self,
      parts: @parts,
      today: @today,
      planned: @planned,
      pushed: @pushed,
    })

    invariant every other: PartId {
      if ids[..at].has(other) and not (old self).would_fit(other, :today, tag, model) {
        not @parts.has(other)
      } else {
        @keeps_but_for_push(old self, other)
      }
    }

    if not @will_fit(id, :today, tag, model) { @remove_part(id) }
  }
}

fn Workshop.drop_misfit_moves(edit self, tag: Text, model: Text) {
  proved require every id, _ in @parts { @would_fit(id, :today, tag, model) }
  claim identical(self, Workshop { ..old self, planned: @planned, pushed: @pushed })
  claim every id, _ in @parts {
    if (old self).would_fit(id, :planned, tag, model) and not (old @pushed).has(id) {
      @keeps(old self, id)
    } else {
      @stays(id) or (@pushed.has(id) and @is_not_redirected(old self, id))
    }
  }

  ids = @parts.keys()
  for at, id in ids {
    invariant identical(self, Workshop { ..old self, planned: @planned, pushed: @pushed })
    invariant every other, _ in @parts {
      if (old @pushed).has(other)
          or (ids[..at].has(other) and not (old self).would_fit(other, :planned, tag, model)) {
        @stays(other) or (@pushed.has(other) and @is_not_redirected(old self, other))
      } else {
        @keeps(old self, other)
      }
    }

    if not @will_fit(id, :planned, tag, model) { @drop_move(id) }
  }
}

// The part stays where it is today, or is pushed out if another is to take its slot. So unlike
// canceling, this lets that other part's move carry on.
fn Workshop.drop_move(edit self, id: PartId) {
  proved require not @stays(id)
  claim identical(self, Workshop { ..old self, planned: @planned, pushed: @pushed })
  claim @stays(id) or @pushed.has(id)
  claim every other: PartId { other == id or @keeps_but_for_push(old self, other) }

  home = copy @place(id, :today)
  way_out = Place.bin(bin_for(@part(id).condition))
  taker = @planned.occupant(home)
  prove if taker is some(other) {
    home is :slot(_)
      and @planned.places.get(other) == home
      and other != id
      and not @pushed.has(other)
  }

  @plan_move(id, if taker is none { home } else { way_out }) catch _ {
    panic("a part fits where it is, and in any bin")
  }

  prove if taker is some(other) { @keeps(old self, other) }
  prove if taker is some(other) { @planned.places.get(other) == home }
  prove if taker is some(other) { @planned.occupant(home) == other }

  @count_as_pushed(id)
}

fn Workshop.relabel(edit self, tag: Text, model: Text) {
  proved require @machines.has(tag) and @catalog.models.has(model)
  proved require every id, _ in @parts { @would_fit(id, :today, tag, model) }
  proved require every id, _ in @parts { @would_fit(id, :planned, tag, model) }
  claim identical(self, Workshop { ..old self, parts: @parts, machines: @machines })
  claim @machines.keys() == (old @machines).keys()
  claim every other: Text {
    @machines.get(other) == if other == tag { some(model) } else { (old @machines).get(other) }
  }

  claim every id: PartId { @parts.has(id) == (old @parts).has(id) }
  claim every id, part in old @parts {
    @parts.get(id) == (old self).as_corrected(id, part, tag, model)
  }

  var parts = @parts
  for id, part in @parts {
    invariant every other: PartId { parts.has(other) == @parts.has(other) }
    invariant every other, was in @parts {
      _rest.has(other) or parts.get(other) == @as_corrected(other, was, tag, model)
    }

    parts[id] = Part { ..part, design: @corrected_design(id, tag, model) }
  }

  @parts = parts
  @machines[tag] = model
}

fn Workshop.fill_new_slots(edit self, tag: Text, former: Model) {
  claim identical(@catalog, old @catalog)
    and identical(@machines, old @machines)
    and identical(@bins, old @bins)
  claim every id: PartId { Int(id) >= old @next_id or @keeps(old self, id) }
  claim every id, part in @parts {
    (old @parts).has(id) or (@is_fresh(id, tag) and not former.has(part.design.kind))
  }

  claim every kind: Text {
    if @has_slot(tag, kind) and not former.has(kind) { @holds_good(tag, kind, @today) }
  }

  slots = copy @model_of(tag).slots
  for at, slot in slots {
    invariant identical(@catalog, old @catalog)
      and identical(@machines, old @machines)
      and identical(@bins, old @bins)
    invariant @next_id >= old @next_id
    invariant every id: PartId { Int(id) >= old @next_id or @keeps(old self, id) }
    invariant every id, part in @parts {
      (old @parts).has(id) or (@is_fresh(id, tag) and not former.has(part.design.kind))
    }

    invariant every done in slots[..at] {
      former.has(done.kind) or @holds_good(tag, done.kind, @today)
    }

    if not former.has(slot.kind) {
      @add_own_part(tag, slot.kind) catch _ { panic("a slot that's new is empty") }
    }
  }
}
