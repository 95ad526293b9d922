// Correcting a machine that was entered as the wrong model.
part of workshop

// Makes the machine, and its old model's parts that are in it today, the new model's. That's
// refused while it holds any other part that doesn't fit the new model.
pub fn Workshop.correct_model(edit self, tag: Text, model: Text) {
  if not @catalog.models.has(model) { fail Refusal.unknown(model) }
  for id, part in @parts {
    if @is_in(id, tag, :today) and not @is_own(id, tag) and not @catalog.fits(part.design, model) {
      fail Refusal.stranded("{part.design}", tag, model)
    }
  }

  former = copy @model_of(tag)
  @remove_parts_with_no_slot(tag, model)
  @drop_misfit_moves(tag, model)
  @relabel(tag, model)
  @fill_new_slots(tag, former)
}

// The part is in the machine today, and of its model, wherever it came from.
fn Workshop.is_own(self, id: PartId, tag: Text) -> Bool {
  @is_in(id, tag, :today) and @machines.get(tag) == @part(id).design.model
}

fn Workshop.corrected_design(self, id: PartId, tag: Text, model: Text) -> Design {
  design = @part(id).design
  if @is_own(id, tag) { Design { model, kind: design.kind } } else { design }
}

// Says whether the part will fit its place at this stage, once the machine is of this model.
fn Workshop.will_fit(self, id: PartId, stage: Stage, tag: Text, model: Text) -> Bool {
  :slot(spot) = @place(id, stage) else return true
  host = if spot.machine == tag { model[..] } else { @model_name(spot.machine) }
  @catalog.fits(@corrected_design(id, tag, model), host)
}

fn Workshop.remove_parts_with_no_slot(edit self, tag: Text, model: Text) {
  for id in @parts.keys() {
    if not @will_fit(id, :today, tag, model) { @remove_part(id) }
  }
}

fn Workshop.drop_misfit_moves(edit self, tag: Text, model: Text) {
  for id in @parts.keys() {
    if not @will_fit(id, :planned, tag, model) { @drop_move(id) }
  }
}

// The part stays where it is today, or is pushed out if another is to take its slot. So unlike
// canceling, this lets that other part's move carry on.
fn Workshop.drop_move(edit self, id: PartId) {
  home = copy @place(id, :today)
  way_out = Place.bin(if @part(id).condition is :good { spares } else { scrap })
  @plan_move(id, if @planned.occupant(home) is none { home } else { way_out }) catch _ {
    panic("a part fits where it is, and in any bin")
  }

  @count_as_pushed(id)
}

fn Workshop.relabel(edit self, tag: Text, model: Text) {
  var parts = @parts
  for id, part in @parts {
    parts[id] = Part { ..part, design: @corrected_design(id, tag, model) }
  }

  @parts = parts
  @machines[tag] = model
}

fn Workshop.fill_new_slots(edit self, tag: Text, former: Model) {
  for slot in copy @model_of(tag).slots {
    if not former.has(slot.kind) {
      @add_own_part(tag, slot.kind) catch _ { panic("a slot that's new is empty") }
    }
  }
}
