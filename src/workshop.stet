// The machines, bins and parts: where each part is today, and where the plan puts it.
part plan, progress, removal, model_edits, correction

import ./catalog { Catalog, Design, Listing }
import ./layout { Layout, PartId, Place, Spot }
import ./model { Model, Slot }
import ./names { Names, are_alike }
import ./refusal { Refusal, check_name }

pub type Condition = good | bad
pub data Part { design: Design, condition: Condition }
pub type Stage = today | planned

// Every workshop has these two bins, since a part that's pushed out of its slot has to go
// somewhere.
pub const spares = "Spares"
pub const scrap = "Scrap"

// It has this one too, for parts that have left one machine and aren't yet in the next.
pub const tray = "Tray"

pub fn is_built_in(bin: Str) -> Bool { bin == spares or bin == scrap or bin == tray }

// Where a part goes when it's pushed out.
pub fn bin_for(condition: Condition) -> Text {
  if condition is :good { spares } else { scrap }
}

pub type Workshop {
  pub readonly catalog: Catalog,
  pub readonly machines: Map<Text, Text>,  // from a machine's tag to its model
  pub readonly bins: Set<Text>,
  pub readonly parts: Map<PartId, Part>,
  pub readonly today: Layout,
  pub readonly planned: Layout,
  // The parts that only move to make way for another. Every other move is the technician's own.
  pub readonly pushed: Set<PartId>,
  tags: Names,
  bin_names: Names,
  next_id: Int,
}
  // Every part is in a bin, or in a machine that it fits, both today and in the plan.
  claim every id, part in @parts {
    @today.places.get(id) is some(place) and @takes(place, part.design)
  }
  claim every id, part in @parts {
    @planned.places.get(id) is some(place) and @takes(place, part.design)
  }
  // Nothing else is in a machine or a bin.
  claim every id, _ in @today.places { @parts.has(id) }
  claim every id, _ in @planned.places { @parts.has(id) }
  // A part is only pushed out while another is to take its slot. It goes to Spares if it's good,
  // and to Scrap if it's bad.
  claim every id in @pushed { @could_be_pushed(id) }
  // Every machine's model and every part's design is in the catalog. A file is refused otherwise.
  claim every _, name in @machines { @catalog.models.has(name) }
  claim every _, part in @parts { @catalog.has(part.design) }
  claim every id, _ in @parts { Int(id) < @next_id }
  claim @bins.has(spares) and @bins.has(scrap) and @bins.has(tray)
  // No two machines, and no two bins, have names that differ only in case.
  claim every one, _ in @machines {
    every other, _ in @machines { one == other or not are_alike(one, other) }
  }
  claim every one in @bins {
    every other in @bins { one == other or not are_alike(one, other) }
  }
  claim every tag: Text { @tags.has(tag) == @machines.has(tag) }
  claim every name: Text { @bin_names.has(name) == @bins.has(name) }

pub fn Workshop.new() -> Workshop {
  var bin_names = Names.new()
  {
    bin_names.add(spares)
    bin_names.add(scrap)
    bin_names.add(tray)
  } catch _ {
    panic("the three bins have different names")
  }

  Workshop {
    catalog: Catalog.new(),
    machines: Map(),
    bins: Set.of([spares, scrap, tray]),
    parts: Map(),
    today: Layout.new(),
    planned: Layout.new(),
    pushed: Set(),
    tags: Names.new(),
    bin_names,
    next_id: 0,
  }
}

// The part is just as it was in `before`, and in the same places, today and in the plan, for the
// same reason. Or else it's in neither workshop.
pub spec fn Workshop.keeps(self, before: Workshop, id: PartId) -> Bool {
  @parts.get(id) == before.parts.get(id)
    and @today.places.get(id) == before.today.places.get(id)
    and @planned.places.get(id) == before.planned.places.get(id)
    and @pushed.has(id) == before.pushed.has(id)
}

// Says whether a part of this design could go there, if there were room.
pub fn Workshop.takes(self, place: Place, design: Design) -> Bool {
  // A machine only takes its own model's parts and those that are listed for it, each in the slot
  // for its kind.
  claim if result and place is :slot(spot) {
    spot.kind == design.kind
      and @machines.get(spot.machine) is some(name)
      and (name == design.model or @catalog.listings.has(Listing { design, model: name }))
  }

  // It takes all of those that it has a slot for, and a bin takes anything.
  claim if place is :slot(spot)
      and spot.kind == design.kind
      and @has_slot(spot.machine, spot.kind)
      and @machines.get(spot.machine) is some(name)
      and (name == design.model or @catalog.listings.has(Listing { design, model: name })) {
    result
  }

  claim if place is :bin(name) { result == @bins.has(name) }

  match place {
    :slot(spot) => spot.kind == design.kind
      and @machines.get(spot.machine) is some(name)
      and @catalog.fits(design, name)
    :bin(name) => @bins.has(name)
  }
}

pub fn Workshop.part(self, id: PartId) -> read Part {
  @parts.get(id) else panic("an id comes from this workshop")
}

pub fn Workshop.layout(self, stage: Stage) -> read Layout {
  match stage {
    :today => @today
    :planned => @planned
  }
}

pub fn Workshop.place(self, id: PartId, stage: Stage) -> read Place {
  @layout(stage).places.get(id) else panic("an id comes from this workshop")
}

pub fn Workshop.occupant(self, machine: Str, kind: Str, stage: Stage) -> PartId? {
  @layout(stage).occupants.get(Spot { machine, kind })
}

pub spec fn lies_in(parts: Layout, id: PartId, machine: Str) -> Bool {
  parts.places.get(id) is some(:slot(spot)) and spot.machine == machine
}

fn Workshop.is_in(self, id: PartId, machine: Str, stage: Stage) -> Bool {
  @layout(stage).places.get(id) is some(:slot(spot)) and spot.machine == machine
}

pub fn Workshop.bin_contents(self, name: Str, stage: Stage) -> List<PartId> {
  @parts.keys().filter(id => @place(id, stage) is :bin(holder) and holder == name)
}

pub fn Workshop.model_name(self, machine: Str) -> Str {
  @machines.get(machine) else panic("a tag comes from this workshop")
}

pub fn Workshop.model_of(self, machine: Str) -> read Model {
  @catalog.models.get(@model_name(machine)) else panic("a machine's model stays in the catalog")
}

pub fn Workshop.has_good(self, machine: Str, kind: Str, stage: Stage) -> Bool {
  claim result == @holds_good(machine, kind, @at(stage))

  @occupant(machine, kind, stage) is some(id) and @part(id).condition is :good
}

// A machine works when every slot of its model holds a good part. These two are worded from the
// record alone, so that they don't share a slip with the code.
pub spec fn Workshop.works(self, machine: Str, parts: Layout) -> Bool {
  @machines.get(machine) is some(name)
    and @catalog.models.get(name) is some(model)
    and every slot in model.slots { @holds_good(machine, slot.kind, parts) }
}

pub spec fn Workshop.holds_good(self, machine: Str, kind: Str, parts: Layout) -> Bool {
  parts.occupants.get(Spot { machine, kind }) is some(held)
    and @parts.get(held) is some(part)
    and part.condition is :good
}

pub spec fn Workshop.at(self, stage: Stage) -> Layout {
  if stage is :today { @today } else { @planned }
}

pub fn Workshop.is_whole(self, machine: Str, stage: Stage) -> Bool {
  claim result == @works(machine, @at(stage))

  @model_of(machine).slots.all(slot => @has_good(machine, slot.kind, stage))
}

// Returns the kinds of part that are bad or missing.
pub fn Workshop.faults(self, machine: Str, stage: Stage) -> List<Text> {
  claim result.is_empty() == @works(machine, @at(stage))
  claim every kind: Text {
    result.has(kind) == (@has_slot(machine, kind) and not @holds_good(machine, kind, @at(stage)))
  }

  @model_of(machine).slots
    .map(slot => slot.kind)
    .filter(kind => not @has_good(machine, kind, stage))
}

pub spec fn Workshop.has_slot(self, machine: Str, kind: Str) -> Bool {
  @machines.get(machine) is some(name)
    and @catalog.models.get(name) is some(model)
    and any slot in model.slots { slot.kind == kind }
}

pub fn Workshop.count_whole(self, stage: Stage) -> Size {
  claim result == @machines.keys().count(tag => @works(tag, @at(stage)))

  @machines.count((tag, _) => @is_whole(tag, stage))
}

// Refuses a catalog that lacks a model or a design that's in use, or that a part no longer fits.
pub fn Workshop.set_catalog(edit self, take changed: Catalog) {
  claim identical(self, Workshop {
    ..old self,
    catalog: if fails { old @catalog } else { old changed },
  })

  for tag, name in @machines {
    if not changed.models.has(name) { fail Refusal.in_use(name, tag) }
  }

  for id, part in @parts {
    if not suits(changed, @machines, @place(id, :today), part.design) {
      fail Refusal.in_use("{part.design}", "{@place(id, :today)}")
    }

    if not suits(changed, @machines, @place(id, :planned), part.design) {
      fail Refusal.in_use("{part.design}", "the plan for {@place(id, :planned)}")
    }
  }

  @catalog = changed
}

fn suits(changed: Catalog, machines: Map<Text, Text>, place: Place, design: Design) -> Bool {
  if not changed.has(design) { return false }
  :slot(spot) = place else return true
  machines.get(spot.machine) is some(name) and changed.fits(design, name)
}

pub fn Workshop.add_empty_machine(edit self, tag: Str, model_name: Str) {
  claim identical(self, Workshop { ..old self, machines: @machines, tags: @tags })
  claim if fails {
    identical(self, old self)
  } else {
    not (old @machines).has(tag) and every other: Text {
      @machines.get(other)
        == if other == tag { some(model_name) } else { (old @machines).get(other) }
    }
  }

  check_name(tag)
  if not @catalog.models.has(model_name) { fail Refusal.unknown(model_name) }
  @tags.add(tag)
  @machines[tag] = model_name
}

// The machine starts with a good part in every slot.
pub fn Workshop.add_machine(edit self, tag: Str, model_name: Str) {
  claim every id, _ in old @parts { @keeps(old self, id) }
  claim if succeeds { @works(tag, @today) and @works(tag, @planned) }

  @add_empty_machine(tag, model_name)
  slots = copy @model_of(tag).slots
  for at, slot in slots {
    invariant every id, _ in old @parts { @keeps(old self, id) }
    invariant @machines.get(tag) == model_name and identical(@catalog, old @catalog)
    invariant every done in slots[..at] {
      @holds_good(tag, done.kind, @today) and @holds_good(tag, done.kind, @planned)
    }

    @add_own_part(tag, slot.kind)
  }
}

fn Workshop.add_own_part(edit self, machine: Str, kind: Str) {
  claim if succeeds {
    @holds_good(machine, kind, @today) and @holds_good(machine, kind, @planned)
  }

  claim every id, _ in old @parts { @keeps(old self, id) }

  part = Part { design: Design { model: @model_name(machine), kind }, condition: :good }
  _ = @add_part(part, :slot(Spot { machine, kind }))
}

pub fn Workshop.add_bin(edit self, name: Str) {
  check_name(name)
  @bin_names.add(name)
  _ = @bins.add(name)
}

pub fn Workshop.add_part(edit self, part: Part, place: Place) -> PartId {
  claim if fails {
    identical(self, old self)
  } else {
    not (old @parts).has(result)
      and @parts.keys() == (old @parts).keys() + [result]
      and @parts.get(result) == part
      and @today.places.get(result) == place
      and @planned.places.get(result) == place
      and every other: PartId { other == result or @keeps(old self, other) }
  }

  claim identical(@catalog, old @catalog)
    and identical(@machines, old @machines)
    and identical(@bins, old @bins)

  if not @catalog.has(part.design) { fail Refusal.unknown("{part.design}") }
  if not @takes(place, part.design) { fail Refusal.misfit("{part.design}", "{place}") }
  if @today.occupant(place) is not none { fail Refusal.occupied(part.design.kind, "{place}") }
  if @planned.occupant(place) is not none { fail Refusal.in_plan("{place}") }

  id = PartId(@next_id)
  @next_id += 1
  @parts[id] = part
  @today.put(id, place)
  @planned.put(id, place)
  id
}

// A part that's pushed out changes its bin to suit.
pub fn Workshop.set_condition(edit self, id: PartId, condition: Condition) {
  claim identical(self, Workshop { ..old self, parts: @parts, planned: @planned })
  claim @pushed.has(id) or identical(@planned, old @planned)
  claim every other: PartId {
    other == id or @planned.places.get(other) == (old @planned).places.get(other)
  }

  claim every other, part in old @parts {
    @parts.get(other) == if other == id { Part { ..part, condition } } else { part }
  }

  @parts[id] = Part { ..@part(id), condition }
  if @pushed.has(id) { @planned.put(id, :bin(bin_for(condition))) }
}
