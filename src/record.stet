// A workshop as it's saved: an outline of models, machines and bins, with each part listed under
// whatever holds it today. It's read back through Workshop's own methods, so that a file which was
// edited by hand has to meet the same rules.
import json { Json }
import ./catalog { Design }
import ./layout { Holder, PartId, Place }
import ./model { Minutes, Model, Slot }
import ./names { kind_named }
import ./refusal { Refusal }
import ./workshop { Condition, Part, Workshop, scrap, spares }

pub data Record { models: List<ModelRecord>, machines: List<MachineRecord>, bins: List<BinRecord> }
pub data ModelRecord { name: Text, slots: List<SlotRecord> }

pub data SlotRecord {
  kind: Text,
  minutes: Minutes,
  under: List<Text> = [],
  also_fits: List<Text> = [],
}

pub data MachineRecord { tag: Text, model: Text, parts: List<PartRecord> }
pub data BinRecord { name: Text, parts: List<PartRecord> }
pub data PartRecord { kind: Text, model: Text, condition: Condition, move_to: Holder? = none }

pub Record is Json { is_saved = true }

pub fn encode(shop: Workshop) -> Text { json.pretty(json.encode(Record.of(shop))) + "\n" }

pub fn decode(contents: [u8]) -> Workshop {
  var saved = json.decode_saved<Record>(contents)
  saved.edit_names((subject, edit name) => {
    if subject is :kind { name = kind_named(name) }
  })

  saved.to_workshop()
}

pub fn Record.of(shop: Workshop) -> Record {
  Record {
    models: shop.catalog.models.map((name, found) => model_record(shop, name, found)),
    machines: shop.machines.map((tag, name) => {
      ids = shop.model_of(tag).slots.filter_map(slot => shop.occupant(tag, slot.kind, :today))
      MachineRecord { tag, model: name, parts: ids.map(id => part_record(shop, id)) }
    }),
    bins: shop.bins.keys().map(name => {
      BinRecord { name, parts: shop.bin_contents(name, :today).map(id => part_record(shop, id)) }
    }),
  }
}

fn model_record(shop: Workshop, name: Str, found: Model) -> ModelRecord {
  slots = found.slots.map(slot => {
    also_fits = shop.catalog.also_fits(Design { model: name, kind: slot.kind })
    SlotRecord { kind: slot.kind, minutes: slot.minutes, under: slot.under, also_fits }
  })

  ModelRecord { name, slots }
}

fn part_record(shop: Workshop, id: PartId) -> PartRecord {
  part = shop.part(id)
  PartRecord {
    kind: part.design.kind,
    model: part.design.model,
    condition: part.condition,
    move_to: if shop.is_moving(id) { some(shop.place(id, :planned).holder()) } else { none },
  }
}

pub fn Record.to_workshop(self) -> Workshop {
  var shop = Workshop.new(), targets = List<(PartId, Place)>()
  @add_models(edit shop)
  for machine in @machines {
    shop.add_empty_machine(machine.tag, machine.model)
    targets.extend(add_parts(edit shop, :machine(machine.tag), machine.parts))
  }

  for bin in @bins {
    if bin.name != spares and bin.name != scrap { shop.add_bin(bin.name) }
    targets.extend(add_parts(edit shop, :bin(bin.name), bin.parts))
  }

  for (id, target) in targets {
    if shop.place(id, :planned) != target { shop.plan_move(id, target) }
  }

  // If two parts were meant for one slot, the later one has pushed the earlier out.
  for (id, target) in targets {
    if shop.place(id, :planned) != target {
      fail Refusal.occupied(shop.part(id).design.kind, "{target}")
    }
  }

  shop
}

fn Record.add_models(self, edit shop: Workshop) {
  shop.change_catalog((edit models) => {
    for listed in @models {
      slots =
        listed.slots.map(slot => Slot { kind: slot.kind, minutes: slot.minutes, under: slot.under })
      models.add_model(listed.name, Model.new(slots))
    }

    for listed in @models {
      for slot in listed.slots {
        design = Design { model: listed.name, kind: slot.kind }
        for other in slot.also_fits { models.set_fit(design, other, true) }
      }
    }
  })
}

// Returns each new part, with where the plan puts it.
fn add_parts(edit shop: Workshop, holder: Holder, parts: [PartRecord]) -> List<(PartId, Place)> {
  var targets = List<(PartId, Place)>()
  for listed in parts {
    design = Design { model: listed.model, kind: listed.kind }
    id = shop.add_part(Part { design, condition: listed.condition }, holder.place_for(listed.kind))
    targets.push((id, (listed.move_to else holder).place_for(listed.kind)))
  }

  targets
}

// What a name is the name of.
pub type Subject = machine | bin | model | kind

// Passes every name in the record to `change`, once for each time that it appears.
pub fn Record.edit_names(edit self, change: fn(Subject, edit Text)) {
  for edit listed in @models {
    change(:model, edit listed.name)
    for edit slot in listed.slots {
      change(:kind, edit slot.kind)
      for edit cover in slot.under { change(:kind, edit cover) }
      for edit host in slot.also_fits { change(:model, edit host) }
    }
  }

  for edit machine in @machines {
    change(:machine, edit machine.tag)
    change(:model, edit machine.model)
    for edit part in machine.parts { part.edit_names(change) }
  }

  for edit bin in @bins {
    change(:bin, edit bin.name)
    for edit part in bin.parts { part.edit_names(change) }
  }
}

fn PartRecord.edit_names(edit self, change: fn(Subject, edit Text)) {
  change(:kind, edit @kind)
  change(:model, edit @model)
  match edit @move_to {
    some(:machine(tag)) => change(:machine, edit tag)
    some(:bin(name)) => change(:bin, edit name)
    none => {}
  }
}
