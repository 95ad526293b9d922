// A workshop as it's saved: an outline of models, machines and bins, with each part listed under
// whatever holds it today. It's read back through Workshop's own methods, so that a file which was
// edited by hand has to meet the same rules.
import json { Json }
import ./catalog { Design }
import ./layout { Holder, PartId, Place, Spot }
import ./model { Minutes, Model, Slot }
import ./names { kind_named }
import ./refusal { Refusal }
import ./workshop { Condition, Part, Workshop, scrap, spares }

pub data Record { models: List<ModelRecord>, machines: List<MachineRecord>, bins: List<BinRecord> }
pub data ModelRecord { name: Text, slots: List<SlotRecord> }

pub data SlotRecord {
  kind: Text,
  minutes: Minutes,
  under: List<Text> = [],
  also_fits: List<Text> = [],
}

pub data MachineRecord { tag: Text, model: Text, parts: List<PartRecord> }
pub data BinRecord { name: Text, parts: List<PartRecord> }
pub data PartRecord { kind: Text, model: Text, condition: Condition, move_to: Holder? = none }

pub Record is Json { is_saved = true }

pub fn encode(shop: Workshop) -> Text { json.pretty(json.encode(Record.of(shop))) + "\n" }

pub fn decode(contents: [u8]) -> Workshop {
  var saved = json.decode_saved<Record>(contents)
  saved.edit_names((subject, edit name) => {
    if subject is :kind { name = kind_named(name) }
  })

  saved.to_workshop()
}

pub fn Record.of(shop: Workshop) -> Record {
  // Each part is listed exactly once, under what holds it today, and with its move.
  claim every entry: Entry { result.count(entry) == count_in(shop, entry) }

  Record {
    models: shop.catalog.models.map((name, found) => model_record(shop, name, found)),
    machines: machine_records(shop),
    bins: bin_records(shop),
  }
}

fn machine_records(shop: Workshop) -> List<MachineRecord> {
  claim every entry: Entry {
    result.sum(machine => count_listed(machine.parts, :machine(machine.tag), entry))
      == if entry.today is :slot(_) { count_in(shop, entry) } else { 0 }
  }

  tags = shop.machines.keys()
  var records = List<MachineRecord>()
  for at, tag in tags {
    invariant every entry: Entry {
      records.sum(machine => count_listed(machine.parts, :machine(machine.tag), entry))
        == if entry.today is :slot(spot) and tags[..at].has(spot.machine) {
          count_in(shop, entry)
        } else {
          0
        }
    }

    records.push(MachineRecord {
      tag,
      model: shop.model_name(tag),
      parts: parts_of_machine(shop, tag),
    })
  }

  prove every entry: Entry {
    shop.takes(entry.today, entry.part.design) or count_in(shop, entry) == 0
  } by {
    misfits_are_absent(shop, entry)
  }

  records
}

fn bin_records(shop: Workshop) -> List<BinRecord> {
  claim every entry: Entry {
    result.sum(bin => count_listed(bin.parts, :bin(bin.name), entry))
      == if entry.today is :bin(_) { count_in(shop, entry) } else { 0 }
  }

  names = shop.bins.keys()
  var records = List<BinRecord>()
  for at, name in names {
    invariant every entry: Entry {
      records.sum(bin => count_listed(bin.parts, :bin(bin.name), entry))
        == if entry.today is :bin(holder) and names[..at].has(holder) {
          count_in(shop, entry)
        } else {
          0
        }
    }

    records.push(BinRecord { name, parts: parts_of_bin(shop, name) })
  }

  prove every entry: Entry {
    shop.takes(entry.today, entry.part.design) or count_in(shop, entry) == 0
  } by {
    misfits_are_absent(shop, entry)
  }

  records
}

proof fn misfits_are_absent(shop: Workshop, entry: Entry) {
  claim shop.takes(entry.today, entry.part.design) or count_in(shop, entry) == 0
}

fn parts_of_machine(shop: Workshop, tag: Text) -> List<PartRecord> {
  claim every entry: Entry {
    count_listed(result, :machine(tag), entry)
      == if entry.today is :slot(spot) and spot.machine == tag { count_in(shop, entry) } else { 0 }
  }

  slots = shop.model_of(tag).slots
  var parts = List<PartRecord>()
  for at, slot in slots {
    invariant every entry: Entry {
      count_listed(parts, :machine(tag), entry)
        == if entry.today is :slot(spot)
            and spot.machine == tag
            and (any j in 0..at { slots[j].kind == spot.kind }) {
              count_in(shop, entry)
            } else {
              0
            }
    }

    prove every j in 0..at { slots[j].kind != slot.kind }
    prove every entry: Entry {
      if entry.today == Place.slot(Spot { machine: tag, kind: slot.kind }) {
        count_in(shop, entry)
          == Int(shop.today.occupant(entry.today) is some(id) and entry.describes(shop, id))
      }
    } by {
      slot_holds_one(shop, entry)
    }

    if shop.occupant(tag, slot.kind, :today) is some(id) { parts.push(part_record(shop, id)) }
  }

  prove every entry: Entry {
    shop.takes(entry.today, entry.part.design) or count_in(shop, entry) == 0
  } by {
    misfits_are_absent(shop, entry)
  }

  parts
}

proof fn slot_holds_one(shop: Workshop, entry: Entry) {
  require entry.today is :slot(_)
  claim count_in(shop, entry)
    == Int(shop.today.occupant(entry.today) is some(id) and entry.describes(shop, id))

  ids = shop.parts.keys()
  count_range(ids, id => entry.describes(shop, id))
  if shop.today.occupant(entry.today) is some(held) and ids.find(held) is some(at) {
    count_differs_at(ids, at, id => entry.describes(shop, id), _ => false)
  }
}

fn parts_of_bin(shop: Workshop, name: Text) -> List<PartRecord> {
  claim every entry: Entry {
    count_listed(result, :bin(name), entry)
      == if entry.today == Place.bin(name) { count_in(shop, entry) } else { 0 }
  }

  ids = shop.parts.keys()
  var parts = List<PartRecord>()
  for at, id in ids {
    invariant every entry: Entry {
      count_listed(parts, :bin(name), entry)
        == if entry.today == Place.bin(name) {
          ids[..at].count(done => entry.describes(shop, done))
        } else {
          0
        }
    }

    if shop.place(id, :today) is :bin(holder) and holder == name {
      parts.push(part_record(shop, id))
    }
  }

  parts
}

fn model_record(shop: Workshop, name: Str, found: Model) -> ModelRecord {
  slots = found.slots.map(slot => {
    also_fits = shop.catalog.also_fits(Design { model: name, kind: slot.kind })
    SlotRecord { kind: slot.kind, minutes: slot.minutes, under: slot.under, also_fits }
  })

  ModelRecord { name, slots }
}

fn part_record(shop: Workshop, id: PartId) -> PartRecord {
  claim shop.today.places.get(id) is some(place)
    and result.entry(place.holder()).describes(shop, id)

  part = shop.part(id)
  PartRecord {
    kind: part.design.kind,
    model: part.design.model,
    condition: part.condition,
    move_to: if shop.is_moving(id) { some(shop.place(id, :planned).holder()) } else { none },
  }
}

// All that there is to know about a part, apart from its id, which isn't saved.
pub data Entry { part: Part, today: Place, planned: Place }

fn PartRecord.entry(self, holder: Holder) -> Entry {
  Entry {
    part: Part { design: Design { model: @model, kind: @kind }, condition: @condition },
    today: holder.place_for(@kind),
    planned: (@move_to else holder).place_for(@kind),
  }
}

// These count the parts that match an entry. A bin may hold several that are alike.
pub spec fn count_in(shop: Workshop, entry: Entry) -> Int {
  shop.parts.keys().count(id => entry.describes(shop, id))
}

pub spec fn Record.count(self, entry: Entry) -> Int {
  @machines.sum(machine => count_listed(machine.parts, :machine(machine.tag), entry))
    + @bins.sum(bin => count_listed(bin.parts, :bin(bin.name), entry))
}

spec fn count_listed(parts: [PartRecord], holder: Holder, entry: Entry) -> Int {
  parts.count(listed => listed.entry(holder) == entry)
}

spec fn Entry.describes(self, shop: Workshop, id: PartId) -> Bool {
  shop.parts.get(id) == @part
    and shop.today.places.get(id) == @today
    and shop.planned.places.get(id) == @planned
}

pub fn Record.to_workshop(self) -> Workshop {
  // The workshop has just the parts that are listed, each where it's listed and with its move.
  claim if succeeds {
    every entry: Entry { count_in(result, entry) == @count(entry) }
  }

  var shop = Workshop.new()
  @add_models(edit shop)
  for machine in @machines { shop.add_empty_machine(machine.tag, machine.model) }

  for bin in @bins {
    if bin.name != spares and bin.name != scrap { shop.add_bin(bin.name) }
  }

  add_parts(edit shop, @entries())
  shop
}

// Saving and loading keeps every part, where it is and where the plan puts it, and adds none.
pub proof fn parts_read_back(shop: Workshop, entry: Entry) {
  claim if Record.of(shop).to_workshop() returns again {
    count_in(again, entry) == count_in(shop, entry)
  }
}

fn Record.entries(self) -> List<Entry> {
  claim every entry: Entry { result.count_of(entry) == @count(entry) }

  var entries = List<Entry>()
  for at, machine in @machines {
    invariant every entry: Entry {
      entries.count_of(entry)
        == @machines[..at].sum(done => count_listed(done.parts, :machine(done.tag), entry))
    }

    entries.append(entries_of(machine.parts, :machine(machine.tag)))
  }

  for at, bin in @bins {
    invariant every entry: Entry {
      entries.count_of(entry)
        == @machines.sum(done => count_listed(done.parts, :machine(done.tag), entry))
          + @bins[..at].sum(done => count_listed(done.parts, :bin(done.name), entry))
    }

    entries.append(entries_of(bin.parts, :bin(bin.name)))
  }

  entries
}

fn entries_of(parts: [PartRecord], holder: Holder) -> List<Entry> {
  claim every entry: Entry { result.count_of(entry) == count_listed(parts, holder, entry) }

  parts.map(listed => listed.entry(holder))
}

fn Record.add_models(self, edit shop: Workshop) {
  claim identical(shop.parts, old shop.parts)

  shop.change_catalog((edit models) => {
    for listed in @models {
      slots =
        listed.slots.map(slot => Slot { kind: slot.kind, minutes: slot.minutes, under: slot.under })
      models.add_model(listed.name, Model.new(slots))
    }

    for listed in @models {
      for slot in listed.slots {
        design = Design { model: listed.name, kind: slot.kind }
        for other in slot.also_fits { models.set_fit(design, other, true) }
      }
    }
  })
}

fn add_parts(edit shop: Workshop, entries: [Entry]) {
  proved require shop.parts.is_empty()
  claim if succeeds {
    every entry: Entry { count_in(shop, entry) == entries.count_of(entry) }
  }

  var ids = List<PartId>()
  for at, entry in entries {
    invariant ids.size == at and shop.parts.keys() == ids
    invariant every i, id in ids {
      shop.parts.get(id) == entries[i].part and shop.today.places.get(id) == entries[i].today
    }

    ids.push(shop.add_part(entry.part, entry.today))
  }

  for at, id in ids {
    if shop.place(id, :planned) != entries[at].planned { shop.plan_move(id, entries[at].planned) }
  }

  // If two parts were meant for one slot, the later one has pushed the earlier out.
  for at, entry in entries {
    invariant every i in 0..at { entries[i].describes(shop, ids[i]) }

    if shop.place(ids[at], :planned) != entry.planned {
      fail Refusal.occupied(entry.part.design.kind, "{entry.planned}")
    }
  }

  prove every entry: Entry { count_in(shop, entry) == entries.count_of(entry) } by {
    counts_match(shop, ids, entries, entry)
  }
}

proof fn counts_match(shop: Workshop, ids: [PartId], entries: [Entry], entry: Entry) {
  require ids.size == entries.size, every i, id in ids { entries[i].describes(shop, id) }
  claim ids.count(id => entry.describes(shop, id)) == entries.count_of(entry)

  if ids.size > 0 {
    counts_match(shop, ids[..ids.size - 1], entries[..ids.size - 1], entry)
  }
}

// What a name is the name of.
pub type Subject = machine | bin | model | kind

// Passes every name in the record to `change`, once for each time that it appears.
pub fn Record.edit_names(edit self, change: fn(Subject, edit Text)) {
  for edit listed in @models {
    change(:model, edit listed.name)
    for edit slot in listed.slots {
      change(:kind, edit slot.kind)
      for edit cover in slot.under { change(:kind, edit cover) }
      for edit host in slot.also_fits { change(:model, edit host) }
    }
  }

  for edit machine in @machines {
    change(:machine, edit machine.tag)
    change(:model, edit machine.model)
    for edit part in machine.parts { part.edit_names(change) }
  }

  for edit bin in @bins {
    change(:bin, edit bin.name)
    for edit part in bin.parts { part.edit_names(change) }
  }
}

fn PartRecord.edit_names(edit self, change: fn(Subject, edit Text)) {
  change(:kind, edit @kind)
  change(:model, edit @model)
  match edit @move_to {
    some(:machine(tag)) => change(:machine, edit tag)
    some(:bin(name)) => change(:bin, edit name)
    none => {}
  }
}
