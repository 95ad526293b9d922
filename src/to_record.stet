// Makes the record of a workshop.
part of record

pub fn Record.of(shop: Workshop) -> Record {
  // Each part is listed exactly once, under what holds it today, and with its move.
  claim every entry: Entry { result.count(entry) == count_in(shop, entry) }

  Record {
    models: shop.catalog.models.map((name, found) => model_record(shop, name, found)),
    machines: machine_records(shop),
    bins: bin_records(shop),
  }
}

fn machine_records(shop: Workshop) -> List<MachineRecord> {
  claim every entry: Entry {
    result.sum(machine => count_listed(machine.parts, :machine(machine.tag), entry))
      == if entry.today is :slot(_) { count_in(shop, entry) } else { 0 }
  }

  tags = shop.machines.keys()
  var records = List<MachineRecord>()
  for at, tag in tags {
    invariant every entry: Entry {
      records.sum(machine => count_listed(machine.parts, :machine(machine.tag), entry))
        == if entry.today is :slot(spot) and tags[..at].has(spot.machine) {
          count_in(shop, entry)
        } else {
          0
        }
    }

    records.push(MachineRecord {
      tag,
      model: shop.model_name(tag),
      parts: parts_of_machine(shop, tag),
    })
  }

  prove every entry: Entry {
    shop.takes(entry.today, entry.part.design) or count_in(shop, entry) == 0
  } by {
    misfits_are_absent(shop, entry)
  }

  records
}

fn bin_records(shop: Workshop) -> List<BinRecord> {
  claim every entry: Entry {
    result.sum(bin => count_listed(bin.parts, :bin(bin.name), entry))
      == if entry.today is :bin(_) { count_in(shop, entry) } else { 0 }
  }

  names = shop.bins.keys()
  var records = List<BinRecord>()
  for at, name in names {
    invariant every entry: Entry {
      records.sum(bin => count_listed(bin.parts, :bin(bin.name), entry))
        == if entry.today is :bin(holder) and names[..at].has(holder) {
          count_in(shop, entry)
        } else {
          0
        }
    }

    records.push(BinRecord { name, parts: parts_of_bin(shop, name) })
  }

  prove every entry: Entry {
    shop.takes(entry.today, entry.part.design) or count_in(shop, entry) == 0
  } by {
    misfits_are_absent(shop, entry)
  }

  records
}

proof fn misfits_are_absent(shop: Workshop, entry: Entry) {
  claim shop.takes(entry.today, entry.part.design) or count_in(shop, entry) == 0
}

fn parts_of_machine(shop: Workshop, tag: Text) -> List<PartRecord> {
  claim every entry: Entry {
    count_listed(result, :machine(tag), entry)
      == if entry.today is :slot(spot) and spot.machine == tag { count_in(shop, entry) } else { 0 }
  }

  slots = shop.model_of(tag).slots
  var parts = List<PartRecord>()
  for at, slot in slots {
    invariant every entry: Entry {
      count_listed(parts, :machine(tag), entry)
        == if entry.today is :slot(spot)
            and spot.machine == tag
            and (any j in 0..at { slots[j].kind == spot.kind }) {
              count_in(shop, entry)
            } else {
              0
            }
    }

    prove every j in 0..at { slots[j].kind != slot.kind }
    prove every entry: Entry {
      if entry.today == Place.slot(Spot { machine: tag, kind: slot.kind }) {
        count_in(shop, entry)
          == Int(shop.today.occupant(entry.today) is some(id) and entry.describes(shop, id))
      }
    } by {
      slot_holds_one(shop, entry)
    }

    if shop.occupant(tag, slot.kind, :today) is some(id) { parts.push(part_record(shop, id)) }
  }

  prove every entry: Entry {
    shop.takes(entry.today, entry.part.design) or count_in(shop, entry) == 0
  } by {
    misfits_are_absent(shop, entry)
  }

  parts
}

proof fn slot_holds_one(shop: Workshop, entry: Entry) {
  require entry.today is :slot(_)
  claim count_in(shop, entry)
    == Int(shop.today.occupant(entry.today) is some(id) and entry.describes(shop, id))

  ids = shop.parts.keys()
  count_range(ids, id => entry.describes(shop, id))
  if shop.today.occupant(entry.today) is some(held) and ids.find(held) is some(at) {
    count_differs_at(ids, at, id => entry.describes(shop, id), _ => false)
  }
}

fn parts_of_bin(shop: Workshop, name: Text) -> List<PartRecord> {
  claim every entry: Entry {
    count_listed(result, :bin(name), entry)
      == if entry.today == Place.bin(name) { count_in(shop, entry) } else { 0 }
  }

  ids = shop.parts.keys()
  var parts = List<PartRecord>()
  for at, id in ids {
    invariant every entry: Entry {
      count_listed(parts, :bin(name), entry)
        == if entry.today == Place.bin(name) {
          ids[..at].count(done => entry.describes(shop, done))
        } else {
          0
        }
    }

    if shop.place(id, :today) is :bin(holder) and holder == name {
      parts.push(part_record(shop, id))
    }
  }

  parts
}

fn model_record(shop: Workshop, name: Str, found: Model) -> ModelRecord {
  slots = found.slots.map(slot => {
    also_fits = shop.catalog.also_fits(Design { model: name, kind: slot.kind })
    SlotRecord { kind: slot.kind, minutes: slot.minutes, under: slot.under, also_fits }
  })

  ModelRecord { name, slots }
}

fn part_record(shop: Workshop, id: PartId) -> PartRecord {
  claim shop.today.places.get(id) is some(place)
    and result.entry(place.holder()).describes(shop, id)

  part = shop.part(id)
  why: Reason = if shop.pushed.has(id) { :pushed } else { :chosen }
  PartRecord {
    kind: part.design.kind,
    model: part.design.model,
    condition: part.condition,
    move_to: if shop.is_moving(id) { some(shop.place(id, :planned).holder()) } else { none },
    why: if shop.is_moving(id) { some(why) } else { none },
  }
}
