// Rebuilds a workshop from its record.
part of record

pub fn Record.to_workshop(self) -> Workshop {
  // The workshop has just the parts that are listed, each where it's listed and with its move.
  claim if succeeds {
    every entry: Entry { count_in(result, entry) == @count(entry) }
  }

  var shop = Workshop.new()
  @add_models(edit shop)
  for machine in @machines { shop.add_empty_machine(machine.tag, machine.model) }

  for bin in @bins {
    if not is_built_in(bin.name) { shop.add_bin(bin.name) }
  }

  add_parts(edit shop, @entries(), @pushed_from())
  shop
}

// Returns the slots whose parts are listed as pushed out.
fn Record.pushed_from(self) -> Set<Place> {
  var slots = Set<Place>()
  for machine in @machines {
    for listed in machine.parts {
      if listed.why is some(:pushed) {
        _ = slots.add(:slot(Spot { machine: machine.tag, kind: listed.kind }))
      }
    }
  }

  slots
}

fn Record.entries(self) -> List<Entry> {
  claim every entry: Entry { result.count_of(entry) == @count(entry) }

  var entries = List<Entry>()
  for at, machine in @machines {
    invariant every entry: Entry {
      entries.count_of(entry)
        == @machines[..at].sum(done => count_listed(done.parts, :machine(done.tag), entry))
    }

    entries.append(entries_of(machine.parts, :machine(machine.tag)))
  }

  for at, bin in @bins {
    invariant every entry: Entry {
      entries.count_of(entry)
        == @machines.sum(done => count_listed(done.parts, :machine(done.tag), entry))
          + @bins[..at].sum(done => count_listed(done.parts, :bin(done.name), entry))
    }

    entries.append(entries_of(bin.parts, :bin(bin.name)))
  }

  entries
}

fn entries_of(parts: [PartRecord], holder: Holder) -> List<Entry> {
  claim every entry: Entry { result.count_of(entry) == count_listed(parts, holder, entry) }

  parts.map(listed => listed.entry(holder))
}

fn Record.add_models(self, edit shop: Workshop) {
  claim identical(shop.parts, old shop.parts)

  shop.change_catalog((edit models) => {
    for listed in @models {
      slots =
        listed.slots.map(slot => Slot { kind: slot.kind, minutes: slot.minutes, under: slot.under })
      models.add_model(listed.name, Model.new(slots))
    }

    for listed in @models {
      for slot in listed.slots {
        design = Design { model: listed.name, kind: slot.kind }
        for other in slot.also_fits { models.set_fit(design, other, true) }
      }
    }
  })
}

fn add_parts(edit shop: Workshop, entries: [Entry], pushed_from: Set<Place>) {
  proved require shop.parts.is_empty()
  claim if succeeds {
    every entry: Entry { count_in(shop, entry) == entries.count_of(entry) }
  }

  var ids = List<PartId>()
  for at, entry in entries {
    invariant ids.size == at and shop.parts.keys() == ids
    invariant every i, id in ids {
      shop.parts.get(id) == entries[i].part and shop.today.places.get(id) == entries[i].today
    }

    ids.push(shop.add_part(entry.part, entry.today))
  }

  // The pushes follow from the technician's own moves.
  for at, entry in entries {
    if entry.planned != entry.today and not pushed_from.has(entry.today) {
      shop.plan_move(ids[at], entry.planned)
    }
  }

  // If two parts were meant for one slot, the later one has taken it from the earlier.
  for at, entry in entries {
    invariant every i in 0..at { entries[i].describes(shop, ids[i]) }

    if shop.place(ids[at], :planned) != entry.planned {
      fail Refusal.occupied(entry.part.design.kind, "{entry.planned}")
    }
  }

  prove every entry: Entry { count_in(shop, entry) == entries.count_of(entry) } by {
    counts_match(shop, ids, entries, entry)
  }
}

proof fn counts_match(shop: Workshop, ids: [PartId], entries: [Entry], entry: Entry) {
  require ids.size == entries.size, every i, id in ids { entries[i].describes(shop, id) }
  claim ids.count(id => entry.describes(shop, id)) == entries.count_of(entry)

  if ids.size > 0 {
    counts_match(shop, ids[..ids.size - 1], entries[..ids.size - 1], entry)
  }
}
