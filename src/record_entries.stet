// The terms in which the claims compare a record's parts with a workshop's.
part of record

// What a part is, where it is and where it's going. Its id isn't saved.
pub data Entry { part: Part, today: Place, planned: Place }

fn PartRecord.entry(self, holder: Holder) -> Entry {
  Entry {
    part: Part { design: Design { model: @model, kind: @kind }, condition: @condition },
    today: holder.place_for(@kind),
    planned: (@move_to else holder).place_for(@kind),
  }
}

// These count the parts that match an entry. A bin may hold several that are alike.
pub spec fn count_in(shop: Workshop, entry: Entry) -> Int {
  shop.parts.keys().count(id => entry.describes(shop, id))
}

pub spec fn Record.count(self, entry: Entry) -> Int {
  @machines.sum(machine => count_listed(machine.parts, :machine(machine.tag), entry))
    + @bins.sum(bin => count_listed(bin.parts, :bin(bin.name), entry))
}

spec fn count_listed(parts: [PartRecord], holder: Holder, entry: Entry) -> Int {
  parts.count(listed => listed.entry(holder) == entry)
}

spec fn Entry.describes(self, shop: Workshop, id: PartId) -> Bool {
  shop.parts.get(id) == @part
    and shop.today.places.get(id) == @today
    and shop.planned.places.get(id) == @planned
}

// If a workshop's record is accepted, it gives back every part with its place and its move, and
// adds none. The JSON in between is only tested.
pub proof fn parts_read_back(shop: Workshop, entry: Entry) {
  claim if Record.of(shop).to_workshop() returns again {
    count_in(again, entry) == count_in(shop, entry)
  }
}
