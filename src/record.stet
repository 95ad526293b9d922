// A workshop as it's saved: an outline of models, machines and bins, with each part listed under
// whatever holds it today. It's read back through Workshop's own methods, so that a file which was
// edited by hand has to meet the same rules.
part to_record, from_record

import json { Json }
import ./catalog { Design }
import ./layout { Holder, PartId, Place, Spot }
import ./model { Minutes, Model, Slot }
import ./names { kind_named }
import ./refusal { Refusal }
import ./workshop { Condition, Part, Workshop, bin_for, is_built_in, scrap, spares, tray }

pub data Record { models: List<ModelRecord>, machines: List<MachineRecord>, bins: List<BinRecord> }
pub data ModelRecord { name: Text, slots: List<SlotRecord> }

pub data SlotRecord {
  kind: Text,
  minutes: Minutes,
  under: List<Text> = [],
  also_fits: List<Text> = [],
}

pub data MachineRecord { tag: Text, model: Text, parts: List<PartRecord> }
pub data BinRecord { name: Text, parts: List<PartRecord> }

pub data PartRecord {
  kind: Text,
  model: Text,
  condition: Condition,
  move_to: Holder? = none,
  why: Reason? = none,  // Older files don't say.
}

// A move is the technician's own, or else it only makes way for another part.
pub type Reason = chosen | pushed

pub Record is Json { is_saved = true }

pub fn encode(shop: Workshop) -> Text { json.pretty(json.encode(Record.of(shop))) + "\n" }

pub fn decode(contents: [u8]) -> Workshop {
  var saved = json.decode_saved<Record>(contents)
  saved.edit_names((subject, edit name) => {
    if subject is :kind { name = kind_named(name) }
  })

  saved.adopt_tray()
  saved.settle_pushes()
  saved.to_workshop()
}

// An older file may have a bin of the technician's own called "tray", which becomes the Tray.
fn Record.adopt_tray(edit self) {
  names = @bins.map(bin => bin.name).filter(name => name.equals_no_case_ascii(tray))
  own = names.first() else return
  if names.size > 1 { fail Refusal.taken(own) }
  @edit_names((subject, edit name) => {
    if subject is :bin and name == own { name = tray }
  })
}

// Decides which moves are pushes. An older file doesn't say, and may push a bad part to Spares or a
// good one to Scrap. So unless it says that a move was chosen, that's a push if it could be one.
fn Record.settle_pushes(edit self) {
  filled = Set.of(@entries().filter(one => one.planned != one.today).map(one => one.planned))
  for edit machine in @machines {
    for edit listed in machine.parts {
      if listed.move_to is none or listed.why is some(:chosen) { continue }
      is_push = listed.move_to is some(:bin(name))
        and (name == spares or name == scrap)
        and filled.has(:slot(Spot { machine: machine.tag, kind: listed.kind }))

      listed.why = if is_push { :pushed } else { :chosen }
      if is_push { listed.move_to = :bin(bin_for(listed.condition)) }
    }
  }
}

// What a part is, where it is and where it's going. Its id isn't saved.
pub data Entry { part: Part, today: Place, planned: Place }

fn PartRecord.entry(self, holder: Holder) -> Entry {
  Entry {
    part: Part { design: Design { model: @model, kind: @kind }, condition: @condition },
    today: holder.place_for(@kind),
    planned: (@move_to else holder).place_for(@kind),
  }
}

// These count the parts that match an entry. A bin may hold several that are alike.
pub spec fn count_in(shop: Workshop, entry: Entry) -> Int {
  shop.parts.keys().count(id => entry.describes(shop, id))
}

pub spec fn Record.count(self, entry: Entry) -> Int {
  @machines.sum(machine => count_listed(machine.parts, :machine(machine.tag), entry))
    + @bins.sum(bin => count_listed(bin.parts, :bin(bin.name), entry))
}

spec fn count_listed(parts: [PartRecord], holder: Holder, entry: Entry) -> Int {
  parts.count(listed => listed.entry(holder) == entry)
}

spec fn Entry.describes(self, shop: Workshop, id: PartId) -> Bool {
  shop.parts.get(id) == @part
    and shop.today.places.get(id) == @today
    and shop.planned.places.get(id) == @planned
}

// If a workshop's record is accepted, it gives back every part with its place and its move, and
// adds none. The JSON in between is only tested.
pub proof fn parts_read_back(shop: Workshop, entry: Entry) {
  claim if Record.of(shop).to_workshop() returns again {
    count_in(again, entry) == count_in(shop, entry)
  }
}

// What a name is the name of.
pub type Subject = machine | bin | model | kind

// Passes every name in the record to `change`, once for each time that it appears.
fn Record.edit_names(edit self, change: fn(Subject, edit Text)) {
  for edit listed in @models {
    change(:model, edit listed.name)
    for edit slot in listed.slots {
      change(:kind, edit slot.kind)
      for edit cover in slot.under { change(:kind, edit cover) }
      for edit host in slot.also_fits { change(:model, edit host) }
    }
  }

  for edit machine in @machines {
    change(:machine, edit machine.tag)
    change(:model, edit machine.model)
    for edit part in machine.parts { part.edit_names(change) }
  }

  for edit bin in @bins {
    change(:bin, edit bin.name)
    for edit part in bin.parts { part.edit_names(change) }
  }
}

fn PartRecord.edit_names(edit self, change: fn(Subject, edit Text)) {
  change(:kind, edit @kind)
  change(:model, edit @model)
  match edit @move_to {
    some(:machine(tag)) => change(:machine, edit tag)
    some(:bin(name)) => change(:bin, edit name)
    none => {}
  }
}
