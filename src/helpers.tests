// Workshops for the tests.
import ./catalog { Catalog, Design }
import ./layout { PartId, Place, Spot }
import ./model { Model, typical_slots }
import ./workshop { Workshop }

// Builds a workshop from lines such as "a1 screen keyboard", which is a machine of model A whose
// screen and keyboard are bad. A and B share screens, and C shares nothing. Their slots are:
//
//     bottom cover 3 > battery 1 > keyboard 4 and board 8
//     bezel 2 > screen 4
pub fn cart(lines: [Str]) -> Workshop {
  var catalog = Catalog.new(), shop = Workshop.new()
  for name in ["A", "B", "C"] { catalog.add_model(name, Model.new(typical_slots)) }
  catalog.set_fit(Design { model: "A", kind: "screen" }, "B", true)
  catalog.set_fit(Design { model: "B", kind: "screen" }, "A", true)
  shop.set_catalog(catalog)
  for line in lines {
    words = line.words().list()
    shop.add_machine(words[0], words[0][..1].upper_ascii())
    for kind in words[1..] { shop.set_condition(part_in(shop, words[0], kind), :bad) }
  }

  shop
}

// Returns the part that's there today.
pub fn part_in(shop: Workshop, machine: Str, kind: Str) -> PartId {
  shop.occupant(machine, kind, :today) else panic("{machine} has no {kind}")
}

pub fn slot_of(machine: Str, kind: Str) -> Place { :slot(Spot { machine, kind }) }
