// Workshops for the tests.
import random
import ./catalog { Catalog, Design }
import ./layout { PartId, Place, Spot }
import ./model { Model, typical_slots }
import ./record
import ./workshop { Part, Workshop }

// Builds a workshop from lines such as "a1 screen keyboard", which is a machine of model A whose
// screen and keyboard are bad. A and B share screens, and C shares nothing. Their slots are:
//
//     bottom cover 3 > battery 1 > keyboard 4 and board 8
//     bezel 2 > screen 4
pub fn cart(lines: [Str]) -> Workshop {
  var catalog = Catalog.new(), shop = Workshop.new()
  for name in ["A", "B", "C"] { catalog.add_model(name, Model.new(typical_slots)) }
  catalog.set_fit(Design { model: "A", kind: "screen" }, "B", true)
  catalog.set_fit(Design { model: "B", kind: "screen" }, "A", true)
  shop.set_catalog(catalog)
  for line in lines { add_with_faults(edit shop, line, line[..1].upper_ascii()) }
  shop
}

// The line is the machine's tag, and then the kinds of its bad parts.
fn add_with_faults(edit shop: Workshop, line: Str, model: Str) {
  words = line.words().list()
  shop.add_machine(words[0], model)
  for kind in words[1..] { shop.set_condition(part_in(shop, words[0], kind), :bad) }
}

pub const sample_file: [u8] = embed "../sample/cart.json"

pub fn sample_cart() -> Workshop { record.decode(sample_file) }

// Builds a cart of Dell 3100s from lines such as "CB-2 keyboard screen", which name the bad parts.
pub fn dells(machines: [Str]) -> Workshop {
  var shop = Workshop.new()
  shop.change_catalog((edit models) => models.add_model("Dell 3100", Model.new(typical_slots)))
  for line in machines { add_with_faults(edit shop, line, "Dell 3100") }
  shop
}

pub fn four_dells() -> Workshop {
  dells(["A battery screen", "B board", "C board", "D keyboard"])
}

// B mends both A and D, in 6 moves and 55 min.
pub fn four_dells_planned() -> Workshop {
  var shop = four_dells()
  for (kind, to) in [("battery", "A"), ("screen", "A"), ("keyboard", "D")] {
    send_part(edit shop, kind, "B", to)
  }

  shop
}

pub fn on_tray(shop: Workshop) -> List<Text> {
  shop.bin_contents("Tray", :today).map(id => {
    part = shop.part(id)
    "{part.condition.name} {part.design.kind}"
  })
}

// Returns the part that's there today.
pub fn part_in(shop: Workshop, machine: Str, kind: Str) -> PartId {
  shop.occupant(machine, kind, :today) else panic("{machine} has no {kind}")
}

pub fn slot_of(machine: Str, kind: Str) -> Place { :slot(Spot { machine, kind }) }

// Plans for one machine's part to go into another.
pub fn send_part(edit shop: Workshop, kind: Str, from: Str, to: Str) {
  shop.plan_move(part_in(shop, from, kind), slot_of(to, kind))
}

pub fn swap_parts(edit shop: Workshop, kind: Str, one: Str, other: Str) {
  send_part(edit shop, kind, one, other)
  send_part(edit shop, kind, other, one)
}

// Builds a cart with bad and missing parts, a spare or two and some moves already planned. Besides
// the usual sharing, A's keyboard fits C, and C's screen fits A, and neither fits the other way.
pub fn random_cart(seed: Int, machines: Size) -> Workshop {
  var rng = random.new(u64(seed)), shop = cart([])
  shop.change_catalog((edit models) => {
    models.set_fit(Design { model: "A", kind: "keyboard" }, "C", true)
    models.set_fit(Design { model: "C", kind: "screen" }, "A", true)
  })

  for number in 0..machines {
    tag = "m{number}"
    shop.add_machine(tag, ["A", "A", "A", "B", "C"][rng.below(5)])
    for slot in typical_slots {
      match rng.below(16) {
        0 => shop.remove_part(part_in(shop, tag, slot.kind))
        1..=3 => shop.set_condition(part_in(shop, tag, slot.kind), :bad)
        else => {}
      }
    }
  }

  designs = shop.catalog.designs()
  for _ in 0..rng.below(3) {
    _ = shop.add_part(
      Part { design: designs[rng.below(designs.size)], condition: :good },
      :bin("Spares"),
    )
  }

  for _ in 0..rng.below(3) {
    ids = shop.parts.keys()
    id = ids[rng.below(ids.size)]
    design = copy shop.part(id).design
    target = slot_of("m{rng.below(machines)}", design.kind)
    shop.plan_move(id, if shop.takes(target, design) { target } else { :bin("Spares") })
  }

  shop
}

// Sends bad parts to other machines, so that a repair there lets them stay where they are.
pub fn with_bad_parts_moved(seed: Size) -> Workshop {
  var shop = random_cart(seed, 5), rng = random.new(u64(seed) + 3)
  for id, part in copy shop.parts {
    target = slot_of("m{rng.below(5)}", part.design.kind)
    if part.condition is :bad and shop.takes(target, part.design) { shop.plan_move(id, target) }
  }

  shop
}

// Compares the workshops themselves, and not their records, which might both leave something out.
// Only the parts' ids may differ.
pub fn expect_same(found: Workshop, wanted: Workshop) {
  expect found.catalog.models.entry_list() == wanted.catalog.models.entry_list()
  expect found.catalog.listings == wanted.catalog.listings
  expect found.machines.entry_list() == wanted.machines.entry_list()
  expect found.bins.keys() == wanted.bins.keys()
  expect inventory(found) == inventory(wanted)
}

// Counts the parts by what they are, where they are today, where the plan puts them and whether
// that's a push.
pub fn inventory(shop: Workshop) -> Map<(Part, Place, Place, Bool), Int> {
  var counts = Map<(Part, Place, Place, Bool), Int>()
  for id, part in shop.parts {
    counts.increment((part, shop.place(id, :today), shop.place(id, :planned), shop.pushed.has(id)))
  }

  counts
}
