// Workshops that have been in use for a while. Unlike `random_cart`'s, their models differ in their
// slots, times and covers, and their plans are long.
import random
import ./catalog { Design }
import ./helpers { random_cart }
import ./layout { PartId, Place, Spot }
import ./model { Minutes, Model, Slot, typical_slots }
import ./workshop { Part, Workshop }

// The weight is how often it's picked.
table Change     | weight: Size {
  move           | 12
  swap           | 4
  cancel         | 2
  mark           | 4
  add_part       | 4
  remove_part    | 1
  add_machine    | 2
  remove_machine | 1
  add_bin        | 1
  remove_bin     | 1
  add_model      | 1
  remove_model   | 1
  add_slot       | 2
  remove_slot    | 1
  set_minutes    | 3
  add_cover      | 3
  toggle_fit     | 4
  tick_off       | 1
  finish         | 1
}

// Starts with this many machines, and makes up to 60 changes of every sort.
pub fn used_cart(seed: Size, machines: Size) -> Workshop {
  var shop = random_cart(seed, machines), rng = random.new(u64(seed) + 2)
  changes = Change.all.flat_map(change => List.filled(change.weight, change))
  for _ in 0..rng.below(61) {
    if shop.parts.is_empty() { break }

    // As in the program, a change that's refused is dropped whole.
    var changed = shop
    make(edit changed, pick(changes, edit rng), edit rng) catch _ { continue }
    shop = changed
  }

  shop
}

fn pick<T: Copy>(items: [T], edit rng: random.Rng) -> T { items[rng.below(items.size)] }

// Some of these need escaping in a file, and "m1" is a machine's tag already.
const names: List<Text> = ["Shelf", "m1", "Écran 11\"", "a\\b", "A 2", "箱"]
const kinds: List<Text> = ["fan", "hinge", "caméra", "screen"]

fn make(edit shop: Workshop, change: Change, edit rng: random.Rng) {
  id = pick(shop.parts.keys(), edit rng)
  design = pick(shop.catalog.designs(), edit rng)
  model = pick(shop.catalog.models.keys(), edit rng)
  name = pick(names, edit rng)
  match change {
    :move => shop.plan_move(id, place_for(shop, shop.part(id).design, edit rng))
    :swap => {
      source = copy shop.place(id, :planned)
      target = place_for(shop, shop.part(id).design, edit rng)
      pushed = shop.planned.occupant(target) else return
      shop.plan_move(id, target)
      shop.plan_move(pushed, source)
    }
    :cancel => shop.cancel_move(shop.moving_parts().last() else id)
    :mark => shop.set_condition(id, pick([:good, :bad], edit rng))
    :add_part => for _ in 0..=rng.below(2) {
      _ = shop.add_part(
        Part { design, condition: pick([:good, :good, :bad], edit rng) },
        place_for(shop, design, edit rng),
      )
    }
    :remove_part => shop.remove_part(id)
    :add_machine => shop.add_machine(name, model)
    :remove_machine => shop.remove_machine(shop.machines.keys().last() else return)
    :add_bin => shop.add_bin(name)
    :remove_bin => shop.remove_bin(pick(shop.bins.keys(), edit rng))
    :add_model => shop.change_catalog((edit models) => {
      models.add_model(name, Model.new(typical_slots[..rng.below(typical_slots.size + 1)]))
    })
    :remove_model => shop.change_catalog((edit models) => models.remove_model(model))
    :add_slot => shop.add_slot(model, Slot { kind: pick(kinds, edit rng), minutes: 1 })
    :remove_slot => shop.remove_slot(design)
    :set_minutes => {
      minutes: Minutes = pick([0, 1, 7, 999], edit rng)
      change_slot(edit shop, design, slot => Slot { ..slot, minutes })
    }
    :add_cover => {
      cover = pick(shop.catalog.designs(), edit rng).kind
      change_slot(edit shop, design, slot => Slot { ..slot, under: slot.under + [cover] })
    }
    :toggle_fit => shop.change_catalog((edit models) => {
      if model != design.model {
        models.set_fit(design, model, not models.fits(design, model))
      }
    })
    :tick_off => shop.tick_off(rng.choice(shop.machines.keys()) else return)
    :finish => shop.finish_plan()
  }
}

fn place_for(shop: Workshop, design: Design, edit rng: random.Rng) -> Place {
  slots = shop.machines.map((tag, _) => Place.slot(Spot { machine: tag, kind: design.kind }))
  bins = shop.bins.keys().map(name => Place.bin(name))
  pick((slots + bins).filter(place => shop.takes(place, design)), edit rng)
}

fn change_slot(edit shop: Workshop, design: Design, change: fn(Slot) -> Slot) {
  shop.change_catalog((edit models) => models.change_model(design.model, found => {
    found.with_changed_slot(change(found.slot(design.kind) else panic("a design has a slot")))
  }))
}

test "the carts that are drawn have what the tests rely on" {
  shops = List.filled_by(40, seed => used_cart(seed, 5))
  expect shops.count(shop => shop.moving_parts().size >= 6) >= 15
  expect shops.count(shop => shop.bins.size > 3) >= 5
  expect shops.count(shop => shop.catalog.models.size > 3) >= 5
  expect shops.count(shop => shop.catalog.models.any((_, one) => one.slots != typical_slots)) >= 25
}
