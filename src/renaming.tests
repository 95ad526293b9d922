import ./helpers { cart, part_in, send_part }
import ./history { used_cart }
import ./naming { design_named, names_to_change, part_named }
import ./record

fn planned_cart() -> Workshop {
  var shop = cart(["a1 screen", "b1 board"])
  shop.add_bin("Shelf")
  send_part(edit shop, "screen", "b1", "a1")
  shop.plan_move(part_in(shop, "b1", "bezel"), :bin("Shelf"))
  shop
}

test "a name changes everywhere, and nothing else does" {
  (subject, from) = each((Subject.machine, "a1"), (:bin, "Shelf"), (:model, "A"), (:kind, "bezel"))
  shop = planned_cart()
  renamed = Renaming { subject, from, to: "new" }.apply(shop)
  expect record.encode(renamed) == record.encode(shop).replace("\"{from}\"", "\"new\"")
}

// Lists all that a workshop holds, without going through its record. Each name is shown by `named`.
fn facts(shop: Workshop, named: fn(Subject, Str) -> Text) -> List<Text> {
  var facts = shop.bins.keys().map(name => "bin {named(:bin, name)}")
  for tag, name in shop.machines {
    facts.push("{named(:machine, tag)} is a {named(:model, name)}")
  }

  for name, model in shop.catalog.models {
    slots = model.slots.map(slot => {
      (named(:kind, slot.kind), slot.minutes, slot.under.map(cover => named(:kind, cover)))
    })

    facts.push("{named(:model, name)} has {slots}")
  }

  for listing in shop.catalog.listings {
    facts.push("{design_named(listing.design, named)} fits {named(:model, listing.model)}")
  }

  for id, _ in shop.parts { facts.push(part_named(shop, id, named)) }

  facts.sorted()
}

// A machine, a bin and a model may share a name in these carts, and only one of them may change.
test "renaming anything keeps every part and planned move" (seed: Size, subject: Subject) {
  shop = used_cart(seed, 3)
  for from in names_to_change(shop, subject) {
    renamed = Renaming { subject, from, to: "new" }.apply(shop)
    expect facts(renamed, (_, name) => name)
      == facts(shop, (what, name) => if what == subject and name == from { "new" } else { name })
  }
}

test "a name that's taken, blank or built in is refused" {
  shop = planned_cart()
  expect Renaming { subject: :machine, from: "a1", to: "B1" }.apply(shop) fails :taken("b1")
  expect Renaming { subject: :bin, from: "Shelf", to: "Scrap" }.apply(shop) fails :taken("Scrap")
  expect Renaming { subject: :bin, from: "Scrap", to: "Junk" }.apply(shop) fails :built_in(_)
  expect Renaming { subject: :bin, from: "Shelf", to: "tray" }.apply(shop) fails :taken("Tray")
  expect Renaming { subject: :bin, from: "Tray", to: "Dish" }.apply(shop) fails :built_in(_)
  expect Renaming { subject: :model, from: "A", to: "" }.apply(shop) fails :bad_name
  expect Renaming { subject: :kind, from: "bezel", to: "board" }.apply(shop) fails :taken("board")
}
