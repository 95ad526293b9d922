import ./helpers { cart, part_in, slot_of }

fn good(name: Str, kind: Str) -> Part {
  Part { design: Design { model: name, kind }, condition: :good }
}

test "a machine is whole when no part is bad or missing" {
  var shop = cart(["a1", "a2 screen board"])
  shop.add_empty_machine("a3", "A")
  expect shop.is_whole("a1", :today) and shop.count_whole(:today) == 1
  expect shop.faults("a2", :today) == ["board", "screen"]
  expect shop.faults("a3", :today).size == 6
}

test "a machine needs a tag of its own and a known model" {
  var shop = cart(["a1"])
  expect shop.add_machine("a1", "B") fails :taken("a1")
  expect shop.add_machine("z1", "Z") fails :unknown("Z")
  expect shop.add_bin(spares) fails :taken(_)
}

test "a part is recorded only in a bin, or in an empty slot that it fits" {
  var shop = cart([])
  shop.add_empty_machine("a1", "A")
  screen = slot_of("a1", "screen")
  expect shop.add_part(good("C", "screen"), screen) fails :misfit(_, _)
  expect shop.add_part(good("A", "board"), screen) fails :misfit(_, _)
  expect shop.add_part(good("A", "board"), :bin("Attic")) fails :misfit(_, _)
  expect shop.add_part(good("A", "fan"), :bin(spares)) fails :unknown("A fan")

  id = shop.add_part(good("B", "screen"), screen)
  expect part_in(shop, "a1", "screen") == id
  expect shop.add_part(good("A", "screen"), screen) fails :occupied(_, _)
}

test "the catalog can't drop what's in use" {
  var shop = cart(["a1"])
  shop.add_empty_machine("b1", "B")
  _ = shop.add_part(good("A", "screen"), slot_of("b1", "screen"))
  _ = shop.add_part(good("C", "board"), :bin(spares))

  var unlisted = shop.catalog, no_b = shop.catalog, no_c = shop.catalog
  unlisted.set_fit(Design { model: "A", kind: "screen" }, "B", false)
  no_b.remove_model("B")
  no_c.remove_model("C")
  expect shop.set_catalog(unlisted) fails :in_use("A screen", "b1")
  expect shop.set_catalog(no_b) fails :in_use("B", "b1")
  expect shop.set_catalog(no_c) fails :in_use("C board", "the Spares bin")
}
