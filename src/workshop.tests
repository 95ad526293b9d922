import ./helpers { cart, expect_same, part_in, send_part, slot_of }
import ./history { used_cart }

fn good(name: Str, kind: Str) -> Part {
  Part { design: Design { model: name, kind }, condition: :good }
}

test "a machine is whole when no part is bad or missing" {
  var shop = cart(["a1", "a2 screen board"])
  shop.add_empty_machine("a3", "A")
  expect shop.is_whole("a1", :today) and shop.count_whole(:today) == 1
  expect shop.faults("a2", :today) == ["board", "screen"]
  expect shop.faults("a3", :today).size == 6
}

test "a machine needs a tag of its own and a known model" {
  var shop = cart(["a1"])
  expect shop.add_machine("a1", "B") fails :taken("a1")
  expect shop.add_machine("z1", "Z") fails :unknown("Z")
  expect shop.add_bin(each(spares, "tray")) fails :taken(_)
}

test "a name is taken in any case, until it's removed" {
  var shop = cart(["a1"])
  shop.add_bin("Shelf")
  expect shop.add_machine("A1", "A") fails :taken("a1")
  expect shop.add_bin("shelf") fails :taken("Shelf")
  expect shop.change_catalog((edit all) => all.add_model("b", Model.new([]))) fails :taken("B")

  shop.remove_machine("a1")
  shop.remove_bin("Shelf")
  shop.change_catalog((edit models) => models.remove_model("B"))
  shop.change_catalog((edit models) => models.add_model("b", Model.new([])))
  shop.add_machine("A1", "b")
  shop.add_bin("shelf")
  expect shop.machines.keys() == ["A1"] and shop.bins.has("shelf")
}

test "a part is recorded only in a bin, or in an empty slot that it fits" {
  var shop = cart([])
  shop.add_empty_machine("a1", "A")
  screen = slot_of("a1", "screen")
  expect shop.add_part(good("C", "screen"), screen) fails :misfit(_, _)
  expect shop.add_part(good("A", "board"), screen) fails :misfit(_, _)
  expect shop.add_part(good("A", "board"), :bin("Attic")) fails :misfit(_, _)
  expect shop.add_part(good("A", "fan"), :bin(spares)) fails :unknown("A fan")

  id = shop.add_part(good("B", "screen"), screen)
  expect part_in(shop, "a1", "screen") == id
  expect shop.add_part(good("A", "screen"), screen) fails :occupied(_, _)
}

test "the catalog can't drop what's in use" {
  var shop = cart(["a1"])
  shop.add_empty_machine("b1", "B")
  _ = shop.add_part(good("A", "screen"), slot_of("b1", "screen"))
  _ = shop.add_part(good("C", "board"), :bin(spares))

  var unlisted = shop.catalog, no_b = shop.catalog, no_c = shop.catalog
  unlisted.set_fit(Design { model: "A", kind: "screen" }, "B", false)
  no_b.remove_model("B")
  no_c.remove_model("C")
  expect shop.set_catalog(unlisted) fails :in_use("A screen", "b1")
  expect shop.set_catalog(no_b) fails :in_use("B", "b1")
  expect shop.set_catalog(no_c) fails :in_use("C board", "the Spares bin")
}

test "a move changes the plan and not today, and the part in the way goes to a bin" {
  var shop = cart(["a1 screen", "a2", "b1 board"])
  send_part(edit shop, "screen", "b1", "a1")
  expect shop.is_whole("a1", :planned) and not shop.is_whole("a1", :today)
  expect shop.faults("b1", :planned) == ["board", "screen"]
  expect shop.place(part_in(shop, "a1", "screen"), :planned) == :bin(scrap)

  send_part(edit shop, "bezel", "a1", "a2")
  expect shop.place(part_in(shop, "a2", "bezel"), :planned) == :bin(spares)
}

test "a part can't be moved into a model that isn't listed for it" {
  var shop = cart(["a1", "b1", "c1"])
  expect send_part(edit shop, "screen", "a1", "c1") fails :misfit(_, _)
  expect send_part(edit shop, "board", "a1", "b1") fails :misfit(_, _)
  expect shop.moving_parts().is_empty()
}

test "canceling a move leaves the part that it pushed out in place" {
  var shop = cart(["a1 screen", "a2 board"])
  send_part(edit shop, "screen", "a2", "a1")
  shop.cancel_move(part_in(shop, each("a1", "a2"), "screen"))
  expect shop.moving_parts().is_empty()
}

test "canceling a move doesn't take back the technician's own move to a shelf" {
  var shop = cart(["a1 screen", "a2 board"])
  shop.add_bin("Shelf")
  (cracked, donated) = (part_in(shop, "a1", "screen"), part_in(shop, "a2", "screen"))
  shop.plan_move(cracked, :bin("Shelf"))
  shop.plan_move(donated, slot_of("a1", "screen"))
  shop.cancel_move(donated)
  expect shop.moving_parts() == [cracked] and shop.place(cracked, :planned) == :bin("Shelf")
}

test "canceling one move of a circle cancels the circle" {
  var shop = cart(["a1", "a2", "a3"])
  for (from, to) in [("a1", "a2"), ("a2", "a3"), ("a3", "a1")] {
    send_part(edit shop, "screen", from, to)
  }

  expect shop.moving_parts().size == 3
  shop.cancel_move(part_in(shop, "a2", "screen"))
  expect shop.moving_parts().is_empty()
}

test "canceling a move in a chain cancels those behind it, and no others" {
  var shop = cart(["a1", "a2", "a3", "a4"])
  for (from, to) in [("a2", "a1"), ("a3", "a2"), ("a4", "a3")] {
    send_part(edit shop, "screen", from, to)
  }

  shop.cancel_move(part_in(shop, "a3", "screen"))
  expect shop.moving_parts() == [part_in(shop, "a1", "screen"), part_in(shop, "a2", "screen")]
  expect shop.faults("a2", :planned) == ["screen"]
}

test "a plan is finished or cleared as a whole" {
  var shop = cart(["a1 screen", "a2 board"])
  send_part(edit shop, "screen", "a2", "a1")
  is_finished = each(true, false)
  if is_finished { shop.finish_plan() } else { shop.clear_plan() }
  expect shop.moving_parts().is_empty() and shop.is_whole("a1", :today) == is_finished
}

test "a part can't be recorded in a slot that the plan fills" {
  var shop = cart(["a1"])
  shop.add_empty_machine("a2", "A")
  send_part(edit shop, "screen", "a1", "a2")
  expect shop.add_part(good("A", "screen"), slot_of("a2", "screen")) fails :in_plan("a2")
}

test "a machine is removed with its parts, unless the plan needs it" {
  var shop = cart(["a1 screen", "a2 board", "a3"])
  send_part(edit shop, "screen", "a2", "a1")
  expect shop.remove_machine(each("a1", "a2")) fails :in_plan(_)
  shop.remove_machine("a3")
  expect shop.machines.keys() == ["a1", "a2"] and shop.parts.size == 12
}

test "only an empty bin of one's own can be removed" {
  var shop = cart(["a1"])
  shop.add_bin("Shelf")
  screen = part_in(shop, "a1", "screen")
  shop.plan_move(screen, :bin("Shelf"))
  expect shop.remove_bin("Shelf") fails :in_plan(_)
  shop.finish_plan()
  expect shop.remove_bin("Shelf") fails :not_empty(_)
  shop.remove_part(screen)
  shop.remove_bin("Shelf")
  expect shop.remove_bin(each(spares, scrap, tray)) fails :built_in(_)
  expect shop.bins.keys() == [spares, scrap, tray]
}

test "a machine that works still works when its model gains or loses a slot" {
  var shop = cart(["a1", "b1"])
  shop.add_slot("A", Slot { kind: "fan", minutes: 2 })
  expect shop.count_whole(:today) == 2 and shop.parts.size == 13
  expect shop.add_slot("A", Slot { kind: "fan", minutes: 2 }) fails :taken("fan")
  shop.remove_slot(Design { model: "A", kind: "battery" })
  expect shop.count_whole(:today) == 2 and shop.parts.size == 12
}

test "a new slot changes no machine's faults, and removing it again undoes it" (seed: Size) {
  shop = used_cart(seed, 4)
  for name, _ in shop.catalog.models {
    var changed = copy shop
    changed.add_slot(name, Slot { kind: "antenna", minutes: 2 })
    for tag, _ in shop.machines {
      for stage in Stage.all { expect changed.faults(tag, stage) == shop.faults(tag, stage) }
    }

    changed.remove_slot(Design { model: name, kind: "antenna" })
    expect_same(changed, shop)
  }
}

test "removing a slot doesn't take a spare or another model's part with it" {
  var shop = cart(["a1", "b1"])
  send_part(edit shop, "screen", "a1", "b1")
  if each(true, false) { shop.finish_plan() }
  before = shop
  expect shop.remove_slot(Design { model: each("A", "B"), kind: "screen" }) fails :in_use(_, _)
  expect shop == before
}
