import ./helpers { cart, part_in, send_part }

fn minutes_on(shop: Workshop, machine: Str) -> Int { Opening.new(shop, machine).minutes() }

test "with no plan, nothing is opened" { expect openings(cart(["a1 screen", "a2"])).is_empty() }

test "covers are charged once, however many parts lie under them" {
  var shop = cart(["a1 keyboard board", "a2 screen"])
  send_part(edit shop, "keyboard", "a2", "a1")
  expect minutes_on(shop, "a1") == 2 * (3 + 1 + 4)
  expect minutes_on(shop, "a2") == 2 * (3 + 1) + 4

  send_part(edit shop, "board", "a2", "a1")
  expect minutes_on(shop, "a1") == 2 * (3 + 1 + 4 + 8)
  expect minutes_on(shop, "a2") == 2 * (3 + 1) + 4 + 8
  expect plan_minutes(shop) == 32 + 20
}

test "a later opening pays for its covers again" {
  var shop = cart(["a1"])
  shop.plan_move(part_in(shop, "a1", "keyboard"), :bin("Spares"))
  shop.finish_plan()
  shop.plan_move(part_in(shop, "a1", "board"), :bin("Spares"))
  expect plan_minutes(shop) == 2 * (3 + 1) + 8
}

test "a cover that's leaving anyway comes off once, and doesn't go back" {
  var shop = cart(["a1"])
  for kind in ["screen", "bezel"] { shop.plan_move(part_in(shop, "a1", kind), :bin("Spares")) }
  expect plan_minutes(shop) == 2 + 4
}

test "a missing cover is free, but what lay over it still comes off" {
  var shop = cart(["a1"])
  shop.remove_part(part_in(shop, "a1", "battery"))
  shop.plan_move(part_in(shop, "a1", "board"), :bin("Spares"))
  expect plan_minutes(shop) == 2 * 3 + 8
}
