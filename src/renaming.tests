import ./helpers { cart, part_in, slot_of }
import ./typist { Typist, down, has_line }

fn planned_cart() -> Workshop {
  var shop = cart(["a1 screen", "b1 board"])
  shop.add_bin("Shelf")
  shop.plan_move(part_in(shop, "b1", "screen"), slot_of("a1", "screen"))
  shop.plan_move(part_in(shop, "b1", "bezel"), :bin("Shelf"))
  shop
}

test "a name changes everywhere, and nothing else does" {
  (subject, from) = each((Subject.machine, "a1"), (:bin, "Shelf"), (:model, "A"), (:kind, "bezel"))
  shop = planned_cart()
  renamed = Renaming { subject, from, to: "new" }.apply(shop)
  expect record.encode(renamed) == record.encode(shop).replace("\"{from}\"", "\"new\"")
}

test "a name that's taken, blank or built in is refused" {
  shop = planned_cart()
  expect Renaming { subject: :machine, from: "a1", to: "B1" }.apply(shop) fails :taken("b1")
  expect Renaming { subject: :bin, from: "Shelf", to: "Scrap" }.apply(shop) fails :taken("Scrap")
  expect Renaming { subject: :bin, from: "Scrap", to: "Junk" }.apply(shop) fails :built_in(_)
  expect Renaming { subject: :model, from: "A", to: "" }.apply(shop) fails :bad_name
  expect Renaming { subject: :kind, from: "bezel", to: "board" }.apply(shop) fails :taken("board")
}

test "r renames on both screens" {
  var user = Typist.new(cart(["a1"]))
  expect has_line(user.press("rA1\r"), "▸ A1 A works")
  expect has_line(user.press("2rDell\r"), "Dell (1 machine)")
  expect has_line(user.press("{down}rBase\r"), "battery 1 min base")
}
