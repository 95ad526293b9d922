import ../helpers {
  cart, dells, expect_same, four_dells_planned, on_tray, part_in, sample_cart, send_part,
}
import ./typist { Typist, choices, down, escape, has_line, moves_and_minutes, restart }

test "Space marks a part bad, and good again" {
  var user = Typist.new(cart(["a1"]))
  expect has_line(user.press("\r{down}{down} "), "▾ a1 A needs battery")
  expect has_line(user.press(" "), "▾ a1 A works")
}

test "x removes a part or a machine, u brings it back and U removes it again" {
  var user = Typist.new(cart(["a1", "a2"]))
  expect has_line(user.press("\r{down}x"), "bottom cover missing")
  expect not user.press("\rx").contains("a1")
  expect has_line(user.press("uu"), "▸ a1 A works")
  expect user.press("u").contains("nothing to undo")
  expect has_line(user.press("U"), "▸ a1 A needs bottom cover")
}

test "a refusal is shown until the next key, and changes nothing" {
  var user = Typist.new(cart([]))
  expect user.press("x").contains("The Spares bin has to stay") and user.state.revision == 0
  expect not user.press(down).contains("has to stay")
}

test "a new machine is unfolded and selected, ready for its faults" {
  var user = Typist.new(cart(["a1"]))
  expect has_line(user.press("ab\r CB-7 \r{down} "), "▾ CB-7 B needs bottom cover")
}

test "a tag that's refused stays, to be corrected" {
  var user = Typist.new(cart(["a1"]))
  expect user.press("a\rA1\r").contains("There's already one called a1.")
  expect has_line(user.press("0\r"), "▾ A10 A works")
}

test "Esc closes a dialog, and letters typed in one aren't shortcuts" {
  var user = Typist.new(cart(["a1"]))
  _ = user.press("{each("a", "b", "/")}xq")
  _ = user.press(escape)
  expect user.state.dialog is none and user.state.revision == 0 and not user.session.has_quit()
}

test "a spare part is recorded in a new bin" {
  var user = Typist.new(cart([]))
  screen = user.press("bShelf\rnb scr\r")
  expect has_line(screen, "▾ Shelf bin 1 part") and has_line(screen, "screen B good")
}

test "an empty slot is offered only the parts that fit it" {
  var user = Typist.new(cart(["a1"]))
  screen = user.press("\r{down.repeat(6)}xn")
  expect screen.contains("A screen")
    and screen.contains("B screen")
    and not screen.contains("C screen")
  expect has_line(user.press("{down}\r"), "screen B good")
}

test "/ finds a machine by part of its tag" {
  var user = Typist.new(cart(["a1", "a22", "b1"]))
  expect has_line(user.press("/A2\r"), "▾ a22 A works") and user.state.selection.cart_row == 1
  expect user.press("/zz\r").contains("Find a machine")
}

test "a planned part that's marked bad, at either end of its move, is offered a way out" {
  var user = Typist.new(four_dells_planned())
  _ = user.press(each("/B\r{down.repeat(3)} ", "/D\r{down.repeat(4)} "))
  expect choices(user) == ["C 8 min more needs board", "Give up on D"]

  (keys, totals) = each(("\r", (6, 63)), ("{down}\r", (4, 35)), (escape, (6, 55)))
  _ = user.press(keys)
  expect user.state.dialog is none and moves_and_minutes(user) == totals
  expect user.state.shop.faults("B", :today) == ["keyboard", "board"]

  if keys != escape { _ = user.press("u") }
  expect moves_and_minutes(user) == (6, 55)
  expect user.state.shop.faults("B", :today) == ["keyboard", "board"]
  _ = user.press("u")
  expect user.state.shop.faults("B", :today) == ["board"]
}

test "a part that turns out bad in Tray stays there once it's replaced" {
  var user = Typist.new(four_dells_planned())
  _ = user.press("/B\rt/Tray\r{down}{down} ")
  expect choices(user) == ["C 12 min more needs board", "Give up on D"]
  _ = user.press("\r")
  expect moves_and_minutes(user) == (6, 48)
  _ = user.press("3d")
  expect on_tray(user.state.shop) == ["bad keyboard"]
}

test "with no other donor, the menu says so and only offers to give up" {
  var user = Typist.new(four_dells_planned())
  screen = user.press("/C\rx/B\r{down.repeat(3)} ")
  expect screen.contains("No bin or broken machine has a good keyboard to spare for D.")
  expect choices(user) == ["Give up on D"]
}

test "no menu opens for a part that stays, goes to a bin or is marked good" {
  var user = Typist.new(four_dells_planned())
  _ = user.press("/B\r{down}{each("", "mSpares\r", "{down}{down} ")}")
  _ = user.press(escape)
  revision = user.state.revision
  _ = user.press(" ")
  expect user.state.dialog is none and user.state.revision == revision + 1
}

// Returns the model of each part that's in the machine today, in the order of its slots.
fn part_models(user: Typist, tag: Str) -> List<Text> {
  shop = user.state.shop
  shop.model_of(tag).slots
    .filter_map(slot => shop.occupant(tag, slot.kind, :today))
    .map(id => shop.part(id).design.model)
}

fn sample_with_move(kind: Str, from: Str, to: Str) -> Typist {
  var shop = sample_cart()
  send_part(edit shop, kind, from, to)
  Typist.new(shop)
}

// Returns the screen's words, so that a message can be found however it's wrapped.
fn words(screen: Str) -> Text { screen.words().list().join(" ") }

test "M offers the other models, and the machine keeps its place, its faults and the selection" {
  var user = Typist.new(sample_cart())
  _ = user.press("{down}{down}M")
  expect choices(user) == ["HP 11 G8", "Lenovo 100e"]
  _ = user.press(escape)
  expect user.state.dialog is none and user.state.revision == 0

  expect has_line(user.press("M{down}\r"), "Corrected CB-103 to Lenovo 100e.")
  expect user.state.selection.cart_row == 2
  if each(false, true) { restart(edit user) }
  expect has_line(user.press("/CB-103\r"), "▾ CB-103 Lenovo 100e needs keyboard")
  expect user.state.shop.machines.keys() == sample_cart().machines.keys()
  expect part_models(user, "CB-103") == List.filled(6, "Lenovo 100e")
  _ = user.press("{down.repeat(4)}s")
  expect choices(user).sorted() == [
    "LN-301 55 min more needs screen",
    "LN-302 55 min more needs board, screen",
    "LN-303 55 min more needs battery",
  ]
}

test "a slot that the new model lacks goes with its part, and that's one step to undo" {
  var user = Typist.new(sample_cart())
  screen = user.press("{down}M\r")
  expect has_line(screen, "Corrected CB-102 to HP 11 G8. That model has no bottom cover.")
  expect has_line(screen, "▸ CB-102 HP 11 G8 needs screen")
  expect part_models(user, "CB-102") == List.filled(5, "HP 11 G8")
  expect has_line(screen, "▸ Spares bin 1 part") and has_line(screen, "▸ Scrap bin 0 parts")
  expect has_line(screen, "▸ Tray bin 0 parts")

  _ = user.press("u")
  expect_same(user.state.shop, sample_cart())
  expect has_line(user.press("U"), "▸ CB-102 HP 11 G8 needs screen")
}

test "a slot that only the new model has gets a good part, and an empty one stays empty" {
  var user = Typist.new(sample_cart())
  screen = user.press("/HP-202\rMDell\r{down.repeat(6)}")
  expect has_line(screen, "bottom cover Dell 3100 good") and has_line(screen, "battery missing")
  expect has_line(screen, "board Dell 3100 bad") and moves_and_minutes(user) == (0, 0)
}

test "a move into a corrected machine carries on, at the new model's times" {
  var user = sample_with_move("screen", "CB-104", "CB-102")
  expect moves_and_minutes(user) == (2, 20)
  screen = user.press("{down}MLenovo\r")
  expect has_line(screen, "▸ CB-102 Lenovo 100e needs screen becomes whole, 10 min")
  expect has_line(screen, "Corrected CB-102 to Lenovo 100e.") and moves_and_minutes(user) == (2, 18)
  expect user.state.sheet.has("Open CB-102 (Lenovo 100e), 10 min in all")
  _ = user.press("c")
  expect moves_and_minutes(user) == (0, 0)
}

test "a move out of a corrected machine carries on, with the new model's part" {
  var user = sample_with_move("screen", "HP-203", "CB-102")
  expect moves_and_minutes(user) == (2, 21)
  _ = user.press("/HP-203\rMDell\r")
  expect moves_and_minutes(user) == (2, 20)
  _ = user.press("t")
  expect user.state.sheet.has("  [ ] Fit a good Dell 3100 screen from the Tray bin (4 min)")
}

test "another model's part, and one that has left the machine, stay what they are" {
  var user = sample_with_move("screen", "CB-104", "HP-201")
  expect has_line(user.press("3d1/HP-201\rMLenovo\r"), "▾ HP-201 Lenovo 100e works")
  expect part_models(user, "HP-201") == List<Text>.filled(5, "Lenovo 100e") + ["Dell 3100"]
  expect has_line(user.press("/Scrap\r{down}"), "screen HP 11 G8 bad")
}

test "M says so if there's no other model" {
  var user = Typist.new(dells(["CB-1"]))
  expect has_line(user.press("M"), "There's no other model.")
  expect user.state.dialog is none and user.state.revision == 0
}

test "M does nothing on a part or a bin" {
  var user = Typist.new(cart(["a1"]))
  expect not user.press(each("\r{down}M", "{down}M")).contains("M model")
  expect user.state.dialog is none and user.state.revision == 0
}

test "the message names each move that's dropped, and u brings them back" {
  var shop = sample_cart()
  shop.plan_move(part_in(shop, "CB-103", "bottom cover"), :bin("Spares"))
  send_part(edit shop, "screen", "CB-103", "CB-102")
  send_part(edit shop, "keyboard", "CB-104", "CB-103")
  var user = Typist.new(shop)
  expect words(user.press("{down}{down}MHP\r")).contains(
    "Dropped 2 moves that can't be made now: bottom cover from CB-103 to the Spares bin, "
      + "keyboard from CB-104 to CB-103."
  )
  expect moves_and_minutes(user) == (2, 21)
  _ = user.press("u")
  expect_same(user.state.shop, shop)
}

test "a correction that's refused names the part in the way" {
  var user = sample_with_move("screen", "HP-203", "CB-102")
  expect words(user.press("3d1{down}MLenovo\r")).contains(
    "CB-102 isn't corrected, since the HP 11 G8 screen in it doesn't fit the Lenovo 100e."
  )
  expect user.state.revision == 1
}

fn screen_step(condition: Str, bin: Str) -> Text {
  "  [ ] Take out the {condition} screen and put it in the {bin} bin (4 min)"
}

test "a pushed-out part that's marked good goes to Spares, and is still a push" {
  var user = Typist.new(sample_cart())
  _ = user.press("/CB-102\r{down.repeat(6)}sSpares\r ")
  expect moves_and_minutes(user) == (2, 12) and user.state.sheet.has(screen_step("good", "Spares"))
  _ = user.press("u")
  expect user.state.sheet.has(screen_step("bad", "Scrap"))
  _ = user.press("U")
  expect user.state.sheet.has(screen_step("good", "Spares"))
  _ = user.press("{down}c")
  expect moves_and_minutes(user) == (0, 0)
}

test "a pushed-out part that's marked bad goes to Scrap, unless I chose its bin" {
  var user = sample_with_move("screen", "CB-104", "CB-103")
  (keys, bin) = each(("", "Scrap"), ("mSpares\r", "Spares"))
  _ = user.press("/CB-103\r{down.repeat(6)}{keys} ")
  if each(false, true) { restart(edit user) }
  expect moves_and_minutes(user) == (2, 20) and user.state.sheet.has(screen_step("bad", bin))
}
