import ./helpers { cart, four_dells_planned, on_tray }
import ./typist { Typist, choices, down, escape, has_line, moves_and_minutes }

test "Space marks a part bad, and good again" {
  var user = Typist.new(cart(["a1"]))
  expect has_line(user.press("\r{down}{down} "), "▾ a1 A needs battery")
  expect has_line(user.press(" "), "▾ a1 A works")
}

test "x removes a part or a machine, u brings it back and U removes it again" {
  var user = Typist.new(cart(["a1", "a2"]))
  expect has_line(user.press("\r{down}x"), "bottom cover missing")
  expect not user.press("\rx").contains("a1")
  expect has_line(user.press("uu"), "▸ a1 A works")
  expect user.press("u").contains("nothing to undo")
  expect has_line(user.press("U"), "▸ a1 A needs bottom cover")
}

test "a refusal is shown until the next key, and changes nothing" {
  var user = Typist.new(cart([]))
  expect user.press("x").contains("The Spares bin has to stay") and user.state.revision == 0
  expect not user.press(down).contains("has to stay")
}

test "a new machine is unfolded and selected, ready for its faults" {
  var user = Typist.new(cart(["a1"]))
  expect has_line(user.press("ab\r CB-7 \r{down} "), "▾ CB-7 B needs bottom cover")
}

test "a tag that's refused stays, to be corrected" {
  var user = Typist.new(cart(["a1"]))
  expect user.press("a\rA1\r").contains("There's already one called a1.")
  expect has_line(user.press("0\r"), "▾ A10 A works")
}

test "Esc closes a dialog, and letters typed in one aren't shortcuts" {
  var user = Typist.new(cart(["a1"]))
  _ = user.press("{each("a", "b", "/")}xq")
  _ = user.press(escape)
  expect user.state.dialog is none and user.state.revision == 0 and not user.session.has_quit()
}

test "a spare part is recorded in a new bin" {
  var user = Typist.new(cart([]))
  screen = user.press("bShelf\rnb scr\r")
  expect has_line(screen, "▾ Shelf bin 1 part") and has_line(screen, "screen B good")
}

test "an empty slot is offered only the parts that fit it" {
  var user = Typist.new(cart(["a1"]))
  screen = user.press("\r{down.repeat(6)}xn")
  expect screen.contains("A screen")
    and screen.contains("B screen")
    and not screen.contains("C screen")
  expect has_line(user.press("{down}\r"), "screen B good")
}

test "/ finds a machine by part of its tag" {
  var user = Typist.new(cart(["a1", "a22", "b1"]))
  expect has_line(user.press("/A2\r"), "▾ a22 A works") and user.state.cart_row == 1
  expect user.press("/zz\r").contains("Find a machine")
}

test "a planned part that's marked bad, at either end of its move, is offered a way out" {
  var user = Typist.new(four_dells_planned())
  _ = user.press(each("/B\r{down.repeat(3)} ", "/D\r{down.repeat(4)} "))
  expect choices(user) == ["C 8 min more needs board", "Give up on D"]

  (keys, totals) = each(("\r", (6, 63)), ("{down}\r", (4, 35)), (escape, (6, 55)))
  _ = user.press(keys)
  expect user.state.dialog is none and moves_and_minutes(user) == totals
  expect user.state.shop.faults("B", :today) == ["keyboard", "board"]

  if keys != escape { _ = user.press("u") }
  expect moves_and_minutes(user) == (6, 55)
  expect user.state.shop.faults("B", :today) == ["keyboard", "board"]
  _ = user.press("u")
  expect user.state.shop.faults("B", :today) == ["board"]
}

test "a part that turns out bad in Tray stays there once it's replaced" {
  var user = Typist.new(four_dells_planned())
  _ = user.press("/B\rt/Tray\r{down}{down} ")
  expect choices(user) == ["C 12 min more needs board", "Give up on D"]
  _ = user.press("\r")
  expect moves_and_minutes(user) == (6, 48)
  _ = user.press("3d")
  expect on_tray(user.state.shop) == ["bad keyboard"]
}

test "with no other donor, the menu says so and only offers to give up" {
  var user = Typist.new(four_dells_planned())
  screen = user.press("/C\rx/B\r{down.repeat(3)} ")
  expect screen.contains("No bin or broken machine has a good keyboard to spare for D.")
  expect choices(user) == ["Give up on D"]
}

test "no menu opens for a part that stays, goes to a bin or is marked good" {
  var user = Typist.new(four_dells_planned())
  _ = user.press("/B\r{down}{each("", "mSpares\r", "{down}{down} ")}")
  _ = user.press(escape)
  revision = user.state.revision
  _ = user.press(" ")
  expect user.state.dialog is none and user.state.revision == revision + 1
}
