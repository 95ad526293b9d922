import ../helpers { cart, part_in, send_part }
import ./typist { Typist, down, has_line, left, right }

test "the outline shows what works, and what each broken machine needs" {
  var user = Typist.new(cart(["a1", "b1 screen board"]))
  screen = user.press("")
  expect has_line(screen, "▸ a1 A works") and has_line(screen, "▸ b1 B needs board, screen")
  expect has_line(screen, "▸ Spares bin 0 parts") and screen.contains("1 of 2 work")
}

test "a machine unfolds into its parts, and folds from any of them" {
  var shop = cart(["a1 screen"])
  shop.remove_part(part_in(shop, "a1", "battery"))
  var user = Typist.new(shop)
  screen = user.press(each("\r", right))
  expect has_line(screen, "screen A bad") and has_line(screen, "battery missing")
  expect not user.press("{down}{down}{left}").contains("bezel")
    and user.state.selection.cart_row == 0
}

test "a planned move shows at both ends, with the machine that becomes whole" {
  var shop = cart(["a1 screen", "b1 board"])
  send_part(edit shop, "screen", "b1", "a1")
  var user = Typist.new(shop)
  screen = user.press("{down}\r{typist.up}\r")
  expect has_line(screen, "▾ a1 A needs screen becomes whole, 12 min")
  expect has_line(screen, "screen A bad → the Scrap bin")
    and has_line(screen, "+ screen B good ← b1")
  expect has_line(screen, "screen B good → a1")
  expect screen.contains("0 of 2 work → 1 after 2 moves, 20 min")
}

test "the selection stays on a part that's moved to a machine above it" {
  var user = Typist.new(cart(["a1 screen", "a2 board"]))
  _ = user.press("\r{down.repeat(7)}\r{down.repeat(6)}m\r")
  _ = user.press(" ")
  expect user.state.shop.faults("a2", :today) == ["board", "screen"]
}

test "the selection stays at a slot whose new part is canceled" {
  var shop = cart(["a1 screen", "a2 board"])
  send_part(edit shop, "screen", "a2", "a1")
  var user = Typist.new(shop)
  _ = user.press("\r{down.repeat(7)}c")
  expect has_line(user.press("x"), "screen missing") and user.state.shop.machines.size == 2
}
