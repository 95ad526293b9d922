import ./helpers { cart }
import ./typist { Typist, down, escape, has_line }

test "Space marks a part bad, and good again" {
  var user = Typist.new(cart(["a1"]))
  expect has_line(user.press("\r{down}{down} "), "▾ a1 A needs battery")
  expect has_line(user.press(" "), "▾ a1 A works")
}

test "x removes a part or a machine, u brings it back and U removes it again" {
  var user = Typist.new(cart(["a1", "a2"]))
  expect has_line(user.press("\r{down}x"), "bottom cover missing")
  expect not user.press("\rx").contains("a1")
  expect has_line(user.press("uu"), "▸ a1 A works")
  expect user.press("u").contains("nothing to undo")
  expect has_line(user.press("U"), "▸ a1 A needs bottom cover")
}

test "a refusal is shown until the next key, and changes nothing" {
  var user = Typist.new(cart([]))
  expect user.press("x").contains("The Spares bin has to stay") and user.state.revision == 0
  expect not user.press(down).contains("has to stay")
}

test "a new machine is unfolded and selected, ready for its faults" {
  var user = Typist.new(cart(["a1"]))
  expect has_line(user.press("ab\r CB-7 \r{down} "), "▾ CB-7 B needs bottom cover")
}

test "a tag that's refused stays, to be corrected" {
  var user = Typist.new(cart(["a1"]))
  expect user.press("a\rA1\r").contains("There's already one called a1.")
  expect has_line(user.press("0\r"), "▾ A10 A works")
}

test "Esc closes a dialog, and letters typed in one aren't shortcuts" {
  var user = Typist.new(cart(["a1"]))
  _ = user.press("{each("a", "b", "/")}xq")
  _ = user.press(escape)
  expect user.state.dialog is none and user.state.revision == 0 and not user.session.has_quit()
}

test "a spare part is recorded in a new bin" {
  var user = Typist.new(cart([]))
  screen = user.press("bShelf\rnb scr\r")
  expect has_line(screen, "▾ Shelf bin 1 part") and has_line(screen, "screen B good")
}

test "an empty slot is offered only the parts that fit it" {
  var user = Typist.new(cart(["a1"]))
  screen = user.press("\r{down.repeat(6)}xn")
  expect screen.contains("A screen")
    and screen.contains("B screen")
    and not screen.contains("C screen")
  expect has_line(user.press("{down}\r"), "screen B good")
}

test "/ finds a machine by part of its tag" {
  var user = Typist.new(cart(["a1", "a22", "b1"]))
  expect has_line(user.press("/A2\r"), "▾ a22 A works") and user.state.cart_row == 1
  expect user.press("/zz\r").contains("Find a machine")
}
