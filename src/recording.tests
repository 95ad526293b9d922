import ./helpers { cart }
import ./typist { Typist, down, has_line }

test "Space marks a part bad, and good again" {
  var user = Typist.new(cart(["a1"]))
  expect has_line(user.press("\r{down}{down} "), "▾ a1 A needs battery")
  expect has_line(user.press(" "), "▾ a1 A works")
}

test "x removes a part or a machine, u brings it back and U removes it again" {
  var user = Typist.new(cart(["a1", "a2"]))
  expect has_line(user.press("\r{down}x"), "bottom cover missing")
  expect not user.press("\rx").contains("a1")
  expect has_line(user.press("uu"), "▸ a1 A works")
  expect user.press("u").contains("nothing to undo")
  expect has_line(user.press("U"), "▸ a1 A needs bottom cover")
}

test "a refusal is shown until the next key, and changes nothing" {
  var user = Typist.new(cart([]))
  expect user.press("x").contains("The Spares bin has to stay") and user.state.revision == 0
  expect not user.press(down).contains("has to stay")
}
