import ./helpers { cart }
import ./typist { Typist, down, escape, has_line }

// Starts on the Models screen, at model A's part in this row.
fn at_row(shop: Workshop, row: Size) -> Typist {
  var user = Typist.new(shop)
  _ = user.press("2")
  _ = user.press(down.repeat(row))
  user
}

test "an empty workshop starts by asking for a model" {
  var user = Typist.new(Workshop.new())
  expect user.press("").contains("Start here")
  expect user.press("1a").contains("Add a model first")
  expect has_line(user.press("2aDell 3100\r"), "screen 4 min bezel")
  expect has_line(user.press("1a\rCB-1\r"), "▾ CB-1 Dell 3100 works")
}

test "a part is added, given a time and removed" {
  var user = at_row(cart(["a1"]), 0)
  expect has_line(user.press("nWebcam\rt3\r"), "webcam 3 min")
  expect user.state.shop.parts.size == 7
  expect not user.press("x").contains("webcam") and user.state.shop.parts.size == 6
}

test "a time has to be whole minutes in range" {
  var user = at_row(cart([]), 1)
  expect user.press("t{each("", "-1", "1000", "1.5")}\r").contains("Enter whole minutes")
  expect user.state.revision == 0
}

test "covers are ticked off a list, which refuses a loop" {
  var user = at_row(cart([]), 6)
  screen = user.press("c{down.repeat(4)}\r")
  expect screen.contains("[x] keyboard") and screen.contains("[x] bezel")
  expect user.press("\r").contains("[ ] keyboard")

  var other = at_row(cart([]), 1)
  expect other.press("cboard\r").contains("underneath itself") and other.state.revision == 0
}

test "a fit is listed one way at a time" {
  var user = at_row(cart([]), 4)
  screen = user.press("f\r")
  expect screen.contains("[x] A board fits B") and screen.contains("[ ] B board fits A")
  expect has_line(user.press(escape), "board 8 min battery B")
}

test "a model stays while it has machines" {
  var user = at_row(cart(["a1"]), 0)
  expect user.press("x").contains("The A is still used by a1.")
  expect not has_line(user.press("{down.repeat(7)}x"), "B (0 machines)")
  expect user.state.shop.catalog.models.keys() == ["A", "C"]
}
