import ./helpers { part_in, sample_cart, slot_of }
import ./typist { Typist, down, listed }

fn with_cb_10_and_cb_1() -> Typist {
  var user = Typist.new(sample_cart())
  _ = user.press("/CB-102\rrCB-10\r/CB-106\rrCB-1\r")
  user
}

test "a whole tag finds its own machine, and not one whose tag is longer" {
  var user = with_cb_10_and_cb_1()
  _ = user.press("/CB-1\r")
  expect user.state.cart_rows()[user.state.cart_row] == :heading(:machine("CB-1"))
}

test "a whole tag sends a part to its own machine" {
  var user = with_cb_10_and_cb_1()
  _ = user.press("/CB-104\r{down.repeat(6)}mCB-1\r")
  shop = user.state.shop
  expect shop.place(part_in(shop, "CB-104", "screen"), :planned) == slot_of("CB-1", "screen")
}

test "a whole tag ticks off its own machine, and the other matches keep their order" {
  var user = with_cb_10_and_cb_1()
  _ = user.press("/CB-104\r{down.repeat(6)}mCB-1\ruS\r")
  expect user.state.totals.minutes == 135
  _ = user.press("3tcb-1")
  expect listed(user) == ["CB-1", "CB-10", "CB-103", "CB-104", "CB-105"]
  expect user.press("\r").contains("Ticked off CB-1.") and user.state.totals.minutes == 123
}
