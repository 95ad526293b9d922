import random
import ../helpers { part_in, sample_cart, send_part, slot_of }
import ../model { Model, typical_slots }
import ../workshop { Part, Workshop }
import ./typist { Typist, down, has_line, listed, moves_and_minutes }

fn with_cb_10_and_cb_1() -> Typist {
  var user = Typist.new(sample_cart())
  _ = user.press("/CB-102\rrCB-10\r/CB-106\rrCB-1\r")
  user
}

test "a whole tag finds its own machine, and not one whose tag is longer" {
  var user = with_cb_10_and_cb_1()
  _ = user.press("/CB-1\r")
  expect user.state.cart_rows()[user.state.selection.cart_row] == :heading(:machine("CB-1"))
}

test "a whole tag sends a part to its own machine" {
  var user = with_cb_10_and_cb_1()
  _ = user.press("/CB-104\r{down.repeat(6)}mCB-1\r")
  shop = user.state.shop
  expect shop.place(part_in(shop, "CB-104", "screen"), :planned) == slot_of("CB-1", "screen")
}

test "a whole tag ticks off its own machine, and the other matches keep their order" {
  var user = with_cb_10_and_cb_1()
  _ = user.press("/CB-104\r{down.repeat(6)}mCB-1\ruS\r")
  expect user.state.totals.minutes == 135
  _ = user.press("3tcb-1")
  expect listed(user) == ["CB-1", "CB-10", "CB-103", "CB-104", "CB-105"]
  expect user.press("\r").contains("Ticked off CB-1.") and user.state.totals.minutes == 123
}

test "giving up on a machine is that machine's line, and can be undone and redone" {
  var user = Typist.new(sample_cart())
  _ = user.press("/CB-102\rrCB-1\r/CB-104\r{down.repeat(6)}mCB-1\r CB-1")
  expect listed(user) == ["Give up on CB-1", "CB-105", "CB-103"]
  expect has_line(user.press("\r"), "Gave up on CB-1. No part goes into it.")
  expect moves_and_minutes(user) == (0, 0)

  _ = user.press("u")
  expect moves_and_minutes(user) == (2, 20)
  expect has_line(user.press("U"), "Redone.") and moves_and_minutes(user) == (0, 0)
  expect has_line(user.press("U"), "There's nothing to redo.")
}

// Each of these is a machine, a bin and a model, in an order of the seed's. Most are part of
// another.
const nested_names: List<Text> = ["X", "x1", "X10", "ax1", "x1 é", "É", "bin", "screen"]

// Every screen fits every model, and each machine and bin has one to spare. The first machine is to
// get the second's, and the third has a bad one.
fn cart_of_nested_names(seed: Size) -> Workshop {
  var shop = Workshop.new(), names = copy nested_names, rng = random.new(u64(seed))
  rng.shuffle(edit names)
  screens = names.map(model => Design { model, kind: "screen" })
  shop.change_catalog((edit models) => {
    for name in names { models.add_model(name, Model.new(typical_slots)) }
    for screen in screens {
      for host in names.filter(name => name != screen.model) { models.set_fit(screen, host, true) }
    }
  })

  rng.shuffle(edit names)
  for at, name in names {
    shop.add_machine(name, screens[at].model)
    shop.set_condition(part_in(shop, name, "board"), :bad)
    shop.plan_move(part_in(shop, name, "bezel"), :bin("Scrap"))
    shop.add_bin(name)
    _ = shop.add_part(Part { design: screens[at], condition: :good }, :bin(name))
  }

  send_part(edit shop, "screen", names[1], names[0])
  shop.set_condition(part_in(shop, names[2], "screen"), :bad)
  shop
}

// Each menu that offers machines, bins or models, with the keys that open it in that cart.
table Opener   | start_row: Size | keys: Str {
  find         | 0               | "/"
  new_machine  | 0               | "a"
  correction   | 0               | "M"
  new_part     | 8               | "n"
  destinations | 0               | "\r↓↓↓↓↓↓m"
  donors       | 2               | "\r↓↓↓↓↓↓s"
  replacements | 1               | "\r↓↓↓↓↓↓ "
  ticks        | 0               | "3t"
  fits         | 0               | "2↓f"
}

// Works out what a line offers from what choosing it would do, and not from what it says.
fn offered(shop: Workshop, opener: Opener, action: Action) -> Text {
  match action {
    :go_to(holder) | :tick_off(holder) => holder.name()
    :add_machine(name) | :correct_model(_, name) | :give_up(name) => name
    :add_part(design, _) => design.model
    :move(_, place) if opener is :destinations => place.holder().name()
    :move(id, _) => shop.place(id, :today).holder().name()
    :toggle_fit(design, host, listed_for) => if design == listed_for { host } else { design.model }
    :toggle_cover(_, _) => panic("a cover isn't a machine, a bin or a model")
  }
}

test "in any menu, a whole name's lines come first and the rest keep their order" (
  seed: Size,
  opener: Opener,
  is_in_capitals: Bool,
) {
  shop = cart_of_nested_names(seed)
  name = nested_names[seed % nested_names.size]
  var user = Typist.new(shop)
  _ = user.press(down.repeat(opener.start_row) + opener.keys.replace("↓", down) + down)
  _ = user.press(if is_in_capitals { unicode.upper(name) } else { unicode.lower(name) })

  some(:menu(menu)) = user.state.dialog else panic("no menu is open")
  own = menu.choices.filter(choice => offered(shop, opener, choice.action) == name)
  others = menu.choices.filter(choice => {
    not own.has(choice) and unicode.lower(choice.label).contains(unicode.lower(name))
  })

  expect menu.matches().map(at => menu.choices[at]) == own + others and menu.selected == 0
}
