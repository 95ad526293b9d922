import json
import random
import ../helpers { cart, four_dells_planned, on_tray, part_in, sample_cart, slot_of }
import ../history { used_cart }
import ../record
import ./typist { Typist, down, escape, has_line, moves_and_minutes, restart }

// Opens the menu of places for the first machine's screen.
fn moving_screen(shop: Workshop) -> Typist {
  var user = Typist.new(shop)
  _ = user.press("\r{down.repeat(6)}m")
  user
}

test "a part is offered the places that it fits, with the machines that it would finish first" {
  user = moving_screen(cart(["a1 board", "a2", "a3 screen battery", "b1 screen", "c1 screen"]))
  some(:menu(menu)) = user.state.dialog else panic("no menu")
  expect menu.choices.map(choice => "{choice.label}: {choice.detail}") == [
    "b1: becomes whole",
    "a3: still needs battery",
    "the Spares bin: ",
    "the Scrap bin: ",
    "the Tray bin: ",
    "a2: has a good screen already",
  ]
}

test "a move shows which machine becomes whole, and c cancels it" {
  var user = moving_screen(cart(["a1 board", "b1 screen"]))
  expect has_line(user.press("\r"), "▸ b1 B needs screen becomes whole, 12 min")
  expect has_line(user.press("c"), "▸ b1 B needs screen") and user.state.totals.moves == 0
}

test "the technician may take a part from a working machine, and sees what that does" {
  var user = moving_screen(cart(["a1", "b1 screen"]))
  expect has_line(user.press("\r"), "▾ a1 A works stops working, 8 min")
}

test "a part that's sent to the wrong machine and then to the right one doesn't break the first" {
  var user = moving_screen(cart(["a1 board", "a2", "a3 screen"]))
  screen = user.press("a2\rma3\r")
  expect has_line(screen, "▸ a2 A works") and screen.contains("→ 2 after 2 moves, 20 min")
}

test "if a part that was to move turns out to be missing, no machine is opened to take it" {
  var user = moving_screen(cart(["a1 board", "a2"]))
  expect has_line(user.press("a2\rx"), "▸ a2 A works") and user.state.totals.moves == 0
}

test "the Bench screen shows the instructions, and finishes or clears the plan" {
  var user = moving_screen(cart(["a1 board", "b1 screen"]))
  expect user.press("\r3").contains("Fit the screen from a1")
  (key, working) = each(("d", "1 of 2 work"), ("x", "0 of 2 work"))
  screen = user.press(key)
  expect screen.contains("No moves are planned.") and screen.contains(working)
}

test "s on a bad part lists its donors" {
  var user = Typist.new(cart(["a1 screen", "a2", "b1 board"]))
  screen = user.press("\r{down.repeat(6)}s")
  expect screen.contains("20 min more  needs board") and screen.count("min more") == 1
  expect has_line(user.press("\r"), "+ screen B good ← b1")
}

test "s says so if only a working machine has the part" {
  var user = Typist.new(cart(["a1 screen", "a2"]))
  expect user.press("\r{down.repeat(6)}s").contains("No bin or broken machine has a good screen")
}

test "s on a machine proposes all that it needs, and changes nothing until Enter" {
  var user = Typist.new(cart(["a1 screen keyboard", "a2 board", "a3"]))
  screen = user.press("s")
  expect screen.contains("1 more working machine for 48 min")
  expect screen.contains("a1: keyboard from a2, screen from a2")
  _ = user.press(escape)
  expect user.state.revision == 0
  expect user.press("s\r").contains("1 of 3 work → 2 after 4 moves, 48 min")
}

test "s on a machine says so if only some of what it needs can be spared" {
  var shop = sample_cart()
  for tag in ["LN-301", "LN-303"] { shop.set_condition(part_in(shop, tag, "board"), :bad) }
  var user = Typist.new(shop)
  screen = user.press("/LN-302\rs")
  expect has_line(screen, "The bins and the broken machines can't spare all that LN-302 needs.")
  expect user.state.dialog is none and moves_and_minutes(user) == (0, 0)
}

test "the cart can't change under a proposal, even if the keys come all at once" {
  var user = Typist.new(cart(["a1 screen", "a2 board", "a3"]))
  _ = user.press("{down}{down}x")
  screen = user.press("S{each("u", "U", "x", "3x")}\r")
  expect screen.contains("0 of 2 work → 1 after") and user.state.revision == 2
}

test "S plans the whole cart, and then has nothing to add" {
  var user = Typist.new(cart(["a1 screen", "a2 keyboard", "a3 board bezel", "c1 screen"]))
  expect user.press("S\r").contains("0 of 4 work → 2 after")
  expect user.press("S").contains("No more machines can be made whole")
}

// a1's battery is bad, and the others each have one to give.
fn four_laptops() -> Workshop { cart(["a1 battery", "a2 board", "a3 board", "a4 board"]) }

// Selects the machine's own battery, and presses the keys.
fn at_battery(edit user: Typist, tag: Str, keys: Str) {
  for pressed in ["/{tag}\r", down.repeat(2), keys] { _ = user.press(pressed) }
}

fn send_battery(edit user: Typist, from: Str, to: Str) { at_battery(edit user, from, "m{to}\r") }

test "changing the donor leaves the first one closed" {
  var user = Typist.new(four_laptops())
  send_battery(edit user, "a2", "a1")
  send_battery(edit user, "a3", "a1")
  expect moves_and_minutes(user) == (2, 15) and has_line(user.press(""), "▾ a2 A needs board")
  at_battery(edit user, "a3", "c")
  expect moves_and_minutes(user) == (0, 0)
}

test "a part from a shelf stays there if another takes its place in the plan" {
  var shop = four_laptops()
  shop.add_bin("Shelf")
  spare = shop.add_part(shop.part(part_in(shop, "a2", "battery")), :bin("Shelf"))
  shop.plan_move(spare, slot_of("a1", "battery"))
  var user = Typist.new(shop)
  send_battery(edit user, "a3", "a1")
  expect moves_and_minutes(user) == (2, 15)
    and user.state.shop.place(spare, :planned) == :bin("Shelf")
}

test "a first donor whose own slot is taken is pushed out, until that push is taken back" {
  var user = Typist.new(four_laptops())
  for (from, to) in [("a2", "a1"), ("a4", "a2"), ("a3", "a1")] { send_battery(edit user, from, to) }
  first = part_in(user.state.shop, "a2", "battery")
  expect moves_and_minutes(user) == (4, 30)
    and user.state.shop.place(first, :planned) == :bin("Spares")
  at_battery(edit user, "a4", "c")
  expect moves_and_minutes(user) == (2, 15) and not user.state.shop.is_moving(first)
}

test "a bad part that a suggestion replaces stays where it is, and the time that's quoted says so" {
  var user = Typist.new(cart(["a1 battery", "a2 battery board", "a3 board screen"]))
  send_battery(edit user, "a2", "a1")
  expect moves_and_minutes(user) == (2, 15)
  (keys, quote) = each(("", "1 more working machine for 0 min"), (down.repeat(2), " 0 min more"))
  for pressed in ["/a1\r", keys] { _ = user.press(pressed) }
  expect user.press("s").contains(quote)
  _ = user.press("\r")
  expect moves_and_minutes(user) == (2, 15)
  expect not user.state.shop.is_moving(part_in(user.state.shop, "a2", "battery"))
}

test "my own move to Scrap stands, whatever becomes of the part that was to replace it" {
  var user = Typist.new(four_laptops())
  send_battery(edit user, "a1", "Scrap")
  send_battery(edit user, "a2", "a1")
  if each(true, false) { restart(edit user) }
  (keys, totals) = each(("c", (1, 7)), ("x", (1, 7)), ("mSpares\r", (2, 14)))
  at_battery(edit user, "a2", keys)
  expect moves_and_minutes(user) == totals
  expect user.state.shop.place(part_in(user.state.shop, "a1", "battery"), :planned) == :bin("Scrap")
}

test "a part that was pushed out goes back, unless I've chosen its bin since" {
  var user = Typist.new(four_laptops())
  send_battery(edit user, "a2", "a1")
  restart(edit user)
  (keys, totals) =
    each(("", (0, 0)), ("mScrap\r", (1, 7)), ("mScrap\ru", (0, 0)), ("mScrap\ruU", (1, 7)))
  at_battery(edit user, "a1", keys)
  expect user.state.dialog is none
  if each(true, false) { restart(edit user) }
  at_battery(edit user, "a2", "c")
  expect moves_and_minutes(user) == totals
}

test "in a file that doesn't say, a move to Scrap is a push just if another part takes the slot" {
  was_replaced = each(true, false)
  var saved = record.Record.of(four_laptops())
  saved.machines[0].parts[1].move_to = :bin("Scrap")
  if was_replaced { saved.machines[1].parts[1].move_to = :machine("a1") }

  var user = Typist.new(record.decode(json.encode(saved)))
  if not was_replaced { send_battery(edit user, "a2", "a1") }
  at_battery(edit user, "a2", "c")
  expect moves_and_minutes(user) == if was_replaced { (0, 0) } else { (1, 7) }
}

test "c on a machine gives up on it, and its parts stay in Tray, to be suggested again" {
  var user = Typist.new(four_dells_planned())
  _ = user.press("/B\rt/A\rc")
  expect moves_and_minutes(user) == (2, 16)
  expect on_tray(user.state.shop) == ["good battery", "good keyboard", "good screen"]
  expect user.press("c").contains("No part is planned to go into A.") and user.state.revision == 2

  screen = user.press("s")
  expect screen.contains("1 more working machine for 20 min")
  expect screen.contains("A: battery from the Tray bin, screen from the Tray bin")
}

test "giving up leaves my own move to Scrap, and is one step to undo" {
  var user = Typist.new(four_dells_planned())
  send_battery(edit user, "A", "Scrap")
  _ = user.press("/B\rt")
  if each(true, false) { restart(edit user) }
  _ = user.press("/A\rc")
  expect moves_and_minutes(user) == (3, 23)
  _ = user.press("u")
  expect moves_and_minutes(user) == (6, 36)
}

test "clearing the plan leaves in Tray what's there" {
  var user = Typist.new(four_dells_planned())
  expect has_line(user.press("/B\rt3x1"), "▸ Tray bin 3 parts") and user.state.totals.moves == 0
}

test "giving up is canceling each move into the machine, in any order" (seed: Size) {
  shop = used_cart(seed, 4)
  var ids = shop.moving_parts(), rng = random.new(u64(seed))
  rng.shuffle(edit ids)
  for tag, _ in shop.machines {
    var given_up = copy shop, canceled = copy shop
    given_up.give_up(tag)
    for id in ids {
      if shop.place(id, :planned).holder() == :machine(tag) { canceled.cancel_move(id) }
    }

    expect given_up == canceled
  }
}
