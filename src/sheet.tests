import random
import ./catalog { Design }
import ./helpers { cart, dells, random_cart, send_part, slot_of, swap_parts }
import ./history { used_cart }
import ./reader { follow }
import ./workshop { Part }

test "an empty plan says so" { expect text(cart(["a1"])) == "No moves are planned.\n" }

test "a screen moves from one machine to another" {
  var shop = cart(["a1 screen", "b1 board"])
  send_part(edit shop, "screen", "b1", "a1")
  expect text(shop) == """
    BENCH INSTRUCTIONS
    2 machines to open, once each. 20 min of screwdriver time.
    Working machines: 0 today, 1 afterward.

    Open b1 (B), 8 min in all
      [ ] Take out the bezel and set it aside (2 min)
      [ ] Take out the screen and put it on the tray, marked for a1 (4 min)
      [ ] Put the bezel back (2 min)
      Close b1. It still needs: board, screen.

    Open a1 (A), 12 min in all
      [ ] Take out the bezel and set it aside (2 min)
      [ ] Take out the bad screen and put it in the Scrap bin (4 min)
      [ ] Fit the screen from b1, which is on the tray (4 min)
      [ ] Put the bezel back (2 min)
      Close a1. It should work now.

    """
}

test "a swap leaves one machine open, and breaking a working machine gets a warning" {
  var shop = cart(["a1 bezel", "a2"])
  swap_parts(edit shop, "bezel", "a1", "a2")
  expect text(shop) == """
    BENCH INSTRUCTIONS
    2 machines to open, once each. 8 min of screwdriver time.
    Working machines: 1 today, 1 afterward.
    Make room for 2 open machines.
    Warning: a2 works today, and won't afterward.

    Open a1 (A), 4 min in all
      [ ] Take out the bad bezel and put it on the tray, marked for a2 (2 min)
      Leave a1 open. It's waiting for parts.

    Open a2 (A), 4 min in all
      [ ] Take out the bezel and put it on the tray, marked for a1 (2 min)
      [ ] Fit the bad bezel from a1, which is on the tray (2 min)
      Close a2. It still needs: bezel.

    Go back to a1
      [ ] Fit the bezel from a2, which is on the tray (2 min)
      Close a1. It should work now.

    """
}

test "a part from a bin is named by its condition and model" {
  var shop = cart(["a1 screen"])
  design = Design { model: "B", kind: "screen" }
  spare = shop.add_part(Part { design, condition: :good }, :bin("Spares"))
  cracked = shop.add_part(Part { design, condition: :bad }, :bin("Spares"))
  shop.plan_move(spare, slot_of("a1", "screen"))
  shop.plan_move(cracked, :bin("Scrap"))
  expect lines(shop).has("  [ ] Fit a good B screen from the Spares bin (4 min)")
  expect lines(shop).has("  [ ] Move a bad B screen from the Spares bin to the Scrap bin")
}

test "a machine that swaps with two others has its steps under its own heading" {
  var shop = dells(["CB-1 board", "CB-2 keyboard screen", "CB-3 board"])
  swap_parts(edit shop, "screen", "CB-1", "CB-2")
  swap_parts(edit shop, "keyboard", "CB-3", "CB-2")
  expect text(shop) == """
    BENCH INSTRUCTIONS
    3 machines to open, once each. 56 min of screwdriver time.
    Working machines: 0 today, 1 afterward.
    Make room for 2 open machines.

    Open CB-2 (Dell 3100), 28 min in all
      [ ] Take out the bottom cover and set it aside (3 min)
      [ ] Take out the battery and set it aside (1 min)
      [ ] Take out the bad keyboard and put it on the tray, marked for CB-3 (4 min)
      [ ] Take out the bezel and set it aside (2 min)
      [ ] Take out the bad screen and put it on the tray, marked for CB-1 (4 min)
      Leave CB-2 open. It's waiting for parts.

    Open CB-3 (Dell 3100), 16 min in all
      [ ] Take out the bottom cover and set it aside (3 min)
      [ ] Take out the battery and set it aside (1 min)
      [ ] Take out the keyboard and put it on the tray, marked for CB-2 (4 min)
      [ ] Fit the bad keyboard from CB-2, which is on the tray (4 min)
      [ ] Put the battery back (1 min)
      [ ] Put the bottom cover back (3 min)
      Close CB-3. It still needs: keyboard, board.

    Open CB-1 (Dell 3100), 12 min in all
      [ ] Take out the bezel and set it aside (2 min)
      [ ] Take out the screen and put it on the tray, marked for CB-2 (4 min)
      Leave CB-1 open. It's waiting for parts.

    Go back to CB-2
      [ ] Fit the screen from CB-1, which is on the tray (4 min)
      [ ] Put the bezel back (2 min)
      [ ] Fit the keyboard from CB-3, which is on the tray (4 min)
      [ ] Put the battery back (1 min)
      [ ] Put the bottom cover back (3 min)
      Close CB-2. It should work now.

    Go back to CB-1
      [ ] Fit the bad screen from CB-2, which is on the tray (4 min)
      [ ] Put the bezel back (2 min)
      Close CB-1. It still needs: board, screen.

    """
}

test "two swaps take the same time and mend the same machine, in whatever order they were added" {
  every_order = orders(["CB-1 board", "CB-2 keyboard screen", "CB-3 board"])
  var shop = dells(every_order[each(0..6)].map(line => line[..]))
  swap_parts(edit shop, "screen", "CB-1", "CB-2")
  swap_parts(edit shop, "keyboard", "CB-3", "CB-2")
  expect lines(shop)[1] == "3 machines to open, once each. 56 min of screwdriver time."
  expect lines(shop)[2] == "Working machines: 0 today, 1 afterward."
  expect follow(text(shop), shop).minutes
    == Map.of_pairs([("CB-1", 12), ("CB-2", 28), ("CB-3", 16)])
}

test "one dead machine takes the bad parts of two others" {
  var shop = dells(["CB-1 screen", "CB-2 board", "CB-3 keyboard"])
  swap_parts(edit shop, "screen", "CB-1", "CB-2")
  swap_parts(edit shop, "keyboard", "CB-3", "CB-2")
  done = follow(text(shop), shop)
  expect done.minutes.values().sum() == 56
  expect done.faults("CB-1").is_empty() and done.faults("CB-3").is_empty()
  expect lines(shop).has("  Close CB-2. It still needs: keyboard, board, screen.")
}

test "a machine swaps with three others" {
  var shop = dells(["CB-1 board", "CB-2 battery keyboard screen", "CB-3 board", "CB-4 board"])
  for (kind, other) in [("screen", "CB-1"), ("keyboard", "CB-3"), ("battery", "CB-4")] {
    swap_parts(edit shop, kind, "CB-2", other)
  }

  done = follow(text(shop), shop)
  expect lines(shop)[1] == "4 machines to open, once each. 64 min of screwdriver time."
  expect done.minutes == Map.of_pairs([("CB-1", 12), ("CB-2", 28), ("CB-3", 16), ("CB-4", 8)])
  expect shop.machines.keys().filter(tag => done.faults(tag).is_empty()) == ["CB-2"]
}

test "a single swap needs room for two machines, and one return" {
  var shop = dells(["CB-1 board", "CB-2 screen"])
  swap_parts(edit shop, "screen", "CB-1", "CB-2")
  expect follow(text(shop), shop).minutes.values().sum() == 24
  expect lines(shop).has("Make room for 2 open machines.")
  expect text(shop).count("  Leave ") == 1 and text(shop).count("Go back to ") == 1
}

test "with the bad parts going to Scrap, no machine is left open" {
  var shop = dells(["CB-1 board", "CB-2 keyboard screen", "CB-3 board"])
  send_part(edit shop, "screen", "CB-1", "CB-2")
  send_part(edit shop, "keyboard", "CB-3", "CB-2")
  done = follow(text(shop), shop)
  expect done.minutes.keys() == ["CB-3", "CB-1", "CB-2"] and done.minutes.values().sum() == 48
  expect not text(shop).contains(each("Make room", "Leave", "Go back to"))
}

// Makes moves by hand: to a bin, to another machine, or most often a swap, since those make
// circles.
fn random_plan(seed: Size, machines: Size) -> Workshop {
  var shop = random_cart(seed, machines), rng = random.new(u64(seed) + 1)
  ids = shop.parts.keys()
  for _ in 0..rng.below(3 * machines) {
    id = ids[rng.below(ids.size)]
    design = copy shop.part(id).design
    source = copy shop.place(id, :planned)
    target = slot_of("m{rng.below(machines)}", design.kind)
    if not shop.takes(target, design) {
      shop.plan_move(id, :bin(["Spares", "Scrap"][rng.below(2)]))
      continue
    }

    pushed = shop.planned.occupant(target)
    shop.plan_move(id, target)
    if rng.below(4) > 0 and pushed is some(other) and shop.takes(source, shop.part(other).design) {
      shop.plan_move(other, source)
    }
  }

  shop
}

type CartSize = Int where 2 <= it <= 30

test "the sheet of any plan can be followed as it's printed" (seed: Size, machines: CartSize) {
  shop = random_plan(seed, machines)
  _ = follow(text(shop), shop)
}

test "the sheet can be followed whatever the models' slots, times and covers" (seed: Size) {
  shop = used_cart(seed, 5)
  _ = follow(text(shop), shop)
}

// Returns every order of the items.
fn orders(items: [Text]) -> List<List<Text>> {
  if items.is_empty() { return [[]] }
  items.flat_map(first => orders(items.filter(item => item != first)).map(rest => [first] + rest))
}

test "the sheet can be followed, however four machines trade their screens and keyboards" {
  unplanned = cart(["a1 board", "a2 keyboard screen", "a3 screen", "a4"])
  tags = unplanned.machines.keys()
  for screens in orders(tags) {
    for keyboards in orders(tags) {
      var shop = copy unplanned
      for at, tag in tags {
        send_part(edit shop, "screen", screens[at], tag)
        send_part(edit shop, "keyboard", keyboards[at], tag)
      }

      _ = follow(text(shop), shop)
    }
  }
}
