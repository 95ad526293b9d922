import ./catalog { Design }
import ./helpers { cart, part_in, slot_of }
import ./workshop { Part }

test "an empty plan says so" { expect text(cart(["a1"])) == "No moves are planned.\n" }

test "a screen moves from one machine to another" {
  var shop = cart(["a1 screen", "b1 board"])
  shop.plan_move(part_in(shop, "b1", "screen"), slot_of("a1", "screen"))
  expect text(shop) == """
    BENCH INSTRUCTIONS
    2 machines to open, once each. 20 min of screwdriver time.
    Working machines: 0 today, 1 afterward.

    Open b1 (B), 8 min in all
      [ ] Take out the bezel and set it aside (2 min)
      [ ] Take out the screen and put it on the tray, marked for a1 (4 min)
      [ ] Put the bezel back (2 min)
      Close b1. It still needs: board, screen.

    Open a1 (A), 12 min in all
      [ ] Take out the bezel and set it aside (2 min)
      [ ] Take out the bad screen and put it in the Scrap bin (4 min)
      [ ] Fit the screen from b1, which is on the tray (4 min)
      [ ] Put the bezel back (2 min)
      Close a1. It should work now.

    """
}

test "a swap leaves one machine open, and breaking a working machine gets a warning" {
  var shop = cart(["a1 bezel", "a2"])
  shop.plan_move(part_in(shop, "a1", "bezel"), slot_of("a2", "bezel"))
  shop.plan_move(part_in(shop, "a2", "bezel"), slot_of("a1", "bezel"))
  expect text(shop) == """
    BENCH INSTRUCTIONS
    2 machines to open, once each. 8 min of screwdriver time.
    Working machines: 1 today, 1 afterward.
    Make room for 2 open machines.
    Warning: a2 works today, and won't afterward.

    Open a1 (A), 4 min in all
      [ ] Take out the bezel and put it on the tray, marked for a2 (2 min)
      Leave a1 open. It's waiting for parts.

    Open a2 (A), 4 min in all
      [ ] Take out the bezel and put it on the tray, marked for a1 (2 min)
      [ ] Fit the bezel from a1, which is on the tray (2 min)
      Close a2. It still needs: bezel.

    Go back to a1
      [ ] Fit the bezel from a2, which is on the tray (2 min)
      Close a1. It should work now.

    """
}

test "a part from a bin is named by its condition and model" {
  var shop = cart(["a1 screen"])
  design = Design { model: "B", kind: "screen" }
  spare = shop.add_part(Part { design, condition: :good }, :bin("Spares"))
  cracked = shop.add_part(Part { design, condition: :bad }, :bin("Spares"))
  shop.plan_move(spare, slot_of("a1", "screen"))
  shop.plan_move(cracked, :bin("Scrap"))
  expect lines(shop).has("  [ ] Fit a good B screen from the Spares bin (4 min)")
  expect lines(shop).has("  [ ] Move a bad B screen from the Spares bin to the Scrap bin")
}
