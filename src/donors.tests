import ./catalog { Design }
import ./helpers { cart, part_in, random_cart, send_part, slot_of, with_bad_parts_moved }
import ./history { used_cart }
import ./opening { plan_minutes }
import ./workshop { Part }

fn offers(shop: Workshop, machine: Str, kind: Str) -> List<Text> {
  candidates(shop, Spot { machine, kind }).map(candidate => {
    "{shop.place(candidate.part, :today)} {candidate.extra_minutes}"
  })
}

test "only good parts that fit are offered, and none from a working machine" {
  shop = cart(["a1 screen", "a2", "a3 screen board", "b1 board", "c1 board"])
  expect offers(shop, "a1", "screen") == ["b1 20"]
}

test "a machine that the plan mends isn't a donor, and nor is one that the plan breaks" {
  var shop = cart(["a1 screen", "a2 board", "a3"])
  send_part(edit shop, "board", "a3", "a2")
  expect offers(shop, "a1", "screen").is_empty()
}

test "a part that's promised elsewhere isn't offered again" {
  var shop = cart(["a1 screen board", "a2 screen board", "a3 board"])
  send_part(edit shop, "screen", "a3", "a2")
  expect offers(shop, "a1", "screen").is_empty()
}

test "a bin comes first, then a donor that's being opened anyway, and then the most broken" {
  var shop = cart(["a1 keyboard", "a2 screen", "a3 screen bezel", "a4 screen"])
  _ = shop.add_part(
    Part { design: Design { model: "A", kind: "keyboard" }, condition: :good },
    :bin("Spares"),
  )
  shop.plan_move(part_in(shop, "a4", "board"), :bin("Scrap"))
  expect offers(shop, "a1", "keyboard") == ["the Spares bin 16", "a4 20", "a3 28", "a2 28"]
}

test "the extra time that's quoted is what the plan then grows by" (seed: u16) {
  shop = each(random_cart(seed, 5), used_cart(seed, 5), with_bad_parts_moved(seed))
  for tag, _ in shop.machines {
    for kind in shop.faults(tag, :planned) {
      for candidate in candidates(shop, Spot { machine: tag, kind }) {
        var moved = copy shop
        moved.plan_move(candidate.part, slot_of(tag, kind))
        expect plan_minutes(moved) - plan_minutes(shop) == candidate.extra_minutes
      }
    }
  }
}
