import random
import ./helpers { cart, expect_same, part_in, send_part, slot_of, swap_parts }
import ./history { used_cart }
import ./reader { follow }
import ./record
import ./sheet

// Adds model D, which is A with no bezel or screen, and shares nothing.
fn with_model_d(take shop: Workshop) -> Workshop {
  shop.change_catalog((edit models) => models.add_model("D", Model.new(model.typical_slots[..4])))
  shop
}

test "a part of the old model is corrected wherever it came from, but not once it has left" {
  var shop = cart(["a1 screen", "a2 board"])
  (cracked, donated) = (part_in(shop, "a1", "screen"), part_in(shop, "a2", "screen"))
  send_part(edit shop, "screen", "a2", "a1")
  shop.finish_plan()
  shop.correct_model("a1", "C")
  expect shop.part(donated).design.model == "C" and shop.part(cracked).design.model == "A"
}

test "another model's part that wouldn't fit, or have a slot, stops the correction" {
  var shop = with_model_d(cart(["a1 screen", "b1 board"]))
  send_part(edit shop, "screen", "b1", "a1")
  shop.finish_plan()
  if each(false, true) { send_part(edit shop, "screen", "a1", "b1") }
  before = shop
  expect shop.correct_model("a1", each("C", "D")) fails :stranded("B screen", "a1", _)
  expect shop.correct_model("a1", "Z") fails :unknown("Z")
  expect shop == before
}

test "a move that no longer fits is dropped at either end, and what it pushed out stays" {
  var shop = with_model_d(cart(["a1 screen", "a2 board"]))
  send_part(edit shop, "screen", "a2", "a1")
  shop.correct_model(each("a1", "a2"), each("C", "D"))
  expect shop.moving_parts().is_empty()
}

test "my own move to a bin stands when the move that was to fill its slot is dropped" {
  var shop = cart(["a1 screen", "a2 board"])
  cracked = part_in(shop, "a1", "screen")
  shop.plan_move(cracked, :bin(scrap))
  send_part(edit shop, "screen", "a2", "a1")
  shop.correct_model("a1", "C")
  expect shop.moving_parts() == [cracked] and shop.pushed.is_empty()
}

test "the half of a trade that still fits carries on, and pushes the other part out" {
  var shop = cart(["a1 screen", "a2 board"])
  shop.change_catalog((edit all) => all.set_fit(Design { model: "A", kind: "screen" }, "C", true))
  swap_parts(edit shop, "screen", "a1", "a2")
  shop.correct_model("a1", "C")
  cracked = part_in(shop, "a1", "screen")
  expect shop.is_whole("a1", :planned)
  expect shop.place(cracked, :planned) == :bin(scrap) and shop.pushed.has(cracked)
}

test "a push carries on, to Scrap if its part has been marked bad since" {
  var shop = cart(["a1", "a2 board"])
  screen = part_in(shop, "a1", "screen")
  send_part(edit shop, "screen", "a2", "a1")
  shop.set_condition(screen, :bad)
  wanted = plainly_corrected(shop, "a1", "B")
  shop.correct_model("a1", "B")
  expect shop.place(screen, :planned) == :bin(scrap) and shop.pushed.has(screen)
  expect_same(shop, wanted)
}

// A slow model, from the ticket's words. It edits the saved record, forgets each push and each move
// that can't be made, and plans the rest afresh. A record with a misfit in it today is refused.
fn plainly_corrected(shop: Workshop, tag: Text, name: Text) -> Workshop {
  var saved = record.Record.of(shop)
  slots = (shop.catalog.models.get(name) else panic("there's no {name}")).slots
  for edit machine in saved.machines {
    if machine.tag != tag { continue }
    former = copy machine.model
    machine.model = name
    machine.parts.retain(part => part.model != former or slots.any(slot => slot.kind == part.kind))
    for edit part in machine.parts {
      if part.model == former { part.model = name }
    }

    for slot in slots {
      if shop.model_of(tag).has(slot.kind) { continue }
      machine.parts.push(record.PartRecord { kind: slot.kind, model: name, condition: :good })
    }
  }

  // A record's parts get their ids in the order that they're listed.
  listed = saved.machines.flat_map(one => one.parts) + saved.bins.flat_map(one => one.parts)
  for edit machine in saved.machines {
    for edit part in machine.parts { part.move_to = none }
  }

  for edit bin in saved.bins {
    for edit part in bin.parts { part.move_to = none }
  }

  var corrected = saved.to_workshop()
  for at, id in corrected.parts.keys() {
    place = (listed[at].move_to else continue).place_for(listed[at].kind)
    if listed[at].why is some(:chosen) and corrected.takes(place, corrected.part(id).design) {
      corrected.plan_move(id, place)
    }
  }

  corrected
}

// A used cart whose machines have also traded screens, and are to trade more. Few others hold
// another model's part, or have a chain of moves between models.
fn traded_cart(seed: Size) -> Workshop {
  var shop = used_cart(seed, 4), rng = random.new(u64(seed) + 5)
  tags = shop.machines.keys()
  for step in 0..rng.below(20) {
    (some(from), some(to)) = (rng.choice(tags), rng.choice(tags)) else break
    id = shop.occupant(from, "screen", :today) else continue
    target = slot_of(to, "screen")
    if shop.takes(target, shop.part(id).design) { shop.plan_move(id, target) }
    if step == 6 { shop.tick_off(to) }
  }

  shop
}

test "any correction matches the slow model, can be saved, and leaves a sheet to follow" (
  seed: Size,
  at: u8,
) {
  before = traded_cart(seed)
  tag = before.machines.keys().get(at % 4) else return
  for name, _ in before.catalog.models {
    var shop = copy before
    wanted = plainly_corrected(before, tag, name) catch _ {
      expect shop.correct_model(tag, name) fails :stranded(_, _, _)
      expect shop == before
      continue
    }

    shop.correct_model(tag, name)
    expect_same(shop, wanted)
    expect_same(record.decode(record.encode(shop)), shop)
    _ = follow(sheet.text(shop), shop)
  }
}

test "the carts that are drawn have each thing that a correction can meet" {
  var met = Map<Text, Int>()
  for seed in 0..40 {
    before = traded_cart(seed)
    for tag, _ in before.machines {
      for name, _ in before.catalog.models {
        var shop = copy before
        shop.correct_model(tag, name) catch _ { met.increment("refusal") }
        if before.parts.any((id, _) => not shop.parts.has(id)) { met.increment("lost part") }
        if shop.parts.any((id, _) => not before.parts.has(id)) { met.increment("new part") }
        if not before.pushed.has_all(shop.pushed) { met.increment("new push") }
        if not shop.pushed.has_all(before.pushed) { met.increment("push taken back") }
      }
    }
  }

  expect met.size == 5 and met.all((_, count) => count >= 10)
}
