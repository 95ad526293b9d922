import random
import ./helpers { cart, expect_same, part_in, send_part, slot_of }
import ./history { used_cart }
import ./interface/outline
import ./opening { Opening, plan_minutes }
import ./reader { follow, follow_only }
import ./record
import ./sheet

test "a machine is ticked off with those that it waits for, and not with those that wait for it" {
  var shop = cart(["a1", "a2", "a3", "a4", "a5"])
  for (from, to) in [("a1", "a2"), ("a2", "a3"), ("a3", "a4")] {
    send_part(edit shop, "screen", from, to)
  }

  (board, screen) = (part_in(shop, "a1", "board"), part_in(shop, "a3", "screen"))
  shop.plan_move(board, slot_of("a5", "board"))
  expect shop.with_donors("a3").keys().sorted() == ["a1", "a2", "a3"]

  shop.tick_off("a3")
  expect shop.bin_contents(tray, :today) == [board, screen]
  expect opening.openings(shop).map(work => work.machine) == ["a4", "a5"]
}

// A slow model, which goes through the parts until none adds a machine.
fn waited_for(shop: Workshop, machine: Text) -> Set<Text> {
  var found = Set.of([machine])
  for _ in 0..shop.machines.size {
    for id, _ in shop.parts {
      (:slot(from), :slot(to)) = (shop.place(id, :today), shop.place(id, :planned)) else continue
      if found.has(to.machine) { _ = found.add(from.machine) }
    }
  }

  found
}

fn check_machine_tick(before: Workshop, after: Workshop, machine: Text) {
  done = waited_for(before, machine)
  expect before.with_donors(machine) == done

  bench = follow_only(sheet.text(before), before, done)
  bench.check_record(after)
  expect plan_minutes(after) == plan_minutes(before) - bench.minutes.values().sum()
  for tag, _ in after.machines {
    left = Opening.new(after, tag)
    expect if done.has(tag) { left.handlings.is_empty() } else { left == Opening.new(before, tag) }
  }
}

test "of two parts in Tray that look alike, either may be the one that's fitted" {
  var shop = cart(["a1", "a2", "a3", "a4"])
  for (from, to) in [("a1", "a3"), ("a2", "a4")] {
    send_part(edit shop, "screen", from, to)
    shop.tick_off(from)
  }

  (before, tag) = (copy shop, each("a3", "a4"))
  shop.tick_off(tag)
  check_machine_tick(before, shop, tag)
}

fn check_bin_tick(before: Workshop, after: Workshop, name: Text) {
  for id, _ in before.parts {
    (from, to) = (before.place(id, :today), before.place(id, :planned))
    expect after.place(id, :today) == if from == :bin(name) and to is :bin(_) { to } else { from }
  }
}

type CartSize = Int where 2 <= it <= 8

test "in any order, each tick records what's on the bench, and the last leaves what d would" (
  seed: Size,
  machines: CartSize,
) {
  start = used_cart(seed, machines)
  var shop = copy start, holders = outline.holders(start), rng = random.new(u64(seed))
  rng.shuffle(edit holders)
  for holder in holders {
    before = copy shop
    match holder {
      :machine(tag) => {
        shop.tick_off(tag)
        check_machine_tick(before, shop, tag)
      }
      :bin(name) => {
        shop.tick_off_bin(name)
        check_bin_tick(before, shop, name)
      }
    }

    expect shop.planned == before.planned
    expect shop.moving_parts().all(id => shop.pushed.has(id) == before.pushed.has(id))
    _ = follow(sheet.text(shop), shop)
    if rng.below(3) == 0 {
      restarted = record.decode(record.encode(shop))
      expect_same(restarted, shop)
      shop = restarted
    }
  }

  var finished = copy start
  finished.finish_plan()
  expect_same(shop, finished)
}
