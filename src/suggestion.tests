import ./helpers { cart, part_in, random_cart, slot_of, with_bad_parts_moved }
import ./history { used_cart }
import ./model { Slot }
import ./opening { plan_minutes }

fn after_suggestion(shop: Workshop, wanted: [Text]) -> Workshop {
  var planned = shop
  plan_moves(edit planned, suggest(shop, wanted))
  planned
}

fn score(shop: Workshop) -> (Int, Int) { (shop.count_whole(:planned), plan_minutes(shop)) }

test "there's nothing to suggest for an empty cart, or without a broken donor" {
  expect suggest(cart([]), []).is_empty()
  expect suggest(cart(["a1 screen", "a2", "c1 board"]), ["a1", "a2", "c1"]).is_empty()
}

test "one donor that has everything beats two that are each opened for one part" {
  shop =
    cart(["a1 keyboard board", "a2 board screen bezel", "a3 keyboard screen bezel", "a4 screen"])
  expect suggest(shop, ["a1"]).map(move => "{shop.place(move.part, :today)}") == ["a4", "a4"]
}

test "of two machines that could mend each other, the quicker is mended" {
  shop = cart(["a1 board", "a2 bezel"])
  planned = after_suggestion(shop, ["a1", "a2"])
  expect planned.is_whole("a2", :planned) and score(planned) == (1, 6)
}

test "two slow repairs beat one quick one" {
  shop = cart(["a1 bezel", "a2 board screen", "a3 keyboard battery"])
  expect score(after_suggestion(shop, shop.machines.keys())).0 == 2
}

test "a suggestion leaves working machines alone, and finishes each machine that it starts" (
  seed: u16,
) {
  shop = random_cart(seed, 7)
  moves = suggest(shop, shop.machines.keys())
  var planned = copy shop
  plan_moves(edit planned, moves)
  for move in moves {
    expect planned.is_whole(move.to.machine, :planned)
    if shop.place(move.part, :today) is :slot(source) {
      expect not shop.is_whole(source.machine, :today)
    }
  }

  expect shop.machines.all(
    (tag, _) => planned.is_whole(tag, :planned) or not shop.is_whole(tag, :planned)
  )
}

test "on top of a long plan, a suggestion uses each free part once, and mends none of its donors" (
  seed: Size,
) {
  shop = used_cart(seed, 6)
  wanted = shop.machines.keys().first_items(each(2, 100)).map(tag => tag)
  moves = suggest(shop, wanted)
  var planned = copy shop
  plan_moves(edit planned, moves)
  for move in moves {
    expect not shop.is_moving(move.part) and planned.place(move.part, :planned) == :slot(move.to)
    expect wanted.has(move.to.machine) and planned.is_whole(move.to.machine, :planned)
    if shop.place(move.part, :today) is :slot(source) {
      expect not shop.is_whole(source.machine, :today)
      expect not shop.is_whole(source.machine, :planned)
      expect not moves.any(other => other.to.machine == source.machine)
    }
  }

  for id, part in shop.parts {
    if part.condition is :good and not moves.any(move => move.part == id) {
      expect planned.place(id, :planned) == shop.place(id, :planned)
    }
  }
}

fn move_of(shop: Workshop, kind: Str, from: Str, to: Str) -> Move {
  Move { part: part_in(shop, from, kind), to: Spot { machine: to, kind } }
}

test "the check passes fair repairs, and refuses each sort of unfair one" {
  var shop =
    cart(["a1 screen", "a2 screen", "a3 board", "a4 board", "a5", "a6 screen keyboard", "c1 board"])
  fair = move_of(shop, "screen", "a3", "a1")
  expect passes_check(shop, [fair, move_of(shop, "screen", "a4", "a2")])
  for (why, kind, from, to) in [
    ("a part twice", "screen", "a3", "a2"),
    ("a slot twice", "screen", "a4", "a1"),
    ("a working donor", "screen", "a5", "a2"),
    ("a bad part", "screen", "a6", "a2"),
    ("a misfit", "screen", "c1", "a2"),
    ("a slot that's fine", "bezel", "a4", "a1"),
    ("a donor that's mended", "board", "a2", "a3"),
    ("half a repair", "screen", "a4", "a6"),
  ] {
    expect (why, passes_check(shop, [fair, move_of(shop, kind, from, to)])) == (why, false)
  }

  shop.plan_move(fair.part, slot_of("a2", "screen"))
  expect not passes_check(shop, [fair])
}

// What follows tries every way to mend the wanted machines. It reads the workshop's records, and
// uses none of its rules.
type Shelves = Map<Spot, PartId>

fn plain_slots(shop: Workshop, machine: Text) -> [Slot] {
  name = shop.machines.get(machine) else panic("an unknown machine")
  (shop.catalog.models.get(name) else panic("an unknown model")).slots
}

fn plain_faults(shop: Workshop, shelves: Shelves, machine: Text) -> List<Spot> {
  plain_slots(shop, machine).map(slot => Spot { machine, kind: slot.kind }).filter(spot => {
    not (shelves.get(spot) is some(id) and shop.parts.get(id)?.condition is some(:good))
  })
}

fn is_emptied(shop: Workshop, after: Shelves, spot: Spot) -> Bool {
  shop.today.occupants.get(spot) != after.get(spot)
    or plain_slots(shop, spot.machine).any(inner => {
      inner.under.has(spot.kind) and is_emptied(shop, after, Spot { ..spot, kind: inner.kind })
    })
}

fn plain_minutes(shop: Workshop, after: Shelves) -> Int {
  var minutes = 0
  for machine, _ in shop.machines {
    for slot in plain_slots(shop, machine) {
      spot = Spot { machine, kind: slot.kind }
      if not is_emptied(shop, after, spot) { continue }
      if shop.today.occupants.has(spot) { minutes += slot.minutes }
      if after.has(spot) { minutes += slot.minutes }
    }
  }

  minutes
}

// A part that has lost the slot it was planned for stays in its machine, if there's room.
fn plain_settled(shop: Workshop, after: Shelves) -> Shelves {
  var settled = after
  for _, id in shop.planned.occupants {
    if not after.values().has(id)
        and shop.today.places.get(id) is some(:slot(home))
        and not after.has(home) {
      settled[home] = id
    }
  }

  settled
}

// Returns the least time in which `needs` can be met from `free`, or none if they can't.
fn plain_least(shop: Workshop, after: Shelves, needs: [Spot], free: [PartId]) -> Int? {
  need = needs.first() else return plain_minutes(shop, plain_settled(shop, after))
  free
    .filter_map(id => {
      design = (try shop.parts.get(id)).design
      host = try shop.machines.get(need.machine)
      is_listed =
        design.model == host or shop.catalog.listings.has(catalog.Listing { design, model: host })
      if design.kind != need.kind or not is_listed { return none }

      var moved = copy after
      moved.retain((_, held) => held != id)
      moved[need] = id
      plain_least(shop, moved, needs[1..], free.filter(other => other != id))
    })
    .min()
}

fn plain_best(shop: Workshop, wanted: [Text]) -> (Int, Int) {
  planned = shop.planned.occupants
  broken = shop.machines.keys().filter(tag => not plain_faults(shop, planned, tag).is_empty())
  var scores = List<(Int, Int)>()
  for subset in 0..(1 << broken.size) {
    mended = broken.filter(tag => ((subset >> (broken.find(tag) else 0)) & 1) == 1)
    if not mended.all(tag => wanted.has(tag)) { continue }
    free = shop.parts.keys().filter(id => {
      is_spare = shop.today.places.get(id) is not some(:slot(_))
        or (shop.today.places.get(id) is some(:slot(spot))
          and broken.has(spot.machine)
          and not mended.has(spot.machine)
          and not plain_faults(shop, shop.today.occupants, spot.machine).is_empty())
      is_spare
        and shop.parts.get(id)?.condition is some(:good)
        and shop.today.places.get(id) == shop.planned.places.get(id)
    })

    needs = mended.flat_map(tag => plain_faults(shop, planned, tag))
    minutes = plain_least(shop, planned, needs, free) else continue
    scores.push((shop.machines.size - broken.size + mended.size, minutes))
  }

  scores.min_by(((whole, minutes)) => (-whole, minutes))
    else panic("mending nothing is always possible")
}

test "on small carts, the search does as well as trying everything" {
  set_time_limit(120s)
  var carts = List.filled_by(150, seed => (seed, 3 + seed % 5))

  // These were missed when one favorite donor gave a machine all of its parts.
  carts.extend([(94, 9), (172, 7), (349, 9), (453, 8), (789, 9), (866, 6), (1029, 9), (1392, 7)])
  for (seed, machines) in carts {
    shop = random_cart(seed, machines)
    for wanted in [shop.machines.keys(), ["m0"]] {
      expect (seed, score(after_suggestion(shop, wanted))) == (seed, plain_best(shop, wanted))
    }
  }
}

test "it also does as well on top of long plans, and with odd models" {
  set_time_limit(120s)
  for seed in 0..100 {
    shop = used_cart(seed, 3 + seed % 3)
    wanted = shop.machines.keys()
    expect (seed, score(after_suggestion(shop, wanted))) == (seed, plain_best(shop, wanted))
  }
}

test "it counts the time that's saved when a bad part no longer has to move" {
  set_time_limit(120s)
  for seed in 0..200 {
    shop = with_bad_parts_moved(seed)
    for wanted in [shop.machines.keys(), ["m0"]] {
      expect (seed, score(after_suggestion(shop, wanted))) == (seed, plain_best(shop, wanted))
    }
  }
}
