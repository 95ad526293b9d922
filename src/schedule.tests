import random
import ./helpers { cart, part_in, random_cart, send_part, slot_of }
import ./layout { PartId, Place }
import ./model { typical_slots }
import ./record

fn outline(steps: [Step]) -> Text {
  steps
    .map(step => match step {
      :strip(work) => "open {work.machine}"
      :rebuild(work) => "close {work.machine}"
    })
    .join(", ")
}

test "donors come just before the machine that they help, and one machine is open at a time" {
  var shop = cart(["a1 board", "a2 board", "a3 screen", "a4 screen"])
  send_part(edit shop, "screen", "a2", "a3")
  send_part(edit shop, "screen", "a1", "a4")
  expect outline(schedule(shop))
    == "open a2, close a2, open a3, close a3, open a1, close a1, open a4, close a4"
}

test "in a circle, one machine lies open and none is opened twice" {
  var shop = cart(["a1", "a2", "a3"])
  for (from, to) in [("a1", "a2"), ("a2", "a3"), ("a3", "a1")] {
    send_part(edit shop, "screen", from, to)
  }

  expect outline(schedule(shop)) == "open a1, open a2, close a2, open a3, close a3, close a1"
  expect most_open_at_once(schedule(shop)) == 2
}

fn closing_tags(shop: Workshop) -> List<Text> { closing_order(shop).map(work => work.machine) }

test "a donor that gets a part itself still comes just before the machine that it helps" {
  var shop = cart(["a1", "a2", "a3", "a4"])
  source = Place.bin(each("Spares", "Tray"))
  spare = shop.add_part(shop.part(part_in(shop, "a1", "board")), source)
  shop.plan_move(spare, slot_of("a1", "board"))
  send_part(edit shop, "screen", "a1", "a4")
  send_part(edit shop, "screen", "a2", "a3")
  expect closing_tags(shop) == ["a2", "a3", "a1", "a4"]
}

test "a donor's part doesn't wait on the tray while a whole chain is done" {
  var shop = cart(["a1", "a2", "a3", "a4", "a5"])
  send_part(edit shop, "battery", "a1", "a5")
  for (from, to) in [("a2", "a3"), ("a3", "a4"), ("a4", "a5")] {
    send_part(edit shop, "screen", from, to)
  }

  expect closing_tags(shop) == ["a2", "a3", "a4", "a1", "a5"]
}

// The machines are shuffled, and each only gives to those after it. Any may use any bin.
fn plan_without_circles(seed: Size, machines: Size) -> Workshop {
  var shop = random_cart(seed, machines), rng = random.new(u64(seed) + 1)
  shop.clear_plan()
  var tags = shop.machines.keys()
  rng.shuffle(edit tags)
  for _ in 0..rng.below(3 * machines) {
    (one, other) = (rng.below(machines), rng.below(machines))
    kind = typical_slots[rng.below(typical_slots.size)].kind
    id = shop.occupant(tags[min(one, other)], kind, :today) else continue
    target = slot_of(tags[max(one, other)], kind)
    bin = Place.bin(shop.bins.keys()[rng.below(shop.bins.size)])
    part = copy shop.part(id)
    moved = if rng.below(4) == 0 { shop.add_part(part, bin) } else { id }
    shop.plan_move(moved, if shop.takes(target, part.design) { target } else { bin })
  }

  shop
}

type CartSize = Int where 2 <= it <= 16

test "ticking straight down the sheet keeps the rest in order, even after a restart" (
  seed: Size,
  machines: CartSize,
) {
  var shop = plan_without_circles(seed, machines), rng = random.new(u64(seed))
  paper = closing_tags(shop)
  for at, tag in paper {
    shop.tick_off(tag)
    if rng.below(4) == 0 { shop = record.decode(record.encode(shop)) }
    expect closing_tags(shop) == paper[at + 1..]
  }
}

test "between a donor and a machine that it helps, there are only those that this one waits for" (
  seed: Size,
  machines: CartSize,
) {
  shop = plan_without_circles(seed, machines)
  paper = closing_tags(shop)
  for at, donor in paper {
    helped = List.filled_by(paper.size, i => i).filter(i => shop.donors_of(paper[i]).has(donor))
    expect helped.is_empty()
      or helped.any(i => paper[at..i].all(tag => shop.with_donors(paper[i]).has(tag)))
  }
}

// A technician who follows the steps to the letter, and objects to whatever can't be done.
type Technician {
  places: Map<PartId, Place>,  // A part that isn't here is on the tray.
  opened: Set<Text> = Set(),
  open: Set<Text> = Set(),
  minutes: Int = 0,
}

fn Technician.holds(self, machine: Str, kind: Str) -> Bool {
  @places.any((_, place) => place == slot_of(machine, kind))
}

fn Technician.is_buried(self, machine: Str, kind: Str) -> Bool {
  slot = typical_slots.first_where(one => one.kind == kind) else panic("an unknown kind")
  slot.under.any(cover => @holds(machine, cover) or @is_buried(machine, cover))
}

fn Technician.follow(edit self, step: Step) {
  match step {
    :strip(work) => {
      expect @opened.add(work.machine) and @open.add(work.machine)
      for handling in work.handlings {
        part = handling.comes_out else continue
        expect not @is_buried(work.machine, handling.slot.kind)
        expect @places.swap_remove(part) == slot_of(work.machine, handling.slot.kind)
        @minutes += handling.slot.minutes
      }
    }
    :rebuild(work) => {
      expect @open.swap_remove(work.machine)
      for handling in reverse work.handlings {
        part = handling.goes_in else continue
        kind = handling.slot.kind
        expect not @is_buried(work.machine, kind) and not @holds(work.machine, kind)
        expect @places.get(part) is none | some(:bin(_))
        @places[part] = slot_of(work.machine, kind)
        @minutes += handling.slot.minutes
      }
    }
  }
}

type Machine = Int where 0 <= it <= 4
type Kind = Int where 0 <= it <= 5
type Play = move(Machine, Kind, Machine) | shelve(Machine, Kind) | restock(Machine, Kind) | finish

fn played(plays: [Play]) -> Workshop {
  tags = ["a1", "a2", "a3", "a4", "a5"]
  var shop = cart(tags)
  for play in plays {
    match play {
      :move(from, kind, to) => {
        part = shop.occupant(tags[from], typical_slots[kind].kind, :today) else continue
        shop.plan_move(part, slot_of(tags[to], typical_slots[kind].kind))
      }
      :shelve(from, kind) => {
        part = shop.occupant(tags[from], typical_slots[kind].kind, :today) else continue
        shop.plan_move(part, :bin("Spares"))
      }
      :restock(to, kind) => {
        name = typical_slots[kind].kind
        part = shop.parts.keys().first_where(id => {
          shop.part(id).design.kind == name and shop.place(id, :planned) is :bin(_)
        })

        shop.plan_move(part else continue, slot_of(tags[to], name))
      }
      :finish => shop.finish_plan()
    }
  }

  shop
}

test "the steps of any plan can be followed, open no machine twice, and end as planned" (
  plays: List<Play>,
) {
  shop = played(plays)
  var technician = Technician { places: shop.today.places }
  for step in schedule(shop) { technician.follow(step) }

  expect technician.open.is_empty() and technician.minutes == opening.plan_minutes(shop)
  for part, place in shop.planned.places {
    if place is :slot(_) {
      expect technician.places.get(part) == place
    } else {
      expect technician.places.get(part) is none | some(:bin(_))
    }
  }
}
