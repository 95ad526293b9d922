import ./helpers { cart, part_in, slot_of }
import ./layout { PartId, Place }
import ./model { typical_slots }

fn outline(steps: [Step]) -> Text {
  steps
    .map(step => match step {
      :strip(work) => "open {work.machine}"
      :rebuild(work) => "close {work.machine}"
    })
    .join(", ")
}

test "donors come just before the machine that they help, and one machine is open at a time" {
  var shop = cart(["a1 board", "a2 board", "a3 screen", "a4 screen"])
  shop.plan_move(part_in(shop, "a2", "screen"), slot_of("a3", "screen"))
  shop.plan_move(part_in(shop, "a1", "screen"), slot_of("a4", "screen"))
  expect outline(schedule(shop))
    == "open a2, close a2, open a3, close a3, open a1, close a1, open a4, close a4"
}

test "in a circle, one machine lies open and none is opened twice" {
  var shop = cart(["a1", "a2", "a3"])
  for (from, to) in [("a1", "a2"), ("a2", "a3"), ("a3", "a1")] {
    shop.plan_move(part_in(shop, from, "screen"), slot_of(to, "screen"))
  }

  expect outline(schedule(shop)) == "open a1, open a2, close a2, open a3, close a3, close a1"
  expect most_open_at_once(schedule(shop)) == 2
}

// A technician who follows the steps to the letter, and objects to whatever can't be done.
type Technician {
  places: Map<PartId, Place>,  // A part that isn't here is on the tray.
  opened: Set<Text> = Set(),
  open: Set<Text> = Set(),
  minutes: Int = 0,
}

fn Technician.holds(self, machine: Str, kind: Str) -> Bool {
  @places.any((_, place) => place == slot_of(machine, kind))
}

fn Technician.is_buried(self, machine: Str, kind: Str) -> Bool {
  slot = typical_slots.first_where(one => one.kind == kind) else panic("an unknown kind")
  slot.under.any(cover => @holds(machine, cover) or @is_buried(machine, cover))
}

fn Technician.follow(edit self, step: Step) {
  match step {
    :strip(work) => {
      expect @opened.add(work.machine) and @open.add(work.machine)
      for handling in work.handlings {
        part = handling.comes_out else continue
        expect not @is_buried(work.machine, handling.slot.kind)
        expect @places.swap_remove(part) == slot_of(work.machine, handling.slot.kind)
        @minutes += handling.slot.minutes
      }
    }
    :rebuild(work) => {
      expect @open.swap_remove(work.machine)
      for handling in reverse work.handlings {
        part = handling.goes_in else continue
        kind = handling.slot.kind
        expect not @is_buried(work.machine, kind) and not @holds(work.machine, kind)
        expect @places.get(part) is none | some(:bin(_))
        @places[part] = slot_of(work.machine, kind)
        @minutes += handling.slot.minutes
      }
    }
  }
}

type Machine = Int where 0 <= it <= 4
type Kind = Int where 0 <= it <= 5
type Play = move(Machine, Kind, Machine) | shelve(Machine, Kind) | restock(Machine, Kind) | finish

fn played(plays: [Play]) -> Workshop {
  tags = ["a1", "a2", "a3", "a4", "a5"]
  var shop = cart(tags)
  for play in plays {
    match play {
      :move(from, kind, to) => {
        part = shop.occupant(tags[from], typical_slots[kind].kind, :today) else continue
        shop.plan_move(part, slot_of(tags[to], typical_slots[kind].kind))
      }
      :shelve(from, kind) => {
        part = shop.occupant(tags[from], typical_slots[kind].kind, :today) else continue
        shop.plan_move(part, :bin("Spares"))
      }
      :restock(to, kind) => {
        name = typical_slots[kind].kind
        part = shop.parts.keys().first_where(id => {
          shop.part(id).design.kind == name and shop.place(id, :planned) is :bin(_)
        })

        shop.plan_move(part else continue, slot_of(tags[to], name))
      }
      :finish => shop.finish_plan()
    }
  }

  shop
}

test "the steps of any plan can be followed, open no machine twice, and end as planned" (
  plays: List<Play>,
) {
  shop = played(plays)
  var technician = Technician { places: shop.today.places }
  for step in schedule(shop) { technician.follow(step) }

  expect technician.open.is_empty() and technician.minutes == opening.plan_minutes(shop)
  for part, place in shop.planned.places {
    if place is :slot(_) {
      expect technician.places.get(part) == place
    } else {
      expect technician.places.get(part) is none | some(:bin(_))
    }
  }
}
